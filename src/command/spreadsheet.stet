// A layout as a CSV file, with a row for each feeder.
import csv
import system
import unicode
import rules/layout { Layout, SlotRefusal }
import rules/names { Name, NewName }
import rules/slots { Feeder, Placement, Slot, Width, read_positive }

pub table Column | heading: Str | rule: Str {
  bank           | "Bank"       | "must be a whole number, from 1 up"
  slot           | "Slot"       | "must be a whole number, from 1 up"
  feeder         | "Feeder"     | "must be single or double"
  reel           | "Reel"       | "can't hold a control character or an invisible one"
}

pub type FileRefusal =
  | empty
  | not_utf8
  | open_quote(row: Int)
  | lacks(Column)
  | repeats(Column)
  | bad_rows(List<BadRow>)

pub data BadRow { number: Int, fault: RowFault }

pub type RowFault =
  | not_csv(csv.ErrorKind)
  | past_header
  | missing(Column)
  | malformed(Column)
  | refused(SlotRefusal, clashes_with_row: Int?)

pub fn export(layout: Layout) -> Text {
  var text = Column.all.map(column => column.heading).join(",") + "\n"
  for Placement { start, feeder } in layout.placements() {
    text.add("{start.bank},{start.number},{feeder.width.name},{quoted_if_needed(feeder.reel)}\n")
  }

  text
}

// csv's own writer would also quote an old name that begins with a byte order mark.
fn quoted_if_needed(cell: Str) -> Text {
  if cell.has(',') or cell.has('"') { "\"{cell.replace(`"`, `""`)}\"" } else { cell }
}

// Returns the layout that a file describes, to take the place of `saved`.
pub fn read(contents: [u8], saved: Layout) -> Layout fails FileRefusal {
  rows = split_rows(contents.utf8() else fail FileRefusal.not_utf8)
  header = read_header(rows.first() else fail FileRefusal.empty)
  saved_reels = Set.of(saved.feeders.map((_, feeder) => feeder.reel))

  var layout = Layout.new(saved.banks), row_numbers = Map<Slot, Int>(), bad_rows = List<BadRow>()
  for at, row in rows[1..] {
    number = at + 2
    if row is :cells(cells) and cells.all(cell => cell.is_empty()) { continue }
    placement = read_row(row, header, saved_reels) catch fault {
      bad_rows.push(BadRow { number, fault })
      continue
    }

    layout.assign(placement.start, placement.feeder) catch refusal {
      in_the_way = if refusal is :taken(slot, _) { layout.start_of(slot) } else { none }
      fault = RowFault.refused(refusal, in_the_way.map(start => row_numbers[start]))
      bad_rows.push(BadRow { number, fault })
      continue
    }

    row_numbers[placement.start] = number
  }

  if not bad_rows.is_empty() { fail FileRefusal.bad_rows(bad_rows) }
  layout
}

// The cells have no spaces around them.
type Row = cells(List<Text>) | not_csv(csv.ErrorKind)

// Returns the rows as a spreadsheet counts them, so the blank ones too. Of csv's readers, only the
// one that goes by lines can carry on past a malformed row.
fn split_rows(text: Str) -> List<Row> {
  var reader = csv.line_reader_with(csv.Options {
    leniency: csv.Leniency { quotes: :allow_bare, trim_around_quotes: true },
    max_row_bytes: system.no_limit,
  })

  var rows = List<Row>()
  for line in text.lines() {
    plain = with_plain_spaces(line, starts_in_quotes: reader.is_mid_row())
    match reader.add_line(plain) {
      :row => rows.push(:cells(reader.row.map(cell => unicode.trim(cell))))
      :invalid(kind) => rows.push(:not_csv(kind))
      :need_input => if not reader.is_mid_row() { rows.push(:cells([])) }
    }
  }

  if reader.is_mid_row() { fail FileRefusal.open_quote(rows.size + 1) }
  rows
}

// Where in its cell a character is. A closing quote may turn out to be the first of a pair.
type Place = before_text | in_bare_text | in_quotes | at_closing_quote | after_quotes

fn Place.followed_by(self, char: Char) -> Place {
  match self {
    :in_quotes => if char == '"' { :at_closing_quote } else { :in_quotes }
    _ if char == ',' => :before_text
    :before_text | :at_closing_quote if char == '"' => :in_quotes
    :before_text if is_padding(char) => :before_text
    :before_text | :in_bare_text => :in_bare_text
    :at_closing_quote | :after_quotes => :after_quotes
  }
}

// A carriage return isn't padding, since other programs would take it for the end of a row.
fn is_padding(char: Char) -> Bool { char.is_space() and char != '\r' }

// Around a quoted cell, csv only skips plain spaces and tabs, so this makes the other kinds plain.
fn with_plain_spaces(line: Str, starts_in_quotes: Bool) -> Text {
  if not line.has('"') { return line }
  var plain = "", place: Place = if starts_in_quotes { :in_quotes } else { :before_text }
  for char in line.chars {
    place = place.followed_by(char)
    plain.push_char(
      if place is :before_text | :after_quotes and is_padding(char) { ' ' } else { char }
    )
  }

  plain
}

// Each column's position in a row, and how many cells the header has, named or not.
data Header { positions: Map<Column, Int>, size: Size }

fn read_header(row: Row) -> Header {
  headings = row.all_cells() catch fault {
    fail FileRefusal.bad_rows([BadRow { number: 1, fault }])
  }

  var positions = Map<Column, Int>()
  for column in Column.all {
    for at, heading in headings {
      if not heading.equals_no_case_ascii(column.heading) { continue }
      if positions.has(column) { fail FileRefusal.repeats(column) }
      positions[column] = at
    }

    if not positions.has(column) { fail FileRefusal.lacks(column) }
  }

  Header { positions, size: headings.size }
}

fn read_row(row: Row, header: Header, saved_reels: Set<Name>) -> Placement {
  // This comes first, since a stray comma also puts the cells after it in the wrong columns.
  if row.all_cells().find_last_where(cell => not cell.is_empty()) is some(last)
      and last >= header.size {
    fail RowFault.past_header
  }

  positions = header.positions
  bank = read_positive(row.cell(:bank, positions)) else fail RowFault.malformed(:bank)
  number = read_positive(row.cell(:slot, positions)) else fail RowFault.malformed(:slot)
  width = Width.from_name(row.cell(:feeder, positions).lower_ascii())
    else fail RowFault.malformed(:feeder)
  reel = read_reel(row.cell(:reel, positions), saved_reels) else fail RowFault.malformed(:reel)
  Placement { start: Slot { bank, number }, feeder: Feeder { reel, width } }
}

// A name that a layout already has may be one that's no longer allowed in.
fn read_reel(cell: Str, saved_reels: Set<Name>) -> Name? {
  name = try Name.of(cell)
  if saved_reels.has(name) or NewName.of(name) is not none { name } else { none }
}

fn Row.all_cells(self) -> [Text] fails RowFault {
  match self {
    :cells(cells) => cells
    :not_csv(kind) => fail RowFault.not_csv(kind)
  }
}

fn Row.cell(self, column: Column, positions: Map<Column, Int>) -> Str fails RowFault {
  if @all_cells().get(positions[column]) is some(cell) and not cell.is_empty() { return cell }
  fail RowFault.missing(column)
}
