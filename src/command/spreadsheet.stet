// A layout as a CSV file, with a row for each feeder.
import csv
import rules/layout { Layout, SlotRefusal }
import rules/names { Name, NewName }
import rules/slots { Feeder, Placement, Slot, Width, read_positive }
import ./csv_rows { Row }

pub table Column | heading: Str | rule: Str {
  bank           | "Bank"       | "must be a whole number, from 1 up"
  slot           | "Slot"       | "must be a whole number, from 1 up"
  feeder         | "Feeder"     | "must be single or double"
  reel           | "Reel"       | "can't hold a control character or an invisible one"
}

pub type FileRefusal =
  | empty
  | not_utf8
  | open_quote(row: Int)
  | lacks(Column)
  | repeats(Column)
  | bad_rows(List<BadRow>)

pub data BadRow { number: Int, fault: RowFault }

pub type RowFault =
  | not_csv(csv.ErrorKind)
  | past_header
  | missing(Column)
  | malformed(Column)
  | refused(SlotRefusal, clashes_with_row: Int?)

pub fn export(layout: Layout) -> Text {
  var text = Column.all.map(column => column.heading).join(",") + "\n"
  for Placement { start, feeder } in layout.placements() {
    text.add("{start.bank},{start.number},{feeder.width.name},{quoted_if_needed(feeder.reel)}\n")
  }

  text
}

// csv's own writer would also quote an old name that begins with a byte order mark.
fn quoted_if_needed(cell: Str) -> Text {
  if cell.has(',') or cell.has('"') { "\"{cell.replace(`"`, `""`)}\"" } else { cell }
}

// Returns the layout that a file describes, to take the place of `saved`.
pub fn read(contents: [u8], saved: Layout) -> Layout fails FileRefusal {
  text = contents.utf8() else fail FileRefusal.not_utf8
  rows = csv_rows.split(text) catch open { fail FileRefusal.open_quote(open.row) }
  header = read_header(rows.first() else fail FileRefusal.empty)
  saved_reels = Set.of(saved.feeders.map((_, feeder) => feeder.reel))

  var layout = Layout.new(saved.banks), row_numbers = Map<Slot, Int>(), bad_rows = List<BadRow>()
  for at, row in rows[1..] {
    number = at + 2
    if row.is_blank() { continue }
    placement = read_row(cells_of(row), header, saved_reels) catch fault {
      bad_rows.push(BadRow { number, fault })
      continue
    }

    layout.assign(placement.start, placement.feeder) catch refusal {
      in_the_way = if refusal is :taken(slot, _) { layout.start_of(slot) } else { none }
      fault = RowFault.refused(refusal, in_the_way.map(start => row_numbers[start]))
      bad_rows.push(BadRow { number, fault })
      continue
    }

    row_numbers[placement.start] = number
  }

  if not bad_rows.is_empty() { fail FileRefusal.bad_rows(bad_rows) }
  layout
}

fn cells_of(row: Row) -> [Text] fails RowFault {
  match row {
    :cells(cells) => cells
    :not_csv(kind) => fail RowFault.not_csv(kind)
  }
}

// Each column's position in a row, and how many cells the header has, named or not.
data Header { positions: Map<Column, Int>, size: Size }

fn read_header(row: Row) -> Header {
  headings = cells_of(row) catch fault { fail FileRefusal.bad_rows([BadRow { number: 1, fault }]) }

  var positions = Map<Column, Int>()
  for column in Column.all {
    for at, heading in headings {
      if not heading.equals_no_case_ascii(column.heading) { continue }
      if positions.has(column) { fail FileRefusal.repeats(column) }
      positions[column] = at
    }

    if not positions.has(column) { fail FileRefusal.lacks(column) }
  }

  Header { positions, size: headings.size }
}

fn Header.cell(self, cells: [Text], column: Column) -> Str fails RowFault {
  if cells.get(@positions[column]) is some(cell) and not cell.is_empty() { return cell }
  fail RowFault.missing(column)
}

fn read_row(cells: [Text], header: Header, saved_reels: Set<Name>) -> Placement {
  // This comes first, since a stray comma also puts the cells after it in the wrong columns.
  if cells.find_last_where(cell => not cell.is_empty()) is some(last) and last >= header.size {
    fail RowFault.past_header
  }

  bank = read_positive(header.cell(cells, :bank)) else fail RowFault.malformed(:bank)
  number = read_positive(header.cell(cells, :slot)) else fail RowFault.malformed(:slot)
  width =
    Width.from_name(header.cell(cells, :feeder).lower_ascii()) else fail RowFault.malformed(:feeder)
  reel = read_reel(header.cell(cells, :reel), saved_reels) else fail RowFault.malformed(:reel)
  Placement { start: Slot { bank, number }, feeder: Feeder { reel, width } }
}

// A name that a layout already has may be one that's no longer allowed in.
fn read_reel(cell: Str, saved_reels: Set<Name>) -> Name? {
  name = try Name.of(cell)
  if saved_reels.has(name) or NewName.of(name) is not none { name } else { none }
}
