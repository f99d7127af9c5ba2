// Splits CSV text into rows of cells. What the cells mean is for spreadsheet.stet.
import csv
import system
import unicode

// The cells have no spaces around them.
pub type Row = cells(List<Text>) | not_csv(csv.ErrorKind)

// The text ends inside quotes that were opened in this row.
pub data OpenQuote { row: Int }

pub fn Row.is_blank(self) -> Bool { self is :cells(cells) and cells.all(cell => cell.is_empty()) }

// Returns the rows as a spreadsheet counts them, so the blank ones too. Of csv's readers, only the
// one that goes by lines can carry on past a malformed row.
pub fn split(text: Str) -> List<Row> {
  var reader = csv.line_reader_with(csv.Options {
    leniency: csv.Leniency { quotes: :allow_bare, trim_around_quotes: true },
    max_row_bytes: system.no_limit,
  })

  var rows = List<Row>()
  for line in text.lines() {
    plain = with_plain_spaces(line, starts_in_quotes: reader.is_mid_row())
    match reader.add_line(plain) {
      :row => rows.push(:cells(reader.row.map(cell => unicode.trim(cell))))
      :invalid(kind) => rows.push(:not_csv(kind))
      :need_input => if not reader.is_mid_row() { rows.push(:cells([])) }
    }
  }

  if reader.is_mid_row() { fail OpenQuote { row: rows.size + 1 } }
  rows
}

// Where in its cell a character is. A closing quote may turn out to be the first of a pair.
type Place = before_text | in_bare_text | in_quotes | at_closing_quote | after_quotes

fn Place.followed_by(self, char: Char) -> Place {
  match self {
    :in_quotes => if char == '"' { :at_closing_quote } else { :in_quotes }
    _ if char == ',' => :before_text
    :before_text | :at_closing_quote if char == '"' => :in_quotes
    :before_text if is_padding(char) => :before_text
    :before_text | :in_bare_text => :in_bare_text
    :at_closing_quote | :after_quotes => :after_quotes
  }
}

// A carriage return isn't padding, since other programs would take it for the end of a row.
fn is_padding(char: Char) -> Bool { char.is_space() and char != '\r' }

// Around a quoted cell, csv only skips plain spaces and tabs, so this makes the other kinds plain.
fn with_plain_spaces(line: Str, starts_in_quotes: Bool) -> Text {
  if not line.has('"') { return line }
  var plain = "", place: Place = if starts_in_quotes { :in_quotes } else { :before_text }
  for char in line.chars {
    place = place.followed_by(char)
    plain.push_char(
      if place is :before_text | :after_quotes and is_padding(char) { ' ' } else { char }
    )
  }

  plain
}
