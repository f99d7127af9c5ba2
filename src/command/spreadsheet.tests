import rules/slots { Positive }

const header = "Bank,Slot,Feeder,Reel\n"

fn placed(bank: Positive, number: Positive, width: Width, reel: Name) -> Placement {
  Placement { start: Slot { bank, number }, feeder: Feeder { reel, width } }
}

fn layout_of(placements: [Placement]) -> Layout { Layout.of([12, 4], placements) }

test "an export has a row for each feeder, in slot order" {
  layout =
    layout_of([placed(2, 1, :single, "C"), placed(1, 10, :double, "B"), placed(1, 9, :single, "A")])
  expect export(layout) == header + "1,9,single,A\n1,10,double,B\n2,1,single,C\n"
  expect export(layout_of([])) == header
}

test "a cell is quoted only if it holds a comma or a quote" {
  (reel, cell) = each(
    ("a,b", `"a,b"`),
    (`1/4"`, `"1/4"""`),
    (`"a", "b"`, `"""a"", ""b"""`),
    ("10k 0402; 5%", "10k 0402; 5%"),
    ("=A1", "=A1"),
    ("\u{feff}R1", "\u{feff}R1"),
  )
  expect export(layout_of([placed(1, 1, :single, reel)])) == "{header}1,1,single,{cell}\n"
}

fn loaded(contents: [u8]) -> List<Placement> { read(contents, Layout.new([12, 4])).placements() }

test "a file is read as a spreadsheet saves it" {
  expect loaded(
    each(
      "Bank,Slot,Feeder,Reel\n1,2,double,A\n2,1,single,\"b,\"\"\"",
      "\u{feff}\"REEL\",slot,,,bank, Feeder \r\n\"b,\"\"\",1,,,2,SINGLE\r\nA,2,x,x,1,Double\r\n",
      header
        + "\n,,,\n \n\"\", ,\u{a0}\n 1\t,\"2\",\" double \",A\u{a0}\n2,01,single, \"b,\"\"\" \n\n",
      "Note,Note,{header}\"two\r\n\r\nlines\",5\" wide,1,2,double,A, \n,,2,1,single,\"b,\"\"\"\n",
    )
  ) == [placed(1, 2, :double, "A"), placed(2, 1, :single, "b,\"")]
}

test "a carriage return is allowed inside the quotes of an ignored cell" {
  expect loaded("Note,{header}\"a\rb\",1,1,single,A\n") == [placed(1, 1, :single, "A")]
}

// All of Unicode's white space, but for the two characters that end a line.
const spaces: List<Char> = List
  .filled_by(0x3001, code => code)
  .filter_map(code => Char.of(u32(code)))
  .filter(char => char.is_space() and char != '\n' and char != '\r')

fn in_quotes(text: Str) -> Text { "\"{text.replace(`"`, `""`)}\"" }

test "spaces around a cell never change what's loaded, and those inside a name are kept" {
  run_as_written()
  space = "{each(spaces)}"
  for name in ["10k", "10k, 1%", "1/4\"", "\"a\"", "a_b", "a_\"b\"_c", "a,_\"b\"_,c", "a\"_\"b"] {
    reel = Name.of(name.replace("_", space)) else continue
    written: List<Text> = if reel.has(',') or reel.starts_with("\"") {
      [in_quotes(reel)]
    } else {
      [in_quotes(reel), "{reel}"]
    }

    for reel_cell in written {
      for form in ["_X", "X_", "_X_", " __\tX_ _"] {
        rows: List<List<Text>> = [
          [`"Bank"`, "Slot", "Feeder", `"Note"`, `"Reel"`],
          ["1", `"2"`, `"double"`, "\"two,\r\n\"\"lines\"\"\"", copy reel_cell, `""`],
        ]
        padding = form.replace("_", space)
        file = rows.map(row => row.map(cell => padding.replace("X", cell)).join(",")).join("\r\n")
        expect loaded("\u{feff}{file}") == [placed(1, 2, :double, reel)]
      }
    }
  }
}

fn outcome_of(contents: [u8]) -> Text { "{loaded(contents) catch refusal { return "{refusal}" }}" }

test "every kind of space acts as a plain one, even in a file that's malformed" {
  run_as_written()
  pieces = ["", "_", "\"", ",", "a", "\n1,2,single,"]
  var endings: List<Text> = [""]
  for _ in 0..6 {
    endings = endings.flat_map(ending => pieces.map(piece => ending + piece))
  }

  for ending in endings {
    file = "Bank,Slot,Feeder,Reel,Note\n1,1,single,{ending}"

    // A space inside a name stays as it's written.
    expect outcome_of(file.replace("_", "\u{3000}")).replace("\u{3000}", " ")
      == outcome_of(file.replace("_", " "))
  }
}

test "a file that has only a header gives no feeders" {
  expect loaded(each(header, header.trim(), header + ",,,\n")).is_empty()
}

test "a file that's wrong as a whole is refused" {
  expect loaded(each("", "\u{feff}")) fails FileRefusal.empty
  expect loaded(concat([header, "1,1,single,", [0xb5]])) fails FileRefusal.not_utf8
  expect loaded(header + "x\n1,1,single,\"A\n1,2,single,B\n") fails FileRefusal.open_quote(3)
  expect loaded("\"" + header) fails FileRefusal.open_quote(1)
  expect loaded(each("\n" + header, header.replace(",", ";"))) fails FileRefusal.lacks(:bank)
}

fn refusal_of(contents: [u8]) -> FileRefusal? {
  _ = loaded(contents) catch refusal { return refusal }
  none
}

test "a header has to name each of the four columns once" {
  column = each(Column.all)
  expect refusal_of(header.replace(column.heading, "Other")) == FileRefusal.lacks(column)
  expect refusal_of("{column.name} ,{header}") == FileRefusal.repeats(column)
}

fn faults_in(contents: [u8]) -> List<(Int, RowFault)> {
  some(:bad_rows(rows)) = refusal_of(contents) else return []
  rows.map(row => (row.number, row.fault))
}

test "a row is bad if a cell is missing or malformed, and the rows below are still checked" {
  (row, fault) = each(
    (",1,single,A", RowFault.missing(:bank)),
    (",,,,remark", RowFault.past_header),
    ("1", RowFault.missing(:slot)),
    ("1,1, ,A", RowFault.missing(:feeder)),
    ("1,1,single", RowFault.missing(:reel)),
    ("0,1,single,A", RowFault.malformed(:bank)),
    ("+1,1,single,A", RowFault.malformed(:bank)),
    ("1,1.0,single,A", RowFault.malformed(:slot)),
    ("1,2-3,double,A", RowFault.malformed(:slot)),
    ("1,9223372036854775808,single,A", RowFault.malformed(:slot)),
    ("1,1,triple,A", RowFault.malformed(:feeder)),
    ("1,1,single,\"A\nB\"", RowFault.malformed(:reel)),
    ("1,1,single,A\u{200b}", RowFault.malformed(:reel)),
    ("1,1,single,\"A\"B", RowFault.not_csv(:text_after_quote)),
    ("1,1,\"single\"x,\"A\nB\"", RowFault.not_csv(:text_after_quote)),
    ("1,1,single,A\rB", RowFault.not_csv(:bare_cr)),
  )
  expect faults_in("{header}{row}\n1,1,single,B\n\n{row}\n") == [(2, fault), (5, fault)]
}

test "a row with text only in other columns isn't empty" {
  expect faults_in("Note,{header}remark\n") == [(2, :missing(:bank))]
}

test "a row is reported for text past the header, even if its comma has spoiled other cells" {
  expect faults_in("Reel,Bank,Slot,Feeder\nCAP 4,7uF,1,1,single\n") == [(2, :past_header)]
}

table Spare     | written: Str         | has_text: Bool {
  empty         | ""                   | false
  spaces        | " \t\u{a0}"          | false
  quoted_spaces | "\" \""              | false
  word          | "7uF"                | true
  quoted_comma  | "\",\""              | true
  quoted_quote  | "\"\"\"\""           | true
  two_lines     | "\"\n1,2,single,B\"" | true
  invisible     | "\u{200b}"           | true
}

// The header has the four columns, starting with any of them, and then others, named or not.
test "a row loads exactly when all of its text is under the header" (
  first: Column,
  are_named: List<Bool>,
  spares: List<Spare>,
) {
  cells: List<Text> = ["1", "1", "single", "A"]
  order = List.filled_by(4, at => (Int(first) + at) % 4)
  headings = order.map(at => "{Column.all[at].heading}")
    + are_named.map(is_named => "{if is_named { "Note" } else { "" }}")
  row = order.map(at => copy cells[at]) + spares.map(spare => "{spare.written}")
  file = "{headings.join(",")}\n{row.join(",")}\n"

  if spares[min(are_named.size, spares.size)..].any(spare => spare.has_text) {
    expect faults_in(file) == [(2, :past_header)]
  } else {
    expect loaded(file) == [placed(1, 1, :single, "A")]
  }
}

test "a clash names the row that has the slot, and a bad row takes no slot" {
  wide = Feeder { reel: "A", width: :double }
  rows = "1,2,double,A\n1,3,double,B\n1,4,single,C\n1,1,double,D\n1,1,single,E\n1,2,double,A\n"
  expect faults_in(header + rows) == [
    (3, :refused(:taken(Slot { bank: 1, number: 3 }, wide), 2)),
    (5, :refused(:taken(Slot { bank: 1, number: 2 }, wide), 2)),
    (7, :refused(:taken(Slot { bank: 1, number: 2 }, wide), 2)),
  ]
}

test "a reel with an invisible character loads, in any slot, only if the saved layout has it" {
  saved = layout_of([placed(1, 1, :single, "R\u{ad}1")])
  expect read(header + "2,1,double,R\u{ad}1", saved).placements()
    == [placed(2, 1, :double, "R\u{ad}1")]
  expect read(header + "1,1,single,R\u{ad}2", saved) fails FileRefusal.bad_rows(_)
}

test "a row can be of any length" {
  reel = "x".repeat(2 << 20)
  expect loaded("{header}1,1,single,{reel}")[0].feeder.reel == reel
}

fn reads_back(layout: Layout) { expect read(export(layout), layout) == layout }

test "a layout's own export reads back as that layout" (placements: List<Placement>) {
  var layout = Layout.new(List.filled(9, Int.max_value()))
  for Placement { start, feeder } in placements {
    layout.assign(Slot { ..start, bank: start.bank % 9 + 1 }, feeder) catch _ {}
  }

  reads_back(layout)
}

test "an export reads back with any short reel name of awkward characters" {
  run_as_written()
  pieces = ["", "a", ",", "\"", " ", "\u{a0}", "\u{feff}", "\u{200b}", "\\", "=", "'", "#"]
  for a in pieces {
    for b in pieces {
      for c in pieces {
        for d in pieces {
          reel = Name.of("{a}{b}{c}{d}") else continue
          reads_back(layout_of([placed(1, 1, :single, reel), placed(2, 3, :double, reel)]))
        }
      }
    }
  }
}

test "no file makes the reader panic" (contents: List<u8>) {
  _ = refusal_of(concat([each("", header), contents]))
}
