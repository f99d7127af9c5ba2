import rules/names { Name }
import rules/slots { Feeder, Positive, Slot, Width }

const header = "Bank,Slot,Feeder,Reel\n"

fn placed(bank: Positive, number: Positive, width: Width, reel: Name) -> Placement {
  Placement { start: Slot { bank, number }, feeder: Feeder { reel, width } }
}

fn layout_of(placements: [Placement]) -> Layout { Layout.of([12, 4], placements) }

test "an export has a row for each feeder, in slot order" {
  layout =
    layout_of([placed(2, 1, :single, "C"), placed(1, 10, :double, "B"), placed(1, 9, :single, "A")])
  expect export(layout) == header + "1,9,single,A\n1,10,double,B\n2,1,single,C\n"
  expect export(layout_of([])) == header
}

test "a cell is quoted only if it holds a comma or a quote" {
  (reel, cell) = each(
    ("a,b", `"a,b"`),
    (`1/4"`, `"1/4"""`),
    (`"a", "b"`, `"""a"", ""b"""`),
    ("10k 0402; 5%", "10k 0402; 5%"),
    ("=A1", "=A1"),
    ("\u{feff}R1", "\u{feff}R1"),
  )
  expect export(layout_of([placed(1, 1, :single, reel)])) == "{header}1,1,single,{cell}\n"
}
