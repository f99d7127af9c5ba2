// A layout as a CSV file, with a row for each feeder.
import rules/layout { Layout }
import rules/slots { Placement }

table Column | heading: Str {
  bank       | "Bank"
  slot       | "Slot"
  feeder     | "Feeder"
  reel       | "Reel"
}

pub fn export(layout: Layout) -> Text {
  var text = Column.all.map(column => column.heading).join(",") + "\n"
  for Placement { start, feeder } in layout.placements() {
    text.add("{start.bank},{start.number},{feeder.width.name},{quoted_if_needed(feeder.reel)}\n")
  }

  text
}

// csv's own writer would also quote an old name that begins with a byte order mark.
fn quoted_if_needed(cell: Str) -> Text {
  if cell.has(',') or cell.has('"') { "\"{cell.replace(`"`, `""`)}\"" } else { cell }
}
