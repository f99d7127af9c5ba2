// The tables that the command prints: the setup sheet and the changeover that an operator follows,
// a load's preview, and the list of layouts.
import unicode
import rules/changeover { Changeover }
import rules/floor { Floor, LayoutId }
import rules/layout { Layout }
import rules/names { Name }
import rules/slots { Placement, banks_text }

// Lists every slot in order. Empty ones are there too, so that a feeder left in one gets noticed.
pub fn setup_sheet(id: LayoutId, layout: Layout) -> Text {
  var rows: List<List<Text>> = [["Bank", "Slots", "Feeder", "Reel"]]
  placements = layout.placements()
  var next = 0  // The feeders before this one are on the sheet.
  for index, size in layout.banks {
    bank = index + 1
    var listed = 0  // The bank's slots up to this one are on the sheet.
    while placements.get(next) is some(placement) and placement.start.bank == bank {
      Placement { start, feeder } = placement
      if listed < start.number - 1 { rows.push(empty_row(bank, listed + 1, start.number - 1)) }
      listed = placement.last_number()
      rows.push(["{bank}", span(start.number, listed), feeder.width.name, feeder.reel])
      next += 1
    }

    if listed < size { rows.push(empty_row(bank, listed + 1, size)) }
  }

  "Setup sheet for {id.product} on {id.machine}\n\n" + unicode.format_table(rows, [])
}

fn empty_row(bank: Int, first: Int, last: Int) -> List<Text> {
  ["{bank}", span(first, last), "empty"]
}

fn span(first: Int, last: Int) -> Text {
  if first == last { "{first}" } else { "{first}-{last}" }
}

// The steps that change a machine over from one of its products to another.
pub fn changeover_sheet(floor: Floor, machine: Name, from: Name, to: Name) -> Text {
  steps_sheet(
    "Changeover from {from} to {to} on {machine}",
    floor.layout(LayoutId { machine, product: from }),
    floor.layout(LayoutId { machine, product: to }),
  )
}

// What a load would change, in the form of a changeover.
pub fn preview_sheet(id: LayoutId, saved: Layout, loaded: Layout) -> Text {
  steps_sheet("Changes to {id.product} on {id.machine}", saved, loaded)
}

fn steps_sheet(title: Str, from: Layout, to: Layout) -> Text {
  Changeover { off, on, staying } = Changeover.between(from, to)
  var rows: List<List<Text>> = [["Step", "Bank", "Slots", "Feeder", "Reel", "Note"]]
  for at, partner in changeover.partners(off, on) {
    rows.push(step_row("off", off[at], partner.map(slot => "to {slot}")))
  }

  for at, partner in changeover.partners(on, off) {
    rows.push(step_row("on", on[at], partner.map(slot => "from {slot}")))
  }

  "{title}\n\n{unicode.format_table(rows, [])}\nFeeders that stay: {staying}\n"
}

fn step_row(step: Str, placement: Placement, note: Text?) -> List<Text> {
  Placement { start, feeder } = placement
  taken = span(start.number, placement.last_number())
  var row: List<Text> = [step, "{start.bank}", taken, feeder.width.name, feeder.reel]
  if note is some(words) { row.push(words) }
  row
}

pub fn layout_list(floor: Floor) -> Text {
  if floor.layouts.is_empty() { return "There are no layouts.\n" }
  var rows: List<List<Text>> = [["Machine", "Product", "Banks", "Feeders"]]
  for id in floor.layouts.keys().sorted_by(id => (id.machine[..], id.product[..])) {
    layout = floor.layouts[id]
    rows.push([id.machine, id.product, banks_text(layout.banks), "{layout.feeders.size}"])
  }

  unicode.format_table(rows, [])
}
