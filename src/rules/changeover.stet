// The work of turning one layout into another.
pub module

import ./layout { Layout }
import ./slots { Feeder, Placement, Slot }

// All of `off` come off, and then all of `on` go on. Both are in slot order.
pub data Changeover { off: List<Placement>, on: List<Placement>, staying: Int }

pub fn Changeover.between(from: Layout, to: Layout) -> Changeover {
  off = only_in(from, to)
  Changeover { off, on: only_in(to, from), staying: from.feeders.size - off.size }
}

// The feeders of `layout` that `other` doesn't have, with the same reel and width at the same slot.
fn only_in(layout: Layout, other: Layout) -> List<Placement> {
  layout.placements().filter(placement => other.feeders.get(placement.start) != placement.feeder)
}

// For each of `steps`, the slot of the opposite step that handles the same feeder, if there is one.
// Feeders with the same reel and width pair up in order.
pub fn partners(steps: [Placement], opposite: [Placement]) -> List<Slot?> {
  var waiting = Map<Feeder, List<Slot>>()
  for step in reverse opposite { waiting.get_or_insert(step.feeder, []).push(step.start) }
  steps.map(step => waiting.get_or_insert(step.feeder, []).pop())
}
