// The work of turning one layout into another.
pub module

import ./layout { Layout, SlotRefusal }
import ./slots { Feeder, Placement, Slot, in_slot_order }

// All of `off` come off, and then all of `on` go on. Both are in slot order.
pub data Changeover { off: List<Placement>, on: List<Placement>, staying: Int }

pub fn Changeover.between(from: Layout, to: Layout) -> Changeover {
  claim is_only_in(result.off, from, to) and is_only_in(result.on, to, from)
  claim in_slot_order(result.off) and in_slot_order(result.on)

  off = only_in(from, to)
  Changeover { off, on: only_in(to, from), staying: from.feeders.size - off.size }
}

// Following the steps in order turns the first layout into the second. Each step is held to the
// slot rules, so none puts a feeder in a taken slot. No command calls this, which is here for its
// claim.
pub fn steps_lead_there(from: Layout, to: Layout) -> Bool fails SlotRefusal {
  require from.banks == to.banks
  claim succeeds and result

  Changeover { off, on, .. } = Changeover.between(from, to)
  var machine = copy from
  for at, step in off {
    invariant machine.banks == to.banks
    invariant every start, feeder in machine.feeders { from.feeders.get(start) == feeder }
    invariant every start, feeder in from.feeders {
      to.feeders.get(start) != feeder or machine.feeders.has(start)
    }

    invariant every index, other in off { machine.feeders.has(other.start) == (index >= at) }

    if machine.feeders.get(step.start) != step.feeder { return false }
    machine.remove(step.start)
  }

  for at, step in on {
    invariant machine.banks == to.banks
    invariant every start, feeder in machine.feeders { to.feeders.get(start) == feeder }
    invariant every start, feeder in to.feeders {
      from.feeders.get(start) != feeder or machine.feeders.has(start)
    }

    invariant every index, other in on { machine.feeders.has(other.start) == (index < at) }

    machine.assign(step.start, step.feeder)
  }

  machine == to
}

// Whether these are just the feeders of `layout` that `other` doesn't have at the same first slot.
spec fn is_only_in(steps: [Placement], layout: Layout, other: Layout) -> Bool {
  (every step in steps {
    layout.feeders.get(step.start) == step.feeder and other.feeders.get(step.start) != step.feeder
  })
    and every start, feeder in layout.feeders {
      other.feeders.get(start) == feeder or any step in steps { step.start == start }
    }
}

fn only_in(layout: Layout, other: Layout) -> List<Placement> {
  claim is_only_in(result, layout, other) and in_slot_order(result)

  layout.placements().filter(placement => other.feeders.get(placement.start) != placement.feeder)
}

// For each of `steps`, the slot of the opposite step that handles the same feeder, if there is one.
// Feeders with the same reel and width pair up in order.
pub fn partners(steps: [Placement], opposite: [Placement]) -> List<Slot?> {
  var waiting = Map<Feeder, List<Slot>>()
  for step in reverse opposite { waiting.get_or_insert(step.feeder, []).push(step.start) }
  steps.map(step => waiting.get_or_insert(step.feeder, []).pop())
}
