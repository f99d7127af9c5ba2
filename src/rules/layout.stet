// One layout: which feeder sits in which slots of a machine's banks.
pub module

import ./slots { Banks, Feeder, Slot, Width, covers, lies_in_a_bank, overlap }

// Each feeder is kept under its first slot.
pub type Layout { pub readonly banks: Banks, pub readonly feeders: Map<Slot, Feeder> }
  // Every feeder lies wholly in one bank.
  claim every start, feeder in @feeders { lies_in_a_bank(@banks, start, feeder.width) }
  // No slot holds parts of two feeders.
  claim every a, first in @feeders {
    every b, second in @feeders { a == b or not overlap(a, first.width, b, second.width) }
  }

pub type SlotRefusal = no_such_slot(Slot, Banks) | straddles_bank(Slot) | taken(Slot, Feeder)

pub fn Layout.new(take banks: Banks) -> Layout {
  claim result.banks == old banks and result.feeders.is_empty()

  Layout { banks, feeders: Map() }
}

// Whether a feeder would lie in a bank and share no slot with another.
pub spec fn Layout.has_room(self, start: Slot, width: Width) -> Bool {
  lies_in_a_bank(@banks, start, width)
    and every other, feeder in @feeders { not overlap(start, width, other, feeder.width) }
}

// Returns the first slot of the feeder that takes up `slot`.
pub fn Layout.start_of(self, slot: Slot) -> Slot? {
  claim if result is some(start) {
    @feeders.get(start) is some(feeder) and covers(start, feeder.width, slot)
  }

  claim if result is none {
    every start, feeder in @feeders { not covers(start, feeder.width, slot) }
  }

  if @feeders.has(slot) { return slot }
  if slot.number == 1 { return none }
  previous = Slot { ..slot, number: slot.number - 1 }
  if @feeders.get(previous)?.width == :double { previous } else { none }
}

pub fn Layout.assign(edit self, start: Slot, feeder: Feeder) fails SlotRefusal {
  claim succeeds == (old self).has_room(start, feeder.width)
  claim if fails { identical(self, old self) }
  claim if succeeds {
    @feeders.get(start) == feeder and not (old @feeders).has(start)
  }

  claim every other: Slot {
    other == start or @feeders.get(other) == (old @feeders).get(other)
  }

  claim @banks == old @banks

  @check_room(start, feeder.width)
  @feeders[start] = feeder
}

fn Layout.check_room(self, start: Slot, width: Width) {
  claim succeeds == @has_room(start, width)

  @check_exists(start)
  @check_free(start)
  if width is :double {
    if start.number == @banks[start.bank - 1] { fail SlotRefusal.straddles_bank(start) }
    @check_free(Slot { ..start, number: start.number + 1 })
  }
}

fn Layout.check_exists(self, slot: Slot) {
  if slot.bank > @banks.size or slot.number > @banks[slot.bank - 1] {
    fail SlotRefusal.no_such_slot(slot, @banks)
  }
}

fn Layout.check_free(self, slot: Slot) {
  if @start_of(slot) is some(start) { fail SlotRefusal.taken(slot, @feeders[start]) }
}
