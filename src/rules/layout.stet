// One layout: which feeder sits in which slots of a machine's banks.
pub module

import ./slots {
  Banks, Feeder, Placement, Positive, Slot, Width, covers, in_slot_order, lies_in_a_bank, overlap,
}

// Each feeder is kept under its first slot.
pub type Layout { pub readonly banks: Banks, pub readonly feeders: Map<Slot, Feeder> }
  // Every feeder lies wholly in one bank.
  claim every start, feeder in @feeders { lies_in_a_bank(@banks, start, feeder.width) }
  // No slot holds parts of two feeders.
  claim every a, first in @feeders {
    every b, second in @feeders { a == b or not overlap(a, first.width, b, second.width) }
  }

// The same two rules, slot by slot. A slip in `overlap` or `lies_in_a_bank` would weaken the claims
// above along with all that's proved from them, so this uses neither.
pub proof fn each_slot_is_real_and_holds_one_feeder(layout: Layout, slot: Slot) {
  claim every start, feeder in layout.feeders {
    if covers(start, feeder.width, slot) {
      slot.bank <= layout.banks.size
        and slot.number <= layout.banks[slot.bank - 1]
        and every other, second in layout.feeders {
          other == start or not covers(other, second.width, slot)
        }
    }
  }
}

pub type SlotRefusal =
  | no_such_slot(Slot, Banks)
  | straddles_bank(Slot)
  | taken(Slot, Feeder)
  | empty(Slot)
  | same_feeder(Feeder)
  | would_share(Slot)

pub fn Layout.new(take banks: Banks) -> Layout {
  claim result.banks == old banks and result.feeders.is_empty()

  Layout { banks, feeders: Map() }
}

// Returns a layout with just these feeders.
pub fn Layout.of(banks: Banks, placements: [Placement]) -> Layout fails SlotRefusal {
  claim succeeds == all_fit(banks, placements)
  claim if succeeds { result.banks == banks and result.has_exactly(placements) }

  var layout = Layout.new(banks)
  for at, placement in placements {
    invariant layout.banks == banks and layout.has_exactly(placements[..at])
    invariant all_fit(banks, placements[..at])

    layout.assign(placement.start, placement.feeder)
  }

  layout
}

// Whether each of these feeders lies in a bank, and no two share a slot.
pub spec fn all_fit(banks: [Positive], placements: [Placement]) -> Bool {
  every at, next in placements {
    lies_in_a_bank(banks, next.start, next.feeder.width) and every earlier in 0..at {
      not overlap(
        next.start,
        next.feeder.width,
        placements[earlier].start,
        placements[earlier].feeder.width,
      )
    }
  }
}

// Whether the layout has each of these feeders, and no other.
pub spec fn Layout.has_exactly(self, placements: [Placement]) -> Bool {
  (every placement in placements { @feeders.get(placement.start) == placement.feeder })
    and every start, _ in @feeders {
      any placement in placements { placement.start == start }
    }
}

// Whether a feeder would lie in a bank and share no slot with another. A feeder that's being moved
// from the slot `leaving` isn't in its own way.
pub spec fn Layout.has_room(self, start: Slot, width: Width, leaving: Slot?) -> Bool {
  lies_in_a_bank(@banks, start, width) and every other, feeder in @feeders {
    other == leaving or not overlap(start, width, other, feeder.width)
  }
}

// Whether two different feeders start at these slots, and each could start at the other's: it would
// lie in a bank, and share no slot with the other or with a feeder that stays.
pub spec fn Layout.may_trade(self, a: Slot, b: Slot) -> Bool {
  a != b
    and @feeders.get(a) is some(one)
    and @feeders.get(b) is some(other)
    and lies_in_a_bank(@banks, b, one.width)
    and lies_in_a_bank(@banks, a, other.width)
    and not overlap(b, one.width, a, other.width)
    and every start, feeder in @feeders {
      start == a
        or start == b
        or not (overlap(b, one.width, start, feeder.width)
          or overlap(a, other.width, start, feeder.width))
    }
}

// Whether the layout differs from `was` only in that the feeders at two slots have traded places.
pub spec fn Layout.is_traded(self, was: Layout, a: Slot, b: Slot) -> Bool {
  @banks == was.banks and every slot: Slot {
    @feeders.get(slot) == was.feeders.get(if slot == a { b } else if slot == b { a } else { slot })
  }
}

// Returns the feeders in slot order.
pub fn Layout.placements(self) -> List<Placement> {
  claim @has_exactly(result) and result.size == @feeders.size and in_slot_order(result)

  @feeders
    .map((start, feeder) => Placement { start, feeder })
    .sorted_by(placement => (placement.start.bank, placement.start.number))
}

// A layout's own feeders can always be loaded, and give that layout again. No command calls this,
// which is here for its claim.
pub fn reloads(layout: Layout) -> Bool fails SlotRefusal {
  claim succeeds and result

  Layout.of(layout.banks, layout.placements()) == layout
}

// Returns the first slot of the feeder that takes up `slot`.
pub fn Layout.start_of(self, slot: Slot) -> Slot? {
  claim if result is some(start) {
    @feeders.get(start) is some(feeder) and covers(start, feeder.width, slot)
  }

  claim if result is none {
    every start, feeder in @feeders { not covers(start, feeder.width, slot) }
  }

  if @feeders.has(slot) { return slot }
  if slot.number == 1 { return none }
  previous = Slot { ..slot, number: slot.number - 1 }
  if @feeders.get(previous)?.width == :double { previous } else { none }
}

pub fn Layout.assign(edit self, start: Slot, feeder: Feeder) fails SlotRefusal {
  claim succeeds == (old self).has_room(start, feeder.width, none)
  claim if fails { identical(self, old self) }
  claim if succeeds {
    @feeders.get(start) == feeder and not (old @feeders).has(start)
  }

  claim every other: Slot {
    other == start or @feeders.get(other) == (old @feeders).get(other)
  }

  claim @banks == old @banks

  @check_room(start, feeder.width, leaving: none)
  @feeders[start] = feeder
}

// Removes the feeder that takes up `slot`, which may be either slot of a double-width one.
pub fn Layout.remove(edit self, slot: Slot) fails SlotRefusal {
  claim succeeds == ((old self).start_of(slot) is not none)
  claim if fails { identical(self, old self) }
  claim if (old self).start_of(slot) is some(start) {
    not @feeders.has(start) and every other: Slot {
      other == start or @feeders.get(other) == (old @feeders).get(other)
    }
  }

  claim @banks == old @banks

  start = @find(slot)
  _ = @feeders.swap_remove(start)
}

// Moves the feeder that takes up `slot`, so that it starts at `to`.
pub fn Layout.move(edit self, slot: Slot, to: Slot) fails SlotRefusal {
  claim succeeds
    == ((old self).start_of(slot) is some(start)
      and (old self).has_room(to, (old @feeders)[start].width, start))
  claim if fails { identical(self, old self) }
  claim if succeeds and (old self).start_of(slot) is some(start) {
    @feeders.get(to) == (old @feeders).get(start)
      and (start == to or (not @feeders.has(start) and not (old @feeders).has(to)))
      and every other: Slot {
        other == start or other == to or @feeders.get(other) == (old @feeders).get(other)
      }
  }

  claim @banks == old @banks

  start = @find(slot)
  feeder = @feeders[start]
  @check_room(to, feeder.width, leaving: start)
  _ = @feeders.swap_remove(start)
  @feeders[to] = feeder
}

// Has the feeders that take up these two slots each start where the other one did.
pub fn Layout.swap(edit self, first: Slot, second: Slot) fails SlotRefusal {
  claim succeeds
    == ((old self).start_of(first) is some(a)
      and (old self).start_of(second) is some(b)
      and (old self).may_trade(a, b))
  claim if fails { identical(self, old self) }
  claim if succeeds
      and (old self).start_of(first) is some(a)
      and (old self).start_of(second) is some(b) {
    @is_traded(old self, a, b)
  }

  claim @banks == old @banks and @feeders.size == (old @feeders).size

  a = @find(first)
  b = @find(second)
  if a == b { fail SlotRefusal.same_feeder(@feeders[a]) }
  @check_takes_place(a, b)
  @check_takes_place(b, a)
  @feeders[a] = replace(edit @feeders[b], @feeders[a])
}

// Refuses a swap unless the feeder that starts at `from` would fit in place of the one at `to`.
fn Layout.check_takes_place(self, from: Slot, to: Slot) {
  width = @feeders[from].width

  // A double-width feeder can't reach back into its old first slot, since the other one goes there.
  if width is :double and from.bank == to.bank and from.number - 1 == to.number {
    fail SlotRefusal.would_share(from)
  }

  @check_room(to, width, leaving: to)
}

fn Layout.find(self, slot: Slot) -> Slot {
  @check_exists(slot)
  @start_of(slot) else fail SlotRefusal.empty(slot)
}

fn Layout.check_room(self, start: Slot, width: Width, leaving: Slot?) {
  claim succeeds == @has_room(start, width, leaving)

  @check_exists(start)
  @check_free(start, leaving)
  if width is :double {
    if start.number == @banks[start.bank - 1] { fail SlotRefusal.straddles_bank(start) }
    @check_free(Slot { ..start, number: start.number + 1 }, leaving)
  }
}

fn Layout.check_exists(self, slot: Slot) {
  if slot.bank > @banks.size or slot.number > @banks[slot.bank - 1] {
    fail SlotRefusal.no_such_slot(slot, @banks)
  }
}

fn Layout.check_free(self, slot: Slot, leaving: Slot?) {
  if @start_of(slot) is some(start) and start != leaving {
    fail SlotRefusal.taken(slot, @feeders[start])
  }
}
