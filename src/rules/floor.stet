// Every layout on the factory floor, and the changes that can be made to them.
pub module

import ./layout { Layout, SlotRefusal, all_fit }
import ./names { Name, look_alike }
import ./slots { Banks, Feeder, Placement, Slot, covers }

pub data LayoutId { machine: Name, product: Name }

pub type Floor { pub readonly layouts: Map<LayoutId, Layout>, banks: Map<Name, Banks> }
  // All of a machine's layouts have that machine's banks.
  claim every id, layout in @layouts { @banks.get(id.machine) == layout.banks }
  // Banks are only kept for a machine that has a layout.
  claim every machine, _ in @banks {
    any id, _ in @layouts { id.machine == machine }
  }

pub type Change =
  | create(id: LayoutId, banks: Banks)
  | assign(id: LayoutId, start: Slot, feeder: Feeder)
  | move(id: LayoutId, slot: Slot, to: Slot)
  | remove(id: LayoutId, slot: Slot)
  | copy_to(id: LayoutId, original: LayoutId, may_replace: Bool)
  | delete(id: LayoutId, may_have_feeders: Bool)
  | load(id: LayoutId, placements: List<Placement>, may_replace: Bool)
  | swap(id: LayoutId, first: Slot, second: Slot)

pub type LayoutRefusal =
  | no_such_layout(LayoutId)
  | already_exists(LayoutId)
  | other_banks(machine: Name, has: Banks, wanted: Banks)
  | copy_onto_itself(LayoutId)
  | has_feeders(LayoutId)
  | would_replace_feeders(LayoutId)
  | machine_looks_like(typed: Name, in_use: Name)
  | product_looks_like(typed: Name, in_use: Name)

// The one layout that a change may alter.
pub spec fn Change.target(self) -> LayoutId {
  match self {
    :create(id, _) | :assign(id, _, _) | :move(id, _, _) | :remove(id, _) => id
    :copy_to(id, _, _) | :delete(id, _) | :load(id, _, _) | :swap(id, _, _) => id
  }
}

pub fn Floor.new() -> Floor { Floor { layouts: Map(), banks: Map() } }

pub fn Floor.layout(self, id: LayoutId) -> read Layout fails LayoutRefusal {
  @layouts.get(id) else fail LayoutRefusal.no_such_layout(id)
}

pub fn Floor.apply(edit self, change: Change) fails LayoutRefusal | SlotRefusal {
  // A change that's refused changes nothing, and no change alters another layout.
  claim if fails { identical(self, old self) }
  claim differs_only_in(change.target(), old self, self)

  // A change is accepted exactly when the rules allow it, and then does just what was asked.
  claim succeeds == is_allowed(change, old self)
  claim if succeeds { is_made(change, old self, self) }

  // Every other feeder of the layout stays where it was.
  claim if change is :assign(id, _, _) { keeps_feeders(old self, self, id, none) }
  claim if change is :move(id, slot, _) { keeps_feeders(old self, self, id, slot) }
  claim if change is :remove(id, slot) { keeps_feeders(old self, self, id, slot) }

  // A swap loses no reel, and moves none but the two that it names.
  claim if change is :swap(id, first, second) { keeps_reels(old self, self, id, first, second) }

  // No layout is overwritten unless that was asked for, and none with feeders is lost but by force.
  claim if change is :create(_, _) | :copy_to(_, _, false) {
    every id, layout in old @layouts { identical(@layouts.get(id), layout) }
  }

  claim if change is :load(_, _, false) {
    every id, layout in old @layouts {
      layout.feeders.is_empty() or identical(@layouts.get(id), layout)
    }
  }

  claim every id, layout in old @layouts {
    @layouts.has(id) or layout.feeders.is_empty() or change == :delete(id, true)
  }

  match change {
    :create(id, banks) => @put(id, Layout.new(banks), may_replace: false)
    :assign(id, start, feeder) => @layout_to_edit(id).assign(start, feeder)
    :move(id, slot, to) => @layout_to_edit(id).move(slot, to)
    :remove(id, slot) => @layout_to_edit(id).remove(slot)
    :copy_to(id, original, may_replace) => @copy_layout(original, id, may_replace)
    :delete(id, may_have_feeders) => @delete(id, may_have_feeders)
    :load(id, placements, may_replace) => @load(id, placements, may_replace)
    :swap(id, first, second) => @layout_to_edit(id).swap(first, second)
  }
}

// Refuses a change that would bring in a name which looks like one in use. This is kept out of
// `apply`, which also replays old journals, and those may have both M1 and m1.
pub fn Floor.check_spelling(self, change: Change) fails LayoutRefusal {
  claim if is_allowed(change, self) { succeeds == @may_be_named(change.target()) }

  (:create(id, _) | :copy_to(id, _, _)) = change else return
  if @other_spelling(id.machine, used => used.machine) is some(in_use) {
    fail LayoutRefusal.machine_looks_like(id.machine, in_use)
  }

  // A product that a copy keeps is only looked up.
  if change is :copy_to(_, original, _) and original.product == id.product { return }
  if @other_spelling(id.product, used => used.product) is some(in_use) {
    fail LayoutRefusal.product_looks_like(id.product, in_use)
  }
}

// Whether the rules allow a change.
pub spec fn is_allowed(change: Change, floor: Floor) -> Bool {
  target = floor.layouts.get(change.target())
  match change {
    :create(id, banks) => target is none and floor.may_have_banks(id.machine, banks)
    :assign(_, start, feeder) =>
      target is some(layout) and layout.has_room(start, feeder.width, none)
    :move(_, slot, to) => target is some(layout) and any start, feeder in layout.feeders {
      covers(start, feeder.width, slot) and layout.has_room(to, feeder.width, start)
    }
    :remove(_, slot) => target is some(layout)
      and any start, feeder in layout.feeders { covers(start, feeder.width, slot) }
    :copy_to(id, original, may_replace) => floor.layouts.get(original) is some(layout)
      and id != original
      and (target is none or may_replace)
      and floor.may_have_banks(id.machine, layout.banks)
    :delete(_, may_have_feeders) =>
      target is some(layout) and (layout.feeders.is_empty() or may_have_feeders)
    :load(_, placements, may_replace) => target is some(layout)
      and (layout.feeders.is_empty() or may_replace)
      and all_fit(layout.banks, placements)
    :swap(_, first, second) => target is some(layout) and any a, one in layout.feeders {
      covers(a, one.width, first) and any b, other in layout.feeders {
        covers(b, other.width, second) and layout.may_trade(a, b)
      }
    }
  }
}

// Whether every layout that a machine has is for these banks.
pub spec fn Floor.may_have_banks(self, machine: Name, banks: Banks) -> Bool {
  every id, layout in @layouts { id.machine != machine or layout.banks == banks }
}

// Whether each of these two names is either in use, or looks like none that is.
pub spec fn Floor.may_be_named(self, id: LayoutId) -> Bool {
  ((any used, _ in @layouts { used.machine == id.machine })
      or every used, _ in @layouts { not look_alike(used.machine, id.machine) })
    and ((any used, _ in @layouts { used.product == id.product })
      or every used, _ in @layouts { not look_alike(used.product, id.product) })
}

// Whether a change has been made, and nothing else has.
pub spec fn is_made(change: Change, before: Floor, after: Floor) -> Bool {
  is_as_asked(change, before, after) and differs_only_in(change.target(), before, after)
}

// Whether every layout but one is as it was.
pub spec fn differs_only_in(id: LayoutId, before: Floor, after: Floor) -> Bool {
  every other: LayoutId {
    other == id or identical(after.layouts.get(other), before.layouts.get(other))
  }
}

// Whether the layout that a change names has become just what the change asks for.
spec fn is_as_asked(change: Change, before: Floor, after: Floor) -> Bool {
  found = before.layouts.get(change.target())
  left = after.layouts.get(change.target())
  match change {
    :create(_, banks) => left is some(now) and now.banks == banks and now.feeders.is_empty()
    :assign(_, start, feeder) =>
      found is some(was) and left is some(now) and differs_by(was, now, none, start, feeder)
    :move(_, slot, to) => found is some(was)
      and left is some(now)
      and every start, feeder in was.feeders {
        if covers(start, feeder.width, slot) { differs_by(was, now, start, to, feeder) }
      }
    :remove(_, slot) => found is some(was)
      and left is some(now)
      and every start, feeder in was.feeders {
        if covers(start, feeder.width, slot) { differs_by(was, now, start, none, feeder) }
      }
    :copy_to(_, original, _) => identical(left, before.layouts.get(original))
    :delete(_, _) => left is none
    :load(_, placements, _) => found is some(was)
      and left is some(now)
      and now.banks == was.banks
      and now.has_exactly(placements)
    :swap(_, first, second) => found is some(was)
      and left is some(now)
      and every a, one in was.feeders {
        every b, other in was.feeders {
          if covers(a, one.width, first) and covers(b, other.width, second) {
            now.is_traded(was, a, b)
          }
        }
      }
  }
}

// Whether two layouts differ only in that `feeder` has left one slot and now starts at another.
// None stands for a place off the machine.
spec fn differs_by(was: Layout, now: Layout, from: Slot?, to: Slot?, feeder: Feeder) -> Bool {
  now.banks == was.banks and every slot: Slot {
    now.feeders.get(slot)
      == if slot == to { some(feeder) } else if slot == from { none } else { was.feeders.get(slot) }
  }
}

// Whether each feeder of a layout is still in its place, apart from one that took up `slot`.
spec fn keeps_feeders(was: Floor, now: Floor, id: LayoutId, slot: Slot?) -> Bool {
  before = was.layouts.get(id) else return true
  after = now.layouts.get(id) else return false
  every start, feeder in before.feeders {
    after.feeders.get(start) == feeder
      or (slot is some(named) and covers(start, feeder.width, named))
  }
}

// Whether a layout has as many feeders as it had, and each is still in its place, or else took up
// one of these two slots and is somewhere in the layout.
spec fn keeps_reels(was: Floor, now: Floor, id: LayoutId, first: Slot, second: Slot) -> Bool {
  before = was.layouts.get(id) else return true
  after = now.layouts.get(id) else return false
  after.feeders.size == before.feeders.size and every start, feeder in before.feeders {
    if covers(start, feeder.width, first) or covers(start, feeder.width, second) {
      any _, kept in after.feeders { kept == feeder }
    } else {
      after.feeders.get(start) == feeder
    }
  }
}

// Returns a name in use that looks like `typed`, unless that's in use itself.
fn Floor.other_spelling(self, typed: Name, name_of: fn(LayoutId) -> Name) -> Name? {
  in_use = @layouts.keys().map(id => name_of(id))
  if in_use.has(typed) { return none }
  in_use.first_where(name => look_alike(name, typed))
}

fn Floor.layout_to_edit(self, id: LayoutId) -> edit Layout fails LayoutRefusal {
  @layouts.get(id) else fail LayoutRefusal.no_such_layout(id)
}

fn Floor.copy_layout(edit self, original: LayoutId, id: LayoutId, may_replace: Bool) {
  layout = @layout(original)
  if id == original { fail LayoutRefusal.copy_onto_itself(id) }
  @put(id, layout, may_replace)
}

fn Floor.load(edit self, id: LayoutId, placements: [Placement], may_replace: Bool) {
  edit layout = @layout_to_edit(id)
  if not layout.feeders.is_empty() and not may_replace {
    fail LayoutRefusal.would_replace_feeders(id)
  }

  layout = Layout.of(layout.banks, placements)
}

fn Floor.put(edit self, id: LayoutId, take layout: Layout, may_replace: Bool) {
  if @banks.get(id.machine) is some(banks) and banks != layout.banks {
    fail LayoutRefusal.other_banks(id.machine, banks, layout.banks)
  }

  if @layouts.has(id) and not may_replace { fail LayoutRefusal.already_exists(id) }
  @banks[id.machine] = layout.banks
  @layouts[id] = layout
}

// A machine's banks are forgotten with its last layout, so that a mistake in them can be put right.
fn Floor.delete(edit self, id: LayoutId, may_have_feeders: Bool) {
  is_empty = @layout(id).feeders.is_empty()
  if not is_empty and not may_have_feeders { fail LayoutRefusal.has_feeders(id) }
  _ = @layouts.swap_remove(id)
  if not @layouts.any((other, _) => other.machine == id.machine) {
    _ = @banks.swap_remove(id.machine)
  }
}
