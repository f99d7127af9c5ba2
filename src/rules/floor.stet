// Every layout on the factory floor, and the changes that can be made to them.
pub module

import ./layout { Layout, SlotRefusal }
import ./names { Name }
import ./slots { Banks, Feeder, Slot }

pub data LayoutId { machine: Name, product: Name }

// `banks` has an entry for each machine that has a layout.
pub type Floor { pub readonly layouts: Map<LayoutId, Layout>, banks: Map<Name, Banks> }
  // All of a machine's layouts have that machine's banks.
  claim every id, layout in @layouts { @banks.get(id.machine) == layout.banks }

pub type Change =
  | create(id: LayoutId, banks: Banks)
  | assign(id: LayoutId, start: Slot, feeder: Feeder)
  | move(id: LayoutId, slot: Slot, to: Slot)
  | remove(id: LayoutId, slot: Slot)
  | copy_to(id: LayoutId, original: LayoutId, may_replace: Bool)
  | delete(id: LayoutId, may_have_feeders: Bool)

pub type LayoutRefusal =
  | no_such_layout(LayoutId)
  | already_exists(LayoutId)
  | other_banks(machine: Name, has: Banks, wanted: Banks)
  | copy_onto_itself(LayoutId)
  | has_feeders(LayoutId)

// The one layout that a change may alter.
pub spec fn Change.target(self) -> LayoutId {
  match self {
    :create(id, _) | :assign(id, _, _) | :move(id, _, _) | :remove(id, _) => id
    :copy_to(id, _, _) | :delete(id, _) => id
  }
}

pub fn Floor.new() -> Floor { Floor { layouts: Map(), banks: Map() } }

pub fn Floor.layout(self, id: LayoutId) -> read Layout fails LayoutRefusal {
  @layouts.get(id) else fail LayoutRefusal.no_such_layout(id)
}

pub fn Floor.apply(edit self, change: Change) fails LayoutRefusal | SlotRefusal {
  // A change that's refused changes nothing, and no change alters another layout.
  claim if fails { identical(self, old self) }
  claim every id: LayoutId {
    id == change.target() or identical(@layouts.get(id), (old @layouts).get(id))
  }

  // A reel is assigned exactly when its feeder has room, and to the slot that was asked for.
  claim if change is :assign(id, start, feeder) {
    succeeds == ((old @layouts).get(id) is some(was) and was.has_room(start, feeder.width, none))
      and (fails or (@layouts.get(id) is some(now) and now.feeders.get(start) == feeder))
  }

  // Every other feeder of the layout stays where it was.
  claim if change is :assign(id, _, _) { keeps_feeders(old self, self, id, none) }
  claim if change is :move(id, slot, _) { keeps_feeders(old self, self, id, slot) }
  claim if change is :remove(id, slot) { keeps_feeders(old self, self, id, slot) }

  // A copy is exact, and no layout is overwritten unless that was asked for.
  claim if succeeds and change is :copy_to(id, original, may_replace) {
    identical(@layouts.get(id), (old @layouts).get(original))
      and (may_replace or not (old @layouts).has(id))
  }

  claim if succeeds and change is :create(id, _) { @layouts.has(id) and not (old @layouts).has(id) }

  match change {
    :create(id, banks) => @put(id, Layout.new(banks), may_replace: false)
    :assign(id, start, feeder) => @layout_to_edit(id).assign(start, feeder)
    :move(id, slot, to) => @layout_to_edit(id).move(slot, to)
    :remove(id, slot) => @layout_to_edit(id).remove(slot)
    :copy_to(id, original, may_replace) => @copy_layout(original, id, may_replace)
    :delete(id, may_have_feeders) => @delete(id, may_have_feeders)
  }
}

// Whether each feeder of a layout is still in its place, apart from one that took up `slot`.
spec fn keeps_feeders(was: Floor, now: Floor, id: LayoutId, slot: Slot?) -> Bool {
  before = was.layouts.get(id) else return true
  after = now.layouts.get(id) else return false
  every start, feeder in before.feeders {
    after.feeders.get(start) == feeder
      or (slot is some(named) and slots.covers(start, feeder.width, named))
  }
}

fn Floor.layout_to_edit(self, id: LayoutId) -> edit Layout fails LayoutRefusal {
  @layouts.get(id) else fail LayoutRefusal.no_such_layout(id)
}

fn Floor.copy_layout(edit self, original: LayoutId, id: LayoutId, may_replace: Bool) {
  layout = @layout(original)
  if id == original { fail LayoutRefusal.copy_onto_itself(id) }
  @put(id, layout, may_replace)
}

fn Floor.put(edit self, id: LayoutId, take layout: Layout, may_replace: Bool) {
  if @banks.get(id.machine) is some(banks) and banks != layout.banks {
    fail LayoutRefusal.other_banks(id.machine, banks, layout.banks)
  }

  if @layouts.has(id) and not may_replace { fail LayoutRefusal.already_exists(id) }
  @banks[id.machine] = layout.banks
  @layouts[id] = layout
}

// A machine's banks are forgotten with its last layout, so that a mistake in them can be put right.
fn Floor.delete(edit self, id: LayoutId, may_have_feeders: Bool) {
  is_empty = @layout(id).feeders.is_empty()
  if not is_empty and not may_have_feeders { fail LayoutRefusal.has_feeders(id) }
  _ = @layouts.swap_remove(id)
  if not @layouts.any((other, _) => other.machine == id.machine) {
    _ = @banks.swap_remove(id.machine)
  }
}
