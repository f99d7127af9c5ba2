import ./slots { Positive }

fn radio(machine: Name) -> LayoutId { LayoutId { machine, product: "radio" } }
fn clock(machine: Name) -> LayoutId { LayoutId { machine, product: "clock" } }

const first_slot = Slot { bank: 1, number: 1 }

// M1 has a radio layout with one feeder.
fn small_floor() -> Floor {
  var floor = Floor.new()
  floor.apply(:create(radio("M1"), [4, 4]))
  floor.apply(:assign(radio("M1"), first_slot, Feeder { reel: "A", width: :double }))
  floor
}

test "a layout is created once, with its machine's banks" {
  var floor = small_floor()
  expect floor.apply(:create(radio("M1"), [4, 4])) fails LayoutRefusal.already_exists(_)
  expect floor.apply(:create(clock("M1"), [8])) fails LayoutRefusal.other_banks(_, _, _)
  expect floor.apply(:remove(clock("M1"), first_slot)) fails LayoutRefusal.no_such_layout(_)
  floor.apply(:create(clock("M1"), [4, 4]))
}

test "a copy doesn't follow later changes to its original" {
  var floor = small_floor()
  floor.apply(:copy_to(radio("M2"), radio("M1"), false))
  floor.apply(:remove(radio("M1"), first_slot))
  expect floor.layout(radio("M2")).feeders.size == 1

  expect floor.apply(:copy_to(radio("M2"), radio("M1"), false)) fails LayoutRefusal.already_exists(
    _
  )
  floor.apply(:copy_to(radio("M2"), radio("M1"), true))
  expect floor.layout(radio("M2")).feeders.is_empty()
}

test "only a sister machine takes a copy" {
  var floor = small_floor()
  floor.apply(:create(clock("M2"), [4, 5]))
  may_replace = each(false, true)
  expect floor.apply(
    :copy_to(radio("M2"), radio("M1"), may_replace)
  ) fails LayoutRefusal.other_banks(_, _, _)
  expect floor.apply(
    :copy_to(radio("M1"), radio("M1"), may_replace)
  ) fails LayoutRefusal.copy_onto_itself(_)
}

test "a machine's banks go with its last layout" {
  var floor = small_floor()
  floor.apply(:create(clock("M1"), [4, 4]))
  expect floor.apply(:delete(radio("M1"), false)) fails LayoutRefusal.has_feeders(_)
  floor.apply(:delete(radio("M1"), true))
  expect floor.apply(:create(radio("M1"), [9])) fails LayoutRefusal.other_banks(_, _, _)

  floor.apply(:delete(clock("M1"), false))
  floor.apply(:create(radio("M1"), [9]))
}

fn double_at(number: Positive) -> Placement {
  Placement { start: Slot { bank: 1, number }, feeder: Feeder { reel: "B", width: :double } }
}

test "a load gives a layout just its feeders, and replaces others only if it's asked to" {
  var floor = small_floor()
  expect floor.apply(:load(radio("M1"), [], false)) fails LayoutRefusal.would_replace_feeders(_)
  floor.apply(:load(radio("M1"), [double_at(2)], true))
  expect floor.layout(radio("M1")).placements() == [double_at(2)]

  floor.apply(:load(radio("M1"), [], true))
  floor.apply(:load(radio("M1"), [double_at(3), double_at(1)], false))
  expect floor.layout(radio("M1")).placements() == [double_at(1), double_at(3)]
}

test "a load that's refused changes nothing" {
  var floor = small_floor()
  expect floor.apply(:load(clock("M1"), [], true)) fails LayoutRefusal.no_such_layout(_)
  placements: List<Placement> = [double_at(2), double_at(each(1..=5))]
  expect floor.apply(:load(radio("M1"), placements, true)) fails SlotRefusal(_)
  expect floor.layouts == small_floor().layouts
}
