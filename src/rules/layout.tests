import ./names { Name }
import ./slots { Positive }

fn at(bank: Positive, number: Positive) -> Slot { Slot { bank, number } }
fn single(reel: Name) -> Feeder { Feeder { reel, width: :single } }
fn double(reel: Name) -> Feeder { Feeder { reel, width: :double } }

test "a double-width feeder takes its slot and the next" {
  var layout = Layout.new([4, 4])
  layout.assign(at(1, 2), double("A"))
  expect layout.assign(at(1, each(2, 3)), single("B")) fails :taken(_, _)
  expect layout.assign(at(1, each(1, 2, 3)), double("B")) fails :taken(_, _)

  layout.assign(at(1, 1), single("B"))
  layout.assign(at(1, 4), single("C"))
  layout.assign(at(2, 3), double("D"))
  expect layout.feeders.size == 4
}

test "a double-width feeder is refused at a bank's last slot" {
  var layout = Layout.new([4, 1, Int.max_value()])
  last = each(at(1, 4), at(2, 1), at(3, Int.max_value()))
  expect layout.assign(last, double("A")) fails :straddles_bank(_)
  layout.assign(last, single("A"))
}

test "a slot outside the banks is refused" {
  var layout = Layout.new([4, 2])
  expect layout.assign(each(at(1, 5), at(2, 3), at(3, 1)), single("A")) fails :no_such_slot(_, _)
}

test "either slot of a double-width feeder removes it" {
  var layout = Layout.new([4])
  layout.assign(at(1, 1), single("A"))
  layout.assign(at(1, 2), double("B"))
  expect layout.remove(at(1, 4)) fails :empty(_)

  layout.remove(at(1, each(2, 3)))
  expect layout.feeders == Map.of_pairs([(at(1, 1), single("A"))])
}

test "a feeder may move into a slot that it's leaving" {
  var layout = Layout.new([4])
  layout.assign(at(1, 2), double("A"))
  to = at(1, each(1, 2, 3))
  layout.move(at(1, each(2, 3)), to)
  expect layout.feeders == Map.of_pairs([(to, double("A"))])
}

test "a feeder stays where it is if its move is refused" {
  var layout = Layout.new([4, 4])
  layout.assign(at(1, 1), double("A"))
  layout.assign(at(2, 2), single("B"))
  expect layout.move(at(1, 1), at(1, 4)) fails :straddles_bank(_)
  expect layout.move(at(1, 1), at(2, 1)) fails :taken(_, _)
  expect layout.move(at(1, 1), at(3, 1)) fails :no_such_slot(_, _)
  expect layout.move(at(1, 3), at(2, 4)) fails :empty(_)
  expect layout.feeders == Map.of_pairs([(at(1, 1), double("A")), (at(2, 2), single("B"))])
}

// Swaps two slots of a layout with banks of 6 and 4, naming them in either order.
fn swapped(feeders: [(Slot, Feeder)], a: Slot, b: Slot) -> Map<Slot, Feeder> {
  var layout = Layout.new([6, 4])
  for (start, feeder) in feeders { layout.assign(start, feeder) }
  (first, second) = each((a, b), (b, a))
  layout.swap(first, second) catch refusal {
    expect layout.feeders == Map.of_pairs(feeders)
    fail refusal
  }

  layout.feeders
}

test "feeders of one width trade places in a full bank" {
  full = [(at(2, 1), single("A")), (at(2, 2), double("B")), (at(2, 4), single("C"))]
  expect swapped(full, at(2, 1), at(2, 4))
    == Map.of_pairs([(at(2, 1), single("C")), (at(2, 2), double("B")), (at(2, 4), single("A"))])

  doubles = [(at(2, 1), double("A")), (at(2, 3), double("B"))]
  expect swapped(doubles, at(2, each(1, 2)), at(2, each(3, 4)))
    == Map.of_pairs([(at(2, 1), double("B")), (at(2, 3), double("A"))])
}

test "a double-width feeder trades with a single-width one that has an empty slot after it" {
  other = each(at(1, 1), at(1, 5), at(2, 2))
  expect swapped([(at(1, 3), double("A")), (other, single("B"))], at(1, each(3, 4)), other)
    == Map.of_pairs([(at(1, 3), single("B")), (other, double("A"))])
}

test "a swap is refused if the double-width feeder would have no room" {
  feeders = [
    (at(1, 1), single("A")),
    (at(1, 2), single("B")),
    (at(1, 3), double("C")),
    (at(1, 6), single("D")),
  ]
  wide = at(1, each(3, 4))
  expect swapped(feeders, wide, at(1, 1)) fails :taken(Slot { bank: 1, number: 2 }, _)
  expect swapped(feeders, wide, at(1, 2)) fails :would_share(Slot { bank: 1, number: 3 })
  expect swapped(feeders, wide, at(1, 6)) fails :straddles_bank(Slot { bank: 1, number: 6 })
}

test "a feeder isn't swapped with itself, but may be with one just like it" {
  twins = [(at(1, 1), double("A")), (at(2, 1), double("A"))]
  expect swapped(twins, at(1, 1), at(1, each(1, 2))) fails :same_feeder(_)
  expect swapped(twins, at(1, 1), at(2, 1)) == Map.of_pairs(twins)
}
