import ./names { Name }
import ./slots { Positive }

fn at(bank: Positive, number: Positive) -> Slot { Slot { bank, number } }
fn single(reel: Name) -> Feeder { Feeder { reel, width: :single } }
fn double(reel: Name) -> Feeder { Feeder { reel, width: :double } }

test "a double-width feeder takes its slot and the next" {
  var layout = Layout.new([4, 4])
  layout.assign(at(1, 2), double("A"))
  expect layout.assign(at(1, each(2, 3)), single("B")) fails :taken(_, _)
  expect layout.assign(at(1, each(1, 2, 3)), double("B")) fails :taken(_, _)

  layout.assign(at(1, 1), single("B"))
  layout.assign(at(1, 4), single("C"))
  layout.assign(at(2, 3), double("D"))
  expect layout.feeders.size == 4
}

test "a double-width feeder is refused at a bank's last slot" {
  var layout = Layout.new([4, 1, Int.max_value()])
  last = each(at(1, 4), at(2, 1), at(3, Int.max_value()))
  expect layout.assign(last, double("A")) fails :straddles_bank(_)
  layout.assign(last, single("A"))
}

test "a slot outside the banks is refused" {
  var layout = Layout.new([4, 2])
  expect layout.assign(each(at(1, 5), at(2, 3), at(3, 1)), single("A")) fails :no_such_slot(_, _)
}
