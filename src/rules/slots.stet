// Banks, slots and feeders.
pub module

import ./names { Name }

pub type Positive = Int where it >= 1

// How many slots each bank of a machine has, from bank 1 on.
pub type Banks = List<Positive> where it.size > 0

// Banks are numbered from 1, and so are the slots of each bank.
pub data Slot { bank: Positive, number: Positive }

pub table Width | slots: Positive {
  single        | 1
  double        | 2
}

pub data Feeder { reel: Name, width: Width }

// A feeder, with the first slot that it takes.
pub data Placement { start: Slot, feeder: Feeder }

// The number of the last slot that the feeder takes. Subtracting first keeps the sum in range.
pub fn Placement.last_number(self) -> Int { @start.number - 1 + @feeder.width.slots }

// Whether a feeder of this width that starts at `start` takes up `slot`.
pub spec fn covers(start: Slot, width: Width, slot: Slot) -> Bool {
  slot.bank == start.bank
    and (slot.number == start.number or (width is :double and slot.number == start.number + 1))
}

// The rules go by `covers` and the setup sheet goes by a width's `slots`, so the two have to agree.
pub proof fn a_feeder_covers_its_width(start: Slot, width: Width, slot: Slot) {
  claim covers(start, width, slot)
    == (slot.bank == start.bank and start.number <= slot.number < start.number + width.slots)
}

// Whether two feeders would take up a slot in common.
pub spec fn overlap(a: Slot, a_width: Width, b: Slot, b_width: Width) -> Bool {
  covers(a, a_width, b) or covers(b, b_width, a)
}

// Whether a feeder of this width that starts at `start` lies wholly in one of the banks.
pub spec fn lies_in_a_bank(banks: [Positive], start: Slot, width: Width) -> Bool {
  start.bank <= banks.size
    and start.number + (if width is :double { 1 } else { 0 }) <= banks[start.bank - 1]
}

// Whether these go by bank and then by slot, with no slot repeated.
pub spec fn in_slot_order(placements: [Placement]) -> Bool {
  every at, next in placements {
    every earlier in 0..at { comes_before(placements[earlier].start, next.start) }
  }
}

spec fn comes_before(a: Slot, b: Slot) -> Bool {
  a.bank < b.bank or (a.bank == b.bank and a.number < b.number)
}

// Banks are written as their sizes, such as 8,4.
pub fn banks_text(banks: Banks) -> Text { banks.map(size => "{size}").join(",") }

pub Slot is Shown {
  fn text(self) -> Text { "{@bank}:{@number}" }
}

// A slot is written BANK:SLOT.
pub Slot is FromText {
  misfit = "must be BANK:SLOT, such as 2:7"

  fn read(text: Str) -> Slot? {
    (bank, number) = text.cut(':')
    Slot { bank: try read_positive(bank), number: try read_positive(try number) }
  }
}

pub fn read_positive(digits: Str) -> Positive? { Positive.of(try digits.parse_digits(10)) }

test "a slot reads back from its text" (slot: Slot) { expect Slot.read("{slot}") == slot }

test "other text isn't a slot" {
  expect Slot.read(
    each("", "7", "2:", ":7", "0:1", "1:0", "-1:1", "1:2:3", "1:9223372036854775808")
  ) is none
}
