import rules/slots { Feeder, Slot, Width }

const radio = LayoutId { machine: "M1", product: "radio" }

test "the sheet accounts for every slot, in order" {
  var layout = Layout.new([12, 2, 3])
  layout.assign(Slot { bank: 3, number: 2 }, Feeder { reel: "U1", width: :double })
  layout.assign(Slot { bank: 1, number: 10 }, Feeder { reel: "10k 0402", width: :single })
  layout.assign(Slot { bank: 1, number: 1 }, Feeder { reel: "J4", width: :double })
  expect setup_sheet(radio, layout) == """
    Setup sheet for radio on M1

    Bank  Slots  Feeder  Reel
    1     1-2    double  J4
    1     3-9    empty
    1     10     single  10k 0402
    1     11-12  empty
    2     1-2    empty
    3     1      empty
    3     2-3    double  U1

    """
}

test "a feeder can end at the largest slot number" {
  var layout = Layout.new([Int.max_value()])
  layout.assign(Slot { bank: 1, number: Int.max_value() - 1 }, Feeder { reel: "A", width: :double })
  expect setup_sheet(radio, layout)
    .ends_with("9223372036854775806-9223372036854775807  double  A\n")
  expect steps_sheet("", layout, Layout.new(layout.banks))
    .contains("9223372036854775806-9223372036854775807  double  A\n")
}

// Each letter is a reel in the one bank, a dot is an empty slot, and a + makes a feeder double.
fn drawn(bank: Str) -> Layout {
  var layout = Layout.new([bank.size])
  for at, letter in bank.bytes {
    if not letter.is_letter() { continue }
    width: Width = if bank.get(at + 1) == '+' { :double } else { :single }
    layout.assign(Slot { bank: 1, number: at + 1 }, Feeder { reel: "{Char(letter)}", width })
  }

  layout
}

test "like feeders pair up in slot order, apart from those that stay or are left over" {
  expect steps_sheet("Title", drawn("AAAB....A.."), drawn("A...BABB.A.")) == """
    Title

    Step  Bank  Slots  Feeder  Reel  Note
    off   1     2      single  A     to 1:6
    off   1     3      single  A     to 1:10
    off   1     4      single  B     to 1:5
    off   1     9      single  A
    on    1     5      single  B     from 1:4
    on    1     6      single  A     from 1:2
    on    1     7      single  B
    on    1     8      single  B
    on    1     10     single  A     from 1:3

    Feeders that stay: 1

    """
}

test "a reel doesn't stay, or get a note, if its width or its case changes" {
  expect steps_sheet("Title", drawn("A.B"), drawn("A+b")) == """
    Title

    Step  Bank  Slots  Feeder  Reel  Note
    off   1     1      single  A
    off   1     3      single  B
    on    1     1-2    double  A
    on    1     3      single  b

    Feeders that stay: 0

    """
}

test "with no steps, the table is its header alone" {
  expect steps_sheet("Title", drawn("A+B"), drawn("A+B"))
    == "Title\n\nStep  Bank  Slots  Feeder  Reel  Note\n\nFeeders that stay: 2\n"
}
