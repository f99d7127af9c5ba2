import rules/slots { Feeder }

const radio = LayoutId { machine: "M1", product: "radio" }

test "the sheet accounts for every slot, in order" {
  var layout = Layout.new([12, 2, 3])
  layout.assign(Slot { bank: 3, number: 2 }, Feeder { reel: "U1", width: :double })
  layout.assign(Slot { bank: 1, number: 10 }, Feeder { reel: "10k 0402", width: :single })
  layout.assign(Slot { bank: 1, number: 1 }, Feeder { reel: "J4", width: :double })
  expect setup_sheet(radio, layout) == """
    Setup sheet for radio on M1

    Bank  Slots  Feeder  Reel
    1     1-2    double  J4
    1     3-9    empty
    1     10     single  10k 0402
    1     11-12  empty
    2     1-2    empty
    3     1      empty
    3     2-3    double  U1

    """
}

test "a feeder can end at the largest slot number" {
  var layout = Layout.new([Int.max_value()])
  layout.assign(Slot { bank: 1, number: Int.max_value() - 1 }, Feeder { reel: "A", width: :double })
  expect setup_sheet(radio, layout)
    .ends_with("9223372036854775806-9223372036854775807  double  A\n")
}
