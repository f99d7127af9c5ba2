import ./slots { Width }

type Reel = a | b

// Packs a bank with feeders of few kinds, so that like ones are common. None leaves a slot empty.
fn packed(feeders: [(Reel, Width)?]) -> Layout {
  var layout = Layout.new([Int.max_value()]), number = 1
  for entry in feeders {
    if entry is some((reel, width)) {
      layout.assign(Slot { bank: 1, number }, Feeder { reel: reel.name, width })
    }

    number += entry?.1.slots else 1
  }

  layout
}

test "the nth like feeder to come off is the nth to go on" (
  first: List<(Reel, Width)?>,
  second: List<(Reel, Width)?>,
) {
  Changeover { off, on, .. } = Changeover.between(packed(first), packed(second))
  for at, partner in partners(off, on) {
    rank = off[..at].count(step => step.feeder == off[at].feeder)
    expect partner == on.filter(step => step.feeder == off[at].feeder).get(rank)?.start
  }
}
