import ./helpers { straight_route }

// A person takes a step every 0.4 seconds here, starting at about 0.2.
fn two_trails() -> List<Frozen<Trail>> {
  [1, 2].map(seed => Frozen.of(Trail.along(straight_route(:person, [(130, 100)], seed: u32(seed)))))
}

fn portion(seed: u32, count: Size) -> Portion { Portion { seed, count } }

test "earlier trails show whole, the current one in part, and later ones not at all" {
  trails = two_trails()
  expect portions_at(none, trails) == [portion(1, 6), portion(2, 6)]
  expect portions_at(Playhead {}, trails) == [portion(1, 0)]
  expect portions_at(Playhead { trail: 1, time: 1200.0 }, trails) == [portion(1, 6), portion(2, 3)]
}

test "playing goes through each trail in turn, only ever adding prints, and then ends" {
  trails = two_trails()
  var playhead: Playhead? = Playhead {}, shown = List<Portion>()
  while playhead is some(now) {
    expect only_adds(shown, portions_at(now, trails))
    shown = portions_at(now, trails)
    playhead = now.after(50.0, trails)
  }

  expect shown == portions_at(none, trails)
  expect Playhead {}.after(50.0, []) is none
}

test "fewer prints, or another trail's, need a wipe" {
  expect not only_adds([portion(1, 4)], [portion(1, 3)])
  expect not only_adds([portion(1, 4)], [portion(2, 4)])
  expect not only_adds([portion(1, 4), portion(2, 1)], [portion(1, 4)])
  expect not only_adds([portion(1, 4), portion(2, 1)], [portion(3, 4), portion(2, 1)])
}
