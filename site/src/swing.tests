fn swing_of(bearings: [Bearing]) -> Swing {
  var swing = Swing()
  for bearing in bearings { swing.see(bearing) }
  swing
}

fn shape_of(bearings: [Bearing]) -> Shape? { swing_of(bearings).shape() }

test shape_of {
  []                                => none
  [60, 60, 60, 60]                  => none
  [60, 40, 90, 70]                  => :tadpole
  [300, 320, 250, 280]              => :tadpole
  [60, 20, 180, 340, 300]           => :horseshoe
  [300, 340, 180, 20, 60]           => :horseshoe

  // Setting out from beside the moon isn't a turn, and nor is arriving there.
  [20, 180, 340, 180, 20]           => none

  // A turn needs two degrees each way.
  [60, 61, 60, 61, 60, 61]          => none
  [60, 62, 60, 62]                  => :tadpole
  [60, 20, 180, 340, 339]           => none
  [60, 20, 180, 340, 339, 338]      => :horseshoe

  // These turn on each side of the planet's far point, but not beside the moon.
  [180, 170, 190, 180]              => none
  [60, 20, 190, 150]                => none

  // A tadpole leaves its harbor, becomes a horseshoe, and settles in the other.
  [60, 170, 25, 170, 200]           => none
  [60, 170, 25, 170, 335, 300]      => :horseshoe
  [60, 170, 25, 170, 335, 190, 250] => :tadpole
}

test "a steady drift has no turns" (bearings: List<Bearing>) {
  for swing in [swing_of(bearings.sorted()), swing_of(bearings.sorted().reversed())] {
    expect swing.low_turn is none and swing.high_turn is none
  }
}

test "a turn is placed at the farthest look" {
  swing = swing_of([60, 30, 21, 20, 21, 100, 338, 339, 300])
  expect swing.low_turn?.at == Look { month: 3, bearing: 20 }
  expect swing.high_turn?.at == Look { month: 7, bearing: 339 }
}
