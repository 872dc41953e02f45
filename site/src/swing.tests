import ./readings { months_of_turns, plain_shape_of }

fn swing_of(bearings: [Bearing], may_have_starting_turn: Bool = false) -> Swing {
  var swing = Swing(may_have_starting_turn)
  for bearing in bearings { swing.see(bearing) }
  swing
}

fn shape_of(bearings: [Bearing]) -> Shape? { swing_of(bearings).shape() }

test shape_of {
  []                                => none
  [60, 60, 60, 60]                  => none
  [60, 40, 90, 70]                  => :tadpole
  [300, 320, 250, 280]              => :tadpole
  [60, 20, 180, 340, 300]           => :horseshoe
  [300, 340, 180, 20, 60]           => :horseshoe

  // Setting out from beside the moon isn't a turn, and nor is arriving there.
  [20, 180, 340, 180, 20]           => none

  // A turn needs two degrees each way.
  [60, 61, 60, 61, 60, 61]          => none
  [60, 62, 60, 62]                  => :tadpole
  [60, 20, 180, 340, 339]           => none
  [60, 20, 180, 340, 339, 338]      => :horseshoe

  // The two degrees needn't be measured from the first look.
  [60, 61, 59, 61, 59]              => :tadpole
  [300, 299, 301, 280, 290]         => :tadpole

  // A horseshoe's turns are within 90 degrees of the moon.
  [100, 89, 270, 260]               => :horseshoe
  [100, 90, 270, 260]               => none
  [100, 89, 269, 260]               => none

  // These turn on each side of the planet's far point, but not beside the moon.
  [180, 170, 190, 180]              => none
  [60, 20, 190, 150]                => none

  // A tadpole leaves its harbor, becomes a horseshoe, and settles in the other.
  [60, 170, 25, 170, 200]           => none
  [60, 170, 25, 170, 335, 300]      => :horseshoe
  [60, 170, 25, 170, 335, 190, 250] => :tadpole
}

test "a steady drift has no turns" (bearings: List<Bearing>) {
  for swing in [swing_of(bearings.sorted()), swing_of(bearings.sorted().reversed())] {
    expect swing.low_turn is none and swing.high_turn is none
  }
}

test "a turn is placed at the farthest look" {
  swing = swing_of([60, 30, 21, 20, 21, 100, 338, 339, 300])
  expect swing.low_turn?.at == Look { month: 3, bearing: 20 }
  expect swing.high_turn?.at == Look { month: 7, bearing: 339 }
}

// Each turn's month and bearing, with the earlier first.
fn turns_from_standstill(bearings: [Bearing]) -> List<(Int, Int)> {
  swing = swing_of(bearings, may_have_starting_turn: true)
  looks = [swing.low_turn, swing.high_turn].filter_map(turn => turn?.at)
  looks.map(look => (Int(look.month), Int(look.bearing))).sorted()
}

test turns_from_standstill {
  [40, 41]                 => []
  [40, 41, 42]             => [(0, 40)]
  [60, 59, 60, 59]         => []

  // The turn is at the first look that found the speck at that end.
  [67, 68, 67, 66]         => [(1, 68)]
  [41, 41, 40, 41, 40, 50] => [(2, 40)]

  // It has to leave that end toward the harbor.
  [60, 58]                 => [(0, 60)]
  [60, 62]                 => []
  [59, 61]                 => [(0, 59)]
  [59, 57]                 => []
  [300, 298]               => [(0, 300)]
  [300, 302]               => []
  [299, 301]               => [(0, 299)]
  [299, 297]               => []
  [59, 60, 58]             => [(1, 60)]
  [60, 59, 61]             => [(1, 59)]

  // A speck in mid-swing gets no second chance, and later turns take a starting turn's place.
  [68, 70, 50]             => [(1, 70)]
  [70, 49, 72]             => [(0, 70), (1, 49)]
  [70, 49, 72, 60]         => [(1, 49), (2, 72)]
}

fn shape_from_standstill(bearings: [Bearing]) -> Shape? {
  swing_of(bearings, may_have_starting_turn: true).shape()
}

test shape_from_standstill {
  [40, 88, 87]                  => none
  [40, 88, 86]                  => :tadpole
  [315, 279, 281]               => :tadpole
  [80, 40, 179]                 => :tadpole
  [80, 40, 180]                 => none

  // A horseshoe still has to be seen to turn around on each side.
  [20, 180, 340, 180, 20]       => none
  [20, 180, 340, 180, 20, 22]   => :horseshoe
  [340, 180, 20, 180, 340]      => none
  [340, 180, 20, 180, 340, 338] => :horseshoe
}

fn expect_plain_reading(bearings: [Bearing]) {
  plain = bearings.map(bearing => Int(bearing))
  for may_have_starting_turn in [false, true] {
    swing = swing_of(bearings, may_have_starting_turn: may_have_starting_turn)
    months = months_of_turns(plain, may_have_starting_turn)
    kept = [swing.low_turn, swing.high_turn].filter_map(turn => Int((try turn).at.month))
    expect kept.sorted() == months[max(months.size - 2, 0)..]
    expect swing.shape() == plain_shape_of(plain, may_have_starting_turn)
  }
}

test "the turns and the shape agree with a plain reading" (bearings: List<Bearing>) {
  expect_plain_reading(bearings)
}

// Drawn bearings seldom tie, or differ by only a degree or two.
test "every six looks within two degrees of the far point or a harbor agree with a plain reading" {
  lowest = each(58, 178, 298)
  for digits in 0..4.pow(6) {
    expect_plain_reading(List.filled_by(6, place => Bearing(lowest + digits / 4.pow(place) % 4)))
  }
}
