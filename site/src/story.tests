import ./staging { run, set_down }
import ./orbit

fn told(bearings: [Bearing]) -> Text {
  var past = History(:moving)
  for bearing in bearings { past.note(:monthly(bearing)) }
  habit_of(past) else ""
}

test told {
  [60, 20, 335, 300]   => "turned back 20° ahead of the moon, and also 25° behind it"
  [60, 40, 90, 70]     => "swings between 40° ahead of the moon and 90° ahead of it"
  [300, 320, 250, 280] => "swings between 110° behind the moon and 40° behind it"
  [60, 20, 190, 150]   => ""
}

fn told_after_rest(before: [Bearing], resting: Bearing) -> Text {
  told(before + List.filled(37, resting))
}

test told_after_rest {
  [], 60                  => "rests in the harbor ahead of the moon"
  [], 299                 => "rests in the harbor behind the moon"

  // These have turns, but not ones that make a tadpole.
  [70, 80], 60            => "rests in the harbor ahead of the moon"
  [180, 170, 190], 60     => "rests in the harbor ahead of the moon"
  [300, 290, 310], 60     => "rests in the harbor ahead of the moon"

  // These have a shape, whether or not they rest.
  [60, 40, 90], 60        => "swings between 40° ahead of the moon and 90° ahead of it"
  [300, 340, 180, 20], 60 => "turned back 20° ahead of the moon, and also 20° behind it"
}

test "dust that's set down in a harbor is said to rest there" {
  var watched = Sky(each(orbit.Moon.all))
  for degrees in [60.3, 299.7] { set_down(edit watched, degrees) }
  for month in [36, 200] {
    run(edit watched, month - watched.ticks / orbit.ticks_a_month)
    expect of(watched, 0) == "Speck 1 rests in the harbor ahead of the moon."
    expect of(watched, 1) == "Speck 2 rests in the harbor behind the moon."
  }
}

test "any other speck's story is how long it flew" {
  var watched = Sky(:medium)
  for distance in [2.0, 0.1] { set_down(edit watched, 0.0, distance: distance) }
  run(edit watched, 1)
  expect of(watched, 0) == "Speck 1 has flown for 1 month."
  expect of(watched, 1) == "Speck 2 was lost after 0 months."
  expect of(watched, 2) is none
}
