fn told(bearings: [Bearing]) -> Text {
  var past = History()
  for bearing in bearings { past.note(:monthly(bearing)) }
  turns_of(past) else ""
}

test told {
  [60, 20, 335, 300]   => "turned back 20° ahead of the moon, and also 25° behind it"
  [60, 40, 90, 70]     => "swings between 40° ahead of the moon and 90° ahead of it"
  [300, 320, 250, 280] => "swings between 110° behind the moon and 40° behind it"
  [60, 20, 190, 150]   => ""
}

test "any other speck's story is how long it flew" {
  var watched = Sky(:medium)
  for radius in [2.0, 0.1] {
    watched.release(watched.moon.circular_orbit(orbit.moon_at * radius), :hand)
  }

  for _ in 0..ticks_a_month { watched.tick() }
  expect of(watched, 0) == "Speck 1 has flown for 1 month."
  expect of(watched, 1) == "Speck 2 was lost after 0 months."
  expect of(watched, 2) is none
}
