test "a speck moves from one count to another as its class changes" {
  var census = Census()
  for _ in 0..3 { _ = census.release(orbit.moon_at, :gentle, :moving) }
  census.note(0, :crossed(:wide))
  census.note(1, :crossed(:wide))
  expect Class.all.map(class => census.count(class)) == [0, 0, 0, 2, 0, 1]

  census.note(1, :lost)
  expect Class.all.map(class => census.count(class)) == [0, 0, 0, 1, 1, 1]
  expect census.released() == 3
}
