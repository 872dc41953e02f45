import ./history { Class }

test is_due {
  0, 1         => true
  900, 1000    => false
  900, 1002    => true
  50_000, 1002 => false
}

test "the survey finds every class, and no harbor far from the moon's orbit" {
  set_time_limit(120s)
  var surveyed = Sky(:medium)
  for tick in 0..60 * orbit.ticks_a_month {
    surveyed.tick()
    if tick < 300 { carry_on(edit surveyed) }
  }

  for class in Class.all { expect surveyed.census.count(class) > 0 }
  expect surveyed.census.on_sheet(:flicked).is_empty()
  for entry in surveyed.census.entries {
    if entry.history.class() is :tadpole | :horseshoe {
      expect entry.start.length().is_near(1.0, 0.09)
    }
  }
}
