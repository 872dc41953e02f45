import ./history { Class }
import ./report { Report }
import ./staging { card_of }

test is_due {
  0, 1         => true
  900, 1000    => false
  900, 1002    => true
  50_000, 1002 => false
}

test "the survey finds every class, and no harbor far from the moon's orbit" {
  set_time_limit(120s)
  var surveyed = Sky(:medium)
  for tick in 0..60 * orbit.ticks_a_month {
    surveyed.tick()
    if tick < 300 { carry_on(edit surveyed) }
  }

  for class in Class.all { expect surveyed.census.count(class) > 0 }
  expect surveyed.census.on_sheet(:flicked).is_empty()
  for entry in surveyed.census.entries {
    if entry.history.class() is :tadpole | :horseshoe {
      expect entry.start.length().is_near(1.0, 0.09)
    }
  }
}

fn surveyed_for(moon: Moon, months: Int) -> Sky {
  var surveyed = Sky(moon)
  for _ in 0..months * orbit.ticks_a_month {
    surveyed.tick()
    carry_on(edit surveyed)
  }

  surveyed
}

test "the club's first 50 months have the counts that they always have" {
  set_time_limit(5m)
  (moon, counts): (Moon, List<Int>) = each(
    (Moon.light, [227, 283, 147, 400, 306, 837]),
    (Moon.medium, [374, 333, 156, 469, 397, 471]),
    (Moon.heavy, [160, 3, 302, 338, 1311, 86]),
  )

  latest = Report.of(surveyed_for(moon, 50))
  expect latest.released == 2200 and latest.tallies.map(tally => tally.count) == counts
}

test "the club's later dust pushes its first out of the sky, and their cards say when" {
  set_time_limit(10m)
  surveyed = surveyed_for(:medium, 140)
  expect card_of(surveyed, 1) == [
    "In month 0, by the club",
    "271°, distance 1.011, no push",
    "Tadpole that swings between 97° behind the moon and 37° behind it",
    "Left the sky while flying, after 109 months",
  ]

  expect card_of(surveyed, 901) == [
    "In month 9, by the club",
    "52°, distance 0.988, no push",
    "Tadpole that swings between 42° ahead of the moon and 83° ahead of it",
    "Left the sky while flying, after 128 months",
  ]
}
