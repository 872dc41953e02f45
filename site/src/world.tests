import ./viewpoint { Outlook }

test "no way of looking, and no frame rate, changes a path" (looks: List<(Outlook, Bool)>) {
  var watched = World(:medium), unwatched = World(:medium)
  for (outlook, is_widened) in looks {
    watched.look(Settings { outlook, is_widened }, 0.1)
    watched.advance(1.0 / 64.0, true, _ => {})
  }

  unwatched.advance(F64(looks.size) / 64.0, true, _ => {})
  expect watched.sky.specks == unwatched.sky.specks
  expect watched.sky.ticks == looks.size * 3 / 2
}

fn months_after_four_seconds(chosen: Settings) -> Int {
  var fresh = World(:medium)
  for _ in 0..128 {
    fresh.run(chosen, 1.0 / 32.0, _ => {})
  }

  fresh.sky.ticks / ticks_a_month
}

test "only a surveyed sky has a head start" {
  set_time_limit(120s)
  expect months_after_four_seconds(Settings {}) == 46
  expect months_after_four_seconds(Settings { is_surveying: false }) == 2
  expect months_after_four_seconds(Settings { is_paused: true }) == 0
}
