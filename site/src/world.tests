import ./viewpoint { Outlook }

test "no way of looking, and no frame rate, changes a path" (looks: List<(Outlook, Bool)>) {
  var watched = World(:medium), unwatched = World(:medium)
  for (outlook, is_widened) in looks {
    watched.look(Settings { outlook, is_widened }, 0.1)
    watched.advance(1.0 / 64.0, true, _ => {})
  }

  unwatched.advance(F64(looks.size) / 64.0, true, _ => {})
  expect watched.sky.specks == unwatched.sky.specks
  expect watched.sky.ticks == looks.size * 3 / 2
}
