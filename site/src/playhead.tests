import ./staging { doomed, drop_on_planet, run, tadpole_and_passer_by }

fn at_end_of(watched: Sky) -> Playhead {
  var playhead = Playhead()
  playhead.advance(Length.of(watched, 0), 0.0)
  playhead
}

// The tick at each of the slider's stops.
fn stops_of(watched: Sky) -> List<Int> {
  var playhead = at_end_of(watched)
  List.filled_by(playhead.last_stop() + 1, stop => {
    playhead.go_to(stop)
    playhead.advance(Length.of(watched, 0), 0.5)
    expect playhead.stop() == stop and playhead.lag() == 0.0
    Int(playhead.tick())
  })
}

test "the slider stops at each whole month, and at the end" {
  var watched = Sky(:medium)
  staging.set_down(edit watched, 70.5)
  expect stops_of(watched) == [0]
  run(edit watched, 2)
  expect stops_of(watched) == [0, 96, 192]
  watched.tick()
  expect stops_of(watched) == [0, 96, 192, 193]

  for (loss, months) in [(orbit.Loss.hit_moon, 2), (orbit.Loss.hit_planet, 0)] {
    lost = doomed(loss)
    end = lost.specks[0].last_tick + 1
    expect stops_of(lost) == List.filled_by(months + 1, month => Int(month * 96)) + [end]
  }
}

test "dust that's set down inside the planet has a single moment, which is its loss" {
  var watched = Sky(:medium)
  drop_on_planet(edit watched, 1)
  expect stops_of(watched) == [0]
  run(edit watched, 1)
  expect stops_of(watched) == [1]

  var playhead = at_end_of(watched)
  playhead.restart()
  expect playhead.tick() == 1
}

test "a playhead that catches up with a flying speck follows it, until it's paused" {
  var watched = tadpole_and_passer_by(), playhead = at_end_of(watched)
  playhead.restart()
  for month in 1..=45 {
    playhead.advance(Length.of(watched, 0), 1.0)
    expect playhead.tick() == min(month, 40) * 96
  }

  // The sky may rush on faster than the pace.
  run(edit watched, 3)
  playhead.advance(Length.of(watched, 0), 0.1)
  expect playhead.tick() == 43 * 96 and playhead.stop_in_words() == "The end"

  playhead.toggle_pause()
  run(edit watched, 3)
  playhead.advance(Length.of(watched, 0), 1.0)
  expect playhead.tick() == 43 * 96 and playhead.stop_in_words() == "Month 43"

  playhead.toggle_pause()
  playhead.advance(Length.of(watched, 0), 1.0)
  expect playhead.tick() == 44 * 96
}

type Act = frame(ticks: u8, paced: u8) | restart | pause | slide(u8) | crowd_out

test "whatever is pressed, a playhead stays within the flight and the slider" (acts: List<Act>) {
  set_time_limit(120s)
  var watched = Sky(:medium)
  staging.set_down(edit watched, 0.5, distance: each(0.1, 0.975, 1.4))
  var playhead = at_end_of(watched)
  for act in acts {
    match act {
      :frame(ticks, paced) => {
        for _ in 0..ticks / 4 { watched.tick() }
        playhead.advance(Length.of(watched, 0), F64(paced) / 100.0)
      }
      :restart => playhead.restart()
      :pause => playhead.toggle_pause()
      :slide(stop) => playhead.go_to(stop % 8)
      :crowd_out => if watched.departed_count() == 0 { drop_on_planet(edit watched, sky.capacity) }
    }

    expect playhead.tick() <= watched.ticks_of(0) and playhead.stop() <= playhead.last_stop()
  }
}
