import shading { vec2 }
import ./census { Sheet }
import ./dossier
import ./labels
import ./playhead { Length }
import ./report { Report }
import ./staging
import ./viewpoint { Outlook }

test "no way of looking, and no frame rate, changes a path" (looks: List<(Outlook, Bool)>) {
  var watched = World(:medium), unwatched = World(:medium)
  for (outlook, is_widened) in looks {
    watched.look(Settings { outlook, is_widened }, 0.1)
    watched.advance(1.0 / 64.0, true, _ => {})
  }

  unwatched.advance(F64(looks.size) / 64.0, true, _ => {})
  expect watched.sky.specks == unwatched.sky.specks
  expect watched.sky.ticks == looks.size * 3 / 2
}

// `length` is in 32nds of a second, so that frames add up exactly.
data Frame { chosen: Settings, length: Int where 0 <= it <= 3 }

// This has dust by the moon, on the planet and in a harbor, and has had its head start.
fn sprinkled(moon: Moon) -> World {
  var fresh = World { sky: Sky(moon), months_to_rush: 0.0 }
  seen = fresh.viewpoint.lens(moon, vec2(600, 600))
  for place in [vec2(1.02, 0), vec2(0.1, 0), vec2(0.5, 0.87)] {
    at = seen.project(place)
    fresh.sprinkle(:stroke(at, at + vec2(12, 0)), seen)
  }

  fresh
}

test "frames that are played as the page plays them give the sky that bare ticks do" (
  moon: Moon,
  frames: List<Frame>,
) {
  var shown = sprinkled(moon), bare = copy shown.sky, months = 0.0
  for frame in frames {
    (chosen, seconds) = (frame.chosen, F64(frame.length) / 32.0)
    shown.run(chosen, seconds, ticked => {
      bare.tick()
      if chosen.is_surveying { survey.carry_on(edit bare) }
      expect ticked.specks == bare.specks
    })

    shown.look(chosen, seconds)

    if not chosen.is_paused { months += seconds * chosen.pace.months_a_second }
    expect F64(shown.sky.ticks) == (months * 96.0).floor()
    expect shown.sky.specks == bare.specks and Report.of(shown.sky) == Report.of(bare)
  }
}

test "sprinkling, through any view, leaves the paths of other dust alone" (
  moon: Moon,
  chosen: Settings,
  x: u8,
  y: u8,
) {
  var crowded = sprinkled(moon), bare = copy crowded.sky
  crowded.look(chosen, 1.0)
  at = vec2(F32(x), F32(y))
  gesture = each(Gesture.tap(at), :flick(at, vec2(2, 1)), :stroke(at, vec2(0, 0)), :toss)
  crowded.sprinkle(gesture, crowded.viewpoint.lens(moon, vec2(256, 256)))

  crowded.run(Settings { is_surveying: false }, 0.125, _ => bare.tick())
  expect bare.ticks == 6 and crowded.sky.specks[..9] == bare.specks
}

test "only a flick that has a push puts dust on the flicked sheet, through any view" (
  moon: Moon,
  chosen: Settings,
  x: u8,
  y: u8,
) {
  var shown = World(moon)
  shown.look(chosen, 1.0)
  at = vec2(F32(x), F32(y))
  (gesture, sheet) = each(
    (Gesture.tap(at), Sheet.gentle),
    (Gesture.stroke(at, at + vec2(40, 0)), Sheet.gentle),
    (Gesture.toss, Sheet.gentle),
    (Gesture.flick(at, vec2(0, 0)), Sheet.gentle),
    (Gesture.flick(at, vec2(0, -0.0001)), Sheet.flicked),
    (Gesture.flick(at, vec2(2, 1)), Sheet.flicked),
  )

  shown.sprinkle(gesture, shown.viewpoint.lens(moon, vec2(256, 256)))
  expect shown.sky.census.on_sheet(sheet).size == shown.sky.census.released() >= 10
}

fn months_after_four_seconds(chosen: Settings) -> Int {
  var fresh = World(:medium)
  for _ in 0..128 {
    fresh.run(chosen, 1.0 / 32.0, _ => {})
  }

  fresh.sky.ticks / ticks_a_month
}

test "only a surveyed sky has a head start" {
  set_time_limit(120s)
  expect months_after_four_seconds(Settings {}) == 46
  expect months_after_four_seconds(Settings { is_surveying: false }) == 2
  expect months_after_four_seconds(Settings { is_paused: true }) == 0
}

test "a new sky that's slow, paused or unsurveyed keeps the pace that's shown" (
  moon: Moon,
  frames: List<Frame>,
) {
  var shown = World(moon), months = 0.0
  for frame in frames {
    (chosen, seconds) = (frame.chosen, F64(frame.length) / 32.0)
    if chosen.pace == :slow or chosen.is_paused or not chosen.is_surveying {
      shown.run(chosen, seconds, _ => {})
      if not chosen.is_paused { months += seconds * chosen.pace.months_a_second }
      expect F64(shown.sky.ticks) == (months * 96.0).floor()
    }
  }
}

// Plays a frame as the page does, with a speck picked.
fn World.play_picked(edit self, chosen: Settings, number: Size, edit cue: Playhead, seconds: F64) {
  @run(chosen, seconds, _ => {})
  @look(Settings { ..chosen, picked: number }, seconds)
  cue.advance(Length.of(@sky, number), seconds * chosen.pace.months_a_second)
  @retrace(number, cue)
}

test "a sky in which specks are picked and replayed is one in which nobody asked" (
  moon: Moon,
  frames: List<(Frame, u8)>,
) {
  var asked = sprinkled(moon), unasked = sprinkled(moon), cue = Playhead()
  for (frame, number) in frames {
    seconds = F64(frame.length) / 32.0
    if number >= 128 { cue.restart() } else { cue = Playhead() }
    asked.play_picked(frame.chosen, number % 9, edit cue, seconds)
    unasked.run(frame.chosen, seconds, _ => {})
    expect asked.sky.specks == unasked.sky.specks and Report.of(asked.sky) == Report.of(unasked.sky)
    if cue.state == :at_end {
      expect asked.replay?.now.motion == asked.sky.specks[number % 9].motion
    }
  }
}

fn World.moment(self, cue: Playhead) -> (Text, List<Text>) {
  flight = @replay else panic("nothing is picked")
  seen = Lens { ..@viewpoint.lens(@sky.moon, vec2(600, 600)), winding: 0 }
  (dossier.moment_in_words(flight.now, cue), labels.on_replay(flight, seen).map(mark => mark.text))
}

test "a replay's words and marks are its moment's, and it runs while the sky is paused" {
  var shown = World { sky: staging.late_horseshoe() }, cue = Playhead()
  (paused, ticks) = (Settings { pace: :fast, is_paused: true }, shown.sky.ticks)
  undecided: (Text, List<Text>) = ("Month 29 of its flight: 339°, Undecided", ["Start"])
  horseshoe: (Text, List<Text>) =
    ("Month 30 of its flight: 331°, Horseshoe", ["Start", "20°", "21°"])
  shown.play_picked(paused, 0, edit cue, 0.125)
  for (month, expected) in [(29, undecided), (30, horseshoe), (29, undecided)] {
    cue.go_to(month)
    shown.play_picked(paused, 0, edit cue, 0.125)
    expect shown.moment(cue) == expected
  }

  cue.restart()
  for _ in 0..80 { shown.play_picked(paused, 0, edit cue, 0.125) }
  expect shown.moment(cue) == horseshoe and shown.sky.ticks == ticks
}

test "a flight of thousands of months is retraced over many frames, and the card says so" {
  set_time_limit(120s)
  long = staging.fly_alone(:medium, staging.motion_at(:medium, 70.5), 3000)
  var shown = World { sky: long }, cue = Playhead()
  running = Settings { pace: :fast, is_surveying: false }
  shown.play_picked(running, 0, edit cue, 0.125)
  expect shown.moment(cue).0 == "Retracing its flight, at month 166 so far"

  for _ in 1..24 { shown.play_picked(running, 0, edit cue, 0.125) }
  expect shown.moment(cue).0.starts_with("Month 3,009 of its flight")
  expect shown.replay?.now.motion == shown.sky.specks[0].motion
}
