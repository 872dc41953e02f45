import shading { vec2 }
import ./hand { Gesture }
import ./staging {
  card_of, doomed, drop_on_planet, late_horseshoe, run, set_down, tadpole_and_passer_by,
}
import ./world { World }

test "two specks from one point each have their own card" {
  watched = tadpole_and_passer_by()
  expect Dossier.of(watched, 0).title() == "Speck 1"
  expect card_of(watched, 0) == [
    "In month 0, by a member",
    "70°, distance 1.000, no push",
    "Tadpole that swings between 50° ahead of the moon and 70° ahead of it",
    "Still flying after 40 months",
  ]

  expect card_of(watched, 1)[1..3] == ["70°, distance 1.000, a push of 8.0%", "Passer-by"]
}

test "a speck that has left the sky is told of as it was then" {
  var watched = tadpole_and_passer_by()
  before = card_of(watched, 0)
  drop_on_planet(edit watched, 5000)
  run(edit watched, 20)
  expect card_of(watched, 0) == before[..3] + ["Left the sky while flying, after 40 months"]

  // One of these was pushed out before it could be lost.
  expect card_of(watched, 905)[2..] == ["Undecided", "Left the sky while flying, after 0 months"]
  expect card_of(watched, 906)[2..] == ["Lost", "Hit the planet after 0 months"]
}

test "a speck's months of flight run from its release" {
  expect card_of(late_horseshoe(), 0) == [
    "In month 10, by a member",
    "180°, distance 1.020, no push",
    "Horseshoe that turned back 20° ahead of the moon, and also 21° behind it",
    "Still flying after 40 months",
  ]
}

test "a lost speck's card says how, also after it has left the sky" {
  (loss, start, class, fate) = each(
    (Loss.hit_moon, "0°, distance 0.975, no push", "Borrowed", "Hit the moon after 2 months"),
    (Loss.escaped, "180°, distance 2.000, a push of 16.0%", "Lost", "Escaped after 2 months"),
    (Loss.hit_planet, "15°, distance 1.050, no push", "Lost", "Hit the planet after 0 months"),
  )

  var watched = doomed(loss)
  for more in [0, 5000] {
    drop_on_planet(edit watched, more)
    expect card_of(watched, 0)[1..] == [start, class, fate]
  }
}

test "the club's speck that rests in a harbor is said to" {
  var watched = Sky(:medium)
  watched.release(staging.motion_at(:medium, 299.7), :survey)
  run(edit watched, 36)
  expect card_of(watched, 0) == [
    "In month 0, by the club",
    "299°, distance 1.000, no push",
    "Tadpole that rests in the harbor behind the moon",
    "Still flying after 36 months",
  ]
}

// The planet is at (300, 300), and the moon is 190 above it.
fn sprinkled(gestures: [Gesture]) -> Sky {
  var shown = World(:medium)
  for gesture in gestures {
    shown.sprinkle(gesture, shown.viewpoint.lens(:medium, vec2(600, 600)))
  }

  shown.sky
}

test "a cloud's tally stays the same as its specks leave the sky" {
  var watched =
    sprinkled([:tap(vec2(300, 300)), :tap(vec2(135, 205)), :stroke(vec2(260, 488), vec2(340, 488))])

  run(edit watched, 60)
  for gone in [0, 24, 48, 72, 96, 116] {
    while watched.departed_count() < gone { drop_on_planet(edit watched, 1) }
    for number in 0..116 {
      tally: List<Text> = match number / 48 {
        0 => ["48 Lost"]
        1 => ["48 Tadpoles"]
        else => []
      }

      expect card_of(watched, number)[4..] == tally
    }
  }
}

test "every gesture but a stroke makes a cloud, even if the stroke leaves 48 specks" {
  at = vec2(100, 100)
  watched = sprinkled([:stroke(at, at + vec2(400, 0)), :tap(at), :flick(at, vec2(1, 0)), :toss])
  expect watched.census.released() == 4 * 48
  for number in 0..4 * 48 {
    expect watched.cloud_of(number) == if number < 48 { none } else { some(number / 48 * 48) }
  }
}

test "the tally of a sky's only cloud is the legend's" {
  var watched = sprinkled([:tap(vec2(267, 64))])
  for _ in 0..3 {
    expect Dossier.of(watched, 47).cloud == report.Report.of(watched).tallies
    run(edit watched, 1)
  }

  expect card_of(watched, 0)[4] == "15 Borrowed, 8 Passers-by, 25 Lost"
}
