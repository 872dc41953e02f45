// Checks, on real flights, what the legend, the card and a replay say of a starting turn.
import shading { vec2 }
import ./history { Class }
import ./labels { Label }
import ./lens { Lens }
import ./orbit { Moon, ticks_a_month }
import ./replay { Replay }
import ./sky { Sky }
import ./staging { card_of, drop_on_planet, fly_alone, motion_at, run }
import ./story
import ./viewpoint { Viewpoint }
import ./swing

// The month at which a speck stops being undecided, and what it is then.
fn verdict(moon: Moon, degrees: F64, distance: F64, push: F64) -> (Int, Class) {
  var watched = Sky(moon)
  watched.release(motion_at(moon, degrees, distance: distance, push: push), each(:hand, :survey))
  for month in 1..=60 {
    run(edit watched, 1)
    if watched.census.class_of(0) != :undecided { return (month, watched.census.class_of(0)) }
  }

  panic("it's still undecided")
}

test verdict {
  :medium, 40.5, 1.0, 0.0   => (10, :tadpole)
  :medium, 70.5, 1.0, 0.0   => (10, :tadpole)
  :light, 70.5, 1.0, 0.0    => (18, :tadpole)
  :medium, 315.5, 1.0, 0.0  => (11, :tadpole)
  :medium, 67.5, 0.998, 0.0 => (12, :tadpole)

  // The second of each pair is just too far from the moon's orbit, or from the moon.
  :medium, 70.5, 1.004, 0.0 => (9, :tadpole)
  :medium, 70.5, 1.006, 0.0 => (17, :tadpole)
  :medium, 45.5, 0.996, 0.0 => (10, :tadpole)
  :medium, 45.5, 0.994, 0.0 => (18, :tadpole)
  :medium, 89.5, 1.0, 0.0   => (10, :tadpole)
  :medium, 90.5, 1.0, 0.0   => (19, :tadpole)
  :medium, 270.5, 1.0, 0.0  => (10, :tadpole)
  :medium, 269.5, 1.0, 0.0  => (20, :tadpole)

  // One is pushed, one sets off away from its harbor, and one only rests.
  :medium, 70.5, 1.0, 0.001 => (18, :tadpole)
  :medium, 68.5, 0.996, 0.0 => (12, :tadpole)
  :medium, 60.5, 1.0, 0.0   => (36, :tadpole)

  // By month 19 the first has turned behind the moon, and by month 10 the second has. Neither is a
  // horseshoe on the strength of that alone.
  :medium, 20.5, 1.0, 0.0   => (37, :horseshoe)
  :medium, 12.5, 1.0, 0.0   => (14, :passing)
}

// The bearings of a speck's low turn and its high one.
fn turns_after(degrees: F64, distance: F64, months: Int) -> List<Int> {
  watched = fly_alone(:medium, motion_at(:medium, degrees, distance: distance), months)
  swung = watched.census.entries[0].history.swing
  [swung.low_turn, swung.high_turn].filter_map(turn => Int((try turn).at.bearing))
}

test turns_after {
  40.5, 1.0, 10   => [40, 88]
  70.5, 1.0, 10   => [50, 70]
  315.5, 1.0, 11  => [279, 315]
  70.5, 1.004, 9  => [49, 70]
  70.5, 1.004, 17 => [49, 70]
  70.5, 1.004, 18 => [49, 72]
  67.5, 0.998, 12 => [52, 68]
  68.5, 0.996, 1  => []
  68.5, 0.996, 12 => [50, 70]
  60.5, 1.0, 36   => []
}

test "a starting turn needn't be at the release" {
  watched = fly_alone(:medium, motion_at(:medium, 67.5, distance: 0.998), 3)
  turn = watched.census.entries[0].history.swing.high_turn
  expect turn?.at == swing.Look { month: 1, bearing: 68 }
}

test "with the heavy moon, a starting turn can make a tadpole of dust that's soon lost" {
  var watched = fly_alone(:heavy, motion_at(:heavy, 33.5), 2)
  expect card_of(watched, 0)[2] == "Undecided"
  for _ in 3..=4 {
    run(edit watched, 1)
    expect card_of(watched, 0)[2]
      == "Tadpole that swings between 33° ahead of the moon and 129° ahead of it"
  }

  run(edit watched, 1)
  expect card_of(watched, 0)[2..] == ["Lost", "Hit the moon after 4 months"]
}

test "dust that starts just behind the moon is a horseshoe only once it has turned there again" {
  var watched = fly_alone(:medium, motion_at(:medium, 340.5), 33)
  expect card_of(watched, 0)[2] == "Undecided"
  run(edit watched, 1)
  expect card_of(watched, 0)[2]
    == "Horseshoe that turned back 16° ahead of the moon, and also 20° behind it"
}

fn texts_of(marks: [Label]) -> List<Text> { marks.map(mark => mark.text) }

test "the legend, the card and the marks tell of a starting turn, also after the speck has left" {
  var watched = fly_alone(:medium, motion_at(:medium, 40.5), 12)
  seen = Lens { ..Viewpoint().lens(:medium, vec2(600, 600)), winding: 0 }
  habit = "swings between 40° ahead of the moon and 88° ahead of it"
  expect story.of(watched, 0) == "Speck 1 {habit}."
  expect texts_of(labels.on_sky(watched, 0, seen)) == ["40°", "88°"]

  for more in [0, sky.capacity] {
    drop_on_planet(edit watched, more)
    expect (watched.speck(0) is none) == (more > 0)
    expect watched.census.count(:tadpole) == 1
    expect card_of(watched, 0)[2] == "Tadpole that {habit}"

    var replay = Replay(watched, 0)
    for (month, class, marks) in [(9, Class.undecided, "Start"), (10, :tadpole, "Start 40° 88°")] {
      replay.seek(month * ticks_a_month, 1_000_000)
      expect replay.now.history.class() == class
      expect texts_of(labels.on_replay(replay, seen)).join(" ") == marks
    }
  }
}
