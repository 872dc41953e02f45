import math { tau }
import ./history { History, Sighting }
import ./orbit { Point, fine_path, moon_at, ticks_a_month }
import ./sky { Sky }
import ./staging { class_after, motion_at }
import ./swing { Bearing }

fn meaning_after(first: [Sighting], bearings: [Bearing]) -> Text {
  var past = History(:moving)
  for sighting in first { past.note(sighting) }
  for bearing in bearings { past.note(:monthly(bearing)) }
  meaning_of(past.class())
}

test "the legend is true of a speck that has turned, but has no shape" {
  // This was a tadpole, until it left its side.
  expect meaning_after([], [60, 170, 25, 170, 200])
    == "These haven't passed the moon, and aren't settled in a shape or a long rest. That can take years."

  // This has been turned back once since it passed the moon.
  expect meaning_after([:crossed(:wide)], [350, 180, 20, 60])
    == "These have gone past the moon without a close loop, and aren't settled in a shape or a long rest."
}

test "the legend is true of a speck that rests, and of one whose rest has ended" {
  rest: List<Bearing> = List.filled(37, 64)
  expect meaning_after([], rest).contains("or have rested in one for 36 months")
  expect meaning_after([], rest + [65]).contains("aren't settled in a shape or a long rest")
}

test "dust that circles the moon widely is a passer-by, and the legend doesn't deny its loops" {
  var watched = Sky(:medium), farthest = 0.0
  watched.release(motion_at(:medium, 19.0, outward_push: 0.16), :hand)
  for _ in 0..100 * ticks_a_month {
    watched.tick()
    farthest = max(farthest, (watched.specks[0].motion.at - moon_at).length())
  }

  expect farthest < 0.41 and watched.census.class_of(0) == :passing
  expect meaning_of(:passing)
    == "These have gone past the moon without a close loop, and aren't settled in a shape or a long rest."
  expect meaning_of(:borrowed)
    == "The moon took these from the planet for at least one whole, close loop."
}

// Whether a path goes right round the moon while it's within this distance.
fn loops_within(path: [Point], distance: F64) -> Bool {
  var turned = 0.0
  for index in 1..path.size {
    (from, to) = (path[index - 1] - moon_at, path[index] - moon_at)
    angle = from.perpendicular().dot(to).atan2(from.dot(to))
    turned = if to.length() < distance { turned + angle } else { 0.0 }
    if turned.abs() > 1.5 * tau { return true }
  }

  false
}

test "the legend denies no loop that a speck has flown" (bearing: u8, push: u8) {
  start = motion_at(:medium, F64(bearing) / 10.0, outward_push: 0.16 - F64(push) / 2000.0)
  words = meaning_of(class_after(:medium, start, 3))
  path = fine_path(:medium, start, 3 * ticks_a_month)
  if words.contains("without a") {
    expect not loops_within(path, if words.contains("close loop") { 0.137 } else { 0.9 })
  }
}
