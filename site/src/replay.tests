import random
import ./history { Class }
import ./staging {
  doomed, drop_on_planet, fly_alone, late_horseshoe, motion_at, run, tadpole_and_passer_by,
}
import ./story

const plenty = 1_000_000

fn Replay.at_month(edit self, month: Size) -> (Int, Class) {
  @seek(month * ticks_a_month, plenty)
  expect @now.month() == month
  (flight.bearing_of(@now.motion.at), @now.history.class())
}

// All that the page shows of a speck at one moment.
data Glimpse { motion: Motion, class: Class, habit: Text? }

fn glimpse(motion: Motion, past: History) -> Glimpse {
  Glimpse { motion, class: past.class(), habit: story.habit_of(past) }
}

fn Replay.glimpse(self) -> Glimpse { glimpse(@now.motion, @now.history) }

test "a replay gives each month's bearing and class" {
  watched = tadpole_and_passer_by()
  var gentle = Replay(watched, 0), flicked = Replay(watched, 1)
  expect gentle.at_month(40) == (57, :tadpole)
  expect gentle.at_month(9).1 == :undecided
  expect gentle.at_month(10) == (52, :tadpole)
  expect gentle.at_month(18) == (70, :tadpole)
  expect gentle.at_month(19) == (68, :tadpole)
  expect flicked.at_month(1).0 == 325 and flicked.at_month(10).0 == 242
}

test "a replay's months run from the release, and going back gives what it gave before" {
  var replay = Replay(late_horseshoe(), 0)
  expect replay.at_month(29) == (339, :undecided)
  before = replay.glimpse()
  expect replay.at_month(30) == (331, :horseshoe)
  expect replay.at_month(29) == (339, :undecided) and replay.glimpse() == before
}

test "a replay ends just where its speck left the sky" {
  var watched = tadpole_and_passer_by()
  left_at = watched.specks[0].motion
  drop_on_planet(edit watched, 5000)
  run(edit watched, 20)

  var replay = Replay(watched, 0)
  replay.seek(watched.ticks_of(0), plenty)
  expect replay.now.month() == 40 and replay.now.motion == left_at
}

test "a replay ends at the loss, also after its speck has left the sky" {
  (loss, month) =
    each((orbit.Loss.hit_moon, 2), (orbit.Loss.escaped, 2), (orbit.Loss.hit_planet, 0))
  var watched = doomed(loss)
  lost_at = watched.specks[0].motion
  drop_on_planet(edit watched, each(0, 5000))

  var replay = Replay(watched, 0)
  replay.seek(watched.ticks_of(0) - 1, plenty)
  expect not replay.now.history.is_lost
  replay.seek(watched.ticks_of(0), plenty)
  expect replay.now.history.is_lost and replay.now.motion == lost_at and replay.now.month() == month
}

test "a replay has the place and the class that the sky had at each tick, in any order" (
  moon: Moon,
  delay: u8,
  seed: u32,
) {
  set_time_limit(120s)
  var watched = Sky(moon), rng = random.new(seed)
  for _ in 0..delay { watched.tick() }

  // The first start is beside the moon, which magnifies the least change to a path.
  (degrees, distance) = (rng.float() * each(10.0, 360.0), 0.9 + 0.2 * rng.float())
  watched.release(motion_at(moon, degrees, distance: distance, push: each(0.0, 0.1)), :hand)
  var seen = List<Glimpse>()
  for _ in 0..8 * ticks_a_month {
    if watched.ticks_of(0) == seen.size {
      seen.push(glimpse(watched.specks[0].motion, watched.census.entries[0].history))
    }

    watched.tick()
  }

  var replay = Replay(watched, 0)
  for _ in 0..30 {
    tick = rng.below(seen.size)
    replay.seek(tick, 1 + rng.below(300))
    expect replay.glimpse() == seen[replay.now.ticks]
    replay.seek(tick, plenty)
    expect replay.now.ticks == tick and replay.glimpse() == seen[tick]
  }
}

test "a long flight is retraced a part at a time, and only once" {
  set_time_limit(120s)
  watched = fly_alone(:medium, motion_at(:medium, 70.5), 3000)
  var replay = Replay(watched, 0)
  for part in 1..=30 {
    replay.seek(watched.ticks_of(0), 100 * ticks_a_month)
    expect replay.now.month() == 100 * part
  }

  expect replay.now.motion == watched.specks[0].motion
  for month in [7, 2999, 1500] {
    replay.seek(month * ticks_a_month, 0)
    expect replay.now.month() == month
  }
}

test "a tight orbit round the moon takes more work, so less of it is retraced at a time" {
  var watched = Sky(:medium)
  watched.release(motion_at(:medium, 0.0, distance: 1.005), :hand)
  var replay = Replay(watched, 0)
  replay.seek(100 * ticks_a_month, 100 * ticks_a_month)
  expect not replay.now.history.is_lost and replay.now.month() < 5
}
