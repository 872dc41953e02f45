import vectors { vec2 }
import ./history { Class, Crossing }
import ./orbit { Point, moon_at }
import ./staging { class_after, fly_alone, motion_at, run, set_down }
import ./swing { Bearing }

fn fate(moon: Moon, degrees: F64, distance: F64, months: Int) -> Class {
  class_after(moon, motion_at(moon, degrees, distance: distance), months)
}

test fate {
  :medium, 80.0, 1.0, 5      => :undecided
  :medium, 80.0, 1.0, 90     => :tadpole
  :medium, 280.0, 1.0, 90    => :tadpole
  :medium, 180.0, 1.015, 20  => :undecided
  :medium, 180.0, 1.015, 90  => :horseshoe
  :medium, 180.0, 0.985, 90  => :horseshoe
  :medium, 0.0, 1.02, 2      => :borrowed
  :medium, 90.0, 1.4, 90     => :passing
  :medium, 90.0, 0.1, 1      => :lost

  // This turns before it could have rested, and the other is far from a harbor.
  :medium, 70.5, 1.0, 9      => :undecided
  :medium, 70.5, 1.0, 10     => :tadpole
  :medium, 180.0, 1.0, 36    => :undecided

  // This circles twice a month, so the monthly looks alone would take it for a tadpole.
  :medium, 60.0, 0.63, 90    => :passing

  // This sways by just 2°, and is first seen in the middle of that.
  :medium, 60.5, 1.00058, 90 => :tadpole

  // The comments say how far from the planet each speck crosses the line through the moon.
  :medium, 8.0, 1.08, 1      => :borrowed  // 1.043, 0.997 and 1.050
  :medium, -10.0, 0.91, 1    => :borrowed  // 0.932, 1.004 and 0.985, and later it hits the moon
  :light, 4.0, 1.05, 1       => :borrowed  // 1.031, 0.998 and 1.030
  :heavy, -40.0, 0.75, 1     => :borrowed  // 0.837, 1.009 and 0.911
  :medium, 8.0, 1.07, 1      => :lost      // 1.004, and then it hits the moon
  :medium, 8.0, 1.04, 1      => :passing   // 0.947 and 0.865
}

test "dust that rests in a harbor is a tadpole from its 36th month" {
  var sky = Sky(each(Moon.all))
  set_down(edit sky, each(60.3, 299.7))
  for (month, class) in [(35, Class.undecided), (36, :tadpole), (200, :tadpole)] {
    run(edit sky, month - sky.ticks / ticks_a_month)
    expect sky.census.class_of(0) == class
  }
}

type CloseCall = dipping | peeking_out | leaving | arriving | clipping | crashing

// Each speck is a hair from making a loop or missing it, at some point in the middle of a step.
// It's credited with the loop's other crossings, which come `before` that or `after` it.
test "a close call goes the way that the speck flew" (moon: Moon, timing: u8) {
  call = each(CloseCall.dipping, :peeking_out, :leaving, :arriving, :clipping, :crashing)
  (is_beyond, makes_it) = (each(false, true), each(false, true))
  (side, same, other) = if is_beyond {
    (1.0, Crossing.beyond, Crossing.between)
  } else {
    (-1.0, Crossing.between, Crossing.beyond)
  }

  hair = if makes_it { -0.00001 } else { 0.00001 }
  (at, velocity, before, after): (Point, Point, List<Crossing>, List<Crossing>) = match call {
    :dipping => (vec2(0.5, hair), vec2(-1.0, 0.0), [same, other], [])
    :peeking_out => (vec2(0.0, 1.0 + hair), vec2(1.0, 0.0), [same, other], [same])
    :leaving => (vec2(1.0 + hair, 0.0), vec2(1.0, 1.0), [same, other], [])
    :arriving => (vec2(1.0 + hair, 0.0), vec2(-1.0, 1.0), [], [other, same])
    :clipping => (vec2(1.0 + hair, 0.0), vec2(0.0, 1.0), [], [other, same])
    :crashing => (vec2(1.0 - hair, 0.0), vec2(-200.0, 200.0), [same, other], [])
  }

  scale = side * if call == :crashing { moon.radius } else { 2.5 * moon.reach() }
  moment = Motion { at: moon_at + at * scale, velocity: velocity * scale }
  var sky = Sky(moon)
  sky.release(orbit.shortly_before(moon, moment, 0.2 + F64(timing) / 425.0), :hand)
  for crossing in before { sky.census.note(0, :crossed(crossing)) }
  sky.tick()
  for crossing in after { sky.census.note(0, :crossed(crossing)) }

  // Dust that only clips the neighborhood has left it before its next crossing.
  expect (sky.census.class_of(0) == :borrowed) == (makes_it and call != :clipping)
}

// Each of these passes close to the moon, which magnifies the least change to a path.
test "flights end just where they always have" {
  (moon, x, y, speed_x, speed_y, last_tick, last_x) = each(
    (Moon.light, 1.047, 0.073, 0.005, -0.074, 288, -0.31621770604159694),
    (Moon.medium, 1.07, 0.15, 0.016, -0.117, 288, -0.8890373910153644),
    (Moon.medium, 0.896, -0.158, 0.024, 0.136, 51, 1.0044938645957666),
    (Moon.heavy, 0.575, -0.482, 0.26, 0.31, 288, 1.135557873554201),
    (Moon.heavy, 0.98, 0.0, 0.0, -0.8, 288, 1.0093844626622828),
  )

  var sky = Sky(moon)
  sky.release(Motion { at: vec2(x, y), velocity: vec2(speed_x, speed_y) }, :hand)
  while sky.ticks < last_tick { sky.tick() }
  expect sky.specks[0].motion.at.x == last_x

  while sky.ticks < 3 * ticks_a_month { sky.tick() }
  expect sky.specks[0].last_tick == last_tick
}

test "a speck that hits the moon is left on the moon" {
  sky = fly_alone(:medium, motion_at(:medium, 8.0, distance: 1.07), 1)
  expect (sky.specks[0].motion.at - moon_at).length() <= 0.0025
}

test "a horseshoe's turns are at the monthly looks that found it nearest to the moon" {
  var sky = Sky(:medium), bearings = List<Bearing>()
  set_down(edit sky, 180.0, distance: 1.015)
  while sky.census.class_of(0) != :horseshoe {
    run(edit sky, 1)
    bearings.push(flight.bearing_of(sky.specks[0].motion.at))
  }

  seen = sky.census.entries[0].history.swing
  expect seen.low_turn?.at.bearing == bearings.min()
  expect seen.high_turn?.at.bearing == bearings.max()
}

test "a full sky ends the watch of its oldest speck, which keeps its class and is still counted" {
  var sky = fly_alone(:medium, motion_at(:medium, 80.0), 40)
  for _ in 1..capacity { set_down(edit sky, 80.0) }
  expect sky.departed_count() == 0

  set_down(edit sky, 80.0)
  expect sky.specks.size == capacity
  expect sky.departed_count() == 1 and sky.speck(0) is none and sky.speck(1)?.number == 1
  expect sky.census.count(:tadpole) == 1 and sky.census.count(:undecided) == capacity
}

test "a speck stays on its own sheet, in its own class, after it has left the sky" {
  var sky = Sky(:medium)
  set_down(edit sky, 60.3)
  at_l4 = sky.moon.circular_orbit(vec2(0.5, 0.75.sqrt()))
  sky.release(Motion { ..at_l4, velocity: at_l4.velocity + at_l4.at.perpendicular() * 0.08 }, :hand)
  run(edit sky, 40)
  expect Class.all.map(class => sky.census.count(class)) == [1, 0, 0, 1, 0, 0]

  for _ in 0..5000 { set_down(edit sky, 180.0) }
  sky.tick()
  expect sky.speck(0) is none and sky.speck(1) is none
  expect sky.census.on_sheet(:gentle)[..2] == [0, 2] and sky.census.on_sheet(:gentle).size == 5001
  expect sky.census.on_sheet(:flicked) == [1]
  expect sky.census.class_of(0) == :tadpole and sky.census.class_of(1) == :passing
}

test "a person's dust is remembered after it's lost, and after the club's has pushed it out" {
  var sky = Sky(:medium)
  far_side = sky.moon.circular_orbit(vec2(-1.0, 0.0))
  sky.release(far_side, :survey)
  expect not sky.has_had_hand_dust

  set_down(edit sky, 90.0, distance: 0.1)
  sky.tick()
  expect sky.census.count(:lost) == 1 and sky.has_had_hand_dust

  for _ in 0..capacity { sky.release(far_side, :survey) }
  expect sky.specks.all(speck => speck.source == :survey) and sky.has_had_hand_dust
}
