// Checks which specks are called borrowed against a slow, plain reading of their whole paths.
import random
import vectors { vec2 }
import ./orbit { Moon, Motion, Point, fine_path, moon_at, ticks_a_month }
import ./readings { neighborhood_of, spelling_of, spells_a_loop }
import ./staging { class_after, within }

fn has_whole_loop(moon: Moon, path: [Point]) -> Bool { spells_a_loop(spelling_of(moon, path)) }

// A month is too short for any of these to become a horseshoe or a tadpole.
test "dust is borrowed if it has flown a whole loop, and not otherwise" (moon: Moon, seed: u32) {
  starts_on_line = each(false, true)
  var rng = random.new(seed)
  for hardest_push in [0.0, 0.0, 0.0, 0.05, 0.1, 0.2, 0.5] {
    at = moon_at + within(1.5 * neighborhood_of(moon), edit rng)
    circling = moon.circular_orbit(if starts_on_line { vec2(at.x, 0.0) } else { at })
    start = Motion { ..circling, velocity: circling.velocity + within(hardest_push, edit rng) }
    is_borrowed = class_after(moon, start, 1) == :borrowed
    expect is_borrowed == has_whole_loop(moon, fine_path(moon, start, ticks_a_month))
  }
}

// The club sets both of these down.
test "a loop can end in a dip over the line that's shorter than a step" {
  (moon, x, y) = each((Moon.medium, 1.031469, -0.00835), (Moon.heavy, 1.054294, 0.08205))
  expect class_after(moon, moon.circular_orbit(vec2(x, y)), 1) == :borrowed
}

// It crosses at 1.009, 0.998 and 1.0922, and the neighborhood ends at 1.0921.
test "a third crossing just outside the neighborhood doesn't make a loop" {
  flicked = Motion { at: vec2(1.02, 0.01), velocity: vec2(-0.075, -0.1) }
  expect class_after(:light, flicked, 1) == :passing
}

// It crosses at 1.050 and 0.889, and then hits the moon.
test "being set down on the line isn't one of a loop's crossings" {
  expect class_after(:heavy, Moon.heavy.circular_orbit(vec2(0.91, 0.0)), 1) == :lost
}

// It crosses at 0.980 and 1.037, and hits the moon 0.00001 short of the line.
test "dust that hits the moon an instant before its third crossing is lost" {
  start = Moon.medium.circular_orbit(vec2(1.03090703125, 0.0145))
  expect class_after(:medium, start, 12) == :lost
  expect not has_whole_loop(:medium, fine_path(:medium, start, 12 * ticks_a_month))
}
