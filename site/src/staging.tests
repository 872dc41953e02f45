// Helpers for the tests that set dust down and fly it, without opening the page.
import math { tau }
import random { Rng }
import vectors { vec2 }
import ./dossier { Dossier }
import ./history { Class }
import ./orbit { Moon, Motion, Point, moon_at, ticks_a_month }
import ./sky { Sky }

// The place on the moon's orbit that's this far ahead of the moon.
pub fn place_at(degrees: F64) -> Point {
  vec2(degrees.to_radians().cos(), degrees.to_radians().sin())
}

// `push` is forward along the orbit, and `outward_push` is away from the planet.
pub fn motion_at(
  moon: Moon,
  degrees: F64,
  distance: F64 = 1.0,
  push: F64 = 0.0,
  outward_push: F64 = 0.0,
) -> Motion {
  outward = place_at(degrees)
  circling = moon.circular_orbit(outward * distance)
  velocity = circling.velocity + outward * outward_push + outward.perpendicular() * push
  Motion { ..circling, velocity }
}

pub fn set_down(edit staged: Sky, degrees: F64, distance: F64 = 1.0, push: F64 = 0.0) {
  staged.release(motion_at(staged.moon, degrees, distance: distance, push: push), :hand)
}

// A random offset, of at most this length.
pub fn within(radius: F64, edit rng: Rng) -> Point {
  angle = rng.float() * tau
  vec2(angle.cos(), angle.sin()) * (radius * rng.float())
}

// The dust circles the moon tightly, or is flicked about in its neighborhood, or skirts the planet.
pub fn motion_near_a_body(moon: Moon, edit rng: Rng) -> Motion {
  (at, hardest_push): (Point, F64) = match rng.below(6) {
    0 => (moon_at + within(5.0 * moon.radius, edit rng), 0.05)
    1 => (within(1.0, edit rng).normalize_or_zero() * (0.17 + 0.05 * rng.float()), 0.16)
    2 => (moon_at + within(2.0 * moon.reach(), edit rng), 0.0)
    else => (moon_at + within(moon.reach(), edit rng), 0.16)
  }

  circling = moon.circular_orbit(at)
  Motion { ..circling, velocity: circling.velocity + within(hardest_push, edit rng) }
}

pub fn drop_on_planet(edit staged: Sky, count: Int) {
  for _ in 0..count { set_down(edit staged, 0.0, distance: 0.1) }
}

pub fn run(edit staged: Sky, months: Int) {
  for _ in 0..months * ticks_a_month { staged.tick() }
}

// A sky whose only speck was released this many months ago.
pub fn fly_alone(moon: Moon, start: Motion, months: Int) -> Sky {
  var staged = Sky(moon)
  staged.release(start, :hand)
  run(edit staged, months)
  staged
}

pub fn class_after(moon: Moon, start: Motion, months: Int) -> Class {
  fly_alone(moon, start, months).census.class_of(0)
}

// The lines of a speck's card: its release, its start, its class, its fate and any cloud.
pub fn card_of(watched: Sky, number: Size) -> List<Text> {
  Dossier.of(watched, number).lines().map(line => line.words)
}

// A gentle speck and a flicked one left the same point 40 months ago.
pub fn tadpole_and_passer_by() -> Sky {
  var staged = Sky(:medium)
  for push in [0.0, 0.08] { set_down(edit staged, 70.5, push: push) }
  run(edit staged, 40)
  staged
}

// It was released halfway through month 10, and has flown for 40 months.
pub fn late_horseshoe() -> Sky {
  var staged = Sky(:medium)
  for _ in 0..10 * ticks_a_month + ticks_a_month / 2 { staged.tick() }
  set_down(edit staged, 180.5, distance: 1.02)
  run(edit staged, 40)
  staged
}

// Five months ago, a speck was set on its way to this loss.
pub fn doomed(loss: orbit.Loss) -> Sky {
  moon: Moon = if loss == :hit_planet { :heavy } else { :medium }
  start = match loss {
    :hit_moon => motion_at(moon, 0.5, distance: 0.975)
    :escaped => motion_at(moon, 180.5, distance: 2.0, push: 0.16)
    :hit_planet => motion_at(moon, 15.5, distance: 1.05)
  }

  fly_alone(moon, start, 5)
}
