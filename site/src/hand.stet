// Turns what a person does on the screen into dust in the sky.
import math { tau }
import random { Rng }
import shading { Vec2, direction, vec2 }
import ./lens { Lens }
import ./orbit { Moon, Motion }
import ./sky { specks_in_a_cloud }

// These are in CSS pixels, and a flick's speed is in pixels a millisecond. A `toss` is for the
// keyboard, and lands anywhere on the moon's orbit.
pub type Gesture =
  | tap(at: Vec2)
  | stroke(from: Vec2, to: Vec2)
  | flick(at: Vec2, speed: Vec2)
  | toss

const cloud_spread = 6
const pixels_between_specks = 4
const stroke_spread = 3

// No flick is faster than this. extra/gestures holds a pointer's to it, and the sight does the
// same.
pub const fastest_flick = 4

// A flick adds this much to a circular orbit's speed for each unit of its own. The moon's speed is
// 1, so the fastest flick adds 0.16, and dust that's going 1.42 beside the moon escapes.
const flick_strength = 0.04

// No person reaches this. It's a backstop, since nothing in a Gesture itself limits its speed.
const push_backstop = 0.5

pub fn dust_from(gesture: Gesture, seen: Lens, moon: Moon, edit rng: Rng) -> List<Motion> {
  push = if gesture is :flick(_, speed) {
    seen.direction_of(speed) * min(speed.length() * flick_strength, push_backstop)
  } else {
    Vec2.zero()
  }

  landing_points(gesture, seen, edit rng).map(point => {
    circling = moon.circular_orbit(seen.place_under(point).to_f64())
    Motion { ..circling, velocity: circling.velocity + push.to_f64() }
  })
}

fn landing_points(gesture: Gesture, seen: Lens, edit rng: Rng) -> List<Vec2> {
  match gesture {
    :tap(at) | :flick(at, _) => cloud_at(at, edit rng)
    :toss => {
      bearing = F32(rng.float() * tau)
      cloud_at(seen.project(direction(bearing)), edit rng)
    }
    :stroke(from, to) => {
      // The count is rounded at random, so that a slow stroke's tiny steps add up.
      due = F64((to - from).length() / pixels_between_specks) + rng.float()
      count = due.floor().to_int_clamped(0, specks_in_a_cloud)
      List.filled_by(count, _ => from.mix(to, F32(rng.float())) + scatter(edit rng) * stroke_spread)
    }
  }
}

fn cloud_at(middle: Vec2, edit rng: Rng) -> List<Vec2> {
  List.filled_by(specks_in_a_cloud, _ => middle + scatter(edit rng) * cloud_spread)
}

fn scatter(edit rng: Rng) -> Vec2 {
  (x, y) = rng.normal32_pair()
  vec2(x, y)
}
