// The club's survey, which sets dust down evenly along the moon's orbit.
import math { tau }
import vectors { vec2 }
import ./orbit { Moon, Point, moon_at }
import ./sky { Sky }

// The survey opens with a burst, goes on steadily, and stops when the atlas is finely painted. That
// also keeps a page that's left open from filling its memory.
const opening_specks = 900
const ticks_between_specks = 3
const enough_specks = 50_000

// One speck in this many starts beside the moon, where it may be borrowed.
const moon_interval = 24

// The rest start within this many times the moon's reach of its orbit.
const half_width = 2.6

// Releases the speck that's due at this tick, if there is one.
pub fn carry_on(edit surveyed: Sky) {
  claim surveyed.has_had_hand_dust == old surveyed.has_had_hand_dust
  claim sky.keeps_starts(old surveyed, surveyed)

  released = surveyed.census.released()
  if is_due(released, surveyed.ticks) {
    surveyed.release(surveyed.moon.circular_orbit(place(surveyed.moon, released)), :survey)
  }
}

fn is_due(released: Size, tick: Size) -> Bool {
  released < opening_specks or (released < enough_specks and tick % ticks_between_specks == 0)
}

// Steps of these two fractions (the "R2" sequence) keep filling the gaps that earlier ones left.
fn place(moon: Moon, number: Size) -> Point {
  angle = (F64(number) * 0.7548776662466927).floor_mod(1.0) * tau
  across = (F64(number) * 0.5698402909980532).floor_mod(1.0) * 2.0 - 1.0
  heading: Point = vec2(angle.cos(), angle.sin())
  if number % moon_interval == 0 {
    return moon_at + heading * (moon.reach() * (0.62 + 0.12 * across))
  }

  // The specks are closest together near the orbit, which is where the harbors are.
  heading * (1.0 + moon.reach() * half_width * across * (0.55 + 0.45 * across * across))
}
