// Fills in a flight between two samples of it, for a picture. The CPU and the shaders share this.
import shading { Vec2, sqrt }
import ./orbit { Motion }

// A curve may span this many times the dust's leeway, and a straight piece of a ribbon this many.
// On a circle round a body, that's about 57° and 22°.
const longest_curve = 1.4
const longest_piece = 0.55

const moon_at: Vec2 = orbit.moon_at.to_f32()

pub fn distance_to_moon(at: Vec2) -> F32 { (at - moon_at).length() }

// A speck's motion at one moment, in the F32s that a GPU works in.
pub data Sample { at: Vec2, velocity: Vec2 }

pub inline fn Sample.of(motion: Motion) -> Sample {
  Sample { at: motion.at.to_f32(), velocity: motion.velocity.to_f32() }
}

// The part of a flight that's between two samples, which are some `ticks` apart.
pub data Curve { newer: Sample, older: Sample, ticks: F32 }

// Follows the cubic that has both samples' places and velocities, as `t` goes from 0 at the newer
// to 1 at the older.
pub inline fn Curve.place(self, t: F32) -> Vec2 {
  bend = (@older.velocity * t - @newer.velocity * (1 - t)) * (t * (1 - t))
  @newer.at.mix(@older.at, t * t * (3 - 2 * t)) + bend * (@ticks * F32(orbit.tick_length))
}

// The same, or none if the curve might stray from the flight, or if a straight piece that lasts
// `piece_ticks` from there might.
pub fn Curve.true_place(self, t: F32, piece_ticks: F32, moon_mass: F32) -> Vec2? {
  leeway = min(@newer.leeway(moon_mass), @older.leeway(moon_mass))
  may_stray = @ticks > longest_curve * leeway or piece_ticks > longest_piece * leeway
  if may_stray { none } else { @place(t) }
}

// About how many ticks dust would need to reach a body, or to swing far round it.
fn Sample.leeway(self, moon_mass: F32) -> F32 {
  speed_squared = @velocity.length_squared()
  by_moon = time_to_pass(distance_to_moon(@at), speed_squared, moon_mass)
  min(by_moon, time_to_pass(@at.length(), speed_squared, 1)) / F32(orbit.tick_length)
}

fn time_to_pass(distance: F32, speed_squared: F32, mass: F32) -> F32 {
  distance * sqrt(distance / (speed_squared * distance + mass))
}
