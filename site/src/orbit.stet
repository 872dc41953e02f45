// How a speck of dust moves under the pull of a planet and a moon that circles it.
//
// Everything is worked out in a frame that turns with the moon. The planet is at (0, 0), the moon
// is at (1, 0), and the moon travels toward positive y. A month takes `tau` units of time.
import math { tau }
import vectors { vec2 }

pub type Point = vectors.Vec2<F64>

// `mass` is the moon's share of the two bodies' mass.
pub table Moon | mass: F64 | radius: F64 {
  light        | 0.00015   | 0.0015
  medium       | 0.0005    | 0.0025
  heavy        | 0.0122    | 0.007
}

pub const moon_at: Point = vec2(1.0, 0.0)
pub const planet_radius = 0.17

// Dust that gets this far from the planet is given up for lost.
pub const escape_radius = 5.0

// A step that skims an edge ends within about 1% of it, so this leaves room to spare.
const skim_margin = 1.1
const halvings_of_a_skim = 12

// Time passes in ticks that are all the same length, so a path doesn't depend on the frame rate.
pub const ticks_a_month = 96
pub const tick_length = tau / F64(ticks_a_month)

pub data Motion { at: Point, velocity: Point }
pub Motion is vector

// A stretch of a flight that's nearly straight. Close to the moon, a tick has dozens.
pub data Step { from: Motion, to: Motion, time: F64 }

// The moon's Hill radius, inside which it can hold dust against the planet's tide.
pub fn Moon.reach(self) -> F64 { (@mass / 3.0).cbrt() }

// How long a small tadpole takes to go once round its harbor.
pub fn Moon.sway_months(self) -> F64 { (4.0 / (27.0 * @mass)).sqrt() }

// L1 to L5, where dust could rest in this frame.
pub fn Moon.lagrange_points(self) -> List<Point> {
  in_line = [1.0 - @reach(), 1.0 + @reach(), -1.0].map(guess => balance_near(@mass, guess))
  in_line + [vec2(0.5, 0.75.sqrt()), vec2(0.5, -(0.75.sqrt()))]
}

// Finds where the pulls cancel on the line through both bodies, by Newton's method.
fn balance_near(moon_mass: F64, guess: F64) -> Point {
  var x = guess
  for _ in 0..5 {
    resting = Motion { at: vec2(x, 0.0), velocity: vec2(0.0, 0.0) }
    tide = (1.0 - moon_mass) / x.abs().powi(3) + moon_mass / (x - 1.0).abs().powi(3)
    x -= rate_of_change(moon_mass, resting).velocity.x / (1.0 + 2.0 * tide)
  }

  vec2(x, 0.0)
}

// The motion of dust that's set down gently. It circles the planet, or the moon if it's well
// within the moon's reach.
pub fn Moon.circular_orbit(self, at: Point) -> Motion {
  is_held = (at - moon_at).length() < 0.75 * @reach()
  (offset, mass) = if is_held { (at - moon_at, @mass) } else { (at, 1.0) }
  turn_rate = (mass / max(offset.length(), @radius).powi(3)).sqrt()

  // The frame already turns at a rate of 1.
  Motion { at, velocity: offset.perpendicular() * (turn_rate - 1.0) }
}

// Whether dust here has struck one of the bodies, or escaped from both.
pub fn Moon.is_lost(self, at: Point) -> Bool {
  is_near_planet = planet_radius < at.length() < escape_radius
  not is_near_planet or (at - moon_at).length() <= @radius
}

pub type Loss = hit_moon | hit_planet | escaped

// What became of dust that was lost here.
pub fn loss_at(at: Point) -> Loss {
  if at.length() <= planet_radius { return :hit_planet }
  if at.length() >= escape_radius { :escaped } else { :hit_moon }
}

// The motion one tick later, or none if the dust is lost on the way. `on_step` is shown each step,
// including one that ends in the loss. A picture may ask for only a `share` of the tick.
pub fn Moon.fly(self, start: Motion, on_step: fn(Step), share: F64 = 1.0) -> Motion? {
  var motion = start, time_left = tick_length * share
  while not @is_lost(motion.at) {
    if time_left <= 0.0 { return motion }
    time = min(time_left, safe_step(@mass, motion))
    whole = Step { from: motion, to: runge_kutta(@mass, motion, time), time }
    step = @skim_in(whole) else whole
    on_step(step)
    motion = step.to
    time_left -= time
  }

  none
}

// Dust can skim a body, or the edge of the sky, and be clear of it again when the step ends. If it
// does, this is the part of the step that leads to the loss.
fn Moon.skim_in(self, step: Step) -> Step? {
  center_x = try @center_of_edge_near(step.to.at)
  was_receding = is_receding(step.from, center_x)
  if is_receding(step.to, center_x) == was_receding { return none }

  var early = 0.0, late = step.time
  for _ in 0..halvings_of_a_skim {
    time = (early + late) / 2.0
    to = runge_kutta(@mass, step.from, time)
    if @is_lost(to.at) { return Step { from: step.from, to, time } }
    if is_receding(to, center_x) == was_receding { early = time } else { late = time }
  }

  none
}

// Both bodies are on the x axis. This runs at every step, so it doesn't make a vector.
fn Moon.center_of_edge_near(self, at: Point) -> F64? {
  x = at.x - moon_at.x
  if (x * x + at.y * at.y).sqrt() < @radius * skim_margin { return moon_at.x }
  to_planet = at.length()
  if planet_radius * skim_margin < to_planet < escape_radius / skim_margin { none } else { 0.0 }
}

fn is_receding(motion: Motion, center_x: F64) -> Bool {
  (motion.at.x - center_x) * motion.velocity.x + motion.at.y * motion.velocity.y > 0.0
}

// Splits a step for a closer look. Its ends stay where they are.
pub fn Moon.halves(self, step: Step) -> (Step, Step) {
  time = step.time / 2.0
  middle = runge_kutta(@mass, step.from, time)
  (Step { from: step.from, to: middle, time }, Step { from: middle, to: step.to, time })
}

// Steps shorten near a body, so that dust neither swings far round it nor jumps over it in one.
fn safe_step(moon_mass: F64, motion: Motion) -> F64 {
  (to_planet, to_moon) = (motion.at.length(), (motion.at - moon_at).length())
  speed_past_moon = (motion.velocity.length_squared() + moon_mass / to_moon).sqrt()
  min(0.1 * to_planet * to_planet.sqrt(), 0.13 * to_moon / speed_past_moon)
}

// Near a body, where steps are short, dust may take millions of them. The quicker method loses a
// little energy at each, which would make a low orbit sink.
fn runge_kutta(moon_mass: F64, motion: Motion, time: F64) -> Motion {
  if time < tick_length {
    sixth_order_step(moon_mass, motion, time)
  } else {
    fourth_order_step(moon_mass, motion, time)
  }
}

fn fourth_order_step(moon_mass: F64, motion: Motion, time: F64) -> Motion {
  first = rate_of_change(moon_mass, motion)
  second = rate_of_change(moon_mass, motion + first * (time / 2.0))
  third = rate_of_change(moon_mass, motion + second * (time / 2.0))
  fourth = rate_of_change(moon_mass, motion + third * time)
  motion + (first + (second + third) * 2.0 + fourth) * (time / 6.0)
}

// This is Butcher's method of seven stages. Each letter is a whole step's change at one stage's
// rate.
fn sixth_order_step(moon_mass: F64, motion: Motion, time: F64) -> Motion {
  a = rate_of_change(moon_mass, motion) * time
  b = rate_of_change(moon_mass, motion + a / 3.0) * time
  c = rate_of_change(moon_mass, motion + b * (2.0 / 3.0)) * time
  d = rate_of_change(moon_mass, motion + (a + b * 4.0 - c) / 12.0) * time
  e = rate_of_change(moon_mass, motion + (b * 18.0 - a - c * 3.0 - d * 6.0) / 16.0) * time
  f = rate_of_change(moon_mass, motion + (b * 9.0 - c * 3.0 - d * 6.0 + e * 4.0) / 8.0) * time
  last = (a * 9.0 - b * 36.0 + c * 63.0 + d * 72.0 - f * 64.0) / 44.0
  g = rate_of_change(moon_mass, motion + last) * time
  motion + ((a + g) * 11.0 + (c + d) * 81.0 - (e + f) * 32.0) / 120.0
}

// These two are inline so that a step allocates nothing for its stages.
inline fn rate_of_change(moon_mass: F64, motion: Motion) -> Motion {
  gravity = pull(1.0 - moon_mass, motion.at) + pull(moon_mass, motion.at - moon_at)
  centrifugal = motion.at - moon_at * moon_mass
  coriolis = motion.velocity.perpendicular() * -2.0
  Motion { at: motion.velocity, velocity: gravity + centrifugal + coriolis }
}

inline fn pull(mass: F64, offset: Point) -> Point {
  distance_squared = offset.length_squared()
  offset * (-mass / (distance_squared * distance_squared.sqrt()))
}
