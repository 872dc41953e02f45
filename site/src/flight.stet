// Watches one speck's flight, and says what's seen of its start and of each tick. Nothing here
// knows of other dust, so the sky and a replay can both fly by it.
import ./census { Sheet }
import ./history { Crossing, History, Outset, Sighting }
import ./orbit { Moon, Motion, Point, Step, moon_at }
import ./swing { Bearing }

// A loop counts as being round the moon if it stays within this many times the moon's reach.
const neighborhood = 2.5

// Each moon's radius is needed at every step, and takes a cube root, so it's worked out beforehand.
const neighborhood_radii: List<F64> = Moon.all.map(moon => moon.reach() * neighborhood)

// A close call is looked into until the step is this short.
const instant = 1e-9

// This goes by the motion and not by the gesture, since the keyboard's flick may have no push.
pub fn sheet_of(motion: Motion, moon: Moon) -> Sheet {
  if motion.velocity == moon.circular_orbit(motion.at).velocity { :gentle } else { :flicked }
}

// Dust that's set down gently on the moon's orbit, within 90° of the moon, may be at the very tip
// of its swing.
pub fn outset_of(start: Motion, moon: Moon) -> Outset {
  bearing = bearing_of(start.at)
  is_on_orbit = 0.995 <= start.at.length() <= 1.005
  is_beside_moon = bearing < 90 or bearing >= 270
  if sheet_of(start, moon) == :gentle and is_on_orbit and is_beside_moon {
    :standstill
  } else {
    :moving
  }
}

// One tick of a flight, and all that's seen in it. `steps` says how much work it took.
pub data Hop { to: Motion, is_lost: Bool, sightings: List<Sighting>, steps: Size }

pub fn Hop.of(from: Motion, moon: Moon, ends_a_month: Bool) -> Hop {
  claim result.sightings.has(:lost) == result.is_lost
  claim looks_in(result.sightings) == if ends_a_month and not result.is_lost { 1 } else { 0 }

  var reached = from.at, sightings = List<Sighting>(), steps: Size = 0
  flown = moon.fly(from, step => {
    invariant are_passes(sightings)

    watch(step, moon, edit sightings)
    reached = step.to.at
    steps += 1
  })

  to = flown else Motion { at: reached, velocity: Point.zero() }
  if flown is none {
    sightings.push(:lost)
  } else if ends_a_month {
    sightings.push(:monthly(bearing_of(to.at)))
  }

  Hop { to, is_lost: flown is none, sightings, steps }
}

// Every step is watched, since dust can go right round the moon within a tick.
fn watch(step: Step, moon: Moon, edit sightings: List<Sighting>) {
  claim if are_passes(old sightings) { are_passes(sightings) }

  if is_close_call(step, moon) and step.time > instant {
    (first, second) = moon.halves(step)
    watch(first, moon, edit sightings)
    if not moon.is_lost(first.to.at) { watch(second, moon, edit sightings) }
    return
  }

  (from, to) = (step.from.at, step.to.at)
  if crossing_of(from, to, moon) is some(crossing) { sightings.push(:crossed(crossing)) }
  if is_near(from, moon) and not is_near(to, moon) { sightings.push(:left_moon) }
}

// Whether a step's ends might not tell what happened in it. The speck may have gone over the line
// or the neighborhood's edge and come back, or crossed the line about as it came, left or was lost.
fn is_close_call(step: Step, moon: Moon) -> Bool {
  (from, to) = (step.from, step.to)
  was_near = is_near(from.at, moon)
  if crosses_line(from.at, to.at) {
    if was_near != is_near(to.at, moon) or moon.is_lost(to.at) { return true }
  }

  if may_graze(from.at.y.abs(), from.velocity.y, to.velocity.y, step.time) { return true }
  if not was_near { return false }
  to_edge = neighborhood_of(moon) - moon_distance(from.at)
  may_graze(to_edge, outward_speed(from), outward_speed(to), step.time)
}

// Whether something that has these speeds at the ends of a step may cover `gap` and turn back.
fn may_graze(gap: F64, first_speed: F64, last_speed: F64, time: F64) -> Bool {
  first_speed * last_speed < 0.0 and gap < (first_speed - last_speed).abs() * time
}

fn outward_speed(motion: Motion) -> F64 {
  (at, velocity) = (motion.at, motion.velocity)
  ((at.x - moon_at.x) * velocity.x + at.y * velocity.y) / moon_distance(at)
}

fn is_near(at: Point, moon: Moon) -> Bool { moon_distance(at) < neighborhood_of(moon) }

fn neighborhood_of(moon: Moon) -> F64 { neighborhood_radii[Int(moon)] }

// This runs several times a step, so it doesn't make a vector.
fn moon_distance(at: Point) -> F64 {
  x = at.x - moon_at.x
  (x * x + at.y * at.y).sqrt()
}

fn crosses_line(from: Point, to: Point) -> Bool { (from.y < 0.0) != (to.y < 0.0) }

fn crossing_of(from: Point, to: Point, moon: Moon) -> Crossing? {
  if not crosses_line(from, to) or to.x < 0.0 { return none }

  // Dust that's set down on the line may go past the moon from there, but that's no part of a loop.
  if from.y == 0.0 or not is_near(to, moon) { return :wide }
  if to.x < moon_at.x { :between } else { :beyond }
}

pub fn bearing_of(at: Point) -> Bearing {
  at.y.atan2(at.x).to_degrees().floor().to_int_clamped(-180, 180).floor_mod(360)
}

// ## What the claims mean

// This is where dust that has no other dust beside it is after so many ticks, and all that has been
// seen of it.
pub spec fn is_lone_flight(
  moon: Moon,
  start: Motion,
  ticks: Int,
  motion: Motion,
  past: History,
) -> Bool {
  identical(motion, motion_after(moon, start, ticks))
    and past.outset == outset_of(start, moon)
    and past.sightings == sightings_after(moon, start, ticks)
}

spec fn motion_after(moon: Moon, start: Motion, ticks: Int) -> Motion {
  if ticks <= 0 { return start }
  Hop.of(motion_after(moon, start, ticks - 1), moon, ticks % 96 == 0).to
}

spec fn sightings_after(moon: Moon, start: Motion, ticks: Int) -> [Sighting] {
  if ticks <= 0 { return [:monthly(bearing_of(start.at))] }
  hop = Hop.of(motion_after(moon, start, ticks - 1), moon, ticks % 96 == 0)
  sightings_after(moon, start, ticks - 1) + hop.sightings
}

pub spec fn looks_in(sightings: [Sighting]) -> Int {
  sightings.count(sighting => sighting is :monthly(_))
}

// None of these is a loss or a monthly look.
spec fn are_passes(sightings: [Sighting]) -> Bool {
  not sightings.has(:lost) and looks_in(sightings) == 0
}
