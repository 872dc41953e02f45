// The dust that's being watched. This moves it, and tells the census what it's seen to do. Nothing
// here knows how the sky is shown.
import ./census { Census }
import ./history { Crossing }
import ./orbit { Moon, Motion, Point, Step, moon_at, ticks_a_month }
import ./swing { Bearing }

// With this many being watched, a new speck ends the watch of the oldest, which keeps its class.
pub const capacity = 4096

// A loop counts as being round the moon if it stays within this many times the moon's reach.
const neighborhood = 2.5

// Who released a speck: a person, or the survey that runs by itself.
pub type Source = hand | survey

// `number` is its place in the census. It flew from `first_tick` to `last_tick`, which is the
// present tick unless the speck has been lost.
pub data Speck { number: Size, source: Source, motion: Motion, first_tick: Size, last_tick: Size }

// The specks are the census's latest, in the order of their release.
pub type Sky {
  pub readonly moon: Moon,
  pub readonly census: Census = Census(),
  pub readonly specks: List<Speck> = [],
  pub readonly ticks: Size = 0,
}

pub fn Sky.new(moon: Moon) -> Sky { Sky { moon } }

// How many specks aren't watched any more. That's also the number of the oldest one that is.
pub fn Sky.retired(self) -> Size { @census.released() - @specks.size }

pub fn Sky.speck(self, number: Size) -> read Speck? { @specks.get(number - @retired()) }

pub fn Sky.release(edit self, motion: Motion, source: Source) {
  claim @census.released() == old @census.released() + 1

  if @specks.size == capacity { @specks.remove_range(0, 1) }
  number = @census.release(motion.at)
  @census.note(number, :monthly(bearing_of(motion.at)))
  @specks.push(Speck { number, source, motion, first_tick: @ticks, last_tick: @ticks })
}

pub fn Sky.tick(edit self) {
  // A speck is still counted after it's lost.
  claim @census.released() == old @census.released()

  near = @moon.reach() * neighborhood
  for edit speck in @specks {
    if speck.last_tick == @ticks { speck.fly(@moon, near, edit @census) }
  }

  @ticks += 1
}

// Moves the speck on by a tick. `near` is the radius of the moon's neighborhood.
fn Speck.fly(edit self, moon: Moon, near: F64, edit record: Census) {
  flown = moon.fly(@motion, step => @watch(step, near, edit record))
  moved = flown else return record.note(@number, :lost)
  @motion = moved
  @last_tick += 1

  if (@last_tick - @first_tick) % ticks_a_month == 0 {
    record.note(@number, :monthly(bearing_of(moved.at)))
  }
}

// Every step is watched, since dust can go right round the moon within a tick.
fn Speck.watch(self, step: Step, near: F64, edit record: Census) {
  (from, to) = (step.from.at, step.to.at)
  if crossing_of(from, to, near) is some(crossing) { record.note(@number, :crossed(crossing)) }

  if (from - moon_at).length() < near <= (to - moon_at).length() {
    record.note(@number, :left_moon)
  }
}

fn crossing_of(from: Point, to: Point, near: F64) -> Crossing? {
  if (from.y < 0.0) == (to.y < 0.0) { return none }
  x = from.mix(to, from.y / (from.y - to.y)).x
  if x < 0.0 { return none }
  if (x - moon_at.x).abs() >= near { :wide } else if x < moon_at.x { :between } else { :beyond }
}

fn bearing_of(at: Point) -> Bearing {
  at.y.atan2(at.x).to_degrees().floor().to_int_clamped(-180, 180).floor_mod(360)
}
