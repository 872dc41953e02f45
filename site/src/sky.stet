// The dust that's being watched. This moves it, and tells the census what it's seen to do. Nothing
// here knows how the sky is shown.
import ./census { Census, Sheet }
import ./history { Crossing, History, Sighting }
import ./orbit { Moon, Motion, Point, Step, moon_at, ticks_a_month }
import ./swing { Bearing }

// With this many being watched, a new speck ends the watch of the oldest, which keeps its class.
pub const capacity = 4096

pub const specks_in_a_cloud = 48

// A loop counts as being round the moon if it stays within this many times the moon's reach.
const neighborhood = 2.5

// A close call is looked into until the step is this short.
const instant = 1e-9

// Who released a speck: a person, or the survey that runs by itself.
pub type Source = hand | survey

// `number` is its place in the census. It flew from `first_tick` to `last_tick`, which is the
// present tick unless the speck has left the sky, or was lost during the next. It then rests where
// that happened. `start` is the motion that it was released with, and `previous` is a tick old.
pub data Speck {
  number: Size,
  source: Source,
  start: Motion,
  previous: Motion,
  motion: Motion,
  first_tick: Size,
  last_tick: Size,
}

// The specks are the census's latest, in the order of their release, and the rest have `departed`.
// `clouds` has the number of each cloud's first speck. `has_had_hand_dust` stays true after a
// person's dust has been lost, or has left the sky.
pub type Sky {
  pub readonly moon: Moon,
  pub readonly census: Census = Census(),
  pub readonly specks: List<Speck> = [],
  departed: List<Speck> = [],
  clouds: List<Size> = [],
  pub readonly ticks: Size = 0,
  pub readonly has_had_hand_dust: Bool = false,
}
  claim @specks.size == min(@census.entries.size, 4096)
  claim every place in 0..@specks.size {
    @specks[place].number == @census.entries.size - @specks.size + place
  }
  claim every speck in @specks { is_on_record(speck, @ticks, @census) }
  claim @has_had_hand_dust or every speck in @specks { speck.source == :survey }
  claim @departed.size + @specks.size == @census.entries.size
  claim every number in 0..@departed.size { @departed[number].number == number }

  // Each speck's place and record are those of a lone flight from its start, even after it has
  // left.
  claim every speck in @specks { has_flown_alone(speck, @moon, @census) }
  claim every speck in @departed { has_flown_alone(speck, @moon, @census) }

  // Every cloud is whole, and no speck is in two.
  claim every first in @clouds { first + 48 <= @census.entries.size }
  claim every later in 0..@clouds.size {
    every earlier in 0..later { @clouds[earlier] + 48 <= @clouds[later] }
  }

pub fn Sky.new(moon: Moon) -> Sky { Sky { moon } }

// How many specks aren't watched any more. That's also the number of the oldest one that is.
pub fn Sky.retired(self) -> Size { @census.released() - @specks.size }

pub fn Sky.speck(self, number: Size) -> read Speck? { @specks.get(number - @retired()) }

// Any speck that has been released, as it is now or as it was when it left the sky.
pub fn Sky.last_seen(self, number: Size) -> read Speck {
  require number < @census.entries.size
  claim result.number == number and has_flown_alone(result, @moon, @census)

  if number < @retired() { @departed[number] } else { @specks[number - @retired()] }
}

// How many ticks a speck's flight has had, with any in which it was lost.
pub fn Sky.ticks_of(self, number: Size) -> Size {
  speck = @last_seen(number)
  speck.last_tick - speck.first_tick + if @census.entries[number].history.is_lost { 1 } else { 0 }
}

// The number of the first speck in this one's cloud, if it has a cloud.
pub fn Sky.cloud_of(self, number: Size) -> Size? {
  claim if result is some(first) { first <= number < first + 48 <= @census.entries.size }

  @clouds.first_where(first => first <= number < first + specks_in_a_cloud)
}

pub fn Sky.release(edit self, motion: Motion, source: Source) {
  claim @census.released() == old @census.released() + 1

  // The speck flies from where it was set down, and that's the place on record for its tile.
  claim identical(@specks[@specks.size - 1].motion, motion)
  claim identical(@specks[@specks.size - 1].start, motion)
  claim identical(@census.entries[@census.entries.size - 1].start, motion.at)

  // Dust that has had any push at all is kept off the gentle sheet, and no other dust is.
  claim (@census.entries[@census.entries.size - 1].sheet == :gentle)
    == (motion.velocity == @moon.circular_orbit(motion.at).velocity)

  // A person's dust is remembered for good, and the club's isn't taken for it.
  claim @has_had_hand_dust == (old @has_had_hand_dust or source == :hand)

  // No other speck is disturbed.
  claim only_adds_dust(old self, self) and keeps_starts(old self, self)
  claim @clouds == old @clouds

  if @specks.size == capacity { @departed.push(@specks.remove(0)) }
  number = @census.release(
    motion.at,
    sheet_of(motion, @moon),
    is_at_standstill: is_at_standstill(motion, @moon),
  )
  @census.note(number, :monthly(bearing_of(motion.at)))
  @specks.push(Speck {
    number,
    source,
    start: motion,
    previous: motion,
    motion,
    first_tick: @ticks,
    last_tick: @ticks,
  })

  if source == :hand { @has_had_hand_dust = true }
}

pub fn Sky.release_cloud(edit self, motions: [Motion]) {
  require motions.size == specks_in_a_cloud
  claim only_adds_dust(old self, self) and keeps_starts(old self, self)

  // These specks make one cloud, and no others are in it.
  claim @census.released() == old @census.released() + 48
  claim @clouds == old @clouds + [old @census.released()]

  first = @census.released()
  for count, motion in motions {
    invariant @census.released() == first + count and @clouds == old @clouds

    @release(motion, :hand)
  }

  @clouds.push(first)
}

// This goes by the motion and not by the gesture, since the keyboard's flick may have no push.
fn sheet_of(motion: Motion, moon: Moon) -> Sheet {
  if motion.velocity == moon.circular_orbit(motion.at).velocity { :gentle } else { :flicked }
}

// Dust that's set down gently on the moon's orbit, within 90° of the moon, may be at the very tip
// of its swing.
pub fn is_at_standstill(start: Motion, moon: Moon) -> Bool {
  bearing = bearing_of(start.at)
  sheet_of(start, moon) == :gentle
    and 0.995 <= start.at.length() <= 1.005
    and (bearing < 90 or bearing >= 270)
}

pub fn Sky.tick(edit self) {
  claim @ticks == old @ticks + 1

  // A speck is still counted after it's lost, and a person's is still remembered.
  claim @census.released() == old @census.released()
  claim @has_had_hand_dust == old @has_had_hand_dust

  // No starting point moves, or goes to the other sheet.
  claim every number in 0..@census.entries.size {
    identical(@census.entries[number].start, (old @census).entries[number].start)
      and @census.entries[number].sheet == (old @census).entries[number].sheet
  }

  // A speck that has left the sky keeps its whole record.
  claim every gone in 0..@retired() {
    identical(@census.entries[gone], (old @census).entries[gone])
  }

  // Every speck keeps the start that a replay flies from, and its cloud.
  claim keeps_starts(old self, self) and @clouds == old @clouds

  near = neighborhood_of(@moon)
  for place, edit speck in @specks {
    invariant every gone in 0..old @retired() {
      identical(@census.entries[gone], (old @census).entries[gone])
    }

    // The specks before this one have had their tick, and the rest haven't.
    invariant every done in 0..place { is_on_record(@specks[done], @ticks + 1, @census) }
    invariant every waiting in place..@specks.size {
      is_on_record(@specks[waiting], @ticks, @census)
    }

    if speck.last_tick == @ticks { speck.fly(@moon, near, edit @census) }
  }

  @ticks += 1
}

// Moves the speck on by a tick. `near` is the radius of the moon's neighborhood.
fn Speck.fly(edit self, moon: Moon, near: F64, edit record: Census) {
  claim differs_only_in(@number, old record, record)
  claim identical(self, Speck {
    ..old self,
    previous: @previous,
    motion: @motion,
    last_tick: @last_tick,
  })

  claim if is_on_record(old self, old @last_tick, old record) {
    is_on_record(self, old @last_tick + 1, record)
  }

  claim if is_on_record(old self, old @last_tick, old record)
      and has_flown_alone(old self, moon, old record)
      and identical(near, neighborhood_of(moon)) {
    has_flown_alone(self, moon, record)
  }

  hop = Hop.of(@motion, moon, near, (@last_tick + 1 - @first_tick) % ticks_a_month == 0)
  for count, sighting in hop.sightings {
    invariant sightings_of(@number, record)
      == sightings_of(@number, old record) + hop.sightings[..count]

    record.note(@number, sighting)
  }

  (@previous, @motion) = (@motion, hop.to)
  if not hop.is_lost { @last_tick += 1 }
}

// One tick of a flight, and all that's seen in it. The sky and a replay both fly by these, so they
// can't disagree. `steps` says how much work it took.
pub data Hop { to: Motion, is_lost: Bool, sightings: List<Sighting>, steps: Size }

pub fn Hop.of(from: Motion, moon: Moon, near: F64, ends_a_month: Bool) -> Hop {
  claim result.sightings.has(:lost) == result.is_lost
  claim looks_in(result.sightings) == if ends_a_month and not result.is_lost { 1 } else { 0 }

  var reached = from.at, sightings = List<Sighting>(), steps: Size = 0
  flown = moon.fly(from, step => {
    invariant are_passes(sightings)

    watch(step, moon, near, edit sightings)
    reached = step.to.at
    steps += 1
  })

  to = flown else Motion { at: reached, velocity: Point.zero() }
  if flown is none {
    sightings.push(:lost)
  } else if ends_a_month {
    sightings.push(:monthly(bearing_of(to.at)))
  }

  Hop { to, is_lost: flown is none, sightings, steps }
}

// Every step is watched, since dust can go right round the moon within a tick.
fn watch(step: Step, moon: Moon, near: F64, edit sightings: List<Sighting>) {
  claim if are_passes(old sightings) { are_passes(sightings) }

  if is_close_call(step, moon, near) and step.time > instant {
    (first, second) = moon.halves(step)
    watch(first, moon, near, edit sightings)
    if not moon.is_lost(first.to.at) { watch(second, moon, near, edit sightings) }
    return
  }

  (from, to) = (step.from.at, step.to.at)
  if crossing_of(from, to, near) is some(crossing) { sightings.push(:crossed(crossing)) }
  if is_within(from, near) and not is_within(to, near) { sightings.push(:left_moon) }
}

pub fn neighborhood_of(moon: Moon) -> F64 { moon.reach() * neighborhood }

// Whether a step's ends might not tell what happened in it. The speck may have gone over the line
// or the neighborhood's edge and come back, or crossed the line about as it came, left or was lost.
fn is_close_call(step: Step, moon: Moon, near: F64) -> Bool {
  (from, to) = (step.from, step.to)
  was_near = is_within(from.at, near)
  if crosses_line(from.at, to.at) {
    if was_near != is_within(to.at, near) or moon.is_lost(to.at) { return true }
  }

  if may_graze(from.at.y.abs(), from.velocity.y, to.velocity.y, step.time) { return true }
  if not was_near { return false }
  may_graze(near - moon_distance(from.at), outward_speed(from), outward_speed(to), step.time)
}

// Whether something that has these speeds at the ends of a step may cover `gap` and turn back.
fn may_graze(gap: F64, first_speed: F64, last_speed: F64, time: F64) -> Bool {
  first_speed * last_speed < 0.0 and gap < (first_speed - last_speed).abs() * time
}

fn outward_speed(motion: Motion) -> F64 {
  (at, velocity) = (motion.at, motion.velocity)
  ((at.x - moon_at.x) * velocity.x + at.y * velocity.y) / moon_distance(at)
}

fn is_within(at: Point, near: F64) -> Bool { moon_distance(at) < near }

// This runs several times a step, so it doesn't make a vector.
fn moon_distance(at: Point) -> F64 {
  x = at.x - moon_at.x
  (x * x + at.y * at.y).sqrt()
}

fn crosses_line(from: Point, to: Point) -> Bool { (from.y < 0.0) != (to.y < 0.0) }

fn crossing_of(from: Point, to: Point, near: F64) -> Crossing? {
  if not crosses_line(from, to) or to.x < 0.0 { return none }

  // Dust that's set down on the line may go past the moon from there, but that's no part of a loop.
  if from.y == 0.0 or not is_within(to, near) { return :wide }
  if to.x < moon_at.x { :between } else { :beyond }
}

pub fn bearing_of(at: Point) -> Bearing {
  at.y.atan2(at.x).to_degrees().floor().to_int_clamped(-180, 180).floor_mod(360)
}

// ## What the claims mean

// No time has passed, and each earlier speck is just as it was, unless it has left the sky.
pub spec fn only_adds_dust(before: Sky, after: Sky) -> Bool {
  gone = (after.census.entries.size - after.specks.size)
    - (before.census.entries.size - before.specks.size)
  after.moon == before.moon
    and after.ticks == before.ticks
    and after.census.entries.size >= before.census.entries.size
    and (every number in 0..before.census.entries.size {
      identical(after.census.entries[number], before.census.entries[number])
    })
    and every place in gone..before.specks.size {
      identical(after.specks[place - gone], before.specks[place])
    }
}

// Every speck, in the sky or out of it, is still on record with the start that it had.
pub spec fn keeps_starts(before: Sky, after: Sky) -> Bool {
  after.moon == before.moon
    and after.census.entries.size >= before.census.entries.size
    and every number in 0..before.census.entries.size {
      identical(after.last_seen(number).start, before.last_seen(number).start)
    }
}

// This is where dust that has no other dust beside it is after so many ticks, and all that has been
// seen of it.
pub spec fn is_lone_flight(
  moon: Moon,
  start: Motion,
  ticks: Int,
  motion: Motion,
  past: History,
) -> Bool {
  identical(motion, motion_after(moon, start, ticks))
    and past.began_at_standstill == is_at_standstill(start, moon)
    and past.sightings == sightings_after(moon, start, ticks)
}

spec fn motion_after(moon: Moon, start: Motion, ticks: Int) -> Motion {
  if ticks <= 0 { return start }
  Hop.of(motion_after(moon, start, ticks - 1), moon, neighborhood_of(moon), ticks % 96 == 0).to
}

spec fn sightings_after(moon: Moon, start: Motion, ticks: Int) -> [Sighting] {
  if ticks <= 0 { return [:monthly(bearing_of(start.at))] }
  hop = Hop.of(motion_after(moon, start, ticks - 1), moon, neighborhood_of(moon), ticks % 96 == 0)
  sightings_after(moon, start, ticks - 1) + hop.sightings
}

spec fn has_flown_alone(speck: Speck, moon: Moon, record: Census) -> Bool {
  if speck.number >= record.entries.size { return false }
  past = record.entries[speck.number].history
  ticks = speck.last_tick - speck.first_tick + if past.sightings.has(:lost) { 1 } else { 0 }
  is_lone_flight(moon, speck.start, ticks, speck.motion, past)
}

// The speck is on record as lost just if it has stopped flying. Its bearing was read when it was
// released, and after each whole month that it flew.
spec fn is_on_record(speck: Speck, ticks: Int, record: Census) -> Bool {
  sightings = sightings_of(speck.number, record)
  speck.first_tick <= speck.last_tick <= ticks
    and sightings.has(:lost) == (speck.last_tick < ticks)
    and looks_in(sightings) == 1 + (speck.last_tick - speck.first_tick) / ticks_a_month
}

spec fn sightings_of(number: Size, record: Census) -> [Sighting] {
  if number < record.entries.size { record.entries[number].history.sightings } else { [] }
}

spec fn looks_in(sightings: [Sighting]) -> Int {
  sightings.count(sighting => sighting is :monthly(_))
}

// None of these is a loss or a monthly look.
spec fn are_passes(sightings: [Sighting]) -> Bool {
  not sightings.has(:lost) and looks_in(sightings) == 0
}

// Nothing has changed but this speck's history.
spec fn differs_only_in(number: Size, before: Census, after: Census) -> Bool {
  after.entries.size == before.entries.size and every other in 0..before.entries.size {
    identical(after.entries[other].start, before.entries[other].start)
      and after.entries[other].sheet == before.entries[other].sheet
      and after.entries[other].history.began_at_standstill
        == before.entries[other].history.began_at_standstill
      and (other == number or identical(after.entries[other], before.entries[other]))
  }
}
