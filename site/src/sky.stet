// Keeps the specks and their clouds. It moves each speck by flight.stet, and tells the census what
// that has seen. Nothing here knows how the sky is shown.
import ./census { Census }
import ./flight { Hop }
import ./history { Sighting }
import ./orbit { Moon, Motion, ticks_a_month }

// With this many being watched, a new speck ends the watch of the oldest, which keeps its class.
pub const capacity = 4096

pub const specks_in_a_cloud = 48

// Who released a speck: a person, or the survey that runs by itself.
pub type Source = hand | survey

// `number` is its place in the census. It flew from `first_tick` to `last_tick`, which is the
// present tick unless the speck has left the sky, or was lost during the next. It then rests where
// that happened. `start` is the motion that it was released with, and `previous` is a tick old.
pub data Speck {
  number: Size,
  source: Source,
  start: Motion,
  previous: Motion,
  motion: Motion,
  first_tick: Size,
  last_tick: Size,
}

// Whether a speck that's in the sky is still flying, when the sky is at this `tick`.
pub fn Speck.is_flying(self, tick: Size) -> Bool { @last_tick == tick }

// For a speck that's in the sky, this counts the tick in which it was lost, and is 0 while it
// flies.
pub fn Speck.ticks_since_loss(self, tick: Size) -> Int { tick - @last_tick }

pub fn Speck.ticks_since_release(self, tick: Size) -> Int { tick - @first_tick }

// These two count whole ticks and months, and stop when the speck is lost or leaves the sky.
fn Speck.ticks_flown(self) -> Int { @last_tick - @first_tick }

pub fn Speck.months_flown(self) -> Size { @ticks_flown() / ticks_a_month }

// The specks are the census's latest, in the order of their release, and the rest have `departed`.
// `clouds` has the number of each cloud's first speck. `has_had_hand_dust` stays true after a
// person's dust has been lost, or has left the sky.
pub type Sky {
  pub readonly moon: Moon,
  pub readonly census: Census = Census(),
  pub readonly specks: List<Speck> = [],
  departed: List<Speck> = [],
  clouds: List<Size> = [],
  pub readonly ticks: Size = 0,
  pub readonly has_had_hand_dust: Bool = false,
}
  claim @specks.size == min(@census.entries.size, 4096)
  claim every place in 0..@specks.size {
    @specks[place].number == @census.entries.size - @specks.size + place
  }
  claim every speck in @specks { is_on_record(speck, @ticks, @census) }
  claim @has_had_hand_dust or every speck in @specks { speck.source == :survey }
  claim @departed.size + @specks.size == @census.entries.size
  claim every number in 0..@departed.size { @departed[number].number == number }

  // Each speck's place and record are those of a lone flight from its start, even after it has
  // left.
  claim every speck in @specks { has_flown_alone(speck, @moon, @census) }
  claim every speck in @departed { has_flown_alone(speck, @moon, @census) }

  // Every cloud is whole, and no speck is in two.
  claim every first in @clouds { first + 48 <= @census.entries.size }
  claim every later in 0..@clouds.size {
    every earlier in 0..later { @clouds[earlier] + 48 <= @clouds[later] }
  }

pub fn Sky.new(moon: Moon) -> Sky { Sky { moon } }

// How many specks have left the sky. That's also the number of the oldest one that's still in it.
pub fn Sky.departed_count(self) -> Size { @census.released() - @specks.size }

pub fn Sky.speck(self, number: Size) -> read Speck? { @specks.get(number - @departed_count()) }

// Any speck that has been released, as it is now or as it was when it left the sky.
pub fn Sky.last_seen(self, number: Size) -> read Speck {
  require number < @census.entries.size
  claim result.number == number and has_flown_alone(result, @moon, @census)

  if number < @departed_count() { @departed[number] } else { @specks[number - @departed_count()] }
}

// How many ticks a speck's flight has had, with any in which it was lost.
pub fn Sky.ticks_of(self, number: Size) -> Size {
  @last_seen(number).ticks_flown() + if @census.entries[number].history.is_lost { 1 } else { 0 }
}

// The number of the first speck in this one's cloud, if it has a cloud.
pub fn Sky.cloud_of(self, number: Size) -> Size? {
  claim if result is some(first) { first <= number < first + 48 <= @census.entries.size }

  @clouds.first_where(first => first <= number < first + specks_in_a_cloud)
}

pub fn Sky.release(edit self, motion: Motion, source: Source) {
  claim @census.released() == old @census.released() + 1

  // The speck flies from where it was set down, and that's the place on record for its tile.
  claim identical(@specks[@specks.size - 1].motion, motion)
  claim identical(@specks[@specks.size - 1].start, motion)
  claim identical(@census.entries[@census.entries.size - 1].start, motion.at)

  // Dust that has had any push at all is kept off the gentle sheet, and no other dust is.
  claim (@census.entries[@census.entries.size - 1].sheet == :gentle)
    == (motion.velocity == @moon.circular_orbit(motion.at).velocity)

  // A person's dust is remembered for good, and the club's isn't taken for it.
  claim @has_had_hand_dust == (old @has_had_hand_dust or source == :hand)

  // No other speck is disturbed.
  claim only_adds_dust(old self, self) and keeps_starts(old self, self)
  claim @clouds == old @clouds

  if @specks.size == capacity { @departed.push(@specks.remove(0)) }
  number =
    @census.release(motion.at, flight.sheet_of(motion, @moon), flight.outset_of(motion, @moon))
  @census.note(number, :monthly(flight.bearing_of(motion.at)))
  @specks.push(Speck {
    number,
    source,
    start: motion,
    previous: motion,
    motion,
    first_tick: @ticks,
    last_tick: @ticks,
  })

  if source == :hand { @has_had_hand_dust = true }
}

pub fn Sky.release_cloud(edit self, motions: [Motion]) {
  require motions.size == specks_in_a_cloud
  claim only_adds_dust(old self, self) and keeps_starts(old self, self)

  // These specks make one cloud, and no others are in it.
  claim @census.released() == old @census.released() + 48
  claim @clouds == old @clouds + [old @census.released()]

  first = @census.released()
  for count, motion in motions {
    invariant @census.released() == first + count and @clouds == old @clouds

    @release(motion, :hand)
  }

  @clouds.push(first)
}

pub fn Sky.tick(edit self) {
  claim @ticks == old @ticks + 1

  // A speck is still counted after it's lost, and a person's is still remembered.
  claim @census.released() == old @census.released()
  claim @has_had_hand_dust == old @has_had_hand_dust

  // No starting point moves, or goes to the other sheet.
  claim every number in 0..@census.entries.size {
    identical(@census.entries[number].start, (old @census).entries[number].start)
      and @census.entries[number].sheet == (old @census).entries[number].sheet
  }

  // A speck that has left the sky keeps its whole record.
  claim every gone in 0..@departed_count() {
    identical(@census.entries[gone], (old @census).entries[gone])
  }

  // Every speck keeps the start that a replay flies from, and its cloud.
  claim keeps_starts(old self, self) and @clouds == old @clouds

  for place, edit speck in @specks {
    invariant every gone in 0..old @departed_count() {
      identical(@census.entries[gone], (old @census).entries[gone])
    }

    // The specks before this one have had their tick, and the rest haven't.
    invariant every done in 0..place { is_on_record(@specks[done], @ticks + 1, @census) }
    invariant every waiting in place..@specks.size {
      is_on_record(@specks[waiting], @ticks, @census)
    }

    if speck.is_flying(@ticks) { speck.fly(@moon, edit @census) }
  }

  @ticks += 1
}

// Moves the speck on by a tick.
fn Speck.fly(edit self, moon: Moon, edit record: Census) {
  claim differs_only_in(@number, old record, record)
  claim identical(self, Speck {
    ..old self,
    previous: @previous,
    motion: @motion,
    last_tick: @last_tick,
  })

  claim if is_on_record(old self, old @last_tick, old record) {
    is_on_record(self, old @last_tick + 1, record)
  }

  claim if is_on_record(old self, old @last_tick, old record)
      and has_flown_alone(old self, moon, old record) {
    has_flown_alone(self, moon, record)
  }

  hop = Hop.of(@motion, moon, (@ticks_flown() + 1) % ticks_a_month == 0)
  for count, sighting in hop.sightings {
    invariant sightings_of(@number, record)
      == sightings_of(@number, old record) + hop.sightings[..count]

    record.note(@number, sighting)
  }

  (@previous, @motion) = (@motion, hop.to)
  if not hop.is_lost { @last_tick += 1 }
}

// ## What the claims mean

// No time has passed, and each earlier speck is just as it was, unless it has left the sky.
pub spec fn only_adds_dust(before: Sky, after: Sky) -> Bool {
  gone = (after.census.entries.size - after.specks.size)
    - (before.census.entries.size - before.specks.size)
  after.moon == before.moon
    and after.ticks == before.ticks
    and after.census.entries.size >= before.census.entries.size
    and (every number in 0..before.census.entries.size {
      identical(after.census.entries[number], before.census.entries[number])
    })
    and every place in gone..before.specks.size {
      identical(after.specks[place - gone], before.specks[place])
    }
}

// Every speck, in the sky or out of it, is still on record with the start that it had.
pub spec fn keeps_starts(before: Sky, after: Sky) -> Bool {
  after.moon == before.moon
    and after.census.entries.size >= before.census.entries.size
    and every number in 0..before.census.entries.size {
      identical(after.last_seen(number).start, before.last_seen(number).start)
    }
}

spec fn has_flown_alone(speck: Speck, moon: Moon, record: Census) -> Bool {
  if speck.number >= record.entries.size { return false }
  past = record.entries[speck.number].history
  ticks = speck.last_tick - speck.first_tick + if past.sightings.has(:lost) { 1 } else { 0 }
  flight.is_lone_flight(moon, speck.start, ticks, speck.motion, past)
}

// The speck is on record as lost just if it has stopped flying. Its bearing was read when it was
// released, and after each whole month that it flew.
spec fn is_on_record(speck: Speck, ticks: Int, record: Census) -> Bool {
  sightings = sightings_of(speck.number, record)
  speck.first_tick <= speck.last_tick <= ticks
    and sightings.has(:lost) == (speck.last_tick < ticks)
    and flight.looks_in(sightings) == 1 + (speck.last_tick - speck.first_tick) / ticks_a_month
}

spec fn sightings_of(number: Size, record: Census) -> [Sighting] {
  if number < record.entries.size { record.entries[number].history.sightings } else { [] }
}

// Nothing has changed but this speck's history.
spec fn differs_only_in(number: Size, before: Census, after: Census) -> Bool {
  after.entries.size == before.entries.size and every other in 0..before.entries.size {
    identical(after.entries[other].start, before.entries[other].start)
      and after.entries[other].sheet == before.entries[other].sheet
      and after.entries[other].history.outset == before.entries[other].history.outset
      and (other == number or identical(after.entries[other], before.entries[other]))
  }
}
