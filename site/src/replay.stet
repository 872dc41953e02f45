// Flies one speck again, from its release. No path is kept for the sky's thousands of specks, since
// the same start always gives the same flight.
import ./flight { Hop }
import ./history { History }
import ./orbit { Moon, Motion, ticks_a_month }
import ./sky { Sky }

// A flight as it was after some `ticks`, which count any in which it was lost.
pub type Moment {
  pub readonly moon: Moon,
  pub readonly start: Motion,
  pub readonly ticks: Size,
  pub readonly motion: Motion,
  pub readonly history: History,
}
  claim flight.is_lone_flight(@moon, @start, @ticks, @motion, @history)

// Take the sky as it was at any time. A moment that's as far into a speck's flight as that sky was
// has just the place and the class that the speck had in it.
pub proof fn is_the_very_flight(now: Moment, watched: Sky, number: Size) {
  require number < watched.census.entries.size
  require now.is_from(watched.moon, watched.last_seen(number).start)
  require now.ticks == watched.ticks_of(number)
  claim identical(now.motion, watched.last_seen(number).motion)
  claim now.history.class() == watched.census.entries[number].history.class()
  claim now.history.sightings == watched.census.entries[number].history.sightings
}

spec fn Moment.is_from(self, moon: Moon, start: Motion) -> Bool {
  @moon == moon and identical(@start, start)
}

fn Moment.at_release(moon: Moon, start: Motion) -> Moment {
  var history = History(flight.outset_of(start, moon))
  history.note(:monthly(flight.bearing_of(start.at)))
  Moment { moon, start, ticks: 0, motion: start, history }
}

// Whole months since the release.
pub fn Moment.month(self) -> Size {
  (if @history.is_lost { @ticks - 1 } else { @ticks }) / ticks_a_month
}

// Moves on by a tick, and returns how many steps that took.
pub fn Moment.fly(edit self) -> Size {
  require not @history.is_lost
  claim @is_from(old @moon, old @start) and @ticks == old @ticks + 1

  @ticks += 1
  hop = Hop.of(@motion, @moon, @ticks % ticks_a_month == 0)
  for count, sighting in hop.sightings {
    invariant @history.sightings == old @history.sightings + hop.sightings[..count]

    @history.note(sighting)
  }

  @motion = hop.to
  hop.steps
}

// `months` has the moment at each whole month that has been reached, so going back to one is quick.
pub type Replay {
  pub readonly number: Size,
  pub readonly now: Moment,
  pub readonly months: List<Moment>,
}
  claim every month in @months { month.is_from(@now.moon, @now.start) }

pub spec fn Replay.is_of(self, watched: Sky) -> Bool {
  @number < watched.census.entries.size
    and @now.is_from(watched.moon, watched.last_seen(@number).start)
}

pub fn Replay.new(watched: Sky, number: Size) -> Replay {
  claim result.number == number and result.is_of(watched)

  first = Moment.at_release(watched.moon, watched.last_seen(number).start)
  Replay { number, now: first, months: [first] }
}

// Goes toward a tick of the flight, and stops short if that takes over `most_steps`.
pub fn Replay.seek(edit self, tick: Size, most_steps: Size) {
  claim @number == old @number and @now.is_from(old @now.moon, old @now.start)

  nearest = @months[min(tick / ticks_a_month, @months.size - 1)]
  if not (nearest.ticks <= @now.ticks <= tick) { @now = nearest }

  var steps = 0
  while @now.ticks < tick and not @now.history.is_lost and steps < most_steps {
    steps += @now.fly()
    if @now.month() == @months.size { @months.push(@now) }
  }
}
