// Flies one speck again, from its release. No path is kept for the sky's thousands of specks, since
// the same start always gives the same flight.
import ./history { History }
import ./orbit { Moon, Motion, ticks_a_month }
import ./sky { Hop, Sky }

// A flight as it was after some `ticks`, which count any in which it was lost.
pub type Moment {
  pub readonly moon: Moon,
  pub readonly ticks: Size,
  pub readonly motion: Motion,
  pub readonly history: History,
}

fn Moment.at_release(moon: Moon, start: Motion) -> Moment {
  var history = History()
  history.note(:monthly(sky.bearing_of(start.at)))
  Moment { moon, ticks: 0, motion: start, history }
}

// Whole months since the release.
pub fn Moment.month(self) -> Size {
  (if @history.is_lost { @ticks - 1 } else { @ticks }) / ticks_a_month
}

// Moves on by a tick, and returns how many steps that took.
pub fn Moment.fly(edit self) -> Size {
  require not @history.is_lost

  @ticks += 1
  hop = Hop.of(@motion, @moon, sky.neighborhood_of(@moon), @ticks % ticks_a_month == 0)
  for sighting in hop.sightings { @history.note(sighting) }
  @motion = hop.to
  hop.steps
}

// `months` has the moment at each whole month that has been reached, so going back to one is quick.
pub type Replay {
  pub readonly number: Size,
  pub readonly now: Moment,
  pub readonly months: List<Moment>,
}

pub fn Replay.new(watched: Sky, number: Size) -> Replay {
  first = Moment.at_release(watched.moon, watched.last_seen(number).start)
  Replay { number, now: first, months: [first] }
}

// Goes toward a tick of the flight, and stops short if that takes over `most_steps`.
pub fn Replay.seek(edit self, tick: Size, most_steps: Size) {
  nearest = @months[min(tick / ticks_a_month, @months.size - 1)]
  if not (nearest.ticks <= @now.ticks <= tick) { @now = nearest }

  var steps = 0
  while @now.ticks < tick and not @now.history.is_lost and steps < most_steps {
    steps += @now.fly()
    if @now.month() == @months.size { @months.push(@now) }
  }
}
