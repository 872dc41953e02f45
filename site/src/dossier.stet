// What's known of one speck, whether or not it's still in the sky, and how its card words that.
import ./census { Census }
import ./flight
import ./guide
import ./history { Class }
import ./orbit { Loss, ticks_a_month }
import ./playhead { Playhead }
import ./replay { Moment }
import ./report { Tally }
import ./sky { Sky, Source, specks_in_a_cloud }
import ./story
import ./swing { Bearing }

pub type Fate = flying | lost(Loss) | left

// `distance` and `push` are fractions of the moon's distance and speed.
pub data Dossier {
  number: Size,
  source: Source,
  month_of_release: Size,
  bearing: Bearing,
  distance: F64,
  push: F64?,
  class: Class,
  habit: Text?,
  months_flown: Size,
  fate: Fate,
  cloud: List<Tally>?,
}

pub fn Dossier.of(watched: Sky, number: Size) -> Dossier {
  require number < watched.census.entries.size
  spec entries = watched.census.entries
  claim result.class == entries[number].history.class()
  claim (result.push is none) == (entries[number].sheet == :gentle)

  // A speck that was lost stays so, and one that has left the sky is never said to be flying.
  claim (result.fate is :lost(_)) == entries[number].history.sightings.has(:lost)
  claim (result.fate == :flying)
    == (watched.speck(number) is some(speck) and speck.last_tick == watched.ticks)

  // A cloud's counts add up to 48, and have each speck under the class that the legend does.
  claim (result.cloud is none) == (watched.cloud_of(number) is none)
  claim if result.cloud is some(tallies) and watched.cloud_of(number) is some(first) {
    tallies.sum(tally => tally.count) == 48
      and tallies.map(tally => tally.class) == Class.all
      and every tally in tallies {
        tally.count == census.count_of(entries[first..first + 48], tally.class)
      }
  }

  (speck, entry) = (watched.last_seen(number), watched.census.entries[number])
  push = speck.start.velocity - watched.moon.circular_orbit(speck.start.at).velocity
  Dossier {
    number,
    source: speck.source,
    month_of_release: speck.first_tick / ticks_a_month,
    bearing: flight.bearing_of(speck.start.at),
    distance: speck.start.at.length(),
    push: if entry.sheet == :flicked { push.length() } else { none },
    class: entry.history.class(),
    habit: story.habit_of(entry.history),
    months_flown: speck.months_flown(),
    fate: fate_of(watched, number),
    cloud: watched.cloud_of(number).map(first => tally_cloud(watched.census, first)),
  }
}

fn fate_of(watched: Sky, number: Size) -> Fate {
  if watched.census.entries[number].history.is_lost {
    return :lost(orbit.loss_at(watched.last_seen(number).motion.at))
  }

  if number < watched.departed_count() { :left } else { :flying }
}

fn tally_cloud(record: Census, first: Size) -> List<Tally> {
  claim result.sum(tally => tally.count) == 48

  cloud = record.entries[first..first + specks_in_a_cloud]
  proof census.counts_add_up(cloud)
  Class.all.map(class => Tally {
    class,
    count: cloud.count(entry => entry.history.class() == class),
  })
}

pub fn Dossier.title(self) -> Text { "Speck {(@number + 1).with_commas()}" }

pub data Line { key heading: Text, words: Text }

pub fn Dossier.lines(self) -> List<Line> {
  by = if @source == :hand { "a member" } else { "the club" }
  push = @push.map(push => "a push of {(push * 100.0).to_fixed(1)}%") else "no push"
  habit = @habit.map(habit => " that {habit}") else ""
  months = @months_flown.with_noun("month", "months")
  var lines: List<Line> = [
    Line { heading: "Released", words: "In month {@month_of_release.with_commas()}, by {by}" },
    Line { heading: "Start", words: "{@bearing}°, distance {@distance.to_fixed(3)}, {push}" },
    Line { heading: "Class", words: "{guide.name_of_one(@class)}{habit}" },
    Line { heading: "Fate", words: "{words_for(@fate)} after {months}" },
  ]

  if @cloud is some(tallies) {
    counts = tallies.filter(tally => tally.count > 0).map(count_in_words)
    lines.push(Line { heading: "Its cloud", words: counts.join(", ") })
  }

  lines
}

table words_for(fate: Fate) -> Str {
  :flying            => "Still flying"
  :lost(:hit_moon)   => "Hit the moon"
  :lost(:hit_planet) => "Hit the planet"
  :lost(:escaped)    => "Escaped"
  :left              => "Left the sky while flying,"
}

fn count_in_words(tally: Tally) -> Text {
  tally.count.with_noun(guide.name_of_one(tally.class), guide.name_of(tally.class))
}

// What the card says of the replay, which may not have reached the playhead yet.
pub fn moment_in_words(now: Moment, wanted: Playhead) -> Text {
  month = now.month().with_commas()
  if now.ticks < wanted.tick() { return "Retracing its flight, at month {month} so far" }
  (bearing, class) = (flight.bearing_of(now.motion.at), guide.name_of_one(now.history.class()))
  "Month {month} of its flight: {bearing}°, {class}"
}
