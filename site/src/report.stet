// What the page says in words and figures about the world.
import ./history { Class }
import ./orbit
import ./sky { Sky }
import ./story

pub data Tally { key class: Class, count: Int }

pub data Report {
  month: Int,
  released: Int,
  tallies: List<Tally>,
  has_flicked_dust: Bool,
  has_had_hand_dust: Bool,
  story: Text?,
}

pub fn Report.of(watched: Sky, specimen: Size? = none) -> Report {
  // The figures on the page add up, and not only those in the census.
  claim result.released == watched.census.entries.size
  claim result.tallies.sum(tally => tally.count) == result.released
  claim result.tallies.map(tally => tally.class) == Class.all
  claim every tally in result.tallies { tally.count == watched.census.count(tally.class) }
  claim result.has_flicked_dust == watched.census.entries.any(entry => entry.sheet == :flicked)

  Report {
    month: watched.ticks / orbit.ticks_a_month,
    released: watched.census.released(),
    tallies: Class.all.map(class => Tally { class, count: watched.census.count(class) }),
    has_flicked_dust: not watched.census.on_sheet(:flicked).is_empty(),
    has_had_hand_dust: watched.has_had_hand_dust,
    story: if specimen is some(number) { story.of(watched, number) } else { none },
  }
}
