// Tells in a sentence what has been seen of a speck.
import ./history { History }
import ./sky { Sky }
import ./swing { Bearing, Harbor }

pub fn of(watched: Sky, number: Size) -> Text? {
  speck = try watched.speck(number)
  months = speck.months_flown().with_noun("month", "months")
  flight = if speck.is_flying(watched.ticks) {
    "has flown for {months}"
  } else {
    "was lost after {months}"
  }

  "Speck {(number + 1).with_commas()} {habit_of(watched.census.entries[number].history) else flight}."
}

table rest_in(harbor: Harbor) -> Str {
  :ahead  => "rests in the harbor ahead of the moon"
  :behind => "rests in the harbor behind the moon"
}

pub fn habit_of(past: History) -> Text? {
  if past.only_rests_in() is some(harbor) { return rest_in(harbor) }
  (low, high) = ((try past.swing.low_turn).at.bearing, (try past.swing.high_turn).at.bearing)
  match past.class() {
    :horseshoe => "turned back {from_moon(low)} the moon, and also {from_moon(high)} it"
    :tadpole => "swings between {from_moon(low)} the moon and {from_moon(high)} it"
    else => none
  }
}

fn from_moon(bearing: Bearing) -> Text {
  if swing.is_ahead(bearing) { "{bearing}° ahead of" } else { "{360 - bearing}° behind" }
}
