// Slow, plain readings of README.md's rules, which the tests compare the program with. They spell
// out their own numbers and share no logic with it, so that one slip can't change both.
import ./orbit { Moon, Point, moon_at }
import ./swing { Shape }

// ## Loops

pub fn neighborhood_of(moon: Moon) -> F64 { 2.5 * (moon.mass / 3.0).cbrt() }

// The path is spelled with "i" for a crossing inside the moon's orbit, "o" for one outside it, and
// a space wherever it's out of the neighborhood.
pub fn spelling_of(moon: Moon, path: [Point]) -> Text {
  near = neighborhood_of(moon)
  var spelled = ""
  for index in 1..path.size {
    (from, to) = (path[index - 1], path[index])
    if (to - moon_at).length() >= near {
      if not spelled.ends_with(" ") { spelled.add(" ") }
    } else if from.y * to.y < 0.0 {
      spelled.add(if to.x < 1.0 { "i" } else { "o" })
    }
  }

  spelled
}

pub fn spells_a_loop(spelled: Str) -> Bool { spelled.contains("ioi") or spelled.contains("oio") }

// ## Turns and rests

// Whether these bearings, taken in order, drop 2° below `peak` before they go above `ceiling`.
fn drops_from(peak: Int, ceiling: Int, bearings: [Int]) -> Bool {
  outside = bearings.first_where(bearing => bearing > ceiling or bearing <= peak - 2)
  outside is some(bearing) and bearing <= peak - 2
}

// Of two looks that tie for a peak, the first is the turn.
fn is_peak(bearings: [Int], month: Int) -> Bool {
  peak = bearings[month]
  drops_from(peak, peak - 1, bearings[..month].reversed())
    and drops_from(peak, peak, bearings[month..])
}

fn month_of_starting_turn(bearings: [Int]) -> Int? {
  for month, now in bearings {
    (low, high) = (try bearings[..month + 1].min(), try bearings[..month + 1].max())
    if high - low < 2 { continue }
    (end, is_falling) = if now == low { (high, true) } else { (low, false) }
    harbor = if end < 180 { 60 } else { 300 }
    return if is_falling == (end >= harbor) { Int(try bearings.find(end)) } else { none }
  }

  none
}

pub fn months_of_turns(bearings: [Int], may_have_starting_turn: Bool) -> List<Int> {
  mirrored = bearings.map(bearing => -bearing)
  months = List.filled_by(bearings.size, month => Int(month))
  start = if may_have_starting_turn { month_of_starting_turn(bearings) } else { none }
  months.filter(month => month == start or is_peak(bearings, month) or is_peak(mirrored, month))
}

pub fn plain_shape_of(bearings: [Int], may_have_starting_turn: Bool) -> Shape? {
  [later, earlier, ..] =
    months_of_turns(bearings, may_have_starting_turn).reversed() else return none
  turns = [bearings[earlier], bearings[later]]
  if turns.any(bearing => bearing < 90) and turns.any(bearing => bearing >= 270) {
    return if earlier == month_of_starting_turn(bearings) { none } else { :horseshoe }
  }

  since = bearings[earlier..]
  if since.all(bearing => bearing < 180) or since.all(bearing => bearing >= 180) { return :tadpole }
  none
}

pub fn is_plainly_resting(bearings: [Int]) -> Bool {
  if bearings.size < 37 { return false }
  last = bearings[bearings.size - 37..]
  last.all(bearing => 55 <= bearing <= 64) or last.all(bearing => 295 <= bearing <= 304)
}
