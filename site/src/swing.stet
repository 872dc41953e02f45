// Finds where a speck turns around or rests, from a look at it once a month.
//
// A speck on an oval orbit wobbles to and fro every month. Monthly looks catch it at the same point
// of each wobble, so they show only its slow swing toward the moon and away.

// Whole degrees ahead of the moon, as seen from the planet. So 350 is 10 degrees behind it.
pub type Bearing = Int where 0 <= it < 360

// A speck has to come this many degrees, and go back as many, for that to be a turnaround.
const least_swing = 2

// A rest lasts 36 months, and has a look at each end.
const looks_in_a_rest = 37

// The harbors are at L4, which is 60° `ahead` of the moon, and at L5, which is as far `behind`.
pub table Harbor | bearing: Bearing {
  ahead          | 60
  behind         | 300
}

fn harbor_on_side_of(bearing: Bearing) -> Harbor {
  if is_ahead(bearing) { :ahead } else { :behind }
}

table harbor_at(bearing: Bearing) -> Harbor? {
  55..=64   => :ahead
  295..=304 => :behind
  else      => none
}

// `month` counts the looks that came before this one.
pub data Look { month: Size, bearing: Bearing }

// A turn is `at` one look, and the other two are its evidence. A speck isn't seen to come to the
// turn that it starts from, so that has no look `before` it.
pub data Turn { before: Look?, at: Look, after: Look }

// The way that a speck has come since it last turned, up to the farthest that it has been seen.
data Leg { from: Look, to: Look }

// A speck's latest looks, for as far back as they all found it in one harbor.
data Stay { harbor: Harbor, looks: Size }

pub type Shape = tadpole | horseshoe

// `low_turn` is the latest turn at which the bearing stopped falling, and `high_turn` the latest at
// which it stopped rising. Its History says whether it `may_have_starting_turn`. Only proofs can
// read `seen`, which has every bearing so far.
pub type Swing {
  pub readonly may_have_starting_turn: Bool,
  pub readonly low_turn: Turn? = none,
  pub readonly high_turn: Turn? = none,
  leg: Leg? = none,
  stay: Stay? = none,
  pub readonly months: Size = 0,
  pub readonly seen: ProofOnly<List<Bearing>> = proof_only([]),
}
  claim @months == @seen.size
  claim if @leg is some(leg) { is_leg(@seen, leg) }
  claim if @low_turn is some(turn) {
    is_low_turn(@seen, turn)
      or (@may_have_starting_turn
        and is_starting_turn(@seen, turn)
        and turn.after.bearing > turn.at.bearing)
  }
  claim if @high_turn is some(turn) {
    is_high_turn(@seen, turn)
      or (@may_have_starting_turn
        and is_starting_turn(@seen, turn)
        and turn.after.bearing < turn.at.bearing)
  }
  claim are_last_turns(@seen, @may_have_starting_turn, @low_turn, @high_turn)
  claim if @leg is some(leg) { follows_turns(@seen, leg, @low_turn, @high_turn) }
  claim (@leg is none) == @seen.is_empty()
  claim every harbor: Harbor {
    is_latest_stay(
      @seen,
      harbor,
      if @stay is some(stay) and stay.harbor == harbor { stay.looks } else { 0 },
    )
  }

pub fn Swing.new(may_have_starting_turn: Bool) -> Swing {
  claim result.seen.is_empty() and result.may_have_starting_turn == may_have_starting_turn

  Swing { may_have_starting_turn }
}

pub fn Swing.see(edit self, bearing: Bearing) {
  claim @seen == old @seen + [bearing] and @may_have_starting_turn == old @may_have_starting_turn

  now = Look { month: @months, bearing }
  @months += 1
  @seen = proof_only(@seen + [bearing])

  leg = @leg else Leg { from: now, to: now }
  found = if leg.is_under_way() {
    leg.turnaround_shown_by(now)
  } else if @may_have_starting_turn {
    leg.starting_turn_shown_by(now)
  } else {
    none
  }

  if found is some(turn) {
    if bearing > turn.at.bearing { @low_turn = turn } else { @high_turn = turn }
  }

  (@leg, @stay) = (leg.after(now), stay_after(@stay, bearing))
}

fn Leg.rise(self) -> Int { @to.bearing - @from.bearing }

// Only a speck's first leg is ever too short for this, until its bearings first span 2°.
fn Leg.is_under_way(self) -> Bool { @rise().abs() >= least_swing }

fn Leg.is_lengthened_by(self, now: Look) -> Bool {
  (@rise() >= 0 and now.bearing > @to.bearing) or (@rise() <= 0 and now.bearing < @to.bearing)
}

fn Leg.is_reversed_by(self, now: Look) -> Bool {
  not @is_lengthened_by(now) and (now.bearing - @to.bearing).abs() >= least_swing
}

// The leg that the speck is on after one more look.
fn Leg.after(self, now: Look) -> Leg {
  if @is_lengthened_by(now) { return Leg { from: @from, to: now } }
  if @is_reversed_by(now) { Leg { from: @to, to: now } } else { self }
}

fn Leg.turnaround_shown_by(self, now: Look) -> Turn? {
  if @is_reversed_by(now) { Turn { before: @from, at: @to, after: now } } else { none }
}

// A speck that gets under way toward its harbor was at the tip of its swing, and one that goes the
// other way was released in mid-swing.
fn Leg.starting_turn_shown_by(self, now: Look) -> Turn? {
  first = @after(now)
  is_toward_harbor =
    (first.rise() > 0) == (first.from.bearing < harbor_on_side_of(first.from.bearing).bearing)
  if not first.is_under_way() or not is_toward_harbor { return none }
  Turn { before: none, at: first.from, after: now }
}

fn stay_after(so_far: Stay?, bearing: Bearing) -> Stay? {
  harbor = try harbor_at(bearing)
  earlier = if so_far is some(stay) and stay.harbor == harbor { stay.looks } else { 0 }
  Stay { harbor, looks: earlier + 1 }
}

// The shape that the last two turns make, if they make one.
pub fn Swing.shape(self) -> Shape? {
  claim (result == :horseshoe) == is_horseshoe(@seen)
  claim (result == :tadpole) == is_tadpole(@seen, @may_have_starting_turn)

  // However those are defined, neither label is ever given without turns that were seen.
  claim if result == :horseshoe { has_turned_on_each_side(@seen) }
  claim if result == :tadpole { has_turned_twice_on_one_side(@seen, @may_have_starting_turn) }

  (low_turn, high_turn) = (try @low_turn, try @high_turn)
  (low, high) = (low_turn.at.bearing, high_turn.at.bearing)

  // A horseshoe has to be seen to turn around on each side, so a starting turn won't do.
  were_observed = low_turn.before is not none and high_turn.before is not none
  if were_observed and low < 90 and high >= 270 { return :horseshoe }

  // A tadpole that strays past the far side of the planet isn't one any more.
  farthest = (try @leg).to.bearing
  if is_ahead(low) == is_ahead(high) and is_ahead(low) == is_ahead(farthest) { return :tadpole }
  none
}

// The harbor that the speck is resting in, if it is.
pub fn Swing.resting_place(self) -> Harbor? {
  claim (result == :ahead) == rests_between(@seen, 55, 64)
  claim (result == :behind) == rests_between(@seen, 295, 304)

  stay = try @stay
  if stay.looks >= looks_in_a_rest { stay.harbor } else { none }
}

pub fn is_ahead(bearing: Bearing) -> Bool { bearing < 180 }

// ## What the claims mean

// Its last two turns were within 90° of the moon, one ahead and one behind. A starting turn doesn't
// count here.
pub spec fn is_horseshoe(seen: [Bearing]) -> Bool {
  any later in 0..seen.size {
    any earlier in 0..later {
      turned_last_at(seen, false, earlier, later)
        and min(seen[earlier], seen[later]) < 90
        and max(seen[earlier], seen[later]) >= 270
    }
  }
}

// Its last two turns were on the same side of the moon, and it hasn't left that side.
pub spec fn is_tadpole(seen: [Bearing], may_have_starting_turn: Bool) -> Bool {
  any later in 0..seen.size {
    any earlier in 0..later {
      turned_last_at(seen, may_have_starting_turn, earlier, later)
        and every month in earlier..seen.size { (seen[month] < 180) == (seen[earlier] < 180) }
    }
  }
}

pub spec fn is_resting(seen: [Bearing]) -> Bool {
  rests_between(seen, 55, 64) or rests_between(seen, 295, 304)
}

// Its last 37 bearings are all in this range.
spec fn rests_between(seen: [Bearing], low: Int, high: Int) -> Bool {
  seen.size >= 37 and every month in seen.size - 37..seen.size { low <= seen[month] <= high }
}

spec fn turned_last_at(
  seen: [Bearing],
  may_have_starting_turn: Bool,
  earlier: Int,
  later: Int,
) -> Bool {
  turns_at(seen, may_have_starting_turn, earlier)
    and turns_at(seen, may_have_starting_turn, later)
    and every month in earlier + 1..seen.size {
      month == later or not turns_at(seen, may_have_starting_turn, month)
    }
}

spec fn turns_at(seen: [Bearing], may_have_starting_turn: Bool, month: Int) -> Bool {
  turns_around_at(seen, month) or (may_have_starting_turn and sets_off_at(seen, month))
}

// The speck came at least 2° to this look, and went 2° back before it went any farther. Of two
// looks that tie, the first is the turn.
spec fn turns_around_at(seen: [Bearing], month: Int) -> Bool {
  if month < 0 or month >= seen.size { return false }
  (fell_to(seen, month) and rose_from(seen, month))
    or (rose_to(seen, month) and fell_from(seen, month))
}

// The speck went 2° from this look toward the harbor on its side, before it went any farther from
// it. Any earlier look was just 1° nearer, so that's when its bearings first spanned 2°.
spec fn sets_off_at(seen: [Bearing], at: Int) -> Bool {
  if at < 0 or at >= seen.size { return false }
  if 60 <= seen[at] < 180 or 300 <= seen[at] {
    fell_from(seen, at) and every month in 0..at { seen[month] == seen[at] - 1 }
  } else {
    rose_from(seen, at) and every month in 0..at { seen[month] == seen[at] + 1 }
  }
}

spec fn fell_to(seen: [Bearing], at: Int) -> Bool {
  any before in 0..at {
    seen[before] >= seen[at] + 2 and every month in before..at { seen[month] > seen[at] }
  }
}

spec fn rose_to(seen: [Bearing], at: Int) -> Bool {
  any before in 0..at {
    seen[before] <= seen[at] - 2 and every month in before..at { seen[month] < seen[at] }
  }
}

spec fn rose_from(seen: [Bearing], at: Int) -> Bool {
  any after in at..seen.size {
    seen[after] >= seen[at] + 2 and every month in at..after { seen[month] >= seen[at] }
  }
}

spec fn fell_from(seen: [Bearing], at: Int) -> Bool {
  any after in at..seen.size {
    seen[after] <= seen[at] - 2 and every month in at..after { seen[month] <= seen[at] }
  }
}

// The speck came toward the moon and went back, both just ahead of the moon and just behind it.
pub spec fn has_turned_on_each_side(seen: [Bearing]) -> Bool {
  (any turn: Turn { is_low_turn(seen, turn) and turn.at.bearing < 90 })
    and (any turn: Turn { is_high_turn(seen, turn) and turn.at.bearing >= 270 })
}

// Only one of the two may be a starting turn.
pub spec fn has_turned_twice_on_one_side(seen: [Bearing], may_have_starting_turn: Bool) -> Bool {
  any low: Turn {
    any high: Turn {
      (is_low_turn(seen, low) or (may_have_starting_turn and is_starting_turn(seen, low)))
        and (is_high_turn(seen, high) or (may_have_starting_turn and is_starting_turn(seen, high)))
        and (is_low_turn(seen, low) or is_high_turn(seen, high))
        and (low.at.bearing < 180) == (high.at.bearing < 180)
    }
  }
}

// For three years the speck has barely moved, and it's now beside L4 or L5.
pub spec fn has_kept_still_in_a_harbor(seen: [Bearing]) -> Bool {
  now = seen.last() else return false
  seen.size > 36
    and (min(now, 360 - now) - 60).abs() <= 5
    and every month in seen.size - 37..seen.size { (seen[month] - now).abs() < 10 }
}

// These two say 2, and not `least_swing`, so that lowering that can't quietly weaken the rule.
spec fn is_low_turn(seen: [Bearing], turn: Turn) -> Bool {
  before = turn.before else return false
  was_watched(seen, turn) and turn.at.bearing + 2 <= min(before.bearing, turn.after.bearing)
}

spec fn is_high_turn(seen: [Bearing], turn: Turn) -> Bool {
  before = turn.before else return false
  was_watched(seen, turn) and turn.at.bearing - 2 >= max(before.bearing, turn.after.bearing)
}

// The speck hadn't yet moved by 2°, and then it did.
spec fn is_starting_turn(seen: [Bearing], turn: Turn) -> Bool {
  turn.before is none
    and was_watched(seen, turn)
    and (turn.after.bearing - turn.at.bearing).abs() >= 2
    and every month in 0..turn.after.month { (seen[month] - turn.at.bearing).abs() < 2 }
}

spec fn was_watched(seen: [Bearing], turn: Turn) -> Bool {
  turn.at.month < turn.after.month
    and (if turn.before is some(before) { before.month < turn.at.month and was_seen(seen, before) })
    and was_seen(seen, turn.at)
    and was_seen(seen, turn.after)
}

spec fn was_seen(seen: [Bearing], look: Look) -> Bool {
  look.month < seen.size and seen[look.month] == look.bearing
}

// ## Why they hold

// Just so many of the last looks found the speck in this harbor.
spec fn is_latest_stay(seen: [Bearing], harbor: Harbor, looks: Int) -> Bool {
  looks <= seen.size
    and (every month in seen.size - looks..seen.size { harbor_at(seen[month]) == harbor })
    and (looks == seen.size or harbor_at(seen[seen.size - looks - 1]) != harbor)
}

// Both are turns, and any other came before both.
spec fn are_last_turns(
  seen: [Bearing],
  may_have_starting_turn: Bool,
  low: Turn?,
  high: Turn?,
) -> Bool {
  match (low, high) {
    (some(one), some(other)) => turned_last_at(
      seen,
      may_have_starting_turn,
      min(one.at.month, other.at.month),
      max(one.at.month, other.at.month),
    )
    (some(only), none) | (none, some(only)) => every month in 0..seen.size {
      turns_at(seen, may_have_starting_turn, month) == (month == only.at.month)
    }
    (none, none) => every month in 0..seen.size {
      not turns_at(seen, may_have_starting_turn, month)
    }
  }
}

// The leg sets out from the latest turn, and the speck went straight to that from the one before.
spec fn follows_turns(seen: [Bearing], leg: Leg, low: Turn?, high: Turn?) -> Bool {
  rise = leg.to.bearing - leg.from.bearing
  (earlier, later) = if rise > 0 { (high, low) } else { (low, high) }
  match (earlier, later) {
    (_, none) => earlier is none
    (none, some(turn)) => turn.at == leg.from
    (some(first), some(turn)) => turn.at == leg.from
      and first.at.month < turn.at.month
      and (first.at.bearing > turn.at.bearing) == (rise > 0)
      and keeps_between(seen, first.at, turn.at, turn.at.month)
  }
}

// Since the leg began, the speck has kept between its ends, and has never gone back by 2°.
spec fn is_leg(seen: [Bearing], leg: Leg) -> Bool {
  (from, to) = (leg.from, leg.to)
  was_seen(seen, from)
    and was_seen(seen, to)
    and from.month <= to.month
    and (from.month == 0 or (to.bearing - from.bearing).abs() >= 2)
    and keeps_between(seen, from, to, seen.size)
    and (every month in from.month..to.month { seen[month] != to.bearing })
    and every later in from.month..seen.size {
      every earlier in from.month..later {
        if to.bearing > from.bearing {
          seen[later] > seen[earlier] - 2
        } else {
          seen[later] < seen[earlier] + 2
        }
      }
    }
}

spec fn keeps_between(seen: [Bearing], from: Look, to: Look, end: Int) -> Bool {
  every month in from.month..end {
    min(from.bearing, to.bearing) <= seen[month] <= max(from.bearing, to.bearing)
  }
}
