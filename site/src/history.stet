// What has been seen of one speck, and the class that follows from it. The class is worked out and
// never stored, so a speck always has exactly one.
import ./swing { Bearing, Harbor, Swing }

pub type Class = tadpole | horseshoe | borrowed | passing | lost | undecided

// Where a speck crossed the line that runs from the planet out through the moon: near the moon and
// `between` the two bodies, near the moon and `beyond` it, or `wide` of it.
pub type Crossing = between | beyond | wide

pub type Sighting = monthly(Bearing) | crossed(Crossing) | left_moon | lost

// How a speck began. That never changes, though one that began at a `standstill` may have a
// starting turn only until it passes the moon.
pub type Outset = standstill | moving

// Between, beyond and between again is one whole loop round the moon, and so is the reverse.
const crossings_in_a_loop = 3

// `swing` goes back only to the last crossing, since dust that laps the moon hasn't been turned by
// it. `loop_crossings` counts the latest run of crossings on alternate sides of the moon. Only
// proofs can read `sightings`, which has all that has been reported of the speck.
pub type History {
  pub readonly outset: Outset,
  pub readonly swing: Swing,
  last_crossing: Crossing? = none,
  loop_crossings: Size = 0,
  has_looped: Bool = false,
  pub readonly is_lost: Bool = false,
  pub readonly sightings: ProofOnly<List<Sighting>> = proof_only([]),
}
  claim @swing.seen == looks_since_passing(@sightings)
  claim @swing.may_have_starting_turn == may_have_starting_turn(@sightings, @outset)
  claim @is_lost == @sightings.has(:lost)
  claim (@last_crossing is not none) == has_passed_moon(@sightings)
  claim @has_looped == has_whole_loop(passes_in(@sightings))
  claim is_latest_run(passes_in(@sightings), @loop_crossings, @last_crossing)

pub fn History.new(outset: Outset) -> History {
  claim result.class() == :undecided and result.sightings.is_empty()
  claim result.outset == outset

  History { outset, swing: Swing(may_have_starting_turn: outset == :standstill) }
}

pub fn History.class(self) -> Class {
  claim result == class_from(@sightings, @outset)

  // Whatever that rule says, dust is never called safe if it wasn't seen to turn back or to rest,
  // or if it was lost. It's never called lost unless that was reported.
  spec looks = looks_since_passing(@sightings)
  claim if result == :horseshoe { swing.has_turned_on_each_side(looks) }
  claim if result == :tadpole {
    swing.has_turned_twice_on_one_side(looks, may_have_starting_turn(@sightings, @outset))
      or swing.has_kept_still_in_a_harbor(looks)
  }

  claim if @sightings.has(:lost) { result is :lost | :borrowed } else { result != :lost }

  // Most dust that the moon borrows hits it in the end, and is still remembered for its loops.
  match @swing.shape() {
    some(:tadpole) if not @is_lost => :tadpole
    some(:horseshoe) if not @is_lost => :horseshoe
    _ if @swing.resting_place() is not none and not @is_lost => :tadpole
    _ if @has_looped => :borrowed
    _ if @is_lost => :lost
    _ if @last_crossing is not none => :passing
    else => :undecided
  }
}

// The harbor of a speck that's a tadpole only by resting. Any turns that it has made are no part of
// that, so they aren't shown.
pub fn History.only_rests_in(self) -> Harbor? {
  spec looks = looks_since_passing(@sightings)
  spec has_shape = swing.is_tadpole(looks, may_have_starting_turn(@sightings, @outset))
  claim (result is not none) == (class_from(@sightings, @outset) == :tadpole and not has_shape)
  claim if result is some(harbor) { (harbor == :ahead) == (looks[looks.size - 1] < 180) }

  if @class() == :tadpole and @swing.shape() is none { @swing.resting_place() } else { none }
}

pub fn History.note(edit self, sighting: Sighting) {
  claim @sightings == old @sightings + [sighting]
  claim @outset == old @outset

  // Dust that has just slipped past the moon, or has ever been lost, is never called safe.
  claim if sighting is :crossed(_) or @is_lost { @class() != :tadpole and @class() != :horseshoe }

  match sighting {
    :monthly(bearing) => @swing.see(bearing)
    :crossed(crossing) => {
      if crossing == :wide or @last_crossing == crossing { @loop_crossings = 0 }
      if crossing != :wide { @loop_crossings += 1 }
      if @loop_crossings >= crossings_in_a_loop { @has_looped = true }
      @last_crossing = crossing
      @swing = Swing(may_have_starting_turn: false)
    }
    :left_moon => @loop_crossings = 0
    :lost => @is_lost = true
  }

  @sightings = proof_only(@sightings + [sighting])
}

// ## What the claims mean

// This is the table of classes in README.md, row by row.
spec fn class_from(sightings: [Sighting], outset: Outset) -> Class {
  // Turns and rests stop counting when a speck passes the moon or is lost.
  looks = if sightings.has(:lost) { [] } else { looks_since_passing(sightings) }
  if swing.is_horseshoe(looks) { return :horseshoe }
  if swing.is_tadpole(looks, may_have_starting_turn(sightings, outset)) { return :tadpole }
  if swing.is_resting(looks) { return :tadpole }
  if has_whole_loop(passes_in(sightings)) { return :borrowed }
  if sightings.has(:lost) { return :lost }
  if has_passed_moon(sightings) { return :passing }
  :undecided
}

// A speck that has passed the moon gets no starting turn afterwards.
spec fn may_have_starting_turn(sightings: [Sighting], outset: Outset) -> Bool {
  outset == :standstill and not has_passed_moon(sightings)
}

spec fn looks_since_passing(sightings: [Sighting]) -> [Bearing] {
  last = sightings.last() else return []
  earlier = looks_since_passing(sightings[..sightings.size - 1])
  match last {
    :monthly(bearing) => earlier + [bearing]
    :crossed(_) => []
    else => earlier
  }
}

spec fn has_passed_moon(sightings: [Sighting]) -> Bool {
  any sighting in sightings { sighting is :crossed(_) }
}

// Each crossing, and each time that the speck left the moon.
spec fn passes_in(sightings: [Sighting]) -> [Sighting] {
  sightings.filter(sighting => sighting is :crossed(_) | :left_moon)
}

// Three crossings running were on alternate sides of the moon, and the speck didn't leave it.
spec fn has_whole_loop(passes: [Sighting]) -> Bool {
  any last in 0..passes.size {
    changes_side(passes, last - 1) and changes_side(passes, last)
  }
}

spec fn changes_side(passes: [Sighting], at: Int) -> Bool {
  is_near_crossing(passes, at - 1) and is_near_crossing(passes, at) and passes[at - 1] != passes[at]
}

spec fn is_near_crossing(passes: [Sighting], at: Int) -> Bool {
  0 <= at < passes.size and passes[at] is :crossed(:between | :beyond)
}

// ## Why they hold

spec fn is_latest_run(passes: [Sighting], length: Int, last_crossing: Crossing?) -> Bool {
  (length >= 1) == is_near_crossing(passes, passes.size - 1)
    and (length >= 2) == changes_side(passes, passes.size - 1)
    and if passes.last() is some(:crossed(crossing)) { last_crossing == crossing }
}
