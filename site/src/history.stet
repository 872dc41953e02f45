// What has been seen of one speck, and the class that follows from it. The class is worked out and
// never stored, so a speck always has exactly one.
import ./swing { Bearing, Swing }

pub type Class = tadpole | horseshoe | borrowed | passing | lost | undecided

// Where a speck crossed the line that runs from the planet out through the moon: near the moon and
// `between` the two bodies, near the moon and `beyond` it, or `wide` of it.
pub type Crossing = between | beyond | wide

pub type Sighting = monthly(Bearing) | crossed(Crossing) | left_moon | lost

// Between, beyond and between again is one whole loop round the moon, and so is the reverse.
const crossings_in_a_loop = 3

// `swing` goes back only to the last crossing, since dust that laps the moon hasn't been turned by
// it. `loop_crossings` counts the latest run of crossings on alternate sides of the moon. Only
// proofs can read `passes`, which has each crossing so far, and each time that it left the moon.
pub type History {
  pub readonly swing: Swing = Swing(),
  last_crossing: Crossing? = none,
  loop_crossings: Size = 0,
  has_looped: Bool = false,
  is_lost: Bool = false,
  pub readonly passes: ProofOnly<List<Sighting>> = proof_only([]),
}
  claim @has_looped == has_whole_loop(@passes)
  claim (@loop_crossings >= 1) == is_near_crossing(@passes, @passes.size - 1)
  claim (@loop_crossings >= 2) == changes_side(@passes, @passes.size - 1)
  claim if @passes.last() is some(:crossed(crossing)) { @last_crossing == crossing }

pub fn History.new() -> History {
  claim result.class() == :undecided and result.swing.seen.is_empty() and result.passes.is_empty()

  History {}
}

pub fn History.class(self) -> Class {
  claim if result == :horseshoe { swing.has_turned_on_each_side(@swing.seen) }
  claim if result == :tadpole { swing.has_turned_twice_on_one_side(@swing.seen) }
  claim if @is_lost { result == :lost or result == :borrowed }
  claim (result == :borrowed)
    == (has_whole_loop(@passes) and result != :horseshoe and result != :tadpole)

  // Most dust that the moon borrows hits it in the end, and is still remembered for its loops.
  match @swing.shape() {
    some(:tadpole) if not @is_lost => :tadpole
    some(:horseshoe) if not @is_lost => :horseshoe
    _ if @has_looped => :borrowed
    _ if @is_lost => :lost
    _ if @last_crossing is not none => :passing
    else => :undecided
  }
}

pub fn History.note(edit self, sighting: Sighting) {
  // The evidence for a turn is just the monthly looks since the speck last passed the moon.
  claim match sighting {
    :monthly(bearing) => @swing.seen == old @swing.seen + [bearing]
    :crossed(_) => @swing.seen.is_empty()
    else => identical(@swing, old @swing)
  }

  claim @passes == passes_after(old @passes, sighting)

  // Dust that has just slipped past the moon, or has ever been lost, is never called safe.
  claim if sighting is :crossed(_) or @is_lost { @class() != :tadpole and @class() != :horseshoe }
  claim @is_lost == (sighting == :lost or old @is_lost)

  match sighting {
    :monthly(bearing) => @swing.see(bearing)
    :crossed(crossing) => @cross(crossing)
    :left_moon => {
      @loop_crossings = 0
      @passes = proof_only(@passes + [sighting])
    }
    :lost => @is_lost = true
  }
}

fn History.cross(edit self, crossing: Crossing) {
  if crossing == :wide or @last_crossing == crossing { @loop_crossings = 0 }
  if crossing != :wide { @loop_crossings += 1 }
  if @loop_crossings >= crossings_in_a_loop { @has_looped = true }
  @last_crossing = crossing
  @swing = Swing()
  @passes = proof_only(@passes + [Sighting.crossed(crossing)])
}

// ## What the claims mean

pub spec fn passes_after(passes: [Sighting], sighting: Sighting) -> [Sighting] {
  if sighting is :crossed(_) | :left_moon { passes + [sighting] } else { passes }
}

// Three crossings running were on alternate sides of the moon, and the speck didn't leave it.
spec fn has_whole_loop(passes: [Sighting]) -> Bool {
  any last in 0..passes.size {
    changes_side(passes, last - 1) and changes_side(passes, last)
  }
}

spec fn changes_side(passes: [Sighting], at: Int) -> Bool {
  is_near_crossing(passes, at - 1) and is_near_crossing(passes, at) and passes[at - 1] != passes[at]
}

spec fn is_near_crossing(passes: [Sighting], at: Int) -> Bool {
  0 <= at < passes.size and passes[at] is :crossed(:between | :beyond)
}
