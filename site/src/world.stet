// The sky, its clock and the view of it. None of this is on the GPU, so it outlasts losing that.
import random { Rng }
import ./hand { Gesture }
import ./lens { Lens }
import ./orbit { Moon, ticks_a_month }
import ./playhead { Playhead }
import ./replay { Replay }
import ./settings { Settings }
import ./sky { Sky }
import ./survey
import ./tracers { Tracers }
import ./trail { Trail }
import ./viewpoint { Viewpoint }

// A horseshoe takes some 40 months to show itself, so a surveyed sky rushes through its first ones.
// A slow one doesn't, since that's the pace for someone who wants less motion.
pub const head_start_months = 44
const rush_months_a_second = 20.0
const most_rushed_in_a_frame = 0.5

// A replay, and then its trail, each stop for the frame after this many steps of flight.
const most_steps_retraced = 16_000

// `part_tick` is the time since the sky's last tick, and `replay` is of the speck that's picked.
pub type World {
  pub readonly sky: Sky,
  pub readonly viewpoint: Viewpoint = Viewpoint(),
  pub readonly traced: Tracers = Tracers(),
  pub readonly part_tick: F64 = 0.0,
  pub readonly replay: Replay? = none,
  pub readonly trail: Trail = Trail(),
  months_to_rush: F64 = F64(head_start_months),
  rng: Rng = random.new(1),
}
  // The replay flies from its speck's own start, round this sky's moon.
  claim if @replay is some(flight) { flight.is_of(@sky) }

pub fn World.new(moon: Moon) -> World { World { sky: Sky(moon) } }

pub fn World.start_over(edit self, moon: Moon) {
  self = World { sky: Sky(moon), viewpoint: @viewpoint }
}

// Moves the view on by one frame.
pub fn World.look(edit self, chosen: Settings, seconds: F64) {
  // Changing the view changes nothing else.
  claim identical(self, World { ..old self, viewpoint: @viewpoint, traced: @traced })

  @viewpoint.glide(chosen.outlook, chosen.is_widened, seconds, seconds * chosen.months_a_second())
  @traced.update(@sky, chosen, seconds)
}

// Brings the picked speck's replay toward the playhead.
pub fn World.retrace(edit self, picked: Size?, wanted: Playhead) {
  // Picking and replaying change nothing else.
  claim identical(self, World { ..old self, replay: @replay, trail: @trail })
  claim @replay?.number == picked

  if @replay?.number != picked { @replay = picked.map(number => Replay(@sky, number)) }
  if edit @replay is some(flight) {
    flight.seek(wanted.tick(), most_steps_retraced)
    if flight.now.ticks == wanted.tick() { @trail.follow(flight, most_steps_retraced) }
  }
}

// Lets a frame's time pass, and shows the sky to `on_tick` after each tick.
pub fn World.run(edit self, chosen: Settings, seconds: F64, on_tick: fn(Sky)) {
  // The view, the pace and the frame's length have no say in what a tick does.
  claim identical(@sky, after_ticks(old @sky, @sky.ticks - old @sky.ticks, chosen.is_surveying))
  claim identical(@rng, old @rng)

  if not chosen.is_surveying or chosen.pace == :slow { @months_to_rush = 0.0 }
  if chosen.is_paused { return }
  rushed = min(@months_to_rush, min(seconds * rush_months_a_second, most_rushed_in_a_frame))
  @months_to_rush -= rushed
  @advance(seconds * chosen.months_a_second() + rushed, chosen.is_surveying, on_tick)
}

fn World.advance(edit self, months: F64, is_surveying: Bool, on_tick: fn(Sky)) {
  @part_tick += months * F64(ticks_a_month)
  while @part_tick >= 1.0 {
    // This is what World.run's claim rests on.
    invariant identical(@sky, after_ticks(old @sky, @sky.ticks - old @sky.ticks, is_surveying))

    @part_tick -= 1.0
    @sky.tick()
    if is_surveying { survey.carry_on(edit @sky) }
    on_tick(@sky)
  }
}

pub fn World.sprinkle(edit self, gesture: Gesture, seen: Lens) {
  // The view decides where new dust lands, and has no say in the paths of the rest.
  claim sky.only_adds_dust(old @sky, @sky) and identical(@part_tick, old @part_tick)

  motions = hand.dust_from(gesture, seen, @sky.moon, edit @rng)
  if gesture is :stroke(_, _) {
    for motion in motions { @sky.release(motion, :hand) }
  } else {
    @sky.release_cloud(motions)
  }
}

// ## What the claims mean

spec fn after_ticks(start: Sky, ticks: Int, is_surveying: Bool) -> Sky {
  if ticks <= 0 {
    start
  } else {
    after_a_tick(after_ticks(start, ticks - 1, is_surveying), is_surveying)
  }
}

// Only proofs call this, since a claim can't make a call that edits.
fn after_a_tick(start: Sky, is_surveying: Bool) -> Sky {
  var moved = start
  moved.tick()
  if is_surveying { survey.carry_on(edit moved) }
  moved
}
