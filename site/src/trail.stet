// The path behind a replay. The sky's own recording has only the last months of the specks that are
// still there, and dust can go right round the moon between two of its ticks. So this is flown
// afresh from the replay's monthly moments, and keeps every step.
import gpu
import graphics { RenderPass }
import shading { mix }
import ./curve { Curve, Sample, distance_to_moon }
import ./guide
import ./lens { Lens }
import ./orbit { tick_length, ticks_a_month }
import ./replay { Moment, Replay }
import ./strands { Joint, Projector, Recording, Spot, Strand }

// A trail fades out over this long, or over this many times the moon's distance if that's sooner.
// That shows a whole horseshoe, and keeps dust that laps the planet from filling the sky.
const months_in_a_trail = 60
const longest_trail = 20

const pieces_in_a_step = 4

// Where one step of a flight meets the next. It's timed within its own month, so it can be kept
// while the replay moves.
data Waypoint { sample: Sample, ticks_left_in_month: F32 }

// A waypoint that's to be drawn, timed from the replay's moment.
data Knot { sample: Sample, ticks_ago: F32 }

// A stretch has one month's waypoints. `knots` go from the replay's moment back, and `length` is
// how far they go. `number` is their speck's.
pub type Trail {
  number: Size? = none,
  stretches: Map<Size, List<Waypoint>> = Map(),
  knots: List<Knot> = [],
  length: F32 = 0,
}

pub fn Trail.new() -> Trail { Trail {} }

// Goes back from the replay's moment, and flies any months that are missing, until the trail is
// long enough or that has taken `most_steps`.
pub fn Trail.follow(edit self, flight: Replay, most_steps: Size) {
  if @number != flight.number { self = Trail { number: flight.number } }
  (@knots, @length) = ([], 0)
  latest = flight.now.month()
  var earliest = latest, steps = 0
  for month in reverse max(latest - months_in_a_trail, 0)..=latest {
    if @length > longest_trail { break }
    if not @stretches.has(month) {
      if steps >= most_steps { break }
      @stretches[month] = stretch_from(flight.months[month])
      steps += @stretches[month].size
    }

    @go_back_through(month, flight.now.ticks)
    earliest = month
  }

  @stretches.retain((month, _) => earliest <= month <= latest)
}

fn stretch_from(first: Moment) -> List<Waypoint> {
  var motion = first.motion, stretch = List<Waypoint>()
  for ticks_left in reverse 1..=ticks_a_month {
    var flown = 0.0
    after = first.moon.fly(copy motion, step => {
      stretch.push(Waypoint.of(step.from, F64(ticks_left) - flown))
      (motion, flown) = (step.to, min(flown + step.time / tick_length, 1.0))
    })

    if after is none {
      stretch.push(Waypoint.of(motion, F64(ticks_left) - flown))
      break
    }
  }

  stretch
}

fn Waypoint.of(motion: orbit.Motion, ticks_left: F64) -> Waypoint {
  Waypoint { sample: Sample.of(motion), ticks_left_in_month: F32(ticks_left) }
}

// Adds the knots of a month that came by this `tick` of the flight.
fn Trail.go_back_through(edit self, month: Size, tick: Size) {
  since_its_end = F32(tick - (month + 1) * ticks_a_month)
  for _, passed in reverse @stretches[month] {
    knot = Knot { sample: passed.sample, ticks_ago: passed.ticks_left_in_month + since_its_end }
    if knot.ticks_ago < 0 { continue }
    if @knots.last() is some(later) { @length += length_between(later, knot) }
    @knots.push(knot)
    if @length > longest_trail { return }
  }
}

// Loops round the moon count for more, or hundreds of them would pile up into a white ring.
fn length_between(later: Knot, earlier: Knot) -> F32 {
  to_moon = max(distance_to_moon(later.sample.at), 0.001)
  (later.sample.at - earlier.sample.at).length() * max(0.2 / to_moon, 1)
}

// How many ticks the trail fades over. A young trail is faded as though it had kept its average
// speed, so that the span never jumps.
fn Trail.span(self) -> F32 {
  age = max(@knots[@knots.size - 1].ticks_ago, 1)
  min(age * longest_trail / max(@length, 0.001), months_in_a_trail * ticks_a_month)
}

// How many steps back from the latest knot a time is. It stops at either end of the trail.
fn Trail.steps_back_to(self, ticks_ago: F32) -> F32 {
  count = @knots.partition_point(knot => knot.ticks_ago <= ticks_ago)
  if count == 0 { return 0 }
  if count == @knots.size { return F32(count - 1) }
  (later, earlier) = (@knots[count - 1].ticks_ago, @knots[count].ticks_ago)
  F32(count - 1) + (ticks_ago - later) / (earlier - later)
}

// Draws the path, and the speck as it was `lag` of a tick before the moment that was last followed.
pub fn Trail.draw(self, edit pass: RenderPass, now: Moment, lag: F32, seen: Lens) {
  (projector, strand, pieces) = @ribbon(now, lag, seen)
  projector.draw(edit pass, [strand], pieces)
}

fn Trail.ribbon(
  self,
  now: Moment,
  lag: F32,
  seen: Lens,
) -> (Projector<Track>, Strand<StepRange>, Size) {
  span = mix(@span(), min(@span(), strands.span_against_stars), seen.tangle())
  extent = StepRange {
    head_steps_back: @steps_back_to(lag),
    tail_steps_back: @steps_back_to(lag + span),
  }

  color = strands.highlight(guide.color_of(now.history.class()))
  dot = spot_among(@knots, extent.head_steps_back)
  (
    Projector { recording: Track { knots: gpu.Buffer.of(@knots) }, seen, lag: dot.ticks_ago },
    Strand { extent, dot, fade_ticks: span, color, radius: strands.highlight_radius },
    @knots.size * pieces_in_a_step,
  )
}

// A trail's knots on the GPU.
data Track { knots: gpu.Buffer<Knot> }

// A trail's strand is measured in steps, so its pieces are shortest where it bends most, and none
// has to be left out.
data StepRange { head_steps_back: F32, tail_steps_back: F32 }

Track is Recording {
  Extent = StepRange

  fn spot(self, range: StepRange, joint: Joint) -> Spot? {
    spot_among(@knots.items(), joint.between(range.head_steps_back, range.tail_steps_back))
  }
}

fn spot_among(knots: [Knot], steps_back: F32) -> Spot {
  index = steps_back.to_int_clamped(0, knots.size - 1)
  (later, earlier) = (knots[index], knots[min(index + 1, knots.size - 1)])
  ticks = earlier.ticks_ago - later.ticks_ago
  step = Curve { newer: later.sample, older: earlier.sample, ticks }
  share = steps_back - F32(index)
  Spot { at: step.place(share), ticks_ago: later.ticks_ago + share * ticks }
}
