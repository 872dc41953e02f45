// Draws stretches of recorded path, as ribbons of light with a bright head.
import gpu
import graphics { RenderPass }
import shading { Quad, Rgb, Vec2, Vec4, exp, mix, smoothstep }
import ./curve { Curve, Sample, distance_to_moon }
import ./lens { Lens }
import ./orbit { Moon, moon_at, ticks_a_month }
import ./paths
import ./sky { Speck }

// Dust that's this far from the moon can't have swung round it in the last tick.
const far_from_moon = 0.25

// Where a speck was, some time before the last tick that was recorded.
pub data Spot { at: Vec2, ticks_ago: F32 }

// A strand runs from its `head` to its `tail`, which say how far back in its recording they are,
// and its `dot` is at the head. It fades to nothing over `span` ticks, so that a young one is
// bright all along. `radius` is in pixels.
pub data Strand { column: u32, dot: Spot, head: F32, tail: F32, span: F32, color: Rgb, radius: F32 }

// The moment that a frame shows. That's `lag` of a tick before the latest, so that dust can glide
// between two places that are both known. The recording goes back to `first_recorded`, which is
// later than some specks' release if the GPU was lost.
pub data Instant { tick: Size, lag: F32, first_recorded: Size }

// The last `span` ticks of a speck's path, or as much of that as there is.
pub fn Strand.of(
  speck: Speck,
  moon: Moon,
  now: Instant,
  span: F32,
  color: Rgb,
  radius: F32,
) -> Strand {
  dot = dot_of(speck, moon, now)
  head = dot.ticks_ago
  tail = max(min(now.lag + span, ticks_recorded(speck, now)), head)
  Strand { column: paths.column_of(speck.number), dot, head, tail, span, color, radius }
}

fn ticks_recorded(speck: Speck, now: Instant) -> F32 {
  age = now.tick - max(speck.first_tick, now.first_recorded)

  // The coarse recording may have missed a speck's first few ticks.
  F32(if age > paths.fine_ticks { age - paths.coarse_interval } else { age })
}

// Where a speck is drawn. That's up to a tick behind its latest place, while it's still flying.
pub fn dot_of(speck: Speck, moon: Moon, now: Instant) -> Spot {
  // A lost speck's path goes on through the tick in which it was lost.
  ticks_lost = F32(max(speck.ticks_since_loss(now.tick) - 1, 0))
  ticks_ago = min(max(ticks_lost, now.lag), ticks_recorded(speck, now))
  Spot { at: place_of(speck, moon, ticks_ago - ticks_lost), ticks_ago }
}

// Where a speck was, `lag` of a tick before its latest place.
fn place_of(speck: Speck, moon: Moon, lag: F32) -> Vec2 {
  if lag <= 0 { return speck.motion.at.to_f32() }
  last_tick = Curve { newer: Sample.of(speck.motion), older: Sample.of(speck.previous), ticks: 1 }

  // This runs for every speck in every frame, and most are far from the moon.
  if (speck.motion.at - moon_at).length() > far_from_moon { return last_tick.place(lag) }
  if last_tick.true_place(lag, 0, F32(moon.mass)) is some(at) { return at }

  // Its trail is left out here, but the dot isn't. So that much of the tick is flown again.
  var reached = speck.previous.at
  _ = moon.fly(speck.previous, step => reached = step.to.at, share: F64(1 - lag))
  reached.to_f32()
}

// Where on the screen a speck is drawn.
pub fn head_of(speck: Speck, moon: Moon, now: Instant, seen: Lens) -> Vec2 {
  dot = dot_of(speck, moon, now)
  seen.project(dot.at, months_ago: (dot.ticks_ago - now.lag) / ticks_a_month)
}

// The sky's recording goes `back` by ticks, and a replay's by the steps of its flight. The spot is
// none if a straight `piece` of that length can't be drawn truly there.
pub trait Recording { spot(self, column: u32, back: F32, piece: F32) -> Spot? }

// All that a shader needs to put a strand on the screen.
pub data Projector<R: Recording> { recording: R, seen: Lens, lag: F32 }

// Each ribbon is made of this many straight `pieces`.
pub fn Projector.draw(self, edit pass: RenderPass, wanted: [Strand], pieces: Size) {
  all = gpu.Buffer.of(wanted)
  @draw_ribbons(edit pass, all, pieces)
  @draw_heads(edit pass, all)
}

fn Projector.point(self, spot: Spot) -> Vec2 {
  @seen.project(spot.at, months_ago: (spot.ticks_ago - @lag) / ticks_a_month)
}

// `side` runs from -1 to 1 across a ribbon.
data Corner { side: F32, color: Rgb }

fn Projector.draw_ribbons(self, edit pass: RenderPass, all: gpu.Buffer<Strand>, pieces: Size) {
  pass.draw(
    :triangle_strip,
    2 * pieces + 2,
    all.size,
    :add,
    (number, index) => @corner(try all.items().get(index), u32.wrap(number), F32(pieces)),
    (_, corner, _) => corner.color.with_alpha(smoothstep(1, 0, corner.side.abs())),
  )
}

fn Projector.corner(self, strand: Strand, number: u32, pieces: F32) -> (Vec4, Corner)? {
  along = F32(number / 2) / pieces
  (back, piece) = (mix(strand.head, strand.tail, along), (strand.tail - strand.head) / pieces)
  spot = try @recording.spot(strand.column, back, piece)
  here = @point(spot)

  // The path's direction is found from a point just toward its middle, which is sure to be on it.
  nudge: F32 = if along < 0.5 { 0.2 } else { -0.2 }
  nearby = try @recording.spot(strand.column, back + nudge * piece, piece)
  across = ((@point(nearby) - here) * nudge).normalize_or_zero().perpendicular()

  side = F32(number % 2) * 2 - 1
  fade = smoothstep(1, 0, (spot.ticks_ago - @lag) / strand.span) * @thinning(spot.at)
  (
    @seen.camera().project(here + across * (side * strand.radius)),
    Corner { side, color: strand.color * fade },
  )
}

// A tight loop round the moon covers itself many times, and would glare if it weren't dimmed.
fn Projector.thinning(self, at: Vec2) -> F32 {
  mix(0.08, 1, smoothstep(0.1, 0.9, distance_to_moon(at) / @seen.reach))
}

fn Projector.draw_heads(self, edit pass: RenderPass, all: gpu.Buffer<Strand>) {
  pass.draw_quads(
    all,
    :add,
    strand => Quad.square(@point(strand.dot), strand.radius * 4),
    (pixel, strand) => {
      distance = (pixel.uv - 0.5).length() * 2
      core = 4 * exp(-distance * distance * 20)
      (strand.color * (core + 0.3 * smoothstep(1, 0, distance).powi(2))).opaque()
    },
  )
}
