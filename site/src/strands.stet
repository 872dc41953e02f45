// Draws stretches of recorded path, as ribbons of light with a bright head.
import gpu
import graphics { RenderPass }
import shading { Quad, Rgb, Vec2, Vec4, exp, mix, smoothstep, vec2 }
import ./lens { Lens }
import ./orbit { ticks_a_month }
import ./paths
import ./sky { Speck }

// A strand runs from its `head` to its `tail`, which say how far back in its recording they are. It
// fades to nothing over `span` ticks, so that a young one is bright all along. `radius` is in
// pixels.
pub data Strand { column: u32, head: F32, tail: F32, span: F32, color: Rgb, radius: F32 }

// The moment that a frame shows. That's `lag` of a tick before the latest, so that dust can glide
// between two places that are both known. The recording goes back to `first_recorded`, which is
// later than some specks' release if the GPU was lost.
pub data Instant { tick: Size, lag: F32, first_recorded: Size }

// The last `span` ticks of a speck's path, or as much of that as there is.
pub fn Strand.of(speck: Speck, now: Instant, span: F32, color: Rgb, radius: F32) -> Strand {
  age = now.tick - max(speck.first_tick, now.first_recorded)

  // The coarse recording may have missed a speck's first few ticks.
  recorded = F32(if age > paths.fine_ticks { age - paths.coarse_interval } else { age })

  // A lost speck's path goes on through the tick in which it was lost.
  head = min(max(F32(now.tick - speck.last_tick - 1), now.lag), recorded)
  tail = max(min(now.lag + span, recorded), head)
  Strand { column: paths.column_of(speck.number), head, tail, span, color, radius }
}

// How much of a tick behind its latest place a speck that's still flying is drawn.
pub fn lag_of(speck: Speck, now: Instant) -> F32 { Strand.of(speck, now, 0, shading.black, 0).head }

// Where on the screen that is.
pub fn head_of(speck: Speck, now: Instant, seen: Lens) -> Vec2 {
  ticks_ago = lag_of(speck, now)
  at = paths.between(paths.pixel_of(speck.motion), paths.pixel_of(speck.previous), ticks_ago, 1)
  seen.project(at, months_ago: (ticks_ago - now.lag) / ticks_a_month)
}

// Where a speck was, some time before the last tick that was recorded.
pub data Spot { at: Vec2, ticks_ago: F32 }

// The sky's recording goes `back` by ticks, and a replay's by the steps of its flight.
pub trait Recording { spot(self, column: u32, back: F32) -> Spot }

// All that a shader needs to put a strand on the screen.
pub data Projector<R: Recording> { recording: R, seen: Lens, lag: F32 }

// Each ribbon is made of this many straight `pieces`.
pub fn Projector.draw(self, edit pass: RenderPass, wanted: [Strand], pieces: Size) {
  all = gpu.Buffer.of(wanted)
  @draw_ribbons(edit pass, all, pieces)
  @draw_heads(edit pass, all)
}

fn Projector.point(self, spot: Spot) -> Vec2 {
  @seen.project(spot.at, months_ago: (spot.ticks_ago - @lag) / ticks_a_month)
}

// `side` runs from -1 to 1 across a ribbon.
data Corner { side: F32, color: Rgb }

fn Projector.draw_ribbons(self, edit pass: RenderPass, all: gpu.Buffer<Strand>, pieces: Size) {
  pass.draw(
    :triangle_strip,
    2 * pieces + 2,
    all.size,
    :add,
    (number, index) => @corner(try all.items().get(index), u32.wrap(number), F32(pieces)),
    (_, corner, _) => corner.color.with_alpha(smoothstep(1, 0, corner.side.abs())),
  )
}

fn Projector.corner(self, strand: Strand, number: u32, pieces: F32) -> (Vec4, Corner) {
  along = F32(number / 2) / pieces
  spot = @recording.spot(strand.column, mix(strand.head, strand.tail, along))
  here = @point(spot)

  // The path's direction is found from a point just toward its middle, which is sure to be on it.
  nudge: F32 = if along < 0.5 { 0.2 } else { -0.2 }
  nearby = @recording.spot(strand.column, mix(strand.head, strand.tail, along + nudge / pieces))
  across = ((@point(nearby) - here) * nudge).normalize_or_zero().perpendicular()

  side = F32(number % 2) * 2 - 1
  fade = smoothstep(1, 0, (spot.ticks_ago - @lag) / strand.span) * @thinning(spot.at)
  (
    @seen.camera().project(here + across * (side * strand.radius)),
    Corner { side, color: strand.color * fade },
  )
}

// A tight loop round the moon covers itself many times, and would glare if it weren't dimmed.
fn Projector.thinning(self, at: Vec2) -> F32 {
  to_moon = (at - vec2(1, 0)).length()
  mix(0.08, 1, smoothstep(0.1, 0.9, to_moon / @seen.reach))
}

fn Projector.draw_heads(self, edit pass: RenderPass, all: gpu.Buffer<Strand>) {
  pass.draw_quads(
    all,
    :add,
    strand => Quad.square(@point(@recording.spot(strand.column, strand.head)), strand.radius * 4),
    (pixel, strand) => {
      distance = (pixel.uv - 0.5).length() * 2
      core = 4 * exp(-distance * distance * 20)
      (strand.color * (core + 0.3 * smoothstep(1, 0, distance).powi(2))).opaque()
    },
  )
}
