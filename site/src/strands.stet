// Draws stretches of recorded path, as ribbons of light with a bright head. The sky's recording is
// in paths.stet, and a replay's is in trail.stet.
import gpu
import graphics { RenderPass }
import shading { Quad, Rgb, Vec2, Vec4, exp, mix, smoothstep, white }
import ./curve { distance_to_moon }
import ./lens { Lens }
import ./orbit { ticks_a_month }

// Against the stars a path laps itself every month, so a long one is shortened to this many ticks.
pub const span_against_stars = 1.5 * ticks_a_month

// The path of the speck that's followed or replayed is wider and whiter than the rest.
pub const highlight_radius = 2.3

pub fn highlight(color: Rgb) -> Rgb { color.mix(white, 0.15) * 1.8 }

// Where a speck was, some time before the last tick that was recorded.
pub data Spot { at: Vec2, ticks_ago: F32 }

// A strand covers an `extent` of its recording, and has a `dot` at its head. It fades to nothing
// over `fade_ticks`, so that a young one is bright all along. `radius` is in pixels.
pub data Strand<Extent> { extent: Extent, dot: Spot, fade_ticks: F32, color: Rgb, radius: F32 }

// A place on a ribbon that's made of so many straight `pieces`. `along` goes from 0 at the head to
// 1 at the tail, and `nudge` adds that share of a piece.
pub data Joint { along: F32, pieces: F32, nudge: F32 = 0 }

// These two answer in whatever unit the `head` and the `tail` are measured in.
pub fn Joint.between(self, head: F32, tail: F32) -> F32 {
  mix(head, tail, @along) + @nudge * @piece_length(head, tail)
}

pub fn Joint.piece_length(self, head: F32, tail: F32) -> F32 { (tail - head) / @pieces }

// Each kind of recording has its own way to measure a strand. The spot is none if a straight piece
// can't be drawn truly there.
pub trait Recording {
  type Extent: Plain
  spot(self, extent: Self.Extent, joint: Joint) -> Spot?
}

// All that a shader needs to put a strand on the screen.
pub data Projector<R: Recording> { recording: R, seen: Lens, lag: F32 }

// Each ribbon is made of this many straight `pieces`.
pub fn Projector.draw(self, edit pass: RenderPass, wanted: [Strand<R.Extent>], pieces: Size) {
  all = gpu.Buffer.of(wanted)
  @draw_ribbons(edit pass, all, pieces)
  @draw_heads(edit pass, all)
}

fn Projector.point(self, spot: Spot) -> Vec2 {
  @seen.project(spot.at, months_ago: (spot.ticks_ago - @lag) / ticks_a_month)
}

// `side` runs from -1 to 1 across a ribbon.
data Corner { side: F32, color: Rgb }

fn Projector.draw_ribbons(
  self,
  edit pass: RenderPass,
  all: gpu.Buffer<Strand<R.Extent>>,
  pieces: Size,
) {
  pass.draw(
    :triangle_strip,
    2 * pieces + 2,
    all.size,
    :add,
    (number, index) => @corner(try all.items().get(index), u32.wrap(number), F32(pieces)),
    (_, corner, _) => corner.color.with_alpha(smoothstep(1, 0, corner.side.abs())),
  )
}

fn Projector.corner(self, strand: Strand<R.Extent>, number: u32, pieces: F32) -> (Vec4, Corner)? {
  joint = Joint { along: F32(number / 2) / pieces, pieces }
  spot = try @recording.spot(strand.extent, joint)
  here = @point(spot)

  // The path's direction is found from a point just toward its middle, which is sure to be on it.
  nudge: F32 = if joint.along < 0.5 { 0.2 } else { -0.2 }
  nearby = try @recording.spot(strand.extent, Joint { ..joint, nudge })
  across = ((@point(nearby) - here) * nudge).normalize_or_zero().perpendicular()

  side = F32(number % 2) * 2 - 1
  fade = smoothstep(1, 0, (spot.ticks_ago - @lag) / strand.fade_ticks) * @thinning(spot.at)
  (
    @seen.camera().project(here + across * (side * strand.radius)),
    Corner { side, color: strand.color * fade },
  )
}

// A tight loop round the moon covers itself many times, and would glare if it weren't dimmed.
fn Projector.thinning(self, at: Vec2) -> F32 {
  mix(0.08, 1, smoothstep(0.1, 0.9, distance_to_moon(at) / @seen.reach))
}

fn Projector.draw_heads(self, edit pass: RenderPass, all: gpu.Buffer<Strand<R.Extent>>) {
  pass.draw_quads(
    all,
    :add,
    strand => Quad.square(@point(strand.dot), strand.radius * 4),
    (pixel, strand) => {
      distance = (pixel.uv - 0.5).length() * 2
      core = 4 * exp(-distance * distance * 20)
      (strand.color * (core + 0.3 * smoothstep(1, 0, distance).powi(2))).opaque()
    },
  )
}
