// A recording of where every speck has been, which stays on the GPU. It's made in the moon's frame,
// and every view is drawn from this one recording. Close to a body, dust turns too quickly for it,
// and that stretch of a path is left out.
import gpu
import graphics { Texture }
import shading { Rgba, floor, modulo, rgba }
import ./curve { Curve, Sample }
import ./orbit { Moon, Motion }
import ./sky { Sky, capacity }
import ./strands { Joint, Recording, Spot }

const rows = 512

// The older part of a path is kept only at every so many ticks.
pub const coarse_interval = 12

// How many ticks back a path can be drawn in full detail, and at all.
pub const fine_ticks = rows - 2
pub const all_ticks = fine_ticks * coarse_interval

// A texture with a column for each speck. A row is written every `interval` ticks, over the oldest.
type Reel { texture: Texture, interval: u8, newest_row: F32 = 0, ticks_since: F32 = 0 }

pub type Paths { fine: Reel, coarse: Reel, moon_mass: F32 }

pub fn Paths.new(moon: Moon) -> Paths {
  Paths { fine: Reel(1), coarse: Reel(coarse_interval), moon_mass: F32(moon.mass) }
}

fn Reel.new(interval: u8) -> Reel {
  Reel {
    texture: graphics.create_writable_texture(capacity, rows, format: :rgba32_float),
    interval,
  }
}

pub fn column_of(number: Size) -> u32 { u32(number % capacity) }

// Only a reel deals in pixels, each of which has a speck's place and then its velocity.
inline fn pixel_of(motion: Motion) -> Rgba {
  (at, velocity) = (motion.at, motion.velocity)
  rgba(F32(at.x), F32(at.y), F32(velocity.x), F32(velocity.y))
}

fn sample_in(pixel: Rgba) -> Sample { Sample { at: pixel.rg(), velocity: pixel.ba() } }

// Recording a tick a second time replaces the first.
pub fn Paths.record(edit self, watched: Sky) {
  if watched.specks.is_empty() { return }
  motions = gpu.Buffer.of(watched.specks.map(speck => pixel_of(speck.motion)))
  @fine.record(motions, column_of(watched.departed_count()), watched.ticks)
  @coarse.record(motions, column_of(watched.departed_count()), watched.ticks)
}

fn Reel.record(edit self, motions: gpu.Buffer<Rgba>, first_column: u32, tick: Size) {
  (row, since) = (tick / @interval % rows, tick % @interval)
  (@newest_row, @ticks_since) = (F32(row), F32(since))
  if since > 0 { return }
  @texture.fill_part(
    0,
    row,
    capacity,
    1,
    (column, _) => motions.items().get((column - first_column).floor_mod(capacity)),
  )
}

// The part of one speck's column that a strand covers.
pub data TickRange { column: u32, head_ticks_ago: F32, tail_ticks_ago: F32 }

pub Paths is Recording {
  Extent = TickRange

  fn spot(self, range: TickRange, joint: Joint) -> Spot? {
    ticks_ago = joint.between(range.head_ticks_ago, range.tail_ticks_ago)
    piece_ticks = joint.piece_length(range.head_ticks_ago, range.tail_ticks_ago)
    (around, share) = if ticks_ago <= fine_ticks {
      @fine.curve_at(range.column, ticks_ago)
    } else {
      @coarse.curve_at(range.column, ticks_ago)
    }

    Spot { at: try around.true_place(share, piece_ticks, @moon_mass), ticks_ago }
  }
}

// The curve that a time is in, and how far along it that is.
fn Reel.curve_at(self, column: u32, ticks_ago: F32) -> (Curve, F32) {
  rows_ago = (ticks_ago - @ticks_since) / F32(@interval)
  (newer, older) = (@load(column, floor(rows_ago)), @load(column, rows_ago.ceil()))
  (Curve { newer, older, ticks: F32(@interval) }, rows_ago - floor(rows_ago))
}

fn Reel.load(self, column: u32, rows_ago: F32) -> Sample {
  row = modulo(@newest_row - rows_ago + 0.5, rows).to_int_clamped(0, rows - 1)
  sample_in(@texture.load(column, row))
}
