// A recording of where every speck has been, which stays on the GPU. It's made in the moon's frame,
// and every view is drawn from this one recording.
import gpu
import graphics { Texture }
import shading { Rgba, Vec2, floor, modulo, rgba }
import ./orbit { Motion }
import ./sky { Sky, capacity }
import ./strands { Recording, Spot }

const rows = 512

// The older part of a path is kept only at every so many ticks.
pub const coarse_interval = 12

// How many ticks back a path can be drawn in full detail, and at all.
pub const fine_ticks = rows - 2
pub const all_ticks = fine_ticks * coarse_interval

// A texture with a column for each speck. A row is written every `interval` ticks, over the oldest.
// A pixel has a speck's place and its velocity.
type Reel { texture: Texture, interval: u8, newest_row: F32 = 0, ticks_since: F32 = 0 }

pub type Paths { fine: Reel, coarse: Reel }

pub fn Paths.new() -> Paths { Paths { fine: Reel(1), coarse: Reel(coarse_interval) } }

fn Reel.new(interval: u8) -> Reel {
  Reel {
    texture: graphics.create_writable_texture(capacity, rows, format: :rgba32_float),
    interval,
  }
}

pub fn column_of(number: Size) -> u32 { u32(number % capacity) }

pub fn pixel_of(motion: Motion) -> Rgba {
  (at, velocity) = (motion.at, motion.velocity)
  rgba(F32(at.x), F32(at.y), F32(velocity.x), F32(velocity.y))
}

// Recording a tick a second time replaces the first.
pub fn Paths.record(edit self, watched: Sky) {
  if watched.specks.is_empty() { return }
  motions = gpu.Buffer.of(watched.specks.map(speck => pixel_of(speck.motion)))
  @fine.record(motions, column_of(watched.retired()), watched.ticks)
  @coarse.record(motions, column_of(watched.retired()), watched.ticks)
}

fn Reel.record(edit self, motions: gpu.Buffer<Rgba>, first_column: u32, tick: Size) {
  (row, since) = (tick / @interval % rows, tick % @interval)
  (@newest_row, @ticks_since) = (F32(row), F32(since))
  if since > 0 { return }
  @texture.fill_part(
    0,
    row,
    capacity,
    1,
    (column, _) => motions.items().get((column - first_column).floor_mod(capacity)),
  )
}

pub Paths is Recording {
  fn spot(self, column: u32, ticks_ago: F32) -> Spot {
    at = if ticks_ago <= fine_ticks {
      @fine.place(column, ticks_ago)
    } else {
      @coarse.place(column, ticks_ago)
    }

    Spot { at, ticks_ago }
  }
}

fn Reel.place(self, column: u32, ticks_ago: F32) -> Vec2 {
  rows_ago = (ticks_ago - @ticks_since) / F32(@interval)
  (newer, older) = (@load(column, floor(rows_ago)), @load(column, floor(rows_ago) + 1))
  between(newer, older, rows_ago - floor(rows_ago), F32(@interval))
}

// Follows the cubic curve that has both pixels' places and velocities, as `t` goes from 0 to 1.
pub fn between(newer: Rgba, older: Rgba, t: F32, ticks_apart: F32) -> Vec2 {
  bend = (older.ba() * t - newer.ba() * (1 - t)) * (t * (1 - t))
  newer.rg().mix(older.rg(), t * t * (3 - 2 * t)) + bend * (ticks_apart * F32(orbit.tick_length))
}

fn Reel.load(self, column: u32, rows_ago: F32) -> Rgba {
  @texture.load(column, modulo(@newest_row - rows_ago + 0.5, rows).to_int_clamped(0, rows - 1))
}
