// A recording of where every speck has been, which stays on the GPU. It's made in the moon's frame,
// and every view is drawn from this one recording. Close to a body, dust turns too quickly for it,
// and that stretch of a path is left out.
import gpu
import graphics { Texture }
import shading { Rgba, Vec2, floor, modulo, rgba, sqrt, vec2 }
import ./orbit { Moon, Motion }
import ./sky { Sky, capacity }
import ./strands { Recording, Spot }

const rows = 512

// The older part of a path is kept only at every so many ticks.
pub const coarse_interval = 12

// How many ticks back a path can be drawn in full detail, and at all.
pub const fine_ticks = rows - 2
pub const all_ticks = fine_ticks * coarse_interval

// A curve between two pixels may span this many times the dust's leeway, and a straight piece of a
// ribbon this many. On a circle round a body, that's about 57° and 22°.
const longest_curve = 1.4
const longest_piece = 0.55

// A texture with a column for each speck. A row is written every `interval` ticks, over the oldest.
// A pixel has a speck's place and its velocity.
type Reel { texture: Texture, interval: u8, newest_row: F32 = 0, ticks_since: F32 = 0 }

pub type Paths { fine: Reel, coarse: Reel, moon_mass: F32 }

pub fn Paths.new(moon: Moon) -> Paths {
  Paths { fine: Reel(1), coarse: Reel(coarse_interval), moon_mass: F32(moon.mass) }
}

fn Reel.new(interval: u8) -> Reel {
  Reel {
    texture: graphics.create_writable_texture(capacity, rows, format: :rgba32_float),
    interval,
  }
}

pub fn column_of(number: Size) -> u32 { u32(number % capacity) }

pub inline fn pixel_of(motion: Motion) -> Rgba {
  (at, velocity) = (motion.at, motion.velocity)
  rgba(F32(at.x), F32(at.y), F32(velocity.x), F32(velocity.y))
}

// Recording a tick a second time replaces the first.
pub fn Paths.record(edit self, watched: Sky) {
  if watched.specks.is_empty() { return }
  motions = gpu.Buffer.of(watched.specks.map(speck => pixel_of(speck.motion)))
  @fine.record(motions, column_of(watched.departed_count()), watched.ticks)
  @coarse.record(motions, column_of(watched.departed_count()), watched.ticks)
}

fn Reel.record(edit self, motions: gpu.Buffer<Rgba>, first_column: u32, tick: Size) {
  (row, since) = (tick / @interval % rows, tick % @interval)
  (@newest_row, @ticks_since) = (F32(row), F32(since))
  if since > 0 { return }
  @texture.fill_part(
    0,
    row,
    capacity,
    1,
    (column, _) => motions.items().get((column - first_column).floor_mod(capacity)),
  )
}

pub Paths is Recording {
  fn spot(self, column: u32, ticks_ago: F32, piece: F32) -> Spot? {
    (leg, share) = if ticks_ago <= fine_ticks {
      @fine.leg_at(column, ticks_ago)
    } else {
      @coarse.leg_at(column, ticks_ago)
    }

    Spot { at: try leg.true_place(share, piece, @moon_mass), ticks_ago }
  }
}

// The leg that a time is in, and how far along it that is.
fn Reel.leg_at(self, column: u32, ticks_ago: F32) -> (Leg, F32) {
  rows_ago = (ticks_ago - @ticks_since) / F32(@interval)
  (newer, older) = (@load(column, floor(rows_ago)), @load(column, rows_ago.ceil()))
  (Leg { newer, older, ticks: F32(@interval) }, rows_ago - floor(rows_ago))
}

fn Reel.load(self, column: u32, rows_ago: F32) -> Rgba {
  @texture.load(column, modulo(@newest_row - rows_ago + 0.5, rows).to_int_clamped(0, rows - 1))
}

// The part of a flight that's between two pixels, which are some `ticks` apart.
pub data Leg { newer: Rgba, older: Rgba, ticks: F32 }

// Follows the cubic curve that has both pixels' places and velocities, as `t` goes from 0 to 1.
pub inline fn Leg.place(self, t: F32) -> Vec2 {
  bend = (@older.ba() * t - @newer.ba() * (1 - t)) * (t * (1 - t))
  @newer.rg().mix(@older.rg(), t * t * (3 - 2 * t)) + bend * (@ticks * F32(orbit.tick_length))
}

// The same, or none if the curve might stray from the flight, or if a straight piece from there
// might. `piece` is its length in ticks.
pub fn Leg.true_place(self, t: F32, piece: F32, moon_mass: F32) -> Vec2? {
  leeway = min(leeway_at(@newer, moon_mass), leeway_at(@older, moon_mass))
  if @ticks > longest_curve * leeway or piece > longest_piece * leeway { none } else { @place(t) }
}

// About how many ticks dust would need to reach a body, or to swing far round it.
fn leeway_at(pixel: Rgba, moon_mass: F32) -> F32 {
  (at, speed_squared) = (pixel.rg(), pixel.ba().length_squared())
  by_moon = time_to_pass((at - vec2(1, 0)).length(), speed_squared, moon_mass)
  min(by_moon, time_to_pass(at.length(), speed_squared, 1)) / F32(orbit.tick_length)
}

fn time_to_pass(distance: F32, speed_squared: F32, mass: F32) -> F32 {
  distance * sqrt(distance / (speed_squared * distance + mass))
}
