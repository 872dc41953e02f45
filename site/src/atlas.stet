// A sheet of the atlas is a mosaic, with a tile at the starting point of each of its specks, in the
// color of that speck's class.
//
// Each tile is drawn as a cone that points at the viewer. The depth test then gives each pixel to
// the nearest starting point, so the tiles get smaller as they get more numerous.
import gpu
import graphics { Frame, Mesh, PipelineOptions, RenderPass, Texture }
import math { tau }
import shading { Rgb, Vec2, Vertex, direction, exp, mix, smoothstep, transparent, vec2, vec4 }
import ./blur
import ./census { Census, Sheet }
import ./guide
import ./lens { Lens }
import ./sky { Sky }

// These are fractions of the distance on the screen from the planet to the moon.
const widest_tile = 0.075
const narrowest_tile = 0.022
const undecided_tile = 0.004

const cone_sides = 12
const tiles_in_a_batch = 512

data Tile { start: Vec2, color: Rgb, radius: F32 }

// A departed speck's class can't change, so its tile is sent to the GPU once, in a batch.
pub type Atlas { sheet: Sheet, cone: Mesh<Vec2>, batches: List<gpu.Buffer<Tile>> = [] }

pub fn Atlas.new(sheet: Sheet) -> Atlas {
  var corners: List<Vec2> = [Vec2.zero()], indices = List<u32>()
  for side in 1..=cone_sides {
    corners.push(direction(F32(side) / cone_sides * tau))
    indices.extend([0, u32(side), u32(side % cone_sides + 1)])
  }

  Atlas { sheet, cone: Mesh { vertices: gpu.Buffer.of(corners), indices: gpu.Buffer.of(indices) } }
}

fn Atlas.settled(self) -> Int { @batches.size * tiles_in_a_batch }

pub fn Atlas.settle(edit self, shown: Sky) {
  departed =
    shown.census.on_sheet(@sheet).partition_point(number => number < shown.departed_count())
  while @settled() + tiles_in_a_batch <= departed {
    @batches.push(@tiles(shown.census, @settled(), @settled() + tiles_in_a_batch))
  }
}

// `from` and `to` are places among this sheet's specks.
fn Atlas.tiles(self, record: Census, from: Int, to: Int) -> gpu.Buffer<Tile> {
  numbers = record.on_sheet(@sheet)[from..to]
  gpu.Buffer.of(
    List.filled_by(numbers.size, offset => tile_of(record, numbers[offset], from + offset))
  )
}

fn Atlas.unsettled_tiles(self, record: Census) -> gpu.Buffer<Tile> {
  @tiles(record, @settled(), record.on_sheet(@sheet).size)
}

fn tile_of(record: Census, number: Size, place: Size) -> Tile {
  class = record.class_of(number)

  // A tile that's late on its sheet has close neighbors, so drawing it wide would be wasted work.
  radius = (3 / F32(place + 1).sqrt()).clamp(narrowest_tile, widest_tile)
  glaze = F32((F64(number) * F64(number % 97) * 0.618034).floor_mod(1.0))
  Tile {
    start: record.entries[number].start.to_f32(),
    color: guide.paint_of(class) * mix(0.6, 1, glaze),
    radius: if class == :undecided { undecided_tile } else { radius },
  }
}

pub fn Atlas.picture(self, edit frame: Frame, record: Census, seen: Lens) -> Texture {
  frame.render_to_texture(
    frame.width,
    frame.height,
    transparent,
    (edit pass) => @draw(edit pass, record, seen),
  )
}

// A faint blur of the atlas, to lie under the dust without hiding it.
pub fn Atlas.glow(self, edit frame: Frame, record: Census, seen: Lens) -> Texture {
  sharp = frame.render_to_texture(
    blur.size,
    blur.size,
    transparent,
    (edit pass) => @draw(edit pass, record, seen),
  )
  blur.of(edit frame, sharp, vec2(0.09, 0.09) * seen.scale / seen.size, 0.024)
}

fn Atlas.draw(self, edit pass: RenderPass, record: Census, seen: Lens) {
  for batch in @batches { @draw_tiles(edit pass, batch, seen) }
  @draw_tiles(edit pass, @unsettled_tiles(record), seen)
}

// Close up, tiles grow less than the sky does, so that a lone one doesn't fill the screen.
fn unit_of(seen: Lens) -> F32 { (seen.scale * min(seen.size.x, seen.size.y) / 3).sqrt() }

fn Atlas.draw_tiles(self, edit pass: RenderPass, batch: gpu.Buffer<Tile>, seen: Lens) {
  unit = unit_of(seen)
  pass.draw_triangles(
    @cone,
    batch,
    PipelineOptions { cull: :neither },
    (corner, tile) => {
      at = seen.camera().project(seen.project(tile.start) + corner * (tile.radius * unit))
      depth = corner.length() * tile.radius / widest_tile
      Vertex { clip_position: vec4(at.x, at.y, depth * 0.99, 1), uv: vec2(depth, 0) }
    },
    (pixel, tile) => (tile.color * gleam(pixel.uv.x)).opaque(),
  )
}

// A tile is brightest at its starting point, and fades away where it has no neighbor.
fn gleam(depth: F32) -> F32 { (0.4 + 1.3 * exp(-depth * 7)) * smoothstep(1, 0.35, depth) }

// The speck whose tile is drawn at a point of the screen. This does what the depth test does.
pub fn speck_under(point: Vec2, sheet: Sheet, record: Census, seen: Lens) -> Size? {
  var covering = List<(Size, F32)>()
  for place, number in record.on_sheet(sheet) {
    tile = tile_of(record, number, place)
    radius = radius_to_cover(point - seen.project(tile.start))
    if radius <= tile.radius * unit_of(seen) { covering.push((number, radius)) }
  }

  covering.min_by(pair => pair.1).map(pair => pair.0)
}

// A cone has flat sides, so it needs a little more than the distance to cover a point.
fn radius_to_cover(offset: Vec2) -> F32 {
  side = F32(tau) / cone_sides
  from_middle_of_side = offset.y.atan2(offset.x).floor_mod(side) - side / 2
  offset.length() * from_middle_of_side.cos() / (side / 2).cos()
}
