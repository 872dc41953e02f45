// Draws a frame of the world, from back to front.
import browser
import gpu
import graphics { Frame }
import math { tau }
import shading { Rgb, Vec2, direction, exp, smoothstep, transparent }
import ./bodies
import ./dust
import ./lens { Lens }
import ./paths { Paths }
import ./settings { Settings }
import ./stars
import ./strands { Instant, Projector }
import ./world { World }

// This is the page's background in style.css, so the canvas has no visible edge.
const night = shading.srgb(0x070914)

// Where the sun is among the stars.
const sun_angle = 2.4

pub fn draw(
  canvas: HTMLCanvasElement,
  shown: World,
  recording: Paths,
  seen: Lens,
  chosen: Settings,
) {
  star_angle = seen.moon_angle - F32((shown.months() + 0.25).floor_mod(1.0)) * tau
  smear = min((1 - seen.winding) * F32(chosen.pace.months_a_second) * 0.6, 1)

  now = Instant { tick: shown.sky.ticks, lag: F32(1.0 - shown.part_tick) }
  projector = Projector { recording, seen, lag: now.lag }
  specks = gpu.Buffer.of(dust.tails(shown.sky, now, seen))

  var frame = Frame.new(canvas)
  light = frame.render_to_texture(frame.width, frame.height, transparent, (edit pass) => {
    pass.camera = seen.camera()
    pass.fill(pixel => stars.color_at(pixel.position_2d(), seen, star_angle, smear))
    projector.draw_ribbons(edit pass, specks, dust.pieces_in_a_tail)
    projector.draw_heads(edit pass, specks)
  })

  frame.render_to_screen(night, (edit pass) => {
    pass.camera = seen.camera()
    pass.fill(pixel => develop(pixel.sample(light, pixel.uv).rgb(), pixel.position_2d(), seen.size))

    // The sun is smeared as the stars are, which keeps a fast month from flickering.
    bodies.draw(edit pass, seen, shown.sky.moon, direction(-star_angle - sun_angle) * (1 - smear))
  })
}

// Light that piles up fades gently toward white, and all of it fades out at the canvas's edges.
fn develop(light: Rgb, point: Vec2, size: Vec2) -> Rgb {
  to_edge = point.min(size - point)
  night + light.map(x => 1 - exp(-x)) * (
    smoothstep(0, size.x * 0.09, to_edge.x) * smoothstep(0, 24, to_edge.y)
  )
}
