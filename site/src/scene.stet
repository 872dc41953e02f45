// Draws a frame of the world, from back to front.
import browser
import graphics { Frame }
import math { tau }
import shading { direction, exp, transparent }
import ./bodies
import ./lens { Lens }
import ./settings { Settings }
import ./stars
import ./world { World }

// Where the sun is among the stars.
const sun_angle = 2.4

pub fn draw(canvas: HTMLCanvasElement, shown: World, seen: Lens, chosen: Settings) {
  star_angle = seen.moon_angle - F32((shown.months() + 0.25).floor_mod(1.0)) * tau
  smear = min((1 - seen.winding) * F32(chosen.pace.months_a_second) * 0.6, 1)

  var frame = Frame.new(canvas)
  light = frame.render_to_texture(frame.width, frame.height, transparent, (edit pass) => {
    pass.camera = seen.camera()
    pass.fill(pixel => stars.color_at(pixel.position_2d(), seen, star_angle, smear))
  })

  frame.render_to_screen(stars.night, (edit pass) => {
    pass.camera = seen.camera()

    // Where light piles up, it fades gently toward white.
    pass.fill(pixel => stars.night + pixel.sample(light, pixel.uv).rgb().map(x => 1 - exp(-x)))

    // The sun is smeared as the stars are, which keeps a fast month from flickering.
    bodies.draw(edit pass, seen, shown.sky.moon, direction(-star_angle - sun_angle) * (1 - smear))
  })
}
