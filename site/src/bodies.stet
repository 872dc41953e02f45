// The planet and the moon, lit by a sun that keeps its place among the stars.
import gpu
import graphics { RenderPass }
import shading {
  Quad, Rgb, Rgba, Vec2, Vec3, direction, exp, noise, rgb, saturate, smoothstep, sqrt,
}
import ./lens { Lens }
import ./orbit { Moon }

data Body { center: Vec2, radius: F32, is_planet: Bool }

// Each body's halo reaches this many times its radius.
const halo_size = 3

// What lights each body's night side.
const starlight = rgb(0.04, 0.05, 0.1)
const planetshine = rgb(0.16, 0.19, 0.28)

// `sun` points toward the sun on the screen. The shorter it is, the more evenly the light falls.
pub fn draw(edit pass: RenderPass, seen: Lens, moon: Moon, sun: Vec2) {
  planet_radius = seen.widen(orbit.planet_radius) * seen.scale

  // The moon would be a pixel wide from afar, so it's never drawn smaller than this.
  least_radius = min(seen.size.x, seen.size.y) * (0.0075 + 0.035 * seen.reach)
  moon_radius = max(F32(moon.radius) * seen.scale, least_radius)
  both = gpu.Buffer.of([
    Body { center: seen.planet, radius: planet_radius, is_planet: true },
    Body { center: seen.project(orbit.moon_at.to_f32()), radius: moon_radius, is_planet: false },
  ])

  pass.draw_quads(
    both,
    :premultiplied,
    body => Quad.square(body.center, body.radius * halo_size),
    (pixel, body) => body.color_at(pixel.position_2d(), sun, seen.moon_angle),
  )
}

fn Body.color_at(self, point: Vec2, sun: Vec2, spin: F32) -> Rgba {
  offset = (point - @center) / @radius
  distance = offset.length()
  height = sqrt(max(1 - distance * distance, 0))
  daylight =
    smoothstep(-0.15, 0.9, Vec3.of(offset, height).dot(Vec3.of(sun, 0.5).normalize_or_zero()))

  ground = offset.rotate(direction(spin)) / (1 + height)
  surface = if @is_planet { clouds(ground) } else { seas(ground) }
  air = if @is_planet { rgb(0.14, 0.27, 0.7) } else { rgb(0.5, 0.47, 0.42) }
  rim = air * (0.55 + 0.45 * offset.normalize_or_zero().dot(sun))
  disc = surface * ((if @is_planet { starlight } else { planetshine }) + daylight)
    + rim * (1 - height).powi(3)
  above = max(distance - 1, 0)
  halo =
    rim * (0.5 * exp(-above * 16) + 0.1 * exp(-above * 2.5)) * smoothstep(halo_size, 1.5, distance)
  halo.with_alpha(0).mix(disc.opaque(), saturate((1 - distance) * @radius + 0.5))
}

// The planet is an ocean under clouds that swirl round its pole.
fn clouds(at: Vec2) -> Rgb {
  swirled = at.rotate(direction(at.length() * 2.5))
  cover =
    noise(swirled * 4 + 11.3) * 0.55 + noise(swirled * 10 + 30) * 0.3 + noise(at * 24 + 50) * 0.15
  ocean = rgb(0.01, 0.07, 0.3).mix(rgb(0.03, 0.26, 0.48), noise(at * 3 + 40))
  ocean.mix(rgb(0.85, 0.88, 0.92), smoothstep(0.45, 0.8, cover))
}

fn seas(at: Vec2) -> Rgb {
  lava = noise(at * 3 + 5) * 0.7 + noise(at * 9 + 17) * 0.3
  rgb(1, 0.96, 0.88).mix(rgb(0.45, 0.45, 0.5), smoothstep(0.45, 0.7, lava))
}
