// The stars behind everything. A turning view smears them into arcs, as a long exposure would.
import math { tau }
import shading { Rgb, Vec2, black, direction, exp, fract, mix, noise, random, rgb, smoothstep }
import ./lens { Lens }

// The screen is cut into rings this many pixels wide, each of which has a few stars.
const ring_width = 4
const stars_a_ring = 4

// `smear` is the length of the stars' arcs, in turns.
pub fn color_at(point: Vec2, seen: Lens, smear: F32) -> Rgb {
  offset = point - seen.planet
  haze(offset / seen.scale, seen.star_angle, smear)
    + starlight(offset, seen.star_angle, smear) * (1 - 0.85 * seen.closeness)
}

fn haze(offset: Vec2, angle: F32, smear: F32) -> Rgb {
  at = offset.rotate(direction(angle))
  wisps = noise(at.rotate(direction(1)) * 3.1 + 20)
  clouds = noise(at * 1.1 + wisps * 0.7 + 7) * 0.7 + wisps * 0.3
  thickness = mix(clouds * clouds * 2.6, 0.7, smoothstep(0, 0.1, smear))
  rgb(0.004, 0.0045, 0.016) * (thickness * exp(-0.45 * offset.length_squared()))
}

fn starlight(offset: Vec2, angle: F32, smear: F32) -> Rgb {
  radius = offset.length()
  ring = (radius / ring_width).to_int_clamped(0, 100_000)
  across = (fract(radius / ring_width) - 0.5) * ring_width
  turns = ((-offset.y).atan2(offset.x) - angle) / tau

  var light = black
  for star in 0..stars_a_ring {
    seed = (ring * stars_a_ring + star) * 3
    behind = fract(turns - random(seed))
    along = min(behind, 1 - behind) * tau * radius
    point = exp(-along * along * 0.9) * smoothstep(0.05, 0, smear)
    arc = smoothstep(smear + 0.0001, 0, behind) * smoothstep(0, 0.02, behind) * 0.022

    // Inner rings are shorter, so their stars are dimmer, or the middle would be crowded.
    brightness = (0.03 + random(seed + 1).powi(8)) * smoothstep(0, 600, radius)
    tint = rgb(0.55, 0.7, 1).mix(rgb(1, 0.8, 0.6), random(seed + 2).powi(2))
    light += tint * ((point + arc) * brightness)
  }

  light * exp(-across * across * 1.1)
}
