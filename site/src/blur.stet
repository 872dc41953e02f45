// Blurs a picture, to make a glow.
import graphics { Frame, Texture }
import shading { Vec2, black, direction, transparent }

pub const size = 256
const samples = 24

// Turning by this much each time spreads samples evenly round a point.
const golden_angle = 2.4

// `radius` is in fractions of the picture's width and height.
pub fn of(edit frame: Frame, picture: Texture, radius: Vec2, strength: F32) -> Texture {
  // A large picture is read from a smaller copy of it, or the samples would miss its thin lines.
  level = max((F32(picture.height) / size).log2() + 0.7, 0)
  frame.render_to_texture(size, size, transparent, (edit pass) => pass.fill(pixel => {
    var sum = black
    for number in 0..samples {
      share = F32(number) / samples
      offset = direction(F32(number) * golden_angle) * share.pow(0.6) * radius
      sum += picture.sample(pixel.uv + offset, mip_level: level).rgb() * (3 * (1 - share).powi(2))
    }

    sum * (strength / samples)
  }))
}
