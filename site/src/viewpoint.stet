// How the sky is being looked at, and the glide from one way of looking to another.
import math { tau }
import shading { Vec2, direction, smoothstep }
import ./lens { Lens }
import ./orbit { Moon }

// The view stays with the `stars`, or is `turning` with the moon, or turns with it `close` up.
pub type Outlook = stars | turning | close

// A turning view holds the moon at the top.
const resting_angle = tau / 4.0

// The last three go steadily between 0 and 1, and are eased in `lens`.
pub type Viewpoint {
  moon_angle: F64 = resting_angle,
  star_angle: F64 = 0.0,
  turning: F64 = 0.0,
  closeness: F64 = 0.0,
  widening: F64 = 1.0,
}

pub fn Viewpoint.new() -> Viewpoint { Viewpoint {} }

// Moves toward an outlook, during a frame in which the sky went on by `months`.
pub fn Viewpoint.glide(edit self, outlook: Outlook, is_widened: Bool, seconds: F64, months: F64) {
  @turning = approach(@turning, outlook != :stars, seconds / 3.0)
  @closeness = approach(@closeness, outlook == :close, seconds / 2.0)
  @widening = approach(@widening, is_widened and outlook != :close, seconds)

  turn = if outlook == :stars { months * tau } else { @coast(seconds) }
  @moon_angle = (@moon_angle + turn).floor_mod(tau)
  @star_angle = (@star_angle + turn - months * tau).floor_mod(tau)
}

fn approach(amount: F64, is_wanted: Bool, step: F64) -> F64 {
  (amount + (if is_wanted { step } else { -step })).clamp(0.0, 1.0)
}

// The moon goes on round the screen, and slows to a stop at its resting place.
fn Viewpoint.coast(self, seconds: F64) -> F64 {
  // Without the slack, a rounding error could send it round again.
  slack = 0.01
  remaining = (resting_angle - @moon_angle + slack).floor_mod(tau) - slack
  min(remaining * min(4.0 * seconds, 1.0), 3.5 * seconds)
}

// `size` is the canvas's, in CSS pixels.
pub fn Viewpoint.lens(self, moon: Moon, size: Vec2) -> Lens {
  (reach, closeness) = (F32(moon.reach()), smoothstep(0, 1, F32(@closeness)))
  (far_radius, close_radius) = (1.52 + reach, 1.7 * reach)
  zoom = (far_radius / close_radius).pow(closeness)
  scale = min(size.x, size.y) / 2 / far_radius * zoom

  // The moon moves evenly to the middle of the screen, however fast the zoom grows.
  shift = scale * (1 - (1 - closeness) / zoom)
  Lens {
    size,
    planet: size / 2 - direction(F32(-@moon_angle)) * shift,
    scale,
    moon_angle: F32(@moon_angle),
    star_angle: F32(@star_angle),
    // A path that's 40 months long only takes shape in the last fortieth of its unwinding.
    winding: F32((1.0 - @turning).powi(5)),
    widening: smoothstep(0, 1, F32(@widening)),
    reach,
    closeness,
  }
}
