// Where each place in the sky is drawn during one frame. Shaders and the pointer share this, so
// they can't disagree. Places on the screen are in CSS pixels from the canvas's top left corner.
import math { tau }
import shading { Camera2d, Vec2, direction, mix, tanh, vec2 }

// How much of the way from the planet to the moon is given over to the widened ring.
const ring_share = 0.3

pub data Lens {
  size: Vec2,
  planet: Vec2,
  scale: F32,       // Pixels from the planet to the moon.
  moon_angle: F32,  // Counterclockwise from the right.
  star_angle: F32,  // How far the stars have turned on the screen.
  winding: F32,     // 1 if paths are drawn against the stars, and 0 if they turn with the moon.
  widening: F32,    // 0 at true scale, and 1 if the ring round the moon's orbit is fully widened.
  reach: F32,       // The moon's, in the sky's units.
  closeness: F32,   // 0 for the whole orbit, and 1 close up to the moon.
}

pub fn Lens.camera(self) -> Camera2d { Camera2d { top_left: Vec2.zero(), size: @size } }

// How tangled a long path looks, from 0 to 1. It stays so until its winding has nearly gone.
pub fn Lens.tangle(self) -> F32 { @winding.pow(0.3) }

// Where to draw a place that a speck passed through some months ago.
pub fn Lens.project(self, at: Vec2, months_ago: F32 = 0) -> Vec2 {
  radius = max(at.length(), 0.0001)
  turned = at.rotate(direction(@moon_angle - @winding * months_ago * tau))
  @planet + flip(turned) * (@widen(radius) / radius * @scale)
}

// The same picture, enlarged. `middle` is the point of it to center on, from (0, 0) to (1, 1).
pub fn Lens.enlarged(self, times: F32, middle: Vec2) -> Lens {
  Lens { ..self, planet: @size / 2 + (@planet - middle * @size) * times, scale: @scale * times }
}

// The place in the sky that's under a point of the screen now.
pub fn Lens.place_under(self, point: Vec2) -> Vec2 {
  offset = point - @planet
  @direction_of(offset) * @narrow(offset.length() / @scale)
}

// Which way an arrow on the screen points in the sky.
pub fn Lens.direction_of(self, arrow: Vec2) -> Vec2 {
  flip(arrow).normalize_or_zero().rotate(direction(-@moon_angle))
}

// The moon's companions keep very close to its orbit, so their shapes are easier to see if
// distances across the orbit are stretched.
pub fn Lens.widen(self, radius: F32) -> F32 {
  stretched = 1 + tanh((radius - 1) / @ring_width()) / tanh(1 / @ring_width())
  mix(radius, stretched, ring_share * @widening)
}

fn Lens.ring_width(self) -> F32 { min(1.8 * @reach, 0.2) }

// Undoes `widen`. Newton's method can't overshoot if it starts where the curve is steepest.
fn Lens.narrow(self, widened: F32) -> F32 {
  var radius: F32 = 1
  for _ in 0..4 {
    steepness = (1 - tanh((radius - 1) / @ring_width()).powi(2)) / @ring_width()
    radius -= (@widen(radius) - widened) / mix(1, steepness, ring_share * @widening)
  }

  radius
}

// The screen's y runs down, and the sky's runs up.
fn flip(offset: Vec2) -> Vec2 { vec2(offset.x, -offset.y) }
