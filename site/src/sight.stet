// The sight, which is the keyboard's pointer. It shows while the keyboard's focus is on the sky.
import shading { Vec2, vec2 }
import extra/gestures
import ./controls
import ./hand
import ./pointer

const pixels_a_press = 8

// This is in pixels a millisecond.
const speed_a_press = 0.25

// Pushes that cancel out leave less than this, by rounding, and that mustn't count as a flick.
const rounding_error = 0.0001

// `place` runs from (0, 0) to (1, 1), so that it stays on a canvas that's resized.
var place = vec2(0.5, 0.5)
var speed = Vec2.zero()

pub fn press(event: KeyEvent, size: Vec2) {
  if event.ctrl or event.alt or event.meta { return }
  (at, frame) = (@place * size, size.to_f64())
  if arrow_of(event.key) is some(arrow) {
    if event.shift { push(arrow) } else { move(arrow * pixels_a_press / size) }
  } else if event.key is "Enter" | " " {
    pointer.add(if controls.chosen.tool == :ask { :tap(at) } else { :flick(at, @speed) })
    @speed = Vec2.zero()
  } else {
    zoom = gestures.key(event, frame.x, frame.y) else return
    pointer.follow(gestures.Motion { ..zoom, x: F64(at.x), y: F64(at.y) }, frame.x, frame.y)
  }

  event.prevent_default()
}

table arrow_of(key: Str) -> Vec2? {
  "ArrowLeft"  => vec2(-1, 0)
  "ArrowRight" => vec2(1, 0)
  "ArrowUp"    => vec2(0, -1)
  "ArrowDown"  => vec2(0, 1)
  else         => none
}

fn move(step: Vec2) { @place = (@place + step).map(shading.saturate) }

fn push(arrow: Vec2) {
  wanted = @speed + arrow * speed_a_press
  @speed = wanted.normalize_or_zero() * min(wanted.length(), hand.fastest_flick)
  if @speed.length() < rounding_error { @speed = Vec2.zero() }
}

pub view Sight() {
  live percent = @place.to_f64() * 100.0
  live tip = (@speed / speed_a_press * pixels_a_press).to_f64()

  <div class="sight">
    <svg aria-hidden="true" style.left="{@percent.x}%" style.top="{@percent.y}%">
      <circle r="12"/>
      <line x2={@tip.x} y2={@tip.y}/>
    </svg>
    <p id="sight-keys">
      match controls.chosen.tool {
        :sprinkle => "Arrows move the sight, Shift and arrows add a push, and Enter lets a cloud go. "
        :ask => "Arrows move the sight, Enter picks a speck, and Tab goes on to its card. "
      }
      "Zoom with +, - and 0."
    </p>
  </div>
}
