// Gathers the pointer's events into gestures, which wait here for the next frame, and into a zoom.
import shading { Vec2, vec2 }
import extra/gestures { Flick, Pointers }
import extra/zoomable/zoom { Extent, Zoom }
import ./controls
import ./hand { Gesture }
import ./lens { Lens }

const most_zoom = 8.0

var pointers = Pointers()
var flick = Flick()
var waiting: List<Gesture> = []
var zoomed = Zoom()

// This lasts until every finger is lifted, so that the last one doesn't sprinkle.
var is_pinching = false

task zoom_out_for_each_view {
  restart on controls.chosen.outlook

  @zoomed = Zoom()
}

pub fn enlarge(seen: Lens) -> Lens {
  seen.enlarged(F32(@zoomed.scale), point(@zoomed.x, @zoomed.y))
}

pub fn take_gestures() -> List<Gesture> {
  if @waiting.is_empty() { [] } else { replace(edit @waiting, []) }
}

pub fn press(event: PointerEvent) {
  if event.button != 0 { return }
  if @pointers.count() == 0 { @is_pinching = false }
  @pointers.press(event)
  @flick = Flick()
}

pub fn move(event: PointerEvent) {
  motion = @pointers.move(event) else return
  if motion.pointer_count > 1 { @is_pinching = true }
  if @is_pinching { return follow(motion, event.width, event.height) }
  @flick.add(motion, event.time_stamp)
  to = point(motion.x, motion.y)
  add(:stroke(to - point(motion.dx, motion.dy), to))
}

pub fn lift(event: PointerEvent) {
  at = point(event.x, event.y)
  if @pointers.lift(event) {
    add(:tap(at))
  } else if @flick.speed(event.time_stamp) is some((across, down)) {
    add(:flick(at, point(across, down)))
  }

  @flick = Flick()
}

// The keyboard makes gestures too.
pub fn add(gesture: Gesture) {
  match (controls.chosen.tool, gesture) {
    (:sprinkle, _) | (:ask, :toss) => @waiting.push(gesture)
    (:ask, :tap(at)) => controls.ask(at)
    (:ask, :stroke(_, _) | :flick(_, _)) => {}
  }
}

pub fn cancel(event: PointerEvent) { @pointers.cancel(event) }

pub fn turn_wheel(event: PointerEvent) {
  event.prevent_default()
  follow(gestures.wheel(event, always_zooms: true), event.width, event.height)
}

pub fn follow(motion: gestures.Motion, width: F64, height: F64) {
  @zoomed.follow(motion, Extent(width, width), Extent(height, height), most_zoom)
}

fn point(x: F64, y: F64) -> Vec2 { vec2(F32(x), F32(y)) }
