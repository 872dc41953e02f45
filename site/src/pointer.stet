// Gathers the pointer's events into gestures, which wait here for the next frame.
import shading { Vec2, vec2 }
import extra/gestures { Flick, Pointers }
import ./hand { Gesture }

var pointers = Pointers()
var flick = Flick()
var waiting: List<Gesture> = []

pub fn take_gestures() -> List<Gesture> {
  if @waiting.is_empty() { [] } else { replace(edit @waiting, []) }
}

pub fn press(event: PointerEvent) {
  if event.button != 0 { return }
  @pointers.press(event)
  @flick = Flick()
}

pub fn move(event: PointerEvent) {
  motion = @pointers.move(event) else return
  if motion.pointer_count > 1 { return }
  @flick.add(motion, event.time_stamp)
  to = point(motion.x, motion.y)
  @waiting.push(:stroke(to - point(motion.dx, motion.dy), to))
}

pub fn lift(event: PointerEvent) {
  at = point(event.x, event.y)
  if @pointers.lift(event) {
    @waiting.push(:tap(at))
  } else if @flick.speed(event.time_stamp) is some((across, down)) {
    @waiting.push(:flick(at, point(across, down)))
  }

  @flick = Flick()
}

pub fn cancel(event: PointerEvent) { @pointers.cancel(event) }

fn point(x: F64, y: F64) -> Vec2 { vec2(F32(x), F32(y)) }
