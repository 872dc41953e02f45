// The words on the sky: the five points where dust can rest, where the specimen or a replay turned
// back, and where a replay began.
import shading { Vec2, direction }
import ./history { History }
import ./lens { Lens }
import ./orbit { Moon }
import ./replay { Replay }
import ./sky { Sky }

pub type Kind = landmark | turn | start

// `x` and `y` are in CSS pixels on the canvas.
pub data Label { kind: Kind, text: Text, x: F64, y: F64 }

pub fn on_sky(shown: Sky, specimen: Size?, seen: Lens) -> List<Label> {
  if is_whirling(seen) { return [] }
  number = specimen else return landmarks(shown.moon, seen)
  turns(shown.census.entries[number].history, seen)
}

pub fn on_replay(flight: Replay, seen: Lens) -> List<Label> {
  start = flight.now.start.at.to_f32()
  if is_whirling(seen) { return [label(:start, "", start, seen)] }
  [label(:start, "Start", start, seen)] + turns(flight.now.history, seen)
}

// Nobody could read labels that whirled round with the moon.
fn is_whirling(seen: Lens) -> Bool { seen.winding > 0.001 }

fn landmarks(moon: Moon, seen: Lens) -> List<Label> {
  points = moon.lagrange_points().map(point => point.to_f32())
  List.filled_by(points.size, index => label(:landmark, "L{index + 1}", points[index], seen))
}

// A speck turns back about where it crosses the moon's orbit, so the label goes on that orbit.
fn turns(past: History, seen: Lens) -> List<Label> {
  if past.class() is not :tadpole | :horseshoe or past.only_rests_in() is not none { return [] }
  [past.swing.low_turn, past.swing.high_turn].filter_map(turn => {
    bearing = (try turn).at.bearing
    at = direction((F32(bearing) + 0.5).to_radians())
    label(:turn, "{min(bearing, 360 - bearing)}°", at, seen)
  })
}

fn label(kind: Kind, text: Str, at: Vec2, seen: Lens) -> Label {
  point = seen.project(at).to_f64()
  Label { kind, text, x: point.x.round(), y: point.y.round() }
}
