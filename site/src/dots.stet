// Where each of the sky's specks is drawn in a frame, and how much recorded path is behind it.
import shading { Rgb, Vec2 }
import ./curve { Curve, Sample }
import ./lens { Lens }
import ./orbit { Moon, moon_at, ticks_a_month }
import ./paths { TickRange }
import ./sky { Speck }
import ./strands { Spot, Strand }

// Dust that's this far from the moon can't have swung round it in the last tick.
const far_from_moon = 0.25

// The moment that a frame shows. That's `lag` of a tick before the latest, so that dust can glide
// between two places that are both known. The recording goes back to `first_recorded`, which is
// later than some specks' release if the GPU was lost.
pub data Instant { tick: Size, lag: F32, first_recorded: Size }

// The last `span` ticks of a speck's path, or as much of that as there is.
pub fn strand_of(
  speck: Speck,
  moon: Moon,
  now: Instant,
  span: F32,
  color: Rgb,
  radius: F32,
) -> Strand<TickRange> {
  dot = dot_of(speck, moon, now)
  extent = TickRange {
    column: paths.column_of(speck.number),
    head_ticks_ago: dot.ticks_ago,
    tail_ticks_ago: max(min(now.lag + span, ticks_recorded(speck, now)), dot.ticks_ago),
  }

  Strand { extent, dot, fade_ticks: span, color, radius }
}

fn ticks_recorded(speck: Speck, now: Instant) -> F32 {
  age = now.tick - max(speck.first_tick, now.first_recorded)

  // The coarse recording may have missed a speck's first few ticks.
  F32(if age > paths.fine_ticks { age - paths.coarse_interval } else { age })
}

// Where a speck is drawn. That's up to a tick behind its latest place, while it's still flying.
pub fn dot_of(speck: Speck, moon: Moon, now: Instant) -> Spot {
  // A lost speck's path goes on through the tick in which it was lost.
  ticks_lost = F32(max(speck.ticks_since_loss(now.tick) - 1, 0))
  ticks_ago = min(max(ticks_lost, now.lag), ticks_recorded(speck, now))
  Spot { at: place_of(speck, moon, ticks_ago - ticks_lost), ticks_ago }
}

// Where a speck was, `lag` of a tick before its latest place.
fn place_of(speck: Speck, moon: Moon, lag: F32) -> Vec2 {
  if lag <= 0 { return speck.motion.at.to_f32() }
  last_tick = Curve { newer: Sample.of(speck.motion), older: Sample.of(speck.previous), ticks: 1 }

  // This runs for every speck in every frame, and most are far from the moon.
  if (speck.motion.at - moon_at).length() > far_from_moon { return last_tick.place(lag) }
  if last_tick.true_place(lag, 0, F32(moon.mass)) is some(at) { return at }

  // Its trail is left out here, but the dot isn't. So that much of the tick is flown again.
  var reached = speck.previous.at
  _ = moon.fly(speck.previous, step => reached = step.to.at, share: F64(1 - lag))
  reached.to_f32()
}

// Where on the screen a speck is drawn.
pub fn head_of(speck: Speck, moon: Moon, now: Instant, seen: Lens) -> Vec2 {
  dot = dot_of(speck, moon, now)
  seen.project(dot.at, months_ago: (dot.ticks_ago - now.lag) / ticks_a_month)
}
