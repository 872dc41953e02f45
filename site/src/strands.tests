// Checks the strands that a frame draws against the dust that's in the sky.
import random
import ./dust
import ./orbit { Moon }
import ./settings { Settings }
import ./world { World }

// This has dust from a few strokes, most of them near enough to the moon for some of it to crash.
fn stroked(moon: Moon, seed: u32) -> World {
  var shown = World(moon), rng = random.new(seed)
  seen = shown.viewpoint.lens(moon, vec2(600, 600))
  for spread in [60.0, 60.0, 60.0, 300.0] {
    at = vec2(F32(300.0 + spread * (rng.float() - 0.5)), F32(80.0 + spread * rng.float()))
    shown.sprinkle(:stroke(at, at + vec2(36, 0)), seen)
  }

  shown
}

fn strands_of(shown: World, chosen: Settings) -> List<Strand> {
  (watched, seen) = (shown.sky, shown.viewpoint.lens(shown.sky.moon, vec2(600, 600)))
  now = Instant { tick: watched.ticks, lag: 0, first_recorded: 0 }
  shown.traced.strands(watched, now, seen)
    + dust.wakes(watched, now, seen, chosen)
    + dust.tails(watched, now, seen, chosen)
}

test "a person's dust is drawn while it flies, and not once it's long gone" (
  moon: Moon,
  chosen: Settings,
  seed: u32,
) {
  set_time_limit(120s)
  var shown = stroked(moon, seed)

  // Six months pass, and then a pause lets the paths finish fading.
  for frame in 0..40 {
    played = Settings { ..chosen, pace: :fast, is_paused: frame >= 20, is_surveying: false }
    shown.run(played, 0.1, _ => {})
    shown.look(played, 0.1)
  }

  drawn = strands_of(shown, chosen).map(strand => Size(strand.column))
  for speck in shown.sky.specks {
    ticks_lost = shown.sky.ticks - speck.last_tick
    if ticks_lost >= 3 * ticks_a_month { expect not drawn.has(speck.number) }
    if ticks_lost == 0 and chosen.outlook != :close { expect drawn.has(speck.number) }
  }
}

test "a strand leads to a body or the sky's edge just if its speck was lost" (
  moon: Moon,
  chosen: Settings,
  seed: u32,
) {
  set_time_limit(120s)
  played = Settings { ..chosen, pace: :steady, is_paused: false, is_surveying: false }
  var shown = stroked(moon, seed)
  var recorded: List<List<Speck>> = [shown.sky.specks]
  for _ in 0..30 {
    shown.run(played, 0.1, ticked => recorded.push(ticked.specks))
    shown.look(played, 0.1)
    for strand in strands_of(shown, played) {
      head = recorded[shown.sky.ticks - strand.head.to_int_clamped()][strand.column]
      has_stopped = shown.sky.specks[strand.column].last_tick < shown.sky.ticks
      expect moon.is_lost(head.motion.at) == has_stopped
    }
  }
}
