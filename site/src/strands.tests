// Checks the strands that a frame draws against the dust that's in the sky.
import random
import ./census { Sheet }
import ./dust
import ./orbit { Moon, Motion }
import ./settings { Settings }
import ./sky { Sky }
import ./world { World }

// This has dust from a few strokes, most of them near enough to the moon for some of it to crash.
fn stroked(moon: Moon, seed: u32) -> World {
  var shown = World(moon), rng = random.new(seed)
  seen = shown.viewpoint.lens(moon, vec2(600, 600))
  for spread in [60.0, 60.0, 60.0, 300.0] {
    at = vec2(F32(300.0 + spread * (rng.float() - 0.5)), F32(80.0 + spread * rng.float()))
    shown.sprinkle(:stroke(at, at + vec2(36, 0)), seen)
  }

  shown
}

fn strands_of(shown: World, chosen: Settings) -> List<Strand> {
  (watched, seen) = (shown.sky, shown.viewpoint.lens(shown.sky.moon, vec2(600, 600)))
  now = Instant { tick: watched.ticks, lag: 0, first_recorded: 0 }
  shown.traced.strands(watched, now, seen)
    + dust.wakes(watched, now, seen, chosen)
    + dust.tails(watched, now, seen, chosen)
}

test "a person's dust is drawn while it flies, and not once it's long gone" (
  moon: Moon,
  chosen: Settings,
  seed: u32,
) {
  set_time_limit(120s)
  var shown = stroked(moon, seed)

  // Six months pass, and then a pause lets the paths finish fading.
  for frame in 0..40 {
    played = Settings { ..chosen, pace: :fast, is_paused: frame >= 20, is_surveying: false }
    shown.run(played, 0.1, _ => {})
    shown.look(played, 0.1)
  }

  drawn = strands_of(shown, chosen).map(strand => Size(strand.column))
  for speck in shown.sky.specks {
    ticks_lost = shown.sky.ticks - speck.last_tick
    if ticks_lost >= 3 * ticks_a_month { expect not drawn.has(speck.number) }

    // A stroke is gentle, so by now it shows over the flicked sheet only if the legend follows it.
    is_off_sheet = chosen.subject == :atlas and chosen.sheet == :flicked
    if is_off_sheet and chosen.spotlight is none { expect not drawn.has(speck.number) }
    if ticks_lost == 0 and chosen.outlook != :close and not is_off_sheet {
      expect drawn.has(speck.number)
    }
  }
}

test "a person's dust shows over the other sheet for its first month, and over its own for good" {
  (sheet, own_number) = each((Sheet.gentle, 0), (Sheet.flicked, 1))
  var shown = Sky(:medium)
  for _ in 0..200 { shown.tick() }
  circling = shown.moon.circular_orbit(orbit.moon_at * 1.02)
  shown.release(circling, :hand)
  shown.release(Motion { ..circling, velocity: circling.velocity * 0.9 }, :hand)
  shown.release(circling, :survey)

  // Halfway to the close-up, dust has both a tail and a wake.
  seen = Lens { ..World(:medium).viewpoint.lens(:medium, vec2(600, 600)), closeness: 0.5 }
  chosen = Settings { subject: :atlas, sheet }
  for age in 0..200 {
    now = Instant { tick: shown.ticks, lag: 0, first_recorded: 0 }
    expected: List<Int> = if age < 96 { [0, 1] } else { [own_number] }
    for drawn in [dust.tails(shown, now, seen, chosen), dust.wakes(shown, now, seen, chosen)] {
      expect drawn.map(strand => Int(strand.column)) == expected
    }

    shown.tick()
  }
}

test "a strand leads to a body or the sky's edge just if its speck was lost" (
  moon: Moon,
  chosen: Settings,
  seed: u32,
) {
  set_time_limit(120s)
  played = Settings { ..chosen, pace: :steady, is_paused: false, is_surveying: false }
  var shown = stroked(moon, seed)
  var recorded: List<List<Speck>> = [shown.sky.specks]
  for _ in 0..30 {
    shown.run(played, 0.1, ticked => recorded.push(ticked.specks))
    shown.look(played, 0.1)
    for strand in strands_of(shown, played) {
      head = recorded[shown.sky.ticks - strand.head.to_int_clamped()][strand.column]
      has_stopped = shown.sky.specks[strand.column].last_tick < shown.sky.ticks
      expect moon.is_lost(head.motion.at) == has_stopped
    }
  }
}
