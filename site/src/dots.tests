// Checks the strands that a frame draws against the dust that's in the sky.
import random
import shading { mix, vec2 }
import ./census { Sheet }
import ./dust
import ./orbit { Moon, Motion, Point, fine_path, moon_at }
import ./settings { Settings }
import ./sky { Sky }
import ./staging { motion_at, motion_near_a_body }
import ./strands { Joint, Projector, Recording, closest_view, distance_to, drawing_of }
import ./world { World }

// This has dust from a few strokes, most of them near enough to the moon for some of it to crash.
fn stroked(moon: Moon, seed: u32) -> World {
  var shown = World(moon), rng = random.new(seed)
  seen = shown.viewpoint.lens(moon, vec2(600, 600))
  for spread in [60.0, 60.0, 60.0, 300.0] {
    at = vec2(F32(300.0 + spread * (rng.float() - 0.5)), F32(80.0 + spread * rng.float()))
    shown.sprinkle(:stroke(at, at + vec2(36, 0)), seen)
  }

  shown
}

fn strands_of(shown: World, chosen: Settings) -> List<Strand<TickRange>> {
  (watched, seen) = (shown.sky, shown.viewpoint.lens(shown.sky.moon, vec2(600, 600)))
  now = Instant { tick: watched.ticks, lag: 0, first_recorded: 0 }
  shown.traced.strands(watched, now, seen)
    + dust.wakes(watched, now, seen, chosen)
    + dust.tails(watched, now, seen, chosen)
}

test "a person's dust is drawn while it flies, and not once it's long gone" (
  moon: Moon,
  chosen: Settings,
  seed: u32,
) {
  set_time_limit(120s)
  var shown = stroked(moon, seed)

  // Six months pass, and then a pause lets the paths finish fading.
  for frame in 0..40 {
    played = Settings { ..chosen, pace: :fast, is_paused: frame >= 20, is_surveying: false }
    shown.run(played, 0.1, _ => {})
    shown.look(played, 0.1)
  }

  drawn = strands_of(shown, chosen).map(strand => Size(strand.extent.column))
  for speck in shown.sky.specks {
    ticks_lost = shown.sky.ticks - speck.last_tick
    if ticks_lost >= 3 * ticks_a_month { expect not drawn.has(speck.number) }

    // A stroke is gentle, so by now it shows over the flicked sheet only if the legend follows it.
    is_off_sheet = chosen.subject == :atlas and chosen.sheet == :flicked
    if is_off_sheet and chosen.spotlight is none { expect not drawn.has(speck.number) }
    if ticks_lost == 0 and chosen.outlook != :close and not is_off_sheet {
      expect drawn.has(speck.number)
    }
  }
}

test "a person's dust shows over the other sheet for its first month, and over its own for good" {
  (sheet, own_number) = each((Sheet.gentle, 0), (Sheet.flicked, 1))
  var shown = Sky(:medium)
  for _ in 0..200 { shown.tick() }
  circling = shown.moon.circular_orbit(orbit.moon_at * 1.02)
  shown.release(circling, :hand)
  shown.release(Motion { ..circling, velocity: circling.velocity * 0.9 }, :hand)
  shown.release(circling, :survey)

  // Halfway to the close-up, dust has both a tail and a wake.
  seen = Lens { ..World(:medium).viewpoint.lens(:medium, vec2(600, 600)), closeness: 0.5 }
  chosen = Settings { subject: :atlas, sheet }
  for age in 0..200 {
    now = Instant { tick: shown.ticks, lag: 0, first_recorded: 0 }
    expected: List<Int> = if age < 96 { [0, 1] } else { [own_number] }
    for drawn in [dust.tails(shown, now, seen, chosen), dust.wakes(shown, now, seen, chosen)] {
      expect drawn.map(strand => Int(strand.extent.column)) == expected
    }

    shown.tick()
  }
}

test "a strand leads to a body or the sky's edge just if its speck was lost" (
  moon: Moon,
  chosen: Settings,
  seed: u32,
) {
  set_time_limit(120s)
  played = Settings { ..chosen, pace: :steady, is_paused: false, is_surveying: false }
  var shown = stroked(moon, seed)
  var recorded: List<List<Speck>> = [shown.sky.specks]
  for _ in 0..30 {
    shown.run(played, 0.1, ticked => recorded.push(ticked.specks))
    shown.look(played, 0.1)
    for strand in strands_of(shown, played) {
      head = recorded[
        shown.sky.ticks - strand.extent.head_ticks_ago.to_int_clamped()
      ][strand.extent.column]
      has_stopped = shown.sky.specks[strand.extent.column].last_tick < shown.sky.ticks
      expect moon.is_lost(head.motion.at) == has_stopped
    }
  }
}

// Has what the GPU's recording would of a lone speck, whose `motions` are a tick apart.
data Tape { moon: Moon, motions: List<Motion> }

Tape is Recording {
  Extent = TickRange

  fn spot(self, range: TickRange, joint: Joint) -> Spot? {
    ticks_ago = joint.between(range.head_ticks_ago, range.tail_ticks_ago)
    piece = joint.piece_length(range.head_ticks_ago, range.tail_ticks_ago)
    interval = if ticks_ago <= paths.fine_ticks { 1 } else { paths.coarse_interval }
    rows = (F64(@motions.size - 1) - F64(ticks_ago)) / F64(interval)
    newer = @motions[rows.ceil().to_int_clamped() * interval]
    older = @motions[max(rows.floor().to_int_clamped(), 0) * interval]
    around = Curve { newer: Sample.of(newer), older: Sample.of(older), ticks: F32(interval) }
    Spot { at: try around.true_place(F32(rows.ceil() - rows), piece, F32(@moon.mass)), ticks_ago }
  }
}

fn taped(moon: Moon, start: Motion, ticks: Int) -> (Speck, Tape) {
  var shown = Sky(moon), tape = Tape { moon, motions: [start] }
  shown.release(start, :hand)
  for _ in 0..ticks {
    shown.tick()
    tape.motions.push(shown.specks[0].motion)
  }

  (shown.specks[0], tape)
}

fn Tape.true_place(self, ticks_ago: F32) -> Point {
  tick = @motions.size - 2 - ticks_ago.to_int_clamped()
  if tick < 0 { return @motions[0].at }
  path = fine_path(@moon, @motions[tick], 1, lag: F64(shading.fract(ticks_ago)))
  path[path.size - 1]
}

// Whether dust is drawn so near to its true place that it's on the same side of both bodies.
fn is_about_at(drawn: Point, real: Point, moon: Moon) -> Bool {
  // Where dust went inside a body can't be seen.
  (moon.is_lost(drawn) and moon.is_lost(real))
    or (drawn - real).length() < 0.06 * min((real - moon_at).length(), real.length())
}

test "a dot, and all that's drawn of its trail, are where the speck flew" (moon: Moon, seed: u32) {
  set_time_limit(120s)

  // These are tails, a wake and traced paths. The last has as few pieces for its span as any has.
  (span, pieces) = each((7, 8), (20, 8), (90, 240), (288, 1200), (760, 150))
  var rng = random.new(seed)
  (speck, tape) = taped(moon, motion_near_a_body(moon, edit rng), rng.below(span + 50))
  now = Instant { tick: tape.motions.size - 1, lag: F32(rng.float()), first_recorded: 0 }
  (strand, seen) = (strand_of(speck, moon, now, F32(span), shading.white, 1), closest_view(moon))
  drawn = drawing_of(Projector { recording: tape, seen, lag: now.lag }, strand, pieces)

  // Dust that hits the planet, or escapes, is drawn as taking all of its last tick to get there.
  if not (0.17 < speck.motion.at.length() < 5.0) { return }
  (head, tail) = (strand.extent.head_ticks_ago, strand.extent.tail_ticks_ago)
  expect is_about_at(drawn.dot, tape.true_place(head), moon)
  expect is_about_at(seen.place_under(head_of(speck, moon, now, seen)).to_f64(), drawn.dot, moon)
  if drawn.joints[0] is some(first) { expect (first - drawn.dot).length() * F64(seen.scale) < 1.0 }
  if head == tail { return }

  for piece in 0..pieces {
    (some(from), some(to)) = (drawn.joints[piece], drawn.joints[piece + 1]) else continue
    ticks_ago = mix(head, tail, (F32(piece) + 0.5) / F32(pieces))
    expect is_about_at(from.mix(to, 0.5), tape.true_place(ticks_ago), moon)
    expect distance_to(moon_at, from, to) > moon.radius
  }
}

// The true places of the joints that are left out of a trail that's `span` ticks long.
fn gaps_in_trail(moon: Moon, start: Motion, span: Int, pieces: Int) -> List<Point> {
  (speck, tape) = taped(moon, start, span + 20)
  now = Instant { tick: span + 20, lag: 0, first_recorded: 0 }
  strand = strand_of(speck, moon, now, F32(span), shading.white, 1)
  projector = Projector { recording: tape, seen: closest_view(moon), lag: 0 }
  var gaps = List<Point>()
  for number, joint in drawing_of(projector, strand, pieces).joints {
    ticks_ago =
      mix(strand.extent.head_ticks_ago, strand.extent.tail_ticks_ago, F32(number) / F32(pieces))
    if joint is none { gaps.push(tape.true_place(ticks_ago)) }
  }

  gaps
}

test "a wake or a traced path has gaps only close to a body" (moon: Moon, seed: u32) {
  set_time_limit(5m)
  (span, pieces) = each((90, 240), (288, 1200))
  var rng = random.new(seed)
  for gap in gaps_in_trail(moon, motion_near_a_body(moon, edit rng), span, pieces) {
    expect (gap - moon_at).length() < 0.75 * moon.reach() or gap.length() < 0.4
  }
}

test "the longest path of a tadpole or a horseshoe has no gaps, and nor has its tail" {
  (moon, degrees, distance) = each(
    (Moon.light, 180.0, 0.99),
    (Moon.medium, 180.0, 1.015),
    (Moon.medium, 70.5, 1.0),
    (Moon.heavy, 75.0, 1.0),
  )

  (span, pieces) = each((paths.all_ticks - 1, 1200), (20, 8))
  expect gaps_in_trail(moon, motion_at(moon, degrees, distance: distance), span, pieces).is_empty()
}
