// Checks the strands that a frame draws against the dust that's in the sky.
import random
import ./census { Sheet }
import ./dust
import ./orbit { Moon, Motion, Point, fine_path, moon_at }
import ./settings { Settings }
import ./sky { Sky }
import ./staging { motion_near_a_body }
import ./viewpoint { Viewpoint }
import ./world { World }

// This has dust from a few strokes, most of them near enough to the moon for some of it to crash.
fn stroked(moon: Moon, seed: u32) -> World {
  var shown = World(moon), rng = random.new(seed)
  seen = shown.viewpoint.lens(moon, vec2(600, 600))
  for spread in [60.0, 60.0, 60.0, 300.0] {
    at = vec2(F32(300.0 + spread * (rng.float() - 0.5)), F32(80.0 + spread * rng.float()))
    shown.sprinkle(:stroke(at, at + vec2(36, 0)), seen)
  }

  shown
}

fn strands_of(shown: World, chosen: Settings) -> List<Strand> {
  (watched, seen) = (shown.sky, shown.viewpoint.lens(shown.sky.moon, vec2(600, 600)))
  now = Instant { tick: watched.ticks, lag: 0, first_recorded: 0 }
  shown.traced.strands(watched, now, seen)
    + dust.wakes(watched, now, seen, chosen)
    + dust.tails(watched, now, seen, chosen)
}

test "a person's dust is drawn while it flies, and not once it's long gone" (
  moon: Moon,
  chosen: Settings,
  seed: u32,
) {
  set_time_limit(120s)
  var shown = stroked(moon, seed)

  // Six months pass, and then a pause lets the paths finish fading.
  for frame in 0..40 {
    played = Settings { ..chosen, pace: :fast, is_paused: frame >= 20, is_surveying: false }
    shown.run(played, 0.1, _ => {})
    shown.look(played, 0.1)
  }

  drawn = strands_of(shown, chosen).map(strand => Size(strand.column))
  for speck in shown.sky.specks {
    ticks_lost = shown.sky.ticks - speck.last_tick
    if ticks_lost >= 3 * ticks_a_month { expect not drawn.has(speck.number) }

    // A stroke is gentle, so by now it shows over the flicked sheet only if the legend follows it.
    is_off_sheet = chosen.subject == :atlas and chosen.sheet == :flicked
    if is_off_sheet and chosen.spotlight is none { expect not drawn.has(speck.number) }
    if ticks_lost == 0 and chosen.outlook != :close and not is_off_sheet {
      expect drawn.has(speck.number)
    }
  }
}

test "a person's dust shows over the other sheet for its first month, and over its own for good" {
  (sheet, own_number) = each((Sheet.gentle, 0), (Sheet.flicked, 1))
  var shown = Sky(:medium)
  for _ in 0..200 { shown.tick() }
  circling = shown.moon.circular_orbit(orbit.moon_at * 1.02)
  shown.release(circling, :hand)
  shown.release(Motion { ..circling, velocity: circling.velocity * 0.9 }, :hand)
  shown.release(circling, :survey)

  // Halfway to the close-up, dust has both a tail and a wake.
  seen = Lens { ..World(:medium).viewpoint.lens(:medium, vec2(600, 600)), closeness: 0.5 }
  chosen = Settings { subject: :atlas, sheet }
  for age in 0..200 {
    now = Instant { tick: shown.ticks, lag: 0, first_recorded: 0 }
    expected: List<Int> = if age < 96 { [0, 1] } else { [own_number] }
    for drawn in [dust.tails(shown, now, seen, chosen), dust.wakes(shown, now, seen, chosen)] {
      expect drawn.map(strand => Int(strand.column)) == expected
    }

    shown.tick()
  }
}

test "a strand leads to a body or the sky's edge just if its speck was lost" (
  moon: Moon,
  chosen: Settings,
  seed: u32,
) {
  set_time_limit(120s)
  played = Settings { ..chosen, pace: :steady, is_paused: false, is_surveying: false }
  var shown = stroked(moon, seed)
  var recorded: List<List<Speck>> = [shown.sky.specks]
  for _ in 0..30 {
    shown.run(played, 0.1, ticked => recorded.push(ticked.specks))
    shown.look(played, 0.1)
    for strand in strands_of(shown, played) {
      head = recorded[shown.sky.ticks - strand.head.to_int_clamped()][strand.column]
      has_stopped = shown.sky.specks[strand.column].last_tick < shown.sky.ticks
      expect moon.is_lost(head.motion.at) == has_stopped
    }
  }
}

// Close up and zoomed all the way in, in a window of 1280 by 720.
pub fn closest_view(moon: Moon) -> Lens {
  var eye = Viewpoint()
  for _ in 0..100 { eye.glide(:close, false, 0.1, 0.0) }
  eye.lens(moon, vec2(936, 720)).enlarged(8, vec2(0.5, 0.5))
}

// The places in the sky that are under a strand's dot, and under each joint of its ribbon from the
// head back. A joint that's left out is none.
pub data Drawing { dot: Point, joints: List<Point?> }

pub fn drawing_of<R: Recording>(projector: Projector<R>, strand: Strand, pieces: Int) -> Drawing {
  seen = projector.seen
  joints = List.filled_by(pieces + 1, joint => {
    (clipped, _) = projector.corner(Strand { ..strand, radius: 0 }, u32(2 * joint), F32(pieces))
    some(seen.place_under(vec2(1 + clipped.x, 1 - clipped.y) * seen.size / 2).to_f64())
  })

  Drawing {
    dot: seen.place_under(projector.point(projector.recording.spot(strand.column, strand.head)))
      .to_f64(),
    joints,
  }
}

pub fn distance_to(at: Point, from: Point, to: Point) -> F64 {
  share = (at - from).dot(to - from) / max((to - from).length_squared(), 1e-30)
  (from.mix(to, share.clamp(0.0, 1.0)) - at).length()
}

// A graze of under a thousandth of a body's radius can't be seen.
pub fn goes_through_a_body(moon: Moon, from: Point, to: Point) -> Bool {
  distance_to(moon_at, from, to) < 0.999 * moon.radius
    or distance_to(Point.zero(), from, to) < 0.999 * 0.17
}

// Has what the GPU's recording would of a lone speck, whose `motions` are a tick apart.
data Tape { moon: Moon, motions: List<Motion> }

Tape is Recording {
  fn spot(self, _column: u32, ticks_ago: F32) -> Spot {
    interval = if ticks_ago <= paths.fine_ticks { 1 } else { paths.coarse_interval }
    rows = (F64(@motions.size - 1) - F64(ticks_ago)) / F64(interval)
    row = rows.ceil().to_int_clamped()
    (newer, older) = (@motions[row * interval], @motions[max(row - 1, 0) * interval])
    share = F32(rows.ceil() - rows)
    at = paths.between(paths.pixel_of(newer), paths.pixel_of(older), share, F32(interval))
    Spot { at, ticks_ago }
  }
}

fn Tape.true_place(self, ticks_ago: F32) -> Point {
  tick = @motions.size - 2 - ticks_ago.to_int_clamped()
  if tick < 0 { return @motions[0].at }
  path = fine_path(@moon, @motions[tick], 1, lag: F64(shading.fract(ticks_ago)))
  path[path.size - 1]
}

// Whether dust is drawn so near to its true place that it's on the same side of the moon.
fn is_about_at(drawn: Point, flown: Point, moon: Moon) -> Bool {
  // Where dust went inside a body can't be seen.
  (moon.is_lost(drawn) and moon.is_lost(flown))
    or (drawn - flown).length() < 0.06 * (flown - moon_at).length()
}

test "a dot, and all that's drawn of its trail, are where the speck flew" (moon: Moon, seed: u32) {
  set_time_limit(120s)

  // These are tails, a wake and traced paths. The last has as few pieces for its span as any has.
  (span, pieces) = each((7, 8), (20, 8), (90, 240), (288, 1200), (760, 150))
  var shown = Sky(moon), rng = random.new(seed)
  shown.release(motion_near_a_body(moon, edit rng), :hand)
  var tape = Tape { moon, motions: [shown.specks[0].motion] }
  for _ in 0..rng.below(span + 50) {
    shown.tick()
    tape.motions.push(shown.specks[0].motion)
  }

  (speck, seen) = (shown.specks[0], closest_view(moon))
  now = Instant { tick: shown.ticks, lag: F32(rng.float()), first_recorded: 0 }
  strand = Strand.of(speck, now, F32(span), shading.white, 1)
  drawn = drawing_of(Projector { recording: tape, seen, lag: now.lag }, strand, pieces)

  // Dust that hits the planet, or escapes, is drawn as taking all of its last tick to get there.
  if not (0.17 < speck.motion.at.length() < 5.0) { return }
  expect is_about_at(drawn.dot, tape.true_place(strand.head), moon)
  expect is_about_at(seen.place_under(head_of(speck, now, seen)).to_f64(), drawn.dot, moon)
  if drawn.joints[0] is some(head) { expect (head - drawn.dot).length() * F64(seen.scale) < 1.0 }
  if strand.head == strand.tail { return }

  for piece in 0..pieces {
    (some(from), some(to)) = (drawn.joints[piece], drawn.joints[piece + 1]) else continue
    ticks_ago = mix(strand.head, strand.tail, (F32(piece) + 0.5) / F32(pieces))
    expect is_about_at(from.mix(to, 0.5), tape.true_place(ticks_ago), moon)
    expect not goes_through_a_body(moon, from, to)
  }
}
