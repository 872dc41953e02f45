import random
import ./orbit { Moon, Point, fine_path, moon_at }
import ./sky { Sky }
import ./staging { doomed, motion_at, motion_near_a_body, set_down }
import ./strands { Drawing, closest_view, distance_to, drawing_of }

const plenty = 1_000_000

// The places at whole ticks, from the earliest on.
fn Trail.places(self) -> List<Sample> {
  @knots
    .filter(knot => knot.ticks_ago == knot.ticks_ago.floor())
    .map(knot => knot.sample)
    .reversed()
}

test "a trail has the places that its speck flew through, up to the replay's moment" {
  var watched = Sky(:medium), flown = List<Sample>()
  set_down(edit watched, 180.5, distance: 1.02)
  for _ in 0..=100 * ticks_a_month {
    flown.push(Sample.of(watched.specks[0].motion))
    watched.tick()
  }

  var flight = Replay(watched, 0), trail = Trail()
  for (tick, first) in [
    (9600, 3840), (0, 0), (1, 0), (96, 0), (7000, 1152), (6999, 1152), (95, 0),
  ] {
    flight.seek(tick, plenty)
    trail.follow(flight, plenty)
    expect trail.places() == flown[first..=tick]
  }

  // With little time to spare, the nearest part comes first.
  flight.seek(9600, plenty)
  for months in 0..3 {
    trail.follow(flight, 1)
    expect trail.places() == flown[9600 - months * 96..=9600]
  }
}

test "a trail leads from the start to the loss, whichever speck was picked before" {
  var watched = doomed(each(orbit.Loss.all)), trail = Trail()
  staging.drop_on_planet(edit watched, 1)
  watched.tick()
  for number in [0, 1, 0] {
    var flight = Replay(watched, number)
    flight.seek(watched.ticks_of(number), plenty)
    trail.follow(flight, plenty)
    (knots, speck) = (trail.knots, watched.specks[number])
    expect knots.first()?.sample.at == speck.motion.at.to_f32()

    // Dust that escapes flies so far that its start has faded.
    if orbit.loss_at(speck.motion.at) == :escaped {
      expect knots[knots.size - 1].ticks_ago >= trail.span()
    } else {
      expect knots.last()?.ticks_ago == F32(watched.ticks_of(number))
      expect knots.last()?.sample == Sample.of(speck.start)
    }
  }
}

// How many months of its path a speck's trail shows.
fn months_shown(degrees: F64, distance: F64, month: Size) -> Text {
  var watched = Sky(:medium), trail = Trail()
  set_down(edit watched, degrees, distance: distance)
  var flight = Replay(watched, 0)
  flight.seek(month * ticks_a_month, plenty)
  trail.follow(flight, plenty)
  (trail.span() / ticks_a_month).to_fixed(1)
}

test months_shown {
  70.5, 1.0, 100  => "60.0"

  // This laps the planet backward, at 0.65 of the moon's rate, so 20 units take it 2.5 months.
  180.0, 2.0, 100 => "2.5"
  180.0, 2.0, 1   => "2.5"

  // This goes round the moon 39 times a month, and 16 loops show. By distance alone, 12 months
  // would.
  0.0, 1.0068, 10 => "0.4"
}

fn replay_drawn(moon: Moon, start: orbit.Motion, ticks: Size, lag: F32) -> Drawing {
  var watched = Sky(moon), trail = Trail()
  watched.release(start, :hand)
  var flight = Replay(watched, 0)
  flight.seek(ticks, plenty)
  trail.follow(flight, plenty)
  (projector, strand, pieces) =
    trail.ribbon(flight.now, if flight.now.ticks == ticks { lag } else { 0 }, closest_view(moon))
  drawing_of(projector, strand, pieces)
}

fn Drawing.whole_path(self) -> List<Point> {
  @joints.map(joint => joint else panic("a replay's path has a gap"))
}

// A graze of under a thousandth of a body's radius can't be seen.
fn goes_through_a_body(moon: Moon, from: Point, to: Point) -> Bool {
  distance_to(moon_at, from, to) < 0.999 * moon.radius
    or distance_to(Point.zero(), from, to) < 0.999 * 0.17
}

test "at the greatest zoom, a replay is drawn within a pixel of its flight" (
  moon: Moon,
  seed: u32,
) {
  set_time_limit(120s)
  var rng = random.new(seed)
  start = motion_near_a_body(moon, edit rng)
  (ticks, lag) = (1 + rng.below(each(20, 200)), F32(rng.float()))
  (drawn, flown) = (replay_drawn(moon, start, ticks, lag), fine_path(moon, start, ticks, lag: lag))
  path = drawn.whole_path()
  expect (drawn.dot - path[0]).length() < 1e-6

  closest_scale = F64(closest_view(moon).scale)

  // Both are walked back together. Where the path ends inside a body, it can't be seen.
  var place = flown.size - 1, from = flown[place]
  for to in path {
    if moon.is_lost(to) and moon.is_lost(from) { continue }

    // Close up shows only the moon's surroundings, and the other views zoom to under 2,000 pixels.
    pixel = 1.0 / if (to - moon_at).length() < 3.0 * moon.reach() { closest_scale } else { 2000.0 }
    while distance_to(to, flown[place], flown[max(place - 1, 0)]) > 0.2 / closest_scale {
      place -= 1
      expect place >= 0 and distance_to(flown[place], from, to) < pixel
    }

    expect moon.is_lost(from) or not goes_through_a_body(moon, from, to)
    from = to
  }

  // It goes back to the start, unless it has circled many times or flown far.
  if not moon.is_lost(start.at) and crossings_of(path).size <= 12 {
    length = List.filled_by(path.size - 1, joint => (path[joint + 1] - path[joint]).length()).sum()
    expect (from - start.at).length() < 1e-5 or length > 10.0
  }
}

// Where a path crosses the line through both bodies, from the start on.
fn crossings_of(path: [Point]) -> List<F64> {
  var found = List<F64>()
  for joint in reverse 1..path.size {
    (from, to) = (path[joint], path[joint - 1])
    if (from.y < 0.0) != (to.y < 0.0) { found.push(from.mix(to, from.y / (from.y - to.y)).x) }
  }

  found
}

test "a replay crosses the line through the moon where its speck did" {
  drawn = replay_drawn(:medium, motion_at(:medium, 8.0, distance: 1.08), ticks_a_month, 0)
  [first, second, third] = crossings_of(drawn.whole_path()) else panic("it crosses three times")
  expect [first.to_fixed(3), second.to_fixed(4), third.to_fixed(3)] == ["1.043", "0.9973", "1.050"]
}

test "the replay of a circle is a circle, to within 2% of its radius" {
  (moon, radius) = each((Moon.medium, 0.0045), (Moon.light, 0.0016), (Moon.heavy, 0.0072))
  start = motion_at(moon, 0.0, distance: 1.0 + radius)
  path = replay_drawn(moon, start, each(6, 96, 500), 0.3).whole_path()
  expect crossings_of(path).size >= 8
  for joint in 1..path.size {
    expect (path[joint] - moon_at).length() < 1.02 * radius
    expect distance_to(moon_at, path[joint - 1], path[joint]) > 0.98 * radius
  }
}
