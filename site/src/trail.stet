// The path behind a replay. The sky's own recording has only the last months of the specks that are
// still there, so this is flown afresh from the replay's monthly moments.
import gpu
import graphics { RenderPass }
import shading { Rgba, Vec2, floor, mix, vec2, white }
import ./guide
import ./lens { Lens }
import ./orbit { ticks_a_month }
import ./paths
import ./replay { Moment, Replay }
import ./strands { Projector, Recording, Strand }

// A trail fades out over this long, or over this many times the moon's distance if that's sooner.
// That shows a whole horseshoe, and keeps dust that laps the planet from filling the sky.
const months_in_a_trail = 60
const longest_trail = 20

const pieces_in_a_tick = 3

// A stretch has a place and a velocity for each tick of its month. `number` is their speck's.
pub type Trail { number: Size? = none, stretches: Map<Size, List<Rgba>> = Map() }

pub fn Trail.new() -> Trail { Trail {} }

// Flies the months that are missing, from the latest back, until that has taken `most_steps`.
pub fn Trail.follow(edit self, flight: Replay, most_steps: Size) {
  if @number != flight.number { self = Trail { number: flight.number } }
  latest = flight.now.month()
  earliest = max(latest - months_in_a_trail, 0)
  @stretches.retain((month, _) => earliest <= month <= latest)

  var steps = 0
  for month in reverse earliest..=latest {
    if steps < most_steps and not @stretches.has(month) {
      @stretches[month] = stretch_from(flight.months[month], edit steps)
    }
  }
}

fn stretch_from(first: Moment, edit steps: Int) -> List<Rgba> {
  var moment = first, stretch = List<Rgba>()
  while stretch.size < ticks_a_month and not moment.history.is_lost {
    stretch.push(paths.pixel_of(moment.motion))
    steps += moment.fly()
  }

  stretch
}

// The places at each tick up to this moment, for as far back as they're known.
fn Trail.places_up_to(self, now: Moment) -> List<Rgba> {
  var first = now.month() + 1, places = List<Rgba>()
  while first > 0 and @stretches.has(first - 1) { first -= 1 }
  for month in first..=now.month() {
    places.extend(@stretches[month][..min(now.ticks - month * ticks_a_month, ticks_a_month)])
  }

  places.push(paths.pixel_of(now.motion))
  places
}

// How many ticks the trail fades over.
fn span_of(places: [Rgba]) -> F32 {
  var length: F32 = 0
  for tick in reverse 1..places.size {
    // Loops round the moon count for more, or hundreds of them would pile up into a white ring.
    to_moon = max((places[tick].rg() - vec2(1, 0)).length(), 0.001)
    length += (places[tick].rg() - places[tick - 1].rg()).length() * max(0.2 / to_moon, 1)
    if length > longest_trail { return F32(places.size - tick) }
  }

  // A young trail is faded as though it had kept its average speed, so that the span never jumps.
  min(F32(places.size) * longest_trail / max(length, 0.001), months_in_a_trail * ticks_a_month)
}

// Draws the path, and the speck as it was `lag` of a tick before this moment.
pub fn Trail.draw(self, edit pass: RenderPass, now: Moment, lag: F32, seen: Lens) {
  (projector, strand, pieces) = @ribbon(now, lag, seen)
  projector.draw(edit pass, [strand], pieces)
}

fn Trail.ribbon(self, now: Moment, lag: F32, seen: Lens) -> (Projector<Track>, Strand, u16) {
  places = @places_up_to(now)

  // Against the stars a path laps itself every month, so it's shortened.
  span = mix(span_of(places), 1.5 * ticks_a_month, seen.winding.pow(0.3))
  (head, tail) = (min(lag, F32(places.size - 1)), min(span, F32(places.size - 1)))
  color = guide.color_of(now.history.class()).mix(white, 0.15) * 1.8
  projector = Projector { recording: Track { places: gpu.Buffer.of(places) }, seen, lag: head }
  strand = Strand { column: 0, head, tail, span, color, radius: 2.3 }
  (projector, strand, u16(places.size * pieces_in_a_tick))
}

// One speck's places on the GPU, a tick apart and with the latest last.
data Track { places: gpu.Buffer<Rgba> }

Track is Recording {
  fn place(self, _column: u32, ticks_ago: F32) -> Vec2 {
    paths.between(@load(ticks_ago), @load(ticks_ago + 1), ticks_ago - floor(ticks_ago), 1)
  }
}

fn Track.load(self, ticks_ago: F32) -> Rgba {
  all = @places.items()
  all.get(all.size - 1 - ticks_ago.to_int_clamped(0, all.size - 1)) else shading.transparent
}
