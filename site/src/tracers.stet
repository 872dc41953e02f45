// Picks the few specks whose long paths are drawn, and fades those paths in and out.
import shading { mix }
import ./dust
import ./guide
import ./history { Class }
import ./lens { Lens }
import ./orbit { moon_at, ticks_a_month }
import ./paths
import ./settings { Settings }
import ./sky { Sky, Speck }
import ./strands { Instant, Strand }
import ./viewpoint { Outlook }
import ./swing

const seconds_between_picks = 0.3
const seconds_to_fade = 1.0

// One in every so many of a person's own specks is traced, and only the latest of those.
const hand_interval = 16
const most_by_hand = 9

// `glow` runs from 0 to 1, and `span` is the path's length in ticks.
data Tracer { glow: F64 = 0.0, span: F32 }

// Both fields go by the specks' numbers.
pub type Tracers {
  picked: List<Size> = [],
  showing: Map<Size, Tracer> = Map(),
  until_pick: F64 = 0.0,
}

pub fn Tracers.new() -> Tracers { Tracers {} }

pub fn Tracers.update(edit self, shown: Sky, chosen: Settings, seconds: F64) {
  @until_pick -= seconds
  if @until_pick <= 0.0 {
    (@picked, @until_pick) = (pick(shown, chosen), seconds_between_picks)
  }

  for number in @picked {
    if not @showing.has(number) {
      @showing[number] = Tracer { span: span_of(shown.census.class_of(number)) }
    }
  }

  for number, edit tracer in @showing {
    change = (if @picked.has(number) { seconds } else { -seconds }) / seconds_to_fade
    tracer.glow = min(tracer.glow + change, 1.0)
    tracer.span =
      mix(tracer.span, span_of(shown.census.class_of(number)), F32(min(seconds * 4.0, 1.0)))
  }

  @showing.retain((_, tracer) => tracer.glow > 0.0)
}

pub fn Tracers.strands(self, shown: Sky, now: Instant, seen: Lens) -> List<Strand> {
  var all = List<Strand>()
  for number, tracer in @showing {
    speck = shown.speck(number) else continue

    // Against the stars a path laps itself every month, so it's shortened and dimmed.
    span = mix(tracer.span, min(tracer.span, 1.5 * ticks_a_month), seen.winding)
    light = mix(0.5, 0.3, seen.winding.pow(0.3)) * F32(tracer.glow) * dust.presence(shown, speck)
    all.push(
      Strand.of(speck, now, span, guide.color_of(shown.census.class_of(number)) * light, 1.4)
    )
  }

  all
}

fn pick(shown: Sky, chosen: Settings) -> List<Size> {
  if chosen.subject == :atlas { return [] }
  by_hand =
    shown.specks.filter(speck => speck.source == :hand and speck.number % hand_interval == 0)
  var picked = by_hand[max(by_hand.size - most_by_hand, 0)..].map(speck => speck.number)
  for class in Class.all {
    picked.append(examples(shown, class, quota(class, chosen.outlook)))
  }

  picked
}

// The numbers of the best specks of a class to show, with the best first.
fn examples(shown: Sky, class: Class, count: Size) -> List<Size> {
  if count == 0 { return [] }
  var ranked = List<(F64, Size)>()
  for speck in shown.specks {
    if shown.census.class_of(speck.number) == class {
      ranked.push((rank(shown, speck, class), speck.number))
    }
  }

  ranked.sort_by(pair => pair.0)
  ranked.truncate(count)
  ranked.map(pair => pair.1)
}

// Lower is better. A speck's lot never changes, so the picks seldom do.
fn rank(shown: Sky, speck: Speck, class: Class) -> F64 {
  lot = (F64(speck.number) * 0.618034).floor_mod(1.0)
  reach = shown.moon.reach()
  is_typical = match class {
    :horseshoe => is_gentle(shown.census.entries[speck.number].history.swing, reach)
    :borrowed => (speck.motion.at - moon_at).length() < 3.0 * reach
    else => true
  }

  months_gone = (shown.ticks - speck.last_tick) / ticks_a_month
  lot + (if is_typical { 0.0 } else { 1.0 }) + 2.0 * F64(months_gone)
}

// A horseshoe that turns close to the moon is left wobbling so much that its shape is hard to see.
fn is_gentle(swung: swing.Swing, reach: F64) -> Bool {
  swung.low_turn is some(turn) and F64(turn.at.bearing).to_radians() > 5.3 * reach
}

table quota(class: Class, outlook: Outlook) -> Size {
  :tadpole   | _      => 10
  :horseshoe | _      => 4
  :borrowed  | _      => 4
  :passing   | :stars => 10
  _          | _      => 0
}

table span_of(class: Class) -> F32 {
  :horseshoe or :undecided       => paths.all_ticks - 1
  :tadpole                       => 40 * ticks_a_month
  :borrowed or :passing or :lost => 3 * ticks_a_month
}
