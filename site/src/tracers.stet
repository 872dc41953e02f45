// The few specks whose long paths are drawn. Their paths fade in and out as the shortlist changes.
import shading { Rgb, mix }
import ./dots { Instant }
import ./dust
import ./guide
import ./lens { Lens }
import ./orbit { ticks_a_month }
import ./paths { TickRange }
import ./settings { Settings, Spotlight }
import ./shortlist
import ./sky { Sky }
import ./strands { Strand, highlight, highlight_radius, span_against_stars }

const seconds_between_choices = 0.3
const seconds_to_fade = 1.0
const short_span = 3 * ticks_a_month
const specimens_to_choose_from = 200

// `glow` runs from 0 to 1, and `span` is the path's length in ticks.
data Tracer { glow: F64 = 0.0, span: F32 }

// These go by the specks' numbers. A path fades in while it's `wanted`, and is `showing` until it
// has faded out. The `specimen` is the one speck that the spotlight follows.
pub type Tracers {
  wanted: List<Size> = [],
  showing: Map<Size, Tracer> = Map(),
  until_choice: F64 = 0.0,
  spotlight: Spotlight? = none,
  brightness: F32 = 0,
  pub readonly specimen: Size? = none,
}

pub fn Tracers.new() -> Tracers { Tracers {} }

pub fn Tracers.update(edit self, shown: Sky, chosen: Settings, seconds: F64) {
  @brightness = brightness_for(chosen)
  @until_choice -= seconds
  if @until_choice <= 0.0 or chosen.spotlight != @spotlight { @choose(shown, chosen) }

  for number, edit tracer in @showing {
    change = (if @wanted.has(number) { seconds } else { -seconds }) / seconds_to_fade
    tracer.glow = min(tracer.glow + change, 1.0)
    tracer.span = mix(tracer.span, span_of(shown, number), F32(min(seconds * 4.0, 1.0)))
  }

  @showing.retain((_, tracer) => tracer.glow >= 0.0)
}

// A picked speck's cloud may have many paths on top of one another, so they're dimmed the most.
fn brightness_for(chosen: Settings) -> F32 {
  if chosen.picked is not none { 0.03 } else if chosen.spotlight is not none { 0.16 } else { 0.5 }
}

fn Tracers.choose(edit self, shown: Sky, chosen: Settings) {
  if chosen.spotlight != @spotlight or not @is_specimen_good(shown) {
    @spotlight = chosen.spotlight
    @specimen = if chosen.spotlight is some(spotlight) {
      next_specimen(shown, spotlight, @specimen)
    } else {
      none
    }
  }

  @until_choice = seconds_between_choices
  @wanted = shortlist.to_trace(shown, chosen)
  if @specimen is some(number) { @wanted.push(number) }
  for number in @wanted {
    if not @showing.has(number) { @showing[number] = Tracer { span: span_of(shown, number) } }
  }
}

fn Tracers.is_specimen_good(self, shown: Sky) -> Bool {
  number = @specimen else return false
  speck = shown.speck(number) else return false
  shown.census.class_of(number) == @spotlight?.class and shortlist.can_keep_following(shown, speck)
}

// The ranking shifts as dust comes and goes, so this goes on from the last one if it's still there.
fn next_specimen(shown: Sky, spotlight: Spotlight, last: Size?) -> Size? {
  best = shortlist.examples(shown, spotlight.class, specimens_to_choose_from)
  if best.is_empty() { return none }
  place = best.find_where(number => number == last).map(found => found + 1) else spotlight.skipped
  best[place % best.size]
}

pub fn Tracers.strands(self, shown: Sky, now: Instant, seen: Lens) -> List<Strand<TickRange>> {
  var all = List<Strand<TickRange>>()
  for number, tracer in @showing {
    speck = shown.speck(number) else continue
    color = guide.color_of(shown.census.class_of(number))
    (light, radius): (Rgb, F32) = if number == @specimen {
      (highlight(color), highlight_radius)
    } else {
      (color * @brightness, 1.4)
    }

    // Against the stars a path covers itself, so it's dimmed too.
    span = mix(tracer.span, span_against_stars, seen.winding)
    strength = mix(1, 0.6, seen.tangle()) * F32(tracer.glow) * dust.presence(shown, speck)
    all.push(dots.strand_of(speck, shown.moon, now, span, light * strength, radius))
  }

  all
}

// How many ticks of a speck's path to draw.
fn span_of(shown: Sky, number: Size) -> F32 {
  past = shown.census.entries[number].history
  sways = match past.class() {
    :tadpole => 2.3
    :horseshoe | :undecided => 3.7
    else => return short_span
  }

  // What a speck did before it last passed the moon is no part of its shape, and so has faded.
  months = min(sways * shown.moon.sway_months(), 1.5 * F64(past.swing.months + 1))
  min(F32(months) * ticks_a_month, paths.all_ticks - 1)
}
