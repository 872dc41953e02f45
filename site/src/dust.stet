// How each speck looks: a point of light in its class's color, with a short tail.
import shading { Rgb, mix, saturate, smoothstep }
import ./census { Sheet }
import ./dots { Instant }
import ./guide
import ./history { Class }
import ./lens { Lens }
import ./orbit { moon_at, ticks_a_month }
import ./paths { TickRange }
import ./settings { Settings }
import ./sky { Sky, Speck }
import ./strands { Strand }

// Against the stars everything moves quickly, so every tail lasts only this many ticks.
const shortest_tail = 4

// Close up there's room for every speck near the moon to have a wake this many ticks long.
const wake_ticks = 90

// A speck that hits something flares for this many ticks.
const flare_ticks = 16

pub fn tails(shown: Sky, now: Instant, seen: Lens, chosen: Settings) -> List<Strand<TickRange>> {
  if seen.closeness == 1 { return [] }
  reach = shown.moon.reach()
  shown.specks.filter_map(speck => {
    ticks_lost = speck.ticks_since_loss(now.tick)
    if ticks_lost >= flare_ticks { return none }
    span = mix(tail_ticks(shown.census.class_of(speck.number)), shortest_tail, seen.winding.sqrt())
    color = (try light_of(shown, speck, chosen)) * (nearness(speck, reach) * (1 - seen.closeness))
    flare = F32(ticks_lost) / flare_ticks
    radius: F32 = if speck.source == :hand { 1.3 } else { 1 }
    dots.strand_of(speck, shown.moon, now, span, color * (1 - flare), radius + 3 * flare)
  })
}

pub fn wakes(shown: Sky, now: Instant, seen: Lens, chosen: Settings) -> List<Strand<TickRange>> {
  if seen.closeness == 0 { return [] }
  reach = shown.moon.reach()
  shown.specks.filter_map(speck => {
    strength = smoothstep(9, 4, F32((speck.motion.at - moon_at).length() / reach)) * seen.closeness
    if strength == 0 or speck.ticks_since_loss(now.tick) >= wake_ticks { return none }

    // A person's specks come in clouds, whose wakes overlap.
    share: F32 = if speck.source == :hand { 0.25 } else { 1.3 }
    dots.strand_of(
      speck,
      shown.moon,
      now,
      wake_ticks,
      (try light_of(shown, speck, chosen)) * strength * share,
      1.4,
    )
  })
}

// Only a person's own dust shows over the atlas, so that they can see it land. On the other sheet
// it soon goes, since dust that rests there would be taken for tiles.
fn shows_over(sheet: Sheet, shown: Sky, speck: Speck) -> Bool {
  is_new = speck.ticks_since_release(shown.ticks) < ticks_a_month
  speck.source == :hand and (is_new or shown.census.entries[speck.number].sheet == sheet)
}

fn light_of(shown: Sky, speck: Speck, chosen: Settings) -> Rgb? {
  if chosen.subject == :atlas and not shows_over(chosen.sheet, shown, speck) { return none }
  class = shown.census.class_of(speck.number)
  is_shaded = (chosen.spotlight is some(spotlight) and spotlight.class != class)
    or (chosen.picked is some(number) and number != speck.number)
  emphasis: F32 = if is_shaded { 0.1 } else if speck.source == :hand { 2.2 } else { 1 }
  guide.color_of(class) * (brightness(class) * emphasis * presence(shown, speck))
}

// Goes from 0 to 1 as the survey sets a speck down, and back as its watch nears its end.
pub fn presence(shown: Sky, speck: Speck) -> F32 {
  arrived = if speck.source == :hand { 1 } else { F32(speck.ticks_since_release(shown.ticks)) / 48 }
  releases_left = speck.number + sky.capacity - shown.census.released()
  saturate(min(arrived, F32(releases_left) / 100))
}

// Dust that has been flung far from the moon's orbit is dimmed, so that it doesn't clutter the sky.
fn nearness(speck: Speck, reach: F64) -> F32 {
  if speck.source == :hand { return 1 }
  mix(1, 0.25, smoothstep(1.5, 4, F32((speck.motion.at.length() - 1.0).abs() / reach)))
}

table brightness(class: Class) -> F32 {
  :tadpole or :horseshoe => 0.26
  :borrowed              => 0.22
  :passing or :lost      => 0.11
  :undecided             => 0.1
}

// The moon's companions barely move in a turning view, so their tails need longer to show.
table tail_ticks(class: Class) -> F32 {
  :tadpole or :horseshoe => 20
  :undecided             => 12
  else                   => 7
}
