// How each speck looks: a point of light in its class's color, with a short tail.
import shading { mix, saturate, smoothstep }
import ./guide
import ./history { Class }
import ./lens { Lens }
import ./settings { Settings }
import ./sky { Sky, Speck }
import ./strands { Instant, Strand }

// Against the stars everything moves quickly, so every tail lasts only this many ticks.
const shortest_tail = 4

pub fn tails(shown: Sky, now: Instant, seen: Lens, chosen: Settings) -> List<Strand> {
  reach = shown.moon.reach()
  shown.specks.filter_map(speck => {
    if speck.last_tick < now.tick { return none }

    // A person's own dust still shows over the atlas, so that they can see it land.
    if chosen.subject == :atlas and speck.source != :hand { return none }
    class = shown.census.class_of(speck.number)
    span = mix(tail_ticks(class), shortest_tail, seen.winding.sqrt())
    (boost, radius): (F32, F32) = if speck.source == :hand { (1.8, 1.3) } else { (1, 1) }
    light = brightness(class) * boost * presence(shown, speck) * nearness(speck, reach)
    Strand.of(speck, now, span, guide.color_of(class) * light, radius)
  })
}

// Goes from 0 to 1 as the survey sets a speck down, and back as its watch nears its end.
pub fn presence(shown: Sky, speck: Speck) -> F32 {
  arrived = if speck.source == :hand { 1 } else { F32(shown.ticks - speck.first_tick) / 48 }
  releases_left = speck.number + sky.capacity - shown.census.released()
  saturate(min(arrived, F32(releases_left) / 100))
}

// Dust that has been flung far from the moon's orbit is dimmed, so that it doesn't clutter the sky.
fn nearness(speck: Speck, reach: F64) -> F32 {
  if speck.source == :hand { return 1 }
  mix(1, 0.25, smoothstep(1.5, 4, F32((speck.motion.at.length() - 1.0).abs() / reach)))
}

table brightness(class: Class) -> F32 {
  :tadpole or :horseshoe => 0.26
  :borrowed              => 0.22
  :passing or :lost      => 0.11
  :undecided             => 0.1
}

// The moon's companions barely move in a turning view, so their tails need longer to show.
table tail_ticks(class: Class) -> F32 {
  :tadpole or :horseshoe => 30
  :undecided             => 12
  else                   => 7
}
