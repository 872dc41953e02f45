import vectors { vec2 }
import ./history { Class }
import ./staging
import ./viewpoint { Viewpoint }

test "a person's speck isn't drawn five months after it hit the moon" {
  var shown = Sky(:medium), traced = Tracers()
  shown.release(shown.moon.circular_orbit(vec2(1.06, 0.149)), :hand)
  for _ in 0..6 * ticks_a_month {
    shown.tick()
    traced.update(shown, Settings {}, 0.02)
  }

  now = Instant { tick: shown.ticks, lag: 0, first_recorded: 0 }
  expect shown.census.class_of(0) == :lost
  expect traced.strands(shown, now, Viewpoint().lens(:medium, vec2(600, 600))).is_empty()
}

test "a lost speck can be chosen for a month, and is followed until three have passed" {
  var shown = Sky(:medium), following = Tracers()
  staging.drop_on_planet(edit shown, 1)
  chosen = Settings { spotlight: Spotlight { class: :lost } }
  for ticks in 1..=300 {
    shown.tick()
    var fresh = Tracers()
    fresh.update(shown, chosen, 1.0)
    following.update(shown, chosen, 1.0)
    expect (fresh.specimen == 0) == (ticks <= 96) and (following.specimen == 0) == (ticks < 288)
  }
}

test "showing another doesn't show the same speck, after a new one is ranked above it" {
  var shown = Sky(:medium), traced = Tracers(), followed = List<Size?>()
  for skipped in 0..3 {
    shown.release(shown.moon.circular_orbit(vec2(0.5, 0.87)), :hand)
    traced.update(shown, Settings { spotlight: Spotlight { class: :undecided, skipped } }, 0.02)
    followed.push(traced.specimen)
  }

  expect followed == [0, 1, 0]
}

// Before each press, a speck is released at this distance from the planet, and some ticks pass.
data Lull { hundredths: u8, ticks: u8 }

test "showing another follows a different speck of the class, if one is flying" (
  lulls: List<Lull>,
) {
  class = each(Class.undecided, :passing)
  var shown = Sky(:medium), traced = Tracers()
  for skipped, lull in lulls {
    shown.release(shown.moon.circular_orbit(vec2(0.0, F64(lull.hundredths) / 100.0)), :hand)
    for _ in 0..lull.ticks { shown.tick() }

    before = traced.specimen
    traced.update(shown, Settings { spotlight: Spotlight { class, skipped } }, 0.02)
    flying = shown.specks.filter(speck => speck.last_tick == shown.ticks).map(speck => speck.number)
    if flying.any(number => number != before and shown.census.class_of(number) == class) {
      expect traced.specimen != before
      expect traced.specimen.map(number => shown.census.class_of(number)) == class
    }
  }
}
