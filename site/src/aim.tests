import shading { direction, vec2 }
import ./orbit { Point }
import ./staging { drop_on_planet, fly_alone, motion_at, run, set_down, tadpole_and_passer_by }
import ./viewpoint { Outlook, Viewpoint }

// The canvas is this size in a window of 1200 by 760.
fn lens_for(outlook: Outlook) -> Lens {
  var eye = Viewpoint()
  for _ in 0..100 { eye.glide(outlook, true, 0.1, 0.003) }
  eye.lens(:medium, vec2(856, 760))
}

fn tile_at(at: Vec2, shown: Sky, seen: Lens, sheet: Sheet = :gentle) -> Size? {
  now = Instant { tick: shown.ticks, lag: 1, first_recorded: 0 }
  Question { at, subject: :atlas, sheet }.speck_in(shown, now, seen)
}

fn dust_at(at: Vec2, shown: Sky, seen: Lens, lag: F32 = 0, first_recorded: Size = 0) -> Size? {
  now = Instant { tick: shown.ticks, lag, first_recorded }
  Question { at, subject: :dust, sheet: :gentle }.speck_in(shown, now, seen)
}

fn drawn(at: Point, seen: Lens) -> Vec2 { seen.project(at.to_f32()) }

test "each sheet gives its own speck, also after that has left the sky" {
  var shown = tadpole_and_passer_by()
  seen = lens_for(each(Outlook.stars, :turning))
  start = drawn(motion_at(:medium, 70.5).at, seen)
  flying = drawn(motion_at(:medium, 57.5).at, seen)
  expect dust_at(flying, shown, seen) == 0 and dust_at(start, shown, seen) is none
  expect tile_at(flying, shown, seen) is none
  for more in [0, 5000] {
    drop_on_planet(edit shown, more)
    expect tile_at(start, shown, seen) == 0 and tile_at(start, shown, seen, sheet: :flicked) == 1
  }

  expect dust_at(flying, shown, seen) is none
}

test "a dot or a speck is picked from 15 pixels and not from 17, in any view or zoom" {
  var shown = Sky(:medium)
  set_down(edit shown, 2.0)
  seen = lens_for(each(Outlook.all)).enlarged(each(1, 3, 8), vec2(0.4, 0.3))
  (dot, away) = (drawn(shown.specks[0].motion.at, seen), direction(F32(each(0..6))))
  expect tile_at(dot + away * 15, shown, seen) == 0 and dust_at(dot + away * 15, shown, seen) == 0
  expect tile_at(dot + away * 17, shown, seen) is none
  expect dust_at(dot + away * 17, shown, seen) is none
  expect tile_at(dot, shown, seen, sheet: :flicked) is none
}

test "a tile is picked where it's drawn, though a dot is nearer" {
  var shown = fly_alone(:medium, motion_at(:medium, 70.5), 20)
  (seen, away) = (lens_for(:turning), direction(F32(each(0..6))))
  start = drawn(shown.census.entries[0].start, seen)
  shown.release(shown.moon.circular_orbit(seen.place_under(start + away * 10).to_f64()), :hand)
  expect shown.census.class_of(0) == :tadpole and shown.census.class_of(1) == :undecided
  expect tile_at(start + away * 6, shown, seen) == 0
  expect tile_at(start + away * 10, shown, seen) == 1

  // The tile ends some 18 pixels out. Past that, the nearest starting point is the dot's.
  expect tile_at(start - away * 17.5, shown, seen) == 0
  expect tile_at(start - away * 19, shown, seen) is none
  expect tile_at(start + away * 20, shown, seen) == 1
}

test "the earlier speck wins a tie" {
  var shown = Sky(:medium)
  for degrees in [200.0, 70.5, 70.5] { set_down(edit shown, degrees) }
  seen = lens_for(:turning)
  for months in [0, 20] {
    run(edit shown, months)
    beside = vec2(each(0, 5), 0)
    expect tile_at(drawn(shown.specks[2].start.at, seen) + beside, shown, seen) == 1
    expect dust_at(drawn(shown.specks[2].motion.at, seen) + beside, shown, seen) == 1
  }
}

test "dust that's lost can't be picked, though its tile can" {
  var shown = Sky(:medium)
  drop_on_planet(edit shown, 1)
  shown.tick()
  seen = lens_for(:turning)
  at = drawn(shown.specks[0].motion.at, seen)
  expect dust_at(at, shown, seen) is none and tile_at(at, shown, seen) == 0
}

test "a quick speck is picked where it's drawn, which is up to a tick behind" {
  var shown = Sky(:medium)
  set_down(edit shown, 0.0, distance: 1.02)
  for _ in 0..5 { shown.tick() }
  seen = lens_for(:close).enlarged(8, vec2(0.5, 0.5))
  earlier = drawn(shown.specks[0].motion.at, seen)
  shown.tick()
  latest = drawn(shown.specks[0].motion.at, seen)
  expect dust_at(earlier, shown, seen, lag: 1) == 0 and dust_at(latest, shown, seen, lag: 1) is none
  expect dust_at(earlier, shown, seen, lag: 0.5) is none
  expect dust_at(latest, shown, seen, lag: 0) == 0

  // A new GPU has no recording of the tick before.
  expect dust_at(latest, shown, seen, lag: 1, first_recorded: 6) == 0
}
