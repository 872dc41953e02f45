import ./history { Class }
import ./orbit { Motion, Point }
import ./staging { fly_alone, motion_at, place_at, run, set_down }

// All that a sheet would draw.
fn Atlas.all_tiles(self, shown: Sky) -> List<Tile> {
  @batches.flat_map(batch => batch.read()) + @unsettled_tiles(shown.census).read()
}

fn tiles_on(sheet: Sheet, shown: Sky) -> List<Tile> {
  var painted = Atlas(sheet)
  painted.settle(shown)
  painted.all_tiles(shown)
}

// A glaze makes a tile darker or lighter, and keeps its hue.
fn Tile.shows(self, degrees: F64, class: Class) -> Bool {
  paint = guide.paint_of(class)
  @start == place_at(degrees).to_f32() and (@color.r / @color.b).is_near(paint.r / paint.b, 0.001)
}

test "at L4 each sheet has the color of its own dust, also after that has left the sky" {
  var shown = Sky(:medium)
  set_down(edit shown, 60.3)
  set_down(edit shown, 60.0, push: 0.08)
  run(edit shown, 40)
  for more in [0, 5000] {
    for _ in 0..more { set_down(edit shown, 180.0) }
    (gentle, flicked) = (tiles_on(:gentle, shown), tiles_on(:flicked, shown))
    expect gentle.size == 1 + more and gentle[0].shows(60.3, :tadpole)
    expect gentle[1..].all(tile => tile.shows(180.0, :undecided))
    expect flicked.size == 1 and flicked[0].shows(60.0, :passing)
  }
}

test "a speck that leaves the sky as a tadpole by its starting turn keeps a tadpole's tile" {
  var shown = fly_alone(:medium, motion_at(:medium, 40.5), 12)
  for _ in 0..5000 { set_down(edit shown, 180.0) }
  shown.tick()
  expect shown.speck(0) is none and tiles_on(:gentle, shown)[0].shows(40.5, :tadpole)
}

test "a sheet has one tile for each of its specks, however the two kinds are mixed" {
  set_time_limit(120s)
  (sheet, flick_interval) = (each(Sheet.all), each(1, 2, 7, 3000))
  var shown = Sky(:medium), painted = Atlas(sheet), starts = List<Vec2>()
  for number in 0..9000 {
    (degrees, is_flicked) = (F64(number) / 25.0, number % flick_interval == 0)
    set_down(edit shown, degrees, push: if is_flicked { 0.01 } else { 0.0 })
    if is_flicked == (sheet == :flicked) { starts.push(place_at(degrees).to_f32()) }
    painted.settle(shown)
    if number % 500 == 499 {
      expect painted.all_tiles(shown).map(tile => tile.start) == starts
    }
  }

  // Only a speck whose class can't change any more has its tile in a batch.
  departed = shown.census.on_sheet(sheet).count(number => shown.speck(number) is none)
  expect painted.settled() == departed / 512 * 512
}

test "the club's dust doesn't shrink the first tiles of the flicked sheet" {
  var shown = Sky(:medium)
  for _ in 0..4000 { set_down(edit shown, 180.0) }

  // This starts inside the planet, and so is soon lost.
  shown.release(Motion { at: Point.zero(), velocity: place_at(0.0) }, :hand)
  shown.tick()
  expect tiles_on(:flicked, shown).map(tile => tile.radius) == [widest_tile]
}
