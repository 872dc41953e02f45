import ./sky { Sky }
import ./staging { doomed, set_down }

const plenty = 1_000_000

test "a trail has the places that its speck flew through, up to the replay's moment" {
  var watched = Sky(:medium), flown = List<Rgba>()
  set_down(edit watched, 180.5, distance: 1.02)
  for _ in 0..=100 * ticks_a_month {
    flown.push(paths.pixel_of(watched.specks[0].motion))
    watched.tick()
  }

  var flight = Replay(watched, 0), trail = Trail()
  for (tick, first) in [
    (9600, 3840), (0, 0), (1, 0), (96, 0), (7000, 1152), (6999, 1152), (95, 0),
  ] {
    flight.seek(tick, plenty)
    trail.follow(flight, plenty)
    expect trail.places_up_to(flight.now) == flown[first..=tick]
  }

  // With little time to spare, the nearest part comes first.
  flight.seek(9600, plenty)
  for months in 0..3 {
    trail.follow(flight, 1)
    expect trail.places_up_to(flight.now) == flown[9600 - months * 96..=9600]
  }
}

test "a trail leads from the start to the loss, whichever speck was picked before" {
  var watched = doomed(each(orbit.Loss.all)), trail = Trail()
  staging.drop_on_planet(edit watched, 1)
  watched.tick()
  for number in [0, 1, 0] {
    var flight = Replay(watched, number)
    flight.seek(watched.ticks_of(number), plenty)
    trail.follow(flight, plenty)
    (places, speck) = (trail.places_up_to(flight.now), watched.specks[number])
    expect places.size == watched.ticks_of(number) + 1
    expect places.first() == paths.pixel_of(speck.start)
    expect places.last() == paths.pixel_of(speck.motion)
  }
}

// How many months of its path a speck's trail shows.
fn months_shown(degrees: F64, distance: F64, month: Size) -> Int {
  var watched = Sky(:medium), trail = Trail()
  set_down(edit watched, degrees, distance: distance)
  var flight = Replay(watched, 0)
  flight.seek(month * ticks_a_month, plenty)
  trail.follow(flight, plenty)
  (span_of(trail.places_up_to(flight.now)) / ticks_a_month).round().to_int_clamped()
}

test months_shown {
  70.5, 1.0, 100  => 60

  // This laps the planet backward, at 0.65 of the moon's rate, so 20 units take it 2.5 months.
  180.0, 2.0, 100 => 2
  180.0, 2.0, 1   => 2

  // This goes round the moon 40 times a month. By distance alone, 16 months would show.
  0.0, 1.0068, 10 => 1
}
