fn class_after(sightings: [Sighting]) -> Class {
  var history = History()
  for sighting in sightings { history.note(sighting) }
  history.class()
}

fn looks(bearings: [Bearing]) -> List<Sighting> {
  bearings.map(bearing => Sighting.monthly(bearing))
}

const between = Sighting.crossed(:between)
const beyond = Sighting.crossed(:beyond)
const wide = Sighting.crossed(:wide)

test class_after {
  []                                     => :undecided
  [wide]                                 => :passing
  [between, beyond]                      => :passing
  [between, beyond, between]             => :borrowed
  [beyond, between, beyond]              => :borrowed
  [between, between, between]            => :passing
  [between, wide, between]               => :passing
  [between, beyond, :left_moon, between] => :passing
  [between, beyond, between, :left_moon, wide] => :borrowed
  [between, beyond, between, :lost]      => :borrowed
  [between, beyond, :lost]               => :lost
}

test "a horseshoe is undecided until its second turn, and stops being one if it passes the moon" {
  expect class_after(looks([60, 20, 180, 340])) == :undecided
  expect class_after(looks([60, 20, 180, 340, 300])) == :horseshoe
  expect class_after(looks([60, 20, 180, 340, 300]) + [wide]) == :passing
}

test "a bearing that wraps round at the moon isn't a turn" {
  lap = looks([10, 130, 250, 350]) + [wide]
  expect class_after(lap + lap + looks([10, 130])) == :passing
}

test "dust that the moon gives back can settle as a tadpole" {
  one_loop: List<Sighting> = [between, beyond, between]
  expect class_after(one_loop + looks([30, 90, 40, 60])) == :tadpole
}
