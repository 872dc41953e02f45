fn class_after(sightings: [Sighting]) -> Class { class_of(History(:moving), sightings) }

fn class_after_standstill(sightings: [Sighting]) -> Class {
  class_of(History(:standstill), sightings)
}

fn class_of(take history: History, sightings: [Sighting]) -> Class {
  for sighting in sightings { history.note(sighting) }
  history.class()
}

fn looks(bearings: [Bearing]) -> List<Sighting> {
  bearings.map(bearing => Sighting.monthly(bearing))
}

const between = Sighting.crossed(:between)
const beyond = Sighting.crossed(:beyond)
const wide = Sighting.crossed(:wide)

test class_after {
  []                                     => :undecided
  [wide]                                 => :passing
  [between, beyond]                      => :passing
  [between, beyond, between]             => :borrowed
  [beyond, between, beyond]              => :borrowed
  [between, between, between]            => :passing
  [between, wide, between]               => :passing
  [between, beyond, :left_moon, between] => :passing
  [between, beyond, between, :left_moon, wide] => :borrowed
  [between, beyond, between, :lost]      => :borrowed
  [between, beyond, :lost]               => :lost
}

test "a horseshoe is undecided until its second turn, and stops being one if it passes the moon" {
  expect class_after(looks([60, 20, 180, 340])) == :undecided
  expect class_after(looks([60, 20, 180, 340, 300])) == :horseshoe
  expect class_after(looks([60, 20, 180, 340, 300]) + [wide]) == :passing
}

test "a bearing that wraps round at the moon isn't a turn" {
  lap = looks([10, 130, 250, 350]) + [wide]
  expect class_after(lap + lap + looks([10, 130])) == :passing
}

test "dust that the moon gives back can settle as a tadpole" {
  one_loop: List<Sighting> = [between, beyond, between]
  expect class_after(one_loop + looks([30, 90, 40, 60])) == :tadpole
}

test "a starting turn stops counting when a speck passes the moon or is lost" {
  out_and_back = looks([40, 88, 86])
  expect class_after(out_and_back) == :undecided
  expect class_after_standstill(out_and_back) == :tadpole
  expect class_after_standstill(out_and_back + [wide]) == :passing
  expect class_after_standstill(out_and_back + [Sighting.lost]) == :lost
}

test "a speck that has passed the moon gets no starting turn afterwards" {
  expect class_after_standstill(looks([1]) + [wide] + looks([320, 280, 290])) == :passing
}

fn staying(bearing: Bearing, times: Int) -> List<Sighting> { looks(List.filled(times, bearing)) }

test "37 bearings running in one harbor make a tadpole" {
  bearing: Bearing = each(55, 64, 295, 304)
  expect class_after(staying(bearing, 36)) == :undecided
  expect class_after(staying(bearing, 37)) == :tadpole
}

test "37 bearings just outside a harbor don't" {
  expect class_after(staying(each(54, 65, 294, 305), 37)) == :undecided
}

test "one bearing outside the harbor ends a rest, and the next one starts from nothing" {
  interrupted = staying(64, 37) + staying(65, 1)
  expect class_after(interrupted) == :undecided
  expect class_after(interrupted + staying(64, 36)) == :undecided
  expect class_after(interrupted + staying(64, 37)) == :tadpole
}

test "months in the two harbors don't add up to a rest" {
  expect class_after(staying(60, 37) + staying(300, 36)) == :undecided
}

test "a rest ends when a speck passes the moon or is lost" {
  expect class_after(staying(60, 37) + [wide]) == :passing
  expect class_after(staying(60, 37) + [wide] + staying(60, 36)) == :passing
  expect class_after(staying(60, 37) + [wide] + staying(60, 37)) == :tadpole
  expect class_after(staying(60, 37) + [Sighting.lost]) == :lost
}

test "a rest comes after a horseshoe's turns, and before a loop" {
  expect class_after(looks([300, 340, 180, 20]) + staying(60, 37)) == :horseshoe

  one_loop: List<Sighting> = [between, beyond, between]
  expect class_after(one_loop + staying(60, 37)) == :tadpole
  expect class_after(one_loop + staying(60, 37) + [Sighting.lost]) == :borrowed
}
