import ./viewpoint { Viewpoint }

// The moon is at the top of this screen, and (300, 490) is opposite it.
fn screen() -> Lens { Viewpoint().lens(:medium, vec2(600, 600)) }

fn dust(gesture: Gesture) -> List<Motion> {
  var rng = random.new(1)
  dust_from(gesture, screen(), :medium, edit rng)
}

test "a tap sets a cloud down on circular orbits" {
  cloud = dust(:tap(vec2(300, 490)))
  expect cloud.size == 48
  for motion in cloud {
    expect (motion.at.x + 1.0).hypot(motion.at.y) < 0.12
    expect motion == Moon.medium.circular_orbit(motion.at)
  }
}

test "a flick pushes its cloud the way that it went, up to a limit" {
  (speed, push): (F32, F64) = each((1, 0.04), (1000, 0.5))
  cloud = dust(:flick(vec2(300, 490), vec2(speed, 0)))
  expect cloud.size == 48
  for motion in cloud {
    added = motion.velocity - Moon.medium.circular_orbit(motion.at).velocity
    expect added.x.hypot(added.y + push) < 0.0001
  }
}

test "a stroke leaves as much dust whether it's quick or slow" {
  expect dust(:stroke(vec2(100, 100), vec2(200, 100))).size == 25

  var rng = random.new(1), count = 0
  for _ in 0..1000 {
    count += landing_points(:stroke(vec2(9, 9), vec2(10, 9)), screen(), edit rng).size
  }

  expect 220 < count < 280
}

test "a toss lands on the moon's orbit" {
  expect dust(:toss).count(motion => motion.at.length().is_near(1.0, 0.04)) == 48
}
