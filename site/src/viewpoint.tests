import shading { vec2 }

const moon_at = vec2(1, 0)

fn Viewpoint.run(edit self, outlook: Outlook, seconds: Int, months: F64) {
  for _ in 0..seconds * 60 {
    @glide(outlook, true, 1.0 / 60.0, months / F64(seconds * 60))
  }
}

fn lens_after(outlook: Outlook, months: F64) -> Lens {
  var eye = Viewpoint()
  eye.run(:stars, 1, 0.25)
  eye.run(outlook, 6, months)
  eye.lens(:medium, vec2(800, 600))
}

fn is_near(a: Vec2, b: Vec2) -> Bool { (a - b).length() < 0.5 }

test "against the stars, the moon goes counterclockwise once a month, and leaves a path" {
  expect is_near(lens_after(:stars, 0.0).project(moon_at), vec2(209.5, 300))
  expect is_near(lens_after(:stars, 1.25).project(moon_at), vec2(400, 490.5))
  expect is_near(lens_after(:stars, 1.25).project(moon_at, months_ago: 0.25), vec2(209.5, 300))
}

test "a turning view holds the moon still" {
  months = each(0.0, 0.3, 7.6)
  expect is_near(lens_after(:turning, months).project(moon_at, months_ago: 0.4), vec2(400, 109.5))
  expect is_near(lens_after(:close, months).project(moon_at), vec2(400, 300))
}

test "the pointer finds the place that's drawn under it" (
  outlook: Outlook,
  moon: Moon,
  x: u8,
  y: u8,
) {
  var eye = Viewpoint()
  eye.run(outlook, 1, 0.3)
  (seen, point) = (eye.lens(moon, vec2(800, 600)), vec2(F32(x) * 3, F32(y) * 2))
  expect is_near(seen.project(seen.place_under(point)), point)
}

test "the stars stand still, until the view turns and they go round backward once a month" {
  (outlook, turns) = each((Outlook.stars, 0.0), (:turning, 0.75))
  var eye = Viewpoint()
  eye.run(outlook, 1, 1.25)
  expect (direction(F32(eye.star_angle)) - direction(F32(turns * tau))).length() < 0.001
}
