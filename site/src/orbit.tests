// Jacobi's constant, which nature keeps fixed along every path.
fn jacobi(moon: Moon, motion: Motion) -> F64 {
  (x, y) = (motion.at.x, motion.at.y)
  wells = (1.0 - moon.mass) / x.hypot(y) + moon.mass / (x - 1.0).hypot(y)
  (x - moon.mass).powi(2) + y * y + 2.0 * wells - motion.velocity.length_squared()
}

pub fn after(moon: Moon, start: Motion, ticks: Int) -> Motion? {
  var motion = start
  for _ in 0..ticks {
    motion = try moon.fly(motion, _ => {})
  }

  motion
}

// The places that the dust visits, many to each step of its flight, until it's lost. It stops `lag`
// of a tick early.
pub fn fine_path(moon: Moon, start: Motion, ticks: Int, lag: F64 = 0.0) -> List<Point> {
  var motion = start, path: List<Point> = [start.at]
  for tick in 1..=ticks {
    var time_left = if tick == ticks { tick_length * (1.0 - lag) } else { tick_length }
    while time_left > 0.0 and not moon.is_lost(motion.at) {
      time = min(time_left, safe_step(moon.mass, motion))
      end = runge_kutta(moon.mass, motion, time)
      parts = if moon.is_lost(end.at) { 1024 } else { 32 }
      for part in 1..=parts {
        at = runge_kutta(moon.mass, motion, time * F64(part) / F64(parts)).at
        path.push(at)
        if moon.is_lost(at) { return path }
      }

      motion = end
      time_left -= time
    }
  }

  path
}

// The motion from which dust comes to `moment` in about this share of a step.
pub fn shortly_before(moon: Moon, moment: Motion, share: F64) -> Motion {
  runge_kutta(moon.mass, moment, -share * min(tick_length, safe_step(moon.mass, moment)))
}

test "Jacobi's constant holds for ten months" (moon: Moon, across: u8, along: u8) {
  start = moon.circular_orbit(vec2(0.8 + F64(across) / 640.0, F64(along) / 640.0))
  var motion = start
  for _ in 0..10 * ticks_a_month {
    motion = moon.fly(motion, _ => {}) else return
    expect jacobi(moon, motion).is_near(jacobi(moon, start), 0.002)
  }
}

test "an orbit that skims the moon doesn't decay" {
  start = Moon.heavy.circular_orbit(vec2(0.98125, 0.0))
  end = after(:heavy, start, 10 * ticks_a_month) else panic("it was lost")
  expect jacobi(:heavy, end).is_near(jacobi(:heavy, start), 0.002)
}

test "dust rests 60 degrees ahead of the moon, and 60 behind" {
  moon = each(Moon.light, :medium, :heavy)
  harbor: Point = vec2(0.5, each(1.0, -1.0) * 0.75.sqrt())
  end = after(moon, moon.circular_orbit(harbor), 50 * ticks_a_month) else panic("it was lost")
  expect (end.at - harbor).length() < 1e-9
}

test "dust that circles twice a month gains a quarter turn on the moon in a quarter month" {
  radius = 0.25.cbrt()
  start = Moon.light.circular_orbit(vec2(radius, 0.0))
  end = after(:light, start, ticks_a_month / 4) else panic("it was lost")
  expect (end.at - vec2(0.0, radius)).length() < 0.002
}

test "fast dust can't jump over the smallest moon" {
  expect Moon.light.fly(Motion { at: vec2(1.0, -0.02), velocity: vec2(0.0, 2.0) }, _ => {}) is none
  expect Moon.light.fly(Motion { at: vec2(1.01, -0.02), velocity: vec2(0.0, 2.0) }, _ => {})
    is not none
}

test "dust is lost in the planet, in the moon, and far away" {
  at: Point = vec2(each(0.0, 0.1, 1.0, 6.0, F64.nan()), 0.0)
  expect Moon.medium.fly(Moon.medium.circular_orbit(at), _ => {}) is none
}

type Edge = moon | planet | sky

// Each speck just gets over an edge, or just doesn't, at some point in the middle of a step.
test "dust that skims an edge is lost just if it goes over" (moon: Moon, timing: u8, side: u8) {
  (edge, goes_over) = (each(Edge.moon, :planet, :sky), each(false, true))
  hair = if goes_over { 0.000001 } else { -0.000001 }
  (center, radius, turn_rate): (Point, F64, F64) = match edge {
    :moon => (moon_at, moon.radius * (1.0 - hair), 400.0)
    :planet => (vec2(0.0, 0.0), 0.17 * (1.0 - hair), 18.0)
    :sky => (vec2(0.0, 0.0), 5.0 * (1.0 + hair), -0.95)
  }

  offset = vec2(F64(side).cos(), F64(side).sin()) * radius
  moment = Motion { at: center + offset, velocity: offset.perpendicular() * turn_rate }
  start = shortly_before(moon, moment, 0.2 + F64(timing) / 425.0)
  expect (moon.fly(start, _ => {}) is none) == goes_over
}

test "dust that's set down gently can skim the moon" {
  (x, is_lost) = each((1.17806, true), (1.17808, false))
  start = Moon.heavy.circular_orbit(vec2(x, 0.2))
  expect (after(:heavy, start, ticks_a_month) is none) == is_lost
  expect fine_path(:heavy, start, ticks_a_month).any(at => Moon.heavy.is_lost(at)) == is_lost
}

test "the pulls cancel at each Lagrange point" (moon: Moon) {
  for at in moon.lagrange_points() {
    expect rate_of_change(moon.mass, Motion { at, velocity: vec2(0.0, 0.0) }).velocity.length()
      < 1e-9
  }
}

test "a small tadpole sways in the time that theory gives" {
  start = Moon.medium.circular_orbit(vec2(62.0.to_radians().cos(), 62.0.to_radians().sin()))
  (sways, degrees) = each((0.25, 60.0), (0.5, 58.0), (1.0, 62.0))
  ticks = (sways * Moon.medium.sway_months() * F64(ticks_a_month)).to_int_clamped()
  end = after(:medium, start, ticks) else panic("it was lost")
  expect end.at.y.atan2(end.at.x).to_degrees().is_near(degrees, 0.2)
}

// The center, the radius and the mass of the planet or of the moon.
fn body_of(moon: Moon, is_planet: Bool) -> (Point, F64, F64) {
  if is_planet {
    (vec2(0.0, 0.0), 0.17, 1.0 - moon.mass)
  } else {
    (moon_at, moon.radius, moon.mass)
  }
}

// Jacobi's constant has a term of the body's mass over the orbit's size. So this finds a change of
// size in one month, and for dust that's flicked into an oval too.
test "no low orbit shrinks or grows at a rate of 0.5% in 1,000 months" (
  moon: Moon,
  height: u8,
  side: u8,
  heading: u8,
) {
  set_time_limit(120s)
  (center, radius, mass) = body_of(moon, each(false, true))
  distance = radius * (1.001 + F64(height) / 255.0)
  circling = moon.circular_orbit(center + vec2(F64(side).cos(), F64(side).sin()) * distance)
  push = vec2(F64(heading).cos(), F64(heading).sin()) * each(0.0, 0.03, 0.16)
  start = Motion { ..circling, velocity: circling.velocity + push }
  end = after(moon, start, ticks_a_month) else return

  // The hardest push can take dust right away from the light moon.
  if (end.at - center).length() > 10.0 * radius { return }
  expect (jacobi(moon, end) - jacobi(moon, start)).abs() * distance / mass < 0.005 / 1000.0
}

fn average_distance(moon: Moon, start: Motion, center: Point) -> F64 {
  var motion = start, sum = 0.0
  for _ in 0..10 * ticks_a_month {
    next = moon.fly(motion, step => sum += (step.to.at - center).length() * step.time)
    motion = next else panic("it was lost")
  }

  sum / (10.0 * tau)
}

test "gentle dust within twice a body's radius keeps its average distance for 1,000 months" {
  set_time_limit(10m)
  moon = each(Moon.all)
  (center, radius, _) = body_of(moon, each(false, true))
  start = moon.circular_orbit(center + vec2(0.6, 0.8) * radius * each(1.002, 2.0))
  end = after(moon, start, 1000 * ticks_a_month) else panic("it was lost")
  before = average_distance(moon, start, center)
  expect average_distance(moon, end, center).is_near(before, 0.005 * before)
}
