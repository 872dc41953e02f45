// Checks that dust which circles close to a body stays up.
import ./orbit { Moon, moon_at }
import ./staging { card_of, fly_alone, motion_at }

test "dust that circles just above the moon is as high after 1,000 months" {
  set_time_limit(10m)
  (moon, radius) =
    each((Moon.medium, 0.0026), (Moon.medium, 0.0045), (Moon.light, 0.0016), (Moon.heavy, 0.0072))
  watched = fly_alone(moon, motion_at(moon, 0.0, distance: 1.0 + radius), 1000)
  expect card_of(watched, 0)[3] == "Still flying after 1,000 months"
  expect watched.census.class_of(0) == :borrowed
  expect (watched.specks[0].motion.at - moon_at).length().is_near(radius, 0.005 * radius)
}

test "dust that circles just above the planet is still a passer-by after 1,000 months" {
  set_time_limit(120s)
  watched = fly_alone(:medium, motion_at(:medium, 0.0, distance: 0.171), 1000)
  expect card_of(watched, 0)[3] == "Still flying after 1,000 months"
  expect watched.census.class_of(0) == :passing and watched.census.count(:lost) == 0
}
