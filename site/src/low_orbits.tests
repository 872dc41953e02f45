// Checks that dust which circles close to a body stays up.
import ./dossier { Dossier }
import ./orbit { Moon, moon_at }
import ./sky { Sky }
import ./staging { run, set_down }

fn after_a_thousand_months(moon: Moon, distance: F64) -> Sky {
  var watched = Sky(moon)
  set_down(edit watched, 0.0, distance: distance)
  run(edit watched, 1000)
  watched
}

test "dust that circles just above the moon is as high after 1,000 months" {
  set_time_limit(10m)
  (moon, radius) =
    each((Moon.medium, 0.0026), (Moon.medium, 0.0045), (Moon.light, 0.0016), (Moon.heavy, 0.0072))
  watched = after_a_thousand_months(moon, 1.0 + radius)
  expect Dossier.of(watched, 0).lines()[3].words == "Still flying after 1,000 months"
  expect watched.census.class_of(0) == :borrowed
  expect (watched.specks[0].motion.at - moon_at).length().is_near(radius, 0.005 * radius)
}

test "dust that circles just above the planet is still a passer-by after 1,000 months" {
  set_time_limit(120s)
  watched = after_a_thousand_months(:medium, 0.171)
  expect Dossier.of(watched, 0).lines()[3].words == "Still flying after 1,000 months"
  expect watched.census.class_of(0) == :passing and watched.census.count(:lost) == 0
}
