// Checks every class, month by month, against a slow, plain reading of a speck's whole path.
import random
import ./history { Class }
import ./orbit { Moon, Motion, Point, after, fine_path, moon_at, ticks_a_month }
import ./readings { is_plainly_resting, plain_shape_of, spelling_of, spells_a_loop }
import ./sky { Sky }
import ./staging { motion_at, run, within }

// What a path has shown so far. `looks` goes back to when it last passed the moon.
data Reading {
  looks: List<Int>,
  began_at_standstill: Bool,
  spelled: Text = "",
  has_passed: Bool = false,
  is_lost: Bool = false,
}

fn degrees_ahead(at: Point) -> Int {
  (at.y.atan2(at.x).to_degrees().floor().to_int_clamped() + 360) % 360
}

fn stands_still(moon: Moon, start: Motion) -> Bool {
  has_push = start != moon.circular_orbit(start.at)
  not has_push
    and (start.at.length() - 1.0).abs() <= 0.005
    and degrees_ahead(start.at) is not 90..=269
}

fn Reading.add_month(edit self, moon: Moon, path: [Point]) {
  @spelled.add(spelling_of(moon, path))
  for index in 1..path.size {
    if path[index - 1].y * path[index].y < 0.0 and path[index].x > 0.0 {
      @has_passed = true
      @looks.clear()
    }
  }

  @looks.push(degrees_ahead(path[path.size - 1]))
  @is_lost =
    path.any(at => (at - moon_at).length() <= moon.radius or not (0.17 < at.length() < 5.0))
}

fn Reading.class(self) -> Class {
  may_have_starting_turn = @began_at_standstill and not @has_passed
  shape = if @is_lost { none } else { plain_shape_of(@looks, may_have_starting_turn) }

  if shape == :horseshoe { return :horseshoe }
  if shape == :tadpole or (not @is_lost and is_plainly_resting(@looks)) { return :tadpole }
  if spells_a_loop(@spelled) { return :borrowed }
  if @is_lost { return :lost }
  if @has_passed { :passing } else { :undecided }
}

// The classes that a speck has, one after another. Each month, the sky has to agree with the
// reading.
fn checked_classes(moon: Moon, start: Motion, months: Int) -> List<Class> {
  var watched = Sky(moon), classes = List<Class>()

  // A speck's months run from its release, and not from the start of the sky.
  for _ in 0..37 { watched.tick() }
  watched.release(start, :hand)

  var reading = Reading {
    looks: [degrees_ahead(start.at)],
    began_at_standstill: stands_still(moon, start),
  }

  var flying: Motion? = start
  for _ in 0..months {
    run(edit watched, 1)
    if flying is some(motion) {
      reading.add_month(moon, fine_path(moon, motion, ticks_a_month))
      flying = after(moon, motion, ticks_a_month)
    }

    (class, swung) = (watched.census.class_of(0), watched.census.entries[0].history.swing)
    expect class == reading.class()
    if not reading.is_lost {
      expect swung.months == reading.looks.size
      for look in [swung.low_turn, swung.high_turn].filter_map(turn => turn?.at) {
        expect look.bearing == reading.looks[look.month]
      }
    }

    if classes.last() != class { classes.push(class) }
  }

  classes
}

fn classes_of(moon: Moon, degrees: F64, radius: F64, outward: F64, forward: F64) -> List<Class> {
  start = motion_at(moon, degrees, distance: radius, push: forward, outward_push: outward)
  checked_classes(moon, start, months_to_watch(moon))
}

// This is long enough for most horseshoes to turn twice.
fn months_to_watch(moon: Moon) -> Int { (4.0 * moon.sway_months()).to_int_clamped() }

test classes_of {
  // Each moon has tadpoles on both sides, whether they're set down gently or flicked.
  :light, 75.0, 1.0, 0.0, 0.0       => [:undecided, :tadpole]
  :light, 285.0, 1.0, 0.06, 0.005   => [:undecided, :tadpole]
  :medium, 75.0, 1.0, 0.06, 0.0     => [:undecided, :tadpole]
  :medium, 285.0, 1.0, 0.0, 0.0     => [:undecided, :tadpole]
  :heavy, 75.0, 1.0, 0.0, 0.0       => [:undecided, :tadpole]
  :heavy, 285.0, 1.0, 0.06, 0.005   => [:undecided, :tadpole]

  // Each has horseshoes too, though the heavy moon's don't last.
  :light, 180.0, 0.99, 0.0, 0.0     => [:undecided, :horseshoe]
  :light, 170.0, 1.0, 0.06, 0.0     => [:undecided, :horseshoe]
  :medium, 180.0, 1.015, 0.0, 0.0   => [:undecided, :horseshoe]
  :medium, 170.0, 1.0, 0.06, -0.015 => [:undecided, :horseshoe]
  :heavy, 260.0, 0.99, 0.03, 0.0    => [:undecided, :horseshoe, :tadpole, :undecided, :horseshoe]
  :heavy, 170.0, 1.0, 0.06, 0.005   => [:undecided, :passing, :horseshoe, :passing]

  // The rest are caught by the moon, pass it or are lost.
  :light, 170.0, 1.0, 0.06, -0.015  => [:undecided, :horseshoe, :borrowed]
  :heavy, 285.0, 1.0, 0.0, 0.04     => [:undecided, :tadpole, :undecided, :passing]
  :medium, 285.0, 1.0, 0.0, 0.04    => [:undecided, :passing]
  :medium, 170.0, 1.0, 0.0, 0.04    => [:undecided, :lost]
  :heavy, 170.0, 1.0, 0.0, 0.0      => [:undecided, :passing, :lost]
  :light, 75.0, 1.0, 0.0, 0.5       => [:lost]
  :light, 180.0, 1.0, 0.0, -0.5     => [:lost]
}

test "dust in and around a harbor has the class that its path shows" (moon: Moon, seed: u32) {
  set_time_limit(120s)
  var rng = random.new(seed)
  degrees = each(60.0, 300.0) + (rng.float() - 0.5) * each(2.0, 12.0)
  push = within(0.0003, edit rng)
  _ = checked_classes(moon, motion_at(moon, degrees, push: push.y, outward_push: push.x), 45)
}

test "dust near the moon's orbit has the class that its path shows" (moon: Moon, seed: u32) {
  set_time_limit(120s)
  var rng = random.new(seed)
  radius = 1.0 + moon.reach() * (rng.float() - 0.5)
  push = within(each(0.0, 1.0), edit rng)
  _ = classes_of(moon, rng.float() * 360.0, radius, push.x * 0.15, push.y * 0.3 * moon.reach())
}

test "gentle dust on the moon's orbit has the class that its path shows" (moon: Moon, seed: u32) {
  set_time_limit(120s)
  var rng = random.new(seed)
  _ = classes_of(moon, rng.float() * 200.0 - 100.0, 0.994 + rng.float() * 0.012, 0.0, 0.0)
}

test "dust that's flicked hard, from anywhere, has the class that its path shows" (
  moon: Moon,
  seed: u32,
) {
  set_time_limit(120s)
  var rng = random.new(seed)
  (degrees, radius) = (rng.float() * 360.0, rng.float() * 2.5)
  push = within(0.5, edit rng)
  start = motion_at(moon, degrees, distance: radius, push: push.y, outward_push: push.x)
  _ = checked_classes(moon, start, 6)
}
