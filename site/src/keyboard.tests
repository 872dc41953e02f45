// Checks that someone with only a keyboard can do to the sky what a pointer can.
import random
import shading { vec2 }
import test_tabs { BrowserTab, css, wait }
import ./driving { ask_at, open_by_keys, press_at, press_times, tap, watch }
import ./observing { color_at, colors_near, counts, facts, is_bright, marks }
import ./orbit { Moon }
import ./viewpoint { Viewpoint }

with test_tabs

test "the keyboard can drop a cloud beside the moon, as the caption asks" {
  set_time_limit(5m)
  tab = open_by_keys()
  expect tab.is_visible(css("#sight-keys"))

  tab.press("c")
  wait(2s)
  press_times(tab, "left", 7)
  for key in ["enter", "p"] { tab.press(key) }
  wait(2s)
  expect counts(tab) == [0, 0, 48, 0, 0, 0]
}

type Device = mouse | keys

test "a cloud can be dropped anywhere" {
  set_time_limit(20m)
  (device, tab) = (each(Device.all), open_by_keys())
  var rng = random.new(1)
  for clouds in 1..=4 {
    (x, y) = (60 + 8 * rng.below(60), 60 + 8 * rng.below(60))
    watch(tab, 0s)
    expect not is_bright(color_at(tab, x, y))

    if device == :mouse { tap(tab, x, y) } else { press_at(tab, x, y, "enter") }
    watch(tab, 0s)
    expect counts(tab).sum() == 48 * clouds and is_bright(color_at(tab, x, y))
  }
}

// Where a cloud is drawn a quarter of a month after the hardest flick, which is a tick short.
fn place_after_flick(x: Int, y: Int, across: Int, down: Int) -> (Int, Int) {
  seen = Viewpoint().lens(:medium, vec2(600, 600))
  var start = Moon.medium.circular_orbit(seen.place_under(vec2(F32(x), F32(y))).to_f64())
  start.velocity += seen.direction_of(vec2(F32(across), F32(down))).to_f64() * 0.16
  end = orbit.after(:medium, start, 23) else panic("it was lost")
  drawn = seen.project(end.at.to_f32())
  (drawn.x.to_int_clamped(0, 600), drawn.y.to_int_clamped(0, 600))
}

test "a cloud can be flicked in each direction" {
  set_time_limit(10m)
  (device, tab) = (each(Device.all), open_by_keys())
  var ends = List<(Int, Int)>()
  for (arrow, across, down) in [("left", -1, 0), ("right", 1, 0), ("up", 0, -1), ("down", 0, 1)] {
    (x, y) = (300 + 192 * across, 300 + 144 * down)
    ends.push(place_after_flick(x, y, across, down))
    if device == :mouse {
      for back in [400, 200, 0] {
        wait(10ms)
        tab.point_at(css("canvas"), F64(x - across * back), F64(y - down * back))
        if back == 400 { tab.pointer_down() }
      }

      tab.pointer_up()
    } else {
      press_times(tab, "shift+{arrow}", 24)
      press_at(tab, x, y, "enter")
    }
  }

  wait(3s)
  tab.press("p")
  wait(500ms)
  tab.press("p")
  watch(tab, 0s)
  for (x, y) in ends { expect colors_near(tab, x, y, 4).count(is_bright) >= 10 }
}

test "the card gives the keyboard's push, which is at most 16% in any direction" {
  set_time_limit(10m)
  (ups, lefts, push) = each((1, 0, "1.0%"), (3, 4, "5.0%"), (24, 0, "16.0%"), (16, 16, "16.0%"))
  tab = open_by_keys()
  press_times(tab, "down", 24)
  press_times(tab, "shift+up", ups)
  press_times(tab, "shift+left", lefts)
  tab.press("enter")
  wait(200ms)
  tab.click("Ask")
  tab.press_in(css("canvas"), "enter")
  wait(200ms)
  expect facts(tab)[1].ends_with(", a push of {push}")
}

test "a pointer's flick is no harder than the keyboard's, however fast it is" {
  set_time_limit(10m)
  tab = open_by_keys()
  for along in [50.0, 300.0, 550.0] {
    wait(5ms)
    tab.point_at(css("canvas"), along, along)
    if along == 50.0 { tab.pointer_down() }
  }

  tab.pointer_up()
  wait(200ms)
  for control in ["Ask", "Atlas of harbors", "Flicked"] { tab.click(control) }
  ask_at(tab, 550, 550)
  expect facts(tab)[1].ends_with(", a push of 16.0%")
}

// The tests of the wheel and the pinch are in app.tests.
test "the keys zoom in on any place, and out from it" {
  set_time_limit(10m)
  tab = open_by_keys()
  wait(3s)
  whole = marks(tab)
  var rng = random.new(2)
  for out in ["-", "0"] {
    (x, y) = (60 + 8 * rng.below(60), 60 + 8 * rng.below(60))
    press_at(tab, x, y, "+")
    wait(200ms)

    // L4 and L5 are level, so the gap between them gives the scale.
    (l4, l5) = (marks(tab)[3], marks(tab)[4])
    scale = F64(l5.0 - l4.0) / F64(whole[4].0 - whole[3].0)
    expect scale > 1.1
    expect F64(l4.0 - x).is_near(F64(whole[3].0 - x) * scale, 2.0)
    expect F64(l4.1 - y).is_near(F64(whole[3].1 - y) * scale, 2.0)

    tab.press(out)
    wait(200ms)
    expect marks(tab) == whole
  }
}
