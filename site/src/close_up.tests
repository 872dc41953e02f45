// Looks at loops round the moon on the page, at the greatest zoom.
import math { tau }
import test_tabs { BrowserTab, TestColor, css, wait }
import ./driving { ask_at, open_empty_sky, open_sky, tap, wait_for_month, watch }
import ./observing { color_at, counts, facts, picked }

with test_tabs

// In a window of 1280 by 720, the moon's center is then at (468, 360), and its edge 77 pixels away.
fn zoom_in_on_moon(tab: BrowserTab) {
  tab.click("Close up")
  wait(4s)
  for _ in 0..7 { tab.scroll_by(css("canvas"), 0.0, -2000.0) }
  wait(200ms)
}

// The moon's halo is gray, and the night is blue.
fn pinkness(color: TestColor) -> Int { min(color.r, color.b + 10) - color.g }

// `turns` goes clockwise from the side that's away from the planet.
fn pinkness_at(tab: BrowserTab, turns: F64, pixels: Int) -> Int {
  (x, y) = ((turns * tau).sin() * F64(pixels), (turns * tau).cos() * F64(pixels))
  pinkness(color_at(tab, (468.0 + x).to_int_clamped(), (360.0 - y).to_int_clamped()))
}

// The most that's found from `nearest` to `farthest` pixels out from the moon's center.
fn pinkness_along(tab: BrowserTab, turns: F64, nearest: Int, farthest: Int) -> Int {
  var most = 0
  for pixels in nearest..=farthest by 2 { most = max(most, pinkness_at(tab, turns, pixels)) }
  most
}

test "the replay of the club's speck 854 curves round the moon's far side" {
  set_time_limit(20m)
  tab = open_sky()
  tab.resize(1280, 720)
  wait_for_month(tab, 50)
  for control in ["Pause", "Ask", "Atlas of harbors"] { tab.click(control) }
  wait(4s)
  ask_at(tab, 552, 227)
  expect picked(tab) == "Speck 854" and facts(tab)[1] == "327°, distance 0.893, no push"

  tab.type("Month of the replay", "1")
  tab.click("Flicked")
  zoom_in_on_moon(tab)
  watch(tab, 0s)

  // It crosses the line 0.0027 beyond the moon's center, which is 83 pixels.
  expect pinkness_along(tab, 0.0, 81, 85) > 20
  for turns in [-0.2, -0.1, 0.1, 0.2] { expect pinkness_along(tab, turns, 80, 180) > 20 }
  for turns in [0.4, 0.45, 0.5, 0.55, 0.6] { expect pinkness_along(tab, turns, 79, 180) < 10 }
}

// The cloud's 48 specks circle about 140 pixels from the moon's center.
fn open_with_ring() -> BrowserTab {
  tab = open_empty_sky()
  tab.resize(1280, 720)
  zoom_in_on_moon(tab)
  tap(tab, 608, 360)
  tab.click("Slow")
  wait(500ms)
  expect counts(tab) == [0, 0, 48, 0, 0, 0]
  tab
}

test "dust that circles close to the moon is seen in its ring, and nowhere inside it" {
  set_time_limit(20m)
  tab = open_with_ring()
  for control in ["Slow", "Steady", "Fast", "Pause"] {
    tab.click(control)
    watch(tab, 300ms)
    for ray in 0..24 { expect pinkness_along(tab, F64(ray) / 24.0, 79, 105) < 10 }
    expect any ray in 0..72 { pinkness_along(tab, F64(ray) / 72.0, 130, 150) > 30 }
  }
}

test "the replay of dust that circles close to the moon is a circle" {
  set_time_limit(20m)
  tab = open_with_ring()
  for control in ["Pause", "Ask", "Atlas of harbors"] { tab.click(control) }
  ask_at(tab, 608, 360)
  tab.click("Flicked")
  watch(tab, 2s)
  for ray in 0..12 {
    across = List.filled_by(40, out => pinkness_at(tab, F64(ray) / 12.0, 120 + out))
    expect across[18..=22].any(pink => pink > 30)
    expect (across[..10] + across[31..]).all(pink => pink < 30)
  }
}
