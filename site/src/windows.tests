// Checks that the page can be used in a window of any size, from 320 by 180 up.
import test_tabs { BoundingBox, BrowserTab, css, wait }
import ./driving { ask_at, open_empty_sky, run_fast, slider, tap }
import ./observing { counts, picked }

with test_tabs

fn scrolls_sideways(tab: BrowserTab) -> Bool {
  tab.overflows_horizontally(css("html, main, .panel, .speck-card, dialog"))
}

test "in a small, wide window there's a sky to sprinkle and ask about" {
  set_time_limit(10m)
  (width, height, least) = each((500, 450, 270.0), (700, 690, 414.0), (320, 180, 108.0))
  tab = open_empty_sky()
  tab.resize(width, height)
  box = tab.bounding_box(css("canvas"))
  expect box.width >= least and box.height >= least

  // This is on the moon's orbit, across from the moon.
  (x, y) = ((box.width / 2.0).to_int_clamped(), (box.height * 0.82).to_int_clamped())
  tap(tab, x, y)
  run_fast(tab, 1s)
  expect counts(tab).sum() == 48

  for control in ["Ask", "Atlas of harbors"] { tab.click(control) }
  ask_at(tab, x, y)
  expect picked(tab) is not none
  tab.type(slider, "1")
  wait(200ms)
  expect tab.has_text(css("#moment"), "Month 1 ") and not scrolls_sideways(tab)

  tab.click("New sky")
  expect not scrolls_sideways(tab)
  tab.click("A light moon")
  wait(200ms)
  expect counts(tab).sum() == 0
}

fn is_inside(box: BoundingBox, width: Int, height: Int) -> Bool {
  -0.5 <= box.x <= F64(width) + 0.5 - box.width and -0.5 <= box.y <= F64(height) + 0.5 - box.height
}

// The card has all of its lines, and the panel has the switch of sheets.
fn open_with_card() -> BrowserTab {
  tab = open_empty_sky()
  tap(tab, 135, 205)
  for control in ["Ask", "Atlas of harbors"] { tab.click(control) }
  ask_at(tab, 135, 205)
  tab
}

// These are on both sides of each size at which the layout changes.
const widths = [320, 321, 390, 451, 452, 479, 500, 613, 614, 700, 859, 860, 1200]
const heights = [180, 240, 320, 450, 479, 480, 481, 690, 760, 780, 858]

test "in any window the sky is big enough, and it keeps its place if it was" {
  set_time_limit(20m)
  tab = open_with_card()
  for width in widths {
    for height in heights {
      tab.resize(width, height)
      box = tab.bounding_box(css("canvas"))
      expect min(box.width, box.height) >= 0.6 * F64(min(width, height))
      expect not scrolls_sideways(tab)
      if width <= height {
        expect box.x == 0.0 and box.width == F64(width)
        expect box.height.is_near(min(1.08 * F64(width), 0.62 * F64(height)), 0.1)
      } else if 5 * (width - 344) >= 3 * height {
        expect box == BoundingBox { x: 344.0, y: 0.0, width: F64(width - 344), height: F64(height) }
      }
    }
  }
}

// Pointing at something scrolls to it, and fails if it's covered or cut off there.
fn reach(tab: BrowserTab, target: Str, width: Int, height: Int) {
  tab.hover(target)
  expect is_inside(tab.bounding_box(target), width, height)
}

test "in any window each control, and each line of a card, can be scrolled to" {
  set_time_limit(20m)
  tab = open_with_card()
  for (width, height) in [
    (320, 180), (451, 180), (452, 180), (320, 319), (320, 320), (500, 450), (481, 480), (700, 690),
  ] {
    tab.resize(width, height)
    for control in [
      "Close",
      slider,
      "Sprinkle",
      "Close up",
      "Flicked",
      "Fast",
      css(".class-lost"),
    ] {
      reach(tab, control, width, height)
    }

    for line in 1..=5 {
      reach(tab, css(".speck-card dd:nth-of-type({line})"), width, height)
    }

    for (opener, closer) in [("New sky", "Keep this sky"), ("How it works", "Back to the sky")] {
      tab.click(opener)
      reach(tab, closer, width, height)
      expect not scrolls_sideways(tab)
      tab.click(closer)
    }
  }
}
