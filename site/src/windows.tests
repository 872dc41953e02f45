// Checks that the page can be used in a window of any size, from 320 by 180 up.
import test_tabs { BoundingBox, BrowserTab, css, wait }
import ./card { ask_at, picked }
import ./observing { counts, open_empty_sky, tap }

with test_tabs

const slider = "Month of the replay"

fn scrolls_sideways(tab: BrowserTab) -> Bool {
  tab.overflows_horizontally(css("html, main, .panel, .speck-card, dialog"))
}

test "in a small, wide window there's a sky to sprinkle and ask about" {
  set_time_limit(10m)
  (width, height, least) = each((500, 450, 270.0), (700, 690, 414.0), (320, 180, 108.0))
  tab = open_empty_sky()
  tab.resize(width, height)
  box = tab.bounding_box(css("canvas"))
  expect box.width >= least and box.height >= least

  // This is on the moon's orbit, across from the moon.
  (x, y) = ((box.width / 2.0).to_int_clamped(), (box.height * 0.82).to_int_clamped())
  tap(tab, x, y)
  card.run_for(tab, 1s)
  expect counts(tab).sum() == 48

  for control in ["Ask", "Atlas of harbors"] { tab.click(control) }
  ask_at(tab, x, y)
  expect picked(tab) is not none
  tab.type(slider, "1")
  wait(200ms)
  expect tab.has_text(css("#moment"), "Month 1 ") and not scrolls_sideways(tab)

  tab.click("New sky")
  expect not scrolls_sideways(tab)
  tab.click("A light moon")
  wait(200ms)
  expect counts(tab).sum() == 0
}
