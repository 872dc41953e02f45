// Checks when the browser asks before the page is left. A test's tab always agrees to leave.
import test_tabs { BrowserTab, wait }
import ./driving { asks_at_reload, open_empty_sky, open_sky, tap }
import ./observing { counts }

with test_tabs

test "the browser asks about a sky with a person's dust, and not one with only the club's" {
  set_time_limit(10m)
  tab = open_sky()
  wait(500ms)
  expect counts(tab).sum() > 0 and not asks_at_reload(tab)

  wait(200ms)
  tap(tab, 135, 205)
  wait(200ms)
  expect asks_at_reload(tab)

  // Nothing was saved, so there's nothing to ask about now.
  wait(200ms)
  expect not asks_at_reload(tab)
}

test "it asks about a new sky only once that has a person's dust" {
  set_time_limit(10m)
  (tab, is_sprinkled) = (open_empty_sky(), each(false, true))
  tap(tab, 135, 205)
  wait(200ms)
  for control in ["New sky", "A heavy moon"] { tab.click(control) }
  if is_sprinkled { tab.press("d") }
  wait(200ms)
  expect asks_at_reload(tab) == is_sprinkled
}

test "it asks even though the dust is lost and the GPU is away" {
  set_time_limit(10m)
  tab = open_empty_sky()
  tap(tab, 300, 300)
  tab.click("Fast")
  wait(1s)
  expect counts(tab) == [0, 0, 0, 0, 48, 0]

  tab.lose_gpu(missing_for: 1m)
  wait(200ms)
  expect asks_at_reload(tab)
}
