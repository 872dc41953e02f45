// Checks that someone with only a keyboard can do to the sky what a pointer can.
import test_tabs { BrowserTab, css, wait }
import ./observing { counts, open_empty_sky }

with test_tabs

// The sky is paused and empty, and Tab has been pressed until it has the focus.
fn open_by_keys() -> BrowserTab {
  tab = open_empty_sky()
  for _ in 0..30 {
    if not tab.is_focused(css("canvas")) { tab.press("tab") }
  }

  tab
}

fn press_times(tab: BrowserTab, key: Str, times: Int) {
  for _ in 0..times { tab.press(key) }
}

test "the keyboard can drop a cloud beside the moon, as the caption asks" {
  set_time_limit(5m)
  tab = open_by_keys()
  tab.press("c")
  wait(2s)
  press_times(tab, "left", 7)
  for key in ["enter", "p"] { tab.press(key) }
  wait(2s)
  expect counts(tab) == [0, 0, 48, 0, 0, 0]
}
