// Helpers for the tests that open the page, which do what a person would.
import test_tabs { BrowserTab, becomes_true, css, open_blank_tab, wait }

pub const slider = "Month of the replay"

// ## Opening and leaving

// The canvas is then 600 pixels square, with the planet at (300, 300) and the moon 190 from it.
pub fn open_sky() -> BrowserTab {
  tab = open_blank_tab()
  tab.add_gpu()
  tab.resize(944, 600)
  tab.set_frame_rate(10)
  tab.set_gpu_drawing(false)
  tab.visit("/")
  tab
}

// The sky is paused, and its view turns with the moon, which is at (300, 110).
pub fn open_empty_sky() -> BrowserTab {
  tab = open_sky()
  for control in ["Pause", "Let the club sprinkle too", "Still moon"] { tab.click(control) }
  wait(200ms)
  tab
}

// The sky is paused and empty, and Tab has been pressed until it has the focus.
pub fn open_by_keys() -> BrowserTab {
  tab = open_empty_sky()
  tab_to(tab, css("canvas"))
  tab
}

pub fn asks_at_reload(tab: BrowserTab) -> Bool {
  before = tab.browser_messages().size
  tab.reload()
  tab.browser_messages()[before..] == ["Leave site?"]
}

// ## Time

// Lets time pass, and draws only the last frames of it.
pub fn watch(tab: BrowserTab, time: Duration) {
  wait(time)
  tab.set_gpu_drawing(true)
  wait(200ms)
  tab.set_gpu_drawing(false)
}

pub fn wait_for_month(tab: BrowserTab, month: Int) {
  expect becomes_true(60s, () => tab.texts(css("#month")) == ["Month {month}"])
}

// Each second is three months, and the sky is then paused.
pub fn run_fast(tab: BrowserTab, time: Duration) {
  tab.click("Fast")
  wait(time)
  tab.click("Pause")
}

// The same, and then the paths fade in and the picture is drawn.
pub fn run_and_watch(tab: BrowserTab, time: Duration) {
  run_fast(tab, time)
  watch(tab, 2s)
}

// ## The pointer

pub fn tap(tab: BrowserTab, x: Int, y: Int) {
  tab.point_at(css("canvas"), F64(x), F64(y))
  tab.pointer_down()
  tab.pointer_up()
}

// With Ask chosen, this taps and waits for the answer.
pub fn ask_at(tab: BrowserTab, x: Int, y: Int) {
  tap(tab, x, y)
  wait(200ms)
}

// ## The keyboard

pub fn tab_to(tab: BrowserTab, target: Str) {
  for _ in 0..30 {
    if not tab.is_focused(target) { tab.press("tab") }
  }

  expect tab.is_focused(target)
}

pub fn press_times(tab: BrowserTab, key: Str, times: Int) {
  for _ in 0..times { tab.press(key) }
}

// The sight starts at (300, 300), and an arrow key moves it by 8 pixels.
pub fn move_sight(tab: BrowserTab, across: Int, down: Int) {
  press_times(tab, if across < 0 { "left" } else { "right" }, across.abs() / 8)
  press_times(tab, if down < 0 { "up" } else { "down" }, down.abs() / 8)
}

// Presses a key with the sight at a point, and brings the sight back to the middle.
pub fn press_at(tab: BrowserTab, x: Int, y: Int, key: Str) {
  move_sight(tab, x - 300, y - 300)
  tab.press(key)
  move_sight(tab, 300 - x, 300 - y)
}
