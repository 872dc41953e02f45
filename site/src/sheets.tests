// Checks the atlas's two sheets, and the switch between them, on the page.
import test_tabs { BrowserTab, css, open_tab, wait }
import ./driving { open_by_keys, open_empty_sky, press_at, press_times, run_and_watch, tap, watch }
import ./observing { Hue, colors_near, counts, hue_near, hues_across, is_bright }

with test_tabs

const gentle_caption =
  "Each tile is where a speck was set down gently, in the color of what it became."

const flicked_caption =
  "Each tile is where a speck was flicked from, in the color of what it became."

const empty_caption = "This sheet is empty, since no dust has been flicked. Flick some to paint it."

fn caption(tab: BrowserTab) -> Text { tab.texts(css("#caption")).join("") }

test "the switch is there while the atlas is, and works by keyboard" {
  tab = open_tab("/")
  expect not tab.is_visible("Flicked")

  tab.click("Atlas of harbors")
  expect tab.attribute("Set down gently", "aria-pressed") == "true"
    and caption(tab) == gentle_caption

  for key in ["tab", "tab", "enter"] { tab.press(key) }
  expect tab.attribute("Flicked", "aria-pressed") == "true" and caption(tab) == empty_caption

  // The keys still work when the switch goes from under the focus.
  tab.press("a")
  expect not tab.is_visible("Flicked")
  tab.press("a")
  expect tab.attribute("Flicked", "aria-pressed") == "true"
}

test "the switch fits on a phone" {
  tab = open_tab("/")
  tab.resize(320, 640)
  tab.click("Atlas of harbors")
  (first, second) = (tab.bounding_box("Set down gently"), tab.bounding_box("Flicked"))
  expect first.x >= 0.0 and first.y == second.y and second.x + second.width <= 320.0
  expect not tab.overflows_horizontally(css(".panel"))
}

test "a keyboard's cloud paints the gentle sheet, unless it has a push" {
  set_time_limit(10m)
  tab = open_by_keys()
  press_at(tab, 60, 540, "enter")
  for control in ["Atlas of harbors", "Flicked"] { tab.click(control) }
  run_and_watch(tab, 1s)
  expect counts(tab).sum() == 48 and caption(tab) == empty_caption
  expect hue_near(tab, 60, 540) == :dark

  tab.focus(css("canvas"))
  tab.press("shift+up")
  press_at(tab, 540, 540, "enter")
  run_and_watch(tab, 1s)
  expect counts(tab) == [0, 0, 0, 96, 0, 0] and caption(tab) == flicked_caption
  expect hue_near(tab, 60, 540) == :dark and hue_near(tab, 540, 540) == :blue

  tab.click("Set down gently")
  watch(tab, 0s)
  expect counts(tab) == [0, 0, 0, 96, 0, 0] and caption(tab) == gentle_caption
  expect hue_near(tab, 60, 540) == :blue and hue_near(tab, 540, 540) == :dark

  for control in ["Flicked", "New sky", "A middling moon"] { tab.click(control) }
  wait(200ms)
  expect caption(tab) == empty_caption
}

test "a stroke is gentle, though the flick at its end isn't" {
  set_time_limit(10m)
  (tab, canvas) = (open_empty_sky(), css("canvas"))
  tab.point_at(canvas, 60.0, 540.0)
  tab.pointer_down()
  for x in [100.0, 140.0] {
    wait(100ms)
    tab.point_at(canvas, x, 540.0)
  }

  tab.pointer_up()
  tab.click("Atlas of harbors")
  run_and_watch(tab, 1500ms)
  expect counts(tab).sum() == 20 + 48 and hue_near(tab, 80, 540) == :blue

  tab.click("Flicked")
  watch(tab, 0s)
  expect hue_near(tab, 80, 540) == :dark and hue_near(tab, 140, 540) == :blue
}

// A glow lifts all the pixels round a point, which a speck or a star doesn't.
fn least_red_near(tab: BrowserTab, x: Int, y: Int) -> Int {
  colors_near(tab, x, y, 4).map(color => color.r).min() else panic("there are no pixels")
}

test "the glow under the dust comes from the gentle sheet, whichever was last shown" {
  set_time_limit(10m)
  tab = open_by_keys()

  // Both clouds become tadpoles, and the spotlight on another class dims their specks.
  press_at(tab, 132, 204, "enter")
  tab.press("shift+right")
  press_at(tab, 468, 204, "enter")
  for control in ["Atlas of harbors", "Flicked"] { tab.click(control) }
  run_and_watch(tab, 8s)
  expect hue_near(tab, 468, 204) == :amber

  for control in ["Dust and paths", css(".class-lost")] { tab.click(control) }
  watch(tab, 0s)
  expect least_red_near(tab, 132, 204) > 40 and least_red_near(tab, 468, 204) < 35
}

test "pushes that cancel out are no push" {
  set_time_limit(10m)
  tab = open_by_keys()
  tab.click("Atlas of harbors")
  tab.click("Flicked")
  tab.focus(css("canvas"))
  for (across, down) in [(1, 1), (2, 1), (3, 5), (9, 7)] {
    for (arrow, times) in [("right", across), ("down", down), ("left", across), ("up", down)] {
      press_times(tab, "shift+{arrow}", times)
    }

    tab.press("enter")
  }

  wait(200ms)
  expect counts(tab).sum() == 4 * 48 and caption(tab) == empty_caption
}

test "a gentle cloud is seen to land on the flicked sheet, and then only on its own" {
  set_time_limit(10m)
  tab = open_empty_sky()
  for control in ["Atlas of harbors", "Flicked"] { tab.click(control) }
  tap(tab, 135, 205)
  watch(tab, 0s)
  expect colors_near(tab, 135, 205, 6).any(is_bright)

  run_and_watch(tab, 700ms)
  expect tab.texts(css("#month")) == ["Month 2"]
  expect not colors_near(tab, 135, 205, 20).any(is_bright)

  tab.click("Ask")
  tap(tab, 135, 205)
  wait(200ms)
  expect tab.count(css(".speck-card")) == 0

  // Its tiles are still dots, which are too dim to count.
  tab.click("Set down gently")
  watch(tab, 0s)
  expect colors_near(tab, 135, 205, 20).count(is_bright) > 30
}

// These rows cut across the harbor ahead of the moon.
fn hues_round_l4(tab: BrowserTab) -> List<Hue> {
  [160, 205, 250, 295].flat_map(y => hues_across(tab, 80, 200, y))
}

test "the speck that the legend follows is drawn over the other sheet, with its turns" {
  set_time_limit(10m)
  tab = open_empty_sky()
  tap(tab, 177, 156)
  run_and_watch(tab, 8s)
  for control in ["Atlas of harbors", "Flicked"] { tab.click(control) }
  watch(tab, 2s)
  expect tab.texts(css("#month")) == ["Month 24"] and hues_round_l4(tab).all(hue => hue == :dark)

  tab.click(css(".class-tadpole"))
  watch(tab, 2s)
  expect tab.texts(css("#story"))
    == ["Speck 1 swings between 35° ahead of the moon and 102° ahead of it."]
  expect hues_round_l4(tab).has(:amber) and caption(tab) == empty_caption
  expect tab.texts(css(".mark")) == ["35°", "102°"]
}
