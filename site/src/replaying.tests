// Checks on the page what a replay shows, and its controls.
import test_tabs { BrowserTab, css, wait }
import ./driving {
  ask_at, asks_at_reload, move_sight, open_empty_sky, open_sky, run_fast, slider, tab_to, tap,
  watch,
}
import ./observing { colors_near, counts, facts, hue_near, hues_across, marks, picked }

with test_tabs

fn moment(tab: BrowserTab) -> Text { tab.texts(css("#moment")).join("") }

fn slide_to(tab: BrowserTab, month: Int) {
  tab.type(slider, "{month}")
  watch(tab, 0s)
}

fn light_at_l4(tab: BrowserTab) -> Int {
  colors_near(tab, 135, 205, 4).sum(color => color.r + color.g + color.b)
}

// The sky is paused in month 48, with a horseshoe picked and a cloud of tadpoles at L4.
fn open_with_horseshoe() -> BrowserTab {
  tab = open_empty_sky()
  for (x, y) in [(300, 502), (135, 205)] { tap(tab, x, y) }
  run_fast(tab, 16100ms)
  for control in ["Ask", "Atlas of harbors"] { tab.click(control) }
  ask_at(tab, 300, 502)

  // The other specks' paths take a second to fade.
  wait(2s)
  tab
}

test "a replay is drawn in its moment's color, with its start and that moment's turns marked" {
  set_time_limit(10m)
  tab = open_with_horseshoe()
  watch(tab, 0s)
  expect facts(tab)[2] == "Horseshoe that turned back 21° ahead of the moon, and also 23° behind it"
  expect tab.texts(css(".mark")) == ["Start", "21°", "23°"]
  expect marks(tab) == [(299, 502), (230, 123), (373, 124)]

  // No tile is near these two stretches of its path, which it flies in this order.
  expect hues_across(tab, 80, 140, 300).has(:teal) and hues_across(tab, 460, 520, 300).has(:teal)
  slide_to(tab, 15)
  expect moment(tab).ends_with("°, Undecided") and tab.texts(css(".mark")) == ["Start"]
  expect hues_across(tab, 80, 140, 300).has(:pale) and not hues_across(tab, 80, 140, 300).has(:teal)
  expect hues_across(tab, 460, 520, 300).all(hue => hue == :dark)

  // The other dust is dimmed, and its tiles aren't.
  expect hue_near(tab, 135, 205) == :amber
  tab.click("Dust and paths")
  watch(tab, 2s)
  dimmed = light_at_l4(tab)
  tab.click("Close")
  watch(tab, 0s)
  expect dimmed * 2 < light_at_l4(tab) and tab.count(css(".mark-start")) == 0
}

test "a replay runs while the sky is paused, has its own pause, and follows once it catches up" {
  set_time_limit(10m)
  tab = open_with_horseshoe()
  before = counts(tab)
  tab.click("Replay")
  wait(10100ms)
  expect moment(tab).starts_with("Month 30 ") and tab.value(slider) == "30"

  tab.click("Pause the replay")
  wait(2s)
  expect moment(tab).starts_with("Month 30 ")

  tab.type("The replay's pace", "Steady")
  tab.click("Pause the replay")
  wait(4s)
  expect moment(tab).starts_with("Month 32 ")

  tab.type("The replay's pace", "Fast")
  wait(8s)
  expect moment(tab).starts_with("Month 48 ")
    and tab.attribute(slider, "aria-valuetext") == "The end"
  expect tab.texts(css("#month")) == ["Month 48"] and counts(tab) == before

  run_fast(tab, 1s)
  expect moment(tab).starts_with("Month 51 ") and tab.value(slider) == tab.attribute(slider, "max")

  // Each press counts, though no frame comes between them.
  for key in ["left", "left", "left"] { tab.press_in(slider, key) }
  run_fast(tab, 1s)
  expect moment(tab).starts_with("Month 49 ") and facts(tab)[3] == "Still flying after 54 months"
}

test "a starting turn counts in the legend, on the card and in a replay" {
  set_time_limit(10m)
  tab = open_empty_sky()
  tap(tab, 177, 156)
  run_fast(tab, 4100ms)
  for control in ["Ask", "Atlas of harbors"] { tab.click(control) }
  ask_at(tab, 177, 156)
  expect facts(tab)[1..4] == [
    "40°, distance 1.000, no push",
    "Tadpole that swings between 40° ahead of the moon and 87° ahead of it",
    "Still flying after 12 months",
  ]

  expect facts(tab)[4] == "30 Tadpoles, 18 Undecided" and counts(tab) == [30, 0, 0, 0, 0, 18]

  // At month 10 it has come only 1° back from its second turn.
  slide_to(tab, 10)
  expect moment(tab).ends_with("86°, Undecided") and tab.texts(css(".mark")) == ["Start"]
  slide_to(tab, 11)
  expect moment(tab).ends_with("°, Tadpole") and tab.texts(css(".mark")) == ["Start", "40°", "87°"]
}

// The club's sky has run for some seconds, and is paused with the atlas shown.
fn open_club_sky() -> BrowserTab {
  tab = open_sky()
  wait(3s)
  for key in ["p", "a"] { tab.press(key) }
  wait(4s)
  tab
}

fn counts_after_going_on(tab: BrowserTab) -> List<Int> {
  tab.press("p")
  wait(4s)
  tab.press("p")
  counts(tab)
}

test "by keyboard alone, one of the club's specks is picked and replayed, and nothing is changed" {
  set_time_limit(20m)
  unasked = open_club_sky()
  expected = [counts_after_going_on(unasked), counts_after_going_on(unasked)]
  unasked.close()

  tab = open_club_sky()
  tab_to(tab, "Ask")
  tab.press("enter")
  tab_to(tab, css("canvas"))
  move_sight(tab, -168, -96)
  tab.press("enter")
  wait(200ms)
  speck = picked(tab)
  expect facts(tab).size == 4 and facts(tab)[0].ends_with("by the club")

  tab_to(tab, "Replay")
  tab.press("enter")
  expect counts_after_going_on(tab) == expected[0] and moment(tab).starts_with("Month 2 ")

  tab_to(tab, slider)
  for key in ["home", "right", "c"] { tab.press(key) }
  wait(3s)
  expect tab.attribute("Close up", "aria-pressed") == "true"
  tab.press("c")
  tab.lose_gpu(missing_for: 1s)
  wait(6s)
  expect picked(tab) == speck and moment(tab).starts_with("Month 1 ")

  tab.press("escape")
  expect picked(tab) is none and counts_after_going_on(tab) == expected[1]
  expect not asks_at_reload(tab)
}

test "a replay's path outlasts the GPU, and shows over the other sheet" {
  set_time_limit(10m)
  tab = open_with_horseshoe()
  tab.click("Flicked")
  tab.lose_gpu(missing_for: 1s)
  watch(tab, 5s)
  expect hues_across(tab, 80, 140, 300).has(:teal) and hue_near(tab, 135, 205) == :dark
}

test "on a phone, the sky and the slider are in sight together, however far the panel has scrolled" {
  set_time_limit(10m)
  tab = open_empty_sky()
  tap(tab, 300, 300)
  tab.click("Ask")
  ask_at(tab, 300, 300)
  for (width, height) in [(390, 800), (320, 568), (740, 340)] {
    tab.resize(width, height)
    for control in ["Ask", "How it works"] { tab.focus(control) }
    (above, below) = (tab.bounding_box(css("canvas")), tab.bounding_box(slider))
    card = tab.bounding_box(css(".speck-card"))
    for box in [above, card, tab.bounding_box("How it works")] {
      expect box.y >= 0.0 and box.y + box.height <= F64(height) + 0.5
    }

    expect below.y >= card.y and below.y + below.height <= card.y + card.height
    expect not above.overlaps(card) and not tab.overflows_horizontally(css(".speck-card"))
  }
}

test "the help explains asking" {
  tab = test_tabs.open_tab("/")
  tab.click("How it works")
  expect tab.has_text(css("dialog"), "Switch to Ask") and tab.is_visible("Close a speck's card")
}
