// Checks on the page how a pick begins and ends, and what its card says.
import test_tabs { BrowserTab, css, wait }
import ./driving {
  ask_at, open_by_keys, open_empty_sky, open_sky, press_at, run_fast, slider, tap, watch,
}
import ./observing { Hue, counts, facts, hues_across, picked }

with test_tabs

fn drag_across(tab: BrowserTab, y: F64, pause: Duration) {
  tab.point_at(css("canvas"), 260.0, y)
  tab.pointer_down()
  for x in [300.0, 340.0] {
    wait(20ms)
    tab.point_at(css("canvas"), x, y)
  }

  wait(pause)
  tab.pointer_up()
}

test "with Ask, only the D key releases dust" {
  set_time_limit(5m)
  tab = open_by_keys()
  tab.click("Ask")
  tap(tab, 135, 205)
  for pause in [0s, 1s] { drag_across(tab, 488.0, pause) }
  tab.focus(css("canvas"))
  for key in ["enter", "space", "shift+up", "enter"] { tab.press(key) }
  wait(200ms)
  expect counts(tab).sum() == 0 and picked(tab) is none

  tab.press("d")
  wait(200ms)
  expect counts(tab).sum() == 48

  tab.click("Sprinkle")
  tap(tab, 135, 205)
  wait(200ms)
  expect counts(tab).sum() == 96 and picked(tab) is none
}

test "a card keeps up with its speck and its cloud, and a stroke's has no tally" {
  set_time_limit(5m)
  tab = open_empty_sky()
  for (x, y) in [(300, 300), (135, 205)] { tap(tab, x, y) }
  drag_across(tab, 488.0, 1s)
  tab.click("Ask")
  ask_at(tab, 135, 205)
  expect facts(tab)[0] == "In month 0, by a member"
  expect facts(tab)[2..] == ["Undecided", "Still flying after 0 months", "48 Undecided"]

  run_fast(tab, 20100ms)
  expect facts(tab)[2].starts_with("Tadpole that ")
  expect facts(tab)[3..] == ["Still flying after 60 months", "48 Tadpoles"]

  tab.click("Atlas of harbors")
  ask_at(tab, 300, 300)
  expect facts(tab)[2..] == ["Lost", "Hit the planet after 0 months", "48 Lost"]
  expect tab.attribute(slider, "max") == "0" and tab.has_text(css("#moment"), "Lost")
  ask_at(tab, 300, 488)
  expect facts(tab)[3..] == ["Still flying after 60 months"]
}

test "a pick holds the moon still, and ends the legend's following" {
  set_time_limit(5m)
  tab = open_empty_sky()
  tap(tab, 135, 205)
  for control in ["Ask", css(".class-undecided"), "Still stars"] { tab.click(control) }
  ask_at(tab, 465, 205)
  expect tab.count(css("#story")) == 1 and tab.attribute("Still stars", "aria-pressed") == "true"

  ask_at(tab, 135, 205)
  expect tab.count(css("#story")) == 0 and tab.attribute("Still moon", "aria-pressed") == "true"
}

test "a tap picks the dust that it's on, however fast the picture is turning" {
  set_time_limit(5m)
  tab = open_empty_sky()
  tap(tab, 300, 490)
  for control in ["Ask", "Still stars"] { tab.click(control) }
  wait(4s)

  // In these five frames the dust goes one and a half times round, and the next takes it far on.
  tab.click("Fast")
  wait(500ms)
  ask_at(tab, 312, 110)
  expect picked(tab) is not none
}

table class_painted(hue: Hue) -> Str? {
  :amber => "Tadpole"
  :teal  => "Horseshoe"
  :pink  => "Borrowed"
  else   => none
}

test "a tile that's picked from the club's atlas has the class that it's painted in" {
  set_time_limit(20m)
  tab = open_sky()
  wait(4s)
  for control in ["Pause", "Atlas of harbors", "Ask"] { tab.click(control) }
  watch(tab, 4s)

  // These pixels are each just inside a patch of one color.
  var edges = List<(Int, Int, Text)>()
  for y in [130, 160, 470] {
    hues = hues_across(tab, 100, 500, y)
    for x in 3..399 {
      class = class_painted(hues[x]) else continue
      if hues[x - 2..=x + 1].all(hue => hue == hues[x]) and hues[x - 3] != hues[x] {
        edges.push((100 + x, y, class))
      }
    }
  }

  expect edges.size >= 15
  for (x, y, class) in edges {
    tab.point_at(css("canvas"), F64(x) + 0.5, F64(y) + 0.5)
    tab.pointer_down()
    tab.pointer_up()
    wait(200ms)
    expect facts(tab)[2].starts_with(class)
  }
}

type Ending = escape | close | class | new_sky | nothing_there

fn end_by(tab: BrowserTab, ending: Ending) {
  match ending {
    :escape => tab.press("escape")
    :close => tab.click("Close")
    :class => tab.click(css(".class-lost"))
    :new_sky => for control in ["New sky", "A middling moon"] { tab.click(control) }
    :nothing_there => ask_at(tab, 465, 205)
  }
}

test "a pick ends in each of five ways, and outlasts the rest" {
  set_time_limit(5m)
  tab = open_empty_sky()
  for ending in Ending.all {
    tab.click("Sprinkle")
    tap(tab, 135, 205)
    tab.click("Ask")
    ask_at(tab, 135, 205)
    speck = picked(tab)
    for control in [
      "Atlas of harbors", "Flicked", "Sprinkle", "Close up", "Still stars", "Still moon",
      "Dust and paths", "Ask", "New sky", "Keep this sky", "How it works",
    ] {
      tab.click(control)
    }

    // This Escape is the dialog's.
    tab.press("escape")
    tab.lose_gpu(missing_for: 1s)
    wait(5s)
    expect speck is not none and picked(tab) == speck

    end_by(tab, ending)
    expect picked(tab) is none
    wait(200ms)
    expect picked(tab) is none
  }
}

test "while the GPU is away a pick can end, and so can a question that's waiting" {
  set_time_limit(5m)
  (tab, ending) = (open_empty_sky(), each(Ending.escape, :close, :class, :new_sky))
  tap(tab, 135, 205)
  tab.click("Ask")
  ask_at(tab, 135, 205)
  tab.lose_gpu(missing_for: 1s)
  ask_at(tab, 135, 205)
  end_by(tab, ending)
  expect picked(tab) is none
  wait(6s)
  expect picked(tab) is none
}

test "a tap does what the switch said when it was made, though it waits for the GPU" {
  set_time_limit(5m)
  tab = open_empty_sky()
  tab.lose_gpu(missing_for: 1s)
  tap(tab, 135, 205)
  tab.click("Ask")
  tap(tab, 465, 205)
  tab.click("Sprinkle")
  wait(6s)
  expect counts(tab).sum() == 48
}

test "the keyboard goes from the sight to the card, and back as that closes" {
  set_time_limit(5m)
  (tab, key) = (open_by_keys(), each("enter", "escape"))
  press_at(tab, 132, 204, "enter")
  tab.press_in("Ask", "enter")
  tab.focus(css("canvas"))
  wait(200ms)
  press_at(tab, 132, 204, "space")
  wait(200ms)
  tab.press("tab")
  expect tab.is_focused("Close")

  tab.press(key)
  expect picked(tab) is none and tab.is_focused(css("canvas"))
}
