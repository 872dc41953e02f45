// Follows "A first sitting" in README.md, step by step.
import test_tabs { css, wait }
import ./driving { ask_at, open_sky, slider, tap, wait_for_month, watch }
import ./observing { counts, facts, hue_near, picked }

with test_tabs

test "README.md's first sitting runs as shown" {
  set_time_limit(10m)
  tab = open_sky()
  wait(1s)
  for control in [
    "Pause",
    "Let the club sprinkle too",
    "Still moon",
    "New sky",
    "A middling moon",
  ] {
    tab.click(control)
  }

  wait(4s)
  expect tab.texts(css("#month, #released")) == ["Month 0", "0 specks released"]

  for (x, y) in [(135, 205), (300, 502), (300, 300)] { tap(tab, x, y) }
  wait(200ms)
  expect tab.texts(css("#released")) == ["144 specks released"]
  expect counts(tab) == [0, 0, 0, 0, 0, 144]

  tab.click("Fast")
  wait_for_month(tab, 60)
  tab.click("Pause")
  expect counts(tab) == [50, 43, 0, 1, 48, 2]

  tab.click(css(".class-horseshoe"))
  wait(200ms)
  expect tab.texts(css("#story"))
    == ["Speck 90 turned back 22° ahead of the moon, and also 25° behind it."]

  for control in ["Atlas of harbors", "Ask"] { tab.click(control) }
  watch(tab, 2s)
  expect hue_near(tab, 135, 205) == :amber and hue_near(tab, 300, 502) == :teal
  ask_at(tab, 300, 502)
  expect picked(tab) == "Speck 83"
  expect facts(tab) == [
    "In month 0, by a member",
    "180°, distance 1.015, no push",
    "Horseshoe that turned back 22° ahead of the moon, and also 24° behind it",
    "Still flying after 60 months",
    "2 Tadpoles, 43 Horseshoes, 1 Passer-by, 2 Undecided",
  ]

  tab.type(slider, "15")
  wait(200ms)
  expect tab.texts(css("#moment")) == ["Month 15 of its flight: 92°, Undecided"]
}
