import test_tabs { BrowserTab, css, open_tab, wait }
import ./driving { open_empty_sky, open_sky, run_and_watch, tap, wait_for_month, watch }
import ./observing { Hue, color_at, colors_near, counts, hue_near, hues_across, is_bright, marks }

with test_tabs

test "the moon circles the planet, until the view turns with it" {
  set_time_limit(5m)
  tab = open_sky()
  tab.click("Let the club sprinkle too")

  // A quarter of a month is half a second, with the two frames that are drawn.
  watch(tab, 300ms)
  expect is_bright(color_at(tab, 300, 300)) and not is_bright(color_at(tab, 300, 350))
  expect is_bright(color_at(tab, 110, 300)) and not is_bright(color_at(tab, 300, 110))

  tab.click("Still moon")
  for time in [4s, 500ms] {
    watch(tab, time)
    expect is_bright(color_at(tab, 300, 110))
  }

  expect tab.texts(css(".mark")) == ["L1", "L2", "L3", "L4", "L5"]
  expect marks(tab) == [(300, 145), (300, 73), (300, 490), (135, 205), (465, 205)]
}

test "left alone, the club's dust spreads along the moon's orbit, and the view begins to turn" {
  set_time_limit(20m)
  tab = open_sky()
  watch(tab, 0s)
  expect not colors_near(tab, 300, 490, 9).any(is_bright)
  expect tab.has_text(css("#caption"), "the paths are a tangle")

  watch(tab, 13s)
  expect colors_near(tab, 300, 490, 9).any(is_bright)
  expect tab.has_text(css("#caption"), "holding the moon still")
  expect counts(tab).all(count => count > 0)
  expect tab.texts(css("#released")) == ["{counts(tab).sum().with_commas()} specks released"]
  for harbor in [135, 465] {
    hues = hues_across(tab, harbor - 45, harbor + 45, 205)
    expect hues.has(:amber) and hues.has(:teal)
  }
}

test "the first view turns by itself after the rush, unless a person has chosen one" {
  set_time_limit(20m)
  (tab, has_chosen) = (open_sky(), each(false, true))
  if has_chosen { tab.click("Still stars") }
  wait_for_month(tab, 44)
  expect tab.attribute("Still stars", "aria-pressed") == "true"

  (month, outlook) = if has_chosen { (51, "Still stars") } else { (49, "Still moon") }
  wait_for_month(tab, month)
  expect tab.attribute(outlook, "aria-pressed") == "true"
}

test "a tap leaves dust under the pointer, which a change of view leaves where it was" {
  set_time_limit(5m)
  tab = open_sky()
  tab.click("Pause")
  tap(tab, 135, 205)
  watch(tab, 0s)
  expect is_bright(color_at(tab, 135, 205)) and not is_bright(color_at(tab, 465, 205))

  tab.click("Close up")
  watch(tab, 3s)
  expect not is_bright(color_at(tab, 135, 205))

  tab.click("Still moon")
  watch(tab, 3s)
  expect is_bright(color_at(tab, 135, 205))
}

// Flies dust past the moon, which magnifies any change to a path, while a person presses these.
fn counts_after_pressing(controls: [Str]) -> List<Int> {
  tab = open_empty_sky()
  for (x, y) in [(267, 64), (333, 150), (300, 122)] { tap(tab, x, y) }
  wait(200ms)
  tab.click("Fast")
  for turn in 0..8 {
    if controls.get(turn) is some(control) { tab.click(control) }
    wait(300ms)
  }

  found = counts(tab)
  tab.close()
  found
}

test "dust comes to the same ends on the page, however the view changes as it flies" {
  set_time_limit(5m)
  undisturbed = counts_after_pressing([])
  expect undisturbed.sum() == 144 and undisturbed.count(count => count > 0) >= 3
  expect undisturbed == counts_after_pressing([
    "Still stars",
    "Widen the ring, to see its shapes",
    "Close up",
    "Atlas of harbors",
    "Flicked",
    "Set down gently",
    "Dust and paths",
    "Still moon",
  ])
}

test "the legend counts what's released, and what becomes of it" {
  set_time_limit(5m)
  tab = open_empty_sky()
  expect tab.texts(css(".legend .name"))
    == ["Tadpoles", "Horseshoes", "Borrowed", "Passers-by", "Lost", "Undecided"]
  expect counts(tab) == [0, 0, 0, 0, 0, 0]

  // One cloud lands on the planet, and two far outside the moon's orbit.
  for (x, y) in [(300, 300), (30, 30), (570, 30)] { tap(tab, x, y) }
  wait(200ms)
  expect counts(tab) == [0, 0, 0, 0, 0, 144]

  tab.click("Fast")
  wait(1500ms)
  expect counts(tab) == [0, 0, 0, 96, 48, 0]
  expect tab.texts(css("#released")) == ["144 specks released"]
  expect tab.texts(css("#month")) == ["Month 4"]
}

// Dust from these becomes tadpoles, horseshoes, borrowed dust and passers-by.
const starts: List<(Int, Int)> = [(135, 205), (300, 502), (300, 122), (60, 540)]

fn hues_at_starts(tab: BrowserTab) -> List<Hue> { starts.map(((x, y)) => hue_near(tab, x, y)) }

test "each starting point is painted in the color of what its dust became" {
  set_time_limit(5m)
  tab = open_empty_sky()
  tab.click("Atlas of harbors")
  watch(tab, 0s)
  expect hues_at_starts(tab) == [:dark, :dark, :dark, :dark]

  for (x, y) in starts { tap(tab, x, y) }
  run_and_watch(tab, 18s)
  expect hues_at_starts(tab) == [:amber, :teal, :pink, :blue]

  // No dust started in the harbor behind the moon.
  expect hue_near(tab, 465, 205) == :dark
}

test "a path that rings the planet against the stars becomes a tadpole in the turning view" {
  set_time_limit(5m)
  tab = open_empty_sky()
  tap(tab, 135, 205)
  tab.click("Still stars")
  run_and_watch(tab, 8s)

  // After 24 whole months the dust is back at the upper left, so only its path can be here.
  expect hues_across(tab, 470, 510, 300).has(:amber)

  tab.click("Still moon")
  watch(tab, 3s)
  expect not hues_across(tab, 470, 510, 300).has(:amber)
  expect hues_across(tab, 115, 155, 205).has(:amber)
}

test "new dust is drawn where it has flown to, with its path behind it" {
  set_time_limit(5m)
  tab = open_empty_sky()
  tab.click("Still stars")
  wait(1s)
  tap(tab, 300, 490)
  tab.click("Steady")
  wait(500ms)
  tab.click("Pause")
  watch(tab, 2s)

  // In a quarter of a month it has gone from the bottom to the right, and is drawn a tick short.
  expect is_bright(color_at(tab, 490, 312))
  expect hues_across(tab, 415, 455, 435).has(:pale)
  expect not hues_across(tab, 415, 455, 165).has(:pale)
}

test "close up, dust is seen to loop round the moon" {
  set_time_limit(5m)
  tab = open_empty_sky()
  tab.click("Close up")
  watch(tab, 2s)
  expect is_bright(color_at(tab, 300, 300)) and not hues_across(tab, 340, 390, 300).has(:pink)

  tap(tab, 240, 300)
  watch(tab, 0s)
  expect hue_near(tab, 240, 300) == :pale

  run_and_watch(tab, 500ms)
  expect counts(tab) == [0, 0, 48, 0, 0, 0] and hues_across(tab, 340, 390, 300).has(:pink)
}

test "dust from the ring that loops quickly round the moon is counted and painted as borrowed" {
  set_time_limit(5m)
  tab = open_empty_sky()
  tab.click("Atlas of harbors")

  // This is 8° ahead of the moon, and a little outside its orbit.
  for _ in 0..3 { tap(tab, 267, 64) }
  run_and_watch(tab, 400ms)
  expect counts(tab) == [0, 0, 46, 25, 71, 2]
  expect hues_across(tab, 274, 280, 64).all(hue => hue == :pink)
}

test "the legend says that only a close loop makes dust borrowed" {
  tab = open_tab("/")
  tab.click(css(".class-passing"))
  expect tab.texts(css(".legend p")) == [
    "These have gone past the moon without a close loop, and aren't settled in a shape or a long rest.",
  ]

  tab.click(css(".class-borrowed"))
  expect tab.has_text(css(".legend p"), "at least one whole, close loop")
}

test "the spotlight follows one speck of a class, and tells what it did" {
  set_time_limit(5m)
  tab = open_empty_sky()
  tap(tab, 300, 502)
  tap(tab, 135, 205)
  run_and_watch(tab, 16s)
  expect colors_near(tab, 135, 205, 4).any(is_bright)

  tab.click(css(".class-horseshoe"))
  watch(tab, 1500ms)
  expect tab.texts(css("#story"))
    == ["Speck 1 turned back 20° ahead of the moon, and also 21° behind it."]
  expect hues_across(tab, 470, 520, 300).has(:teal)

  // The tadpoles are dimmed.
  expect not colors_near(tab, 135, 205, 4).any(is_bright)

  expect tab.texts(css(".mark")) == ["20°", "21°"]
  expect marks(tab) == [(233, 122), (367, 122)]

  tab.click("Show another")
  wait(200ms)
  expect tab.texts(css("#story"))
    == ["Speck 35 turned back 22° ahead of the moon, and also 23° behind it."]

  tab.click(css(".class-horseshoe"))
  expect tab.count(css("#story")) == 0
}

test "the legend goes on following a lost speck for longer than it would choose one" {
  set_time_limit(5m)
  (tab, is_chosen_early) = (open_empty_sky(), each(true, false))
  tap(tab, 300, 300)
  tab.click("Steady")
  wait(1s)
  if is_chosen_early {
    tab.click(css(".class-lost"))
    wait(200ms)
    expect tab.texts(css("#story")) == ["Speck 1 was lost after 0 months."]
    expect counts(tab) == [0, 0, 0, 0, 48, 0]
  }

  wait_for_month(tab, 2)
  if not is_chosen_early { tab.click(css(".class-lost")) }
  wait(500ms)
  told: List<Text> = if is_chosen_early { ["Speck 1 was lost after 0 months."] } else { [] }
  expect tab.texts(css("#story")) == told and counts(tab) == [0, 0, 0, 0, 48, 0]

  wait_for_month(tab, 4)
  expect tab.count(css("#story")) == 0 and counts(tab) == [0, 0, 0, 0, 48, 0]
}

test "a cloud that's tapped right into a harbor rests there, and the legend says so" {
  set_time_limit(5m)
  (tab, canvas) = (open_empty_sky(), css("canvas"))

  // This zooms right in on L4.
  tab.finger_down(canvas, 120.0, 205.0)
  tab.finger_down(canvas, 150.0, 205.0, finger: 2)
  tab.finger_move(canvas, 15.0, 205.0)
  tab.finger_move(canvas, 255.0, 205.0, finger: 2)
  tab.finger_up(finger: 2)
  tab.finger_up()
  wait(3s)
  tap(tab, 135, 205)
  tab.click("Fast")
  wait(11800ms)
  expect tab.texts(css("#month")) == ["Month 35"] and counts(tab) == [22, 0, 0, 0, 0, 26]
  wait(400ms)
  tab.click("Pause")
  expect tab.texts(css("#month")) == ["Month 36"] and counts(tab) == [48, 0, 0, 0, 0, 0]

  tab.click(css(".class-tadpole"))
  wait(200ms)
  for _ in 0..22 {
    if not tab.has_text(css("#story"), "swings between") { break }
    expect tab.count(css(".mark")) == 2
    tab.click("Show another")
    wait(200ms)
  }

  expect tab.has_text(css("#story"), "rests in the harbor ahead of the moon.")
  expect tab.count(css(".mark")) == 0
}

test "the dust, the counts and the atlas outlast losing the GPU" {
  set_time_limit(5m)
  tab = open_empty_sky()
  tap(tab, 135, 205)
  run_and_watch(tab, 8s)
  before = counts(tab)
  tab.lose_gpu(missing_for: 1s)
  watch(tab, 5s)
  expect counts(tab) == before and colors_near(tab, 135, 205, 6).any(is_bright)

  // The paths start afresh. The blank part of a recording would be a line to the planet.
  expect not hues_across(tab, 170, 290, 250).has(:amber)

  tab.click("Atlas of harbors")
  watch(tab, 0s)
  expect hue_near(tab, 135, 205) == :amber
}

test "the sky outlasts a GPU that goes and comes back while the tab is hidden" {
  set_time_limit(5m)
  tab = open_empty_sky()
  tap(tab, 135, 205)
  wait(200ms)
  tab.hide()
  tab.lose_gpu(missing_for: 1s)
  wait(5s)
  tab.show()
  watch(tab, 1s)
  expect counts(tab).sum() == 48 and is_bright(color_at(tab, 135, 205))
}

test "a new sky is empty, and has the moon that was chosen" {
  set_time_limit(5m)
  tab = open_empty_sky()
  tap(tab, 135, 205)
  tab.click("New sky")
  tab.click("Keep this sky")
  watch(tab, 3s)
  expect counts(tab).sum() == 48 and is_bright(color_at(tab, 135, 205))
  expect marks(tab)[0] == (300, 145)

  tab.click("New sky")
  tab.click("A heavy moon")
  watch(tab, 0s)
  expect counts(tab).sum() == 0 and hue_near(tab, 145, 211) == :dark
  expect marks(tab)[0] == (300, 174)
}

test "a new sky doesn't get dust that was meant for the old one" {
  set_time_limit(5m)
  tab = open_empty_sky()
  tab.lose_gpu(missing_for: 1s)
  tap(tab, 135, 205)
  tab.click("New sky")
  tab.click("A heavy moon")
  wait(6s)
  expect marks(tab)[0] == (300, 174) and counts(tab).sum() == 0
}

test "a stroke leaves a line of dust, and a flick adds a cloud at its end" {
  set_time_limit(5m)
  (tab, canvas) = (open_empty_sky(), css("canvas"))
  for (pause, released) in [(1s, 20), (0s, 20 + 20 + 48)] {
    tab.point_at(canvas, 100.0, 100.0)
    tab.pointer_down()
    for x in [140.0, 180.0] {
      wait(20ms)
      tab.point_at(canvas, x, 100.0)
    }

    wait(pause)
    tab.pointer_up()
    wait(200ms)
    expect counts(tab).sum() == released
  }
}

test "a pinch zooms without sprinkling, until the view changes" {
  set_time_limit(5m)
  (tab, canvas) = (open_empty_sky(), css("canvas"))
  tab.finger_down(canvas, 250.0, 300.0)
  tab.finger_down(canvas, 350.0, 300.0, finger: 2)
  tab.finger_move(canvas, 225.0, 300.0)
  tab.finger_move(canvas, 375.0, 300.0, finger: 2)
  tab.finger_up(finger: 2)
  tab.finger_move(canvas, 225.0, 320.0)
  tab.finger_up()
  watch(tab, 3s)
  expect counts(tab).sum() == 0 and is_bright(color_at(tab, 300, 34))

  tab.click("Still stars")
  watch(tab, 0s)
  expect is_bright(color_at(tab, 300, 110))
}

test "the keys do what the help says" {
  set_time_limit(5m)
  tab = open_empty_sky()
  for (key, caption) in [
    ("t", "a tangle"), ("c", "the gates"), ("c", "moon still"), ("a", "Each tile"),
  ] {
    tab.press(key)
    expect tab.has_text(css("#caption"), caption)
  }

  for key in ["d", "p", "?"] { tab.press(key) }
  wait(2500ms)
  expect counts(tab).sum() == 48 and tab.texts(css("#month")) == ["Month 1"]
  expect tab.is_visible("Pause, or go on")
}

test "on a phone, the sky is above the controls" {
  tab = open_tab("/")
  tab.resize(390, 800)
  (above, below) = (tab.bounding_box(css("canvas")), tab.bounding_box(css(".panel")))
  expect above.width == 390.0 and above.height >= 390.0 and not above.overlaps(below)
  expect not tab.overflows_horizontally(css(".panel"))
}

test "in a full sky the oldest dust goes, and its paint stays" {
  set_time_limit(20m)
  tab = open_empty_sky()
  for _ in 0..5 { tap(tab, 300, 300) }
  tap(tab, 135, 205)
  run_and_watch(tab, 8s)

  // Older specks go first, and the tadpoles keep their own paths and color.
  for _ in 0..82 { tap(tab, 300, 300) }
  run_and_watch(tab, 300ms)
  expect hues_across(tab, 125, 145, 205).has(:amber)
  expect not hues_across(tab, 170, 290, 250).has(:amber)

  for _ in 0..9 { tap(tab, 300, 300) }
  tap(tab, 465, 205)
  watch(tab, 2s)
  expect tab.texts(css("#released")) == ["4,704 specks released"]
  expect is_bright(color_at(tab, 465, 205)) and not colors_near(tab, 135, 205, 6).any(is_bright)

  tab.click("Atlas of harbors")
  watch(tab, 0s)
  expect hue_near(tab, 135, 205) == :amber
}

test "the ring can be shown at its true width, and the wheel zooms in" {
  set_time_limit(5m)
  tab = open_empty_sky()
  tab.click("Widen the ring, to see its shapes")
  wait(3s)
  expect marks(tab)[..3] == [(300, 120), (300, 99), (300, 490)]

  tab.scroll_by(css("canvas"), 0.0, -100.0)
  wait(200ms)
  expect marks(tab)[2].0 == 300 and marks(tab)[2].1 > 500
}

test "someone who wants less motion starts slowly, with the moon held still" {
  tab = open_tab("/")
  tab.set_reduced_motion(true)
  tab.reload()
  expect tab.texts(css("[aria-pressed=true]"))
    == ["Sprinkle", "Still moon", "Dust and paths", "Slow"]
}

test "someone who wants less motion isn't rushed through the first months" {
  set_time_limit(5m)
  tab = open_sky()
  tab.set_reduced_motion(true)
  tab.reload()
  wait(1s)
  expect counts(tab).sum() > 0 and tab.texts(css("#month")) == ["Month 0"]
}

test "a browser without WebGPU is told so" {
  expect open_tab("/").is_visible("This page needs a browser that has WebGPU.")
}
