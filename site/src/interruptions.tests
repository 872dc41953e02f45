// Checks that the sky outlasts whatever a browser does to its tab, in any order.
import random
import test_tabs { BrowserTab, wait }
import ./driving { open_empty_sky, tap, watch }
import ./observing { color_at, counts, is_bright }

with test_tabs

type Event = sprinkle | start_over | hide | show | lose_gpu | shrink | short_wait | long_wait

fn come_back(tab: BrowserTab) {
  tab.show()
  tab.resize(944, 600)
}

test "a sky has just the dust that was sprinkled on it, whatever interrupts the page" {
  set_time_limit(10m)
  tab = open_empty_sky()
  var rng = random.new(1), sprinkled = 0
  for _ in 0..16 {
    var events = Event.all
    rng.shuffle(edit events)
    for event in events {
      match event {
        :sprinkle => {
          come_back(tab)
          tap(tab, 135, 205)
          sprinkled += 48
        }
        :start_over => {
          come_back(tab)
          for control in ["New sky", "A middling moon"] { tab.click(control) }
          sprinkled = 0
        }
        :hide => tab.hide()
        :show => tab.show()
        :lose_gpu => tab.lose_gpu(missing_for: 1s * rng.below(4))
        :shrink => tab.resize(300, 200)
        :short_wait => wait(200ms)
        :long_wait => wait(5s)
      }
    }

    come_back(tab)
    wait(5s)
    expect counts(tab).sum() == sprinkled
  }

  tap(tab, 135, 205)
  watch(tab, 0s)
  expect is_bright(color_at(tab, 135, 205))
}
