// Chooses which specks are worth tracing, or following in the legend.
import ./history { Class }
import ./orbit { moon_at, ticks_a_month }
import ./settings { Settings }
import ./sky { Sky, Speck }
import ./swing { Swing }
import ./viewpoint { Outlook }

// One in every so many of a person's own specks is traced, and only the latest of those.
const hand_interval = 16
const most_by_hand = 9

const most_in_spotlight = 9

// A lost speck has two limits, in ticks since its loss. It's newly chosen only while much of its
// path is left to see. But one that the legend already follows is kept until that path has faded,
// so that its story doesn't go while a person is reading it.
const ticks_to_choose_lost = ticks_a_month
const ticks_to_follow_lost = 3 * ticks_a_month

fn can_choose(shown: Sky, speck: Speck) -> Bool {
  speck.ticks_since_loss(shown.ticks) <= ticks_to_choose_lost
}

pub fn can_keep_following(shown: Sky, speck: Speck) -> Bool {
  speck.ticks_since_loss(shown.ticks) < ticks_to_follow_lost
}

// The numbers of the specks to trace.
pub fn to_trace(shown: Sky, chosen: Settings) -> List<Size> {
  if chosen.subject == :atlas { return [] }
  if chosen.spotlight is some(spotlight) {
    return examples(shown, spotlight.class, most_in_spotlight)
  }

  by_hand = shown.specks.filter(speck => {
    speck.source == :hand and speck.number % hand_interval == 0 and can_choose(shown, speck)
  })

  var listed = by_hand[max(by_hand.size - most_by_hand, 0)..].map(speck => speck.number)
  for class in Class.all {
    listed.append(examples(shown, class, quota(class, chosen.outlook)))
  }

  listed
}

// The numbers of the best specks of a class to show, with the best first.
pub fn examples(shown: Sky, class: Class, count: Size) -> List<Size> {
  if count == 0 { return [] }
  var ranked = List<(F64, Size)>()
  for speck in shown.specks {
    if can_choose(shown, speck) and shown.census.class_of(speck.number) == class {
      ranked.push((rank(shown, speck, class), speck.number))
    }
  }

  ranked.sort_by(pair => pair.0)
  ranked.truncate(count)
  ranked.map(pair => pair.1)
}

// Lower is better. A speck's lot never changes, so the shortlist seldom does.
fn rank(shown: Sky, speck: Speck, class: Class) -> F64 {
  lot = (F64(speck.number) * 0.618034).floor_mod(1.0)
  reach = shown.moon.reach()
  is_typical = match class {
    :horseshoe => turns_clear_of_moon(shown.census.entries[speck.number].history.swing, reach)
    :borrowed => (speck.motion.at - moon_at).length() < 3.0 * reach
    else => true
  }

  if is_typical { lot } else { lot + 1.0 }
}

// A horseshoe that turns close to the moon is left wobbling so much that its shape is hard to see.
fn turns_clear_of_moon(swung: Swing, reach: F64) -> Bool {
  swung.low_turn is some(turn) and F64(turn.at.bearing).to_radians() > 5.3 * reach
}

table quota(class: Class, outlook: Outlook) -> Size {
  :tadpole   | _      => 10
  :horseshoe | _      => 4
  :borrowed  | _      => 4
  :passing   | :stars => 10
  _          | _      => 0
}
