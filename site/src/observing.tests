// Helpers for the tests that open the page, which read its words and look at its picture.
import test_tabs { BrowserTab, TestColor, css }

pub fn counts(tab: BrowserTab) -> List<Int> {
  tab.texts(css(".legend .count"))
    .map(text => text.replace(",", "").to_int() else panic("not a count"))
}

pub fn marks(tab: BrowserTab) -> List<(Int, Int)> {
  left = tab.bounding_box(css("canvas")).x
  tab.bounding_boxes(css(".mark"))
    .map(box => ((box.x - left).to_int_clamped(), box.y.to_int_clamped()))
}

// The title of the card, if one is open.
pub fn picked(tab: BrowserTab) -> Text? { tab.texts(css("#picked")).first() }

// The lines of the card: the speck's release, its start, its class, its fate and any cloud.
pub fn facts(tab: BrowserTab) -> List<Text> { tab.texts(css(".speck-card dd")) }

pub fn color_at(tab: BrowserTab, x: Int, y: Int) -> TestColor {
  tab.color_at(css("canvas"), F64(x), F64(y))
}

// Every second pixel of a square.
pub fn colors_near(tab: BrowserTab, x: Int, y: Int, reach: Int) -> List<TestColor> {
  var colors = List<TestColor>()
  for down in -reach..=reach by 2 {
    for across in -reach..=reach by 2 { colors.push(color_at(tab, x + across, y + down)) }
  }

  colors
}

pub fn is_bright(color: TestColor) -> Bool { color.r + color.g + color.b > 250 }

pub type Hue = dark | amber | teal | pink | blue | pale

fn hue_of(color: TestColor) -> Hue {
  (r, g, b) = (color.r, color.g, color.b)
  if max(r, max(g, b)) < 75 { return :dark }
  if r > g > b + 25 { return :amber }
  if min(g, b) > r + 40 and g > b - 30 { return :teal }
  if r > b > g + 20 { return :pink }
  if b > max(r, g) + 35 { :blue } else { :pale }
}

// The commonest hue round a point.
pub fn hue_near(tab: BrowserTab, x: Int, y: Int) -> Hue {
  hues = colors_near(tab, x, y, 4).map(hue_of)
  hues.max_by(hue => hues.count(other => other == hue)) else panic("there are no pixels")
}

pub fn hues_across(tab: BrowserTab, left: Int, right: Int, y: Int) -> List<Hue> {
  List.filled_by(right - left, offset => hue_of(color_at(tab, left + offset, y)))
}
