// Helpers for page tests, which read back what the page draws and says, and change nothing.
import test_tabs { BrowserTab, css }
import ./ray { Point }

// The corners of the path that a selector finds, in meters.
pub fn corners(tab: BrowserTab, selector: Str) -> List<Point> {
  path = tab.attribute(css(selector), "d") else panic("{selector} isn't a path")
  numbers = path.replace("h0", "").replace("M", " ").replace("L", " ").words().list().map(number)
  List.filled_by(numbers.size / 2, i => Point { x: numbers[2 * i], depth: numbers[2 * i + 1] })
}

fn number(text: Str) -> F64 { text.to_float() else panic("{text} isn't a number") }

pub fn tip(tab: BrowserTab, selector: Str) -> Point {
  corners(tab, selector).last() else panic("{selector} is empty")
}

// Every sounding that's drawn in a group, from left to right.
pub fn soundings(tab: BrowserTab, group: Str = ".soundings") -> List<Point> {
  count = tab.count(css("{group} .sounding"))
  List.filled_by(count, i => tip(tab, "{group} .sounding:nth-child({i + 1})"))
}

// The speeds that the chart's dashed line is drawn through, from the surface down.
pub fn assumed_speeds(tab: BrowserTab) -> List<Int> {
  corners(tab, ".profile.assumed")[..6].map(corner => corner.x.to_int() else panic("not a speed"))
}

// Two of lesson 3's notes, in the page's words.
pub const overlap_note = "Agreement vouches only for the overlap."
pub const edge_note = "A handle is at or near the chart's edge."

// The heading of lesson 3's verdict.
pub fn verdict(tab: BrowserTab) -> Text { tab.texts(css(".verdict h3"))[0] }

// Whether each of lesson 3's sites has a tick.
pub fn ticks(tab: BrowserTab) -> List<Bool> {
  tab.texts(css(".sites button")).map(label => label.contains("✓"))
}

// Where the trainee is in a round of lesson 2 or 4, in the page's words.
pub fn progress(tab: BrowserTab) -> Text { tab.texts(css(".progress > span"))[0] }

// The marks beside those words, each of which is "right", "wrong" or blank.
pub fn marks(tab: BrowserTab) -> List<Text> {
  count = tab.count(css(".progress i"))
  List.filled_by(count, i => tab.attribute(css(".progress i:nth-child({i + 1})"), "class") else "")
}

// A screen gives each field as <Name: "value">, so this finds sliders that are added later too.
pub fn field_names(tab: BrowserTab) -> List<Text> {
  tab.screen().split('<').list()[1..].map(field => "{field.cut(':').0}")
}

// How far down the page is scrolled, in pixels.
pub fn scrolled(tab: BrowserTab) -> F64 { -tab.bounding_box(css("main")).y }

// Whether the whole of every match is on a screen of this height.
pub fn is_on_screen(tab: BrowserTab, target: Str, height: Int) -> Bool {
  tab.bounding_boxes(target).all(box => box.y > -0.5 and box.y + box.height < F64(height) + 0.5)
}

// How far the corners of a face's mouth are raised. A level mouth starts at (-13, 8).
pub fn mouth_lift(tab: BrowserTab, around: Str) -> F64 {
  path = tab.attribute(css("{around} .mouth"), "d") else panic("{around} has no face")
  8.0 - number(path.cut('Q').0.replace("M-13 ", ""))
}

const telling_attributes = [
  "class",
  "style",
  "d",
  "fill",
  "x",
  "y",
  "width",
  "height",
  "viewBox",
  "title",
  "aria-label",
]

// A line for each element under a selector, whether or not it shows, with how it's drawn and named.
// It doesn't look inside those that match `closed`.
pub fn elements(tab: BrowserTab, selector: Str, closed: Str) -> List<Text> {
  values = telling_attributes.map(name => tab.attribute(css(selector), name) else "")
  var lines: List<Text> = [values.join(" | ")]
  if tab.count(css("{selector}:is({closed})")) > 0 { return lines }
  for number in 1..=tab.count(css("{selector} > *")) {
    lines.append(elements(tab, "{selector} > :nth-child({number})", closed))
  }

  lines
}
