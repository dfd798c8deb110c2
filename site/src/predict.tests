import random
import test_tabs { BrowserTab, css, role, wait }
import ./curl { Curl }
import ./hands { scroll_until }
import ./opening { open_lesson, open_on_phone }
import ./ray { Point }
import ./reading { corners, is_on_screen, marks, mouth_lift, progress, scrolled, soundings, tip }

with test_tabs

test "nothing gives the answer away until a prediction is made" {
  tab = open_lesson("Predict the curl")
  expect tab.count(css(".sounding, .shape, .tally")) == 0
  expect corners(tab, ".profile.real")[0].x == 1480.0
    and corners(tab, ".profile.assumed")[0].x == 1522.0
  tab.click("Smile")
  expect tab.count(css(".sounding")) == 61 and tab.is_visible("The seabed smiles")
  tab.click("Next water")
  expect tab.count(css(".sounding, .shape, .tally")) == 0 and tab.is_visible("Water 2 of 6")
}

test "a wrong prediction is told so, with the reason" {
  tab = open_lesson("Predict the curl")
  tab.click("Frown")

  // The excess at each knot is 42, 36, 16, 6, 2 and 0, and the two ends count half: 81 / 5.
  expect tab.texts(css(".feedback"))[0]
    .starts_with("You said frown. On average the assumed profile is 16.2 m/s too fast.")
  expect tab.count(css(".progress .wrong")) == 1 and tab.count(css(".progress .right")) == 0
}

test "each answer matches the soundings that are drawn, and the score counts the right ones" {
  tab = open_lesson("Predict the curl")
  for number in 0..6 {
    if number > 0 { tab.click("Next water") }
    tab.click("Smile")
    drawn = soundings(tab)
    is_smile = drawn[30].depth - drawn[0].depth > 1.0
    expect tab.texts(css(".feedback b"))
      == [if is_smile { "You called it." } else { "You said smile." }]
    tab.click(role(:tab, "Bend the beams"))
    tab.click(role(:tab, "Predict the curl"))
  }

  expect tab.is_visible("You got 3 of 6 right.") and tab.count(css(".progress .right")) == 3
  tab.click("Try another round")
  expect tab.is_visible("Unknown water")
  expect tab.is_visible("Water 1 of 6")
    and tab.count(css(".progress .right, .progress .wrong")) == 0
}

test "each water has a mark, which is blank until it's answered" {
  tab = open_lesson("Predict the curl")
  for button in ["Smile", "Next water", "Smile", "Next water"] { tab.click(button) }
  expect progress(tab) == "Water 3 of 6" and marks(tab) == ["right", "wrong", "", "", "", ""]
}

test "the focus follows the quiz, so it can be played by keys" {
  tab = open_lesson("Predict the curl")
  tab.press_in("Smile", "enter")
  expect tab.is_focused("Next water")
  tab.press("enter")
  expect tab.is_focused(css("#lesson-title"))
}

test "the beams that are drawn are the real ones, so they don't trace the answer" {
  tab = open_lesson("Predict the curl")
  expect tip(tab, ".beam:first-child") == Point { x: -300.0, depth: 100.0 }
}

test "a frown is put down to a profile that's too slow" {
  tab = open_lesson("Predict the curl")
  tab.click("Smile")
  tab.click("Next water")
  tab.click("Frown")

  // The shortfall at each knot is 62, 56, 29, 11, 4 and 2, and the two ends count half: 132 / 5.
  expect tab.texts(css(".feedback"))[0]
    .starts_with("You called it. On average the assumed profile is 26.4 m/s too slow.")
}

test "each button wears the face that it names" {
  tab = open_lesson("Predict the curl")
  expect mouth_lift(tab, "[aria-label=Smile]") > 0.0 and mouth_lift(tab, "[aria-label=Frown]") < 0.0
  expect mouth_lift(tab, "[aria-label=Flat]") == 0.0
}

test "every beam of an answered question is drawn as a sounding or counted as lost" {
  tab = open_lesson("Predict the curl")
  for number in 0..6 {
    if number > 0 { tab.click("Next water") }
    tab.click("Flat")
    drawn = tab.count(css(".sounding"))
    expect tab.texts(css(".tally p")) == ["61 beams: {drawn} soundings, {61 - drawn} lost"]
  }
}

// The area that's shaded where the dashed line is to the right of the solid one, less that where
// it's to the left.
fn shaded_excess(tab: BrowserTab) -> F64 {
  outline = corners(tab, ".difference")
  var area = 0.0
  for i, from in outline {
    to = outline[(i + 1) % outline.size]
    area += (from.x + to.x) / 2.0 * (from.depth - to.depth)
  }

  area
}

test "the upside-down profile, whose answer is flat, is shaded evenly on both sides" {
  tab = open_lesson("Predict the curl")
  for _ in 0..4 {
    tab.click("Flat")
    tab.click("Next water")
  }

  expect tab.is_visible("The wrong way up") and shaded_excess(tab) == 0.0
  tab.click("Give me a hint")
  expect tab.has_text(css("details p"), "down to the seabed")
}

test "the shading that the hint points to gives every answer, and the average that's printed" {
  tab = open_lesson("Predict the curl")
  for number in 0..24 {
    if number > 0 { tab.click(css("#go-on")) }
    excess = shaded_excess(tab) / 100.0
    tab.click(if excess > 1.0 { "Smile" } else if excess < -1.0 { "Frown" } else { "Flat" })
    expect tab.texts(css(".feedback b")) == ["You called it."]
    if excess.abs() > 1.0 {
      expect tab.has_text(css(".feedback"), "is {excess.abs().to_fixed(1)} m/s too")
    }
  }
}

test "the legend has \"Lost beam\" just when a beam is drawn in pink dashes" {
  tab = open_lesson("Predict the curl")
  var explained = List<Text>()
  for _ in 0..6 {
    has_key = tab.has_text(css(".legend"), "Lost beam")
    if has_key { explained.append(tab.texts(css("#lesson-title"))) }
    expect has_key == (tab.count(css(".beam.lost")) > 0)
    tab.click("Flat")
    expect tab.has_text(css(".legend"), "Lost beam") == has_key
    tab.click(css("#go-on"))
  }

  expect explained.has("Off the river mouth") and not explained.has("The morning after a gale")
}

// Without the pauses, two taps that fell on the same spot would be a double tap.
fn go_on_after_reading(tab: BrowserTab) {
  wait(1s)
  tab.tap(css("#go-on"))
  wait(1s)
}

fn shows_whole_curl(tab: BrowserTab, height: Int) -> Bool {
  is_on_screen(tab, css(".sounding, .shape h3"), height)
}

test "on a phone, a prediction at the foot of the screen shows each water's whole curl" {
  set_time_limit(120s)
  (width, height) = each((390, 844), (390, 700), (320, 568))
  tab = open_on_phone("Predict the curl", width: width, height: height)
  for number, curl in ["smiles", "frowns", "smiles", "frowns", "keeps a straight face", "smiles"] {
    if number > 0 { go_on_after_reading(tab) }
    expect is_on_screen(tab, css("#lesson-title"), height) and tab.count(css(".sounding")) == 0
    scroll_until(tab, "Smile", height)
    tab.tap("Smile")
    expect tab.texts(css(".shape h3")) == ["The seabed {curl}"] and shows_whole_curl(tab, height)
    if number == 0 { expect tab.count(css(".sounding")) == 61 }
  }
}

test "on a desktop, a prediction shows the curl without scrolling the page" {
  tab = open_lesson("Predict the curl")
  tab.click("Smile")
  expect tab.is_visible("The seabed smiles") and shows_whole_curl(tab, 800) and scrolled(tab) == 0.0
}

// The top and bottom of the soundings and of the words that name their curl, on the screen. A dot's
// box has no size, so this allows for the largest radius.
fn curl_span(tab: BrowserTab) -> (F64, F64) {
  (dots, words) = (tab.bounding_box(css(".soundings")), tab.bounding_box(css(".shape h3")))
  (min(dots.y - 3.5, words.y), max(dots.y + dots.height + 3.5, words.y + words.height))
}

test "on any upright screen, a prediction shows the whole curl, and scrolls only if it has to" {
  set_time_limit(120s)

  // The layout changes above 640 and 992 pixels.
  width = each(320, 390, 640, 641, 992, 993)
  height = max(568, width) + each(0, 340)
  tab = open_on_phone("Predict the curl", width: width, height: height)
  var dice = random.new(width + height)

  // The second six waters are made up.
  for number in 0..12 {
    if number > 0 { go_on_after_reading(tab) }
    expect is_on_screen(tab, css("#lesson-title"), height) and tab.count(css(".sounding")) == 0
    predicted = Curl.all[dice.below(3)]
    scroll_until(tab, predicted.label, 130 + dice.below(height - 129))
    before = scrolled(tab)
    tab.tap(predicted.label)

    (top, bottom) = curl_span(tab)
    moved = scrolled(tab) - before
    expect top >= 0.0 and bottom <= F64(height)
    expect moved == 0.0 or top + moved < 0.0 or bottom + moved > F64(height)
  }
}
