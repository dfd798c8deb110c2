// A double tap or click on a button that leads on.
import test_tabs { BrowserTab, css, wait }
import ./reading { assumed_speeds, open_on_phone, scroll_until, scrolled }

with test_tabs

const distance = "Distance between passes"

// Taps a point of the screen, whatever is there.
fn tap_at(tab: BrowserTab, x: F64, y: F64) {
  tab.finger_down(css("html"), x, y + scrolled(tab))
  tab.finger_up()
}

fn double_tap(tab: BrowserTab, button: Str) {
  box = tab.bounding_box(button)
  (x, y) = (box.x + box.width / 2.0, box.y + box.height / 2.0)
  tap_at(tab, x, y)
  wait(150ms)
  tap_at(tab, x, y)
}

test "a double tap on \"Next site\" opens Sand banks untouched, wherever the button was" {
  set_time_limit(120s)
  tab = open_on_phone("Match two passes", height: 844)
  tab.type(distance, "240")
  for _ in 0..3 { tab.click("−5") }
  tab.click("Sign off the survey")
  wait(1s)
  scroll_until(tab, "Next site", each(844, 700, 560, 440, 400, 360, 200))
  double_tap(tab, "Next site")
  expect assumed_speeds(tab) == [1494, 1490, 1486, 1484, 1482, 1482]
  expect tab.value(distance) == "600" and tab.is_disabled("Undo")
  expect tab.texts(css(".sites [aria-pressed=true]")) == ["Sand banks"]
  expect tab.count(css(".sites button:first-child .success")) == 1

  wait(1s)
  tab.tap("Assumed speed at 0 m")
  expect assumed_speeds(tab)[0] == 1500
}

test "three quick taps on a shift all count" {
  tab = open_on_phone("Match two passes")
  for _ in 0..3 { tab.tap("−5") }
  for speed in [1509, 1514, 1519] {
    expect assumed_speeds(tab)[0] == speed
    tab.tap("Undo")
  }

  expect tab.is_disabled("Undo")
}
