// What a touch does to the sliders, when it scrolls the page and when it doesn't.
import random
import test_tabs { BrowserTab, css }
import ./reading { assumed_speeds, field_names, open_on_phone, scroll_until, scrolled }

with test_tabs

const old_profile = [1524, 1522, 1510, 1494, 1482, 1476]

// A point on the screen, which stays put as the page scrolls.
data Spot { x: F64, y: F64 }

// A finger stops at the screen's edge.
fn Spot.plus(self, right: F64, down: F64) -> Spot {
  Spot { x: (@x + right).clamp(1.0, 389.0), y: (@y + down).clamp(1.0, 699.0) }
}

fn along(tab: BrowserTab, slider: Str, share: F64) -> Spot {
  box = tab.bounding_box(slider)
  Spot { x: box.x + box.width * share, y: box.y + box.height / 2.0 }
}

fn put(tab: BrowserTab, finger: Int, spot: Spot) {
  tab.finger_down(css("main"), spot.x, spot.y + scrolled(tab), finger: finger)
}

fn slide(tab: BrowserTab, finger: Int, spot: Spot) {
  tab.finger_move(css("main"), spot.x, spot.y + scrolled(tab), finger: finger)
}

fn handle(depth: Int) -> Text { "Assumed speed at {depth} m" }

fn open_at_chart() -> BrowserTab {
  tab = open_on_phone("Match two passes")
  scroll_until(tab, handle(40), 450)
  tab
}

fn is_untouched(tab: BrowserTab) -> Bool {
  assumed_speeds(tab) == old_profile
    and List.filled_by(6, knot => tab.value(handle(20 * knot)))
      == old_profile.map(speed => "{speed}")
    and tab.is_disabled("Undo")
}

test "a scroll that sets out at 45° leaves the slider that it began on" {
  set_time_limit(120s)
  (lesson, slider, value) = each(
    ("Match two passes", "Assumed speed at 40 m", "1510"),
    ("Match two passes", "Distance between passes", "600"),
    ("Bend the beams", "Real speed at 40 m", "1478"),
  )
  tab = open_on_phone(lesson)
  scroll_until(tab, slider, 450)
  (before, top, start) = (tab.screen(), scrolled(tab), along(tab, slider, 0.2))
  right = each(12.0, 2.0)
  put(tab, 1, start)
  slide(tab, 1, start.plus(right, -12.0))
  slide(tab, 1, start.plus(right, -152.0))
  expect tab.screen() == before
  tab.finger_up()
  expect scrolled(tab) > top and tab.value(slider) == value and tab.screen() == before
}

test "a second finger that joins a scroll moves nothing, and the next tap works as usual" {
  set_time_limit(120s)
  tab = open_at_chart()
  (top, beside) = (scrolled(tab), Spot { x: 5.0, y: 500.0 })
  put(tab, 1, beside)
  slide(tab, 1, beside.plus(0.0, -50.0))
  joined = along(tab, handle(40), 0.2)
  put(tab, 2, joined)
  slide(tab, 1, beside.plus(0.0, -150.0))
  slide(tab, 2, joined.plus(0.0, -100.0))
  for finger in [1, 2] { tab.finger_up(finger: finger) }
  expect scrolled(tab) > top and is_untouched(tab)

  tab.tap(handle(40))
  expect assumed_speeds(tab) == [1524, 1522, 1500, 1494, 1482, 1476]
  tab.click("Undo")
  expect is_untouched(tab)
}

test "two fingers on one row are presses, unless the browser cancels the touch" {
  set_time_limit(120s)
  tab = open_at_chart()
  first = along(tab, handle(20), 0.2)
  put(tab, 1, first)
  put(tab, 2, first.plus(100.0, 0.0))
  if each(false, true) {
    tab.cancel_touch()
  } else {
    slide(tab, 1, first.plus(-30.0, 0.0))
    slide(tab, 2, first.plus(130.0, 0.0))
    for finger in [1, 2] { tab.finger_up(finger: finger) }
    expect assumed_speeds(tab)[1] != 1522
    tab.click("Undo")
  }

  expect is_untouched(tab)
}

test "a handle that a finger has left goes back if another finger of that touch scrolls" {
  set_time_limit(120s)
  tab = open_at_chart()
  beside = Spot { x: 5.0, y: 500.0 }
  put(tab, 1, along(tab, handle(40), 0.2))
  put(tab, 2, beside)
  tab.finger_up()
  expect tab.value(handle(40)) == "1468"
  slide(tab, 2, beside.plus(0.0, -100.0))
  tab.finger_up(finger: 2)
  expect is_untouched(tab)
}

test "after a scroll, each key and button moves the handle that it began on, as a step" {
  set_time_limit(120s)
  tab = open_at_chart()
  tab.click("+1")
  start = along(tab, handle(40), 0.2)
  put(tab, 1, start)
  for spot in [start.plus(12.0, -12.0), start.plus(12.0, -152.0)] { slide(tab, 1, spot) }
  tab.finger_up()
  for _ in 0..2 { tab.press_in(handle(40), "right") }
  tab.click("+5")
  for speed in ["1518", "1513", "1512", "1511"] {
    expect tab.value(handle(40)) == speed
    tab.click("Undo")
  }

  expect is_untouched(tab)
}

test "a canceled touch doesn't put one site's speed back at another" {
  set_time_limit(120s)
  tab = open_at_chart()
  put(tab, 1, along(tab, handle(40), 0.2))
  tab.press_in("Sand banks", "enter")
  tab.cancel_touch()
  expect assumed_speeds(tab) == [1494, 1490, 1486, 1484, 1482, 1482] and tab.is_disabled("Undo")
}

// Level, upright, at exactly 45°, and just to either side of that.
const strokes = [(40.0, 0.0), (0.0, 40.0), (12.0, 12.0), (30.0, 30.0), (30.0, 29.0), (29.0, 30.0)]

fn either_sign(edit dice: random.Rng, size: F64) -> F64 {
  if dice.below(2) == 0 { size } else { -size }
}

// Fingers come down on these sliders or beside them, move and lift, in any order, until none is
// left. Returns whether the page scrolled or the browser canceled the touch.
fn touch_at_random(tab: BrowserTab, edit dice: random.Rng, sliders: [Text]) -> Bool {
  top = scrolled(tab)
  var down = List<(Int, Spot)>(), has_scrolled = false
  for turn in 1..=8 {
    choice = dice.below(6)
    if turn == 1 or (choice < 2 and down.size < 3) {
      on_slider = along(tab, sliders[dice.below(sliders.size)], 0.1 + 0.8 * dice.float())
      spot = Spot {
        x: if dice.below(3) == 0 { 5.0 } else { on_slider.x },
        y: on_slider.y.clamp(1.0, 699.0),
      }

      put(tab, turn, spot)
      down.push((turn, spot))
    } else if choice == 2 and down.size > 1 {
      tab.finger_up(finger: down.remove(dice.below(down.size)).0)
    } else {
      edit moving = down[dice.below(down.size)]
      (across, up) = strokes[dice.below(strokes.size)]
      moving.1 = moving.1.plus(either_sign(edit dice, across), either_sign(edit dice, up))
      slide(tab, moving.0, moving.1)
    }

    has_scrolled = has_scrolled or scrolled(tab) != top
  }

  if dice.below(4) == 0 {
    tab.cancel_touch()
    return true
  }

  for finger in down { tab.finger_up(finger: finger.0) }
  has_scrolled
}

test "any touch that scrolls or is canceled changes nothing, and any other is one step at most" {
  set_time_limit(120s)
  lesson = each("Match two passes", "Bend the beams")
  var dice = random.new(each(0..4)), spoiled = 0, kept = 0
  tab = open_on_phone(lesson)
  sliders = field_names(tab)
  for _ in 0..12 {
    scroll_until(tab, sliders[dice.below(sliders.size)], 350)
    near = sliders.filter(slider => 100.0 < along(tab, slider, 0.5).y < 600.0)
    before = tab.screen()
    if touch_at_random(tab, edit dice, near) {
      spoiled += 1
      expect tab.screen() == before
    } else if tab.screen() != before {
      kept += 1
      if lesson == "Match two passes" {
        tab.click("Undo")
        expect tab.screen() == before
      }
    }
  }

  expect spoiled > 0 and kept > 0
}
