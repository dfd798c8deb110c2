// A touch that scrolls or is canceled changes no slider and makes no step. Any other is one step.
import random
import test_tabs { BrowserTab, css }
import ./controls { handle }
import ./hands {
  Hand, Pixel, along, drag, hold, lift, put, scroll_until, slide, swipe_up_from, thumb_at,
}
import ./opening { old_profile, open_on_phone, open_site }
import ./reading { assumed_speeds, field_names, scrolled }

with test_tabs

fn is_untouched(tab: BrowserTab) -> Bool {
  assumed_speeds(tab) == old_profile
    and List.filled_by(6, knot => tab.value(handle(20 * knot)))
      == old_profile.map(speed => "{speed}")
    and tab.is_disabled("Undo")
}

test "scrolling past the chart with a finger leaves the profile as it was" {
  tab = open_site(hand: :finger)
  tab.type("Assumed speed at 40 m", "1488")
  swipe_up_from(tab, "Assumed speed at 40 m", 0.8)
  expect tab.value("Assumed speed at 40 m") == "1488"
}

test "a finger that scrolls from any slider changes nothing" {
  set_time_limit(120s)
  tab = open_on_phone(each("Bend the beams", "Match two passes"))
  before = tab.screen()
  expect field_names(tab).size == tab.count(css("input"))
  for slider in field_names(tab) {
    for share in [0.15, 0.7] {
      swipe_up_from(tab, slider, share)
      expect tab.screen() == before
    }
  }
}

test "a scroll that sets out at 45° leaves the slider that it began on" {
  set_time_limit(120s)
  (lesson, slider, value) = each(
    ("Match two passes", "Assumed speed at 40 m", "1510"),
    ("Match two passes", "Distance between passes", "600"),
    ("Bend the beams", "Real speed at 40 m", "1478"),
  )
  tab = open_on_phone(lesson)
  scroll_until(tab, slider, 450)
  (before, top, start) = (tab.screen(), scrolled(tab), along(tab, slider, 0.2))
  right = each(12.0, 2.0)
  put(tab, :finger, start)
  slide(tab, :finger, start.plus(right, -12.0))
  slide(tab, :finger, start.plus(right, -152.0))
  expect tab.screen() == before
  lift(tab, :finger)
  expect scrolled(tab) > top and tab.value(slider) == value and tab.screen() == before
}

test "a second finger that joins a scroll moves nothing, and the next tap works as usual" {
  set_time_limit(120s)
  tab = open_site(hand: :finger)
  scroll_until(tab, handle(40), 450)
  (top, beside) = (scrolled(tab), Pixel { x: 5.0, y: 500.0 })
  put(tab, :finger, beside)
  slide(tab, :finger, beside.plus(0.0, -50.0))
  joined = along(tab, handle(40), 0.2)
  put(tab, :finger, joined, finger: 2)
  slide(tab, :finger, beside.plus(0.0, -150.0))
  slide(tab, :finger, joined.plus(0.0, -100.0), finger: 2)
  for finger in [1, 2] { lift(tab, :finger, finger: finger) }
  expect scrolled(tab) > top and is_untouched(tab)

  tab.tap(handle(40))
  expect assumed_speeds(tab) == [1524, 1522, 1500, 1494, 1482, 1476]
  tab.click("Undo")
  expect is_untouched(tab)
}

test "two handles that are touched at once both go back when the browser takes over" {
  tab = open_on_phone("Bend the beams")
  before = tab.screen()
  tab.finger_down("Real speed at 20 m", 250.0, 16.0)
  tab.finger_down("Real speed at 80 m", 250.0, 16.0, finger: 2)
  expect tab.value("Real speed at 20 m") != "1506" and tab.value("Real speed at 80 m") != "1464"
  tab.cancel_touch()
  expect tab.screen() == before
}

test "two fingers on two handles make one step, or none if the browser takes over" {
  set_time_limit(120s)
  tab = open_site(hand: :finger)
  tab.click("+1")
  before = assumed_speeds(tab)
  hold(tab, :finger, handle(20), [1480])
  hold(tab, :finger, handle(80), [1540], finger: 2)
  if each(false, true) {
    tab.cancel_touch()
  } else {
    lift(tab, :finger)
    slide(tab, :finger, thumb_at(tab, handle(80), 1500), finger: 2)
    lift(tab, :finger, finger: 2)
    expect assumed_speeds(tab) == [1525, 1480, 1511, 1495, 1500, 1477]
    tab.click("Undo")
  }

  expect assumed_speeds(tab) == before
  tab.click("Undo")
  expect assumed_speeds(tab) == old_profile and tab.is_disabled("Undo")
}

test "two fingers on one row are presses, unless the browser cancels the touch" {
  set_time_limit(120s)
  tab = open_site(hand: :finger)
  scroll_until(tab, handle(40), 450)
  first = along(tab, handle(20), 0.2)
  put(tab, :finger, first)
  put(tab, :finger, first.plus(100.0, 0.0), finger: 2)
  if each(false, true) {
    tab.cancel_touch()
  } else {
    slide(tab, :finger, first.plus(-30.0, 0.0))
    slide(tab, :finger, first.plus(130.0, 0.0), finger: 2)
    for finger in [1, 2] { lift(tab, :finger, finger: finger) }
    expect assumed_speeds(tab)[1] != 1522
    tab.click("Undo")
  }

  expect is_untouched(tab)
}

test "a handle that a finger has left goes back if another finger of that touch scrolls" {
  set_time_limit(120s)
  tab = open_site(hand: :finger)
  scroll_until(tab, handle(40), 450)
  beside = Pixel { x: 5.0, y: 500.0 }
  put(tab, :finger, along(tab, handle(40), 0.2))
  put(tab, :finger, beside, finger: 2)
  lift(tab, :finger)
  expect tab.value(handle(40)) == "1468"
  slide(tab, :finger, beside.plus(0.0, -100.0), finger: 2)
  lift(tab, :finger, finger: 2)
  expect is_untouched(tab)
}

test "a scroll adds no step to those of the keys and drags before it" {
  set_time_limit(120s)
  tab = open_site(hand: :finger)
  for _ in 0..2 { tab.press_in(handle(0), "right") }
  expect tab.value(handle(0)) == "1526"
  drag(tab, each(Hand.mouse, Hand.finger), handle(20), [1522, 1480, 1522])
  hold(tab, :finger, handle(60), [1530])
  slide(tab, :finger, thumb_at(tab, handle(60), 1530).plus(0.0, -76.0))
  lift(tab, :finger)

  tab.click("Undo")
  expect assumed_speeds(tab) == [1525, 1522, 1510, 1494, 1482, 1476]
  tab.click("Undo")
  expect assumed_speeds(tab) == old_profile and tab.is_disabled("Undo")
}

test "after a scroll, each key and button moves the handle that it began on, as a step" {
  set_time_limit(120s)
  tab = open_site(hand: :finger)
  scroll_until(tab, handle(40), 450)
  tab.click("+1")
  start = along(tab, handle(40), 0.2)
  put(tab, :finger, start)
  for point in [start.plus(12.0, -12.0), start.plus(12.0, -152.0)] { slide(tab, :finger, point) }
  lift(tab, :finger)
  for _ in 0..2 { tab.press_in(handle(40), "right") }
  tab.click("+5")
  for speed in ["1518", "1513", "1512", "1511"] {
    expect tab.value(handle(40)) == speed
    tab.click("Undo")
  }

  expect is_untouched(tab)
}

test "a button that's pressed in the middle of a touch keeps what the fingers had done" {
  set_time_limit(120s)
  tab = open_site(hand: :finger)
  scroll_until(tab, handle(40), 450)
  put(tab, :finger, along(tab, handle(40), 0.2))
  expect tab.value(handle(40)) == "1468"
  tab.press_in("+1", "enter")
  tab.cancel_touch()
  for speed in ["1469", "1468"] {
    expect tab.value(handle(40)) == speed
    tab.click("Undo")
  }

  expect is_untouched(tab)
}

test "a canceled touch doesn't put one site's speed back at another" {
  set_time_limit(120s)
  tab = open_site(hand: :finger)
  scroll_until(tab, handle(40), 450)
  put(tab, :finger, along(tab, handle(40), 0.2))
  tab.press_in("Sand banks", "enter")
  tab.cancel_touch()
  expect assumed_speeds(tab) == [1494, 1490, 1486, 1484, 1482, 1482] and tab.is_disabled("Undo")
}

// Level, upright, at exactly 45°, and just to either side of that.
const strokes = [(40.0, 0.0), (0.0, 40.0), (12.0, 12.0), (30.0, 30.0), (30.0, 29.0), (29.0, 30.0)]

fn either_sign(edit dice: random.Rng, size: F64) -> F64 {
  if dice.below(2) == 0 { size } else { -size }
}

// A finger stops at the screen's edge.
fn on_screen(point: Pixel) -> Pixel {
  Pixel { x: point.x.clamp(1.0, 389.0), y: point.y.clamp(1.0, 699.0) }
}

// Fingers come down on these sliders or beside them, move and lift, in any order, until none is
// left. Returns whether the page scrolled or the browser canceled the touch.
fn touch_at_random(tab: BrowserTab, edit dice: random.Rng, sliders: [Text]) -> Bool {
  top = scrolled(tab)
  var down = List<(Int, Pixel)>(), has_scrolled = false
  for turn in 1..=8 {
    choice = dice.below(6)
    if turn == 1 or (choice < 2 and down.size < 3) {
      on_slider = along(tab, sliders[dice.below(sliders.size)], 0.1 + 0.8 * dice.float())
      point = Pixel {
        x: if dice.below(3) == 0 { 5.0 } else { on_slider.x },
        y: on_slider.y.clamp(1.0, 699.0),
      }

      put(tab, :finger, point, finger: turn)
      down.push((turn, point))
    } else if choice == 2 and down.size > 1 {
      lift(tab, :finger, finger: down.remove(dice.below(down.size)).0)
    } else {
      edit moving = down[dice.below(down.size)]
      (across, up) = strokes[dice.below(strokes.size)]
      moving.1 =
        on_screen(moving.1.plus(either_sign(edit dice, across), either_sign(edit dice, up)))
      slide(tab, :finger, moving.1, finger: moving.0)
    }

    has_scrolled = has_scrolled or scrolled(tab) != top
  }

  if dice.below(4) == 0 {
    tab.cancel_touch()
    return true
  }

  for finger in down { lift(tab, :finger, finger: finger.0) }
  has_scrolled
}

test "any touch that scrolls or is canceled changes nothing, and any other is one step at most" {
  set_time_limit(120s)
  lesson = each("Match two passes", "Bend the beams")
  var dice = random.new(each(0..4)), spoiled = 0, kept = 0
  tab = open_on_phone(lesson)
  sliders = field_names(tab)
  for _ in 0..12 {
    scroll_until(tab, sliders[dice.below(sliders.size)], 350)
    near = sliders.filter(slider => 100.0 < along(tab, slider, 0.5).y < 600.0)
    before = tab.screen()
    if touch_at_random(tab, edit dice, near) {
      spoiled += 1
      expect tab.screen() == before
    } else if tab.screen() != before {
      kept += 1
      if lesson == "Match two passes" {
        tab.click("Undo")
        expect tab.screen() == before
      }
    }
  }

  expect spoiled > 0 and kept > 0
}
