// A double tap or click on a button that leads on.
import random
import test_tabs { BrowserTab, css, role, wait }
import ./controls { distance }
import ./hands { Hand, along, lift, press_at, put, scroll_until }
import ./opening { open_lesson, open_on_phone, open_site, reach_agreement }
import ./reading { assumed_speeds, progress, scrolled }
import ./tell { Answer }

with test_tabs

fn double_tap(tab: BrowserTab, button: Str) {
  middle = along(tab, button, 0.5)
  press_at(tab, :finger, middle)
  wait(150ms)
  press_at(tab, :finger, middle)
}

test "a double tap on \"Next site\" opens Sand banks untouched, wherever the button was" {
  set_time_limit(120s)
  tab = open_on_phone("Match two passes", height: 844)
  reach_agreement(tab)
  tab.click("Sign off the survey")
  wait(1s)
  scroll_until(tab, "Next site", each(844, 700, 560, 440, 400, 360, 200))
  double_tap(tab, "Next site")
  expect assumed_speeds(tab) == [1494, 1490, 1486, 1484, 1482, 1482]
  expect tab.value(distance) == "600" and tab.is_disabled("Undo")
  expect tab.texts(css(".sites [aria-pressed=true]")) == ["Sand banks"]
  expect tab.count(css(".sites button:first-child .success")) == 1

  wait(1s)
  tab.tap("Assumed speed at 0 m")
  expect assumed_speeds(tab)[0] == 1500
}

test "in lesson 2, a double click doesn't skip the answer or the next question" {
  tab = open_lesson("Predict the curl")
  tab.double_click("Flat")
  expect tab.is_visible("Water 1 of 6") and tab.is_visible("Next water")
  tab.double_click("Next water")
  expect tab.is_visible("Water 2 of 6") and tab.is_visible("Smile")
}

test "in lesson 4, a double click doesn't skip the feedback or answer the next survey" {
  set_time_limit(120s)
  tab = open_lesson("Spot the fault")
  for number, option in Answer.all {
    tab.double_click(option.label)
    expect progress(tab) == "Survey {number + 1} of 8"
    tab.double_click("Next survey")
    expect progress(tab) == "Survey {number + 2} of 8" and tab.count(css("#debrief")) == 0
  }
}

test "three quick taps on a shift all count" {
  tab = open_site(hand: :finger)
  for _ in 0..3 { tab.tap("−5") }
  for speed in [1509, 1514, 1519] {
    expect assumed_speeds(tab)[0] == speed
    tab.tap("Undo")
  }

  expect tab.is_disabled("Undo")
}

test "a quick second click counts at 60 pixels from the first, and not at 40" {
  (apart, chosen) = each((60.0, "Old valley"), (40.0, "Sand banks"))
  tab = open_site()
  second = along(tab, "Old valley", 0.0).plus(10.0, 0.0)
  press_at(tab, :mouse, second.plus(-apart, 0.0))
  wait(100ms)
  press_at(tab, :mouse, second)
  expect tab.texts(css(".sites [aria-pressed=true]")) == [chosen]
}

test "a second half that's held down past the half second still changes nothing" {
  set_time_limit(120s)
  tab = open_on_phone("Match two passes", height: 844)
  tab.click("Give up and look")
  scroll_until(tab, "Next site", 844)
  middle = along(tab, "Next site", 0.5)
  press_at(tab, :finger, middle)
  wait(400ms)
  put(tab, :finger, middle)
  wait(200ms)
  lift(tab, :finger)
  expect tab.value("Assumed speed at 0 m") == "1494" and tab.is_disabled("Undo")

  // Now that the time is up, that very spot is a handle's row again.
  press_at(tab, :finger, middle)
  expect tab.value("Assumed speed at 0 m") == "1450"
}

// Presses some part of a button, at some height on the screen, and then again nearby.
fn check_second_half(tab: BrowserTab, hand: Hand, edit dice: random.Rng, button: Str) {
  scroll_until(tab, button, 80 + dice.below(740))
  (before, first) = (tab.screen(), along(tab, button, 0.2 + 0.6 * dice.float()))
  press_at(tab, hand, first)
  (once, top, focused) = (tab.screen(), scrolled(tab), tab.texts(css(":focus")))
  expect once != before

  wait(Duration.from_ms(dice.below(400)))
  press_at(tab, hand, first.plus(40.0 * (dice.float() - 0.5), 40.0 * (dice.float() - 0.5)))
  wait(600ms)
  expect tab.screen() == once and scrolled(tab) == top and tab.texts(css(":focus")) == focused
}

// A button that leads on, or one that's pressed by a key to get to the next of those.
type Stop = check(Text) | pass(Text)

fn site(name: Str) -> Text { css(".sites button", showing: name) }

// Every button that leads to another lesson, water, site or survey, starts a site over or answers.
fn tour() -> List<Stop> {
  var stops: List<Stop> = [:check("Next: predict the curl")]
  for _ in 0..5 { stops += [:check("Flat"), :check("Next water")] }
  stops += [
    :check("Flat"),
    :check("Next: match two passes"),
    :check(role(:tab, "Predict the curl")),
    :check("Try another round"),
    :check(role(:tab, "Match two passes")),
    :check(site("Sand banks")),
    :pass("Give up and look"),
    :check(site("Cable route")),
    :pass("Give up and look"),
    :check("Start this site over"),
    :pass("Give up and look"),
    :check("Next site"),
    :check("Next site"),
    :pass("Give up and look"),
    :check("Next: spot the fault"),
  ]
  for _ in 0..7 { stops += [:check("Wrong tide"), :check("Next survey")] }
  stops + [
    :check("Wrong tide"),
    :check("See the summary"),
    :check("Survey 3"),
    :check("See the summary"),
    :check("Next: round 2"),
  ]
}

test "the second half of a double press changes nothing, on any button that leads on" {
  set_time_limit(120s)
  (hand, width) =
    each((Hand.finger, 390), (Hand.finger, 700), (Hand.mouse, 390), (Hand.mouse, 1280))
  tab = open_on_phone("Bend the beams", width: width, height: 844)
  var dice = random.new(width + Int(hand))
  for stop in tour() {
    match stop {
      :check(button) => check_second_half(tab, hand, edit dice, button)
      :pass(button) => tab.press_in(button, "enter")
    }
  }

  tab.type("Round number", "4217")
  check_second_half(tab, hand, edit dice, "Open round")
}
