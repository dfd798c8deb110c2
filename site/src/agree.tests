// Lesson 3's sites and picture. Each of its other rules has a file of its own: verdict, gaps,
// shift, hint, hidden, tick and undo.
import test_tabs { css }
import ./controls { distance, set_profile }
import ./opening { open_site, real_cable_water }
import ./ray { Point }
import ./reading { assumed_speeds, corners, ticks, verdict }

with test_tabs

// README.md walks through this, with the same figures.
test "signing off Cable route goes as README.md shows" {
  tab = open_site()
  expect tab.value(distance) == "600" and verdict(tab) == "The passes don't overlap"
  tab.type(distance, "240")
  for gap in ["8.45", "5.45", "2.63"] {
    expect verdict(tab) == "They disagree by up to {gap} m"
    tab.click("−5")
  }

  expect verdict(tab) == "The passes agree"
  expect tab.is_visible("They share 295 m of seabed, and are never more than 0.20 m apart.")
  tab.click("Sign off the survey")
  expect tab.texts(css(".debrief p"))[0]
    == "Signed off. Every sounding is within 0.12 m of the real seabed. "
      + "The ridges along each pass's edges were never there, so the cable can run straight."
  expect tab.count(css(".seabed")) == 1 and ticks(tab) == [true, false, false]
}

test "giving up says how far out the soundings are, and takes the hint away" {
  tab = open_site(spacing: 240)
  expect tab.is_visible("Give me a hint")
  tab.click("Give up and look")
  expect tab.texts(css(".debrief p")) == [
    "Here's the real sea. Every sounding is within 7.67 m of the real seabed. "
      + "Try dragging onto the real profile.",
  ]
  expect not tab.is_visible("Give me a hint")
  expect tab.texts(css(".legend > *")) == ["Left pass", "Right pass", "Real seabed"]
}

test "a signed survey is locked until it's started over" {
  tab = open_site(spacing: 240)
  set_profile(tab, "Assumed", real_cable_water)
  tab.double_click("Sign off the survey")
  expect tab.texts(css(".debrief b")) == ["Signed off."] and tab.count(css(".handle")) == 0
  expect tab.is_disabled(distance) and tab.is_disabled("+5")
  expect not tab.has_text(css(".debrief"), "can't vouch for soundings outside the overlap")

  tab.click("Start this site over")
  expect tab.value("Assumed speed at 0 m") == "1524" and tab.value(distance) == "600"
  expect tab.count(css(".seabed")) == 0 and ticks(tab) == [true, false, false]
}

test "each site keeps its own work" {
  tab = open_site(spacing: 240)
  tab.click("−5")
  tab.click("Sand banks")
  expect tab.value("Assumed speed at 0 m") == "1494" and tab.value(distance) == "600"
  tab.click("Give up and look")
  tab.click("Cable route")
  expect tab.value("Assumed speed at 0 m") == "1519" and tab.value(distance) == "240"
  expect tab.count(css(".seabed")) == 0
}

test "each fan leaves its own ship" {
  tab = open_site(spacing: 240)
  expect corners(tab, ".fan.left-pass .beam:first-child")[0] == Point { x: -120.0, depth: 0.0 }
  expect corners(tab, ".fan.right-pass .beam:first-child")[0] == Point { x: 120.0, depth: 0.0 }
}

test "each pass has its own tally, the left one first" {
  tab = open_site(spacing: 240)
  expect tab.texts(css(".tally p, .tally li"))
    == ["Left pass: 61 soundings, 0 lost", "Right pass: 61 soundings, 0 lost"]
  for side in ["left", "right"] { expect tab.count(css(".{side}-pass .sounding")) == 61 }
}

test "starting a later site over keeps that site" {
  tab = open_site(name: "Old valley")
  tab.click("+5")
  tab.click("Give up and look")
  tab.click("Start this site over")
  expect tab.texts(css(".sites button")) == ["Cable route", "Sand banks", "Old valley"]
  expect tab.name_of(css(".chart svg"))
    .ends_with("Real: hidden. Assumed: 1510, 1496, 1482, 1474, 1472, 1472.")
}

test "going back to the old profile changes nothing else, even after giving up" {
  tab = open_site(name: "Cable route", spacing: 240)
  tab.click("−5")
  tab.click("Old valley")
  tab.type(distance, "300")
  if each(false, true) { tab.click("Give up and look") }
  before = tab.screen()
  tab.click("+1")
  tab.click("Use the old profile")
  expect tab.screen() == before
  tab.click("Cable route")
  expect assumed_speeds(tab)[0] == 1519
}
