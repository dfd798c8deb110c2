import test_tabs { BrowserTab, css, open_tab, role }
import ./controls { handle, set_profile, set_profiles }
import ./opening { open_with }
import ./ray { Point }
import ./reading { corners, mouth_lift, soundings, tip }

with test_tabs

test "the chart draws each profile through its own speeds" {
  tab = open_tab("/")
  tab.type("Real speed at 40 m", "1499")
  real = corners(tab, ".profile.real")
  expect real.map(corner => corner.x) == [1520.0, 1506.0, 1499.0, 1468.0, 1464.0, 1462.0, 1462.0]
  expect real.map(corner => corner.depth) == [0.0, 20.0, 40.0, 60.0, 80.0, 100.0, 160.0]
  expect corners(tab, ".profile.assumed")[2] == Point { x: 1520.0, depth: 40.0 }
  expect tab.texts(css(".handle span")) == ["1520", "1506", "1499", "1468", "1464", "1462"]
}

test "the beams that are drawn follow the real water" {
  tab = open_tab("/")
  expect tab.count(css(".beam")) == 61
  expect tip(tab, ".beam:nth-child(61)").x < 250.0
  set_profile(tab, "Real", [1500; 6])
  expect tip(tab, ".beam:nth-child(61)") == Point { x: 300.0, depth: 100.0 }
}

test "dragging the real profile onto the assumed one lays the soundings on the seabed" {
  tab = open_tab("/")
  expect soundings(tab)[0].depth < 90.0
  set_profile(tab, "Real", [1532, 1530, 1520, 1500, 1486, 1480])
  expect soundings(tab).map(point => point.depth) == List.filled(61, 100.0)
  expect corners(tab, ".seabed").all(point => point.depth == 100.0)
}

test "a profile that's too fast makes a smile, by as much as the page says" {
  tab = open_with([1500; 6], [1530; 6])

  // The sines and ranges are 2% too large. swath.tests works these out.
  drawn = soundings(tab)
  expect drawn[30] == Point { x: 0.0, depth: 102.0 }
  expect drawn[60].is_within(0.011, Point { x: 312.12, depth: 81.37 })
  expect tab.texts(css(".shape h3, .shape p"))
    == ["The seabed smiles", "Its edges come out 20.6 m shallower than its middle."]
  expect mouth_lift(tab, ".shape") > 0.0
}

test "a profile that's too slow makes a frown" {
  tab = open_with([1500; 6], [1470; 6])

  // The middle is at 98 m. The edge's sine is 0.92971 and its range 309.90 m, so it's at 114.14 m.
  expect tab.texts(css(".shape h3, .shape p"))
    == ["The seabed frowns", "Its edges come out 16.1 m deeper than its middle."]
  expect mouth_lift(tab, ".shape") < 0.0
}

test "measuring any of the waters flattens the seabed, until the old profile is back" {
  tab = open_tab("/")
  tab.click(each("Spring", "Heat wave", "After a storm", "Meltwater"))
  outdated = soundings(tab)
  expect not tab.is_visible("The seabed keeps a straight face")

  tab.click("Measure the water")
  expect tab.is_visible("The seabed keeps a straight face") and tab.is_disabled("Measure the water")
  expect soundings(tab).all(point => point.depth == 100.0)
  tab.click("Use the old profile")
  expect soundings(tab) == outdated
}

fn pressed_waters(tab: BrowserTab) -> List<Text> { tab.texts(css(".seasons [aria-pressed=true]")) }

test "a water's button is pressed just when the real profile is that water's" {
  tab = open_tab("/")
  expect pressed_waters(tab) == ["Spring"] and tab.is_disabled("Use the old profile")
  tab.type("Real speed at 40 m", "1479")
  expect pressed_waters(tab).is_empty()
  tab.type("Real speed at 40 m", "1478")
  expect pressed_waters(tab) == ["Spring"]
}

test "a visit to another lesson keeps the profiles, the handles and the beam, but closes the log" {
  tab = open_tab("/")
  for button in ["Meltwater", "Assumed"] { tab.click(button) }
  tab.type(handle(20), "1500")
  tab.type("Follow one beam", "31")
  tab.click("Show the log of all 61 beams")
  expect tab.count(css(".beam-log table")) == 1

  for lesson in ["Spot the fault", "Bend the beams"] { tab.click(role(:tab, lesson)) }
  expect pressed_waters(tab) == ["Meltwater"] and tab.value("Follow one beam") == "31"
  expect tab.count(css(".handle.assumed")) == 6 and tab.value(handle(20)) == "1500"
  expect tab.count(css(".beam-log table")) == 0
}

test "dragging the assumed profile leaves the real water and its beams alone" {
  tab = open_tab("/")
  before = (corners(tab, ".profile.real"), corners(tab, ".beam:nth-child(1)"))
  tab.click("Assumed")
  expect tab.value("Assumed speed at 60 m") == "1500"
  tab.type("Assumed speed at 60 m", "1450")
  expect (corners(tab, ".profile.real"), corners(tab, ".beam:nth-child(1)")) == before
  tab.click("Real")
  expect tab.value("Real speed at 60 m") == "1468"
}

test "every beam is drawn as a sounding or listed as lost" {
  tab = open_tab("/")
  expect tab.texts(css(".tally p, .tally li")) == ["61 beams: 61 soundings, 0 lost"]

  tab.click("Assumed")
  set_profile(tab, "Assumed", [1550; 6])
  tab.click("Real")
  set_profile(tab, "Real", [1450; 6])
  expect soundings(tab).size == 53 and tab.count(css(".beam.lost")) == 0
  expect tab.texts(css(".tally p, .tally b"))
    == ["61 beams: 53 soundings, 8 lost", "Beams 1–4, 58–61"]

  // By the formula for an arc, beam 9 would need 265 ms to get down, and beam 10 needs 236 ms.
  set_profile(tab, "Real", [1450, 1550, 1550, 1550, 1550, 1550])
  tab.click("Measure the water")
  expect tab.texts(css(".tally p, .tally li")) == [
    "61 beams: 43 soundings, 18 lost",
    "Beams 1–4, 58–61: bent back up before reaching the seabed",
    "Beams 5–9, 53–57: no echo came back in time",
  ]
  expect soundings(tab).size == 43 and tab.count(css(".beam.lost")) == 18
}

test "the sea is colored by its real water, at each depth" {
  tab = open_tab("/")
  set_profile(tab, "Real", [1550, 1550, 1450, 1450, 1450, 1450])
  expect tab.attribute(css(".water rect[y='16']"), "fill") == "rgb(186 74 56)"
  expect tab.attribute(css(".water rect[y='40']"), "fill") == "rgb(7 32 68)"
}

test "the legend has \"Lost beam\" just when a beam is drawn in pink dashes" {
  tab = open_tab("/")
  tab.click("Meltwater")
  expect tab.count(css(".beam.lost")) == 14 and tab.has_text(css(".legend"), "Lost beam")
  tab.click("Spring")
  expect tab.count(css(".beam.lost")) == 0 and not tab.has_text(css(".legend"), "Lost beam")

  // Beams whose echoes can't be placed are listed as lost, but they're drawn like any other.
  set_profiles(tab, [1450; 6], [1550; 6])
  expect tab.texts(css(".some-lost")) == ["8 lost"]
  expect tab.count(css(".beam.lost")) == 0 and not tab.has_text(css(".legend"), "Lost beam")
}

test "the longer legend keeps clear of the depth marks" {
  tab = open_tab("/")
  tab.click("Meltwater")
  tab.resize(each(320, 360, 390, 430, 660, 720, 1000, 1280), 800)
  marks = tab.bounding_boxes(css(".depth-mark"))
  for key in tab.bounding_boxes(css(".legend .key")) {
    expect not marks.any(mark => mark.overlaps(key))
  }
}
