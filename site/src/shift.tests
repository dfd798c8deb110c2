// A shift in lesson 3 never changes the profile's shape.
import test_tabs { css }
import ./controls { set_profile }
import ./opening { open_site }
import ./profile { Profile }
import ./reading { assumed_speeds, edge_note }

with test_tabs

test "shifting toward the chart's edge and back keeps the profile's shape" {
  tab = open_site(name: "Sand banks", spacing: 240)
  tab.type("Assumed speed at 0 m", "1548")
  for shift in ["+5", "−5"] {
    if tab.is_enabled(shift) { tab.click(shift) }
  }

  speeds = assumed_speeds(tab)
  expect speeds.map(speed => speeds[0] - speed) == [0, 58, 62, 64, 66, 66]
}

test "a shift button moves all six handles alike, or is disabled just when it can't" (
  start: Profile,
) {
  set_time_limit(120s)
  tab = open_site()
  set_profile(tab, "Assumed", start.speeds)
  for (button, change) in [("−5", -5), ("+5", 5), ("+1", 1), ("−1", -1)] {
    moved = assumed_speeds(tab).map(speed => speed + change)
    if moved.all(speed => 1450 <= speed <= 1550) {
      tab.click(button)
      expect assumed_speeds(tab) == moved
    } else {
      expect tab.is_disabled(button) and tab.is_visible(edge_note)
    }
  }
}

test "the note about the chart's edge shows just when a shift is disabled for that" {
  tab = open_site(name: "Sand banks", spacing: 240)
  (speed, disabled): (Int, List<Text>) = each(
    (1450, ["−5", "−1"]),
    (1451, ["−5"]),
    (1454, ["−5"]),
    (1455, []),
    (1545, []),
    (1546, ["+5"]),
    (1549, ["+5"]),
    (1550, ["+1", "+5"]),
  )
  tab.type("Assumed speed at 60 m", "{speed}")
  expect tab.texts(css(".shifter button:disabled")) == disabled
  expect tab.is_visible(edge_note) == not disabled.is_empty()
}

test "the shift buttons stay under the pointer when the note appears" {
  tab = open_site(name: "Sand banks", spacing: 240)
  tab.resize(each(360, 700, 1280), 800)
  tab.type("Assumed speed at 0 m", "1545")
  before = tab.bounding_box("+1").y - tab.bounding_box(css(".chart")).y
  tab.click("+1")
  expect tab.is_visible(edge_note)
  expect tab.bounding_box("+1").y - tab.bounding_box(css(".chart")).y == before
}
