import test_tabs { BrowserTab, css, open_tab }
import ./controls { distance, set_profile }
import ./opening { open_lesson, open_site }
import ./ray { Point }
import ./reading { soundings }

with test_tabs

test "each lesson leads to the next" {
  tab = open_tab("/")
  tab.click("Next: predict the curl")
  expect tab.is_visible("The morning after a gale") and tab.is_focused(css("#lesson-title"))
  for number in 0..6 {
    expect not tab.is_visible("Next: match two passes")
    if number > 0 { tab.click("Next water") }
    tab.click("Flat")
  }

  tab.click("Next: match two passes")
  expect tab.is_visible("Make the passes agree") and tab.is_focused(css("#lesson-title"))
}

test "lesson 3's last site leads on to lesson 4, once it's signed off or given up" {
  tab = open_site()
  for _ in 0..2 {
    tab.click("Give up and look")
    expect not tab.is_visible("Next: spot the fault")
    tab.click("Next site")
  }

  tab.type(distance, "240")
  set_profile(tab, "Assumed", [1516, 1512, 1504, 1500, 1502, 1504])
  expect not tab.is_visible("Next: spot the fault")
  tab.click(each("Sign off the survey", "Give up and look"))
  tab.click("Next: spot the fault")
  expect tab.is_visible("What's wrong, if anything?") and tab.is_focused(css("#lesson-title"))
}

test "every lesson with a profile fits a phone, with the sea and the chart on one screen" {
  set_time_limit(120s)
  tab = open_lesson(each("Bend the beams", "Predict the curl", "Match two passes"))
  tab.resize(360, 700)
  expect not tab.overflows_horizontally(css("html"))
  (sea, chart) = (tab.bounding_box(css(".scene")), tab.bounding_box(css(".chart")))
  expect not sea.overlaps(chart)
  expect max(sea.y + sea.height, chart.y + chart.height) - min(sea.y, chart.y) < 700.0
}

test "no run of random steps breaks a lesson" {
  set_time_limit(120s)
  tab = open_lesson(
    each("Bend the beams", "Predict the curl", "Match two passes", "Spot the fault")
  )
  tab.run_random_steps(40)
}

// Where an element's middle is in the picture of the sea, in meters.
fn place_of(tab: BrowserTab, target: Str, half_width: F64) -> Point {
  (sea, box) = (tab.bounding_box(css(".scene .plot")), tab.bounding_box(target))
  Point {
    x: half_width * (2.0 * (box.x + box.width / 2.0 - sea.x) / sea.width - 1.0),
    depth: 160.0 * (box.y + box.height / 2.0 - sea.y) / sea.height,
  }
}

test "the scales' labels and the ships line up with what's drawn" {
  tab = open_site(spacing: 400)
  first_sounding = soundings(tab, ".soundings.left-pass")[0]
  expect place_of(tab, css(".soundings.left-pass .sounding:first-child"), 590.0)
    .is_within(1.0, first_sounding)
  expect place_of(tab, css(".ship.left-pass"), 590.0).x.is_near(-200.0, 2.0)
  expect place_of(tab, css(".ship.right-pass"), 590.0).x.is_near(200.0, 2.0)
  expect place_of(tab, css(".scene .axis span", text: "−400 m"), 590.0).x.is_near(-400.0, 2.0)

  // A depth's label stands on its line.
  expect 56.0 < place_of(tab, css(".depth-mark", text: "60 m"), 590.0).depth < 60.0
}
