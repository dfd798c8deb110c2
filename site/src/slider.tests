// A slider follows the mouse, a finger and the keys. Scrolls and cancels are in touch.tests.
import test_tabs { css, open_blank_tab, open_tab }
import ./controls { distance }
import ./hands { drag }
import ./opening { open_site }
import ./reading { soundings }

with test_tabs

test "a handle follows the mouse, and stays where it's let go" {
  tab = open_tab("/")
  chart = css(".chart svg")
  before = soundings(tab)[0]
  handle = "Real speed at 40 m"
  (slider, plot) = (tab.bounding_box(handle), tab.bounding_box(chart))

  // The chart runs from 1450 to 1550, and this handle starts at 1478.
  expect (slider.y + slider.height / 2.0).is_near(plot.y + plot.height * 40.0 / 160.0, 1.0)
  tab.point_at(handle, plot.x - slider.x + plot.width * 0.28, slider.height / 2.0)
  tab.pointer_down()
  tab.point_at(handle, plot.x - slider.x + plot.width * 0.9, 200.0)
  expect tab.value(handle) == "1540" and soundings(tab)[0].depth > before.depth
  tab.pointer_up()
  tab.point_at(handle, 20.0, slider.height / 2.0)
  expect tab.value(handle) == "1540" and tab.value("Real speed at 60 m") == "1468"
}

test "the mouse drags a slider, as one step, even when the page's text is selected" {
  tab = open_site()
  tab.press("ctrl+a")
  drag(tab, :mouse, distance, [600, 440, 240])
  expect tab.value(distance) == "240"
  tab.click("Undo")
  expect tab.value(distance) == "600" and tab.is_disabled("Undo")
}

test "a handle follows a finger" {
  tab = open_blank_tab()
  tab.add_touch_screen()
  tab.visit("/")
  handle = "Real speed at 40 m"
  (slider, plot) = (tab.bounding_box(handle), tab.bounding_box(css(".chart svg")))
  tab.finger_down(handle, plot.x - slider.x + plot.width * 0.28, slider.height / 2.0)
  for share in [0.5, 0.7, 0.9] {
    tab.finger_move(handle, plot.x - slider.x + plot.width * share, slider.height / 2.0)
  }

  tab.finger_up()
  expect tab.texts(css(".handle span"))[2] == "1540"
}

test "a handle moves by the arrow keys" {
  tab = open_tab("/")
  tab.press_in("Real speed at 0 m", "right")
  tab.press("right")
  expect tab.texts(css(".handle span"))[0] == "1522"
}
