import test_tabs { BrowserTab, css, open_tab }
import ./reading { set_profile, tip }

with test_tabs

fn open_with(real: [Int], assumed: [Int]) -> BrowserTab {
  tab = open_tab("/")
  set_profile(tab, "Real", real)
  tab.click("Assumed")
  set_profile(tab, "Assumed", assumed)
  tab
}

fn story(tab: BrowserTab) -> Text { tab.texts(css(".follower p"))[0] }

test "a followed beam's story and its two lines agree with a sum done by hand" {
  tab = open_with([1500; 6], [1530; 6])
  tab.type("Follow one beam", "11")

  // It goes 223.61 m. The ship makes that 228.08 m, at an angle whose sine is 0.91232.
  expect story(tab)
    == "Beam 11 leaves 63.4° to the left. Its echo returns after 298.1 ms, "
      + "from 100.0 m down and 200.0 m out. The assumed profile puts it 93.4 m down and 208.1 m out."
  expect tip(tab, ".followed .real") == Point { x: -200.0, depth: 100.0 }
  expect tip(tab, ".followed .assumed").is_within(0.02, Point { x: -208.08, depth: 93.39 })
  expect tip(tab, ".followed .ring") == tip(tab, ".followed .assumed")
}

test "a lost beam is said to be lost, and has no sounding to point at" {
  tab = open_with([1450, 1550, 1550, 1550, 1550, 1550], [1500; 6])
  expect story(tab)
    == "Beam 61 leaves 71.6° to the right. It's lost: bent back up before reaching the seabed."
  expect tab.count(css(".followed .ring")) == 0
  tab.type("Follow one beam", "31")
  expect story(tab).starts_with("Beam 31 leaves straight down.")
  expect tab.count(css(".followed .ring")) == 1
}

test "a click in the sea follows the nearest beam" {
  tab = open_tab("/")
  tab.click("After a storm")

  // This is 90 m down and 90 m to the right, on the beam at 45°.
  tab.point_at(css(".pickable > svg:first-child"), 90.0, 90.0)
  tab.pointer_down()
  tab.pointer_up()
  expect tab.value("Follow one beam") == "41"
}

test "a click on a beam just above the seabed follows that beam" {
  tab = open_tab("/")

  // This is on beam 59, and 3 m from where beam 58 ends.
  tab.point_at(css(".pickable > svg:first-child"), 229.0, 97.9)
  tab.pointer_down()
  tab.pointer_up()
  expect tab.value("Follow one beam") == "59"
}

test "a click on a dot follows its own beam, though another beam's line runs under it" {
  tab = open_tab("/")
  tab.resize(each(360, 800, 1280, 1920), 800)
  tab.point_at(css(".pickable > svg:first-child"), 222.6, 92.2)
  tab.pointer_down()
  tab.pointer_up()
  expect tab.value("Follow one beam") == "56"
}
