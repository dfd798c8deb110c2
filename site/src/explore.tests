import test_tabs { css, open_tab }
import ./ray { Point }
import ./reading { corners, set_profile, soundings, tip }

with test_tabs

test "the chart draws each profile through its own speeds" {
  tab = open_tab("/")
  tab.type("Real speed at 40 m", "1499")
  real = corners(tab, ".profile.real")
  expect real.map(corner => corner.x) == [1520.0, 1506.0, 1499.0, 1468.0, 1464.0, 1462.0, 1462.0]
  expect real.map(corner => corner.depth) == [0.0, 20.0, 40.0, 60.0, 80.0, 100.0, 140.0]
  expect corners(tab, ".profile.assumed")[2] == Point { x: 1520.0, depth: 40.0 }
  expect tab.texts(css(".handle span")) == ["1520", "1506", "1499", "1468", "1464", "1462"]
}

test "the beams that are drawn follow the real water" {
  tab = open_tab("/")
  expect tab.count(css(".beam")) == 61
  expect tip(tab, ".beam:nth-child(61)").x < 250.0
  set_profile(tab, "Real", [1500; 6])
  expect tip(tab, ".beam:nth-child(61)") == Point { x: 300.0, depth: 100.0 }
}

test "dragging the real profile onto the assumed one lays the soundings on the seabed" {
  tab = open_tab("/")
  expect soundings(tab)[0].depth < 90.0
  set_profile(tab, "Real", [1532, 1530, 1520, 1500, 1486, 1480])
  expect soundings(tab).map(point => point.depth) == List.filled(61, 100.0)
  expect corners(tab, ".seabed").all(point => point.depth == 100.0)
}
