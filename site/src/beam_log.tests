import test_tabs { BrowserTab, css, open_tab }
import ./controls { set_profiles }

with test_tabs

fn first_rows(tab: BrowserTab, count: Int) -> List<Text> {
  cells = tab.texts(css(".beam-log tbody :is(td, th)")).filter(text => not text.is_empty())
  cells[..6 * count].chunks(6).map(row => row.join(" | "))
}

test "the log gives each beam's echo and sounding, and follows the profiles" {
  tab = open_tab("/")
  tab.click("Show the log of all 61 beams")
  set_profiles(tab, [1500; 6], [1530; 6])
  expect first_rows(tab, 1) == ["1 | −71.6 | 421.6 | −312.1 | 81.4 | Sounding"]

  // The deepest sounding is the one under the ship.
  tab.click("Depth, m")
  tab.click("Depth, m")
  expect first_rows(tab, 1) == ["31 | 0.0 | 133.3 | 0.0 | 102.0 | Sounding"]
}

test "a lost beam has a row that says why, and no depth" {
  tab = open_tab("/")
  tab.click("Meltwater")
  tab.click("Show the log of all 61 beams")
  expect first_rows(tab, 2) == [
    "1 | −71.6 | – | – | – | Lost: bent back up before reaching the seabed",
    "2 | −71.0 | – | – | – | Lost: no echo came back in time",
  ]
}

test "the log goes on to the last beam" {
  tab = open_tab("/")
  tab.click("Show the log of all 61 beams")
  tab.click("Beam")
  tab.click("Beam")
  expect first_rows(tab, 2).map(row => row.cut(' ').0) == ["61", "60"]
}
