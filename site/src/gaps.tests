// The chart of the gaps between lesson 3's passes.
import test_tabs { css }
import ./opening { open_site }
import ./reading { tip }

with test_tabs

test "a gap is red just when it reaches outside the green band" {
  tab = open_site(spacing: 240)
  expect tab.attribute(css(".tolerance"), "y") == "-0.5"
    and tab.attribute(css(".tolerance"), "height") == "1"
  for number in 1..=62 {
    bar = ".gap:nth-of-type({number})"
    expect (tab.count(css("{bar}.too-wide")) == 1) == (tip(tab, bar).depth.abs() > 0.5)
  }
}

test "the keys say which pass is which, and which way a gap points" {
  tab = open_site(spacing: 240)
  expect tab.texts(css(".key.left-pass")) == ["Left pass"]
    and tab.texts(css(".key.right-pass")) == ["Right pass"]

  // At the right of the overlap, the left pass's edge is the shallower, and the bar points up.
  expect tip(tab, ".gap:last-of-type").depth < 0.0
  expect tab.texts(css(".gap-label.top")) == ["Left pass shallower"]
    and tab.texts(css(".gap-label.bottom")) == ["Right pass shallower"]
}

test "the gap chart is tall enough for its widest gap" {
  tab = open_site(spacing: 240)
  frame = tab.attribute(css(".gap-chart svg"), "viewBox") else panic("the chart has no frame")
  [_, top, _, height] =
    frame.words().list().filter_map(word => word.to_float()) else panic("bad frame")
  expect top < -8.45 and top + height > 8.23
}
