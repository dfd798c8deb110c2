// When lesson 3 says that the passes agree, and the figures that it gives.
import test_tabs { css }
import ./controls { distance, set_profile }
import ./opening { open_site, real_cable_water }
import ./ray { Point }
import ./reading { overlap_note, soundings, tip, verdict }

with test_tabs

test "even the true profile isn't judged until the passes overlap enough" {
  tab = open_site()
  set_profile(tab, "Assumed", real_cable_water)
  expect verdict(tab) == "The passes don't overlap" and tab.count(css(".gap, .shared")) == 0
  expect tab.is_disabled("Sign off the survey")
  tab.type(distance, "440")
  expect verdict(tab) == "Too little overlap to judge" and tab.is_disabled("Sign off the survey")
  tab.type(distance, "240")
  expect verdict(tab) == "The passes agree" and tab.is_enabled("Sign off the survey")
  expect tab.count(css(".gap")) > 40 and tab.count(css(".gap.too-wide")) == 0
}

test "judging starts at 200 m of overlap" {
  tab = open_site()

  // The reference has 310 m of overlap at a distance of 240 m, so these leave about 210 m and 190
  // m.
  tab.type(distance, "340")
  expect verdict(tab).starts_with("They disagree")
  tab.type(distance, "360")
  expect verdict(tab) == "Too little overlap to judge"
}

// These figures are from a separate program, which traced the beams through 5 mm layers.
test "the soundings, the overlap and the gaps match a reference" {
  tab = open_site(spacing: 240)
  expect soundings(tab, ".soundings.left-pass")[60]
    .is_within(0.03, Point { x: 156.5, depth: 93.73 })
  expect soundings(tab, ".soundings.right-pass")[0]
    .is_within(0.03, Point { x: -151.07, depth: 91.59 })
  expect tab.texts(css(".verdict h3, .verdict p")) == [
    "They disagree by up to 8.45 m",
    "They share 310 m of seabed. Drag the assumed profile until every gap is within 0.5 m.",
  ]
  expect tab.count(css(".gap")) == 62 and tab.count(css(".shared")) == 62
  expect tab.attribute(css(".shared:first-of-type"), "x") == "-152.5"
  expect tip(tab, ".gap:first-of-type").is_within(0.02, Point { x: -150.0, depth: 8.23 })
  expect tip(tab, ".gap:last-of-type").is_within(0.02, Point { x: 155.0, depth: -8.35 })
  expect tip(tab, ".widest-gap").is_within(0.03, Point { x: 156.5, depth: -8.45 })
  tab.click("Give up and look")
  expect tab.texts(css(".debrief .number")) == ["7.67 m"]
}

// By a separate program with 5 mm layers, the first overlap is from -53.1 m to 53.9 m. The second
// is from -145.3 m to 150.7 m, and its widest gap is 0.287 m.
test "a narrow overlap and an agreeing one are given with their own figures" {
  tab = open_site(spacing: 440)
  expect tab.texts(css(".spacing b, .verdict p"))
    == ["440 m", "They share 105 m of seabed, and need 200 m. Bring them closer together."]

  tab.type(distance, "240")
  set_profile(tab, "Assumed", [1509, 1503, 1489, 1480, 1477, 1476])
  expect tab.texts(css(".spacing b, .verdict p"))
    == ["240 m", "They share 300 m of seabed, and are never more than 0.29 m apart.", overlap_note]
}

// By a separate program that follows exact arcs, the gap is 0.495 m at the outermost station, and
// 0.528 m at a pass's last sounding, which is a little further out.
test "a gap beyond the outermost station stops a sign-off" {
  tab = open_site(spacing: 160)
  for shift in ["−5", "−5", "−5", "+1"] { tab.click(shift) }
  expect verdict(tab) == "They disagree by up to 0.53 m" and tab.is_disabled("Sign off the survey")
  expect tab.count(css(".gap-chart .too-wide")) == 1
}
