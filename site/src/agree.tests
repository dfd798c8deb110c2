import test_tabs { BrowserTab, css, role }
import ./controls { distance, set_profile }
import ./opening { open_site, reach_agreement }
import ./profile { Profile }
import ./ray { Point }
import ./reading { assumed_speeds, corners, soundings, ticks, tip, verdict }

with test_tabs

const real_cable_water = [1508, 1502, 1488, 1480, 1477, 1476]
const overlap_note = "Agreement vouches only for the overlap."
const edge_note = "A handle is at or near the chart's edge."

test "even the true profile isn't judged until the passes overlap enough" {
  tab = open_site()
  set_profile(tab, "Assumed", real_cable_water)
  expect verdict(tab) == "The passes don't overlap" and tab.count(css(".gap, .shared")) == 0
  expect tab.is_disabled("Sign off the survey")
  tab.type(distance, "440")
  expect verdict(tab) == "Too little overlap to judge" and tab.is_disabled("Sign off the survey")
  tab.type(distance, "240")
  expect verdict(tab) == "The passes agree" and tab.is_enabled("Sign off the survey")
  expect tab.count(css(".gap")) > 40 and tab.count(css(".gap.too-wide")) == 0
}

// These figures are from a separate program, which traced the beams through 5 mm layers.
test "the soundings, the overlap and the gaps match a reference" {
  tab = open_site(spacing: 240)
  expect soundings(tab, ".soundings.left-pass")[60]
    .is_within(0.03, Point { x: 156.5, depth: 93.73 })
  expect soundings(tab, ".soundings.right-pass")[0]
    .is_within(0.03, Point { x: -151.07, depth: 91.59 })
  expect tab.texts(css(".verdict h3, .verdict p")) == [
    "They disagree by up to 8.45 m",
    "They share 310 m of seabed. Drag the assumed profile until every gap is within 0.5 m.",
  ]
  expect tab.count(css(".gap")) == 62 and tab.count(css(".shared")) == 62
  expect tab.attribute(css(".shared:first-of-type"), "x") == "-152.5"
  expect tip(tab, ".gap:first-of-type").is_within(0.02, Point { x: -150.0, depth: 8.23 })
  expect tip(tab, ".gap:last-of-type").is_within(0.02, Point { x: 155.0, depth: -8.35 })
  expect tip(tab, ".widest-gap").is_within(0.03, Point { x: 156.5, depth: -8.45 })
  tab.click("Give up and look")
  expect tab.texts(css(".debrief .number")) == ["7.67 m"]
}

test "the real sea isn't on the page until the trainee gives up" {
  tab = open_site(spacing: 240)
  expect tab.count(css(".seabed, .ground, .profile.real")) == 0
  expect tip(tab, ".fan.left-pass .beam:nth-child(61)")
    == soundings(tab, ".soundings.left-pass")[60]
  assumed_color = tab.attribute(css(".water rect:first-child"), "fill")

  tab.click("Give up and look")
  expect tab.count(css(".seabed, .ground, .profile.real")) == 3 and tab.is_focused(css("#debrief"))
  expect corners(tab, ".profile.real")[..6].map(corner => corner.x)
    == real_cable_water.map(speed => F64(speed))
  expect corners(tab, ".seabed").has(Point { x: -260.0, depth: 97.5 })
  expect tab.attribute(css(".water rect:first-child"), "fill") != assumed_color

  // She can go on, but it no longer counts.
  set_profile(tab, "Assumed", real_cable_water)
  expect verdict(tab) == "The passes agree" and not tab.is_visible("Sign off the survey")
  expect tab.texts(css(".debrief .number")) == ["0.01 m"]
}

test "doing what the hint says leads to a sign-off at every site" {
  tab = open_site()
  for site_number in 0..3 {
    if site_number > 0 { tab.click("Next site") }
    tab.type(distance, "240")
    tab.click(css(".hint summary"))
    for size in [5, 5, 5, 5, 5, 1, 1, 1, 1, 1] {
      if verdict(tab) == "The passes agree" { break }
      tab.click(if tab.has_text(css(".hint p"), "slower") { "−{size}" } else { "+{size}" })
    }

    tab.click("Sign off the survey")
    expect tab.count(css(".sites .success")) == site_number + 1
    expect tab.has_text(css(".debrief"), "can't vouch for soundings outside the overlap")
  }
}

test "a signed survey is locked until it's started over" {
  tab = open_site(spacing: 240)
  set_profile(tab, "Assumed", real_cable_water)
  tab.double_click("Sign off the survey")
  expect tab.texts(css(".debrief b")) == ["Signed off."] and tab.count(css(".handle")) == 0
  expect tab.is_disabled(distance) and tab.is_disabled("+5")
  expect not tab.has_text(css(".debrief"), "can't vouch for soundings outside the overlap")

  tab.click("Start this site over")
  expect tab.value("Assumed speed at 0 m") == "1524" and tab.value(distance) == "600"
  expect tab.count(css(".seabed")) == 0 and ticks(tab) == [true, false, false]
}

test "each site keeps its own work" {
  tab = open_site(spacing: 240)
  tab.click("−5")
  tab.click("Sand banks")
  expect tab.value("Assumed speed at 0 m") == "1494" and tab.value(distance) == "600"
  tab.click("Give up and look")
  tab.click("Cable route")
  expect tab.value("Assumed speed at 0 m") == "1519" and tab.value(distance) == "240"
  expect tab.count(css(".seabed")) == 0
}

test "judging starts at 200 m of overlap" {
  tab = open_site()

  // The reference has 310 m of overlap at a distance of 240 m, so these leave about 210 m and 190
  // m.
  tab.type(distance, "340")
  expect verdict(tab).starts_with("They disagree")
  tab.type(distance, "360")
  expect verdict(tab) == "Too little overlap to judge"
}

test "a gap is red just when it reaches outside the green band" {
  tab = open_site(spacing: 240)
  expect tab.attribute(css(".tolerance"), "y") == "-0.5"
    and tab.attribute(css(".tolerance"), "height") == "1"
  for number in 1..=62 {
    bar = ".gap:nth-of-type({number})"
    expect (tab.count(css("{bar}.too-wide")) == 1) == (tip(tab, bar).depth.abs() > 0.5)
  }
}

test "each fan leaves its own ship" {
  tab = open_site(spacing: 240)
  expect corners(tab, ".fan.left-pass .beam:first-child")[0] == Point { x: -120.0, depth: 0.0 }
  expect corners(tab, ".fan.right-pass .beam:first-child")[0] == Point { x: 120.0, depth: 0.0 }
}

test "each pass has its own tally, the left one first" {
  tab = open_site(spacing: 240)
  expect tab.texts(css(".tally p, .tally li"))
    == ["Left pass: 61 soundings, 0 lost", "Right pass: 61 soundings, 0 lost"]
  for side in ["left", "right"] { expect tab.count(css(".{side}-pass .sounding")) == 61 }
}

// By a separate program with 5 mm layers, the first overlap is from -53.1 m to 53.9 m. The second
// is from -145.3 m to 150.7 m, and its widest gap is 0.287 m.
test "a narrow overlap and an agreeing one are given with their own figures" {
  tab = open_site(spacing: 440)
  expect tab.texts(css(".spacing b, .verdict p"))
    == ["440 m", "They share 105 m of seabed, and need 200 m. Bring them closer together."]

  tab.type(distance, "240")
  set_profile(tab, "Assumed", [1509, 1503, 1489, 1480, 1477, 1476])
  expect tab.texts(css(".spacing b, .verdict p"))
    == ["240 m", "They share 300 m of seabed, and are never more than 0.29 m apart.", overlap_note]
}

test "the keys say which pass is which, and which way a gap points" {
  tab = open_site(spacing: 240)
  expect tab.texts(css(".key.left-pass")) == ["Left pass"]
    and tab.texts(css(".key.right-pass")) == ["Right pass"]

  // At the right of the overlap, the left pass's edge is the shallower, and the bar points up.
  expect tip(tab, ".gap:last-of-type").depth < 0.0
  expect tab.texts(css(".gap-label.top")) == ["Left pass shallower"]
    and tab.texts(css(".gap-label.bottom")) == ["Right pass shallower"]
}

test "the gap chart is tall enough for its widest gap" {
  tab = open_site(spacing: 240)
  frame = tab.attribute(css(".gap-chart svg"), "viewBox") else panic("the chart has no frame")
  [_, top, _, height] =
    frame.words().list().filter_map(word => word.to_float()) else panic("bad frame")
  expect top < -8.45 and top + height > 8.23
}

test "starting a later site over keeps that site" {
  tab = open_site(name: "Old valley")
  tab.click("+5")
  tab.click("Give up and look")
  tab.click("Start this site over")
  expect tab.texts(css(".sites button")) == ["Cable route", "Sand banks", "Old valley"]
  expect tab.name_of(css(".chart svg"))
    .ends_with("Real: hidden. Assumed: 1510, 1496, 1482, 1474, 1472, 1472.")
}

// By a separate program that follows exact arcs, the gap is 0.495 m at the outermost station, and
// 0.528 m at a pass's last sounding, which is a little further out.
test "a gap beyond the outermost station stops a sign-off" {
  tab = open_site(spacing: 160)
  for shift in ["−5", "−5", "−5", "+1"] { tab.click(shift) }
  expect verdict(tab) == "They disagree by up to 0.53 m" and tab.is_disabled("Sign off the survey")
  expect tab.count(css(".gap-chart .too-wide")) == 1
}

test "shifting toward the chart's edge and back keeps the profile's shape" {
  tab = open_site(name: "Sand banks", spacing: 240)
  tab.type("Assumed speed at 0 m", "1548")
  for shift in ["+5", "−5"] {
    if tab.is_enabled(shift) { tab.click(shift) }
  }

  speeds = assumed_speeds(tab)
  expect speeds.map(speed => speeds[0] - speed) == [0, 58, 62, 64, 66, 66]
}

test "a shift button moves all six handles alike, or is disabled just when it can't" (
  start: Profile,
) {
  set_time_limit(120s)
  tab = open_site()
  set_profile(tab, "Assumed", start.speeds)
  for (button, change) in [("−5", -5), ("+5", 5), ("+1", 1), ("−1", -1)] {
    moved = assumed_speeds(tab).map(speed => speed + change)
    if moved.all(speed => 1450 <= speed <= 1550) {
      tab.click(button)
      expect assumed_speeds(tab) == moved
    } else {
      expect tab.is_disabled(button) and tab.is_visible(edge_note)
    }
  }
}

test "the note about the chart's edge shows just when a shift is disabled for that" {
  tab = open_site(name: "Sand banks", spacing: 240)
  (speed, disabled): (Int, List<Text>) = each(
    (1450, ["−5", "−1"]),
    (1451, ["−5"]),
    (1454, ["−5"]),
    (1455, []),
    (1545, []),
    (1546, ["+5"]),
    (1549, ["+5"]),
    (1550, ["+1", "+5"]),
  )
  tab.type("Assumed speed at 60 m", "{speed}")
  expect tab.texts(css(".shifter button:disabled")) == disabled
  expect tab.is_visible(edge_note) == not disabled.is_empty()
}

test "the shift buttons stay under the pointer when the note appears" {
  tab = open_site(name: "Sand banks", spacing: 240)
  tab.resize(each(360, 700, 1280), 800)
  tab.type("Assumed speed at 0 m", "1545")
  before = tab.bounding_box("+1").y - tab.bounding_box(css(".chart")).y
  tab.click("+1")
  expect tab.is_visible(edge_note)
  expect tab.bounding_box("+1").y - tab.bounding_box(css(".chart")).y == before
}

fn hint(tab: BrowserTab) -> Text {
  if not tab.is_visible(css(".hint p")) { tab.click(css(".hint summary")) }
  tab.texts(css(".hint p"))[0]
}

// Which of its three answers the hint gives.
fn advice(tab: BrowserTab) -> List<Text> {
  words: List<Text> = ["faster", "slower", "shape"]
  words.filter(word => hint(tab).contains(word))
}

test "where no shift is enough, the hint speaks of the shape, and leads there from either side" {
  tab = open_site(name: "Old valley", spacing: 220)
  set_profile(tab, "Assumed", [1545, 1521, 1510, 1491, 1475, 1486])
  expect verdict(tab) == "They disagree by up to 0.56 m" and advice(tab) == ["shape"]
  tab.click("+1")
  expect verdict(tab) == "They disagree by up to 0.75 m" and advice(tab) == ["slower"]
  tab.click("−1")
  tab.click("−1")

  // The gap is just over 0.85 m, and the page rounds up.
  expect verdict(tab) == "They disagree by up to 0.86 m" and advice(tab) == ["faster"]
}

test "from each stale profile, the hint leads to agreement 1 m/s at a time" {
  (site, word, button, presses) = each(
    ("Cable route", "They're smiling, so try a slower profile.", "−1", 15),
    ("Sand banks", "They're frowning, so try a faster profile.", "+1", 23),
    ("Old valley", "They're frowning, so try a faster profile.", "+1", 21),
  )
  tab = open_site(name: site, spacing: 160)
  for _ in 0..presses {
    expect verdict(tab).starts_with("They disagree") and hint(tab).ends_with(word)
    expect not tab.is_visible(overlap_note)
    tab.click(button)
  }

  expect verdict(tab) == "The passes agree" and tab.is_visible(overlap_note)
}

test "the hint speaks of the shape once the shift that would help isn't allowed" {
  tab = open_site(name: "Sand banks", spacing: 240)
  tab.type("Assumed speed at 0 m", "1548")
  expect tab.texts(css(".shifter button:disabled")) == ["+5"] and tab.is_visible(edge_note)
  expect advice(tab) == ["faster"]

  for _ in 0..2 { tab.click("+1") }
  expect assumed_speeds(tab) == [1550, 1492, 1488, 1486, 1484, 1484]
  expect tab.texts(css(".shifter button:disabled")) == ["+1", "+5"]
  expect hint(tab)
    == "Shifting further won't help. Drag the handles to change the profile's shape, "
      + "or go back to the old profile."

  for _ in 0..2 { tab.click("−1") }
  expect assumed_speeds(tab) == [1548, 1490, 1486, 1484, 1482, 1482]

  tab.click("Use the old profile")
  expect assumed_speeds(tab) == [1494, 1490, 1486, 1484, 1482, 1482]
  expect tab.is_disabled("Use the old profile") and tab.value(distance) == "240"
  expect tab.count(css(".seabed")) == 0

  set_profile(tab, "Assumed", [1532, 1528, 1512, 1496, 1488, 1486])
  tab.click("Sign off the survey")
  expect ticks(tab) == [false, true, false] and tab.is_disabled("Use the old profile")
}

test "a shift that helps is named even when the edges lean the other way" {
  tab = open_site(name: "Old valley", spacing: 180)
  set_profile(tab, "Assumed", [1533, 1543, 1493, 1508, 1467, 1461])
  expect verdict(tab) == "They disagree by up to 1.36 m"
  expect hint(tab) == "To narrow the widest gap, try a slower profile."
  tab.click("−1")
  expect verdict(tab) == "They disagree by up to 0.92 m"
}

test "going back to the old profile changes nothing else, even after giving up" {
  tab = open_site(name: "Cable route", spacing: 240)
  tab.click("−5")
  tab.click("Old valley")
  tab.type(distance, "300")
  if each(false, true) { tab.click("Give up and look") }
  before = tab.screen()
  tab.click("+1")
  tab.click("Use the old profile")
  expect tab.screen() == before
  tab.click("Cable route")
  expect assumed_speeds(tab)[0] == 1519
}

test "a sign-off after giving up is practice, and earns no tick" {
  note = "This is practice, because you've seen this sea. It earns no tick."
  tab = open_site()
  tab.click("Give up and look")
  tab.click("Start this site over")
  reach_agreement(tab)
  expect tab.texts(css(".practice")) == [note]
  tab.click("Sign off the survey")
  expect tab.texts(css(".debrief b, .debrief .practice")) == ["Signed off.", note]
  expect ticks(tab) == [false, false, false]

  tab.click("Next site")
  tab.type(distance, "240")
  set_profile(tab, "Assumed", [1532, 1528, 1512, 1496, 1488, 1486])
  tab.click("Sign off the survey")
  expect ticks(tab) == [false, true, false] and tab.count(css(".practice")) == 0
}

test "a tick stays through starting over and giving up, until a reload" {
  tab = open_site()
  reach_agreement(tab)
  tab.click("Sign off the survey")
  expect ticks(tab) == [true, false, false] and tab.count(css(".practice")) == 0

  tab.click("Start this site over")
  expect ticks(tab) == [true, false, false] and tab.count(css(".seabed")) == 0
  expect tab.texts(css(".practice"))
    == ["This is practice, because you've seen this sea. The tick that you earned stays."]
  tab.click("Give up and look")
  expect ticks(tab) == [true, false, false]

  tab.reload()
  tab.click(role(:tab, "Match two passes"))
  expect ticks(tab) == [false, false, false] and tab.count(css(".practice")) == 0
}

// The model goes by what the trainee saw on the page, and knows nothing of how a job keeps count.
test "a site has a tick just when it was signed off before its sea was first seen" {
  set_time_limit(120s)
  endings = ["Sign off the survey", "Give up and look"]
  plan = [each(0..2), each(0..2), each(0..2), each(0..2)]
  tab = open_site()
  var seen = [false; 3], earned = [false; 3]
  for turn, number in [2, 0, 2, 2] {
    site = sites.all[number]
    tab.click(css(".sites button", showing: site.name))
    if tab.is_visible("Start this site over") { tab.click("Start this site over") }
    tab.type(distance, "240")
    set_profile(tab, "Assumed", site.real_sea().water.speeds)
    expect tab.is_visible(css(".practice")) == seen[number]

    ending = endings[plan[turn]]
    tab.click(ending)
    expect tab.is_visible(css(".practice")) == seen[number]
    if ending == "Sign off the survey" and not seen[number] { earned[number] = true }
    if tab.count(css(".seabed")) > 0 { seen[number] = true }

    // Looking at another lesson forgets nothing.
    tab.click(role(:tab, "Bend the beams"))
    tab.click(role(:tab, "Match two passes"))
    expect ticks(tab) == earned
  }
}
