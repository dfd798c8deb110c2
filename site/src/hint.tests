// What lesson 3's hint says, and where following it leads.
import test_tabs { BrowserTab, css }
import ./controls { distance, set_profile }
import ./job { Job }
import ./opening { open_site }
import ./reading { assumed_speeds, edge_note, overlap_note, ticks, verdict }
import ./sites

with test_tabs

fn hint_text(tab: BrowserTab) -> Text {
  if not tab.is_visible(css(".hint p")) { tab.click(css(".hint summary")) }
  tab.texts(css(".hint p"))[0]
}

// Which of its three answers the hint gives.
fn advice(tab: BrowserTab) -> List<Text> {
  words: List<Text> = ["faster", "slower", "shape"]
  words.filter(word => hint_text(tab).contains(word))
}

test "following the hint is enough to finish each site" {
  var work = Job(sites.all[each(0..3)])
  work.space(each(160, 200, 240))
  while work.passes().overlap.verdict() != :agree {
    way = helpful_shift(work.passes(), work.assumed) else panic("the hint gave up")
    work.assume(work.assumed.shifted(way.change) else panic("the shift isn't allowed"))
  }

  expect work.passes().overlap.verdict() == :agree
}

test "doing what the hint says leads to a sign-off at every site" {
  tab = open_site()
  for site_number in 0..3 {
    if site_number > 0 { tab.click("Next site") }
    tab.type(distance, "240")
    tab.click(css(".hint summary"))
    for size in [5, 5, 5, 5, 5, 1, 1, 1, 1, 1] {
      if verdict(tab) == "The passes agree" { break }
      tab.click(if tab.has_text(css(".hint p"), "slower") { "−{size}" } else { "+{size}" })
    }

    tab.click("Sign off the survey")
    expect tab.count(css(".sites .success")) == site_number + 1
    expect tab.has_text(css(".debrief"), "can't vouch for soundings outside the overlap")
  }
}

test "from each stale profile, the hint leads to agreement 1 m/s at a time" {
  (site, word, button, presses) = each(
    ("Cable route", "They're smiling, so try a slower profile.", "−1", 15),
    ("Sand banks", "They're frowning, so try a faster profile.", "+1", 23),
    ("Old valley", "They're frowning, so try a faster profile.", "+1", 21),
  )
  tab = open_site(name: site, spacing: 160)
  for _ in 0..presses {
    expect verdict(tab).starts_with("They disagree") and hint_text(tab).ends_with(word)
    expect not tab.is_visible(overlap_note)
    tab.click(button)
  }

  expect verdict(tab) == "The passes agree" and tab.is_visible(overlap_note)
}

test "where no shift is enough, the hint speaks of the shape, and leads there from either side" {
  tab = open_site(name: "Old valley", spacing: 220)
  set_profile(tab, "Assumed", [1545, 1521, 1510, 1491, 1475, 1486])
  expect verdict(tab) == "They disagree by up to 0.56 m" and advice(tab) == ["shape"]
  tab.click("+1")
  expect verdict(tab) == "They disagree by up to 0.75 m" and advice(tab) == ["slower"]
  tab.click("−1")
  tab.click("−1")

  // The gap is just over 0.85 m, and the page rounds up.
  expect verdict(tab) == "They disagree by up to 0.86 m" and advice(tab) == ["faster"]
}

test "the hint speaks of the shape once the shift that would help isn't allowed" {
  tab = open_site(name: "Sand banks", spacing: 240)
  tab.type("Assumed speed at 0 m", "1548")
  expect tab.texts(css(".shifter button:disabled")) == ["+5"] and tab.is_visible(edge_note)
  expect advice(tab) == ["faster"]

  for _ in 0..2 { tab.click("+1") }
  expect assumed_speeds(tab) == [1550, 1492, 1488, 1486, 1484, 1484]
  expect tab.texts(css(".shifter button:disabled")) == ["+1", "+5"]
  expect hint_text(tab)
    == "Shifting further won't help. Drag the handles to change the profile's shape, "
      + "or go back to the old profile."

  for _ in 0..2 { tab.click("−1") }
  expect assumed_speeds(tab) == [1548, 1490, 1486, 1484, 1482, 1482]

  tab.click("Use the old profile")
  expect assumed_speeds(tab) == [1494, 1490, 1486, 1484, 1482, 1482]
  expect tab.is_disabled("Use the old profile") and tab.value(distance) == "240"
  expect tab.count(css(".seabed")) == 0

  set_profile(tab, "Assumed", [1532, 1528, 1512, 1496, 1488, 1486])
  tab.click("Sign off the survey")
  expect ticks(tab) == [false, true, false] and tab.is_disabled("Use the old profile")
}

test "a shift that helps is named even when the edges lean the other way" {
  tab = open_site(name: "Old valley", spacing: 180)
  set_profile(tab, "Assumed", [1533, 1543, 1493, 1508, 1467, 1461])
  expect verdict(tab) == "They disagree by up to 1.36 m"
  expect hint_text(tab) == "To narrow the widest gap, try a slower profile."
  tab.click("−1")
  expect verdict(tab) == "They disagree by up to 0.92 m"
}
