// A site has a tick just when it was signed off before its sea was first seen.
import test_tabs { css, role }
import ./controls { distance, set_profile }
import ./opening { open_site, reach_agreement }
import ./reading { ticks }
import ./sites

with test_tabs

test "a sign-off after giving up is practice, and earns no tick" {
  note = "This is practice, because you've seen this sea. It earns no tick."
  tab = open_site()
  tab.click("Give up and look")
  tab.click("Start this site over")
  reach_agreement(tab)
  expect tab.texts(css(".practice")) == [note]
  tab.click("Sign off the survey")
  expect tab.texts(css(".debrief b, .debrief .practice")) == ["Signed off.", note]
  expect ticks(tab) == [false, false, false]

  tab.click("Next site")
  tab.type(distance, "240")
  set_profile(tab, "Assumed", [1532, 1528, 1512, 1496, 1488, 1486])
  tab.click("Sign off the survey")
  expect ticks(tab) == [false, true, false] and tab.count(css(".practice")) == 0
}

test "a tick stays through starting over and giving up, until a reload" {
  tab = open_site()
  reach_agreement(tab)
  tab.click("Sign off the survey")
  expect ticks(tab) == [true, false, false] and tab.count(css(".practice")) == 0

  tab.click("Start this site over")
  expect ticks(tab) == [true, false, false] and tab.count(css(".seabed")) == 0
  expect tab.texts(css(".practice"))
    == ["This is practice, because you've seen this sea. The tick that you earned stays."]
  tab.click("Give up and look")
  expect ticks(tab) == [true, false, false]

  tab.reload()
  tab.click(role(:tab, "Match two passes"))
  expect ticks(tab) == [false, false, false] and tab.count(css(".practice")) == 0
}

// The model goes by what the trainee saw on the page, and knows nothing of how a job keeps count.
test "a site has a tick just when it was signed off before its sea was first seen" {
  set_time_limit(120s)
  endings = ["Sign off the survey", "Give up and look"]
  plan = [each(0..2), each(0..2), each(0..2), each(0..2)]
  tab = open_site()
  var seen = [false; 3], earned = [false; 3]
  for turn, number in [2, 0, 2, 2] {
    site = sites.all[number]
    tab.click(css(".sites button", showing: site.name))
    if tab.is_visible("Start this site over") { tab.click("Start this site over") }
    tab.type(distance, "240")
    set_profile(tab, "Assumed", site.real_sea().water.speeds)
    expect tab.is_visible(css(".practice")) == seen[number]

    ending = endings[plan[turn]]
    tab.click(ending)
    expect tab.is_visible(css(".practice")) == seen[number]
    if ending == "Sign off the survey" and not seen[number] { earned[number] = true }
    if tab.count(css(".seabed")) > 0 { seen[number] = true }

    // Looking at another lesson forgets nothing.
    tab.click(role(:tab, "Bend the beams"))
    tab.click(role(:tab, "Match two passes"))
    expect ticks(tab) == earned
  }
}
