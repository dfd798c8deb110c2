// Undo in lesson 3, as the trainee sees it.
import test_tabs { BrowserTab, css, role }
import ./controls { distance, handle }
import ./hands { Hand, drag, hold, lift, slide, thumb_at }
import ./opening { agreeing, old_profile, open_site, reach_agreement }
import ./reading { assumed_speeds, soundings, ticks, verdict }

with test_tabs

fn shares(tab: BrowserTab, width: Int) -> Bool {
  tab.has_text(css(".verdict"), "They share {width} m of seabed")
}

test "Undo takes back each press, and then the whole of a drag" {
  set_time_limit(120s)
  hand = each(Hand.mouse, Hand.finger)
  tab = open_site(hand: hand)
  fresh = tab.screen()
  expect tab.is_disabled("Undo")
  reach_agreement(tab, hand: hand)
  expect assumed_speeds(tab) == agreeing and verdict(tab) == "The passes agree"

  tab.click("Undo")
  expect assumed_speeds(tab) == [1514, 1512, 1500, 1484, 1472, 1466]
  expect verdict(tab) == "They disagree by up to 2.63 m" and tab.is_disabled("Sign off the survey")
  tab.click("Undo")
  expect verdict(tab) == "They disagree by up to 5.45 m"
  tab.click("Undo")
  expect verdict(tab) == "They disagree by up to 8.45 m" and assumed_speeds(tab) == old_profile
  tab.click("Undo")
  expect tab.value(distance) == "600" and tab.is_disabled("Undo") and tab.screen() == fresh
}

test "one Undo takes back a handle's drag, and the soundings are as they were" {
  set_time_limit(120s)
  hand = each(Hand.mouse, Hand.finger)
  tab = open_site(hand: hand)
  reach_agreement(tab, hand: hand)
  before = [".left-pass", ".right-pass"].map(side => soundings(tab, ".soundings{side}"))
  drag(tab, hand, handle(40), [1495, 1510, 1550, 1540])
  expect verdict(tab) == "They disagree by up to 6.64 m"
  tab.click("Undo")
  expect tab.value(handle(40)) == "1495" and verdict(tab) == "The passes agree" and shares(tab, 295)
  expect [".left-pass", ".right-pass"].map(side => soundings(tab, ".soundings{side}")) == before
}

test "Undo takes back going to the old profile, and moving the passes apart" {
  tab = open_site()
  reach_agreement(tab, hand: :mouse)
  tab.click("Use the old profile")
  expect verdict(tab) == "They disagree by up to 8.45 m"
  tab.click("Undo")
  expect assumed_speeds(tab) == agreeing and verdict(tab) == "The passes agree"
  drag(tab, :mouse, distance, [240, 320, 400])
  expect shares(tab, 135)
  tab.click("Undo")
  expect tab.value(distance) == "240" and assumed_speeds(tab) == agreeing
}

test "each key is a step, but a drag back to its start isn't" {
  set_time_limit(120s)
  tab = open_site(hand: :finger)
  for _ in 0..2 { tab.press_in(handle(0), "right") }
  expect tab.value(handle(0)) == "1526"
  drag(tab, each(Hand.mouse, Hand.finger), handle(20), [1522, 1480, 1522])

  tab.click("Undo")
  expect assumed_speeds(tab) == [1525, 1522, 1510, 1494, 1482, 1476]
  tab.click("Undo")
  expect assumed_speeds(tab) == old_profile and tab.is_disabled("Undo")
}

test "a step that was taken back is gone" {
  tab = open_site()
  for button in ["−5", "Undo", "+1"] { tab.click(button) }
  expect tab.value(handle(0)) == "1525"
  tab.click("Undo")
  expect tab.value(handle(0)) == "1524" and tab.is_disabled("Undo")
}

test "each site keeps its own steps, and the other lessons have no Undo" {
  tab = open_site()
  drag(tab, :mouse, distance, [600, 440, 240])
  tab.click("−5")
  tab.click(css(".hint summary"))
  tab.click("Sand banks")
  expect tab.is_disabled("Undo")
  tab.click("+5")
  for lesson in ["Bend the beams", "Predict the curl", "Spot the fault", "Match two passes"] {
    tab.click(role(:tab, lesson))
    expect tab.is_visible("Undo") == (lesson == "Match two passes")
  }

  tab.click("Cable route")
  tab.click("Undo")
  expect assumed_speeds(tab) == old_profile and tab.value(distance) == "240"
  tab.click("Sand banks")
  expect assumed_speeds(tab) == [1499, 1495, 1491, 1489, 1487, 1487]
  tab.click("Undo")
  expect assumed_speeds(tab) == [1494, 1490, 1486, 1484, 1482, 1482] and tab.is_disabled("Undo")
  tab.click("Cable route")
  expect tab.value(distance) == "240" and tab.is_enabled("Undo")
}

test "two hundred steps are all kept, until a reload" {
  set_time_limit(120s)
  tab = open_site()
  for _ in 0..100 {
    tab.click("+1")
    tab.click("−1")
  }

  for number in 0..200 {
    tab.click("Undo")
    expect tab.value(handle(0)) == if number % 2 == 0 { "1525" } else { "1524" }
  }

  expect tab.is_disabled("Undo") and assumed_speeds(tab) == old_profile
  tab.click("+1")
  tab.reload()
  tab.click(role(:tab, "Match two passes"))
  expect tab.is_disabled("Undo")
}

test "taking back giving up hides the sea, but a sign-off is then practice" {
  tab = open_site()
  reach_agreement(tab)
  tab.click("Give up and look")
  tab.click("+1")
  tab.click("Undo")
  expect assumed_speeds(tab) == agreeing and tab.count(css(".seabed")) == 1
  tab.click("Undo")
  expect assumed_speeds(tab) == agreeing and tab.count(css(".seabed")) == 0

  // Nor does it help to go back to before she gave up.
  tab.click("Undo")
  tab.click("−5")
  expect tab.texts(css(".practice"))
    == ["This is practice, because you've seen this sea. It earns no tick."]
  tab.click("Sign off the survey")
  expect tab.texts(css(".debrief b")) == ["Signed off."] and ticks(tab) == [false, false, false]
}

test "taking back a sign-off unlocks the survey, and its tick stays" {
  tab = open_site()
  reach_agreement(tab)
  tab.click("Sign off the survey")
  tab.click("Undo")
  expect assumed_speeds(tab) == agreeing and tab.is_enabled(distance)
  expect tab.count(css(".seabed")) == 0 and tab.is_enabled("Sign off the survey")
  expect tab.texts(css(".practice"))
    == ["This is practice, because you've seen this sea. The tick that you earned stays."]
  for _ in 0..4 { tab.click("Undo") }
  expect tab.is_disabled("Undo") and ticks(tab) == [true, false, false]
}

test "taking back starting over brings back the site just as it had ended" {
  tab = open_site()
  reach_agreement(tab)
  if each(false, true) {
    tab.click("Give up and look")
    tab.click("Undo")
  }

  tab.click(each("Sign off the survey", "Give up and look"))
  ended = tab.screen()
  tab.click("Next site")
  expect tab.is_disabled("Undo")
  tab.click(css(".sites button", showing: "Cable route"))
  tab.click("Start this site over")
  tab.click("Undo")
  expect tab.screen() == ended
}

test "each repeat of a held key is a step, and a key at the slider's end isn't" {
  tab = open_site()
  tab.press_in(distance, "right")
  expect tab.is_disabled("Undo")
  tab.key_down("left")
  tab.key_repeat("left")
  tab.key_up("left")
  expect tab.value(distance) == "560"
  tab.click("Undo")
  expect tab.value(distance) == "580"
}

test "two drags of one handle are two steps, even if the mouse is let go elsewhere" {
  tab = open_site()
  hold(tab, :mouse, handle(40), [1510, 1500])
  slide(tab, :mouse, thumb_at(tab, handle(40), 1490).plus(0.0, 182.0))
  lift(tab, :mouse)
  drag(tab, :mouse, handle(40), [1490, 1480, 1470])
  tab.click("Undo")
  expect tab.value(handle(40)) == "1490"
  tab.click("Undo")
  expect assumed_speeds(tab) == old_profile and tab.is_disabled("Undo")
}

test "a drag that's cut short by leaving is still a step, and so is each one after it" {
  set_time_limit(120s)
  (away, back) = each(
    (role(:tab, "Spot the fault"), role(:tab, "Match two passes")),
    (role(:button, "Sand banks"), role(:button, "Cable route")),
  )
  tab = open_site(hand: :finger)
  hold(tab, :finger, handle(40), [1510, 1490])
  tab.press_in(away, "enter")
  lift(tab, :finger)
  tab.press_in(back, "enter")
  for _ in 0..2 { tab.press_in(handle(40), "right") }
  for speed in ["1491", "1490", "1510"] {
    tab.click("Undo")
    expect tab.value(handle(40)) == speed
  }

  expect tab.is_disabled("Undo")
}

test "a button that's pressed in the middle of a drag is a step between the drag's two halves" {
  set_time_limit(120s)
  hand = each(Hand.mouse, Hand.finger)
  tab = open_site(hand: hand)
  hold(tab, hand, handle(40), [1510, 1490])
  tab.press_in("+1", "enter")
  slide(tab, hand, thumb_at(tab, handle(40), 1470))
  lift(tab, hand)
  for speed in ["1470", "1491", "1490"] {
    expect tab.value(handle(40)) == speed
    tab.click("Undo")
  }

  expect assumed_speeds(tab) == old_profile and tab.is_disabled("Undo")
}

test "a drag that goes on at another site is a step of its own at each" {
  set_time_limit(120s)
  hand = each(Hand.mouse, Hand.finger)

  // On a phone, the sites' buttons and the chart wouldn't be on the screen together.
  tab = open_site()
  for button in ["Sand banks", "+1", "Cable route"] { tab.press_in(button, "enter") }
  hold(tab, hand, handle(40), [1510, 1490])
  tab.press_in("Sand banks", "enter")
  slide(tab, hand, thumb_at(tab, handle(40), 1470))
  lift(tab, hand)
  for (site, dragged, before) in [("Sand banks", "1470", "1487"), ("Cable route", "1490", "1510")] {
    tab.press_in(site, "enter")
    expect tab.value(handle(40)) == dragged
    tab.click("Undo")
    expect tab.value(handle(40)) == before
  }
}

test "Undo stays under the pointer as the note about the chart's edge comes and goes" {
  set_time_limit(120s)
  tab = open_site()
  reach_agreement(tab)
  tab.resize(each(320, 390, 700, 1280), 800)
  tab.type(handle(0), "1550")
  before = tab.bounding_box("Undo").y - tab.bounding_box(css("main")).y
  tab.click("Undo")
  expect tab.bounding_box("Undo").y - tab.bounding_box(css("main")).y == before
}
