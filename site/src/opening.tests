// Helpers for page tests, which open a fresh page and bring it to where a test begins.
import test_tabs { BrowserTab, open_blank_tab, open_tab, role }
import ./controls { distance, set_profile, set_profiles }
import ./hands { Hand, drag }

// Cable route's real profile, the one that's assumed at first, and that after `reach_agreement`.
pub const real_cable_water = [1508, 1502, 1488, 1480, 1477, 1476]
pub const old_profile = [1524, 1522, 1510, 1494, 1482, 1476]
pub const agreeing = [1509, 1507, 1495, 1479, 1467, 1461]

pub fn open_lesson(name: Str) -> BrowserTab {
  tab = open_tab("/")
  tab.click(role(:tab, name))
  tab
}

pub fn open_on_phone(lesson: Str, width: Int = 390, height: Int = 700) -> BrowserTab {
  tab = open_blank_tab()
  tab.add_touch_screen()
  tab.resize(width, height)
  tab.visit("/")
  tab.click(role(:tab, lesson))
  tab
}

// Opens lesson 1 with these profiles.
pub fn open_with(real: [Int], assumed: [Int]) -> BrowserTab {
  tab = open_tab("/")
  set_profiles(tab, real, assumed)
  tab
}

// Opens lesson 3, on a phone if it's for a finger. What isn't given stays as it is on a fresh page,
// which is at Cable route.
pub fn open_site(
  name: Str? = none,
  assumed: [Int] = [],
  spacing: Int? = none,
  hand: Hand = :mouse,
) -> BrowserTab {
  lesson = "Match two passes"
  tab = if hand == :finger { open_on_phone(lesson) } else { open_lesson(lesson) }
  if name is some(site) { tab.click(site) }
  set_profile(tab, "Assumed", assumed)
  if spacing is some(meters) { tab.type(distance, "{meters}") }
  tab
}

// Makes Cable route's passes agree, in four steps. With a hand, the distance is dragged.
pub fn reach_agreement(tab: BrowserTab, hand: Hand? = none) {
  match hand {
    some(dragging) => drag(tab, dragging, distance, [600, 440, 240])
    none => tab.type(distance, "240")
  }

  for _ in 0..3 { tab.click("−5") }
}
