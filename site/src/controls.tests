// Helpers for page tests, which name the sliders and set them without a pointer.
import test_tabs { BrowserTab }

pub const distance = "Distance between passes"

pub fn handle(depth: Int) -> Text { "Assumed speed at {depth} m" }

// Moves each of the real or the assumed profile's handles.
pub fn set_profile(tab: BrowserTab, source: Str, speeds: [Int]) {
  for knot, speed in speeds { tab.type("{source} speed at {knot * 20} m", "{speed}") }
}

// Sets both of lesson 1's profiles, from its real handles, and leaves the assumed ones showing.
pub fn set_profiles(tab: BrowserTab, real: [Int], assumed: [Int]) {
  set_profile(tab, "Real", real)
  tab.click("Assumed")
  set_profile(tab, "Assumed", assumed)
}
