// Until a sign-off or giving up, lesson 3 shows nothing of the real sea but its echoes.
import test_tabs { BrowserTab, css, wait }
import ./controls { distance, set_profile }
import ./drawing
import ./fan
import ./opening { open_site, real_cable_water }
import ./profile { Profile }
import ./ray { Point }
import ./reading { corners, elements, soundings, tip, verdict }
import ./sites { Site }
import ./sonar

with test_tabs

const guess = Profile([1501, 1499, 1497, 1495, 1493, 1491])

// Which of the real sea's parts are on the page: the seabed and its key, the real profile as a
// line, a shading and in words, and the debrief.
fn parts_shown(tab: BrowserTab) -> List<Bool> {
  drawn = [".seabed", ".ground", ".seabed-key", ".profile.real", ".difference", ".debrief"]
  drawn.map(part => tab.count(css(part)) > 0)
    + [not tab.name_of(css(".chart svg")).contains("Real: hidden.")]
}

fn is_hidden(tab: BrowserTab, site: Site) -> Bool {
  not parts_shown(tab).has(true) and not tab.has_text(css("body"), site.moral)
}

// The words and the elements of the lesson, apart from those that say which site it is.
fn looks(tab: BrowserTab, site: Site) -> (Text, List<Text>) {
  words = tab.screen().replace(site.story, "").replace("{site.name}, on", site.name)
  (words, elements(tab, ".lesson", closed: ".fan, .soundings"))
}

test "the real sea isn't on the page until the trainee gives up" {
  tab = open_site(spacing: 240)
  expect tab.count(css(".seabed, .ground, .profile.real")) == 0
  expect tip(tab, ".fan.left-pass .beam:nth-child(61)")
    == soundings(tab, ".soundings.left-pass")[60]
  assumed_color = tab.attribute(css(".water rect:first-child"), "fill")

  tab.click("Give up and look")
  expect tab.count(css(".seabed, .ground, .profile.real")) == 3 and tab.is_focused(css("#debrief"))
  expect corners(tab, ".profile.real")[..6].map(corner => corner.x)
    == real_cable_water.map(speed => F64(speed))
  expect corners(tab, ".seabed").has(Point { x: -260.0, depth: 97.5 })
  expect tab.attribute(css(".water rect:first-child"), "fill") != assumed_color

  // She can go on, but it no longer counts.
  set_profile(tab, "Assumed", real_cable_water)
  expect verdict(tab) == "The passes agree" and not tab.is_visible("Sign off the survey")
  expect tab.texts(css(".debrief .number")) == ["0.01 m"]
}

// This finds a leak of any shape, and not just those that somebody has thought of.
test "with the same profile, the sites look alike but for their beams and soundings" {
  set_time_limit(120s)
  tabs = sites.all.map(site => open_site(name: site.name, assumed: guess.speeds, spacing: 600))
  first = looks(tabs[0], sites.all[0])
  for number in 1..sites.all.size { expect looks(tabs[number], sites.all[number]) == first }

  // The comparison does see a sea once it's shown.
  tabs[0].click("Give up and look")
  shown = looks(tabs[0], sites.all[0])
  expect shown.0 != first.0 and shown.1.any(line => line.starts_with("seabed |"))
}

test "the water and every beam are drawn as assumed, until the trainee gives up" {
  site = sites.all[each(0..3)]
  tab = open_site(name: site.name, assumed: guess.speeds, spacing: 240)
  expect is_drawn_through(tab, site, guess)
  tab.click("Give up and look")
  expect is_drawn_through(tab, site, site.real_sea().water)
}

fn is_drawn_through(tab: BrowserTab, site: Site, water: Profile) -> Bool {
  for top in 0..drawing.deepest by 4 {
    color = drawing.water_color(water.speed_at(F64(top + 2)))
    fill = tab.attribute(css(".water rect[y='{top}']"), "fill")
    if fill != "rgb({color.red} {color.green} {color.blue})" { return false }
  }

  for (side, ship_x) in [("left", -120), ("right", 120)] {
    for track in fan.tracks(sonar.ping(site.real_sea(), ship_x), water) {
      beam = ".fan.{side}-pass .beam:nth-child({track.beam + 1})"
      if tab.attribute(css(beam), "d") != drawing.line(track.line()) { return false }
    }
  }

  true
}

test "each sea is hidden at every verdict, shown at the end, and hidden again on starting over" {
  (site, ending) = (sites.all[each(0..3)], each("Sign off the survey", "Give up and look"))
  sea = site.real_sea()
  tab = open_site(name: site.name, assumed: site.stale.speeds, spacing: 600)
  expect is_hidden(tab, site)
  tab.type(distance, "440")
  expect tab.is_visible("Too little overlap to judge") and is_hidden(tab, site)
  tab.type(distance, "240")
  tab.click(css(".hint summary"))
  expect is_hidden(tab, site)
  set_profile(tab, "Assumed", sea.water.speeds)
  expect tab.is_visible("The passes agree") and is_hidden(tab, site)

  tab.click(ending)
  expect not parts_shown(tab).has(false)
  expect tab.has_text(css("body"), site.moral) == (ending == "Sign off the survey")
  expect corners(tab, ".profile.real")[..6].map(corner => corner.x)
    == sea.water.speeds.map(speed => F64(speed))
  expect corners(tab, ".seabed")
    .all(corner => corner.depth.is_near(sea.seabed.depth_at(corner.x), 0.006))

  // The other sites keep their secrets.
  for other in sites.all {
    tab.click(css(".sites button", showing: other.name))
    expect is_hidden(tab, other) == (other.name != site.name)

    // The last site's button may be clicked again below, and that mustn't be a double click.
    wait(600ms)
  }

  tab.click(css(".sites button", showing: site.name))
  tab.click("Start this site over")
  expect is_hidden(tab, site)
}
