import test_tabs { BrowserTab, css, open_blank_tab, open_tab, wait }
import ./fan
import ./opening { open_with }
import ./reading { soundings, tip }
import ./waters { Season }

with test_tabs

fn story(tab: BrowserTab) -> Text { tab.texts(css(".follower p"))[0] }

test "a followed beam's story and its two lines agree with a sum done by hand" {
  tab = open_with([1500; 6], [1530; 6])
  tab.type("Follow one beam", "11")

  // It goes 223.61 m. The ship makes that 228.08 m, at an angle whose sine is 0.91232.
  expect story(tab)
    == "Beam 11 leaves 63.4° to the left. Its echo returns after 298.1 ms, "
      + "from 100.0 m down and 200.0 m out. The assumed profile puts it 93.4 m down and 208.1 m out."
  expect tip(tab, ".followed .real") == Point { x: -200.0, depth: 100.0 }
  expect tip(tab, ".followed .assumed").is_within(0.02, Point { x: -208.08, depth: 93.39 })
  expect tip(tab, ".followed .ring") == tip(tab, ".followed .assumed")
}

test "a lost beam is said to be lost, and has no sounding to point at" {
  tab = open_with([1450, 1550, 1550, 1550, 1550, 1550], [1500; 6])
  expect story(tab)
    == "Beam 61 leaves 71.6° to the right. It's lost: bent back up before reaching the seabed."
  expect tab.count(css(".followed .ring")) == 0
  tab.type("Follow one beam", "31")
  expect story(tab).starts_with("Beam 31 leaves straight down.")
  expect tab.count(css(".followed .ring")) == 1
}

test "a click in the sea follows the nearest beam" {
  tab = open_tab("/")
  tab.click("After a storm")

  // This is 90 m down and 90 m to the right, on the beam at 45°.
  tab.point_at(css(".pickable > svg:first-child"), 90.0, 90.0)
  tab.pointer_down()
  tab.pointer_up()
  expect tab.value("Follow one beam") == "41"
}

test "a click on a beam just above the seabed follows that beam" {
  tab = open_tab("/")

  // This is on beam 59, and 3 m from where beam 58 ends.
  tab.point_at(css(".pickable > svg:first-child"), 229.0, 97.9)
  tab.pointer_down()
  tab.pointer_up()
  expect tab.value("Follow one beam") == "59"
}

test "a click on a dot follows its own beam, though another beam's line runs under it" {
  tab = open_tab("/")
  tab.resize(each(360, 800, 1280, 1920), 800)
  tab.point_at(css(".pickable > svg:first-child"), 222.6, 92.2)
  tab.pointer_down()
  tab.pointer_up()
  expect tab.value("Follow one beam") == "56"
}

// A place in the picture, in pixels from its top left corner.
data InPicture { x: F64, y: F64 }

fn beam_followed_from(tab: BrowserTab, at: InPicture) -> Int {
  tab.point_at(css(".pickable"), at.x, at.y)
  tab.pointer_down()
  tab.pointer_up()
  (tab.value("Follow one beam").to_int() else panic("not a beam's number")) - 1
}

// The radii are those of stage.css. Meltwater loses its first seven beams, so its dots can't be
// told by their order.
test "any click on a dot follows the nearest dot, and one just off the dots the nearest beam" {
  set_time_limit(120s)
  (width, radius) = each((360, 1.5), (800, 2.0), (1280, 3.2), (1920, 3.5))
  (season, first_beam) = each((Season.spring, 0), (Season.melt, 7))
  tab = open_tab("/")
  tab.resize(width, 800)
  tab.click(season.label)
  plot = tab.bounding_box(css(".pickable"))
  (across, down) = (plot.width / 780.0, plot.height / 160.0)
  dots = soundings(tab).map(dot => InPicture { x: (dot.x + 390.0) * across, y: dot.depth * down })
  tracks = fan.tracks(sonar.ping(sonar.Sea { water: season.water }, 0), season.water)

  for number in [0, 1, 12, dots.size / 2, dots.size - 6, dots.size - 1] {
    dot = dots[number]
    for eighth in 0..8 {
      turn = (45.0 * F64(eighth)).to_radians()
      rim = InPicture {
        x: dot.x + 0.95 * radius * turn.cos(),
        y: dot.y + 0.95 * radius * turn.sin(),
      }

      distances = dots.map(other => (other.x - rim.x).hypot(other.y - rim.y))
      nearest = distances.find_where(distance => distance == distances.min()) else panic("no dots")
      expect beam_followed_from(tab, rim) == first_beam + nearest
    }

    // The browser gives a click's place in whole pixels of the window, so these are on such pixels.
    for side in [-1.0, 1.0] {
      off = InPicture {
        x: (plot.x + dot.x).round() - plot.x + 0.001,
        y: (plot.y + dot.y + side * (radius + 2.0)).round() - plot.y + 0.001,
      }

      expect dots.all(other => (other.x - off.x).hypot(other.y - off.y) > radius)
      expect beam_followed_from(tab, off)
        == fan.nearest_beam(tracks, Point { x: off.x / across - 390.0, depth: off.y / down })
    }
  }
}

test "a tap on a dot follows its beam, and a scroll from one doesn't" {
  tab = open_blank_tab()
  tab.add_touch_screen()
  tab.resize(390, 700, pixel_ratio: 3.0)
  tab.visit("/")
  picture = css(".pickable > svg:first-child")
  tab.finger_down(picture, 222.6, 92.2)
  tab.finger_move(picture, 222.6, 20.0)
  tab.finger_up()
  expect tab.value("Follow one beam") == "61"

  wait(2s)
  tab.finger_down(picture, 222.6, 92.2)
  tab.finger_up()
  expect tab.value("Follow one beam") == "56"
}
