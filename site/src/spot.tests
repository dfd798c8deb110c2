import test_tabs { BrowserTab, css, role, wait }
import ./opening { open_lesson }
import ./ray { Point }
import ./reading { corners, elements, marks, progress, soundings, tip }

with test_tabs

// What the trainee says in the owner's cases. The second and fifth are wrong.
const first_answers = [
  "Profile too fast", "Profile too fast", "Sonar tilted", "Wrong tide", "Nothing is wrong",
]

fn open_survey(number: Int) -> BrowserTab {
  tab = open_lesson("Spot the fault")
  for given in first_answers[..number - 1] {
    if given == "Sonar tilted" { tab.click("Show the gaps") }
    tab.click(given)
    tab.click("Next survey")
  }

  tab
}

fn drawn(tab: BrowserTab, line: Line) -> List<Point> {
  soundings(tab, ".soundings.{line.name}-pass")
}

fn is_level(points: [Point], depth: F64) -> Bool {
  points.count(point => point.depth == depth) == 61
}

fn feedback(tab: BrowserTab) -> List<Text> { tab.texts(css("#debrief > *")) }

fn verdicts(tab: BrowserTab) -> List<Text> { tab.texts(css(".overlap b")) }

const both_agree: List<Text> = ["The left overlap agrees.", "The right overlap agrees."]

// The left overlap's width and widest gap, and then the right one's.
fn figures(tab: BrowserTab) -> List<Text> { tab.texts(css(".overlap .number")) }

test "survey 1's smiles are from a profile that's too fast" {
  tab = open_survey(1)
  middle = drawn(tab, :middle)
  expect middle[30] == Point { x: 0.0, depth: 100.53 }
  expect middle[60] == Point { x: 303.21, depth: 95.57 }
  expect tab.count(css(".seabed, .seabed-key")) == 0 and not tab.is_visible("Next survey")

  tab.click("Profile too fast")
  expect feedback(tab) == [
    "Right",
    "Profile too fast. The assumed profile was 8 m/s too fast.",
    "The tell: In both overlaps, each pass's edge rides above its neighbor.",
  ]
  expect corners(tab, ".seabed").all(corner => corner.depth == 100.0)
  expect figures(tab) == ["365 m", "4.75 m", "365 m", "4.75 m"]
  expect verdicts(tab) == ["The left overlap disagrees.", "The right overlap disagrees."]

  before = frame(tab)
  tab.click("Correct the fault")
  expect Line.all.all(line => is_level(drawn(tab, line), 100.0)) and verdicts(tab) == both_agree
  expect frame(tab) == before
  tab.click("Correct the fault")
  expect drawn(tab, :middle) == middle and figures(tab)[1] == "4.75 m"
}

test "survey 2's smile is a real valley, and a wrong answer stands" {
  tab = open_survey(2)
  expect [0, 30, 60].map(beam => drawn(tab, :middle)[beam].depth) == [102.52, 112.0, 102.52]
  tab.click("Profile too fast")
  expect feedback(tab) == [
    "Wrong",
    "You said “Profile too fast”.",
    "Nothing is wrong. The valley is real, and is 12.0 m deep.",
    "The tell: Both overlaps agree.",
  ]
  expect corners(tab, ".seabed").has(Point { x: 0.0, depth: 112.0 })
  expect verdicts(tab) == both_agree and not tab.is_visible("Correct the fault")
  expect tab.count(css(".answers button")) == 0
  expect tab.count(css(".progress .right:first-child + .wrong + i:not(.right, .wrong)")) == 1
}

test "survey 3's sonar is tilted, and its gaps count as help even after another lesson" {
  tab = open_survey(3)
  expect drawn(tab, :left)[60].is_within(0.02, Point { x: 61.37, depth: 95.80 })
  expect drawn(tab, :middle)[60].is_within(0.02, Point { x: 298.57, depth: 104.18 })
  tab.click("Show the gaps")
  expect figures(tab) == ["365 m", "5.07 m", "355 m", "4.99 m"]
  expect tab.count(css(".seabed")) == 0 and tab.is_focused(css("#overlaps"))
  tab.click(role(:tab, "Bend the beams"))
  tab.click(role(:tab, "Spot the fault"))
  tab.click("Sonar tilted")
  expect feedback(tab)[..2] == [
    "Right, with help",
    "Sonar tilted. It leaned by 0.8°, so that the outer passes' right edges rose.",
  ]
}

test "survey 4's tide is wrong" {
  tab = open_survey(4)
  expect is_level(drawn(tab, :middle), 102.5)
  expect is_level(drawn(tab, :left), 100.0) and is_level(drawn(tab, :right), 100.0)
  expect tab.count(css(".gap-chart")) == 0
  tab.click("Wrong tide")
  expect figures(tab) == ["295 m", "2.50 m", "295 m", "2.50 m"]

  // Each chart's bars point to the name of the outer pass, which is the shallower.
  expect tab.texts(css(".gap-label.top")) == ["Left pass shallower", "Middle pass shallower"]
  expect tab.texts(css(".gap-label.bottom")) == ["Middle pass shallower", "Right pass shallower"]
  for number in 1..=59 {
    expect tip(tab, ".overlap:first-child .gap:nth-of-type({number})").depth == -2.5
    expect tip(tab, ".overlap:last-child .gap:nth-of-type({number})").depth == 2.5
  }

  expect feedback(tab)[..2]
    == ["Right", "Wrong tide. The middle pass's soundings were all 2.5 m too deep."]
}

test "survey 5's profile is too slow, and two of its beams are lost" {
  tab = open_survey(5)
  tallies: List<Text> = [
    "Left pass: 60 soundings, 1 lost",
    "Beam 61: no echo came back in time",
    "Middle pass: 61 soundings, 0 lost",
    "Right pass: 60 soundings, 1 lost",
    "Beam 1: no echo came back in time",
  ]
  expect tab.texts(css(".tally p, .tally li")) == tallies
  tab.click("Nothing is wrong")
  expect feedback(tab)[..3] == [
    "Wrong",
    "You said “Nothing is wrong”.",
    "Profile too slow. The assumed profile was 10 m/s too slow.",
  ]
  expect figures(tab)[1] == "6.09 m" and figures(tab)[3] == "6.09 m"
  expect drawn(tab, :middle)[30].depth == 117.21
  tab.click("Correct the fault")
  expect drawn(tab, :middle)[30].depth == 118.0 and tab.texts(css(".tally p, .tally li")) == tallies
}

fn shows_every_tell(tab: BrowserTab) -> Bool {
  Answer.all.all(option => tab.is_visible(option.tell))
}

test "the tells can be read before and after an answer, and the focus follows" {
  tab = open_survey(1)
  expect shows_every_tell(tab)
  tab.press_in("Wrong tide", "enter")
  expect shows_every_tell(tab) and tab.is_focused(css("#debrief"))
  tab.press_in("Next survey", "enter")
  expect tab.is_focused(css("#lesson-title"))
}

test "the ships, their headings and the depth marks line up, and a step is plain on any screen" {
  set_time_limit(120s)
  tab = open_survey(4)
  tab.resize(each(320, 700, 1280), 600)
  expect not tab.overflows_horizontally(css("html"))
    and not tab.overflows_horizontally(css("[role=tablist]"))
  expect tab.texts(css(".heading")) == ["Toward you", "Away", "Toward you"]
  for line in Line.all {
    ship = tab.bounding_box(css(".ship.{line.name}-pass"))
    expect (ship.x + ship.width / 2.0).is_near(under_ship(tab, line).0, 1.0)
  }

  // The middle pass is 2.5 m below the left one, which is at 100 m.
  expect under_ship(tab, :middle).1 - under_ship(tab, :left).1 > 50.0
  mark = tab.bounding_box(css(".depth-mark", text: "100 m"))
  expect (mark.y + mark.height).is_near(under_ship(tab, :left).1, 1.0)

  // deal.tests finds that no picture spans more than 35 m.
  expect tab.bounding_box(css(".scene .plot")).height >= 350.0
}

// Where the sounding straight below a ship is on the screen.
fn under_ship(tab: BrowserTab, line: Line) -> (F64, F64) {
  box = tab.bounding_box(css(".{line.name}-pass .sounding:nth-child(31)"))
  (box.x + box.width / 2.0, box.y + box.height / 2.0)
}

// Typing takes time, so this isn't the second half of the last press of "Open round".
fn ask_for_round(tab: BrowserTab, typed: Str) {
  tab.type("Round number", typed)
  wait(600ms)
  tab.click("Open round")
}

test "anything but a round's number is refused in a sentence, and changes nothing" {
  refusal = "A round's number is a whole number from 1 to 9999."
  tab = open_survey(2)
  before = tab.screen()
  ask_for_round(tab, each("0", "10000", "2.5", "abc", ""))
  expect tab.is_visible(refusal) and tab.is_visible("Round 1") and progress(tab) == "Survey 2 of 8"
  for typed in ["7", ""] { tab.type("Round number", typed) }
  expect tab.screen() == before

  tab.click("Open round")
  tab.click("Wrong tide")
  tab.click("Next survey")
  expect not tab.is_visible(refusal)
}

test "each round keeps its own switch and its own help" {
  tab = open_survey(1)
  tab.click("Wrong tide")
  tab.click("Correct the fault")
  ask_for_round(tab, "4217")
  tab.click("Show the gaps")
  ask_for_round(tab, "1")
  expect tab.is_checked("Correct the fault") and verdicts(tab) == both_agree
  expect feedback(tab)[0] == "Wrong"
  ask_for_round(tab, "4217")
  tab.click("Nothing is wrong")
  expect feedback(tab)[0] == "Right, with help"
}

// Answers all of a new round, and gives the middle pass of each survey.
fn play_round(tab: BrowserTab, number: Str) -> List<List<Point>> {
  ask_for_round(tab, number)
  var seen = List<List<Point>>()
  for position in 0..8 {
    if position > 0 { tab.click("Next survey") }
    seen.push(drawn(tab, :middle))
    tab.click("Wrong tide")
  }

  seen
}

test "after a reload, a round has the same surveys, with none answered" {
  set_time_limit(120s)
  tab = open_survey(1)
  before = play_round(tab, "4217")
  tab.reload()
  tab.click(role(:tab, "Spot the fault"))
  expect tab.is_visible("Round 1")
  expect play_round(tab, "4217") == before
  expect not play_round(tab, "4218").any(middle => before.has(middle))
}

test "round 1 waits while another is opened, and its summary leads back to any survey" {
  set_time_limit(120s)
  tab = open_survey(6)
  before = tab.screen()
  ask_for_round(tab, "4217")
  tab.click("Wrong tide")
  ask_for_round(tab, "1")
  expect progress(tab) == "Survey 6 of 8" and tab.screen() == before
  for step in ["Wrong tide", "Next survey", "Profile too slow", "Next survey", "Profile too slow"] {
    expect not tab.is_visible("See the summary")
    tab.click(step)
  }

  tab.click("See the summary")
  expect tab.texts(css(".brief h2, .brief p"))
    == ["Summary of round 1", "You got 6 of 8 right, 1 with help."]
  expect tab.texts(css(".summary td")).chunks(4).map(row => row.join(" | ")) == [
    "Survey 1 | Profile too fast | Profile too fast | Right",
    "Survey 2 | Profile too fast | Nothing is wrong | Wrong",
    "Survey 3 | Sonar tilted | Sonar tilted | Right, with help",
    "Survey 4 | Wrong tide | Wrong tide | Right",
    "Survey 5 | Nothing is wrong | Profile too slow | Wrong",
    "Survey 6 | Wrong tide | Wrong tide | Right",
    "Survey 7 | Profile too slow | Profile too slow | Right",
    "Survey 8 | Profile too slow | Profile too slow | Right",
  ]
  expect shows_every_tell(tab) and tab.is_focused(css("#lesson-title"))

  summed_up = tab.screen()
  tab.click("Survey 2")
  expect progress(tab) == "Survey 2 of 8" and tab.count(css(".answers button")) == 0
  expect feedback(tab)[..2] == ["Wrong", "You said “Profile too fast”."]
  tab.click("See the summary")
  tab.click("Next: round 2")
  expect tab.is_visible("Round 2") and progress(tab) == "Survey 1 of 8"
  ask_for_round(tab, "1")
  expect tab.screen() == summed_up
}

test "all eight marks show at the summary, and on looking again" {
  set_time_limit(120s)
  tab = open_survey(1)
  for _ in 0..8 {
    tab.click("Wrong tide")
    tab.click(css(".controls .primary"))
  }

  earned: List<Text> = ["wrong", "wrong", "wrong", "right", "wrong", "right", "wrong", "wrong"]
  expect progress(tab) == "All answered" and marks(tab) == earned
  expect tab.is_visible("You got 2 of 8 right, 0 with help.")
  tab.click("Survey 2")
  expect progress(tab) == "Survey 2 of 8" and marks(tab) == earned
}

test "the summary of round 9999 fits a phone, and leads to round 1" {
  set_time_limit(120s)
  tab = open_survey(2)
  ask_for_round(tab, "9999")
  for _ in 0..8 {
    tab.click("Wrong tide")
    tab.click(css(".controls .primary"))
  }

  tab.resize(320, 600)
  expect not tab.overflows_horizontally(css("html"))
  tab.click("Next: round 1")
  expect tab.is_visible("Round 1") and progress(tab) == "Survey 2 of 8"
}

// The lesson's words and elements, apart from the soundings, their tallies, the depth scale that's
// checked against them below, and the round's number.
fn looks(tab: BrowserTab) -> (List<Text>, List<Text>) {
  scale = ["depth-mark |", "rule |"]
  lines = elements(tab, ".lesson", closed: ".soundings, .tallies")
    .filter(line => not scale.any(start => line.starts_with(start)))
    .map(line => line.replace(frame(tab), ""))
  (
    tab.texts(css(".brief > :not(form), .heading, .axis, .under-picture, .controls, .primer")),
    lines,
  )
}

fn frame(tab: BrowserTab) -> Text {
  tab.attribute(css(".scene svg[role=img]"), "viewBox") else panic("there's no picture")
}

// The frame that the soundings call for: 2 m to spare each way, and at least 12 m in all.
fn frame_around(points: [Point]) -> Text {
  found = points.map(point => point.depth.round()).sorted()
  var top = found[0] - 2.0, bottom = found[found.size - 1] + 2.0
  while bottom - top < 12.0 {
    top -= 1.0
    bottom += 1.0
  }

  "-630 {top.to_fixed(0)} 1260 {(bottom - top).to_fixed(0)}"
}

test "before an answer, surveys look alike but for what follows from their soundings" {
  set_time_limit(120s)
  tab = open_survey(1)
  first = looks(tab)
  var met = Set<Text>()
  for number in 1..=12 {
    ask_for_round(tab, "{number}")
    expect looks(tab) == first
    expect frame(tab) == frame_around(Line.all.flat_map(line => drawn(tab, line)))
    tab.click("Wrong tide")
    met.add(tab.texts(css("#debrief b"))[0])
  }

  // Those had all five answers, and the comparison does see a seabed once it's shown.
  expect met.size == 5 and looks(tab).1.any(line => line.starts_with("seabed |"))
}

// A sounding's box has no size, and its dot is drawn round that.
fn labels_are_clear(tab: BrowserTab) -> Bool {
  largest_dot_radius = 4.25
  labels_end = tab.bounding_boxes(css(".depth-mark")).map(label => label.x + label.width).max()
  soundings_start = tab.bounding_boxes(css(".sounding")).map(dot => dot.x).min()
  (labels_end, soundings_start) is (some(end), some(start)) and end < start - largest_dot_radius
}

test "no sounding touches a depth label, before an answer or after it" {
  set_time_limit(120s)
  tab = open_survey(5)
  tab.resize(each(320, 390, 700, 1280), 700)
  expect tab.is_visible("105 m") and labels_are_clear(tab)
  tab.click("Profile too slow")
  expect labels_are_clear(tab)
  tab.click("Correct the fault")
  expect labels_are_clear(tab)

  // The labels are beside the picture, so this holds for any survey. They aren't cut off, either.
  (stage, picture) = (tab.bounding_box(css(".stage")), tab.bounding_box(css(".scene .plot")))
  for label in tab.bounding_boxes(css(".depth-mark")) {
    expect stage.x < label.x and label.x + label.width <= picture.x
  }

  // The picture is narrower for them, but its other labels still don't run together.
  for row in [".heading", ".scene .axis span"] {
    boxes = tab.bounding_boxes(css(row))
    for number in 1..boxes.size { expect not boxes[number - 1].overlaps(boxes[number]) }
  }
}
