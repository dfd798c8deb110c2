// The figures are from the owner's cases.
import ./first_surveys
import ./swath { LostBeam }

// People count beams from 1.
fn beam(swath: Swath, number: Int) -> Point {
  :sounding(point) = swath.outcomes[number - 1] else panic("beam {number} is lost")
  point
}

fn is_level(swath: Swath, depth: F64) -> Bool {
  swath.soundings().count(found => found.point.depth.is_near(depth, 0.005)) == 61
}

fn widest_gaps(passes: Survey) -> List<Text> {
  [passes.left_overlap(), passes.right_overlap()].filter_map(
    shared => shared.widest_gap()?.size().to_fixed(2)
  )
}

test "a profile that's too fast lifts every edge" {
  truth = first_surveys.all()[0]
  passes = truth.survey()
  expect beam(passes.middle, 31).is_within(0.01, Point { x: 0.0, depth: 100.53 })
  expect beam(passes.middle, 61).is_within(0.01, Point { x: 303.21, depth: 95.57 })
  expect widest_gaps(passes) == ["4.75", "4.75"]
  expect Line.all.all(line => is_level(truth.corrected().swath(line), 100.0))
}

test "a real valley makes the middle pass smile, and yet the passes agree" {
  passes = first_surveys.all()[1].survey()
  expect [1, 31, 61].map(number => beam(passes.middle, number).depth.to_fixed(2))
    == ["102.52", "112.00", "102.52"]
  expect passes.left_overlap().verdict() == :agree and passes.right_overlap().verdict() == :agree
}

test "a tilt turns each pass about its own ship, and the middle one the other way" {
  passes = first_surveys.all()[2].survey()
  expect beam(passes.left, 61).is_within(0.01, Point { x: 61.37, depth: 95.80 })
  expect beam(passes.middle, 61).is_within(0.01, Point { x: 298.57, depth: 104.18 })
  expect beam(passes.right, 61).is_within(0.01, Point { x: 541.37, depth: 95.80 })
  expect widest_gaps(passes) == ["5.07", "4.99"]
}

test "a wrong tide moves only the middle pass" {
  passes = first_surveys.all()[3].survey()
  expect is_level(passes.left, 100.0) and is_level(passes.right, 100.0)
  expect is_level(passes.middle, 102.5)
  for shared in [passes.left_overlap(), passes.right_overlap()] {
    expect shared.width() == 295 and shared.gaps.all(gap => gap.size().is_near(2.5, 0.005))
  }
}

test "beams that had no echo stay lost when the fault is corrected" {
  truth = first_surveys.all()[4]
  expect widest_gaps(truth.survey()) == ["6.09", "6.09"]
  for (passes, depth) in [(truth.survey(), 117.21), (truth.corrected(), 118.0)] {
    expect beam(passes.middle, 31).depth.is_near(depth, 0.01)
    expect passes.left.lost_beams() == [LostBeam { beam: 60, loss: :out_of_range }]
    expect passes.middle.lost_beams().is_empty()
    expect passes.right.lost_beams() == [LostBeam { beam: 0, loss: :out_of_range }]
  }
}
