// How numbers and lists are put into words.
import ./sonar { Beam }

pub fn meters(length: F64) -> Text { "{length.abs().to_fixed(1)} m" }

// This rounds up, so that a gap that's just too wide never reads as the tolerance itself.
pub fn at_most(length: F64) -> Text { "{((length * 100.0).ceil() / 100.0).to_fixed(2)} m" }

// With a real minus sign, and none on a number that rounds to zero.
pub fn signed(number: F64, places: Int) -> Text {
  require 0 <= places <= 3

  digits = number.abs().to_fixed(places)
  if number < 0.0 and digits != (0.0).to_fixed(places) { "−{digits}" } else { digits }
}

// People count beams from 1. Neighbors are joined into runs, as in "1–4, 9, 58–61".
pub fn beam_runs(beams: [Beam]) -> Text {
  var runs = List<(Int, Int)>()
  for beam in beams {
    number = beam + 1
    if runs.last()?.1 == number - 1 {
      runs[runs.size - 1].1 = number
    } else {
      runs.push((number, number))
    }
  }

  runs.map(((first, last)) => if first == last { "{first}" } else { "{first}–{last}" }).join(", ")
}

expect meters(-2.46) == "2.5 m"
expect at_most(0.501) == "0.51 m" and at_most(0.5) == "0.50 m"
expect [-12.34, -0.04, 7.0].map(number => signed(number, 1)) == ["−12.3", "0.0", "7.0"]
expect beam_runs([0, 1, 2, 3, 8, 59, 60]) == "1–4, 9, 60–61"
expect beam_runs([]) == ""
