// Which shift to suggest while the passes disagree. This sees only what the ship knows.
import ./job { Survey }
import ./overlap { Overlap }
import ./profile { Profile }
import ./swath { Swath }

pub table Way | change: Int {
  slower      | -1
  faster      | 1
}

// The edges nearly always show the way, but the widest gap can go against them.
pub fn helpful_shift(survey: Survey, assumed: Profile) -> Way? {
  (likely, other): (Way, Way) = if survey.overlap.edges_ride_high() {
    (:slower, :faster)
  } else {
    (:faster, :slower)
  }

  if helps(likely, survey, assumed) { return likely }
  if helps(other, survey, assumed) { return other }
  none
}

// Tries the shift on the echoes that the passes already have.
fn helps(way: Way, survey: Survey, assumed: Profile) -> Bool {
  moved = assumed.shifted(way.change) else return false
  tried = Overlap(Swath(survey.left.readings, moved), Swath(survey.right.readings, moved))
  survey.overlap.widest_gap() is some(before)
    and tried.widest_gap() is some(after)
    and after.size() < before.size()
}
