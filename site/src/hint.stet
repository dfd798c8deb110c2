// Which shift to suggest while the passes disagree. It sees only what the ship knows, and a sea
// appears here only in the proofs, which never run.
import ./overlap { Overlap }
import ./pair { Pair, Spacing, is_pair_of }
import ./profile { Profile }
import ./sonar { Sea }
import ./swath { Swath }

pub table Way | change: Int {
  slower      | -1
  faster      | 1
}

// The edges nearly always show the way, but the widest gap can go against them.
pub fn helpful_shift(passes: Pair, assumed: Profile) -> Way? {
  (likely, other): (Way, Way) = if passes.overlap.edges_ride_high() {
    (:slower, :faster)
  } else {
    (:faster, :slower)
  }

  if helps(likely, passes, assumed) { return likely }
  if helps(other, passes, assumed) { return other }
  none
}

// Tries the shift on the echoes that the passes already have.
fn helps(way: Way, passes: Pair, assumed: Profile) -> Bool {
  moved = assumed.shifted(way.change) else return false
  tried = Overlap(Swath(passes.left.readings, moved), Swath(passes.right.readings, moved))
  passes.overlap.widest_gap() is some(before)
    and tried.widest_gap() is some(after)
    and after.size() < before.size()
}

// The widest gap that the page would show if the trainee tried this profile.
spec fn widest_gap_with(sea: Sea, spacing: Spacing, assumed: Profile) -> F64? {
  Pair(sea, spacing, assumed).overlap.widest_gap()?.size()
}

spec fn shift_narrows(sea: Sea, spacing: Spacing, assumed: Profile, change: Int) -> Bool {
  assumed.shifted(change) is some(moved)
    and widest_gap_with(sea, spacing, moved) is some(after)
    and widest_gap_with(sea, spacing, assumed) is some(before)
    and after < before
}

// The hint names a shift of 1 m/s that's allowed and narrows the widest gap, if there is one.
// `Job.passes` claims what this requires.
pub proof fn hint_is_true(passes: Pair, sea: Sea, spacing: Spacing, assumed: Profile) {
  require is_pair_of(passes, sea, spacing, assumed)

  spec way = helpful_shift(passes, assumed)
  claim if way == :slower { shift_narrows(sea, spacing, assumed, -1) }
  claim if way == :faster { shift_narrows(sea, spacing, assumed, 1) }
  claim if way is none {
    not shift_narrows(sea, spacing, assumed, -1) and not shift_narrows(sea, spacing, assumed, 1)
  }
}

// The harm would be to lead the trainee round in a circle, of any length.
pub proof fn hint_never_leads_back(sea: Sea, spacing: Spacing, tried: [Profile]) {
  require tried.size >= 2
  require every step in 1..tried.size {
    helpful_shift(Pair(sea, spacing, tried[step - 1]), tried[step - 1]) is some(way)
      and tried[step - 1].shifted(way.change) == tried[step]
  }

  claim tried[tried.size - 1] != tried[0]
  claim widest_gap_with(sea, spacing, tried[0]) is some(first)
    and widest_gap_with(sea, spacing, tried[tried.size - 1]) is some(last)
    and last < first

  if tried.size > 2 { hint_never_leads_back(sea, spacing, tried[..tried.size - 1]) }
}
