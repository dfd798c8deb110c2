// Lesson 4's five answers, and how to tell each from the soundings alone.
import ./overlap { Gap, Overlap, least_width }
import ./survey { Survey }

pub table Answer | label: Str         | tell: Str {
  nothing        | "Nothing is wrong" | "Both overlaps agree."
  too_fast       | "Profile too fast" | "In both overlaps, each pass's edge rides above its neighbor."
  too_slow       | "Profile too slow" | "In both overlaps, each pass's edge droops below its neighbor."
  tide           | "Wrong tide"       | "The middle pass is below both neighbors, or above both."
  tilt           | "Sonar tilted"     | "Both edges ride above in one overlap, and droop below in the other."
}

// A tell has to show by this many meters.
const least_step = 1.0

// Where a pass's edge is, compared with its neighbor.
type Edge = above | below | unclear

fn edge(depth: F64, neighbor: F64) -> Edge {
  if neighbor - depth >= least_step { return :above }
  if depth - neighbor >= least_step { :below } else { :unclear }
}

// An overlap begins at the edge of the pass on its right, and ends at that of the one on its left.
fn edges(shared: Overlap) -> (Edge, Edge)? {
  if shared.width() < least_width { return none }
  (first, last) = (shared.gaps[0], shared.gaps[shared.gaps.size - 1])
  (edge(first.right, first.left), edge(last.left, last.right))
}

// The first two edges are in the left overlap, and the others in the right.
table fault_of(middle_left: Edge, left: Edge, right: Edge, middle_right: Edge) -> Answer? {
  :above | :above | :above | :above => some(:too_fast)
  :below | :below | :below | :below => some(:too_slow)
  :below | :above | :above | :below => some(:tide)
  :above | :below | :below | :above => some(:tide)
  :above | :above | :below | :below => some(:tilt)
  :below | :below | :above | :above => some(:tilt)
  _      | _      | _      | _      => none
}

// The answer whose tell the soundings show plainly enough to be fair, if there is one.
pub fn shown_by(passes: Survey) -> Answer? {
  claim every answer: Answer { (result == answer) == is_fair(passes, answer) }

  (left, right) = (passes.left_overlap(), passes.right_overlap())
  if left.verdict() == :agree and right.verdict() == :agree { return :nothing }
  (on_left, on_right) = (try edges(left), try edges(right))
  fault_of(on_left.0, on_left.1, on_right.0, on_right.1)
}

// The rule in the owner's own words and figures, which shares nothing with the code above.
pub spec fn is_fair(passes: Survey, answer: Answer) -> Bool {
  Overlap(passes.left, passes.middle).width() >= 200
    and Overlap(passes.middle, passes.right).width() >= 200
    and shows(passes, answer, 1.0)
}

// Whether an answer's tell shows by this many meters at both ends of both overlaps.
pub spec fn shows(passes: Survey, answer: Answer, step: F64) -> Bool {
  (left, right) = (Overlap(passes.left, passes.middle), Overlap(passes.middle, passes.right))
  match answer {
    :nothing => left.verdict() == :agree and right.verdict() == :agree
    :too_fast => edges_ride(left, step) and edges_ride(right, step)
    :too_slow => edges_droop(left, step) and edges_droop(right, step)
    :tide => (left_is_above(left, step) and right_is_above(right, step))
      or (right_is_above(left, step) and left_is_above(right, step))
    :tilt => (edges_ride(left, step) and edges_droop(right, step))
      or (edges_droop(left, step) and edges_ride(right, step))
  }
}

spec fn edges_ride(shared: Overlap, step: F64) -> Bool {
  shared.gaps[..] is [first, .., last] and right_rise(first) >= step and left_rise(last) >= step
}

spec fn edges_droop(shared: Overlap, step: F64) -> Bool {
  shared.gaps[..] is [first, .., last] and left_rise(first) >= step and right_rise(last) >= step
}

spec fn left_is_above(shared: Overlap, step: F64) -> Bool {
  shared.gaps[..] is [first, .., last] and left_rise(first) >= step and left_rise(last) >= step
}

spec fn right_is_above(shared: Overlap, step: F64) -> Bool {
  shared.gaps[..] is [first, .., last] and right_rise(first) >= step and right_rise(last) >= step
}

// How far the pass on that side of an overlap is above the other.
spec fn left_rise(gap: Gap) -> F64 { gap.right - gap.left }
spec fn right_rise(gap: Gap) -> F64 { gap.left - gap.right }

// The harm would be to mark a trainee wrong for a tell that's really there. No other answer's
// shows, even by just more than lesson 3's tolerance.
pub proof fn no_other_tell_shows(passes: Survey, answer: Answer, other: Answer) {
  require is_fair(passes, answer), other != answer
  claim not shows(passes, other, 0.501)

  ends_of_agreement(Overlap(passes.left, passes.middle))
}

proof fn ends_of_agreement(shared: Overlap) {
  claim if shared.verdict() == :agree and shared.gaps[..] is [first, ..] {
    left_rise(first) < 0.501 and right_rise(first) < 0.501
  }
}
