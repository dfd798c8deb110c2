// Judging two passes against each other. This sees only their soundings, and never the seabed.
import ./ray { Point }
import ./sonar { Beam, beam_count }
import ./swath { Swath }

// An overlap is measured and charted at stations, which are fixed places this many meters apart.
pub const station_spacing = 5
const farthest_station = 700
type Station = Int where -farthest_station <= it <= farthest_station and it % station_spacing == 0

// The passes agree if they're never further apart than this, in meters.
pub const tolerance = 0.5

// Two equally wrong passes always cross halfway between the ships, so a sliver of overlap there
// would seem to agree. This is the least width, in meters, that's worth judging.
pub const least_width = 200

// The depths that the left and right ships' passes give at one place.
pub data Gap { x: F64, left: F64, right: F64 }

pub fn Gap.size(self) -> F64 { (@left - @right).abs() }

pub type Verdict = apart | too_narrow | disagree | agree

// `gaps` are those at the stations. The passes can be further apart between two stations or beyond
// the last, so they're compared at their soundings too.
pub type Overlap { pub readonly gaps: List<Gap>, sounding_gaps: List<Gap> }
  // Each gap is at a station, and they run from left to right, so no station counts twice.
  claim every gap in @gaps {
    any x: Station { identical(gap.x, F64(x)) }
  }
  claim every later in 0..@gaps.size {
    every earlier in 0..later { @gaps[earlier].x < @gaps[later].x }
  }
  // No depth is NaN, which would spoil the search for the widest gap.
  claim every gap in @gaps { is_finite(gap) }
  claim every gap in @sounding_gaps { is_finite(gap) }

spec fn is_finite(gap: Gap) -> Bool {
  gap.x.abs() <= 700.0 and gap.left.abs() <= 1002.0 and gap.right.abs() <= 1002.0
}

// A pass covers the ground between the soundings of two neighboring beams. So it covers nothing
// beyond its outermost soundings, nor the hole that a lost beam leaves.
spec fn covers(swath: Swath, x: F64) -> Bool {
  any beam in 1..beam_count {
    swath.outcomes[beam - 1] is :sounding(a)
      and swath.outcomes[beam] is :sounding(b)
      and (a.x <= x <= b.x or b.x <= x <= a.x)
  }
}

// Whether a place is on the straight line from a to b, apart from rounding.
spec fn lies_between(a: Point, b: Point, x: F64, depth: F64) -> Bool {
  (a.x <= x <= b.x or b.x <= x <= a.x)
    and min(a.depth, b.depth) - 1e-6 <= depth <= max(a.depth, b.depth) + 1e-6
    and ((depth - a.depth) * (b.x - a.x) - (b.depth - a.depth) * (x - a.x)).abs() <= 1e-6
}

// The depth on a straight line between the soundings on either side of x.
fn depth_at(swath: Swath, x: F64) -> F64? {
  claim (result is not none) == covers(swath, x)
  claim if result is some(depth) { depth.abs() <= 1002.0 }
  claim if result is some(depth) {
    any beam in 1..beam_count {
      swath.outcomes[beam - 1] is :sounding(a)
        and swath.outcomes[beam] is :sounding(b)
        and lies_between(a, b, x, depth)
    }
  }

  for beam in 1..beam_count {
    :sounding(a) = swath.outcomes[beam - 1] else continue
    :sounding(b) = swath.outcomes[beam] else continue
    if a.x <= x <= b.x or b.x <= x <= a.x { return depth_between(a, b, x) }
  }

  none
}

fn depth_between(a: Point, b: Point, x: F64) -> F64 {
  proved require a.x.abs() <= 700.0 and a.depth.abs() <= 1001.0
  proved require b.x.abs() <= 700.0 and b.depth.abs() <= 1001.0
  proved require a.x <= x <= b.x or b.x <= x <= a.x
  claim lies_between(a, b, x, result) and result.abs() <= 1002.0

  share = if a.x == b.x { 0.0 } else { (x - a.x) / (b.x - a.x) }
  prove 0.0 <= share <= 1.0
  prove (share * (b.x - a.x) - (x - a.x)).abs() <= 1e-11
  a.depth + (b.depth - a.depth) * share
}

// Whether a gap has each pass's own depth, which a pass only has where it covers the ground.
spec fn is_gap_between(left: Swath, right: Swath, gap: Gap) -> Bool {
  identical(depth_at(left, gap.x), some(gap.left))
    and identical(depth_at(right, gap.x), some(gap.right))
}

fn gap_at(left: Swath, right: Swath, x: F64) -> Gap? {
  claim (result is not none) == (covers(left, x) and covers(right, x))
  claim if result is some(gap) {
    identical(gap.x, x) and is_gap_between(left, right, gap) and is_finite(gap)
  }

  Gap { x, left: try depth_at(left, x), right: try depth_at(right, x) }
}

pub fn Overlap.new(left: Swath, right: Swath) -> Overlap {
  // The passes are compared only where they overlap, and at every station where they do.
  claim every gap in result.gaps { covers(left, gap.x) and covers(right, gap.x) }
  claim every x: Station {
    if covers(left, F64(x)) and covers(right, F64(x)) {
      result.gaps.any(gap => identical(gap.x, F64(x)))
    }
  }

  claim every gap in result.gaps { is_gap_between(left, right, gap) }

  // The other gaps are at just those soundings that are in the overlap.
  claim every gap in result.sounding_gaps { is_gap_between(left, right, gap) }
  claim every gap in result.sounding_gaps {
    any outcome in left.outcomes + right.outcomes {
      outcome is :sounding(point) and identical(point.x, gap.x)
    }
  }

  claim every outcome in left.outcomes + right.outcomes {
    if outcome is :sounding(point) and covers(left, point.x) and covers(right, point.x) {
      result.sounding_gaps.any(gap => identical(gap.x, point.x))
    }
  }

  var gaps = List<Gap>()
  for x in -farthest_station..=farthest_station by station_spacing {
    invariant every gap in gaps { gap.x < F64(x) }
    invariant every done: Station {
      if done < x and covers(left, F64(done)) and covers(right, F64(done)) {
        gaps.any(gap => identical(gap.x, F64(done)))
      }
    }

    if gap_at(left, right, F64(x)) is some(gap) { gaps.push(gap) }
  }

  var sounding_gaps = List<Gap>()
  for outcome in left.outcomes + right.outcomes {
    :sounding(point) = outcome else continue
    if gap_at(left, right, point.x) is some(gap) { sounding_gaps.push(gap) }
  }

  Overlap { gaps, sounding_gaps }
}

// Each station stands for the strip of seabed around it.
pub fn Overlap.width(self) -> Int { @gaps.size * station_spacing }

pub fn Overlap.widest_gap(self) -> Gap? {
  spec every_gap = @gaps + @sounding_gaps
  claim (result is none) == every_gap.is_empty()
  claim if result is some(widest) {
    every_gap.has(widest) and every gap in every_gap {
      (gap.left - gap.right).abs() <= (widest.left - widest.right).abs()
    }
  }

  (@gaps + @sounding_gaps).max_by(gap => gap.size())
}

pub fn Overlap.verdict(self) -> Verdict {
  claim (result == :agree)
    == (@gaps.size * station_spacing >= least_width
      and every gap in @gaps + @sounding_gaps { (gap.left - gap.right).abs() <= tolerance })
  claim (result == :apart) == @gaps.is_empty()
  claim (result == :too_narrow) == (0 < @gaps.size * station_spacing < least_width)

  if @gaps.is_empty() { return :apart }
  if @width() < least_width { return :too_narrow }
  if (@gaps + @sounding_gaps).all(gap => gap.size() <= tolerance) { :agree } else { :disagree }
}

// Whether each pass's edge tends to ride above the other pass, as it does when both smile. The left
// pass's edge is at the right of the overlap, so there it would be the shallower of the two.
pub fn Overlap.edges_ride_high(self) -> Bool {
  [first, .., last] = @gaps[..] else return false
  middle = (first.x + last.x) / 2.0
  @gaps.sum(gap => (gap.x - middle) * (gap.right - gap.left)) > 0.0
}

// The stations go on as far as any pass can, so none of an overlap is left out for lack of them.
pub proof fn stations_span_every_pass(swath: Swath, x: F64) {
  claim if covers(swath, x) { x.abs() <= F64(farthest_station) }
}

// README.md's own figures for the stations, and for the width that the page gives.
pub proof fn stations_are_5_meters_apart(x: Int, overlap: Overlap) {
  claim (Station.of(x) is not none) == (-700 <= x <= 700 and x % 5 == 0)
  claim overlap.width() == 5 * overlap.gaps.size
}

// The rule in README.md's own figures, so that changing a constant above can't loosen it unnoticed.
pub proof fn agrees_by_the_rule(left: Swath, right: Swath) {
  spec overlap = Overlap(left, right)
  spec is_close_at_stations = every x: Station { is_close_at(left, right, F64(x)) }
  spec is_close_at_soundings = every outcome in left.outcomes + right.outcomes {
    if outcome is :sounding(point) { is_close_at(left, right, point.x) }
  }

  claim (overlap.verdict() == :agree)
    == (overlap.gaps.size >= 40 and is_close_at_stations and is_close_at_soundings)
}

// The harm would be to pass a survey on a sliver of overlap. The strips around two stations that
// are 195 m apart reach across 200 m.
pub proof fn a_sliver_never_agrees(left: Swath, right: Swath, from: Int) {
  require every x: Station {
    if covers(left, F64(x)) and covers(right, F64(x)) { from <= x < from + 195 }
  }

  claim Overlap(left, right).verdict() != :agree

  spec gaps = Overlap(left, right).gaps
  spec stations = gaps.map(gap => gap.x.to_int_clamped(-700, 700))

  // Each gap is at a whole multiple of 5 m, so the rest can be argued in integers.
  prove every i in 0..gaps.size {
    identical(gaps[i].x, F64(stations[i])) and stations[i] % 5 == 0
  }

  prove every i in 1..gaps.size { stations[i] >= stations[i - 1] + 5 }
  prove every i in 0..gaps.size { stations[i] >= stations[0] + 5 * i }
}

// The harm would be to pass a survey with a sounding that the other pass contradicts. A pass is
// straight between its soundings, so it's at one of them that two passes are furthest apart.
pub proof fn no_sounding_is_overlooked(left: Swath, right: Swath, beam: Beam) {
  require Overlap(left, right).verdict() == :agree
  claim if left.outcomes[beam] is :sounding(point) { is_close_at(left, right, point.x) }
  claim if right.outcomes[beam] is :sounding(point) { is_close_at(left, right, point.x) }
}

spec fn is_close_at(left: Swath, right: Swath, x: F64) -> Bool {
  if depth_at(left, x) is some(a) and depth_at(right, x) is some(b) {
    (a - b).abs() <= 0.5
  } else {
    true
  }
}
