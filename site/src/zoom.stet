// Which depths lesson 4's picture spans. This goes by soundings alone, so it gives nothing away.
import ./drawing { Depths }
import ./survey { Line, Survey }

const margin = 2

// Any closer, and a small step would look like a large one.
const least_span = 12

pub fn around(surveys: [Survey]) -> Depths {
  depths = surveys
    .flat_map(passes => Line.all.flat_map(line => passes.swath(line).soundings()))
    .map(found => found.point.depth.round().to_int() else panic("a depth is a number"))
  (some(least), some(most)) = (depths.min(), depths.max()) else panic("a survey has soundings")
  room = max(margin, (least_span - (most - least)).ceil_div(2))
  (top, bottom) = (least - room, most + room)
  Depths { top, bottom, mark_spacing: if bottom - top < 20 { 2 } else { 5 } }
}
