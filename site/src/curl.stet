// The shape that a pass gives to a flat seabed.
import ./sonar { middle_beam }
import ./swath { Swath }

pub table Curl | label: Str {
  smile        | "Smile"
  flat         | "Flat"
  frown        | "Frown"
}

// Edges that are within this many meters of the middle's depth count as flat.
pub const flat_limit = 1.0

// How much shallower the outermost soundings are than the one under the ship, in meters.
pub fn edge_rise(swath: Swath) -> F64 {
  :sounding(middle) =
    swath.outcomes[middle_beam] else panic("a beam that goes straight down is never lost")
  soundings = swath.soundings()
  (first, last) = (soundings[0].point, soundings[soundings.size - 1].point)
  middle.depth - (first.depth + last.depth) / 2.0
}

pub fn of_rise(rise: F64) -> Curl {
  if rise > flat_limit { :smile } else if rise < -flat_limit { :frown } else { :flat }
}

pub fn of(swath: Swath) -> Curl { of_rise(edge_rise(swath)) }
