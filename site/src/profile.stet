// How fast sound travels at each depth. Speeds are in meters a second, and depths in meters.

// These are about the speeds in seawater at 0 °C and at 32 °C.
pub const slowest = 1450
pub const fastest = 1550

pub const knot_count = 6
pub const knot_spacing = 20
pub const last_knot_depth = (knot_count - 1) * knot_spacing

pub type Speed = Int where slowest <= it <= fastest

// A knot is one of the depths at which a profile gives a speed. Knot 0 is at the surface.
pub type Knot = Int where 0 <= it < knot_count

pub data Profile { speeds: [Speed; knot_count] }

pub fn Profile.new(speeds: [Speed; knot_count]) -> Profile { Profile { speeds } }

pub fn uniform(speed: Speed) -> Profile { Profile([speed; knot_count]) }

pub fn knot_depth(knot: Knot) -> Int { knot * knot_spacing }

// The speed changes evenly from one knot to the next, and stays the same below the last.
pub fn Profile.speed_at(self, depth: F64) -> F64 {
  claim 1449.0 <= result <= 1551.0

  if not (depth > 0.0) { return F64(@speeds[0]) }
  if depth >= F64(last_knot_depth) { return F64(@speeds[knot_count - 1]) }

  knots_down = depth / F64(knot_spacing)
  above = knots_down.floor().to_int_clamped(0, knot_count - 2)
  blend(@speeds[above], @speeds[above + 1], knots_down - knots_down.floor())
}

fn blend(upper: Speed, lower: Speed, share: F64) -> F64 {
  require 0.0 <= share <= 1.0
  claim 1449.0 <= result <= 1551.0

  F64(upper) * (1.0 - share) + F64(lower) * share
}

// The average speed between the surface and the last knot.
pub fn Profile.mean_speed(self) -> F64 {
  ends = @speeds[0] + @speeds[knot_count - 1]
  F64(2 * @speeds.sum() - ends) / F64(2 * (knot_count - 1))
}

// Moves the whole profile and keeps its shape. It's none if a knot would go past the limits.
pub fn Profile.shifted(self, change: Int) -> Profile? {
  claim (result is not none) == every knot: Knot { 1450 <= @speeds[knot] + change <= 1550 }
  claim if result is some(shifted) {
    every knot: Knot { shifted.speeds[knot] == @speeds[knot] + change }
  }

  var moved = copy self
  for edit speed in moved.speeds { speed = try Speed.of(speed + change) }
  moved
}
