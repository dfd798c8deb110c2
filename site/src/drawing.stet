// The scale and colors of the pictures. They're drawn in meters, and stretched to fit the screen.
import ./profile { fastest, slowest }
import ./ray { Point }

// The deepest frown reaches about 155 m. That's for an echo that only just comes back in time
// through the fastest water, when the slowest is assumed.
pub const deepest = 160

// One pass fits within this many meters of its ship, since sound can't get further in time.
pub const reach = 390

// The depths that a picture spans, and how far apart its marks are.
pub data Depths { top: Int, bottom: Int, mark_spacing: Int }

pub const whole_sea = Depths { top: 0, bottom: deepest, mark_spacing: 20 }

pub fn Depths.percent_down(self, depth: F64) -> F64 {
  (depth - F64(@top)) * 100.0 / F64(@bottom - @top)
}

pub fn Depths.marks(self) -> List<Int> {
  var marks = List<Int>()
  for depth in @top + 1..@bottom {
    if depth % @mark_spacing == 0 { marks.push(depth) }
  }

  marks
}

pub fn percent_down(depth: F64) -> F64 { whole_sea.percent_down(depth) }

pub fn percent_across(x: F64, half_width: Int) -> F64 { 50.0 + 50.0 * x / F64(half_width) }

fn coordinates(point: Point) -> Text { "{point.x.to_fixed(2)} {point.depth.to_fixed(2)}" }

// The SVG path through these points.
pub fn line(points: [Point]) -> Text { "M" + points.map(coordinates).join("L") }

pub fn lines(pieces: [List<Point>]) -> Text { pieces.map(piece => line(piece)).join("") }

// A line that has no length, whose round ends make a dot that stretching doesn't squash.
pub fn dot(point: Point) -> Text { "M{coordinates(point)}h0" }

pub data Color { red: Int, green: Int, blue: Int }

// From the coldest water to the warmest.
const water_colors = [
  Color { red: 7, green: 32, blue: 68 },
  Color { red: 9, green: 74, blue: 122 },
  Color { red: 42, green: 84, blue: 156 },
  Color { red: 104, green: 72, blue: 146 },
  Color { red: 156, green: 62, blue: 108 },
  Color { red: 186, green: 74, blue: 56 },
]

pub fn water_color(speed: F64) -> Color {
  last = water_colors.size - 1
  position = (speed - F64(slowest)) / F64(fastest - slowest) * F64(last)
  below = position.floor().to_int_clamped(0, last - 1)
  (cold, warm, share) = (water_colors[below], water_colors[below + 1], position - F64(below))
  Color {
    red: mix(cold.red, warm.red, share),
    green: mix(cold.green, warm.green, share),
    blue: mix(cold.blue, warm.blue, share),
  }
}

fn mix(from: Int, to: Int, share: F64) -> Int {
  (F64(from) + F64(to - from) * share).round().to_int_clamped(0, 255)
}
