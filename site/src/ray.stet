// The path that sound takes through water whose speed changes with depth.
import ./profile { Profile }

// Times are whole microseconds since the ping. A ray is worked out in steps of a millisecond.
pub const step_time = 1000
const step_seconds = 0.001

// The sonar listens for half a second, so sound has a quarter of a second to get to the seabed.
pub const most_steps = 250

// A place in the cross-section of the survey, in meters.
pub data Point { x: F64, depth: F64 }

pub fn Point.is_within(self, meters: F64, other: Point) -> Bool {
  (@x - other.x).abs() <= meters and (@depth - other.depth).abs() <= meters
}

// Where a ship is across the cross-section, in meters from its middle.
pub type ShipX = Int where -300 <= it <= 300

// How a ray sets out. Its slowness is the sine of its angle from the vertical, divided by the speed
// of sound. Snell's law says that this is the same all along the ray.
pub data Launch { ship_x: ShipX, slowness: F64 }

// A ray has a point for each step of its way down. It ends early if it levels out and turns back.
pub type Ray { pub readonly points: List<Point> }
  claim 1 <= @points.size <= most_steps + 1
  claim every point in @points { point.x.abs() <= 699.0 and point.depth.abs() <= 1000.0 }
  claim every i in 1..@points.size { @points[i].is_within(2.0, @points[i - 1]) }

// Such a ray stays within 51° of the vertical in even the fastest water. Any that sets out within
// 45° is one.
pub spec fn is_steep(slowness: F64) -> Bool { slowness.abs() <= 0.0005 }

pub fn trace(profile: Profile, launch: Launch) -> Ray {
  claim never panics
  claim result.points[0] == Point { x: F64(launch.ship_x), depth: 0.0 }
  claim if is_steep(launch.slowness) {
    result.points.size == most_steps + 1 and result.points[most_steps].depth >= 200.0
  }

  var here = Point { x: F64(launch.ship_x), depth: 0.0 }
  var points: List<Point> = [here]
  for steps in 0..most_steps {
    invariant points.size == steps + 1 and identical(points[steps], here)
    invariant here.x.abs() <= 300.0 + 1.59 * F64(steps) and here.depth.abs() <= 2.0 * F64(steps)
    invariant if is_steep(launch.slowness) { here.depth >= 0.81 * F64(steps) }

    here = step_from(here, profile, launch.slowness) else break
    points.push(here)
  }

  Ray { points }
}

fn step_from(here: Point, profile: Profile, slowness: F64) -> Point? {
  require here.x.abs() <= 1000.0, here.depth.abs() <= 1000.0
  claim if result is some(next) { next.is_within(1.57, here) }
  claim if is_steep(slowness) { result is some(next) and next.depth >= here.depth + 0.84 }

  // Going by the speed halfway along the step is far more exact than going by that at its start.
  (_, rough_drop) = try stride(profile.speed_at(here.depth), slowness)
  (across, down) = try stride(profile.speed_at(here.depth + rough_drop / 2.0), slowness)
  Point { x: here.x + across, depth: here.depth + down }
}

// How far across and down a ray goes in one step, or none if it can't enter water this fast.
fn stride(speed: F64, slowness: F64) -> (F64, F64)? {
  require 1449.0 <= speed <= 1551.0
  claim if result is some((across, down)) { across.abs() <= 1.56 and down.abs() <= 1.56 }
  claim if is_steep(slowness) { result is some((_, down)) and down >= 0.85 }

  sine = slowness * speed
  if not (sine.abs() < 1.0) { return none }
  length = speed * step_seconds
  (length * sine, length * (1.0 - sine * sine).sqrt())
}

pub fn Ray.duration(self) -> Int { (@points.size - 1) * step_time }

pub fn Ray.turns_back(self) -> Bool { @points.size <= most_steps }

// Where the sound is at this time.
pub fn Ray.at(self, time: Int) -> Point {
  require 0 <= time <= @duration()
  claim result.x.abs() <= 700.0 and result.depth.abs() <= 1001.0

  (step, rest) = (time / step_time, time % step_time)
  if rest == 0 { return @points[step] }
  (from, to) = (@points[step], @points[step + 1])
  Point { x: between(from.x, to.x, rest), depth: between(from.depth, to.depth, rest) }
}

fn between(from: F64, to: F64, time: Int) -> F64 {
  from + (to - from) * (F64(time) / F64(step_time))
}

// A ray has no jumps: in a microsecond, it moves no more than a centimeter each way.
pub proof fn moves_smoothly(ray: Ray, time: Int) {
  require 1 <= time <= ray.duration()
  claim ray.at(time).is_within(0.01, ray.at(time - 1))

  (step, rest) = ((time - 1) / step_time, (time - 1) % step_time)
  (from, to) = (ray.points[step], ray.points[step + 1])
  between_is_smooth(from.x, to.x, rest)
  between_is_smooth(from.depth, to.depth, rest)
}

proof fn between_is_smooth(from: F64, to: F64, time: Int) {
  require from.abs() <= 1000.0, to.abs() <= 1000.0, (to - from).abs() <= 2.0, 0 <= time < step_time
  claim (between(from, to, time + 1) - between(from, to, time)).abs() <= 0.01
  claim if time == 0 { (between(from, to, 1) - from).abs() <= 0.01 }
  claim if time == step_time - 1 { (to - between(from, to, time)).abs() <= 0.01 }
}
