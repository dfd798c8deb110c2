// The beams of one ping, as lines to draw.
import ./profile { Profile }
import ./ray { Point, Ray, most_steps, step_time }
import ./sonar { Beam, Reading }

// A line has a corner at every fifth step of its ray, which is enough for it to look smooth.
const corner_time = 5 * step_time
const listening_time = most_steps * step_time

// One beam's way through the water, from the ping until `end`.
pub type Track { pub key beam: Beam, pub is_heard: Bool, path: Ray, end: Int }

// With the true profile this is where the beams went, and with another it's where they seem to go.
pub fn tracks(readings: [Reading], profile: Profile) -> List<Track> {
  List.filled_by(sonar.beam_count, beam => {
    path = ray.trace(profile, readings[beam].launch)
    end = match readings[beam].echo {
      :heard(time) => min(time, path.duration())
      else => min(2 * path.duration(), listening_time)
    }

    Track { beam, is_heard: readings[beam].echo is :heard(_), path, end }
  })
}

// After a beam turns back, its way up is the mirror image of its way down.
fn Track.at(self, time: Int) -> Point {
  turn_time = @path.duration()
  if time <= turn_time { return @path.at(time) }
  mirrored = @path.at(2 * turn_time - time)
  Point { x: 2.0 * @path.at(turn_time).x - mirrored.x, depth: mirrored.depth }
}

pub fn Track.tip(self) -> Point { @at(@end) }

pub fn Track.line(self) -> List<Point> {
  var line = List<Point>()
  for time in 0..@end by corner_time { line.push(@at(time)) }
  line.push(@tip())
  line
}

// The front of the ping at this time. It breaks into pieces as beams reach the seabed.
pub fn wavefront(tracks: [Track], time: Int) -> List<List<Point>> {
  var pieces = List<List<Point>>(), piece = List<Point>()
  for track in tracks {
    if time <= track.end {
      piece.push(track.at(time))
    } else if not piece.is_empty() {
      pieces.push(replace(edit piece, []))
    }
  }

  if not piece.is_empty() { pieces.push(piece) }
  pieces
}

pub fn nearest_beam(tracks: [Track], target: Point) -> Beam? {
  tracks.min_by(track => track.distance_to(target))?.beam
}

fn Track.distance_to(self, target: Point) -> F64 {
  line = @line()
  var nearest = F64.infinity()
  for corner in 1..line.size {
    nearest = min(nearest, distance_to_segment(line[corner - 1], line[corner], target))
  }

  nearest
}

fn distance_to_segment(from: Point, to: Point, target: Point) -> F64 {
  (across, down) = (to.x - from.x, to.depth - from.depth)
  (x, depth) = (target.x - from.x, target.depth - from.depth)
  length_squared = across * across + down * down
  share = if length_squared == 0.0 {
    0.0
  } else {
    ((x * across + depth * down) / length_squared).clamp(0.0, 1.0)
  }

  (x - share * across).hypot(depth - share * down)
}
