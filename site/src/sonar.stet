// What happens in the real water: a fan of beams goes out, and their echoes are timed.
import ./profile { Profile }
import ./ray { Launch, Ray, ShipX, step_time }
import ./seabed { Seabed }

pub const beam_count = 61
pub const middle_beam = 30

// Beams are counted from the left.
pub type Beam = Int where 0 <= it < beam_count

// The truth, which a surveyor only learns of through echoes.
pub data Sea { water: Profile, seabed: Seabed = Seabed {} }

// An echo's time is that of the way down, in microseconds. The way back takes as long again.
pub type Echo = heard(time: Int) | turned_back | out_of_range

pub fn Echo.round_trip_ms(self) -> F64? {
  if self is :heard(time) { F64(time) * 2.0 / 1000.0 } else { none }
}

// All that the ship knows about one beam.
pub data Reading { launch: Launch, echo: Echo }

// A beam's angle from the vertical, in radians. As in a real multibeam sonar, the angles are chosen
// to space the soundings evenly, here at a tenth of the depth.
pub fn angle(beam: Beam) -> F64 { (F64(beam - middle_beam) / 10.0).atan() }

// A probe on the hull measures the speed at the surface, so the ship knows each launch exactly.
pub fn launch(water: Profile, ship_x: ShipX, beam: Beam) -> Launch {
  Launch { ship_x, slowness: angle(beam).sin() / water.speed_at(0.0) }
}

pub fn read_beam(sea: Sea, ship_x: ShipX, beam: Beam) -> Reading {
  claim result.launch.ship_x == ship_x
  claim result.echo == listen(ray.trace(sea.water, result.launch), sea.seabed)

  aimed = launch(sea.water, ship_x, beam)
  Reading { launch: aimed, echo: listen(ray.trace(sea.water, aimed), sea.seabed) }
}

pub fn ping(sea: Sea, ship_x: ShipX) -> List<Reading> {
  claim result.size == beam_count
  claim every beam: Beam { identical(result[beam], read_beam(sea, ship_x, beam)) }

  List.filled_by(beam_count, beam => read_beam(sea, ship_x, beam))
}

// Whether the ray passes from the water into the seabed in the microsecond that ends at this time.
pub spec fn strikes(path: Ray, seabed: Seabed, time: Int) -> Bool {
  1 <= time <= path.duration()
    and seabed.covers(path.at(time))
    and not seabed.covers(path.at(time - 1))
}

pub fn listen(path: Ray, seabed: Seabed) -> Echo {
  claim if result is :heard(time) { strikes(path, seabed, time) }

  // A beam that reaches the seabed is never lost, unless the ship is aground.
  claim if not seabed.covers(path.points[0]) and path.points.any(point => seabed.covers(point)) {
    result is :heard(_)
  }

  // The echo is from the first strike, and not from something further on.
  claim if result is :heard(time) {
    every step, point in path.points {
      if step * step_time < time { not seabed.covers(point) }
    }
  }

  // A beam is out of range only if it was still going down after a quarter of a second.
  claim if result is not :heard(_) { (result == :out_of_range) == (path.duration() == 250_000) }

  match path.points.find_where(point => seabed.covers(point)) {
    some(step) if step > 0 => :heard(time_of_strike(path, seabed, step))
    else => if path.turns_back() { :turned_back } else { :out_of_range }
  }
}

// Halves the step in which the ray reaches the seabed, until one microsecond is left.
fn time_of_strike(path: Ray, seabed: Seabed, step: Int) -> Int {
  require 1 <= step < path.points.size
  proved require seabed.covers(path.points[step]) and not seabed.covers(path.points[step - 1])
  claim strikes(path, seabed, result) and result <= step * step_time

  var early = (step - 1) * step_time, late = step * step_time
  while late - early > 1 {
    invariant seabed.covers(path.at(late)) and not seabed.covers(path.at(early))

    middle = (early + late) / 2
    if seabed.covers(path.at(middle)) { late = middle } else { early = middle }
  }

  late
}
