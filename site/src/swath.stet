// Turning echo times back into depths. A swath is the result of one pass of the ship.
import ./profile { Profile }
import ./ray { Point, ShipX }
import ./sonar { Beam, Reading, Sea, beam_count }

pub table Loss | explanation: Str {
  turned_back  | "bent back up before reaching the seabed"
  out_of_range | "no echo came back in time"
  unplaced     | "an echo came back, but the assumed profile bends the beam up too soon to place it"
}

pub type Outcome = sounding(Point) | lost(Loss)

pub data Sounding { key beam: Beam, point: Point }
pub data LostBeam { key beam: Beam, loss: Loss }

pub type Swath { pub readonly outcomes: List<Outcome> }
  claim @outcomes.size == beam_count
  // Every sounding is a real number of meters away, and is among the stations.
  claim every outcome in @outcomes {
    if outcome is :sounding(point) { point.x.abs() <= 700.0 and point.depth.abs() <= 1001.0 }
  }

// Follows the beam through the assumed water for as long as its echo took.
pub fn place(reading: Reading, assumed: Profile) -> Outcome {
  claim never panics
  claim if result is :sounding(point) { point.x.abs() <= 700.0 and point.depth.abs() <= 1001.0 }

  // A beam is lost for the reason that's given.
  claim (result == :lost(:turned_back)) == (reading.echo == :turned_back)
  claim (result == :lost(:out_of_range)) == (reading.echo == :out_of_range)
  claim if reading.echo is :heard(time) {
    spec path = ray.trace(assumed, reading.launch)
    if 0 <= time <= path.duration() {
      identical(result, :sounding(path.at(time)))
    } else {
      result == :lost(:unplaced)
    }
  }

  match reading.echo {
    :turned_back => :lost(:turned_back)
    :out_of_range => :lost(:out_of_range)
    :heard(time) => {
      path = ray.trace(assumed, reading.launch)
      if 0 <= time <= path.duration() { :sounding(path.at(time)) } else { :lost(:unplaced) }
    }
  }
}

pub fn Swath.new(readings: [Reading], assumed: Profile) -> Swath {
  require readings.size == beam_count
  claim every beam: Beam {
    identical(result.outcomes[beam], place(readings[beam], assumed))
  }

  Swath { outcomes: readings.map(reading => place(reading, assumed)) }
}

// The same swath with each of its soundings put somewhere else.
pub fn Swath.moved(self, move: fn(Point) -> Point) -> Swath {
  claim every beam: Beam {
    match @outcomes[beam] {
      :sounding(_) => result.outcomes[beam] is :sounding(_)
      :lost(loss) => result.outcomes[beam] == :lost(loss)
    }
  }

  Swath {
    outcomes: @outcomes.map(outcome => match outcome {
      :sounding(point) => sounding_at(move(point))
      :lost(_) => outcome
    }),
  }
}

fn sounding_at(point: Point) -> Outcome {
  require point.x.abs() <= 700.0 and point.depth.abs() <= 1001.0

  :sounding(point)
}

pub fn Swath.soundings(self) -> List<Sounding> {
  claim every found in result { identical(@outcomes[found.beam], :sounding(found.point)) }
  claim every beam: Beam {
    result.count(found => found.beam == beam) == if @outcomes[beam] is :sounding(_) { 1 } else { 0 }
  }

  var soundings = List<Sounding>()
  for at, outcome in @outcomes {
    invariant every beam: Beam {
      soundings.count(found => found.beam == beam)
        == if beam < at and @outcomes[beam] is :sounding(_) { 1 } else { 0 }
    }

    if outcome is :sounding(point) { soundings.push(Sounding { beam: at, point }) }
  }

  soundings
}

pub fn Swath.lost_beams(self) -> List<LostBeam> {
  claim every lost in result { @outcomes[lost.beam] == :lost(lost.loss) }
  claim every beam: Beam {
    result.count(lost => lost.beam == beam) == if @outcomes[beam] is :lost(_) { 1 } else { 0 }
  }

  var lost_beams = List<LostBeam>()
  for at, outcome in @outcomes {
    invariant every beam: Beam {
      lost_beams.count(lost => lost.beam == beam)
        == if beam < at and @outcomes[beam] is :lost(_) { 1 } else { 0 }
    }

    if outcome is :lost(loss) { lost_beams.push(LostBeam { beam: at, loss }) }
  }

  lost_beams
}

// Each beam yields exactly one sounding, or is listed once as lost.
pub proof fn accounts_for_every_beam(swath: Swath, beam: Beam) {
  spec soundings = swath.soundings().count(found => found.beam == beam)
  spec losses = swath.lost_beams().count(lost => lost.beam == beam)
  claim soundings + losses == 1
}

// When the assumed profile is the true one, every echo gives a sounding that's on the real seabed.
// That is, it isn't above the seabed, and there's open water within a centimeter of it.
pub proof fn true_profile_finds_the_seabed(sea: Sea, ship_x: ShipX, beam: Beam) {
  spec readings = sonar.ping(sea, ship_x)
  spec outcome = Swath(readings, sea.water).outcomes[beam]
  claim (outcome is :sounding(_)) == (readings[beam].echo is :heard(_))
  claim if outcome is :sounding(point) {
    point.depth >= sea.seabed.depth_at(point.x) and any nearby: Point {
      (point.x - nearby.x).abs() <= 0.01
        and (point.depth - nearby.depth).abs() <= 0.01
        and not (nearby.depth >= sea.seabed.depth_at(nearby.x))
    }
  }

  if readings[beam].echo is :heard(time) {
    path = ray.trace(sea.water, readings[beam].launch)
    ray.moves_smoothly(path, time)
    prove path.at(time).is_within(0.01, path.at(time - 1))
      and not sea.seabed.covers(path.at(time - 1))
  }
}

// The harm would be a sonar that kept the rules above by losing every beam. If the seabed is under
// the surface and no more than 200 m down, a steep beam gives a sounding whatever is assumed.
pub proof fn steep_beams_are_never_lost(sea: Sea, ship_x: ShipX, beam: Beam, assumed: Profile) {
  spec readings = sonar.ping(sea, ship_x)

  require every x: F64 {
    if x.abs() <= 700.0 { 0.0 < sea.seabed.depth_at(x) <= 200.0 }
  }

  claim if ray.is_steep(readings[beam].launch.slowness) {
    Swath(readings, assumed).outcomes[beam] is :sounding(_)
  }
}
