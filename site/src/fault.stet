// What can be wrong with a survey, and what that does to its soundings.
import ./ray { Point }
import ./sonar { Sea }
import ./survey { Line, Survey }
import ./swath { Swath }
import ./tell { Answer }

// A positive size means that the assumed profile is too fast at every depth, that the middle pass
// is too deep, or that the outer passes' right edges rise.
pub type Fault = profile(excess_speed: Int) | tide(meters: F64) | tilt(degrees: F64)

// All that's hidden about a survey.
pub data Truth { sea: Sea, fault: Fault? }

pub fn Truth.answer(self) -> Answer {
  match @fault {
    none => :nothing
    some(:profile(excess)) => if excess > 0 { :too_fast } else { :too_slow }
    some(:tide(_)) => :tide
    some(:tilt(_)) => :tilt
  }
}

pub fn Truth.survey(self) -> Survey {
  Survey { left: @run_pass(:left), middle: @run_pass(:middle), right: @run_pass(:right) }
}

// A fault only changes how the echoes are placed, so this survey has the same ones.
pub fn Truth.corrected(self) -> Survey { Truth { sea: @sea, fault: none }.survey() }

fn Truth.run_pass(self, line: Line) -> Swath {
  readings = sonar.ping(@sea, line.ship_x)
  assumed = match @fault {
    some(:profile(excess)) => @sea.water.shifted(excess) else panic("no water is that fast or slow")
    else => @sea.water
  }

  placed = Swath(readings, assumed)
  match @fault {
    some(:tide(meters)) if line == :middle =>
      placed.moved(point => Point { x: point.x, depth: point.depth + meters })
    some(:tilt(degrees)) => placed.moved(point => turned(point, line, degrees))
    else => placed
  }
}

// The sonar is fixed to the hull, so it leans the other way once the ship has turned round.
fn turned(point: Point, line: Line, degrees: F64) -> Point {
  angle = (if line.is_reversed { -degrees } else { degrees }).to_radians()
  across = point.x - F64(line.ship_x)
  Point {
    x: F64(line.ship_x) + across * angle.cos() + point.depth * angle.sin(),
    depth: point.depth * angle.cos() - across * angle.sin(),
  }
}

// Correcting any fault places the sea's own echoes with the true profile. By swath.stet's proof,
// those soundings are on the real seabed.
pub proof fn correcting_leaves_no_fault(truth: Truth) {
  spec survey = truth.corrected()
  claim identical(survey.left, Swath(sonar.ping(truth.sea, -240), truth.sea.water))
  claim identical(survey.middle, Swath(sonar.ping(truth.sea, 0), truth.sea.water))
  claim identical(survey.right, Swath(sonar.ping(truth.sea, 240), truth.sea.water))
}
