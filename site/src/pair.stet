// Lesson 3's two passes, run side by side over a sea.
import ./overlap { Overlap }
import ./pass_name { PassName }
import ./profile { Profile }
import ./ray { ShipX }
import ./sonar { Reading, Sea }
import ./swath { Swath }

// Passes along the same line would agree with any profile, so they're kept well apart.
pub const closest = 160
pub const farthest = 600
pub const spacing_step = 20

// The distance between the two passes, in meters.
pub type Spacing = Int where closest <= it <= farthest and it % spacing_step == 0

pub data Pass { key name: PassName, ship_x: ShipX, readings: List<Reading>, swath: Swath }
  where readings.size == sonar.beam_count

// A pass's echoes come from the real sea, and are placed with the assumed profile.
spec fn is_run_from(pass: Pass, ship_x: ShipX, sea: Sea, assumed: Profile) -> Bool {
  pass.ship_x == ship_x
    and identical(pass.readings, sonar.ping(sea, ship_x))
    and identical(pass.swath, Swath(pass.readings, assumed))
}

fn run_pass(name: PassName, sea: Sea, ship_x: ShipX, assumed: Profile) -> Pass {
  claim result.name == name and is_run_from(result, ship_x, sea, assumed)

  readings = sonar.ping(sea, ship_x)
  Pass { name, ship_x, readings, swath: Swath(readings, assumed) }
}

pub data Pair { left: Pass, right: Pass, overlap: Overlap }

// The passes are to either side of the middle, and it's those two that are compared.
pub spec fn is_pair_of(passes: Pair, sea: Sea, spacing: Spacing, assumed: Profile) -> Bool {
  passes.left.name == :left
    and passes.right.name == :right
    and is_run_from(passes.left, -spacing / 2, sea, assumed)
    and is_run_from(passes.right, spacing / 2, sea, assumed)
    and identical(passes.overlap, Overlap(passes.left.swath, passes.right.swath))
}

pub fn Pair.new(sea: Sea, spacing: Spacing, assumed: Profile) -> Pair {
  claim is_pair_of(result, sea, spacing, assumed)

  left = run_pass(:left, sea, -spacing / 2, assumed)
  right = run_pass(:right, sea, spacing / 2, assumed)
  overlap = Overlap(left.swath, right.swath)
  Pair { left, right, overlap }
}

// How far the worst sounding is above or below the real seabed. This has no part in the verdict.
pub fn Pair.worst_error(self, sea: Sea) -> F64 {
  var worst = 0.0
  for found in @left.swath.soundings() + @right.swath.soundings() {
    worst = max(worst, (found.point.depth - sea.seabed.depth_at(found.point.x)).abs())
  }

  worst
}
