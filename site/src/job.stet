// Surveying one site with two passes, and signing it off once they agree.
import ./overlap { Overlap }
import ./profile { Profile }
import ./ray { ShipX }
import ./sites { Site }
import ./sonar { Reading, Sea }
import ./swath { Swath }

// Passes along the same line would agree with any profile, so they're kept well apart.
pub const closest = 160
pub const farthest = 600
pub const spacing_step = 20

// The distance between the two passes, in meters.
pub type Spacing = Int where closest <= it <= farthest and it % spacing_step == 0

pub data Pass { ship_x: ShipX, readings: List<Reading>, swath: Swath }

fn run_pass(sea: Sea, ship_x: ShipX, assumed: Profile) -> Pass {
  readings = sonar.ping(sea, ship_x)
  Pass { ship_x, readings, swath: Swath(readings, assumed) }
}

pub data Survey { left: Pass, right: Pass, overlap: Overlap }

fn run_survey(sea: Sea, spacing: Spacing, assumed: Profile) -> Survey {
  (left, right) = (run_pass(sea, -spacing / 2, assumed), run_pass(sea, spacing / 2, assumed))
  overlap = Overlap(left.swath, right.swath)
  Survey { left, right, overlap }
}

// The sea is hidden while the trainee is working. After giving up, she can go on in plain sight.
pub type Stage = working | signed_off | given_up

pub type Job {
  pub readonly site: Site,
  pub readonly assumed: Profile,
  pub readonly spacing: Spacing = farthest,
  pub readonly stage: Stage = :working,
}
  claim if @stage == :signed_off {
    run_survey(@site.sea, @spacing, @assumed).overlap.verdict() == :agree
  }

pub fn Job.new(site: Site) -> Job { Job { site, assumed: site.stale } }

pub fn Job.survey(self) -> Survey { run_survey(@site.sea, @spacing, @assumed) }

// The real sea, once the trainee may see it.
pub fn Job.revealed_sea(self) -> Sea? {
  if @stage == :working { none } else { @site.sea }
}

pub fn Job.assume(edit self, profile: Profile) {
  if @stage != :signed_off { @assumed = profile }
}

pub fn Job.space(edit self, spacing: Spacing) {
  if @stage != :signed_off { @spacing = spacing }
}

pub fn Job.sign_off(edit self) {
  claim if old @stage == :working and old @survey().overlap.verdict() == :agree {
    @stage == :signed_off
  } else {
    @stage == old @stage
  }

  if @stage == :working and @survey().overlap.verdict() == :agree { @stage = :signed_off }
}

pub fn Job.give_up(edit self) {
  if @stage == :working { @stage = :given_up }
}

// How far the worst sounding is above or below the real seabed. This has no part in the verdict.
pub fn Survey.worst_error(self, sea: Sea) -> F64 {
  var worst = 0.0
  for found in @left.swath.soundings() + @right.swath.soundings() {
    worst = max(worst, (found.point.depth - sea.seabed.depth_at(found.point.x)).abs())
  }

  worst
}
