// Surveying one site with two passes, taking steps back, and signing it off once they agree.
import ./hint { Way }
import ./overlap { Overlap }
import ./profile { Profile }
import ./ray { ShipX }
import ./sites { Site }
import ./sonar { Reading, Sea }
import ./swath { Swath }

// Passes along the same line would agree with any profile, so they're kept well apart.
pub const closest = 160
pub const farthest = 600
pub const spacing_step = 20

// The distance between the two passes, in meters.
pub type Spacing = Int where closest <= it <= farthest and it % spacing_step == 0

pub data Pass { ship_x: ShipX, readings: List<Reading>, swath: Swath }
  where readings.size == sonar.beam_count

// A pass's echoes come from the real sea, and are placed with the assumed profile.
spec fn is_run_from(pass: Pass, ship_x: ShipX, sea: Sea, assumed: Profile) -> Bool {
  pass.ship_x == ship_x
    and identical(pass.readings, sonar.ping(sea, ship_x))
    and identical(pass.swath, Swath(pass.readings, assumed))
}

fn run_pass(sea: Sea, ship_x: ShipX, assumed: Profile) -> Pass {
  claim is_run_from(result, ship_x, sea, assumed)

  readings = sonar.ping(sea, ship_x)
  Pass { ship_x, readings, swath: Swath(readings, assumed) }
}

pub data Survey { left: Pass, right: Pass, overlap: Overlap }

// The passes are to either side of the middle, and it's those two that are compared.
spec fn is_survey_of(survey: Survey, sea: Sea, spacing: Spacing, assumed: Profile) -> Bool {
  is_run_from(survey.left, -spacing / 2, sea, assumed)
    and is_run_from(survey.right, spacing / 2, sea, assumed)
    and identical(survey.overlap, Overlap(survey.left.swath, survey.right.swath))
}

fn run_survey(sea: Sea, spacing: Spacing, assumed: Profile) -> Survey {
  claim is_survey_of(result, sea, spacing, assumed)

  (left, right) = (run_pass(sea, -spacing / 2, assumed), run_pass(sea, spacing / 2, assumed))
  overlap = Overlap(left.swath, right.swath)
  Survey { left, right, overlap }
}

// The sea is hidden while the trainee is working. After giving up, she can go on in plain sight.
pub type Stage = working | signed_off | given_up

// What Undo can go back to. It leaves out the tick, which stays once it's earned.
data Snapshot { assumed: Profile, spacing: Spacing, stage: Stage, is_practice: Bool }

pub type Job {
  pub readonly site: Site,
  pub readonly assumed: Profile,
  pub readonly spacing: Spacing = farthest,
  pub readonly stage: Stage = :working,
  // Whether the sea had been seen before the site was last started over.
  pub readonly is_practice: Bool = false,
  pub readonly has_tick: Bool = false,
  // How the site was before each finished step, oldest first.
  steps: List<Snapshot> = [],
  // How it was when the last step ended. Any change since then is a step that's under way.
  settled: Snapshot,
}
  claim if @stage == :signed_off {
    run_survey(@site.real_sea(), @spacing, @assumed).overlap.verdict() == :agree
  }
  claim is_safe_to_restore(@settled, @site, has_seen_sea(self))
  claim every before in @steps { is_safe_to_restore(before, @site, has_seen_sea(self)) }
  // The job remembers that its sea has been shown, and never thinks so when it hasn't.
  claim every method {
    has_seen_sea(self) == (has_seen_sea(old self) or @stage != :working)
  }
  // A tick comes only from a sign-off before the sea was first shown, and then it stays.
  claim every method {
    @has_tick == (old @has_tick or (@stage == :signed_off and not has_seen_sea(old self)))
  }

spec fn has_seen_sea(job: Job) -> Bool { job.is_practice or job.stage != :working }

// Going back can't sign off passes that disagree, or show a sea for the first time.
spec fn is_safe_to_restore(before: Snapshot, site: Site, is_seen: Bool) -> Bool {
  (before.stage == :working or is_seen)
    and if before.stage == :signed_off {
      run_survey(site.real_sea(), before.spacing, before.assumed).overlap.verdict() == :agree
    }
}

spec fn has_same_steps(a: Job, b: Job) -> Bool { a.steps == b.steps and a.settled == b.settled }

pub fn Job.new(site: Site) -> Job {
  claim identical(result.site, site) and result.assumed == site.stale and result.stage == :working
  claim not result.is_practice and not result.has_tick and not result.can_undo()

  start = Snapshot { assumed: site.stale, spacing: farthest, stage: :working, is_practice: false }
  Job { site, assumed: site.stale, settled: start }
}

pub fn Job.survey(self) -> Survey {
  claim is_survey_of(result, @site.real_sea(), @spacing, @assumed)

  run_survey(@site.real_sea(), @spacing, @assumed)
}

// The harm would be to sign off passes that can't help agreeing, because they're on one line or
// were placed with something other than the trainee's profile.
pub proof fn sign_off_is_earned(job: Job) {
  require job.stage == :signed_off

  spec survey = job.survey()
  spec left = Swath(sonar.ping(job.site.real_sea(), survey.left.ship_x), job.assumed)
  spec right = Swath(sonar.ping(job.site.real_sea(), survey.right.ship_x), job.assumed)
  claim survey.right.ship_x - survey.left.ship_x == job.spacing and job.spacing >= 160
  claim Overlap(left, right).verdict() == :agree
}

// The real sea, once the trainee may see it.
pub fn Job.revealed_sea(self) -> Sea? {
  claim (result is not none) == (@stage is :signed_off | :given_up)
  claim if result is some(sea) { identical(sea, @site.real_sea()) }

  if @stage == :working { none } else { @site.real_sea() }
}

// Two seas that give the same echoes can't be told apart, by the trainee or by the judge.
pub proof fn only_echoes_show(a: Job, b: Job) {
  require a.stage == :working, b.stage == :working, a.assumed == b.assumed, a.spacing == b.spacing
  require every ship_x in [-a.spacing / 2, a.spacing / 2] {
    identical(sonar.ping(a.site.real_sea(), ship_x), sonar.ping(b.site.real_sea(), ship_x))
  }

  claim identical(a.survey(), b.survey())
  claim identical(a.revealed_sea(), b.revealed_sea())
}

// The widest gap that the page would show if the trainee tried this profile.
spec fn widest_gap_with(job: Job, assumed: Profile) -> F64? {
  run_survey(job.site.real_sea(), job.spacing, assumed).overlap.widest_gap()?.size()
}

spec fn hint_with(job: Job, assumed: Profile) -> Way? {
  hint.helpful_shift(run_survey(job.site.real_sea(), job.spacing, assumed), assumed)
}

spec fn shift_narrows(job: Job, change: Int) -> Bool {
  job.assumed.shifted(change) is some(moved)
    and widest_gap_with(job, moved) is some(after)
    and widest_gap_with(job, job.assumed) is some(before)
    and after < before
}

// The hint names a shift of 1 m/s that's allowed and narrows the widest gap, if there is one.
pub proof fn hint_is_true(job: Job) {
  spec way = hint.helpful_shift(job.survey(), job.assumed)
  claim if way == :slower { shift_narrows(job, -1) }
  claim if way == :faster { shift_narrows(job, 1) }
  claim if way is none { not shift_narrows(job, -1) and not shift_narrows(job, 1) }
}

// The harm would be to lead the trainee round in a circle, of any length.
pub proof fn hint_never_leads_back(job: Job, tried: [Profile]) {
  require tried.size >= 2
  require every step in 1..tried.size {
    hint_with(job, tried[step - 1]) is some(way)
      and tried[step - 1].shifted(way.change) == tried[step]
  }

  claim tried[tried.size - 1] != tried[0]
  claim widest_gap_with(job, tried[0]) is some(first)
    and widest_gap_with(job, tried[tried.size - 1]) is some(last)
    and last < first

  if tried.size > 2 { hint_never_leads_back(job, tried[..tried.size - 1]) }
}

pub fn Job.assume(edit self, profile: Profile) {
  claim identical(
    self,
    if old @stage == :signed_off { old self } else { Job { ..old self, assumed: profile } },
  )

  if @stage != :signed_off { @assumed = profile }
}

pub fn Job.space(edit self, spacing: Spacing) {
  claim identical(
    self,
    if old @stage == :signed_off { old self } else { Job { ..old self, spacing } },
  )

  if @stage != :signed_off { @spacing = spacing }
}

pub fn Job.sign_off(edit self) {
  claim if old @stage == :working and old @survey().overlap.verdict() == :agree {
    @stage == :signed_off
  } else {
    @stage == old @stage
  }

  claim identical(@site, old @site) and @assumed == old @assumed and @spacing == old @spacing
  claim @is_practice == old @is_practice and has_same_steps(self, old self)

  if @stage == :working and @survey().overlap.verdict() == :agree {
    @stage = :signed_off
    if not @is_practice { @has_tick = true }
  }
}

pub fn Job.give_up(edit self) {
  claim @stage == if old @stage == :signed_off { :signed_off } else { :given_up }
  claim identical(@site, old @site) and @assumed == old @assumed and @spacing == old @spacing
  claim @is_practice == old @is_practice and has_same_steps(self, old self)

  if @stage == :working { @stage = :given_up }
}

// This is as good as a new job, except that it remembers the tick, the steps and that the sea was
// seen.
pub fn Job.start_over(edit self) {
  claim identical(@site, old @site) and has_same_steps(self, old self)
  claim @assumed == @site.stale and @spacing == farthest and @stage == :working

  if @stage != :working { @is_practice = true }
  @stage = :working
  @assumed = @site.stale
  @spacing = farthest
}

fn Job.snapshot(self) -> Snapshot {
  Snapshot { assumed: @assumed, spacing: @spacing, stage: @stage, is_practice: @is_practice }
}

// Makes one step of all that has changed since the last, unless that comes to nothing.
pub fn Job.end_step(edit self) {
  claim @steps
    == if old @snapshot() == old @settled { old @steps } else { old @steps + [old @settled] }
  claim identical(self, Job { ..old self, steps: @steps, settled: old @snapshot() })

  if @snapshot() == @settled { return }
  @steps.push(@settled)
  @settled = @snapshot()
}

// How the site was before each step that can be taken back, including one that's under way.
spec fn past(job: Job) -> [Snapshot] {
  if job.snapshot() == job.settled { job.steps } else { job.steps + [job.settled] }
}

pub fn Job.can_undo(self) -> Bool {
  claim result == not past(self).is_empty()

  not @steps.is_empty() or @snapshot() != @settled
}

// Takes back the last step, even one that's under way. A sea that has been seen stays seen, so
// going back to work on it is practice.
pub fn Job.undo(edit self) {
  claim identical(@site, old @site) and @has_tick == old @has_tick
  claim if past(old self).last() is some(last) {
    @assumed == last.assumed
      and @spacing == last.spacing
      and @stage == last.stage
      and @is_practice
        == (if @stage == :working { has_seen_sea(old self) } else { last.is_practice })
      and @steps == past(old self)[..past(old self).size - 1]
      and @settled == @snapshot()
  } else {
    identical(self, old self)
  }

  @end_step()
  before = @steps.pop() else return
  is_seen = @is_practice or @stage != :working
  @assumed = before.assumed
  @spacing = before.spacing
  @stage = before.stage
  @is_practice = if before.stage == :working { is_seen } else { before.is_practice }
  @settled = @snapshot()
}

// The harm would be for Undo to lose the trainee's work: to bring back anything but what she had
// before the step, or to drop an earlier step. `changed` is the job after any changes at all.
pub proof fn undo_brings_back_her_work(before: Job, changed: Job) {
  require before.snapshot() == before.settled, changed.snapshot() != before.snapshot()
  require identical(changed.site, before.site), has_same_steps(changed, before)

  spec after = undone(changed)
  claim after.assumed == before.assumed and after.spacing == before.spacing
  claim identical(after.survey(), before.survey())
  claim past(after) == past(before)
}

// This is only for the proof above, but a spec function can't call methods that edit.
fn undone(take job: Job) -> Job {
  job.end_step()
  job.undo()
  job
}

// How far the worst sounding is above or below the real seabed. This has no part in the verdict.
pub fn Survey.worst_error(self, sea: Sea) -> F64 {
  var worst = 0.0
  for found in @left.swath.soundings() + @right.swath.soundings() {
    worst = max(worst, (found.point.depth - sea.seabed.depth_at(found.point.x)).abs())
  }

  worst
}
