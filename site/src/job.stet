// The trainee's work at one of lesson 3's sites: its stage, its tick and the steps that Undo takes
// back.
import ./overlap { Overlap }
import ./pair { Pair, Spacing, farthest, is_pair_of }
import ./profile { Profile }
import ./sites { Site }
import ./sonar { Sea }
import ./swath { Swath }

// The sea is hidden while the trainee is working. After giving up, she can go on in plain sight.
pub type Stage = working | signed_off | given_up

// What Undo can go back to. It leaves out the tick, which stays once it's earned.
data Snapshot { assumed: Profile, spacing: Spacing, stage: Stage, is_practice: Bool }

pub type Job {
  pub readonly site: Site,
  pub readonly assumed: Profile,
  pub readonly spacing: Spacing = farthest,
  pub readonly stage: Stage = :working,
  // Whether the sea had been seen before the site was last started over.
  pub readonly is_practice: Bool = false,
  pub readonly has_tick: Bool = false,
  // How the site was before each finished step, oldest first.
  steps: List<Snapshot> = [],
  // How it was when the last step ended. Any change since then is a step that's under way.
  settled: Snapshot,
}
  claim if @stage == :signed_off {
    Pair(@site.real_sea(), @spacing, @assumed).overlap.verdict() == :agree
  }
  claim is_safe_to_restore(@settled, @site, has_seen_sea(self))
  claim every before in @steps { is_safe_to_restore(before, @site, has_seen_sea(self)) }
  // The job remembers that its sea has been shown, and never thinks so when it hasn't.
  claim every method {
    has_seen_sea(self) == (has_seen_sea(old self) or @stage != :working)
  }
  // A tick comes only from a sign-off before the sea was first shown, and then it stays.
  claim every method {
    @has_tick == (old @has_tick or (@stage == :signed_off and not has_seen_sea(old self)))
  }

spec fn has_seen_sea(job: Job) -> Bool { job.is_practice or job.stage != :working }

// Going back can't sign off passes that disagree, or show a sea for the first time.
spec fn is_safe_to_restore(before: Snapshot, site: Site, is_seen: Bool) -> Bool {
  (before.stage == :working or is_seen)
    and if before.stage == :signed_off {
      Pair(site.real_sea(), before.spacing, before.assumed).overlap.verdict() == :agree
    }
}

spec fn has_same_steps(a: Job, b: Job) -> Bool { a.steps == b.steps and a.settled == b.settled }

pub fn Job.new(site: Site) -> Job {
  claim identical(result.site, site) and result.assumed == site.stale and result.stage == :working
  claim not result.is_practice and not result.has_tick and not result.can_undo()

  start = Snapshot { assumed: site.stale, spacing: farthest, stage: :working, is_practice: false }
  Job { site, assumed: site.stale, settled: start }
}

pub fn Job.passes(self) -> Pair {
  claim is_pair_of(result, @site.real_sea(), @spacing, @assumed)

  Pair(@site.real_sea(), @spacing, @assumed)
}

// The harm would be to sign off passes that can't help agreeing, because they're on one line or
// were placed with something other than the trainee's profile.
pub proof fn sign_off_is_earned(job: Job) {
  require job.stage == :signed_off

  spec passes = job.passes()
  spec left = Swath(sonar.ping(job.site.real_sea(), passes.left.ship_x), job.assumed)
  spec right = Swath(sonar.ping(job.site.real_sea(), passes.right.ship_x), job.assumed)
  claim passes.right.ship_x - passes.left.ship_x == job.spacing and job.spacing >= 160
  claim Overlap(left, right).verdict() == :agree
}

// The real sea, once the trainee may see it.
pub fn Job.revealed_sea(self) -> Sea? {
  claim (result is not none) == (@stage is :signed_off | :given_up)
  claim if result is some(sea) { identical(sea, @site.real_sea()) }

  if @stage == :working { none } else { @site.real_sea() }
}

// Two seas that give the same echoes can't be told apart, by the trainee or by the judge.
pub proof fn only_echoes_show(a: Job, b: Job) {
  require a.stage == :working, b.stage == :working, a.assumed == b.assumed, a.spacing == b.spacing
  require every ship_x in [-a.spacing / 2, a.spacing / 2] {
    identical(sonar.ping(a.site.real_sea(), ship_x), sonar.ping(b.site.real_sea(), ship_x))
  }

  claim identical(a.passes(), b.passes())
  claim identical(a.revealed_sea(), b.revealed_sea())
}

pub fn Job.assume(edit self, profile: Profile) {
  claim identical(
    self,
    if old @stage == :signed_off { old self } else { Job { ..old self, assumed: profile } },
  )

  if @stage != :signed_off { @assumed = profile }
}

pub fn Job.space(edit self, spacing: Spacing) {
  claim identical(
    self,
    if old @stage == :signed_off { old self } else { Job { ..old self, spacing } },
  )

  if @stage != :signed_off { @spacing = spacing }
}

pub fn Job.sign_off(edit self) {
  claim if old @stage == :working and old @passes().overlap.verdict() == :agree {
    @stage == :signed_off
  } else {
    @stage == old @stage
  }

  claim identical(@site, old @site) and @assumed == old @assumed and @spacing == old @spacing
  claim @is_practice == old @is_practice and has_same_steps(self, old self)

  if @stage == :working and @passes().overlap.verdict() == :agree {
    @stage = :signed_off
    if not @is_practice { @has_tick = true }
  }
}

pub fn Job.give_up(edit self) {
  claim @stage == if old @stage == :signed_off { :signed_off } else { :given_up }
  claim identical(@site, old @site) and @assumed == old @assumed and @spacing == old @spacing
  claim @is_practice == old @is_practice and has_same_steps(self, old self)

  if @stage == :working { @stage = :given_up }
}

// This is as good as a new job, except that it remembers the tick, the steps and that the sea was
// seen.
pub fn Job.start_over(edit self) {
  claim identical(@site, old @site) and has_same_steps(self, old self)
  claim @assumed == @site.stale and @spacing == farthest and @stage == :working

  if @stage != :working { @is_practice = true }
  @stage = :working
  @assumed = @site.stale
  @spacing = farthest
}

fn Job.snapshot(self) -> Snapshot {
  Snapshot { assumed: @assumed, spacing: @spacing, stage: @stage, is_practice: @is_practice }
}

// Makes one step of all that has changed since the last, unless that comes to nothing.
pub fn Job.end_step(edit self) {
  claim @steps
    == if old @snapshot() == old @settled { old @steps } else { old @steps + [old @settled] }
  claim identical(self, Job { ..old self, steps: @steps, settled: old @snapshot() })

  if @snapshot() == @settled { return }
  @steps.push(@settled)
  @settled = @snapshot()
}

// How the site was before each step that can be taken back, including one that's under way.
spec fn past(job: Job) -> [Snapshot] {
  if job.snapshot() == job.settled { job.steps } else { job.steps + [job.settled] }
}

pub fn Job.can_undo(self) -> Bool {
  claim result == not past(self).is_empty()

  not @steps.is_empty() or @snapshot() != @settled
}

// Takes back the last step, even one that's under way. A sea that has been seen stays seen, so
// going back to work on it is practice.
pub fn Job.undo(edit self) {
  claim identical(@site, old @site) and @has_tick == old @has_tick
  claim if past(old self).last() is some(last) {
    @assumed == last.assumed
      and @spacing == last.spacing
      and @stage == last.stage
      and @is_practice
        == (if @stage == :working { has_seen_sea(old self) } else { last.is_practice })
      and @steps == past(old self)[..past(old self).size - 1]
      and @settled == @snapshot()
  } else {
    identical(self, old self)
  }

  @end_step()
  before = @steps.pop() else return
  is_seen = @is_practice or @stage != :working
  @assumed = before.assumed
  @spacing = before.spacing
  @stage = before.stage
  @is_practice = if before.stage == :working { is_seen } else { before.is_practice }
  @settled = @snapshot()
}

// The harm would be for Undo to lose the trainee's work: to bring back anything but what she had
// before the step, or to drop an earlier step. `changed` is the job after any changes at all.
pub proof fn undo_brings_back_her_work(before: Job, changed: Job) {
  require before.snapshot() == before.settled, changed.snapshot() != before.snapshot()
  require identical(changed.site, before.site), has_same_steps(changed, before)

  spec after = undone(changed)
  claim after.assumed == before.assumed and after.spacing == before.spacing
  claim identical(after.passes(), before.passes())
  claim past(after) == past(before)
}

// This is only for the proof above, but a spec function can't call methods that edit.
fn undone(take job: Job) -> Job {
  job.end_step()
  job.undo()
  job
}
