import ./profile { knot_count }

type SiteNumber = Int where 0 <= it <= 2
type Offset = Int where -25 <= it <= 25

fn verdict(job: Job) -> overlap.Verdict { job.passes().overlap.verdict() }

test "each site starts with too little overlap, and disagrees once there's enough" {
  var job = Job(sites.all[each(0..3)])
  expect verdict(job) is :apart | :too_narrow
  job.space(240)
  expect verdict(job) == :disagree
}

test "the true profile agrees at every spacing that overlaps enough" {
  var job = Job(sites.all[each(0..3)])
  job.assume(job.site.real_sea().water)
  for spacing in pair.closest..=farthest by pair.spacing_step {
    job.space(spacing)
    expect verdict(job) == :agree or (spacing > 240 and verdict(job) != :disagree)
    expect job.passes().worst_error(job.site.real_sea()) < 0.005
  }
}

// Drags every handle against the passes' curl, in ever smaller steps, as far as the chart allows.
fn drag_toward_agreement(edit job: Job) {
  for step in [16, 16, 8, 4, 2, 1, 1, 1] {
    if verdict(job) == :agree { return }
    change = if job.passes().overlap.edges_ride_high() { -step } else { step }
    var dragged = copy job.assumed
    for edit speed in dragged.speeds {
      speed = (speed + change).clamp(profile.slowest, profile.fastest)
    }

    job.assume(dragged)
  }
}

// The harm would be to sign off a chart that's badly wrong, because both passes were wrong alike.
test "passes that agree are near the real seabed, even with an odd profile" (
  number: SiteNumber,
  offsets: [Offset; knot_count],
  spacing: Spacing,
) {
  var job = Job(sites.all[number]), odd = copy sites.all[number].real_sea().water
  for knot, offset in offsets {
    odd.speeds[knot] = min(odd.speeds[knot] + offset, profile.fastest)
  }

  job.assume(odd)
  job.space(spacing)
  drag_toward_agreement(edit job)
  if verdict(job) != :agree { return }
  expect worst_error_in_overlap(job) < 1.5

  // The valley's rims are far shallower than its overlap, which the next test is about.
  if job.site.name != "Old valley" { expect job.passes().worst_error(job.site.real_sea()) < 1.5 }
}

fn worst_error_in_overlap(job: Job) -> F64 {
  var worst = 0.0
  for gap in job.passes().overlap.gaps {
    real = job.site.real_sea().seabed.depth_at(gap.x)
    worst = max(worst, max((gap.left - real).abs(), (gap.right - real).abs()))
  }

  worst
}

// Random profiles seldom agree. These are the worst that a hill climb over all speeds found.
test "passes that agree by the oddest profiles are near the seabed where they overlap" {
  (number, spacing, speeds) = each(
    (0, 300, Profile([1450, 1453, 1456, 1481, 1550, 1481])),
    (1, 280, Profile([1457, 1450, 1489, 1550, 1549, 1465])),
    (2, 320, Profile([1450, 1451, 1457, 1504, 1550, 1550])),
  )
  var job = Job(sites.all[number])
  job.assume(speeds)
  job.space(spacing)
  expect verdict(job) == :agree and worst_error_in_overlap(job) < 1.5
}

// The widest gaps are from a separate program, which follows exact arcs.
test "passes that are close only at the stations don't agree" {
  (number, spacing, speeds, widest) = each(
    (0, 300, Profile([1520, 1451, 1450, 1450, 1518, 1549]), 0.6),
    (1, 240, Profile([1550, 1550, 1507, 1451, 1480, 1493]), 0.578),
    (2, 300, Profile([1550, 1550, 1457, 1451, 1478, 1533]), 0.68),
    (2, 340, Profile([1536, 1504, 1529, 1525, 1459, 1453]), 0.509),
  )
  var job = Job(sites.all[number])
  job.assume(speeds)
  job.space(spacing)
  shared = job.passes().overlap
  expect shared.gaps.all(gap => gap.size() <= 0.5) and verdict(job) == :disagree
  expect (shared.widest_gap()?.size() else 0.0).is_near(widest, 0.005)
}

test "passes can agree while soundings outside their overlap are wrong" {
  var job = Job(sites.all[2])
  job.assume(Profile([1451, 1485, 1476, 1460, 1543, 1550]))
  job.space(360)
  expect verdict(job) == :agree and worst_error_in_overlap(job) < 1.0
  expect job.passes().worst_error(job.site.real_sea()) > 3.0
}

test "a job is signed off only when its passes agree, and is then fixed" {
  var job = Job(sites.all[0])
  job.space(240)
  job.sign_off()
  expect job.stage == :working and job.revealed_sea() is none

  job.assume(job.site.real_sea().water)
  job.sign_off()
  job.assume(job.site.stale)
  job.space(400)
  job.give_up()
  expect job.stage == :signed_off
    and job.assumed == job.site.real_sea().water
    and job.spacing == 240
}

test "a job can't be signed off while it's given up" {
  var job = Job(sites.all[0])
  job.give_up()
  job.space(240)
  job.assume(job.site.real_sea().water)
  job.sign_off()
  expect verdict(job) == :agree and job.stage == :given_up
}

type Change = shift(Offset) | move(Spacing) | agree | sign_off | give_up | start_over
type Move = step(List<Change>) | undo

fn make(edit job: Job, change: Change) {
  match change {
    :shift(offset) => job.assume(job.assumed.shifted(offset) else job.site.stale)
    :move(spacing) => job.space(spacing)
    :agree => {
      job.space(240)
      job.assume(job.site.real_sea().water)
    }
    :sign_off => job.sign_off()
    :give_up => job.give_up()
    :start_over => job.start_over()
  }
}

fn work(job: Job) -> (Profile, Int, Stage) { (job.assumed, job.spacing, job.stage) }

// The model keeps a whole copy of the job for each step, and its own record of what was seen.
test "undo goes back through the steps, and forgets neither a tick nor a sea" (moves: List<Move>) {
  var job = Job(sites.all[0]), earlier = List<Job>(), is_seen = false, is_earned = false
  for move in moves + List.filled(moves.size, Move.undo) {
    before = copy job
    match move {
      :step(changes) => {
        for change in changes {
          make(edit job, change)
          if job.stage == :signed_off and not is_seen { is_earned = true }
          if job.revealed_sea() is not none { is_seen = true }
        }

        job.end_step()
        if work(job) != work(before) or job.is_practice != before.is_practice {
          earlier.push(before)
        }
      }
      :undo => {
        job.undo()
        wanted = earlier.pop() else before
        expect work(job) == work(wanted)
        expect job.is_practice == if job.stage == :working { is_seen } else { wanted.is_practice }
      }
    }

    expect job.can_undo() == not earlier.is_empty() and job.has_tick == is_earned
  }

  expect work(job) == work(Job(sites.all[0]))
}

test "a step that's still under way is the one that's taken back" {
  var job = Job(sites.all[0])
  job.space(240)
  job.end_step()
  job.space(400)
  job.undo()
  expect job.spacing == 240 and job.can_undo()
}

test "a site keeps its steps, however many" {
  var job = Job(sites.all[0]), undone = 0
  for number in 0..100_000 {
    job.space(if number % 2 == 0 { 240 } else { 400 })
    job.end_step()
  }

  while job.can_undo() {
    job.undo()
    undone += 1
  }

  expect undone == 100_000 and job.spacing == 600
}
