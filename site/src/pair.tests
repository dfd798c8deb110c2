import ./sites

test "a lost beam counts against the pass that lost it" {
  passes = Pair(sites.trench.real_sea(), 240, sites.trench.stale)

  // Sound goes 375 m in time. The ninth beam ends 155 m down where the seabed is at 159 m, and the
  // tenth would end 161 m down where it's at 158 m.
  expect passes.left.ship_x == -120 and passes.right.swath.lost_beams().is_empty()
  expect passes.left.swath.lost_beams().map(lost => lost.beam) == List.filled_by(9, beam => beam)
}

test "the worst error is looked for in both passes, above the seabed and below it" {
  sea = Sea { water: profile.uniform(1500) }

  // The edges come out at 81.37 m and at 114.14 m, as swath.tests and explore.tests work out.
  (speed, error) = each((1530, 18.63), (1470, 14.14))
  (true_one, wrong_one) = (sea.water, profile.uniform(speed))
  (left, right) = each((true_one, wrong_one), (wrong_one, true_one))
  passes = Pair {
    ..Pair(sea, 240, true_one),
    left: run_pass(:left, sea, -120, left),
    right: run_pass(:right, sea, 120, right),
  }

  expect passes.worst_error(sea).is_near(error, 0.01)
}
