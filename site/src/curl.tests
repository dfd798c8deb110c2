import ./profile { Profile }
import ./sonar { Sea }

fn survey(water: Profile, assumed: Profile) -> Swath {
  Swath(sonar.ping(Sea { water }, 0), assumed)
}

expect [1.1, 1.0, 0.0, -1.0, -1.1].map(of_rise) == [:smile, :flat, :flat, :flat, :frown]

test "the edges' rise is measured from the middle sounding" {
  // The middle is at 102 m, and the edges at 81.37 m.
  expect edge_rise(survey(profile.uniform(1500), profile.uniform(1530))).is_near(20.63, 0.01)
}

test "the true profile leaves a flat seabed flat" (water: Profile) {
  expect edge_rise(survey(water, water)).abs() < 0.005
}

// The page teaches this rule, so it had better hold for any water.
test "too fast at every depth is a smile, and too slow is a frown" (a: Profile, b: Profile) {
  var slow = copy a, fast = copy b
  for knot in 0..profile.knot_count {
    slow.speeds[knot] = min(min(a.speeds[knot], b.speeds[knot]), profile.fastest - 5)
    fast.speeds[knot] = max(max(a.speeds[knot], b.speeds[knot]), slow.speeds[knot] + 5)
  }

  expect of(survey(slow, fast)) == :smile
  expect of(survey(fast, slow)) == :frown
}
