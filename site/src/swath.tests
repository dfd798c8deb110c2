import ./seabed { Mound, Seabed }
import ./sonar { middle_beam }

type Height = Int where -20 <= it <= 20
type Width = Int where 20 <= it <= 200

fn survey(water: Profile, assumed: Profile) -> Swath {
  Swath(sonar.ping(Sea { water }, 0), assumed)
}

test "the true profile puts every sounding on the seabed" (
  water: Profile,
  ship_x: ShipX,
  hill: (ShipX, Height, Width),
) {
  seabed = Seabed { mounds: [Mound { x: F64(hill.0), height: F64(hill.1), width: F64(hill.2) }] }
  swath = Swath(sonar.ping(Sea { water, seabed }, ship_x), water)

  // No water can lose the beams that are within 45° of the vertical.
  for beam in 20..=40 { expect swath.outcomes[beam] is :sounding(_) }
  for found in swath.soundings() {
    expect found.point.depth.is_near(seabed.depth_at(found.point.x), 0.005)
  }
}

test "a profile that's 2% too fast deepens the middle and lifts the edges" {
  soundings = survey(profile.uniform(1500), profile.uniform(1530)).soundings()
  expect soundings.size == beam_count
  expect soundings[middle_beam].point.is_within(0.01, Point { x: 0.0, depth: 102.0 })

  // The last beam's sine grows from 0.94868 to 0.96766, and its range from 316.23 m to 322.55 m.
  expect soundings[60].point.is_within(0.01, Point { x: 312.12, depth: 81.37 })
  expect soundings[0].point.is_within(0.01, Point { x: -312.12, depth: 81.37 })
}

test "an echo that the assumed profile can't place is listed as lost" {
  swath = survey(profile.uniform(1450), profile.uniform(1550))
  expect swath.lost_beams().map(lost => lost.beam) == [0, 1, 2, 3, 57, 58, 59, 60]
  expect swath.lost_beams().all(lost => lost.loss == :unplaced)
  expect swath.soundings().size == 53
}

test "a beam with no echo is lost whatever is assumed" (assumed: Profile) {
  swath = survey(Profile([1450, 1550, 1550, 1550, 1550, 1550]), assumed)
  expect swath.outcomes[0] == :lost(:turned_back)
  expect swath.outcomes[4] == :lost(:out_of_range)
}
