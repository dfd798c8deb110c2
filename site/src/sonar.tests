import ./seabed { Mound }

fn echo_time(sea: Sea, ship_x: ShipX, beam: Beam) -> Int {
  :heard(time) = ping(sea, ship_x)[beam].echo else panic("beam {beam} was lost")
  time
}

test "in even water, an echo's time is its distance over the speed" {
  sea = Sea { water: profile.uniform(1500) }

  // These go 100 m, 141.421 m and 316.228 m.
  expect echo_time(sea, 0, middle_beam) == 66_667
  expect echo_time(sea, 0, 40) == 94_281
  expect echo_time(sea, 0, 0) == 210_819 and echo_time(sea, 0, 60) == 210_819
}

test "a beam strikes the seabed on its own side of the ship" {
  hill = Mound { x: 40.0, height: 10.0, width: 30.0 }
  sea = Sea { water: profile.uniform(1500), seabed: Seabed { mounds: [hill] } }

  // The beam at 45° to the right goes 90 m down and 90 m across, to the top of the hill.
  expect echo_time(sea, -50, 40) == 84_853
  expect echo_time(sea, -50, 20) == 94_281
}

test "fast water below slow water turns the outer beams back" {
  readings = ping(Sea { water: Profile([1450, 1550, 1550, 1550, 1550, 1550]) }, 0)

  // The critical angle is 69.3°, which is between beams 4 and 3.
  for beam in 0..=3 { expect readings[beam].echo == :turned_back }
  expect readings[4].echo == :out_of_range
  expect readings[middle_beam].echo is :heard(_)
}

// swath.stet proves that a beam this steep is never lost.
test "the beams within 45° of the vertical are steep in any water" {
  for speed in profile.slowest..=profile.fastest {
    for beam in 20..=40 {
      expect launch(profile.uniform(speed), 0, beam).slowness.abs() <= 0.0005
    }
  }
}
