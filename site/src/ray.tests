import ./profile

fn launch_at(degrees: F64, surface_speed: F64) -> Launch {
  Launch { ship_x: 0, slowness: degrees.to_radians().sin() / surface_speed }
}

test "a ray is straight in water that has one speed" {
  ray = trace(profile.uniform(1500), Launch { ..launch_at(30.0, 1500.0), ship_x: -100 })
  expect not ray.turns_back() and ray.duration() == 250_000

  // In 100.4 ms it goes 150.6 m.
  expect ray.at(100_400).is_within(1e-6, Point { x: -100.0 + 75.3, depth: 75.3 * (3.0).sqrt() })
}

// Where the speed changes evenly with depth, a ray is an arc of a circle, with a known formula.
test "a ray follows the textbook arc to within a centimeter" {
  speeds = each(
    Profile([1550, 1530, 1510, 1490, 1470, 1450]),
    Profile([1470, 1480, 1490, 1500, 1510, 1520]),
  )
  start = F64(each(10, 45, 60, 71)).to_radians()
  surface = F64(speeds.speeds[0])
  gradient = F64(speeds.speeds[5] - speeds.speeds[0]) / 100.0
  radius = surface / (gradient * start.sin())
  ray = trace(speeds, launch_at(start.to_degrees(), surface))

  for time in 0..=ray.duration() by 777 {
    angle = 2.0 * ((start / 2.0).tan() * (gradient * F64(time) / 1e6).exp()).atan()
    exact = Point {
      x: radius * (start.cos() - angle.cos()),
      depth: radius * (angle.sin() - start.sin()),
    }

    if exact.depth < 100.0 { expect ray.at(time).is_within(0.01, exact) }
  }
}

test "a ray turns back at the depth that Snell's law gives" {
  ray = trace(Profile([1450, 1550, 1550, 1550, 1550, 1550]), launch_at(75.0, 1450.0))

  // 1450 / sin 75° is 1501.15 m/s, which is the speed at 10.23 m.
  expect ray.turns_back()
  expect ray.at(ray.duration()).depth.is_near(10.23, 0.02)
}

test "a ray that's too shallow for the surface water goes nowhere" {
  ray = trace(profile.uniform(1550), launch_at(75.0, 1450.0))
  expect ray.turns_back() and ray.duration() == 0
}
