expect Seabed {}.depth_at(-250.0) == 100.0

test "a mound rises from the plain, and a hollow sinks into it" {
  seabed = Seabed {
    mounds: [
      Mound { x: -200.0, height: 8.0, width: 40.0 },
      Mound { x: 200.0, height: -5.0, width: 30.0 },
    ],
  }

  expect seabed.depth_at(-200.0) == 92.0 and seabed.depth_at(200.0) == 105.0
  expect seabed.depth_at(-160.0).is_near(97.057, 0.001)
  expect seabed.depth_at(0.0).is_near(100.0, 0.001)
}

test "the seabed covers what's on it or under it" {
  expect Seabed {}.covers(Point { x: 0.0, depth: 100.0 })
  expect not Seabed {}.covers(Point { x: 0.0, depth: 99.999 })
}
