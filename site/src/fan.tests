import ./sonar { Sea }

type Tenths = Int where 1 <= it <= 9

fn real_tracks(water: Profile) -> List<Track> { tracks(sonar.ping(Sea { water }, 0), water) }

test "a beam's line runs from the ship to where it struck" {
  line = real_tracks(profile.uniform(1500))[50].line()
  expect line[0] == Point { x: 0.0, depth: 0.0 }
  expect line[line.size - 1].is_within(0.01, Point { x: 200.0, depth: 100.0 })
}

test "a beam that turns back rises to the surface" {
  track = real_tracks(Profile([1450, 1550, 1550, 1550, 1550, 1550]))[0]

  // It's an arc with a radius of 305.7 m, which leaves at 71.57° and so has a chord of 193.3 m.
  expect not track.is_heard
  expect track.tip().depth == 0.0 and track.tip().x.is_near(-193.3, 3.0)
}

test "the wavefront parts in the middle once it reaches the seabed" {
  even = real_tracks(profile.uniform(1500))
  expect wavefront(even, 60_000).map(piece => piece.size) == [61]

  // By now it has gone 150 m, which beams 19 to 41 don't need.
  expect wavefront(even, 100_000).map(piece => piece.size) == [19, 19]
  expect wavefront(even, 240_000).is_empty()
}

test "any point on a beam's line picks that beam" (water: Profile, beam: Beam, tenths: Tenths) {
  drawn = real_tracks(water)
  (line, share) = (drawn[beam].line(), F64(tenths) / 10.0)
  for corner in 1..line.size {
    (from, to) = (line[corner - 1], line[corner])
    on_line = Point {
      x: from.x + (to.x - from.x) * share,
      depth: from.depth + (to.depth - from.depth) * share,
    }

    expect nearest_beam(drawn, on_line) == beam
  }
}

test "a point beyond a segment's end is measured to that end" {
  (from, to) = (Point { x: 0.0, depth: 0.0 }, Point { x: 10.0, depth: 0.0 })
  expect distance_to_segment(from, to, Point { x: 13.0, depth: 4.0 }) == 5.0
  expect distance_to_segment(from, to, Point { x: -3.0, depth: 4.0 }) == 5.0
  expect distance_to_segment(from, from, Point { x: 3.0, depth: 4.0 }) == 5.0
}
