import ./profile { Profile }
import ./ray { ShipX }
import ./seabed { Mound, Seabed }
import ./sonar { Sea }

type HalfSpacing = Int where 80 <= it <= 200
type HillHeight = Int where -20 <= it <= 20

const even_sea = Sea { water: profile.uniform(1500) }

fn compare(sea: Sea, assumed: Profile, half_spacing: ShipX) -> Overlap {
  Overlap(
    Swath(sonar.ping(sea, -half_spacing), assumed),
    Swath(sonar.ping(sea, half_spacing), assumed),
  )
}

test "the overlap runs from the right pass's first sounding to the left pass's last" {
  // Each swath reaches 300 m to either side of its ship.
  overlap = compare(even_sea, even_sea.water, 148)
  expect overlap.gaps.first()?.x == -150.0 and overlap.gaps.last()?.x == 150.0
  expect overlap.width() == 305
  expect overlap.verdict() == :agree
}

test "the widest gap is where one pass's edge meets the other's middle" {
  // At 2% too fast, a pass gives 102 m under the ship and 81.37 m at its edge, 312.12 m away.
  overlap = compare(even_sea, profile.uniform(1530), 157)
  widest = overlap.widest_gap() else panic("the passes should overlap")
  expect widest.x.abs().is_near(155.12, 0.01) and widest.size().is_near(20.63, 0.01)
  expect overlap.verdict() == :disagree
}

test "passes that don't meet aren't judged" {
  overlap = compare(even_sea, profile.uniform(1480), 300)
  expect overlap.verdict() == :apart and overlap.widest_gap() is none
  expect not overlap.edges_ride_high()
}

test "two frowns that just cross aren't taken to agree" {
  overlap = compare(even_sea, profile.uniform(1490), 291)
  expect overlap.gaps.all(gap => gap.size() <= tolerance)
  expect overlap.verdict() == :too_narrow
}

test "a lost beam leaves a hole that isn't judged" {
  var readings = sonar.ping(even_sea, -148)
  readings[45].echo = :out_of_range
  overlap =
    Overlap(Swath(readings, even_sea.water), Swath(sonar.ping(even_sea, 148), even_sea.water))

  // That beam's neighbors are at -8 m and 12 m.
  expect overlap.gaps.map(gap => gap.x).filter(x => x.abs() <= 15.0) == [-15.0, -10.0, 15.0]
}

test "a hill that only one pass sees makes no difference" {
  hilly = Sea {
    ..even_sea,
    seabed: Seabed { mounds: [Mound { x: -350.0, height: 9.0, width: 25.0 }] },
  }

  assumed = profile.uniform(1510)
  expect compare(hilly, assumed, 150) == compare(even_sea, assumed, 150)
}

test "edges ride high when the assumed profile is too fast, even over a slope" {
  sea = Sea {
    ..even_sea,
    seabed: Seabed { mounds: [Mound { x: 200.0, height: 15.0, width: 200.0 }] },
  }

  expect compare(sea, profile.uniform(1503), 120).edges_ride_high()
  expect not compare(sea, profile.uniform(1497), 120).edges_ride_high()
}

test "40 stations are enough to judge, and 39 aren't" {
  // The right swath starts at -99 m, and the left one ends at 101 m or at 99 m.
  right = Swath(sonar.ping(even_sea, 201), even_sea.water)
  enough = Overlap(Swath(sonar.ping(even_sea, -199), even_sea.water), right)
  short = Overlap(Swath(sonar.ping(even_sea, -201), even_sea.water), right)
  expect enough.gaps.map(gap => gap.x) == List.filled_by(40, i => F64(5 * i - 95))
  expect (enough.width(), enough.verdict()) == (200, :agree)
  expect (short.width(), short.verdict()) == (195, :too_narrow)
}

test "one gap over half a meter is enough to disagree, wherever it is" {
  (odd_one, sign) = (each(0, 17, 39), each(-1.0, 1.0))
  for (size, verdict) in [(0.5, Verdict.agree), (0.501, :disagree)] {
    gaps = List.filled_by(40, i => {
      Gap {
        x: F64(5 * i),
        left: 100.0,
        right: if i == odd_one { 100.0 + sign * size } else { 100.0 },
      }
    })

    overlap = Overlap { gaps, sounding_gaps: [] }
    expect overlap.verdict() == verdict and overlap.widest_gap()?.x == F64(5 * odd_one)
  }
}

test "a depth is read off the line between two soundings, whichever comes first" {
  (a, b) = (Point { x: 10.0, depth: 100.0 }, Point { x: 18.0, depth: 96.0 })
  expect depth_between(a, b, 12.0) == 99.0 and depth_between(b, a, 12.0) == 99.0
  expect depth_between(a, a, 10.0) == 100.0
}

// The page says that the passes are never more than this far apart.
test "nowhere in the overlap is there a gap wider than the widest" (
  water: Profile,
  assumed: Profile,
  half_spacing: HalfSpacing,
  hill: (ShipX, HillHeight),
) {
  mound = Mound { x: F64(hill.0), height: F64(hill.1), width: 70.0 }
  sea = Sea { water, seabed: Seabed { mounds: [mound] } }
  left = Swath(sonar.ping(sea, -half_spacing), assumed)
  right = Swath(sonar.ping(sea, half_spacing), assumed)
  widest = Overlap(left, right).widest_gap() else return
  for x in List.filled_by(1601, half_meters => F64(half_meters) / 2.0 - 400.0) {
    if depth_at(left, x) is some(a) and depth_at(right, x) is some(b) {
      expect (a - b).abs() <= widest.size() + 1e-9
    }
  }
}
