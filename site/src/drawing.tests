import ./job { Job }
import ./pair
import ./profile { Profile }
import ./sites
import ./sonar { Sea }
import ./swath { Swath }

fn fits(swath: Swath, half_width: Int) -> Bool {
  swath.soundings().all(
    found => found.point.x.abs() <= F64(half_width) and 0.0 <= found.point.depth < F64(deepest)
  )
}

test "no sounding falls off the picture of one pass" (water: Profile, assumed: Profile) {
  expect fits(Swath(sonar.ping(Sea { water }, 0), assumed), reach)
}

test "the deepest frowns fit the picture" {
  water = each(
    profile.uniform(fastest),
    Profile([1450, 1525, 1497, 1534, 1550, 1500]),
    Profile([1519, 1550, 1550, 1550, 1550, 1550]),
  )
  readings = sonar.ping(Sea { water }, 0)
  expect fits(Swath(readings, profile.uniform(slowest)), reach)
}

test "no sounding falls off the picture of two passes" {
  var work = Job(sites.all[each(0..3)])
  work.assume(profile.uniform(each(slowest, 1500, fastest)))
  work.space(each(pair.closest, pair.farthest))
  passes = work.passes()
  expect [passes.left, passes.right].all(pass => fits(pass.swath, reach + work.spacing / 2))
}

test "cold water is blue, and warm water is red" {
  expect water_color(1450.0) == Color { red: 7, green: 32, blue: 68 }
  expect water_color(1460.0) == Color { red: 8, green: 53, blue: 95 }
  expect water_color(1550.0) == Color { red: 186, green: 74, blue: 56 }
}
