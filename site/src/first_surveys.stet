// The surveys that round 1 begins with, one for each answer.
import ./fault { Truth }
import ./profile { Profile }
import ./seabed { Mound, Seabed }
import ./sonar { Sea }

const even_water = profile.uniform(1500)
const warm_above = Profile([1512, 1506, 1494, 1486, 1482, 1480])
const warm_below = Profile([1490, 1494, 1500, 1504, 1506, 1506])

fn valley(depth: F64, width: F64) -> Seabed {
  Seabed { mounds: [Mound { x: 0.0, height: -depth, width }] }
}

pub fn all() -> List<Truth> {
  [
    Truth { sea: Sea { water: even_water }, fault: some(:profile(8)) },
    Truth { sea: Sea { water: warm_above, seabed: valley(12.0, 220.0) }, fault: none },
    Truth { sea: Sea { water: even_water }, fault: some(:tilt(0.8)) },
    Truth { sea: Sea { water: warm_above }, fault: some(:tide(2.5)) },
    Truth {
      sea: Sea { water: warm_below, seabed: valley(18.0, 200.0) },
      fault: some(:profile(-10)),
    },
  ]
}
