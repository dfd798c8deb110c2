// The places to survey. Each has a sea that's hidden from the trainee, and a profile that's stale.
import ./profile { Profile }
import ./seabed { Mound, Seabed }
import ./sonar { Sea }

// The sea is private, since package.stet can limit who calls a function but not who reads a field.
pub type Site {
  pub readonly name: Text,
  pub readonly story: Text,
  pub readonly moral: Text,
  sea: Sea,
  pub readonly stale: Profile,
}

pub fn Site.real_sea(self) -> Sea { @sea }

pub const all: List<Site> = [
  Site {
    name: "Cable route",
    story: "A cable is to be laid here, and the profile is three weeks old.",
    moral: "The ridges along each pass's edges were never there, so the cable can run straight.",
    sea: Sea {
      water: Profile([1508, 1502, 1488, 1480, 1477, 1476]),
      seabed: Seabed {
        mounds: [
          Mound { x: -260.0, height: 2.5, width: 110.0 },
          Mound { x: 240.0, height: -2.0, width: 140.0 },
        ],
      },
    },
    stale: Profile([1524, 1522, 1510, 1494, 1482, 1476]),
  },
  Site {
    name: "Sand banks",
    story: "Ships need to know how high these banks are. The profile is from before the summer.",
    moral: "The banks were real, but the stale profile had them at the wrong depths.",
    sea: Sea {
      water: Profile([1532, 1528, 1512, 1496, 1488, 1486]),
      seabed: Seabed {
        mounds: [
          Mound { x: -270.0, height: 9.0, width: 70.0 },
          Mound { x: -40.0, height: 12.0, width: 80.0 },
          Mound { x: 190.0, height: 7.0, width: 70.0 },
        ],
      },
    },
    stale: Profile([1494, 1490, 1486, 1484, 1482, 1482]),
  },
  Site {
    name: "Old valley",
    story: "A glacier once ran through here, so not every curve is a mistake.",
    moral: "This seabed really does smile, and the stale profile was flattening it. Aim for agreement, not for flatness.",
    sea: Sea {
      water: Profile([1516, 1512, 1504, 1500, 1502, 1504]),
      seabed: Seabed {
        mounds: [
          Mound { x: 0.0, height: -24.0, width: 300.0 },
          Mound { x: 0.0, height: 18.0, width: 3000.0 },
        ],
      },
    },
    stale: Profile([1510, 1496, 1482, 1474, 1472, 1472]),
  },
]
