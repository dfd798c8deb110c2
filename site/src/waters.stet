// Some kinds of water to start from.
import ./profile { Profile }

pub table Season | label: Str      | water: Profile {
  spring         | "Spring"        | Profile([1520, 1506, 1478, 1468, 1464, 1462])
  summer         | "Heat wave"     | Profile([1546, 1544, 1538, 1522, 1506, 1496])
  mixed          | "After a storm" | Profile([1496, 1496, 1496, 1496, 1496, 1496])
  melt           | "Meltwater"     | Profile([1450, 1484, 1522, 1540, 1532, 1516])
}

// This was measured late last summer, and the ship is still using it.
pub const outdated = Profile([1532, 1530, 1520, 1500, 1486, 1480])
