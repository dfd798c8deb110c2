// The real seabed. Only the echoes and the drawings may use it, since a surveyor can't see it.
import ./ray { Point }

// This is private, since package.stet can't limit who reads a constant.
const plain_depth = 100.0

// A bell-shaped rise in the seabed, or a hollow if its height is negative.
pub data Mound { x: F64, height: F64, width: F64 }

// With no mounds, it's a flat plain.
pub data Seabed { mounds: List<Mound> = [] }

pub fn Seabed.depth_at(self, x: F64) -> F64 {
  var depth = plain_depth
  for mound in @mounds {
    distance = (x - mound.x) / mound.width
    depth -= mound.height * (-distance * distance).exp()
  }

  depth
}

pub fn Seabed.covers(self, point: Point) -> Bool { point.depth >= @depth_at(point.x) }
