// Places in the caller's drawing of the garden.

// Where a bulb lies, in centimeters.
pub data Spot {
  // x and y are measured from any point that the caller likes, up to 100 km either way.
  x: Int,
  y: Int,
  // From 1 to 100. Tulips are usually planted at about 15.
  depth: Int,
}

const max_distance = 10_000_000

pub fn Spot.is_valid(self) -> Bool {
  -max_distance <= @x <= max_distance and -max_distance <= @y <= max_distance and 1 <= @depth <= 100
}

// A rectangle of ground, in the same centimeters as a Spot. It includes its edges.
pub data Area { min_x: Int, min_y: Int, max_x: Int, max_y: Int }

pub fn Area.is_valid(self) -> Bool { @min_x <= @max_x and @min_y <= @max_y }

pub fn Area.contains(self, spot: Spot) -> Bool {
  @min_x <= spot.x <= @max_x and @min_y <= spot.y <= @max_y
}
