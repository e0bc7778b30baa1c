// Places in the caller's drawing of the garden.

// Where a bulb lies, in centimeters.
pub data Spot {
  // x and y are measured from any point that the caller likes, up to 100 km either way.
  x: Int,
  y: Int,
  // From 1 to 100. Tulips are usually planted at about 15.
  depth: Int,
}

const max_distance = 10_000_000

pub fn Spot.is_valid(self) -> Bool {
  -max_distance <= @x <= max_distance and -max_distance <= @y <= max_distance and 1 <= @depth <= 100
}
