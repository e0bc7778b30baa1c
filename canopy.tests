fn at(x: Int, y: Int) -> Spot { Spot { x, y, depth: 15 } }

test "shade fades with distance, and ends at 12 cm" {
  var canopy = Canopy.new()
  canopy.add(at(0, 0), 1440)
  expect [0, 6, 11, 12].map(x => canopy.shade_at(at(x, 0))) == [1440, 1080, 230, 0]
  expect canopy.shade_at(at(-8, -8)) == 160
}

test "shade is rounded down once for each point, and not for each plant" {
  var canopy = Canopy.new()
  for x in [6, 6, -6] { canopy.add(at(x, 0), 2) }
  expect canopy.shade_at(at(0, 0)) == 3 + 1
}

type Near = Int where -20 <= it <= 20

test "the squares give the same shade as looking at every plant" (
  plants: [(Near, Near, u8)],
  x: Near,
  y: Near,
) {
  var canopy = Canopy.new(), expected = 0
  for (plant_x, plant_y, size) in plants {
    // An area that's a multiple of 144 leaves nothing to round.
    canopy.add(at(plant_x, plant_y), Int(size) * 144)
    expected += Int(size) * max(0, 144 - (plant_x - x).pow(2) - (plant_y - y).pow(2))
  }

  expect canopy.shade_at(at(x, y)) == expected
}
