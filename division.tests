expect divide(299, 2, 15).is_empty()
expect divide(300, 2, 15) == [300]
expect divide(11_999, 2, 15) == [11_999]
expect divide(12_000, 2, 15) == [9600, 2400]
expect divide(60_000, 2, 15) == [38_400, 12_000, 9600]
expect divide(60_000, 0, 15) == [60_000]

test "a shallow bulb makes more offsets than a deep one" {
  expect divide(30_000, 5, 5).size == 4
  expect divide(30_000, 5, 30).size == 2
}

type Offsets = Int where 0 <= it <= 5
type Depth = Int where 1 <= it <= 100

test "daughters come heaviest first, and none is too light" (
  food: u32,
  most: Offsets,
  depth: Depth,
) {
  weights = divide(food, most, depth)
  expect weights.size <= most + 1
  expect weights.reversed().is_sorted()
  expect weights.all(weight => weight >= 300)
}
