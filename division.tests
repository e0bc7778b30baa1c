fn tulip(max_offsets: Int, flowering_weight: Milligrams = 15_000) -> Variety {
  Variety { tag: 0, flowering_weight, cold_days: 98, warmth_to_bloom: 300, max_offsets }
}

expect divide(299, tulip(2), 15).is_empty()
expect divide(300, tulip(2), 15) == [300]
expect divide(11_999, tulip(2), 15) == [11_999]
expect divide(12_000, tulip(2), 15) == [9600, 2400]
expect divide(60_000, tulip(2), 15) == [38_400, 12_000, 9600]
expect divide(60_000, tulip(0), 15) == [60_000]

test "no offset takes the replacement below its flowering weight" {
  expect divide(14_999, tulip(2), 15) == [12_000, 2999]
  expect divide(15_000, tulip(2), 15) == [15_000]
  expect divide(18_748, tulip(2), 15) == [18_748]
  expect divide(18_749, tulip(2), 15) == [15_000, 3749]
}

test "a mother makes the offsets that she can spare, and then stops" {
  expect divide(23_435, tulip(2), 10) == [18_748, 4687]
  expect divide(23_436, tulip(2), 10) == [15_000, 4687, 3749]
}

test "a shallow bulb makes more offsets than a deep one" {
  expect divide(30_000, tulip(5), 5).size == 4
  expect divide(30_000, tulip(5), 30).size == 2
}

type Offsets = Int where 0 <= it <= 5
type Depth = Int where 1 <= it <= 100
type Weight = Int where 1 <= it <= 1_000_000

test "daughters come heaviest first, and none is too light" (
  food: u32,
  most: Offsets,
  flowering_weight: Weight,
  depth: Depth,
) {
  weights = divide(food, tulip(most, flowering_weight), depth)
  expect weights.size <= most + 1
  expect weights.reversed().is_sorted()
  expect weights.all(weight => weight >= 300)
}
