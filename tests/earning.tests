import ../tulips { Garden }
import ../weather { Weather }
import ./helpers { buy_and_plant, day_at, october_garden, pass_until, row_from, spot_at }

// Each plant has just come up, with one leaf of 598 mm², since it's too light to lose any in
// winter.
fn seedlings_at(xs: [Int]) -> Garden {
  var garden = october_garden()
  for x in xs { _ = buy_and_plant(edit garden, 999, spot_at(x, depth: 10)) }
  while garden.record(0).stage is :waiting { garden.pass_day(day_at(50)) }
  garden
}

fn earned_in_a_day(edit garden: Garden, outdoors: Int) -> Int {
  before = garden.record(0).earnings
  garden.pass_day(Weather { outdoors, shed: 170, sunshine: 880 })
  garden.record(0).earnings - before
}

test "a day's earnings follow from the leaves, the light and the shade" {
  // In full light it would be 59.8 mg. A neighbor 6 cm away casts three quarters of its leaf.
  (neighbors, x, earned) = each((0, 0, 58), (9, 0, 48), (9, 6, 50), (9, -12, 58))
  var garden = seedlings_at([0] + List.filled(neighbors, x))
  expect earned_in_a_day(edit garden, 100) == earned
}

test "frost earns nothing, and takes nothing away" {
  var garden = seedlings_at([0])
  expect earned_in_a_day(edit garden, 1) == 58
  expect earned_in_a_day(edit garden, each(0, -900)) == 0
}

test "a neighbor that has been mown or lifted casts no shade" {
  var garden = seedlings_at([0, 1, 2])
  garden.cut_leaves(1, 1)
  _ = garden.lift(row_from(2, 2))
  expect earned_in_a_day(edit garden, 100) == 58
}

test "a seed pod takes a third" {
  var garden = october_garden()
  id = buy_and_plant(edit garden)
  pass_until(edit garden, 2028, 5, 15)
  with_pod = earned_in_a_day(edit garden, 100)
  garden.cut_flower(id)
  without = earned_in_a_day(edit garden, 100)
  expect without > 1000 and with_pod == without - without / 3
}
