import ../weather { Weather }
import ./helpers {
  buy_and_plant, daughter_weights, day_at, favorite, october_garden, pass_days, pass_until, spot_at,
}

test "a good bulb leaves a replacement of about its own size, and two offsets" {
  var garden = october_garden()
  id = buy_and_plant(edit garden, 35_000, spot_at(40))
  pass_until(edit garden, 2028, 7, 1)
  mother = garden.record(id)
  expect (mother.stage, mother.first_daughter, mother.daughter_count) == (:spent, 1, 3)
  expect daughter_weights(garden, id).map(weight => weight / 1000) == [39, 12, 9]
  expect daughter_weights(garden, id).sum() == mother.reserves + mother.earnings
  for daughter in garden.records()[1..] {
    expect (daughter.variety, daughter.spot, daughter.stage) == (favorite, spot_at(40), :resting)
  }
}

test "a daughter has to get a winter's cold of her own" {
  var garden = october_garden()
  _ = buy_and_plant(edit garden)
  pass_until(edit garden, 2028, 9, 1)
  pass_days(edit garden, 270, day_at(110))
  expect garden.record(1).flower == :too_little_cold
}

test "a small offset grows for two springs, and flowers in the third" {
  var garden = october_garden()
  _ = buy_and_plant(edit garden, 3000)
  pass_until(edit garden, 2030, 7, 1)
  expect [2028, 2029, 2030].map(year => garden.blooms(year).size) == [0, 0, 1]
}

test "daughters that form early don't sprout in the same spring" {
  var garden = october_garden()
  _ = buy_and_plant(edit garden)
  pass_until(edit garden, 2028, 2, 1)
  pass_days(edit garden, 120, day_at(400))
  expect garden.records().map(bulb => bulb.stage) == [:spent, :resting, :resting, :resting]
}

test "leaves that earn nothing die down in August, and pass on only the reserves" {
  var garden = october_garden()
  id = buy_and_plant(edit garden)
  pass_until(edit garden, 2028, 3, 11)
  pass_days(edit garden, 143, Weather { outdoors: -10, shed: 170, sunshine: 600 })
  expect garden.record(id).stage == :in_leaf
  garden.pass_day(day_at(-10))
  expect daughter_weights(garden, id) == [garden.record(id).reserves]
}
