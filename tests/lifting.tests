import ../spot { Area }
import ../tulips { Garden, Harvest }
import ./helpers {
  buy_and_plant, date, daughter_weights, day_at, garden_of, october_garden, pass_plain_days_until,
  pass_until, row_from, spot_at, sunny_day_at,
}

test "lifting sorts the daughters into piles, once" {
  var garden = october_garden()
  _ = buy_and_plant(edit garden)
  pass_until(edit garden, 2028, 7, 1)
  expect garden.lift(row_from(0, 0)) == Harvest { display: [1], growing_on: [2, 3] }
  expect garden.lift(row_from(0, 0)) == Harvest { display: [], growing_on: [] }
}

test "an area includes its edges, and a bulb of just the flowering weight is for display" {
  var garden = october_garden()
  for (x, weight) in [(9, 35_000), (10, 15_000), (20, 14_999), (21, 35_000)] {
    _ = buy_and_plant(edit garden, weight, spot_at(x))
  }

  expect garden.lift(row_from(10, 20)) == Harvest { display: [1], growing_on: [2] }
  expect garden.records().map(bulb => bulb.spot is none) == [false, true, true, false]
}

test "lifting a plant that's still green gives smaller daughters" {
  var garden = october_garden()
  early = buy_and_plant(edit garden)
  late = buy_and_plant(edit garden, 35_000, spot_at(50))
  pass_until(edit garden, 2028, 4, 1)
  expect garden.lift(row_from(0, 0)) == Harvest { display: [2], growing_on: [] }
  pass_until(edit garden, 2028, 7, 1)
  expect daughter_weights(garden, early).sum() * 3 < daughter_weights(garden, late).sum()
  expect garden.blooms(2028).map(bloom => bloom.bulb) == [late]
}

test "a plant that's lifted green is for display from the day that it has the flowering weight" {
  var garden = october_garden()
  id = buy_and_plant(edit garden)
  pass_until(edit garden, 2028, 3, 11)
  while garden.record(id).stage is :in_leaf {
    food = garden.record(id).reserves + garden.record(id).earnings
    var lifted = copy garden
    expect lifted.lift(row_from(0, 0)).display.has(1) == (food >= 15_000)
    garden.pass_day(day_at(100))
  }
}

test "a plant that's lifted as it comes up leaves a daughter if it has 300 mg" {
  // The shoot takes 400 mg, and the leaves half of the rest.
  (weight, daughters) = each((998, 0), (999, 1))
  var garden = october_garden()
  id = buy_and_plant(edit garden, weight, spot_at(0, depth: 10))
  while garden.record(id).stage is :waiting { garden.pass_day(day_at(50)) }
  expect garden.lift(row_from(0, 0)).growing_on.size == daughters
  expect daughter_weights(garden, id).sum() == 300 * daughters
}

test "a bulb that's moved in winter keeps its cold" {
  var garden = october_garden()
  id = buy_and_plant(edit garden)
  pass_until(edit garden, 2028, 1, 15)
  _ = garden.lift(row_from(0, 0))
  garden.plant(id, spot_at(50))
  pass_until(edit garden, 2028, 5, 1)
  expect garden.blooms(2028).size == 1
}

test "a bulb that's lifted in March keeps its warmth, and can come up in frost if it's set higher" {
  var garden = garden_of([spot_at(0)])
  pass_plain_days_until(edit garden, 2028, 3, 1)
  expect garden.lift(row_from(0, 0)) == Harvest { display: [0], growing_on: [] }
  for day in [1, 11] {
    pass_plain_days_until(edit garden, 2028, 3, day)
    expect (garden.record(0).cold_days, garden.record(0).warmth) == (121, 1450)
  }

  garden.plant(0, spot_at(0, depth: 5))
  garden.pass_day(sunny_day_at(-50))
  bulb = garden.record(0)
  expect (bulb.stage, bulb.flower, bulb.cold_days) == (:in_leaf, :bud, 122)
  pass_plain_days_until(edit garden, 2028, 7, 1)
  expect garden.record(0).bloom == date(2028, 4, 4)
  expect daughter_weights(garden, 0) == [32_290, 10_090, 8072]
}

test "with room and cold, the display pile is exactly what flowers next spring" {
  var garden = october_garden()
  _ = buy_and_plant(edit garden)
  for year in 2028..2032 {
    pass_until(edit garden, year, 7, 1)
    harvest = garden.lift(row_from(0, 10_000))
    pass_until(edit garden, year, 10, 15)
    for i, id in harvest.display + harvest.growing_on { garden.plant(id, spot_at(12 * i)) }
    pass_until(edit garden, year + 1, 6, 1)
    expect garden.blooms(year + 1).map(bloom => bloom.bulb).sorted() == harvest.display
  }

  expect garden.blooms(2032).size > 10
}

test "an area that's inside out is refused" {
  var garden = october_garden()
  area = each(row_from(1, 0), Area { min_x: 0, min_y: 1, max_x: 0, max_y: 0 })
  expect garden.lift(area) fails :bad_area
}

// Grows a row of three bulbs until the first morning of a month in 2028.
fn row_of_three(month: Int) -> Garden {
  var garden = october_garden()
  for x in [0, 12, 24] { _ = buy_and_plant(edit garden, 35_000, spot_at(x)) }
  pass_plain_days_until(edit garden, 2028, month, 1)
  garden
}

test "a bulb that's moved is lifted from its new spot, and not from its old one" {
  var garden = row_of_three(7)
  expect garden.lift(row_from(24, 24)) == Harvest { display: [9], growing_on: [10, 11] }
  expect garden.lift(row_from(0, 0)) == Harvest { display: [3], growing_on: [4, 5] }
  garden.plant(3, spot_at(24))
  expect garden.lift(row_from(0, 0)) == Harvest { display: [], growing_on: [] }
  expect garden.lift(row_from(12, 24)) == Harvest { display: [3, 6], growing_on: [7, 8] }
}

test "the daughters of plants in leaf are numbered in the order of the lifts" {
  var garden = row_of_three(5)
  expect garden.lift(row_from(24, 24)) == Harvest { display: [3], growing_on: [4, 5] }
  expect garden.lift(row_from(0, 12)) == Harvest { display: [6, 9], growing_on: [7, 8, 10, 11] }
  for (id, mother) in [(3, 2), (6, 0), (9, 1)] {
    expect garden.record(id).mother == mother and garden.record(id).weight == 25_824
  }
}
