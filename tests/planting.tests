import ../spot { Spot }
import ../tulips { Bloom, Garden }
import ../variety { Variety }
import ./helpers {
  buy_and_plant, date, favorite, october_garden, pass_days, pass_season, spot_at, sunny_day_at,
}

test "a garden can begin on any real day, and on no other" {
  (year, month, day) = each((0, 1, 1), (2000, 2, 29), (2028, 2, 29), (9999, 12, 31))
  expect Garden.new(year, month, day).date() == date(year, month, day)
  expect Garden.new(each(2027, 2100), 2, 29) fails :bad_date
  expect Garden.new(each(-1, 10_000), 1, 1) fails :bad_date
  expect Garden.new(2027, each(0, 13), 1) fails :bad_date
  expect Garden.new(2027, 4, each(0, 31)) fails :bad_date
}

test "bought bulbs are numbered in order, and stay in the shed until they're planted" {
  var garden = october_garden()
  expect garden.buy(favorite, 35_000) == 0
  expect garden.buy(favorite, 20_000) == 1
  garden.plant(1, spot_at(30))
  expect garden.records().map(bulb => bulb.weight) == [35_000, 20_000]
  expect garden.record(0).spot is none
  expect garden.record(1).spot == spot_at(30)
}

test "a bulb is awake when it's bought, except from May to August" {
  (month, day, stage) = each(
    (4, 30, "waiting"),
    (5, 1, "resting"),
    (5, 31, "resting"),
    (6, 1, "resting"),
    (8, 31, "resting"),
    (9, 1, "waiting"),
  )

  var garden = Garden.new(2028, month, day)
  expect garden.record(garden.buy(favorite, 35_000)).stage.name == stage
}

test "a bulb that's bought on 31 May for the autumn flowers next spring" {
  var garden = Garden.new(2028, 5, 31)
  id = garden.buy(favorite, 35_000)
  expect garden.record(id).stage == :resting
  while garden.date() < date(2028, 10, 15) { garden.pass_day(sunny_day_at(150)) }
  garden.plant(id, spot_at(0))
  pass_season(edit garden)
  expect garden.blooms(2029) == [Bloom { bulb: id, date: date(2029, 3, 29) }]
}

test "a bulb that's bought and planted on 1 May rests until September" {
  var garden = Garden.new(2028, 5, 1)
  id = buy_and_plant(edit garden)
  pass_days(edit garden, 123, sunny_day_at(150))
  bulb = garden.record(id)
  expect garden.date() == date(2028, 9, 1)
  expect (bulb.stage, bulb.cold_days, bulb.warmth) == (:resting, 0, 0)
  garden.pass_day(sunny_day_at(50))
  expect (garden.record(id).stage, garden.record(id).cold_days) == (:waiting, 1)
}

test "a bulb can't be planted twice, or before it's bought" {
  var garden = october_garden()
  garden.plant(garden.buy(favorite, 35_000), spot_at(0))
  expect garden.plant(0, spot_at(30)) fails :not_in_shed
  expect garden.plant(each(-1, 1), spot_at(30)) fails :unknown_bulb
}

test "a weight that's out of range is refused" {
  var garden = october_garden()
  expect garden.buy(favorite, each(-1, 0, 1_000_001)) fails :bad_weight
  expect garden.buy(favorite, each(1, 1_000_000)) == 0
}

test "a trait that's out of range is refused" {
  var garden = october_garden()
  variety = each(
    Variety { ..favorite, flowering_weight: 0 },
    Variety { ..favorite, flowering_weight: 1_000_001 },
    Variety { ..favorite, cold_days: -1 },
    Variety { ..favorite, cold_days: 366 },
    Variety { ..favorite, warmth_to_bloom: 0 },
    Variety { ..favorite, warmth_to_bloom: 1001 },
    Variety { ..favorite, max_offsets: -1 },
    Variety { ..favorite, max_offsets: 6 },
  )

  expect garden.buy(variety, 35_000) fails :bad_variety
}

test "a spot that's out of range is refused" {
  var garden = october_garden()
  id = garden.buy(favorite, 35_000)
  spot = each(spot_at(0, depth: 0), spot_at(0, depth: 101), spot_at(10_000_001), Spot {
    x: 0,
    y: Int.min_value(),
    depth: 15,
  })

  expect garden.plant(id, spot) fails :bad_spot
}
