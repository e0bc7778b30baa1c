import ../tulips { Garden, Harvest }
import ../weather { Weather }
import ./helpers {
  buy_and_plant, date, day_at, favorite, october_garden, pass_days, pass_until, row_from, spot_at,
  sunny_day_at,
}

test "a day is cold at 9 degrees or below, wherever the bulb lies" {
  var garden = october_garden()
  planted = buy_and_plant(edit garden)
  stored = garden.buy(favorite, 35_000)
  pass_days(edit garden, 3, Weather { outdoors: 90, shed: 91, sunshine: 0 })
  pass_days(edit garden, 5, Weather { outdoors: 91, shed: 50, sunshine: 0 })
  pass_days(edit garden, 1, Weather { outdoors: -150, shed: 170, sunshine: 0 })
  expect garden.record(planted).cold_days == 4
  expect garden.record(stored).cold_days == 5
}

test "cold doesn't count until September" {
  var garden = Garden.new(2027, 8, 1)
  id = buy_and_plant(edit garden)
  pass_days(edit garden, 33, day_at(50))
  expect garden.record(id).cold_days == 2
}

test "a bud needs the variety's weight and its cold, to the milligram and the day" {
  (weight, cold_days, flower) = each(
    (15_000, 98, "bud"),
    (15_000, 97, "too_little_cold"),
    (14_999, 98, "too_small"),
    (14_999, 97, "too_small"),
  )

  var garden = october_garden()
  id = buy_and_plant(edit garden, weight)
  pass_days(edit garden, cold_days, day_at(50))
  pass_days(edit garden, 50, day_at(100))
  expect garden.record(id).stage == :in_leaf
  expect garden.record(id).flower.name == flower
}

test "sprouting spends reserves on the shoot, the leaves and the flower" {
  var garden = october_garden()

  // It's too light to lose any in winter.
  id = buy_and_plant(edit garden, 999, spot_at(0, depth: 10))
  large = buy_and_plant(edit garden, 35_000, spot_at(100))
  pass_until(edit garden, 2028, 3, 20)
  small = garden.record(id)
  expect (small.reserves, small.leaves, small.leaf_area) == (300, 1, 598)

  // The flower took as much as is left, and the leaves took twice that.
  bulb = garden.record(large)
  expect bulb.leaves == 4 and bulb.reserves == (bulb.leaf_area / 2 + 1).ceil_div(2)
}

test "a deeper bulb comes up later, and a tiny one never does" {
  var garden = october_garden()
  shallow = buy_and_plant(edit garden, 35_000, spot_at(0, depth: 10))
  deep = buy_and_plant(edit garden, 35_000, spot_at(100, depth: 30))
  tiny = buy_and_plant(edit garden, 1000, spot_at(200, depth: 30))
  pass_until(edit garden, 2028, 3, 15)
  expect (garden.record(shallow).stage, garden.record(deep).stage) == (:in_leaf, :waiting)
  pass_until(edit garden, 2028, 4, 1)
  expect (garden.record(deep).stage, garden.record(tiny).stage) == (:in_leaf, :too_deep)
}

test "a bulb that's planted in February only flowers if it was kept cold" {
  (shed, flower) = each((50, "open"), (170, "too_little_cold"))
  var garden = october_garden()
  id = garden.buy(favorite, 35_000)
  pass_days(edit garden, 120, Weather { outdoors: 50, shed, sunshine: 100 })
  garden.plant(id, spot_at(0))
  pass_until(edit garden, 2028, 5, 1)
  expect garden.record(id).flower.name == flower
}

test "a bulb that's left in the shed all spring dies" {
  var garden = october_garden()
  id = garden.buy(favorite, 35_000)
  pass_until(edit garden, 2028, 5, 31)
  expect garden.record(id).stage == :waiting
  pass_until(edit garden, 2028, 6, 1)
  expect garden.record(id).stage == :missed_spring
  expect garden.plant(id, spot_at(0)) fails :not_in_shed
}

test "a bulb that's bought on 30 April and never planted is dead on the morning of 1 June" {
  var garden = Garden.new(2028, 4, 30)
  id = garden.buy(favorite, 35_000)
  pass_days(edit garden, 31, sunny_day_at(150))
  expect garden.date() == date(2028, 5, 31) and garden.record(id).stage == :waiting
  garden.pass_day(sunny_day_at(150))
  expect garden.record(id).stage == :missed_spring
  expect garden.plant(id, spot_at(0)) fails :not_in_shed
}

// Bulb 0 was bought on 30 April and planted on the given day of May, and it's now 31 May.
fn garden_planted_in_may(day: Int) -> Garden {
  var garden = Garden.new(2028, 4, 30)
  id = garden.buy(favorite, 35_000)
  pass_days(edit garden, day, sunny_day_at(150))
  garden.plant(id, spot_at(0))
  pass_days(edit garden, 31 - day, sunny_day_at(150))
  garden
}

test "a bulb that hasn't sprouted by 31 May is in no pile on 1 June" {
  var garden = garden_planted_in_may(9)
  garden.pass_day(sunny_day_at(150))
  expect garden.date() == date(2028, 6, 1) and garden.record(0).stage == :missed_spring
  expect garden.lift(row_from(0, 0)) == Harvest { display: [], growing_on: [] }
}

test "lifting on 31 May still sorts by weight alone" {
  var garden = garden_planted_in_may(9)
  expect garden.lift(row_from(0, 0)) == Harvest { display: [0], growing_on: [] }
}

test "a bulb that sprouts on 31 May lives" {
  var garden = garden_planted_in_may(8)
  expect garden.record(0).stage == :waiting
  garden.pass_day(sunny_day_at(150))
  expect garden.record(0).stage == :in_leaf
}

test "31 May counts as usual for a bulb that misses its spring" {
  var garden = garden_planted_in_may(9)
  before = garden.record(0)
  garden.pass_day(day_at(50))
  after = garden.record(0)
  expect (after.cold_days, after.warmth) == (before.cold_days + 1, before.warmth + 50)
  expect after.reserves == before.reserves - before.reserves / 1000
}

test "whatever day a bulb is bought on, it lives to the end of the spring that it's meant for" {
  bought = each(date(2028, 1, 1).through(date(2028, 12, 31)))
  is_planted = each(false, true)
  spring = if bought <= date(2028, 4, 30) { 2028 } else { 2029 }
  wakes = max(bought, date(spring - 1, 9, 1))

  var garden = Garden.new(bought.year, bought.month, bought.day)
  id = garden.buy(favorite, 35_000)
  if is_planted { garden.plant(id, spot_at(0)) }

  // Until it wakes, neither warmth nor cold does anything for it.
  while garden.date() < wakes {
    garden.pass_day(Weather { outdoors: 90, shed: 90, sunshine: 0 })
  }

  expect (garden.record(id).cold_days, garden.record(id).warmth) == (0, 0)

  // Frost keeps it from sprouting, so that it waits for as long as it can.
  days = wakes.through(date(spring, 5, 31)).size
  pass_days(edit garden, days - 1, Weather { outdoors: 0, shed: 0, sunshine: 0 })
  expect garden.record(id).stage == :waiting
  garden.pass_day(Weather { outdoors: 0, shed: 0, sunshine: 0 })
  expect (garden.record(id).stage, garden.record(id).cold_days) == (:missed_spring, days)
}

test "a dead bulb stays dead, through later springs and a lifting" {
  var garden = october_garden()
  _ = buy_and_plant(edit garden, 1000, spot_at(0, depth: 30))
  _ = garden.buy(favorite, 35_000)
  pass_until(edit garden, 2028, 6, 2)
  dead = copy garden.records()
  expect dead.map(bulb => bulb.stage) == [:too_deep, :missed_spring]
  pass_until(edit garden, 2029, 3, 1)
  _ = garden.lift(row_from(0, 0))
  expect garden.plant(each(0, 1), spot_at(0)) fails :not_in_shed
  pass_until(edit garden, 2030, 7, 1)
  expect garden.records() == dead
}

test "impossible weather is refused, and the day doesn't pass" {
  var garden = october_garden()
  (outdoors, shed, sunshine) =
    each((-901, 0, 0), (601, 0, 0), (0, -901, 0), (0, 601, 0), (0, 0, -1), (0, 0, 1441))

  expect garden.pass_day(Weather { outdoors, shed, sunshine }) fails :bad_weather
  expect garden.date() == date(2027, 10, 15)
}

test "the calendar's last day can't pass" {
  var garden = Garden.new(9999, 12, 31)
  expect garden.pass_day(day_at(50)) fails :calendar_ended
}
