import ../tulips { Bloom }
import ../variety { Variety }
import ./helpers {
  buy_and_plant, date, day_at, favorite, october_garden, pass_days, pass_until, spot_at,
}

test "in a Dutch year, the favorite opens in April and drops its petals in May" {
  // It sprouts on 10 March, and 21 days at 6.5 °C and 17 at 9.8 °C make its 300 degree-days.
  var garden = october_garden()
  id = buy_and_plant(edit garden)
  pass_until(edit garden, 2028, 4, 30)
  expect garden.blooms(2028) == [Bloom { bulb: id, date: date(2028, 4, 17) }]
  expect garden.blooms(each(2027, 2029)).is_empty()
  expect garden.record(id).flower == :open
  pass_until(edit garden, 2028, 5, 15)
  expect garden.record(id).flower == :seed_pod
}

test "a bloom date is the day whose weather opened the bud" {
  var garden = october_garden()
  id = buy_and_plant(edit garden)
  pass_until(edit garden, 2028, 3, 11)

  // Frost adds no warmth, and the bud stays shut a tenth of a degree-day short of its 300.
  pass_days(edit garden, 9, day_at(300))
  garden.pass_day(day_at(299))
  pass_days(edit garden, 3, day_at(-50))
  expect garden.record(id).flower == :bud and garden.blooms(2028).is_empty()
  garden.pass_day(day_at(1))
  expect garden.record(id).flower == :open
  expect garden.blooms(2028) == [Bloom { bulb: id, date: date(2028, 3, 24) }]
}

test "blooms are listed by date, and then by number" {
  var garden = october_garden()
  for id, warmth_to_bloom in [450, 200, 450, 200] {
    garden.plant(garden.buy(Variety { ..favorite, warmth_to_bloom }, 35_000), spot_at(50 * id))
  }

  pass_until(edit garden, 2028, 6, 1)
  expect garden.blooms(2028).map(bloom => bloom.bulb) == [1, 3, 0, 2]
}

test "after a winter with no cold, there are only leaves" {
  var garden = october_garden()
  id = buy_and_plant(edit garden)
  pass_days(edit garden, 200, day_at(110))
  expect garden.record(id).leaves == 1
  expect garden.blooms(2028).is_empty()
}

test "cold that comes after sprouting is too late" {
  var garden = october_garden()
  id = buy_and_plant(edit garden)
  pass_days(edit garden, 125, day_at(250))
  expect garden.record(id).stage == :in_leaf
  pass_days(edit garden, 100, day_at(50))
  expect garden.record(id).cold_days == 0
  expect garden.blooms(2028).is_empty()
}
