import time { Date }
import ../tulips { Bloom, Garden }
import ../variety { Variety }
import ../weather { Weather }
import ./helpers {
  date, daughter_weights, pass_days, plain_day, row_from, spot_at, sunny_day_at, tagged,
}

fn january_garden() -> Garden { Garden.new(2028, 1, 1) }

// Plants bulb 0 and passes plain days until 1 July, of which the first few are cold.
// Returns the day on which it sprouted. 2 March is the 62nd.
fn grow(edit garden: Garden, cold_days: Int = 62) -> Date? {
  garden.plant(0, spot_at(0))
  var sprouted: Date? = none
  for day, today in date(2028, 1, 1).through(date(2028, 6, 30)).list() {
    garden.pass_day(plain_day(is_cold: day < cold_days))
    if sprouted is none and garden.record(0).stage is :in_leaf { sprouted = today }
  }

  sprouted
}

test "a cooled bulb waits in the shed, and its save shows its label's days" {
  var garden = january_garden()
  expect garden.buy_cooled(tagged, 35_000, 63) == 0
  lines = garden.save().lines()
  expect lines[3] == "0,1,15000,98,300,2,,0,0,35000,35000,0,,,,waiting,undecided,,63,0,0,0"
  expect lines[4] == "end cf6d52fa"
  expect Garden.load(garden.save()).records() == garden.records()
}

test "a cooled bulb that's planted in January flowers, and its daughters have no cold" {
  var garden = january_garden()
  _ = garden.buy_cooled(tagged, 35_000, 63)
  expect grow(edit garden) == date(2028, 3, 4)
  expect (garden.record(0).cold_days, garden.record(0).bloom) == (125, date(2028, 3, 28))
  expect daughter_weights(garden, 0) == [33_583, 10_494, 8395]
  for daughter in garden.records()[1..] {
    expect (daughter.stage, daughter.cold_days) == (:resting, 0)
  }
}

test "an uncooled bulb that's planted in January has too little cold" {
  var garden = january_garden()
  _ = garden.buy(tagged, 35_000)
  expect grow(edit garden) == date(2028, 3, 17)
  expect (garden.record(0).cold_days, garden.record(0).flower) == (62, :too_little_cold)
  expect daughter_weights(garden, 0) == [45_028, 14_071, 11_256]
}

test "the label and the winter can add up to just enough cold" {
  var garden = january_garden()
  _ = garden.buy_cooled(tagged, 35_000, 36)
  expect grow(edit garden) == date(2028, 3, 4)
  expect (garden.record(0).cold_days, garden.record(0).bloom) == (98, date(2028, 3, 28))
}

test "a cooled bulb that's one day short sprouts late and doesn't flower" {
  var garden = january_garden()
  _ = garden.buy_cooled(tagged, 35_000, 35)
  expect grow(edit garden) == date(2028, 3, 17)
  expect (garden.record(0).cold_days, garden.record(0).flower) == (97, :too_little_cold)
}

test "a fully cooled bulb flowers without any winter" {
  var garden = january_garden()
  _ = garden.buy_cooled(tagged, 35_000, 100)
  expect grow(edit garden, cold_days: 0) == date(2028, 2, 14)
  expect (garden.record(0).cold_days, garden.record(0).bloom) == (100, date(2028, 3, 9))
  expect daughter_weights(garden, 0) == [33_882, 10_588, 8470]
}

test "cooling doesn't make a small bulb flower" {
  var garden = january_garden()
  _ = garden.buy_cooled(tagged, 14_999, 100)
  expect grow(edit garden) == date(2028, 3, 4)
  expect (garden.record(0).cold_days, garden.record(0).flower) == (162, :too_small)
  expect daughter_weights(garden, 0) == [26_095, 8154, 6523]
}

test "a cooled bulb gains cold in the shed, loses none, and dies if it's never planted" {
  var garden = january_garden()
  _ = garden.buy_cooled(tagged, 35_000, 63)
  pass_days(edit garden, 10, Weather { ..sunny_day_at(50), shed: 50 })
  pass_days(edit garden, 10, sunny_day_at(50))
  expect (garden.date(), garden.record(0).cold_days) == (date(2028, 1, 21), 73)
  pass_days(edit garden, 42, sunny_day_at(50))
  pass_days(edit garden, 90, sunny_day_at(130))
  expect garden.date() == date(2028, 6, 1)
  expect (garden.record(0).stage, garden.record(0).cold_days) == (:missed_spring, 73)
}

test "a cooled purchase gives the first problem that applies, and uses up no number" {
  var garden = january_garden()
  for days in [0, -1, 366] {
    expect garden.buy_cooled(tagged, 35_000, days) fails :bad_cold
  }

  expect garden.buy_cooled(tagged, 0, 366) fails :bad_weight
  expect garden.buy_cooled(Variety { ..tagged, max_offsets: 6 }, 0, 366) fails :bad_variety
  expect garden.buy_cooled(tagged, 35_000, each(1, 365)) == 0
}

test "a cooled bulb is awake when it's bought, except from June to August" {
  (month, day, stage) = each(
    (4, 30, "waiting"),
    (5, 1, "waiting"),
    (5, 31, "waiting"),
    (6, 1, "resting"),
    (8, 31, "resting"),
    (9, 1, "waiting"),
  )

  var garden = Garden.new(2028, month, day)
  bulb = garden.record(garden.buy_cooled(tagged, 35_000, 63))
  expect (bulb.stage.name, bulb.cold_days) == (stage, 63)
  expect Garden.load(garden.save()).record(0) == bulb
}

test "a cooled bulb that's bought in May sprouts that month or dies" {
  (day, stage) = each((18, "in_leaf"), (19, "missed_spring"))
  var garden = Garden.new(2028, 5, day)
  garden.plant(garden.buy_cooled(tagged, 35_000, 100), spot_at(0))
  pass_days(edit garden, 32 - day, sunny_day_at(130))
  expect (garden.date(), garden.record(0).stage.name) == (date(2028, 6, 1), stage)
}

test "a cooled bulb that's bought in summer keeps its label's days for the next spring" {
  var garden = Garden.new(2027, 6, 1)
  _ = garden.buy_cooled(tagged, 35_000, 100)
  pass_days(edit garden, 92, Weather { ..sunny_day_at(180), shed: each(50, 170) })
  expect garden.date() == date(2027, 9, 1)
  expect (garden.record(0).stage, garden.record(0).cold_days) == (:resting, 100)
  pass_days(edit garden, 122, sunny_day_at(130))
  expect grow(edit garden, cold_days: 0) == date(2028, 2, 14)
  expect garden.blooms(2028) == [Bloom { bulb: 0, date: date(2028, 3, 9) }]
}

test "lifting a cooled plant in leaf passes on none of its cold" {
  var garden = Garden.new(2028, 2, 1)
  garden.plant(garden.buy_cooled(tagged, 35_000, 365), spot_at(0))
  pass_days(edit garden, 60, sunny_day_at(130))
  _ = garden.lift(row_from(0, 0))
  expect garden.records().map(bulb => bulb.cold_days) == [365, 0, 0, 0]
}

test "the longest label and the coldest winter load on every morning" {
  var garden = Garden.new(2027, each(6, 9), 1)
  for weight in [35_000, 500] {
    garden.plant(garden.buy_cooled(tagged, weight, 365), spot_at(0))
  }

  _ = garden.buy_cooled(tagged, 35_000, 365)
  while garden.date() < date(2028, 9, 1) {
    garden.pass_day(Weather { outdoors: 90, shed: 90, sunshine: 360 })
    expect Garden.load(garden.save()).records() == garden.records()
  }

  expect garden.records()[..3].map(bulb => (bulb.stage, bulb.cold_days))
    == [(:spent, 538), (:too_deep, 538), (:missed_spring, 639)]
}
