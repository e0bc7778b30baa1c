import time { Date }
import ../bulb { Bulb }
import ../limits
import ../tulips { Garden }
import ../variety { Variety }
import ../weather { Weather }
import ./helpers { date, favorite, one_bulb_garden, pass_season, row_from, spot_at }

// The first bulb's record after some days of the season, and that morning's date.
fn after_days(days: Int) -> (Bulb, Date) {
  var garden = one_bulb_garden()
  pass_season(edit garden, 0, days)
  (garden.record(0), garden.date())
}

fn expect_all_allowed(garden: Garden) {
  for bulb in garden.records() { expect limits.allow(bulb, garden.date()) }
}

test "the most extreme weather keeps every bulb within the limits, on every morning" {
  var garden = Garden.new(2027, 5, 1)
  variety = Variety { ..favorite, cold_days: each(0, 365), warmth_to_bloom: each(1, 1000) }
  for x, weight in [1, 41, 4000, 35_000, 1_000_000] {
    garden.plant(garden.buy(variety, weight), spot_at(24 * x, 1))
    garden.plant(garden.buy(variety, weight), spot_at(24 * x + 12, 100))
    _ = garden.buy(variety, weight)
  }

  // Two hot days bring up the earliest shoots.
  usual = each(-900, 1, 90, 600)
  for _ in 0..1200 {
    today = garden.date()
    outdoors = if today.month == 2 and today.day <= 2 { 600 } else { usual }
    garden.pass_day(Weather { outdoors, shed: -900, sunshine: 1440 })
    expect_all_allowed(garden)
  }
}

test "the earliest daughter can lie dormant until the end of the next May" {
  var garden = Garden.new(2028, 2, 1)
  garden.plant(garden.buy(Variety { ..favorite, cold_days: 0 }, 1_000_000), spot_at(0, 1))
  while garden.date() < date(2029, 6, 2) {
    garden.pass_day(Weather { outdoors: 600, shed: 0, sunshine: 0 })
    if garden.date() == date(2028, 2, 3) { _ = garden.lift(row_from(0, 0)) }
    expect_all_allowed(garden)
  }

  expect (garden.record(1).stage, garden.record(1).cold_days) == (:missed_spring, 273)
}

test "a waiting bulb has no more than its winter so far and a label could give it" {
  (bulb, today) = after_days(97)
  expect limits.allow(Bulb { ..bulb, cold_days: each(0, 141, 141 + 365) }, today)
  expect not limits.allow(
    each(
      Bulb { ..bulb, cold_days: -1 },
      Bulb { ..bulb, cold_days: 142 + 365 },
      Bulb { ..bulb, mother: 0, cold_days: 142 },
      Bulb { ..bulb, warmth: 1 },
      Bulb { ..bulb, earnings: 1 },
      Bulb { ..bulb, leaves: 1 },
      Bulb { ..bulb, leaf_area: 1 },
      Bulb { ..bulb, reserves: 17_500 },
      Bulb { ..bulb, first_daughter: 1 },
      Bulb { ..bulb, daughter_count: 1 },
      Bulb { ..bulb, flower: :bud },
      Bulb { ..bulb, bloom: date(2027, 4, 1) },
      Bulb { ..bulb, stage: :resting, cold_days: 0 },
    ),
    today,
  )
}

test "a dormant bulb may have burned as much as the earliest daughter, even if it was bought" {
  bought = Bulb { variety: favorite, weight: 35_000, reserves: 35_000, stage: :resting }
  (bulb, today, most) = each(
    (bought, date(2027, 5, 1), 3045),
    (Bulb { ..bought, stage: :waiting }, date(2027, 9, 11), (211 + 10) * 35),
    (Bulb { ..bought, stage: :missed_spring }, date(2028, 6, 1), 485 * 35),
  )

  expect limits.allow(Bulb { ..bulb, reserves: 35_000 - most }, today)
  expect not limits.allow(Bulb { ..bulb, reserves: 35_000 - most - 1 }, today)
}

test "at every stage, a bought bulb can have a label's cold and a daughter can't" {
  (waiting, january) = after_days(97)
  (in_leaf, april) = after_days(173)
  (spent, july) = after_days(260)
  (bulb, today, most) = each(
    (Bulb { ..waiting, stage: :resting }, july, 0),
    (waiting, january, 141),
    (in_leaf, april, 217),
    (spent, july, 274),
    (Bulb { ..waiting, stage: :missed_spring }, july, 274),
    (Bulb { ..waiting, stage: :too_deep, weight: 600, reserves: 0, warmth: 1750 }, july, 274),
  )

  expect limits.allow(Bulb { ..bulb, cold_days: most + 365 }, today)
  expect not limits.allow(Bulb { ..bulb, cold_days: most + 366 }, today)
  expect limits.allow(Bulb { ..bulb, mother: 0, cold_days: most }, today)
  expect not limits.allow(Bulb { ..bulb, mother: 0, cold_days: most + 1 }, today)
}

test "each stage is only allowed in its own part of the year" {
  bought = Bulb { variety: favorite, weight: 35_000, reserves: 35_000, stage: :resting }
  (bud, _) = after_days(143)
  sprout = Bulb { ..bud, warmth: 0, earnings: 0 }
  for today in date(2028, 1, 1).through(date(2028, 12, 31)) {
    expect limits.allow(bought, today) == (date(2028, 5, 1) <= today <= date(2028, 9, 1))
    expect limits.allow(Bulb { ..bought, cold_days: 1 }, today)
      == (date(2028, 6, 1) <= today <= date(2028, 9, 1))
    expect limits.allow(Bulb { ..bought, mother: 0 }, today)
      == (date(2028, 2, 3) <= today <= date(2028, 9, 1))
    expect limits.allow(Bulb { ..bought, stage: :waiting }, today) == (not 6 <= today.month <= 8)
    expect limits.allow(sprout, today) == (date(2028, 2, 3) <= today <= date(2028, 8, 1))
  }
}

test "a plant's flower, leaves and food have to fit each other" {
  (bulb, today) = after_days(173)
  expect bulb.flower is :open and limits.allow(bulb, today)
  expect not limits.allow(
    each(
      Bulb { ..bulb, spot: none },
      Bulb { ..bulb, flower: :bud, bloom: none },
      Bulb { ..bulb, flower: :seed_pod },
      Bulb { ..bulb, flower: :too_small, bloom: none },
      Bulb { ..bulb, flower: :cut, warmth: 2999 },
      Bulb { ..bulb, flower: :seed_pod, warmth: 10_500 },
      Bulb { ..bulb, warmth: 2999 },
      Bulb { ..bulb, warmth: 4500 },
      Bulb { ..bulb, bloom: none },
      Bulb { ..bulb, bloom: today },
      Bulb { ..bulb, bloom: date(2028, 2, 2) },
      Bulb { ..bulb, bloom: date(2027, 3, 28) },
      Bulb { ..bulb, cold_days: 218 + 365 },
      Bulb { ..bulb, mother: 0, cold_days: 218 },
      Bulb { ..bulb, leaves: 5, leaf_area: 5 * bulb.reserves },
      Bulb { ..bulb, leaves: 0 },
      Bulb { ..bulb, leaf_area: 0 },
      Bulb { ..bulb, reserves: 8601, leaf_area: 34_400 },
      Bulb { ..bulb, reserves: 1, leaf_area: 4 },
      Bulb { ..bulb, earnings: -1 },
      // That's 62 days since 3 February, at 2,275 mg each.
      Bulb { ..bulb, earnings: 141_051 },
    ),
    today,
  )
}

test "a bulb that could have paid for its shoot didn't die of its depth" {
  (bulb, today) = after_days(97)
  dead = Bulb { ..bulb, stage: :too_deep, reserves: 0, warmth: 1750 }
  expect limits.allow(Bulb { ..dead, weight: 600 }, today)
  expect not limits.allow(Bulb { ..dead, weight: each(601, 35_000) }, today)
}

test "only a daughter can weigh more than a kilogram" {
  daughter = Bulb {
    variety: favorite,
    mother: 0,
    weight: 1_411_800,
    reserves: 1_411_800,
    stage: :resting,
  }

  today = date(2028, 7, 1)
  expect limits.allow(daughter, today)
  expect not limits.allow(Bulb { ..daughter, weight: 1_411_801 }, today)
  expect not limits.allow(Bulb { ..daughter, mother: none }, today)
}
