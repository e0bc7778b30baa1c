import ../tulips { Harvest }
import ./helpers {
  date, daughter_weights, garden_of, one_bulb_garden, pass_plain_days_until, pass_season, row_from,
  spot_at,
}

test "a copy shows what cutting for the vase would cost, and leaves the original alone" {
  var garden = one_bulb_garden()
  pass_season(edit garden, 0, 173)
  var vase = garden.copy()
  vase.cut_flower(0)
  vase.cut_leaves(0, 3)

  pass_season(edit garden, 173)
  expect daughter_weights(garden, 0) == [32_186, 10_057, 8046]
  expect vase.date() == date(2028, 4, 5)

  pass_season(edit vase, 173)
  expect daughter_weights(vase, 0) == [26_510, 8284, 6627]
}

test "lifting and planting in the original moves no bulb in a copy" {
  var garden = garden_of([spot_at(0), spot_at(12)])
  pass_plain_days_until(edit garden, 2028, 7, 1)
  expect garden.lift(row_from(0, 0)) == Harvest { display: [2], growing_on: [3, 4] }
  garden.plant(2, spot_at(24))
  var other = garden.copy()

  expect garden.lift(row_from(12, 24)) == Harvest { display: [2, 5], growing_on: [6, 7] }
  garden.plant(5, spot_at(0))

  expect other.lift(row_from(0, 0)) == Harvest { display: [], growing_on: [] }
  expect other.lift(row_from(24, 24)) == Harvest { display: [2], growing_on: [] }
  expect other.lift(row_from(12, 12)) == Harvest { display: [5], growing_on: [6, 7] }
}
