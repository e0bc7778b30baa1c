import ./helpers { date, daughter_weights, one_bulb_garden, pass_season }

test "a copy shows what cutting for the vase would cost, and leaves the original alone" {
  var garden = one_bulb_garden()
  pass_season(edit garden, 0, 173)
  var vase = garden.copy()
  vase.cut_flower(0)
  vase.cut_leaves(0, 3)

  pass_season(edit garden, 173)
  expect daughter_weights(garden, 0) == [32_186, 10_057, 8046]
  expect vase.date() == date(2028, 4, 5)

  pass_season(edit vase, 173)
  expect daughter_weights(vase, 0) == [26_510, 8284, 6627]
}
