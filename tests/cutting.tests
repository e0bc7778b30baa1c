import ../tulips { Garden }
import ./helpers {
  buy_and_plant, date, daughter_weights, garden_of, october_garden, pass_plain_days_until,
  pass_season, pass_until, spot_at,
}

// Bulb 0 has been in flower for three days.
fn garden_in_flower() -> Garden {
  var garden = october_garden()
  _ = buy_and_plant(edit garden)
  pass_until(edit garden, 2028, 4, 20)
  garden
}

fn food_passed_on(take garden: Garden) -> Int {
  pass_until(edit garden, 2028, 7, 1)
  daughter_weights(garden, 0).sum()
}

test "deadheading feeds the daughters, and every leaf that's cut costs them" {
  var garden = garden_in_flower()
  uncut = food_passed_on(garden)
  garden.cut_flower(0)
  var food = food_passed_on(garden)
  expect food > uncut

  for _ in 0..4 {
    garden.cut_leaves(0, 1)
    less = food_passed_on(garden)
    expect less < food
    food = less
  }

  // With no leaves, it earns nothing more.
  expect food == garden.record(0).reserves + garden.record(0).earnings
}

test "deadheading in a crowded hole doesn't cost next spring's flower" {
  var garden = october_garden()
  for _ in 0..4 {
    _ = buy_and_plant(edit garden, 20_000, spot_at(0, depth: 10))
  }

  pass_season(edit garden, to_day: 173)
  expect garden.date() == date(2028, 4, 5)

  var deadheaded = copy garden
  deadheaded.cut_flower(0)
  pass_season(edit garden, from_day: 173)
  pass_season(edit deadheaded, from_day: 173)
  expect daughter_weights(garden, 0) == [15_096, 3773]
  expect daughter_weights(deadheaded, 0) == [17_782, 4445]
}

test "a flower that's cut keeps its date, and a bud that's cut never gets one" {
  var garden = october_garden()
  early = buy_and_plant(edit garden)
  late = buy_and_plant(edit garden, 35_000, spot_at(50))
  pass_until(edit garden, 2028, 4, 1)
  garden.cut_flower(early)
  pass_until(edit garden, 2028, 4, 20)
  garden.cut_flower(late)
  pass_until(edit garden, 2028, 7, 1)
  expect garden.blooms(2028).map(bloom => bloom.bulb) == [late]
}

test "a cut takes its share of one plant's leaves, and leaves a neighbor in the same spot alone" {
  var garden = october_garden()
  for _ in 0..2 { _ = buy_and_plant(edit garden) }
  pass_until(edit garden, 2028, 4, 20)
  before = garden.record(0)
  garden.cut_flower(1)
  garden.cut_leaves(1, 3)
  after = garden.record(1)
  expect (after.flower, after.leaves, after.leaf_area) == (:cut, 1, before.leaf_area / 4)
  expect garden.record(0) == before
}

test "mowing the leaves in early spring costs next year's flower" {
  var garden = october_garden()
  id = buy_and_plant(edit garden)
  pass_until(edit garden, 2028, 3, 20)
  garden.cut_leaves(id, 4)
  pass_until(edit garden, 2029, 7, 1)
  expect garden.blooms(2029).is_empty()
}

test "a bud whose leaves are all cut, a few at a time, still opens" {
  var garden = garden_of([spot_at(0)])
  pass_plain_days_until(edit garden, 2028, 3, 10)
  expect (garden.record(0).flower, garden.record(0).leaf_area) == (:bud, 29_864)
  for (count, area_left) in [(1, 22_398), (1, 14_932), (2, 0)] {
    garden.cut_leaves(0, count)
    expect garden.record(0).leaf_area == area_left
  }

  expect garden.cut_leaves(0, 1) fails :no_such_leaves
  pass_plain_days_until(edit garden, 2028, 7, 1)
  expect garden.record(0).bloom == date(2028, 3, 27)
  expect daughter_weights(garden, 0) == [11_384]
}

test "a plant that's too small to flower has just one leaf to cut" {
  var garden = garden_of([spot_at(0)], weight: 10_000)
  pass_plain_days_until(edit garden, 2028, 4, 1)
  expect (garden.record(0).stage, garden.record(0).flower) == (:in_leaf, :too_small)
  expect garden.cut_flower(0) fails :no_flower
  expect garden.cut_leaves(0, 2) fails :no_such_leaves
  garden.cut_leaves(0, 1)
  pass_plain_days_until(edit garden, 2028, 7, 1)
  expect daughter_weights(garden, 0) == [9872, 2468]
}

test "only what's there can be cut" {
  var garden = garden_in_flower()
  expect garden.cut_flower(1) fails :unknown_bulb
  expect garden.cut_leaves(-1, 1) fails :unknown_bulb
  expect garden.cut_leaves(0, each(-1, 0, 5)) fails :no_such_leaves
  garden.cut_flower(0)
  expect garden.cut_flower(0) fails :no_flower
}

test "a spent or dormant bulb has nothing to cut" {
  var garden = garden_in_flower()
  pass_until(edit garden, 2028, 7, 1)
  id = each(0, 1)
  expect garden.cut_flower(id) fails :no_flower
  expect garden.cut_leaves(id, 1) fails :no_such_leaves
}
