import ../tulips { Garden }
import ./helpers { buy_and_plant, october_garden, pass_until, row_from, spot_at }

fn tree_of(garden: Garden, id: Int) -> List<(Int, Int)> {
  garden.family_tree(id).map(relative => (relative.bulb, relative.generation))
}

// Follows the links from daughter to mother, where the library follows those the other way.
fn plain_tree(garden: Garden, id: Int, generation: Int) -> List<(Int, Int)> {
  var tree: List<(Int, Int)> = [(id, generation)]
  for other, bulb in garden.records() {
    if bulb.mother == id { tree.append(plain_tree(garden, other, generation + 1)) }
  }

  tree
}

test "a tree begins with its root, and leaves out other families" {
  var garden = october_garden()
  for x in [0, 50] { _ = buy_and_plant(edit garden, 35_000, spot_at(x)) }
  expect tree_of(garden, 1) == [(1, 0)]
  pass_until(edit garden, 2028, 7, 1)
  expect tree_of(garden, 1) == [(1, 0), (5, 1), (6, 1), (7, 1)]
  expect garden.family_tree(each(-1, 8)) fails :unknown_bulb
}

test "a tree has the daughters of a plant that was lifted green, and those that died" {
  var garden = october_garden()
  _ = buy_and_plant(edit garden)
  pass_until(edit garden, 2028, 4, 5)
  _ = garden.lift(row_from(0, 0))
  garden.plant(1, spot_at(0))
  pass_until(edit garden, 2029, 7, 1)
  expect garden.record(2).stage == :missed_spring
  expect tree_of(garden, 0) == [(0, 0), (1, 1), (3, 2), (4, 2), (5, 2), (2, 1)]
  expect tree_of(garden, 1) == [(1, 0), (3, 1), (4, 1), (5, 1)]
}

test "after six years, every tree agrees with the bulbs' own mothers" {
  var garden = october_garden()
  for x in [0, 50] {
    _ = buy_and_plant(edit garden, 35_000, spot_at(x, depth: 5 + x / 5))
  }

  pass_until(edit garden, 2033, 7, 1)
  for id in 0..garden.records().size { expect tree_of(garden, id) == plain_tree(garden, id, 0) }
  expect tree_of(garden, 0).size + tree_of(garden, 1).size == garden.records().size
}
