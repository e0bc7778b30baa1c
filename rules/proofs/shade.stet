// How the shade over a spot changes as plants are counted one by one.

part of light_rules

pub proof fn the_dead_cast_no_shade(bulbs: [Bulb]) {
  require every bulb in bulbs { bulb.stage is not :in_leaf }
  decreases bulbs.size
  claim every spot: Spot { shade_over(bulbs, spot) == 0 }

  if not bulbs.is_empty() {
    the_dead_cast_no_shade(bulbs[..bulbs.size - 1])
    shade_of_one_more(bulbs, bulbs.size - 1)
  }
}

// One more plant changes the shade that's cast from its own point, and from no other.
pub proof fn shade_of_one_more(bulbs: [Bulb], id: Int) {
  require 0 <= id < bulbs.size
  claim every spot: Spot {
    shade_over(bulbs[..id + 1], spot)
      == shade_over(bulbs[..id], spot) + shade_added(bulbs[..id], bulbs[id], spot)
  } by {
    shade_of_one_more_on(bulbs[..id], bulbs[id], spot)
  }
}

pub spec fn shade_added(bulbs: [Bulb], bulb: Bulb, spot: Spot) -> Int {
  if bulb.stage is not :in_leaf { return 0 }
  point = bulb.spot else return 0
  extra_shade(leaves_at(bulbs, point.x, point.y), bulb.leaf_area, point, spot)
}

proof fn shade_of_one_more_on(bulbs: [Bulb], bulb: Bulb, spot: Spot) {
  claim shade_over(bulbs + [bulb], spot) == shade_over(bulbs, spot) + shade_added(bulbs, bulb, spot)

  columns_with_one_more(bulbs, bulb, spot, spot.x - 11, spot.x + 12)
}

proof fn columns_with_one_more(bulbs: [Bulb], bulb: Bulb, spot: Spot, from: Int, to: Int) {
  decreases max(to - from, 0)
  claim range_list(from, to).sum(x => shade_from_column(bulbs + [bulb], spot, x))
    == range_list(from, to).sum(x => shade_from_column(bulbs, spot, x))
      + if bulb.spot is some(point) and from <= point.x < to and -11 <= point.y - spot.y <= 11 {
        shade_added(bulbs, bulb, spot)
      } else {
        0
      }

  if from < to {
    columns_with_one_more(bulbs, bulb, spot, from, to - 1)
    points_with_one_more(bulbs, bulb, spot, to - 1, spot.y - 11, spot.y + 12)
  }
}

proof fn points_with_one_more(bulbs: [Bulb], bulb: Bulb, spot: Spot, x: Int, from: Int, to: Int) {
  decreases max(to - from, 0)
  claim range_list(from, to).sum(y => shade_from_point(bulbs + [bulb], spot, x, y))
    == range_list(from, to).sum(y => shade_from_point(bulbs, spot, x, y))
      + if bulb.spot is some(point) and point.x == x and from <= point.y < to {
        shade_added(bulbs, bulb, spot)
      } else {
        0
      }

  if from < to { points_with_one_more(bulbs, bulb, spot, x, from, to - 1) }
}

pub proof fn a_plant_shades_itself(bulbs: [Bulb], id: Int, spot: Spot) {
  require every bulb in bulbs { bulb.leaf_area >= 0 }
  decreases bulbs.size
  claim shade_over(bulbs, spot) >= 0
  claim if bulbs.get(id) is some(bulb) and bulb.stage is :in_leaf and bulb.spot == spot {
    shade_over(bulbs, spot) >= bulb.leaf_area
  }

  if bulbs.is_empty() {
    the_dead_cast_no_shade(bulbs)
  } else {
    a_plant_shades_itself(bulbs[..bulbs.size - 1], id, spot)
    shade_of_one_more(bulbs, bulbs.size - 1)
  }
}
