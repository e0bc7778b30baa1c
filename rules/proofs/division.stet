// Why more food gives a mother no fewer daughters that are large enough to flower.

part of food_rules

pub proof fn more_food_leaves_more(less: Int, more: Int, offsets: Int) {
  require 0 <= less <= more
  decreases max(offsets, 0)
  claim 0 <= left_after(less, offsets) <= left_after(more, offsets) <= more

  if offsets > 0 { more_food_leaves_more(less, more, offsets - 1) }
}

proof fn more_offsets_leave_less(food: Int, fewer: Int, more: Int) {
  require food >= 0, 0 <= fewer <= more
  decreases more
  claim left_after(food, more) <= left_after(food, fewer)

  if fewer < more { more_offsets_leave_less(food, fewer, more - 1) }
}

pub proof fn only_one_count_is_due(one: Int, other: Int, food: Int, variety: Variety, depth: Int) {
  require are_daughters_due(one, food, variety, depth)
  claim are_daughters_due(other, food, variety, depth) == (other == one)

  if food >= 0 and 0 <= one < other { more_offsets_leave_less(food, one, other - 1) }
  if food >= 0 and 0 <= other < one { more_offsets_leave_less(food, other, one - 1) }
}

// Each large daughter of the poorer mother has a large one in the same place among the richer's.
proof fn keeps_a_large_share(
  less: Int,
  fewer_daughters: Int,
  more: Int,
  daughters: Int,
  variety: Variety,
  depth: Int,
  place: Int,
) {
  require less <= more, 0 <= place < fewer_daughters
  require are_daughters_due(fewer_daughters, less, variety, depth)
  require are_daughters_due(daughters, more, variety, depth)
  claim if share_of(less, fewer_daughters, place) >= variety.flowering_weight {
    place < daughters and share_of(more, daughters, place) >= variety.flowering_weight
  }

  more_food_leaves_more(less, less, place - 1)
  more_food_leaves_more(less, more, place - 1)
  more_food_leaves_more(less, more, fewer_daughters - 1)
  if 0 <= daughters < fewer_daughters {
    more_offsets_leave_less(more, daughters, fewer_daughters - 1)
  }
}

proof fn has_no_more_large(poor: [Bulb], rich: [Bulb]) {
  require every place, bulb in poor {
    if is_large_enough(bulb) { place < rich.size and is_large_enough(rich[place]) }
  }

  decreases poor.size
  claim poor.count(bulb => is_large_enough(bulb)) <= rich.count(bulb => is_large_enough(bulb))

  if not poor.is_empty() and not rich.is_empty() { has_no_more_large(poor[1..], rich[1..]) }
}

// What the Garden claims of the daughters of one mother.
spec fn has_divided(bulbs: [Bulb], id: BulbId) -> Bool {
  0 <= id < bulbs.size
    and passes_on_her_food(bulbs, id)
    and every place, bulb in daughters_of(bulbs, id) {
      bulb.variety == bulbs[id].variety
        and bulb.weight == share_of(food_of(bulbs[id]), bulbs[id].daughter_count, place)
    }
}

spec fn food_of(bulb: Bulb) -> Int { bulb.reserves + bulb.earnings }

pub proof fn compare_daughters(poor: [Bulb], poor_id: BulbId, rich: [Bulb], rich_id: BulbId) {
  require has_divided(poor, poor_id), has_divided(rich, rich_id)
  require is_fed_no_better(poor[poor_id], rich[rich_id])
  claim large_daughters(poor, poor_id) <= large_daughters(rich, rich_id)

  spec mother = poor[poor_id]
  spec other = rich[rich_id]
  spec fewer = daughters_of(poor, poor_id)
  spec more = daughters_of(rich, rich_id)
  prove every place in 0..fewer.size {
    if is_large_enough(fewer[place]) { place < more.size and is_large_enough(more[place]) }
  } by {
    keeps_a_large_share(
      food_of(mother),
      fewer.size,
      food_of(other),
      more.size,
      mother.variety,
      mother.spot?.depth else 0,
      place,
    )
  }

  has_no_more_large(fewer, more)
}
