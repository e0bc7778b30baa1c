// How a mother's food is shared among her daughters.

import ./bulb { Bulb, BulbId }
import ./variety { Milligrams, Variety }
import ./rules/food_rules
import ./rules/range_rules
import ./rules/record_rules

// Any less food than this makes no bulb at all.
const min_daughter_weight = 300

// Returns the daughters' weights, beginning with the replacement, which is the heaviest.
pub fn divide(food: Milligrams, variety: Variety, depth: Int) -> List<Milligrams> {
  require depth >= 0

  // **Food.**
  claim result.sum() == if food < min_daughter_weight { 0 } else { food }
  claim every weight in result { weight >= 0 }
  claim if variety.max_offsets >= 0 {
    food_rules.are_daughters_due(result.size, food, variety, depth)
  }

  claim every place, weight in result { weight == food_rules.share_of(food, result.size, place) }
  claim if variety.max_offsets <= 5 {
    every weight in result { 300 <= weight <= result[0] }
  }

  if food < min_daughter_weight { return [] }

  // Each offset takes a fifth of what the replacement would have had.
  var weights: List<Milligrams> = [food]
  for made in 0..min(variety.max_offsets, food / food_per_offset(depth)) {
    invariant weights.size == made + 1 and weights[0] == food_rules.left_after(food, made)
    invariant every place in 1..weights.size {
      weights[place] == food_rules.left_after(food, place - 1) / 5
    }

    offset = weights[0] / 5

    // A replacement that's large enough to flower stays so.
    if weights[0] - offset < variety.flowering_weight <= food { break }
    weights[0] -= offset
    weights.push(offset)
  }

  weights
}

// A shallow bulb splits more readily, and a deep one keeps more for its replacement.
fn food_per_offset(depth: Int) -> Milligrams { 6000 + 400 * depth }

// Ends the life of a bulb that's in leaf. This is the only place where daughters are made.
pub fn replace_by_daughters(edit bulbs: List<Bulb>, id: BulbId) {
  require bulbs[id].stage is :in_leaf
  proved require record_rules.are_sound(bulbs), range_rules.can_be_divided(bulbs[id])
  claim never panics
  claim record_rules.are_sound(bulbs)

  mother = bulbs[id]
  daughters = mother.daughter_weights().map(weight => mother.daughter(id, weight))
  bulbs[id] = Bulb {
    ..mother,
    stage: :spent,
    first_daughter: bulbs.size,
    daughter_count: daughters.size,
  }

  bulbs.append(daughters)
}
