// The food that a bulb has, and how it's divided among her daughters. What her leaves earn is in
// light_rules.stet.

part proofs/division

import ../bulb { Bulb, BulbId }
import ../variety { Variety }

// A bulb never has more reserves than it began with, has no less than nothing in food or leaves,
// and has no daughters until it's spent.
pub spec fn has_sound_stores(bulb: Bulb) -> Bool {
  0 <= bulb.reserves <= bulb.weight
    and bulb.earnings >= 0
    and bulb.leaf_area >= 0
    and (bulb.stage is :spent or bulb.daughter_count == 0)
}

// A bulb's daughters weigh no more than it had left and earned.
pub spec fn feeds_her_daughters(bulbs: [Bulb], id: BulbId) -> Bool {
  mother = bulbs[id]
  end = mother.first_daughter + mother.daughter_count
  0 <= mother.first_daughter <= end <= bulbs.size
    and total_weight(bulbs[mother.first_daughter..end]) <= mother.reserves + mother.earnings
}

// A spent mother's daughters have all of her food, unless it was too little to make a bulb.
pub spec fn passes_on_her_food(bulbs: [Bulb], id: BulbId) -> Bool {
  mother = bulbs[id]
  food = mother.reserves + mother.earnings
  end = mother.first_daughter + mother.daughter_count
  0 <= mother.first_daughter <= end <= bulbs.size
    and if mother.stage is :spent {
      mother.spot is some(spot)
        and are_daughters_due(mother.daughter_count, food, mother.variety, spot.depth)
        and total_weight(bulbs[mother.first_daughter..end]) == if food < 300 { 0 } else { food }
    }
}

pub spec fn total_weight(bulbs: [Bulb]) -> Int { bulbs.sum(bulb => bulb.weight) }

// A replacement, and as many offsets as her food, her depth and her variety allow. If her food is
// at least the flowering weight, she stops before the first offset that would leave less than that.
pub spec fn are_daughters_due(daughters: Int, food: Int, variety: Variety, depth: Int) -> Bool {
  if food < 300 { return daughters == 0 }
  if depth < 0 { return false }
  offsets = daughters - 1
  allowed = min(variety.max_offsets, food / (6000 + 400 * depth))
  if food < variety.flowering_weight { return offsets == allowed }
  0 <= offsets <= allowed
    and left_after(food, offsets) >= variety.flowering_weight
    and (offsets == allowed or left_after(food, offsets + 1) < variety.flowering_weight)
}

// A daughter weighs her share of her mother's food.
pub spec fn has_her_share(bulbs: [Bulb], id: BulbId) -> Bool {
  mother_id = bulbs[id].mother else return true
  mother = bulbs.get(mother_id) else return false
  bulbs[id].weight == share_of(
    mother.reserves + mother.earnings,
    mother.daughter_count,
    id - mother.first_daughter,
  )
}

// Each offset takes a fifth of what's left, and the replacement, in place 0, gets the rest.
pub spec fn share_of(food: Int, daughters: Int, place: Int) -> Int {
  if place == 0 { left_after(food, daughters - 1) } else { left_after(food, place - 1) / 5 }
}

pub spec fn left_after(food: Int, offsets: Int) -> Int {
  decreases max(offsets, 0)

  if offsets <= 0 { return food }
  left = left_after(food, offsets - 1)
  left - left / 5
}

// No daughter is too light to be a bulb, and no offset outweighs the replacement.
pub spec fn has_a_fair_weight(bulbs: [Bulb], id: BulbId) -> Bool {
  mother_id = bulbs[id].mother else return true
  mother = bulbs.get(mother_id) else return false
  replacement = bulbs.get(mother.first_daughter) else return false
  300 <= bulbs[id].weight <= replacement.weight
}

// Both are spent, and they're of one variety and lay equally deep, but the second had at least as
// much food.
pub spec fn is_fed_no_better(mother: Bulb, other: Bulb) -> Bool {
  mother.stage is :spent
    and other.stage is :spent
    and mother.variety == other.variety
    and mother.spot?.depth == other.spot?.depth
    and mother.reserves + mother.earnings <= other.reserves + other.earnings
}

// How many of a bulb's daughters are large enough to flower.
pub spec fn large_daughters(bulbs: [Bulb], id: BulbId) -> Int {
  daughters_of(bulbs, id).count(bulb => is_large_enough(bulb))
}

spec fn daughters_of(bulbs: [Bulb], id: BulbId) -> [Bulb] {
  bulbs[bulbs[id].first_daughter..bulbs[id].first_daughter + bulbs[id].daughter_count]
}

spec fn is_large_enough(bulb: Bulb) -> Bool { bulb.weight >= bulb.variety.flowering_weight }
