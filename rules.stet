// The terms that the Garden's claims are stated in. They read the same records that C gets, and
// call none of the code that they judge.

part proofs/division

import time { Date }
import ./bulb { Bulb, BulbId }
import ./spot { Area }
import ./tulips { Harvest }
import ./variety { Variety }

// A bulb has a flower only if it was large enough and had its cold, and every such bulb that has
// sprouted has one.
pub spec fn flowers_by_the_rule(bulb: Bulb) -> Bool {
  is_large = bulb.weight >= bulb.variety.flowering_weight
  is_chilled = bulb.cold_days >= bulb.variety.cold_days
  match bulb.flower {
    :undecided => bulb.bloom is none and not has_sprouted(bulb)
    :too_small => bulb.bloom is none and has_sprouted(bulb) and not is_large
    :too_little_cold => bulb.bloom is none and has_sprouted(bulb) and is_large and not is_chilled
    :bud => bulb.bloom is none and has_sprouted(bulb) and is_large and is_chilled
    :open | :seed_pod => bulb.bloom is not none and has_sprouted(bulb) and is_large and is_chilled
    :cut => has_sprouted(bulb) and is_large and is_chilled
  }
}

spec fn has_sprouted(bulb: Bulb) -> Bool { bulb.stage is :in_leaf | :spent }

pub spec fn cold_days_of(bulbs: [Bulb], id: BulbId) -> Int { bulbs.get(id)?.cold_days else 0 }

pub spec fn earnings_of(bulbs: [Bulb], id: BulbId) -> Int { bulbs.get(id)?.earnings else 0 }

spec fn lists_as_daughter(mother: Bulb, id: BulbId) -> Bool {
  mother.first_daughter <= id < mother.first_daughter + mother.daughter_count
}

// A daughter's mother is older, is of the same variety, and is the only bulb that lists her. No
// bulb lists one that was bought.
pub spec fn has_one_mother(bulbs: [Bulb], id: BulbId) -> Bool {
  bulb = bulbs[id]
  (every other in 0..bulbs.size {
    lists_as_daughter(bulbs[other], id) == (bulb.mother == other)
  })
    and if bulb.mother is some(mother) {
      0 <= mother < id and bulbs[mother].variety == bulb.variety
    }
}

// Even a mother who left no daughters shows the number that her first would have had.
pub spec fn comes_before_her_daughters(bulbs: [Bulb], id: BulbId) -> Bool {
  bulbs[id].stage is not :spent or id < bulbs[id].first_daughter
}

// It has just been bought or formed, so it has spent nothing and gained nothing.
pub spec fn is_new(bulb: Bulb) -> Bool {
  bulb.reserves == bulb.weight
    and (bulb.earnings, bulb.cold_days, bulb.warmth) == (0, 0, 0)
    and (bulb.leaves, bulb.leaf_area, bulb.first_daughter, bulb.daughter_count) == (0, 0, 0, 0)
    and bulb.flower is :undecided
    and bulb.bloom is none
}

// A daughter begins at rest, where her mother lay.
pub spec fn is_just_formed(bulbs: [Bulb], id: BulbId) -> Bool {
  bulb = bulbs[id]
  is_new(bulb)
    and bulb.stage is :resting
    and bulb.mother is some(mother)
    and 0 <= mother < id
    and bulb.spot == bulbs[mother].spot
}

// It has no cold before it wakes, and then no more days of it than its own winter has had.
pub spec fn has_only_its_own_cold(bulb: Bulb, today: Date) -> Bool {
  // A winter has had 122 days by 1 January, and has at most 274.
  days_of_winter = match today.month {
    9 => today.day - 1
    10 => 30 + today.day - 1
    11 => 61 + today.day - 1
    12 => 91 + today.day - 1
    else => min(122 + today.day_of_year() - 1, 274)
  }

  bulb.cold_days <= match bulb.stage {
    :resting => 0
    :waiting | :in_leaf => days_of_winter
    :spent | :missed_spring | :too_deep => 274
  }
}

// A bulb never has more reserves than it began with, and has no daughters until it's spent.
pub spec fn has_sound_stores(bulb: Bulb) -> Bool {
  0 <= bulb.reserves <= bulb.weight
    and bulb.earnings >= 0
    and bulb.leaf_area >= 0
    and (bulb.spot?.depth else 1) >= 1
    and 0 <= bulb.variety.max_offsets <= 5
    and bulb.variety.warmth_to_bloom >= 1
    and (bulb.stage is :spent or bulb.daughter_count == 0)
}

// No plant grows in the shed.
pub spec fn is_planted_if_in_leaf(bulb: Bulb) -> Bool {
  bulb.stage is not :in_leaf or bulb.spot is not none
}

// No bulb can sprout from 1 June to 31 August, so none is shown as waiting to.
pub spec fn waits_only_in_season(bulb: Bulb, today: Date) -> Bool {
  bulb.stage is not :waiting or not 6 <= today.month <= 8
}

// A bulb's daughters weigh no more than it had left and earned.
pub spec fn feeds_her_daughters(bulbs: [Bulb], id: BulbId) -> Bool {
  mother = bulbs[id]
  end = mother.first_daughter + mother.daughter_count
  0 <= mother.first_daughter <= end <= bulbs.size
    and total_weight(bulbs[mother.first_daughter..end]) <= mother.reserves + mother.earnings
}

// A spent mother's daughters have all of her food, unless it was too little to make a bulb.
pub spec fn passes_on_her_food(bulbs: [Bulb], id: BulbId) -> Bool {
  mother = bulbs[id]
  food = mother.reserves + mother.earnings
  end = mother.first_daughter + mother.daughter_count
  0 <= mother.first_daughter <= end <= bulbs.size
    and if mother.stage is :spent {
      mother.spot is some(spot)
        and are_daughters_due(mother.daughter_count, food, mother.variety, spot.depth)
        and total_weight(bulbs[mother.first_daughter..end]) == if food < 300 { 0 } else { food }
    }
}

// A replacement, and as many offsets as her food, her depth and her variety allow. If her food is
// at least the flowering weight, she stops before the first offset that would leave less than that.
pub spec fn are_daughters_due(daughters: Int, food: Int, variety: Variety, depth: Int) -> Bool {
  if food < 300 { return daughters == 0 }
  if depth < 0 { return false }
  offsets = daughters - 1
  allowed = min(variety.max_offsets, food / (6000 + 400 * depth))
  if food < variety.flowering_weight { return offsets == allowed }
  0 <= offsets <= allowed
    and left_after(food, offsets) >= variety.flowering_weight
    and (offsets == allowed or left_after(food, offsets + 1) < variety.flowering_weight)
}

// A daughter weighs her share of her mother's food.
pub spec fn has_her_share(bulbs: [Bulb], id: BulbId) -> Bool {
  mother_id = bulbs[id].mother else return true
  mother = bulbs.get(mother_id) else return false
  bulbs[id].weight == share_of(
    mother.reserves + mother.earnings,
    mother.daughter_count,
    id - mother.first_daughter,
  )
}

// Each offset takes a fifth of what's left, and the replacement, in place 0, gets the rest.
pub spec fn share_of(food: Int, daughters: Int, place: Int) -> Int {
  if place == 0 { left_after(food, daughters - 1) } else { left_after(food, place - 1) / 5 }
}

pub spec fn left_after(food: Int, offsets: Int) -> Int {
  decreases max(offsets, 0)

  if offsets <= 0 { return food }
  left = left_after(food, offsets - 1)
  left - left / 5
}

// No daughter is too light to be a bulb, and no offset outweighs the replacement.
pub spec fn has_a_fair_weight(bulbs: [Bulb], id: BulbId) -> Bool {
  mother_id = bulbs[id].mother else return true
  mother = bulbs.get(mother_id) else return false
  replacement = bulbs.get(mother.first_daughter) else return false
  300 <= bulbs[id].weight <= replacement.weight
}

// All that the Garden claims of its records, whatever the date.
pub spec fn are_sound(bulbs: [Bulb]) -> Bool {
  (every bulb in bulbs {
    is_planted_if_in_leaf(bulb) and flowers_by_the_rule(bulb) and has_sound_stores(bulb)
  })
    and (every id in 0..bulbs.size { comes_before_her_daughters(bulbs, id) })
    and (every id in 0..bulbs.size { has_one_mother(bulbs, id) })
    and (every id in 0..bulbs.size { feeds_her_daughters(bulbs, id) })
    and (every id in 0..bulbs.size { passes_on_her_food(bulbs, id) })
    and (every id in 0..bulbs.size { has_her_share(bulbs, id) })
    and (every id in 0..bulbs.size { has_a_fair_weight(bulbs, id) })
}

// Both are spent, and they're of one variety and lay equally deep, but the second had at least as
// much food.
pub spec fn is_fed_no_better(mother: Bulb, other: Bulb) -> Bool {
  mother.stage is :spent
    and other.stage is :spent
    and mother.variety == other.variety
    and mother.spot?.depth == other.spot?.depth
    and mother.reserves + mother.earnings <= other.reserves + other.earnings
}

// How many of a bulb's daughters are large enough to flower.
pub spec fn large_daughters(bulbs: [Bulb], id: BulbId) -> Int {
  daughters_of(bulbs, id).count(bulb => is_large_enough(bulb))
}

spec fn daughters_of(bulbs: [Bulb], id: BulbId) -> [Bulb] {
  bulbs[bulbs[id].first_daughter..bulbs[id].first_daughter + bulbs[id].daughter_count]
}

spec fn is_large_enough(bulb: Bulb) -> Bool { bulb.weight >= bulb.variety.flowering_weight }

// Its leaves have died down, which costs it none of its food.
pub spec fn has_died_down(before: Bulb, after: Bulb) -> Bool {
  after == Bulb {
    ..before,
    stage: :spent,
    first_daughter: after.first_daughter,
    daughter_count: after.daughter_count,
  }
}

pub spec fn total_weight(bulbs: [Bulb]) -> Int { bulbs.sum(bulb => bulb.weight) }

pub spec fn keeps_records(before: [Bulb], after: [Bulb]) -> Bool {
  before.size <= after.size and every id in 0..before.size { keeps_record(before[id], after[id]) }
}

// Apart from a label's days, cold and food come only from the weather, so a new bulb has neither.
pub spec fn gains_no_cold_or_food(before: [Bulb], after: [Bulb]) -> Bool {
  every id, bulb in after {
    bulb.cold_days == cold_days_of(before, id) and bulb.earnings == earnings_of(before, id)
  }
}

// Only a bulb that's bought has no mother, so none appears from nowhere.
pub spec fn adds_only_daughters(before: [Bulb], after: [Bulb]) -> Bool {
  every id in before.size..after.size { after[id].mother is not none }
}

// A bulb that's spent or dead never changes again.
pub spec fn keeps_record(before: Bulb, after: Bulb) -> Bool {
  after.variety == before.variety
    and after.weight == before.weight
    and after.mother == before.mother
    and after.reserves <= before.reserves
    and (before.bloom is none or after.bloom == before.bloom)
    and (is_alive(before) or after == before)
}

// What any change to one bulb has to leave true, unless it makes daughters.
pub spec fn is_sound_change(before: Bulb, after: Bulb) -> Bool {
  keeps_record(before, after)
    and after.first_daughter == before.first_daughter
    and after.daughter_count == before.daughter_count
    and flowers_by_the_rule(after)
    and has_sound_stores(after)
}

pub spec fn is_alive(bulb: Bulb) -> Bool { bulb.stage is :resting | :waiting | :in_leaf }

pub spec fn has_none_alive_before(bulbs: [Bulb], end: BulbId) -> Bool {
  0 <= end <= bulbs.size and every id in 0..end { not is_alive(bulbs[id]) }
}

pub spec fn is_in(bulb: Bulb, area: Area) -> Bool {
  bulb.spot is some(spot)
    and area.min_x <= spot.x <= area.max_x
    and area.min_y <= spot.y <= area.max_y
}

// Lifting brings up the dormant bulbs that were in the area, and every daughter that it causes.
pub spec fn is_dug_up(before: [Bulb], id: BulbId, area: Area) -> Bool {
  bulb = before.get(id) else return true
  bulb.stage is :resting | :waiting and is_in(bulb, area)
}

// Lifting ends the growth of a plant in the area, moves a dormant bulb there to the shed, and
// leaves any other as it was.
pub spec fn is_lifted_from(before: Bulb, after: Bulb, area: Area) -> Bool {
  if not (is_alive(before) and is_in(before, area)) { return after == before }
  if before.stage is :in_leaf { return has_died_down(before, after) }
  after == Bulb { ..before, spot: none }
}

// A bulb that was dug up appears once, in the pile for its weight. Any other is in neither.
pub spec fn is_in_its_pile(harvest: Harvest, id: BulbId, bulb: Bulb, is_dug_up: Bool) -> Bool {
  is_large = bulb.weight >= bulb.variety.flowering_weight
  harvest.display.count_of(id) == (if is_dug_up and is_large { 1 } else { 0 })
    and harvest.growing_on.count_of(id) == (if is_dug_up and not is_large { 1 } else { 0 })
}

pub spec fn has_only_ids_below(harvest: Harvest, end: Int) -> Bool {
  harvest.display.all(id => 0 <= id < end) and harvest.growing_on.all(id => 0 <= id < end)
}
