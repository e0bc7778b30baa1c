// What a bulb's record shows from its beginning to its end, and what no call may change in it.

import ../bulb { Bulb, BulbId }
import ./descent_rules
import ./flower_rules
import ./food_rules
import ./range_rules

// It has just been bought or formed, so it has spent nothing and gained nothing.
pub spec fn is_new(bulb: Bulb) -> Bool {
  bulb.reserves == bulb.weight
    and (bulb.earnings, bulb.cold_days, bulb.warmth) == (0, 0, 0)
    and (bulb.leaves, bulb.leaf_area, bulb.first_daughter, bulb.daughter_count) == (0, 0, 0, 0)
    and bulb.flower is :undecided
    and bulb.bloom is none
}

pub spec fn is_alive(bulb: Bulb) -> Bool { bulb.stage is :resting | :waiting | :in_leaf }

pub spec fn has_none_alive_before(bulbs: [Bulb], end: BulbId) -> Bool {
  0 <= end <= bulbs.size and every id in 0..end { not is_alive(bulbs[id]) }
}

// No plant grows in the shed.
pub spec fn is_planted_if_in_leaf(bulb: Bulb) -> Bool {
  bulb.stage is not :in_leaf or bulb.spot is not none
}

// Its leaves have died down, which costs it none of its food.
pub spec fn has_died_down(before: Bulb, after: Bulb) -> Bool {
  after == Bulb {
    ..before,
    stage: :spent,
    first_daughter: after.first_daughter,
    daughter_count: after.daughter_count,
  }
}

pub spec fn keeps_records(before: [Bulb], after: [Bulb]) -> Bool {
  before.size <= after.size and every id in 0..before.size { keeps_record(before[id], after[id]) }
}

// A bulb that's spent or dead never changes again.
pub spec fn keeps_record(before: Bulb, after: Bulb) -> Bool {
  after.variety == before.variety
    and after.weight == before.weight
    and after.mother == before.mother
    and after.reserves <= before.reserves
    and (before.bloom is none or after.bloom == before.bloom)
    and (is_alive(before) or after == before)
}

// Apart from a label's days, cold and food come only from the weather, so a new bulb has neither.
pub spec fn gains_no_cold_or_food(before: [Bulb], after: [Bulb]) -> Bool {
  every id, bulb in after {
    bulb.cold_days == cold_days_of(before, id) and bulb.earnings == earnings_of(before, id)
  }
}

pub spec fn cold_days_of(bulbs: [Bulb], id: BulbId) -> Int { bulbs.get(id)?.cold_days else 0 }

pub spec fn earnings_of(bulbs: [Bulb], id: BulbId) -> Int { bulbs.get(id)?.earnings else 0 }

// All that the Garden claims of its records, whatever the date.
pub spec fn are_sound(bulbs: [Bulb]) -> Bool {
  (every bulb in bulbs {
    is_planted_if_in_leaf(bulb)
      and flower_rules.flowers_by_the_rule(bulb)
      and food_rules.has_sound_stores(bulb)
      and range_rules.has_sound_depth_and_traits(bulb)
  })
    and (every id in 0..bulbs.size { descent_rules.comes_before_her_daughters(bulbs, id) })
    and (every id in 0..bulbs.size { descent_rules.has_one_mother(bulbs, id) })
    and (every id in 0..bulbs.size { food_rules.feeds_her_daughters(bulbs, id) })
    and (every id in 0..bulbs.size { food_rules.passes_on_her_food(bulbs, id) })
    and (every id in 0..bulbs.size { food_rules.has_her_share(bulbs, id) })
    and (every id in 0..bulbs.size { food_rules.has_a_fair_weight(bulbs, id) })
}

// What any change to one bulb has to leave true, unless it makes daughters.
pub spec fn is_sound_change(before: Bulb, after: Bulb) -> Bool {
  keeps_record(before, after)
    and after.first_daughter == before.first_daughter
    and after.daughter_count == before.daughter_count
    and flower_rules.flowers_by_the_rule(after)
    and food_rules.has_sound_stores(after)
    and range_rules.has_sound_depth_and_traits(after)
}
