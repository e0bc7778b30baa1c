// What a save's records have to show for it to load.

part proofs/lineage

import time { Date }
import ./action_rules
import ./bulb { Bulb, BulbId }
import ./limits
import ./rules

// They keep the rules that must always hold, and the limits of growth. Unlike the other terms,
// those limits are the loader's own. The Garden's claims show that no growth passes them.
pub spec fn could_be_a_garden(today: Date, bulbs: [Bulb]) -> Bool {
  rules.are_sound(bulbs)
    and (every bulb in bulbs { limits.allow(bulb, today) })
    and (every id in 0..bulbs.size { follows_her_mother(bulbs, id, today) })
}

// Whatever the limits say, a record has no value that a call would refuse, no bloom that's yet to
// come, and no amount that's anywhere near overflowing.
pub spec fn has_sane_values(bulb: Bulb, today: Date) -> Bool {
  action_rules.is_possible_variety(bulb.variety)
    and (if bulb.spot is some(spot) { action_rules.is_possible_spot(spot) })
    and (if bulb.bloom is some(bloom) { bloom < today })
    and 1 <= bulb.weight <= (if bulb.mother is none { 1_000_000 } else { 1_411_800 })
    and 0 <= bulb.earnings <= 705_900
    and 0 <= bulb.cold_days <= (if bulb.mother is none { 639 } else { 274 })
    and 0 <= bulb.warmth < 18_100
    and 0 <= bulb.leaves <= 4
    and 0 <= bulb.leaf_area <= 2 * bulb.weight
}

// Working out whether it's ripe, and what daughters it leaves, overflows nothing.
pub spec fn can_be_divided(bulb: Bulb) -> Bool {
  bulb.reserves + bulb.earnings <= 3_000_000
    and (bulb.spot?.depth else 1) <= 100
    and bulb.variety.warmth_to_bloom <= 1000
}

// A daughter is at rest until the September after her mother's bloom, and can't sprout, die or
// bloom until the next year.
pub spec fn follows_her_mother(bulbs: [Bulb], id: BulbId, today: Date) -> Bool {
  bulb = bulbs[id]
  mother_id = bulb.mother else return true
  bloom = bulbs.get(mother_id)?.bloom else return true
  if bulb.bloom is some(own) { return own.year > bloom.year }
  bulb.stage is :resting or today.year > bloom.year or bulb.stage is :waiting and today.month >= 9
}
