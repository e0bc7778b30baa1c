// What a save's records have to show for it to load.

part proofs/lineage

import time { Date }
import ../bulb { Bulb, BulbId }
import ../limits
import ./descent_rules
import ./food_rules
import ./record_rules

// They keep the rules that must always hold, and the limits of growth. Unlike the other terms,
// those limits are the loader's own. The Garden's claims show that no growth passes them.
pub spec fn could_be_a_garden(today: Date, bulbs: [Bulb]) -> Bool {
  record_rules.are_sound(bulbs)
    and (every bulb in bulbs { limits.allow(bulb, today) })
    and (every id in 0..bulbs.size { descent_rules.follows_her_mother(bulbs, id, today) })
}
