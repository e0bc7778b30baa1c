// Which bulbs flower. The day on which they do is in day_rules.stet.

import ../bulb { Bulb }

// A bulb has a flower only if it was large enough and had its cold, and every such bulb that has
// sprouted has one.
pub spec fn flowers_by_the_rule(bulb: Bulb) -> Bool {
  is_large = bulb.weight >= bulb.variety.flowering_weight
  is_chilled = bulb.cold_days >= bulb.variety.cold_days
  match bulb.flower {
    :undecided => bulb.bloom is none and not has_sprouted(bulb)
    :too_small => bulb.bloom is none and has_sprouted(bulb) and not is_large
    :too_little_cold => bulb.bloom is none and has_sprouted(bulb) and is_large and not is_chilled
    :bud => bulb.bloom is none and has_sprouted(bulb) and is_large and is_chilled
    :open | :seed_pod => bulb.bloom is not none and has_sprouted(bulb) and is_large and is_chilled
    :cut => has_sprouted(bulb) and is_large and is_chilled
  }
}

spec fn has_sprouted(bulb: Bulb) -> Bool { bulb.stage is :in_leaf | :spent }
