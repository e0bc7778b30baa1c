// Whether loaded records agree with each other about mothers and daughters.

import time { Date }
import ./bulb { Bulb, BulbId }
import ./limits
import ./rules/descent_rules
import ./rules/food_rules
import ./rules/load_rules
import ./rules/range_rules

pub fn is_consistent(bulbs: [Bulb], today: Date) -> Bool {
  proved require every bulb in bulbs { limits.allow(bulb, today) }
  claim result == load_rules.could_be_a_garden(today, bulbs) by {
    if result { load_rules.near_checks_suffice(bulbs, today) }
  }

  for id in 0..bulbs.size {
    invariant every done in 0..id {
      load_rules.is_listed_by_her_mother(bulbs, done)
        and descent_rules.follows_her_mother(bulbs, done, today)
        and load_rules.lists_her_daughters(bulbs, done)
    }

    if not (has_her_mother(bulbs, id, today) and has_her_daughters(bulbs, id)) { return false }
  }

  true
}

fn has_her_mother(bulbs: [Bulb], id: BulbId, today: Date) -> Bool {
  proved require 0 <= id < bulbs.size, limits.allow(bulbs[id], today)
  claim result
    == (load_rules.is_listed_by_her_mother(bulbs, id)
      and descent_rules.follows_her_mother(bulbs, id, today))

  bulb = bulbs[id]
  mother_id = bulb.mother else return true
  if not 0 <= mother_id < id { return false }
  mother = bulbs[mother_id]
  mother.variety == bulb.variety
    and 0 <= mother.first_daughter <= id
    and id - mother.first_daughter < mother.daughter_count
    and comes_after_her_bloom(bulb, mother, today)
}

// A daughter rests until the September after her mother's bloom, and has her own spring a year on.
fn comes_after_her_bloom(bulb: Bulb, mother: Bulb, today: Date) -> Bool {
  bloom = mother.bloom else return true
  match bulb.stage {
    :resting => true
    :waiting => today.year > bloom.year or today.month >= 9
    :in_leaf | :spent | :missed_spring | :too_deep => (bulb.bloom else today).year > bloom.year
  }
}

// A spent bulb lists just the daughters that her food gives, and each of them names her.
fn has_her_daughters(bulbs: [Bulb], id: BulbId) -> Bool {
  proved require 0 <= id < bulbs.size, food_rules.has_sound_stores(bulbs[id])
  proved require range_rules.has_sound_depth_and_traits(bulbs[id])
  claim result == load_rules.lists_her_daughters(bulbs, id)

  mother = bulbs[id]
  if mother.stage is not :spent { return true }
  weights = mother.daughter_weights()
  proof food_rules.only_one_count_is_due(
    weights.size,
    mother.daughter_count,
    mother.reserves + mother.earnings,
    mother.variety,
    mother.planted_spot().depth,
  )
  if mother.daughter_count != weights.size { return false }
  if not id < mother.first_daughter <= bulbs.size - weights.size { return false }
  for place, weight in weights {
    daughter = bulbs[mother.first_daughter + place]
    if daughter.mother != id or daughter.weight != weight { return false }
  }

  true
}
