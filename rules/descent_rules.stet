// Who is whose daughter, and how a daughter begins.

import time { Date }
import ../bulb { Bulb, BulbId }
import ./record_rules

// A daughter's mother is older, is of the same variety, and is the only bulb that lists her. No
// bulb lists one that was bought.
pub spec fn has_one_mother(bulbs: [Bulb], id: BulbId) -> Bool {
  bulb = bulbs[id]
  (every other in 0..bulbs.size {
    lists_as_daughter(bulbs[other], id) == (bulb.mother == other)
  })
    and if bulb.mother is some(mother) {
      0 <= mother < id and bulbs[mother].variety == bulb.variety
    }
}

spec fn lists_as_daughter(mother: Bulb, id: BulbId) -> Bool {
  mother.first_daughter <= id < mother.first_daughter + mother.daughter_count
}

// Even a mother who left no daughters shows the number that her first would have had.
pub spec fn comes_before_her_daughters(bulbs: [Bulb], id: BulbId) -> Bool {
  bulbs[id].stage is not :spent or id < bulbs[id].first_daughter
}

// Only a bulb that's bought has no mother, so none appears from nowhere.
pub spec fn adds_only_daughters(before: [Bulb], after: [Bulb]) -> Bool {
  every id in before.size..after.size { after[id].mother is not none }
}

// A daughter begins at rest, where her mother lay.
pub spec fn is_just_formed(bulbs: [Bulb], id: BulbId) -> Bool {
  bulb = bulbs[id]
  record_rules.is_new(bulb)
    and bulb.stage is :resting
    and bulb.mother is some(mother)
    and 0 <= mother < id
    and bulb.spot == bulbs[mother].spot
}

// A daughter is at rest until the September after her mother's bloom, and can't sprout, die or
// bloom until the next year.
pub spec fn follows_her_mother(bulbs: [Bulb], id: BulbId, today: Date) -> Bool {
  bulb = bulbs[id]
  mother_id = bulb.mother else return true
  bloom = bulbs.get(mother_id)?.bloom else return true
  if bulb.bloom is some(own) { return own.year > bloom.year }
  bulb.stage is :resting or today.year > bloom.year or bulb.stage is :waiting and today.month >= 9
}
