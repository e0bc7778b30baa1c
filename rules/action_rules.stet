// What buying, planting and cutting need, and what each does to a bulb.

import time { Date }
import ../bulb { Bulb, BulbId }
import ../problem { Problem }
import ../variety { Milligrams, Variety }
import ./range_rules
import ./record_rules

// The first problem that applies. Only a cooled bulb has a label.
pub spec fn problem_with_purchase(
  variety: Variety,
  weight: Milligrams,
  label_days: Int?,
) -> Problem? {
  if not range_rules.is_possible_variety(variety) { return :bad_variety }
  if not 1 <= weight <= 1_000_000 { return :bad_weight }
  if label_days is some(days) and not 1 <= days <= 365 { return :bad_cold }
  none
}

// It adds the bulb with that number, and changes no other.
pub spec fn adds_just_one(before: [Bulb], after: [Bulb], id: BulbId) -> Bool {
  id == before.size and after.size == id + 1 and after[..id] == before
}

// A bought bulb lies in the shed, with no cold but its label's. It's awake unless it's bought from
// 1 May to 31 August, or from 1 June to 31 August if it's cooled.
pub spec fn is_just_bought(
  bulb: Bulb,
  variety: Variety,
  weight: Milligrams,
  label_days: Int?,
  today: Date,
) -> Bool {
  first_resting_month = if label_days is none { 5 } else { 6 }
  record_rules.is_new(Bulb { ..bulb, cold_days: 0 })
    and (bulb.variety, bulb.weight, bulb.cold_days) == (variety, weight, label_days else 0)
    and bulb.mother is none
    and bulb.spot is none
    and bulb.stage == if first_resting_month <= today.month <= 8 { :resting } else { :waiting }
}

pub spec fn can_be_planted(bulb: Bulb) -> Bool {
  bulb.stage is :resting | :waiting and bulb.spot is none
}

pub spec fn has_flower_to_cut(bulb: Bulb) -> Bool {
  bulb.stage is :in_leaf and bulb.flower is :bud | :open | :seed_pod
}

pub spec fn has_leaves_to_cut(bulb: Bulb, count: Int) -> Bool {
  bulb.stage is :in_leaf and 1 <= count <= bulb.leaves
}

// Its leaves are of equal size, so those that are left keep their share of the area.
pub spec fn has_lost_leaves(before: Bulb, after: Bulb, count: Int) -> Bool {
  after == Bulb { ..before, leaves: after.leaves, leaf_area: after.leaf_area }
    and after.leaves == before.leaves - count
    and before.leaves > 0
    and after.leaf_area == before.leaf_area * after.leaves / before.leaves
}

pub spec fn changes_only(before: [Bulb], after: [Bulb], id: BulbId) -> Bool {
  after.size == before.size and every other, bulb in before { other == id or after[other] == bulb }
}
