// The two halves of a lift. Between them the ground has forgotten bulbs that are still in it, so
// they can't be given the Garden.

import ./bulb { Bulb, BulbId }
import ./division
import ./spot { Area }
import ./tulips { Harvest }
import ./rules/descent_rules
import ./rules/lift_rules
import ./rules/range_rules
import ./rules/record_rules

// Replaces each of the listed plants that's in leaf by its daughters.
pub fn end_growth_in(edit bulbs: List<Bulb>, ids: [BulbId], area: Area) {
  proved require lists_all_in(ids, bulbs, area), record_rules.are_sound(bulbs)
  proved require every bulb in bulbs { range_rules.can_be_divided(bulb) }
  claim never panics
  claim record_rules.are_sound(bulbs)
  claim has_ended_growth(old bulbs, bulbs, area, old bulbs.size)

  spec before = bulbs
  for at, id in ids {
    // The claims hold of the bulbs so far.
    invariant record_rules.are_sound(bulbs)
    invariant has_ended_growth(before, bulbs, area, ids.get(at) else before.size)

    if bulbs[id].stage is :in_leaf and bulbs[id].lies_in(area) {
      division.replace_by_daughters(edit bulbs, id)
    }
  }
}

// Moves each of the listed bulbs that's dormant to the shed, and puts it in its pile.
pub fn dig_up(edit bulbs: List<Bulb>, ids: [BulbId], area: Area) -> Harvest {
  proved require lists_all_in(ids, bulbs, area), record_rules.are_sound(bulbs)
  claim never panics
  claim record_rules.are_sound(bulbs)
  claim has_dug_up(old bulbs, bulbs, area, bulbs.size)
  claim has_sorted(old bulbs, result, area, bulbs.size)
  claim result.display.is_sorted() and result.growing_on.is_sorted()

  spec before = bulbs
  var harvest = Harvest { display: [], growing_on: [] }
  for at, id in ids {
    invariant has_dug_up(before, bulbs, area, ids.get(at) else before.size)
    invariant has_sorted(before, harvest, area, ids.get(at) else before.size)

    edit bulb = bulbs[id]
    if not (bulb.is_dormant() and bulb.lies_in(area)) { continue }
    bulb.spot = none
    if bulb.is_large_enough() { harvest.display.push(id) } else { harvest.growing_on.push(id) }
  }

  harvest
}

// What those loops are given, and how far they have got.

// The numbers are in order, with no repeats, and include that of every living bulb in the area.
pub spec fn lists_all_in(ids: [BulbId], bulbs: [Bulb], area: Area) -> Bool {
  (every id in ids { 0 <= id < bulbs.size })
    and (every j in 0..ids.size {
      every i in 0..j { ids[i] < ids[j] }
    })
    and every id, bulb in bulbs {
      if record_rules.is_alive(bulb) and lift_rules.is_in(bulb, area) { ids.has(id) }
    }
}

// Among the first `done` bulbs, just those that were in leaf in the area are now spent, and their
// daughters lie there.
pub spec fn has_ended_growth(before: [Bulb], after: [Bulb], area: Area, done: Int) -> Bool {
  before.size <= after.size and every id, bulb in after {
    if id >= before.size {
      descent_rules.is_just_formed(after, id) and lift_rules.is_in(bulb, area)
    } else if id < done and before[id].stage is :in_leaf and lift_rules.is_in(before[id], area) {
      record_rules.has_died_down(before[id], bulb)
    } else {
      bulb == before[id]
    }
  }
}

// Among the first `done` bulbs, just those that were dormant in the area have moved to the shed.
spec fn has_dug_up(before: [Bulb], after: [Bulb], area: Area, done: Int) -> Bool {
  before.size == after.size and every id, bulb in before {
    after[id]
      == if id < done and lift_rules.is_dug_up(before, id, area) {
        Bulb { ..bulb, spot: none }
      } else {
        bulb
      }
  }
}

// Among the first `done` bulbs, just those that were dug up are in the piles.
spec fn has_sorted(before: [Bulb], harvest: Harvest, area: Area, done: Int) -> Bool {
  lift_rules.has_only_ids_below(harvest, done) and every id, bulb in before {
    lift_rules.is_in_its_pile(
      harvest,
      id,
      bulb,
      id < done and lift_rules.is_dug_up(before, id, area),
    )
  }
}
