// Family trees, read from the bulbs' records.

import ./bulb { Bulb, BulbId }
import ./rules/descent_rules
import ./rules/food_rules
import ./rules/tree_rules

pub data Relative {
  bulb: BulbId,
  // 0 for the bulb that the tree begins with, 1 for its daughters, and so on.
  generation: Int,
}

// This keeps its own stack, since a line can be thousands of years long and C's stack may be small.
pub fn tree(bulbs: [Bulb], root: BulbId) -> List<Relative> {
  proved require 0 <= root < bulbs.size
  proved require every id in 0..bulbs.size { descent_rules.has_one_mother(bulbs, id) }
  proved require every id in 0..bulbs.size { food_rules.feeds_her_daughters(bulbs, id) }
  claim tree_rules.lists_the_family(bulbs, root, result)
  claim tree_rules.has_true_generations(bulbs, root, result)
  claim tree_rules.is_in_drawing_order(bulbs, root, result)
  claim terminates
  claim never panics

  var relatives = List<Relative>()
  var pending: List<Relative> = [Relative { bulb: root, generation: 0 }]
  while pending.pop() is some(relative) {
    invariant tree_rules.has_true_generations(bulbs, root, pending)
    invariant every next in pending { 0 <= next.generation <= next.bulb }
    invariant tree_rules.misses_none(bulbs, root, relatives, pending)

    // The stack holds the relatives in the reverse of the order in which they're due.
    invariant tree_rules.is_stacked_in_order(bulbs, pending)
    invariant tree_rules.has_next_on_top(bulbs, root, relatives, pending)
    decreases tree_rules.count_unlisted(bulbs, relatives)

    proof tree_rules.listing_makes_progress(bulbs, relatives, relative)
    relatives.push(relative)
    mother = bulbs[relative.bulb]
    for id in reverse mother.first_daughter..mother.first_daughter + mother.daughter_count {
      invariant tree_rules.misses_only_daughters(bulbs, root, relatives, pending, relative.bulb, id)
      invariant tree_rules.is_stacked_in_order(bulbs, pending)
      invariant tree_rules.has_daughter_on_top(bulbs, pending, relative.bulb, id)

      prove bulbs[id].mother == relative.bulb
      pending.push(Relative { bulb: id, generation: relative.generation + 1 })
    }
  }

  relatives
}
