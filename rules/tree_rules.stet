// What a family tree has to show. These follow the links from daughter to mother, where family.stet
// follows those the other way.

part proofs/tree

import ../bulb { Bulb, BulbId }
import ../family { Relative }

// A mother is always older than her daughter.
spec fn mother_of(bulbs: [Bulb], id: BulbId) -> BulbId? {
  if 0 <= id < bulbs.size and bulbs[id].mother is some(mother) and 0 <= mother < id {
    mother
  } else {
    none
  }
}

// Says whether the bulb is the root, or one of its descendants.
pub spec fn is_in_family(bulbs: [Bulb], id: BulbId, root: BulbId) -> Bool {
  decreases max(id, 0)

  id == root or mother_of(bulbs, id) is some(mother) and is_in_family(bulbs, mother, root)
}

// How many steps from daughter to mother lead to the root.
spec fn generation_of(bulbs: [Bulb], id: BulbId, root: BulbId) -> Int {
  decreases max(id, 0)

  if id != root and mother_of(bulbs, id) is some(mother) {
    1 + generation_of(bulbs, mother, root)
  } else {
    0
  }
}

spec fn times_due(bulbs: [Bulb], id: BulbId, root: BulbId) -> Int {
  if is_in_family(bulbs, id, root) { 1 } else { 0 }
}

spec fn times_listed(relatives: [Relative], id: BulbId) -> Int {
  relatives.count(relative => relative.bulb == id)
}

// The root and each of its descendants is listed once, and no other bulb is.
pub spec fn lists_the_family(bulbs: [Bulb], root: BulbId, relatives: [Relative]) -> Bool {
  every id in 0..bulbs.size { times_listed(relatives, id) == times_due(bulbs, id, root) }
}

// Each is a real bulb of the family, and has the right generation.
pub spec fn has_true_generations(bulbs: [Bulb], root: BulbId, relatives: [Relative]) -> Bool {
  every relative in relatives {
    0 <= relative.bulb < bulbs.size
      and is_in_family(bulbs, relative.bulb, root)
      and relative.generation == generation_of(bulbs, relative.bulb, root)
  }
}

// The root comes first. A replacement comes straight after her mother, and an offset straight after
// the family of the sister before her.
pub spec fn is_in_drawing_order(bulbs: [Bulb], root: BulbId, relatives: [Relative]) -> Bool {
  (relatives.is_empty() or relatives[0].bulb == root)
    and every i in 1..relatives.size { comes_next(bulbs, relatives[i - 1].bulb, relatives[i].bulb) }
}

spec fn comes_next(bulbs: [Bulb], previous: BulbId, id: BulbId) -> Bool {
  is_replacement_of(bulbs, previous, id) or is_next_offset(bulbs, previous, id)
}

spec fn is_replacement_of(bulbs: [Bulb], previous: BulbId, id: BulbId) -> Bool {
  mother_of(bulbs, id) is some(mother) and mother == previous and id == bulbs[mother].first_daughter
}

spec fn is_next_offset(bulbs: [Bulb], previous: BulbId, id: BulbId) -> Bool {
  mother_of(bulbs, id) is some(mother)
    and id > bulbs[mother].first_daughter
    and is_in_family(bulbs, previous, id - 1)
}
