// Why a walk down the lists of daughters finds each descendant once.

part of tree_rules

// The daughter of `mother` whose family the bulb is in, or -1.
spec fn branch_of(bulbs: [Bulb], id: BulbId, mother: BulbId) -> Int {
  decreases max(id, 0)

  above = mother_of(bulbs, id) else return -1
  if above == mother { id } else { branch_of(bulbs, above, mother) }
}

// How many of the pending relatives have the bulb in their family.
spec fn times_pending(bulbs: [Bulb], pending: [Relative], id: BulbId) -> Int {
  pending.count(relative => is_in_family(bulbs, id, relative.bulb))
}

// Each member of the family has been listed, or else is below just one pending relative.
pub spec fn misses_none(
  bulbs: [Bulb],
  root: BulbId,
  listed: [Relative],
  pending: [Relative],
) -> Bool {
  every id in 0..bulbs.size {
    times_listed(listed, id) + times_pending(bulbs, pending, id) == times_due(bulbs, id, root)
  }
}

// The same, while those of `mother`'s daughters who come before `end` have yet to be pushed.
pub spec fn misses_only_daughters(
  bulbs: [Bulb],
  root: BulbId,
  listed: [Relative],
  pending: [Relative],
  mother: BulbId,
  end: BulbId,
) -> Bool {
  0 <= mother < bulbs.size and every id in 0..bulbs.size {
    to_push = if bulbs[mother].first_daughter <= branch_of(bulbs, id, mother) < end { 1 } else { 0 }
    times_listed(listed, id) + times_pending(bulbs, pending, id) + to_push
      == times_due(bulbs, id, root)
  }
}

// Each pending relative is the offset who's due after the family of the one above her on the stack.
pub spec fn is_stacked_in_order(bulbs: [Bulb], pending: [Relative]) -> Bool {
  every i in 1..pending.size { is_next_offset(bulbs, pending[i].bulb, pending[i - 1].bulb) }
}

pub spec fn has_next_on_top(
  bulbs: [Bulb],
  root: BulbId,
  listed: [Relative],
  pending: [Relative],
) -> Bool {
  top = pending.last() else return true
  if listed.last() is some(last) {
    comes_next(bulbs, last.bulb, top.bulb)
  } else {
    top.bulb == root
  }
}

// The same, while those of `mother`'s daughters who come before `end` have yet to be pushed.
pub spec fn has_daughter_on_top(
  bulbs: [Bulb],
  pending: [Relative],
  mother: BulbId,
  end: BulbId,
) -> Bool {
  top = pending.last() else return true
  0 <= mother < bulbs.size
    and if end < bulbs[mother].first_daughter + bulbs[mother].daughter_count {
      top.bulb == end and mother_of(bulbs, end) == mother
    } else {
      is_next_offset(bulbs, mother, top.bulb)
    }
}

pub spec fn count_unlisted(bulbs: [Bulb], listed: [Relative]) -> Int {
  range_list(0, bulbs.size).sum(id => unlisted(listed, id))
}

spec fn unlisted(listed: [Relative], id: BulbId) -> Int {
  if times_listed(listed, id) == 0 { 1 } else { 0 }
}

proof fn family_is_younger(bulbs: [Bulb], id: BulbId, root: BulbId) {
  about is_in_family(bulbs, id, root)

  decreases max(id, 0)

  claim if is_in_family(bulbs, id, root) { id >= root }

  if mother_of(bulbs, id) is some(above) { family_is_younger(bulbs, above, root) }
}

// A family is its root and her daughters' families.
proof fn family_has_branches(bulbs: [Bulb], id: BulbId, mother: BulbId) {
  about branch_of(bulbs, id, mother)
  spec branch = branch_of(bulbs, id, mother)

  decreases max(id, 0)

  claim is_in_family(bulbs, id, mother) == (id == mother or branch != -1)
  claim branch == -1
    or 0 <= mother < branch <= id and branch < bulbs.size and bulbs[branch].mother == mother

  if mother_of(bulbs, id) is some(above) { family_has_branches(bulbs, above, mother) }
}

// Sisters' families don't overlap.
proof fn branches_are_apart(bulbs: [Bulb], id: BulbId, mother: BulbId, daughter: BulbId) {
  about branch_of(bulbs, id, mother), is_in_family(bulbs, id, daughter)

  require mother_of(bulbs, daughter) == mother
  decreases max(id, 0)

  claim is_in_family(bulbs, id, daughter) == (branch_of(bulbs, id, mother) == daughter)

  if mother_of(bulbs, id) is some(above) { branches_are_apart(bulbs, above, mother, daughter) }
}

pub proof fn listing_makes_progress(bulbs: [Bulb], listed: [Relative], next: Relative) {
  require 0 <= next.bulb < bulbs.size, times_listed(listed, next.bulb) == 0
  claim count_unlisted(bulbs, listed + [next]) < count_unlisted(bulbs, listed)

  sum_differs_at(
    range_list(0, bulbs.size),
    next.bulb,
    id => unlisted(listed, id),
    id => unlisted(listed + [next], id),
  )
}
