// Why a walk down the lists of daughters finds each descendant once.

part of family_rules

// The daughter of `mother` whose family the bulb is in, or -1.
spec fn branch_of(bulbs: [Bulb], id: BulbId, mother: BulbId) -> Int {
  decreases max(id, 0)

  above = mother_of(bulbs, id) else return -1
  if above == mother { id } else { branch_of(bulbs, above, mother) }
}

// How many of the pending relatives have the bulb in their family.
spec fn times_pending(bulbs: [Bulb], pending: [Relative], id: BulbId) -> Int {
  pending.count(relative => is_in_family(bulbs, id, relative.bulb))
}

// Each member of the family has been listed, or else is below just one pending relative.
pub spec fn misses_none(
  bulbs: [Bulb],
  root: BulbId,
  listed: [Relative],
  pending: [Relative],
) -> Bool {
  every id in 0..bulbs.size {
    times_listed(listed, id) + times_pending(bulbs, pending, id) == times_due(bulbs, id, root)
  }
}

// The same, while those of `mother`'s daughters who come before `end` have yet to be pushed.
pub spec fn misses_only_daughters(
  bulbs: [Bulb],
  root: BulbId,
  listed: [Relative],
  pending: [Relative],
  mother: BulbId,
  end: BulbId,
) -> Bool {
  0 <= mother < bulbs.size and every id in 0..bulbs.size {
    to_push = if bulbs[mother].first_daughter <= branch_of(bulbs, id, mother) < end { 1 } else { 0 }
    times_listed(listed, id) + times_pending(bulbs, pending, id) + to_push
      == times_due(bulbs, id, root)
  }
}

proof fn family_is_younger(bulbs: [Bulb], id: BulbId, root: BulbId) {
  about is_in_family(bulbs, id, root)

  decreases max(id, 0)

  claim if is_in_family(bulbs, id, root) { id >= root }

  if mother_of(bulbs, id) is some(above) { family_is_younger(bulbs, above, root) }
}

// A family is its root and her daughters' families.
proof fn family_has_branches(bulbs: [Bulb], id: BulbId, mother: BulbId) {
  about branch_of(bulbs, id, mother)
  spec branch = branch_of(bulbs, id, mother)

  decreases max(id, 0)

  claim is_in_family(bulbs, id, mother) == (id == mother or branch != -1)
  claim branch == -1
    or 0 <= mother < branch <= id and branch < bulbs.size and bulbs[branch].mother == mother

  if mother_of(bulbs, id) is some(above) { family_has_branches(bulbs, above, mother) }
}

// Sisters' families don't overlap.
proof fn branches_are_apart(bulbs: [Bulb], id: BulbId, mother: BulbId, daughter: BulbId) {
  about branch_of(bulbs, id, mother), is_in_family(bulbs, id, daughter)

  require mother_of(bulbs, daughter) == mother
  decreases max(id, 0)

  claim is_in_family(bulbs, id, daughter) == (branch_of(bulbs, id, mother) == daughter)

  if mother_of(bulbs, id) is some(above) { branches_are_apart(bulbs, above, mother, daughter) }
}
