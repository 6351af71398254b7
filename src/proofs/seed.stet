// Why rounding to whole seeds costs a clone so little of its share.
part of seed

// The exact number of seeds is at least `counted`, and at most `slack` more.
spec fn is_close(counted: Int, exact: Ratio, slack: Int) -> Bool {
  counted * exact.bottom <= seeds_per_tree * exact.top <= (counted + slack) * exact.bottom
}

proof fn each_tree_loses_at_most_a_seed(orchard: Orchard, clone: Int, stage: Stage, trees: Int) {
  require trees >= 0

  spec counted = parentages_of(orchard, clone, stage, trees)
  spec slack = bearers(orchard, stage, trees)
  claim is_close(counted, exact_parentages(orchard, clone, stage, trees), slack)
  claim if slack == 0 { counted == 0 }

  if trees == 0 { return }
  id = trees - 1
  each_tree_loses_at_most_a_seed(orchard, clone, stage, id)

  // The count is the earlier trees' plus the last one's.
  prove counted
    == parentages_of(orchard, clone, stage, id) + parentages_in(orchard, id, clone, stage)
  all = all_pollen(orchard, id, stage)
  prove slack == bearers(orchard, stage, id) + if all > 0 { 1 } else { 0 }
  if all <= 0 { return }
  own = pollen_from(orchard, id, clone, stage) + if is_copy(orchard, id, clone) { all } else { 0 }

  // The last tree's own rounding costs at most one seed.
  prove is_close(parentages_in(orchard, id, clone, stage), Ratio { top: own, bottom: all }, 1)
  losses_add(
    parentages_of(orchard, clone, stage, id),
    exact_parentages(orchard, clone, stage, id),
    bearers(orchard, stage, id),
    parentages_in(orchard, id, clone, stage),
    Ratio { top: own, bottom: all },
  )
}

proof fn losses_add(m: Int, a: Ratio, slack: Int, n: Int, b: Ratio) {
  require a.bottom > 0, b.bottom > 0, is_close(m, a, slack), is_close(n, b, 1)
  claim is_close(
    m + n,
    Ratio { top: a.top * b.bottom + b.top * a.bottom, bottom: a.bottom * b.bottom },
    slack + 1,
  )
}

// How often a clone is a parent of the seeds of a tree that gets `weight` of its `total` pollen
// from it.
pub spec fn parentages_by(is_mother: Bool, weight: Int, total: Int) -> Int {
  if total <= 0 { return 0 }
  (if is_mother { seeds_per_tree } else { 0 }) + seeds_per_tree * weight / total
}

// What a clone gains in the seeds of `id`, if that loses the pollen of `felled`.
pub spec fn parentages_gained(orchard: Orchard, felled: Int, id: Int, clone: Int) -> Int {
  weight = pollen_from(orchard, id, clone, :after_removals)
  total = all_pollen(orchard, id, :after_removals)
  lost = pollen_at_stake(orchard, id, felled)
  left = if is_copy(orchard, felled, clone) { weight - lost } else { weight }
  is_mother = is_copy(orchard, id, clone)
  parentages_by(is_mother, left, total - lost) - parentages_by(is_mother, weight, total)
}

// 1 if `felled` is all the pollen that `id` has, and otherwise 0.
pub spec fn bearers_lost(orchard: Orchard, felled: Int, id: Int) -> Int {
  if 0 < pollen_at_stake(orchard, id, felled) == all_pollen(orchard, id, :after_removals) {
    1
  } else {
    0
  }
}

// A sum over the first `n` trees, where only `felled` and the trees that are `near` it change.
proof fn sum_changes_nearby(
  n: Int,
  felled: Int,
  is_near: fn(Int) -> Bool,
  before: fn(Int) -> Int,
  after: fn(Int) -> Int,
  gain: fn(Int) -> Int,
) {
  require n >= 0, felled >= 0, not is_near(felled), after(felled) == 0
  require every id in 0..n {
    id == felled or after(id) == before(id) + if is_near(id) { gain(id) } else { 0 }
  }

  claim range_list(0, n).sum(after)
    == range_list(0, n).sum(before)
      + range_list(0, n).filter(is_near).sum(gain)
      - if felled < n { before(felled) } else { 0 }

  if n > 0 {
    sum_changes_nearby(n - 1, felled, is_near, before, after, gain)
  }
}

proof fn marking_changes_one_crop(before: Orchard, felled: TreeId, id: TreeId, clone: Int) {
  require felled < before.trees.size, id < before.trees.size

  spec after = before.marking(felled)
  spec is_near = before.are_partners(felled, id, :after_removals)
  claim if id == felled { all_pollen(after, id, :after_removals) == 0 }
  claim if id != felled {
    parentages_in(after, id, clone, :after_removals)
      == parentages_in(before, id, clone, :after_removals)
        + if is_near { parentages_gained(before, felled, id, clone) } else { 0 }
  }

  claim if id != felled {
    bears(after, id)
      == bears(before, id) + if is_near { -bearers_lost(before, felled, id) } else { 0 }
  }

  if id == felled { return }
  partners_are_mutual(before, felled, id, :after_removals)
  marking_takes_its_pollen(before, felled, id, clone)
}

spec fn is_partner(orchard: Orchard, id: Int, other: Int) -> Bool {
  0 <= id < orchard.trees.size
    and 0 <= other < orchard.trees.size
    and orchard.are_partners(id, other, :after_removals)
}

spec fn bears(orchard: Orchard, id: Int) -> Int {
  if all_pollen(orchard, id, :after_removals) > 0 { 1 } else { 0 }
}

proof fn bearers_add_up(orchard: Orchard, trees: Int) {
  require trees >= 0
  claim bearers(orchard, :after_removals, trees)
    == range_list(0, trees).sum(id => bears(orchard, id))

  if trees > 0 { bearers_add_up(orchard, trees - 1) }
}

// Marking a tree takes away its own seeds, changes its partners', and leaves the rest.
pub proof fn marking_changes_nearby_crops(before: Orchard, felled: TreeId, clone: Int) {
  require felled < before.trees.size

  spec after = before.marking(felled)
  spec partners = before.true_partners(felled, :after_removals)
  spec own = all_pollen(before, felled, :after_removals)
  claim estimated_share(after, clone, :after_removals).top
    == estimated_share(before, clone, :after_removals).top
      + partners.sum(id => parentages_gained(before, felled, id, clone))
      - parentages_by(
        is_copy(before, felled, clone),
        pollen_from(before, felled, clone, :after_removals),
        own,
      )
  claim estimated_share(after, clone, :after_removals).bottom
    == estimated_share(before, clone, :after_removals).bottom + 2 * seeds_per_tree * (
      partners.sum(id => -bearers_lost(before, felled, id)) - if own > 0 { 1 } else { 0 }
    )

  n = before.trees.size
  marking_changes_one_crop(before, felled, felled, clone)
  prove every id in 0..n {
    id == felled
      or parentages_in(after, id, clone, :after_removals)
        == parentages_in(before, id, clone, :after_removals)
          + if before.are_partners(felled, id, :after_removals) {
            parentages_gained(before, felled, id, clone)
          } else {
            0
          }
  } by {
    marking_changes_one_crop(before, felled, id, clone)
  }

  sum_changes_nearby(
    n,
    felled,
    id => is_partner(before, felled, id),
    id => parentages_in(before, id, clone, :after_removals),
    id => parentages_in(after, id, clone, :after_removals),
    id => parentages_gained(before, felled, id, clone),
  )

  prove every id in 0..n {
    id == felled
      or bears(after, id)
        == bears(before, id)
          + if before.are_partners(felled, id, :after_removals) {
            -bearers_lost(before, felled, id)
          } else {
            0
          }
  } by {
    marking_changes_one_crop(before, felled, id, clone)
  }

  sum_changes_nearby(
    n,
    felled,
    id => is_partner(before, felled, id),
    id => bears(before, id),
    id => bears(after, id),
    id => -bearers_lost(before, felled, id),
  )
  bearers_add_up(before, n)
  bearers_add_up(after, n)
  prove partners == range_list(0, n).filter(id => is_partner(before, felled, id))
}
