// Why rounding to whole seeds costs a clone so little of its share.
part of seed

// The exact number of seeds is at least `counted`, and at most `slack` more.
spec fn is_close(counted: Int, exact: Ratio, slack: Int) -> Bool {
  counted * exact.bottom <= seeds_per_tree * exact.top <= (counted + slack) * exact.bottom
}

proof fn each_tree_loses_at_most_a_seed(orchard: Orchard, clone: Int, stage: Stage, trees: Int) {
  require trees >= 0

  spec counted = parentages_of(orchard, clone, stage, trees)
  spec slack = bearers(orchard, stage, trees)
  claim is_close(counted, exact_parentages(orchard, clone, stage, trees), slack)
  claim if slack == 0 { counted == 0 }

  if trees == 0 { return }
  id = trees - 1
  each_tree_loses_at_most_a_seed(orchard, clone, stage, id)

  // The count is the earlier trees' plus the last one's.
  prove counted
    == parentages_of(orchard, clone, stage, id) + parentages_in(orchard, id, clone, stage)
  all = all_pollen(orchard, id, stage)
  prove slack == bearers(orchard, stage, id) + if all > 0 { 1 } else { 0 }
  if all <= 0 { return }
  own = pollen_from(orchard, id, clone, stage) + if is_copy(orchard, id, clone) { all } else { 0 }

  // The last tree's own rounding costs at most one seed.
  prove is_close(parentages_in(orchard, id, clone, stage), Ratio { top: own, bottom: all }, 1)
  losses_add(
    parentages_of(orchard, clone, stage, id),
    exact_parentages(orchard, clone, stage, id),
    bearers(orchard, stage, id),
    parentages_in(orchard, id, clone, stage),
    Ratio { top: own, bottom: all },
  )
}

proof fn losses_add(m: Int, a: Ratio, slack: Int, n: Int, b: Ratio) {
  require a.bottom > 0, b.bottom > 0, is_close(m, a, slack), is_close(n, b, 1)
  claim is_close(
    m + n,
    Ratio { top: a.top * b.bottom + b.top * a.bottom, bottom: a.bottom * b.bottom },
    slack + 1,
  )
}
