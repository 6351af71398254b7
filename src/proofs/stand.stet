// Why a felling changes its partners' supplies, and no others.
part of stand

proof fn pollen_is_at_stake(orchard: Orchard, felled: TreeId, id: TreeId) {
  require felled < orchard.trees.size, id < orchard.trees.size
  require orchard.are_partners(felled, id, :after_removals)
  claim 0 < pollen_at_stake(orchard, id, felled) == orchard.weight(id, felled).units
  claim pollen_at_stake(orchard, id, felled)
    <= pollen_from(orchard, id, orchard.trees[felled].clone, :after_removals)

  partners_are_mutual(orchard, id, felled, :after_removals)
}

// A list of a tree's first partners needs no change when another tree is felled.
proof fn marking_drops_one(orchard: Orchard, felled: TreeId, id: TreeId, first_partners: [Int]) {
  require felled < orchard.trees.size, id < orchard.trees.size, id != felled
  require unmarked(orchard, first_partners) == orchard.true_partners(id, :after_removals)

  spec after = orchard.marking(felled)
  claim unmarked(after, first_partners) == after.true_partners(id, :after_removals)

  marking_takes_one_partner(orchard, felled, id)
  one_more_is_marked(orchard, felled, first_partners)
}

proof fn one_more_is_marked(orchard: Orchard, felled: TreeId, trees: [Int]) {
  require felled < orchard.trees.size
  claim unmarked(orchard.marking(felled), trees)
    == unmarked(orchard, trees).filter(other => other != felled)

  if trees.size > 0 { one_more_is_marked(orchard, felled, trees[..trees.size - 1]) }
}

proof fn others_are_untouched(orchard: Orchard, felled: TreeId, id: TreeId, supply: Supply) {
  require felled < orchard.trees.size, id < orchard.trees.size, id != felled
  require supply.is_that_of(orchard, id), not orchard.are_partners(felled, id, :after_removals)
  claim supply.is_that_of(orchard.marking(felled), id)

  partners_are_mutual(orchard, id, felled, :after_removals)
  marking_drops_one(orchard, felled, id, supply.first_partners)
  marking_may_take_a_clone(orchard, felled, id)
  marking_takes_its_pollen(orchard, felled, id, 0)
  prove every clone: CloneId {
    supply.pollen.from(clone) == pollen_from(orchard.marking(felled), id, clone, :after_removals)
  } by {
    marking_takes_its_pollen(orchard, felled, id, clone)
  }
}
