// What marking one more tree does to the partners and the pollen that are left after the removals.
part of pollen

// The weight of the pollen that `id` gets from `felled`.
pub spec fn pollen_at_stake(orchard: Orchard, id: Int, felled: Int) -> Int {
  if orchard.true_partners(id, :after_removals).has(felled) {
    millionths(orchard, id, felled)
  } else {
    0
  }
}

pub proof fn marking_takes_one_partner(before: Orchard, felled: TreeId, id: TreeId) {
  require felled < before.trees.size, id < before.trees.size

  spec left = before.marking(felled).true_partners(id, :after_removals)
  spec kept =
    before.true_partners(id, :after_removals).filter(other => id != felled and other != felled)
  claim left == kept

  prove every other in left { kept.has(other) }
  prove every other in kept { left.has(other) }
  same_members_sorted(left, kept, (a, b) => a < b)
}

proof fn sum_without_one(trees: [Int], felled: Int, f: fn(Int) -> Int) {
  require trees.strictly_sorted((a, b) => a < b)
  claim trees.filter(other => other != felled).sum(f)
    == trees.sum(f) - if trees.has(felled) { f(felled) } else { 0 }

  if trees.size > 0 { sum_without_one(trees[..trees.size - 1], felled, f) }
}

pub proof fn marking_takes_its_pollen(before: Orchard, felled: TreeId, id: TreeId, clone: Int) {
  require felled < before.trees.size, id < before.trees.size, id != felled

  spec after = before.marking(felled)
  spec lost = pollen_at_stake(before, id, felled)
  claim all_pollen(after, id, :after_removals) == all_pollen(before, id, :after_removals) - lost
  claim pollen_from(after, id, clone, :after_removals)
    == pollen_from(before, id, clone, :after_removals)
      - if is_copy(before, felled, clone) { lost } else { 0 }

  marking_takes_one_partner(before, felled, id)
  had = before.true_partners(id, :after_removals)
  left = after.true_partners(id, :after_removals)
  prove left == had.filter(other => other != felled)
  prove every other in left {
    millionths(after, id, other) == millionths(before, id, other)
      and is_copy(after, other, clone) == is_copy(before, other, clone)
  }

  sum_same(
    left,
    other => if is_copy(after, other, clone) { millionths(after, id, other) } else { 0 },
    other => if is_copy(before, other, clone) { millionths(before, id, other) } else { 0 },
  )
  sum_without_one(had, felled, other => millionths(before, id, other))
  sum_without_one(had, felled, other => if is_copy(before, other, clone) {
    millionths(before, id, other)
  } else {
    0
  })
}

proof fn partners_give_pollen(orchard: Orchard, id: Int, trees: [Int], clone: CloneId) {
  require every other in trees { millionths(orchard, id, other) > 0 }

  spec weight = trees.sum(other => if is_copy(orchard, other, clone) {
    millionths(orchard, id, other)
  } else {
    0
  })

  claim weight >= 0
  claim other_clones(orchard, id, trees).has(clone)
    == (weight > 0 and not is_copy(orchard, id, clone))

  if trees.size > 0 {
    partners_give_pollen(orchard, id, trees[..trees.size - 1], clone)
  }
}

// A tree counts one partner fewer just when the felled tree was all that it had of another clone.
pub proof fn marking_may_take_a_clone(before: Orchard, felled: TreeId, id: TreeId) {
  require felled < before.trees.size, id < before.trees.size, id != felled

  spec after = before.marking(felled)
  spec clone = before.trees[felled].clone
  spec is_lost = not is_copy(before, id, clone)
    and 0 < pollen_at_stake(before, id, felled) == pollen_from(before, id, clone, :after_removals)
  claim partner_count(after, id, :after_removals)
    == partner_count(before, id, :after_removals) - if is_lost { 1 } else { 0 }

  had = other_clones(before, id, before.true_partners(id, :after_removals))
  left = other_clones(after, id, after.true_partners(id, :after_removals))
  prove every each: CloneId {
    left.has(each) == (had.has(each) and not (is_lost and each == clone))
      and if is_lost and each == clone { had.has(each) }
  } by {
    marking_takes_its_pollen(before, felled, id, each)
    partners_give_pollen(before, id, before.true_partners(id, :after_removals), each)
    partners_give_pollen(after, id, after.true_partners(id, :after_removals), each)
  }

  prove left == if is_lost { had.without(clone) } else { had }
}

pub proof fn no_tree_gains_a_partner(orchard: Orchard, felled: TreeId) {
  require felled < orchard.trees.size
  claim every id in 0..orchard.trees.size {
    id == felled
      or partner_count(orchard.marking(felled), id, :after_removals)
        <= partner_count(orchard, id, :after_removals)
  } by {
    if id != felled { marking_may_take_a_clone(orchard, felled, id) }
  }
}
