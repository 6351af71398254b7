// Estimates where each tree's pollen comes from.
part proofs/pollen

import ./orchard { Orchard, Stage, TreeId, search_is_exact }
import ./pedigree { CloneId }
import ./weighting { Amount }

// All the copies of one clone that pollinate a tree, and their weights added up.
pub data Source { trees: Size = 0, weight: Amount = 0 }

pub spec fn is_copy(orchard: Orchard, id: Int, clone: Int) -> Bool {
  0 <= id < orchard.trees.size and orchard.trees[id].clone == clone
}

// The weight that the weighting gives to the distance between two trees, in millionths.
pub spec fn millionths(orchard: Orchard, a: Int, b: Int) -> Int {
  if 0 <= a < orchard.trees.size and 0 <= b < orchard.trees.size {
    orchard.weighting.between(orchard.trees[a].position, orchard.trees[b].position).units
  } else {
    0
  }
}

// The weight of the pollen that a tree gets from all the copies of one clone.
pub spec fn pollen_from(orchard: Orchard, id: Int, clone: Int, stage: Stage) -> Int {
  claim 0 <= result <= all_pollen(orchard, id, stage)

  orchard.true_partners(id, stage)
    .sum(other => if is_copy(orchard, other, clone) { millionths(orchard, id, other) } else { 0 })
}

pub spec fn all_pollen(orchard: Orchard, id: Int, stage: Stage) -> Int {
  claim result >= orchard.true_partners(id, stage).size

  orchard.true_partners(id, stage).sum(other => millionths(orchard, id, other))
}

pub fn sources(orchard: Orchard, id: TreeId, stage: Stage) -> Map<CloneId, Source> {
  require id < orchard.trees.size
  claim every clone: CloneId {
    result.has(clone)
      == orchard.partners(id, stage).any(other => orchard.trees[other].clone == clone)
  }

  // A source counts each copy of its clone that's a partner, and adds up their weights.
  claim every clone: CloneId {
    (result.get(clone)?.trees else 0)
      == orchard.true_partners(id, stage).count(other => is_copy(orchard, other, clone))
  }

  claim every clone: CloneId {
    (result.get(clone)?.weight.units else 0) == pollen_from(orchard, id, clone, stage)
  }

  claim result.values().sum(source => source.weight.units) == all_pollen(orchard, id, stage)
  claim result.is_empty() == (all_pollen(orchard, id, stage) == 0)

  partners = orchard.partners(id, stage)
  proof search_is_exact(orchard, id, stage, partners)
  var found = Map<CloneId, Source>()
  for at, other in partners {
    invariant every clone: CloneId {
      (found.get(clone)?.trees else 0)
        == partners[..at].count(each => is_copy(orchard, each, clone))
    }

    invariant every clone: CloneId {
      (found.get(clone)?.weight.units else 0)
        == partners[..at].sum(each => if is_copy(orchard, each, clone) {
          millionths(orchard, id, each)
        } else {
          0
        })
    }

    invariant found.values().sum(source => source.weight.units)
      == partners[..at].sum(each => millionths(orchard, id, each))

    edit source = found.get_or_insert(orchard.trees[other].clone, Source {})
    source.trees += 1
    source.weight += orchard.weight(id, other)
  }

  found
}

pub fn total_weight(by_clone: Map<CloneId, Source>) -> Amount {
  claim result.units == by_clone.values().sum(source => source.weight.units)

  by_clone.values().sum(source => source.weight)
}

// The weights of a tree's pollen, in millionths. Unlike `sources` it counts no trees, since `plan`
// keeps one for every tree, and is a tenth slower with the larger entries.
pub data Pollen { by_clone: Map<CloneId, Int> = Map(), total: Int = 0 }

pub fn Pollen.from(self, clone: CloneId) -> Int { @by_clone.get(clone) else 0 }

pub spec fn Pollen.is_that_of(self, orchard: Orchard, id: Int, stage: Stage) -> Bool {
  @total == all_pollen(orchard, id, stage)
    and every clone: CloneId { @from(clone) == pollen_from(orchard, id, clone, stage) }
}

pub fn received(orchard: Orchard, id: TreeId, stage: Stage) -> Pollen {
  require id < orchard.trees.size
  claim result.is_that_of(orchard, id, stage)

  partners = orchard.partners(id, stage)
  proof search_is_exact(orchard, id, stage, partners)
  var found = Pollen {}
  for at, other in partners {
    invariant found.total == partners[..at].sum(each => millionths(orchard, id, each))
    invariant every clone: CloneId {
      found.from(clone) == partners[..at].sum(each => if is_copy(orchard, each, clone) {
        millionths(orchard, id, each)
      } else {
        0
      })
    }

    weight = orchard.weight(id, other).units
    found.by_clone.get_or_insert(orchard.trees[other].clone, 0) += weight
    found.total += weight
  }

  found
}

pub fn Pollen.lose(edit self, clone: CloneId, lost: Int) {
  @total -= lost
  left = @from(clone) - lost
  if left > 0 { @by_clone[clone] = left } else { _ = @by_clone.swap_remove(clone) }
}

pub spec fn partner_count(orchard: Orchard, id: Int, stage: Stage) -> Int {
  other_clones(orchard, id, orchard.true_partners(id, stage)).size()
}

// The clones of these trees, apart from the clone of `id`.
spec fn other_clones(orchard: Orchard, id: Int, trees: [Int]) -> SpecSet<CloneId> {
  other = trees.last() else return SpecSet<CloneId>()
  earlier = other_clones(orchard, id, trees[..trees.size - 1])
  tree = orchard.trees.get(other) else return earlier
  if is_copy(orchard, id, tree.clone) { earlier } else { earlier.with_key(tree.clone) }
}

// The individuals that a tree can cross with. Its own copies aren't among them.
pub fn partner_clones(orchard: Orchard, id: TreeId, stage: Stage) -> Set<CloneId> {
  require id < orchard.trees.size
  claim result.size == partner_count(orchard, id, stage)
  claim not result.has(orchard.trees[id].clone)
  claim every clone: CloneId {
    if clone != orchard.trees[id].clone {
      result.has(clone) == any other in 0..orchard.trees.size {
        orchard.are_partners(id, other, stage) and orchard.trees[other].clone == clone
      }
    }
  }

  partners = orchard.partners(id, stage)
  proof search_is_exact(orchard, id, stage, partners)
  var clones = Set<CloneId>()
  for at, other in partners {
    invariant clones.size == other_clones(orchard, id, partners[..at]).size()
    invariant every c: CloneId {
      clones.has(c) == other_clones(orchard, id, partners[..at]).has(c)
    }

    invariant every c: CloneId {
      clones.has(c)
        == (c != orchard.trees[id].clone
          and any i in 0..at { orchard.trees[partners[i]].clone == c })
    }

    clone = orchard.trees[other].clone
    if clone != orchard.trees[id].clone { clones.add(clone) }
  }

  clones
}
