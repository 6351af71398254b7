// Estimates where each tree's pollen comes from.
import ./orchard { Orchard, Stage, TreeId }
import ./pedigree { CloneId }
import ./weighting { Amount }

// All the copies of one clone that pollinate a tree, and their weights added up.
pub data Source { trees: Size = 0, weight: Amount = 0 }

pub fn sources(orchard: Orchard, id: TreeId, stage: Stage) -> Map<CloneId, Source> {
  require id < orchard.trees.size
  claim every clone: CloneId {
    result.has(clone)
      == orchard.partners(id, stage).any(other => orchard.trees[other].clone == clone)
  }

  var found = Map<CloneId, Source>()
  for other in orchard.partners(id, stage) {
    edit source = found.get_or_insert(orchard.trees[other].clone, Source {})
    source.trees += 1
    source.weight += orchard.weight(id, other)
  }

  found
}

pub fn total_weight(by_clone: Map<CloneId, Source>) -> Amount {
  by_clone.values().sum(source => source.weight)
}
