// Estimates how much of the seed crop's genes each clone supplies.
//
// Every tree that gets pollen bears an equal crop. Half of that crop's genes are the tree's own,
// and its pollen sources share the other half by weight.
import ./orchard { Orchard, Stage }
import ./pedigree { CloneId }
import ./pollen

// Each father gets a whole number of seeds, rounded down. So a clone's share is never overstated,
// and is short by less than a billionth.
const seeds_per_tree = 1_000_000_000

// The number `part / whole`, or 0 if both are 0.
pub data Share { part: Int, whole: Int } where 0 <= part <= whole

// Each seed is counted twice, for its mother and for its father.
pub type Crop { parentages: Map<CloneId, Int> = Map(), total: Int = 0 }

pub fn crop(orchard: Orchard, stage: Stage) -> Crop {
  var estimate = Crop {}
  for id, tree in orchard.trees {
    sources = pollen.sources(orchard, id, stage)
    if sources.is_empty() { continue }

    estimate.total += 2 * seeds_per_tree
    estimate.parentages.get_or_insert(tree.clone, 0) += seeds_per_tree
    all_pollen = pollen.total_weight(sources)
    for father, source in sources {
      fathered = seeds_per_tree.mul_div(source.weight.units, all_pollen.units, :down)
        else panic("a source has some of the pollen, and no more than all")
      estimate.parentages.get_or_insert(father, 0) += fathered
    }
  }

  estimate
}

pub fn Crop.share(self, clone: CloneId) -> Share {
  Share { part: @parentages.get(clone) else 0, whole: @total }
}
