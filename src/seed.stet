// Estimates how much of the seed crop's genes each clone supplies.
//
// Every tree that gets pollen bears an equal crop. Half of that crop's genes are the tree's own,
// and its pollen sources share the other half by weight.
part proofs/seed

import ./fraction { Ratio }
import ./orchard { Orchard, Stage, TreeId, partners_are_mutual }
import ./pedigree { CloneId }
import ./pollen {
  all_pollen, is_copy, marking_takes_its_pollen, marking_takes_one_partner, pollen_at_stake,
  pollen_from,
}

// Each father gets a whole number of seeds, rounded down. So a clone's share is never overstated,
// and is short by less than a billionth.
pub const seeds_per_tree = 1_000_000_000

// The number `part / whole`, or 0 if both are 0.
pub data Share { part: Int, whole: Int } where 0 <= part <= whole

// How often each clone is a parent, by its id, and how often all are. So each seed is counted
// twice, for its mother and for its father. It's a list, since `plan` often copies it.
pub data Crop { parentages: List<Int>, total: Int }

// How many of the first `trees` trees bear seed.
spec fn bearers(orchard: Orchard, stage: Stage, trees: Int) -> Int {
  range_list(0, trees).count(id => all_pollen(orchard, id, stage) > 0)
}

// How often a clone is a parent of one tree's seeds.
spec fn parentages_in(orchard: Orchard, id: Int, clone: Int, stage: Stage) -> Int {
  all = all_pollen(orchard, id, stage)
  if all <= 0 { return 0 }
  mothered = if is_copy(orchard, id, clone) { seeds_per_tree } else { 0 }
  mothered + seeds_per_tree * pollen_from(orchard, id, clone, stage) / all
}

spec fn parentages_of(orchard: Orchard, clone: Int, stage: Stage, trees: Int) -> Int {
  range_list(0, trees).sum(id => parentages_in(orchard, id, clone, stage))
}

// A clone's share of the whole crop, in whole seeds. It's 0/0 if there's no crop.
pub spec fn estimated_share(orchard: Orchard, clone: Int, stage: Stage) -> Ratio {
  Ratio {
    top: parentages_of(orchard, clone, stage, orchard.trees.size),
    bottom: 2 * seeds_per_tree * bearers(orchard, stage, orchard.trees.size),
  }
}

// The same with nothing rounded, counted in whole trees' crops.
spec fn exact_parentages(orchard: Orchard, clone: Int, stage: Stage, trees: Int) -> Ratio {
  claim result.bottom > 0

  if trees <= 0 { return Ratio { top: 0, bottom: 1 } }
  id = trees - 1
  earlier = exact_parentages(orchard, clone, stage, id)
  all = all_pollen(orchard, id, stage)
  if all <= 0 { return earlier }
  own = pollen_from(orchard, id, clone, stage) + if is_copy(orchard, id, clone) { all } else { 0 }
  Ratio { top: earlier.top * all + own * earlier.bottom, bottom: earlier.bottom * all }
}

pub spec fn exact_share(orchard: Orchard, clone: Int, stage: Stage) -> Ratio {
  crops = exact_parentages(orchard, clone, stage, orchard.trees.size)
  Ratio { top: crops.top, bottom: 2 * bearers(orchard, stage, orchard.trees.size) * crops.bottom }
}

// The estimate is never above the exact share, and is less than a billionth below it.
pub proof fn estimate_is_close(orchard: Orchard, clone: Int, stage: Stage) {
  spec estimate = estimated_share(orchard, clone, stage)
  spec exact = exact_share(orchard, clone, stage)
  spec shortfall = exact.top * estimate.bottom - estimate.top * exact.bottom
  claim if estimate.bottom == 0 {
    estimate.top == 0 and exact.top == 0 and exact.bottom == 0
  } else {
    estimate.bottom > 0
      and exact.bottom > 0
      and 0 <= 1_000_000_000 * shortfall < estimate.bottom * exact.bottom
  }

  each_tree_loses_at_most_a_seed(orchard, clone, stage, orchard.trees.size)
}

pub spec fn Share.ratio(self) -> Ratio { Ratio { top: @part, bottom: @whole } }

pub spec fn Crop.is_that_of(self, orchard: Orchard, stage: Stage) -> Bool {
  @total == estimated_share(orchard, 0, stage).bottom and every clone in 0..@parentages.size {
    @parentages[clone] == estimated_share(orchard, clone, stage).top
  }
}

pub fn crop(orchard: Orchard, clone_count: Size, stage: Stage) -> Crop {
  claim result.parentages.size == clone_count and result.is_that_of(orchard, stage)

  var estimate = Crop { parentages: List.filled(clone_count, 0), total: 0 }
  for id, tree in orchard.trees {
    invariant estimate.parentages.size == clone_count
    invariant estimate.total == 2 * seeds_per_tree * bearers(orchard, stage, id)
    invariant every clone in 0..clone_count {
      estimate.parentages[clone] == parentages_of(orchard, clone, stage, id)
    }

    sources = pollen.sources(orchard, id, stage)
    if sources.is_empty() { continue }

    estimate.total += 2 * seeds_per_tree
    estimate.parentages[tree.clone] += seeds_per_tree
    total = pollen.total_weight(sources)
    for father, source in sources {
      invariant every clone in 0..clone_count {
        estimate.parentages[clone]
          == parentages_of(orchard, clone, stage, id)
            + if _rest.has(clone) {
              if clone == tree.clone { seeds_per_tree } else { 0 }
            } else {
              parentages_in(orchard, id, clone, stage)
            }
      }

      estimate.parentages[father] += fathered(source.weight.units, total.units)
    }
  }

  estimate
}

// How many of a tree's seeds come from a source that has this much of its pollen.
pub fn fathered(weight: Int, total: Int) -> Int {
  claim if total > 0 and weight >= 0 { result == seeds_per_tree * weight / total }

  // `plan` may ask billions of times, and plain division is quicker where the product fits.
  if seeds_per_tree.checked_mul(weight) is some(product) { return product / total }
  seeds_per_tree.mul_div(weight, total, :down)
    else panic("a source has no more than all the pollen")
}

pub fn Crop.share(self, clone: CloneId) -> Share {
  claim result.ratio() == Ratio { top: @parentages[clone], bottom: @total }

  Share { part: @parentages[clone], whole: @total }
}

// What felling a tree would add to one clone's parentages, and to the total.
pub data Change { parentages: Int = 0, total: Int = 0 }

pub fn Crop.share_after(self, clone: CloneId, change: Change) -> Share {
  Share { part: @parentages[clone] + change.parentages, whole: @total + change.total }
}
