// Estimates how much of the seed crop's genes each clone supplies.
//
// Every tree that gets pollen bears an equal crop. Half of that crop's genes are the tree's own,
// and its pollen sources share the other half by weight.
part proofs/seed

import ./fraction { Ratio }
import ./orchard { Orchard, Stage, TreeId, partners_are_mutual }
import ./pedigree { CloneId }
import ./pollen {
  Pollen, all_pollen, is_copy, marking_takes_its_pollen, marking_takes_one_partner, pollen_at_stake,
  pollen_from,
}

// Each father gets a whole number of seeds, rounded down. So a clone's share is never overstated,
// and is short by less than a billionth.
pub const seeds_per_tree = 1_000_000_000

// The number `part / whole`, or 0 if both are 0.
pub data Share { part: Int, whole: Int } where 0 <= part <= whole

// How often each clone is a parent, by its id, and how often all are. So each seed is counted
// twice, for its mother and for its father. It's a list, since `plan` often copies it.
pub data Crop { parentages: List<Int>, total: Int }

// What's added to one clone's parentages, and to the total.
pub data Change { parentages: Int = 0, total: Int = 0 }

// How many of the first `trees` trees bear seed.
spec fn bearers(orchard: Orchard, stage: Stage, trees: Int) -> Int {
  range_list(0, trees).count(id => all_pollen(orchard, id, stage) > 0)
}

// How often a clone is a parent of one tree's seeds.
spec fn parentages_in(orchard: Orchard, id: Int, clone: Int, stage: Stage) -> Int {
  all = all_pollen(orchard, id, stage)
  if all <= 0 { return 0 }
  mothered = if is_copy(orchard, id, clone) { seeds_per_tree } else { 0 }
  mothered + seeds_per_tree * pollen_from(orchard, id, clone, stage) / all
}

spec fn parentages_of(orchard: Orchard, clone: Int, stage: Stage, trees: Int) -> Int {
  range_list(0, trees).sum(id => parentages_in(orchard, id, clone, stage))
}

// A clone's share of the whole crop, in whole seeds. It's 0/0 if there's no crop.
pub spec fn estimated_share(orchard: Orchard, clone: Int, stage: Stage) -> Ratio {
  Ratio {
    top: parentages_of(orchard, clone, stage, orchard.trees.size),
    bottom: 2 * seeds_per_tree * bearers(orchard, stage, orchard.trees.size),
  }
}

// The same with nothing rounded, counted in whole trees' crops.
spec fn exact_parentages(orchard: Orchard, clone: Int, stage: Stage, trees: Int) -> Ratio {
  claim result.bottom > 0

  if trees <= 0 { return Ratio { top: 0, bottom: 1 } }
  id = trees - 1
  earlier = exact_parentages(orchard, clone, stage, id)
  all = all_pollen(orchard, id, stage)
  if all <= 0 { return earlier }
  own = pollen_from(orchard, id, clone, stage) + if is_copy(orchard, id, clone) { all } else { 0 }
  Ratio { top: earlier.top * all + own * earlier.bottom, bottom: earlier.bottom * all }
}

pub spec fn exact_share(orchard: Orchard, clone: Int, stage: Stage) -> Ratio {
  crops = exact_parentages(orchard, clone, stage, orchard.trees.size)
  Ratio { top: crops.top, bottom: 2 * bearers(orchard, stage, orchard.trees.size) * crops.bottom }
}

// The estimate is never above the exact share, and is less than a billionth below it.
pub proof fn estimate_is_close(orchard: Orchard, clone: Int, stage: Stage) {
  spec estimate = estimated_share(orchard, clone, stage)
  spec exact = exact_share(orchard, clone, stage)
  spec shortfall = exact.top * estimate.bottom - estimate.top * exact.bottom
  claim if estimate.bottom == 0 {
    estimate.top == 0 and exact.top == 0 and exact.bottom == 0
  } else {
    estimate.bottom > 0
      and exact.bottom > 0
      and 0 <= 1_000_000_000 * shortfall < estimate.bottom * exact.bottom
  }

  each_tree_loses_at_most_a_seed(orchard, clone, stage, orchard.trees.size)
}

pub spec fn Share.ratio(self) -> Ratio { Ratio { top: @part, bottom: @whole } }

pub spec fn Crop.is_that_of(self, orchard: Orchard, stage: Stage) -> Bool {
  @total == estimated_share(orchard, 0, stage).bottom and every clone in 0..@parentages.size {
    @parentages[clone] == estimated_share(orchard, clone, stage).top
  }
}

pub fn crop(orchard: Orchard, clone_count: Size, stage: Stage) -> Crop {
  claim result.parentages.size == clone_count and result.is_that_of(orchard, stage)

  var estimate = Crop { parentages: List.filled(clone_count, 0), total: 0 }
  for id, tree in orchard.trees {
    invariant estimate.parentages.size == clone_count

    // So far it's the crop of the first `id` trees.
    invariant estimate.total == 2 * seeds_per_tree * bearers(orchard, stage, id)
    invariant every clone in 0..clone_count {
      estimate.parentages[clone] == parentages_of(orchard, clone, stage, id)
    }

    estimate.count_tree(1, tree.clone, pollen.received(orchard, id, stage))
  }

  estimate
}

pub fn Crop.share(self, clone: CloneId) -> Share {
  claim result.ratio() == Ratio { top: @parentages[clone], bottom: @total }

  Share { part: @parentages[clone], whole: @total }
}

pub fn Crop.share_after(self, clone: CloneId, change: Change) -> Share {
  Share { part: @parentages[clone] + change.parentages, whole: @total + change.total }
}

// How a tree's seeds are divided. This is what they add for a clone that gives it `weight` of its
// `total` pollen.
fn divide_seeds(is_mother: Bool, weight: Int, total: Int) -> Change {
  if total == 0 { return Change {} }
  mothered = if is_mother { seeds_per_tree } else { 0 }
  Change { parentages: mothered + fathered(weight, total), total: 2 * seeds_per_tree }
}

// How many of a tree's seeds come from a source that has this much of its pollen.
fn fathered(weight: Int, total: Int) -> Int {
  claim if total > 0 and weight >= 0 { result == seeds_per_tree * weight / total }

  // `plan` may ask billions of times, and plain division is quicker where the product fits.
  if seeds_per_tree.checked_mul(weight) is some(product) { return product / total }
  seeds_per_tree.mul_div(weight, total, :down)
    else panic("a source has no more than all the pollen")
}

// 1 to add a tree's seeds, or -1 to take them away.
pub type Sign = Int where it == 1 or it == -1

// Counts the seeds of one tree for one clone.
pub fn Change.count_tree(edit self, sign: Sign, is_mother: Bool, weight: Int, total: Int) {
  seeds = divide_seeds(is_mother, weight, total)
  @parentages += sign * seeds.parentages
  @total += sign * seeds.total
}

spec fn is_in_range(pollen: Pollen) -> Bool {
  pollen.total >= 0 and every clone: CloneId { 0 <= pollen.from(clone) <= pollen.total }
}

// Counts the seeds of one tree, of the clone `mother`, for all their parents.
pub fn Crop.count_tree(edit self, sign: Sign, mother: CloneId, pollen: Pollen) {
  proved require is_in_range(pollen)
  claim @parentages.size == old @parentages.size
  claim @total == old @total + if pollen.total > 0 { sign * 2 * seeds_per_tree } else { 0 }
  claim every clone in 0..@parentages.size {
    @parentages[clone]
      == old @parentages[clone]
        + sign * parentages_by(clone == mother, pollen.from(clone), pollen.total)
  }

  // The mother needn't be among the fathers, so her half is counted by itself.
  mothers_half = divide_seeds(is_mother: true, weight: 0, total: pollen.total)
  @parentages[mother] += sign * mothers_half.parentages
  @total += sign * mothers_half.total
  for father, weight in pollen.by_clone {
    invariant every clone in 0..@parentages.size {
      @parentages[clone]
        == old @parentages[clone]
          + sign * parentages_by(
            clone == mother,
            if _rest.has(clone) { 0 } else { pollen.from(clone) },
            pollen.total,
          )
    }

    @parentages[father] += sign * divide_seeds(is_mother: false, weight, pollen.total).parentages
  }
}

// A tree of the clone `mother` loses some of its pollen, which came from the clone `source`.
pub fn Crop.lose_pollen(edit self, mother: CloneId, pollen: Pollen, source: CloneId, lost: Int) {
  proved require is_in_range(pollen) and 0 < lost <= pollen.from(source)
  claim @parentages.size == old @parentages.size
  claim @total == old @total - if lost == pollen.total { 2 * seeds_per_tree } else { 0 }
  claim every clone in 0..@parentages.size {
    @parentages[clone]
      == old @parentages[clone]
        + parentages_by(
          clone == mother,
          pollen.from(clone) - (if clone == source { lost } else { 0 }),
          pollen.total - lost,
        )
        - parentages_by(clone == mother, pollen.from(clone), pollen.total)
  }

  if lost == pollen.total { return @count_tree(-1, mother, pollen) }

  // It still bears seed, so only the fathers' parts change.
  for father, weight in pollen.by_clone {
    invariant every clone in 0..@parentages.size {
      @parentages[clone]
        == old @parentages[clone]
          + if _rest.has(clone) {
            0
          } else {
            parentages_by(
              false,
              pollen.from(clone) - (if clone == source { lost } else { 0 }),
              pollen.total - lost,
            ) - parentages_by(false, pollen.from(clone), pollen.total)
          }
    }

    left = if father == source { weight - lost } else { weight }
    @parentages[father] += fathered(left, pollen.total - lost) - fathered(weight, pollen.total)
  }
}
