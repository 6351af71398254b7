// The trees that are left as more and more are felled. Felling one only changes its partners'
// pollen, so what `check` would work out for the whole orchard is kept, and mended just there.
part proofs/stand

import ./orchard { Orchard, TreeId, partners_are_mutual, search_is_exact }
import ./pedigree { CloneId }
import ./pollen {
  all_pollen, is_copy, marking_may_take_a_clone, marking_takes_its_pollen,
  marking_takes_one_partner, partner_count, pollen_at_stake, pollen_from,
}
import ./seed {
  Change, Crop, bearers_lost, estimated_share, fathered, marking_changes_nearby_crops,
  parentages_by, parentages_gained, seeds_per_tree,
}

// The pollen that a tree gets from its standing partners. The weights are in millionths, and
// `other_clones` is its number of partners as `check` counts them. `first_partners` keeps those
// that have been felled since, as taking a tree out of thousands of long lists would be slow.
data Supply {
  first_partners: List<TreeId>,
  by_clone: Map<CloneId, Int>,
  total: Int,
  other_clones: Int,
}

spec fn Supply.is_that_of(self, orchard: Orchard, id: Int) -> Bool {
  every other in @first_partners { other < orchard.trees.size }
    and unmarked(orchard, @first_partners) == orchard.true_partners(id, :after_removals)
    and @total == all_pollen(orchard, id, :after_removals)
    and @other_clones == partner_count(orchard, id, :after_removals)
    and every clone: CloneId {
      @from(clone) == pollen_from(orchard, id, clone, :after_removals)
    }
}

spec fn unmarked(orchard: Orchard, trees: [Int]) -> [Int] {
  trees.filter(id => 0 <= id < orchard.trees.size and not orchard.trees[id].is_marked)
}

// The felled trees are those that are marked in `orchard`.
pub type Stand { pub readonly orchard: Orchard, supplies: List<Supply>, pub readonly crop: Crop }
  claim @supplies.size == @orchard.trees.size
  claim every id, supply in @supplies { supply.is_that_of(@orchard, id) }
  claim @crop.is_that_of(@orchard, :after_removals)

pub fn Stand.new(take orchard: Orchard, clone_count: Size) -> Stand {
  claim result.orchard == old orchard and result.crop.parentages.size == clone_count

  supplies = List.filled_by(orchard.trees.size, id => supply_of(orchard, id))
  crop = seed.crop(orchard, clone_count, :after_removals)
  Stand { orchard, supplies, crop }
}

fn supply_of(orchard: Orchard, id: TreeId) -> Supply {
  claim result.is_that_of(orchard, id)

  sources = pollen.sources(orchard, id, :after_removals)
  var by_clone = Map<CloneId, Int>()
  for clone, source in sources {
    invariant every each: CloneId {
      (by_clone.get(each) else 0)
        == if _rest.has(each) { 0 } else { sources.get(each)?.weight.units else 0 }
    }

    by_clone[clone] = source.weight.units
  }

  partners = orchard.partners(id, :after_removals)
  proof search_is_exact(orchard, id, :after_removals, partners)
  Supply {
    first_partners: partners,
    by_clone,
    total: pollen.total_weight(sources).units,
    other_clones: pollen.partner_clones(orchard, id, :after_removals).size,
  }
}

fn Supply.from(self, clone: CloneId) -> Int { @by_clone.get(clone) else 0 }

pub fn Stand.partners(self, id: TreeId) -> List<TreeId> {
  claim result == @orchard.true_partners(id, :after_removals)

  @supplies[id].first_partners.filter(other => not @orchard.trees[other].is_marked)
}

// The clones of the tree's partners.
pub fn Stand.source_clones(self, id: TreeId) -> List<CloneId> { @supplies[id].by_clone.keys() }

// The tree's number of partners, as `check` counts them.
pub fn Stand.other_clones(self, id: TreeId) -> Int {
  claim result == partner_count(@orchard, id, :after_removals)

  @supplies[id].other_clones
}

// Whether the tree `id`, whose supply this is, would count one partner fewer without `felled`,
// which is one of its partners.
fn Supply.would_lose_clone(self, orchard: Orchard, id: TreeId, felled: TreeId) -> Bool {
  clone = orchard.trees[felled].clone
  clone != orchard.trees[id].clone and @from(clone) == orchard.weight(id, felled).units
}

// Without `felled`, the tree `id` would have fewer partners, and fewer than `min_partners`.
pub spec fn depends_on(orchard: Orchard, id: TreeId, felled: TreeId, min_partners: Int) -> Bool {
  id != felled
    and felled < orchard.trees.size
    and partner_count(orchard.marking(felled), id, :after_removals)
      < min(partner_count(orchard, id, :after_removals), min_partners)
}

pub fn Stand.dependents(self, felled: TreeId, min_partners: Int) -> List<TreeId> {
  require felled < @orchard.trees.size
  claim every id in result { id < @orchard.trees.size }
  claim every id in 0..@orchard.trees.size {
    result.has(id) == depends_on(@orchard, id, felled, min_partners)
  }

  partners = @partners(felled)
  prove every id in 0..@orchard.trees.size {
    depends_on(@orchard, id, felled, min_partners)
      == (partners.has(id)
        and @supplies[id].other_clones <= min_partners
        and @supplies[id].would_lose_clone(@orchard, id, felled))
  } by {
    if id != felled { marking_may_take_a_clone(@orchard, felled, id) }
    partners_are_mutual(@orchard, id, felled, :after_removals)
    if partners.has(id) { pollen_is_at_stake(@orchard, felled, id) }
  }

  partners.filter(
    id => @supplies[id].other_clones <= min_partners
      and @supplies[id].would_lose_clone(@orchard, id, felled)
  )
}

pub fn Stand.crop_without(self, felled: TreeId) -> Crop {
  require felled < @orchard.trees.size
  claim result.is_that_of(@orchard.marking(felled), :after_removals)
  claim result.parentages.size == @crop.parentages.size

  var crop = @crop
  clone = @orchard.trees[felled].clone
  partners = @partners(felled)
  for at, id in partners {
    invariant crop.parentages.size == @crop.parentages.size
    invariant crop.total
      == @crop.total
        + 2 * seeds_per_tree * partners[..at].sum(each => -bearers_lost(@orchard, felled, each))
    invariant every parent in 0..crop.parentages.size {
      crop.parentages[parent]
        == @crop.parentages[parent]
          + partners[..at].sum(each => parentages_gained(@orchard, felled, each, parent))
    }

    lost = @orchard.weight(id, felled).units
    proof pollen_is_at_stake(@orchard, felled, id)
    lose_pollen(edit crop, @orchard.trees[id].clone, @supplies[id], clone, lost)
  }

  lose_tree(edit crop, clone, @supplies[felled])
  proof marking_changes_nearby_crops(@orchard, felled, 0)
  prove every parent in 0..crop.parentages.size {
    crop.parentages[parent]
      == estimated_share(@orchard.marking(felled), parent, :after_removals).top
  } by {
    marking_changes_nearby_crops(@orchard, felled, parent)
  }

  crop
}

spec fn Supply.is_in_range(self) -> Bool {
  every clone: CloneId { 0 <= @from(clone) <= @total }
}

// A tree of the clone `mother` loses some of its supply, which came from the clone `source`.
fn lose_pollen(edit crop: Crop, mother: CloneId, supply: Supply, source: CloneId, lost: Int) {
  proved require supply.is_in_range() and 0 < lost <= supply.from(source)
  claim crop.parentages.size == old crop.parentages.size
  claim crop.total == old crop.total - if lost == supply.total { 2 * seeds_per_tree } else { 0 }
  claim every clone in 0..crop.parentages.size {
    crop.parentages[clone]
      == old crop.parentages[clone]
        + parentages_by(
          clone == mother,
          supply.from(clone) - (if clone == source { lost } else { 0 }),
          supply.total - lost,
        )
        - parentages_by(clone == mother, supply.from(clone), supply.total)
  }

  if lost == supply.total { return lose_tree(edit crop, mother, supply) }
  for father, weight in supply.by_clone {
    invariant every clone in 0..crop.parentages.size {
      crop.parentages[clone]
        == old crop.parentages[clone]
          + if _rest.has(clone) {
            0
          } else {
            parentages_by(
              false,
              supply.from(clone) - (if clone == source { lost } else { 0 }),
              supply.total - lost,
            ) - parentages_by(false, supply.from(clone), supply.total)
          }
    }

    left = if father == source { weight - lost } else { weight }
    crop.parentages[father] += fathered(left, supply.total - lost) - fathered(weight, supply.total)
  }
}

// A tree of the clone `mother` stops bearing seed.
fn lose_tree(edit crop: Crop, mother: CloneId, supply: Supply) {
  proved require supply.is_in_range() and supply.total >= 0
  claim crop.parentages.size == old crop.parentages.size
  claim crop.total == old crop.total - if supply.total > 0 { 2 * seeds_per_tree } else { 0 }
  claim every clone in 0..crop.parentages.size {
    crop.parentages[clone]
      == old crop.parentages[clone]
        - parentages_by(clone == mother, supply.from(clone), supply.total)
  }

  if supply.total == 0 { return }
  crop.total -= 2 * seeds_per_tree
  crop.parentages[mother] -= seeds_per_tree
  for father, weight in supply.by_clone {
    invariant every clone in 0..crop.parentages.size {
      crop.parentages[clone]
        == old crop.parentages[clone] - parentages_by(
          clone == mother,
          if _rest.has(clone) { 0 } else { supply.from(clone) },
          supply.total,
        )
    }

    crop.parentages[father] -= fathered(weight, supply.total)
  }
}

// What `crop_without` would do to one clone, for much less work. It only depends on the pollen of
// this tree and its partners.
pub fn Stand.change_without(self, felled: TreeId, clone: CloneId) -> Change {
  is_source = @orchard.trees[felled].clone == clone
  var change = Change {}
  for id in @partners(felled) {
    (weight, total) = (@supplies[id].from(clone), @supplies[id].total)
    lost = @orchard.weight(id, felled).units
    is_mother = @orchard.trees[id].clone == clone
    count(edit change, -1, is_mother, weight, total)
    count(edit change, 1, is_mother, if is_source { weight - lost } else { weight }, total - lost)
  }

  count(edit change, -1, is_source, @supplies[felled].from(clone), @supplies[felled].total)
  change
}

// Adds or takes away the seeds of a tree that gets `weight` of its `total` pollen from the clone.
fn count(edit change: Change, sign: Int, is_mother: Bool, weight: Int, total: Int) {
  if total == 0 { return }
  change.parentages += sign * (fathered(weight, total) + if is_mother { seeds_per_tree } else { 0 })
  change.total += sign * 2 * seeds_per_tree
}

// `crop` is what `crop_without` gave, which is too much work to repeat.
pub fn Stand.fell(edit self, felled: TreeId, take crop: Crop) {
  require felled < @orchard.trees.size, crop.parentages.size == @crop.parentages.size
  proved require crop.is_that_of(@orchard.marking(felled), :after_removals)
  spec before = old @orchard
  claim @orchard == before.marking(felled) and @crop.parentages.size == old @crop.parentages.size

  partners = @partners(felled)
  @crop = crop
  for at, id in partners {
    invariant @supplies.size == before.trees.size
    invariant every other, supply in @supplies {
      if partners[..at].has(other) {
        supply.is_that_of(before.marking(felled), other)
      } else {
        supply.is_that_of(before, other)
      }
    }

    @supplies[id].lose(@orchard, id, felled)
  }

  prove every id, supply in @supplies {
    id == felled or supply.is_that_of(before.marking(felled), id)
  } by {
    if id != felled and not partners.has(id) { others_are_untouched(before, felled, id, supply) }
  }

  proof marking_takes_one_partner(before, felled, felled)
  @supplies[felled] = Supply { first_partners: [], by_clone: Map(), total: 0, other_clones: 0 }
  @orchard = @orchard.marking(felled)
}

// The tree `id`, whose supply this is, loses its partner `felled`.
fn Supply.lose(edit self, orchard: Orchard, id: TreeId, felled: TreeId) {
  require felled < orchard.trees.size, id < orchard.trees.size
  proved require @is_that_of(orchard, id) and orchard.are_partners(felled, id, :after_removals)
  claim @is_that_of(orchard.marking(felled), id)

  if @would_lose_clone(orchard, id, felled) { @other_clones -= 1 }
  (clone, lost) = (orchard.trees[felled].clone, orchard.weight(id, felled).units)
  @total -= lost
  left = @from(clone) - lost
  if left > 0 { @by_clone[clone] = left } else { _ = @by_clone.swap_remove(clone) }

  proof pollen_is_at_stake(orchard, felled, id)
  proof marking_drops_one(orchard, felled, id, @first_partners)
  proof marking_may_take_a_clone(orchard, felled, id)
  prove every each: CloneId {
    @from(each) == pollen_from(orchard.marking(felled), id, each, :after_removals)
  } by {
    marking_takes_its_pollen(orchard, felled, id, each)
  }
}
