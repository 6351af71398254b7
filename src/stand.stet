// The trees that are left as more and more are felled. Felling one only changes its partners'
// pollen, so what `check` would work out for the whole orchard is kept, and mended just there.
part proofs/stand

import ./orchard { Orchard, TreeId, partners_are_mutual, search_is_exact }
import ./pedigree { CloneId }
import ./pollen {
  Pollen, marking_may_take_a_clone, marking_takes_its_pollen, marking_takes_one_partner,
  partner_count, pollen_at_stake, pollen_from,
}
import ./seed {
  Change, Crop, bearers_lost, estimated_share, marking_changes_nearby_crops, parentages_gained,
  seeds_per_tree,
}

// What a tree gets from its standing partners. `first_partners` keeps those that have been felled
// since, as taking a tree out of thousands of long lists would be slow.
data Supply { first_partners: List<TreeId>, pollen: Pollen, partner_count: Int }

spec fn Supply.is_that_of(self, orchard: Orchard, id: Int) -> Bool {
  every other in @first_partners { other < orchard.trees.size }
    and unmarked(orchard, @first_partners) == orchard.true_partners(id, :after_removals)
    and @pollen.is_that_of(orchard, id, :after_removals)
    and @partner_count == partner_count(orchard, id, :after_removals)
}

spec fn unmarked(orchard: Orchard, trees: [Int]) -> [Int] {
  trees.filter(id => 0 <= id < orchard.trees.size and not orchard.trees[id].is_marked)
}

fn supply_of(orchard: Orchard, id: TreeId) -> Supply {
  claim result.is_that_of(orchard, id)

  partners = orchard.partners(id, :after_removals)
  proof search_is_exact(orchard, id, :after_removals, partners)
  Supply {
    first_partners: partners,
    pollen: pollen.received(orchard, id, :after_removals),
    partner_count: pollen.partner_clones(orchard, id, :after_removals).size,
  }
}

// Whether the tree `id`, whose supply this is, would count one partner fewer without `felled`,
// which is one of its partners.
fn Supply.would_lose_clone(self, orchard: Orchard, id: TreeId, felled: TreeId) -> Bool {
  clone = orchard.trees[felled].clone
  clone != orchard.trees[id].clone and @pollen.from(clone) == orchard.weight(id, felled).units
}

// The tree `id`, whose supply this is, loses its partner `felled`.
fn Supply.lose(edit self, orchard: Orchard, id: TreeId, felled: TreeId) {
  require felled < orchard.trees.size, id < orchard.trees.size
  proved require @is_that_of(orchard, id) and orchard.are_partners(felled, id, :after_removals)
  claim @is_that_of(orchard.marking(felled), id)

  if @would_lose_clone(orchard, id, felled) { @partner_count -= 1 }
  @pollen.lose(orchard.trees[felled].clone, orchard.weight(id, felled).units)

  proof pollen_is_at_stake(orchard, felled, id)
  proof marking_drops_one(orchard, felled, id, @first_partners)
  proof marking_may_take_a_clone(orchard, felled, id)
  prove every each: CloneId {
    @pollen.from(each) == pollen_from(orchard.marking(felled), id, each, :after_removals)
  } by {
    marking_takes_its_pollen(orchard, felled, id, each)
  }
}

// The felled trees are those that are marked in `orchard`.
pub type Stand { pub readonly orchard: Orchard, supplies: List<Supply>, pub readonly crop: Crop }
  claim @supplies.size == @orchard.trees.size
  claim every id, supply in @supplies { supply.is_that_of(@orchard, id) }
  claim @crop.is_that_of(@orchard, :after_removals)

pub fn Stand.new(take orchard: Orchard, clone_count: Size) -> Stand {
  claim result.orchard == old orchard and result.crop.parentages.size == clone_count

  supplies = List.filled_by(orchard.trees.size, id => supply_of(orchard, id))
  crop = seed.crop(orchard, clone_count, :after_removals)
  Stand { orchard, supplies, crop }
}

pub fn Stand.partners(self, id: TreeId) -> List<TreeId> {
  claim result == @orchard.true_partners(id, :after_removals)

  @supplies[id].first_partners.filter(other => not @orchard.trees[other].is_marked)
}

// The clones of the tree's partners.
pub fn Stand.source_clones(self, id: TreeId) -> List<CloneId> {
  @supplies[id].pollen.by_clone.keys()
}

// The tree's number of partners, as `check` counts them.
pub fn Stand.partner_count(self, id: TreeId) -> Int {
  claim result == partner_count(@orchard, id, :after_removals)

  @supplies[id].partner_count
}

// Without `felled`, the tree `id` would have fewer partners, and fewer than `min_partners`.
pub spec fn depends_on(orchard: Orchard, id: TreeId, felled: TreeId, min_partners: Int) -> Bool {
  id != felled
    and felled < orchard.trees.size
    and partner_count(orchard.marking(felled), id, :after_removals)
      < min(partner_count(orchard, id, :after_removals), min_partners)
}

pub fn Stand.dependents(self, felled: TreeId, min_partners: Int) -> List<TreeId> {
  require felled < @orchard.trees.size
  claim every id in result { id < @orchard.trees.size }
  claim every id in 0..@orchard.trees.size {
    result.has(id) == depends_on(@orchard, id, felled, min_partners)
  }

  partners = @partners(felled)
  prove every id in 0..@orchard.trees.size {
    depends_on(@orchard, id, felled, min_partners)
      == (partners.has(id)
        and @supplies[id].partner_count <= min_partners
        and @supplies[id].would_lose_clone(@orchard, id, felled))
  } by {
    if id != felled { marking_may_take_a_clone(@orchard, felled, id) }
    partners_are_mutual(@orchard, id, felled, :after_removals)
    if partners.has(id) { pollen_is_at_stake(@orchard, felled, id) }
  }

  partners.filter(
    id => @supplies[id].partner_count <= min_partners
      and @supplies[id].would_lose_clone(@orchard, id, felled)
  )
}

pub fn Stand.crop_without(self, felled: TreeId) -> Crop {
  require felled < @orchard.trees.size
  claim result.is_that_of(@orchard.marking(felled), :after_removals)
  claim result.parentages.size == @crop.parentages.size

  var crop = @crop
  clone = @orchard.trees[felled].clone
  partners = @partners(felled)
  for at, id in partners {
    invariant crop.parentages.size == @crop.parentages.size
    invariant crop.total
      == @crop.total
        + 2 * seeds_per_tree * partners[..at].sum(each => -bearers_lost(@orchard, felled, each))
    invariant every parent in 0..crop.parentages.size {
      crop.parentages[parent]
        == @crop.parentages[parent]
          + partners[..at].sum(each => parentages_gained(@orchard, felled, each, parent))
    }

    lost = @orchard.weight(id, felled).units
    proof pollen_is_at_stake(@orchard, felled, id)
    crop.lose_pollen(@orchard.trees[id].clone, @supplies[id].pollen, clone, lost)
  }

  crop.count_tree(-1, clone, @supplies[felled].pollen)
  proof marking_changes_nearby_crops(@orchard, felled, 0)
  prove every parent in 0..crop.parentages.size {
    crop.parentages[parent]
      == estimated_share(@orchard.marking(felled), parent, :after_removals).top
  } by {
    marking_changes_nearby_crops(@orchard, felled, parent)
  }

  crop
}

// What `crop_without` would do to one clone, for much less work. It only depends on the pollen of
// this tree and its partners.
pub fn Stand.change_without(self, felled: TreeId, clone: CloneId) -> Change {
  is_source = @orchard.trees[felled].clone == clone
  var change = Change {}
  for id in @partners(felled) {
    (weight, total) = (@supplies[id].pollen.from(clone), @supplies[id].pollen.total)
    lost = @orchard.weight(id, felled).units
    is_mother = @orchard.trees[id].clone == clone
    change.count_tree(-1, is_mother, weight, total)
    change.count_tree(1, is_mother, if is_source { weight - lost } else { weight }, total - lost)
  }

  own = @supplies[felled].pollen
  change.count_tree(-1, is_source, own.from(clone), own.total)
  change
}

// `crop` is what `crop_without` gave, which is too much work to repeat.
pub fn Stand.fell(edit self, felled: TreeId, take crop: Crop) {
  require felled < @orchard.trees.size, crop.parentages.size == @crop.parentages.size
  proved require crop.is_that_of(@orchard.marking(felled), :after_removals)
  spec before = old @orchard
  claim @orchard == before.marking(felled) and @crop.parentages.size == old @crop.parentages.size

  partners = @partners(felled)
  @crop = crop
  for at, id in partners {
    invariant @supplies.size == before.trees.size
    invariant every other, supply in @supplies {
      if partners[..at].has(other) {
        supply.is_that_of(before.marking(felled), other)
      } else {
        supply.is_that_of(before, other)
      }
    }

    @supplies[id].lose(@orchard, id, felled)
  }

  prove every id, supply in @supplies {
    id == felled or supply.is_that_of(before.marking(felled), id)
  } by {
    if id != felled and not partners.has(id) { others_are_untouched(before, felled, id, supply) }
  }

  proof marking_takes_one_partner(before, felled, felled)
  @supplies[felled] = Supply { first_partners: [], pollen: Pollen {}, partner_count: 0 }
  @orchard = @orchard.marking(felled)
}
