// The trees that are left as more and more are felled. Felling one only changes its partners'
// pollen, so what `check` would work out for the whole orchard is kept, and mended just there.
import ./orchard { Orchard, TreeId }
import ./pedigree { CloneId }
import ./pollen
import ./seed { Share, fathered, seeds_per_tree }

// The pollen that a tree gets from its standing partners. The weights are in millionths, and
// `other_clones` is its number of partners as `check` counts them.
data Supply { partners: List<TreeId>, by_clone: Map<CloneId, Int>, total: Int, other_clones: Int }

// The seed crop, counted as `seed.crop` counts it. It's a list, since it's often copied.
pub data Tally { parentages: List<Int>, total: Int }

pub fn Tally.share(self, clone: CloneId) -> Share {
  Share { part: @parentages[clone], whole: @total }
}

// What felling a tree would add to one clone's parentages, and to the total.
pub data Change { parentages: Int = 0, total: Int = 0 }

pub fn Tally.share_after(self, clone: CloneId, change: Change) -> Share {
  Share { part: @parentages[clone] + change.parentages, whole: @total + change.total }
}

// The felled trees are those that are marked in `orchard`.
pub type Stand { pub readonly orchard: Orchard, supplies: List<Supply>, pub readonly crop: Tally }

pub fn Stand.new(take orchard: Orchard, clone_count: Size) -> Stand {
  supplies = List.filled_by(orchard.trees.size, id => supply_of(orchard, id))
  crop = seed.crop(orchard, :after_removals)
  parentages = List.filled_by(clone_count, clone => crop.share(clone).part)
  Stand { orchard, supplies, crop: Tally { parentages, total: crop.total } }
}

fn supply_of(orchard: Orchard, id: TreeId) -> Supply {
  sources = pollen.sources(orchard, id, :after_removals)
  var by_clone = Map<CloneId, Int>()
  for clone, source in sources { by_clone[clone] = source.weight.units }

  Supply {
    partners: orchard.partners(id, :after_removals),
    by_clone,
    total: pollen.total_weight(sources).units,
    other_clones: pollen.partner_clones(orchard, id, :after_removals).size,
  }
}

fn Supply.from(self, clone: CloneId) -> Int { @by_clone.get(clone) else 0 }

pub fn Stand.partners(self, id: TreeId) -> [TreeId] { @supplies[id].partners }

// Whether `id` would count one partner fewer without `felled`, which is one of its partners.
fn Stand.would_lose_clone(self, id: TreeId, felled: TreeId) -> Bool {
  clone = @orchard.trees[felled].clone
  clone != @orchard.trees[id].clone
    and @supplies[id].from(clone) == @orchard.weight(id, felled).units
}

// The trees that would have fewer partners without this one, and fewer than `min_partners`.
pub fn Stand.dependents(self, felled: TreeId, min_partners: Int) -> List<TreeId> {
  @partners(felled)
    .filter(id => @supplies[id].other_clones <= min_partners and @would_lose_clone(id, felled))
}

pub fn Stand.crop_without(self, felled: TreeId) -> Tally {
  var crop = @crop
  clone = @orchard.trees[felled].clone
  for id in @partners(felled) {
    lost = @orchard.weight(id, felled).units
    crop.lose_pollen(@orchard.trees[id].clone, @supplies[id], clone, lost)
  }

  crop.lose_tree(clone, @supplies[felled])
  crop
}

// A tree of the clone `mother` loses some of its supply, which came from the clone `source`.
fn Tally.lose_pollen(edit self, mother: CloneId, supply: Supply, source: CloneId, lost: Int) {
  if lost == supply.total { return @lose_tree(mother, supply) }
  for father, weight in supply.by_clone {
    left = if father == source { weight - lost } else { weight }
    @parentages[father] += fathered(left, supply.total - lost) - fathered(weight, supply.total)
  }
}

// A tree of the clone `mother` stops bearing seed.
fn Tally.lose_tree(edit self, mother: CloneId, supply: Supply) {
  if supply.total == 0 { return }
  @total -= 2 * seeds_per_tree
  @parentages[mother] -= seeds_per_tree
  for father, weight in supply.by_clone { @parentages[father] -= fathered(weight, supply.total) }
}

// What `crop_without` would do to one clone, for much less work. It only depends on the pollen of
// this tree and its partners.
pub fn Stand.change_without(self, felled: TreeId, clone: CloneId) -> Change {
  is_source = @orchard.trees[felled].clone == clone
  var change = Change {}
  for id in @partners(felled) {
    (weight, total) = (@supplies[id].from(clone), @supplies[id].total)
    lost = @orchard.weight(id, felled).units
    is_mother = @orchard.trees[id].clone == clone
    change.count(-1, is_mother, weight, total)
    change.count(1, is_mother, if is_source { weight - lost } else { weight }, total - lost)
  }

  change.count(-1, is_source, @supplies[felled].from(clone), @supplies[felled].total)
  change
}

// Adds or takes away the seeds of a tree that gets `weight` of its `total` pollen from the clone.
fn Change.count(edit self, sign: Int, is_mother: Bool, weight: Int, total: Int) {
  if total == 0 { return }
  @parentages += sign * (fathered(weight, total) + if is_mother { seeds_per_tree } else { 0 })
  @total += sign * 2 * seeds_per_tree
}

pub fn Stand.fell(edit self, felled: TreeId) {
  @crop = @crop_without(felled)
  clone = @orchard.trees[felled].clone
  for id in copy @partners(felled) {
    if @would_lose_clone(id, felled) { @supplies[id].other_clones -= 1 }
    @supplies[id].lose(felled, clone, @orchard.weight(id, felled).units)
  }

  @supplies[felled] = Supply { partners: [], by_clone: Map(), total: 0, other_clones: 0 }
  @orchard = @orchard.marking(felled)
}

fn Supply.lose(edit self, partner: TreeId, clone: CloneId, weight: Int) {
  @partners.retain(id => id != partner)
  @total -= weight
  left = @from(clone) - weight
  if left > 0 { @by_clone[clone] = left } else { _ = @by_clone.swap_remove(clone) }
}
