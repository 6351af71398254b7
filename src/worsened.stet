// Finds the faults that an orchard has after its marked removals, and that further ones make worse.
import ./faults { is_dominant, is_isolated }
import ./limits { Limits, Percent, exceeds, printed_hundredths, rounded_percent }
import ./orchard { Orchard, TreeId }
import ./pedigree { CloneId }
import ./pollen { partner_count }
import ./seed { Crop, Share, estimated_share }
import ./stand { Stand }

// `before` is without the further removals, and `after` is with them.
pub data FewerPartners { tree: TreeId, before: Int, after: Int }
pub data GreaterShare { clone: CloneId, before: Share, after: Share }

// A pair of relatives is either parted or left as it was, so it's never here.
pub data Worsened { isolated: List<FewerPartners>, dominant: List<GreaterShare> }

// These are the faults of `orchard` that are worse in `thinned`: all of them, each once, with the
// right figures, and no others.
pub spec fn Worsened.are_those_of(
  self,
  orchard: Orchard,
  thinned: Orchard,
  clone_count: Int,
  limits: Limits,
) -> Bool {
  are_the_more_isolated(@isolated, orchard, thinned, limits.min_partners)
    and are_the_more_dominant(@dominant, orchard, thinned, clone_count, limits.max_share)
}

// `crop` is the orchard's, and `stand` is what the further removals leave of it.
pub fn find(orchard: Orchard, crop: Crop, stand: Stand, limits: Limits) -> Worsened {
  proved require crop.is_that_of(orchard, :after_removals)
  claim result.are_those_of(orchard, stand.orchard, crop.parentages.size, limits)

  Worsened {
    isolated: more_isolated_trees(orchard, stand, limits.min_partners),
    dominant: more_dominant_parents(orchard, crop, stand, limits.max_share),
  }
}

spec fn is_more_isolated(orchard: Orchard, thinned: Orchard, id: Int, min_partners: Int) -> Bool {
  is_isolated(orchard, min_partners, id, :after_removals)
    and is_isolated(thinned, min_partners, id, :after_removals)
    and partner_count(thinned, id, :after_removals) < partner_count(orchard, id, :after_removals)
}

spec fn are_the_more_isolated(
  found: [FewerPartners],
  orchard: Orchard,
  thinned: Orchard,
  min_partners: Int,
) -> Bool {
  every fault in found {
    is_more_isolated(orchard, thinned, fault.tree, min_partners)
      and fault.before == partner_count(orchard, fault.tree, :after_removals)
      and fault.after == partner_count(thinned, fault.tree, :after_removals)
  }
    and found.all_distinct(fault => fault.tree)
    and every id in 0..orchard.trees.size {
      if is_more_isolated(orchard, thinned, id, min_partners) {
        any fault in found { fault.tree == id }
      }
    }
}

fn more_isolated_trees(orchard: Orchard, stand: Stand, min_partners: Int) -> List<FewerPartners> {
  claim are_the_more_isolated(result, orchard, stand.orchard, min_partners)

  var found = List<FewerPartners>()
  for id, tree in orchard.trees {
    if not tree.is_standing(:after_removals) { continue }
    if not stand.orchard.trees[id].is_standing(:after_removals) { continue }
    after = stand.partner_count(id)
    if after >= min_partners { continue }
    before = pollen.partner_clones(orchard, id, :after_removals).size
    if after < before < min_partners { found.push(FewerPartners { tree: id, before, after }) }
  }

  found
}

// A rise that's too small to show in the printed share doesn't count.
spec fn is_more_dominant(orchard: Orchard, thinned: Orchard, clone: Int, limit: Percent) -> Bool {
  is_dominant(orchard, limit, clone, :after_removals)
    and is_dominant(thinned, limit, clone, :after_removals)
    and printed_hundredths(estimated_share(thinned, clone, :after_removals))
      > printed_hundredths(estimated_share(orchard, clone, :after_removals))
}

spec fn are_the_more_dominant(
  found: [GreaterShare],
  orchard: Orchard,
  thinned: Orchard,
  clone_count: Int,
  limit: Percent,
) -> Bool {
  every fault in found {
    fault.clone < clone_count
      and is_more_dominant(orchard, thinned, fault.clone, limit)
      and fault.before.ratio() == estimated_share(orchard, fault.clone, :after_removals)
      and fault.after.ratio() == estimated_share(thinned, fault.clone, :after_removals)
  }
    and found.all_distinct(fault => fault.clone)
    and every clone in 0..clone_count {
      if is_more_dominant(orchard, thinned, clone, limit) {
        any fault in found { fault.clone == clone }
      }
    }
}

fn more_dominant_parents(
  orchard: Orchard,
  crop: Crop,
  stand: Stand,
  limit: Percent,
) -> List<GreaterShare> {
  proved require crop.is_that_of(orchard, :after_removals)
  claim are_the_more_dominant(result, orchard, stand.orchard, crop.parentages.size, limit)

  var found = List<GreaterShare>()
  for clone in 0..crop.parentages.size {
    (before, after) = (crop.share(clone), stand.crop.share(clone))
    if exceeds(before, limit)
        and exceeds(after, limit)
        and rounded_percent(after) > rounded_percent(before) {
      found.push(GreaterShare { clone, before, after })
    }
  }

  found
}
