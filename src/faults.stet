// Finds an orchard's faults, and what the planned removals would do to each.
part proofs/faults

import ./fraction { Fraction, Ratio }
import ./kinship { Kinships }
import ./limits { KinshipLimit, Limits, Percent, comparison_is_exact, exceeds, is_over }
import ./orchard { Orchard, Stage, TreeId, search_is_exact }
import ./pedigree { CloneId, Pedigree }
import ./pollen
import ./seed { Share, estimate_is_close, estimated_share, exact_share }

pub type Effect = created | remains | cleared

table effect_of(is_fault_now: Bool, is_fault_after: Bool) -> Effect? {
  false | false => none
  false | true  => :created
  true  | true  => :remains
  true  | false => :cleared
}

// The claims below use `effect_of`, so this says what it means.
pub proof fn removals_are_blamed_fairly(is_fault_now: Bool, is_fault_after: Bool) {
  spec effect = effect_of(is_fault_now, is_fault_after)
  claim (effect is none) == not (is_fault_now or is_fault_after)
  claim (effect == Effect.created) == (is_fault_after and not is_fault_now)
  claim (effect == Effect.cleared) == (is_fault_now and not is_fault_after)
}

pub data Faults { relatives: List<Relatives>, isolated: List<Isolated>, dominant: List<Dominant> }

// These are the orchard's faults under these limits: all of them, each once, and no others.
pub spec fn Faults.are_those_of(
  self,
  orchard: Orchard,
  pedigree: Pedigree,
  limits: Limits,
) -> Bool {
  are_the_relatives(@relatives, orchard, pedigree, limits.close)
    and are_the_isolated(@isolated, orchard, limits.min_partners)
    and are_the_dominant(@dominant, orchard, pedigree.clones.size, limits.max_share)
}

// How many faults there are, counted by asking about every pair of trees, every tree and every
// clone.
pub spec fn true_count(orchard: Orchard, pedigree: Pedigree, limits: Limits, stage: Stage) -> Int {
  trees = range_list(0, orchard.trees.size)
  trees.sum(a => close_count(orchard, pedigree, limits.close, a, stage))
    + trees.count(id => is_isolated(orchard, limits.min_partners, id, stage))
    + range_list(0, pedigree.clones.size)
      .count(clone => is_dominant(orchard, limits.max_share, clone, stage))
}

// Nothing would be wrong once the marked trees are gone.
pub spec fn is_sound_after_removals(orchard: Orchard, pedigree: Pedigree, limits: Limits) -> Bool {
  every a in 0..orchard.trees.size {
    not is_isolated(orchard, limits.min_partners, a, :after_removals)
      and every b in 0..orchard.trees.size {
        not are_too_close(orchard, pedigree, limits.close, a, b, :after_removals)
      }
  }
    and every clone in 0..pedigree.clones.size {
      not is_dominant(orchard, limits.max_share, clone, :after_removals)
    }
}

// With the marked trees gone from both, every fault of `thinned` is a fault of `orchard` too.
pub spec fn adds_no_fault(
  orchard: Orchard,
  thinned: Orchard,
  pedigree: Pedigree,
  limits: Limits,
) -> Bool {
  every a in 0..thinned.trees.size {
    if is_isolated(thinned, limits.min_partners, a, :after_removals) {
      is_isolated(orchard, limits.min_partners, a, :after_removals)
    }
  }
    and every a in 0..thinned.trees.size {
      every b in 0..thinned.trees.size {
        if are_too_close(thinned, pedigree, limits.close, a, b, :after_removals) {
          are_too_close(orchard, pedigree, limits.close, a, b, :after_removals)
        }
      }
    }
    and every clone in 0..pedigree.clones.size {
      if is_dominant(thinned, limits.max_share, clone, :after_removals) {
        is_dominant(orchard, limits.max_share, clone, :after_removals)
      }
    }
}

spec fn Effect.is_there(self, stage: Stage) -> Bool {
  match stage {
    :now => self is not :created
    :after_removals => self is not :cleared
  }
}

pub spec fn Faults.listed_at(self, stage: Stage) -> Int {
  @relatives.count(pair => pair.effect.is_there(stage))
    + @isolated.count(fault => fault.effect.is_there(stage))
    + @dominant.count(fault => fault.effect.is_there(stage))
}

pub fn find(orchard: Orchard, edit kinships: Kinships, limits: Limits) -> Faults {
  spec pedigree = (old kinships).pedigree
  claim identical(kinships.pedigree, pedigree)
  claim result.are_those_of(orchard, pedigree, limits)
  claim every stage: Stage {
    result.listed_at(stage) == true_count(orchard, pedigree, limits, stage)
  }

  claim (result.listed_at(:after_removals) == 0)
    == is_sound_after_removals(orchard, pedigree, limits)

  proof none_counted_is_sound(orchard, pedigree, limits)
  Faults {
    relatives: close_relatives(orchard, edit kinships, limits.close),
    isolated: isolated_trees(orchard, limits.min_partners),
    dominant: dominant_parents(orchard, kinships.pedigree.clones.size, limits.max_share),
  }
}

pub fn Faults.count_at(self, stage: Stage) -> Int {
  claim result == @listed_at(stage)

  absent: Effect = if stage is :now { :created } else { :cleared }
  @relatives.count(pair => pair.effect != absent)
    + @isolated.count(tree => tree.effect != absent)
    + @dominant.count(parent => parent.effect != absent)
}

// Two pollen partners that are too closely related. `first` is less than `second`.
pub data Relatives { first: TreeId, second: TreeId, kinship: Fraction, effect: Effect }

spec fn are_too_close(
  orchard: Orchard,
  pedigree: Pedigree,
  limit: KinshipLimit,
  a: Int,
  b: Int,
  stage: Stage,
) -> Bool {
  0 <= a < b < orchard.trees.size
    and orchard.are_partners(a, b, stage)
    and limit.is_reached_by(pedigree.true_kinship(orchard.trees[a].clone, orchard.trees[b].clone))
}

spec fn close_count(
  orchard: Orchard,
  pedigree: Pedigree,
  limit: KinshipLimit,
  a: Int,
  stage: Stage,
) -> Int {
  claim result == orchard.true_partners(a, :now)
    .count(b => are_too_close(orchard, pedigree, limit, a, b, stage))

  range_list(0, orchard.trees.size).count(b => are_too_close(orchard, pedigree, limit, a, b, stage))
}

spec fn effect_on_pair(
  orchard: Orchard,
  pedigree: Pedigree,
  limit: KinshipLimit,
  a: Int,
  b: Int,
) -> Effect? {
  effect_of(
    are_too_close(orchard, pedigree, limit, a, b, :now),
    are_too_close(orchard, pedigree, limit, a, b, :after_removals),
  )
}

spec fn lists(pairs: [Relatives], a: Int, b: Int) -> Bool {
  any pair in pairs { pair.first == a and pair.second == b }
}

// The pair is a fault, and has the right effect and kinship.
spec fn Relatives.is_right(
  self,
  orchard: Orchard,
  pedigree: Pedigree,
  limit: KinshipLimit,
) -> Bool {
  effect_on_pair(orchard, pedigree, limit, @first, @second) == @effect
    and @kinship.equals(
      pedigree.true_kinship(orchard.trees[@first].clone, orchard.trees[@second].clone)
    )
}

// Every pair that's listed is right, none is listed twice, and none is missed, now or after the
// removals.
spec fn are_the_relatives(
  found: [Relatives],
  orchard: Orchard,
  pedigree: Pedigree,
  limit: KinshipLimit,
) -> Bool {
  every pair in found { pair.is_right(orchard, pedigree, limit) }
    and found.all_distinct(pair => (pair.first, pair.second))
    and every a in 0..orchard.trees.size {
      every b in 0..orchard.trees.size {
        if effect_on_pair(orchard, pedigree, limit, a, b) is not none { lists(found, a, b) }
      }
    }
}

pub fn close_relatives(
  orchard: Orchard,
  edit kinships: Kinships,
  limit: KinshipLimit,
) -> List<Relatives> {
  require every tree in orchard.trees { tree.clone < kinships.pedigree.clones.size }
  spec pedigree = (old kinships).pedigree
  claim identical(kinships.pedigree, pedigree)
  claim are_the_relatives(result, orchard, pedigree, limit)
  claim every stage: Stage {
    result.count(pair => pair.effect.is_there(stage))
      == range_list(0, orchard.trees.size).sum(a => close_count(orchard, pedigree, limit, a, stage))
  }

  var found = List<Relatives>()
  for first in 0..orchard.trees.size {
    invariant every pair in found {
      pair.first < first and pair.is_right(orchard, pedigree, limit)
    }

    // Each pair is counted once, with its first tree.
    invariant every stage: Stage {
      found.count(pair => pair.effect.is_there(stage))
        == range_list(0, first).sum(a => close_count(orchard, pedigree, limit, a, stage))
    }

    found.append(relatives_of(orchard, edit kinships, limit, first))
  }

  found
}

// Removing trees never brings two together, so only today's partners have to be looked at.
fn relatives_of(
  orchard: Orchard,
  edit kinships: Kinships,
  limit: KinshipLimit,
  first: TreeId,
) -> List<Relatives> {
  require first < orchard.trees.size
  require every tree in orchard.trees { tree.clone < kinships.pedigree.clones.size }
  spec pedigree = (old kinships).pedigree
  claim identical(kinships.pedigree, pedigree)
  claim every pair in result {
    pair.first == first and pair.is_right(orchard, pedigree, limit)
  }

  claim result.all_distinct(pair => pair.second)
  claim every stage: Stage {
    result.count(pair => pair.effect.is_there(stage))
      == close_count(orchard, pedigree, limit, first, stage)
  }

  claim every b in 0..orchard.trees.size {
    if effect_on_pair(orchard, pedigree, limit, first, b) is not none { lists(result, first, b) }
  }

  partners = orchard.partners(first, :now)
  proof search_is_exact(orchard, first, :now, partners)
  var found = List<Relatives>()
  for at, second in partners {
    invariant every pair in found {
      pair.first == first and pair.is_right(orchard, pedigree, limit)
    }

    invariant found.all_distinct(pair => pair.second)
    invariant every stage: Stage {
      found.count(pair => pair.effect.is_there(stage))
        == partners[..at].count(b => are_too_close(orchard, pedigree, limit, first, b, stage))
    }

    invariant every pair in found { at > 0 and pair.second <= partners[at - 1] }
    invariant every b in partners[..at] {
      if effect_on_pair(orchard, pedigree, limit, first, b) is not none { lists(found, first, b) }
    }

    if second < first { continue }
    kinship = kinships.between(orchard.trees[first].clone, orchard.trees[second].clone)
    proof comparison_is_exact(
      limit,
      kinship,
      pedigree.true_kinship(orchard.trees[first].clone, orchard.trees[second].clone),
    )
    if not limit.is_too_close(kinship) { continue }
    effect: Effect = if orchard.are_partners(first, second, :after_removals) {
      :remains
    } else {
      :cleared
    }

    found.push(Relatives { first, second, kinship, effect })
  }

  found
}

// A tree with too few partners. They're counted as clones, now and after the removals.
pub data Isolated { tree: TreeId, partners_now: Size, partners_after: Size, effect: Effect }

pub spec fn is_isolated(orchard: Orchard, min_partners: Int, id: Int, stage: Stage) -> Bool {
  0 <= id < orchard.trees.size
    and orchard.trees[id].life is not :dead
    and (stage is :now or not orchard.trees[id].is_marked)
    and pollen.partner_count(orchard, id, stage) < min_partners
}

spec fn effect_on_tree(orchard: Orchard, min_partners: Int, id: TreeId) -> Effect? {
  effect_of(
    is_isolated(orchard, min_partners, id, :now),
    is_isolated(orchard, min_partners, id, :after_removals),
  )
}

// Every tree that's listed is a fault, with the right effect and counts of partners. None is listed
// twice, and none is missed.
spec fn are_the_isolated(found: [Isolated], orchard: Orchard, min_partners: Int) -> Bool {
  every fault in found {
    effect_on_tree(orchard, min_partners, fault.tree) == fault.effect
      and fault.partners_now == pollen.partner_count(orchard, fault.tree, :now)
      and fault.partners_after == pollen.partner_count(orchard, fault.tree, :after_removals)
  }
    and found.all_distinct(fault => fault.tree)
    and every id in 0..orchard.trees.size {
      if effect_on_tree(orchard, min_partners, id) is not none {
        any fault in found { fault.tree == id }
      }
    }
}

fn isolated_trees(orchard: Orchard, min_partners: Int) -> List<Isolated> {
  claim are_the_isolated(result, orchard, min_partners)
  claim every stage: Stage {
    result.count(fault => fault.effect.is_there(stage)) == range_list(0, orchard.trees.size)
      .count(id => is_isolated(orchard, min_partners, id, stage))
  }

  // Nobody is warned about a dead tree, or told that a tree they mean to fell will lack pollen.
  claim every fault in result {
    orchard.trees[fault.tree].life is not :dead
      and (fault.effect is :cleared or not orchard.trees[fault.tree].is_marked)
  }

  var found = List<Isolated>()
  for id, tree in orchard.trees {
    invariant every fault in found { fault.tree < id }
    invariant every stage: Stage {
      found.count(fault => fault.effect.is_there(stage))
        == range_list(0, id).count(each => is_isolated(orchard, min_partners, each, stage))
    }

    partners_now = pollen.partner_clones(orchard, id, :now).size
    partners_after = pollen.partner_clones(orchard, id, :after_removals).size
    effect = effect_of(
      tree.is_standing(:now) and partners_now < min_partners,
      tree.is_standing(:after_removals) and partners_after < min_partners,
    ) else continue
    found.push(Isolated { tree: id, partners_now, partners_after, effect })
  }

  found
}

// A clone that supplies too much of the seed.
pub data Dominant { clone: CloneId, share_now: Share, share_after: Share, effect: Effect }

pub spec fn is_dominant(orchard: Orchard, limit: Percent, clone: Int, stage: Stage) -> Bool {
  is_over(estimated_share(orchard, clone, stage), limit)
}

// Rounding never gets a clone accused, and excuses none that's a billionth or more over the limit.
pub proof fn rounding_is_harmless(orchard: Orchard, limit: Percent, clone: Int, stage: Stage) {
  spec exact = exact_share(orchard, clone, stage)
  spec is_well_over =
    exact.bottom > 0 and exact.top * 1_000_000_000 >= (limit.units * 100_000 + 1) * exact.bottom
  claim if is_dominant(orchard, limit, clone, stage) { is_over(exact, limit) }
  claim if is_well_over { is_dominant(orchard, limit, clone, stage) }

  estimate_is_close(orchard, clone, stage)
}

spec fn effect_on_clone(orchard: Orchard, limit: Percent, clone: Int) -> Effect? {
  effect_of(
    is_dominant(orchard, limit, clone, :now),
    is_dominant(orchard, limit, clone, :after_removals),
  )
}

// Every clone that's listed is a fault, with the right effect and shares. None is listed twice, and
// none is missed.
spec fn are_the_dominant(
  found: [Dominant],
  orchard: Orchard,
  clone_count: Int,
  limit: Percent,
) -> Bool {
  every fault in found {
    fault.clone < clone_count
      and effect_on_clone(orchard, limit, fault.clone) == fault.effect
      and fault.share_now.ratio() == estimated_share(orchard, fault.clone, :now)
      and fault.share_after.ratio() == estimated_share(orchard, fault.clone, :after_removals)
  }
    and found.all_distinct(fault => fault.clone)
    and every clone in 0..clone_count {
      if effect_on_clone(orchard, limit, clone) is not none {
        any fault in found { fault.clone == clone }
      }
    }
}

fn dominant_parents(orchard: Orchard, clone_count: Size, limit: Percent) -> List<Dominant> {
  claim are_the_dominant(result, orchard, clone_count, limit)
  claim every stage: Stage {
    result.count(fault => fault.effect.is_there(stage))
      == range_list(0, clone_count).count(clone => is_dominant(orchard, limit, clone, stage))
  }

  now = seed.crop(orchard, clone_count, :now)
  after = seed.crop(orchard, clone_count, :after_removals)
  var found = List<Dominant>()
  for clone in 0..clone_count {
    invariant are_the_dominant(found, orchard, clone, limit)

    (share_now, share_after) = (now.share(clone), after.share(clone))
    effect = effect_of(exceeds(share_now, limit), exceeds(share_after, limit)) else continue
    found.push(Dominant { clone, share_now, share_after, effect })
  }

  found
}
