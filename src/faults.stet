// Finds an orchard's faults, and what the planned removals would do to each.
import ./fraction { Fraction }
import ./kinship { Kinships }
import ./limits { KinshipLimit, Limits, comparison_is_exact }
import ./orchard { Orchard, Stage, TreeId }
import ./pedigree { Pedigree }

pub type Effect = created | remains | cleared

table effect_of(is_fault_now: Bool, is_fault_after: Bool) -> Effect? {
  false | false => none
  false | true  => :created
  true  | true  => :remains
  true  | false => :cleared
}

pub data Faults { relatives: List<Relatives> }

pub fn find(orchard: Orchard, edit kinships: Kinships, limits: Limits) -> Faults {
  Faults { relatives: close_relatives(orchard, edit kinships, limits.close) }
}

pub fn Faults.count(self, effect: Effect) -> Int { @relatives.count(pair => pair.effect == effect) }

pub fn Faults.count_at(self, stage: Stage) -> Int {
  @count(:remains) + @count(if stage is :now { :cleared } else { :created })
}

// Two pollen partners that are too closely related. `first` is less than `second`.
pub data Relatives { first: TreeId, second: TreeId, kinship: Fraction, effect: Effect }

spec fn are_too_close(
  orchard: Orchard,
  pedigree: Pedigree,
  limit: KinshipLimit,
  a: Int,
  b: Int,
  stage: Stage,
) -> Bool {
  0 <= a < b < orchard.trees.size
    and orchard.are_partners(a, b, stage)
    and limit.is_reached_by(pedigree.true_kinship(orchard.trees[a].clone, orchard.trees[b].clone))
}

spec fn effect_on_pair(
  orchard: Orchard,
  pedigree: Pedigree,
  limit: KinshipLimit,
  a: Int,
  b: Int,
) -> Effect? {
  effect_of(
    are_too_close(orchard, pedigree, limit, a, b, :now),
    are_too_close(orchard, pedigree, limit, a, b, :after_removals),
  )
}

spec fn lists(pairs: [Relatives], a: Int, b: Int) -> Bool {
  any pair in pairs { pair.first == a and pair.second == b }
}

fn close_relatives(
  orchard: Orchard,
  edit kinships: Kinships,
  limit: KinshipLimit,
) -> List<Relatives> {
  require every tree in orchard.trees { tree.clone < kinships.pedigree.clones.size }
  spec pedigree = (old kinships).pedigree
  claim identical(kinships.pedigree, pedigree)

  // Every pair that's listed is a fault, and has the right effect.
  claim every pair in result {
    effect_on_pair(orchard, pedigree, limit, pair.first, pair.second) == pair.effect
  }

  // No pair is missed, now or after the removals.
  claim every a in 0..orchard.trees.size {
    every b in 0..orchard.trees.size {
      if effect_on_pair(orchard, pedigree, limit, a, b) is not none { lists(result, a, b) }
    }
  }

  var found = List<Relatives>()
  for first in 0..orchard.trees.size {
    invariant identical(kinships.pedigree, pedigree)
    invariant every pair in found {
      effect_on_pair(orchard, pedigree, limit, pair.first, pair.second) == pair.effect
    }

    invariant every a in 0..first {
      every b in 0..orchard.trees.size {
        if effect_on_pair(orchard, pedigree, limit, a, b) is not none { lists(found, a, b) }
      }
    }

    found.append(relatives_of(orchard, edit kinships, limit, first))
  }

  found
}

// Removing trees never brings two together, so only today's partners have to be looked at.
fn relatives_of(
  orchard: Orchard,
  edit kinships: Kinships,
  limit: KinshipLimit,
  first: TreeId,
) -> List<Relatives> {
  require first < orchard.trees.size
  require every tree in orchard.trees { tree.clone < kinships.pedigree.clones.size }
  spec pedigree = (old kinships).pedigree
  claim identical(kinships.pedigree, pedigree)
  claim every pair in result {
    effect_on_pair(orchard, pedigree, limit, pair.first, pair.second) == pair.effect
  }

  claim every b in 0..orchard.trees.size {
    if effect_on_pair(orchard, pedigree, limit, first, b) is not none { lists(result, first, b) }
  }

  partners = orchard.partners(first, :now)
  var found = List<Relatives>()
  for at, second in partners {
    invariant identical(kinships.pedigree, pedigree)
    invariant every pair in found {
      effect_on_pair(orchard, pedigree, limit, pair.first, pair.second) == pair.effect
    }

    invariant every b in partners[..at] {
      if effect_on_pair(orchard, pedigree, limit, first, b) is not none { lists(found, first, b) }
    }

    if second < first { continue }
    kinship = kinships.between(orchard.trees[first].clone, orchard.trees[second].clone)
    proof comparison_is_exact(
      limit,
      kinship,
      pedigree.true_kinship(orchard.trees[first].clone, orchard.trees[second].clone),
    )
    if not limit.is_too_close(kinship) { continue }
    effect: Effect = if orchard.are_partners(first, second, :after_removals) {
      :remains
    } else {
      :cleared
    }

    found.push(Relatives { first, second, kinship, effect })
  }

  found
}
