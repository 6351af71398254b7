// Proposes which trees to fell, one at a time, to cull poor clones and part the close relatives.
// The rules for each turn are in planner.stet, and the ways to apply them quickly in
// shortcuts.stet.
import ./faults { adds_no_fault, is_dominant, is_isolated, true_count }
import ./inbreeding
import ./kinship { Kinships }
import ./limits { Count, Limits, exceeds }
import ./orchard { Orchard, TreeId }
import ./pedigree { CloneId }
import ./planner { Barred, Planner, is_left }
import ./pollen { no_tree_gains_a_partner }
import ./seed { Share }
import ./shortcuts { Shortcuts }
import ./stand { Stand }
import ./worsened { Worsened }

// `pairs` is how many pairs of close relatives it clears at its turn.
pub data Removal { tree: TreeId, pairs: Int }

// How an orchard does once its marked trees are gone.
pub data Outcome { faults: Int, inbreeding: Share }

pub data Plan {
  removals: List<Removal>,
  culled_that_stay: List<Barred>,     // the culled trees that had their turn, and can't go
  relatives_that_stay: List<Barred>,  // the close relatives that can't go, culled or not
  worsened: Worsened,                 // the faults that stay, and get worse
  before: Outcome,                    // without these removals
  after: Outcome,                     // with them
}

// The orchard with these trees marked too.
pub spec fn thinned(orchard: Orchard, removals: [Removal]) -> Orchard {
  last = removals.last() else return orchard
  earlier = thinned(orchard, removals[..removals.size - 1])
  if last.tree < earlier.trees.size { earlier.marking(last.tree) } else { earlier }
}

pub fn propose(
  orchard: Orchard,
  edit kinships: Kinships,
  limits: Limits,
  min_copies: Count,
  most: Count?,
  culled: Set<CloneId>,
) -> Plan {
  spec pedigree = (old kinships).pedigree
  claim identical(kinships.pedigree, pedigree)
  claim if most is some(n) { result.removals.size <= n }

  // The removals add no fault, even if only the first few are felled.
  claim every few in 0..=result.removals.size {
    adds_no_fault(orchard, thinned(orchard, result.removals[..few]), pedigree, limits)
  }

  // No tree is proposed twice, and none that's dead or already marked.
  claim result.removals.all_distinct(removal => removal.tree)
  claim every removal in result.removals { is_left(orchard, removal.tree) }

  // A culled tree is only said to have to stay if felling it too would add a fault.
  spec felled = thinned(orchard, result.removals)
  claim every kept in result.culled_that_stay {
    is_left(felled, kept.tree)
      and not adds_no_fault(orchard, felled.marking(kept.tree), pedigree, limits)
  }

  // Every fault that the removals worsen is listed, and no other.
  claim result.worsened.are_those_of(orchard, felled, pedigree.clones.size, limits)

  // The faults are counted as `check` counts them.
  claim result.before.faults == true_count(orchard, pedigree, limits, :after_removals)
  claim result.after.faults
    == true_count(thinned(orchard, result.removals), pedigree, limits, :after_removals)

  var planner = Planner(orchard, edit kinships, limits, min_copies, culled)
  before = outcome(planner.stand, edit kinships, limits)
  var shortcuts = Shortcuts(orchard), removals = List<Removal>()
  while removals.size != most {
    invariant planner.stand.orchard == thinned(orchard, removals)

    // This is why the first few add no fault: it holds after every turn.
    invariant planner.first_orchard == orchard and planner.is_on_course(pedigree)

    // A tree that's proposed is marked, and stays so.
    invariant every removal in removals { not is_left(planner.stand.orchard, removal.tree) }
    invariant every id in 0..planner.stand.orchard.trees.size {
      if is_left(planner.stand.orchard, id) { is_left(orchard, id) }
    }

    (tree, crop) = shortcuts.next_to_fell(planner, kinships.pedigree) else break
    removals.push(Removal { tree, pairs: planner.close_pairs(tree) })
    proof no_tree_gains_a_partner(planner.stand.orchard, tree)
    planner.fell(tree, crop, edit kinships)
    shortcuts.forget_around(planner.stand.orchard, tree)
  }

  unwanted = orchard.in_map_order().filter(tree => planner.is_unwanted(tree))
  culled_left =
    unwanted.filter(tree => planner.is_culled(tree) and had_its_turn(planner, tree, removals, most))
  relatives_left = unwanted.filter(tree => planner.is_candidate(tree))
  Plan {
    removals,
    culled_that_stay: planner.barred(culled_left, kinships.pedigree),
    relatives_that_stay: planner.barred(relatives_left, kinships.pedigree),
    worsened: worsened.find(orchard, planner.first_crop, planner.stand, limits),
    before,
    after: outcome(planner.stand, edit kinships, limits),
  }
}

// Whether a culled tree that's still standing was ever passed over. Unless `most` stopped the plan,
// it went on until every tree had been tried. Otherwise this one was only reached if a tree that
// comes after it was felled.
fn had_its_turn(planner: Planner, tree: TreeId, removals: [Removal], most: Count?) -> Bool {
  was_stopped = removals.size == most
  not was_stopped or removals.any(removal => planner.goes_before(tree, removal.tree))
}

fn outcome(stand: Stand, edit kinships: Kinships, limits: Limits) -> Outcome {
  claim identical(kinships.pedigree, (old kinships).pedigree)
  claim result.faults == true_count(stand.orchard, kinships.pedigree, limits, :after_removals)

  Outcome {
    faults: faults_left(stand, edit kinships, limits),
    inbreeding: inbreeding.of_seed(stand.orchard, edit kinships),
  }
}

// Counts the faults that `faults.find` would list after the removals. That would search for every
// tree's partners four more times, to work out what a stand knows already.
fn faults_left(stand: Stand, edit kinships: Kinships, limits: Limits) -> Int {
  require stand.crop.parentages.size == kinships.pedigree.clones.size
  claim identical(kinships.pedigree, (old kinships).pedigree)
  claim result == true_count(stand.orchard, kinships.pedigree, limits, :after_removals)

  orchard = stand.orchard
  var isolated = 0, dominant = 0
  for id, tree in orchard.trees {
    invariant isolated == range_list(0, id)
      .count(each => is_isolated(orchard, limits.min_partners, each, :after_removals))

    if tree.is_standing(:after_removals) and stand.partner_count(id) < limits.min_partners {
      isolated += 1
    }
  }

  for clone in 0..stand.crop.parentages.size {
    invariant dominant == range_list(0, clone)
      .count(each => is_dominant(orchard, limits.max_share, each, :after_removals))

    if exceeds(stand.crop.share(clone), limits.max_share) { dominant += 1 }
  }

  pairs = faults.close_relatives(orchard, edit kinships, limits.close)
  pairs.count(pair => pair.effect is not :cleared) + isolated + dominant
}
