// Proposes which trees to fell, one at a time, to cull poor clones and part the close relatives.
import ./faults { adds_no_fault, is_dominant, true_count }
import ./fraction { Fraction }
import ./inbreeding
import ./kinship { Kinships }
import ./limits { Count, Limits, exceeds }
import ./orchard { Orchard, TreeId }
import ./pedigree { CloneId, Pedigree }
import ./pollen { no_tree_gains_a_partner, partner_count }
import ./seed { Share }
import ./stand { Change, Stand, Tally, depends_on }
import ./worsened { Worsened }

// Why a tree can't be felled.
pub type Bar = too_few_copies | needed_by(TreeId) | would_make_dominant(CloneId)

// `pairs` is how many pairs of close relatives it clears at its turn.
pub data Removal { tree: TreeId, pairs: Int }
pub data Barred { tree: TreeId, bar: Bar }

// How an orchard does once its marked trees are gone.
pub data Outcome { faults: Int, inbreeding: Share }

pub data Plan {
  removals: List<Removal>,
  culled_that_stay: List<Barred>,     // the culled trees that had their turn, and can't go
  relatives_that_stay: List<Barred>,  // the close relatives that can't go, culled or not
  worsened: Worsened,                 // the faults that stay, and get worse
  before: Outcome,                    // without these removals
  after: Outcome,                     // with them
}

// The orchard with these trees marked too.
pub spec fn thinned(orchard: Orchard, removals: [Removal]) -> Orchard {
  last = removals.last() else return orchard
  earlier = thinned(orchard, removals[..removals.size - 1])
  if last.tree < earlier.trees.size { earlier.marking(last.tree) } else { earlier }
}

spec fn is_left(orchard: Orchard, id: TreeId) -> Bool {
  id < orchard.trees.size
    and orchard.trees[id].life is not :dead
    and not orchard.trees[id].is_marked
}

pub fn propose(
  orchard: Orchard,
  edit kinships: Kinships,
  limits: Limits,
  min_copies: Count,
  most: Count?,
  culled: Set<CloneId>,
) -> Plan {
  spec pedigree = (old kinships).pedigree
  claim identical(kinships.pedigree, pedigree)
  claim if most is some(n) { result.removals.size <= n }

  // The removals add no fault, even if only the first few are felled.
  claim every few in 0..=result.removals.size {
    adds_no_fault(orchard, thinned(orchard, result.removals[..few]), pedigree, limits)
  }

  // No tree is proposed twice, and none that's dead or already marked.
  claim result.removals.all_distinct(removal => removal.tree)
  claim every removal in result.removals { is_left(orchard, removal.tree) }

  // A culled tree is only said to have to stay if felling it too would add a fault.
  spec felled = thinned(orchard, result.removals)
  claim every kept in result.culled_that_stay {
    is_left(felled, kept.tree)
      and not adds_no_fault(orchard, felled.marking(kept.tree), pedigree, limits)
  }

  // Every fault that the removals worsen is listed, and no other.
  claim result.worsened.are_those_of(orchard, felled, pedigree.clones.size, limits)

  // The faults are counted as `check` counts them.
  claim result.before.faults == true_count(orchard, pedigree, limits, :after_removals)
  claim result.after.faults
    == true_count(thinned(orchard, result.removals), pedigree, limits, :after_removals)

  var planner = Planner(orchard, edit kinships, limits, min_copies, culled)
  before = outcome(planner.stand, edit kinships, limits)
  var removals = List<Removal>()
  while removals.size != most {
    invariant planner.stand.orchard == thinned(orchard, removals)

    // This is why the first few add no fault: it holds after every turn.
    invariant planner.first_orchard == orchard and planner.is_on_course(pedigree)

    // A tree that's proposed is marked, and stays so.
    invariant every removal in removals { not is_left(planner.stand.orchard, removal.tree) }
    invariant every id in 0..planner.stand.orchard.trees.size {
      if is_left(planner.stand.orchard, id) { is_left(orchard, id) }
    }

    (tree, crop) = planner.next_to_fell(kinships.pedigree) else break
    removals.push(Removal { tree, pairs: planner.burdens[tree].pairs })
    proof no_tree_gains_a_partner(planner.stand.orchard, tree)
    planner.fell(tree, crop, edit kinships)
  }

  unwanted = orchard.in_map_order().filter(tree => planner.is_unwanted(tree))
  culled_left =
    unwanted.filter(tree => planner.is_culled(tree) and had_its_turn(planner, tree, removals, most))
  relatives_left = unwanted.filter(tree => planner.is_candidate(tree))
  Plan {
    removals,
    culled_that_stay: planner.barred(culled_left, kinships.pedigree),
    relatives_that_stay: planner.barred(relatives_left, kinships.pedigree),
    worsened: worsened.find(orchard, planner.first_crop, planner.stand, limits),
    before,
    after: outcome(planner.stand, edit kinships, limits),
  }
}

// Whether a culled tree that's still standing was ever passed over. Unless `most` stopped the plan,
// it went on until every tree had been tried. Otherwise this one was only reached if a tree that
// comes after it was felled.
fn had_its_turn(planner: Planner, tree: TreeId, removals: [Removal], most: Count?) -> Bool {
  was_stopped = removals.size == most
  not was_stopped or removals.any(removal => planner.goes_before(tree, removal.tree))
}

fn outcome(stand: Stand, edit kinships: Kinships, limits: Limits) -> Outcome {
  claim identical(kinships.pedigree, (old kinships).pedigree)
  claim result.faults == true_count(stand.orchard, kinships.pedigree, limits, :after_removals)

  Outcome {
    faults: faults.count_in(stand, edit kinships, limits),
    inbreeding: inbreeding.of_seed(stand.orchard, edit kinships),
  }
}

// A tree is judged as culled if its clone is, even if it has close relatives too. The columns say
// what can bar each kind, and `Planner.goes_before` has their order.
// - `keeps_min_copies`: its clone has to keep `min_copies` standing trees.
// - `spares_isolated`: a tree that's isolated already can't lose a partner to it. No tree may
//   become isolated in either case.
// - `baseline`: it can't make a clone dominant that wasn't then.
//
// So nothing bars a culled tree but a fault that the whole plan would add.
table Kind | keeps_min_copies: Bool | spares_isolated: Bool | baseline: Baseline {
  culled   | false                  | false                 | :at_first
  relative | true                   | true                  | :at_this_turn
}

type Baseline = at_first | at_this_turn

// A tree's standing partners that are too close: how many, and their sum of weight times kinship.
data Burden { pairs: Int = 0, sum: Fraction = Fraction.whole(0) }

// Why a tree was last barred, and the changes that felling it would make to the clones that have
// been asked about since its surroundings last changed.
data Memo { bar: Bar? = none, changes: Map<CloneId, Change> = Map() }

// `first_orchard` and `first_crop` are from before any tree was proposed. `copies` counts each
// clone's standing trees, and `kinds`, `burdens` and `memos` have an entry for each tree.
// `suspect` is the last clone that any tree would have made dominant.
type Planner {
  stand: Stand,
  first_orchard: ProofOnly<Orchard>,
  first_crop: Tally,
  limits: Limits,
  min_copies: Count,
  kinds: List<Kind>,
  copies: List<Int>,
  burdens: List<Burden>,
  memos: List<Memo>,
  suspect: CloneId? = none,
}

// The trees that have been felled so far add no fault, and give no tree more partners.
spec fn Planner.is_on_course(self, pedigree: Pedigree) -> Bool {
  @first_crop.is_that_of(@first_orchard)
    and @first_crop.parentages.size == pedigree.clones.size
    and adds_no_fault(@first_orchard, @stand.orchard, pedigree, @limits)
    and every id in 0..@stand.orchard.trees.size {
      if is_left(@stand.orchard, id) {
        partner_count(@stand.orchard, id, :after_removals)
          <= partner_count(@first_orchard, id, :after_removals)
      }
    }
}

spec fn Planner.can_spare(self, id: TreeId, pedigree: Pedigree) -> Bool {
  id < @stand.orchard.trees.size
    and adds_no_fault(@first_orchard, @stand.orchard.marking(id), pedigree, @limits)
}

fn Planner.new(
  orchard: Orchard,
  edit kinships: Kinships,
  limits: Limits,
  min_copies: Count,
  culled: Set<CloneId>,
) -> Planner {
  claim identical(kinships.pedigree, (old kinships).pedigree)
  claim result.stand.orchard == orchard and result.limits == limits
  claim result.stand.crop.parentages.size == kinships.pedigree.clones.size
  claim result.first_orchard == orchard and result.is_on_course(kinships.pedigree)

  clone_count = kinships.pedigree.clones.size
  stand = Stand(orchard, clone_count)
  var planner = Planner {
    first_orchard: proof_only(orchard),
    first_crop: stand.crop,
    stand,
    limits,
    min_copies,
    kinds: orchard.trees.map(tree => if culled.has(tree.clone) { Kind.culled } else { :relative }),
    copies: List.filled(clone_count, 0),
    burdens: List.filled(orchard.trees.size, Burden {}),
    memos: List.filled(orchard.trees.size, Memo {}),
  }

  for id, tree in orchard.trees {
    if tree.is_standing(:after_removals) { planner.copies[tree.clone] += 1 }
    for (_, load) in planner.close_partners(id, edit kinships) {
      edit burden = planner.burdens[id]
      burden = Burden { pairs: burden.pairs + 1, sum: burden.sum.plus(load) }
    }
  }

  planner
}

// Each standing partner that's too close, with its weight times its kinship.
fn Planner.close_partners(self, id: TreeId, edit kinships: Kinships) -> List<(TreeId, Fraction)> {
  claim identical(kinships.pedigree, (old kinships).pedigree)

  // Thousands of partners may be copies of a few clones, so each clone is only judged once.
  orchard = @stand.orchard
  var close = Map<CloneId, Fraction>()
  for clone in @stand.source_clones(id) {
    kinship = kinships.between(orchard.trees[id].clone, clone)
    if @limits.close.is_too_close(kinship) { close[clone] = kinship }
  }

  @stand.partners(id).filter_map(other => {
    kinship = try close.get(orchard.trees[other].clone)
    (other, kinship.times(u64(orchard.weight(id, other).units)))
  })
}

fn Planner.fell(edit self, id: TreeId, take crop: Tally, edit kinships: Kinships) {
  require id < @stand.orchard.trees.size
  proved require crop.is_that_of(@stand.orchard.marking(id))
  claim identical(kinships.pedigree, (old kinships).pedigree)
  claim @stand.orchard == (old @stand.orchard).marking(id) and @limits == old @limits
  claim @stand.crop.parentages.size == old @stand.crop.parentages.size
  claim @first_orchard == old @first_orchard and @first_crop == old @first_crop

  for (other, load) in @close_partners(id, edit kinships) {
    edit burden = @burdens[other]
    burden.pairs -= 1
    burden.sum = burden.sum.minus(load) else panic("a pair weighs the same on both its trees")
  }

  // This changes its partners' pollen, and so what felling one of their partners would do.
  for other in @stand.orchard.within_twice_the_range(id) { @memos[other].changes.clear() }

  @burdens[id] = Burden {}
  @copies[@stand.orchard.trees[id].clone] -= 1
  @stand.fell(id, crop)
}

fn Planner.is_culled(self, id: TreeId) -> Bool { @kinds[id] is :culled }

fn Planner.is_candidate(self, id: TreeId) -> Bool { @burdens[id].pairs > 0 }

// Whether the tree is one to fell, unless it's barred.
fn Planner.is_unwanted(self, id: TreeId) -> Bool {
  (@is_culled(id) or @is_candidate(id)) and @stand.orchard.trees[id].is_standing(:after_removals)
}

fn Planner.copies_of(self, id: TreeId) -> Int { @copies[@stand.orchard.trees[id].clone] }

// Culled trees go first, in the map's order.
fn Planner.goes_before(self, a: TreeId, b: TreeId) -> Bool {
  match (@kinds[a], @kinds[b]) {
    (:culled, :culled) => @is_earlier_in_map(a, b)
    (:culled, :relative) => true
    (:relative, :culled) => false
    (:relative, :relative) => @is_worse_relative(a, b)
  }
}

fn Planner.is_worse_relative(self, a: TreeId, b: TreeId) -> Bool {
  order = @burdens[a].sum.compare(@burdens[b].sum)
  if order != 0 { return order > 0 }
  if @copies_of(a) != @copies_of(b) { return @copies_of(a) > @copies_of(b) }
  @is_earlier_in_map(a, b)
}

fn Planner.is_earlier_in_map(self, a: TreeId, b: TreeId) -> Bool {
  @stand.orchard.trees[a].line < @stand.orchard.trees[b].line
}

// Once a clone is at its limit, thousands of trees can be barred at every turn. Judging them all in
// full would take hours, so a quick test passes over most. A tree only goes once `judge` allows
// it, and is returned with the crop that it would leave.
fn Planner.next_to_fell(edit self, pedigree: Pedigree) -> (TreeId, Tally)? {
  require @stand.crop.parentages.size == pedigree.clones.size
  proved require @is_on_course(pedigree)
  claim identical(@stand, old @stand) and @limits == old @limits
  claim @first_orchard == old @first_orchard and @first_crop == old @first_crop
  claim if result is some((id, crop)) {
    is_left(@stand.orchard, id)
      and @can_spare(id, pedigree)
      and crop.is_that_of(@stand.orchard.marking(id))
  }

  loop {
    id = try @first_not_plainly_barred()
    bar = match @judge(id, pedigree) {
      :allowed(crop) => return (id, crop)
      :barred(reason) => reason
    }

    @memos[id].bar = bar
    if bar is :would_make_dominant(clone) { @suspect = clone }
  }
}

fn Planner.first_not_plainly_barred(edit self) -> TreeId? {
  claim if result is some(id) { is_left(@stand.orchard, id) }

  var first: TreeId? = none
  for id in 0..@burdens.size {
    if not @is_unwanted(id) or (first is some(other) and @goes_before(other, id)) { continue }
    if not @is_plainly_barred(id) { first = id }
  }

  first
}

// Tries only the likely reasons, so a tree that passes may still be barred.
fn Planner.is_plainly_barred(edit self, id: TreeId) -> Bool {
  if @has_too_few_copies(id) { return true }
  match copy @memos[id].bar {
    // Nobody gains a partner, so this lasts for as long as the tree that needs it stands.
    some(:needed_by(other)) if not @stand.orchard.trees[other].is_marked => true
    some(:would_make_dominant(clone)) if @would_make_dominant(id, clone) => true
    else => @suspect is some(clone) and @would_make_dominant(id, clone)
  }
}

fn Planner.would_make_dominant(edit self, id: TreeId, clone: CloneId) -> Bool {
  change = @memos[id].changes.get_or_insert_by(clone, () => @stand.change_without(id, clone))
  @becomes_dominant(id, clone, @stand.crop.share_after(clone, change))
}

// `after` is the clone's share without the tree.
fn Planner.becomes_dominant(self, id: TreeId, clone: CloneId, after: Share) -> Bool {
  before = match @kinds[id].baseline {
    :at_first => @first_crop.share(clone)
    :at_this_turn => @stand.crop.share(clone)
  }

  exceeds(after, @limits.max_share) and not exceeds(before, @limits.max_share)
}

fn Planner.has_too_few_copies(self, id: TreeId) -> Bool {
  @kinds[id].keeps_min_copies and @copies_of(id) <= @min_copies
}

// Whether a tree that depends on this one is a reason to keep it.
fn Planner.is_held_by(self, id: TreeId, dependent: TreeId) -> Bool {
  @kinds[id].spares_isolated or @stand.other_clones(dependent) >= @limits.min_partners
}

// The tree is culled, and the clone was dominant at first.
spec fn Planner.excuses(self, id: TreeId, clone: Int) -> Bool {
  @kinds.get(id) == Kind.culled
    and is_dominant(@first_orchard, @limits.max_share, clone, :after_removals)
}

// Felling the tree would make the clone dominant, and it isn't yet.
spec fn tips(orchard: Orchard, id: TreeId, clone: Int, limits: Limits) -> Bool {
  id < orchard.trees.size
    and is_dominant(orchard.marking(id), limits.max_share, clone, :after_removals)
    and not is_dominant(orchard, limits.max_share, clone, :after_removals)
}

fn Planner.barred(self, trees: [TreeId], pedigree: Pedigree) -> List<Barred> {
  proved require @is_on_course(pedigree)
  claim every kept in result {
    trees.has(kept.tree) and not (@is_culled(kept.tree) and @can_spare(kept.tree, pedigree))
  }

  trees.filter_map(tree => if @judge(tree, pedigree) is :barred(bar) {
    Barred { tree, bar }
  } else {
    none
  })
}

// The first reason why a tree can't be felled, or else the crop that felling it would leave.
type Verdict = barred(Bar) | allowed(Tally)

fn Planner.judge(self, id: TreeId, pedigree: Pedigree) -> Verdict {
  require id < @stand.orchard.trees.size, @stand.crop.parentages.size == pedigree.clones.size
  proved require @is_on_course(pedigree)
  spec before = @stand.orchard
  claim if result is :allowed(crop) {
    @can_spare(id, pedigree) and crop.is_that_of(before.marking(id))
  }

  claim if result is :allowed(_) and not @is_culled(id) {
    adds_no_fault(before, before.marking(id), pedigree, @limits)
  }

  // Nothing holds back a culled tree but a fault that felling it would add.
  claim if @is_culled(id) and @can_spare(id, pedigree) { result is :allowed(_) }

  // No tree is said to be needed, and no clone to become dominant, unless it's so.
  claim if result is :barred(:needed_by(other)) {
    depends_on(before, other, id, @limits.min_partners)
  }

  claim if result is :barred(:would_make_dominant(clone)) { tips(before, id, clone, @limits) }

  if @has_too_few_copies(id) { return :barred(:too_few_copies) }

  dependents = @stand.dependents(id, @limits.min_partners).filter(other => @is_held_by(id, other))
  if dependents.min_by(other => @stand.orchard.trees[other].line) is some(first) {
    // It has a partner to lose, so it's standing, and would count as isolated.
    prove depends_on(before, first, id, @limits.min_partners)
    prove before.true_partners(first, :after_removals).size > 0
    prove is_left(before, first)
    return :barred(:needed_by(first))
  }

  after = @stand.crop_without(id)
  var tipped = List<CloneId>()
  for clone in 0..pedigree.clones.size {
    invariant every each in tipped {
      each < clone and tips(before, id, each, @limits) and not @excuses(id, each)
    }

    invariant every each in 0..clone {
      if tips(before, id, each, @limits) and not @excuses(id, each) { not tipped.is_empty() }
    }

    if @becomes_dominant(id, clone, after.share(clone)) { tipped.push(clone) }
  }

  first = tipped.min_by(clone => pedigree.clones[clone].name[..]) else return :allowed(after)
  :barred(:would_make_dominant(first))
}
