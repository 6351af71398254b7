// The rules for one turn of a plan: which trees are unwanted, in what order, and what bars them.
import ./faults { adds_no_fault, is_dominant }
import ./fraction { Fraction }
import ./kinship { Kinships }
import ./limits { Count, Limits, exceeds }
import ./orchard { Orchard, TreeId }
import ./pedigree { CloneId, Pedigree }
import ./pollen { partner_count }
import ./seed { Crop, Share }
import ./stand { Stand, depends_on }

// Why a tree can't be felled.
pub type Bar = too_few_copies | needed_by(TreeId) | would_make_dominant(CloneId)

pub data Barred { tree: TreeId, bar: Bar }

// A tree is judged as culled if its clone is, even if it has close relatives too. The columns say
// what can bar each kind, and `Planner.goes_before` has their order.
// - `keeps_min_copies`: its clone has to keep `min_copies` standing trees.
// - `spares_isolated`: a tree that's isolated already can't lose a partner to it. No tree may
//   become isolated in either case.
// - `baseline`: it can't make a clone dominant that wasn't then.
//
// So nothing bars a culled tree but a fault that the whole plan would add.
table Kind | keeps_min_copies: Bool | spares_isolated: Bool | baseline: Baseline {
  culled   | false                  | false                 | :at_first
  relative | true                   | true                  | :at_this_turn
}

type Baseline = at_first | at_this_turn

// A tree's standing partners that are too close: how many, and their sum of weight times kinship.
data Burden { pairs: Int = 0, sum: Fraction = Fraction.whole(0) }

// `first_orchard` and `first_crop` are from before any tree was proposed. `copies` counts each
// clone's standing trees, and `kinds` and `burdens` have an entry for each tree.
pub type Planner {
  pub readonly stand: Stand,
  pub readonly first_orchard: ProofOnly<Orchard>,
  pub readonly first_crop: Crop,
  limits: Limits,
  min_copies: Count,
  kinds: List<Kind>,
  copies: List<Int>,
  burdens: List<Burden>,
}

pub spec fn is_left(orchard: Orchard, id: TreeId) -> Bool {
  id < orchard.trees.size
    and orchard.trees[id].life is not :dead
    and not orchard.trees[id].is_marked
}

// The trees that have been felled so far add no fault, and give no tree more partners.
pub spec fn Planner.is_on_course(self, pedigree: Pedigree) -> Bool {
  @first_crop.is_that_of(@first_orchard, :after_removals)
    and @first_crop.parentages.size == pedigree.clones.size
    and adds_no_fault(@first_orchard, @stand.orchard, pedigree, @limits)
    and every id in 0..@stand.orchard.trees.size {
      if is_left(@stand.orchard, id) {
        partner_count(@stand.orchard, id, :after_removals)
          <= partner_count(@first_orchard, id, :after_removals)
      }
    }
}

pub spec fn Planner.can_spare(self, id: TreeId, pedigree: Pedigree) -> Bool {
  id < @stand.orchard.trees.size
    and adds_no_fault(@first_orchard, @stand.orchard.marking(id), pedigree, @limits)
}

pub fn Planner.is_culled(self, id: TreeId) -> Bool { @kinds[id] is :culled }

// How many of the tree's standing partners are too close.
pub fn Planner.close_pairs(self, id: TreeId) -> Int { @burdens[id].pairs }

pub fn Planner.is_candidate(self, id: TreeId) -> Bool { @close_pairs(id) > 0 }

// Whether the tree is one to fell, unless it's barred.
pub fn Planner.is_unwanted(self, id: TreeId) -> Bool {
  (@is_culled(id) or @is_candidate(id)) and @stand.orchard.trees[id].is_standing(:after_removals)
}

fn Planner.copies_of(self, id: TreeId) -> Int { @copies[@stand.orchard.trees[id].clone] }

// Culled trees go first, in the map's order.
pub fn Planner.goes_before(self, a: TreeId, b: TreeId) -> Bool {
  match (@kinds[a], @kinds[b]) {
    (:culled, :culled) => @is_earlier_in_map(a, b)
    (:culled, :relative) => true
    (:relative, :culled) => false
    (:relative, :relative) => @is_worse_relative(a, b)
  }
}

fn Planner.is_worse_relative(self, a: TreeId, b: TreeId) -> Bool {
  order = @burdens[a].sum.compare(@burdens[b].sum)
  if order != 0 { return order > 0 }
  if @copies_of(a) != @copies_of(b) { return @copies_of(a) > @copies_of(b) }
  @is_earlier_in_map(a, b)
}

fn Planner.is_earlier_in_map(self, a: TreeId, b: TreeId) -> Bool {
  @stand.orchard.trees[a].line < @stand.orchard.trees[b].line
}

// `after` is the clone's share without the tree.
pub fn Planner.becomes_dominant(self, id: TreeId, clone: CloneId, after: Share) -> Bool {
  before = match @kinds[id].baseline {
    :at_first => @first_crop.share(clone)
    :at_this_turn => @stand.crop.share(clone)
  }

  exceeds(after, @limits.max_share) and not exceeds(before, @limits.max_share)
}

pub fn Planner.has_too_few_copies(self, id: TreeId) -> Bool {
  @kinds[id].keeps_min_copies and @copies_of(id) <= @min_copies
}

// Whether a tree that depends on this one is a reason to keep it.
fn Planner.is_held_by(self, id: TreeId, dependent: TreeId) -> Bool {
  @kinds[id].spares_isolated or @stand.partner_count(dependent) >= @limits.min_partners
}

// The tree is culled, and the clone was dominant at first.
spec fn Planner.excuses(self, id: TreeId, clone: Int) -> Bool {
  @kinds.get(id) == Kind.culled
    and is_dominant(@first_orchard, @limits.max_share, clone, :after_removals)
}

// Felling the tree would make the clone dominant, and it isn't yet.
spec fn tips(orchard: Orchard, id: TreeId, clone: Int, limits: Limits) -> Bool {
  id < orchard.trees.size
    and is_dominant(orchard.marking(id), limits.max_share, clone, :after_removals)
    and not is_dominant(orchard, limits.max_share, clone, :after_removals)
}

// The first reason why a tree can't be felled, or else the crop that felling it would leave.
pub type Verdict = barred(Bar) | allowed(Crop)

pub fn Planner.judge(self, id: TreeId, pedigree: Pedigree) -> Verdict {
  require id < @stand.orchard.trees.size, @stand.crop.parentages.size == pedigree.clones.size
  proved require @is_on_course(pedigree)
  spec before = @stand.orchard
  claim if result is :allowed(crop) {
    @can_spare(id, pedigree) and crop.is_that_of(before.marking(id), :after_removals)
  }

  claim if result is :allowed(_) and @kinds[id] is not :culled {
    adds_no_fault(before, before.marking(id), pedigree, @limits)
  }

  // Nothing holds back a culled tree but a fault that felling it would add.
  claim if @kinds[id] is :culled and @can_spare(id, pedigree) { result is :allowed(_) }

  // No tree is said to be needed, and no clone to become dominant, unless it's so.
  claim if result is :barred(:needed_by(other)) {
    depends_on(before, other, id, @limits.min_partners)
  }

  claim if result is :barred(:would_make_dominant(clone)) { tips(before, id, clone, @limits) }

  if @has_too_few_copies(id) { return :barred(:too_few_copies) }

  dependents = @stand.dependents(id, @limits.min_partners).filter(other => @is_held_by(id, other))
  if dependents.min_by(other => @stand.orchard.trees[other].line) is some(first) {
    // It has a partner to lose, so it's standing, and would count as isolated.
    prove depends_on(before, first, id, @limits.min_partners)
    prove before.true_partners(first, :after_removals).size > 0
    prove is_left(before, first)
    return :barred(:needed_by(first))
  }

  after = @stand.crop_without(id)
  var tipped = List<CloneId>()
  for clone in 0..pedigree.clones.size {
    invariant every each in tipped {
      each < clone and tips(before, id, each, @limits) and not @excuses(id, each)
    }

    invariant every each in 0..clone {
      if tips(before, id, each, @limits) and not @excuses(id, each) { not tipped.is_empty() }
    }

    if @becomes_dominant(id, clone, after.share(clone)) { tipped.push(clone) }
  }

  first = tipped.min_by(clone => pedigree.clones[clone].name[..]) else return :allowed(after)
  :barred(:would_make_dominant(first))
}

pub fn Planner.barred(self, trees: [TreeId], pedigree: Pedigree) -> List<Barred> {
  proved require @is_on_course(pedigree)
  claim every kept in result {
    trees.has(kept.tree) and not (@kinds[kept.tree] is :culled and @can_spare(kept.tree, pedigree))
  }

  trees.filter_map(tree => if @judge(tree, pedigree) is :barred(bar) {
    Barred { tree, bar }
  } else {
    none
  })
}

pub fn Planner.new(
  orchard: Orchard,
  edit kinships: Kinships,
  limits: Limits,
  min_copies: Count,
  culled: Set<CloneId>,
) -> Planner {
  claim identical(kinships.pedigree, (old kinships).pedigree)
  claim result.stand.orchard == orchard and result.limits == limits
  claim result.stand.crop.parentages.size == kinships.pedigree.clones.size
  claim result.first_orchard == orchard and result.is_on_course(kinships.pedigree)

  clone_count = kinships.pedigree.clones.size
  stand = Stand(orchard, clone_count)
  var planner = Planner {
    first_orchard: proof_only(orchard),
    first_crop: stand.crop,
    stand,
    limits,
    min_copies,
    kinds: orchard.trees.map(tree => if culled.has(tree.clone) { Kind.culled } else { :relative }),
    copies: List.filled(clone_count, 0),
    burdens: List.filled(orchard.trees.size, Burden {}),
  }

  for id, tree in orchard.trees {
    if tree.is_standing(:after_removals) { planner.copies[tree.clone] += 1 }
    for (_, load) in planner.close_partners(id, edit kinships) {
      edit burden = planner.burdens[id]
      burden = Burden { pairs: burden.pairs + 1, sum: burden.sum.plus(load) }
    }
  }

  planner
}

// Each standing partner that's too close, with its weight times its kinship.
fn Planner.close_partners(self, id: TreeId, edit kinships: Kinships) -> List<(TreeId, Fraction)> {
  claim identical(kinships.pedigree, (old kinships).pedigree)

  // Thousands of partners may be copies of a few clones, so each clone is only judged once.
  orchard = @stand.orchard
  var close = Map<CloneId, Fraction>()
  for clone in @stand.source_clones(id) {
    kinship = kinships.between(orchard.trees[id].clone, clone)
    if @limits.close.is_too_close(kinship) { close[clone] = kinship }
  }

  @stand.partners(id).filter_map(other => {
    kinship = try close.get(orchard.trees[other].clone)
    (other, kinship.times(u64(orchard.weight(id, other).units)))
  })
}

pub fn Planner.fell(edit self, id: TreeId, take crop: Crop, edit kinships: Kinships) {
  require id < @stand.orchard.trees.size
  proved require crop.is_that_of(@stand.orchard.marking(id), :after_removals)
  claim identical(kinships.pedigree, (old kinships).pedigree)
  claim @stand.orchard == (old @stand.orchard).marking(id) and @limits == old @limits
  claim @stand.crop.parentages.size == old @stand.crop.parentages.size
  claim @first_orchard == old @first_orchard and @first_crop == old @first_crop

  for (other, load) in @close_partners(id, edit kinships) {
    edit burden = @burdens[other]
    burden.pairs -= 1
    burden.sum = burden.sum.minus(load) else panic("a pair weighs the same on both its trees")
  }

  @burdens[id] = Burden {}
  @copies[@stand.orchard.trees[id].clone] -= 1
  @stand.fell(id, crop)
}
