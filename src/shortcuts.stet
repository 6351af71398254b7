// Finds the next tree to fell without judging every tree in full. Once a clone is at its limit,
// thousands can be barred at every turn, and that would take hours. So this remembers the likely
// reasons, and tries those first. It has no rules of its own, and changes no choice.
import ./orchard { Orchard, TreeId }
import ./pedigree { CloneId, Pedigree }
import ./planner { Bar, Planner, is_left }
import ./seed { Change, Crop }

// Why a tree was last barred, and the changes that felling it would make to the clones that have
// been asked about since its surroundings last changed.
data Memo { bar: Bar? = none, changes: Map<CloneId, Change> = Map() }

// `memos` has an entry for each tree. `suspect` is the last clone that any tree would have made
// dominant.
pub type Shortcuts { memos: List<Memo>, suspect: CloneId? = none }

pub fn Shortcuts.new(orchard: Orchard) -> Shortcuts {
  Shortcuts { memos: List.filled(orchard.trees.size, Memo {}) }
}

// Returns the first unwanted tree that `Planner.judge` allows, with the crop that it would leave.
pub fn Shortcuts.next_to_fell(edit self, planner: Planner, pedigree: Pedigree) -> (TreeId, Crop)? {
  require planner.stand.crop.parentages.size == pedigree.clones.size
  proved require planner.is_on_course(pedigree)
  claim if result is some((id, crop)) {
    is_left(planner.stand.orchard, id)
      and planner.can_spare(id, pedigree)
      and crop.is_that_of(planner.stand.orchard.marking(id), :after_removals)
  }

  loop {
    id = try @first_not_plainly_barred(planner)
    bar = match planner.judge(id, pedigree) {
      :allowed(crop) => return (id, crop)
      :barred(reason) => reason
    }

    @memos[id].bar = bar
    if bar is :would_make_dominant(clone) { @suspect = clone }
  }
}

// This has to follow every felling. That changes the pollen of the tree's partners, and so what
// felling one of their partners would do.
pub fn Shortcuts.forget_around(edit self, orchard: Orchard, felled: TreeId) {
  for other in orchard.within_twice_the_range(felled) { @memos[other].changes.clear() }
}

fn Shortcuts.first_not_plainly_barred(edit self, planner: Planner) -> TreeId? {
  claim if result is some(id) { is_left(planner.stand.orchard, id) }

  var first: TreeId? = none
  for id in 0..planner.stand.orchard.trees.size {
    if not planner.is_unwanted(id) { continue }
    if first is some(other) and planner.goes_before(other, id) { continue }
    if not @is_plainly_barred(planner, id) { first = id }
  }

  first
}

// Tries only the likely reasons, so a tree that passes may still be barred.
fn Shortcuts.is_plainly_barred(edit self, planner: Planner, id: TreeId) -> Bool {
  if planner.has_too_few_copies(id) { return true }
  match copy @memos[id].bar {
    // Nobody gains a partner, so this lasts for as long as the tree that needs it stands.
    some(:needed_by(other)) if not planner.stand.orchard.trees[other].is_marked => true
    some(:would_make_dominant(clone)) if @would_make_dominant(planner, id, clone) => true
    else => @suspect is some(clone) and @would_make_dominant(planner, id, clone)
  }
}

fn Shortcuts.would_make_dominant(edit self, planner: Planner, id: TreeId, clone: CloneId) -> Bool {
  stand = planner.stand
  change = @memos[id].changes.get_or_insert_by(clone, () => stand.change_without(id, clone))
  planner.becomes_dominant(id, clone, stand.crop.share_after(clone, change))
}
