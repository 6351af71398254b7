// Why a count of 0 means that there's no fault.
part of faults

proof fn none_counted_is_sound(orchard: Orchard, pedigree: Pedigree, limits: Limits) {
  spec is_sound = is_sound_after_removals(orchard, pedigree, limits)
  claim (true_count(orchard, pedigree, limits, :after_removals) == 0) == is_sound

  trees = range_list(0, orchard.trees.size)
  pairs = trees.sum(a => close_count(orchard, pedigree, limits.close, a, :after_removals))
  isolated = trees.count(id => is_isolated(orchard, limits.min_partners, id, :after_removals))
  prove (isolated == 0) == every id in 0..orchard.trees.size {
    not is_isolated(orchard, limits.min_partners, id, :after_removals)
  }

  dominant = range_list(0, pedigree.clones.size)
    .count(clone => is_dominant(orchard, limits.max_share, clone, :after_removals))
  prove (dominant == 0) == every clone in 0..pedigree.clones.size {
    not is_dominant(orchard, limits.max_share, clone, :after_removals)
  }

  prove pairs >= 0 and isolated >= 0 and dominant >= 0
  prove true_count(orchard, pedigree, limits, :after_removals) == pairs + isolated + dominant
  prove (pairs == 0) == every a in 0..orchard.trees.size {
    close_count(orchard, pedigree, limits.close, a, :after_removals) == 0
  }

  prove every a in 0..orchard.trees.size {
    (close_count(orchard, pedigree, limits.close, a, :after_removals) == 0)
      == every b in 0..orchard.trees.size {
        not are_too_close(orchard, pedigree, limits.close, a, b, :after_removals)
      }
  } by {
    none_counted_is_none_close(orchard, pedigree, limits.close, a)
  }
}

proof fn none_counted_is_none_close(
  orchard: Orchard,
  pedigree: Pedigree,
  limit: KinshipLimit,
  a: Int,
) {
  claim (close_count(orchard, pedigree, limit, a, :after_removals) == 0)
    == every b in 0..orchard.trees.size {
      not are_too_close(orchard, pedigree, limit, a, b, :after_removals)
    }
}
