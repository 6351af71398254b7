// Compares the faults in small generated orchards with the model's. The program reads each orchard
// from its files' text.
import ./model { World }
import ./worlds { limits_of, read_world }

test "the faults, and what the removals do to them, match the model" (world: World) {
  (pedigree, orchard) = read_world(world)
  var kinships = Kinships(pedigree)
  found = find(orchard, edit kinships, limits_of(world))
  relatives = found.relatives.map(pair => {
    names = [pair.first, pair.second]
      .sorted_by(id => orchard.trees[id].line)
      .map(id => orchard.trees[id].name)
    "relatives {names.join(" ")} {pair.effect.name}"
  })

  isolated =
    found.isolated.map(fault => "isolated {orchard.trees[fault.tree].name} {fault.effect.name}")
  dominant =
    found.dominant.map(fault => "dominant {pedigree.clones[fault.clone].name} {fault.effect.name}")
  expect (relatives + isolated + dominant).sorted() == world.expected()
  expect found.count_at(:now) == world.faults(false).size
  expect found.count_at(:after_removals) == world.faults(true).size
}

test "a share of the seed is short of the exact one by less than a billionth" (
  world: World,
  is_after: Bool,
) {
  (pedigree, orchard) = read_world(world)
  crop = seed.crop(orchard, pedigree.clones.size, if is_after { :after_removals } else { :now })
  for clone in 0..5 {
    (part, whole) = world.share(clone, is_after)
    share = crop.share(pedigree.find("C{clone}") else panic("it's in the pedigree"))
    shortfall = part * share.whole - share.part * whole
    expect (share.whole == 0) == (whole == 0)
    expect 0 <= shortfall <= whole * share.whole / 1_000_000_000
  }
}
