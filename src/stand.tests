import ./model { World }
import ./worlds { read_world }

type Place = Int where 0 <= it <= 6

test "after each felling, what's kept is what would be worked out afresh" (
  world: World,
  fellings: List<Place>,
) {
  (pedigree, orchard) = read_world(world)
  var stand = Stand(orchard, pedigree.clones.size)
  for id in fellings {
    stand.fell(id, stand.crop_without(id))
    expect stand.orchard.trees[id].is_marked
    fresh = Stand(stand.orchard, pedigree.clones.size)
    expect stand.crop == fresh.crop
    for at, supply in stand.supplies {
      expect Supply { ..supply, first_partners: stand.partners(at) } == fresh.supplies[at]
    }
  }
}

test "a tree's dependents are those that would drop below the limit, or further below it" (
  world: World,
  felled: Place,
) {
  (pedigree, orchard) = read_world(world)
  after = orchard.marking(felled)
  expected = List.filled_by(7, id => TreeId(id)).filter(id => {
    had = pollen.partner_clones(orchard, id, :after_removals).size
    left = pollen.partner_clones(after, id, :after_removals).size
    id != felled and left < had and left < world.min_partners
  })

  expect Stand(orchard, pedigree.clones.size).dependents(felled, world.min_partners) == expected
}

test "the change to one clone is the same as in the whole crop" (world: World, felled: Place) {
  (pedigree, orchard) = read_world(world)
  stand = Stand(orchard, pedigree.clones.size)
  for clone in 0..pedigree.clones.size {
    expect stand.crop.share_after(clone, stand.change_without(felled, clone))
      == stand.crop_without(felled).share(clone)
  }
}
