import ./model { World }
import ./worlds { read_world }

test "the inbreeding is short of the exact figure by less than a billionth" (world: World) {
  (pedigree, orchard) = read_world(world)
  var kinships = Kinships(pedigree)
  estimate = of_seed(orchard, edit kinships)
  (part, whole) = world.inbreeding()
  shortfall = part * estimate.whole - estimate.part * whole
  expect (estimate.whole == 0) == (whole == 0)
  expect 0 <= shortfall <= whole * estimate.whole / 1_000_000_000
}
