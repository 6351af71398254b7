import ./model { Level, World }
import ./worlds { limits_of, read_world }

// The plan, and the places in the map of the trees that it proposes.
fn plan_for(world: World, min_copies: Level, most: Level?) -> (Plan, List<Int>) {
  (pedigree, orchard) = read_world(world)
  var kinships = Kinships(pedigree)
  plan = propose(orchard, edit kinships, limits_of(world), min_copies, most.map(n => Count(n)))
  (plan, plan.removals.map(removal => orchard.trees[removal.tree].line - 2))
}

test "the trees are proposed in the model's order" (world: World, min_copies: Level, most: Level?) {
  expect plan_for(world, min_copies, most).1 == world.proposals(most.map(n => Int(n)), min_copies)
}

test "felling only the first few adds no fault, and all of them leaves as many as was said" (
  world: World,
  min_copies: Level,
) {
  (plan, places) = plan_for(world, min_copies, none)
  at_first = world.faults(true)
  var thinned = world
  for at in places {
    thinned = thinned.without(at)
    expect thinned.faults(true).all(fault => at_first.has(fault))
  }

  expect plan.before.faults == at_first.size and plan.after.faults == thinned.faults(true).size
}
