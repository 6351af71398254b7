import ./model { Culls, Level, Pick, Request, World }
import ./worlds { ids_of, limits_of, read_world }

// The plan, and the places in the map of the trees that it proposes.
fn plan_for(world: World, request: Request) -> (Plan, List<Int>) {
  (pedigree, orchard) = read_world(world)
  (most, culled) = (request.most.map(n => Count(n)), ids_of(pedigree, request.culls))
  var kinships = Kinships(pedigree)
  plan = propose(orchard, edit kinships, limits_of(world), request.min_copies, most, culled)
  (plan, plan.removals.map(removal => orchard.trees[removal.tree].line - 2))
}

test "the trees are proposed in the model's order" (
  world: World,
  min_copies: Level,
  most: Level?,
  culls: Culls,
) {
  request = Request { most, min_copies, culls: each(List<Pick>(), culls) }
  expect plan_for(world, request).1 == world.proposals(request)
}

// This doesn't use the model's rules for choosing, so it would catch a slip that both had made.
test "if that adds no fault, all the culled trees go first, in the map's order" (
  world: World,
  min_copies: Level,
  culls: Culls,
) {
  request = Request { most: none, min_copies, culls }
  var thinned = world, harmless = List<Int>()
  for at in world.culled(request) {
    thinned = thinned.without(at)
    if thinned.faults(true).any(fault => not world.faults(true).has(fault)) { break }
    harmless.push(at)
  }

  places = plan_for(world, request).1
  expect places.first_items(harmless.size) == harmless
  if harmless == world.culled(request) {
    expect places == harmless + plan_for(thinned, Request { ..request, culls: [] }).1
  }
}

test "felling only the first few adds no fault, and all of them leaves as many as was said" (
  world: World,
  min_copies: Level,
  culls: Culls,
) {
  request = Request { most: none, min_copies, culls: each(List<Pick>(), culls) }
  (plan, places) = plan_for(world, request)
  at_first = world.faults(true)
  var thinned = world
  for at in places {
    expect thinned.plants[at].fate is :alive
    thinned = thinned.without(at)
    expect thinned.faults(true).all(fault => at_first.has(fault))
  }

  expect plan.before.faults == at_first.size and plan.after.faults == thinned.faults(true).size
}
