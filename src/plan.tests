import random
import ./input
import ./limits { Hundredths }
import ./model { Culls, Level, Pick, Request, World }
import ./worlds { limits_of, read_world }

fn ids_of(pedigree: Pedigree, clones: [Pick]) -> Set<CloneId> {
  Set.of(clones.map(clone => pedigree.find("C{clone}") else panic("it's in the pedigree")))
}

// The plan, and the places in the map of the trees that it proposes.
fn plan_for(world: World, request: Request) -> (Plan, List<Int>) {
  (pedigree, orchard) = read_world(world)
  (most, culled) = (request.most.map(n => Count(n)), ids_of(pedigree, request.culls))
  var kinships = Kinships(pedigree)
  plan = propose(orchard, edit kinships, limits_of(world), request.min_copies, most, culled)
  (plan, plan.removals.map(removal => orchard.trees[removal.tree].line - 2))
}

test "the trees are proposed in the model's order" (
  world: World,
  min_copies: Level,
  most: Level?,
  culls: Culls,
) {
  request = Request { most, min_copies, culls: each(List<Pick>(), culls) }
  expect plan_for(world, request).1 == world.proposals(request)
}

// This doesn't use the model's rules for choosing, so it would catch a slip that both had made.
test "if that adds no fault, all the culled trees go first, in the map's order" (
  world: World,
  min_copies: Level,
  culls: Culls,
) {
  request = Request { most: none, min_copies, culls }
  var thinned = world, harmless = List<Int>()
  for at in world.culled(request) {
    thinned = thinned.without(at)
    if thinned.faults(true).any(fault => not world.faults(true).has(fault)) { break }
    harmless.push(at)
  }

  places = plan_for(world, request).1
  expect places.first_items(harmless.size) == harmless
  if harmless == world.culled(request) {
    expect places == harmless + plan_for(thinned, Request { ..request, culls: [] }).1
  }
}

test "felling only the first few adds no fault, and all of them leaves as many as was said" (
  world: World,
  min_copies: Level,
  culls: Culls,
) {
  request = Request { most: none, min_copies, culls: each(List<Pick>(), culls) }
  (plan, places) = plan_for(world, request)
  at_first = world.faults(true)
  var thinned = world
  for at in places {
    expect thinned.plants[at].fate is :alive
    thinned = thinned.without(at)
    expect thinned.faults(true).all(fault => at_first.has(fault))
  }

  expect plan.before.faults == at_first.size and plan.after.faults == thinned.faults(true).size
}

// 60 trees, 15 by 4, where pollen reaches about one place. Three of the clones are full siblings.
fn long_orchard(seed: u32) -> (Pedigree, Orchard) {
  var rng = random.new(seed)
  pedigree =
    input.read_pedigree("clone,mother,father\nP,,\nQ,,\nC0,P,Q\nC1,P,Q\nC2,P,Q\nC3,,\nC4,,")
  periods = List.filled_by(5, clone => "C{clone},2026-05-10,2026-05-20")
  flowering = input.read_flowering("clone,start,end\n{periods.join("\n")}", pedigree)
  rows = List.filled_by(60, at => "T{at},C{rng.below(5)},{at % 15},{at / 15},alive")
  trees = input.read_map("tree,clone,x,y,status\n{rows.join("\n")}", pedigree, flowering)
  (pedigree, Orchard(trees, input.read_weights("up_to,weight\n1,3\n1.5,1")))
}

type TightShare = Int where 21 <= it <= 28

test "at every turn, what's remembered gives the choice that judging afresh would" (
  seed: u32,
  max_share: TightShare,
  min_partners: Level,
  culls: Culls,
) {
  (pedigree, orchard) = long_orchard(seed)
  var kinships = Kinships(pedigree)
  limits = Limits { min_partners, max_share: Hundredths(max_share) }
  culled = ids_of(pedigree, each(List<Pick>(), culls))
  var planner = Planner(orchard, edit kinships, limits, 1, culled)
  first_crop = copy planner.stand.crop
  loop {
    fresh = Planner {
      ..Planner(planner.stand.orchard, edit kinships, limits, 1, culled),
      first_crop,
    }

    var allowed = orchard.in_map_order()
      .filter(id => fresh.is_unwanted(id) and fresh.judge(id, pedigree) is :allowed(_))
    allowed.sort_with((a, b) => fresh.goes_before(a, b))
    chosen = planner.next_to_fell(pedigree)
    expect chosen?.0 == allowed.first()
    (tree, crop) = chosen else break
    planner.fell(tree, crop, edit kinships)
    for id, memo in planner.memos {
      if not planner.is_unwanted(id) { continue }
      expect memo.changes.all((clone, change) => change == planner.stand.change_without(id, clone))
    }
  }
}
