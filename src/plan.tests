import random
import ./input
import ./limits { Hundredths }
import ./model { Level, World }
import ./worlds { limits_of, read_world }

// The plan, and the places in the map of the trees that it proposes.
fn plan_for(world: World, min_copies: Level, most: Level?) -> (Plan, List<Int>) {
  (pedigree, orchard) = read_world(world)
  var kinships = Kinships(pedigree)
  plan = propose(orchard, edit kinships, limits_of(world), min_copies, most.map(n => Count(n)))
  (plan, plan.removals.map(removal => orchard.trees[removal.tree].line - 2))
}

test "the trees are proposed in the model's order" (world: World, min_copies: Level, most: Level?) {
  expect plan_for(world, min_copies, most).1 == world.proposals(most.map(n => Int(n)), min_copies)
}

test "felling only the first few adds no fault, and all of them leaves as many as was said" (
  world: World,
  min_copies: Level,
) {
  (plan, places) = plan_for(world, min_copies, none)
  at_first = world.faults(true)
  var thinned = world
  for at in places {
    thinned = thinned.without(at)
    expect thinned.faults(true).all(fault => at_first.has(fault))
  }

  expect plan.before.faults == at_first.size and plan.after.faults == thinned.faults(true).size
}

// 60 trees, 15 by 4, where pollen reaches about one place. Three of the clones are full siblings.
fn long_orchard(seed: u32) -> (Pedigree, Orchard) {
  var rng = random.new(seed)
  pedigree =
    input.read_pedigree("clone,mother,father\nP,,\nQ,,\nC0,P,Q\nC1,P,Q\nC2,P,Q\nC3,,\nC4,,")
  periods = List.filled_by(5, clone => "C{clone},2026-05-10,2026-05-20")
  flowering = input.read_flowering("clone,start,end\n{periods.join("\n")}", pedigree)
  rows = List.filled_by(60, at => "T{at},C{rng.below(5)},{at % 15},{at / 15},alive")
  trees = input.read_map("tree,clone,x,y,status\n{rows.join("\n")}", pedigree, flowering)
  (pedigree, Orchard(trees, input.read_weights("up_to,weight\n1,3\n1.5,1")))
}

type TightShare = Int where 21 <= it <= 28

test "at every turn, what's remembered gives the choice that judging afresh would" (
  seed: u32,
  max_share: TightShare,
  min_partners: Level,
) {
  (pedigree, orchard) = long_orchard(seed)
  var kinships = Kinships(pedigree)
  limits = Limits { min_partners, max_share: Hundredths(max_share) }
  var planner = Planner(orchard, edit kinships, limits, 1)
  loop {
    fresh = Planner(planner.stand.orchard, edit kinships, limits, 1)
    var allowed = orchard.in_map_order()
      .filter(id => fresh.is_candidate(id) and fresh.bar(id, pedigree) is none)
    allowed.sort_with((a, b) => fresh.goes_before(a, b))
    chosen = planner.next_to_fell(pedigree)
    expect chosen == allowed.first()
    planner.fell(chosen else break, edit kinships)
    for id, memo in planner.memos {
      if not planner.is_candidate(id) { continue }
      expect memo.changes.all((clone, change) => change == planner.stand.change_without(id, clone))
    }
  }
}
