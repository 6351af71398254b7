import random
import ./input
import ./kinship { Kinships }
import ./limits { Hundredths, Limits }
import ./model { Culls, Level, Pick }
import ./planner { afresh }
import ./worlds { ids_of }

// 60 trees, 15 by 4, where pollen reaches about one place. Three of the clones are full siblings.
fn long_orchard(seed: u32) -> (Pedigree, Orchard) {
  var rng = random.new(seed)
  pedigree =
    input.read_pedigree("clone,mother,father\nP,,\nQ,,\nC0,P,Q\nC1,P,Q\nC2,P,Q\nC3,,\nC4,,")
  periods = List.filled_by(5, clone => "C{clone},2026-05-10,2026-05-20")
  flowering = input.read_flowering("clone,start,end\n{periods.join("\n")}", pedigree)
  rows = List.filled_by(60, at => "T{at},C{rng.below(5)},{at % 15},{at / 15},alive")
  trees = input.read_map("tree,clone,x,y,status\n{rows.join("\n")}", pedigree, flowering)
  (pedigree, Orchard(trees, input.read_weights("up_to,weight\n1,3\n1.5,1")))
}

type TightShare = Int where 21 <= it <= 28

test "at every turn, what's remembered gives the choice that judging afresh would" (
  seed: u32,
  max_share: TightShare,
  min_partners: Level,
  culls: Culls,
) {
  (pedigree, orchard) = long_orchard(seed)
  var kinships = Kinships(pedigree)
  limits = Limits { min_partners, max_share: Hundredths(max_share) }
  culled = ids_of(pedigree, each(List<Pick>(), culls))
  var planner = Planner(orchard, edit kinships, limits, 1, culled)
  var shortcuts = Shortcuts(orchard)
  loop {
    fresh = afresh(planner, edit kinships, culled)
    var allowed = orchard.in_map_order()
      .filter(id => fresh.is_unwanted(id) and fresh.judge(id, pedigree) is :allowed(_))
    allowed.sort_with((a, b) => fresh.goes_before(a, b))
    chosen = shortcuts.next_to_fell(planner, pedigree)
    expect chosen?.0 == allowed.first()
    (tree, crop) = chosen else break
    planner.fell(tree, crop, edit kinships)
    shortcuts.forget_around(planner.stand.orchard, tree)
    for id, memo in shortcuts.memos {
      if not planner.is_unwanted(id) { continue }
      expect memo.changes.all((clone, change) => change == planner.stand.change_without(id, clone))
    }
  }
}
