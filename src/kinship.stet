// Calculates kinship on demand. A table of every pair would be too large for an orchard of
// seedlings, where each tree is its own clone and only its neighbors matter.
import ./fraction { Fraction, mean }
import ./pedigree { CloneId, Pedigree, kinship_is_symmetric }

// Each pair in `known` has the later clone first, so both directions share one entry. `kept` is how
// many pairs were left when it was last thinned.
pub type Kinships {
  pub readonly pedigree: Pedigree,
  known: Map<(CloneId, CloneId), Fraction>,
  kept: Size = 0,
}
  claim every pair, kinship in @known { kinship.equals(@pedigree.true_kinship(pair.0, pair.1)) }
  claim @kept <= @pairs_of_parents()

pub fn Kinships.new(take pedigree: Pedigree) -> Kinships { Kinships { pedigree, known: Map() } }

// Room for every pair in an orchard of some 400 grafted clones.
const spare_pairs = 100_000

spec fn Kinships.pairs_of_parents(self) -> Int {
  @known.count((pair, _) => @pedigree.is_parent(pair.0) and @pedigree.is_parent(pair.1))
}

// The pairs that are waiting are kept in a list, so that no pedigree is too deep for the stack.
pub fn Kinships.between(edit self, a: CloneId, b: CloneId) -> Fraction {
  require a < @pedigree.clones.size, b < @pedigree.clones.size
  claim result.equals(@pedigree.true_kinship(a, b))
  claim identical(@pedigree, old @pedigree)

  // What's kept grows with the parents, and not with the seedlings or the number of calls.
  claim @known.size <= spare_pairs + 2 * @pairs_of_parents()

  proof kinship_is_symmetric(@pedigree, a, b)
  var waiting = List<(CloneId, CloneId)>()
  loop {
    pair = waiting.last() else later_first(a, b)
    kinship = @work_out(pair.0, pair.1) catch Needs(needed) {
      waiting.push(needed.pair)
      continue
    }

    @known[pair] = kinship
    if waiting.pop() is none {
      if @known.size > spare_pairs + 2 * @kept { @thin() }
      return kinship
    }
  }
}

// Keeps just the pairs of parents. Any other pair can be worked out again from those.
fn Kinships.thin(edit self) {
  claim identical(@pedigree, old @pedigree) and @known.size == @kept

  parents = @pedigree.parents()
  @known.retain((pair, _) => parents.has(pair.0) and parents.has(pair.1))
  @kept = @known.size
}

// This pair's kinship has to be worked out first.
type Needs { pair: (CloneId, CloneId) }

fn later_first(a: CloneId, b: CloneId) -> (CloneId, CloneId) { (max(a, b), min(a, b)) }

fn Kinships.work_out(self, later: CloneId, earlier: CloneId) -> Fraction {
  require earlier <= later < @pedigree.clones.size
  claim if succeeds { result.equals(@pedigree.true_kinship(later, earlier)) }

  if @known.get((later, earlier)) is some(kinship) { return kinship }
  clone = @pedigree.clones[later]
  if later == earlier {
    mean(Fraction.whole(1), @look_up(clone.mother, clone.father))
  } else {
    mean(@look_up(clone.mother, earlier), @look_up(clone.father, earlier))
  }
}

fn Kinships.look_up(self, a: CloneId?, b: CloneId?) -> Fraction {
  claim if succeeds { result.equals(@pedigree.true_kinship(a, b)) }

  proof kinship_is_symmetric(@pedigree, a, b)
  (some(x), some(y)) = (a, b) else return Fraction.whole(0)
  pair = later_first(x, y)
  @known.get(pair) else fail Needs { pair }
}
