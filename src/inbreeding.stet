// Estimates how inbred the seed would be once the marked trees are gone.
import big { Nat }
import ./fraction { Fraction }
import ./kinship { Kinships }
import ./orchard { Orchard }
import ./pollen
import ./seed { Share, seeds_per_tree }

// The mean kinship of a seed's parents, over the trees that get pollen. Each tree's average is
// rounded down to a billionth, as its fathers' shares are.
pub fn of_seed(orchard: Orchard, edit kinships: Kinships) -> Share {
  claim identical(kinships.pedigree, (old kinships).pedigree)

  var part = 0, whole = 0
  for id, tree in orchard.trees {
    sources = pollen.sources(orchard, id, :after_removals)
    if sources.is_empty() { continue }

    var weighted = Fraction.whole(0)
    for father, source in sources {
      weighted = weighted.plus(kinships.between(tree.clone, father).times(u64(source.weight.units)))
    }

    part += inbred_seeds(weighted, pollen.total_weight(sources).units)
    whole += seeds_per_tree
  }

  Share { part, whole }
}

fn inbred_seeds(weighted_kinship: Fraction, total_weight: Int) -> Int {
  scaled = weighted_kinship.times(seeds_per_tree).rounded_down()
  division = scaled.div_rem(Nat.from_u64(u64(total_weight))) else panic("the tree gets pollen")
  Int(division.quotient.to_u64() else panic("no kinship is above 1"))
}
