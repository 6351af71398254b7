// Gives the model's orchards to the program.
import ./input
import ./limits { Hundredths, KinshipLimit, Limits }
import ./model { Pick, World }
import ./orchard { Orchard }
import ./pedigree { CloneId, Pedigree }

pub fn read_world(world: World) -> (Pedigree, Orchard) {
  files = world.files()
  pedigree = input.read_pedigree(files.pedigree)
  trees = input.read_map(files.map, pedigree, input.read_flowering(files.flowering, pedigree))
  (pedigree, Orchard(trees, input.read_weights(files.weights)))
}

pub fn limits_of(world: World) -> Limits {
  Limits {
    close: KinshipLimit { top: world.close_sixteenths + 1, bottom: 16 },
    min_partners: world.min_partners,
    max_share: Hundredths(10 * (world.max_share_tens + 1)),
  }
}

pub fn ids_of(pedigree: Pedigree, clones: [Pick]) -> Set<CloneId> {
  Set.of(clones.map(clone => pedigree.find("C{clone}") else panic("it's in the pedigree")))
}
