// Who descends from whom, and what kinship means.
import ./fraction { Ratio, mean_of }
import ./names { appearance }

// A genetic individual, as its position in the pedigree. All grafted copies of a tree share one.
pub type CloneId = Size

// `line` is the clone's line in the pedigree. A parent that's none is unknown, and is taken to be
// related to nobody.
pub data Clone { name: Text, line: Int, mother: CloneId? = none, father: CloneId? = none }

// Parents come before their offspring, so no clone is its own ancestor. The keys of `ids` are the
// names' appearances.
pub type Pedigree { pub readonly clones: List<Clone> = [], ids: Map<Text, CloneId> = Map() }
  claim every id, clone in @clones { is_before(clone.mother, id) and is_before(clone.father, id) }
  claim every id, clone in @clones { @ids.get(appearance(clone.name)) == id }
  claim every seen, id in @ids { id < @clones.size and appearance(@clones[id].name) == seen }
  // No two clones look alike, or a person would take one for the other.
  claim @clones.all_distinct(clone => appearance(clone.name))

fn is_before(parent: CloneId?, id: Int) -> Bool { parent is none or (parent is some(p) and p < id) }

pub fn Pedigree.new() -> Pedigree { Pedigree {} }

pub fn Pedigree.add(edit self, take clone: Clone) -> CloneId {
  require is_before(clone.mother, @clones.size), is_before(clone.father, @clones.size)
  proved require @find_alike(clone.name) is none
  claim result == old @clones.size and @clones == old @clones + [old clone]

  id = @clones.size
  @ids[appearance(clone.name)] = id
  @clones.push(clone)
  id
}

pub fn Pedigree.find(self, name: Str) -> CloneId? {
  claim if result is some(id) { id < @clones.size }
  claim every id, clone in @clones { (result == id) == (clone.name == name) }

  id = try @find_alike(name)
  if @clones[id].name == name { id } else { none }
}

// Finds the clone that has this name, or one that looks like it.
pub fn Pedigree.find_alike(self, name: Str) -> CloneId? {
  claim if result is some(id) { id < @clones.size }
  claim every id, clone in @clones {
    (result == id) == (appearance(clone.name) == appearance(name))
  }

  @ids.get(appearance(name))
}

pub spec fn Pedigree.is_parent(self, id: CloneId) -> Bool {
  any clone in @clones { clone.mother == id or clone.father == id }
}

pub fn Pedigree.parents(self) -> Set<CloneId> {
  claim every id: CloneId { result.has(id) == @is_parent(id) }

  var parents = Set<CloneId>()
  for clone in @clones {
    if clone.mother is some(id) { parents.add(id) }
    if clone.father is some(id) { parents.add(id) }
  }

  parents
}

// The textbook definition of kinship: the chance that a gene drawn from `a` and one drawn from `b`
// are copies of one ancestor's gene. The later of the two is replaced by its parents.
pub spec fn Pedigree.true_kinship(self, a: CloneId?, b: CloneId?) -> Ratio {
  decreases (a else -1) + (b else -1) + 2
  claim result.bottom > 0 and 0 <= result.top <= result.bottom

  (some(x), some(y)) = (a, b) else return Ratio { top: 0, bottom: 1 }
  if max(x, y) >= @clones.size { return Ratio { top: 0, bottom: 1 } }
  if x == y {
    mean_of(Ratio { top: 1, bottom: 1 }, @true_kinship(@clones[x].mother, @clones[x].father))
  } else if x > y {
    mean_of(@true_kinship(@clones[x].mother, b), @true_kinship(@clones[x].father, b))
  } else {
    mean_of(@true_kinship(a, @clones[y].mother), @true_kinship(a, @clones[y].father))
  }
}

pub proof fn kinship_is_symmetric(pedigree: Pedigree, a: CloneId?, b: CloneId?) {
  claim pedigree.true_kinship(a, b) == pedigree.true_kinship(b, a)
}
