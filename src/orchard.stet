// The planting map, and which of its trees can pollinate each other.
import ./flowering { Day, Period }
import ./pedigree { CloneId }
import ./weighting { Position, Weight, Weighting, are_within, is_within }

pub type Life = dead | alive(Period)

// `line` is the tree's line in the map, which is the order that reports use.
pub data Tree {
  name: Text,
  line: Int,
  clone: CloneId,
  position: Position,
  life: Life,
  is_marked: Bool = false,
}

// The orchard as it stands, or once the marked trees are gone.
pub type Stage = now | after_removals

pub fn Tree.is_standing(self, stage: Stage) -> Bool {
  @life is :alive(_) and not (@is_marked and stage is :after_removals)
}

// A position in `Orchard.trees`.
pub type TreeId = Size

// The trees are sorted from west to east, so that a search for neighbors can stop early.
pub type Orchard { pub readonly trees: List<Tree>, pub readonly weighting: Weighting }
  claim every i in 0..@trees.size {
    every j in i..@trees.size { @trees[i].position.x <= @trees[j].position.x }
  }

pub fn Orchard.new(trees: [Tree], take weighting: Weighting) -> Orchard {
  claim is_permutation(result.trees, trees)

  Orchard { trees: trees.sorted_by(tree => tree.position.x.units), weighting }
}

pub fn Orchard.in_map_order(self) -> List<TreeId> {
  List.filled_by(@trees.size, id => TreeId(id)).sorted_by(id => @trees[id].line)
}

// The same orchard, with one more tree marked for removal.
pub fn Orchard.marking(take self, id: TreeId) -> Orchard {
  require id < @trees.size
  claim result.weighting == old @weighting and result.trees.size == old @trees.size
  claim every at, tree in old @trees {
    result.trees[at] == Tree { ..tree, is_marked: tree.is_marked or at == id }
  }

  @trees[id].is_marked = true
  self
}

pub fn Orchard.weight(self, a: TreeId, b: TreeId) -> Weight {
  require a < @trees.size, b < @trees.size

  @weighting.between(@trees[a].position, @trees[b].position)
}

pub fn Orchard.are_partners(self, a: TreeId, b: TreeId, stage: Stage) -> Bool {
  require a < @trees.size, b < @trees.size
  claim result
    == (a != b
      and flower_together(@trees[a], @trees[b])
      and @weighting.between(@trees[a].position, @trees[b].position) > 0
      and (stage is :now or not (@trees[a].is_marked or @trees[b].is_marked)))

  (:alive(first), :alive(second)) = (@trees[a].life, @trees[b].life) else return false
  a != b
    and @trees[a].is_standing(stage)
    and @trees[b].is_standing(stage)
    and @weight(a, b) > 0
    and first.overlaps(second)
}

spec fn flower_together(a: Tree, b: Tree) -> Bool {
  a.life is :alive(first)
    and b.life is :alive(second)
    and any day: Day { first.has(day) and second.has(day) }
}

// A tree's partners, found the slow way, by asking about every tree in the orchard.
pub spec fn Orchard.true_partners(self, id: Int, stage: Stage) -> [Int] {
  claim every other in result {
    0 <= id < @trees.size and 0 <= other < @trees.size and @are_partners(id, other, stage)
  }

  claim every other in 0..@trees.size {
    if 0 <= id < @trees.size and @are_partners(id, other, stage) { result.has(other) }
  }

  claim result.strictly_sorted((a, b) => a < b)

  range_list(0, @trees.size)
    .filter(other => 0 <= id < @trees.size and @are_partners(id, other, stage))
}

// Returns the trees whose pollen reaches this one.
pub fn Orchard.partners(self, id: TreeId, stage: Stage) -> List<TreeId> {
  require id < @trees.size
  claim every other in result { other < @trees.size }
  claim every i in 1..result.size { result[i - 1] < result[i] }
  claim every other in 0..@trees.size { result.has(other) == @are_partners(id, other, stage) }

  // No pollen comes from a dead tree, out of season, from out of range or from a felled tree.
  claim every other in result {
    flower_together(@trees[id], @trees[other])
      and is_within(@trees[id].position, @trees[other].position, @weighting.range())
      and not (stage is :after_removals and @trees[other].is_marked)
  }

  x = @trees[id].position.x
  range = @weighting.range()
  west = @trees.partition_point(tree => tree.position.x < x - range)
  east = @trees.partition_point(tree => tree.position.x <= x + range)
  var found = List<TreeId>()
  for other in west..east {
    if @are_partners(id, other, stage) { found.push(other) }
  }

  found
}

// Returns the trees that are near enough to be this one's partners, or theirs. Going through the
// partners to find just those would take thousands of times as long where pollen carries far.
pub fn Orchard.within_twice_the_range(self, id: TreeId) -> List<TreeId> {
  here = @trees[id].position
  distance = 2 * @weighting.range_above_zero()
  west = @trees.partition_point(tree => tree.position.x < here.x - distance)
  east = @trees.partition_point(tree => tree.position.x <= here.x + distance)
  var found = List<TreeId>()
  for other in west..east {
    if are_within(here, @trees[other].position, distance) { found.push(other) }
  }

  found
}

pub proof fn search_is_exact(orchard: Orchard, id: TreeId, stage: Stage, found: [Int]) {
  require id < orchard.trees.size
  require every other in found { 0 <= other < orchard.trees.size }
  require every i in 1..found.size { found[i - 1] < found[i] }
  require every other in 0..orchard.trees.size {
    found.has(other) == orchard.are_partners(id, other, stage)
  }

  claim found == orchard.true_partners(id, stage)

  spec all = orchard.true_partners(id, stage)
  prove every other in found { all.has(other) }
  same_members_sorted(found, all, (a, b) => a < b)
}

pub proof fn partners_are_mutual(orchard: Orchard, a: TreeId, b: TreeId, stage: Stage) {
  require a < orchard.trees.size, b < orchard.trees.size
  claim orchard.are_partners(a, b, stage) == orchard.are_partners(b, a, stage)
}
