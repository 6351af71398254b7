import ./model { World }
import ./weighting { Band, Coordinate }
import ./worlds { read_world }

const may = Life.alive(Period { first: 501, last: 531 })

fn tree(name: Str, x: Coordinate, y: Coordinate, life: Life = may) -> Tree {
  Tree { name, line: 0, clone: 0, position: Position { x, y }, life }
}

fn partners_of(name: Str, stage: Stage) -> List<Text> {
  trees = [
    tree("east edge", 10, 0),
    tree("center", 0, 0),
    tree("west edge", -10, 0),
    tree("too far", 0, 10.001),
    tree("dead", 1, 0, :dead),
    tree("june", 2, 0, :alive(Period { first: 601, last: 630 })),
    Tree { ..tree("marked", 3, 0), is_marked: true },
  ]
  orchard = Orchard(trees, Weighting { bands: [Band { up_to: 10, weight: 1 }] })
  id = orchard.trees.find_where(each_tree => each_tree.name == name) else panic("it's planted")
  orchard.partners(id, stage).map(other => orchard.trees[other].name)
}

test "partners are alive, in range and in flower together" {
  expect partners_of("center", :now) == ["west edge", "marked", "east edge"]
  expect partners_of(each("dead", "june", "too far"), :now).is_empty()
}

test "a marked tree is a partner until it's removed" {
  expect partners_of("marked", :now) == ["center", "east edge"]
  expect partners_of("marked", :after_removals).is_empty()
  expect partners_of("center", :after_removals) == ["west edge", "east edge"]
}

test "a tree's partners, and all of theirs, are within twice the range" (world: World) {
  (_, orchard) = read_world(world)
  for id in 0..orchard.trees.size {
    near = orchard.within_twice_the_range(id)
    for partner in orchard.partners(id, :now) {
      expect near.has(partner) and orchard.partners(partner, :now).all(other => near.has(other))
    }
  }
}

test "twice the range includes both margins, but no last band without weight" {
  trees = [tree("a", 0, 0), tree("b", 0, 20.001), tree("c", 0, 20.002), tree("d", 20.001, 0)]
  bands = [Band { up_to: 10, weight: 1 }, Band { up_to: 1000, weight: 0 }]
  expect Orchard(trees, Weighting { bands }).within_twice_the_range(0) == [0, 1, 3]
}
