import ./flowering { Period }
import ./orchard { Tree }
import ./weighting { Band, Position, Weighting }

// Trees of these clones stand in a row, a meter apart. The second is marked for removal.
fn row_crop(clones: [CloneId], stage: Stage) -> Crop {
  trees = List.filled_by(clones.size, at => Tree {
    name: "t{at}",
    line: at,
    clone: clones[at],
    position: Position { x: weighting.Meters(at), y: 0 },
    life: :alive(Period { first: 501, last: 531 }),
    is_marked: at == 1,
  })

  crop(Orchard(trees, Weighting { bands: [Band { up_to: 1, weight: 3 }] }), clones.size, stage)
}

fn is_share(share: Share, top: Int, bottom: Int) -> Bool {
  share.whole > 0 and share.part * bottom == share.whole * top
}

test "a clone's share counts it as a mother and as a father, in all its copies" {
  expect is_share(row_crop([0, 1, 2], :now).share(1), 1, 2)
  expect is_share(row_crop([0, 1, 2], :now).share(0), 1, 4)
  expect is_share(row_crop([0, 1, 0], :now).share(0), 1, 2)
  expect is_share(row_crop([0, 0], :now).share(0), 1, 1)
}

test "a tree that gets no pollen bears no seed" {
  expect row_crop([0, 1, 2], :after_removals).total == 0
  expect row_crop([0, 1, 2, 3], :after_removals).share(0).part == 0
  expect is_share(row_crop([0, 1, 2, 3], :after_removals).share(2), 1, 2)
}

test "a father's seeds are rounded down alike, whether its weight is small or huge" {
  weight = each(1, 9_223_372_036, 9_223_372_037, 1_000_000_000_000_000)
  expect fathered(2 * weight, 3 * weight) == 666_666_666
  expect fathered(weight, 3 * weight) == 333_333_333
}
