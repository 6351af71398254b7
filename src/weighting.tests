const two_bands = Weighting {
  bands: [Band { up_to: 5, weight: 1 }, Band { up_to: 10, weight: 0.25 }],
}

fn weight_at(x: Coordinate, y: Coordinate) -> Weight {
  two_bands.between(Position { x: 0, y: 0 }, Position { x, y })
}

test "a band includes its outer edge" {
  expect weight_at(0, 0) == 1 and weight_at(3, -4) == 1
  expect weight_at(3, 4.001) == 0.25 and weight_at(-6, 8) == 0.25
  expect weight_at(6.001, 8) == 0
}

test "opposite corners of the largest map are out of range" {
  corner = Position { x: 100_000_000, y: 100_000_000 }
  expect two_bands.between(corner, Position { x: -100_000_000, y: -100_000_000 }) == 0
}
