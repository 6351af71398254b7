// How much pollen arrives from a tree at a given distance. Distances are compared as exact squares.

pub type Meters = Decimal(6)

// These limits keep the arithmetic in range. The first fits any map grid on Earth.
pub type Coordinate = Meters where -100_000_000 <= it <= 100_000_000
pub type Distance = Meters where 0.001 <= it <= 1_000_000
pub type Amount = Decimal(6)
pub type Weight = Amount where 0 <= it <= 1_000_000

pub data Position { x: Coordinate, y: Coordinate }

pub spec fn is_within(a: Position, b: Position, distance: Meters) -> Bool {
  east = a.x.units - b.x.units
  north = a.y.units - b.y.units
  east * east + north * north <= distance.units * distance.units
}

// The weight applies beyond the band before this one, up to and including `up_to`.
pub data Band { up_to: Distance, weight: Weight }

// A band reaches this far past its edge. That's far more than is lost in reading a position, so a
// tree that's planted on the very edge is inside.
const margin: Meters = 0.0005

fn Band.reach(self) -> Meters { @up_to + margin }

pub data Weighting { bands: List<Band> }
  where every i in 1..bands.size { bands[i - 1].up_to < bands[i].up_to }, bands.size > 0

// No pollen travels farther than this.
pub fn Weighting.range(self) -> Meters { @bands[@bands.size - 1].reach() }

// The same, but leaving out any last bands that have no weight.
pub fn Weighting.range_above_zero(self) -> Meters {
  @bands.last_where(band => band.weight > 0)?.reach() else 0
}

pub fn Weighting.between(self, a: Position, b: Position) -> Weight {
  // It's the weight of the first band that reaches that far, to half a millimeter, or else 0.
  claim result == (@bands.first_where(band => is_within(a, b, band.up_to + 0.0005))?.weight else 0)
  claim if result > 0 { is_within(a, b, @range()) }

  squared = squared_micrometers(a, b)
  if squared > square(@range().units) { return 0 }  // Most pairs are out of range.

  @bands[@first_to_reach(squared)].weight
}

// Returns the position of the first band that reaches a distance, given its square.
fn Weighting.first_to_reach(self, squared: i128) -> Size {
  require squared <= square(@range().units)
  claim result < @bands.size and squared <= square(@bands[result].reach().units)
  claim every nearer in 0..result { squared > square(@bands[nearer].reach().units) }

  // This runs for every pair of partners. Where pollen carries far, most are in the last band, so
  // that's tried first. A long table is then searched by halves.
  last = @bands.size - 1
  if last > 0 and squared > square(@bands[last - 1].reach().units) { return last }
  @bands.partition_point(band => squared > square(band.reach().units))
}

pub fn are_within(a: Position, b: Position, distance: Meters) -> Bool {
  squared_micrometers(a, b) <= square(distance.units)
}

// For display only, since it's rounded.
pub fn approximate_meters(a: Position, b: Position) -> F64 { F64(a.x - b.x).hypot(F64(a.y - b.y)) }

fn squared_micrometers(a: Position, b: Position) -> i128 {
  square(a.x.units - b.x.units) + square(a.y.units - b.y.units)
}

fn square(n: Int) -> i128 { i128(n) * i128(n) }
