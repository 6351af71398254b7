// Turns the text of an orchard's files into checked values, or fails with a `sheet.Mistake`.
import graph
import time { Date }
import ./flowering { Period }
import ./orchard { Life, Tree }
import ./pedigree { Clone, CloneId, Pedigree }
import ./sheet { Mistake, Row }
import ./weighting { Amount, Band, Coordinate, Distance, Meters, Position, Weight, Weighting }

pub const map_file = "map.csv"
pub const pedigree_file = "pedigree.csv"
pub const flowering_file = "flowering.csv"
pub const weights_file = "weights.csv"

pub fn read_pedigree(text: Str) -> Pedigree {
  rows = sheet.rows(pedigree_file, text, ["clone", "mother", "father"])
  var pedigree = Pedigree.new()
  for at in parents_first(rows) {
    row = rows[at]
    _ = pedigree.add(Clone {
      name: row.required("clone"),
      mother: row.optional("mother").map(name => added_parent(pedigree, name)),
      father: row.optional("father").map(name => added_parent(pedigree, name)),
    })
  }

  pedigree
}

fn added_parent(pedigree: Pedigree, name: Str) -> CloneId {
  pedigree.find(name) else panic("parents are added first")
}

// Returns the rows' positions, with each after those of its parents. A parent has to have a row,
// or else a misspelled name would pass for a stranger, and hide a relationship.
fn parents_first(rows: [Row]) -> List<Int> {
  positions = sheet.index_by(rows, "clone")
  var descents = List<(Int, Int)>()
  for at, row in rows {
    for column in ["mother", "father"] {
      name = row.optional(column) else continue
      parent = positions.get(name)
        else fail row.mistake("{column} \"{name}\" has no row. Add one, or leave the cell empty")
      descents.push((at, parent))
    }
  }

  match graph.dependency_order(List.filled_by(rows.size, at => Int(at)), descents) {
    :sorted(order) => order
    :cycle(circle) => {
      row = rows[circle[0]]
      names = (circle + [circle[0]]).map(at => Text(rows[at].required("clone")))
      fail row.mistake("a clone is its own ancestor: {names.join(" comes from ")}")
    }
  }
}

pub fn read_flowering(text: Str, pedigree: Pedigree) -> Map<CloneId, Period> {
  rows = sheet.rows(flowering_file, text, ["clone", "start", "end"])
  _ = sheet.index_by(rows, "clone")
  var periods = Map<CloneId, Period>()
  for row in rows {
    clone = read_clone(row, pedigree)
    periods[clone] = Period.between(read_date(row, "start"), read_date(row, "end"))
      else fail row.invalid("end", "on or after the start, and less than a year after it")
  }

  periods
}

fn read_clone(row: Row, pedigree: Pedigree) -> CloneId {
  name = row.required("clone")
  pedigree.find(name) else fail row.mistake("clone \"{name}\" isn't in {pedigree_file}")
}

fn read_date(row: Row, column: Str) -> Date {
  Date.read(row.required(column)) else fail row.invalid(column, "a date such as 2026-05-17")
}

pub fn read_weights(text: Str) -> Weighting {
  var bands = List<Band>()
  for row in sheet.rows(weights_file, text, ["up_to", "weight"]) {
    up_to = parse_distance(row.required("up_to"))
      else fail row.invalid("up_to", "from 0.001 to 1000000 meters")
    if bands.last() is some(nearer) and up_to <= nearer.up_to {
      fail row.invalid("up_to", "farther than in the row above")
    }

    weight = parse_weight(row.required("weight"))
      else fail row.invalid("weight", "from 0 to 1000000, with at most 6 decimal places")
    bands.push(Band { up_to, weight })
  }

  if bands.all(band => band.weight == 0) {
    fail Mistake { file: weights_file, line: none, message: "no distance has a weight above 0" }
  }

  Weighting { bands }
}

type Status = alive | dead | remove

pub fn read_map(text: Str, pedigree: Pedigree, periods: Map<CloneId, Period>) -> List<Tree> {
  rows = sheet.rows(map_file, text, ["tree", "clone", "x", "y", "status"])
  _ = sheet.index_by(rows, "tree")
  if rows.is_empty() {
    fail Mistake { file: map_file, line: none, message: "there are no trees" }
  }

  rows.map(row => read_tree(row, pedigree, periods))
}

fn read_tree(row: Row, pedigree: Pedigree, periods: Map<CloneId, Period>) -> Tree {
  clone = read_clone(row, pedigree)
  status = Status.from_name(row.required("status").lower_ascii())
    else fail row.invalid("status", "alive, dead or remove")
  life: Life = match status {
    :dead => :dead
    :alive | :remove => {
      period = periods.get(clone)
        else fail row.mistake("clone \"{row.required("clone")}\" isn't in {flowering_file}")
      :alive(period)
    }
  }

  Tree {
    name: row.required("tree"),
    line: row.line,
    clone,
    position: Position { x: read_coordinate(row, "x"), y: read_coordinate(row, "y") },
    life,
    is_marked: status is :remove,
  }
}

fn read_coordinate(row: Row, column: Str) -> Coordinate {
  parse_coordinate(row.required(column))
    else fail row.invalid(column, "from -100000000 to 100000000 meters")
}

// Surveying software writes many decimal places, so this rounds to the millimeter.
fn parse_meters(text: Str) -> Meters? { Meters.from_float(try text.to_float(), :half_even) }

fn parse_coordinate(text: Str) -> Coordinate? { Coordinate.of(try parse_meters(text)) }

fn parse_distance(text: Str) -> Distance? { Distance.of(try parse_meters(text)) }

fn parse_weight(text: Str) -> Weight? { Weight.of(try Amount.read(text)) }
