// Turns the text of an orchard's files into checked values, or fails with a `sheet.Mistake`.
import graph
import time { Date }
import ./flowering { Period }
import ./orchard { Life, Tree }
import ./pedigree { Clone, CloneId, Pedigree }
import ./sheet { Mistake, Row }
import ./weighting { Amount, Band, Coordinate, Distance, Meters, Position, Weight, Weighting }

pub const map_file = "map.csv"
pub const pedigree_file = "pedigree.csv"
pub const flowering_file = "flowering.csv"
pub const weights_file = "weights.csv"

const pedigree_columns: [Str] = ["clone", "mother", "father"]
const flowering_columns: [Str] = ["clone", "start", "end"]
const map_columns: [Str] = ["tree", "clone", "x", "y", "status"]

// The clone has the row's name, and its parents are the clones that the row names.
spec fn describes_clone(row: Row, clone: Clone, clones: [Clone]) -> Bool {
  row.optional("clone") == clone.name
    and names_parent(row.optional("mother"), clone.mother, clones)
    and names_parent(row.optional("father"), clone.father, clones)
}

spec fn names_parent(name: Str?, parent: CloneId?, clones: [Clone]) -> Bool {
  if parent is some(id) { id < clones.size and name == clones[id].name } else { name is none }
}

pub fn read_pedigree(text: Str) -> Pedigree {
  claim if succeeds {
    sheet.rows(pedigree_file, text, pedigree_columns) returns rows
      and every clone in result.clones {
        any row in rows { describes_clone(row, clone, result.clones) }
      }
  }

  rows = sheet.rows(pedigree_file, text, pedigree_columns)
  var pedigree = Pedigree.new()
  for at in parents_first(rows) {
    row = rows[at]
    name = row.required("clone")
    if look_alike("clone", name, pedigree) is some(message) { fail row.mistake(message) }
    _ = pedigree.add(Clone {
      name,
      line: row.line,
      mother: row.optional("mother").map(parent => added_parent(pedigree, parent)),
      father: row.optional("father").map(parent => added_parent(pedigree, parent)),
    })
  }

  pedigree
}

// Returns the clone that has just this name, or else fails with the mistake that `unknown` gives.
// If the name looks like a clone's, the message says that instead.
pub fn look_up_clone(pedigree: Pedigree, name: Str, unknown: fn() -> Mistake) -> CloneId {
  pedigree.find(name) else {
    mistake = unknown()
    fail Mistake { ..mistake, message: look_alike("clone", name, pedigree) else mistake.message }
  }
}

// For a name that isn't in the pedigree, says which clone it looks like, if any. `role` is what the
// name was given as, such as "mother".
fn look_alike(role: Str, name: Str, pedigree: Pedigree) -> Text? {
  twin = pedigree.clones[try pedigree.find_alike(name)]
  place = "line {twin.line} of {pedigree_file}"
  "{role} \"{name}\" looks like \"{twin.name}\" on {place}, but is spelled differently"
}

fn added_parent(pedigree: Pedigree, name: Str) -> CloneId {
  pedigree.find(name) else panic("parents are added first")
}

// Returns the rows' positions, with each after those of its parents. A parent has to have a row,
// or else a misspelled name would pass for a stranger, and hide a relationship.
fn parents_first(rows: [Row]) -> List<Int> {
  positions = sheet.index_by_unique(rows, "clone")
  var descents = List<(Int, Int)>()
  for at, row in rows {
    for column in ["mother", "father"] {
      name = row.optional(column) else continue
      parent = positions.get(name) else fail row.mistake(missing_parent(column, name, rows))
      descents.push((at, parent))
    }
  }

  match graph.dependency_order(List.filled_by(rows.size, at => Int(at)), descents) {
    :sorted(order) => order
    :cycle(circle) => {
      row = rows[circle[0]]
      names = (circle + [circle[0]]).map(at => Text(rows[at].required("clone")))
      fail row.mistake("a clone is its own ancestor: {names.join(" comes from ")}")
    }
  }
}

// Adding a row is bad advice if the parent has one under another spelling.
fn missing_parent(role: Str, name: Str, rows: [Row]) -> Text {
  look_alike(role, name, without_parents(rows))
    else "{role} \"{name}\" has no row. Add one, or leave the cell empty"
}

// Just the rows' names, for when their parents can't be made out. Of several that look alike, it
// has the first.
fn without_parents(rows: [Row]) -> Pedigree {
  var pedigree = Pedigree.new()
  for row in rows {
    name = row.required("clone")
    if pedigree.find_alike(name) is none { _ = pedigree.add(Clone { name, line: row.line }) }
  }

  pedigree
}

spec fn describes_period(row: Row, name: Str, period: Period) -> Bool {
  row.optional("clone") == name
    and read_date(row, "start") returns start
    and read_date(row, "end") returns end
    and Period.between(start, end) == period
}

pub fn read_flowering(text: Str, pedigree: Pedigree) -> Map<CloneId, Period> {
  // A clone's period comes from a row with its name.
  claim if succeeds {
    sheet.rows(flowering_file, text, flowering_columns) returns rows
      and every clone, period in result {
        clone < pedigree.clones.size
          and any row in rows { describes_period(row, pedigree.clones[clone].name, period) }
      }
  }

  rows = sheet.rows(flowering_file, text, flowering_columns)
  sheet.refuse_repeats(rows, "clone")
  var periods = Map<CloneId, Period>()
  for row in rows {
    clone = read_clone(row, pedigree)
    periods[clone] = Period.between(read_date(row, "start"), read_date(row, "end"))
      else fail row.invalid("end", "on or after the start, and less than a year after it")
  }

  periods
}

fn read_clone(row: Row, pedigree: Pedigree) -> CloneId {
  name = row.required("clone")
  look_up_clone(pedigree, name, () => row.mistake("clone \"{name}\" isn't in {pedigree_file}"))
}

fn read_date(row: Row, column: Str) -> Date {
  Date.read(row.required(column)) else fail row.invalid(column, "a date such as 2026-05-17")
}

pub fn read_weights(text: Str) -> Weighting {
  var bands = List<Band>()
  for row in sheet.rows(weights_file, text, ["up_to", "weight"]) {
    up_to = parse_distance(row.required("up_to"))
      else fail row.invalid("up_to", "from 0.001 to 1000000 meters")
    if bands.last() is some(nearer) and up_to <= nearer.up_to {
      fail row.invalid("up_to", "farther than in the row above")
    }

    weight = parse_weight(row.required("weight"))
      else fail row.invalid("weight", "from 0 to 1000000, with at most 6 decimal places")
    bands.push(Band { up_to, weight })
  }

  if bands.all(band => band.weight == 0) {
    fail Mistake { file: weights_file, line: none, message: "no distance has a weight above 0" }
  }

  Weighting { bands }
}

type Status = alive | dead | remove

// The tree has the row's name, clone and status, and flowers with its clone unless it's dead.
spec fn describes_tree(
  row: Row,
  tree: Tree,
  pedigree: Pedigree,
  periods: Map<CloneId, Period>,
) -> Bool {
  row.optional("tree") == tree.name
    and tree.clone < pedigree.clones.size
    and row.optional("clone") == pedigree.clones[tree.clone].name
    and row.optional("status") is some(status)
    and match tree.life {
      :dead => status.lower_ascii() == "dead" and not tree.is_marked
      :alive(period) => status.lower_ascii() == (if tree.is_marked { "remove" } else { "alive" })
        and periods.get(tree.clone) == period
    }
}

pub fn read_map(text: Str, pedigree: Pedigree, periods: Map<CloneId, Period>) -> List<Tree> {
  // Each row gives one tree, and no tree is made up.
  claim if succeeds {
    sheet.rows(map_file, text, map_columns) returns rows
      and result.size == rows.size
      and every at, row in rows { describes_tree(row, result[at], pedigree, periods) }
  }

  rows = sheet.rows(map_file, text, map_columns)
  sheet.refuse_repeats(rows, "tree")
  if rows.is_empty() {
    fail Mistake { file: map_file, line: none, message: "there are no trees" }
  }

  rows.map(row => read_tree(row, pedigree, periods))
}

fn read_tree(row: Row, pedigree: Pedigree, periods: Map<CloneId, Period>) -> Tree {
  claim if succeeds { describes_tree(row, result, pedigree, periods) }

  clone = read_clone(row, pedigree)
  status = Status.from_name(row.required("status").lower_ascii())
    else fail row.invalid("status", "alive, dead or remove")
  life: Life = match status {
    :dead => :dead
    :alive | :remove => {
      period = periods.get(clone)
        else fail row.mistake("clone \"{row.required("clone")}\" isn't in {flowering_file}")
      :alive(period)
    }
  }

  Tree {
    name: row.required("tree"),
    line: row.line,
    clone,
    position: Position { x: read_coordinate(row, "x"), y: read_coordinate(row, "y") },
    life,
    is_marked: status is :remove,
  }
}

// Returns the text of a map with these trees, which were read from it, marked for removal.
pub fn with_marks(map: Str, trees: [Tree]) -> Text {
  sheet.with_cells(map, "status", Set.of(trees.map(tree => tree.line)), Status.remove.name)
}

fn read_coordinate(row: Row, column: Str) -> Coordinate {
  parse_coordinate(row.required(column))
    else fail row.invalid(column, "from -100000000 to 100000000 meters")
}

// Surveying software writes many decimal places, so this rounds to the micrometer.
fn parse_meters(text: Str) -> Meters? { Meters.from_float(try text.to_float(), :half_even) }

fn parse_coordinate(text: Str) -> Coordinate? { Coordinate.of(try parse_meters(text)) }

fn parse_distance(text: Str) -> Distance? { Distance.of(try parse_meters(text)) }

fn parse_weight(text: Str) -> Weight? { Weight.of(try Amount.read(text)) }
