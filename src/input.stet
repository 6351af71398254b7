// Turns the text of an orchard's files into checked values, or fails with a `sheet.Mistake`.
import graph
import ./pedigree { Clone, CloneId, Pedigree }
import ./sheet { Row }

pub const pedigree_file = "pedigree.csv"

pub fn read_pedigree(text: Str) -> Pedigree {
  rows = sheet.rows(pedigree_file, text, ["clone", "mother", "father"])
  var pedigree = Pedigree.new()
  for at in parents_first(rows) {
    row = rows[at]
    _ = pedigree.add(Clone {
      name: row.required("clone"),
      mother: row.optional("mother").map(name => added_parent(pedigree, name)),
      father: row.optional("father").map(name => added_parent(pedigree, name)),
    })
  }

  pedigree
}

fn added_parent(pedigree: Pedigree, name: Str) -> CloneId {
  pedigree.find(name) else panic("parents are added first")
}

// Returns the rows' positions, with each after those of its parents. A parent has to have a row,
// or else a misspelled name would pass for a stranger, and hide a relationship.
fn parents_first(rows: [Row]) -> List<Int> {
  positions = sheet.index_by(rows, "clone")
  var descents = List<(Int, Int)>()
  for at, row in rows {
    for column in ["mother", "father"] {
      name = row.optional(column) else continue
      parent = positions.get(name)
        else fail row.mistake("{column} \"{name}\" has no row. Add one, or leave the cell empty")
      descents.push((at, parent))
    }
  }

  match graph.dependency_order(List.filled_by(rows.size, at => Int(at)), descents) {
    :sorted(order) => order
    :cycle(circle) => {
      row = rows[circle[0]]
      names = (circle + [circle[0]]).map(at => Text(rows[at].required("clone")))
      fail row.mistake("a clone is its own ancestor: {names.join(" comes from ")}")
    }
  }
}
