import ./pedigree { Clone }

fn pedigree_of(parents: [(CloneId?, CloneId?)]) -> Pedigree {
  var pedigree = Pedigree.new()
  for id, (mother, father) in parents {
    _ = pedigree.add(Clone { name: "c{id}", line: id + 2, mother, father })
  }

  pedigree
}

test "the textbook relationships" {
  var kinships = Kinships(pedigree_of([
    (none, none),
    (none, none),
    (none, none),
    // 3 and 4 are full siblings, and 5 is their half sibling.
    (0, 1),
    (0, 1),
    (2, 0),
    // 6 and 7 are first cousins.
    (3, none),
    (none, 4),
    (3, 4),  // 8 is inbred.
    (0, 0),  // 9 is selfed.
  ]))
  (a, b, expected) = each(
    (0, 1, "0"),
    (0, 0, "1/2"),
    (0, 3, "1/4"),
    (3, 4, "1/4"),
    (3, 5, "1/8"),
    (0, 6, "1/8"),
    (6, 7, "1/16"),
    (8, 8, "5/8"),
    (8, 3, "3/8"),
    (9, 9, "3/4"),
    (9, 0, "1/2"),
  )
  expect "{kinships.between(a, b)}" == expected
  expect "{kinships.between(b, a)}" == expected
}

test "seventy generations of selfing stay exact" {
  var parents: List<(CloneId?, CloneId?)> = [(none, none)]
  for id in 0..69 { parents.push((id, id)) }
  var kinships = Kinships(pedigree_of(parents))
  expect "{kinships.between(69, 69)}" == "1180591620717411303423/1180591620717411303424"
}

type Pick = Int where 0 <= it <= 5
type Family = List<(Pick, Pick)> where it.size <= 5

// The model doesn't use the recurrence. It passes genes down in every way that they can go, and
// counts how often two clones hold copies of one gene.
test "kinship is the chance of drawing copies of one gene" (family: Family) {
  var parents = List<(CloneId?, CloneId?)>()
  for id, (mother, father) in family {
    parents.push((if mother < id { mother } else { none }, if father < id { father } else { none }))
  }

  size = parents.size
  ways = 1 << (2 * size)
  var matches = List.filled(size * size, 0)
  for way in 0..ways {
    var genes = List<Int>()
    for (mother, father) in parents {
      for parent in [mother, father] {
        slot = genes.size
        genes.push(if parent is some(p) { genes[2 * p + ((way >> slot) & 1)] } else { slot })
      }
    }

    for i, x in genes {
      for j, y in genes {
        if x == y { matches[(i / 2) * size + j / 2] += 1 }
      }
    }
  }

  var kinships = Kinships(pedigree_of(parents))
  for a in 0..size {
    for b in 0..size {
      count = matches[a * size + b]
      common = count.gcd(4 * ways)
      expected = if count == 0 { "0" } else { "{count / common}/{4 * ways / common}" }
      expect "{kinships.between(a, b)}" == expected
    }
  }
}

// That's 244,650 pairs, of which nearly all are asked about just once.
test "the kinships of seedlings with each other don't pile up in memory" {
  var parents = List<(CloneId?, CloneId?)>()
  for id in 0..700 {
    parents.push(if id < 10 { (none, none) } else { (id % 10, none) })
  }

  var kinships = Kinships(pedigree_of(parents)), half_siblings = 0, most_kept = 0
  for a in 0..700 {
    for b in 0..a {
      if "{kinships.between(a, b)}" == "1/8" { half_siblings += 1 }
      most_kept = max(most_kept, kinships.known.size)
    }
  }

  expect half_siblings == 10 * (69 * 68 / 2)
  expect most_kept < 150_000
}
