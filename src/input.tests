import ./sheet { Mistake }

fn pedigree_mistake(rows: Str) -> Text {
  _ = read_pedigree("clone,mother,father\n{rows}") catch e { return "{e}" }
  "accepted"
}

test "offspring may come before their parents, in a spreadsheet's export" {
  text =
    "\u{feff}Father, Clone ,Note,MOTHER\r\nB, C ,\"tall, straight\",A\r\n,,,\r\n,A,,\r\n,B,,\r\n"
  pedigree = read_pedigree(text)
  expect pedigree.clones.size == 3
  expect pedigree.clones[2]
    == Clone { name: "C", mother: pedigree.find("A"), father: pedigree.find("B") }
}

test "mistakes in a pedigree" {
  expect pedigree_mistake("A,,\nA,,") == `pedigree.csv, line 3: clone "A" is already on line 2`
  expect pedigree_mistake("A,,\n,A,") == `pedigree.csv, line 3: "clone" is empty`
  expect pedigree_mistake("A,,\nB,A,a")
    == `pedigree.csv, line 3: father "a" has no row. Add one, or leave the cell empty`
  expect pedigree_mistake("A,A,")
    == "pedigree.csv, line 2: a clone is its own ancestor: A comes from A"
  expect pedigree_mistake("A,B,\nB,,A")
    == "pedigree.csv, line 2: a clone is its own ancestor: A comes from B comes from A"
  expect pedigree_mistake("A,,\nB,A").starts_with("pedigree.csv, line 3: ")
  expect read_pedigree(each("", "clone,mother\nA,")) fails Mistake { line: none, .. }
}
