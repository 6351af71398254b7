import ./sheet { Mistake }

fn pedigree_mistake(rows: Str) -> Text {
  _ = read_pedigree("clone,mother,father\n{rows}") catch e { return "{e}" }
  "accepted"
}

test "offspring may come before their parents, in a spreadsheet's export" {
  text =
    "\u{feff}Father, Clone ,Note,MOTHER\r\nB, C ,\"tall, straight\",A\r\n,,,\r\n,A,,\r\n,B,,\r\n"
  pedigree = read_pedigree(text)
  expect pedigree.clones.size == 3
  expect pedigree.clones[2]
    == Clone { name: "C", mother: pedigree.find("A"), father: pedigree.find("B") }
}

test "mistakes in a pedigree" {
  expect pedigree_mistake("A,,\nA,,") == `pedigree.csv, line 3: clone "A" is already on line 2`
  expect pedigree_mistake("A,,\n,A,") == `pedigree.csv, line 3: "clone" is empty`
  expect pedigree_mistake("A,,\nB,A,a")
    == `pedigree.csv, line 3: father "a" has no row. Add one, or leave the cell empty`
  expect pedigree_mistake("A,A,")
    == "pedigree.csv, line 2: a clone is its own ancestor: A comes from A"
  expect pedigree_mistake("A,B,\nB,,A")
    == "pedigree.csv, line 2: a clone is its own ancestor: A comes from B comes from A"
  expect pedigree_mistake("A,,\nB,A").starts_with("pedigree.csv, line 3: ")
  expect read_pedigree(each("", "clone,mother\nA,")) fails Mistake { line: none, .. }
}

const two_clones = "clone,mother,father\nA,,\nB,,"

fn flowering_mistake(rows: Str) -> Text {
  _ = read_flowering("clone,start,end\n{rows}", read_pedigree(two_clones)) catch e { return "{e}" }
  "accepted"
}

test "mistakes in the flowering periods" {
  expect flowering_mistake("A,2026-05-01,2026-05-09\nB,2019-05-01,2019-05-09") == "accepted"
  expect flowering_mistake("C,2026-05-01,2026-05-09")
    == `flowering.csv, line 2: clone "C" isn't in pedigree.csv`
  expect flowering_mistake("A,2026-05-01,2026-05-09\nA,2026-06-01,2026-06-09")
    == `flowering.csv, line 3: clone "A" is already on line 2`
  expect flowering_mistake("A,2026-02-30,2026-05-09")
    == `flowering.csv, line 2: start "2026-02-30" has to be a date such as 2026-05-17`
  expect flowering_mistake("A,2026-05-09,2026-05-01").contains("has to be on or after the start")
}

fn weights_mistake(rows: Str) -> Text {
  _ = read_weights("up_to,weight\n{rows}") catch e { return "{e}" }
  "accepted"
}

test "mistakes in the weights" {
  expect weights_mistake("5,1\n7.5,0.000001\n20,0") == "accepted"
  expect weights_mistake("5,1\n5,2")
    == `weights.csv, line 3: up_to "5" has to be farther than in the row above`
  expect weights_mistake(each("", "5,0")) == "weights.csv: no distance has a weight above 0"
  expect weights_mistake("{each("0", "-1", "1000001", "nan", "inf", "5m")},1")
    .ends_with("has to be from 0.001 to 1000000 meters")
  expect weights_mistake("5,{each("-1", "0.0000001", "1000001", "high")}")
    .ends_with("with at most 6 decimal places")
}
