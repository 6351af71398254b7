import ./sheet { Mistake }

fn pedigree_mistake(rows: Str) -> Text {
  _ = read_pedigree("clone,mother,father\n{rows}") catch e { return "{e}" }
  "accepted"
}

test "offspring may come before their parents, in a spreadsheet's export" {
  text =
    "\u{feff}Father, Clone ,Note,MOTHER\r\nB, C ,\"tall, straight\",A\r\n,,,\r\n,A,,\r\n,B,,\r\n"
  pedigree = read_pedigree(text)
  expect pedigree.clones.size == 3
  expect pedigree.clones[2]
    == Clone { name: "C", line: 2, mother: pedigree.find("A"), father: pedigree.find("B") }
}

test "a name finds its own clone, and a similar name finds none" {
  pedigree = read_pedigree("clone,mother,father\nDal,dal,Dal 2\nDal 2,,\ndal,,")
  name = each("Dal", "dal", "Dal 2")
  expect pedigree.find(name).map(id => pedigree.clones[id].name) == name
  expect pedigree.find(each("DAL", "Da", "Dal2", "")) is none
}

test "mistakes in a pedigree" {
  expect pedigree_mistake("A,,\nA,,") == `pedigree.csv, line 3: clone "A" is already on line 2`
  expect pedigree_mistake("A,,\n,A,") == `pedigree.csv, line 3: "clone" is empty`
  expect pedigree_mistake("A,,\nB,A,a")
    == `pedigree.csv, line 3: father "a" has no row. Add one, or leave the cell empty`
  expect pedigree_mistake("A,A,")
    == "pedigree.csv, line 2: a clone is its own ancestor: A comes from A"
  expect pedigree_mistake("A,B,\nB,,A")
    == "pedigree.csv, line 2: a clone is its own ancestor: A comes from B comes from A"
  expect pedigree_mistake("A,,\nB,A").starts_with("pedigree.csv, line 3: ")
  expect read_pedigree(each("", "clone,mother\nA,")) fails Mistake { line: none, .. }
}

const two_clones = "clone,mother,father\nA,,\nB,,"

fn flowering_mistake(rows: Str) -> Text {
  _ = read_flowering("clone,start,end\n{rows}", read_pedigree(two_clones)) catch e { return "{e}" }
  "accepted"
}

test "mistakes in the flowering periods" {
  expect flowering_mistake("A,2026-05-01,2026-05-09\nB,2019-05-01,2019-05-09") == "accepted"
  expect flowering_mistake("C,2026-05-01,2026-05-09")
    == `flowering.csv, line 2: clone "C" isn't in pedigree.csv`
  expect flowering_mistake("A,2026-05-01,2026-05-09\nA,2026-06-01,2026-06-09")
    == `flowering.csv, line 3: clone "A" is already on line 2`
  expect flowering_mistake("A,2026-02-30,2026-05-09")
    == `flowering.csv, line 2: start "2026-02-30" has to be a date such as 2026-05-17`
  expect flowering_mistake("A,2026-05-09,2026-05-01").contains("has to be on or after the start")
}

fn weights_mistake(rows: Str) -> Text {
  _ = read_weights("up_to,weight\n{rows}") catch e { return "{e}" }
  "accepted"
}

test "mistakes in the weights" {
  expect weights_mistake("5,1\n7.5,0.000001\n20,0") == "accepted"
  expect weights_mistake("5,1\n5,2")
    == `weights.csv, line 3: up_to "5" has to be farther than in the row above`
  expect weights_mistake(each("", "5,0")) == "weights.csv: no distance has a weight above 0"
  expect weights_mistake("{each("0", "-1", "1000001", "nan", "inf", "5m")},1")
    .ends_with("has to be from 0.001 to 1000000 meters")
  expect weights_mistake("5,{each("-1", "0.0000001", "1000001", "high")}")
    .ends_with("with at most 6 decimal places")
}

// Only clone A has a flowering period.
fn map_of(rows: Str) -> List<Tree> {
  pedigree = read_pedigree(two_clones)
  periods = read_flowering("clone,start,end\nA,2026-05-01,2026-05-09", pedigree)
  read_map("tree,clone,x,y,status\n{rows}", pedigree, periods)
}

fn map_mistake(rows: Str) -> Text {
  _ = map_of(rows) catch e { return "{e}" }
  "accepted"
}

test "a map is read to the micrometer, and a dead tree needs no flowering period" {
  trees = map_of("T1,A,598123.4567896,-0.30000000000000004,Remove\nT2,B,0,0,dead")
  expect trees[0].position == Position { x: 598123.45679, y: -0.3 }
  expect trees[0].is_marked and trees[0].life == :alive(Period { first: 501, last: 509 })
  expect trees[1].life == :dead and not trees[1].is_marked
}

test "mistakes in a map" {
  expect map_mistake("") == "map.csv: there are no trees"
  expect map_mistake("T1,A,0,0,alive\nT1,A,5,0,alive")
    == `map.csv, line 3: tree "T1" is already on line 2`
  expect map_mistake("T1,C,0,0,alive") == `map.csv, line 2: clone "C" isn't in pedigree.csv`
  expect map_mistake("T1,B,0,0,alive") == `map.csv, line 2: clone "B" isn't in flowering.csv`
  expect map_mistake("T1,A,0,0,") == `map.csv, line 2: "status" is empty`
  expect map_mistake("T1,A,0,0,daed")
    == `map.csv, line 2: status "daed" has to be alive, dead or remove`
  expect map_mistake("T1,A,0,{each("100000001", "-1e300", "nan", "north")},alive")
    .ends_with("has to be from -100000000 to 100000000 meters")
}

// A length in ten-millionths of a meter, which is finer than the program keeps.
type Offset = Int where -300_000_000 <= it <= 300_000_000
type Stride = Int where 30_000 <= it <= 300_000_000
type Survey = Decimal(7)

// Two trees anywhere on a map, at least 3 mm apart.
data Pair {
  x: Offset,
  y: Offset,
  along: Stride,
  across: Offset,
  runs_north: Bool,
  is_far_out: Bool,
}

fn Pair.are_partners(self, up_to: Int) -> Bool {
  origin = if @is_far_out { 999_000_000_000_000 } else { 0 }
  (east, north) = if @runs_north { (@across, @along) } else { (@along, @across) }
  rows = [("T1", @x, @y), ("T2", @x + east, @y + north)].map(((name, x, y)) => {
    "{name},A,{Survey.units(origin + x)},{Survey.units(origin + y)},alive"
  })

  weights = read_weights("up_to,weight\n{Survey.units(up_to)},1")
  planted = orchard.Orchard(map_of(rows.join("\n")), weights)
  not planted.partners(0, :now).is_empty()
}

test "trees within a band as written are in it, and those a millimeter beyond aren't" (pair: Pair) {
  squared = pair.along * pair.along + pair.across * pair.across
  expect pair.are_partners(up_to: (squared - 1).isqrt() + 1)
  expect not pair.are_partners(up_to: squared.isqrt() - 10_000)
}

test "a no-break space around a name doesn't make it another clone" {
  expect pedigree_mistake("A,,\nA\u{a0},,")
    == `pedigree.csv, line 3: clone "A" is already on line 2`
  space = each(" ", "\t", "\u{a0}", "\u{202f}", "\u{3000}")
  pedigree = read_pedigree("clone{space},mother,father\nA{space},,\nB,{space}A,{space}")
  expect pedigree.clones == [Clone { name: "A", line: 2 }, Clone { name: "B", line: 3, mother: 0 }]
}

test "two columns of notes may have the same heading" {
  expect read_pedigree("clone,note,mother,note,father\nA,tall,,straight,").clones
    == [Clone { name: "A", line: 2 }]
}

// What a person sees, and four ways that each can be typed. No two of these look alike.
table Glyph   | spellings: [Str; 4] {
  capital     | ["P", "P\u{200b}", "\u{feff}P", "P\u{ad}"]
  small       | ["p", "p\u{200e}", "\u{2060}p", "p\u{1}"]
  two         | ["2", "2\u{fe0f}", "2\u{200d}", "2\u{7f}"]
  squared     | ["\u{b2}", "\u{b2}\u{200c}", "\u{202a}\u{b2}", "\u{b2}\u{e0001}"]
  bare        | ["A", "A\u{34f}", "\u{3164}A", "A\u{180e}"]
  ringed      | ["\u{c5}", "A\u{30a}", "\u{212b}", "A\u{200b}\u{30a}"]
  two_accents | ["\u{1ec7}", "e\u{323}\u{302}", "\u{ea}\u{323}", "e\u{302}\u{34f}\u{323}"]
  spaced      | ["x y", "x\u{a0}y", "x\ty", "x\u{200b}\u{3000}y"]
  unspaced    | ["xy", "x\u{200b}y", "x\u{ad}y", "x\u{2060}\u{2060}y"]
}

type Way = Int where 0 <= it <= 3

// A name of two glyphs. It may have a space at its end, behind an invisible character.
data Typing { ways: [Way; 2], has_hidden_space: Bool }

fn Typing.of_glyphs(self, glyphs: [Glyph; 2]) -> Text {
  end = if @has_hidden_space { " \u{200b}" } else { "" }
  "{glyphs[0].spellings[@ways[0]]}{glyphs[1].spellings[@ways[1]]}{end}"
}

test "two names are two clones just when a person can tell them apart" (
  seen: [Glyph; 2],
  other: Glyph,
  typings: [Typing; 2],
) {
  other_seen = each(seen, [seen[0], other], [other, seen[1]])
  (name, twin) = (typings[0].of_glyphs(seen), typings[1].of_glyphs(other_seen))
  both_have_rows = pedigree_mistake("{name},,\nZ,,\n{twin},,")
  one_has_none = pedigree_mistake("{name},,\nZ,,\nY,Z,{twin}")
  if name == twin {
    expect both_have_rows.ends_with("is already on line 2") and one_has_none == "accepted"
  } else if seen == other_seen {
    for message in [both_have_rows, one_has_none] {
      expect message.contains("looks like") and not message.contains("Add")
      expect message.contains("line 2") and message.contains("line 4")
    }
  } else {
    expect both_have_rows == "accepted" and one_has_none.contains("has no row. Add one")
  }
}
