table Heading | text: Str {
  empty       | ""
  space       | " "
  note        | "note"
  shout       | "NOTE "
  prefix      | "xx"
}

fn with_others(others: [List<Heading>; 3], x: Str, y: Str, cell: fn(Heading) -> Text) -> Text {
  [before, between, after] = others
  (before.map(cell) + [Text(x)] + between.map(cell) + [Text(y)] + after.map(cell)).join(",")
}

test "other columns make no difference, whatever their headings and places" (
  others: [List<Heading>; 3],
) {
  header = with_others(others, "x", "y", heading => Text(heading.text))
  cells = with_others(others, "1", "2", _ => "other")
  expect rows("f", "{header}\n{cells}", ["x", "y"]) == rows("f", "x,y\n1,2", ["x", "y"])
}

test "a column that's read can't be there twice" {
  expect rows("f", "x,y,{each("x", " Y")}\n1,2,3", ["x", "y"]) fails Mistake {
    line: 1,
    message: "two columns have the same name",
    ..,
  }
}

test "changing cells leaves every other as it was written" {
  before =
    "\u{feff}\r\nnote, X ,note\r\n\"two\nlines\",a,=1\r\n\r\n,,\r\n é ,\" b \",\"\"\"\"\r\n007,c,"
  after =
    "\u{feff}\r\nnote, X ,note\r\n\"two\nlines\",a,=1\r\n\r\n,,\r\n é ,\"z\",\"\"\"\"\r\n007,z,"
  lines = rows("f", before, ["x"]).map(row => row.line)
  expect with_cells(before, "x", Set.of(lines[1..]), "z") == after
  expect with_cells(before, "x", Set(), "z") == before
}
