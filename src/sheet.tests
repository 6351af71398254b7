table Heading | text: Str {
  empty       | ""
  space       | " "
  note        | "note"
  shout       | "NOTE "
  prefix      | "xx"
}

fn with_others(others: [List<Heading>; 3], x: Str, y: Str, cell: fn(Heading) -> Text) -> Text {
  [before, between, after] = others
  (before.map(cell) + [Text(x)] + between.map(cell) + [Text(y)] + after.map(cell)).join(",")
}

test "other columns make no difference, whatever their headings and places" (
  others: [List<Heading>; 3],
) {
  header = with_others(others, "x", "y", heading => Text(heading.text))
  cells = with_others(others, "1", "2", _ => "other")
  expect rows("f", "{header}\n{cells}", ["x", "y"]) == rows("f", "x,y\n1,2", ["x", "y"])
}

test "a column that's read can't be there twice" {
  expect rows("f", "x,y,{each("x", " Y")}\n1,2,3", ["x", "y"]) fails Mistake {
    line: 1,
    message: "two columns have the same name",
    ..,
  }
}

test "changing cells leaves every other as it was written" {
  before =
    "\u{feff}\r\nnote, X ,note\r\n\"two\nlines\",a,=1\r\n\r\n,,\r\n é ,\" b \",\"\"\"\"\r\n007,c,"
  after =
    "\u{feff}\r\nnote, X ,note\r\n\"two\nlines\",a,=1\r\n\r\n,,\r\n é ,\"z\",\"\"\"\"\r\n007,z,"
  lines = rows("f", before, ["x"]).map(row => row.line)
  expect with_cells(before, "x", Set.of(lines[1..]), "z") == after
  expect with_cells(before, "x", Set(), "z") == before
}

// What a person might type in a column of notes.
table Note     | text: Str           | is_ditto: Bool {
  empty        | ""                  | false
  plain        | "leaning"           | false
  with_comma   | "\", too\""         | false
  quoted_quote | "\"\"\"\""          | false
  two_lines    | "\"tall,\n, thin\"" | false
  quote_first  | "\"\"\",\n\"\"\""   | false
  ditto        | "\""                | true
  padded_ditto | "\" \t\u{a0}"       | true
}

// Row n has n in the column x, and a note on each side of it. Row 0 has the headings.
fn noted_row(n: Int, notes: [Note; 2]) -> Text {
  "{notes[0].text},{if n == 0 { "x" } else { "{n}" }},{notes[1].text}"
}

type Notes = List<[Note; 2]> where 1 <= it.size <= 5

test "whatever the notes, each row that was typed is read, or else the file is refused" (
  notes: Notes,
  is_from_windows: Bool,
) {
  (start, ending) = if is_from_windows { ("\u{feff}", "\r\n") } else { ("", "\n") }
  typed = List.filled_by(notes.size, n => noted_row(n, notes[n]) + ending)
  text = start + typed.join("")
  first = notes.find_where(pair => pair.any(note => note.is_ditto)) else {
    expect rows("f", text, ["x"]).map(row => Text(row.required("x")))
      == List.filled_by(notes.size - 1, n => "{n + 1}")
    return
  }

  [left, right] = notes[first]
  if left.is_ditto and right.text.has('"') {
    // The next quote closes the mark on its own line, which leaves the row malformed.
    expect rows("f", text, ["x"]) fails Mistake { .. }
  } else {
    line = 1 + typed[..first].join("").count("\n") + left.text.count("\n")
    _ = rows("f", text, ["x"]) catch mistake {
      expect mistake.line == line and mistake.message.contains("ditto")
      return
    }

    panic("the file was accepted")
  }
}

test "a stray quote is refused on its own line, and isn't taken for the start of a cell" {
  expect rows("f", "x,note\n1,5\",\n2,\"a\"", ["x"]) fails Mistake {
    line: 2,
    message: "an unquoted cell contains a quote",
    ..,
  }
}

table Gap | text: Str {
  empty   | ""
  spaces  | "  "
  tab     | "\t"
  mixed   | " \t\u{a0}"
}

// A file with these lines before its headings, after them, and after each of its two rows. The
// first row's note has a line of spaces too.
fn with_gaps(gaps: [List<Text>], ending: Str, last_cell: Str) -> Text {
  [top, second, third, bottom] = gaps else panic("there are four places")
  (top + ["x,note"] + second + ["\"1\n \n1\",a"] + third + ["{last_cell},b"] + bottom).join(ending)
}

test "lines of spaces are read as empty lines wherever they are, and are kept by a change" (
  gaps: [List<Gap>; 4],
  is_from_windows: Bool,
) {
  (start, ending) = if is_from_windows { ("\u{feff}", "\r\n") } else { ("", "\n") }
  spaced = gaps.map(lines => lines.map(gap => Text(gap.text)))
  emptied = gaps.map(lines => lines.map(_ => Text("")))
  text = start + with_gaps(spaced, ending, "2")
  found = rows("f", text, ["x"])
  expect found == rows("f", start + with_gaps(emptied, ending, "2"), ["x"])
  expect found.map(row => Text(row.required("x"))) == ["1\n \n1", "2"]
  expect with_cells(text, "x", Set.of([found[1].line]), "z")
    == start + with_gaps(spaced, ending, "z")
}

test "a line with anything but spaces still needs all its cells" {
  expect rows("f", "x,y,z\n{each(`""`, `" "`, " , ", " 1")}\n1,2,3", ["x"]) fails Mistake {
    line: 2,
    message: "a row has a different number of cells than the header",
    ..,
  }
}
