// Reads a CSV file as people keep one: columns in any order and any case, spaces around cells, and
// further columns, empty rows and lines of spaces, which are ignored. It can also change cells in
// such a file.
import csv
import unicode

// What's wrong with a file. The line is none if no one line is at fault.
pub data Mistake { file: Text, line: Int?, message: Text }

pub Mistake is Shown {
  fn text(self) -> Text {
    if @line is some(line) { "{@file}, line {line}: {@message}" } else { "{@file}: {@message}" }
  }
}

// `cells` has a cell for each of the `columns` that were asked for, which all the rows share.
pub type Row { file: Text, pub readonly line: Int, columns: Frozen<List<Text>>, cells: List<Text> }

pub fn rows(file: Str, text: Str, columns: [Str]) -> List<Row> {
  if find_ditto(text) is some(line) {
    message = `a quote isn't closed on this line, and may be a "ditto" mark. Write the cell out`
    fail Mistake { file, line, message }
  }

  read_rows(file, text, columns) catch csv.ParseError(e) {
    fail Mistake { file, line: e.line, message: "{e.kind.message()}" }
  }
}

// A lone quote that means "as above" opens a cell, which swallows the rows as far as the next one.
// Returns the line of the first. The library's reader can't be asked, since it may fail further on.
fn find_ditto(text: Str) -> Int? {
  var rest = without_byte_order_mark(text)
  loop {
    (before, some(opened)) = rest.cut('"') else return none

    // A quote in the middle of a cell opens nothing, and the reader refuses it.
    if before.bytes.last() is some(byte) and byte is not ',' | '\n' { return none }
    (cell, after) = cut_at_closing_quote(opened)
    if may_be_ditto(cell) { return 1 + text[..text.size - opened.size].count("\n") }
    rest = after
  }
}

fn without_byte_order_mark(text: Str) -> Str { text.trim_prefix("\u{feff}") }

// Two quotes together stand for one, and don't close the cell.
fn cut_at_closing_quote(opened: Str) -> (Str, Str) {
  var rest = opened
  loop {
    (_, some(after)) = rest.cut('"') else return (opened, "")
    rest = after.strip_prefix("\"") else return (opened[..opened.size - after.size - 1], after)
  }
}

// What follows a ditto mark, spaces aside, is the end of its cell.
fn may_be_ditto(cell: Str) -> Bool {
  (_, rest) = unicode.split_prefix_where(cell, c => c.is_space() and c is not '\r' | '\n')
  rest.bytes.first() is some(',' | '\r' | '\n') and cell.has('\n')
}

// The library's reader, past the headings. `gaps` has the numbers of the lines that have only
// spaces, since the library can't tell those from a quoted space.
type Reader { inner: csv.Reader, gaps: Set<Int>, headings: List<Text> = [] }

fn Reader.new(text: Str) -> Reader {
  var reader = Reader { inner: csv.reader(text, ','), gaps: lines_of_spaces(text) }
  if reader.next() {
    reader.headings = reader.inner.row.map(cell => unicode.trim(cell).lower_ascii())
  }

  reader
}

fn lines_of_spaces(text: Str) -> Set<Int> {
  var found = Set<Int>()
  for at, line in without_byte_order_mark(text).lines() {
    if unicode.trim(line).is_empty() { found.add(at + 1) }
  }

  found
}

// Moves to the next row that isn't a line of spaces, if there is one.
fn Reader.next(edit self) -> Bool {
  while @inner.next() {
    if not @gaps.has(@inner.line) { return true }
  }

  false
}

fn Reader.place_of(self, column: Str) -> Size? {
  @headings.find_where(heading => heading == column)
}

// The library's named reader isn't used, since it refuses a repeated heading that nobody reads.
fn read_rows(file: Str, text: Str, columns: [Str]) -> List<Row> {
  var reader = Reader(text), places = List<Size>()
  for column in columns {
    place = reader.place_of(column) else {
      message = "there's no column \"{column}\". The first row has to name {columns.join(", ")}"
      fail Mistake { file, line: none, message }
    }

    if reader.headings.count(heading => heading == column) > 1 {
      fail csv.ParseError { line: reader.inner.line, kind: :duplicate_column }
    }

    places.push(place)
  }

  names = Frozen.of(columns.map(column => Text(column)))
  var found = List<Row>()
  while reader.next() {
    if reader.inner.row.size != reader.headings.size {
      fail csv.ParseError { line: reader.inner.line, kind: :wrong_cell_count }
    }

    if reader.inner.row.all(cell => cell.is_blank()) { continue }
    cells = places.map(at => Text(unicode.trim(reader.inner.row[at])))
    found.push(Row { file, line: reader.inner.line, columns: names, cells })
  }

  found
}

// Returns the text with `value` in this column of the rows that begin on these lines, and all else
// as it was written. `rows` has to have accepted the text, with this column.
pub fn with_cells(text: Str, column: Str, lines: Set<Int>, value: Str) -> Text {
  {
    var reader = Reader(text), changes = List<csv.Change>()
    place = reader.place_of(column) else panic("the column was read before")
    while reader.next() {
      if lines.has(reader.inner.line) { changes.push(:set(reader.inner.row_number, place, value)) }
    }

    csv.with_changes(text, csv.Writer.for_programs(','), changes)
  } catch _ {
    panic("the text was read before")
  }
}

pub fn Row.mistake(self, message: Str) -> Mistake { Mistake { file: @file, line: @line, message } }

pub fn Row.invalid(self, column: Str, expected: Str) -> Mistake {
  @mistake("{column} \"{@optional(column) else ""}\" has to be {expected}")
}

// Returns none if the cell is empty.
pub fn Row.optional(self, column: Str) -> Str? {
  at = @columns.find_where(name => name == column)
    else panic("only the columns that were asked for are read")
  cell = @cells[at]
  if cell.is_empty() { none } else { cell }
}

pub fn Row.required(self, column: Str) -> Str {
  @optional(column) else fail @mistake("\"{column}\" is empty")
}

// Fails if two rows have the same cell in `column`, or one has none.
pub fn refuse_repeats(rows: [Row], column: Str) { _ = index_by_unique(rows, column) }

// Returns each row's position by its cell in `column`, and refuses a repeated or empty one.
pub fn index_by_unique(rows: [Row], column: Str) -> Map<Text, Size> {
  var positions = Map<Text, Size>()
  for at, row in rows {
    name = row.required(column)
    if positions.get(name) is some(first) {
      fail row.mistake("{column} \"{name}\" is already on line {rows[first].line}")
    }

    positions[name] = at
  }

  positions
}
