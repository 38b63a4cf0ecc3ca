// Reads a CSV file as a table, and writes it back with its repairs.
import csv
import ./marks { MarkColumn }
import ./separators
import ./values { Value, Values }

// `number` is the one that a spreadsheet shows beside the row. A cell is none if it's blank.
pub data Row { number: Size, cells: List<Value?> }

// The columns and the rows' cells leave out the column for marks, so the repair never sees it.
pub data Table {
  name: Text,
  file_name: Text,
  columns: List<Text>,
  rows: List<Row>,
  next_row_number: Size,
  text: Text,
  separator: csv.Separator,
  mark_column: MarkColumn?,
}

// Rules call a table by its file's name, without the extension.
pub fn name_of(file_name: Str) -> Str {
  (stem, extension) = file_name.cut_last('.')
  if extension is none or stem.is_empty() { file_name } else { stem }
}

pub fn parse(file_name: Str, text: Str, edit values: Values, mark_name: Str? = none) -> Table {
  separator = separators.choose(text, mark_name)
  var reader = csv.named_reader(text, separator), rows = List<Row>()
  var last_row_number = reader.row_number
  var mark_column = mark_name.map(name => MarkColumn(name, reader.names)), mark_texts = Set<Text>()
  while reader.next() {
    var cells = List<Value?>()
    for position, cell in reader.row {
      if edit mark_column is some(column) and column.position == position {
        if not marks.is_vacant(cell, values) { column.occupied.add(reader.row_number) }
        mark_texts.add(cell)
      } else {
        cells.push(values.read(cell))
      }
    }

    rows.push(Row { number: reader.row_number, cells })
    last_row_number = reader.row_number
  }

  // The repair doesn't see these values, but no unknown may be named like one.
  for mark in mark_texts { _ = values.read(mark) }

  Table {
    name: name_of(file_name),
    file_name,
    columns: reader.names.filter(name => name != mark_name),
    rows,
    next_row_number: last_row_number + trailing_empty_lines(text) + 1,
    text,
    separator,
    mark_column,
  }
}

// New rows go after these, and a spreadsheet counts them.
fn trailing_empty_lines(text: Str) -> Size {
  last = text.bytes.find_last_where(byte => byte != '\r' and byte != '\n') else return 0
  line_breaks = text.bytes[last..].count(byte => byte == '\n')
  if line_breaks == 0 { 0 } else { line_breaks - 1 }
}

// Returns the edits that put text in the table's blanks. `texts` has an entry for each cell of
// the row, which is none to leave the cell as it is.
pub fn edits(row: Row, texts: [Text?]) -> List<csv.Change> {
  require texts.size == row.cells.size

  // Whatever text is offered, only a blank of this row is written to.
  claim every change in result {
    change is :set(number, column, _)
      and number == row.number
      and column < row.cells.size
      and row.cells[column] is none
  }

  // A blank gets the text that's offered for it, and no other.
  claim every change in result {
    change is :set(_, column, text) and texts.get(column) == some(some(text))
  }

  claim every column, cell in row.cells {
    if cell is none and texts[column] is some(text) { result.has(:set(row.number, column, text)) }
  }

  var changes = List<csv.Change>()
  for column, cell in row.cells {
    if cell is none and texts[column] is some(text) { changes.push(:set(row.number, column, text)) }
  }

  changes
}

// Returns the file with these changes, and otherwise byte for byte as it was.
pub fn Table.with_changes(self, changes: [csv.Change]) -> Text {
  claim if @mark_column is some(column) and not column.is_new {
    result == @apply(@text, changes.map(change => column.step_over(change)))
  } else {
    result == @apply(@text, changes)
  }

  if @mark_column is some(column) and not column.is_new {
    @apply(@text, changes.map(change => column.step_over(change)))
  } else {
    @apply(@text, changes)
  }
}

// Adds the column for marks to the repaired file if it's new, and makes these changes to it.
pub fn Table.with_marks(self, take repaired: Text, changes: [csv.Change]) -> Text {
  claim if @mark_column is some(column) {
    result == @apply(@with_column(repaired, column), changes)
  } else {
    result == repaired
  }

  column = @mark_column else return repaired
  @apply(@with_column(repaired, column), changes)
}

// The name is quoted if it wouldn't otherwise be read back. That's not just when it has this file's
// separator, since another one in the header may mislead the next run's guess.
fn Table.with_column(self, take text: Text, column: MarkColumn) -> Text {
  if not column.is_new { return text }
  bare = @with_heading(text, column.name)
  if separators.header_of(bare, separators.choose(bare)) == @columns + [column.name] { return bare }
  @with_heading(text, "\"{column.name.replace("\"", "\"\"")}\"")
}

fn Table.with_heading(self, text: Str, heading: Str) -> Text {
  if @columns.is_empty() { return "{text}{heading}\n" }
  marks.with_last_column(text, @separator, heading)
}

fn Table.apply(self, text: Str, changes: [csv.Change]) -> Text {
  claim csv.with_changes(text, csv.Writer.for_programs(@separator), changes) == result

  csv.with_changes(text, csv.Writer.for_programs(@separator), changes) catch _ {
    panic("the rows were read from this text")
  }
}
