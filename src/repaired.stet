// Works out the changes that turn each input file into its repaired file.
part of report

fn Report.repaired_file(self, position: Size, show_unknowns: Bool) -> File {
  input = @inputs.tables[position]
  repaired = input.with_changes(@changes(position, show_unknowns))
  File {
    name: "{output.repaired_folder}/{input.file_name}",
    text: input.with_marks(repaired, @marks(position)),
  }
}

// Returns all that's changed in a table's column for marks.
fn Report.marks(self, position: Size) -> List<csv.Change> {
  require position < @inputs.tables.size

  spec source = @inputs.tables[position]
  spec added = added_to(position, @placeholders, @repair.dataset)

  // No row that's made or filled is left with the column empty.
  claim if source.mark_column is some(column) {
    every at in 0..added.size {
      result.has(:set(source.next_row_number + at, column.position, "placeholder"))
    }
  }

  claim if source.mark_column is some(column) {
    every at, row in source.rows {
      if @is_row_filled(position, at) and not column.occupied.has(row.number) {
        result.has(:set(row.number, column.position, "filled"))
      }
    }
  }

  // No other row is marked, no other column is written to, and what the column had is kept.
  claim every change in result { @is_mark(change, position) }

  input = @inputs.tables[position]
  column = input.mark_column else return []
  var changes = List<csv.Change>()
  for at, row in input.rows {
    prove @written[position][at] == @repair.dataset.starts[position] + at
    if @has_fill(@written[position][at]) and not column.occupied.has(row.number) {
      changes.push(:set(row.number, column.position, Mark.filled.name))
    }
  }

  for at in 0..@written[position].size - input.rows.size {
    changes.push(:set(input.next_row_number + at, column.position, Mark.placeholder.name))
  }

  changes
}

fn Report.has_fill(self, id: RecordId) -> Bool {
  require id < @repair.dataset.records.size
  claim result == any column in 0..@repair.dataset.records[id].width {
    @is_filled(@repair.dataset.records[id].first_cell + column)
  }

  record = @repair.dataset.records[id]
  for column in 0..record.width {
    cell = record.first_cell + column
    if @repair.dataset.given[cell] is none and @repair.pass.readings[cell] is :known(_) {
      return true
    }
  }

  false
}

// Returns all that's changed in the rest of a table's file.
fn Report.changes(self, position: Size, show_unknowns: Bool) -> List<csv.Change> {
  require position < @inputs.tables.size

  // The fills are followed by a new row for each placeholder, and nothing else.
  spec fills = @fills(position, show_unknowns)
  spec added = added_to(position, @placeholders, @repair.dataset)
  claim result.size == fills.size + added.size and fills.is_prefix_of(result)
  claim every at, id in added {
    result[fills.size + at] is :append(texts) and @is_new_row(texts, id, show_unknowns)
  }

  new_ids = @written[position][@inputs.tables[position].rows.size..]
  @fills(position, show_unknowns)
    + new_ids.map(id => csv.Change.append(@new_row(id, show_unknowns)))
}

fn Report.fills(self, position: Size, show_unknowns: Bool) -> List<csv.Change> {
  require position < @inputs.tables.size

  // Only blanks are written to, and no fill is left out.
  claim every change in result { @is_fill(change, position, show_unknowns) }
  claim every at in 0..@inputs.tables[position].rows.size { @has_fills(result, position, at) }

  var changes = List<csv.Change>()
  for at, row in @inputs.tables[position].rows {
    prove @written[position][at] == @repair.dataset.starts[position] + at
    edits = tables.edits(row, @new_texts(@written[position][at], show_unknowns))
    changes.append(edits)
  }

  changes
}

fn Report.new_row(self, id: RecordId, show_unknowns: Bool) -> List<Text> {
  claim @is_new_row(result, id, show_unknowns)

  @new_texts(id, show_unknowns).map(text => "{text else ""}")
}

fn Report.new_texts(self, id: RecordId, show_unknowns: Bool) -> List<Text?> {
  require id < @repair.dataset.records.size
  claim result.size == @repair.dataset.records[id].width
  claim every column, text in result {
    cell = @repair.dataset.records[id].first_cell + column
    if text is some(new) { @may_say(cell, new, show_unknowns) } else { not @is_filled(cell) }
  }

  record = @repair.dataset.records[id]
  List<Text?>.filled_by(
    record.width,
    column => @new_text(record.first_cell + column, show_unknowns),
  )
}

// Returns what to write in a cell, or none to leave it as it is.
fn Report.new_text(self, cell: Cell, show_unknowns: Bool) -> Text? {
  claim if result is some(text) {
    @may_say(cell, text, show_unknowns)
  } else {
    not @is_filled(cell)
  }

  if @repair.dataset.given[cell] is not none { return none }
  match @repair.pass.readings[cell] {
    :known(value) =>
      @inputs.values.text(@inputs.spellings.for_fill(@repair.dataset.column_of(cell), value))
    :unknown(leader) | :disputed(leader) => if show_unknowns { @unknown_name(leader) } else { none }
    :contested(_) => panic("only a given value is contested")
  }
}

spec fn Report.has_fills(self, changes: [csv.Change], position: Int, at: Int) -> Bool {
  require 0 <= position < @inputs.tables.size, 0 <= at < @inputs.tables[position].rows.size

  row = @inputs.tables[position].rows[at]
  every column, given in row.cells {
    if given is none and @repair.pass.readings[@input_cell(position, at, column)] is :known(_) {
      any change in changes {
        change is :set(number, set, _) and number == row.number and set == column
      }
    }
  }
}

spec fn Report.is_row_filled(self, position: Int, at: Int) -> Bool {
  require 0 <= position < @inputs.tables.size, 0 <= at < @inputs.tables[position].rows.size

  any column in 0..@inputs.tables[position].rows[at].cells.size {
    @is_filled(@input_cell(position, at, column))
  }
}

spec fn Report.is_mark(self, change: csv.Change, position: Int) -> Bool {
  require 0 <= position < @inputs.tables.size

  input = @inputs.tables[position]
  column = input.mark_column else return false
  :set(number, set, text) = change else return false
  set == column.position
    and if text == "placeholder" {
      0 <= number - input.next_row_number < added_to(position, @placeholders, @repair.dataset).size
    } else {
      text == "filled"
        and not column.occupied.has(number)
        and any at, row in input.rows { row.number == number and @is_row_filled(position, at) }
    }
}

spec fn Report.is_filled(self, cell: Int) -> Bool {
  @repair.dataset.given.get(cell) is some(none) and @repair.pass.readings[cell] is :known(_)
}

spec fn Report.input_cell(self, position: Int, at: Int, column: Int) -> Int {
  require 0 <= position < @inputs.tables.size, 0 <= at < @inputs.tables[position].rows.size

  @repair.dataset.records[@repair.dataset.starts[position] + at].first_cell + column
}

spec fn Report.is_fill(self, change: csv.Change, position: Int, show_unknowns: Bool) -> Bool {
  require 0 <= position < @inputs.tables.size

  :set(number, column, text) = change else return false
  any at, row in @inputs.tables[position].rows {
    row.number == number
      and column < row.cells.size
      and row.cells[column] is none
      and @may_say(@input_cell(position, at, column), text, show_unknowns)
  }
}

spec fn Report.is_new_row(self, texts: [Text], id: Int, show_unknowns: Bool) -> Bool {
  record = @repair.dataset.records.get(id) else return false
  texts.size == record.width and every column, text in texts {
    cell = record.first_cell + column
    @may_say(cell, text, show_unknowns) or (text == "" and not @is_filled(cell))
  }
}

// A blank gets the one value that's linked to it, in the one spelling that its column's fills have.
// Or on request it gets the name of an unknown, which can't be mistaken for a value.
spec fn Report.may_say(self, cell: Int, text: Str, show_unknowns: Bool) -> Bool {
  if @repair.pass.readings.get(cell) is some(:known(value)) {
    @repair.pass.classes.agrees_on(cell, value)
      and @is_written_as(value, text, cell)
      and @column_at(cell) is some(column)
      and @inputs.values.spells(@inputs.spellings.for_fill(column, value), text)
  } else {
    show_unknowns and text.starts_with("?") and not @inputs.values.has(text)
  }
}

// The text is the value's own or, in a group's column, another spelling of that value.
spec fn Report.is_written_as(self, value: Value, text: Str, cell: Int) -> Bool {
  column = @column_at(cell) else return false
  any spelling: Value {
    @inputs.values.spells(spelling, text)
      and @inputs.spellings.is_spelling_of(value, spelling, column)
  }
}

spec fn Report.column_at(self, cell: Int) -> Column? {
  some(:slot(id, column)) = @repair.dataset.places.get(cell) else return none
  Column { table: (try @repair.dataset.records.get(id)).table, column }
}
