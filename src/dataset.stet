// Numbers all the records and cells. It only grows, and gives the same placeholder the same number
// each time, so what one pass of the repair learns about a cell still makes sense in the next.
import ./classes { Cell, Reading }
import ./rules { Column, Field }
import ./tables { Row, Table }
import ./values { Value }

pub type RecordId = Size

// A record for each of a rule's variables, which together meet its conditions.
pub data Match { rule: Size, records: List<RecordId> }

// A match that joined the classes of two cells.
pub data Link { a: Cell, b: Cell, cause: Match }

// What a placeholder is made for, whichever rule or record asks first. `shape` stands for its table
// and pinned columns. An unknown goes by the cell that asks for it, since leaders don't last.
pub data PlaceholderKey { shape: Size, asked: List<Reading?> }

pub type Origin = input(row_number: Size) | placeholder(PlaceholderKey)
pub data Record { table: Size, first_cell: Cell, width: Size, origin: Origin }

// Most cells are in a record. The others carry a value to one cell: a value that a rule states, or
// one that's copied to a placeholder. They aren't shared, since two cells that are both said to be
// "North" have nothing to do with each other, and a dispute over one mustn't spread to the other.
pub type Place = slot(record: RecordId, column: Size) | stated(rule: Size) | copied(Cell)

// The input's records come first, table by table.
pub type Dataset {
  pub readonly records: List<Record> = [],
  pub readonly input_count: Size = 0,
  // Each table's first record.
  pub readonly starts: List<RecordId> = [],
  pub readonly places: List<Place> = [],
  pub readonly given: List<Value?> = [],
  widths: List<Size>,
  placeholders: Map<PlaceholderKey, RecordId> = Map(),
  carriers: Map<(Place, Value, Cell), Cell> = Map(),
  pub readonly tables: ProofOnly<List<Table>> = proof_only([]),
}
  // A record's cells and their places point at each other.
  claim @places.size == @given.size
  claim every id, record in @records {
    record.first_cell + record.width <= @places.size and every column in 0..record.width {
      @places[record.first_cell + column] == :slot(id, column)
    }
  }

  // Only a record of the input has values of its own.
  claim every cell, place in @places {
    if place is :slot(id, column) {
      id < @records.size
        and cell == @records[id].first_cell + column
        and (@given[cell] is none or @records[id].origin is :input(_))
    }
  }

  // Each row of the input is a record, with just that row's values.
  claim @starts.size >= @tables.size and @input_count <= @records.size
  claim every position, input in @tables {
    @starts[position] + input.rows.size <= @input_count and every at, row in input.rows {
      is_row(@records[@starts[position] + at], @given, position, row)
    }
  }

spec fn is_row(record: Record, given: [Value?], table: Int, row: Row) -> Bool {
  record.table == table
    and record.origin == :input(row.number)
    and record.width == row.cells.size
    and record.first_cell + record.width <= given.size
    and every column, value in row.cells { given[record.first_cell + column] == value }
}

pub fn Dataset.new(tables: [Table]) -> Dataset {
  claim result.tables == tables

  var dataset = Dataset { widths: tables.map(each => each.columns.size) }
  for position, input in tables {
    invariant dataset.tables == tables[..position] and dataset.starts.size == position

    spec start = dataset.records.size
    dataset.starts.push(dataset.records.size)
    for at, row in input.rows {
      invariant dataset.records.size == start + at
      invariant every done in 0..at {
        is_row(dataset.records[start + done], dataset.given, position, input.rows[done])
      }

      _ = dataset.add_record(position, :input(row.number), row.cells)
    }

    dataset.input_count = dataset.records.size
    dataset.tables = proof_only(tables[..position + 1])
  }

  dataset
}

fn Dataset.add_record(edit self, table: Size, take origin: Origin, cells: [Value?]) -> RecordId {
  proved require origin is :input(_) or every given in cells { given is none }
  claim @given == old @given + cells
  claim @records
    == old @records + [Record { table, first_cell: old @given.size, width: cells.size, origin }]

  record = @records.size
  @records.push(Record { table, first_cell: @places.size, width: cells.size, origin })
  @given.extend(cells)
  for column in 0..cells.size { @places.push(:slot(record, column)) }
  record
}

// Returns the all-blank record that stands in for a needed one.
pub fn Dataset.placeholder(edit self, table: Size, key: PlaceholderKey) -> RecordId {
  claim (old @given).is_prefix_of(@given)

  if @placeholders.get(key) is some(existing) { return existing }
  record = @add_record(table, :placeholder(key), List<Value?>.filled(@widths[table], none))
  @placeholders[key] = record
  record
}

// Returns the cell that carries a value to `target`.
pub fn Dataset.carrier(edit self, place: Place, value: Value, target: Cell) -> Cell {
  proved require place is not :slot(_, _)
  claim (old @given).is_prefix_of(@given)

  if @carriers.get((place, value, target)) is some(existing) { return existing }
  cell = @places.size
  @places.push(place)
  @given.push(value)
  @carriers[(place, value, target)] = cell
  cell
}

// Returns the cell that has carried a value to `target`, if a pass has made one.
pub fn Dataset.find_carrier(self, place: Place, value: Value, target: Cell) -> Cell? {
  @carriers.get((place, value, target))
}

// The input's cells come before all the others.
pub fn Dataset.input_cell_count(self) -> Int {
  @records[..@input_count].sum(record => record.width)
}

pub fn Dataset.cell(self, found: Match, field: Field) -> Cell {
  @records[found.records[field.variable]].first_cell + field.column
}

// Returns the cell that this one is a copy of, or else this one.
pub fn Dataset.original(self, cell: Cell) -> Cell {
  if @places.get(cell) is some(:copied(original)) { original } else { cell }
}

pub fn Dataset.is_copy(self, cell: Cell) -> Bool { @places[cell] is :copied(_) }

pub fn Dataset.column_of(self, cell: Cell) -> Column {
  :slot(id, column) = @places[cell] else panic("the cell is in a record")
  Column { table: @records[id].table, column }
}

pub fn Dataset.is_in(self, cell: Cell, columns: Set<Column>) -> Bool {
  @places[cell] is :slot(id, column) and columns.has(Column { table: @records[id].table, column })
}

// Returns the part of `readings`, which has an entry for every cell, that's this record's.
pub fn Record.row(self, readings: [Reading]) -> [Reading] {
  from readings

  readings[@first_cell..@first_cell + @width]
}
