// Turns a repair into the repaired files and the reports on them.
part explanations, listings, repaired

import csv
import ./classes { Cell }
import ./dataset { Dataset, Match, RecordId }
import ./evidence { Contradiction, Party, Step }
import ./marks { Mark }
import ./output { File, Listing }
import ./pruning { Kept }
import ./repair { Repair }
import ./rules { Column, Rule }
import ./spellings { Spellings, Tally }
import ./tables { Table }
import ./values { Value, Values }

// The tables and the rules have each group's values in one spelling.
pub data Inputs { values: Values, tables: List<Table>, rules: List<Rule>, spellings: Spellings }

pub type Report {
  inputs: Inputs,
  repair: Repair,
  placeholders: List<Kept>,
  // The records of each repaired table, in order.
  written: List<List<RecordId>>,
  // Each record's row in its repaired file. It's none for a placeholder that isn't written.
  row_numbers: List<Size?>,
  // The name of each blank that's left, by its leader.
  unknowns: Map<Cell, Text> = Map(),
}
  claim every _, name in @unknowns { name.starts_with("?") and not @inputs.values.has(name) }
  claim @repair.dataset.tables == @inputs.tables and @written.size == @inputs.tables.size
  claim pruning.are_needed(@placeholders, @inputs.rules, @repair.dataset, @repair.pass.readings)

  // A table has its rows of the input, and then its placeholders.
  claim every position, input in @inputs.tables {
    @written[position]
      == range_list(0, input.rows.size).map(at => @repair.dataset.starts[position] + at)
        + added_to(position, @placeholders, @repair.dataset)
  }

spec fn added_to(table: Int, placeholders: [Kept], dataset: Dataset) -> [RecordId] {
  placeholders.map(kept => kept.record).filter(id => dataset.records.get(id)?.table == table)
}

// Repairs the tables.
pub fn Report.new(take inputs: Inputs) -> Report {
  claim terminates
  claim identical(result.inputs, inputs)

  repaired = repair.run(inputs.rules, inputs.tables)
  dataset = repaired.dataset
  placeholders = pruning.needed(inputs.rules, dataset, repaired.pass)
  written = List.filled_by(inputs.tables.size, position => {
    List<RecordId>.filled_by(inputs.tables[position].rows.size, at => dataset.starts[position] + at)
      + placeholders.map(kept => kept.record).filter(id => dataset.records[id].table == position)
  })

  var row_numbers = List<Size?>.filled(dataset.records.size, none)
  for position, input in inputs.tables {
    for at, id in written[position] {
      row_numbers[id] =
        input.rows.get(at)?.number else (input.next_row_number + at - input.rows.size)
    }
  }

  var report = Report { inputs, repair: repaired, placeholders, written, row_numbers }
  leaders = report.blanks().filter_map(cell => report.unknown_in(cell))
  report.unknowns = names_for(leaders, report.inputs.values)
  report
}

// Names the unknowns ?1, ?2 and so on as they come, and skips any name that's already a value.
fn names_for(leaders: [Cell], values: Values) -> Map<Cell, Text> {
  claim every _, name in result { name.starts_with("?") and not values.has(name) }

  var names = Map<Cell, Text>(), number: Size = 0
  for leader in leaders {
    while not names.has(leader) {
      decreases Size.largest() - number

      number += 1
      name = "?{number}"
      if not values.has(name) { names[leader] = name }
    }
  }

  names
}

// Returns the cells of the repaired files that had no value in the input, in order.
fn Report.blanks(self) -> List<Cell> {
  claim every cell in result { @repair.dataset.given.get(cell) is some(none) }
  claim every ids in @written {
    every id in ids { @has_blanks_of(id, result) }
  }

  var cells = List<Cell>()
  for ids in @written {
    for id in ids {
      record = @repair.dataset.records[id]
      for cell in record.first_cell..record.first_cell + record.width {
        if @repair.dataset.given[cell] is none { cells.push(cell) }
      }
    }
  }

  cells
}

spec fn Report.has_blanks_of(self, id: RecordId, cells: [Cell]) -> Bool {
  record = @repair.dataset.records.get(id) else return false
  every cell in record.first_cell..record.first_cell + record.width {
    @repair.dataset.given[cell] is not none or cells.has(cell)
  }
}

// Returns the leader of a cell that's still blank.
fn Report.unknown_in(self, cell: Cell) -> Cell? {
  if @repair.pass.readings[cell] is :unknown(leader) | :disputed(leader) { leader } else { none }
}

fn Report.unknown_name(self, leader: Cell) -> Text {
  @unknowns.get(leader) else panic("every written blank has a name")
}

// With `show_unknowns`, the blanks that are left are written as their names.
pub fn Report.files(self, show_unknowns: Bool) -> List<File> {
  claim result.size == @inputs.tables.size + @listings().size
  claim every position, input in @inputs.tables {
    result[position].name == "{output.repaired_folder}/{input.file_name}"
      and result[position].text
        == input.with_marks(input.with_changes(@changes(position, show_unknowns)), @marks(position))
  }

  claim every at, listing in @listings() {
    result[@inputs.tables.size + at].name == listing.file_name()
      and result[@inputs.tables.size + at].text == @listing_text(listing)
  }

  files = List.filled_by(@written.size, position => @repaired_file(position, show_unknowns))
  files
    + @listings().map(listing => File { name: listing.file_name(), text: @listing_text(listing) })
}

fn Report.listings(self) -> List<Listing> { output.listings(@inputs.spellings.has_groups()) }

// Returns a cell's table, row and column, which are empty for a value that a rule states.
fn Report.address(self, cell: Cell) -> List<Text> {
  claim result.size == 3

  :slot(id, column) = @repair.dataset.places[cell] else return ["", "", ""]
  [@table_of(id).name, @row_text(id), @table_of(id).columns[column]]
}

fn Report.table_of(self, id: RecordId) -> read Table {
  @inputs.tables[@repair.dataset.records[id].table]
}

fn Report.row_text(self, id: RecordId) -> Text {
  if @row_numbers[id] is some(number) { "{number}" } else { "" }
}

fn Report.record_name(self, id: RecordId) -> Text {
  name = @table_of(id).name
  if @row_numbers[id] is some(number) {
    "{name} row {number}"
  } else {
    "a provisional {name} record"
  }
}

fn Report.record_names(self, found: Match) -> Text {
  Set.of(found.records).map(id => @record_name(id)).join(" and ")
}
