// Retypes each group's values in one spelling, so that the repair needn't know about groups, and
// keeps what it takes to spell them again in the output.
import ./groups { Group }
import ./lexicon { Lexicon, Use }
import ./rules { Column, Rule }
import ./tables { Row, Table }
import ./values { Value, Values }

// A line of spellings.csv. `position` is its value's, among those that are listed.
pub data Tally { position: Size, use: Use, cells: Int }

pub type Spellings {
  pub readonly lexicons: List<Lexicon>,
  // The position of each grouped column's lexicon.
  pub readonly positions: Map<Column, Size>,
  counts: Map<Use, Int>,
  // The grouped columns and the rules, as they were typed.
  pub readonly typed_columns: Map<Column, List<Value?>>,
  pub readonly typed_rules: List<Rule>,
}
  claim every _, position in @positions { position < @lexicons.size }

// Changes each cell and quoted value of the groups' columns to its standard spelling.
pub fn unify(
  groups: [Group],
  edit tables: List<Table>,
  edit rules: List<Rule>,
  values: Values,
) -> Spellings {
  claim tables.size == old tables.size
  claim every position, input in tables { result.retypes((old tables)[position], input, position) }

  // Just the groups' columns are grouped, and each goes by its own group's meanings.
  claim every group in groups {
    every column in group.columns { result.is_grouped(column) }
  }

  claim every column, position in result.positions {
    groups.get(position) is some(group)
      and group.columns.has(column)
      and every a, standard in result.lexicons[position].standards {
        every b, other in result.lexicons[position].standards {
          (standard == other) == (group.meaning(values.text(a)) == group.meaning(values.text(b)))
        }
      }
  }

  positions = positions_in(groups)
  counts = count_uses(tables, positions)
  quotes = quotes_in(rules)
  spellings = Spellings {
    lexicons: groups.map(group => Lexicon(group, counts, quotes, values)),
    typed_columns: Map.of(positions.keys(), column => {
      (column, tables[column.table].rows.map(row => row.cells[column.column]))
    }),
    typed_rules: rules,
    positions,
    counts,
  }

  for position, edit input in tables { spellings.retype(edit input, position) }
  for edit rule in rules {
    rule.edit_quotes((column, edit quote) => { quote = spellings.value_of(column, quote) })
  }

  spellings
}

// Each blank is still a blank, and each value is the one that its cell spelled.
pub spec fn Spellings.retypes(self, typed: Table, new: Table, table: Size) -> Bool {
  new.text == typed.text
    and new.rows.size == typed.rows.size
    and every at, row in new.rows { @retypes_row(typed.rows[at], row, table) }
}

spec fn Spellings.retypes_row(self, typed: Row, new: Row, table: Size) -> Bool {
  new.number == typed.number
    and new.cells.size == typed.cells.size
    and every column, cell in new.cells {
      @retypes_cell(typed.cells[column], cell, Column { table, column })
    }
}

spec fn Spellings.retypes_cell(self, typed: Value?, new: Value?, column: Column) -> Bool {
  spelling = typed else return new is none
  new is some(value) and @stands_for(spelling, value, column)
}

// Returns the position of each column's group.
fn positions_in(groups: [Group]) -> Map<Column, Size> {
  claim every column, position in result {
    position < groups.size and groups[position].columns.has(column)
  }

  claim every group in groups { group.columns.all(column => result.has(column)) }

  var positions = Map<Column, Size>()
  for position, group in groups {
    for column in group.columns { positions[column] = position }
  }

  positions
}

// Counts the cells of the grouped columns. The uses are in the order of their first cells.
fn count_uses(tables: [Table], positions: Map<Column, Size>) -> Map<Use, Int> {
  var counts = Map<Use, Int>()
  for position, input in tables {
    columns =
      positions.keys().filter(column => column.table == position).sorted_by(column => column.column)
    for row in input.rows {
      for column in columns {
        spelling = row.cells[column.column] else continue
        counts.increment(Use { column, spelling })
      }
    }
  }

  counts
}

fn quotes_in(take rules: List<Rule>) -> List<Use> {
  var quotes = List<Use>()
  for edit rule in rules {
    rule.edit_quotes((column, edit spelling) => quotes.push(Use { column, spelling }))
  }

  quotes
}

fn Spellings.retype(self, edit input: Table, table: Size) {
  claim @retypes(old input, input, table)

  grouped = List.filled_by(input.columns.size, column => @is_grouped(Column { table, column }))
  for at, edit row in input.rows {
    invariant every other, was in old input.rows {
      if other < at {
        @retypes_row(was, input.rows[other], table)
      } else {
        input.rows[other] == was
      }
    }

    spec typed = row.cells
    for column, edit cell in row.cells {
      invariant every other, was in typed {
        if other < column {
          @retypes_cell(was, row.cells[other], Column { table, column: other })
        } else {
          row.cells[other] == was
        }
      }

      if grouped[column] and cell is some(spelling) {
        cell = @value_of(Column { table, column }, spelling)
      }
    }
  }
}

pub fn Spellings.has_groups(self) -> Bool { not @lexicons.is_empty() }

pub fn Spellings.is_grouped(self, column: Column) -> Bool { @positions.has(column) }

// Outside the groups, a text only stands for itself.
pub spec fn Spellings.stands_for(self, spelling: Value, value: Value, column: Column) -> Bool {
  position = @positions.get(column) else return spelling == value
  @lexicons[position].standards.get(spelling) == value
}

pub spec fn Spellings.is_spelling_of(self, value: Value, spelling: Value, column: Column) -> Bool {
  spelling == value or @stands_for(spelling, value, column)
}

// Returns the value that the repair knows a column's text by.
pub fn Spellings.value_of(self, column: Column, spelling: Value) -> Value {
  claim @stands_for(spelling, result, column)

  position = @positions.get(column) else return spelling
  @lexicons[position].standards[spelling]
}

// Returns the spelling that a blank of this column is filled with.
pub fn Spellings.for_fill(self, column: Column, value: Value) -> Value {
  claim @is_spelling_of(value, result, column)

  position = @positions.get(column) else return value
  @lexicons[position].for_fill(column, value)
}

// Returns the uses of each value that a group's cells spell in several ways. The values, and each
// one's uses, are in the order of their first cells.
pub fn Spellings.tallies(self) -> List<Tally> {
  by_value =
    @counts.keys().group_by(use => (@positions[use.column], @value_of(use.column, use.spelling)))
  var tallies = List<Tally>(), position = 0
  for _, uses in by_value {
    if uses.all(use => use.spelling == uses[0].spelling) { continue }
    for use in uses { tallies.push(Tally { position, use, cells: @counts[use] }) }
    position += 1
  }

  tallies
}
