// The rules as the engine sees them, with each name replaced by a position.
import ./values { Value }

// A column of the record that one of the rule's variables stands for, as in `sale.store`.
pub data Field { variable: Size, column: Size }

pub data Column { table: Size, column: Size }

pub type Term = field(Field) | value(Value)

// Each of these stays true once it's true, however many more blanks are filled. That's why there
// is no `is blank`: with it, the result would depend on the order of the rules.
pub type Condition = equal(Field, Term) | different(Field, Term) | known(Field)

pub data Equation { field: Field, term: Term }

// What one column of a needed record has to hold.
pub data Pin { column: Size, term: Term }

// A record that has to exist.
pub data Need { table: Size, pins: List<Pin> }

// Returns whether two needs pin the same columns, whatever they ask of them.
pub fn Need.has_shape_of(self, other: Need) -> Bool {
  @table == other.table and @pins.map(pin => pin.column) == other.pins.map(pin => pin.column)
}

pub type Conclusion = equate(List<Equation>) | exists(Need)

pub data Rule {
  name: Text,
  line: Int,
  tables: List<Size>,  // The table that each variable ranges over.
  conditions: List<Condition>,
  conclusion: Conclusion,
}

pub fn Condition.fields(self) -> List<Field> {
  match self {
    :equal(left, :field(right)) | :different(left, :field(right)) => [left, right]
    :equal(field, :value(_)) | :different(field, :value(_)) | :known(field) => [field]
  }
}

pub fn Rule.column_of(self, field: Field) -> Column {
  Column { table: @tables[field.variable], column: field.column }
}

// Visits each value that the rule quotes, with the column that it's set against.
pub fn Rule.edit_quotes(edit self, visit: fn(Column, edit Value)) {
  for at in 0..@conditions.size {
    column = @column_of(@conditions[at].fields()[0])
    if edit @conditions[at] is :equal(_, :value(quote)) | :different(_, :value(quote)) {
      visit(column, edit quote)
    }
  }

  match edit @conclusion {
    :equate(equations) => for edit equation in equations {
      column = Column { table: @tables[equation.field.variable], column: equation.field.column }
      if edit equation.term is :value(quote) { visit(column, edit quote) }
    }
    :exists(need) => for edit pin in need.pins {
      column = Column { table: need.table, column: pin.column }
      if edit pin.term is :value(quote) { visit(column, edit quote) }
    }
  }
}

// Returns the columns whose values the rules ask of needed records.
pub fn asking_columns(all: [Rule]) -> Set<Column> {
  var columns = Set<Column>()
  for rule in all {
    :exists(need) = rule.conclusion else continue
    for pin in need.pins {
      :field(source) = pin.term else continue
      columns.add(Column { table: rule.tables[source.variable], column: source.column })
    }
  }

  columns
}

// Returns the columns in which a condition may take two blanks as equal.
pub fn compared_columns(all: [Rule]) -> Set<Column> {
  var columns = Set<Column>()
  for rule in all {
    for condition in rule.conditions {
      :equal(left, :field(right)) = condition else continue
      columns.extend([rule.column_of(left), rule.column_of(right)])
    }
  }

  columns
}
