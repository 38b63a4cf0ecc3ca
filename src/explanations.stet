// Puts the reasons and the contradictions into words.
part of report

// The summary is for a glance. contradictions.csv has them all.
const max_summarized = 10

// Describes a step, and those before it as far as a cell that the reader can look up.
fn Report.explain(self, step: Step) -> Text {
  claim terminates

  var text = @describe(step), cell = step.neighbor
  loop {
    spec original = @repair.dataset.original(cell)

    decreases if @repair.dataset.given.get(original) is some(none) {
      (@repair.evidence.reasons.position(original) else 0) + 1
    } else {
      0
    }

    cell = @repair.dataset.original(cell)
    :slot(id, _) = @repair.dataset.places[cell] else return text
    if @row_numbers[id] is not none { return text }

    earlier = @repair.reason_for(cell).step
    text.add("; that is the {@describe(earlier)}")
    cell = earlier.neighbor
  }
}

fn Report.describe(self, step: Step) -> Text {
  grounds = "by [{@inputs.rules[step.cause.rule].name}] on {@record_names(step.cause)}"
  if @repair.dataset.places[step.neighbor] is :stated(_) {
    return "same as the value stated {grounds}"
  }

  "same as {@cell_name(step.neighbor)} {grounds}"
}

fn Report.cell_name(self, cell: Cell) -> Text {
  match @repair.dataset.places[@repair.dataset.original(cell)] {
    :slot(id, column) => "{@table_of(id).columns[column]} of {@record_name(id)}"
    :stated(rule) => "rule [{@inputs.rules[rule].name}]"
    :copied(_) => panic("a copy is of a record's cell")
  }
}

// Returns a party's value as its own cell or rule spells it.
fn Report.own_spelling(self, step: Step, value: Value) -> Value {
  claim @inputs.spellings.is_spelling_of(value, result, @repair.dataset.column_of(@home_of(step)))

  dataset = @repair.dataset
  column = dataset.column_of(@home_of(step))
  if not @inputs.spellings.is_grouped(column) { return value }

  typed: List<Value> = if dataset.places[step.cell] is :slot(id, _) {
    row = id - dataset.starts[column.table]
    [@inputs.spellings.typed_columns[column][row] else panic("the cell has a value")]
  } else {
    @quotes_for(step.neighbor, step.cause)
  }

  typed.first_where(spelling => @inputs.spellings.value_of(column, spelling) == value)
    else panic("a party's value was typed in its cell or its rule")
}

// Returns a party's own cell or, for a value that a rule states, the cell that it's stated for.
// That's the only one that it's linked to.
fn Report.home_of(self, step: Step) -> Cell {
  if @repair.dataset.places[step.cell] is :stated(_) { step.neighbor } else { step.cell }
}

// Returns the values that a match's rule states for a cell, as they were typed.
fn Report.quotes_for(self, cell: Cell, cause: Match) -> List<Value> {
  dataset = @repair.dataset
  terms = match @inputs.spellings.typed_rules[cause.rule].conclusion {
    :equate(equations) =>
      equations.filter(each => dataset.cell(cause, each.field) == cell).map(each => each.term)
    :exists(need) =>
      need.pins.filter(pin => pin.column == dataset.column_of(cell).column).map(pin => pin.term)
  }

  terms.filter_map(term => if term is :value(quote) { quote } else { none })
}

// Groups the parties that have values. The rarest value comes first, as the likeliest mistake.
fn sides(contradiction: Contradiction) -> List<(Value, List<Party>)> {
  var by_value = Map<Value, List<Party>>()
  for party in contradiction.parties {
    if party.value is some(value) { by_value.get_or_insert(value, []).push(party) }
  }

  var all = by_value.into_list()
  all.sort_by(side => side.1.size)
  all
}

pub fn Report.has_contradictions(self) -> Bool {
  claim result == any cell in 0..@repair.pass.readings.size { @repair.pass.classes.clashes(cell) }

  not @repair.contradictions.is_empty()
}

// Returns the lines to show on the terminal.
pub fn Report.summary(self) -> List<Text> {
  blanks = @blanks()
  left = blanks.count(cell => @unknown_in(cell) is not none)
  contradictions = @repair.contradictions
  var lines: List<Text> = [
    "{(blanks.size - left).with_noun("cell", "cells")} filled",
    "{@placeholders.size.with_noun("placeholder", "placeholders")} created",
    "{left.with_noun("blank", "blanks")} left, standing for {@unknowns.size.with_noun("unknown", "unknowns")}",
    contradictions.size.with_noun("contradiction", "contradictions"),
  ]

  for position, contradiction in contradictions.first_items(max_summarized) {
    lines.push("  {position + 1}. {@summarize(contradiction)}")
  }

  if contradictions.size > max_summarized { lines.push("  The rest are in contradictions.csv.") }
  lines
}

fn Report.summarize(self, contradiction: Contradiction) -> Text {
  all = sides(contradiction)
  ends = [0, all.size - 1].map(at => {
    (value, parties) = all[at]
    others = parties.size - 1
    more = if others > 0 { " and {others} more" } else { "" }
    step = parties[0].step
    "\"{@inputs.values.text(@own_spelling(step, value))}\" ({@cell_name(step.cell)}{more})"
  })

  between = if all.size > 2 {
    " and {(all.size - 2).with_noun("other value", "other values")}"
  } else {
    ""
  }

  ends.join(" against ") + between
}
