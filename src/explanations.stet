// Puts the reasons and the contradictions into words.
part of report

// The summary is for a glance. contradictions.csv has them all.
const max_summarized = 10

fn Report.list_reasons(self, edit writer: csv.Writer) {
  writer.write_row(["table", "row", "column", "value", "source", "reason"])
  for cell in @blanks() {
    :known(value) = @repair.pass.readings[cell] else continue
    reason = @repair.reason_for(cell)
    var row = @address(cell)
    row.push(@inputs.values.text(value))
    row.push(@cell_name(reason.source))
    row.push(@explain(reason.step))
    writer.write_row(row)
  }
}

// Describes a step, and those before it as far as a cell that the reader can look up.
fn Report.explain(self, step: Step) -> Text {
  var text = @describe(step), cell = step.neighbor
  loop {
    cell = @repair.dataset.original(cell)
    :slot(id, _) = @repair.dataset.places[cell] else return text
    if @row_numbers[id] is not none { return text }

    earlier = @repair.reason_for(cell).step
    text.add("; that is the {@describe(earlier)}")
    cell = earlier.neighbor
  }
}

fn Report.describe(self, step: Step) -> Text {
  grounds = "by [{@inputs.rules[step.cause.rule].name}] on {@record_names(step.cause)}"
  if @repair.dataset.places[step.neighbor] is :stated(_) {
    return "same as the value stated {grounds}"
  }

  "same as {@cell_name(step.neighbor)} {grounds}"
}

fn Report.cell_name(self, cell: Cell) -> Text {
  match @repair.dataset.places[cell] {
    :slot(id, column) => "{@table_of(id).columns[column]} of {@record_name(id)}"
    :stated(rule) => "rule [{@inputs.rules[rule].name}]"
    :copied(original) => @cell_name(original)
  }
}

fn Report.list_contradictions(self, edit writer: csv.Writer) {
  writer.write_row(["contradiction", "value", "table", "row", "column", "reason"])
  for position, contradiction in @repair.contradictions {
    blanks = contradiction.parties.filter(party => party.value is none)
    for party in sides(contradiction).flat_map(side => side.1) + blanks {
      value = if party.value is some(given) { @inputs.values.text(given) } else { "" }
      var row: List<Text> = ["{position + 1}", value]
      row.append(@address(party.step.cell))
      row.push(@describe(party.step))
      writer.write_row(row)
    }
  }
}

// Groups the parties that have values. The rarest value comes first, as the likeliest mistake.
fn sides(contradiction: Contradiction) -> List<(Value, List<Party>)> {
  var by_value = Map<Value, List<Party>>()
  for party in contradiction.parties {
    if party.value is some(value) { by_value.get_or_insert(value, []).push(party) }
  }

  var all = by_value.into_list()
  all.sort_by(side => side.1.size)
  all
}

pub fn Report.has_contradictions(self) -> Bool { not @repair.contradictions.is_empty() }

// Returns the lines to show on the terminal.
pub fn Report.summary(self) -> List<Text> {
  blanks = @blanks()
  left = blanks.count(cell => @unknown_in(cell) is not none)
  contradictions = @repair.contradictions
  var lines: List<Text> = [
    "{(blanks.size - left).with_noun("cell", "cells")} filled",
    "{@placeholders.size.with_noun("placeholder", "placeholders")} created",
    "{left.with_noun("blank", "blanks")} left, standing for {@unknowns.size.with_noun("unknown", "unknowns")}",
    contradictions.size.with_noun("contradiction", "contradictions"),
  ]

  for position, contradiction in contradictions.first_items(max_summarized) {
    lines.push("  {position + 1}. {@summarize(contradiction)}")
  }

  if contradictions.size > max_summarized { lines.push("  The rest are in contradictions.csv.") }
  lines
}

fn Report.summarize(self, contradiction: Contradiction) -> Text {
  all = sides(contradiction)
  ends = [0, all.size - 1].map(at => {
    (value, parties) = all[at]
    others = parties.size - 1
    more = if others > 0 { " and {others} more" } else { "" }
    "\"{@inputs.values.text(value)}\" ({@cell_name(parties[0].step.cell)}{more})"
  })

  between = if all.size > 2 {
    " and {(all.size - 2).with_noun("other value", "other values")}"
  } else {
    ""
  }

  ends.join(" against ") + between
}
