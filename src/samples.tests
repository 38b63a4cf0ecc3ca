// Builds the inputs of the other modules' tests from text, and turns their results back into text.
import csv
import ./classes { Reading }
import ./dataset { Dataset, RecordId }
import ./parser
import ./report { Inputs, Report }
import ./spellings
import ./tables { Table }
import ./values { Values }

// Each file is given as its table's name and its text.
pub fn load(files: [(Str, Text)], rules_text: Str, mark_name: Str? = none) -> Inputs {
  var values = Values(), inputs = List<Table>()
  for (name, text) in files {
    inputs.push(tables.parse("{name}.csv", text, edit values, mark_name) catch e { panic("{e}") })
  }

  var parsed = parser.parse(rules_text, inputs, edit values)
  spelled = spellings.unify(parsed.groups, edit inputs, edit parsed.rules, values)
  Inputs { values, tables: inputs, rules: parsed.rules, spellings: spelled }
}

// Each file is written on one line, as in "stores: code,region / S1,North".
pub fn sample(files: [Str], rules_text: Str, mark_name: Str? = none) -> Inputs {
  texts = files.map(file => {
    (name, some(rows)) = file.cut_text(": ") else panic("a file starts with its name")
    (name, rows.replace(" / ", "\n") + "\n")
  })

  load(texts, rules_text, mark_name)
}

// Writes the input's records and then the placeholders, as in "S1,North / S2,?1 + S9,?2". Blanks
// are numbered as they appear, after a ! if they're disputed.
pub fn show(
  values: Values,
  dataset: Dataset,
  readings: [Reading],
  placeholders: [RecordId] = [],
) -> Text {
  var names = Set<Reading>(), text = ""
  for id in List<RecordId>.filled_by(dataset.input_count, id => id) + placeholders {
    if id > 0 {
      text.add(if id < dataset.input_count { " / " } else { " + " })
    }

    cells = dataset.records[id].row(readings).map(reading => {
      if reading.at_face_value() is :known(value) { return "{values.text(value)}" }
      names.add(reading)
      number = (names.position(reading) else panic("it was just added")) + 1
      if reading is :disputed(_) { "!{number}" } else { "?{number}" }
    })

    text.add(cells.join(","))
  }

  text
}

pub fn report_on(files: [Str], rules_text: Str) -> Report { Report(sample(files, rules_text)) }

// Returns the lines of one of the files that the report saves.
pub fn lines(report: Report, name: Str, show_unknowns: Bool = false) -> List<Text> {
  all = report.files(show_unknowns)
  file = all.first_where(each => each.name == name) else panic("no file is named {name}")
  file.text.lines().map(line => "{line}")
}

// Returns the lines of contradictions.csv that have a row, without their reasons.
pub fn parties(report: Report) -> List<Text> {
  rows = csv.rows(lines(report, "contradictions.csv")[1..].join("\n"), ',')
  rows.filter(row => row[3] != "").map(row => row[..5].join(",")).sorted()
}

// Returns the summary that a run should print. `details` are the lines under its last count.
pub fn summary(
  filled: Str,
  created: Str,
  left: Str,
  contradictions: Str = "0 contradictions",
  details: [Str] = [],
) -> Text {
  "{filled} filled\n{created} created\n{left}\n{contradictions}\n"
    + details.map(line => "  {line}\n").join("")
}

pub fn summary_of(report: Report) -> Text { report.summary().map(line => "{line}\n").join("") }

pub const same_region = `
  rule "same store means same region"
    for sale in sales, store in stores
    where sale.store = store.code
    then sale.region = store.region

  `

pub const has_store = `
  rule "every sale has a store"
    for sale in sales
    then some store in stores with store.code = sale.store

  `

pub const has_store_in_region = `
  rule "every sale has a store in its region"
    for sale in sales
    then some store in stores with store.code = sale.store and store.region = sale.region

  `

pub const one_region_per_code = `
  rule "one region per code"
    for a in stores, b in stores where a.code = b.code then a.region = b.region

  `

pub const refund_in_region = `
  rule "a refund is in its sale's region"
    for refund in refunds, sale in sales
    where refund.sale = sale.id
    then refund.region = sale.region

  `

pub const region_and_store = `
  rule "region" for s in sales, t in stores where s.store = t.code then s.region = t.region
  rule "has store" for s in sales where s.store is known then some t in stores with t.code = s.store

  `
