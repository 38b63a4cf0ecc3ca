// The proofs stop at the changes that are handed to the csv library. This reads back the files that
// it makes of them, for awkward texts in each layout.
import csv
import ./report { Report }
import ./samples

table Content  | text: Str {
  empty        | ""
  spaces       | "  "
  plain        | "a"
  padded       | " a "
  separators   | "a,b;c|d\te"
  quoted       | "\"a\""
  two_lines    | "a\nb"
  ends_in_line | "a\r\n"
  formula      | "=1+1"
  accented     | "é"
}

table Separator | text: Str {
  comma         | ","
  semicolon     | ";"
  tab           | "\t"
  bar           | "|"
}

data Line { key: Content, x: Content, y: Content, has_quotes: Bool, has_gap: Bool }
data Layout { separator: Separator, is_crlf: Bool, has_bom: Bool, has_last_break: Bool }

type Lines = List<Line> where it.size <= 6

fn written(layout: Layout, lines: [Line]) -> Text {
  line_break = if layout.is_crlf { "\r\n" } else { "\n" }
  var text = if layout.has_bom { "\u{feff}" } else { "" }
  text.add(["key", "x", "y"].join(layout.separator.text))
  for line in lines {
    cells = [line.key, line.x, line.y].map(content => {
      is_bare = content is :empty | :spaces | :plain | :padded | :formula | :accented
      if is_bare and not line.has_quotes { return "{content.text}" }
      "\"{content.text.replace("\"", "\"\"")}\""
    })

    text.add(line_break + cells.join(layout.separator.text))
    if line.has_gap { text.add(line_break) }
  }

  if layout.has_last_break { text.add(line_break) }
  text
}

const rules_text = `
  rule "copy" for a in t where a.x is known then a.y = a.x
  rule "need" for a in t where a.y is known then some b in t with b.key = a.y
  `

// Returns the file's separator, and the text of each file that's saved.
fn repair_of(text: Str, mark_name: Str? = none) -> (csv.Separator, Map<Text, Text>) {
  inputs = samples.load([("t", "{text}")], rules_text, mark_name)
  (inputs.tables[0].separator, Map.of(Report(inputs).files(false), file => (file.name, file.text)))
}

test "a repaired file reads back with its values, fills and placeholders, on the rows reported" (
  layout: Layout,
  lines: Lines,
) {
  (separator, saved) = repair_of(written(layout, lines))
  var rows = Map<Text, List<Text>>()
  var reader = csv.named_reader(saved["repaired/t.csv"], separator)
  while reader.next() { rows["{reader.row_number}"] = reader.row }

  var expected = List<List<Text>>(), fill_count = 0
  for line in lines {
    is_filled = line.y.text.is_blank() and not line.x.text.is_blank()
    fill_count += Int(is_filled)
    expected.push([line.key.text, line.x.text, if is_filled { line.x.text } else { line.y.text }])
  }

  for at, line in lines {
    y = copy expected[at][2]
    is_disputed = not line.x.text.is_blank() and y != line.x.text
    if y.is_blank() or is_disputed or expected.any(row => row[0] == y) { continue }
    expected.push([y, "", ""])
    fill_count += 1
  }

  // A disputed y asks for no key, and any row of the input will do for it.
  expect rows.values().first_items(lines.size) == expected[..lines.size]
  expect rows.values()[lines.size..].sorted() == expected[lines.size..].sorted()

  reasons = csv.rows(saved["reasons.csv"], ',')[1..]
  expect reasons.size == fill_count
  for reason in reasons {
    expect reader.names.find(reason[2]).map(at => rows[reason[1]][at][..]) == reason[3]
  }
}

test "marks land on their rows in each layout, and are all that's added" (
  layout: Layout,
  lines: Lines,
) {
  text = written(layout, lines)
  (separator, plain) = repair_of(text)
  before = csv.rows(text, separator)
  var expected = csv.rows(plain["repaired/t.csv"], separator), added_bytes = 0
  for at, edit row in expected {
    mark = match before.get(at) {
      none => "placeholder"
      some(_) if at == 0 => "how"
      some(typed) => if typed == row { "" } else { "filled" }
    }

    added_bytes += 1 + mark.size
    row.push(mark)
  }

  marked = repair_of(text, "how").1["repaired/t.csv"]
  expect csv.rows(marked, separator) == expected
  expect marked.size == plain["repaired/t.csv"].size + added_bytes
}
