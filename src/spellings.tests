import ./parser
import ./samples { sample }

// Returns the rows as they're retyped, as in "7,East / 8,".
fn retyped(files: [Str], rules_text: Str) -> Text {
  given = sample(files, rules_text)
  rows = given.tables.flat_map(input => input.rows)
  rows
    .map(row => row.cells.map(cell => "{cell.map(value => given.values.text(value)) else ""}"))
    .map(texts => texts.join(","))
    .join(" / ")
}

test "a group's cells get its commonest spelling, and other cells stay" {
  expect retyped(["a: x,y / 07,07 / ,7", "b: z / 7.0 / 7.0 / 7"], "compare a.x, b.z ignoring zeros")
    == "7.0,07 / ,7 / 7.0 / 7.0 / 7.0"
}

test "a spelling's cells count together, whichever column has them" {
  expect retyped(["a: x,y / e,e / E, / E, / ,e"], "compare a.x, a.y ignoring case")
    == "e,e / e, / e, / ,e"
}

test "a tie goes to the first in code point order" {
  expect retyped([each("a: x / east / East", "a: x / East / east")], "compare a.x ignoring case")
    == "East / East"
}

test "a list's first text comes before any other spelling" {
  expect retyped(["a: x / e / e / EST / east"], `compare a.x ignoring case same "East", "E", "Est"`)
    == "East / East / East / East"
}

test "each group goes by its own cells and its own words" {
  expect retyped(
    ["a: x,y / e,E / e,E / E,e / 07,07 / 7,7"],
    "compare a.x ignoring case compare a.y ignoring case and zeros",
  ) == "e,E / e,E / e,E / 07,07 / 7,07"
}

test "a quoted value is read as the column that it's set against" {
  groups = `compare a.x ignoring case same "East", "E"`
  rules_text = `
    rule "1" for r in a where r.x = "{}" and r.x != "{}" and r.y = "e" then r.y = "e" and r.x = "{}"
    rule "2" for r in b then some s in a with s.y = "e" and s.x = "{}"
    `
  var given = sample(["b: x,y", "a: x,y"], rules_text.replace("\{}", "e") + groups)
  expected = parser.parse(rules_text.replace("\{}", "East"), given.tables, edit given.values)
  expect given.rules == expected.rules
}
