import ./samples { has_store, same_region, sample }

fn report_on(files: [Str], rules_text: Str) -> Report {
  given = sample(files, rules_text)
  Report(Inputs { values: given.values, tables: given.tables, rules: given.rules })
}

fn Report.lines(self, name: Str, show_unknowns: Bool = false) -> List<Text> {
  all = @files(show_unknowns)
  file = all.first_where(each => each.name == name) else panic("no file is named {name}")
  file.text.lines().map(line => "{line}")
}

fn shops() -> Report {
  report_on(
    ["stores: code,region / S1,North / S2,East", "sales: store,region / S1, / S2,West / S2, / S9,"],
    has_store + same_region,
  )
}

test "the repaired files have the fills and the placeholders" {
  expect shops().lines("repaired/stores.csv") == ["code,region", "S1,North", "S2,East", "S9,"]
  expect shops().lines("repaired/sales.csv")
    == ["store,region", "S1,North", "S2,West", "S2,", "S9,"]
  expect shops().lines("placeholders.csv")[1..] == ["stores,4,every sale has a store,sales row 5"]
}

test "linked blanks share a name" {
  expect shops().lines("unknowns.csv")[1..]
    == ["stores,4,region,?1,", "sales,4,region,?2,1", "sales,5,region,?1,"]
  expect shops().lines("repaired/sales.csv", show_unknowns: true)[3..] == ["S2,?2", "S9,?1"]
}
