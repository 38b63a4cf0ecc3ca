import ./samples { has_store, same_region, sample }

data Findings { reasons: List<(Cell, Cell, Cell)>, parties: List<(Cell, Cell)> }

// Lists each reason as its cell, its neighbor and its source, and each party to a contradiction as
// its cell and its neighbor.
fn findings(files: [Str], rules_text: Str) -> Findings {
  given = sample(files, rules_text)
  var records = Dataset(given.tables)
  pass = chase.run(given.rules, edit records)
  evidence = Evidence(pass, records)
  clashing = Set.of(pass.classes.leaders.filter(leader => pass.classes.has_clash(leader)))
  parties = contradictions(clashing, pass, records).flat_map(found => found.parties)
  Findings {
    reasons: evidence.reasons.map((cell, reason) => (cell, reason.step.neighbor, reason.source)),
    parties: parties.map(party => (party.step.cell, party.step.neighbor)),
  }
}

test "a reason leads through the blanks that passed the value on" {
  expect findings(
    ["stores: code,region / S1,", "sales: store,region / S1, / S1,North"],
    same_region,
  ) == Findings { reasons: [(1, 5, 5), (3, 1, 5)], parties: [] }
}

test "a reason doesn't rest on the value that it explains" {
  rules_text = `
    rule "shortcut" for a in t where a.x = "v" then a.x = a.w
    rule "long way" for a in t then a.x = a.y and a.y = a.z
    `
  expect findings(["t: x,y,z,w / ,,v,v"], rules_text).reasons == [(1, 2, 2), (0, 1, 2)]
}

test "a value that's copied to a placeholder is traced to the input" {
  expect findings(["stores: code", "sales: store / S9"], has_store).reasons == [(1, 2, 0)]
}

test "a contradiction has both values and the blank between them" {
  expect findings(
    ["stores: code,region / S1,", "sales: store,region / S1,North / S1,South"],
    same_region,
  ).parties == [(3, 1), (1, 3), (5, 1)]
}
