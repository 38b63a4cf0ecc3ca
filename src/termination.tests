import ./samples { sample }

fn runaway_in(text: Str) -> Runaway? {
  given = sample(["staff: id,boss", "teams: lead,name"], text)
  find_runaway(given.rules, [2, 2])
}

fn bosses_are_staff(condition: Str) -> Text {
  "rule \"r\" for e in staff {condition} then some b in staff with b.id = e.boss"
}

test "a placeholder that needs another like it is a runaway" {
  expect runaway_in(bosses_are_staff(each("", "where e.id is known", "where e.boss = e.boss")))
    == Runaway { rule: 0, cause: Column { table: 0, column: 1 } }
}

test "a rule that only follows known values ends" {
  condition = each("e.boss is known", "e.id != e.boss", `e.boss = "Ann"`)
  expect runaway_in(bosses_are_staff("where {condition}")) is none
}

test "two rules may need each other's records, unless a new unknown goes round" {
  leads = `rule "a" for t in teams then some e in staff with e.id = t.lead`
  back = `rule "b" for e in staff then some t in teams with t.lead =`
  expect runaway_in("{leads} {back} e.id") is none
  expect runaway_in("{leads} {back} e.boss") is not none
}
