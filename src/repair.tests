import ./samples { has_store_in_region, one_region_per_code, same_region, sample, show }

// Returns the records, and then each contradiction's values in brackets.
fn repaired(files: [Str], rules_text: Str) -> Text {
  given = sample(files, rules_text)
  result = run(given.rules, given.tables)
  var text =
    show(given.values, result.dataset, result.pass.readings, result.pass.placeholders.keys())
  for found in result.contradictions {
    texts =
      found.parties.filter_map(party => party.value).map(value => "{given.values.text(value)}")
    text.add(" [{Set.of(texts).keys().sorted().join(" ")}]")
  }

  text
}

// In a table of a, b, gate, x and y, x is equated with a at once, and with b a round later.
const late_dispute = `
  rule "early" for r in t then r.x = r.a and r.gate = "open"
  rule "late" for r in t where r.gate = "open" then r.x = r.b
  rule "consequence" for r in t where r.x = "North" then r.y = "cold"

  `

test "a value that's disputed later leaves no consequences" {
  expect repaired(["t: a,b,gate,x,y / North,South,,,"], late_dispute)
    == "North,South,open,!1,?2 [North South]"
  expect repaired(["t: a,b,gate,x,y / North,North,,,"], late_dispute)
    == "North,North,open,North,cold"
}

test "nor does it leave a contradiction of its making" {
  rules_text = late_dispute + `rule "warm" for r in t then r.y = "warm"`
  expect repaired(["t: a,b,gate,x,y / North,South,,,"], rules_text)
    == "North,South,open,!1,warm [North South]"
}

test "a blank whose value would contradict itself stays blank, and is reported" {
  rules_text = `
    rule "1" for r in t then r.x = r.a
    rule "2" for r in t where r.x = "North" then r.x = r.b
    `
  expect repaired(["t: a,b,x / North,South,"], rules_text) == "North,South,!1 [North South]"
}

test "a blank whose value would link it to two such blanks makes their contradictions one" {
  rules_text = `
    rule "1" for r in t then r.x = r.a and r.y = r.b and r.z = "North" and r.gate = "open"
    rule "2" for r in t where r.x = "North" then r.x = "South"
    rule "3" for r in t where r.y = "North" then r.y = "West"
    rule "4" for r in t where r.gate = "open" then r.door = "open"
    rule "5" for r in t where r.door = "open" and r.z is known then r.z = r.x and r.z = r.y
    `
  expect repaired(["t: a,b,gate,door,x,y,z / North,North,,,,,"], rules_text)
    == "North,North,open,open,!1,!1,!1 [North South West]"
}

// y's dispute is of x's making. That only shows once z's contradiction has taken x in.
test "a blank that such a contradiction takes in leaves no contradiction of its making" {
  rules_text = `
    rule "1" for r in t then r.x = "North" and r.y = r.a
    rule "2" for r in t where r.x is known then r.y = "West"
    rule "3" for r in t where r.x = r.a then r.z = "South"
    rule "4" for r in t where r.z is known then r.x = r.z
    `
  expect repaired(["t: a,x,y,z / North,,,"], rules_text) == "North,!1,North,!1 [North South]"
}

test "values that clash only by way of placeholders leave one placeholder, with neither" {
  expect repaired(
    ["stores: code,region", "sales: store,region / S9,North / S9,South"],
    has_store_in_region + same_region,
  ) == "S9,North / S9,South + S9,!1 [North South]"
}

test "a dispute in each new placeholder doesn't make them go on for ever" {
  rules_text = `
    rule "1" for r in t then some s in t with s.a = r.b and s.b = "X"
    rule "2" for r in t then r.b = "Y"
    `
  expect repaired(["t: a,b / k,Y"], rules_text) == "k,Y + Y,!1 [X Y]"
}

// If each placeholder's a were a new unknown, the next would be made for it.
test "nor does a cell that a dispute leaves out of each new placeholder" {
  rules_text = `
    rule "1" for r in t then some s in t with s.a = r.b and s.b = r.a
    rule "2" for r in t then r.b = "X" and r.b = "Y"
    `
  given = sample(["t: a,b / ,"], rules_text)
  expect run(given.rules, given.tables).pass.placeholders.size <= 2
}

// The dataset keeps the placeholders of every pass, so this fails if each row costs a new start.
test "repeating the sales doesn't make the repair try more placeholders" (says_west: [Bool; 3]) {
  rows = says_west.map(is_west => if is_west { " / S1,West" } else { " / S1,East" }).join("")
  stores = each("stores: code,region", "stores: code,region / S1,", "stores: code,region / S1,East")
  rules_text = has_store_in_region + each("", one_region_per_code) + each("", same_region)
  tried = [2, 6].map(count => {
    given = sample([stores, "sales: store,region{rows.repeat(count)}"], rules_text)
    result = run(given.rules, given.tables)
    result.dataset.records.size - result.dataset.input_count
  })

  expect tried[0] == tried[1]
}

// The tests below are about linked blanks that a condition compares. In a table of k, x, y, a and
// b, k links the blanks in x.

const linked_by_k = `
  rule "link" for r in t, s in t where r.k = s.k then r.x = s.x
  rule "consequence" for r in t, s in t where r.x = s.x then r.y = s.y

  `

test "a disputed blank still equals itself, but not another of its own record" {
  rules_text = `
    rule "1" for r in t then r.x = r.a and r.x = r.b and r.x = r.y
    rule "2" for r in t, s in t where r.x = s.x then r.same = "yes"
    rule "3" for r in t where r.x = r.y then r.other = "yes"
    `
  expect repaired(["t: a,b,x,y,same,other / North,South,,,,"], rules_text)
    == "North,South,!1,!1,yes,?2 [North South]"
}

test "no record is created for two disputed blanks" {
  rules_text = `
    rule "link" for r in t, s in t then r.x = s.x and r.gate = "open"
    rule "late" for r in t where r.gate is known then r.x = r.a
    rule "pair" for r in t, s in t where r.x = s.x and r.a != s.a then some p in pairs with p.a = r.a
    `
  expect repaired(["t: a,gate,x / North,, / South,,", "pairs: a"], rules_text)
    == "North,open,!1 / South,open,!1 [North South]"
}

test "a contradiction that rests on its own blanks being equal is reported, and fills nothing" {
  own = `rule "own" for r in t, s in t where r.x = s.x and r.a != s.a then r.x = r.a`
  expect repaired(["t: k,x,y,a / 1,,Ann,North / 1,,,South"], linked_by_k + own)
    == "1,!1,Ann,North / 1,!1,?2,South [North South]"
}

// y is filled from b at once, and disputed a round before x is.
test "nor does their being equal leave another contradiction" {
  rules_text = linked_by_k + `
    rule "y" for r in t then r.y = r.b
    rule "gate" for r in t, s in t where r.x = s.x and r.a != s.a then r.gate = "open"
    rule "own" for r in t where r.gate is known then r.x = r.a
    `
  expect repaired(["t: k,x,y,a,b,gate / 1,,,North,Ann, / 1,,,South,Bob,"], rules_text)
    == "1,!1,Ann,North,Ann,?2 / 1,!1,Bob,South,Bob,?3 [North South]"
}

// x is only disputed while z is filled, and z turns out to be disputed.
test "blanks match again once their dispute has cleared up" {
  rules_text = linked_by_k + `
    rule "z" for r in t then r.z = "on"
    rule "x" for r in t where r.z is known then r.x = r.a and r.gate = "open"
    rule "late" for r in t where r.gate is known then r.z = "off"
    `
  expect repaired(["t: k,x,y,a,z,gate / 1,,Ann,North,, / 1,,,South,,"], rules_text)
    == "1,?1,Ann,North,!2,?3 / 1,?1,Ann,South,!4,?5 [off on] [off on]"
}

// While x is held, y's blanks are neither linked nor filled, so their hold seems to do nothing.
test "so do those that only their being equal links or fills" {
  rules_text = linked_by_k + `
    rule "z" for r in t then r.z = "on"
    rule "gate" for r in t where r.z is known then r.gate = "open"
    rule "door" for r in t where r.gate is known then r.door = "open"
    rule "late" for r in t where r.door is known then r.z = "off" and r.x = r.a and r.y = r.a
    rule "w" for r in t, s in t where r.y = s.y then r.w = s.w
    `
  header = "t: k,x,y,w,a,z,gate,door"
  expect repaired(["{header} / 1,,,v,North,,, / 1,,,,South,,,"], rules_text)
    == "1,?1,?2,v,North,!3,?4,?5 / 1,?1,?2,v,South,!6,?7,?8 [off on] [off on]"
  expect repaired(["{header} / 1,,Ann,v,North,,, / 1,,,,South,,,"], rules_text)
    == "1,?1,Ann,v,North,!2,?3,?4 / 1,?1,Ann,v,South,!5,?6,?7 [off on] [off on]"
}
