// Checks which cells end in a contradiction, and that a disputed value leaves no consequences.
// askers.tests has the cells that are drawn in by asking a needed record for a value.
import server/scenarios { CommandResult, read_file, run_command, write_file }
import ./main { with_tool }
import ./samples {
  has_store_in_region, lines, one_region_per_code, parties, report_on, same_region, sample, show,
  summary, summary_of,
}

// Returns the records, and then each contradiction's values in brackets.
fn repaired(files: [Str], rules_text: Str) -> Text {
  given = sample(files, rules_text)
  result = run(given.rules, given.tables)
  var text =
    show(given.values, result.dataset, result.pass.readings, result.pass.placeholders.keys())
  for found in result.contradictions {
    texts =
      found.parties.filter_map(party => party.value).map(value => "{given.values.text(value)}")
    text.add(" [{Set.of(texts).keys().sorted().join(" ")}]")
  }

  text
}

// In a table of a, b, gate, x and y, x is equated with a at once, and with b a round later.
const late_dispute = `
  rule "early" for r in t then r.x = r.a and r.gate = "open"
  rule "late" for r in t where r.gate = "open" then r.x = r.b
  rule "consequence" for r in t where r.x = "North" then r.y = "cold"

  `

test "a value that's disputed later leaves no consequences" {
  expect repaired(["t: a,b,gate,x,y / North,South,,,"], late_dispute)
    == "North,South,open,!1,?2 [North South]"
  expect repaired(["t: a,b,gate,x,y / North,North,,,"], late_dispute)
    == "North,North,open,North,cold"
}

test "a value that's disputed later leaves no contradiction of its making" {
  rules_text = late_dispute + `rule "warm" for r in t then r.y = "warm"`
  expect repaired(["t: a,b,gate,x,y / North,South,,,"], rules_text)
    == "North,South,open,!1,warm [North South]"
}

test "a blank whose value would contradict itself stays blank, and is reported" {
  rules_text = `
    rule "1" for r in t then r.x = r.a
    rule "2" for r in t where r.x = "North" then r.x = r.b
    `
  expect repaired(["t: a,b,x / North,South,"], rules_text) == "North,South,!1 [North South]"
}

test "a rule still fills the other rows, beside one whose fill would contradict itself" {
  report = report_on(
    ["sales: id,said,moved,region / 1,North,South, / 2,East,South, / 3,North,,"],
    `
      rule "said" for s in sales then s.region = s.said
      rule "moved" for s in sales where s.region = "North" then s.region = s.moved
      `,
  )
  expect lines(report, "repaired/sales.csv")[1..]
    == ["1,North,South,", "2,East,South,East", "3,North,North,North"]
  expect summary_of(report)
    == summary(
      "3 cells",
      "0 placeholders",
      "1 blank left, standing for 1 unknown",
      "1 contradiction",
      [`1. "North" (said of sales row 2) against "South" (moved of sales row 2)`],
    )
}

test "a blank whose value would link two self-contradicting blanks makes their contradictions one" {
  rules_text = `
    rule "1" for r in t then r.x = r.a and r.y = r.b and r.z = "North" and r.gate = "open"
    rule "2" for r in t where r.x = "North" then r.x = "South"
    rule "3" for r in t where r.y = "North" then r.y = "West"
    rule "4" for r in t where r.gate = "open" then r.door = "open"
    rule "5" for r in t where r.door = "open" and r.z is known then r.z = r.x and r.z = r.y
    `
  expect repaired(["t: a,b,gate,door,x,y,z / North,North,,,,,"], rules_text)
    == "North,North,open,open,!1,!1,!1 [North South West]"
}

// y's dispute is of x's making. That only shows once z's contradiction has taken x in.
test "a blank that's drawn into a self-contradiction leaves no contradiction of its making" {
  rules_text = `
    rule "1" for r in t then r.x = "North" and r.y = r.a
    rule "2" for r in t where r.x is known then r.y = "West"
    rule "3" for r in t where r.x = r.a then r.z = "South"
    rule "4" for r in t where r.z is known then r.x = r.z
    `
  expect repaired(["t: a,x,y,z / North,,,"], rules_text) == "North,!1,North,!1 [North South]"
}

test "values that clash only by way of placeholders leave one placeholder, with neither" {
  expect repaired(
    ["stores: code,region", "sales: store,region / S9,North / S9,South"],
    has_store_in_region + same_region,
  ) == "S9,North / S9,South + S9,!1 [North South]"
}

test "a dispute in each new placeholder doesn't make them go on for ever" {
  rules_text = `
    rule "1" for r in t then some s in t with s.a = r.b and s.b = "X"
    rule "2" for r in t then r.b = "Y"
    `
  expect repaired(["t: a,b / k,Y"], rules_text) == "k,Y + Y,!1 [X Y]"
}

// If each placeholder's a were a new unknown, the next would be made for it.
test "a cell that a dispute leaves out of each new placeholder doesn't make them go on for ever" {
  rules_text = `
    rule "1" for r in t then some s in t with s.a = r.b and s.b = r.a
    rule "2" for r in t then r.b = "X" and r.b = "Y"
    `
  given = sample(["t: a,b / ,"], rules_text)
  expect run(given.rules, given.tables).pass.placeholders.size <= 2
}

// The dataset keeps the placeholders of every pass, so this fails if each row costs a new start.
test "repeating the sales doesn't make the repair try more placeholders" (says_west: [Bool; 3]) {
  rows = says_west.map(is_west => if is_west { " / S1,West" } else { " / S1,East" }).join("")
  stores = each("stores: code,region", "stores: code,region / S1,", "stores: code,region / S1,East")
  rules_text = has_store_in_region + each("", one_region_per_code) + each("", same_region)
  tried = [2, 6].map(count => {
    given = sample([stores, "sales: store,region{rows.repeat(count)}"], rules_text)
    result = run(given.rules, given.tables)
    result.dataset.records.size - result.dataset.input_count
  })

  expect tried[0] == tried[1]
}

// The tests below are about a wrong key, whose contradictions only show while a blank is filled.

const one_store_per_key = `
  rule "same code" for a in stores, b in stores where a.code = b.code
    then a.name = b.name and a.phone = b.phone
  rule "same phone" for a in stores, b in stores where a.phone = b.phone then a.code = b.code
  rule "same name" for a in stores, b in stores where a.name = b.name then a.code = b.code

  `

// Row 3 should have the code S1.
const miscoded = "stores: code,name,phone / S1,,P1 / S2,Harbour,P1 / S2,,P2 / ,Market,P2"

fn miscoded_summary(filled: Str, left: Str) -> Text {
  summary(filled, "0 placeholders", left, "3 contradictions", [
    `1. "S1" (code of stores row 2) against "S2" (code of stores row 3 and 1 more)`,
    `2. "Harbour" (name of stores row 3) against "Market" (name of stores row 5)`,
    `3. "P1" (phone of stores row 3) against "P2" (phone of stores row 4)`,
  ])
}

test "a blank that a contradiction lists stays blank, and has its number among the unknowns" {
  report = report_on(["{miscoded} / ,,P2"], one_store_per_key)
  expect lines(report, "repaired/stores.csv")[5] == ",,P2"
  expect lines(report, "reasons.csv")[1..].is_empty()
  expect lines(report, "unknowns.csv")[1..] == [
    "stores,2,name,?1,",
    "stores,4,name,?2,2",
    "stores,5,code,?3,1",
    "stores,6,code,?3,1",
    "stores,6,name,?2,2",
  ]

  expect summary_of(report) == miscoded_summary("0 cells", "5 blanks left, standing for 3 unknowns")
}

test "contradictions that share a cell are one" {
  report = report_on(["{miscoded} / ,,P2"], one_store_per_key)
  expect summary_of(report) == miscoded_summary("0 cells", "5 blanks left, standing for 3 unknowns")
  expect parties(report) == [
    "1,,stores,5,code",
    "1,,stores,6,code",
    "1,S1,stores,2,code",
    "1,S2,stores,3,code",
    "1,S2,stores,4,code",
    "2,,stores,4,name",
    "2,,stores,6,name",
    "2,Harbour,stores,3,name",
    "2,Market,stores,5,name",
    "3,P1,stores,3,phone",
    "3,P2,stores,4,phone",
  ]
}

test "a wrong code makes three contradictions, even when no blank could take a name" {
  report = report_on([miscoded], one_store_per_key)
  expect summary_of(report) == miscoded_summary("0 cells", "3 blanks left, standing for 3 unknowns")
}

test "a store that a wrong code doesn't reach is still filled" {
  report = report_on(["{miscoded} / ,,P2 / S3,Station,P3 / ,,P3"], one_store_per_key)
  expect lines(report, "repaired/stores.csv")[5..] == [",,P2", "S3,Station,P3", "S3,Station,P3"]
  expect summary_of(report) == miscoded_summary("2 cells", "5 blanks left, standing for 3 unknowns")
}

test "a listed value meets its own record's conditions, and a listed blank doesn't" {
  stores = "stores: code,name,phone,kind / S1,,P1,shop / S2,Harbour,P1,shop / S2,,P2,shop"
    + " / ,Market,P2, / ,,P2,"
  markets = `rule "markets" for a in stores where a.name = "Market" then a.kind = "open air"`
  report = report_on([stores], one_store_per_key + markets)
  expect lines(report, "repaired/stores.csv")[4..] == [",Market,P2,open air", ",,P2,"]
  expect summary_of(report) == miscoded_summary("1 cell", "6 blanks left, standing for 4 unknowns")
}

test "every blank of the stores is filled when no code is wrong" {
  mended = miscoded.replace("S2,Harbour", "S1,Harbour")
  expect summary_of(report_on(["{mended} / ,,P2"], one_store_per_key))
    == summary("5 cells", "0 placeholders", "0 blanks left, standing for 0 unknowns")
}

// The tests below are about linked blanks that a condition compares. In a table of k, x, y, a and
// b, k links the blanks in x.

const linked_by_k = `
  rule "link" for r in t, s in t where r.k = s.k then r.x = s.x
  rule "consequence" for r in t, s in t where r.x = s.x then r.y = s.y

  `

test "a disputed blank still equals itself, but not another of its own record" {
  rules_text = `
    rule "1" for r in t then r.x = r.a and r.x = r.b and r.x = r.y
    rule "2" for r in t, s in t where r.x = s.x then r.same = "yes"
    rule "3" for r in t where r.x = r.y then r.other = "yes"
    `
  expect repaired(["t: a,b,x,y,same,other / North,South,,,,"], rules_text)
    == "North,South,!1,!1,yes,?2 [North South]"
}

test "no record is created for two disputed blanks" {
  rules_text = `
    rule "link" for r in t, s in t then r.x = s.x and r.gate = "open"
    rule "late" for r in t where r.gate is known then r.x = r.a
    rule "pair" for r in t, s in t where r.x = s.x and r.a != s.a then some p in pairs with p.a = r.a
    `
  expect repaired(["t: a,gate,x / North,, / South,,", "pairs: a"], rules_text)
    == "North,open,!1 / South,open,!1 [North South]"
}

test "a contradiction that rests on its own blanks being equal is reported, and fills nothing" {
  own = `rule "own" for r in t, s in t where r.x = s.x and r.a != s.a then r.x = r.a`
  expect repaired(["t: k,x,y,a / 1,,Ann,North / 1,,,South"], linked_by_k + own)
    == "1,!1,Ann,North / 1,!1,?2,South [North South]"
}

test "equal blanks still fill where they agree, beside two whose being equal is contradicted" {
  sales = "sales: id,store,region,manager,said / 1,S1,,Ann,North / 2,S1,,,South / 3,S2,,Bob,East"
    + " / 4,S2,,,East"
  report = report_on([sales], `
    rule "store" for a in sales, b in sales where a.store = b.store then a.region = b.region
    rule "manager" for a in sales, b in sales where a.region = b.region then a.manager = b.manager
    rule "said" for a in sales, b in sales where a.region = b.region and a.id != b.id
      then a.region = a.said
    `)
  expect lines(report, "repaired/sales.csv")[1..]
    == ["1,S1,,Ann,North", "2,S1,,,South", "3,S2,East,Bob,East", "4,S2,East,Bob,East"]
  expect summary_of(report)
    == summary(
      "3 cells",
      "0 placeholders",
      "3 blanks left, standing for 2 unknowns",
      "1 contradiction",
      [`1. "North" (said of sales row 2) against "South" (said of sales row 3)`],
    )
}

// y is filled from b at once, and disputed a round before x is.
test "blanks whose being equal puts them in dispute leave no other contradiction by it" {
  rules_text = linked_by_k + `
    rule "y" for r in t then r.y = r.b
    rule "gate" for r in t, s in t where r.x = s.x and r.a != s.a then r.gate = "open"
    rule "own" for r in t where r.gate is known then r.x = r.a
    `
  expect repaired(["t: k,x,y,a,b,gate / 1,,,North,Ann, / 1,,,South,Bob,"], rules_text)
    == "1,!1,Ann,North,Ann,?2 / 1,!1,Bob,South,Bob,?3 [North South]"
}

// x is only disputed while z is filled, and z turns out to be disputed.
test "blanks match again once their dispute has cleared up" {
  rules_text = linked_by_k + `
    rule "z" for r in t then r.z = "on"
    rule "x" for r in t where r.z is known then r.x = r.a and r.gate = "open"
    rule "late" for r in t where r.gate is known then r.z = "off"
    `
  expect repaired(["t: k,x,y,a,z,gate / 1,,Ann,North,, / 1,,,South,,"], rules_text)
    == "1,?1,Ann,North,!2,?3 / 1,?1,Ann,South,!4,?5 [off on] [off on]"
}

// While x is held, y's blanks are neither linked nor filled, so their hold seems to do nothing.
test "a dispute that clears up gives back the links and fills that rested on its equal blanks" {
  rules_text = linked_by_k + `
    rule "z" for r in t then r.z = "on"
    rule "gate" for r in t where r.z is known then r.gate = "open"
    rule "door" for r in t where r.gate is known then r.door = "open"
    rule "late" for r in t where r.door is known then r.z = "off" and r.x = r.a and r.y = r.a
    rule "w" for r in t, s in t where r.y = s.y then r.w = s.w
    `
  header = "t: k,x,y,w,a,z,gate,door"
  expect repaired(["{header} / 1,,,v,North,,, / 1,,,,South,,,"], rules_text)
    == "1,?1,?2,v,North,!3,?4,?5 / 1,?1,?2,v,South,!6,?7,?8 [off on] [off on]"
  expect repaired(["{header} / 1,,Ann,v,North,,, / 1,,,,South,,,"], rules_text)
    == "1,?1,Ann,v,North,!2,?3,?4 / 1,?1,Ann,v,South,!5,?6,?7 [off on] [off on]"
}

const region_and_manager = `
  rule "store" for a in sales, b in sales where a.store = b.store then a.region = b.region
  rule "till" for a in sales, b in sales where a.till = b.till then a.region = b.region
  rule "manager" for a in sales, b in sales where a.region = b.region then a.manager = b.manager

  `

test "a sale whose region is in a contradiction gets no manager by it" with scenarios {
  with_tool(() => {
    rows =
      "store,till,region,manager\nS1,T1,North,\nS2,T2,South,Bob\nS1,T1,,Ann\nS2,T2,,\nS1,T2,,\n"
    write_file("shop.rules", region_and_manager)
    write_file("sales.csv", rows)
    expect run_command("shop.rules sales.csv --out out") == CommandResult {
      exit_code: 1,
      stdout: summary(
        "0 cells",
        "0 placeholders",
        "6 blanks left, standing for 4 unknowns",
        "1 contradiction",
        [`1. "North" (region of sales row 2) against "South" (region of sales row 3)`],
      ),
    }

    expect read_file("out/repaired/sales.csv") == rows
  })
}

test "a region that's disputed late brings no manager, though other unknowns still match"
    with scenarios {
  with_tool(() => {
    write_file(
      "shop.rules",
      region_and_manager + `
        rule "zone" for s in sales, t in stores where s.store = t.code then s.zone = t.zone
        rule "region" for s in sales, z in zones where s.zone = z.code then s.region = z.region
        `,
    )
    header = "store,till,zone,region,manager\n"
    write_file("sales.csv", "{header}S1,T1,,,Ann\nS2,T2,,,Bob\nS1,T2,,,\nS3,T3,,,Cy\nS3,T4,,,\n")
    write_file("stores.csv", "code,zone\nS1,Z1\nS2,Z2\n")
    write_file("zones.csv", "code,region\nZ1,North\nZ2,South\n")
    expect run_command("shop.rules sales.csv stores.csv zones.csv --out out") == CommandResult {
      exit_code: 1,
      stdout: summary(
        "4 cells",
        "0 placeholders",
        "8 blanks left, standing for 5 unknowns",
        "1 contradiction",
        [`1. "North" (region of zones row 2) against "South" (region of zones row 3)`],
      ),
    }

    expect read_file("out/repaired/sales.csv")
      == "{header}S1,T1,Z1,,Ann\nS2,T2,Z2,,Bob\nS1,T2,Z1,,\nS3,T3,,,Cy\nS3,T4,,,Cy\n"
  })
}
