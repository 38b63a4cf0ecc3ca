import server/scenarios { CommandResult, read_file, run_command, write_file }
import ./main { command, refusal, with_tool }
import ./parser
import ./report { Report }
import ./samples {
  has_store_in_region, lines, one_region_per_code, refund_in_region, region_and_store, report_on,
  same_region, sample, summary, summary_of,
}

// Returns the rows as they're retyped, as in "7,East / 8,".
fn retyped(files: [Str], rules_text: Str) -> Text {
  given = sample(files, rules_text)
  rows = given.tables.flat_map(input => input.rows)
  rows
    .map(row => row.cells.map(cell => "{cell.map(value => given.values.text(value)) else ""}"))
    .map(texts => texts.join(","))
    .join(" / ")
}

test "a group's cells get its commonest spelling, and other cells stay" {
  expect retyped(["a: x,y / 07,07 / ,7", "b: z / 7.0 / 7.0 / 7"], "compare a.x, b.z ignoring zeros")
    == "7.0,07 / ,7 / 7.0 / 7.0 / 7.0"
}

test "a spelling's cells count together, whichever column has them" {
  expect retyped(["a: x,y / e,e / E, / E, / ,e"], "compare a.x, a.y ignoring case")
    == "e,e / e, / e, / ,e"
}

test "a tie between spellings goes to the first in code point order" {
  expect retyped([each("a: x / east / East", "a: x / East / east")], "compare a.x ignoring case")
    == "East / East"
}

test "a list's first text comes before any other spelling" {
  expect retyped(["a: x / e / e / EST / east"], `compare a.x ignoring case same "East", "E", "Est"`)
    == "East / East / East / East"
}

test "each group goes by its own cells and its own words" {
  expect retyped(
    ["a: x,y / e,E / e,E / E,e / 07,07 / 7,7"],
    "compare a.x ignoring case compare a.y ignoring case and zeros",
  ) == "e,E / e,E / e,E / 07,07 / 7,07"
}

test "a quoted value is read as the column that it's set against" {
  groups = `compare a.x ignoring case same "East", "E"`
  rules_text = `
    rule "1" for r in a where r.x = "{}" and r.x != "{}" and r.y = "e" then r.y = "e" and r.x = "{}"
    rule "2" for r in b then some s in a with s.y = "e" and s.x = "{}"
    `
  var given = sample(["b: x,y", "a: x,y"], rules_text.replace("\{}", "e") + groups)
  expected = parser.parse(rules_text.replace("\{}", "East"), given.tables, edit given.values)
  expect given.rules == expected.rules
}

test "a record meets a need in any spelling of a number" with scenarios {
  with_tool(() => {
    write_file("shop.rules", "compare stores.code, sales.store ignoring zeros\n" + region_and_store)
    write_file("exact.rules", region_and_store)
    write_file(
      "stores.csv",
      "code,region\n7,North\n8,South\n1000,East\n123456789012345678901234567890,East\n",
    )
    write_file(
      "sales.csv",
      "id,store,region\n1,7.0,\n2,008,\n3,9.0,\n4,9,West\n5,123456789012345678901234567891,\n6,1e3,\n",
    )
    expect run_command(command) == CommandResult {
      stdout: summary("7 cells", "3 placeholders", "4 blanks left, standing for 2 unknowns"),
    }

    expect read_file("out/repaired/sales.csv")
      == "id,store,region\n1,7.0,North\n2,008,South\n"
        + "3,9.0,West\n4,9,West\n5,123456789012345678901234567891,\n6,1e3,\n"
    expect run_command("exact.rules stores.csv sales.csv --out out --replace") == CommandResult {
      stdout: summary("7 cells", "6 placeholders", "10 blanks left, standing for 5 unknowns"),
    }
  })
}

test "conditions go by a group's values, and what's blank is decided first" with scenarios {
  with_tool(() => {
    write_file(
      "shop.rules",
      `
        compare sales.channel ignoring spaces and case same "web", "online"
        rule "free" for same in sales where same.channel = "Web" then same.fee = "0"
        rule "paid" for compare in sales where compare.channel != "ONLINE" then compare.fee = "5"
        rule "gift" for s in sales where s.tier = "gold" then s.gift = "yes"
        `,
    )
    header = "id,channel,fee,tier,gift\n"
    write_file(
      "sales.csv",
      "{header}1, WEB,,gold,\n2,Online,,Gold,\n3,till,,none,no\n4,na,,none,no\n5,NA,,none,no\n",
    )
    expect run_command("shop.rules sales.csv --out out --blank NA") == CommandResult {
      stdout: summary("5 cells", "0 placeholders", "3 blanks left, standing for 3 unknowns"),
    }

    expect read_file("out/repaired/sales.csv")
      == "{header}1, WEB,0,gold,yes\n2,Online,0,Gold,\n"
        + "3,till,5,none,no\n4,na,5,none,no\n5,NA,,none,no\n"
  })
}

test "a mistake about a group is refused, and nothing is written" with scenarios {
  with_tool(() => {
    group = "compare stores.region, sales.region ignoring case\n"
    write_file("refunds.csv", "store,region\nS1,\n")
    write_file(
      "shop.rules",
      group
        + `rule "refund" for r in refunds`
        + "\n"
        + "then some s in sales with s.store = r.store and s.region = r.region",
    )
    expect run_command("{command} refunds.csv") == refusal(
      "shop.rules:3:60: sales.region and refunds.region can only be compared or equated if one "
        + "'compare' names them both"
    )

    write_file("shop.rules", "{group}  same \"North\", \"N\"\n  same \"None\", \"n\"\n")
    expect run_command(command)
      == refusal(`shop.rules:3:16: this value is already in the list of "North"`)

    write_file("shop.rules", group + `same "None", "NA"`)
    expect run_command("{command} --blank NA")
      == refusal("shop.rules:2:14: this text is a blank, not a value")
    expect read_file("out/repaired/stores.csv") is none
  })
}

// The tests below are about how a fill is spelled.

test "a fill is spelled by its list, its column, its group or a rule" with scenarios {
  with_tool(() => {
    write_file(
      "shop.rules",
      region_and_store + `
        rule "web" for s in sales where s.store = "WEB" then s.region = "online"
        rule "app" for s in sales where s.store = "APP" then s.region = "Online"
        compare stores.region, sales.region
          ignoring case and spaces
          same "East", "E", "Est"
        `,
    )
    write_file("stores.csv", "code,region\nS1,Est\nS2,North East\nS3,\n")
    rows = "id,store,region\n1,S1,EAST \n2,S1,e\n3,S1,<East>\n4,S2,north  east\n5,S2,north east\n"
      + "6,S2,north east\n7,S2,<north east>\n8,S3,Côte\n9,S3,côte\n10,S3,<CÔTE>\n11,S3,CÔTE\n"
      + "12,WEB,<Online>\n13,APP,<Online>\n"

    // The fills are in angle brackets.
    write_file("sales.csv", rows.lines().map(line => "{line.cut('<').0}\n").join(""))
    expect run_command(command) == CommandResult {
      stdout: summary("10 cells", "2 placeholders", "0 blanks left, standing for 0 unknowns"),
    }

    expect read_file("out/repaired/sales.csv") == rows.replace("<", "").replace(">", "")
    expect read_file("out/repaired/stores.csv")
      == "code,region\nS1,Est\nS2,North East\nS3,CÔTE\nWEB,Online\nAPP,Online\n"
  })
}

const any_region = "compare stores.region, sales.region, refunds.region ignoring case and spaces\n"

test "a fill is spelled as its own column mostly is, or else as the group's columns are" {
  report = report_on(
    [
      "stores: code,region / S1,EAST / S2,EAST / S3,EAST / S4,",
      "sales: id,store,region / 1,S1,east / 2,S1,east / 3,S4,East / 4,S1,",
      "refunds: sale,region / 3,",
    ],
    one_region_per_code + has_store_in_region + refund_in_region + same_region + any_region,
  )
  expect lines(report, "repaired/stores.csv")[1..] == ["S1,EAST", "S2,EAST", "S3,EAST", "S4,EAST"]
  expect lines(report, "repaired/sales.csv")[1..]
    == ["1,S1,east", "2,S1,east", "3,S4,East", "4,S1,east"]
  expect lines(report, "repaired/refunds.csv")[1..] == ["3,EAST"]
}

test "a placeholder is spelled like any fill, and its reason gives the text that was written" {
  report = report_on(
    ["stores: code,region / S1,EAST", "sales: store,region / S9,east / S9,east"],
    has_store_in_region + "compare stores.region, sales.region ignoring case",
  )
  expect lines(report, "repaired/stores.csv")[1..] == ["S1,EAST", "S9,EAST"]
  expect lines(report, "reasons.csv")[2].starts_with("stores,3,region,EAST,region of sales row 2,")
}

test "a quoted spelling is the last resort, and the first in code point order is taken" {
  var rule_texts = [
    `rule "a" for r in t where r.k = "1" then r.x = "online" and r.y = "online"`,
    `rule "b" for r in t where r.k != "ONLINE" and r.y != "Online" then r.x = "online"`,
  ]
  if each(false, true) { rule_texts.reverse() }
  rules_text = rule_texts.join("\n") + " compare t.x, t.y ignoring case"
  expect lines(report_on(["t: k,x,y / 1,,"], rules_text), "repaired/t.csv")[1] == "1,Online,Online"
  expect lines(report_on(["t: k,x,y / 1,, / 2,,onLine"], rules_text), "repaired/t.csv")[1]
    == "1,onLine,onLine"
}

// The tests below are about the spellings that the reports show.

test "a contradiction counts a value's spellings together, and shows each cell in its own" {
  report = report_on(
    [
      "stores: code,region / S1,East / S2,North",
      "sales: id,store,region / 1,S1,west / 2,S1,EAST / 3,S1,EAST / 4,S1,WEST / 5,S1, / 6,S2,NORTH / 7,S2,",
    ],
    "compare stores.region, sales.region ignoring case\n" + same_region,
  )
  expect summary_of(report)
    == summary(
      "1 cell",
      "0 placeholders",
      "1 blank left, standing for 1 unknown",
      "1 contradiction",
      [
        `1. "west" (region of sales row 2 and 1 more) against "East" (region of stores row 2 and 2 more)`,
      ],
    )
  expect lines(report, "contradictions.csv")[1..].map(line => "{line.cut_text(",region").0}") == [
    "1,west,sales,2", "1,WEST,sales,5", "1,East,stores,2", "1,EAST,sales,3", "1,EAST,sales,4",
    "1,,sales,6",
  ]
}

// Returns the value in each line of contradictions.csv.
fn disputed_texts(report: Report) -> List<Text> {
  lines(report, "contradictions.csv")[1..].map(line => "{line.split(',').get(1) else ""}")
}

test "a stated value is shown as it's quoted for that very cell" {
  report = report_on(["t: k,x,y / 1,p,q / 2,r,East"], `
    compare t.x, t.y ignoring case
    rule "r" for a in t, b in t where a.k = "1" and b.k = "2" and a.x != "eaST"
      then a.x = "east" and a.y = "West" and a.y = "EAST" and b.x = "eAst" and b.x = "easT"
    `)
  expect disputed_texts(report) == ["p", "east", "q", "West", "EAST", "r", "eAst"]
  expect report.summary()[4] == `  1. "p" (x of t row 2) against "east" (rule [r])`
}

test "a value that a rule asks of a needed record is shown as it's quoted for that cell" {
  report = report_on(
    ["stores: code,name,region / S1,East,west", "sales: store / S1"],
    one_region_per_code + `
      compare stores.name, stores.region ignoring case
      rule "r" for s in sales
        then some t in stores with t.code = s.store and t.name = "EAST" and t.region = "east"
      `,
  )
  expect disputed_texts(report) == ["west", "east", ""]
}

test "the values with several spellings are listed, in the order of their first cells" {
  report = report_on(
    [
      "stores: code,region / 8,North / 7,East / 9,7 / 9,07",
      "sales: store,region / 07,e / 8,north  / 7,e / 07, / 9,N / 9,W",
    ],
    `compare sales.region, stores.region ignoring case and spaces and zeros same "West", "W" `
      + `same "East", "E" compare sales.store, stores.code ignoring zeros`
      + "\n"
      + same_region,
  )
  expect lines(report, "spellings.csv") == [
    "value,spelling,table,column,cells",
    "1,North,stores,region,1",
    "1,north ,sales,region,1",
    "2,7,stores,code,1",
    "2,07,sales,store,2",
    "2,7,sales,store,1",
    "3,East,stores,region,1",
    "3,e,sales,region,2",
    "4,7,stores,region,1",
    "4,07,stores,region,1",
  ]
}

test "spellings.csv is written just when there's a group" {
  expect lines(report_on(["t: x / a / A"], "compare t.x"), "spellings.csv").size == 1
  expect not report_on(["t: x / a / A"], "").files(false).any(file => file.name == "spellings.csv")
}
