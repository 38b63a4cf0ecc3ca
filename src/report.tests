import ./samples {
  has_store, has_store_in_region, lines, one_region_per_code, refund_in_region, report_on,
  same_region, sample, summary, summary_of,
}

fn shops() -> Report {
  report_on(
    ["stores: code,region / S1,North / S2,East", "sales: store,region / S1, / S2,West / S2, / S9,"],
    has_store + same_region,
  )
}

test "the repaired files have the fills and the placeholders" {
  expect lines(shops(), "repaired/stores.csv") == ["code,region", "S1,North", "S2,East", "S9,"]
  expect lines(shops(), "repaired/sales.csv")
    == ["store,region", "S1,North", "S2,West", "S2,", "S9,"]
  expect lines(shops(), "placeholders.csv")[1..] == ["stores,4,every sale has a store,sales row 5"]
}

test "linked blanks share a name" {
  expect lines(shops(), "unknowns.csv")[1..]
    == ["stores,4,region,?1,", "sales,4,region,?2,1", "sales,5,region,?1,"]
  expect lines(shops(), "repaired/sales.csv", show_unknowns: true)[3..] == ["S2,?2", "S9,?1"]
}

test "each filled cell has a reason" {
  expect lines(shops(), "reasons.csv")[1..] == [
    "stores,4,code,S9,store of sales row 5,same as store of sales row 5 by [every sale has a store] on sales row 5",
    "sales,2,region,North,region of stores row 2,same as region of stores row 2 by [same store means same region] on sales row 2 and stores row 2",
  ]
}

test "a reason goes on through a placeholder that wasn't kept" {
  rules_text = has_store_in_region
    + `rule "key" for a in stores, b in stores where a.region = b.region then a.code = b.code`
  report = report_on(["stores: code,region / S1,West", "sales: store,region / ,West"], rules_text)
  expect lines(report, "reasons.csv")[1..] == [
    "sales,2,store,S1,code of stores row 2,same as code of a provisional stores record by "
      + "[every sale has a store in its region] on sales row 2; that is the same as code of "
      + "stores row 2 by [key] on a provisional stores record and stores row 2",
  ]
}

test "a contradiction lists both sources, and the blanks that it leaves" {
  grounds = "by [same store means same region] on sales row"
  expect lines(shops(), "contradictions.csv")[1..] == [
    "1,East,stores,3,region,same as region of sales row 3 {grounds} 3 and stores row 3",
    "1,West,sales,3,region,same as region of stores row 3 {grounds} 3 and stores row 3",
    "1,,sales,4,region,same as region of stores row 3 {grounds} 4 and stores row 3",
  ]
}

test "a rule can be the source of a value" {
  report = report_on(["t: x,y / 1,South / 2,"], `rule "r" for a in t then a.y = "North"`)
  expect lines(report, "reasons.csv")[1..]
    == ["t,3,y,North,rule [r],same as the value stated by [r] on t row 3"]
  expect lines(report, "contradictions.csv")[1..] == [
    "1,South,t,2,y,same as the value stated by [r] on t row 2",
    "1,North,,,,same as y of t row 2 by [r] on t row 2",
  ]
}

test "the summary sets the rarest value against the commonest" {
  report = report_on(["t: x / p / p / p / q / q / r"], `rule "r" for a in t, b in t then a.x = b.x`)
  expect report.summary()[4..]
    == [`  1. "r" (x of t row 7) against "p" (x of t row 2 and 2 more) and 1 other value`]
}

test "the summary stops at ten contradictions" {
  report = report_on(["t: x{" / p".repeat(11)}"], `rule "r" for a in t then a.x = "q"`)
  expect report.summary()[14..] == ["  The rest are in contradictions.csv."]
  expect lines(report, "contradictions.csv").size == 23
}

// The tests below are about how a group's values are spelled.

const any_region = "compare stores.region, sales.region, refunds.region ignoring case and spaces\n"

test "a fill is spelled as its own column mostly is, or else as the group's columns are" {
  report = report_on(
    [
      "stores: code,region / S1,EAST / S2,EAST / S3,EAST / S4,",
      "sales: id,store,region / 1,S1,east / 2,S1,east / 3,S4,East / 4,S1,",
      "refunds: sale,region / 3,",
    ],
    one_region_per_code + has_store_in_region + refund_in_region + same_region + any_region,
  )
  expect lines(report, "repaired/stores.csv")[1..] == ["S1,EAST", "S2,EAST", "S3,EAST", "S4,EAST"]
  expect lines(report, "repaired/sales.csv")[1..]
    == ["1,S1,east", "2,S1,east", "3,S4,East", "4,S1,east"]
  expect lines(report, "repaired/refunds.csv")[1..] == ["3,EAST"]
}

test "a placeholder is spelled like any fill, and its reason gives the text that was written" {
  report = report_on(
    ["stores: code,region / S1,EAST", "sales: store,region / S9,east / S9,east"],
    has_store_in_region + "compare stores.region, sales.region ignoring case",
  )
  expect lines(report, "repaired/stores.csv")[1..] == ["S1,EAST", "S9,EAST"]
  expect lines(report, "reasons.csv")[2].starts_with("stores,3,region,EAST,region of sales row 2,")
}

test "a quoted spelling is the last resort, and the first in code point order is taken" {
  var rule_texts = [
    `rule "a" for r in t where r.k = "1" then r.x = "online" and r.y = "online"`,
    `rule "b" for r in t where r.k != "ONLINE" and r.y != "Online" then r.x = "online"`,
  ]
  if each(false, true) { rule_texts.reverse() }
  rules_text = rule_texts.join("\n") + " compare t.x, t.y ignoring case"
  expect lines(report_on(["t: k,x,y / 1,,"], rules_text), "repaired/t.csv")[1] == "1,Online,Online"
  expect lines(report_on(["t: k,x,y / 1,, / 2,,onLine"], rules_text), "repaired/t.csv")[1]
    == "1,onLine,onLine"
}

test "a contradiction counts a value's spellings together, and shows each cell in its own" {
  report = report_on(
    [
      "stores: code,region / S1,East / S2,North",
      "sales: id,store,region / 1,S1,west / 2,S1,EAST / 3,S1,EAST / 4,S1,WEST / 5,S1, / 6,S2,NORTH / 7,S2,",
    ],
    "compare stores.region, sales.region ignoring case\n" + same_region,
  )
  expect summary_of(report)
    == summary(
      "1 cell",
      "0 placeholders",
      "1 blank left, standing for 1 unknown",
      "1 contradiction",
      [
        `1. "west" (region of sales row 2 and 1 more) against "East" (region of stores row 2 and 2 more)`,
      ],
    )
  expect lines(report, "contradictions.csv")[1..].map(line => "{line.cut_text(",region").0}") == [
    "1,west,sales,2", "1,WEST,sales,5", "1,East,stores,2", "1,EAST,sales,3", "1,EAST,sales,4",
    "1,,sales,6",
  ]
}

// Returns the value in each line of contradictions.csv.
fn Report.disputed_texts(self) -> List<Text> {
  lines(self, "contradictions.csv")[1..].map(line => "{line.split(',').get(1) else ""}")
}

test "a stated value is shown as it's quoted for that very cell" {
  report = report_on(["t: k,x,y / 1,p,q / 2,r,East"], `
    compare t.x, t.y ignoring case
    rule "r" for a in t, b in t where a.k = "1" and b.k = "2" and a.x != "eaST"
      then a.x = "east" and a.y = "West" and a.y = "EAST" and b.x = "eAst" and b.x = "easT"
    `)
  expect report.disputed_texts() == ["p", "east", "q", "West", "EAST", "r", "eAst"]
  expect report.summary()[4] == `  1. "p" (x of t row 2) against "east" (rule [r])`
}

test "so is one that's asked of a needed record" {
  report = report_on(
    ["stores: code,name,region / S1,East,west", "sales: store / S1"],
    one_region_per_code + `
      compare stores.name, stores.region ignoring case
      rule "r" for s in sales
        then some t in stores with t.code = s.store and t.name = "EAST" and t.region = "east"
      `,
  )
  expect report.disputed_texts() == ["west", "east", ""]
}

test "the values with several spellings are listed, in the order of their first cells" {
  report = report_on(
    [
      "stores: code,region / 8,North / 7,East / 9,7 / 9,07",
      "sales: store,region / 07,e / 8,north  / 7,e / 07, / 9,N / 9,W",
    ],
    `compare sales.region, stores.region ignoring case and spaces and zeros same "West", "W" `
      + `same "East", "E" compare sales.store, stores.code ignoring zeros`
      + "\n"
      + same_region,
  )
  expect lines(report, "spellings.csv") == [
    "value,spelling,table,column,cells",
    "1,North,stores,region,1",
    "1,north ,sales,region,1",
    "2,7,stores,code,1",
    "2,07,sales,store,2",
    "2,7,sales,store,1",
    "3,East,stores,region,1",
    "3,e,sales,region,2",
    "4,7,stores,region,1",
    "4,07,stores,region,1",
  ]
}

test "spellings.csv is written just when there's a group" {
  expect lines(report_on(["t: x / a / A"], "compare t.x"), "spellings.csv").size == 1
  expect not report_on(["t: x / a / A"], "").files(false).any(file => file.name == "spellings.csv")
}

// The tests below are about the names of unknowns.

// Where a text such as ?1 can stand. Only the first five make it a value.
type Whereabouts =
  | cell
  | mark
  | condition
  | conclusion
  | list
  | header
  | rule_name
  | padded
  | nowhere

test "the names go in order, and skip just the values of the files and the rules" (
  places: [Whereabouts; 6],
) {
  var header = "x,y,how", rows = "", group = "compare t.y ignoring spaces\n"
  var rule_texts = "", free = List<Text>()
  for at, place in places {
    name = "?{at + 1}"
    if place is :header { header.add(",{name}") }
    if place is :header | :rule_name | :padded | :nowhere { free.push(name) }
  }

  rest = ",v".repeat(places.count(place => place is :header))
  for at, place in places {
    name = "?{at + 1}"
    start = "rule \"{if place is :rule_name { name } else { "r{at}" }}\" for a in t where a.y ="
    match place {
      :cell => rows.add(" / v,{name},{rest}")
      :mark => rows.add(" / v,v,{name}{rest}")
      :padded => rows.add(" / v, {name},{rest}")
      :condition => rule_texts.add("{start} \"{name}\" then a.x = a.x\n")
      :conclusion => rule_texts.add("{start} \"never\" then a.x = \"{name}\"\n")
      :rule_name => rule_texts.add("{start} \"never\" then a.x = a.x\n")
      :list => group.add("same \"other {at}\", \"{name}\"\n")
      :header | :nowhere => {}
    }
  }

  blanks = " / ,v,{rest}".repeat(free.size + 1)
  report = Report(sample(["t: {header}{blanks}{rows}"], group + rule_texts, "how"))
  expected = free + ["?7"]
  expect lines(report, "unknowns.csv")[1..].map(line => "{line.split(',').get(3) else ""}")
    == expected
  expect lines(report, "repaired/t.csv", show_unknowns: true)[1..1 + expected.size]
      .map(line => "{line.cut(',').0}")
    == expected
}
