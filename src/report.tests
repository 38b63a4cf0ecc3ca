import ./samples {
  has_store, has_store_in_region, one_region_per_code, refund_in_region, same_region, sample,
  summary, summary_of,
}

fn report_on(files: [Str], rules_text: Str) -> Report { Report(sample(files, rules_text)) }

fn Report.lines(self, name: Str, show_unknowns: Bool = false) -> List<Text> {
  all = @files(show_unknowns)
  file = all.first_where(each => each.name == name) else panic("no file is named {name}")
  file.text.lines().map(line => "{line}")
}

fn shops() -> Report {
  report_on(
    ["stores: code,region / S1,North / S2,East", "sales: store,region / S1, / S2,West / S2, / S9,"],
    has_store + same_region,
  )
}

test "the repaired files have the fills and the placeholders" {
  expect shops().lines("repaired/stores.csv") == ["code,region", "S1,North", "S2,East", "S9,"]
  expect shops().lines("repaired/sales.csv")
    == ["store,region", "S1,North", "S2,West", "S2,", "S9,"]
  expect shops().lines("placeholders.csv")[1..] == ["stores,4,every sale has a store,sales row 5"]
}

test "linked blanks share a name" {
  expect shops().lines("unknowns.csv")[1..]
    == ["stores,4,region,?1,", "sales,4,region,?2,1", "sales,5,region,?1,"]
  expect shops().lines("repaired/sales.csv", show_unknowns: true)[3..] == ["S2,?2", "S9,?1"]
}

test "each filled cell has a reason" {
  expect shops().lines("reasons.csv")[1..] == [
    "stores,4,code,S9,store of sales row 5,same as store of sales row 5 by [every sale has a store] on sales row 5",
    "sales,2,region,North,region of stores row 2,same as region of stores row 2 by [same store means same region] on sales row 2 and stores row 2",
  ]
}

test "a reason goes on through a placeholder that wasn't kept" {
  rules_text = has_store_in_region
    + `rule "key" for a in stores, b in stores where a.region = b.region then a.code = b.code`
  report = report_on(["stores: code,region / S1,West", "sales: store,region / ,West"], rules_text)
  expect report.lines("reasons.csv")[1..] == [
    "sales,2,store,S1,code of stores row 2,same as code of a provisional stores record by "
      + "[every sale has a store in its region] on sales row 2; that is the same as code of "
      + "stores row 2 by [key] on a provisional stores record and stores row 2",
  ]
}

test "a contradiction lists both sources, and the blanks that it leaves" {
  grounds = "by [same store means same region] on sales row"
  expect shops().lines("contradictions.csv")[1..] == [
    "1,East,stores,3,region,same as region of sales row 3 {grounds} 3 and stores row 3",
    "1,West,sales,3,region,same as region of stores row 3 {grounds} 3 and stores row 3",
    "1,,sales,4,region,same as region of stores row 3 {grounds} 4 and stores row 3",
  ]
}

test "a rule can be the source of a value" {
  report = report_on(["t: x,y / 1,South / 2,"], `rule "r" for a in t then a.y = "North"`)
  expect report.lines("reasons.csv")[1..]
    == ["t,3,y,North,rule [r],same as the value stated by [r] on t row 3"]
  expect report.lines("contradictions.csv")[1..] == [
    "1,South,t,2,y,same as the value stated by [r] on t row 2",
    "1,North,,,,same as y of t row 2 by [r] on t row 2",
  ]
}

test "the summary sets the rarest value against the commonest" {
  report = report_on(["t: x / p / p / p / q / q / r"], `rule "r" for a in t, b in t then a.x = b.x`)
  expect report.summary()[4..]
    == [`  1. "r" (x of t row 7) against "p" (x of t row 2 and 2 more) and 1 other value`]
}

test "the summary stops at ten contradictions" {
  report = report_on(["t: x{" / p".repeat(11)}"], `rule "r" for a in t then a.x = "q"`)
  expect report.summary()[14..] == ["  The rest are in contradictions.csv."]
  expect report.lines("contradictions.csv").size == 23
}

// The tests below are about contradictions through a needed record.

// Each table is given as its rows, as in " / S1,East / S2,West".
fn refunded(stores: Str, sales: Str, refunds: Str = "", more_rules: Str = "") -> Report {
  report_on(
    [
      "stores: code,region{stores}",
      "sales: id,store,region{sales}",
      "refunds: sale,region{refunds}",
    ],
    one_region_per_code + has_store_in_region + refund_in_region + more_rules,
  )
}

// Returns the lines of contradictions.csv that have a row, without their reasons.
fn Report.parties(self) -> List<Text> {
  rows = csv.rows(@lines("contradictions.csv")[1..].join("\n"), ',')
  rows.filter(row => row[3] != "").map(row => row[..5].join(",")).sorted()
}

test "every sale that disagrees with its store is in the contradiction" {
  report = refunded(" / S1,East", " / 1,S1,West / 2,S1,West / 3,S1,West")
  expect summary_of(report)
    == summary(
      "0 cells",
      "0 placeholders",
      "0 blanks left, standing for 0 unknowns",
      "1 contradiction",
      [`1. "East" (region of stores row 2) against "West" (region of sales row 2 and 2 more)`],
    )

  tie = "same as region of a provisional stores record by [every sale has a store in its region]"
  expect report.lines("contradictions.csv").filter(line => line.contains(",sales,"))
    == [2, 3, 4].map(row => "1,West,sales,{row},region,{tie} on sales row {row}")
}

test "the rarest value is judged by all the sales, when their store is a placeholder" {
  expect summary_of(refunded("", " / 1,S1,West / 2,S1,West / 3,S1,West / 4,S1,East"))
    == summary(
      "1 cell",
      "1 placeholder",
      "1 blank left, standing for 1 unknown",
      "1 contradiction",
      [`1. "East" (region of sales row 5) against "West" (region of sales row 2 and 2 more)`],
    )
}

test "a sale isn't filled with a value that its store contradicts" {
  report = refunded(" / S1,East", " / 1,S1,", " / 1,West")
  expect summary_of(report)
    == summary(
      "0 cells",
      "0 placeholders",
      "1 blank left, standing for 1 unknown",
      "1 contradiction",
      [`1. "East" (region of stores row 2) against "West" (region of refunds row 2)`],
    )

  expect report.lines("unknowns.csv")[1..] == ["sales,2,region,?1,1"]
  expect report.lines("reasons.csv")[1..].is_empty()
}

test "a refund isn't filled from a sale that its store contradicts, but is at another store" {
  report = refunded(" / S1,East", " / 1,S1,West / 2,S1,West / 3,S2,West", " / 2, / 3,")
  expect summary_of(report)
    == summary(
      "3 cells",
      "1 placeholder",
      "1 blank left, standing for 1 unknown",
      "1 contradiction",
      [`1. "East" (region of stores row 2) against "West" (region of sales row 2 and 1 more)`],
    )

  expect report.lines("repaired/refunds.csv")[1..] == ["2,", "3,West"]
  expect report.lines("repaired/stores.csv")[1..] == ["S1,East", "S2,West"]
}

test "a sale that a store on file meets stays out of the contradiction" {
  expect summary_of(refunded(" / S1,East", " / 1,S1,West / 2,S1,East", " / 2,"))
    == summary(
      "1 cell",
      "0 placeholders",
      "0 blanks left, standing for 0 unknowns",
      "1 contradiction",
      [`1. "East" (region of stores row 2) against "West" (region of sales row 2)`],
    )
}

test "sales that agree share a placeholder, which fills the one that's blank" {
  expect summary_of(refunded("", " / 1,S1,West / 2,S1,West / 3,S1,"))
    == summary("3 cells", "1 placeholder", "0 blanks left, standing for 0 unknowns")
}

test "a placeholder whose value would contradict itself takes in all the sales that ask for it" {
  merger = `rule "merger" for t in stores where t.region = "West" then t.region = "East"`
  report = refunded("", " / 1,S1,West / 2,S1,West / 3,S1,", " / 2, / 3,West", merger)
  expect report.parties() == [
    "1,,refunds,2,region",
    "1,,sales,4,region",
    "1,,stores,2,region",
    "1,West,refunds,3,region",
    "1,West,sales,2,region",
    "1,West,sales,3,region",
  ]
}

test "a sale that's only at its store by way of the disputed value is in the same contradiction" {
  by_region = `rule "r" for s in sales where s.region = "West" and s.id = "1" then s.store = "S1"`
  report = refunded(" / S1,East", " / 1,, / 2,S1,West", " / 1,West", by_region)
  expect report.lines("repaired/sales.csv")[1..] == ["1,,", "2,S1,West"]
  expect report.parties() == [
    "1,,sales,2,region",
    "1,,stores,3,region",
    "1,East,stores,2,region",
    "1,West,refunds,2,region",
    "1,West,sales,3,region",
  ]
}

test "a sale that two rules' records contradict is listed once, against both" {
  depot_rules = `
    rule "depot" for s in sales then some d in depots with d.store = s.store and d.region = s.region
    rule "one" for a in depots, b in depots where a.store = b.store then a.region = b.region

    `
  store_rules = has_store_in_region + one_region_per_code
  report = report_on(
    [
      "stores: code,region / S1,East",
      "depots: store,region / S1,North",
      "sales: store,region / S1,West",
    ],
    each(depot_rules + store_rules, store_rules + depot_rules),
  )
  expect report.parties()
    == ["1,East,stores,2,region", "1,North,depots,2,region", "1,West,sales,2,region"]
}

test "a contradiction reaches the sales through a placeholder that asked in its turn" {
  report = report_on(
    [
      "plans: code,region / S1,East",
      "stores: code,region",
      "sales: store,region / S1,West / S1,West",
    ],
    has_store_in_region + `
      rule "plan" for t in stores then some p in plans with p.code = t.code and p.region = t.region
      rule "one" for a in plans, b in plans where a.code = b.code then a.region = b.region
      `,
  )
  expect report.lines("repaired/stores.csv")[1..] == ["S1,"]
  expect report.parties() == [
    "1,,stores,2,region",
    "1,East,plans,2,region",
    "1,West,sales,2,region",
    "1,West,sales,3,region",
  ]
}

// Ann's two rows are one group to the matcher, which first meets them at S2.
test "in a rule about two records, all who ask the disputed store are drawn in, and no others" {
  report = report_on(
    [
      "stores: code,region / S1,East",
      "staff: name,region / Ann,West / Ann,West / Bob,West",
      "sales: store,by / S2,Ann / S1,Ann / S2,Bob",
    ],
    one_region_per_code + `
      rule "r" for p in staff, s in sales where s.by = p.name
      then some t in stores with t.code = s.store and t.region = p.region
      `,
  )
  expect report.parties()
    == ["1,East,stores,2,region", "1,West,staff,2,region", "1,West,staff,3,region"]
  expect report.lines("reasons.csv")
      .last()
      ?.starts_with("stores,3,region,West,region of staff row 4")
    == true
}

test "a value that a store contradicts leaves no fill, and no contradiction, of its making" {
  report = report_on(
    [
      "stores: code,region / S1,East",
      "zones: store,zone / S1,B",
      "sales: store,region,said,zone / S1,,West,",
    ],
    has_store_in_region + one_region_per_code + `
      rule "said" for s in sales then s.region = s.said
      rule "west" for s in sales where s.region = "West" then s.zone = "A"
      rule "zone" for s in sales then some z in zones with z.store = s.store and z.zone = s.zone
      rule "one" for a in zones, b in zones where a.store = b.store then a.zone = b.zone
      `,
  )
  expect report.lines("repaired/sales.csv")[1..] == ["S1,,West,B"]
  expect report.parties() == ["1,,sales,2,region", "1,East,stores,2,region", "1,West,sales,2,said"]
}

// Ann's region is contradicted at S1. At S2 it's only contradicted while it fills her row's `at`.
test "a held cell gives no value to a placeholder whose dispute has cleared up" {
  report = report_on(
    [
      "stores: code,region / S1,East",
      "staff: name,region,at / Ann,West,",
      "sales: store,by / S1,Ann / S2,Ann",
    ],
    one_region_per_code + `
      rule "r" for p in staff, s in sales where s.by = p.name
      then some t in stores with t.code = s.store and t.region = p.region
      rule "at" for p in staff then p.at = p.region
      rule "north" for p in staff, t in stores where p.at = "West" and t.code = "S2"
      then t.region = "North"
      `,
  )
  expect report.lines("repaired/stores.csv")[1..] == ["S1,East", "S2,"]
  expect report.parties()
    == ["1,,staff,2,at", "1,,stores,3,region", "1,East,stores,2,region", "1,West,staff,2,region"]
}

test "a sale gets its store, though one that read the same is disputed before the need arises" {
  rules_text = `
    rule "need" for s in sales, v in visits
      then some t in stores with t.code = v.store and t.region = s.region
    rule "visit" for s in sales then some v in visits with v.store = "S9"
    rule "late" for s in sales, v in visits where v.store = "S9" and s.id = "1"
      then s.region = "East"
    `
  report = report_on(
    ["stores: code,region / S1,West", "visits: store / S1", "sales: id,region / 1,West / 2,West"],
    rules_text,
  )
  expect report.lines("repaired/stores.csv")[1..] == ["S1,West", "S9,West"]
}

test "a sale is listed with the rule that it asked by, whichever value comes first" {
  report = refunded("", each(" / 1,S1,West / 2,S1,East", " / 1,S1, / 2,S1,East"), " / 1,West")
  sales = report.lines("contradictions.csv").filter(line => line.contains(",sales,"))
  expect sales.size == 2 and sales.all(line => line.contains("by [every sale has a store in its"))
}

// The cell that asked is also equated with the placeholder's, so only the copy shows that it asked.
test "a dispute that a needed record brings on itself lists no cell twice" {
  rules_text = `
    rule "0" for r in t, n in needed then r.b = n.c
    rule "1" for r in t then r.b = r.a
    rule "2" for r in t, s in t where s.c = r.b then some n in needed with n.c = r.a
    `
  report = report_on(["t: a,b,c / p,, / p,q, / ,q,p", "needed: c"], rules_text)
  expect report.parties().filter(party => party.contains(",t,3,")) == ["1,p,t,3,a", "1,q,t,3,b"]
}

// The sales only ask for their store once their zone is filled, and the dispute takes that back.
test "every sale that asked is listed, though the contradiction leaves its condition unmet" {
  report = report_on(
    [
      "stores: code,region / S1,East",
      "sales: id,store,region,zone / 1,S1,West, / 2,S1,West, / 3,S1,West,",
      "refunds: sale,region / 1, / 2, / 3,",
    ],
    one_region_per_code + refund_in_region + `
      rule "zone" for s in sales, t in stores where s.store = t.code then s.zone = t.region
      rule "need" for s in sales where s.zone is known
      then some t in stores with t.code = s.store and t.region = s.region
      `,
  )
  expect report.lines("repaired/refunds.csv")[1..] == ["1,", "2,", "3,"]
  expect report.summary()[4..]
    == [`  1. "East" (region of stores row 2) against "West" (region of sales row 2 and 2 more)`]
}

// Each row gets a clash of its own in the round that disputes the placeholder that they both asked.
test "two rows that are the same are filled alike, when their dispute comes with the record's" {
  report = report_on(["t: a,b,c,d / q,,,p / q,,,p"], `
    rule "0" for r in t, s in t where s.b = "p" then r.a = r.d
    rule "1" for r in t, s in t where s.c is known then some n in t with n.d = s.c and n.a = r.d
    rule "2" for r in t then r.c = r.a
    rule "3" for r in t, s in t where s.a = "p" then s.c = r.b
    `)
  expect report.lines("repaired/t.csv")[1..3] == ["q,,,p", "q,,,p"]
}

test "a sale that disagrees with its refund has no say in a new store's region" {
  others_rule = each(
    `rule "r" for p in staff then some t in stores with t.code = p.store and t.region = p.region`,
    `rule "r" for p in staff, t in stores where p.store = t.code then t.region = p.region`,
  )
  shop_rules = one_region_per_code + has_store_in_region + refund_in_region
  report = report_on(
    [
      "stores: code,region",
      "sales: id,store,region / 1,S9,West",
      "refunds: sale,region / 1,East",
      "staff: store,region / S9,North",
    ],
    each(shop_rules + others_rule, "{others_rule} {shop_rules}"),
  )
  expect report.lines("repaired/stores.csv")[1..] == ["S9,North"]
  expect report.parties() == ["1,East,refunds,2,region", "1,West,sales,2,region"]
}

// Seven rows from the same source each have other cells in dispute by the time that they're
// matched.
test "a rule with one != reaches every record, whichever of its cells are in dispute" {
  rows = ["x,,", ",x,", ",,x", "x,x,", "x,,x", ",x,x", "x,x,x"].map(wrong => " / A,j,k,{wrong},,")
  report = report_on(["t: from,j,k,from2,j2,k2,gate,v{rows.join("")} / B,j,k,,,,,found"], `
    rule "check" for r in t then r.from = r.from2 and r.j = r.j2 and r.k = r.k2 and r.gate = "open"
    rule "pair" for a in t, b in t
      where a.j = b.j and a.k = b.k and a.from != b.from and a.gate is known and b.gate is known
      then a.v = b.v
    `)
  expect report.lines("repaired/t.csv")[1..].all(line => line.ends_with(",found"))
}

// The tests below are about several rules that need the same store.

const zone_of_store =
  `rule "zone" for s in sales, t in stores where s.store = t.code then s.zone = t.region `

const its_store = "some t in stores with t.code = s.store and t.region = s.region"

fn by_channel(channel: Str, condition: Str = "and s.zone is known", need: Str = its_store) -> Text {
  "rule \"{channel}\" for s in sales where s.channel = \"{channel}\" {condition} then {need} "
}

// Each sale is given as in "S1,West,,till", and has a refund with a blank region.
fn channeled(sales: [Str], need_rules: Str, stores: Str = " / S1,East") -> Report {
  var sales_file = "sales: id,store,region,zone,channel", refunds_file = "refunds: sale,region"
  for at, sale in sales {
    sales_file.add(" / {at + 1},{sale}")
    refunds_file.add(" / {at + 1},")
  }

  report_on(
    ["stores: code,region{stores}", sales_file, refunds_file, "depots: store,region"],
    one_region_per_code + refund_in_region + zone_of_store + need_rules,
  )
}

fn till_and_web() -> Text {
  each(by_channel("till") + by_channel("web"), by_channel("web") + by_channel("till"))
}

const both_sales: List<Text> = [
  "1,,refunds,2,region",
  "1,,refunds,3,region",
  "1,,sales,2,zone",
  "1,,sales,3,zone",
  "1,East,stores,2,region",
  "1,West,sales,2,region",
  "1,West,sales,3,region",
]

test "both wrong sales are reported, whichever of their rules is written first" {
  report = channeled(["S1,West,,till", "S1,West,,web"], till_and_web())
  expect report.parties() == both_sales
  expect summary_of(report)
    == summary(
      "0 cells",
      "0 placeholders",
      "4 blanks left, standing for 1 unknown",
      "1 contradiction",
      [`1. "East" (region of stores row 2) against "West" (region of sales row 2 and 1 more)`],
    )
}

test "a sale that a store on file meets stays out, though its rule is written first" {
  report = channeled(
    ["S1,West,,till", "S1,West,,web", "S1,East,,phone", "S2,South,,web"],
    by_channel("phone") + till_and_web(),
    stores: " / S1,East / S2,South",
  )
  expect report.lines("repaired/refunds.csv")[1..] == ["1,", "2,", "3,East", "4,South"]
  expect summary_of(report)
    == summary(
      "3 cells",
      "0 placeholders",
      "5 blanks left, standing for 1 unknown",
      "1 contradiction",
      [`1. "East" (region of stores row 2) against "West" (region of sales row 2 and 1 more)`],
    )
}

test "a blank that asks by another rule is listed too" {
  report = channeled(["S1,West,,till", "S1,,,web"], till_and_web())
  expect report.parties().has("1,,sales,3,region")
  expect summary_of(report)
    == summary(
      "0 cells",
      "0 placeholders",
      "5 blanks left, standing for 1 unknown",
      "1 contradiction",
      [`1. "East" (region of stores row 2) against "West" (region of sales row 2)`],
    )
}

test "that blank is filled when nothing is in contradiction" {
  report = channeled(["S1,East,,till", "S1,,,web"], till_and_web())
  expect report.lines("repaired/sales.csv")[1..] == ["1,S1,East,East,till", "2,S1,East,East,web"]
  expect summary_of(report)
    == summary("5 cells", "0 placeholders", "0 blanks left, standing for 0 unknowns")
}

// The till's sale goes on asking once the zones are taken back, and so keeps the contradiction up.
test "a sale whose condition is left unmet is listed, though the contradiction stands without it" {
  report = channeled(["S1,West,,till", "S1,West,,web"], by_channel("till", "") + by_channel("web"))
  expect report.parties() == both_sales
}

// The web's sale only gets to its store once a depot has been made, and the till's is there first.
test "a sale is listed though it asks later than the one that's contradicted first" {
  by_way_of_depot = `
    rule "web" for s in sales where s.channel = "web" and s.zone is known
      then some d in depots with d.store = s.store and d.region = s.region
    rule "depot" for d in depots then some t in stores with t.code = d.store and t.region = d.region
    `
  once_there_is_a_depot = `
    rule "depot" for s in sales then some d in depots with d.store = s.store
    rule "web" for s in sales, d in depots
      where s.channel = "web" and s.zone is known and d.store = s.store
      then some t in stores with t.code = s.store and t.region = s.region
    `
  web = each(by_way_of_depot, once_there_is_a_depot)
  till = by_channel("till", each("", "and s.zone is known"))
  report = channeled(["S1,West,,till", "S1,West,,web"], each(till + web, "{web} {till}"))
  expect report.parties() == both_sales
}

// The head office lets the web's sale ask, but first it puts the staff's region in dispute.
test "so is one whose later step comes after an unrelated contradiction" {
  report = report_on(
    [
      "stores: code,region / S1,East",
      "sales: store,region,zone,channel / S1,West,,till / S1,West,,web",
      "offices: name",
      "staff: home,region / North,",
    ],
    one_region_per_code + zone_of_store + by_channel("till", "") + `
      rule "office" for p in staff then some o in offices with o.name = "head"
      rule "home" for p in staff then p.region = p.home
      rule "moved" for p in staff, o in offices then p.region = "South"
      rule "web" for s in sales, o in offices where s.channel = "web" and s.zone is known
        then some t in stores with t.code = s.store and t.region = s.region
      `,
  )
  expect report.parties().has("1,West,sales,3,region")
}

// Ann's region is in a contradiction of its own. Once Bob's is held, both read as a disputed West.
test "a row asks every store, though one that reads the same asks none" {
  report = report_on(
    [
      "stores: code,region / S1,East",
      "plans: store,region / S2,North",
      "staff: name,region,home / Ann,West,East / Bob,West,West",
      "visits: store / S1 / S2",
    ],
    one_region_per_code + `
      rule "plan" for p in plans, t in stores where p.store = t.code then p.region = t.region
      rule "home" for p in staff then p.region = p.home
      rule "visit" for p in staff, v in visits
      then some t in stores with t.code = v.store and t.region = p.region
      `,
  )
  expect report.lines("repaired/stores.csv")[1..] == ["S1,East", "S2,"]
  expect report.parties().has("1,North,plans,2,region")
}

// The tests below are about contradictions that only show while a blank is filled.

const one_store_per_key = `
  rule "same code" for a in stores, b in stores where a.code = b.code
    then a.name = b.name and a.phone = b.phone
  rule "same phone" for a in stores, b in stores where a.phone = b.phone then a.code = b.code
  rule "same name" for a in stores, b in stores where a.name = b.name then a.code = b.code

  `

// Row 3 should have the code S1.
const miscoded = "stores: code,name,phone / S1,,P1 / S2,Harbour,P1 / S2,,P2 / ,Market,P2"

fn miscoded_summary(filled: Str, left: Str) -> Text {
  summary(filled, "0 placeholders", left, "3 contradictions", [
    `1. "S1" (code of stores row 2) against "S2" (code of stores row 3 and 1 more)`,
    `2. "Harbour" (name of stores row 3) against "Market" (name of stores row 5)`,
    `3. "P1" (phone of stores row 3) against "P2" (phone of stores row 4)`,
  ])
}

test "a blank that a contradiction lists stays blank, and has its number among the unknowns" {
  report = report_on(["{miscoded} / ,,P2"], one_store_per_key)
  expect report.lines("repaired/stores.csv")[5] == ",,P2"
  expect report.lines("reasons.csv")[1..].is_empty()
  expect report.lines("unknowns.csv")[1..] == [
    "stores,2,name,?1,",
    "stores,4,name,?2,2",
    "stores,5,code,?3,1",
    "stores,6,code,?3,1",
    "stores,6,name,?2,2",
  ]

  expect summary_of(report) == miscoded_summary("0 cells", "5 blanks left, standing for 3 unknowns")
}

test "contradictions that share a cell are one" {
  report = report_on(["{miscoded} / ,,P2"], one_store_per_key)
  expect summary_of(report) == miscoded_summary("0 cells", "5 blanks left, standing for 3 unknowns")
  expect report.parties() == [
    "1,,stores,5,code",
    "1,,stores,6,code",
    "1,S1,stores,2,code",
    "1,S2,stores,3,code",
    "1,S2,stores,4,code",
    "2,,stores,4,name",
    "2,,stores,6,name",
    "2,Harbour,stores,3,name",
    "2,Market,stores,5,name",
    "3,P1,stores,3,phone",
    "3,P2,stores,4,phone",
  ]
}

test "a wrong code makes the same contradictions when no blank could take a name" {
  report = report_on([miscoded], one_store_per_key)
  expect summary_of(report) == miscoded_summary("0 cells", "3 blanks left, standing for 3 unknowns")
}

test "a store that a wrong code doesn't reach is still filled" {
  report = report_on(["{miscoded} / ,,P2 / S3,Station,P3 / ,,P3"], one_store_per_key)
  expect report.lines("repaired/stores.csv")[5..] == [",,P2", "S3,Station,P3", "S3,Station,P3"]
  expect summary_of(report) == miscoded_summary("2 cells", "5 blanks left, standing for 3 unknowns")
}

test "a listed value meets its own record's conditions, and a listed blank doesn't" {
  stores = "stores: code,name,phone,kind / S1,,P1,shop / S2,Harbour,P1,shop / S2,,P2,shop"
    + " / ,Market,P2, / ,,P2,"
  markets = `rule "markets" for a in stores where a.name = "Market" then a.kind = "open air"`
  report = report_on([stores], one_store_per_key + markets)
  expect report.lines("repaired/stores.csv")[4..] == [",Market,P2,open air", ",,P2,"]
  expect summary_of(report) == miscoded_summary("1 cell", "6 blanks left, standing for 4 unknowns")
}

test "once the code is mended, every blank is filled" {
  mended = miscoded.replace("S2,Harbour", "S1,Harbour")
  expect summary_of(report_on(["{mended} / ,,P2"], one_store_per_key))
    == summary("5 cells", "0 placeholders", "0 blanks left, standing for 0 unknowns")
}

// The tests below are about how a group's values are spelled.

const any_region = "compare stores.region, sales.region, refunds.region ignoring case and spaces\n"

test "a fill is spelled as its own column mostly is, or else as the group's columns are" {
  report = refunded(
    " / S1,EAST / S2,EAST / S3,EAST / S4,",
    " / 1,S1,east / 2,S1,east / 3,S4,East / 4,S1,",
    " / 3,",
    same_region + any_region,
  )
  expect report.lines("repaired/stores.csv")[1..] == ["S1,EAST", "S2,EAST", "S3,EAST", "S4,EAST"]
  expect report.lines("repaired/sales.csv")[1..]
    == ["1,S1,east", "2,S1,east", "3,S4,East", "4,S1,east"]
  expect report.lines("repaired/refunds.csv")[1..] == ["3,EAST"]
}

test "a placeholder is spelled like any fill, and its reason gives the text that was written" {
  report = report_on(
    ["stores: code,region / S1,EAST", "sales: store,region / S9,east / S9,east"],
    has_store_in_region + "compare stores.region, sales.region ignoring case",
  )
  expect report.lines("repaired/stores.csv")[1..] == ["S1,EAST", "S9,EAST"]
  expect report.lines("reasons.csv")[2].starts_with("stores,3,region,EAST,region of sales row 2,")
}

test "a quoted spelling is the last resort, and the first in code point order is taken" {
  var rule_texts = [
    `rule "a" for r in t where r.k = "1" then r.x = "online" and r.y = "online"`,
    `rule "b" for r in t where r.k != "ONLINE" and r.y != "Online" then r.x = "online"`,
  ]
  if each(false, true) { rule_texts.reverse() }
  rules_text = rule_texts.join("\n") + " compare t.x, t.y ignoring case"
  expect report_on(["t: k,x,y / 1,,"], rules_text).lines("repaired/t.csv")[1] == "1,Online,Online"
  expect report_on(["t: k,x,y / 1,, / 2,,onLine"], rules_text).lines("repaired/t.csv")[1]
    == "1,onLine,onLine"
}

test "a contradiction counts a value's spellings together, and shows each cell in its own" {
  report = report_on(
    [
      "stores: code,region / S1,East / S2,North",
      "sales: id,store,region / 1,S1,west / 2,S1,EAST / 3,S1,EAST / 4,S1,WEST / 5,S1, / 6,S2,NORTH / 7,S2,",
    ],
    "compare stores.region, sales.region ignoring case\n" + same_region,
  )
  expect summary_of(report)
    == summary(
      "1 cell",
      "0 placeholders",
      "1 blank left, standing for 1 unknown",
      "1 contradiction",
      [
        `1. "west" (region of sales row 2 and 1 more) against "East" (region of stores row 2 and 2 more)`,
      ],
    )
  expect report.lines("contradictions.csv")[1..].map(line => "{line.cut_text(",region").0}") == [
    "1,west,sales,2", "1,WEST,sales,5", "1,East,stores,2", "1,EAST,sales,3", "1,EAST,sales,4",
    "1,,sales,6",
  ]
}

// Returns the value in each line of contradictions.csv.
fn Report.disputed_texts(self) -> List<Text> {
  @lines("contradictions.csv")[1..].map(line => "{line.split(',').get(1) else ""}")
}

test "a stated value is shown as it's quoted for that very cell" {
  report = report_on(["t: k,x,y / 1,p,q / 2,r,East"], `
    compare t.x, t.y ignoring case
    rule "r" for a in t, b in t where a.k = "1" and b.k = "2" and a.x != "eaST"
      then a.x = "east" and a.y = "West" and a.y = "EAST" and b.x = "eAst" and b.x = "easT"
    `)
  expect report.disputed_texts() == ["p", "east", "q", "West", "EAST", "r", "eAst"]
  expect report.summary()[4] == `  1. "p" (x of t row 2) against "east" (rule [r])`
}

test "so is one that's asked of a needed record" {
  report = report_on(
    ["stores: code,name,region / S1,East,west", "sales: store / S1"],
    one_region_per_code + `
      compare stores.name, stores.region ignoring case
      rule "r" for s in sales
        then some t in stores with t.code = s.store and t.name = "EAST" and t.region = "east"
      `,
  )
  expect report.disputed_texts() == ["west", "east", ""]
}

test "the values with several spellings are listed, in the order of their first cells" {
  report = report_on(
    [
      "stores: code,region / 8,North / 7,East / 9,7 / 9,07",
      "sales: store,region / 07,e / 8,north  / 7,e / 07, / 9,N / 9,W",
    ],
    `compare sales.region, stores.region ignoring case and spaces and zeros same "West", "W" `
      + `same "East", "E" compare sales.store, stores.code ignoring zeros`
      + "\n"
      + same_region,
  )
  expect report.lines("spellings.csv") == [
    "value,spelling,table,column,cells",
    "1,North,stores,region,1",
    "1,north ,sales,region,1",
    "2,7,stores,code,1",
    "2,07,sales,store,2",
    "2,7,sales,store,1",
    "3,East,stores,region,1",
    "3,e,sales,region,2",
    "4,7,stores,region,1",
    "4,07,stores,region,1",
  ]
}

test "spellings.csv is written just when there's a group" {
  expect report_on(["t: x / a / A"], "compare t.x").lines("spellings.csv").size == 1
  expect not report_on(["t: x / a / A"], "").files(false).any(file => file.name == "spellings.csv")
}

// The tests below are about the names of unknowns.

// Where a text such as ?1 can stand. Only the first five make it a value.
type Whereabouts =
  | cell
  | mark
  | condition
  | conclusion
  | list
  | header
  | rule_name
  | padded
  | nowhere

test "the names go in order, and skip just the values of the files and the rules" (
  places: [Whereabouts; 6],
) {
  var header = "x,y,how", rows = "", group = "compare t.y ignoring spaces\n"
  var rule_texts = "", free = List<Text>()
  for at, place in places {
    name = "?{at + 1}"
    if place is :header { header.add(",{name}") }
    if place is :header | :rule_name | :padded | :nowhere { free.push(name) }
  }

  rest = ",v".repeat(places.count(place => place is :header))
  for at, place in places {
    name = "?{at + 1}"
    start = "rule \"{if place is :rule_name { name } else { "r{at}" }}\" for a in t where a.y ="
    match place {
      :cell => rows.add(" / v,{name},{rest}")
      :mark => rows.add(" / v,v,{name}{rest}")
      :padded => rows.add(" / v, {name},{rest}")
      :condition => rule_texts.add("{start} \"{name}\" then a.x = a.x\n")
      :conclusion => rule_texts.add("{start} \"never\" then a.x = \"{name}\"\n")
      :rule_name => rule_texts.add("{start} \"never\" then a.x = a.x\n")
      :list => group.add("same \"other {at}\", \"{name}\"\n")
      :header | :nowhere => {}
    }
  }

  blanks = " / ,v,{rest}".repeat(free.size + 1)
  report = Report(sample(["t: {header}{blanks}{rows}"], group + rule_texts, "how"))
  expected = free + ["?7"]
  expect report.lines("unknowns.csv")[1..].map(line => "{line.split(',').get(3) else ""}")
    == expected
  expect report.lines("repaired/t.csv", show_unknowns: true)[1..1 + expected.size]
      .map(line => "{line.cut(',').0}")
    == expected
}
