// Checks which cells end in a contradiction through a needed record.
import ./report { Report }
import ./samples {
  has_store_in_region, lines, one_region_per_code, parties, refund_in_region, report_on, summary,
  summary_of,
}

// Each table is given as its rows, as in " / S1,East / S2,West".
fn refunded(stores: Str, sales: Str, refunds: Str = "", more_rules: Str = "") -> Report {
  report_on(
    [
      "stores: code,region{stores}",
      "sales: id,store,region{sales}",
      "refunds: sale,region{refunds}",
    ],
    one_region_per_code + has_store_in_region + refund_in_region + more_rules,
  )
}

test "every sale that disagrees with its store is in the contradiction" {
  report = refunded(" / S1,East", " / 1,S1,West / 2,S1,West / 3,S1,West")
  expect summary_of(report)
    == summary(
      "0 cells",
      "0 placeholders",
      "0 blanks left, standing for 0 unknowns",
      "1 contradiction",
      [`1. "East" (region of stores row 2) against "West" (region of sales row 2 and 2 more)`],
    )

  tie = "same as region of a provisional stores record by [every sale has a store in its region]"
  expect lines(report, "contradictions.csv").filter(line => line.contains(",sales,"))
    == [2, 3, 4].map(row => "1,West,sales,{row},region,{tie} on sales row {row}")
}

test "the rarest value is judged by all the sales, when their store is a placeholder" {
  expect summary_of(refunded("", " / 1,S1,West / 2,S1,West / 3,S1,West / 4,S1,East"))
    == summary(
      "1 cell",
      "1 placeholder",
      "1 blank left, standing for 1 unknown",
      "1 contradiction",
      [`1. "East" (region of sales row 5) against "West" (region of sales row 2 and 2 more)`],
    )
}

test "a sale isn't filled with a value that its store contradicts" {
  report = refunded(" / S1,East", " / 1,S1,", " / 1,West")
  expect summary_of(report)
    == summary(
      "0 cells",
      "0 placeholders",
      "1 blank left, standing for 1 unknown",
      "1 contradiction",
      [`1. "East" (region of stores row 2) against "West" (region of refunds row 2)`],
    )

  expect lines(report, "unknowns.csv")[1..] == ["sales,2,region,?1,1"]
  expect lines(report, "reasons.csv")[1..].is_empty()
}

test "a refund isn't filled from a sale that its store contradicts, but is at another store" {
  report = refunded(" / S1,East", " / 1,S1,West / 2,S1,West / 3,S2,West", " / 2, / 3,")
  expect summary_of(report)
    == summary(
      "3 cells",
      "1 placeholder",
      "1 blank left, standing for 1 unknown",
      "1 contradiction",
      [`1. "East" (region of stores row 2) against "West" (region of sales row 2 and 1 more)`],
    )

  expect lines(report, "repaired/refunds.csv")[1..] == ["2,", "3,West"]
  expect lines(report, "repaired/stores.csv")[1..] == ["S1,East", "S2,West"]
}

test "a sale that a store on file meets stays out of the contradiction" {
  expect summary_of(refunded(" / S1,East", " / 1,S1,West / 2,S1,East", " / 2,"))
    == summary(
      "1 cell",
      "0 placeholders",
      "0 blanks left, standing for 0 unknowns",
      "1 contradiction",
      [`1. "East" (region of stores row 2) against "West" (region of sales row 2)`],
    )
}

test "sales that agree share a placeholder, which fills the one that's blank" {
  expect summary_of(refunded("", " / 1,S1,West / 2,S1,West / 3,S1,"))
    == summary("3 cells", "1 placeholder", "0 blanks left, standing for 0 unknowns")
}

test "a placeholder whose value would contradict itself takes in all the sales that ask for it" {
  merger = `rule "merger" for t in stores where t.region = "West" then t.region = "East"`
  report = refunded("", " / 1,S1,West / 2,S1,West / 3,S1,", " / 2, / 3,West", merger)
  expect parties(report) == [
    "1,,refunds,2,region",
    "1,,sales,4,region",
    "1,,stores,2,region",
    "1,West,refunds,3,region",
    "1,West,sales,2,region",
    "1,West,sales,3,region",
  ]
}

test "a sale that's only at its store by way of the disputed value is in the same contradiction" {
  by_region = `rule "r" for s in sales where s.region = "West" and s.id = "1" then s.store = "S1"`
  report = refunded(" / S1,East", " / 1,, / 2,S1,West", " / 1,West", by_region)
  expect lines(report, "repaired/sales.csv")[1..] == ["1,,", "2,S1,West"]
  expect parties(report) == [
    "1,,sales,2,region",
    "1,,stores,3,region",
    "1,East,stores,2,region",
    "1,West,refunds,2,region",
    "1,West,sales,3,region",
  ]
}

test "a sale that two rules' records contradict is listed once, against both" {
  depot_rules = `
    rule "depot" for s in sales then some d in depots with d.store = s.store and d.region = s.region
    rule "one" for a in depots, b in depots where a.store = b.store then a.region = b.region

    `
  store_rules = has_store_in_region + one_region_per_code
  report = report_on(
    [
      "stores: code,region / S1,East",
      "depots: store,region / S1,North",
      "sales: store,region / S1,West",
    ],
    each(depot_rules + store_rules, store_rules + depot_rules),
  )
  expect parties(report)
    == ["1,East,stores,2,region", "1,North,depots,2,region", "1,West,sales,2,region"]
}

test "a contradiction reaches the sales through a placeholder that asked in its turn" {
  report = report_on(
    [
      "plans: code,region / S1,East",
      "stores: code,region",
      "sales: store,region / S1,West / S1,West",
    ],
    has_store_in_region + `
      rule "plan" for t in stores then some p in plans with p.code = t.code and p.region = t.region
      rule "one" for a in plans, b in plans where a.code = b.code then a.region = b.region
      `,
  )
  expect lines(report, "repaired/stores.csv")[1..] == ["S1,"]
  expect parties(report) == [
    "1,,stores,2,region",
    "1,East,plans,2,region",
    "1,West,sales,2,region",
    "1,West,sales,3,region",
  ]
}

// Ann's two rows are one bucket to the matcher, which first meets them at S2.
test "in a rule about two records, all who ask the disputed store are drawn in, and no others" {
  report = report_on(
    [
      "stores: code,region / S1,East",
      "staff: name,region / Ann,West / Ann,West / Bob,West",
      "sales: store,by / S2,Ann / S1,Ann / S2,Bob",
    ],
    one_region_per_code + `
      rule "r" for p in staff, s in sales where s.by = p.name
      then some t in stores with t.code = s.store and t.region = p.region
      `,
  )
  expect parties(report)
    == ["1,East,stores,2,region", "1,West,staff,2,region", "1,West,staff,3,region"]
  expect lines(report, "reasons.csv")
      .last()
      ?.starts_with("stores,3,region,West,region of staff row 4")
    == true
}

test "a value that a store contradicts leaves no fill, and no contradiction, of its making" {
  report = report_on(
    [
      "stores: code,region / S1,East",
      "zones: store,zone / S1,B",
      "sales: store,region,said,zone / S1,,West,",
    ],
    has_store_in_region + one_region_per_code + `
      rule "said" for s in sales then s.region = s.said
      rule "west" for s in sales where s.region = "West" then s.zone = "A"
      rule "zone" for s in sales then some z in zones with z.store = s.store and z.zone = s.zone
      rule "one" for a in zones, b in zones where a.store = b.store then a.zone = b.zone
      `,
  )
  expect lines(report, "repaired/sales.csv")[1..] == ["S1,,West,B"]
  expect parties(report) == ["1,,sales,2,region", "1,East,stores,2,region", "1,West,sales,2,said"]
}

// Ann's region is contradicted at S1. At S2 it's only contradicted while it fills her row's `at`.
test "a held cell gives no value to a placeholder whose dispute has cleared up" {
  report = report_on(
    [
      "stores: code,region / S1,East",
      "staff: name,region,at / Ann,West,",
      "sales: store,by / S1,Ann / S2,Ann",
    ],
    one_region_per_code + `
      rule "r" for p in staff, s in sales where s.by = p.name
      then some t in stores with t.code = s.store and t.region = p.region
      rule "at" for p in staff then p.at = p.region
      rule "north" for p in staff, t in stores where p.at = "West" and t.code = "S2"
      then t.region = "North"
      `,
  )
  expect lines(report, "repaired/stores.csv")[1..] == ["S1,East", "S2,"]
  expect parties(report)
    == ["1,,staff,2,at", "1,,stores,3,region", "1,East,stores,2,region", "1,West,staff,2,region"]
}

test "a sale gets its store, though one that read the same is disputed before the need arises" {
  rules_text = `
    rule "need" for s in sales, v in visits
      then some t in stores with t.code = v.store and t.region = s.region
    rule "visit" for s in sales then some v in visits with v.store = "S9"
    rule "late" for s in sales, v in visits where v.store = "S9" and s.id = "1"
      then s.region = "East"
    `
  report = report_on(
    ["stores: code,region / S1,West", "visits: store / S1", "sales: id,region / 1,West / 2,West"],
    rules_text,
  )
  expect lines(report, "repaired/stores.csv")[1..] == ["S1,West", "S9,West"]
}

test "a sale is listed with the rule that it asked by, whichever value comes first" {
  report = refunded("", each(" / 1,S1,West / 2,S1,East", " / 1,S1, / 2,S1,East"), " / 1,West")
  sales = lines(report, "contradictions.csv").filter(line => line.contains(",sales,"))
  expect sales.size == 2 and sales.all(line => line.contains("by [every sale has a store in its"))
}

// The cell that asked is also equated with the placeholder's, so only the copy shows that it asked.
test "a dispute that a needed record brings on itself lists no cell twice" {
  rules_text = `
    rule "0" for r in t, n in needed then r.b = n.c
    rule "1" for r in t then r.b = r.a
    rule "2" for r in t, s in t where s.c = r.b then some n in needed with n.c = r.a
    `
  report = report_on(["t: a,b,c / p,, / p,q, / ,q,p", "needed: c"], rules_text)
  expect parties(report).filter(party => party.contains(",t,3,")) == ["1,p,t,3,a", "1,q,t,3,b"]
}

// The sales only ask for their store once their zone is filled, and the dispute takes that back.
test "every sale that asked is listed, though the contradiction leaves its condition unmet" {
  report = report_on(
    [
      "stores: code,region / S1,East",
      "sales: id,store,region,zone / 1,S1,West, / 2,S1,West, / 3,S1,West,",
      "refunds: sale,region / 1, / 2, / 3,",
    ],
    one_region_per_code + refund_in_region + `
      rule "zone" for s in sales, t in stores where s.store = t.code then s.zone = t.region
      rule "need" for s in sales where s.zone is known
      then some t in stores with t.code = s.store and t.region = s.region
      `,
  )
  expect lines(report, "repaired/refunds.csv")[1..] == ["1,", "2,", "3,"]
  expect report.summary()[4..]
    == [`  1. "East" (region of stores row 2) against "West" (region of sales row 2 and 2 more)`]
}

// Each row gets a clash of its own in the round that disputes the placeholder that they both asked.
test "two rows that are the same are filled alike, when their dispute comes with the record's" {
  report = report_on(["t: a,b,c,d / q,,,p / q,,,p"], `
    rule "0" for r in t, s in t where s.b = "p" then r.a = r.d
    rule "1" for r in t, s in t where s.c is known then some n in t with n.d = s.c and n.a = r.d
    rule "2" for r in t then r.c = r.a
    rule "3" for r in t, s in t where s.a = "p" then s.c = r.b
    `)
  expect lines(report, "repaired/t.csv")[1..3] == ["q,,,p", "q,,,p"]
}

test "a sale that disagrees with its refund has no say in a new store's region" {
  others_rule = each(
    `rule "r" for p in staff then some t in stores with t.code = p.store and t.region = p.region`,
    `rule "r" for p in staff, t in stores where p.store = t.code then t.region = p.region`,
  )
  shop_rules = one_region_per_code + has_store_in_region + refund_in_region
  report = report_on(
    [
      "stores: code,region",
      "sales: id,store,region / 1,S9,West",
      "refunds: sale,region / 1,East",
      "staff: store,region / S9,North",
    ],
    each(shop_rules + others_rule, "{others_rule} {shop_rules}"),
  )
  expect lines(report, "repaired/stores.csv")[1..] == ["S9,North"]
  expect parties(report) == ["1,East,refunds,2,region", "1,West,sales,2,region"]
}

// The tests below are about several rules that need the same store.

const zone_of_store =
  `rule "zone" for s in sales, t in stores where s.store = t.code then s.zone = t.region `

const its_store = "some t in stores with t.code = s.store and t.region = s.region"

fn by_channel(channel: Str, condition: Str = "and s.zone is known", need: Str = its_store) -> Text {
  "rule \"{channel}\" for s in sales where s.channel = \"{channel}\" {condition} then {need} "
}

// Each sale is given as in "S1,West,,till", and has a refund with a blank region.
fn channeled(sales: [Str], need_rules: Str, stores: Str = " / S1,East") -> Report {
  var sales_file = "sales: id,store,region,zone,channel", refunds_file = "refunds: sale,region"
  for at, sale in sales {
    sales_file.add(" / {at + 1},{sale}")
    refunds_file.add(" / {at + 1},")
  }

  report_on(
    ["stores: code,region{stores}", sales_file, refunds_file, "depots: store,region"],
    one_region_per_code + refund_in_region + zone_of_store + need_rules,
  )
}

fn till_and_web() -> Text {
  each(by_channel("till") + by_channel("web"), by_channel("web") + by_channel("till"))
}

const both_sales: List<Text> = [
  "1,,refunds,2,region",
  "1,,refunds,3,region",
  "1,,sales,2,zone",
  "1,,sales,3,zone",
  "1,East,stores,2,region",
  "1,West,sales,2,region",
  "1,West,sales,3,region",
]

test "both wrong sales are reported, whichever of their rules is written first" {
  report = channeled(["S1,West,,till", "S1,West,,web"], till_and_web())
  expect parties(report) == both_sales
  expect summary_of(report)
    == summary(
      "0 cells",
      "0 placeholders",
      "4 blanks left, standing for 1 unknown",
      "1 contradiction",
      [`1. "East" (region of stores row 2) against "West" (region of sales row 2 and 1 more)`],
    )
}

test "a sale that a store on file meets stays out, though its rule is written first" {
  report = channeled(
    ["S1,West,,till", "S1,West,,web", "S1,East,,phone", "S2,South,,web"],
    by_channel("phone") + till_and_web(),
    stores: " / S1,East / S2,South",
  )
  expect lines(report, "repaired/refunds.csv")[1..] == ["1,", "2,", "3,East", "4,South"]
  expect summary_of(report)
    == summary(
      "3 cells",
      "0 placeholders",
      "5 blanks left, standing for 1 unknown",
      "1 contradiction",
      [`1. "East" (region of stores row 2) against "West" (region of sales row 2 and 1 more)`],
    )
}

test "a blank region is listed, though the contradicted sale asks by another rule" {
  report = channeled(["S1,West,,till", "S1,,,web"], till_and_web())
  expect parties(report).has("1,,sales,3,region")
  expect summary_of(report)
    == summary(
      "0 cells",
      "0 placeholders",
      "5 blanks left, standing for 1 unknown",
      "1 contradiction",
      [`1. "East" (region of stores row 2) against "West" (region of sales row 2)`],
    )
}

test "a blank region that asks by its own rule is filled when nothing is in contradiction" {
  report = channeled(["S1,East,,till", "S1,,,web"], till_and_web())
  expect lines(report, "repaired/sales.csv")[1..] == ["1,S1,East,East,till", "2,S1,East,East,web"]
  expect summary_of(report)
    == summary("5 cells", "0 placeholders", "0 blanks left, standing for 0 unknowns")
}

// The till's sale goes on asking once the zones are taken back, and so keeps the contradiction up.
test "a sale whose condition is left unmet is listed, though the contradiction stands without it" {
  report = channeled(["S1,West,,till", "S1,West,,web"], by_channel("till", "") + by_channel("web"))
  expect parties(report) == both_sales
}

// The web's sale only gets to its store once a depot has been made, and the till's is there first.
test "a sale is listed though it asks later than the one that's contradicted first" {
  by_way_of_depot = `
    rule "web" for s in sales where s.channel = "web" and s.zone is known
      then some d in depots with d.store = s.store and d.region = s.region
    rule "depot" for d in depots then some t in stores with t.code = d.store and t.region = d.region
    `
  once_there_is_a_depot = `
    rule "depot" for s in sales then some d in depots with d.store = s.store
    rule "web" for s in sales, d in depots
      where s.channel = "web" and s.zone is known and d.store = s.store
      then some t in stores with t.code = s.store and t.region = s.region
    `
  web = each(by_way_of_depot, once_there_is_a_depot)
  till = by_channel("till", each("", "and s.zone is known"))
  report = channeled(["S1,West,,till", "S1,West,,web"], each(till + web, "{web} {till}"))
  expect parties(report) == both_sales
}

// The head office lets the web's sale ask, but first it puts the staff's region in dispute.
test "a sale is listed though it only asks after an unrelated contradiction has shown" {
  report = report_on(
    [
      "stores: code,region / S1,East",
      "sales: store,region,zone,channel / S1,West,,till / S1,West,,web",
      "offices: name",
      "staff: home,region / North,",
    ],
    one_region_per_code + zone_of_store + by_channel("till", "") + `
      rule "office" for p in staff then some o in offices with o.name = "head"
      rule "home" for p in staff then p.region = p.home
      rule "moved" for p in staff, o in offices then p.region = "South"
      rule "web" for s in sales, o in offices where s.channel = "web" and s.zone is known
        then some t in stores with t.code = s.store and t.region = s.region
      `,
  )
  expect parties(report).has("1,West,sales,3,region")
}

// Ann's region is in a contradiction of its own. Once Bob's is held, both read as a disputed West.
test "a row asks every store, though one that reads the same asks none" {
  report = report_on(
    [
      "stores: code,region / S1,East",
      "plans: store,region / S2,North",
      "staff: name,region,home / Ann,West,East / Bob,West,West",
      "visits: store / S1 / S2",
    ],
    one_region_per_code + `
      rule "plan" for p in plans, t in stores where p.store = t.code then p.region = t.region
      rule "home" for p in staff then p.region = p.home
      rule "visit" for p in staff, v in visits
      then some t in stores with t.code = v.store and t.region = p.region
      `,
  )
  expect lines(report, "repaired/stores.csv")[1..] == ["S1,East", "S2,"]
  expect parties(report).has("1,North,plans,2,region")
}
