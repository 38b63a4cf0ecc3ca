// Says exactly which cells are in a contradiction, and which blanks are filled, for any stores and
// sales under the rules of a shop. It works store by store, and links nothing.
import csv
import random
import ./report { Report }
import ./samples { one_region_per_code, refund_in_region, sample }

table Region | text: Str {
  blank      | ""
  east       | "East"
  west       | "West"
  north      | "North"
}

type Code = s1 | s2
type Channel = till | online

// Each sale has one refund. Its channel says which of two like rules asks for its store.
data Sale { store: Code, region: Region, refund: Region, channel: Channel }

type Sales = List<Sale> where it.size <= 8

// Which sales have to have a store. Each of these comes to all the sales, but the last three depend
// on a fill from the store's region, which a contradiction takes back. The very last also waits for
// a placeholder, so those sales ask later than the others.
table Scope  | condition: Str {
  all        | ""
  zone_known | `and s.zone is known`
  zone_other | `and s.zone != "Nowhere"`
  supplied   | `and s.zone is known and s.supplied is known`
}

data Scopes { till: Scope, online: Scope }

fn need_rule(name: Str, condition: Str) -> Text {
  "rule \"{name}\" for s in sales where {condition}\n"
    + "then some t in stores with t.code = s.store and t.region = s.region\n"
}

const depot_rules = `
  rule "depot" for s in sales then some d in depots with d.store = s.store
  rule "supplied" for s in sales, d in depots where s.store = d.store then s.supplied = "yes"

  `

// If the staff disagree, that contradiction comes as early as the sales', but has none of their
// cells.
const staff_rules = `
  rule "home" for p in staff then p.region = p.home
  rule "office" for p in staff then some o in offices with o.code = p.office
  rule "staff" for p in staff, o in offices where p.office = o.code then p.region = o.region

  `

const plan_rule = `
  rule "plan" for p in plans, t in stores where p.store = t.code then t.region = p.region

  `

const zone_rule = `
  rule "zone" for s in sales, t in stores where s.store = t.code and t.code = "s1"
    then s.zone = t.region

  `

// The region that a sale or its refund gives.
fn Sale.said(self) -> Region {
  if @region is :blank { @refund } else { @region }
}

// Such a sale is in a contradiction of its own, and asks for no region.
fn Sale.is_torn(self) -> Bool { @refund is not :blank and @refund != @said() }

// Returns every region that's said of a store.
fn regions_of(code: Code, s1_region: Region?, s2_plan: Region, sales: [Sale]) -> List<Region> {
  var said =
    sales.filter(sale => sale.store == code and not sale.is_torn()).map(sale => sale.said())
  if code is :s1 and s1_region is some(region) { said.push(region) }
  if code is :s2 { said.push(s2_plan) }
  Set.of(said).keys().filter(region => region is not :blank)
}

fn repaired(
  s1_region: Region?,
  s2_plan: Region,
  sales: [Sale],
  scopes: Scopes,
  order: u64,
  staff_disagree: Bool,
) -> Map<Text, List<List<Text>>> {
  var stores_file = "stores: code,region"
  var sales_file = "sales: id,store,region,zone,supplied,channel"
  var refunds_file = "refunds: sale,region"
  if s1_region is some(region) { stores_file.add(" / s1,{region.text}") }
  for id, sale in sales {
    sales_file.add(" / {id},{sale.store.name},{sale.region.text},,,{sale.channel.name}")
    refunds_file.add(" / {id},{sale.refund.text}")
  }

  // Only a store with a region can fill the zones.
  at_s1 = if s1_region is none | some(:blank) {
    Scopes { till: :all, online: :all }
  } else {
    scopes
  }

  var rule_texts: List<Text> = [
    one_region_per_code,
    refund_in_region,
    zone_rule,
    need_rule("s1 till", `s.store = "s1" and s.channel = "till" ` + at_s1.till.condition),
    need_rule("s1 online", `s.store = "s1" and s.channel = "online" ` + at_s1.online.condition),
    need_rule("s2 till", `s.store = "s2" and s.channel = "till"`),
    need_rule("s2 online", `s.store = "s2" and s.channel = "online"`),
    plan_rule,
    depot_rules,
    staff_rules,
  ]

  var rng = random.new(order)
  rng.shuffle(edit rule_texts)

  plans_file = "plans: store,region / s2,{s2_plan.text}"
  second_home = if staff_disagree { "West" } else { "East" }
  staff_file = "staff: office,home,region / o1,East, / o1,{second_home},"
  given = sample(
    [
      stores_file,
      sales_file,
      refunds_file,
      plans_file,
      staff_file,
      "depots: store",
      "offices: code,region",
    ],
    rule_texts.join(""),
  )
  report = Report(given)
  Map.of(report.files(false), file => (file.name, copy csv.rows(file.text, ',')[1..]))
}

// The input has the store s1 unless its region is none, and never has s2, though a plan may give
// that a region.
test "just the sales that ask for a disputed region are reported, and left unfilled" (
  s1_region: Region?,
  s2_plan: Region,
  sales: Sales,
  scopes: Scopes,
  order: u64,
  staff_disagree: Bool,
) {
  saved = repaired(s1_region, s2_plan, sales, scopes, order, staff_disagree)
  var numbers = Map<Code, Text>()
  for id, sale in sales {
    regions = regions_of(sale.store, s1_region, s2_plan, sales)
    is_met = sale.store is :s1 and sale.said() is not :blank and s1_region == sale.said()
    is_asking = regions.size > 1 and not is_met and not sale.is_torn()
    is_reported = is_asking or sale.is_torn()
    fill: Region = if is_reported {
      :blank
    } else if is_met {
      sale.said()
    } else {
      regions.first() else :blank
    }

    for (name, column, given) in [("sales", 2, sale.region), ("refunds", 1, sale.refund)] {
      expected = if given is :blank { fill } else { given }
      expect saved["repaired/{name}.csv"][id][column] == expected.text

      listed = saved["contradictions.csv"].filter(row => row[2..5] == [name, "{id + 2}", "region"])
      expect listed.map(row => row[1][..]) == if is_reported { [given.text] } else { [] }
      if is_asking {
        expect numbers.get_or_insert(sale.store, listed[0][0]) == listed[0][0]
      }
    }
  }

  expect saved["contradictions.csv"].any(row => row[2] == "plans") == numbers.has(:s2)
  expect Set.of(saved["contradictions.csv"].map(row => row[0])).size
    == numbers.size + sales.count(sale => sale.is_torn()) + Int(staff_disagree)
}
