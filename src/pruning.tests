import ./repair
import ./samples { has_store, has_store_in_region, sample }

fn pruned(files: [Str], rules_text: Str) -> Text {
  given = sample(files, rules_text)
  result = repair.run(given.rules, given.tables)
  kept = needed(given.rules, result.dataset, result.pass)
  given.show(result.dataset, result.pass.readings, kept.map(each => each.record))
}

const one_store_per_region =
  `rule "1" for a in stores, b in stores where a.region = b.region then a.code = b.code `

const has_manager = `rule "2" for s in stores then some p in staff with p.id = s.manager `

test "placeholders that are still needed are kept" {
  expect pruned(["stores: code,manager", "sales: store / S9", "staff: id"], has_manager + has_store)
    == "S9 + S9,?1 + ?1"
}

test "one that turns out to be a record on file goes, and so do those that were made for it" {
  files: List<Str> = [
    "stores: code,region,manager / S1,West,Ann",
    "sales: store,region / ,West",
    "staff: id / Ann",
  ]
  expect pruned(files, has_store_in_region + one_store_per_region + has_manager)
    == "S1,West,Ann / S1,West / Ann"
}

test "one that differs from a record on file only where it's disputed goes" {
  expect pruned(
    ["stores: code,region / S1,West", "sales: store,region / S9,West"],
    has_store_in_region + one_store_per_region,
  ) == "S1,West / S9,West"
}

// The first sale's placeholder was made for East too, but its region ends in a dispute.
test "a sale whose region isn't disputed gets a placeholder that has it" {
  zone = `rule "z" for s in sales, t in stores where s.store = t.code then s.zone = t.region`
  expect pruned(
    ["stores: code,region", "sales: store,region,zone / S1,East, / S1,North, / S2,East,"],
    has_store_in_region + one_store_per_region + zone,
  ) == "S1,East,!1 / S1,North,!1 / S2,East,?2 + S1,!1 + !3,East"
}
