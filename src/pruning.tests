import server/scenarios { CommandResult, read_file, run_command, write_file }
import ./main { command, with_tool }
import ./repair
import ./samples { has_store, has_store_in_region, sample, show, summary }

fn pruned(files: [Str], rules_text: Str) -> Text {
  given = sample(files, rules_text)
  result = repair.run(given.rules, given.tables)
  kept = needed(given.rules, result.dataset, result.pass)
  show(given.values, result.dataset, result.pass.readings, kept.map(each => each.record))
}

const one_store_per_region =
  `rule "1" for a in stores, b in stores where a.region = b.region then a.code = b.code `

const has_manager = `rule "2" for s in stores then some p in staff with p.id = s.manager `

test "placeholders that are still needed are kept" {
  expect pruned(["stores: code,manager", "sales: store / S9", "staff: id"], has_manager + has_store)
    == "S9 + S9,?1 + ?1"
}

test "a placeholder that turns out to be a record on file goes, with those that were made for it" {
  files: List<Str> = [
    "stores: code,region,manager / S1,West,Ann",
    "sales: store,region / ,West",
    "staff: id / Ann",
  ]
  expect pruned(files, has_store_in_region + one_store_per_region + has_manager)
    == "S1,West,Ann / S1,West / Ann"
}

test "a placeholder goes if it differs from a record on file only where it's disputed" {
  expect pruned(
    ["stores: code,region / S1,West", "sales: store,region / S9,West"],
    has_store_in_region + one_store_per_region,
  ) == "S1,West / S9,West"
}

// The first sale's placeholder was made for East too, but its region ends in a dispute.
test "a sale whose region isn't disputed gets a placeholder that has it" {
  zone = `rule "z" for s in sales, t in stores where s.store = t.code then s.zone = t.region`
  expect pruned(
    ["stores: code,region", "sales: store,region,zone / S1,East, / S1,North, / S2,East,"],
    has_store_in_region + one_store_per_region + zone,
  ) == "S1,East,!1 / S1,North,!1 / S2,East,?2 + S1,!1 + !3,East"
}

// The first has nothing left but blanks, so the one that it needed does for its rule as well.
test "a wholly disputed placeholder may give way to one that was made for it" {
  rules_text = `
    rule "1" for r in t then some s in u with s.a = "p" and s.b = r.a and s.c = r.c
    rule "2" for r in u then some s in u with s.c = "p"
    rule "3" for r in u, s in u where r.c = r.a and s.c = "p" then r.b = s.a and r.c = r.b
    `
  expect pruned(["t: a,c / r,p", "u: a,b,c"], rules_text) == "r,p + ?1,?2,p"
}

test "a placeholder with what its rule states doesn't give way to one in which that's disputed" {
  rules_text = `
    rule "1" for r in t then some s in t with s.b = r.b and s.c = "q" and s.a = r.c
    rule "2" for r in t, s in t where r.c = "p" and s.a != r.c then r.c = s.c
    `
  expect pruned(["t: a,b,c / r,, / ,,p"], rules_text)
    == "r,?1,!2 / ?3,?4,p + !2,?1,q + !2,?4,q + q,?1,!2 + q,?4,!2"
}

test "a store that's only known by its phone isn't written beside the one that has it"
    with scenarios {
  with_tool(() => {
    write_file(
      "shop.rules",
      `
        rule "call" for c in calls then some s in stores with s.phone = c.phone
        rule "sale" for sale in sales then some s in stores with s.code = sale.store
        rule "book" for s in stores, b in book where s.code = b.code then s.phone = b.phone
        `,
    )
    write_file("stores.csv", "code,phone\n")
    write_file("sales.csv", "id,store\n1,S9\n")
    write_file("calls.csv", "id,phone\n1,555\n")
    write_file("book.csv", "code,phone\nS9,555\n")
    expect run_command("{command} calls.csv book.csv") == CommandResult {
      stdout: summary("2 cells", "1 placeholder", "0 blanks left, standing for 0 unknowns"),
    }

    expect read_file("out/repaired/stores.csv") == "code,phone\nS9,555\n"
  })
}

test "a needless store isn't written for the sake of its own staff" with scenarios {
  with_tool(() => {
    write_file(
      "shop.rules",
      `
        rule "call" for c in sales then some s in stores with s.phone = c.phone
        rule "sale" for c in sales then some s in stores with s.code = c.store
        rule "book" for s in stores, c in sales where s.code = c.store then s.phone = c.phone
        rule "staff" for s in stores then some p in staff with p.store = s.code
        rule "home" for p in staff then some s in stores with s.code = p.store
        `,
    )
    write_file("sales.csv", "store,phone\nS9,555\n")
    write_file("stores.csv", "code,phone\n")
    write_file("staff.csv", "store\n")
    expect run_command("shop.rules sales.csv stores.csv staff.csv --out out") == CommandResult {
      stdout: summary("3 cells", "2 placeholders", "0 blanks left, standing for 0 unknowns"),
    }

    expect read_file("out/repaired/stores.csv") == "code,phone\nS9,555\n"
    expect read_file("out/repaired/staff.csv") == "store\nS9\n"
  })
}

test "a store that a depot needs isn't written for its sales as well" with scenarios {
  with_tool(() => {
    write_file(
      "shop.rules",
      `
        rule "sale" for sale in sales then some s in stores with s.code = sale.store
        rule "depot" for d in depots then some s in stores with s.code = d.store and s.kind = "depot"
        rule "load" for l in loads then some d in depots with d.store = l.store
        `,
    )
    write_file("stores.csv", "code,kind\n")
    write_file("sales.csv", "id,store\n1,S9\n2,S8\n")
    write_file("loads.csv", "id,store\n1,S9\n")
    write_file("depots.csv", "store,size\n")
    expect run_command("{command} loads.csv depots.csv") == CommandResult {
      stdout: summary("4 cells", "3 placeholders", "2 blanks left, standing for 2 unknowns"),
    }

    expect read_file("out/repaired/stores.csv") == "code,kind\nS8,\nS9,depot\n"
    expect read_file("out/placeholders.csv")
      == "table,row,rule,needed_by\nstores,2,sale,sales row 3\ndepots,2,load,loads row 2\n"
        + "stores,3,depot,depots row 2\n"
  })
}

// The tests below are about a store for the call, which the sale's store makes needless.

fn called(more_rules: Str) -> Text {
  pruned(
    ["stores: code,phone,kind", "sales: store,phone / S9,555", "staff: store,id"],
    `
      rule "call" for c in sales then some s in stores with s.phone = c.phone
      rule "sale" for c in sales then some s in stores with s.code = c.store
      rule "book" for s in stores, c in sales where s.code = c.store then s.phone = c.phone

      `
      + more_rules,
  )
}

const has_staff = `rule "staff" for s in stores then some p in staff with p.store = s.code `

test "placeholders that were made for a needless store go with it, even if they need it in turn" {
  has_a_store = `rule "back" for p in staff then some s in stores with s.code = p.store`
  expect called(has_staff + each("", has_a_store)) == "S9,555 + S9,555,?1 + S9,?2"
}

test "a needless store goes, though it meets a need of its own" {
  expect called(`rule "own" for s in stores then some t in stores with t.code = s.code`)
    == "S9,555 + S9,555,?1"
}

test "a placeholder that was made for a needless store stays if another record needs it" {
  expect called(`rule "boss" for s in stores then some p in staff with p.id = s.phone`)
    == "S9,555 + S9,555,?1 + ?2,555"
}

test "of two placeholders that end up the same, one stays" {
  by_phone = `rule "code" for s in stores, c in sales where s.phone = c.phone then s.code = c.store`
  expect called(by_phone) == "S9,555 + S9,555,?1"
}

test "a needless store goes, though a contradiction has left blank what its rule states" {
  rules_text = `
    rule "depot" for c in sales then some s in stores with s.code = c.store and s.kind = "depot"
    rule "shop" for s in stores then s.kind = "shop"
    rule "staff" for c in sales then some p in staff with p.store = c.store
    rule "phone" for p in staff then some s in stores with s.code = p.store and s.phone = "555"
    `
  expect pruned(["stores: code,phone,kind", "sales: store / S9", "staff: store"], rules_text)
    == "S9 + S9 + S9,555,shop"
}
