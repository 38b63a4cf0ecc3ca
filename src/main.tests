// Runs the real main on a simulated machine, to check its options, its refusals, its exit codes and
// its output folder. Other modules' tests borrow `with_tool` to try their own subjects that way.
import server/scenarios { CommandResult, check_concurrent, read_file, run_command, write_file }
import ./samples { has_store, same_region, summary }

const stores = "code,region\nS1,North\nS2,\n"
const sales = "store,region\nS1,\nS2,South\nS9,West\n"
pub const command = "shop.rules stores.csv sales.csv --out out"

// The machine starts with the three files that `command` names.
pub fn with_tool(scene: fn()) {
  scenarios.run(
    main,
    autostart: false,
    files: [("shop.rules", same_region + has_store), ("stores.csv", stores), ("sales.csv", sales)],
    scene,
  )
}

pub fn refusal(message: Str) -> CommandResult {
  CommandResult { exit_code: 2, stderr: "gapfill: {message}\n" }
}

test "a run saves the repaired files, and sums up" with scenarios {
  with_tool(() => {
    expect run_command(command) == CommandResult {
      stdout: summary("4 cells", "1 placeholder", "0 blanks left, standing for 0 unknowns"),
    }

    expect read_file("out/repaired/stores.csv") == "code,region\nS1,North\nS2,South\nS9,West\n"
    expect read_file("out/repaired/sales.csv") == "store,region\nS1,North\nS2,South\nS9,West\n"
  })
}

test "a contradiction makes the exit code 1, and the rest is still repaired" with scenarios {
  with_tool(() => {
    write_file("sales.csv", sales + "S1,East\n")
    result = run_command(command)
    expect result.exit_code == 1
    expect result.stdout.lines().last()
      == `  1. "North" (region of stores row 2) against "East" (region of sales row 5)`
    expect read_file("out/repaired/stores.csv") == "code,region\nS1,North\nS2,South\nS9,West\n"
    expect read_file("out/repaired/sales.csv") == sales + "S1,East\n"
  })
}

test "a bad input is refused, and nothing is written" with scenarios {
  with_tool(() => {
    write_file("ragged.csv", "a,b\n1\n")
    write_file("stores.tsv", "a\tb\n")
    write_file("latin.csv", [u8(0xe9)])
    expect run_command("{command} x.csv") == refusal("x.csv: no such file or folder")
    expect run_command("{command} ragged.csv")
      == refusal("ragged.csv:2: a row has a different number of cells than the header")
    expect run_command("{command} latin.csv") == refusal("latin.csv: it isn't UTF-8 text")
    expect run_command("{command} stores.tsv")
      == refusal("stores.tsv: another file's table is also named stores")
    expect read_file("out/repaired/stores.csv") is none
  })
}

test "bad rules are refused" with scenarios {
  with_tool(() => {
    write_file("shop.rules", `rule "r" for s in shops`)
    expect run_command(command)
      == refusal("shop.rules:1:19: no table is named shops. The tables are: stores, sales")
    write_file(
      "shop.rules",
      `rule "r" for s in stores then some t in stores with t.code = s.region`,
    )
    expect run_command(command) == refusal(
      "shop.rules:1: this rule could create placeholders for ever, since one for a blank in "
        + "stores.region can lead to a new blank there. Use 'is known' to leave those blanks out"
    )
  })
}

test "a marker is a blank only on request, and stays unless it's filled or named" with scenarios {
  with_tool(() => {
    write_file("sales.csv", "store,region\nS1,NA\nS2,NA\n")
    for (flags, rows) in [
      ("", "S1,NA\nS2,NA"),
      ("--blank NA", "S1,North\nS2,NA"),
      ("--blank NA --show-unknowns", "S1,North\nS2,?1"),
    ] {
      _ = run_command("{command} --replace {flags}")
      expect read_file("out/repaired/sales.csv") == "store,region\n{rows}\n"
    }
  })
}

test "only an earlier run's output is replaced, and only on request" with scenarios {
  with_tool(() => {
    expect run_command(command).exit_code == 0
    expect run_command(command)
      == refusal("out holds an earlier run's output, which --replace replaces")
    expect run_command("{command} --replace").exit_code == 0
    expect run_command("{command} out/repaired/sales.csv --replace")
      == refusal("out/repaired/sales.csv is inside the output folder")

    write_file("out/thesis.txt", "mine")
    expect run_command("{command} --replace")
      == refusal("out holds something other than an earlier run's output")
    expect read_file("out/thesis.txt") == "mine"
    expect read_file("stores.csv") == stores and read_file("sales.csv") == sales
  })
}

test "earlier output is replaced whether or not it has spellings.csv" with scenarios {
  with_tool(() => {
    for group in ["", "compare sales.store, stores.code", "compare sales.store, stores.code", ""] {
      write_file("shop.rules", same_region + group)
      expect run_command("{command} --replace").exit_code == 0
      expect (read_file("out/spellings.csv") is none) == group.is_empty()
    }

    write_file("mine/spellings.csv", "mine")
    expect run_command("shop.rules stores.csv sales.csv --out mine --replace")
      == refusal("mine holds something other than an earlier run's output")
  })
}

test "an output folder whose parent is missing is refused" with scenarios {
  with_tool(() => {
    expect run_command("shop.rules stores.csv sales.csv --out results/fixed")
      == refusal("results/fixed can't be created, since the folder results doesn't exist")
  })
}

test "a failure that only shows while saving makes the exit code 3" with scenarios {
  with_tool(() => {
    scenarios.main_host().edit_disk(disk => { disk.free_bytes = 0 })
    expect run_command(command).exit_code == 3
  })
}

test "two runs at once act as if one ran after the other" with scenarios {
  with_tool(() => {
    expect run_command(command).exit_code == 0
    check_concurrent("{command} --replace", "{command} --replace --blank West", busy: [
      "in progress", "busy",
    ])
  })
}

test "whatever fails, the output is whole or missing" with scenarios {
  with_tool(() => scenarios.check_all_or_nothing("{command} --replace"))
}

// The tests below are about a contradiction's blanks in a condition.

const region_and_manager = `
  rule "store" for a in sales, b in sales where a.store = b.store then a.region = b.region
  rule "till" for a in sales, b in sales where a.till = b.till then a.region = b.region
  rule "manager" for a in sales, b in sales where a.region = b.region then a.manager = b.manager

  `

test "a sale whose region is in a contradiction gets no manager by it" with scenarios {
  with_tool(() => {
    rows =
      "store,till,region,manager\nS1,T1,North,\nS2,T2,South,Bob\nS1,T1,,Ann\nS2,T2,,\nS1,T2,,\n"
    write_file("shop.rules", region_and_manager)
    write_file("sales.csv", rows)
    expect run_command("shop.rules sales.csv --out out") == CommandResult {
      exit_code: 1,
      stdout: summary(
        "0 cells",
        "0 placeholders",
        "6 blanks left, standing for 4 unknowns",
        "1 contradiction",
        [`1. "North" (region of sales row 2) against "South" (region of sales row 3)`],
      ),
    }

    expect read_file("out/repaired/sales.csv") == rows
  })
}

test "nor if the contradiction comes later, though other unknowns still match" with scenarios {
  with_tool(() => {
    write_file(
      "shop.rules",
      region_and_manager + `
        rule "zone" for s in sales, t in stores where s.store = t.code then s.zone = t.zone
        rule "region" for s in sales, z in zones where s.zone = z.code then s.region = z.region
        `,
    )
    header = "store,till,zone,region,manager\n"
    write_file("sales.csv", "{header}S1,T1,,,Ann\nS2,T2,,,Bob\nS1,T2,,,\nS3,T3,,,Cy\nS3,T4,,,\n")
    write_file("stores.csv", "code,zone\nS1,Z1\nS2,Z2\n")
    write_file("zones.csv", "code,region\nZ1,North\nZ2,South\n")
    expect run_command("shop.rules sales.csv stores.csv zones.csv --out out") == CommandResult {
      exit_code: 1,
      stdout: summary(
        "4 cells",
        "0 placeholders",
        "8 blanks left, standing for 5 unknowns",
        "1 contradiction",
        [`1. "North" (region of zones row 2) against "South" (region of zones row 3)`],
      ),
    }

    expect read_file("out/repaired/sales.csv")
      == "{header}S1,T1,Z1,,Ann\nS2,T2,Z2,,Bob\nS1,T2,Z1,,\nS3,T3,,,Cy\nS3,T4,,,Cy\n"
  })
}

// The tests below are about placeholders that a later one makes needless.

test "a store that's only known by its phone isn't written beside the one that has it"
    with scenarios {
  with_tool(() => {
    write_file(
      "shop.rules",
      `
        rule "call" for c in calls then some s in stores with s.phone = c.phone
        rule "sale" for sale in sales then some s in stores with s.code = sale.store
        rule "book" for s in stores, b in book where s.code = b.code then s.phone = b.phone
        `,
    )
    write_file("stores.csv", "code,phone\n")
    write_file("sales.csv", "id,store\n1,S9\n")
    write_file("calls.csv", "id,phone\n1,555\n")
    write_file("book.csv", "code,phone\nS9,555\n")
    expect run_command("{command} calls.csv book.csv") == CommandResult {
      stdout: summary("2 cells", "1 placeholder", "0 blanks left, standing for 0 unknowns"),
    }

    expect read_file("out/repaired/stores.csv") == "code,phone\nS9,555\n"
  })
}

test "a store that a depot needs isn't written for its sales as well" with scenarios {
  with_tool(() => {
    write_file(
      "shop.rules",
      `
        rule "sale" for sale in sales then some s in stores with s.code = sale.store
        rule "depot" for d in depots then some s in stores with s.code = d.store and s.kind = "depot"
        rule "load" for l in loads then some d in depots with d.store = l.store
        `,
    )
    write_file("stores.csv", "code,kind\n")
    write_file("sales.csv", "id,store\n1,S9\n2,S8\n")
    write_file("loads.csv", "id,store\n1,S9\n")
    write_file("depots.csv", "store,size\n")
    expect run_command("{command} loads.csv depots.csv") == CommandResult {
      stdout: summary("4 cells", "3 placeholders", "2 blanks left, standing for 2 unknowns"),
    }

    expect read_file("out/repaired/stores.csv") == "code,kind\nS8,\nS9,depot\n"
    expect read_file("out/placeholders.csv")
      == "table,row,rule,needed_by\nstores,2,sale,sales row 3\ndepots,2,load,loads row 2\n"
        + "stores,3,depot,depots row 2\n"
  })
}

// The tests below are about a file's separator.

const hours = "code;hours\nS1;\"Mon-Fri, 9-5\nSat, 9-1\nSun, closed\"\n"

test "a file is read by the one separator that fits it, or as before if several do" with scenarios {
  with_tool(() => {
    write_file(
      "shop.rules",
      `
        rule "tags" for sale in sales, s in stores where sale.store = s.code
          then sale.tags = s."tags (a|b|c)"
        rule "hours" for sale in sales, o in opening where sale.store = o.code
          then sale.hours = o.hours
        `,
    )
    write_file("stores.csv", "code,\"tags (a|b|c)\"\nS1,x|y\nS2,x|y|z\n")
    write_file("opening.csv", hours)
    write_file("sales.csv", "store;tags;hours;price, EUR\nS1;;;1,50\nS2;;;2,75\n")
    expect run_command("{command} opening.csv") == CommandResult {
      stdout: summary("3 cells", "0 placeholders", "1 blank left, standing for 1 unknown"),
    }

    expect read_file("out/repaired/sales.csv")
      == "store;tags;hours;price, EUR\nS1;x|y;\"Mon-Fri, 9-5\nSat, 9-1\nSun, closed\";1,50\n"
        + "S2;x|y|z;;2,75\n"
  })
}

test "a file that no separator fits is refused" with scenarios {
  with_tool(() => {
    write_file("opening.csv", hours + "S2;closed;Sun\n")
    expect run_command("{command} opening.csv")
      == refusal("opening.csv:2: an unquoted cell contains a quote")
  })
}

// The tests below are about the names of unknowns.

test "an unknown's name skips those that the files have as values" with scenarios {
  with_tool(() => {
    write_file("shop.rules", same_region)
    write_file("stores.csv", "code,region\nS1,?1\nS2,\nS4,\n")
    write_file("sales.csv", "id,store,region\n1,S1,\n2,S2,\n3,S3,?3\n")
    for flags in ["", "--show-unknowns --replace"] {
      expect run_command("{command} {flags}") == CommandResult {
        stdout: summary("1 cell", "0 placeholders", "3 blanks left, standing for 2 unknowns"),
      }

      expect read_file("out/unknowns.csv")
        == "table,row,column,unknown,contradiction\n"
          + "stores,3,region,?2,\nstores,4,region,?4,\nsales,3,region,?2,\n"
    }

    expect read_file("out/repaired/stores.csv") == "code,region\nS1,?1\nS2,?2\nS4,?4\n"
    expect read_file("out/repaired/sales.csv") == "id,store,region\n1,S1,?1\n2,S2,?2\n3,S3,?3\n"

    // The names are ordinary values to the next run.
    write_file(
      "check.rules",
      `
        rule "stores" for t in stores, w in wanted where t.code = w.id then t.region = w.region
        rule "sales" for s in sales, w in wanted where s.id = w.id then s.region = w.region
        `,
    )
    write_file("wanted.csv", "id,region\nS1,?1\nS2,?2\nS4,?4\n1,?1\n2,?2\n3,?3\n")
    repaired = "out/repaired/stores.csv out/repaired/sales.csv"
    expect run_command("check.rules {repaired} wanted.csv --out checked") == CommandResult {
      stdout: summary("0 cells", "0 placeholders", "0 blanks left, standing for 0 unknowns"),
    }
  })
}
