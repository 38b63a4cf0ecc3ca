// Runs the real main on a simulated machine, to check its options, its refusals, its exit codes and
// its output folder. Other modules' tests borrow `with_tool` to try their own subjects that way.
import server/scenarios { CommandResult, check_concurrent, read_file, run_command, write_file }
import ./samples { has_store, same_region, summary }

const stores = "code,region\nS1,North\nS2,\n"
const sales = "store,region\nS1,\nS2,South\nS9,West\n"
pub const command = "shop.rules stores.csv sales.csv --out out"

// The machine starts with the three files that `command` names.
pub fn with_tool(scene: fn()) {
  scenarios.run(
    main,
    autostart: false,
    files: [("shop.rules", same_region + has_store), ("stores.csv", stores), ("sales.csv", sales)],
    scene,
  )
}

pub fn refusal(message: Str) -> CommandResult {
  CommandResult { exit_code: 2, stderr: "gapfill: {message}\n" }
}

test "a run saves the repaired files, and sums up" with scenarios {
  with_tool(() => {
    expect run_command(command) == CommandResult {
      stdout: summary("4 cells", "1 placeholder", "0 blanks left, standing for 0 unknowns"),
    }

    expect read_file("out/repaired/stores.csv") == "code,region\nS1,North\nS2,South\nS9,West\n"
    expect read_file("out/repaired/sales.csv") == "store,region\nS1,North\nS2,South\nS9,West\n"
  })
}

test "a contradiction makes the exit code 1, and the rest is still repaired" with scenarios {
  with_tool(() => {
    write_file("sales.csv", sales + "S1,East\n")
    result = run_command(command)
    expect result.exit_code == 1
    expect result.stdout.lines().last()
      == `  1. "North" (region of stores row 2) against "East" (region of sales row 5)`
    expect read_file("out/repaired/stores.csv") == "code,region\nS1,North\nS2,South\nS9,West\n"
    expect read_file("out/repaired/sales.csv") == sales + "S1,East\n"
  })
}

test "a bad input is refused, and nothing is written" with scenarios {
  with_tool(() => {
    write_file("ragged.csv", "a,b\n1\n")
    write_file("stores.tsv", "a\tb\n")
    write_file("latin.csv", [u8(0xe9)])
    expect run_command("{command} x.csv") == refusal("x.csv: no such file or folder")
    expect run_command("{command} ragged.csv")
      == refusal("ragged.csv:2: a row has a different number of cells than the header")
    expect run_command("{command} latin.csv") == refusal("latin.csv: it isn't UTF-8 text")
    expect run_command("{command} stores.tsv")
      == refusal("stores.tsv: another file's table is also named stores")
    expect read_file("out/repaired/stores.csv") is none
  })
}

test "bad rules are refused" with scenarios {
  with_tool(() => {
    write_file("shop.rules", `rule "r" for s in shops`)
    expect run_command(command)
      == refusal("shop.rules:1:19: no table is named shops. The tables are: stores, sales")
    write_file(
      "shop.rules",
      `rule "r" for s in stores then some t in stores with t.code = s.region`,
    )
    expect run_command(command) == refusal(
      "shop.rules:1: this rule could create placeholders for ever, since one for a blank in "
        + "stores.region can lead to a new blank there. Use 'is known' to leave those blanks out"
    )
  })
}

test "a marker is a blank only on request, and stays unless it's filled or named" with scenarios {
  with_tool(() => {
    write_file("sales.csv", "store,region\nS1,NA\nS2,NA\n")
    for (flags, rows) in [
      ("", "S1,NA\nS2,NA"),
      ("--blank NA", "S1,North\nS2,NA"),
      ("--blank NA --show-unknowns", "S1,North\nS2,?1"),
    ] {
      _ = run_command("{command} --replace {flags}")
      expect read_file("out/repaired/sales.csv") == "store,region\n{rows}\n"
    }
  })
}

test "only an earlier run's output is replaced, and only on request" with scenarios {
  with_tool(() => {
    expect run_command(command).exit_code == 0
    expect run_command(command)
      == refusal("out holds an earlier run's output, which --replace replaces")
    expect run_command("{command} --replace").exit_code == 0
    expect run_command("{command} out/repaired/sales.csv --replace")
      == refusal("out/repaired/sales.csv is inside the output folder")

    write_file("out/thesis.txt", "mine")
    expect run_command("{command} --replace")
      == refusal("out holds something other than an earlier run's output")
    expect read_file("out/thesis.txt") == "mine"
    expect read_file("stores.csv") == stores and read_file("sales.csv") == sales
  })
}

test "earlier output is replaced whether or not it has spellings.csv" with scenarios {
  with_tool(() => {
    for group in ["", "compare sales.store, stores.code", "compare sales.store, stores.code", ""] {
      write_file("shop.rules", same_region + group)
      expect run_command("{command} --replace").exit_code == 0
      expect (read_file("out/spellings.csv") is none) == group.is_empty()
    }

    write_file("mine/spellings.csv", "mine")
    expect run_command("shop.rules stores.csv sales.csv --out mine --replace")
      == refusal("mine holds something other than an earlier run's output")
  })
}

test "an output folder whose parent is missing is refused" with scenarios {
  with_tool(() => {
    expect run_command("shop.rules stores.csv sales.csv --out results/fixed")
      == refusal("results/fixed can't be created, since the folder results doesn't exist")
  })
}

test "a failure that only shows while saving makes the exit code 3" with scenarios {
  with_tool(() => {
    scenarios.main_host().edit_disk(disk => { disk.free_bytes = 0 })
    expect run_command(command).exit_code == 3
  })
}

test "two runs at once act as if one ran after the other" with scenarios {
  with_tool(() => {
    expect run_command(command).exit_code == 0
    check_concurrent("{command} --replace", "{command} --replace --blank West", busy: [
      "in progress", "busy",
    ])
  })
}

test "whatever fails, the output is whole or missing" with scenarios {
  with_tool(() => scenarios.check_all_or_nothing("{command} --replace"))
}
