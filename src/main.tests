// These tests run the real main on a simulated machine.
import server/scenarios { CommandResult, check_concurrent, read_file, run_command, write_file }

const stores = "code,region\nS1,North\nS2,\n"
const sales = "store,region\nS1,\nS2,South\nS9,West\n"
const command = "stores.csv sales.csv --out out"

fn with_tool(scene: fn()) {
  scenarios.run(
    main,
    autostart: false,
    files: [("stores.csv", stores), ("sales.csv", sales)],
    scene,
  )
}

fn refusal(message: Str) -> CommandResult {
  CommandResult { exit_code: 2, stderr: "gapfill: {message}\n" }
}

test "a bad input is refused, and nothing is written" with scenarios {
  with_tool(() => {
    write_file("ragged.csv", "a,b\n1\n")
    write_file("stores.tsv", "a\tb\n")
    write_file("latin.csv", [u8(0xe9)])
    expect run_command("{command} x.csv") == refusal("x.csv: no such file or folder")
    expect run_command("{command} ragged.csv")
      == refusal("ragged.csv:2: a row has a different number of cells than the header")
    expect run_command("{command} latin.csv") == refusal("latin.csv: it isn't UTF-8 text")
    expect run_command("{command} stores.tsv")
      == refusal("stores.tsv: another file's table is also named stores")
    expect read_file("out/repaired/stores.csv") is none
  })
}

test "only an earlier run's output is replaced, and only on request" with scenarios {
  with_tool(() => {
    expect run_command(command).exit_code == 0
    expect run_command(command)
      == refusal("out holds an earlier run's output, which --replace replaces")
    expect run_command("{command} --replace").exit_code == 0
    expect run_command("{command} out/repaired/sales.csv --replace")
      == refusal("out/repaired/sales.csv is inside the output folder")

    write_file("out/thesis.txt", "mine")
    expect run_command("{command} --replace")
      == refusal("out holds something other than an earlier run's output")
    expect read_file("out/thesis.txt") == "mine"
    expect read_file("stores.csv") == stores and read_file("sales.csv") == sales
  })
}

test "two runs at once act as if one ran after the other" with scenarios {
  with_tool(() => {
    expect run_command(command).exit_code == 0
    check_concurrent("{command} --replace", "{command} --replace --blank West", busy: [
      "in progress", "busy",
    ])
  })
}

test "whatever fails, the output is whole or missing" with scenarios {
  with_tool(() => scenarios.check_all_or_nothing("{command} --replace"))
}
