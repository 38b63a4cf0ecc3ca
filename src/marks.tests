import server/scenarios { CommandResult, read_file, run_command, write_file }
import ./main { command, refusal, with_tool }
import ./samples { region_and_store, summary }

test "a new column leaves the line ends, empty lines and byte-order mark as they were" {
  expect with_last_column("a;b\r\n\r\n1;2\n\n3;", ';', "m") == "a;b;m\r\n\r\n1;2;\n\n3;;"
  expect with_last_column("\u{feff}\na\n1\n\n", ',', "m") == "\u{feff}\na,m\n1,\n\n"
}

test "a line break in quotes doesn't end a row" {
  expect with_last_column("\"a\nb\"\n\"1\"\"\r\n\r\n2\"\r\n", ',', "m")
    == "\"a\nb\",m\n\"1\"\"\r\n\r\n2\",\r\n"
}

test "a row that's one blank gets a cell" {
  expect with_last_column("a\n\"\"\n \n", ',', "m") == "a,m\n\"\",\n ,\n"
}

table Piece | text: Str {
  letter    | "é"
  comma     | ","
  quote     | "\""
  quoted    | "\"\n,\""
  lf        | "\n"
  cr        | "\r"
  crlf      | "\r\n"
  bom       | "\u{feff}"
}

test "any text that can be read keeps its rows, and each has one more cell" (pieces: List<Piece>) {
  for size in 0..=pieces.size {
    text = pieces[..size].map(piece => piece.text).join("")
    var expected = csv.rows(text, ',') catch _ { continue }
    for at, edit row in expected {
      row.push(if at == 0 { "m" } else { "" })
    }

    expect csv.rows(with_last_column(text, ',', "m"), ',') == expected
  }
}

test "placeholders and filled rows are marked, and a named unknown isn't a fill" with scenarios {
  with_tool(() => {
    write_file("shop.rules", region_and_store)
    write_file("stores.csv", "code,name,region\nS1,Harbour,North\nS2,Market,\nS3,Station,East\n")
    write_file("sales.csv", "id,store,region\n1,S1,\n2,S2,South\n3,S3,West\n4,S3,\n5,S9,\n6,S9,\n")
    expect run_command("{command} --mark origin --show-unknowns") == CommandResult {
      exit_code: 1,
      stdout: summary(
        "3 cells",
        "1 placeholder",
        "5 blanks left, standing for 3 unknowns",
        "1 contradiction",
        [`1. "East" (region of stores row 4) against "West" (region of sales row 4)`],
      ),
    }

    expect read_file("out/repaired/stores.csv")
      == "code,name,region,origin\nS1,Harbour,North,\n"
        + "S2,Market,South,filled\nS3,Station,East,\nS9,?1,?2,placeholder\n"
    expect read_file("out/repaired/sales.csv")
      == "id,store,region,origin\n1,S1,North,filled\n"
        + "2,S2,South,\n3,S3,West,\n4,S3,?3,\n5,S9,?2,\n6,S9,?2,\n"
  })
}

test "every file gets the column, in its own layout, unless it has it already" with scenarios {
  with_tool(() => {
    write_file("shop.rules", region_and_store)
    write_file("stores.csv", "code;region\r\nS1;North\r\nS2;")
    header = "id,\"made, how\",store,region\n"
    write_file("sales.csv", "{header}1,,S1,\n2,,S2,South\n3,,S7,West\n4,,,\n")
    write_file("regions.csv", "region\nNorth\nSouth\n")
    expect run_command("{command} regions.csv --mark 'made, how' --show-unknowns")
      == CommandResult {
        stdout: summary("4 cells", "1 placeholder", "2 blanks left, standing for 2 unknowns"),
      }

    expect read_file("out/repaired/stores.csv")
      == "code;region;made, how\r\nS1;North;\r\nS2;South;filled\r\nS7;West;placeholder"
    expect read_file("out/repaired/sales.csv")
      == "{header}1,filled,S1,North\n2,,S2,South\n3,,S7,West\n4,,?1,?2\n"
    expect read_file("out/repaired/regions.csv") == "region,\"made, how\"\nNorth,\nSouth,\n"
  })
}

test "a rule can only name the column in a run without --mark" with scenarios {
  with_tool(() => {
    write_file(
      "shop.rules",
      "# Sales in the East are made at the till.\n"
        + `rule "till" for s in sales where s.region = "East" then s.origin = "till"`,
    )
    write_file("sales.csv", "id,origin,region\n1,,\n2,,East\n")
    expect run_command("shop.rules sales.csv --out out --mark origin") == refusal(
      "shop.rules:2:59: origin is the column for --mark, so no rule or group can name it"
    )
    expect run_command("shop.rules sales.csv --out out") == CommandResult {
      stdout: summary("1 cell", "0 placeholders", "2 blanks left, standing for 2 unknowns"),
    }
  })
}

test "only a column with exactly that name is used for marks" with scenarios {
  with_tool(() => {
    write_file(
      "shop.rules",
      `
        compare stores.code, sales.store ignoring zeros
        rule "has store" for s in sales then some t in stores with t.code = s.store
        rule "till" for s in sales where s.store = "7" then s.Origin = "till"
        `,
    )
    write_file("stores.csv", "code\n7\n")
    write_file("sales.csv", "id,store,Origin\n1,7.0,\n2,9,\n")
    expect run_command("{command} --mark origin") == CommandResult {
      stdout: summary("2 cells", "1 placeholder", "1 blank left, standing for 1 unknown"),
    }

    expect read_file("out/repaired/stores.csv") == "code,origin\n7,\n9,placeholder\n"
    expect read_file("out/repaired/sales.csv")
      == "id,store,Origin,origin\n1,7.0,till,filled\n2,9,,\n"
  })
}

test "a name that's empty or all spaces is refused" with scenarios {
  with_tool(() => {
    for name in ["", " ", "\t\u{a0}"] {
      expect run_command("{command} --mark '{name}'")
        == refusal("--mark: can't be empty or all spaces (see --help)")
    }

    expect read_file("out/repaired/stores.csv") is none
  })
}

test "a run keeps what the column for marks already has, and marks only its blanks" with scenarios {
  with_tool(() => {
    write_file("stores.csv", "code,region,how\nS1,North,filled\nS8,,placeholder\n")
    write_file("sales.csv", "how,store,region\nmine,S1,\nNA,S1,\n ,S1,\nNA,S8,East\n,S9,West\n")
    expect run_command("{command} --mark how --blank NA --show-unknowns") == CommandResult {
      stdout: summary("6 cells", "1 placeholder", "0 blanks left, standing for 0 unknowns"),
    }

    expect read_file("out/repaired/stores.csv")
      == "code,region,how\nS1,North,filled\nS8,East,placeholder\nS9,West,placeholder\n"
    expect read_file("out/repaired/sales.csv")
      == "how,store,region\nmine,S1,North\n"
        + "filled,S1,North\nfilled,S1,North\nNA,S8,East\n,S9,West\n"
  })
}

test "a file with no other column has the one for marks" with scenarios {
  with_tool(() => {
    write_file("shop.rules", `rule "r" for t in stores, s in sales then s.store = "S1"`)
    for (before, after) in [("", "how\n"), ("\n", "\nhow\n"), ("how\n\"\"\nx", "how\n\"\"\nx")] {
      write_file("stores.csv", before)
      _ = run_command("{command} --mark how --replace --show-unknowns")
      expect read_file("out/repaired/stores.csv") == after
    }
  })
}
