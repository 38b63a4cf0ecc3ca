import server/scenarios { CommandResult, read_file, run_command, write_file }
import ./main { command, with_tool }
import ./samples { has_store, has_store_in_region, lines, report_on, same_region, sample, summary }

fn shops() -> Report {
  report_on(
    ["stores: code,region / S1,North / S2,East", "sales: store,region / S1, / S2,West / S2, / S9,"],
    has_store + same_region,
  )
}

test "the repaired files have the fills and the placeholders" {
  expect lines(shops(), "repaired/stores.csv") == ["code,region", "S1,North", "S2,East", "S9,"]
  expect lines(shops(), "repaired/sales.csv")
    == ["store,region", "S1,North", "S2,West", "S2,", "S9,"]
  expect lines(shops(), "placeholders.csv")[1..] == ["stores,4,every sale has a store,sales row 5"]
}

test "linked blanks share a name" {
  expect lines(shops(), "unknowns.csv")[1..]
    == ["stores,4,region,?1,", "sales,4,region,?2,1", "sales,5,region,?1,"]
  expect lines(shops(), "repaired/sales.csv", show_unknowns: true)[3..] == ["S2,?2", "S9,?1"]
}

test "each filled cell has a reason" {
  expect lines(shops(), "reasons.csv")[1..] == [
    "stores,4,code,S9,store of sales row 5,same as store of sales row 5 by [every sale has a store] on sales row 5",
    "sales,2,region,North,region of stores row 2,same as region of stores row 2 by [same store means same region] on sales row 2 and stores row 2",
  ]
}

test "a reason goes on through a placeholder that wasn't kept" {
  rules_text = has_store_in_region
    + `rule "key" for a in stores, b in stores where a.region = b.region then a.code = b.code`
  report = report_on(["stores: code,region / S1,West", "sales: store,region / ,West"], rules_text)
  expect lines(report, "reasons.csv")[1..] == [
    "sales,2,store,S1,code of stores row 2,same as code of a provisional stores record by "
      + "[every sale has a store in its region] on sales row 2; that is the same as code of "
      + "stores row 2 by [key] on a provisional stores record and stores row 2",
  ]
}

test "a contradiction lists both sources, and the blanks that it leaves" {
  grounds = "by [same store means same region] on sales row"
  expect lines(shops(), "contradictions.csv")[1..] == [
    "1,East,stores,3,region,same as region of sales row 3 {grounds} 3 and stores row 3",
    "1,West,sales,3,region,same as region of stores row 3 {grounds} 3 and stores row 3",
    "1,,sales,4,region,same as region of stores row 3 {grounds} 4 and stores row 3",
  ]
}

test "a rule can be the source of a value" {
  report = report_on(["t: x,y / 1,South / 2,"], `rule "r" for a in t then a.y = "North"`)
  expect lines(report, "reasons.csv")[1..]
    == ["t,3,y,North,rule [r],same as the value stated by [r] on t row 3"]
  expect lines(report, "contradictions.csv")[1..] == [
    "1,South,t,2,y,same as the value stated by [r] on t row 2",
    "1,North,,,,same as y of t row 2 by [r] on t row 2",
  ]
}

test "the summary sets the rarest value against the commonest" {
  report = report_on(["t: x / p / p / p / q / q / r"], `rule "r" for a in t, b in t then a.x = b.x`)
  expect report.summary()[4..]
    == [`  1. "r" (x of t row 7) against "p" (x of t row 2 and 2 more) and 1 other value`]
}

test "the summary stops at ten contradictions" {
  report = report_on(["t: x{" / p".repeat(11)}"], `rule "r" for a in t then a.x = "q"`)
  expect report.summary()[14..] == ["  The rest are in contradictions.csv."]
  expect lines(report, "contradictions.csv").size == 23
}

test "the summary numbers the first ten contradictions as they come in the input" with scenarios {
  with_tool(() => {
    var rows = "store,region\nS1,West\nS1,West\nS1,East\n" + "S1,North\n".repeat(3)
    var details: List<Text> = [
      `1. "East" (region of sales row 4) against "North" (region of sales row 5 and 2 more) and 1 `
        + "other value",
    ]

    for store in 2..=11 { rows.add("S{store},East\nS{store},East\nS{store},West\n") }
    for store in 2..=10 {
      details.push(
        "{store}. \"West\" (region of sales row {3 * store + 4}) against \"East\" (region of sales "
          + "row {3 * store + 2} and 1 more)"
      )
    }

    details.push("The rest are in contradictions.csv.")
    write_file("sales.csv", rows)
    write_file(
      "shop.rules",
      `rule "store" for a in sales, b in sales where a.store = b.store then a.region = b.region`,
    )
    expect run_command("shop.rules sales.csv --out out") == CommandResult {
      exit_code: 1,
      stdout: summary(
        "0 cells",
        "0 placeholders",
        "0 blanks left, standing for 0 unknowns",
        "11 contradictions",
        details.map(line => line[..]),
      ),
    }
  })
}

// The tests below are about the names of unknowns.

// Where a text such as ?1 can stand. Only the first five make it a value.
type Whereabouts =
  | cell
  | mark
  | condition
  | conclusion
  | list
  | header
  | rule_name
  | padded
  | nowhere

test "the names go in order, and skip just the values of the files and the rules" (
  places: [Whereabouts; 6],
) {
  var header = "x,y,how", rows = "", group = "compare t.y ignoring spaces\n"
  var rule_texts = "", free = List<Text>()
  for at, place in places {
    name = "?{at + 1}"
    if place is :header { header.add(",{name}") }
    if place is :header | :rule_name | :padded | :nowhere { free.push(name) }
  }

  rest = ",v".repeat(places.count(place => place is :header))
  for at, place in places {
    name = "?{at + 1}"
    start = "rule \"{if place is :rule_name { name } else { "r{at}" }}\" for a in t where a.y ="
    match place {
      :cell => rows.add(" / v,{name},{rest}")
      :mark => rows.add(" / v,v,{name}{rest}")
      :padded => rows.add(" / v, {name},{rest}")
      :condition => rule_texts.add("{start} \"{name}\" then a.x = a.x\n")
      :conclusion => rule_texts.add("{start} \"never\" then a.x = \"{name}\"\n")
      :rule_name => rule_texts.add("{start} \"never\" then a.x = a.x\n")
      :list => group.add("same \"other {at}\", \"{name}\"\n")
      :header | :nowhere => {}
    }
  }

  blanks = " / ,v,{rest}".repeat(free.size + 1)
  report = Report(sample(["t: {header}{blanks}{rows}"], group + rule_texts, "how"))
  expected = free + ["?7"]
  expect lines(report, "unknowns.csv")[1..].map(line => "{line.split(',').get(3) else ""}")
    == expected
  expect lines(report, "repaired/t.csv", show_unknowns: true)[1..1 + expected.size]
      .map(line => "{line.cut(',').0}")
    == expected
}

test "an unknown's name skips those that the files have as values" with scenarios {
  with_tool(() => {
    write_file("shop.rules", same_region)
    write_file("stores.csv", "code,region\nS1,?1\nS2,\nS4,\n")
    write_file("sales.csv", "id,store,region\n1,S1,\n2,S2,\n3,S3,?3\n")
    for flags in ["", "--show-unknowns --replace"] {
      expect run_command("{command} {flags}") == CommandResult {
        stdout: summary("1 cell", "0 placeholders", "3 blanks left, standing for 2 unknowns"),
      }

      expect read_file("out/unknowns.csv")
        == "table,row,column,unknown,contradiction\n"
          + "stores,3,region,?2,\nstores,4,region,?4,\nsales,3,region,?2,\n"
    }

    expect read_file("out/repaired/stores.csv") == "code,region\nS1,?1\nS2,?2\nS4,?4\n"
    expect read_file("out/repaired/sales.csv") == "id,store,region\n1,S1,?1\n2,S2,?2\n3,S3,?3\n"

    // The names are ordinary values to the next run.
    write_file(
      "check.rules",
      `
        rule "stores" for t in stores, w in wanted where t.code = w.id then t.region = w.region
        rule "sales" for s in sales, w in wanted where s.id = w.id then s.region = w.region
        `,
    )
    write_file("wanted.csv", "id,region\nS1,?1\nS2,?2\nS4,?4\n1,?1\n2,?2\n3,?3\n")
    repaired = "out/repaired/stores.csv out/repaired/sales.csv"
    expect run_command("check.rules {repaired} wanted.csv --out checked") == CommandResult {
      stdout: summary("0 cells", "0 placeholders", "0 blanks left, standing for 0 unknowns"),
    }
  })
}
