import server/scenarios { CommandResult, read_file, run_command, write_file }
import ./main { refusal, with_tool }
import ./model { breeds_for_ever }
import ./samples { sample, summary }
import ./worlds { Clause, Operand, World, WorldRule }

fn runaway_in(text: Str) -> Runaway? {
  given = sample(["staff: id,boss", "teams: lead,name"], text)
  find_runaway(given.rules, [2, 2])
}

fn bosses_are_staff(condition: Str) -> Text {
  "rule \"r\" for e in staff {condition} then some b in staff with b.id = e.boss"
}

test "a placeholder that needs another like it is a runaway" {
  expect runaway_in(bosses_are_staff(each("", "where e.id is known", "where e.boss = e.boss")))
    == Runaway { rule: 0, cause: Column { table: 0, column: 1 } }
}

test "a rule that only follows known values ends" {
  condition = each("e.boss is known", "e.id != e.boss", `e.boss = "Ann"`)
  expect runaway_in(bosses_are_staff("where {condition}")) is none
}

test "two rules may need each other's records, unless a new unknown goes round" {
  leads = `rule "a" for t in teams then some e in staff with e.id = t.lead`
  back = `rule "b" for e in staff then some t in teams with t.lead =`
  expect runaway_in("{leads} {back} e.id") is none
  expect runaway_in("{leads} {back} e.boss") is not none
}

test "a runaway that's mended with 'is known' follows the bosses to the top" with scenarios {
  with_tool(() => {
    chart = `rule "chart" for e in staff, c in chart where e.name = c.name then e.boss = c.boss`
    for (name, condition) in [("any", ""), ("known", "where e.boss is known")] {
      write_file(
        "{name}.rules",
        "{chart}\nrule \"boss\" for e in staff {condition} then some b in staff with b.name = e.boss",
      )
    }

    write_file("staff.csv", "name,boss\nAnn,Bob\n")
    write_file("chart.csv", "name,boss\nBob,Cy\nCy,Di\n")
    rest = "staff.csv chart.csv --out out"
    expect run_command("any.rules {rest}") == refusal(
      "any.rules:2: this rule could create placeholders for ever, since one for a blank in "
        + "staff.boss can lead to a new blank there. Use 'is known' to leave those blanks out"
    )

    expect run_command("known.rules {rest}") == CommandResult {
      stdout: summary("5 cells", "3 placeholders", "1 blank left, standing for 1 unknown"),
    }

    staff = "name,boss\nAnn,Bob\nBob,Cy\nCy,Di\nDi,\n"
    expect read_file("out/repaired/staff.csv") == staff
    expect run_command("known.rules {rest}")
      == refusal("out holds an earlier run's output, which --replace replaces")
    expect read_file("out/repaired/staff.csv") == staff
  })
}

// Returns every rule that needs a record of its own table, and only looks at two of its columns.
fn self_needing_rules() -> List<WorldRule> {
  sources: List<Operand?> = [none, :cell(0, 0), :cell(0, 1), :text("p")]
  guards: List<List<Clause>> = [
    [],
    [Clause { left: :cell(0, 0), operator: :known, right: :text("") }],
    [Clause { left: :cell(0, 1), operator: :known, right: :text("") }],
  ]

  var all = List<WorldRule>()
  for first in sources {
    for second in sources {
      conclusions = [(0, first), (1, second)].filter_map(((column, source)) => Clause {
        left: :cell(1, column),
        right: try source,
      })

      if conclusions.is_empty() { continue }
      all.append(guards.map(conditions => WorldRule {
        tables: [0],
        conditions,
        needed: 0,
        conclusions,
      }))
    }
  }

  all
}

// The equations fill, link and dispute the unknowns of each new placeholder, to keep it going.
test "every two small rules that are let through end, with few placeholders" {
  set_time_limit(120s)
  equations: List<Clause> = each(
    [],
    [Clause { left: :cell(0, 0), right: :cell(0, 1) }],
    [Clause { left: :cell(0, 1), right: :text("q") }],
    [
      Clause { left: :cell(0, 1), right: :text("p") },
      Clause { left: :cell(0, 1), right: :text("q") },
    ],
  )
  equating = equations.map(clause => WorldRule {
    tables: [0],
    conditions: [],
    needed: none,
    conclusions: [clause],
  })

  all = self_needing_rules()
  var most = 0, accepted_count = 0
  for at, first in all {
    for second in all[at..] {
      world = World {
        grids: [[["", "", ""], ["p", "q", ""], ["r", "", ""]], []],
        rules: [first, second] + equating,
      }

      outcome = world.repaired()
      expect (outcome is none) == breeds_for_ever(world.rules)
      most = max(most, outcome?.placeholders.size else 0)
      accepted_count += Int(outcome is not none)
    }
  }

  expect accepted_count > 800 and most <= 12
}
