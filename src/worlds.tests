// Generates small sets of files and rules, and reads back what the repair writes for them. There
// are two tables of three columns, and only a few values, so that rules often match and clash.
import csv
import random
import ./report { Report }
import ./samples { sample }
import ./termination

pub type Grid = List<List<Text>>
pub type Operand = cell(variable: Int, column: Int) | text(Text)
pub type Operator = equal | different | known
pub data Clause { left: Operand, operator: Operator = :equal, right: Operand }

// If `needed` is a table, the left of each conclusion is in a further variable, over that table.
pub data WorldRule {
  tables: List<Int>,
  conditions: List<Clause>,
  needed: Int?,
  conclusions: List<Clause>,
}

// `groups` is written after the rules.
pub data World { grids: List<Grid>, rules: List<WorldRule>, groups: Text = "" }

// The output files, without their headers. Blanks are written as their names.
pub data Outcome {
  grids: List<Grid>,
  reasons: Grid,
  contradictions: Grid,
  placeholders: Grid,
  unknowns: Grid,
  spellings: Grid,
}

pub fn draw_worlds(seed: u64) -> List<World> {
  var rng = random.new(seed)
  List.filled_by(53, count => match count {
    0..=9 => draw_world(edit rng)
    10..=19 => draw_keyed_world(edit rng)
    20..=24 => draw_late_world(edit rng)
    25..=34 => draw_miscoded_world(edit rng)
    35..=39 => draw_asking_world(edit rng)
    40..=42 => draw_paired_world(edit rng)
    43..=47 => draw_linked_world(edit rng)
    else => draw_needy_world(edit rng)
  })
}

fn draw_world(edit rng: random.Rng) -> World {
  choices = ["p", "", "q", "", "", "r", "", ""].first_items(3 + rng.below(6))
  grids = List.filled_by(2, _ => {
    List.filled_by(rng.below(5), _ => List.filled_by(3, _ => "{choices[rng.below(choices.size)]}"))
  })

  World { grids, rules: List.filled_by(1 + rng.below(4), _ => draw_rule(edit rng)) }
}

// A contradiction through a needed record is rare in those worlds. So this adds a rule that needs a
// record of t1 with a key and a value, and a rule that gives each key there one value.
fn draw_keyed_world(edit rng: random.Rng) -> World {
  var world = draw_world(edit rng)
  world.rules.truncate(rng.below(4))

  var need = draw_rule(edit rng)
  count = need.tables.size
  need.needed = 1
  need.conclusions = List.filled_by(2 + rng.below(2), column => Clause {
    left: :cell(count, column),
    right: draw_operand(count, edit rng),
  })

  world.rules.append([need, key_rule(1, 0, [1])])
  rng.shuffle(edit world.rules)
  world
}

// In these worlds, some rows of t0 are disputed only once a placeholder has been made. By then they
// have asked for their value, and stand for the rows that read the same.
fn draw_late_world(edit rng: random.Rng) -> World {
  var world = draw_world(edit rng)
  world.rules.truncate(rng.below(2))
  is_late = Clause { left: :cell(1, 0), right: :text("late") }
  world.rules.append([
    WorldRule { tables: [0], conditions: [], needed: 1, conclusions: [is_late] },
    WorldRule {
      tables: [0, 1],
      conditions: [Clause { left: :cell(1, 0), operator: :known, right: :text("") }],
      needed: 1,
      conclusions: [
        Clause { left: :cell(2, 0), right: :cell(1, 0) },
        Clause { left: :cell(2, 1), right: :cell(0, 1) },
      ],
    },
    WorldRule {
      tables: [0, 1],
      conditions: [is_late, Clause { left: :cell(0, 2), right: :text("p") }],
      needed: none,
      conclusions: [Clause { left: :cell(0, 1), right: draw_operand(2, edit rng) }],
    },
  ])

  world
}

// Here t0 lists a few things several times over, with some cells blank and some wrong, and each of
// its columns decides others. So a fill often brings on its own dispute, and those overlap.
fn draw_miscoded_world(edit rng: random.Rng) -> World {
  var world = draw_world(edit rng)
  world.rules.truncate(rng.below(2))

  things = ["p", "q", "r", "s"].first_items(2 + rng.below(3))
  world.grids[0] = List.filled_by(4 + rng.below(6), _ => {
    thing = rng.below(things.size)
    List.filled_by(3, _ => match rng.below(10) {
      0..=3 => ""
      4..=5 => "{things[rng.below(things.size)]}"
      else => "{things[thing]}"
    })
  })

  for key in 0..3 {
    var others: List<Int> = [(key + 1) % 3, (key + 2) % 3]
    rng.shuffle(edit others)
    world.rules.push(key_rule(0, key, others[..1 + rng.below(2)]))
  }

  world
}

// Here several rules need a record of t1 with a row's key and value. Their conditions often rest on
// c2, which is filled from that record, and so is taken back if the rows disagree with it.
fn draw_asking_world(edit rng: random.Rng) -> World {
  var world = draw_world(edit rng)
  world.rules.truncate(rng.below(2))
  world.grids[0] = List.filled_by(2 + rng.below(4), _ => {
    [["p", "p", "q"], ["p", "q", "r"], ["", "", "p"]].map(texts => "{texts[rng.below(3)]}")
  })

  world.grids[1] = if rng.below(3) == 0 { [] } else { [["p", "p", ""]] }
  world.rules.push(if rng.below(3) == 0 { key_rule(1, 1, [0]) } else { key_rule(1, 0, [1]) })
  world.rules.push(WorldRule {
    tables: [0, 1],
    conditions: [Clause { left: :cell(0, 0), right: :cell(1, 0) }],
    needed: none,
    conclusions: [Clause { left: :cell(0, 2), right: :cell(1, 1) }],
  })

  filters = [
    Clause { left: :cell(0, 2), operator: :known, right: :text("") },
    Clause { left: :cell(0, 1), operator: :different, right: :text("q") },
    Clause { left: :cell(0, 1), operator: :different, right: :text("r") },
  ]

  for _ in 0..2 + rng.below(2) {
    world.rules.push(WorldRule {
      tables: [0],
      conditions: filters.filter(_ => rng.below(2) == 0),
      needed: 1,
      conclusions: List.filled_by(2, at => Clause { left: :cell(1, at), right: :cell(0, at) }),
    })
  }

  rng.shuffle(edit world.rules)
  world
}

// Here each row's key needs a record of t1 with every row's value. Some of those values are in a
// contradiction of their own, with c2, and others only because they ask.
fn draw_paired_world(edit rng: random.Rng) -> World {
  rows = List.filled_by(2 + rng.below(3), _ => {
    [["p", "q", "r"], ["p", "p", "q"], ["", "", "r"]].map(texts => "{texts[rng.below(3)]}")
  })

  need = WorldRule {
    tables: [0, 0],
    conditions: [],
    needed: 1,
    conclusions: List.filled_by(2, at => Clause { left: :cell(2, at), right: :cell(at, at) }),
  }

  own_dispute = WorldRule {
    tables: [0],
    conditions: [],
    needed: none,
    conclusions: [Clause { left: :cell(0, 1), right: :cell(0, 2) }],
  }

  World {
    grids: [rows, [["p", "q", ""], ["q", "r", ""]]],
    rules: [need, own_dispute, key_rule(1, 0, [1])],
  }
}

// Here c0 links the blanks in c1, and other rules go by those being equal. The values that may put
// them in dispute come from t1, sooner or later, or by way of that very equality.
fn draw_linked_world(edit rng: random.Rng) -> World {
  var world = draw_world(edit rng)
  world.rules.truncate(rng.below(3))
  world.grids[0] = List.filled_by(2 + rng.below(4), _ => {
    [["p", "p", "q"], ["", "", ""], ["", "p", "q"]].map(texts => "{texts[rng.below(3)]}")
  })

  world.grids[1] = List.filled_by(1 + rng.below(3), _ => {
    [["p", "q", ""], ["p", "q", "r"], ["p", "p", "q"]].map(texts => "{texts[rng.below(3)]}")
  })

  var by_equality = key_rule(0, 1, [2])
  if rng.below(2) == 0 {
    by_equality.conditions.push(Clause { left: :cell(0, 2), operator: :known, right: :text("") })
    by_equality.conclusions = [Clause { left: :cell(1, 1 + rng.below(2)), right: :cell(0, 2) }]
  } else if rng.below(3) == 0 {
    by_equality.needed = 1
    by_equality.conclusions =
      List.filled_by(2, at => Clause { left: :cell(2, at), right: :cell(at, 2) })
  }

  lookup = WorldRule {
    tables: [0, 1],
    conditions: [Clause { left: :cell(0, 2 * rng.below(2)), right: :cell(1, 0) }],
    needed: none,
    conclusions: [Clause { left: :cell(0, 1), right: :cell(1, 1) }],
  }

  world.rules.append([key_rule(0, 0, [1]), key_rule(1, 2, [0]), by_equality, lookup])
  rng.shuffle(edit world.rules)
  world
}

// Here several rules need records of t1, for rows of t0 or for each other, and another may fill
// them. So a placeholder often turns out to do for an earlier one's need as well.
fn draw_needy_world(edit rng: random.Rng) -> World {
  rows = List.filled_by(1 + rng.below(3), _ => {
    List.filled_by(3, _ => "{["p", "p", "q", ""][rng.below(4)]}")
  })

  var rules = List.filled_by(2 + rng.below(3), at => {
    tables: List<Int> = List.filled_by(1 + rng.below(2), _ => if at < 2 { 0 } else { rng.below(2) })
    first_column = rng.below(3)
    conclusions = List.filled_by(1 + rng.below(2), pin => Clause {
      left: :cell(tables.size, (first_column + pin) % 3),
      right: draw_operand(tables.size, edit rng),
    })

    conditions = conclusions.filter_map(clause => {
      :cell(variable, _) = clause.right else return none
      if tables[variable] == 0 { return none }
      Clause { left: clause.right, operator: :known, right: :text("") }
    })

    WorldRule { tables, conditions, needed: 1, conclusions }
  })

  rules.push(WorldRule {
    tables: [1],
    conditions: [Clause { left: :cell(0, 0), operator: :known, right: :text("") }],
    needed: none,
    conclusions: [Clause { left: :cell(0, 1), right: draw_operand(1, edit rng) }],
  })

  World { grids: [rows, []], rules }
}

// Says that a table's records with the same key are the same in the `decided` columns.
fn key_rule(table: Int, key: Int, decided: [Int]) -> WorldRule {
  WorldRule {
    tables: [table, table],
    conditions: [Clause { left: :cell(0, key), right: :cell(1, key) }],
    needed: none,
    conclusions: decided.map(column => Clause { left: :cell(0, column), right: :cell(1, column) }),
  }
}

fn draw_rule(edit rng: random.Rng) -> WorldRule {
  count = [1, 1, 2, 2, 2, 3][rng.below(6)]
  tables = List<Int>.filled_by(count, _ => rng.below(2))
  conditions = List.filled_by(count - 1 + rng.below(2), at => {
    operator: Operator = match rng.below(6) {
      0 => :different
      1 => :known
      else => :equal
    }

    Clause { left: :cell(at, rng.below(3)), operator, right: draw_operand(count, edit rng) }
  })

  needed: Int? = if rng.below(3) == 0 { rng.below(2) } else { none }
  first_column = rng.below(3)
  conclusions = List.filled_by(1 + rng.below(if needed is none { 2 } else { 3 }), at => {
    variable = if needed is none { rng.below(count) } else { count }
    Clause { left: :cell(variable, (first_column + at) % 3), right: draw_operand(count, edit rng) }
  })

  WorldRule { tables, conditions, needed, conclusions }
}

fn draw_operand(variable_count: Int, edit rng: random.Rng) -> Operand {
  match rng.below(10) {
    0 => :text("p")
    1 => :text("q")
    else => :cell(rng.below(variable_count), rng.below(3))
  }
}

fn Operand.written(self) -> Text {
  match self {
    :cell(variable, column) => "v{variable}.c{column}"
    :text(text) => "\"{text}\""
  }
}

fn written(clauses: [Clause]) -> Text {
  texts = clauses.map(clause => match clause.operator {
    :equal => "{clause.left.written()} = {clause.right.written()}"
    :different => "{clause.left.written()} != {clause.right.written()}"
    :known => "{clause.left.written()} is known"
  })

  texts.join(" and ")
}

pub fn World.rules_text(self) -> Text {
  var text = ""
  for position, rule in @rules {
    variables = List.filled_by(rule.tables.size, at => "v{at} in t{rule.tables[at]}")
    text.add("rule \"{position}\" for {variables.join(", ")}")
    if not rule.conditions.is_empty() { text.add(" where {written(rule.conditions)}") }
    text.add(" then")
    if rule.needed is some(needed) { text.add(" some v{rule.tables.size} in t{needed} with") }
    text.add(" {written(rule.conclusions)}\n")
  }

  text + @groups
}

// Returns none if the command would refuse the rules as a runaway.
pub fn World.repaired(
  self,
  headers: [Text] = ["c0,c1,c2", "c0,c1,c2"],
  mark_name: Str? = none,
) -> Outcome? {
  files = List.filled_by(
    2,
    at => "t{at}: {headers[at]}" + @grids[at].map(row => " / {row.join(",")}").join(""),
  )
  given = sample([files[0], files[1]], @rules_text(), mark_name)
  if termination.find_runaway(given.rules, [3, 3]) is not none { return none }

  report = Report(given)
  saved = Map.of(
    report.files(show_unknowns: true),
    file => (file.name, copy csv.rows(file.text, ',')[1..]),
  )
  Outcome {
    grids: [saved["repaired/t0.csv"], saved["repaired/t1.csv"]],
    reasons: saved["reasons.csv"],
    contradictions: saved["contradictions.csv"],
    placeholders: saved["placeholders.csv"],
    unknowns: saved["unknowns.csv"],
    spellings: saved.get("spellings.csv") else [],
  }
}
