// Checks the output against the spec's words, on generated worlds. It shares no logic with the
// program: cells are texts, a blank is a name that starts with ?, and every match is tried.
import random
import ./worlds { Clause, Grid, Operand, Outcome, World, WorldRule, draw_world }

fn is_value(text: Str) -> Bool { not text.is_empty() and not text.starts_with("?") }

fn evaluate(operand: Operand, rows: Grid) -> Text {
  match operand {
    :cell(variable, column) => rows[variable][column]
    :text(text) => text
  }
}

fn all_hold(clauses: [Clause], rows: Grid) -> Bool {
  clauses.all(clause => {
    (left, right) = (evaluate(clause.left, rows), evaluate(clause.right, rows))
    match clause.operator {
      :equal => left == right
      :different => is_value(left) and is_value(right) and left != right
      :known => is_value(left)
    }
  })
}

fn rows_at(positions: [Int], rule: WorldRule, grids: [Grid]) -> Grid {
  List.filled_by(positions.size, variable => grids[rule.tables[variable]][positions[variable]])
}

// Returns each combination of row positions that meets the rule's conditions.
fn matches(rule: WorldRule, grids: [Grid]) -> List<List<Int>> {
  var all: List<List<Int>> = [[]]
  for source in rule.tables {
    all = all.flat_map(start => List.filled_by(grids[source].size, row => start + [row]))
  }

  all.filter(positions => all_hold(rule.conditions, rows_at(positions, rule, grids)))
}

// Returns two different texts that a rule equates.
fn unequal_pair(rules: [WorldRule], grids: [Grid]) -> (Text, Text)? {
  for rule in rules.filter(rule => rule.needed is none) {
    for positions in matches(rule, grids) {
      rows = rows_at(positions, rule, grids)
      for clause in rule.conclusions {
        if not all_hold([clause], rows) {
          return (evaluate(clause.left, rows), evaluate(clause.right, rows))
        }
      }
    }
  }

  none
}

// Returns a table and a record that it lacks.
fn missing_record(rules: [WorldRule], grids: [Grid]) -> (Int, List<Text>)? {
  for rule in rules {
    needed = rule.needed else continue
    for positions in matches(rule, grids) {
      rows = rows_at(positions, rule, grids)
      if grids[needed].any(row => all_hold(rule.conclusions, rows + [row])) { continue }
      var record: List<Text> = ["", "", ""]
      for clause in rule.conclusions {
        if clause.left is :cell(_, column) { record[column] = evaluate(clause.right, rows) }
      }

      return (needed, record)
    }
  }

  none
}

fn rewritten(grids: [Grid], new_text: fn(Text) -> Text) -> List<Grid> {
  grids.map(grid => grid.map(row => row.map(new_text)))
}

// Takes one step at a time until nothing changes. Returns none at the first contradiction.
fn model(world: World) -> List<Grid>? {
  var grids = world.grids, name_count = 0
  loop {
    grids = rewritten(grids, text => {
      name_count += 1
      if text.is_empty() { "?{name_count}" } else { text }
    })

    if unequal_pair(world.rules, grids) is some((left, right)) {
      if is_value(left) and is_value(right) { return none }
      (gone, kept) = if is_value(left) { (right, left) } else { (left, right) }
      grids = rewritten(grids, text => if text == gone { kept } else { text })
    } else {
      (needed, record) = missing_record(world.rules, grids) else return grids
      grids[needed].push(record)
    }
  }
}

// Leaves out the placeholders, and renumbers the blanks in order.
fn input_rows(grids: [Grid], world: World) -> List<Grid> {
  var numbers = Map<Text, Int>()
  kept = List.filled_by(grids.size, at => copy grids[at][..world.grids[at].size])
  rewritten(kept, text => if is_value(text) {
    text
  } else {
    "?{numbers.get_or_insert(text, numbers.size)}"
  })
}

fn for_each_world<E>(seed: u64, check: fn(World, Outcome) fails E) {
  var rng = random.new(seed)
  for _ in 0..10 {
    world = draw_world(edit rng)
    if world.repaired() is some(outcome) { check(world, outcome) }
  }
}

test "there's a contradiction just when the model has one, and otherwise the same fills" (
  seed: u64,
) {
  for_each_world(seed, (world, outcome) => {
    expected = model(world)
    expect outcome.contradictions.is_empty() == (expected is not none)
    if expected is some(grids) {
      expect input_rows(outcome.grids, world) == input_rows(grids, world)
      expect unequal_pair(world.rules, outcome.grids) is none
      expect missing_record(world.rules, outcome.grids) is none
    }
  })
}
