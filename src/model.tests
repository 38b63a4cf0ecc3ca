// Checks the output against the spec's words, on generated worlds. It shares no logic with the
// program: cells are texts, a blank is a name that starts with ?, and every match is tried.
import ./worlds { Clause, Grid, Operand, Outcome, World, WorldRule, draw_worlds }

pub fn is_value(text: Str) -> Bool { not text.is_empty() and not text.starts_with("?") }

fn evaluate(operand: Operand, rows: Grid) -> Text {
  match operand {
    :cell(variable, column) => rows[variable][column]
    :text(text) => text
  }
}

fn all_hold(clauses: [Clause], rows: Grid) -> Bool {
  clauses.all(clause => {
    (left, right) = (evaluate(clause.left, rows), evaluate(clause.right, rows))
    match clause.operator {
      :equal => left == right
      :different => is_value(left) and is_value(right) and left != right
      :known => is_value(left)
    }
  })
}

fn rows_at(positions: [Int], rule: WorldRule, grids: [Grid]) -> Grid {
  List.filled_by(positions.size, variable => grids[rule.tables[variable]][positions[variable]])
}

// Returns each combination of row positions that meets the rule's conditions.
fn matches(rule: WorldRule, grids: [Grid]) -> List<List<Int>> {
  var all: List<List<Int>> = [[]]
  for source in rule.tables {
    all = all.flat_map(start => List.filled_by(grids[source].size, row => start + [row]))
  }

  all.filter(positions => all_hold(rule.conditions, rows_at(positions, rule, grids)))
}

// Returns two different texts that a rule equates.
fn unequal_pair(rules: [WorldRule], grids: [Grid]) -> (Text, Text)? {
  for rule in rules.filter(rule => rule.needed is none) {
    for positions in matches(rule, grids) {
      rows = rows_at(positions, rule, grids)
      for clause in rule.conclusions {
        if not all_hold([clause], rows) {
          return (evaluate(clause.left, rows), evaluate(clause.right, rows))
        }
      }
    }
  }

  none
}

// Returns a table and a record that it lacks.
fn missing_record(rules: [WorldRule], grids: [Grid]) -> (Int, List<Text>)? {
  for rule in rules {
    needed = rule.needed else continue
    for positions in matches(rule, grids) {
      rows = rows_at(positions, rule, grids)
      if grids[needed].any(row => all_hold(rule.conclusions, rows + [row])) { continue }
      var record: List<Text> = ["", "", ""]
      for clause in rule.conclusions {
        if clause.left is :cell(_, column) { record[column] = evaluate(clause.right, rows) }
      }

      return (needed, record)
    }
  }

  none
}

fn rewritten(grids: [Grid], new_text: fn(Text) -> Text) -> List<Grid> {
  grids.map(grid => grid.map(row => row.map(new_text)))
}

// Takes one step at a time until nothing changes. Returns none at the first contradiction.
fn model(world: World) -> List<Grid>? {
  var grids = world.grids, name_count = 0
  loop {
    grids = rewritten(grids, text => {
      name_count += 1
      if text.is_empty() { "?{name_count}" } else { text }
    })

    if unequal_pair(world.rules, grids) is some((left, right)) {
      if is_value(left) and is_value(right) { return none }
      (gone, kept) = if is_value(left) { (right, left) } else { (left, right) }
      grids = rewritten(grids, text => if text == gone { kept } else { text })
    } else {
      (needed, record) = missing_record(world.rules, grids) else return grids
      grids[needed].push(record)
    }
  }
}

// Leaves out the placeholders, and renumbers the blanks in order.
fn input_rows(grids: [Grid], world: World) -> List<Grid> {
  var numbers = Map<Text, Int>()
  kept = List.filled_by(grids.size, at => copy grids[at][..world.grids[at].size])
  rewritten(kept, text => if is_value(text) {
    text
  } else {
    "?{numbers.get_or_insert(text, numbers.size)}"
  })
}

// Says whether the rules are to be refused. An unknown is one generation younger than the unknowns
// that its placeholder was made for. With six columns, a seventh generation means that some column
// breeds its own.
pub fn breeds_for_ever(rules: [WorldRule]) -> Bool {
  var youngest = [[0; 3]; 2]
  loop {
    before = youngest
    for rule in rules {
      needed = rule.needed else continue
      for clause in rule.conclusions {
        :cell(variable, asking) = clause.right else continue
        if rule.conditions.any(condition => takes_a_value(condition, clause.right)) { continue }
        generation = before[rule.tables[variable]][asking]
        for column, edit latest in youngest[needed] {
          own: Operand = :cell(rule.tables.size, column)
          if clause.left == own { latest = max(latest, generation) }
          if rule.conclusions.all(each => each.left != own) { latest = max(latest, generation + 1) }
        }
      }
    }

    if youngest == before { return false }
    if youngest.any(columns => columns.any(generation => generation > 6)) { return true }
  }
}

// Returns whether a condition can only hold if the operand is a value.
fn takes_a_value(condition: Clause, operand: Operand) -> Bool {
  match condition.operator {
    :equal => condition.left == operand and condition.right is :text(_)
    :different => condition.left == operand or condition.right == operand
    :known => condition.left == operand
  }
}

// Checks every world of a seed, apart from those that have to be refused.
pub fn for_each_world<E>(seed: u64, check: fn(World, Outcome) fails E) {
  for world in draw_worlds(seed) {
    outcome = world.repaired()
    expect (outcome is none) == breeds_for_ever(world.rules)
    if outcome is some(written) { check(world, written) }
  }
}

// A rare world needs a placeholder for every combination of three records, and trying every match
// among hundreds of records would take minutes.
fn is_small(outcome: Outcome) -> Bool { outcome.placeholders.size <= 30 }

// This is for the checks that try every match.
pub fn for_each_small_world<E>(seed: u64, check: fn(World, Outcome) fails E) {
  for_each_world(seed, (world, outcome) => if is_small(outcome) { check(world, outcome) })
}

// Each floor is a little under what these 1,060 worlds give today.
test "the generated worlds give the checks plenty to look at" {
  var outcomes = List<Outcome>(), lacking_count = 0
  for seed in 0..20 {
    for_each_world(u64(seed), (world, outcome) => {
      outcomes.push(outcome)
      lacking_count += Int(missing_record(world.rules, outcome.grids) is not none)
    })
  }

  // In these, a dispute leaves a rule without the record that it needs.
  expect lacking_count >= 175

  expect outcomes.size >= 930 and outcomes.all(is_small)
  expect outcomes.count(each => not each.reasons.is_empty()) >= 590
  expect outcomes.count(each => not each.placeholders.is_empty()) >= 335
  expect outcomes.count(each => each.reasons.any(row => row[5].contains("provisional"))) >= 75

  disputed = outcomes.filter(each => not each.contradictions.is_empty())
  expect disputed.size >= 435 and outcomes.size - disputed.size >= 480
  expect disputed.count(each => not each.reasons.is_empty()) >= 295
  expect disputed.count(each => not each.placeholders.is_empty()) >= 120
  expect disputed.count(each => each.unknowns.any(row => row[4] != "")) >= 320
  expect disputed.count(each => each.contradictions.any(row => row[5].contains("provisional")))
    >= 155
}

test "there's a contradiction just when the model has one, and otherwise the same fills" (
  seed: u64,
) {
  for_each_small_world(seed, (world, outcome) => {
    expected = model(world)
    expect outcome.contradictions.is_empty() == (expected is not none)
    if expected is some(grids) {
      expect input_rows(outcome.grids, world) == input_rows(grids, world)
      expect unequal_pair(world.rules, outcome.grids) is none
      expect missing_record(world.rules, outcome.grids) is none
    }
  })
}

// The model stops at a contradiction. The tests below hold with contradictions too.

pub data Spot { table: Int, row: Int, column: Int }

pub fn spots(grids: [Grid]) -> List<Spot> {
  var all = List<Spot>()
  for table, grid in grids {
    for row in 0..grid.size {
      for column in 0..3 { all.push(Spot { table, row, column }) }
    }
  }

  all
}

// A placeholder's cells are empty in the input.
pub fn Spot.text_in(self, grids: [Grid]) -> Text {
  if @row < grids[@table].size { grids[@table][@row][@column] } else { "" }
}

pub fn Spot.name(self) -> Text { "c{@column} of t{@table} row {@row + 2}" }

pub fn Spot.address(self) -> List<Text> { ["t{@table}", "{@row + 2}", "c{@column}"] }

test "input values stay, and just the filled cells have reasons, with true sources" (seed: u64) {
  for_each_world(seed, (world, outcome) => {
    given = spots(world.grids).filter(spot => is_value(spot.text_in(world.grids)))
    expect given.all(spot => spot.text_in(outcome.grids) == spot.text_in(world.grids))

    filled = spots(outcome.grids)
      .filter(spot => is_value(spot.text_in(outcome.grids)) and not given.has(spot))
    expect outcome.reasons.map(row => copy row[..4])
      == filled.map(spot => spot.address() + [spot.text_in(outcome.grids)])
    for reason in outcome.reasons {
      (value, source) = (reason[3], reason[4])
      if source.strip_prefix("rule [") is some(rest) {
        position = rest.trim_suffix("]").to_int() else panic("rules are named by number")
        expect world.rules[position].conclusions.any(clause => clause.right == :text(value))
      } else {
        expect given.any(spot => spot.text_in(world.grids) == value and source == spot.name())
      }
    }
  })
}

// Returns the repaired files as a condition sees them, in which each blank that a contradiction
// lists has a name of its own.
pub fn as_compared(outcome: Outcome) -> List<Grid> {
  var grids = outcome.grids
  for spot in spots(outcome.grids).filter(spot => not is_value(spot.text_in(outcome.grids))) {
    if not spot.listings(outcome).is_empty() {
      grids[spot.table][spot.row][spot.column] = "?{spot.name()}"
    }
  }

  grids
}

fn names_of(positions: [Int], rule: WorldRule) -> Text {
  names = List.filled_by(positions.size, at => "t{rule.tables[at]} row {positions[at] + 2}")
  Set.of(names).keys().join(" and ")
}

// Returns the matches that are of just these records, as in "t0 row 2 and t1 row 5".
pub fn matches_named(names: Str, rule: WorldRule, grids: [Grid]) -> List<List<Int>> {
  rows = names.words().filter_map(word => word.to_int()).map(number => number - 2)
  var all: List<List<Int>> = [[]]
  for source in rule.tables {
    choices = rows.filter(row => row < grids[source].size)
    all = all.flat_map(start => choices.map(row => start + [row]))
  }

  all.filter(positions => {
    names_of(positions, rule) == names
      and all_hold(rule.conditions, rows_at(positions, rule, grids))
  })
}

// This would fail if a fill rested on a value that was later taken back.
test "the records that a reason names meet its rule in the repaired files" (seed: u64) {
  for_each_world(seed, (world, outcome) => {
    for reason in outcome.reasons.filter(row => not row[5].contains("provisional")) {
      (_, some(grounds)) = reason[5].cut('[') else panic("a reason names a rule")
      (name, some(names)) = grounds.cut_text("] on ") else panic("a reason names records")
      rule = world.rules[name.to_int() else panic("rules are named by number")]
      expect not matches_named(names, rule, as_compared(outcome)).is_empty()
    }
  })
}

test "where equated cells differ, neither was filled, and two values are both reported" (
  seed: u64,
) {
  for_each_small_world(seed, (world, outcome) => {
    for rule in world.rules.filter(rule => rule.needed is none) {
      for positions in matches(rule, as_compared(outcome)) {
        rows = rows_at(positions, rule, outcome.grids)
        for clause in rule.conclusions.filter(clause => not all_hold([clause], rows)) {
          with_values = [clause.left, clause.right].filter(side => is_value(evaluate(side, rows)))
          numbers = with_values.map(side => {
            var entry: List<Text> = [evaluate(side, rows), "", "", ""]
            if side is :cell(variable, column) {
              spot = Spot { table: rule.tables[variable], row: positions[variable], column }
              expect is_value(spot.text_in(world.grids))
              entry = [entry[0]] + spot.address()
            }

            Set.of(outcome.contradictions.filter(row => row[1..5] == entry).map(row => row[0]))
          })

          expect numbers.size == 1 or (numbers.size == 2 and numbers[0].has_any(numbers[1]))
        }
      }
    }
  })
}

test "no record above a placeholder meets the match that it was made for" (seed: u64) {
  for_each_world(seed, (world, outcome) => {
    expect outcome.grids.sum(grid => grid.size)
      == world.grids.sum(grid => grid.size) + outcome.placeholders.size
    for listed in outcome.placeholders {
      (some(row_number), some(position)) =
        (listed[1].to_int(), listed[2].to_int()) else panic("both are numbers")
      rule = world.rules[position]
      above = outcome.grids[rule.needed else panic("this rule needs no record")][..row_number - 2]
      expect matches_named(listed[3], rule, as_compared(outcome)).any(positions => {
        rows = rows_at(positions, rule, outcome.grids)
        not above.any(row => all_hold(rule.conclusions, rows + [row]))
      })
    }
  })
}

// Returns whether a contradiction lists the value that a conclusion asks for.
fn is_at_fault(
  clause: Clause,
  positions: [Int],
  rule: WorldRule,
  world: World,
  outcome: Outcome,
) -> Bool {
  outcome.contradictions.any(row => match clause.right {
    :text(text) => row[1] == text and row[2] == "" and rule_in(row[5], world) == rule
    :cell(variable, column) =>
      row[2..5] == Spot { table: rule.tables[variable], row: positions[variable], column }.address()
  })
}

// Returns whether a match without this record needs it, and no other record would do. A cell that's
// in dispute asks for nothing. Nor does a rule's value that's in dispute, if this record lacks it.
fn is_indispensable(table: Int, row: Int, world: World, outcome: Outcome) -> Bool {
  grids = as_compared(outcome)
  world.rules.filter(rule => rule.needed == table).any(rule => {
    matches(rule, grids).any(positions => {
      if any at in 0..positions.size { rule.tables[at] == table and positions[at] == row } {
        return false
      }

      rows = rows_at(positions, rule, grids)
      firm = rule.conclusions.filter(clause => {
        not is_at_fault(clause, positions, rule, world, outcome)
          or (clause.right is :text(_) and all_hold([clause], rows + [grids[table][row]]))
      })

      all_hold(firm, rows + [grids[table][row]])
        and grids[table].count(other => all_hold(firm, rows + [other])) == 1
    })
  })
}

test "no placeholder could be left out with its needs still met" (seed: u64) {
  for_each_small_world(seed, (world, outcome) => {
    for table, grid in outcome.grids {
      for row in world.grids[table].size..grid.size {
        expect is_indispensable(table, row, world, outcome)
      }
    }
  })
}

pub fn rule_in(reason: Str, world: World) -> WorldRule {
  name = (reason.cut('[').1 else panic("a reason names a rule")).cut(']').0
  world.rules[name.to_int() else panic("rules are named by number")]
}

test "where a needed record is lacking, a contradiction names each cell at fault" (seed: u64) {
  for_each_small_world(seed, (world, outcome) => {
    for rule in world.rules {
      needed = rule.needed else continue
      for positions in matches(rule, as_compared(outcome)) {
        firm = rule.conclusions.filter(
          clause => not is_at_fault(clause, positions, rule, world, outcome)
        )
        rows = rows_at(positions, rule, outcome.grids)
        expect outcome.grids[needed].any(row => all_hold(firm, rows + [row]))
      }
    }
  })
}

// Returns the number of each contradiction that lists the cell, as often as it does.
pub fn Spot.listings(self, outcome: Outcome) -> List<Text> {
  address = @address()
  outcome.contradictions.filter(row => row[2..5] == address).map(row => row[0])
}

test "a cell in a contradiction is listed once, isn't filled, and fills nothing" (seed: u64) {
  for_each_world(seed, (world, outcome) => {
    for spot in spots(outcome.grids).filter(spot => not spot.listings(outcome).is_empty()) {
      expect spot.listings(outcome).size == 1
      expect is_value(spot.text_in(outcome.grids)) == is_value(spot.text_in(world.grids))

      name = spot.name()
      expect not outcome.reasons.any(row => row[4] == name or row[5].contains("same as {name} "))
    }
  })
}

test "just the blanks that a contradiction lists have its number, and its one unknown" (seed: u64) {
  for_each_world(seed, (_, outcome) => {
    blanks = spots(outcome.grids).filter(spot => not is_value(spot.text_in(outcome.grids)))
    expect outcome.unknowns == blanks.map(
      spot => spot.address() + [spot.text_in(outcome.grids), spot.listings(outcome).join(" ")]
    )

    for listed in outcome.unknowns.filter(row => row[4] != "") {
      expect outcome.unknowns.all(row => (row[3] == listed[3]) == (row[4] == listed[4]))
    }
  })
}

test "cells that a rule equates are in the same contradiction, or in none" (seed: u64) {
  for_each_small_world(seed, (world, outcome) => {
    for rule in world.rules.filter(rule => rule.needed is none) {
      for positions in matches(rule, as_compared(outcome)) {
        for clause in rule.conclusions {
          sides = [clause.left, clause.right].filter_map(side => {
            :cell(variable, column) = side else return none
            Spot { table: rule.tables[variable], row: positions[variable], column }
          })

          expect sides.all(side => side.listings(outcome) == sides[0].listings(outcome))
        }
      }
    }
  })
}

test "every contradiction has two different values" (seed: u64) {
  for_each_world(seed, (_, outcome) => {
    for _, rows in outcome.contradictions.group_by(row => row[0]) {
      expect Set.of(rows.map(row => row[1])).count(text => is_value(text)) >= 2
    }
  })
}

test "the order of the rows and of the rules that equate cells doesn't matter" (seed: u64) {
  for_each_world(seed, (world, outcome) => {
    if world.rules.any(rule => rule.needed is not none) { return }
    backward = World {
      grids: world.grids.map(grid => grid.reversed()),
      rules: world.rules.reversed(),
    }

    other = backward.repaired() else panic("these rules make no placeholders")
    expect input_rows(other.grids.map(grid => grid.reversed()), world)
      == input_rows(outcome.grids, world)
  })
}
