// Puts some columns of the generated worlds in groups, and spells their values at random. Then it
// compares the output with that of the world as it was, and with a plain model of the spellings.
import random
import ./model { Spot, for_each_small_world, is_value, rule_in, spots }
import ./worlds { Clause, Grid, Operand, Outcome, World, WorldRule }

// Each row has a value of the worlds, and then its other spellings.
const vocabulary: List<List<Text>> = [
  ["p", "P", " p", "pea", "PEA "],
  ["q", "Q", "q\u{a0}"],
  ["r", "7", "07", "7.0"],
  ["s", "S", " S "],
  ["late", "Late", "LATE"],
]

const declaration = `ignoring case and spaces and zeros same "Pea", "p" same "7.00", "r"`
const list_heads: Map<Text, Text> = Map.of_pairs([("p", "Pea"), ("r", "7.00")])

fn plain(text: Str) -> Text {
  for value, head in list_heads {
    if head == text { return value }
  }

  vocabulary.first_where(row => row.has("{text}")).map(row => row[0]) else "{text}"
}

// The six columns are numbered table by table. Returns none for a quoted value.
fn column_of(operand: Operand, rule: WorldRule) -> Int? {
  :cell(variable, column) = operand else return none
  3 * (rule.tables.get(variable) else try rule.needed) + column
}

fn Spot.column_number(self) -> Int { 3 * @table + @column }

// `labels` has each column's group, or none if it's exact. `quotes` has each quoted text, with its
// column's group.
data Respelled { world: World, labels: List<Int?>, quotes: List<(Int?, Text)> = [] }

// Columns that a rule sets against each other are in the same group, or all left exact.
fn draw_labels(world: World, edit rng: random.Rng) -> List<Int?> {
  var labels = List<Int>.filled_by(6, column => column)
  for rule in world.rules {
    for clause in rule.conditions + rule.conclusions {
      if clause.operator == :known { continue }
      left = column_of(clause.left, rule) else continue
      right = column_of(clause.right, rule) else continue
      (kept, gone) = (labels[left], labels[right])
      labels = labels.map(label => if label == gone { kept } else { label })
    }
  }

  groups = List<Int?>.filled_by(6, _ => if rng.below(4) == 0 { none } else { rng.below(3) })
  labels.map(label => groups[label])
}

fn draw_spelling(text: Str, label: Int?, edit rng: random.Rng) -> Text {
  row = vocabulary.first_where(each => each[0] == text) else return "{text}"
  if label is none { row[0] } else { row[rng.below(row.size)] }
}

fn respell(world: World, edit rng: random.Rng) -> Respelled {
  var respelled = Respelled { world, labels: draw_labels(world, edit rng) }
  for spot in spots(world.grids) {
    respelled.world.grids[spot.table][spot.row][spot.column] =
      draw_spelling(spot.text_in(world.grids), respelled.labels[spot.column_number()], edit rng)
  }

  for at, rule in world.rules {
    conditions = rule.conditions.map(clause => respelled.requote(clause, rule, edit rng))
    conclusions = rule.conclusions.map(clause => respelled.requote(clause, rule, edit rng))
    respelled.world.rules[at] = WorldRule { ..rule, conditions, conclusions }
  }

  for label in 0..3 {
    columns = [0, 1, 2, 3, 4, 5].filter(column => respelled.labels[column] == label)
    names = columns.map(column => "t{column / 3}.c{column % 3}").join(", ")
    if not columns.is_empty() {
      respelled.world.groups.add("compare {names} {declaration}\n")
    }
  }

  respelled
}

fn Respelled.requote(edit self, clause: Clause, rule: WorldRule, edit rng: random.Rng) -> Clause {
  if clause.operator == :known { return clause }
  :text(text) = clause.right else return clause
  label = @labels[column_of(clause.left, rule) else panic("the left is a cell")]
  spelling = draw_spelling(text, label, edit rng)
  @quotes.push((label, spelling))
  Clause { ..clause, right: :text(spelling) }
}

// Passes `check` the outcome of each world as it was, and then the respelled world and its outcome.
fn for_each_respelling<E>(seed: u64, check: fn(Outcome, Respelled, Outcome) fails E) {
  var rng = random.new(seed)
  for_each_small_world(seed, (world, before) => {
    respelled = respell(world, edit rng)
    check(before, respelled, respelled.world.repaired() else panic("the rules were let through"))
  })
}

fn in_one_spelling(grid: Grid) -> Grid { grid.map(row => row.map(text => plain(text))) }

test "apart from spelling, the output is as if each value were typed in one way" (seed: u64) {
  for_each_respelling(seed, (before, _, after) => {
    expect after.grids.map(in_one_spelling) == before.grids
    expect with_plain_column(after.reasons, 3) == before.reasons
    expect with_plain_column(after.contradictions, 1) == before.contradictions
    expect after.placeholders == before.placeholders and after.unknowns == before.unknowns
  })
}

fn with_plain_column(take grid: Grid, column: Int) -> Grid {
  for edit row in grid { row[column] = plain(row[column]) }
  grid
}

// Returns the input's cells that are in a group and have this value.
fn Respelled.cells_of(self, label: Int, value: Str) -> List<Spot> {
  spots(@world.grids).filter(spot => {
    @labels[spot.column_number()] == label and plain(spot.text_in(@world.grids)) == value
  })
}

fn commonest(texts: [Text]) -> Text? {
  most = try texts.map(text => texts.count(other => other == text)).max()
  texts.filter(text => texts.count(other => other == text) == most).min()
}

// This only counts and compares texts, so it can't depend on the order of the rows or the rules.
fn Respelled.fill(self, column: Int, value: Str) -> Text {
  label = @labels[column] else return "{value}"
  in_group = @cells_of(label, value)
  in_column = in_group.filter(spot => spot.column_number() == column)
  quotes = @quotes.filter(quote => quote.0 == label and plain(quote.1) == value)
  list_heads.get(value)
    else commonest(in_column.map(spot => spot.text_in(@world.grids)))
    else commonest(in_group.map(spot => spot.text_in(@world.grids)))
    else quotes.map(quote => quote.1).min()
    else panic("the value came from somewhere")
}

test "a cell keeps its spelling, and a fill gets the first one that exists" (seed: u64) {
  for_each_respelling(seed, (before, respelled, after) => {
    for spot in spots(after.grids) {
      typed = respelled.world.grids[spot.table].get(spot.row).map(row => row[spot.column]) else ""
      text = spot.text_in(after.grids)
      if is_value(typed) {
        expect text == typed
        expect after.contradictions.all(row => row[2..5] != spot.address() or row[1] == typed)
      } else if is_value(text) {
        expect text == respelled.fill(spot.column_number(), spot.text_in(before.grids))
        expect after.reasons.any(row => row[..3] == spot.address() and row[3] == text)
      }
    }

    for row in after.contradictions {
      if row[2] == "" {
        expect rule_in(row[5], respelled.world).conclusions.any(each => each.right == :text(row[1]))
      }
    }
  })
}

fn Respelled.expected_spellings(self) -> Grid {
  var lines = Grid(), number = 0
  for first in spots(@world.grids) {
    label = @labels[first.column_number()] else continue
    cells = @cells_of(label, plain(first.text_in(@world.grids)))
    uses = cells.map(spot => [spot.text_in(@world.grids), "t{spot.table}", "c{spot.column}"])
    if cells[0] != first or uses.all(use => use[0] == uses[0][0]) { continue }
    number += 1
    for use in Set.of(uses) {
      lines.push(["{number}", use[0], use[1], use[2], "{uses.count(other => other == use)}"])
    }
  }

  lines
}

test "spellings.csv counts the cells of each value that's spelled in several ways" (seed: u64) {
  for_each_respelling(seed, (_, respelled, after) => {
    expect after.spellings == respelled.expected_spellings()
  })
}

// Each floor is a little under what these worlds give today.
test "the respelled worlds give the checks plenty to look at" {
  var fills = 0, disputes = 0, statements = 0, listings = 0
  for seed in 0..10 {
    for_each_respelling(u64(seed), (before, _, after) => {
      fills += Int(after.reasons != before.reasons)
      disputes += Int(after.contradictions != before.contradictions)
      statements += Int(after.contradictions.any(row => row[2] == "" and row[1] != plain(row[1])))
      listings += Int(not after.spellings.is_empty())
    })
  }

  expect fills >= 160 and disputes >= 135 and statements >= 15 and listings >= 240
}
