// A model that goes on past a contradiction. It shares no logic with the program, and never takes
// anything back: a blank that's linked to several values counts as each of them, unless it's one of
// those that are said to stay blank.
//
// With too few blanks said to stay, it finds all that could be a contradiction. With too many, it
// finds only what has to be one. Each answer improves the other, and the output has to lie between.
import ./model { Spot, for_each_world, is_value, spots }
import ./worlds { Clause, Operand, Outcome, World, WorldRule }

// `given` is empty for a blank. Linked cells have the same label, and `values` goes by that.
data Links {
  stay_blank: Set<Int>,
  tables: List<List<List<Int>>> = [[], []],
  given: List<Text> = [],
  labels: List<Int> = [],
  values: List<Set<Text>> = [],
  placeholders: Map<Text, List<Int>> = Map(),
}

fn Links.add_record(edit self, table: Int, texts: [Text]) -> List<Int> {
  cells = List.filled_by(3, column => @given.size + column)
  @tables[table].push(cells)
  @given.extend(texts)
  @labels.extend(cells)
  @values.extend(texts.map(text => Set.of([text].filter(is_value))))
  cells
}

fn Links.values_of(self, cell: Int) -> read Set<Text> { @values[@labels[cell]] }

fn Links.has_clash(self, cell: Int) -> Bool { @values_of(cell).size > 1 }

fn Links.link(edit self, a: Int, b: Int) {
  (kept, gone) = (min(@labels[a], @labels[b]), max(@labels[a], @labels[b]))
  if kept == gone { return }
  @values[kept].add_all(@values[gone])
  for edit label in @labels {
    if label == gone { label = kept }
  }
}

// Returns all that a condition may see: values, and the name of a blank.
fn Links.texts(self, operand: Operand, rows: [List<Int>]) -> List<Text> {
  match operand {
    :text(text) => [text]
    :cell(variable, column) => {
      cell = rows[variable][column]
      if is_value(@given[cell]) { return [@given[cell]] }
      name = "?{@labels[cell]}"
      if @stay_blank.has(cell) { [name] } else { @values_of(cell).keys() + [name] }
    }
  }
}

fn Links.holds(self, clause: Clause, rows: [List<Int>]) -> Bool {
  (lefts, rights) = (@texts(clause.left, rows), @texts(clause.right, rows))
  match clause.operator {
    :equal => lefts.any(left => rights.has(left))
    :different => lefts.any(a => rights.any(b => is_value(a) and is_value(b) and a != b))
    :known => lefts.any(is_value)
  }
}

// In a condition, a blank that stays blank equals no other cell.
fn Links.meets(self, condition: Clause, rows: [List<Int>]) -> Bool {
  cells = Set.of([condition.left, condition.right].filter_map(side => cell_of(side, rows)))
  has_lone_blank = cells.any(cell => @stay_blank.has(cell) and not is_value(@given[cell]))
  @holds(condition, rows)
    and not (condition.operator is :equal and cells.size == 2 and has_lone_blank)
}

fn Links.matches(self, rule: WorldRule) -> List<List<List<Int>>> {
  var all: List<List<List<Int>>> = [[]]
  for table in rule.tables {
    all = all.flat_map(rows => @tables[table].map(row => rows + [row]))
  }

  all.filter(rows => rule.conditions.all(clause => @meets(clause, rows)))
}

fn cell_of(operand: Operand, rows: [List<Int>]) -> Int? {
  if operand is :cell(variable, column) { rows[variable][column] } else { none }
}

// With `copies`, a value that's beyond doubt is passed on without a link, as to a placeholder.
fn Links.conclude(edit self, clause: Clause, rows: [List<Int>], copies: Bool) {
  left = cell_of(clause.left, rows) else panic("a conclusion starts with a cell")
  if cell_of(clause.right, rows) is some(right) {
    if copies and @values_of(right).size == 1 and not @has_clash(left) {
      @values[@labels[left]].add_all(@values_of(right))
    } else {
      @link(left, right)
    }
  } else {
    @values[@labels[left]].extend(@texts(clause.right, rows))
  }
}

// Only a record of the input that has the very values asked for is sure to meet the need. Otherwise
// any placeholder that could meet it may be the one that's asked.
fn Links.need(edit self, rule: WorldRule, table: Int, rows: [List<Int>]) {
  is_given = rule.conclusions.all(clause => @texts(clause.right, rows).all(is_value))
  for row in @tables[table] {
    if is_given
        and rule.conclusions.all(
          clause => @texts(clause.left, rows + [row]) == @texts(clause.right, rows)
        ) {
      return
    }
  }

  asked = rule.conclusions.map(clause => {
    source = cell_of(clause.right, rows) else return "{clause.right}"
    values = @values_of(source).keys().sorted()
    if values.is_empty() { "?{@labels[source]}" } else { "{values}" }
  })

  key = "{rule} {asked}"
  if not @placeholders.has(key) { @placeholders[key] = @add_record(table, ["", "", ""]) }
  for clause in rule.conclusions { @conclude(clause, rows + [@placeholders[key]], copies: true) }
  for row in @placeholders.values().filter(row => @tables[table].has(row)) {
    may_meet = rule.conclusions.all(clause => {
      source = cell_of(clause.right, rows) else return @holds(clause, rows + [row])
      @has_clash(source) or @holds(clause, rows + [row])
    })

    for clause in rule.conclusions {
      if may_meet and cell_of(clause.left, rows + [row]) is some(cell) and @has_clash(cell) {
        @conclude(clause, rows + [row], copies: false)
      }
    }
  }
}

// A rare world has so many possible placeholders that matching them would take minutes.
const max_placeholders = 24

// The input's cells are numbered as in `spots`. Returns none if there are too many placeholders.
fn links(world: World, rules: [WorldRule], stay_blank: Set<Int>) -> Links? {
  var found = Links { stay_blank }
  for table, grid in world.grids {
    for row in grid { _ = found.add_record(table, row) }
  }

  loop {
    before = found
    for rule in rules.filter(rule => rule.needed is none) {
      for rows in found.matches(rule) {
        for clause in rule.conclusions { found.conclude(clause, rows, copies: false) }
      }
    }

    if found != before { continue }
    for rule in rules {
      table = rule.needed else continue
      for rows in found.matches(rule) {
        found.need(rule, table, rows)
        if found.placeholders.size > max_placeholders { return none }
      }
    }

    if found == before { return found }
  }
}

fn Links.disputed(self, world: World) -> Set<Int> {
  Set.of(List.filled_by(spots(world.grids).size, cell => cell).filter(cell => @has_clash(cell)))
}

// `sure` leaves out the rules that need records, since there may be several ways to meet those.
data Bounds { sure: Links, possible: Links }

fn bounds(world: World) -> Bounds? {
  equating = world.rules.filter(rule => rule.needed is none)
  var stay_blank = Set<Int>()
  loop {
    possible = try links(world, world.rules, stay_blank)
    sure = try links(world, equating, possible.disputed(world))
    if sure.disputed(world).size <= stay_blank.size { return Bounds { sure, possible } }
    stay_blank = sure.disputed(world)
  }
}

fn check_contradictions(world: World, outcome: Outcome, model: Bounds) {
  all = spots(world.grids)
  listings = all.map(spot => spot.listings(outcome))
  for cell, numbers in listings {
    if model.sure.has_clash(cell) {
      expect not numbers.is_empty() and numbers == listings[model.sure.labels[cell]]
    }
  }

  // One possible class has all of a contradiction's values, and all of its cells in the input.
  for number, rows in outcome.contradictions.group_by(row => row[0]) {
    cells = List.filled_by(all.size, cell => cell).filter(cell => listings[cell].has(number))
    values = Set.of(rows.map(row => row[1]).filter(is_value))
    expect model.possible.labels.any(label => {
      model.possible.values[label].has_all(values)
        and cells.all(cell => model.possible.labels[cell] == label)
    })
  }
}

fn check_blanks(world: World, outcome: Outcome, model: Bounds) {
  Bounds { sure, possible } = model
  texts = spots(world.grids).map(spot => spot.text_in(outcome.grids))
  blanks = List.filled_by(texts.size, cell => cell).filter(cell => not is_value(sure.given[cell]))
  for cell in blanks {
    if not possible.has_clash(cell) {
      expect sure.values_of(cell).all(value => value == texts[cell])
    }

    expect not is_value(texts[cell]) or possible.values_of(cell).has(texts[cell])
    for other in blanks {
      if sure.labels[other] == sure.labels[cell] { expect texts[other] == texts[cell] }
      if texts[other] == texts[cell] {
        expect possible.labels[other] == possible.labels[cell]
          or possible.values_of(other).has_any(possible.values_of(cell))
      }
    }
  }
}

test "every contradiction has a cause, and a blank that none could reach is filled" (seed: u64) {
  for_each_world(seed, (world, outcome) => {
    model = bounds(world) else return
    check_contradictions(world, outcome, model)
    check_blanks(world, outcome, model)
  })
}

// The bounds above are loose where a contradiction is in doubt. This takes the reported ones as
// given, and so is exact, unless there are several ways to meet a need.
test "with the listed blanks kept blank and apart, just the same cells are filled and linked" (
  seed: u64,
) {
  for_each_world(seed, (world, outcome) => {
    if world.rules.any(rule => rule.needed is not none) { return }
    all = spots(world.grids)
    texts = all.map(spot => spot.text_in(outcome.grids))
    cells = List.filled_by(all.size, cell => cell)
    listed = Set.of(cells.filter(cell => not all[cell].listings(outcome).is_empty()))
    model = links(world, world.rules, listed) else panic("no rule makes a placeholder")
    for cell in cells.filter(cell => not listed.has(cell)) {
      expect model.values_of(cell).keys() == [texts[cell]].filter(is_value)
      for other in cells {
        is_linked = model.labels[other] == model.labels[cell]
        expect is_value(texts[cell]) or (texts[other] == texts[cell]) == is_linked
      }
    }
  })
}

// Today 457 of these worlds have a contradiction. One is too large, and 247 are exact.
test "for half of the worlds with a contradiction, the model says exactly which cells are in one" {
  var skipped_count = 0, exact_count = 0
  for seed in 0..20 {
    for_each_world(u64(seed), (world, outcome) => {
      if outcome.contradictions.is_empty() { return }
      match bounds(world) {
        none => skipped_count += 1
        some(model) =>
          exact_count += Int(model.sure.disputed(world) == model.possible.disputed(world))
      }
    })
  }

  expect skipped_count <= 3 and exact_count >= 235
}
