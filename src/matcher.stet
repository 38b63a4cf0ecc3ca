// Finds the records that meet a rule's conditions, as records arrive or change.
//
// Records that read the same in every column that the rule compares form a group, and only groups
// are joined. So a thousand sales at one store make about two thousand matches with each other and
// not a million: one for each combination of groups, and one for each further member of a group.
// Equality is transitive, so those link the same cells as all the matches would.
//
// A record that changes is just added again. What it read before can stay, because a condition
// that was true stays true, or else the chase starts again.
import ./classes { Cell, Reading }
import ./dataset { Record, RecordId }
import ./rules { Condition, Field, Rule, Term }

// A rule about two records with one `!=` between them, as in `a.store = b.store and a.id != b.id`,
// may put each record in its own group. But any id differs from one of two different ids, and the
// pairs with those connect all that every pair would. So a store's hubs, on each side, are the
// first groups of its first two ids, and a pair is skipped unless one of its groups is a hub.
const hub_count = 2

// What a record's cells read. `held` has the cells that an earlier pass found to be in dispute.
pub data View { first_cell: Cell, row: [Reading], held: read Set<Cell> }

pub fn View.new(record: Record, readings: [Reading], held: Set<Cell>) -> View {
  View { first_cell: record.first_cell, row: record.row(readings), held }
}

// Returns a cell as an equality sees it. A blank in dispute is named after itself, and not after
// its class, so it equals no other cell.
fn View.compared(self, column: Size) -> Reading {
  cell = @first_cell + column
  reading = @row[column]
  is_apart = reading is :disputed(_) or (reading is :unknown(_) and @held.has(cell))
  if is_apart { :disputed(cell) } else { reading }
}

// `witness` is a match that `first` is in. Until there is one, the `others` wait for it.
type Group { first: RecordId, others: List<RecordId> = [], witness: List<RecordId>? = none }

// Finds the positions of groups by what they read in some columns.
type Index { columns: List<Size>, groups: Map<List<Reading>, List<Size>> = Map() }

// The records that one variable can stand for, grouped by what they read in `columns`.
type Candidates {
  table: Size,
  filters: List<Condition> = [],
  columns: List<Size> = [],
  // Those of the columns that are compared with another record's.
  joined: Set<Size> = Set(),
  groups: Map<List<Reading>, Group> = Map(),
  indexes: List<Index> = [],
  // If the rule uses hubs, this is the column in its `!=`. The hubs are keyed as in the one index.
  differing_column: Size? = none,
  hubs: Map<List<Reading>, List<Size>> = Map(),
}

// Chooses a group for `variable`, by looking up earlier variables' `keys` in one of its indexes.
type Step { variable: Size, index: Size, keys: List<Field> }

// `plans` has the steps that complete a match, for each variable that it may start from.
pub type Matcher {
  variables: List<Candidates>,
  joins: List<Condition> = [],
  plans: List<List<Step>> = [],
}

// Records are also kept in separate groups if they differ in one of the fields in `told_apart`.
pub fn Matcher.new(rule: Rule, told_apart: [Field] = []) -> Matcher {
  var matcher = Matcher { variables: rule.tables.map(table => Candidates { table }) }
  for condition in rule.conditions {
    fields = condition.fields()
    if fields.all(field => field.variable == fields[0].variable) {
      matcher.variables[fields[0].variable].filters.push(condition)
    } else {
      matcher.joins.push(condition)
    }
  }

  // A blank differs from nothing, so it mustn't become a hub.
  differences = matcher.joins.filter(join => join is :different(_, _))
  for field in differences.flat_map(join => join.fields()) {
    matcher.variables[field.variable].filters.push(:known(field))
  }

  // Hubs give each group a match, which is enough unless pairs of groups have to be told apart.
  is_one_sided = told_apart.all(field => field.variable == told_apart[0].variable)
  if rule.tables.size == 2 and differences is [difference] and is_one_sided {
    for field in difference.fields() {
      matcher.variables[field.variable].differing_column = field.column
    }
  }

  joined = matcher.joins.flat_map(join => join.fields())
  for field in joined { matcher.variables[field.variable].joined.add(field.column) }
  for field in joined + told_apart {
    _ = matcher.variables[field.variable].columns.push_unique(field.column)
  }

  for start in 0..rule.tables.size {
    steps = matcher.plan(start)
    matcher.plans.push(steps)
  }

  matcher
}

// Always goes next to the variable that the most equalities narrow down.
fn Matcher.plan(edit self, start: Size) -> List<Step> {
  var chosen: List<Size> = [start], steps = List<Step>()
  for _ in 1..@variables.size {
    left = List<Size>.filled_by(@variables.size, at => at).filter(at => not chosen.has(at))
    variable = left.max_by(at => equalities(@joins, at, chosen).size) else panic("one is left")
    pairs = equalities(@joins, variable, chosen)
    index = @variables[variable].index_on(pairs.map(pair => pair.0))
    steps.push(Step { variable, index, keys: pairs.map(pair => pair.1) })
    chosen.push(variable)
  }

  steps
}

// Returns each column of `variable` that has to equal a field of a chosen one, with that field.
fn equalities(joins: [Condition], variable: Size, chosen: [Size]) -> List<(Size, Field)> {
  var pairs = List<(Size, Field)>()
  for join in joins {
    :equal(left, :field(right)) = join else continue
    for (own, other) in [(left, right), (right, left)] {
      if own.variable == variable and chosen.has(other.variable) { pairs.push((own.column, other)) }
    }
  }

  pairs
}

fn Candidates.index_on(edit self, columns: [Size]) -> Size {
  if @indexes.find_where(index => index.columns == columns) is some(existing) { return existing }
  @indexes.push(Index { columns })
  @indexes.size - 1
}

fn Candidates.reading(self, group: Size, column: Size) -> Reading {
  @groups.key_at(group)[@columns.find(column) else panic("joined columns are watched")]
    .at_face_value()
}

fn Candidates.key(self, view: View, marks: [Reading]) -> List<Reading> {
  @columns.map(column => if @joined.has(column) { view.compared(column) } else { view.row[column] })
    + marks
}

// Adds a record that's new or has changed, and returns the matches that this reveals. Records with
// different `marks` are kept in separate groups.
pub fn Matcher.add(
  edit self,
  record: RecordId,
  table: Size,
  view: View,
  marks: [Reading] = [],
) -> List<List<RecordId>> {
  var found = List<List<RecordId>>()
  for variable in 0..@variables.size {
    edit candidates = @variables[variable]
    if candidates.table != table { continue }
    if not candidates.filters.all(
      filter => holds(filter, field => view.compared(field.column).at_face_value())
    ) {
      continue
    }

    key = candidates.key(view, marks)
    if edit candidates.groups.get(key) is some(group) {
      group.others.push(record)
      if group.witness is some(witness) { found.push(with_record(witness, variable, record)) }
    } else {
      var chosen = List<Size>.filled(@plans.size, 0), combinations = List<List<Size>>()
      chosen[variable] = candidates.add_group(key, record)
      @join(@plans[variable], edit chosen, edit combinations)
      for groups in combinations { @report(groups, edit found) }
    }
  }

  found
}

// Returns the position of the group that a record was added to with this view and these marks.
pub fn Matcher.group_of(self, variable: Size, view: View, marks: [Reading]) -> Size {
  candidates = @variables[variable]
  candidates.groups.position(candidates.key(view, marks)) else panic("the record was added")
}

// Returns the match with each member of a group in turn, which `add` may not have reported.
pub fn Matcher.with_each_member(
  self,
  records: [RecordId],
  variable: Size,
  position: Size,
) -> List<List<RecordId>> {
  group = @variables[variable].groups.value_at(position)
  ([group.first] + group.others).map(member => with_record(records, variable, member))
}

fn Candidates.add_group(edit self, take key: List<Reading>, first: RecordId) -> Size {
  position = @groups.size
  @groups.put(key, Group { first })
  for at in 0..@indexes.size {
    index_key = @indexes[at].columns.map(column => @reading(position, column))
    @indexes[at].groups.get_or_insert(index_key, []).push(position)
  }

  if @differing_column is some(column) { @offer_as_hub(position, column) }
  position
}

fn Candidates.offer_as_hub(edit self, group: Size, column: Size) {
  key = @indexes[0].columns.map(each => @reading(group, each))
  hubs = @hubs.get(key) else []
  if hubs.size < hub_count and hubs.all(hub => @reading(hub, column) != @reading(group, column)) {
    @hubs.get_or_insert(key, []).push(group)
  }
}

fn Matcher.join(self, steps: [Step], edit chosen: List<Size>, edit combinations: List<List<Size>>) {
  step = steps.first() else {
    if @joins.all(join => holds(join, field => @reading(chosen, field))) {
      combinations.push(chosen)
    }

    return
  }

  key = step.keys.map(field => @reading(chosen, field))
  candidates = @variables[step.variable]
  is_spoke = candidates.differing_column is not none
    and not @variables[1 - step.variable].hubs[key].has(chosen[1 - step.variable])
  partners = if is_spoke { candidates.hubs } else { candidates.indexes[step.index].groups }
  groups = partners.get(key) else return
  for group in groups {
    chosen[step.variable] = group
    @join(steps[1..], edit chosen, edit combinations)
  }
}

fn Matcher.reading(self, chosen: [Size], field: Field) -> Reading {
  @variables[field.variable].reading(chosen[field.variable], field.column)
}

// Reports the match of these groups, and one for each of their members that was waiting for it.
fn Matcher.report(edit self, groups: [Size], edit found: List<List<RecordId>>) {
  records =
    List<RecordId>.filled_by(groups.size, at => @variables[at].groups.value_at(groups[at]).first)
  found.push(records)
  for variable, position in groups {
    edit group = @variables[variable].groups.value_at(position)
    if group.witness is not none { continue }
    group.witness = records
    for member in group.others { found.push(with_record(records, variable, member)) }
  }
}

fn with_record(take records: List<RecordId>, variable: Size, record: RecordId) -> List<RecordId> {
  records[variable] = record
  records
}

fn holds(condition: Condition, reading: fn(Field) -> Reading) -> Bool {
  match condition {
    :equal(field, term) => reading(field) == term_reading(term, reading)
    :different(field, term) =>
      reading(field) is :known(a) and term_reading(term, reading) is :known(b) and a != b
    :known(field) => reading(field) is :known(_)
  }
}

pub fn term_reading(term: Term, reading: fn(Field) -> Reading) -> Reading {
  match term {
    :field(field) => reading(field)
    :value(value) => :known(value)
  }
}
