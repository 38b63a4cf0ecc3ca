// Finds the records that meet a rule's conditions, as records arrive or change.
//
// Records that read the same in every column that the rule compares share a bucket, and only
// buckets are joined. So a thousand sales at one store make about two thousand matches with each
// other and not a million: one for each combination of buckets, and one for each further member of
// a bucket. Equality is transitive, so those link the same cells as all the matches would.
//
// A record that changes is just added again. What it read before can stay, because a condition
// that was true stays true, or else the chase starts again.
part joins

import ./classes { Cell, Reading }
import ./dataset { Record, RecordId }
import ./rules { Condition, Field, Rule, Term }

// A rule about two records with one `!=` between them, as in `a.store = b.store and a.id != b.id`,
// may put each record in its own bucket. But any id differs from one of two different ids, and the
// pairs with those connect all that every pair would. So a store's hubs, on each side, are the
// first buckets of its first two ids, and a pair is skipped unless one of its buckets is a hub.
const hub_count = 2

// What a record's cells read. `held` has the cells that an earlier pass found to be in dispute.
pub data View { first_cell: Cell, row: [Reading], held: read Set<Cell> }

pub fn View.new(record: Record, readings: [Reading], held: Set<Cell>) -> View {
  View { first_cell: record.first_cell, row: record.row(readings), held }
}

// Returns a cell as an equality sees it. A blank in dispute is named after itself, and not after
// its class, so it equals no other cell.
fn View.compared(self, column: Size) -> Reading {
  cell = @first_cell + column
  reading = @row[column]
  is_apart = reading is :disputed(_) or (reading is :unknown(_) and @held.has(cell))
  if is_apart { :disputed(cell) } else { reading }
}

// `serial` counts the buckets of all the variables that came before it. `witness` is a match that
// `first` is in. Until there is one, the `others` wait for it.
type Bucket {
  serial: Size,
  first: RecordId,
  others: List<RecordId> = [],
  witness: List<RecordId>? = none,
}

// Finds the positions of buckets by what they read in some columns.
type Index { columns: List<Size>, buckets: Map<List<Reading>, List<Size>> = Map() }

// One variable's hubs, for a rule that uses them. `index` is by the columns that have to equal the
// other record's, and has just the hubs. `differing_column` is the one in the rule's `!=`.
type Hubs { index: Index, differing_column: Size }

// The records that one variable can stand for, in buckets by what they read in `columns`.
type Candidates {
  table: Size,
  filters: List<Condition> = [],
  columns: List<Size> = [],
  // Those of the columns that are compared with another record's.
  compared: Set<Size> = Set(),
  buckets: Map<List<Reading>, Bucket> = Map(),
  // How many of the buckets have had their matches reported.
  joined_count: Size = 0,
  indexes: List<Index> = [],
  hubs: Hubs? = none,
}

// A record that has been put in a bucket, and whose matches haven't been reported yet.
type Arrival { record: RecordId, variable: Size, bucket: Size }

pub type Matcher {
  variables: List<Candidates>,
  joins: List<Condition> = [],
  bucket_count: Size = 0,
  arrivals: Deque<Arrival> = Deque(),
  // For each variable, the variables that a new bucket's matches are sorted by.
  precedence: List<List<Size>> = [],
  // The steps that can come next, by which variables have been chosen.
  forks: Map<List<Bool>, List<Step>> = Map(),
  race: Race = Race {},
}

// Records are also kept in separate buckets if they differ in one of the fields in `told_apart`.
pub fn Matcher.new(rule: Rule, told_apart: [Field] = []) -> Matcher {
  var matcher = Matcher { variables: rule.tables.map(table => Candidates { table }) }
  for condition in rule.conditions {
    fields = condition.fields()
    if fields.all(field => field.variable == fields[0].variable) {
      matcher.variables[fields[0].variable].filters.push(condition)
    } else {
      matcher.joins.push(condition)
    }
  }

  // A blank differs from nothing, so it mustn't become a hub.
  differences = matcher.joins.filter(join => join is :different(_, _))
  for field in differences.flat_map(join => join.fields()) {
    matcher.variables[field.variable].filters.push(:known(field))
  }

  // Hubs give each bucket a match, which is enough unless pairs of buckets have to be told apart.
  is_one_sided = told_apart.all(field => field.variable == told_apart[0].variable)
  if rule.tables.size == 2 and differences is [difference] and is_one_sided {
    for field in difference.fields() {
      columns = equalities(matcher.joins, field.variable, [1 - field.variable]).map(pair => pair.0)
      matcher.variables[field.variable].hubs = Hubs {
        index: Index { columns },
        differing_column: field.column,
      }
    }
  }

  compared = matcher.joins.flat_map(join => join.fields())
  for field in compared { matcher.variables[field.variable].compared.add(field.column) }
  for field in compared + told_apart {
    _ = matcher.variables[field.variable].columns.push_unique(field.column)
  }

  count = rule.tables.size
  matcher.precedence = List.filled_by(count, start => precedence_from(start, count, matcher.joins))
  matcher
}

fn Candidates.index_on(edit self, columns: [Size]) -> Size {
  if @indexes.find_where(index => index.columns == columns) is some(existing) { return existing }
  @indexes.push(Index { columns })
  for bucket in 0..@buckets.size { @enter(@indexes.size - 1, bucket) }
  @indexes.size - 1
}

fn Candidates.enter(edit self, index: Size, bucket: Size) {
  key = @indexes[index].columns.map(column => @reading(bucket, column))
  @indexes[index].buckets.get_or_insert(key, []).push(bucket)
}

fn Candidates.reading(self, bucket: Size, column: Size) -> Reading {
  @buckets.key_at(bucket)[@columns.find(column) else panic("joined columns are watched")]
    .at_face_value()
}

fn Candidates.key(self, view: View, extra_key: [Reading]) -> List<Reading> {
  @columns.map(column => if @compared.has(column) {
    view.compared(column)
  } else {
    view.row[column]
  }) + extra_key
}

// Adds a record that's new or has changed. Records with a different `extra_key` are kept in
// separate buckets. Add all that have changed before asking for their matches, since that can be
// much quicker.
pub fn Matcher.add(
  edit self,
  record: RecordId,
  table: Size,
  view: View,
  extra_key: [Reading] = [],
) {
  for variable in 0..@variables.size {
    edit candidates = @variables[variable]
    if candidates.table != table { continue }
    if not candidates.filters.all(
      filter => holds(filter, field => view.compared(field.column).at_face_value())
    ) {
      continue
    }

    key = candidates.key(view, extra_key)
    bucket = candidates.buckets.position(key) else {
      added = candidates.add_bucket(key, Bucket { serial: @bucket_count, first: record })
      @bucket_count += 1
      @race = Race {}
      added
    }

    @arrivals.push_back(Arrival { record, variable, bucket })
  }
}

// Returns how many times to call `next_matches`.
pub fn Matcher.waiting_count(self) -> Size { @arrivals.size }

// Returns the matches that the next of the added records reveals, with those before it.
pub fn Matcher.next_matches(edit self) -> List<List<RecordId>> {
  Arrival { record, variable, bucket } = @arrivals.pop_front() else panic("a record is waiting")
  var found = List<List<RecordId>>()
  if bucket == @variables[variable].joined_count {
    for buckets in @join_next(variable) { @report(buckets, edit found) }
  } else {
    edit known = @variables[variable].buckets.value_at(bucket)
    known.others.push(record)
    if known.witness is some(witness) { found.push(with_record(witness, variable, record)) }
  }

  found
}

// Returns the position of the bucket that a record was added to with this view and extra key.
pub fn Matcher.bucket_of(self, variable: Size, view: View, extra_key: [Reading]) -> Size {
  candidates = @variables[variable]
  candidates.buckets.position(candidates.key(view, extra_key)) else panic("the record was added")
}

// Returns the match with each member of a bucket in turn, which may not have been reported.
pub fn Matcher.with_each_member(
  self,
  records: [RecordId],
  variable: Size,
  position: Size,
) -> List<List<RecordId>> {
  bucket = @variables[variable].buckets.value_at(position)
  ([bucket.first] + bucket.others).map(member => with_record(records, variable, member))
}

fn Candidates.add_bucket(edit self, take key: List<Reading>, take bucket: Bucket) -> Size {
  position = @buckets.size
  @buckets.put(key, bucket)
  for index in 0..@indexes.size { @enter(index, position) }
  @offer_as_hub(position)
  position
}

fn Candidates.offer_as_hub(edit self, bucket: Size) {
  hubs = @hubs else return
  key = hubs.index.columns.map(column => @reading(bucket, column))
  others = hubs.index.buckets.get(key) else []
  is_wanted = others.size < hub_count and others.all(hub => {
    @reading(hub, hubs.differing_column) != @reading(bucket, hubs.differing_column)
  })

  if is_wanted and edit @hubs is some(own) { own.index.buckets.get_or_insert(key, []).push(bucket) }
}

fn Matcher.reading(self, chosen: [Size], field: Field) -> Reading {
  @variables[field.variable].reading(chosen[field.variable], field.column)
}

// Reports the match of these buckets, and one for each of their members that was waiting for it.
fn Matcher.report(edit self, buckets: [Size], edit found: List<List<RecordId>>) {
  records =
    List<RecordId>.filled_by(buckets.size, at => @variables[at].buckets.value_at(buckets[at]).first)
  found.push(records)
  for variable, position in buckets {
    edit bucket = @variables[variable].buckets.value_at(position)
    if bucket.witness is not none { continue }
    bucket.witness = records
    for member in bucket.others { found.push(with_record(records, variable, member)) }
  }
}

fn with_record(take records: List<RecordId>, variable: Size, record: RecordId) -> List<RecordId> {
  records[variable] = record
  records
}

fn holds(condition: Condition, reading: fn(Field) -> Reading) -> Bool {
  match condition {
    :equal(field, term) => reading(field) == term_reading(term, reading)
    :different(field, term) =>
      reading(field) is :known(a) and term_reading(term, reading) is :known(b) and a != b
    :known(field) => reading(field) is :known(_)
  }
}

pub fn term_reading(term: Term, reading: fn(Field) -> Reading) -> Reading {
  match term {
    :field(field) => reading(field)
    :value(value) => :known(value)
  }
}
