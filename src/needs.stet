// Finds the records that a rule says must exist, and that the input doesn't have.
//
// These are the terms for a needed record, here and in the modules around this one. The examples
// are for `some t in stores with t.code = s.store and t.region = s.region`, and a sale at S9 in the
// West.
//
//   Need            The rule's conclusion: a table, and a pin for each column that it gives.
//   Demand          What one match needs to find in those columns: S9 and West.
//   Shortfall       A match whose demand no record of the input meets, with that demand.
//
// Readings don't last from one pass to the next, so two more terms name things that have to:
//
//   PlaceholderKey  Which placeholder is made for a demand: the store for S9 and West.
//   NeededCell      One of its pinned cells, by values alone: the region of that store.
//
// A cell asks for its value when it's the source of a pin, as the sale's region is:
//
//   AskingBucket    The sales that read alike, and so all asked one placeholder's cell.
//   Asker           One cell that asked, with the placeholder's cell.
//
// Pruning looks at all the rules together, once the last pass is over:
//
//   RuleDemand      A demand, with the rule that makes it.
//   Dependency      A RuleDemand, with the placeholders in a match that makes it.
import ./classes { Cell, Reading }
import ./dataset { Dataset, Match, PlaceholderKey, Record, RecordId }
import ./matcher { Matcher, term_reading }
import ./rules { Column, Need, Rule, Term, asking_columns }
import ./snapshot { Snapshot }
import ./supply { Demand, Supply, undisputed }
import ./values { Value }

pub data Shortfall { cause: Match, demand: Demand }

// One pinned cell of a record that a rule needs. The record goes by the values that are asked of
// it, held or not, so this means the same in every pass and by every rule.
pub data NeededCell { shape: Size, pin: Size, values: List<Value?> }

// Follows the records as they arrive and change, and finds one rule's shortfalls.
pub type Tracker {
  pub readonly need: Need,
  pub readonly rule: Size,
  // Rules that pin the same columns have the same number here, and share their placeholders.
  pub readonly shape: Size,
  pub readonly matcher: Matcher,
  pub readonly contradicted: Set<NeededCell>,
  // The records that have been seen, and any that the caller has added.
  pub supply: Supply,
  asking: Set<Column>,
  // The value that each asking cell had while it was held, but had no clash yet.
  held_values: Map<Cell, Value> = Map(),
  pub readonly seen_count: Size = 0,
}

pub spec fn Tracker.is_for(self, rules: [Rule]) -> Bool {
  @rule < rules.size and rules[@rule].conclusion == :exists(@need) and @supply.need == @need
}

// The demand is for just what the match's records read, wherever that isn't in dispute.
pub spec fn Shortfall.is_plain(self, need: Need, snapshot: Snapshot) -> Bool {
  @demand.size == need.pins.size and every at, pin in need.pins {
    @demand[at] == asked(pin.term, @cause, snapshot.dataset, snapshot.readings)
  }
}

pub spec fn asked(term: Term, cause: Match, dataset: Dataset, readings: [Reading]) -> Reading? {
  match term {
    :value(value) => Reading.known(value)
    :field(field) => {
      record = try dataset.records.get(try cause.records.get(field.variable))
      reading = try readings.get(record.first_cell + field.column)
      if reading is :disputed(_) | :contested(_) { none } else { reading }
    }
  }
}

// The record has what a match needs, in each pinned column whose source isn't in dispute.
pub spec fn has_all_asked(
  id: RecordId,
  need: Need,
  cause: Match,
  dataset: Dataset,
  readings: [Reading],
) -> Bool {
  record = dataset.records.get(id) else return false
  record.table == need.table and every pin in need.pins {
    wanted = asked(pin.term, cause, dataset, readings)
    wanted is none
      or (readings.get(record.first_cell + pin.column) is some(reading)
        and wanted == reading.at_face_value())
  }
}

pub proof fn Tracker.finds_every_record(
  self,
  id: RecordId,
  shortfall: Shortfall,
  snapshot: Snapshot,
) {
  require @supply.need == @need
  require @supply.knows(id, snapshot) and shortfall.is_plain(@need, snapshot)
  require @supply.has_nothing_for(shortfall.demand)
  claim not has_all_asked(id, @need, shortfall.cause, snapshot.dataset, snapshot.readings)
}

// Returns a tracker for each rule that needs records. Those that say more about a record come
// first, since one placeholder may then do for a vaguer rule too.
//
// A cell that's held still asks the needed cells in `contradicted`. Otherwise holding it would hide
// the very contradiction that it's held for.
pub fn trackers(rules: [Rule], contradicted: Set<NeededCell> = Set()) -> List<Tracker> {
  claim every tracker in result { tracker.supply.providers.is_empty() }
  claim every tracker in result {
    tracker.is_for(rules)
      and tracker.seen_count == 0
      and tracker.contradicted.size == contradicted.size
  }

  var all = List<Tracker>()
  for position, rule in rules {
    :exists(need) = rule.conclusion else continue
    sources = need.pins.filter_map(pin => if pin.term is :field(field) { field } else { none })
    matcher = Matcher(rule, told_apart: sources)
    shape = all.find_where(earlier => earlier.need.has_shape_of(need)) else all.size
    all.push(Tracker {
      need,
      rule: position,
      shape,
      supply: Supply(position, need),
      matcher,
      contradicted,
      asking: asking_columns([rule]),
    })
  }

  all.sort_by(tracker => -tracker.need.pins.size)
  all
}

// Takes in the records that were added to `news` since the last call, and returns the matches that
// no input record meets, again with those that say more first. Ask for each one's provider before
// acting on it, as a placeholder may meet it.
pub fn Tracker.catch_up(edit self, news: [RecordId], snapshot: Snapshot) -> List<Shortfall> {
  claim @supply.keeps_offers_of(old @supply) and @seen_count == news.size
  claim every at in old @seen_count..news.size { @supply.knows(news[at], snapshot) }
  claim every shortfall in result {
    shortfall.cause.rule == @rule
      and (@contradicted.size > 0 or shortfall.is_plain(@need, snapshot))
  }

  fresh = news[@seen_count..]
  @seen_count = news.size
  for id in fresh { @supply.offer(id, snapshot) }

  for id in fresh {
    record = snapshot.record(id)
    @note_held_values(record, snapshot)
    @matcher.add(id, record.table, snapshot.view(record), @unheld_readings(record, snapshot))
  }

  var shortfalls = List<Shortfall>()
  for _ in 0..@matcher.waiting_count() {
    found = @matcher.next_matches()
    for records in take found {
      cause = Match { rule: @rule, records }
      demand = @demand(cause, snapshot)
      if @supply.provider(demand) is some(provider) and snapshot.is_input(provider) { continue }
      shortfalls.push(Shortfall { cause, demand })
    }
  }

  shortfalls.sort_by_int(shortfall => shortfall.demand.count(column => column is none))
  shortfalls
}

fn Tracker.note_held_values(edit self, record: Record, snapshot: Snapshot) {
  for source in @asking {
    cell = record.first_cell + source.column
    if source.table != record.table or undisputed(snapshot.readings[cell]) is not none { continue }
    if snapshot.classes.sole_value(cell) is some(value) { @held_values[cell] = value }
  }
}

// A held cell may still ask, and one that was in a clash from the first doesn't. They can read the
// same, so if a record has a held cell, this returns what its asking cells would read without
// holds. The matcher then keeps the two records in separate buckets.
fn Tracker.unheld_readings(self, record: Record, snapshot: Snapshot) -> List<Reading> {
  if @held_values.is_empty() { return [] }
  cells = @asking
    .filter(source => source.table == record.table)
    .map(source => record.first_cell + source.column)
  if not cells.any(cell => @held_values.has(cell)) { return [] }
  cells.map(cell => if @held_values.get(cell) is some(value) {
    :known(value)
  } else {
    snapshot.readings[cell]
  })
}

// Orders shortfalls without regard to their rules: those that say more first, and then as in the
// files.
pub fn Tracker.rank(self, shortfall: Shortfall, dataset: Dataset) -> List<Int> {
  var rank: List<Int> = [-shortfall.demand.size, shortfall.demand.count(column => column is none)]
  for pin in @need.pins {
    rank.push(if pin.term is :field(field) { dataset.cell(shortfall.cause, field) } else { -1 })
  }

  rank.push(@need.table)
  for pin in @need.pins { rank.push(pin.column) }
  rank
}

pub fn Tracker.placeholder_key(self, shortfall: Shortfall, dataset: Dataset) -> PlaceholderKey {
  var key = PlaceholderKey { shape: @shape, asked: shortfall.demand }
  for at, edit column in key.asked {
    if column is some(:unknown(_)) and @need.pins[at].term is :field(field) {
      column = :unknown(dataset.cell(shortfall.cause, field))
    }
  }

  key
}

fn Tracker.demand(self, cause: Match, snapshot: Snapshot) -> Demand {
  claim result.size == @need.pins.size
  claim @contradicted.size > 0 or every at, pin in @need.pins {
    result[at] == asked(pin.term, cause, snapshot.dataset, snapshot.readings)
  }

  var demand = @need.pins.map(
    pin => undisputed(
      term_reading(pin.term, field => snapshot.readings[snapshot.dataset.cell(cause, field)])
    )
  )

  for pin, edit column in demand {
    if column is not none { continue }
    needed_cell = @needed_cell(pin, cause, snapshot)
    if needed_cell.values[pin] is some(value) and @contradicted.has(needed_cell) {
      column = :known(value)
    }
  }

  demand
}

pub fn Tracker.needed_cell(self, pin: Size, cause: Match, snapshot: Snapshot) -> NeededCell {
  values = @need.pins.map(each => match each.term {
    :field(field) => {
      cell = snapshot.dataset.cell(cause, field)
      snapshot.classes.sole_value(cell) else @held_values.get(cell)
    }
    :value(value) => some(value)
  })

  NeededCell { shape: @shape, pin, values }
}

// Returns the position of the matcher's bucket that has a record, as it read at the last
// `catch_up`.
pub fn Tracker.bucket_of(self, variable: Size, id: RecordId, snapshot: Snapshot) -> Size {
  record = snapshot.record(id)
  @matcher.bucket_of(variable, snapshot.view(record), @unheld_readings(record, snapshot))
}
