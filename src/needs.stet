// Keeps track of the records that a rule says must exist, and of which of them do.
import ./classes { Reading }
import ./dataset { Dataset, Match, RecordId }
import ./matcher { Matcher, term_reading }
import ./rules { Need, Rule }

// What a record has to read in each of the rule's pinned columns. A column is none, and anything
// will do there, if its source is in dispute: asking for either value would be choosing it.
pub type Demand = List<Reading?>

pub data Want { cause: Match, demand: Demand }

// Which columns a demand asks about.
type Mask = List<Bool>

// The demands that are met, each with the first record that met it. It's complete for every mask
// that has been asked about.
type Supply { providers: Map<Demand, RecordId> = Map(), masks: Set<Mask> = Set() }

pub type Tracker {
  pub readonly need: Need,
  rule: Size,
  matcher: Matcher,
  supply: Supply = Supply {},
  seen_count: Size = 0,
}

// Returns a tracker for each rule that needs records. Those that say more about a record come
// first, since one placeholder may then do for a vaguer rule too.
pub fn trackers(rules: [Rule]) -> List<Tracker> {
  var all = List<Tracker>()
  for position, rule in rules {
    :exists(need) = rule.conclusion else continue
    sources = need.pins.filter_map(pin => if pin.term is :field(field) { field } else { none })
    all.push(Tracker { need, rule: position, matcher: Matcher(rule, told_apart: sources) })
  }

  all.sort_by(tracker => -tracker.need.pins.size)
  all
}

// Takes in the records that were added to `news` since the last call, and returns the matches that
// no record meets, again with those that say more first. Check each again before acting on it, as
// a placeholder for one may meet the next.
pub fn Tracker.catch_up(
  edit self,
  news: [RecordId],
  dataset: Dataset,
  readings: [Reading],
) -> List<Want> {
  fresh = news[@seen_count..]
  @seen_count = news.size
  for id in fresh { @offer(id, dataset, readings) }

  var wants = List<Want>()
  for id in fresh {
    record = dataset.records[id]
    found = @matcher.add(id, record.table, record.row(readings))
    for records in take found {
      cause = Match { rule: @rule, records }
      demand = @demand(cause, dataset, readings)
      if @provider(demand) is none { wants.push(Want { cause, demand }) }
    }
  }

  wants.sort_by_int(want => want.demand.count(column => column is none))
  wants
}

fn Tracker.demand(self, cause: Match, dataset: Dataset, readings: [Reading]) -> Demand {
  @need.pins.map(
    pin => undisputed(term_reading(pin.term, field => readings[dataset.cell(cause, field)]))
  )
}

pub fn undisputed(reading: Reading) -> Reading? {
  if reading is :known(_) | :unknown(_) { reading } else { none }
}

// Notes the demands that a record meets.
pub fn Tracker.offer(edit self, id: RecordId, dataset: Dataset, readings: [Reading]) {
  record = dataset.records[id]
  if record.table != @need.table { return }
  row = record.row(readings)
  @mark_met(@need.pins.map(pin => some(row[pin.column].at_face_value())), id)

  // A placeholder answers for its own match even if a dispute leaves its cells blank. Another
  // would only end the same way.
  if record.origin is :placeholder(cause) and cause.rule == @rule {
    @mark_met(@demand(cause, dataset, readings), id)
  }
}

pub fn Tracker.mark_met(edit self, demand: Demand, provider: RecordId) {
  _ = @supply.providers.get_or_insert(demand, provider)
  for mask in @supply.masks {
    _ = @supply.providers.get_or_insert(masked(demand, mask), provider)
  }
}

// Returns a record that meets the demand.
pub fn Tracker.provider(edit self, demand: Demand) -> RecordId? {
  mask = demand.map(column => column is not none)
  if mask.has(false) and @supply.masks.add(mask) {
    for entry in @supply.providers.entry_list() {
      _ = @supply.providers.get_or_insert(masked(entry.key, mask), entry.value)
    }
  }

  @supply.providers.get(demand)
}

fn masked(demand: Demand, mask: Mask) -> Demand {
  List<Reading?>.filled_by(mask.size, at => if mask[at] { demand[at] } else { none })
}
