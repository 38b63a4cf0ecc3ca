// Keeps track of the records that a rule says must exist, and of which of them do.
import ./classes { Classes, Reading }
import ./dataset { Dataset, Link, Match, RecordId }
import ./matcher { Matcher, term_reading }
import ./rules { Field, Need, Rule }
import ./values { Value }

// What a record has to read in each of the rule's pinned columns. A column is none, and anything
// will do there, if its source is in dispute: asking for either value would be choosing it.
pub type Demand = List<Reading?>

pub data Want { cause: Match, demand: Demand }

// One pinned column of a record that a rule needs. The record goes by the values that are asked of
// it, held or not, so a request means the same in every pass.
pub data Request { rule: Size, pin: Size, values: List<Value?> }

// A cell that asked a placeholder for a value, where one or the other is in dispute. `link` leads
// from that cell to the placeholder's. The cell is in `field`, and its record in the matcher's
// `group`.
type Ask { request: Request, link: Link, field: Field, group: Size }

// Which columns a demand asks about.
type Mask = List<Bool>

// The demands that are met, each with the first record that met it. It's complete for every mask
// that has been asked about.
type Supply { providers: Map<Demand, RecordId> = Map(), masks: Set<Mask> = Set() }

pub type Tracker {
  pub readonly need: Need,
  rule: Size,
  matcher: Matcher,
  contradicted: Set<Request>,
  supply: Supply = Supply {},
  asks: List<Ask> = [],
  seen_count: Size = 0,
}

// Returns a tracker for each rule that needs records. Those that say more about a record come
// first, since one placeholder may then do for a vaguer rule too.
//
// A cell that's held still makes the requests in `contradicted`. Otherwise holding it would hide
// the very contradiction that it's held for.
pub fn trackers(rules: [Rule], contradicted: Set<Request> = Set()) -> List<Tracker> {
  var all = List<Tracker>()
  for position, rule in rules {
    :exists(need) = rule.conclusion else continue
    sources = need.pins.filter_map(pin => if pin.term is :field(field) { field } else { none })
    matcher = Matcher(rule, told_apart: sources)
    all.push(Tracker { need, rule: position, matcher, contradicted })
  }

  all.sort_by(tracker => -tracker.need.pins.size)
  all
}

// Takes in the records that were added to `news` since the last call, and returns the matches that
// no input record meets, again with those that say more first. Ask for each one's provider before
// acting on it, as a placeholder may meet it.
pub fn Tracker.catch_up(
  edit self,
  news: [RecordId],
  dataset: Dataset,
  readings: [Reading],
  classes: Classes,
) -> List<Want> {
  fresh = news[@seen_count..]
  @seen_count = news.size
  for id in fresh { @offer(id, dataset, readings, classes) }

  var wants = List<Want>()
  for id in fresh {
    record = dataset.records[id]
    found = @matcher.add(id, record.table, record.row(readings))
    for records in take found {
      cause = Match { rule: @rule, records }
      demand = @demand(cause, dataset, readings, classes)
      if @provider(demand) is some(provider) and provider < dataset.input_count { continue }
      wants.push(Want { cause, demand })
    }
  }

  wants.sort_by_int(want => want.demand.count(column => column is none))
  wants
}

fn Tracker.demand(
  self,
  cause: Match,
  dataset: Dataset,
  readings: [Reading],
  classes: Classes,
) -> Demand {
  var demand = @need.pins.map(
    pin => undisputed(term_reading(pin.term, field => readings[dataset.cell(cause, field)]))
  )

  for pin, edit column in demand {
    if column is not none { continue }
    request = @request(pin, cause, dataset, classes)
    if request.values[pin] is some(value) and @contradicted.has(request) { column = :known(value) }
  }

  demand
}

fn Tracker.request(self, pin: Size, cause: Match, dataset: Dataset, classes: Classes) -> Request {
  values = @need.pins.map(each => match each.term {
    :field(field) => classes.sole_value(dataset.cell(cause, field))
    :value(value) => some(value)
  })

  Request { rule: @rule, pin, values }
}

pub fn undisputed(reading: Reading) -> Reading? {
  if reading is :known(_) | :unknown(_) { reading } else { none }
}

// Notes the demands that a record meets.
pub fn Tracker.offer(
  edit self,
  id: RecordId,
  dataset: Dataset,
  readings: [Reading],
  classes: Classes,
) {
  record = dataset.records[id]
  if record.table != @need.table { return }
  row = record.row(readings)
  @mark_met(@need.pins.map(pin => some(row[pin.column].at_face_value())), id)

  // A placeholder answers for its own match even if a dispute leaves its cells blank. Another
  // would only end the same way.
  if record.origin is :placeholder(cause) and cause.rule == @rule {
    @mark_met(@demand(cause, dataset, readings, classes), id)
  }
}

pub fn Tracker.mark_met(edit self, demand: Demand, provider: RecordId) {
  _ = @supply.providers.get_or_insert(demand, provider)
  for mask in @supply.masks {
    _ = @supply.providers.get_or_insert(masked(demand, mask), provider)
  }
}

// Returns a record that meets the demand.
pub fn Tracker.provider(edit self, demand: Demand) -> RecordId? {
  mask = demand.map(column => column is not none)
  if mask.has(false) and @supply.masks.add(mask) {
    for entry in @supply.providers.entry_list() {
      _ = @supply.providers.get_or_insert(masked(entry.key, mask), entry.value)
    }
  }

  @supply.providers.get(demand)
}

fn masked(demand: Demand, mask: Mask) -> Demand {
  List<Reading?>.filled_by(mask.size, at => if mask[at] { demand[at] } else { none })
}

// Notes what a match asked of the placeholder that answers for it. Call it in the same round as the
// `catch_up` that returned the match. A cell that's disputed only later is retracted, and so is
// held from the start of the next pass.
pub fn Tracker.note_asks(
  edit self,
  want: Want,
  placeholder: RecordId,
  dataset: Dataset,
  readings: [Reading],
  classes: Classes,
) {
  for at, pin in @need.pins {
    :field(field) = pin.term else continue
    if want.demand[at] is not some(:known(_)) { continue }
    source = dataset.cell(want.cause, field)
    target = dataset.records[placeholder].first_cell + pin.column
    if readings[source] is :known(_) and classes.reading(target) is :known(_) { continue }

    row = dataset.records[want.cause.records[field.variable]].row(readings)
    @asks.push(Ask {
      request: @request(at, want.cause, dataset, classes),
      link: Link { a: source, b: target, cause: want.cause },
      field,
      group: @matcher.group_of(field.variable, row),
    })
  }
}

// Returns a link to each placeholder's cell that has a clash, from every cell that asked for its
// value.
pub fn Tracker.ties(self, dataset: Dataset, classes: Classes) -> List<Link> {
  clashing = @asks.filter(ask => classes.has_clash(ask.link.b))
  var ties = clashing.map(ask => ask.link), seen = Set<(Field, Size)>()

  // The rest of a group asked for the same, unless they were in a contradiction of their own.
  for ask in clashing {
    if not seen.add((ask.field, ask.group)) { continue }
    for records in @matcher.with_each_member(
      ask.link.cause.records, ask.field.variable, ask.group,
    ) {
      cause = Match { rule: @rule, records }
      source = dataset.cell(cause, ask.field)
      if not classes.has_clash(source) { ties.push(Link { a: source, b: ask.link.b, cause }) }
    }
  }

  ties
}

// Returns the requests that were noted, each with whether it has ended in a clash.
pub fn Tracker.outcomes(self, classes: Classes) -> List<(Request, Bool)> {
  @asks.map(ask => (ask.request, classes.has_clash(ask.link.b)))
}
