// The records that are on offer for one rule's need. It finds one that meets a demand, without
// looking at each.
import ./classes { Reading }
import ./dataset { Dataset, Record, RecordId }
import ./rules { Need }
import ./snapshot { Snapshot }

// What a record has to read in each of the rule's pinned columns. A column is none, and anything
// will do there, if its source is in dispute: asking for either value would be choosing it.
pub type Demand = List<Reading?>

// Returns what a cell puts in a demand.
pub fn undisputed(reading: Reading) -> Reading? {
  if reading is :known(_) | :unknown(_) { reading } else { none }
}

// Which columns a demand asks about.
type Mask = List<Bool>

pub type Supply {
  pub readonly rule: Size,
  pub readonly need: Need,
  // The demands that are met, each with the first record that met it.
  pub readonly providers: Map<Demand, RecordId> = Map(),
  masks: Set<Mask> = Set(),
  // What each placeholder was made for, if `note_made` was told.
  made: Map<RecordId, Demand> = Map(),
}
  // It's complete for every mask that has been asked about.
  claim every mask in @masks {
    every offer, _ in @providers { has_masked(@providers, offer, mask) }
  }

// `offer` says what a record reads in every pinned column, and that's all that the demand asks.
pub spec fn meets(offer: Demand, demand: Demand) -> Bool {
  offer.size == demand.size and every at, column in offer {
    column is not none and (demand[at] is none or demand[at] == column)
  }
}

spec fn has_mask(demand: Demand, mask: Mask) -> Bool {
  demand.size == mask.size and every at, column in demand { mask[at] == (column is not none) }
}

spec fn has_masked(providers: Map<Demand, RecordId>, offer: Demand, mask: Mask) -> Bool {
  every demand: Demand {
    if has_mask(demand, mask) and meets(offer, demand) { providers.has(demand) }
  }
}

pub spec fn Supply.has(self, demand: Demand) -> Bool { @providers.has(demand) }

pub spec fn Supply.names(self, id: RecordId) -> Bool {
  any _, provider in @providers { provider == id }
}

pub spec fn Supply.has_nothing_for(self, demand: Demand) -> Bool {
  every offer, _ in @providers { not meets(offer, demand) }
}

pub spec fn Supply.keeps_offers_of(self, earlier: Supply) -> Bool {
  every demand, _ in earlier.providers { @has(demand) }
}

pub spec fn Supply.keeps_to_its_table(self, dataset: Dataset) -> Bool {
  every _, id in @providers { dataset.records.get(id)?.table == @need.table }
}

// The record has been offered as it now reads, unless it's in another table.
pub spec fn Supply.knows(self, id: RecordId, snapshot: Snapshot) -> Bool {
  record = snapshot.dataset.records.get(id) else return false
  record.table != @need.table
    or any offer, _ in @providers { is_offer(offer, @need, record, snapshot.readings) }
}

spec fn is_offer(offer: Demand, need: Need, record: Record, readings: [Reading]) -> Bool {
  offer.size == need.pins.size and every at, pin in need.pins {
    readings.get(record.first_cell + pin.column) is some(reading)
      and offer[at] == reading.at_face_value()
  }
}

pub fn Supply.new(rule: Size, take need: Need) -> Supply { Supply { rule, need } }

// Notes the demands that a record meets.
pub fn Supply.offer(edit self, id: RecordId, snapshot: Snapshot) {
  claim @keeps_offers_of(old self) and @knows(id, snapshot)
  claim if (old self).keeps_to_its_table(snapshot.dataset) { @keeps_to_its_table(snapshot.dataset) }

  record = snapshot.record(id)
  if record.table != @need.table { return }
  row = record.row(snapshot.readings)
  offer = @need.pins.map(pin => some(row[pin.column].at_face_value()))
  prove is_offer(offer, @need, record, snapshot.readings)
  @add(offer, id)

  if snapshot.is_input(id) { return }
  own = List<Reading?>.filled_by(@need.pins.size, at => {
    @promised(id, at, snapshot) else undisputed(row[@need.pins[at].column])
  })

  if @provider(own) is none { @add(own, id) }
}

// Returns the value that a placeholder answers for in a pinned column, even if a dispute leaves it
// blank, since another would only end the same way. That's only for those whom the dispute names:
// the cells that ask during a pass, and a rule that has stated the value there.
fn Supply.promised(self, id: RecordId, at: Size, snapshot: Snapshot) -> Reading? {
  if @made.get(id) is some(demand) and demand[at] is some(:known(value)) { return :known(value) }

  :value(value) = @need.pins[at].term else return none
  cell = snapshot.record(id).first_cell + @need.pins[at].column
  carrier = try snapshot.dataset.find_carrier(:stated(@rule), value, cell)
  leaders = snapshot.classes.leaders
  if leaders[carrier] == leaders[cell] { :known(value) } else { none }
}

pub fn Supply.note_made(edit self, demand: Demand, placeholder: RecordId) {
  @made[placeholder] = demand
  @add(demand, placeholder)
}

fn Supply.add(edit self, offer: Demand, provider: RecordId) {
  claim @has(offer) and every demand, _ in old @providers { @has(demand) }
  claim every _, id in @providers { id == provider or (old self).names(id) }

  _ = @providers.get_or_insert(offer, provider)
  for at, mask in @masks {
    invariant @providers.has(offer) and every demand, _ in old @providers { @providers.has(demand) }
    invariant every demand, _ in @providers {
      (old @providers).has(demand) or demand == offer or demand.has(none)
    }

    invariant every _, id in @providers { id == provider or (old self).names(id) }
    invariant every done in 0..at { has_masked(@providers, offer, @masks.key_at(done)) }

    _ = @providers.get_or_insert(masked(offer, mask), provider)
  }
}

// Returns a record that meets the demand.
pub fn Supply.provider(edit self, demand: Demand) -> RecordId? {
  claim every offer, _ in old @providers { @has(offer) }
  claim every _, id in @providers { (old self).names(id) }
  claim if result is some(id) { (old self).names(id) }
  claim if result is none { (old self).has_nothing_for(demand) }

  mask = mask_of(demand)
  prove has_mask(demand, mask)
  prove every offer, _ in @providers {
    if meets(offer, demand) and not mask.has(false) { offer == demand }
  }

  if mask.has(false) and @masks.add(mask) {
    entries = @providers.entry_list()
    for at, entry in entries {
      invariant every offer, _ in old @providers { @providers.has(offer) }
      invariant every offer, _ in @providers { (old @providers).has(offer) or offer.has(none) }
      invariant every _, id in @providers { (old self).names(id) }
      invariant every done in 0..at { has_masked(@providers, entries[done].key, mask) }

      _ = @providers.get_or_insert(masked(entry.key, mask), entry.value)
    }
  }

  @providers.get(demand)
}

// Returns, for each demand, the records whose offers meet it.
pub fn meeting(demands: [Demand], offers: [(RecordId, Demand)]) -> List<Set<RecordId>> {
  var found = Map.of(demands, demand => (demand, Set<RecordId>()))
  for mask in Set.of(demands.map(mask_of)) {
    for (id, offer) in offers {
      if edit found.get(masked(offer, mask)) is some(ids) { ids.add(id) }
    }
  }

  demands.map(demand => found[demand])
}

fn mask_of(demand: Demand) -> Mask { demand.map(column => column is not none) }

fn masked(offer: Demand, mask: Mask) -> Demand {
  require offer.size == mask.size
  claim result == offer or result.has(none)
  claim every demand: Demand {
    if has_mask(demand, mask) and meets(offer, demand) { demand == result }
  }

  List<Reading?>.filled_by(mask.size, at => if mask[at] { offer[at] } else { none })
}
