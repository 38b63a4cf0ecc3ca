// Finds a record that meets a demand, without looking at each record.
import ./classes { Reading }
import ./dataset { RecordId }

// What a record has to read in each of the rule's pinned columns. A column is none, and anything
// will do there, if its source is in dispute: asking for either value would be choosing it.
pub type Demand = List<Reading?>

// Which columns a demand asks about.
type Mask = List<Bool>

// The demands that are met, each with the first record that met it.
pub type Supply { pub readonly providers: Map<Demand, RecordId> = Map(), masks: Set<Mask> = Set() }
  // It's complete for every mask that has been asked about.
  claim every mask in @masks {
    every offer, _ in @providers { has_masked(@providers, offer, mask) }
  }

// `offer` says what a record reads in every pinned column, and that's all that the demand asks.
pub spec fn meets(offer: Demand, demand: Demand) -> Bool {
  offer.size == demand.size and every at, column in offer {
    column is not none and (demand[at] is none or demand[at] == column)
  }
}

spec fn has_mask(demand: Demand, mask: Mask) -> Bool {
  demand.size == mask.size and every at, column in demand { mask[at] == (column is not none) }
}

spec fn has_masked(providers: Map<Demand, RecordId>, offer: Demand, mask: Mask) -> Bool {
  every demand: Demand {
    if has_mask(demand, mask) and meets(offer, demand) { providers.has(demand) }
  }
}

pub spec fn Supply.has(self, demand: Demand) -> Bool { @providers.has(demand) }

pub spec fn Supply.names(self, id: RecordId) -> Bool {
  any _, provider in @providers { provider == id }
}

pub spec fn Supply.has_nothing_for(self, demand: Demand) -> Bool {
  every offer, _ in @providers { not meets(offer, demand) }
}

pub fn Supply.new() -> Supply { Supply {} }

pub fn Supply.add(edit self, offer: Demand, provider: RecordId) {
  claim @has(offer) and every demand, _ in old @providers { @has(demand) }
  claim every _, id in @providers { id == provider or (old self).names(id) }

  _ = @providers.get_or_insert(offer, provider)
  for at, mask in @masks {
    invariant @providers.has(offer) and every demand, _ in old @providers { @providers.has(demand) }
    invariant every demand, _ in @providers {
      (old @providers).has(demand) or demand == offer or demand.has(none)
    }

    invariant every _, id in @providers { id == provider or (old self).names(id) }
    invariant every done in 0..at { has_masked(@providers, offer, @masks.key_at(done)) }

    _ = @providers.get_or_insert(masked(offer, mask), provider)
  }
}

// Returns a record that meets the demand.
pub fn Supply.provider(edit self, demand: Demand) -> RecordId? {
  claim every offer, _ in old @providers { @has(offer) }
  claim every _, id in @providers { (old self).names(id) }
  claim if result is some(id) { (old self).names(id) }
  claim if result is none { (old self).has_nothing_for(demand) }

  mask = mask_of(demand)
  prove has_mask(demand, mask)
  prove every offer, _ in @providers {
    if meets(offer, demand) and not mask.has(false) { offer == demand }
  }

  if mask.has(false) and @masks.add(mask) {
    entries = @providers.entry_list()
    for at, entry in entries {
      invariant every offer, _ in old @providers { @providers.has(offer) }
      invariant every offer, _ in @providers { (old @providers).has(offer) or offer.has(none) }
      invariant every _, id in @providers { (old self).names(id) }
      invariant every done in 0..at { has_masked(@providers, entries[done].key, mask) }

      _ = @providers.get_or_insert(masked(entry.key, mask), entry.value)
    }
  }

  @providers.get(demand)
}

// Returns, for each demand, the records whose offers meet it.
pub fn meeting(demands: [Demand], offers: [(RecordId, Demand)]) -> List<Set<RecordId>> {
  var found = Map.of(demands, demand => (demand, Set<RecordId>()))
  for mask in Set.of(demands.map(mask_of)) {
    for (id, offer) in offers {
      if edit found.get(masked(offer, mask)) is some(ids) { ids.add(id) }
    }
  }

  demands.map(demand => found[demand])
}

fn mask_of(demand: Demand) -> Mask { demand.map(column => column is not none) }

fn masked(offer: Demand, mask: Mask) -> Demand {
  require offer.size == mask.size
  claim result == offer or result.has(none)
  claim every demand: Demand {
    if has_mask(demand, mask) and meets(offer, demand) { demand == result }
  }

  List<Reading?>.filled_by(mask.size, at => if mask[at] { offer[at] } else { none })
}
