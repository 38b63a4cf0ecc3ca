// Chooses the placeholders to write. One that was needed when it was made may not be any longer:
// the placeholder for a sale's unknown store can be just what shows it to be a store on file.
//
// So this starts again from the input, now with every cell's final reading, and takes a placeholder
// only when none of the records so far meets a rule. A later one may then make it needless after
// all. Those are left out, and the rest are gone over again, to be sure that they meet every need.
import ./chase { Chase }
import ./classes { Reading }
import ./dataset { Dataset, Match, RecordId }
import ./needs { Tracker, has_all_asked }
import ./rules { Rule }
import ./snapshot { Snapshot }
import ./supply { Demand, Supply, undisputed }
import ./surplus { Dependency, RuleDemand, Providers }

// `cause` is the match that no earlier record met.
pub data Kept { record: RecordId, cause: Match }

// No record of the input, and no placeholder before it, has what a placeholder's match needs.
pub spec fn are_needed(kept: [Kept], rules: [Rule], dataset: Dataset, readings: [Reading]) -> Bool {
  every at, each in kept {
    rules.get(each.cause.rule) is some(rule)
      and rule.conclusion is :exists(need)
      and (every id in 0..dataset.input_count {
        not has_all_asked(id, need, each.cause, dataset, readings)
      })
      and every earlier in 0..at {
        not has_all_asked(kept[earlier].record, need, each.cause, dataset, readings)
      }
  }
}

// `records` has the input's records, and then those that are kept.
type Choice {
  records: List<RecordId>,
  kept: List<Kept> = [],
  // Every need that has been seen and that the input doesn't meet.
  dependencies: Set<Dependency> = Set(),
  // The records that stayed for each demand, the last time that any were left out.
  providers: Providers = Map(),
}

spec fn Choice.is_sound(self, rules: [Rule], snapshot: Snapshot) -> Bool {
  dataset = snapshot.dataset
  are_needed(@kept, rules, dataset, snapshot.readings)
    and @records.all_distinct(id => id)
    and (every id in @records { id < dataset.records.size })
    and @records.size == dataset.input_count + @kept.size
    and (every id in 0..dataset.input_count { @records[id] == id })
    and every at, each in @kept { @records[dataset.input_count + at] == each.record }
}

spec fn Choice.is_followed_by(self, tracker: Tracker, rules: [Rule], snapshot: Snapshot) -> Bool {
  tracker.is_for(rules)
    and tracker.contradicted.size == 0
    and tracker.seen_count <= @records.size
    and every at in 0..tracker.seen_count { tracker.supply.knows(@records[at], snapshot) }
}

// Beside each tracker, whose supply has the records chosen so far, is a spare supply with all of
// the pass's placeholders.
spec fn are_spares(spares: [Supply], trackers: [Tracker], dataset: Dataset) -> Bool {
  spares.size == trackers.size and every at, spare in spares {
    spare.need.table == trackers[at].need.table and spare.keeps_to_its_table(dataset)
  }
}

pub fn needed(rules: [Rule], dataset: Dataset, pass: Chase) -> List<Kept> {
  claim terminates
  claim are_needed(result, rules, dataset, pass.readings)

  // No record is written twice.
  claim result.all_distinct(each => each.record)
  claim every each in result { each.record >= dataset.input_count }

  if pass.placeholders.is_empty() { return [] }

  snapshot = pass.snapshot(dataset)
  trackers = needs.trackers(rules)
  var spares = trackers.map(tracker => Supply(tracker.rule, tracker.need))
  for position in 0..spares.size {
    for id in pass.placeholders { spares[position].offer(id, snapshot) }
  }

  var choice = Choice { records: List.filled_by(dataset.input_count, id => id) }
  choice.complete(trackers, edit spares, proof_only(rules), snapshot)
  loop {
    invariant choice.is_sound(rules, snapshot) and are_spares(spares, trackers, dataset)
    decreases (Size.largest() - choice.dependencies.size, choice.kept.size)

    choice.providers = choice.find_providers(edit spares, proof_only(trackers), snapshot)
    needless = surplus.find(
      choice.records[dataset.input_count..],
      choice.dependencies,
      edit choice.providers,
    )
    if needless.is_empty() { break }

    // The matcher lets one match stand for many. So a need may have seemed to lapse, and then comes
    // back as a new dependency. With neither a new one nor fewer placeholders, there's no more to
    // gain.
    (dependency_count, kept_count) = (choice.dependencies.size, choice.kept.size)
    choice.leave_out(needless, proof_only(rules), snapshot)
    choice.complete(trackers, edit spares, proof_only(rules), snapshot)
    if choice.dependencies.size == dependency_count and choice.kept.size >= kept_count { break }
  }

  prove every at, each in choice.kept {
    each.record >= dataset.input_count
      or choice.records[each.record] == choice.records[dataset.input_count + at]
  }

  choice.kept
}

fn Choice.find_providers(
  self,
  edit spares: List<Supply>,
  trackers: ProofOnly<List<Tracker>>,
  snapshot: Snapshot,
) -> Providers {
  claim if are_spares(old spares, trackers, snapshot.dataset) {
    are_spares(spares, trackers, snapshot.dataset)
  }

  var providers = Map<RuleDemand, Set<RecordId>>()
  by_rule = Set.of(@dependencies.map(each => each.on)).keys().group_by(each => each.rule)
  for edit spare in spares {
    own = by_rule.get(spare.rule) else continue
    found = providers_among(edit spare, @records, own.map(each => each.demand), snapshot)
    for at, ids in take found { providers[own[at]] = ids }
  }

  providers
}

// Returns, for each demand, all those of the records that would do for it. If a dispute has left a
// column blank in the spare placeholder for it, anything will do there.
fn providers_among(
  edit spare: Supply,
  ids: [RecordId],
  demands: [Demand],
  snapshot: Snapshot,
) -> List<Set<RecordId>> {
  claim if (old spare).keeps_to_its_table(snapshot.dataset) {
    spare.keeps_to_its_table(snapshot.dataset)
  }

  var firm = List<Demand>()
  for demand in demands {
    row = snapshot.row(spare.provider(demand) else panic("the chase met every need"))
    firm.push(List<Reading?>.filled_by(demand.size, at => {
      if row[spare.need.pins[at].column] is :disputed(_) { none } else { demand[at] }
    }))
  }

  offers = ids.filter(id => snapshot.record(id).table == spare.need.table).map(id => {
    row = snapshot.row(id)
    (id, spare.need.pins.map(pin => some(row[pin.column].at_face_value())))
  })

  supply.meeting(firm, offers)
}

// Returns a record that stayed for the demand, in place of any that were left out.
fn Choice.stand_in(self, wanted: RuleDemand, table: Size, dataset: Dataset) -> RecordId? {
  claim if result is some(id) { dataset.records.get(id)?.table == table }

  ids = try @providers.get(wanted)
  if ids.is_empty() { return none }
  id = ids.key_at(0)
  if dataset.records[id].table != table { panic("a provider is in its need's table") }
  id
}

// Those that were kept for one of these go too, though they may come back for another match.
fn Choice.leave_out(
  edit self,
  take gone: Set<RecordId>,
  rules: ProofOnly<List<Rule>>,
  snapshot: Snapshot,
) {
  proved require @is_sound(rules, snapshot)
  claim @is_sound(rules, snapshot)

  for each in @kept {
    if each.cause.records.any(id => gone.has(id)) { gone.add(each.record) }
  }

  @kept.retain(each => not gone.has(each.record))
  @records = @records[..snapshot.dataset.input_count] + @kept.map(each => each.record)
}

// Keeps more of the spare placeholders, until every need is met.
fn Choice.complete(
  edit self,
  take trackers: List<Tracker>,
  edit spares: List<Supply>,
  rules: ProofOnly<List<Rule>>,
  snapshot: Snapshot,
) {
  proved require @is_sound(rules, snapshot) and are_spares(spares, trackers, snapshot.dataset)
  proved require every tracker in trackers { @is_followed_by(tracker, rules, snapshot) }

  claim @is_sound(rules, snapshot) and are_spares(spares, old trackers, snapshot.dataset)
  claim @dependencies.size >= old @dependencies.size

  loop {
    decreases snapshot.dataset.records.size - @records.size

    proof pigeonhole_in_range(@records, id => id, 0, snapshot.dataset.records.size)
    count_before = @kept.size
    for position in 0..trackers.size {
      @meet_needs(edit trackers[position], edit spares[position], rules, snapshot)
    }

    if @kept.size == count_before { return }
  }
}

// Keeps one of the spare placeholders for each match that the records so far don't meet.
fn Choice.meet_needs(
  edit self,
  edit tracker: Tracker,
  edit spare: Supply,
  rules: ProofOnly<List<Rule>>,
  snapshot: Snapshot,
) {
  proved require @is_sound(rules, snapshot)
  proved require @is_followed_by(tracker, rules, snapshot)
  proved require spare.need.table == tracker.need.table
    and spare.keeps_to_its_table(snapshot.dataset)
  claim spare.keeps_to_its_table(snapshot.dataset)
  claim @is_sound(rules, snapshot) and (old @records).is_prefix_of(@records)
  claim @is_followed_by(tracker, rules, snapshot)
  claim @dependencies.size >= old @dependencies.size

  shortfalls = tracker.catch_up(@records, snapshot)
  for shortfall in shortfalls {
    invariant @is_sound(rules, snapshot) and (old @records).is_prefix_of(@records)
    invariant spare.keeps_to_its_table(snapshot.dataset)
    invariant every id in @records { tracker.supply.knows(id, snapshot) }

    wanted = RuleDemand { rule: tracker.rule, demand: shortfall.demand }
    @dependencies.add(Dependency {
      on: wanted,
      by: shortfall.cause.records.filter(id => not snapshot.is_input(id)),
    })

    spec before = tracker
    if tracker.supply.provider(shortfall.demand) is not none { continue }

    // Every record so far has been offered, so one that met the demand would have been found.
    prove every id in @records {
      not has_all_asked(id, tracker.need, shortfall.cause, snapshot.dataset, snapshot.readings)
    } by {
      before.finds_every_record(id, shortfall, snapshot)
    }

    id = @stand_in(wanted, tracker.need.table, snapshot.dataset)
      else spare.provider(shortfall.demand)
      else panic("the chase met every need")
    if has_the_like_of(edit tracker.supply, id, snapshot) { continue }
    prove not @records.has(id)
    prove every known in @records { tracker.supply.knows(known, snapshot) }
    tracker.supply.offer(id, snapshot)
    prove every known in @records { tracker.supply.knows(known, snapshot) }
    @kept.push(Kept { record: id, cause: shortfall.cause })
    @records.push(id)
  }
}

// Returns whether a record adds nothing to those that were chosen. A dispute may have left blank
// the very columns that set a placeholder apart from another record.
fn has_the_like_of(edit chosen: Supply, id: RecordId, snapshot: Snapshot) -> Bool {
  require id < snapshot.dataset.records.size
  claim chosen.keeps_offers_of(old chosen)
  claim if snapshot.record(id).table == chosen.need.table and (old chosen).knows(id, snapshot) {
    result
  }

  row = snapshot.row(id)
  remaining = chosen.need.pins.map(pin => undisputed(row[pin.column]))
  chosen.provider(remaining) is not none
}
