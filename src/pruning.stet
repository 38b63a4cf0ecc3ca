// Chooses the placeholders to write. One that was needed when it was made may not be any longer:
// the placeholder for a sale's unknown store can be just what shows it to be a store on file.
//
// So this starts again from the input, now with every cell's final reading, and takes a placeholder
// only when none of the records so far meets a rule.
import ./chase { Chase }
import ./classes { Reading }
import ./dataset { Dataset, Match, RecordId }
import ./needs { Tracker, has_all_asked }
import ./rules { Rule }

// `cause` is the match that no earlier record met.
pub data Kept { record: RecordId, cause: Match }

// No record of the input, and no placeholder before it, has what a placeholder's match needs.
pub spec fn are_needed(kept: [Kept], rules: [Rule], dataset: Dataset, readings: [Reading]) -> Bool {
  every at, each in kept {
    rules.get(each.cause.rule) is some(rule)
      and rule.conclusion is :exists(need)
      and (every id in 0..dataset.input_count {
        not has_all_asked(id, need, each.cause, dataset, readings)
      })
      and every earlier in 0..at {
        not has_all_asked(kept[earlier].record, need, each.cause, dataset, readings)
      }
  }
}

// `records` has the input's records, and then those that are kept.
type Choice { records: List<RecordId>, kept: List<Kept> = [] }

spec fn Choice.is_sound(self, rules: [Rule], dataset: Dataset, readings: [Reading]) -> Bool {
  are_needed(@kept, rules, dataset, readings)
    and @records.size == dataset.input_count + @kept.size
    and (every id in 0..dataset.input_count { @records[id] == id })
    and every at, each in @kept { @records[dataset.input_count + at] == each.record }
}

spec fn Choice.is_followed_by(
  self,
  tracker: Tracker,
  rules: [Rule],
  dataset: Dataset,
  readings: [Reading],
) -> Bool {
  tracker.is_for(rules)
    and tracker.contradicted.size == 0
    and tracker.seen_count <= @records.size
    and every at in 0..tracker.seen_count { tracker.knows(@records[at], dataset, readings) }
}

pub fn needed(rules: [Rule], dataset: Dataset, pass: Chase) -> List<Kept> {
  claim are_needed(result, rules, dataset, pass.readings)

  if pass.placeholders.is_empty() { return [] }

  var trackers = needs.trackers(rules), spares = needs.trackers(rules)
  for edit spare in spares {
    for id in pass.placeholders { spare.offer(id, dataset, pass.readings, pass.classes) }
  }

  var choice = Choice { records: List.filled_by(dataset.input_count, id => id) }
  loop {
    invariant choice.is_sound(rules, dataset, pass.readings)
    invariant every tracker in trackers {
      choice.is_followed_by(tracker, rules, dataset, pass.readings)
    }

    count_before = choice.kept.size
    for position in 0..trackers.size {
      invariant choice.is_sound(rules, dataset, pass.readings)
      invariant every tracker in trackers {
        choice.is_followed_by(tracker, rules, dataset, pass.readings)
      }

      choice.meet_needs(
        edit trackers[position],
        edit spares[position],
        proof_only(rules),
        dataset,
        pass,
      )
    }

    if choice.kept.size == count_before { return choice.kept }
  }
}

// Keeps one of the spare placeholders for each match that the records so far don't meet.
fn Choice.meet_needs(
  edit self,
  edit tracker: Tracker,
  edit spare: Tracker,
  rules: ProofOnly<List<Rule>>,
  dataset: Dataset,
  pass: Chase,
) {
  proved require @is_sound(rules, dataset, pass.readings)
  proved require @is_followed_by(tracker, rules, dataset, pass.readings)
  claim @is_sound(rules, dataset, pass.readings) and (old @records).is_prefix_of(@records)
  claim @is_followed_by(tracker, rules, dataset, pass.readings)

  wants = tracker.catch_up(@records, dataset, pass.readings, pass.classes)
  for want in wants {
    invariant @is_sound(rules, dataset, pass.readings) and (old @records).is_prefix_of(@records)
    invariant every id in @records { tracker.knows(id, dataset, pass.readings) }

    spec before = tracker
    if tracker.provider(want.demand) is not none { continue }
    prove every id in @records {
      not has_all_asked(id, tracker.need, want.cause, dataset, pass.readings)
    } by {
      before.finds_every_record(id, want, dataset, pass.readings)
    }

    id = spare.provider(want.demand) else panic("the chase met every need")
    if adds_nothing(edit tracker, dataset.records[id].row(pass.readings)) { continue }
    @kept.push(Kept { record: id, cause: want.cause })
    @records.push(id)
    tracker.offer(id, dataset, pass.readings, pass.classes)
  }
}

// A dispute may have left blank the very columns that set a placeholder apart from another record.
fn adds_nothing(edit tracker: Tracker, row: [Reading]) -> Bool {
  claim tracker.keeps_offers_of(old tracker)

  remaining = tracker.need.pins.map(pin => needs.undisputed(row[pin.column]))
  tracker.provider(remaining) is not none
}
