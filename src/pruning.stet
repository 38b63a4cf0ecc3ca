// Chooses the placeholders to write. One that was needed when it was made may not be any longer:
// the placeholder for a sale's unknown store can be just what shows it to be a store on file.
//
// So this starts again from the input, now with every cell's final reading, and takes a placeholder
// only when none of the records so far meets a rule.
import ./chase { Chase }
import ./classes { Reading }
import ./dataset { Dataset, Match, RecordId }
import ./needs { Tracker }
import ./rules { Rule }

// `cause` is the match that no earlier record met.
pub data Kept { record: RecordId, cause: Match }

pub fn needed(rules: [Rule], dataset: Dataset, pass: Chase) -> List<Kept> {
  if pass.placeholders.is_empty() { return [] }

  var trackers = needs.trackers(rules), spares = needs.trackers(rules)
  for edit spare in spares {
    for id in pass.placeholders { spare.offer(id, dataset, pass.readings, pass.classes) }
  }

  var news = List<RecordId>.filled_by(dataset.input_count, id => id), kept = List<Kept>()
  loop {
    count_before = kept.size
    for position, edit tracker in trackers {
      wants = tracker.catch_up(news, dataset, pass.readings, pass.classes)
      for want in wants {
        if tracker.provider(want.demand) is not none { continue }
        id = spares[position].provider(want.demand) else panic("the chase met every need")
        if adds_nothing(edit tracker, dataset.records[id].row(pass.readings)) { continue }
        kept.push(Kept { record: id, cause: want.cause })
        news.push(id)
        tracker.offer(id, dataset, pass.readings, pass.classes)
      }
    }

    if kept.size == count_before { return kept }
  }
}

// A dispute may have left blank the very columns that set a placeholder apart from another record.
fn adds_nothing(edit tracker: Tracker, row: [Reading]) -> Bool {
  remaining = tracker.need.pins.map(pin => needs.undisputed(row[pin.column]))
  tracker.provider(remaining) is not none
}
