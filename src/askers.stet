// Remembers which cells asked a placeholder for their values during one pass, so that a dispute
// over it can name them all.
import ./classes { Cell, Classes }
import ./dataset { Dataset, Link, Match, RecordId }
import ./needs { NeededCell, Shortfall, Tracker }
import ./rules { Field }
import ./snapshot { Snapshot }

// `cell` asked for what's in `target`, which is in a placeholder.
pub data Asker { cell: Cell, target: Cell }

// The records in one of the matcher's buckets asked a placeholder's cell for what's in their
// `field`. There's no `needed_cell` if that's an unknown.
type AskingBucket { field: Field, bucket: Size, target: Cell, needed_cell: NeededCell? }

// For each rule, this has the buckets that asked, each with the first match by which it did.
pub type AskLog { by_rule: List<Map<AskingBucket, Match>> }

pub fn AskLog.new(rule_count: Size) -> AskLog { AskLog { by_rule: List.filled(rule_count, Map()) } }

// Notes what a match asked of the placeholder that answers for it. Call it in the same round as the
// `catch_up` that returned the match. A cell that's disputed only later is retracted, and so is
// held from the start of the next pass.
pub fn AskLog.note(
  edit self,
  tracker: Tracker,
  shortfall: Shortfall,
  placeholder: RecordId,
  snapshot: Snapshot,
) {
  cause = shortfall.cause
  edit asks = @by_rule[tracker.rule]
  for at, pin in tracker.need.pins {
    :field(field) = pin.term else continue
    wanted = shortfall.demand[at] else continue
    ask = AskingBucket {
      field,
      bucket: tracker.bucket_of(field.variable, cause.records[field.variable], snapshot),
      target: snapshot.record(placeholder).first_cell + pin.column,
      needed_cell: if wanted is :known(_) {
        tracker.needed_cell(at, cause, snapshot)
      } else {
        none
      },
    }

    if not asks.has(ask) { asks[ask] = cause }
  }
}

// Returns a link to each placeholder's cell that's at issue, from every cell that asked for its
// value, in the order of the cells that asked.
pub fn AskLog.ties(
  self,
  trackers: [Tracker],
  dataset: Dataset,
  is_at_issue: fn(Cell) -> Bool,
) -> List<Link> {
  var links = trackers.flat_map(tracker => @ties_by(tracker, dataset, is_at_issue))
  links.sort_by_int(link => link.a)
  links
}

fn AskLog.ties_by(
  self,
  tracker: Tracker,
  dataset: Dataset,
  is_at_issue: fn(Cell) -> Bool,
) -> List<Link> {
  var links = List<Link>(), seen = Set<(Field, Size)>()
  for ask, first in @by_rule[tracker.rule] {
    if not is_at_issue(ask.target) { continue }

    // Once a whole bucket is linked to one cell, any of its members brings the rest to the next.
    matches = if seen.add((ask.field, ask.bucket)) {
      tracker.matcher.with_each_member(first.records, ask.field.variable, ask.bucket)
    } else {
      [first.records]
    }

    for records in take matches {
      cause = Match { rule: tracker.rule, records }
      links.push(Link { a: dataset.cell(cause, ask.field), b: ask.target, cause })
    }
  }

  links
}

// Returns the needed cells that were asked, each with whether it has ended in a clash.
pub fn AskLog.outcomes(self, classes: Classes) -> List<(NeededCell, Bool)> {
  @by_rule.flat_map(asks => {
    asks.filter_map((ask, _) => (try ask.needed_cell, classes.has_clash(ask.target)))
  })
}
