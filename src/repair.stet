// Runs passes of the chase until one leaves no trace of a disputed value.
part holds

import ./askers { Asker }
import ./chase { Chase, Hindsight }
import ./classes { Cell }
import ./dataset { Dataset, Link, PlaceholderKey }
import ./evidence { Contradiction, Evidence, Reason }
import ./needs { NeededCell }
import ./rules { Rule }
import ./tables { Table }

pub type Repair {
  pub readonly dataset: Dataset,
  pub readonly pass: Chase,
  pub readonly evidence: Evidence,
  pub readonly contradictions: List<Contradiction>,
  // The leader of each contradiction's class, in the same order.
  pub readonly disputes: Set<Cell>,
}
  claim @pass.is_current(@dataset)
  claim @evidence.leads_to_sources(@pass, @dataset)

  // A cell is only in dispute if it's linked to two different values.
  claim every cell in 0..@pass.readings.size {
    @pass.is_in_dispute(cell) == @pass.classes.clashes(cell)
  }

  // There's one contradiction for each such class, and no other.
  claim every cell, leader in @pass.classes.leaders {
    @disputes.has(leader) == @pass.classes.clashes(cell)
  }
  claim every leader in @disputes { @pass.classes.leaders.get(leader) == leader }
  claim @contradictions.size == @disputes.size
  claim every at, found in @contradictions {
    found.is_class_of(@disputes.key_at(at), @pass, @dataset)
  }

// Returns why a blank was filled. The value may have come by way of a copy, and it isn't proved
// that a copy is taken back whenever its original is disputed. So that's checked here.
pub fn Repair.reason_for(self, cell: Cell) -> read Reason {
  require @dataset.given[cell] is none, @pass.readings[cell] is :known(_)
  claim @evidence.reasons.get(cell) == result

  // The source is in the input or in a rule, and was given this very value.
  claim @pass.readings[cell] is :known(value) and @dataset.given[result.source] == value
  claim match @dataset.places[result.source] {
    :slot(id, _) => @dataset.records[id].origin is :input(_)
    :stated(_) => true
    :copied(_) => false
  }

  // Neither it nor the cell that passed the value on is in a contradiction.
  claim @contradiction_of(result.source) is none
  claim @contradiction_of(@dataset.original(result.step.neighbor)) is none

  reason = @evidence.reasons[cell]
  for giver in [reason.source, @dataset.original(reason.step.neighbor)] {
    if @pass.readings[giver] != @pass.readings[cell] or @dataset.is_copy(giver) {
      panic("a fill comes from cells that hold its value, and aren't in dispute")
    }
  }

  reason
}

// Returns the position of the contradiction that lists a cell.
pub fn Repair.contradiction_of(self, cell: Cell) -> Size? {
  require cell < @dataset.places.size
  claim (result is not none) == @pass.classes.clashes(cell)
  claim if result is some(position) { position < @contradictions.size }
  claim every at, found in @contradictions {
    @dataset.is_copy(cell) or found.lists(cell) == (result == at)
  }

  try @disputes.position(@pass.classes.leaders[cell])
}

pub fn run(rules: [Rule], tables: [Table]) -> Repair {
  // The result comes from a pass in which no value had to be taken back.
  claim result.pass.retracted.is_empty()
  claim result.dataset.tables == tables

  // It can't go in a circle. Running out of memory for new cells counts as an end here.
  claim terminates

  var dataset = Dataset(tables), holds = Holds {}, is_first = true
  loop {
    spec cell_count = dataset.given.size

    invariant holds.are_among(cell_count)
    invariant not is_first or holds.ever_held.is_empty()

    decreases (
      Int(is_first),
      Size.largest() - cell_count,
      2 * cell_count - holds.finding_count(),
      Size.largest() - holds.released.size,
      cell_count - holds.held.size,
      holds.contradicted.size,
      holds.askers.size,
    )

    pass = chase.run(rules, edit dataset, holds.hindsight(), is_first)
    is_first = false

    if pass.takes_turns and pass.has_dispute() {
      // Only the first pass takes turns. What it found out, and how it numbered the cells, may
      // depend on the rules' order, so none of that is kept.
      dataset = Dataset(tables)
    } else if not holds.revise(pass, rules, edit dataset) {
      proof pass.disputes_are_clashes(dataset)
      return finish(dataset, pass)
    }
  }
}

// The contradictions are the clashing classes of the same pass that fills the blanks. That's why no
// two of them share a cell, and none has a cell that was filled or that filled another.
fn finish(take dataset: Dataset, take pass: Chase) -> Repair {
  proved require pass.is_current(dataset)
  proved require every cell in 0..pass.readings.size {
    pass.is_in_dispute(cell) == pass.classes.clashes(cell)
  }

  disputes = Set.of(pass.classes.leaders.filter(leader => pass.classes.has_clash(leader)))
  contradictions = evidence.contradictions(disputes, pass, dataset)
  Repair { evidence: Evidence(pass, dataset), dataset, pass, contradictions, disputes }
}
