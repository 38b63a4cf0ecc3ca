// Runs passes of the chase until one leaves no trace of a disputed value.
part holds

import ./chase { Asker, Chase, Hindsight }
import ./classes { Cell }
import ./dataset { Dataset, Link, Purpose }
import ./evidence { Contradiction, Evidence, Reason }
import ./needs { Request }
import ./rules { Rule }
import ./tables { Table }

pub type Repair {
  pub readonly dataset: Dataset,
  pub readonly pass: Chase,
  pub readonly evidence: Evidence,
  pub readonly contradictions: List<Contradiction>,
  // The leader of each contradiction's class, in the same order.
  pub readonly disputes: Set<Cell>,
}
  claim @pass.is_current(@dataset)
  claim @evidence.leads_to_sources(@pass, @dataset)

  // A cell is only in dispute if it's linked to two different values.
  claim every cell in 0..@pass.readings.size {
    @pass.is_in_dispute(cell) == @pass.classes.clashes(cell)
  }

  // There's one contradiction for each such class, and no other.
  claim every cell, leader in @pass.classes.leaders {
    @disputes.has(leader) == @pass.classes.clashes(cell)
  }
  claim every leader in @disputes { @pass.classes.leaders.get(leader) == leader }
  claim @contradictions.size == @disputes.size
  claim every at, found in @contradictions {
    found.is_class_of(@disputes.key_at(at), @pass, @dataset)
  }

// Returns why a blank was filled. The value may have come by way of a copy, and it isn't proved
// that a copy is taken back whenever its original is disputed. So that's checked here.
pub fn Repair.reason_for(self, cell: Cell) -> read Reason {
  require @dataset.given[cell] is none, @pass.readings[cell] is :known(_)
  claim @evidence.reasons.get(cell) == result

  // The source is in the input or in a rule, and was given this very value.
  claim @pass.readings[cell] is :known(value) and @dataset.given[result.source] == value
  claim match @dataset.places[result.source] {
    :slot(id, _) => @dataset.records[id].origin is :input(_)
    :stated(_) => true
    :copied(_) => false
  }

  // Neither it nor the cell that passed the value on is in a contradiction.
  claim @contradiction_of(result.source) is none
  claim @contradiction_of(@dataset.original(result.step.neighbor)) is none

  reason = @evidence.reasons[cell]
  for giver in [reason.source, @dataset.original(reason.step.neighbor)] {
    if @pass.readings[giver] != @pass.readings[cell] or @dataset.is_copy(giver) {
      panic("a fill comes from cells that hold its value, and aren't in dispute")
    }
  }

  reason
}

// Returns the position of the contradiction that lists a cell.
pub fn Repair.contradiction_of(self, cell: Cell) -> Size? {
  require cell < @dataset.places.size
  claim (result is not none) == @pass.classes.clashes(cell)
  claim if result is some(position) { position < @contradictions.size }
  claim every at, found in @contradictions {
    @dataset.is_copy(cell) or found.lists(cell) == (result == at)
  }

  try @disputes.position(@pass.classes.leaders[cell])
}

pub fn run(rules: [Rule], tables: [Table]) -> Repair {
  // The result comes from a pass in which no value had to be taken back.
  claim result.pass.retracted.is_empty()
  claim result.dataset.tables == tables

  // It can't go in a circle. Running out of memory for new cells counts as an end here.
  claim terminates

  var dataset = Dataset(tables), holds = Holds {}, is_first = true
  var count_at_release = 0, count_at_reunion = 0
  loop {
    spec cell_count = dataset.given.size

    invariant holds.are_among(cell_count) and count_at_release <= holds.finding_count()
    invariant count_at_reunion <= holds.finding_count()
    invariant not is_first or holds.ever_held.is_empty()
    decreases (
      Int(is_first),
      Size.largest() - cell_count,
      2 * cell_count - count_at_release,
      2 * cell_count - count_at_reunion,
      cell_count - holds.ever_reinstated.size,
      cell_count - holds.held.size,
      holds.contradicted.size,
      holds.askers.size,
    )

    pass = chase.run(rules, edit dataset, holds.hindsight(), is_first)
    is_first = false

    // What such a pass found out, and how it numbered the cells, may depend on the rules' order.
    if pass.takes_turns and pass.has_dispute() {
      dataset = Dataset(tables)
      continue
    }

    if not pass.retracted.is_empty() {
      holds.hear_out(pass, rules, edit dataset)
      holds.hold_retracted(pass, dataset)
      continue
    }

    // A held cell may have given its value to a placeholder that's no longer in dispute.
    if holds.contradicted.has_any(pass.cleared) {
      holds.contradicted = holds.contradicted.difference(pass.cleared)
      continue
    }

    // A blank whose value leads to its own dispute has no clash while it's held, and is held again
    // as soon as it's released. So holds are only released if a new cell has been held, or a new
    // ground reinstated, since the last time.
    idle = holds.held.keys()
      .filter(cell => pass.is_in_dispute(cell) and not pass.classes.has_clash(cell))

    // The same goes for blanks whose being equal leads to their own dispute, and which have no
    // value while they're held. They're only released once nothing is idle, so that neither kind is
    // reinstated for a dispute of the other's making. The other holds that have no value go with
    // them, since those may only be waiting for their links.
    apart = pass.kept_apart(dataset)
    if not apart.is_empty() and holds.finding_count() == count_at_reunion {
      holds.reinstate(apart)
      continue
    }

    if not apart.is_empty() and idle.is_empty() {
      count_at_reunion = holds.finding_count()
      holds.release(holds.held.keys().filter(cell => not pass.is_in_dispute(cell)))
      continue
    }

    if idle.is_empty() {
      if holds.reinstate_overlooked(pass, dataset) { continue }
      prove every cell in pass.held { holds.held.keys().has(cell) }
      prove every cell in pass.held { not pass.is_in_dispute(cell) or pass.classes.clashes(cell) }
      proof pass.disputes_are_clashes(dataset)
      return finish(dataset, pass)
    }

    if holds.finding_count() > count_at_release {
      count_at_release = holds.finding_count()
      holds.release(idle)
      continue
    }

    holds.reinstate(idle)
  }
}

// The contradictions are the clashing classes of the same pass that fills the blanks. That's why no
// two of them share a cell, and none has a cell that was filled or that filled another.
fn finish(take dataset: Dataset, take pass: Chase) -> Repair {
  proved require pass.is_current(dataset)
  proved require every cell in 0..pass.readings.size {
    pass.is_in_dispute(cell) == pass.classes.clashes(cell)
  }

  disputes = Set.of(pass.classes.leaders.filter(leader => pass.classes.has_clash(leader)))
  contradictions = evidence.contradictions(disputes, pass, dataset)
  Repair { evidence: Evidence(pass, dataset), dataset, pass, contradictions, disputes }
}
