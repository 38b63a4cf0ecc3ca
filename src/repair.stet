// Runs passes of the chase until one leaves no trace of a disputed value.
//
// A blank may be filled, lead to other fills, and only then turn out to be disputed. Keeping those
// consequences would be choosing the value that came first. So the blank is held, which keeps it
// unfilled, and the chase starts again. That may also clear up disputes that were themselves among
// the consequences, so holds that a whole pass finds no clash for are released. If one keeps coming
// back, the links that disputed it are reinstated, so every dispute is a clash in the last pass.
// They're also reinstated if a dispute stands, but its holds keep some cell from asking again.
//
// The same goes for linked blanks that a condition may have taken as equal before their dispute.
import ./chase { Asker, Chase, Hindsight }
import ./classes { Cell }
import ./dataset { Dataset, Link, Purpose }
import ./evidence { Contradiction, Evidence, Reason }
import ./needs { Request }
import ./rules { Rule }
import ./tables { Table }

pub type Repair {
  pub readonly dataset: Dataset,
  pub readonly pass: Chase,
  pub readonly evidence: Evidence,
  pub readonly contradictions: List<Contradiction>,
  // The leader of each contradiction's class, in the same order.
  pub readonly disputes: Set<Cell>,
}
  claim @pass.is_current(@dataset)
  claim @evidence.leads_to_sources(@pass, @dataset)

  // A cell is only in dispute if it's linked to two different values.
  claim every cell in 0..@pass.readings.size {
    @pass.is_in_dispute(cell) == @pass.classes.clashes(cell)
  }

  // There's one contradiction for each such class, and no other.
  claim every cell, leader in @pass.classes.leaders {
    @disputes.has(leader) == @pass.classes.clashes(cell)
  }
  claim every leader in @disputes { @pass.classes.leaders.get(leader) == leader }
  claim @contradictions.size == @disputes.size
  claim every at, found in @contradictions {
    found.is_class_of(@disputes.key_at(at), @pass, @dataset)
  }

// Returns why a blank was filled. The value may have come by way of a copy, and it isn't proved
// that a copy is taken back whenever its original is disputed. So that's checked here.
pub fn Repair.reason_for(self, cell: Cell) -> read Reason {
  require @dataset.given[cell] is none, @pass.readings[cell] is :known(_)
  claim @evidence.reasons.get(cell) == result

  // The source is in the input or in a rule, and was given this very value.
  claim @pass.readings[cell] is :known(value) and @dataset.given[result.source] == value
  claim match @dataset.places[result.source] {
    :slot(id, _) => @dataset.records[id].origin is :input(_)
    :stated(_) => true
    :copied(_) => false
  }

  // Neither it nor the cell that passed the value on is in a contradiction.
  claim @contradiction_of(result.source) is none
  claim @contradiction_of(@dataset.original(result.step.neighbor)) is none

  reason = @evidence.reasons[cell]
  for giver in [reason.source, @dataset.original(reason.step.neighbor)] {
    if @pass.readings[giver] != @pass.readings[cell] or @dataset.is_copy(giver) {
      panic("a fill comes from cells that hold its value, and aren't in dispute")
    }
  }

  reason
}

// Returns the position of the contradiction that lists a cell.
pub fn Repair.contradiction_of(self, cell: Cell) -> Size? {
  require cell < @dataset.places.size
  claim (result is not none) == @pass.classes.clashes(cell)
  claim if result is some(position) { position < @contradictions.size }
  claim every at, found in @contradictions {
    @dataset.is_copy(cell) or found.lists(cell) == (result == at)
  }

  try @disputes.position(@pass.classes.leaders[cell])
}

// What put a class in dispute in one pass. If it had no clash of its own, it was disputed because
// of its held cells, and `earlier` has the positions of all their grounds. Taking just one would
// let the order of the rows choose. With those grounds' links, its own always make a clash.
type Ground { links: List<Link> = [], earlier: Set<Size> = Set() }

// `held` has each held cell's position in `grounds`.
type Holds {
  held: Map<Cell, Size> = Map(),
  grounds: List<Ground> = [],
  // The positions whose links every pass makes again.
  reinstated: Set<Size> = Set(),
  // The cells that asked a placeholder in each ground, until it's reinstated for their sake.
  askers: Map<Size, List<Asker>> = Map(),
  // The requests that the held cells go on making.
  contradicted: Set<Request> = Set(),
  // The cells that have been held, and those whose grounds have been reinstated.
  ever_held: Set<Cell> = Set(),
  ever_reinstated: Set<Cell> = Set(),
  // The placeholders that `hear_out` has made wait.
  ever_deferred: Set<Purpose> = Set(),
}
  claim every cell, _ in @held { @ever_held.has(cell) }
  claim every cell in @ever_reinstated { @ever_held.has(cell) }

pub fn run(rules: [Rule], tables: [Table]) -> Repair {
  // The result comes from a pass in which no value had to be taken back.
  claim result.pass.retracted.is_empty()
  claim result.dataset.tables == tables

  // It can't go in a circle. Running out of memory for new cells counts as an end here.
  claim terminates

  var dataset = Dataset(tables), holds = Holds {}, is_first = true
  var count_at_release = 0, count_at_reunion = 0
  loop {
    spec cell_count = dataset.given.size

    invariant holds.are_among(cell_count) and count_at_release <= holds.finding_count()
    invariant count_at_reunion <= holds.finding_count()
    invariant not is_first or holds.ever_held.is_empty()
    decreases (
      Int(is_first),
      Size.largest() - cell_count,
      2 * cell_count - count_at_release,
      2 * cell_count - count_at_reunion,
      cell_count - holds.ever_reinstated.size,
      cell_count - holds.held.size,
      holds.contradicted.size,
      holds.askers.size,
    )

    pass = chase.run(rules, edit dataset, holds.hindsight(), is_first)
    is_first = false

    // What such a pass found out, and how it numbered the cells, may depend on the rules' order.
    if pass.takes_turns and pass.has_dispute() {
      dataset = Dataset(tables)
      continue
    }

    if not pass.retracted.is_empty() {
      holds.hear_out(pass, rules, edit dataset)
      holds.hold_retracted(pass, dataset)
      continue
    }

    // A held cell may have given its value to a placeholder that's no longer in dispute.
    if holds.contradicted.has_any(pass.cleared) {
      holds.contradicted = holds.contradicted.difference(pass.cleared)
      continue
    }

    // A blank whose value leads to its own dispute has no clash while it's held, and is held again
    // as soon as it's released. So holds are only released if a new cell has been held, or a new
    // ground reinstated, since the last time.
    idle = holds.held.keys()
      .filter(cell => pass.is_in_dispute(cell) and not pass.classes.has_clash(cell))

    // The same goes for blanks whose being equal leads to their own dispute, and which have no
    // value while they're held. They're only released once nothing is idle, so that neither kind is
    // reinstated for a dispute of the other's making. The other holds that have no value go with
    // them, since those may only be waiting for their links.
    apart = pass.kept_apart(dataset)
    if not apart.is_empty() and holds.finding_count() == count_at_reunion {
      holds.reinstate(apart)
      continue
    }

    if not apart.is_empty() and idle.is_empty() {
      count_at_reunion = holds.finding_count()
      holds.release(holds.held.keys().filter(cell => not pass.is_in_dispute(cell)))
      continue
    }

    if idle.is_empty() {
      if holds.reinstate_overlooked(pass, dataset) { continue }
      prove every cell in pass.held { holds.held.keys().has(cell) }
      prove every cell in pass.held { not pass.is_in_dispute(cell) or pass.classes.clashes(cell) }
      proof pass.disputes_are_clashes(dataset)
      return finish(dataset, pass)
    }

    if holds.finding_count() > count_at_release {
      count_at_release = holds.finding_count()
      holds.release(idle)
      continue
    }

    holds.reinstate(idle)
  }
}

fn Holds.finding_count(self) -> Int { @ever_held.size + @ever_reinstated.size }

spec fn Holds.are_among(self, cell_count: Int) -> Bool {
  every cell in @ever_held { cell < cell_count }
}

proof fn Holds.are_no_more_than(self, cell_count: Size) {
  require @are_among(cell_count)

  about Holds.are_among
  claim @held.size <= cell_count
    and @ever_held.size <= cell_count
    and @ever_reinstated.size <= cell_count

  pigeonhole_in_range(@held.keys(), cell => cell, 0, cell_count)
  pigeonhole_in_range(@ever_held.keys(), cell => cell, 0, cell_count)
}

fn Holds.release(edit self, cells: [Cell]) {
  for cell in cells { @held.swap_remove(cell) }
}

// The links that disputed these cells are made again, and each becomes a clash like any other. It
// isn't proved that they always do, so that's checked here.
fn Holds.reinstate(edit self, cells: [Cell]) {
  claim @ever_reinstated.size == old @ever_reinstated.size + cells.size

  for cell in cells {
    @reinstated.add(@held[cell])
    if not @ever_reinstated.add(cell) { panic("a cell has a clash once its ground is reinstated") }
  }
}

// Reinstates the grounds that are still in dispute, in some part, but without one of their askers.
// Returns whether there were any.
fn Holds.reinstate_overlooked(edit self, pass: Chase, dataset: Dataset) -> Bool {
  claim if result { @askers.size < old @askers.size }

  count_before = @askers.size
  for position in @askers.keys() {
    stands =
      @grounds[position].links.any(link => pass.is_in_dispute(link.a) or pass.is_in_dispute(link.b))
    if stands and @askers[position].any(asker => pass.overlooks(asker, dataset)) {
      @reinstated.add(position)
      @askers.swap_remove(position)
    }
  }

  @askers.size < count_before
}

fn Holds.hindsight(self) -> Hindsight {
  claim every cell: Cell { result.held.has(cell) == @held.has(cell) }

  // This visits each ground at most once. `graph.reachable` would too, but isn't proved to end.
  var positions = copy @reinstated
  for done in 0..@grounds.size {
    if done == positions.size { break }
    positions.add_all(@grounds[positions.key_at(done)].earlier)
  }

  Hindsight {
    held: Set.of(@held.keys()),
    contradicted: @contradicted,
    reinstated: positions.keys().flat_map(position => @grounds[position].links),
  }
}

// A pass that stops at a placeholder's dispute hasn't heard from the cells that would ask later,
// and its holds may keep them from ever asking. So this tries the pass again with that placeholder
// made last, and so on for the next that stops it. Only the grounds and their askers are kept.
fn Holds.hear_out(edit self, pass: Chase, rules: [Rule], edit dataset: Dataset) {
  claim dataset.tables == old dataset.tables and dataset.given.size >= old dataset.given.size

  culprits = pass.culprits(dataset)
  if culprits.size == pass.placeholders.size or @ever_deferred.has_all(culprits) { return }

  var hindsight = @hindsight(), held = copy @held
  hindsight.deferred = culprits
  loop {
    decreases (Size.largest() - hindsight.deferred.size, Size.largest() - hindsight.held.size)

    trial = chase.run(rules, edit dataset, hindsight, is_first: false)
    positions = @add_grounds(trial, held, dataset)
    count_before = hindsight.deferred.size
    hindsight.deferred.add_all(trial.culprits(dataset))
    if hindsight.deferred.size > count_before { continue }
    if trial.deferred.is_empty() { break }

    // Some other dispute stopped it first, so that one is held for the remaining trials.
    held_count = hindsight.held.size
    hindsight.held.extend(trial.retracted)
    if hindsight.held.size == held_count { break }
    for cell in trial.retracted { held[cell] = positions[trial.classes.leaders[cell]] }
  }

  @ever_deferred.add_all(hindsight.deferred)
}

fn Holds.hold_retracted(edit self, pass: Chase, dataset: Dataset) {
  proved require not pass.retracted.is_empty() and not @held.has(pass.retracted[0])
  claim @held.size > old @held.size and @ever_held.size >= old @ever_held.size
  claim every cell in @ever_held { (old @ever_held).has(cell) or pass.retracted.has(cell) }

  positions = @add_grounds(pass, @held, dataset)
  @ever_held.extend(pass.retracted)
  for cell in pass.retracted { @held[cell] = positions[pass.classes.leaders[cell]] }
  @contradicted.add_all(pass.contradicted)
}

// Adds a ground for each class that has a retracted cell, and returns their positions by leader.
fn Holds.add_grounds(
  edit self,
  pass: Chase,
  held: Map<Cell, Size>,
  dataset: Dataset,
) -> Map<Cell, Size> {
  leaders = pass.classes.leaders
  var positions = Map<Cell, Size>()
  for leader in Set.of(pass.retracted.map(cell => leaders[cell])) {
    positions[leader] = @grounds.size
    @grounds.push(Ground {})
  }

  for link in pass.links {
    position = positions.get(leaders[link.a]) else continue

    // A later pass may not make the same copy, so the link goes to the original.
    @grounds[position].links.push(Link { ..link, b: dataset.original(link.b) })
  }

  for asker in pass.askers {
    position = positions.get(leaders[asker.cell]) else continue
    @askers.get_or_insert(position, []).push(asker)
  }

  for cell, earlier in held {
    position = positions.get(leaders[cell]) else continue
    if not pass.classes.has_clash(cell) { @grounds[position].earlier.add(earlier) }
  }

  positions
}

// The contradictions are the clashing classes of the same pass that fills the blanks. That's why no
// two of them share a cell, and none has a cell that was filled or that filled another.
fn finish(take dataset: Dataset, take pass: Chase) -> Repair {
  proved require pass.is_current(dataset)
  proved require every cell in 0..pass.readings.size {
    pass.is_in_dispute(cell) == pass.classes.clashes(cell)
  }

  disputes = Set.of(pass.classes.leaders.filter(leader => pass.classes.has_clash(leader)))
  contradictions = evidence.contradictions(disputes, pass, dataset)
  Repair { evidence: Evidence(pass, dataset), dataset, pass, contradictions, disputes }
}
