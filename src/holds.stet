// Carries what one pass finds out about disputes into the next.
//
// A blank may be filled, lead to other fills, and only then turn out to be disputed. Keeping those
// consequences would be choosing the value that came first. So the blank is held, which keeps it
// unfilled, and the chase starts again. The same goes for linked blanks that a condition may have
// taken as equal before their dispute.
//
// Holding one cell may clear up disputes that were among its consequences, so a hold can also be
// released. And it may hide its own dispute, whose links are then reinstated: every later pass
// makes them, whether or not a rule still does. `Holds.revise` has the steps in order.
part of repair

// What put a class in dispute in one pass. If it had no clash of its own, it was disputed because
// of its held cells, and `earlier` has the positions of all their grounds. Taking just one would
// let the order of the rows choose. With those grounds' links, its own always make a clash.
type Ground { links: List<Link> = [], earlier: Set<Size> = Set() }

// The ways in which a whole pass can fail to bear out a hold.
type DoubtKind =
  | idle   // The cell's class has a value but no clash, so only a hold keeps it in dispute.
  | apart  // The blank has no value, and only its hold keeps a condition from matching it.

type Doubt { kind: DoubtKind, cells: List<Cell> }

// `held` has each held cell's position in `grounds`.
type Holds {
  held: Map<Cell, Size> = Map(),
  grounds: List<Ground> = [],
  // The positions whose links every pass makes again.
  reinstated: Set<Size> = Set(),
  // The cells that asked a placeholder in each ground, until it's reinstated for their sake.
  askers: Map<Size, List<Asker>> = Map(),
  // The needed cells that the held cells go on asking.
  contradicted: Set<NeededCell> = Set(),
  // The cells that have been held, and those whose grounds have been reinstated.
  ever_held: Set<Cell> = Set(),
  ever_reinstated: Set<Cell> = Set(),
  // The kinds of hold that have been released since either of those sets last grew.
  released: Set<DoubtKind> = Set(),
  // The placeholders that `hear_out` has made wait.
  ever_deferred: Set<PlaceholderKey> = Set(),
}
  claim every cell, _ in @held { @ever_held.has(cell) }
  claim every cell in @ever_reinstated { @ever_held.has(cell) }

// Revises the holds by what a pass found, and returns whether that calls for another pass. Only the
// first step that applies is taken, since it may change what the later ones would see.
fn Holds.revise(edit self, pass: Chase, rules: [Rule], edit dataset: Dataset) -> Bool {
  proved require every cell: Cell { pass.held.has(cell) == @held.has(cell) }
  proved require every cell in pass.retracted { cell < dataset.given.size }
  proved require @are_among(dataset.given.size)
  claim @are_among(dataset.given.size)
  claim dataset.tables == old dataset.tables and dataset.given.size >= old dataset.given.size
  claim if result { @have_moved_on_from(old self) }

  // The last pass took nothing back, and has a clash wherever a held cell is in dispute.
  claim result or (pass.retracted.is_empty() and identical(dataset, old dataset))
  claim result
    or every cell in pass.held { not pass.is_in_dispute(cell) or pass.classes.clashes(cell) }

  // 1. Hold the cells that were disputed too late. The pass stopped there, so it can't show that
  // anything else is out of dispute.
  if not pass.retracted.is_empty() {
    @hear_out(pass, rules, edit dataset)
    @hold_retracted(pass, dataset)
    return true
  }

  // 2. Stop held cells from giving their values to placeholders that are no longer in dispute.
  if @contradicted.has_any(pass.cleared) {
    @contradicted = @contradicted.difference(pass.cleared)
    return true
  }

  // 3. Deal with the holds that the pass doesn't bear out, so that every dispute ends as a clash.
  if @next_doubt(pass, dataset) is some(doubt) {
    @release_or_reinstate(doubt, pass)
    return true
  }

  // 4. The disputes that are left stand, so bring back any cell that their holds kept from asking.
  @reinstate_overlooked(pass, dataset)
}

// Idle holds come first. Blanks that are apart are only released once nothing is idle, so that
// neither kind is reinstated for a dispute of the other's making. But if they've been released and
// have come back, they don't wait again.
fn Holds.next_doubt(self, pass: Chase, dataset: Dataset) -> Doubt? {
  claim if result is some(doubt) { not doubt.cells.is_empty() }
  claim if result is none {
    every cell, _ in @held { not pass.is_in_dispute(cell) or pass.classes.clashes(cell) }
  }

  idle = @held.keys().filter(cell => pass.is_in_dispute(cell) and not pass.classes.has_clash(cell))
  apart = pass.kept_apart(dataset)
  if not apart.is_empty() and (idle.is_empty() or @released.has(:apart)) {
    return Doubt { kind: :apart, cells: apart }
  }

  if idle.is_empty() { none } else { Doubt { kind: :idle, cells: idle } }
}

// A hold that's in doubt is released, since its dispute may have cleared up. But a blank whose
// value or whose being equal leads to its own dispute is held again as soon as it's released. So if
// no new cell has been held or reinstated since the last release, the dispute is reinstated
// instead.
fn Holds.release_or_reinstate(edit self, doubt: Doubt, pass: Chase) {
  proved require not doubt.cells.is_empty()
  claim @have_moved_on_from(old self)

  if @released.has(doubt.kind) {
    @reinstate(doubt.cells)
    return
  }

  @released.add(doubt.kind)
  match doubt.kind {
    :idle => @release(doubt.cells)
    // The other holds that have no value go too, since they may only be waiting for these links.
    :apart => @release(@held.keys().filter(cell => not pass.is_in_dispute(cell)))
  }
}

// Each revision improves one of these counts, and leaves those before it as they were.
spec fn Holds.have_moved_on_from(self, earlier: Holds) -> Bool {
  (@finding_count(), @released.size, @held.size, -@contradicted.size, -@askers.size)
    > (
      earlier.finding_count(),
      earlier.released.size,
      earlier.held.size,
      -earlier.contradicted.size,
      -earlier.askers.size,
    )
}

spec fn Holds.finding_count(self) -> Int { @ever_held.size + @ever_reinstated.size }

spec fn Holds.are_among(self, cell_count: Int) -> Bool {
  every cell in @ever_held { cell < cell_count }
}

proof fn Holds.are_no_more_than(self, cell_count: Size) {
  require @are_among(cell_count)

  about Holds.are_among
  claim @held.size <= cell_count
    and @ever_held.size <= cell_count
    and @ever_reinstated.size <= cell_count

  pigeonhole_in_range(@held.keys(), cell => cell, 0, cell_count)
  pigeonhole_in_range(@ever_held.keys(), cell => cell, 0, cell_count)
}

fn Holds.release(edit self, cells: [Cell]) {
  for cell in cells { @held.swap_remove(cell) }
}

// The links that disputed these cells are made again, and each becomes a clash like any other. It
// isn't proved that they always do, so that's checked here.
fn Holds.reinstate(edit self, cells: [Cell]) {
  claim @ever_reinstated.size == old @ever_reinstated.size + cells.size

  for cell in cells {
    @reinstated.add(@held[cell])
    if not @ever_reinstated.add(cell) { panic("a cell has a clash once its ground is reinstated") }
  }

  @released.clear()
}

// Reinstates the grounds that are still in dispute, in some part, but without one of their askers.
// Returns whether there were any.
fn Holds.reinstate_overlooked(edit self, pass: Chase, dataset: Dataset) -> Bool {
  claim if result { @askers.size < old @askers.size }

  count_before = @askers.size
  for position in @askers.keys() {
    stands =
      @grounds[position].links.any(link => pass.is_in_dispute(link.a) or pass.is_in_dispute(link.b))
    if stands and @askers[position].any(asker => pass.overlooks(asker, dataset)) {
      @reinstated.add(position)
      @askers.swap_remove(position)
    }
  }

  @askers.size < count_before
}

fn Holds.hindsight(self) -> Hindsight {
  claim every cell: Cell { result.held.has(cell) == @held.has(cell) }

  // This visits each ground at most once. `graph.reachable` would too, but isn't proved to end.
  var positions = copy @reinstated
  for done in 0..@grounds.size {
    if done == positions.size { break }
    positions.add_all(@grounds[positions.key_at(done)].earlier)
  }

  Hindsight {
    held: Set.of(@held.keys()),
    contradicted: @contradicted,
    reinstated: positions.keys().flat_map(position => @grounds[position].links),
  }
}

// A pass that stops at a placeholder's dispute hasn't heard from the cells that would ask later,
// and its holds may keep them from ever asking. So this tries the pass again with that placeholder
// made last, and so on for the next that stops it. Only the grounds and their askers are kept.
fn Holds.hear_out(edit self, pass: Chase, rules: [Rule], edit dataset: Dataset) {
  claim dataset.tables == old dataset.tables and dataset.given.size >= old dataset.given.size

  culprits = pass.culprits(dataset)
  if culprits.size == pass.placeholders.size or @ever_deferred.has_all(culprits) { return }

  var hindsight = @hindsight(), held = copy @held
  hindsight.deferred = culprits
  loop {
    decreases (Size.largest() - hindsight.deferred.size, Size.largest() - hindsight.held.size)

    trial = chase.run(rules, edit dataset, hindsight, is_first: false)
    positions = @add_grounds(trial, held, dataset)
    count_before = hindsight.deferred.size
    hindsight.deferred.add_all(trial.culprits(dataset))
    if hindsight.deferred.size > count_before { continue }
    if trial.deferred.is_empty() { break }

    // Some other dispute stopped it first, so that one is held for the remaining trials.
    held_count = hindsight.held.size
    hindsight.held.extend(trial.retracted)
    if hindsight.held.size == held_count { break }
    for cell in trial.retracted { held[cell] = positions[trial.classes.leaders[cell]] }
  }

  @ever_deferred.add_all(hindsight.deferred)
}

fn Holds.hold_retracted(edit self, pass: Chase, dataset: Dataset) {
  proved require not pass.retracted.is_empty() and not @held.has(pass.retracted[0])
  claim @held.size > old @held.size and @ever_held.size >= old @ever_held.size
  claim @ever_held.size > old @ever_held.size or @released.size == old @released.size
  claim every cell in @ever_held { (old @ever_held).has(cell) or pass.retracted.has(cell) }

  positions = @add_grounds(pass, @held, dataset)
  count_before = @ever_held.size
  @ever_held.extend(pass.retracted)
  if @ever_held.size > count_before { @released.clear() }
  for cell in pass.retracted { @held[cell] = positions[pass.classes.leaders[cell]] }
  @contradicted.add_all(pass.contradicted)
}

// Adds a ground for each class that has a retracted cell, and returns their positions by leader.
fn Holds.add_grounds(
  edit self,
  pass: Chase,
  held: Map<Cell, Size>,
  dataset: Dataset,
) -> Map<Cell, Size> {
  leaders = pass.classes.leaders
  var positions = Map<Cell, Size>()
  for leader in Set.of(pass.retracted.map(cell => leaders[cell])) {
    positions[leader] = @grounds.size
    @grounds.push(Ground {})
  }

  for link in pass.links {
    position = positions.get(leaders[link.a]) else continue

    // A later pass may not make the same copy, so the link goes to the original.
    @grounds[position].links.push(Link { ..link, b: dataset.original(link.b) })
  }

  for asker in pass.askers {
    position = positions.get(leaders[asker.cell]) else continue
    @askers.get_or_insert(position, []).push(asker)
  }

  for cell, earlier in held {
    position = positions.get(leaders[cell]) else continue
    if not pass.classes.has_clash(cell) { @grounds[position].earlier.add(earlier) }
  }

  positions
}
