// One pass of the repair: applies the rules until nothing changes. Database theory calls this the
// chase.
import ./askers { AskLog, Asker }
import ./classes { Cell, Classes, Reading }
import ./dataset { Dataset, Link, Match, Place, PlaceholderKey, RecordId }
import ./matcher { Matcher, View }
import ./needs { NeededCell, Shortfall, Tracker }
import ./rules { Column, Equation, Need, Rule, asking_columns, compared_columns }
import ./snapshot { Snapshot }
import ./values { Value }

// What earlier passes have found out.
pub data Hindsight {
  // These cells, and those that get linked to them, count as disputed once they have a value.
  // From the start, a blank among these equals no other cell in a condition.
  held: Set<Cell> = Set(),
  // The needed cells that a held cell still asks for its value.
  contradicted: Set<NeededCell> = Set(),
  // These placeholders aren't made until the rules have nothing else to do.
  deferred: Set<PlaceholderKey> = Set(),
  // Links to make whether or not a rule still does.
  reinstated: List<Link> = [],
}

pub type Chase {
  pub readonly classes: Classes = Classes(),
  // What each cell read when the last round ended. The rules match on these, and not on what the
  // round has done so far, so that the order of the rules and the rows within a round is moot.
  pub readonly readings: List<Reading> = [],
  pub readonly links: List<Link> = [],
  pub readonly placeholders: Set<RecordId> = Set(),
  // Cells that were disputed after they'd been filled, or may have asked a record for their value,
  // or may have been taken as equal to another blank. The pass stops at the first round that has
  // any, since that may have had consequences.
  pub readonly retracted: List<Cell> = [],
  // If the pass stopped early, these asked for a value that was in dispute by then.
  pub readonly askers: List<Asker> = [],
  // The needed cells that ended in a clash, and those that were in dispute without one.
  pub readonly contradicted: Set<NeededCell> = Set(),
  pub readonly cleared: Set<NeededCell> = Set(),
  pub readonly held: Set<Cell>,
  // The rules that need records go one at a time, and not all against the same readings. That makes
  // fewer placeholders, but in a dispute the rule that's first would have the only say.
  pub readonly takes_turns: Bool = false,
  // This is emptied once the rules have nothing else to do.
  pub readonly deferred: Set<PlaceholderKey>,
  // The shortfalls that wait for a deferred placeholder, each with its tracker's position.
  waiting: List<(Size, Shortfall)> = [],
  // The columns whose values may have been asked of a needed record by now.
  asking: Set<Column> = Set(),
  // The columns in which a condition may take two blanks as equal.
  compared: Set<Column>,
  // Each cell that was in dispute, and so asked for nothing, with the placeholder's cell for it.
  left_out: List<Link> = [],
  // The cells that this round may have changed.
  touched: List<Cell> = [],
  // Each record, once when it arrives and again after each round that changes it.
  news: List<RecordId> = [],
  settled_count: Size = 0,
}
  // A reading is only out of date until the round ends.
  claim @readings.size == @classes.given.size
  claim every cell, reading in @readings { reading == @classes.reads(cell) or @touched.has(cell) }

  // A held cell never reads as a value, so it has none to take back.
  claim every cell, reading in @readings {
    if @held.has(cell) { @classes.is_held_back(cell) and reading is not :known(_) }
  }
  claim every cell in 0..@readings.size {
    if @classes.is_held_back(cell) {
      any other in @held { @classes.are_linked(cell, other) }
    }
  }
  claim every cell in @retracted { cell < @readings.size and not @held.has(cell) }

  // The classes are just what the links connect.
  claim @links.size + @classes.class_count() == @readings.size
  claim every link in @links { @classes.are_linked(link.a, link.b) }
  claim every cells: Set<Cell> {
    if no_link_leaves(cells, @links) {
      every cell, leader in @classes.leaders { cells.has(cell) == cells.has(leader) }
    }
  }

pub spec fn no_link_leaves(cells: Set<Cell>, links: [Link]) -> Bool {
  every link in links { cells.has(link.a) == cells.has(link.b) }
}

// No link is lost, and only a new link touches a cell.
spec fn Chase.goes_on_from(self, earlier: Chase) -> Bool {
  @links.size > earlier.links.size
    or (@links.size == earlier.links.size and @touched.size <= earlier.touched.size)
}

// The pass has every cell of the dataset, and its readings are up to date.
pub spec fn Chase.is_current(self, dataset: Dataset) -> Bool {
  @classes.given == dataset.given
    and every cell, reading in @readings { reading == @classes.reads(cell) }
}

type EquatingRule { rule: Size, matcher: Matcher, equations: List<Equation> }

pub fn Chase.snapshot(self, dataset: Dataset) -> Snapshot {
  Snapshot { dataset, readings: @readings, classes: @classes, held: @held }
}

pub fn Chase.is_in_dispute(self, cell: Cell) -> Bool {
  @readings.get(cell) is some(:disputed(_) | :contested(_))
}

pub fn Chase.has_dispute(self) -> Bool {
  @readings.any(reading => reading is :disputed(_) | :contested(_))
}

fn Chase.is_compared_unknown(self, cell: Cell, dataset: Dataset) -> Bool {
  @readings[cell] is :unknown(_) and dataset.is_in(cell, @compared)
}

// Returns those of the cells that read the same as another of them.
fn Chase.with_equals(self, cells: [Cell]) -> List<Cell> {
  claim every cell in result { cell < @readings.size and cells.has(cell) }

  var counts = Map<Reading, Int>()
  for cell in cells { counts.increment(@readings[cell]) }
  cells.filter(cell => counts[@readings[cell]] > 1)
}

// Returns the held blanks that aren't in dispute, and that a condition might otherwise have found
// equal to another.
pub fn Chase.kept_apart(self, dataset: Dataset) -> List<Cell> {
  claim every cell in result { @held.has(cell) }

  if not @held.any(cell => @is_compared_unknown(cell, dataset)) { return [] }
  cells = List<Cell>.filled_by(@readings.size, cell => cell)
  @with_equals(cells.filter(cell => @is_compared_unknown(cell, dataset)))
    .filter(cell => @held.has(cell))
}

// Returns the placeholders that had a value taken back. It leaves out any that's asked for an
// unknown, since a shortfall that goes by an unknown's leader can't be kept waiting.
pub fn Chase.culprits(self, dataset: Dataset) -> Set<PlaceholderKey> {
  Set.of(@retracted.filter_map(cell => {
    :slot(id, _) = dataset.places[cell] else return none
    :placeholder(key) = dataset.records[id].origin else return none
    if key.asked.any(column => column is some(:unknown(_))) { none } else { key }
  }))
}

// Returns whether this pass leaves an earlier pass's asker out of its disputes. That doesn't count
// if it makes the same placeholder, and finds nothing wrong there.
pub fn Chase.overlooks(self, asker: Asker, dataset: Dataset) -> Bool {
  is_made = dataset.places[asker.target] is :slot(id, _) and @placeholders.has(id)
  not @is_in_dispute(asker.cell) and (@is_in_dispute(asker.target) or not is_made)
}

pub proof fn Chase.disputes_are_clashes(self, dataset: Dataset) {
  require @is_current(dataset)
  require every cell in @held { not @is_in_dispute(cell) or @classes.clashes(cell) }
  claim every cell in 0..@readings.size { @is_in_dispute(cell) == @classes.clashes(cell) }

  prove every cell in 0..@readings.size {
    every other in @held {
      if @classes.are_linked(cell, other) and @is_in_dispute(cell) { @classes.clashes(cell) }
    }
  }
}

// Each round makes a new cell, admits a placeholder or joins two classes, so a pass can't go in a
// circle. But it may make placeholders until memory runs out, unless `termination.find_runaway`
// finds nothing in the rules.
pub fn run(
  rules: [Rule],
  edit dataset: Dataset,
  hindsight: Hindsight = Hindsight {},
  is_first: Bool = true,
) -> Chase {
  claim is_first or not result.takes_turns
  claim terminates
  claim dataset.given.size >= old dataset.given.size
  claim dataset.tables == old dataset.tables and identical(result.held, hindsight.held)
  claim if result.retracted.is_empty() { result.is_current(dataset) }
  claim every cell in result.retracted {
    cell < dataset.given.size and not hindsight.held.has(cell)
  }

  var equating = List<EquatingRule>()
  for position, rule in rules {
    if rule.conclusion is :equate(equations) {
      equating.push(EquatingRule { rule: position, matcher: Matcher(rule), equations })
    }
  }

  var chase = Chase {
    held: hindsight.held,
    deferred: hindsight.deferred,
    compared: compared_columns(rules),
    news: List.filled_by(dataset.input_count, record => record),
  }

  chase.admit_new_cells(dataset)
  chase.settle(edit equating, edit dataset)

  // Everything is settled before each turn makes its placeholders, since an existing record may
  // meet a rule once its blanks are filled.
  chase.asking = asking_columns(rules)
  var trackers = needs.trackers(rules, hindsight.contradicted), log = AskLog(rules.size)
  chase.takes_turns = is_first and trackers.size > 1 and not chase.has_dispute()
  turn_size = if chase.takes_turns { 1 } else { max(trackers.size, 1) }
  loop {
    invariant chase.classes.given == dataset.given and identical(chase.held, hindsight.held)
    decreases (
      Size.largest() - chase.placeholders.size,
      chase.deferred.size,
      Size.largest() - chase.links.size,
    )

    count_before = chase.placeholders.size
    for first in 0..trackers.size by turn_size {
      if not chase.retracted.is_empty() { break }
      chase.meet_needs(edit trackers[first..first + turn_size], edit log, edit dataset)
      chase.settle(edit equating, edit dataset)
    }

    if not chase.retracted.is_empty() {
      chase.complete_disputes(trackers, log, dataset)
      return chase
    }

    if chase.placeholders.size > count_before { continue }
    if not chase.deferred.is_empty() {
      chase.deferred.clear()
      continue
    }

    // These links come last, so that a cell has done all its asking before it's in a clash.
    link_count = chase.links.size
    for link in hindsight.reinstated { chase.link(link.a, link.b, link.cause) }
    chase.tie_in_askers(trackers, log, dataset)
    if chase.links.size == link_count { chase.tie_in_left_out(dataset) }
    if chase.links.size == link_count { return chase }
    chase.settle(edit equating, edit dataset)
  }
}

fn Chase.admit_new_cells(edit self, dataset: Dataset) {
  proved require @classes.given.is_prefix_of(dataset.given)
  claim @classes.given == dataset.given

  for cell in @readings.size..dataset.given.size {
    invariant @classes.given == dataset.given[..cell]

    @classes.add(dataset.given[cell], @held.has(cell))
    @readings.push(@classes.reading(cell))
  }
}

// Applies the rules that equate cells, in rounds, until a round changes nothing.
fn Chase.settle(edit self, edit rules: List<EquatingRule>, edit dataset: Dataset) {
  proved require @classes.given == dataset.given
  claim @classes.given == dataset.given and @goes_on_from(old self)

  while @settled_count < @news.size and @retracted.is_empty() {
    decreases (Size.largest() - @links.size, @touched.size, @news.size - @settled_count)

    round = copy @news[@settled_count..]
    @settled_count = @news.size
    spec before = self
    for edit rule in rules {
      invariant @goes_on_from(before)

      for id in round {
        record = dataset.records[id]
        rule.matcher.add(id, record.table, View(record, @readings, @held))
      }

      for _ in 0..rule.matcher.waiting_count() {
        found = rule.matcher.next_matches()
        for records in take found {
          cause = Match { rule: rule.rule, records }
          for equation in rule.equations { @equate(equation, cause, edit dataset) }
        }
      }
    }

    @end_round(dataset)
  }
}

fn Chase.equate(edit self, equation: Equation, cause: Match, edit dataset: Dataset) {
  proved require @classes.given == dataset.given
  claim @classes.given == dataset.given and @goes_on_from(old self)

  cell = dataset.cell(cause, equation.field)
  match equation.term {
    :field(other) => @link(cell, dataset.cell(cause, other), cause)
    :value(value) => @carry(value, :stated(cause.rule), cell, cause, edit dataset)
  }
}

fn Chase.carry(
  edit self,
  value: Value,
  source: Place,
  target: Cell,
  cause: Match,
  edit dataset: Dataset,
) {
  proved require source is not :slot(_, _)
  proved require @classes.given == dataset.given
  claim @classes.given == dataset.given and @goes_on_from(old self)

  carrier = dataset.carrier(source, value, target)
  @admit_new_cells(dataset)
  @link(target, carrier, cause)
}

fn Chase.link(edit self, a: Cell, b: Cell, cause: Match) {
  claim @classes.given == old @classes.given and @goes_on_from(old self)

  if @classes.link(a, b, edit @touched) { @links.push(Link { a, b, cause }) }
}

fn Chase.meet_needs(edit self, edit trackers: [Tracker], edit log: AskLog, edit dataset: Dataset) {
  proved require @classes.given == dataset.given
  claim @classes.given == dataset.given
  claim @links.size >= old @links.size and @placeholders.size >= old @placeholders.size

  var shortfalls = List<(Size, Shortfall)>()
  if @deferred.is_empty() { swap(edit shortfalls, edit @waiting) }
  for position, edit tracker in trackers {
    found = tracker.catch_up(@news, @snapshot(dataset))
    for shortfall in take found { shortfalls.push((position, shortfall)) }
  }

  if not @takes_turns {
    shortfalls.sort_by(((position, shortfall)) => trackers[position].rank(shortfall, dataset))
  }

  for (position, shortfall) in shortfalls {
    placeholder = trackers[position].supply.provider(shortfall.demand) else {
      key = trackers[position].placeholder_key(shortfall, dataset)
      if @deferred.has(key) {
        @waiting.push((position, shortfall))
        continue
      }

      created = @create(trackers[position].need, shortfall, key, edit dataset)
      for edit tracker in trackers {
        if tracker.shape == key.shape { tracker.supply.note_made(shortfall.demand, created) }
      }

      created
    }

    // A record of the input may have come to meet a shortfall while it waited.
    if placeholder < dataset.input_count { continue }
    @ask(placeholder, trackers[position], shortfall, edit log, edit dataset)
  }

  @end_round(dataset)
}

// Whichever rule made the placeholder, a dispute over it has to name the cells that this match asks
// by, and the values that its own rule states.
fn Chase.ask(
  edit self,
  placeholder: RecordId,
  tracker: Tracker,
  shortfall: Shortfall,
  edit log: AskLog,
  edit dataset: Dataset,
) {
  proved require @classes.given == dataset.given
  claim @classes.given == dataset.given and @links.size >= old @links.size

  for pin in tracker.need.pins {
    :value(value) = pin.term else continue
    cell = dataset.records[placeholder].first_cell + pin.column
    @carry(value, :stated(tracker.rule), cell, shortfall.cause, edit dataset)
  }

  log.note(tracker, shortfall, placeholder, @snapshot(dataset))
}

// Links each placeholder's cell that has a clash to every cell that asked for its value.
fn Chase.tie_in_askers(edit self, trackers: [Tracker], log: AskLog, dataset: Dataset) {
  claim @classes.given == old @classes.given and @touched.is_empty()
  claim @links.size >= old @links.size

  @cleared.clear()
  for (needed_cell, has_clash) in log.outcomes(@classes) {
    if has_clash { @contradicted.add(needed_cell) } else { @cleared.add(needed_cell) }
  }

  ties = log.ties(trackers, dataset, cell => @classes.has_clash(cell))
  for tie in ties { @link(tie.a, tie.b, tie.cause) }
  @end_round(dataset)
}

// The other rules may link a placeholder's cell that was left out to a value, or to a blank of the
// input. If they've done neither, it joins the dispute that kept it blank.
fn Chase.tie_in_left_out(edit self, dataset: Dataset) {
  claim @classes.given == old @classes.given and @touched.is_empty()
  claim @links.size >= old @links.size

  ties = replace(edit @left_out, [])
  var unclaimed = Set.of(ties.map(tie => @classes.leaders[tie.b]))
  for leader in @classes.leaders[..dataset.input_cell_count()] { unclaimed.swap_remove(leader) }
  for tie in ties {
    if @classes.reading(tie.b) is :unknown(leader) and unclaimed.has(leader) {
      @link(tie.a, tie.b, tie.cause)
    }
  }

  @end_round(dataset)
}

// Completes the disputes of a pass that stops early, by linking each placeholder's cell that's in
// one to every cell that asked for its value. Those may be placeholders' cells in their turn.
fn Chase.complete_disputes(edit self, trackers: [Tracker], log: AskLog, dataset: Dataset) {
  claim @classes.given == old @classes.given

  loop {
    decreases Size.largest() - @links.size

    link_count = @links.size
    ties = log.ties(trackers, dataset, cell => @classes.reading(cell) is :disputed(_))
    for tie in ties { @link(tie.a, tie.b, tie.cause) }
    if @links.size == link_count {
      @askers = ties.map(tie => Asker { cell: tie.a, target: tie.b })
      return
    }
  }
}

fn Chase.create(
  edit self,
  need: Need,
  shortfall: Shortfall,
  key: PlaceholderKey,
  edit dataset: Dataset,
) -> RecordId {
  proved require @classes.given == dataset.given
  claim @classes.given == dataset.given
  claim @links.size >= old @links.size and @placeholders.size >= old @placeholders.size

  cause = shortfall.cause
  id = dataset.placeholder(need.table, key)
  @admit_new_cells(dataset)
  @placeholders.add(id)
  @news.push(id)
  for at, pin in need.pins {
    :field(field) = pin.term else continue
    source = dataset.cell(cause, field)
    cell = dataset.records[id].first_cell + pin.column

    // A value is copied and not linked, because many records may have asked for it, and a dispute
    // over the first of them is no concern of the others.
    if shortfall.demand[at] is some(:known(value)) {
      @carry(value, :copied(source), cell, cause, edit dataset)
    } else if shortfall.demand[at] is none and not may_breed(key, dataset) {
      @left_out.push(Link { a: source, b: cell, cause })
    } else {
      @link(source, cell, cause)
    }
  }

  id
}

// A cell that's left out is a new unknown, which `termination` doesn't count on. That's safe where
// there can only be so many such keys, but not where a placeholder's unknown leads to the next.
fn may_breed(key: PlaceholderKey, dataset: Dataset) -> Bool {
  key.asked.any(column => {
    some(:unknown(cell)) = column else return false
    dataset.places[cell] is :slot(id, _) and id >= dataset.input_count
  })
}

// Returns the blanks that this round has put in dispute, and that a condition may already have
// found equal to another.
fn Chase.newly_parted(self, dataset: Dataset) -> List<Cell> {
  claim every cell in result { cell < @readings.size and not @held.has(cell) }

  blanks = @touched.filter(cell => {
    @classes.reading(cell) is :disputed(_) and @is_compared_unknown(cell, dataset)
  })

  @with_equals(Set.of(blanks).keys().filter(cell => not @held.has(cell)))
}

fn Chase.end_round(edit self, dataset: Dataset) {
  claim @touched.is_empty()
  claim if (old @touched).is_empty() { @news.size == old @news.size }

  var changed = List<RecordId>()
  blanks = @newly_parted(dataset)
  touched = replace(edit @touched, [])
  for at, cell in touched {
    invariant every other, reading in @readings {
      reading == @classes.reads(other) or touched[at..].has(other)
    }

    reading = @classes.reading(cell)
    if reading == @readings[cell] { continue }
    if @readings[cell] is :known(_)
        and (dataset.given[cell] is none or dataset.is_in(cell, @asking)) {
      @retracted.push(cell)
    }

    @readings[cell] = reading

    // A reinstated link may reach a placeholder that only an earlier pass made.
    :slot(record, _) = dataset.places[cell] else continue
    if record < dataset.input_count or @placeholders.has(record) { changed.push(record) }
  }

  @retracted.append(blanks)
  changed.sort()
  changed.dedup()
  @news.append(changed)
}
