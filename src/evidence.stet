// Works out from a pass's links why each blank was filled, and how clashing values came together.
import ./chase { Chase, no_link_leaves }
import ./classes { Cell }
import ./dataset { Dataset, Link, Match }
import ./values { Value }

// `cause` equated `cell` with `neighbor`.
pub data Step { cell: Cell, neighbor: Cell, cause: Match }

pub spec fn Step.is_among(self, links: [Link]) -> Bool {
  any link in links {
    link.cause == @cause
      and ((link.a == @cell and link.b == @neighbor) or (link.a == @neighbor and link.b == @cell))
  }
}

// `step.neighbor` had the value first, and `source` is the input cell or the rule that gave it.
pub data Reason { step: Step, source: Cell }

// One cell of a contradiction, which is `step.cell`.
pub data Party { step: Step, value: Value? }

// Every cell of a class that has different values in it. Their steps connect them all.
pub data Contradiction { parties: List<Party> }

pub spec fn Contradiction.lists(self, cell: Int) -> Bool {
  any party in @parties { party.step.cell == cell }
}

// It lists each cell that's linked to `member` once, with its own value, and no other cell. Only a
// copy may be left out.
pub spec fn Contradiction.is_class_of(self, member: Cell, chase: Chase, dataset: Dataset) -> Bool {
  @parties.all_distinct(party => party.step.cell)
    and (every party in @parties {
      chase.classes.are_linked(party.step.cell, member)
        and dataset.given.get(party.step.cell) == some(party.value)
    })
    and every cell, place in dataset.places {
      if chase.classes.are_linked(cell, member) { @lists(cell) or place is :copied(_) }
    }
}

pub type Evidence { pub readonly reasons: Map<Cell, Reason> = Map() }

// Each reason is a link, to its source or to a cell with an earlier reason that names the same
// source. So following reasons ends at that source, and never goes in a circle.
pub spec fn Evidence.leads_to_sources(self, chase: Chase, dataset: Dataset) -> Bool {
  every at in 0..@reasons.size {
    reason = @reasons.value_at(at)
    next = dataset.original(reason.step.neighbor)
    reason.step.cell == @reasons.key_at(at)
      and reason.step.is_among(chase.links)
      and dataset.given.get(reason.source) is some(some(_))
      and (next == reason.source or any earlier in 0..at {
        @reasons.key_at(earlier) == next and @reasons.value_at(earlier).source == reason.source
      })
  }
}

// The positions of some of the links, by the cells at their ends.
type Ends { links: Map<Cell, List<Size>> = Map() }

spec fn Ends.has(self, cell: Cell, position: Int) -> Bool {
  @links.get(cell) is some(positions) and any each in positions { each == position }
}

spec fn Ends.are_of(self, links: [Link]) -> Bool {
  every cell, positions in @links {
    every position in positions {
      position < links.size and (links[position].a == cell or links[position].b == cell)
    }
  }
}

spec fn Ends.cover_class(self, cell: Cell, chase: Chase) -> Bool {
  every position, link in chase.links {
    if chase.classes.are_linked(link.a, cell) { @has(link.a, position) and @has(link.b, position) }
  }
}

fn Ends.add(edit self, position: Size, links: [Link]) {
  require position < links.size
  proved require @are_of(links)
  claim @are_of(links) and @has(links[position].a, position) and @has(links[position].b, position)
  claim every cell: Cell {
    every other in 0..links.size { @has(cell, other) or not (old self).has(cell, other) }
  }

  @links.get_or_insert(links[position].a, []).push(position)
  @links.get_or_insert(links[position].b, []).push(position)
}

// Returns a step for each other cell that's connected to `start`, nearest first, and each leading
// toward `start`.
fn Ends.steps_toward(self, start: Cell, chase: Chase) -> List<Step> {
  require start < chase.readings.size
  proved require @are_of(chase.links)
  claim result.all_distinct(step => step.cell) and (result.is_empty() or @links.has(start))
  claim every step in result {
    step.cell != start and chase.classes.are_linked(step.cell, start) and step.is_among(chase.links)
  }

  claim if @cover_class(start, chase) and @links.has(start) {
    every cell in 0..chase.readings.size {
      if chase.classes.are_linked(cell, start) {
        cell == start or any step in result { step.cell == cell }
      }
    }
  }

  if not @links.has(start) { return [] }
  var steps = List<Step>(), reached = Set.of([start]), done = 0
  while done < reached.size {
    invariant 0 <= done <= reached.size
      and reached.size == steps.size + 1
      and reached.key_at(0) == start
    invariant every at, step in steps { reached.key_at(at + 1) == step.cell }
    invariant every cell in reached { chase.classes.are_linked(cell, start) }
    invariant every step in steps { step.is_among(chase.links) }
    invariant every at in 0..done {
      every position, link in chase.links {
        if @has(reached.key_at(at), position) { reached.has(link.a) and reached.has(link.b) }
      }
    }

    decreases chase.readings.size - done

    proof pigeonhole_in_range(reached.keys(), cell => cell, 0, chase.readings.size)
    cell = reached.key_at(done)
    spec earlier = reached
    for at, position in @links[cell] {
      invariant reached.size == steps.size + 1 and earlier.size <= reached.size
      invariant every index in 0..earlier.size { reached.key_at(index) == earlier.key_at(index) }
      invariant every each in earlier { reached.has(each) }
      invariant every index, step in steps { reached.key_at(index + 1) == step.cell }
      invariant every each in reached { chase.classes.are_linked(each, start) }
      invariant every step in steps { step.is_among(chase.links) }
      invariant every seen in @links[cell][..at] {
        reached.has(chase.links[seen].a) and reached.has(chase.links[seen].b)
      }

      link = chase.links[position]
      other = if link.a == cell { link.b } else { link.a }
      if reached.add(other) {
        steps.push(Step { cell: other, neighbor: cell, cause: link.cause })
      }
    }

    done += 1
  }

  prove every cell in reached {
    cell == start or any step in steps { step.cell == cell }
  }

  prove if @cover_class(start, chase) { no_link_leaves(reached, chase.links) }
  prove if @cover_class(start, chase) {
    every cell, leader in chase.classes.leaders { reached.has(cell) == reached.has(leader) }
  }

  steps
}

// Replays the links in the order that they were made. The shortest way to a value wouldn't do,
// since it may use a link that was only made because the blank had been filled.
pub fn Evidence.new(chase: Chase, dataset: Dataset) -> Evidence {
  claim result.leads_to_sources(chase, dataset)

  var evidence = Evidence {}, between_blanks = Ends {}
  for position, link in chase.links {
    (blank, giver) = match (evidence.source(link.a, dataset), evidence.source(link.b, dataset)) {
      (none, some(_)) => (link.a, link.b)
      (some(_), none) => (link.b, link.a)
      (some(_), some(_)) => continue
      (none, none) => {
        between_blanks.add(position, chase.links)
        continue
      }
    }

    evidence.add(Step { cell: blank, neighbor: giver, cause: link.cause }, chase, dataset)
    for step in between_blanks.steps_toward(blank, chase) { evidence.add(step, chase, dataset) }
  }

  evidence
}

fn Evidence.add(edit self, step: Step, chase: Chase, dataset: Dataset) {
  proved require @leads_to_sources(chase, dataset) and step.is_among(chase.links)
  claim @leads_to_sources(chase, dataset)

  source = @source(step.neighbor, dataset) else panic("the neighbor had the value first")
  _ = @reasons.get_or_insert(step.cell, Reason { step, source })
}

// Returns where the first value to reach a cell came from, if any has.
fn Evidence.source(self, cell: Cell, dataset: Dataset) -> Cell? {
  original = dataset.original(cell)
  if dataset.given[original] is none { @reasons.get(original)?.source } else { original }
}

// Describes the classes that these cells lead, which all have to have a clash, in the same order.
pub fn contradictions(leaders: Set<Cell>, chase: Chase, dataset: Dataset) -> List<Contradiction> {
  claim result.size == leaders.size
  claim every at, found in result { found.is_class_of(leaders.key_at(at), chase, dataset) }

  var ends = Ends {}, first_values = Map<Cell, Cell>()
  for position, link in chase.links {
    invariant ends.are_of(chase.links)
    invariant every done, earlier in chase.links[..position] {
      if leaders.has(chase.classes.leaders[earlier.a]) {
        ends.has(earlier.a, done) and ends.has(earlier.b, done)
      }
    }

    invariant every leader, first in first_values { chase.classes.leaders.get(first) == leader }

    leader = chase.classes.leaders[link.a]
    if not leaders.has(leader) { continue }
    ends.add(position, chase.links)
    for cell in [link.a, link.b] {
      if dataset.given[cell] is none { continue }
      edit first = first_values.get_or_insert(leader, cell)
      first = min(first, cell)
    }
  }

  leaders.map(leader => ends.contradiction(first_values[leader], chase, dataset))
}

fn Ends.contradiction(self, start: Cell, chase: Chase, dataset: Dataset) -> Contradiction {
  proved require @are_of(chase.links) and @cover_class(start, chase)
  claim result.is_class_of(start, chase, dataset)

  var steps = @steps_toward(start, chase)
  steps.insert(0, Step { cell: start, neighbor: steps[0].cell, cause: steps[0].cause })
  prove steps.all_distinct(step => step.cell)
  prove every step in steps { chase.classes.are_linked(step.cell, start) }
  prove every cell in 0..chase.readings.size {
    if chase.classes.are_linked(cell, start) {
      any step in steps { step.cell == cell }
    }
  }

  // A copy isn't listed, since its original is. But it points to a placeholder that was asked for a
  // value, and stepping toward that shows each cell that asked with the rule that it asked by.
  if steps.first_where(step => dataset.is_copy(step.cell)) is some(first_copy) {
    toward = Map.of(@steps_toward(first_copy.cell, chase), step => (step.cell, step))
    listed = steps.filter(step => not dataset.is_copy(step.cell))
    prove listed.all_distinct(step => step.cell)
    steps = listed.map(step => toward[step.cell])
    prove every at, step in listed { steps[at].cell == step.cell }
  }

  prove steps.all_distinct(step => step.cell)
  prove every cell, place in dataset.places {
    if chase.classes.are_linked(cell, start) and place is not :copied(_) {
      any step in steps { step.cell == cell }
    }
  }

  Contradiction { parties: steps.map(step => Party { step, value: dataset.given[step.cell] }) }
}
