// Works out from a pass's links why each blank was filled, and how clashing values came together.
import ./chase { Chase }
import ./classes { Cell }
import ./dataset { Dataset, Link, Match }
import ./values { Value }

// `cause` equated `cell` with `neighbor`.
pub data Step { cell: Cell, neighbor: Cell, cause: Match }

// `step.neighbor` had the value first, and `source` is the input cell or the rule that gave it.
pub data Reason { step: Step, source: Cell }

// One cell of a contradiction, which is `step.cell`.
pub data Party { step: Step, value: Value? }

// Every cell of a class that has different values in it. Their steps connect them all.
pub data Contradiction { parties: List<Party> }

pub type Evidence { pub readonly reasons: Map<Cell, Reason> = Map() }

// The positions of some of the links, by the cells at their ends.
type Ends { links: Map<Cell, List<Size>> = Map() }

fn Ends.add(edit self, position: Size, link: Link) {
  for cell in [link.a, link.b] { @links.get_or_insert(cell, []).push(position) }
}

// Returns a step for each other cell that's connected to `start`, nearest first, and each leading
// toward `start`. A link always joins two classes, so the links have no cycles.
fn Ends.steps_toward(self, start: Cell, links: [Link]) -> List<Step> {
  var steps = List<Step>(), cell = start, previous = start, done = 0
  loop {
    if @links.get(cell) is some(positions) {
      for position in positions {
        link = links[position]
        other = if link.a == cell { link.b } else { link.a }
        if other != previous {
          steps.push(Step { cell: other, neighbor: cell, cause: link.cause })
        }
      }
    }

    if done == steps.size { return steps }
    (cell, previous) = (steps[done].cell, steps[done].neighbor)
    done += 1
  }
}

// Replays the links in the order that they were made. The shortest way to a value wouldn't do,
// since it may use a link that was only made because the blank had been filled.
pub fn Evidence.new(chase: Chase, dataset: Dataset) -> Evidence {
  var evidence = Evidence {}, between_blanks = Ends {}
  for position, link in chase.links {
    (blank, giver, source) = match (
      evidence.source(link.a, dataset),
      evidence.source(link.b, dataset),
    ) {
      (none, some(source)) => (link.a, link.b, source)
      (some(source), none) => (link.b, link.a, source)
      (some(_), some(_)) => continue
      (none, none) => {
        between_blanks.add(position, link)
        continue
      }
    }

    evidence.reasons[blank] = Reason {
      step: Step { cell: blank, neighbor: giver, cause: link.cause },
      source,
    }

    for step in between_blanks.steps_toward(blank, chase.links) {
      evidence.reasons[step.cell] = Reason { step, source }
    }
  }

  evidence
}

// Returns where the first value to reach a cell came from, if any has.
fn Evidence.source(self, cell: Cell, dataset: Dataset) -> Cell? {
  original = if dataset.places[cell] is :copied(from_cell) { from_cell } else { cell }
  if dataset.given[original] is none { @reasons.get(original)?.source } else { original }
}

// Describes the classes that these cells lead, which all have to have a clash, in the same order.
pub fn contradictions(leaders: Set<Cell>, chase: Chase, dataset: Dataset) -> List<Contradiction> {
  var ends = Ends {}, first_values = Map<Cell, Cell>()
  for position, link in chase.links {
    leader = chase.classes.leaders[link.a]
    if not leaders.has(leader) { continue }
    ends.add(position, link)
    for cell in [link.a, link.b] {
      if dataset.given[cell] is none { continue }
      edit first = first_values.get_or_insert(leader, cell)
      first = min(first, cell)
    }
  }

  leaders.map(leader => {
    start = first_values[leader]
    var steps = ends.steps_toward(start, chase.links)
    steps.insert(0, Step { cell: start, neighbor: steps[0].cell, cause: steps[0].cause })

    // A copy isn't listed, since its original is. But it marks a placeholder that was asked for a
    // value, and stepping toward that shows each cell that asked with the rule that it asked by.
    if steps.first_where(step => dataset.is_copy(step.cell)) is some(first_copy) {
      toward = Map.of(ends.steps_toward(first_copy.cell, chase.links), step => (step.cell, step))
      steps = steps.filter(step => not dataset.is_copy(step.cell)).map(step => toward[step.cell])
    }

    Contradiction { parties: steps.map(step => Party { step, value: dataset.given[step.cell] }) }
  })
}
