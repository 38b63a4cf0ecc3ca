// Runs passes of the chase until one leaves no trace of a disputed value.
//
// A blank may be filled, lead to other fills, and only then turn out to be disputed. Keeping those
// consequences would be choosing the value that came first. So the blank is held, which keeps it
// unfilled, and the chase starts again. That may also clear up disputes that were themselves among
// the consequences, so holds that a whole pass finds no clash for are released.
import ./chase { Chase, Hindsight }
import ./classes { Cell }
import ./dataset { Dataset, Link }
import ./evidence { Contradiction, Evidence }
import ./needs { Request }
import ./rules { Rule, asking_columns }
import ./tables { Table }

pub data Repair {
  dataset: Dataset,
  pass: Chase,
  evidence: Evidence,
  contradictions: List<Contradiction>,
  // The position in `contradictions` for each disputed class, by its leader.
  disputes: Map<Cell, Size>,
}

// `held` has each held cell's position in `grounds`, which has the contradictions of every pass.
// `links` has what tied the held cells to each of those, by its position.
type Holds {
  held: Map<Cell, Size> = Map(),
  grounds: List<Contradiction> = [],
  links: Map<Size, List<Link>> = Map(),
  // The positions whose links every pass makes again.
  reinstated: Set<Size> = Set(),
  // The requests that the held cells go on making.
  contradicted: Set<Request> = Set(),
}

pub fn run(rules: [Rule], tables: [Table]) -> Repair {
  // The result comes from a pass in which no value had to be taken back.
  claim result.pass.retracted.is_empty()

  var dataset = Dataset(tables), holds = Holds {}, ever_held = Set<Cell>(), count_at_release = 0
  loop {
    pass = chase.run(rules, edit dataset, holds.hindsight())
    if not pass.retracted.is_empty() {
      holds.hold_retracted(pass, dataset)
      ever_held.extend(pass.retracted)
      continue
    }

    // A held cell may have given its value to a placeholder that's no longer in dispute.
    if holds.contradicted.has_any(pass.cleared) {
      holds.contradicted = holds.contradicted.difference(pass.cleared)
      continue
    }

    // A blank whose value leads to its own dispute has no clash while it's held, and is held again
    // as soon as it's released. So releasing stops once it turns up no new cell to hold.
    idle = holds.held.keys()
      .filter(cell => is_in_dispute(pass, cell) and not pass.classes.has_clash(cell))
    if idle.is_empty() { return finish(dataset, pass, holds) }
    if ever_held.size > count_at_release {
      count_at_release = ever_held.size
      for cell in idle { holds.held.swap_remove(cell) }
      continue
    }

    // Such a dispute is reported as an earlier pass found it. But one that involves a needed record
    // has to take in every cell that asks for its values, and keep them from filling any blank. So
    // its links are made again, and it becomes a clash like any other.
    involved = holds.grounds_involving_needs(idle, rules, pass, dataset)
    if involved.is_empty() { return finish(dataset, pass, holds) }
    holds.reinstated.extend(involved)
  }
}

fn Holds.hindsight(self) -> Hindsight {
  Hindsight {
    held: Set.of(@held.keys()),
    contradicted: @contradicted,
    reinstated: @reinstated.keys().flat_map(position => @links[position]),
  }
}

fn Holds.hold_retracted(edit self, pass: Chase, dataset: Dataset) {
  positions = @find_grounds(pass.retracted, pass, dataset)
  for cell in pass.retracted { @held[cell] = positions[pass.classes.leaders[cell]] }
  @contradicted.add_all(pass.contradicted)

  for link in pass.links {
    position = positions.get(pass.classes.leaders[link.a]) else continue

    // A later pass may not make the same copy, so the link goes to the original.
    b = if dataset.places[link.b] is :copied(original) { original } else { link.b }
    @links.get_or_insert(position, []).push(Link { ..link, b })
  }
}

// Returns the grounds of the idle holds that involve a needed record. That's so if a rule that
// needs one has linked any of their cells, then or now. It's also so if they keep a cell from
// asking for its value, and don't name that cell.
fn Holds.grounds_involving_needs(
  edit self,
  idle: [Cell],
  rules: [Rule],
  pass: Chase,
  dataset: Dataset,
) -> List<Size> {
  leaders = pass.classes.leaders
  var involved =
    Set.of(pass.links.filter(link => is_by_need(link, rules)).map(link => leaders[link.a]))

  reported = @find_grounds(idle, pass, dataset)
  parties = Set.of(reported.values()).keys().flat_map(position => @grounds[position].parties)
  named = Set.of(parties.map(party => party.step.cell))
  columns = asking_columns(rules)
  for cell, leader in leaders {
    if reported.has(leader) and dataset.is_in(cell, columns) and not named.has(cell) {
      involved.add(leader)
    }
  }

  Set.of(idle.map(cell => @held[cell])).keys().filter(position => {
    @links[position].any(
      link => is_by_need(link, rules)
        or involved.has(leaders[link.a])
        or involved.has(leaders[link.b])
    )
  })
}

fn is_by_need(link: Link, rules: [Rule]) -> Bool { rules[link.cause.rule].conclusion is :exists(_) }

fn is_in_dispute(pass: Chase, cell: Cell) -> Bool {
  pass.readings[cell] is :disputed(_) | :contested(_)
}

// Returns the position in `grounds` for the class of each of these disputed cells, by its leader.
// That's the class's own clash, or else the one that got a cell of it held.
fn Holds.find_grounds(edit self, cells: [Cell], pass: Chase, dataset: Dataset) -> Map<Cell, Size> {
  leaders = Set.of(cells.map(cell => pass.classes.leaders[cell]))
  clashing = leaders.filter(leader => pass.classes.has_clash(leader))
  var positions = Map<Cell, Size>()
  for offset, leader in clashing.keys() { positions[leader] = @grounds.size + offset }
  @grounds.append(evidence.contradictions(clashing, pass, dataset))

  for cell, position in @held {
    leader = pass.classes.leaders[cell]
    if leaders.has(leader) and not positions.has(leader) { positions[leader] = position }
  }

  positions
}

fn finish(take dataset: Dataset, take pass: Chase, take holds: Holds) -> Repair {
  var in_dispute = List<Cell>()
  for cell in 0..pass.readings.size {
    if is_in_dispute(pass, cell) { in_dispute.push(cell) }
  }

  grounds = holds.find_grounds(in_dispute, pass, dataset)
  var numbers = Map<Size, Size>(), disputes = Map<Cell, Size>()
  for leader, position in grounds {
    disputes[leader] = numbers.get_or_insert(position, numbers.size)
  }

  contradictions = numbers.map((position, _) => holds.grounds[position])
  Repair { evidence: Evidence(pass, dataset), dataset, pass, contradictions, disputes }
}
