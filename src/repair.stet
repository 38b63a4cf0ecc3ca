// Runs passes of the chase until one leaves no trace of a disputed value.
//
// A blank may be filled, lead to other fills, and only then turn out to be disputed. Keeping those
// consequences would be choosing the value that came first. So the blank is held, which keeps it
// unfilled, and the chase starts again. That may also clear up disputes that were themselves among
// the consequences, so holds that a whole pass finds no clash for are released.
import ./chase { Chase }
import ./classes { Cell }
import ./dataset { Dataset }
import ./evidence { Contradiction, Evidence }
import ./needs { Request }
import ./rules { Rule }
import ./tables { Table }

pub data Repair {
  dataset: Dataset,
  pass: Chase,
  evidence: Evidence,
  contradictions: List<Contradiction>,
  // The position in `contradictions` for each disputed class, by its leader.
  disputes: Map<Cell, Size>,
}

// `held` has each held cell's position in `grounds`, which has the contradictions of every pass.
type Holds { held: Map<Cell, Size> = Map(), grounds: List<Contradiction> = [] }

pub fn run(rules: [Rule], tables: [Table]) -> Repair {
  // The result comes from a pass in which no value had to be taken back.
  claim result.pass.retracted.is_empty()

  var dataset = Dataset(tables), holds = Holds {}, ever_held = Set<Cell>(), count_at_release = 0
  var contradicted = Set<Request>()
  loop {
    pass = chase.run(rules, edit dataset, Set.of(holds.held.keys()), contradicted)
    if not pass.retracted.is_empty() {
      grounds = holds.find_grounds(pass.retracted, pass, Evidence(pass, dataset), dataset)
      for cell in pass.retracted { holds.held[cell] = grounds[pass.classes.leaders[cell]] }
      ever_held.extend(pass.retracted)
      contradicted.add_all(pass.contradicted)
      continue
    }

    // A held cell may have given its value to a placeholder that's no longer in dispute.
    if contradicted.has_any(pass.cleared) {
      contradicted = contradicted.difference(pass.cleared)
      continue
    }

    // A blank whose value leads to its own dispute has no clash while it's held, and is held again
    // as soon as it's released. So releasing stops once it turns up no new cell to hold.
    idle = holds.held.keys()
      .filter(cell => is_in_dispute(pass, cell) and not pass.classes.has_clash(cell))
    if idle.is_empty() or ever_held.size == count_at_release { return finish(dataset, pass, holds) }
    count_at_release = ever_held.size
    for cell in idle { holds.held.swap_remove(cell) }
  }
}

fn is_in_dispute(pass: Chase, cell: Cell) -> Bool {
  pass.readings[cell] is :disputed(_) | :contested(_)
}

// Returns the position in `grounds` for the class of each of these disputed cells, by its leader.
// That's the class's own clash, or else the one that got a cell of it held.
fn Holds.find_grounds(
  edit self,
  cells: [Cell],
  pass: Chase,
  evidence: Evidence,
  dataset: Dataset,
) -> Map<Cell, Size> {
  leaders = Set.of(cells.map(cell => pass.classes.leaders[cell]))
  clashing = leaders.filter(leader => pass.classes.has_clash(leader))
  var positions = Map<Cell, Size>()
  for offset, leader in clashing.keys() { positions[leader] = @grounds.size + offset }
  @grounds.append(evidence.contradictions(clashing, pass, dataset))

  for cell, position in @held {
    leader = pass.classes.leaders[cell]
    if leaders.has(leader) and not positions.has(leader) { positions[leader] = position }
  }

  positions
}

fn finish(take dataset: Dataset, take pass: Chase, take holds: Holds) -> Repair {
  evidence = Evidence(pass, dataset)
  var in_dispute = List<Cell>()
  for cell in 0..pass.readings.size {
    if is_in_dispute(pass, cell) { in_dispute.push(cell) }
  }

  grounds = holds.find_grounds(in_dispute, pass, evidence, dataset)
  var numbers = Map<Size, Size>(), disputes = Map<Cell, Size>()
  for leader, position in grounds {
    disputes[leader] = numbers.get_or_insert(position, numbers.size)
  }

  contradictions = numbers.map((position, _) => holds.grounds[position])
  Repair { dataset, pass, evidence, contradictions, disputes }
}
