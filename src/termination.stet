// Finds rules that could go on creating placeholders for ever, as "everyone's boss is on the staff"
// does: the placeholder for a boss has an unknown boss, who needs a placeholder, and so on.
//
// The test is known as weak acyclicity. It follows unknowns from column to column, and looks for a
// cycle on which an unknown causes a new one. Known values can't keep such a cycle going, since
// rules never make up a value.
import graph
import ./rules { Column, Field, Rule }

// `rule` creates a placeholder for an unknown in `cause`, which can lead to a new unknown there.
pub data Runaway { rule: Size, cause: Column }

pub fn find_runaway(all: [Rule], column_counts: [Size]) -> Runaway? {
  var successors = Map<Column, List<Column>>(), inventions = List<(Runaway, Column)>()
  for position, rule in all {
    :exists(need) = rule.conclusion else continue
    for pin in need.pins {
      :field(source) = pin.term else continue
      if is_always_known(rule, source) { continue }

      cause = Column { table: rule.tables[source.variable], column: source.column }
      for column in 0..column_counts[need.table] {
        target = Column { table: need.table, column }
        is_invented = not need.pins.any(other => other.column == column)
        if is_invented or column == pin.column { successors.get_or_insert(cause, []).push(target) }
        if is_invented { inventions.push((Runaway { rule: position, cause }, target)) }
      }
    }
  }

  for (runaway, invented) in inventions {
    reached = graph.reachable([invented], column => successors.get(column) else [])
    if reached.has(runaway.cause) { return runaway }
  }

  none
}

fn is_always_known(rule: Rule, field: Field) -> Bool {
  // Comparing two fields for equality is the one condition that an unknown can meet.
  rule.conditions.any(
    condition => condition is not :equal(_, :field(_)) and condition.fields().has(field)
  )
}
