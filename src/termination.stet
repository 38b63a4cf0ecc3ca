// Finds rules that could go on creating placeholders for ever, as "everyone's boss is on the staff"
// does: the placeholder for a boss has an unknown boss, who needs a placeholder, and so on.
//
// The test is known as weak acyclicity. It follows unknowns from column to column, and looks for a
// cycle on which an unknown causes a new one. Known values can't keep such a cycle going, since
// rules never make up a value.
import graph
import ./rules { Column, Field, Need, Pin, Rule }

// `rule` creates a placeholder for an unknown in `cause`, which can lead to a new unknown there.
pub data Runaway { rule: Size, cause: Column }

// A rule may make a placeholder for an unknown in `from`. It has that unknown in `to`, or with
// `is_new`, a new one.
data Flow { rule: Size, from: Column, to: Column, is_new: Bool }

spec fn Flow.is_in(self, all: [Rule], column_counts: [Size]) -> Bool {
  rule = all.get(@rule) else return false
  rule.conclusion is :exists(need)
    and any pin in need.pins { @is_by(rule, need, pin, column_counts) }
}

spec fn Flow.is_by(self, rule: Rule, need: Need, pin: Pin, column_counts: [Size]) -> Bool {
  :field(source) = pin.term else return false
  may_be_unknown(rule, source)
    and rule.tables.get(source.variable) == @from.table
    and source.column == @from.column
    and need.table == @to.table
    and @to.column < (column_counts.get(@to.table) else 0)
    and if @is_new {
      every other in need.pins { other.column != @to.column }
    } else {
      pin.column == @to.column
    }
}

spec fn may_be_unknown(rule: Rule, field: Field) -> Bool {
  every condition in rule.conditions {
    match condition {
      :equal(left, term) => left != field or term is :field(_)
      :different(left, term) => left != field and term != :field(field)
      :known(left) => left != field
    }
  }
}

spec fn is_chain(path: [Flow]) -> Bool {
  path.size > 0 and every at in 1..path.size { path[at - 1].to == path[at].from }
}

pub fn find_runaway(all: [Rule], column_counts: [Size]) -> Runaway? {
  // Rules are only let through if no unknown can lead to a new one in its own column.
  claim if result is none {
    every path: List<Flow> {
      if is_chain(path)
          and path[0].is_new
          and (every flow in path { flow.is_in(all, column_counts) }) {
        path[path.size - 1].to != path[0].from
      }
    }
  }

  found = flows(all, column_counts)
  successors = successors_by(found)
  for at, flow in found {
    invariant every done in 0..at { not found[done].is_new or never_returns(found, found[done]) }

    if flow.is_new and leads_back(flow, successors, proof_only(found)) {
      return Runaway { rule: flow.rule, cause: flow.from }
    }
  }

  none
}

spec fn never_returns(all: [Flow], start: Flow) -> Bool {
  every path: List<Flow> {
    if is_chain(path) and path[0] == start and (every flow in path { all.has(flow) }) {
      path[path.size - 1].to != start.from
    }
  }
}

type Successors = Map<Column, List<Column>>

spec fn are_successors(successors: Successors, all: [Flow]) -> Bool {
  every flow in all {
    successors.get(flow.from) is some(columns) and columns.has(flow.to)
  }
}

fn successors_by(all: [Flow]) -> Successors {
  claim are_successors(result, all)

  var successors = Map<Column, List<Column>>()
  for at, flow in all {
    invariant are_successors(successors, all[..at])

    successors.get_or_insert(flow.from, []).push(flow.to)
  }

  successors
}

fn leads_back(start: Flow, successors: Successors, all: ProofOnly<List<Flow>>) -> Bool {
  proved require are_successors(successors, all)
  claim result or never_returns(all, start)

  reached = graph.reachable([start.to], column => successors.get(column) else [])
  prove every flow in all {
    if reached.has(flow.from) { reached.has(flow.to) }
  }

  prove every path: List<Flow> {
    if is_chain(path) and path[0] == start and (every flow in path { all.has(flow) }) {
      reached.has(path[path.size - 1].to)
    }
  }

  reached.has(start.from)
}

fn flows(all: [Rule], column_counts: [Size]) -> List<Flow> {
  claim every flow: Flow {
    if flow.is_in(all, column_counts) { result.has(flow) }
  }

  var found = List<Flow>()
  for position, rule in all {
    :exists(need) = rule.conclusion else continue
    for at, pin in need.pins {
      // The flows of the earlier rules have been found, and those of this rule's earlier pins.
      invariant every flow: Flow {
        if flow.rule < position and flow.is_in(all, column_counts) { found.has(flow) }
      }

      invariant every flow: Flow {
        every done in 0..at {
          if flow.rule == position and flow.is_by(rule, need, need.pins[done], column_counts) {
            found.has(flow)
          }
        }
      }

      found.append(flows_by(position, rule, need, pin, column_counts))
    }
  }

  found
}

fn flows_by(position: Size, rule: Rule, need: Need, pin: Pin, column_counts: [Size]) -> List<Flow> {
  proved require need.pins.has(pin)
  claim every flow: Flow {
    if flow.rule == position and flow.is_by(rule, need, pin, column_counts) { result.has(flow) }
  }

  :field(source) = pin.term else return []
  if is_always_known(rule, source) { return [] }

  from = Column { table: rule.tables[source.variable], column: source.column }
  var found = List<Flow>()
  for column in 0..column_counts[need.table] {
    invariant every flow: Flow {
      if flow.rule == position
          and flow.is_by(rule, need, pin, column_counts)
          and flow.to.column < column {
        found.has(flow)
      }
    }

    is_new = not need.pins.any(other => other.column == column)
    if is_new or column == pin.column {
      found.push(Flow { rule: position, from, to: Column { table: need.table, column }, is_new })
    }
  }

  found
}

fn is_always_known(rule: Rule, field: Field) -> Bool {
  claim result == not may_be_unknown(rule, field)

  // Comparing two fields for equality is the one condition that an unknown can meet.
  rule.conditions.any(
    condition => condition is not :equal(_, :field(_)) and condition.fields().has(field)
  )
}
