// Follows each reason in the generated worlds from cell to cell, as a reader of reasons.csv would.
import ./model { as_compared, for_each_world, matches_named, rule_in, spots }
import ./worlds { Grid, Operand, Outcome, World, WorldRule }

const stated = "the value stated"

// One part of a reason: "same as FROM by [RULE] on RECORDS".
data Hop { to: Text, from: Text, rule: WorldRule, rule_name: Text, records: Text }

// Returns the hops of a cell's reason. It has several if it goes through provisional records.
fn hops(cell: Str, reason: Str, world: World) -> List<Hop> {
  var all = List<Hop>(), to = "{cell}"
  for text in reason.split_text("; that is the ") {
    (from, some(grounds)) =
      text.trim_prefix("same as ").cut_text(" by [") else panic("a reason names a rule")
    (rule_name, some(records)) = grounds.cut_text("] on ") else panic("a reason names records")
    all.push(Hop { to, from, rule: rule_in(text, world), rule_name, records })
    to = from
  }

  all
}

// Returns whether a name is one for this side of a conclusion. A needed record may be any in its
// table, and a rule's other records have to be among those that the hop names.
fn Hop.is_side(self, name: Str, side: Operand, value: Str) -> Bool {
  match side {
    :text(text) => name == stated and text == value
    :cell(variable, column) => {
      record = name.strip_prefix("c{column} of ") else return false
      table = @rule.tables.get(variable) else @rule.needed else panic("the rule has this record")
      (record.starts_with("t{table} ") or record == "a provisional t{table} record")
        and (variable == @rule.tables.size or @records.split_text(" and ").has(record))
    }
  }
}

fn Hop.is_concluded(self, value: Str) -> Bool {
  @rule.conclusions.any(clause => {
    (@is_side(@to, clause.left, value) and @is_side(@from, clause.right, value))
      or (@is_side(@to, clause.right, value) and @is_side(@from, clause.left, value))
  })
}

fn reasons_by_cell(outcome: Outcome) -> Map<Text, List<Text>> {
  Map.of(outcome.reasons, row => ("{row[2]} of {row[0]} row {row[1]}", row))
}

test "a reason leads, by what the rules conclude, to the source that it names" (seed: u64) {
  for_each_world(seed, (world, outcome) => {
    reasons = reasons_by_cell(outcome)
    given = Map.of(spots(world.grids), spot => (spot.name(), spot.text_in(world.grids)))
    for start, first in reasons {
      (value, source) = (first[3], first[4])
      var cell = start, visited = Set<Text>()
      while reasons.get(cell) is some(row) {
        expect visited.add(cell) and row[3] == value and row[4] == source
        for hop in hops(cell, row[5], world) {
          expect hop.is_concluded(value)
          cell = if hop.from == stated { "rule [{hop.rule_name}]" } else { hop.from }
        }
      }

      expect cell == source
      expect source.starts_with("rule [") or given.get(source) == value
    }
  })
}

// Returns the repaired files as they'd be with the pending cells not yet filled. Those that get the
// same value may be linked by then, so they read as one unknown.
fn without(pending: Set<Text>, outcome: Outcome) -> List<Grid> {
  var grids = as_compared(outcome)
  for spot in spots(outcome.grids).filter(spot => pending.has(spot.name())) {
    grids[spot.table][spot.row][spot.column] = "?{spot.text_in(outcome.grids)}"
  }

  grids
}

// A fill that's only possible once it has been made would still pass the test above.
test "the fills can be made in an order in which none rests on itself or a later one" (seed: u64) {
  for_each_world(seed, (world, outcome) => {
    reasons = reasons_by_cell(outcome)
    var pending = Set.of(reasons.keys())
    while not pending.is_empty() {
      grids = without(pending, outcome)
      ready = pending.filter(cell => hops(cell, reasons[cell][5], world).all(hop => {
        not pending.has(hop.from)
          and (hop.records.contains("provisional")
            or not matches_named(hop.records, hop.rule, grids).is_empty())
      }))

      expect not ready.is_empty()
      pending.remove_all(ready)
    }
  })
}
