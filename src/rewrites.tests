// Writes the rules of the generated worlds in other ways that mean the same, and compares what
// becomes of the input's cells.
import random
import ./model { for_each_small_world, is_value, spots }
import ./worlds { Clause, Outcome, World, WorldRule }

// Returns each cell of the input as it's repaired, with a ! if a contradiction lists it.
fn fates(world: World, outcome: Outcome) -> List<Text> {
  spots(world.grids).map(spot => {
    text = spot.text_in(outcome.grids)
    mark = if spot.listings(outcome).is_empty() { "" } else { "!" }
    if is_value(text) { text + mark } else { "?{mark}" }
  })
}

fn fates_by(rules: [WorldRule], world: World) -> List<Text> {
  rewritten = World { grids: world.grids, rules }
  fates(world, rewritten.repaired() else panic("the same rules were let through"))
}

test "the order of the rules doesn't change what's filled or listed" (seed: u64) {
  var rng = random.new(seed)
  for_each_small_world(seed, (world, outcome) => {
    var shuffled = copy world.rules
    rng.shuffle(edit shuffled)
    expect fates_by(shuffled, world) == fates(world, outcome)
    expect fates_by(world.rules.reversed(), world) == fates(world, outcome)
  })
}

// Returns the rules with one of them split by each column of its first record that has no blanks.
// A table that may get placeholders may get blanks with them.
fn splits(world: World) -> List<List<WorldRule>> {
  var all = List<List<WorldRule>>()
  for position, rule in world.rules {
    if world.rules.any(other => other.needed == rule.tables[0]) { continue }
    for column in 0..3 {
      texts = Set.of(world.grids[rule.tables[0]].map(row => row[column]))
      if texts.size < 2 or texts.has("") { continue }
      parts = texts.map(text => WorldRule {
        ..rule,
        conditions: rule.conditions + [Clause { left: :cell(0, column), right: :text(text) }],
      })

      all.push(world.rules[..position] + parts + world.rules[position + 1..])
    }
  }

  all
}

test "splitting a rule by the values of a column doesn't change what's filled or listed" (
  seed: u64,
) {
  for_each_small_world(seed, (world, outcome) => {
    for rules in splits(world) { expect fates_by(rules, world) == fates(world, outcome) }
  })
}
