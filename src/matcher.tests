import graph
import random
import ./samples { sample }
import ./values { Value }

// Adds a row of the first table, whose cells follow those of the earlier records.
fn Matcher.add_row(edit self, record: RecordId, row: [Reading]) -> List<List<RecordId>> {
  held = Set<Cell>()
  @add(record, 0, View { first_cell: record * row.size, row, held })
}

// Each row has the columns x and y. A negative number is an unknown, and 0 is the value "zero".
fn matches(clauses: Str, rows: [(Int, Int)]) -> List<List<RecordId>> {
  given = sample(["t: x,y / zero,"], "rule \"r\" for {clauses} then a.x = a.y")
  var matcher = Matcher(given.rules[0]), found = List<List<RecordId>>()
  for record, (x, y) in rows {
    found.append(matcher.add_row(record, [reading_of(x), reading_of(y)]))
  }

  found.sorted()
}

fn reading_of(number: Int) -> Reading {
  if number < 0 { :unknown(-number) } else { :known(Value(number)) }
}

test "an unknown equals only itself, and differs from nothing" {
  rows = [(0, 0), (0, 1), (-1, -1), (-1, -2), (1, -1)]
  expect matches("a in t where a.x = a.y", rows) == [[0], [2]]
  expect matches("a in t where a.x != a.y", rows) == [[1]]
  expect matches(`a in t where a.x = "zero"`, rows) == [[0], [1]]
  expect matches(`a in t where a.x != "zero"`, rows) == [[4]]
  expect matches("a in t where a.y is known", rows) == [[0], [1]]
}

test "a join is found whichever of its records comes last" {
  path = "a in t, b in t, c in t where a.y = b.x and c.x = b.y"
  expect matches(path, [(1, 2), (2, 3), (3, 4)]) == [[0, 1, 2]]
  expect matches(path, [(3, 4), (1, 2), (2, 3)]) == [[1, 2, 0]]
  expect matches(path, [(2, 3), (3, 4), (1, 2)]) == [[2, 0, 1]]
}

test "every member of a group is matched, whether it came before its partner or after" {
  expect matches("a in t, b in t where a.y = b.x", [(1, 5), (2, 5), (5, 9), (3, 5)])
    == [[0, 2], [1, 2], [3, 2]]
}

test "a group that matches itself doesn't make every pair" {
  expect matches("a in t, b in t where a.x = b.x", List.filled_by(1000, y => (0, y))).size == 1999
}

const others = "a in t, b in t where a.x = b.x and a.y != b.y"

test "nor do records that only have to differ" {
  expect matches(others, List.filled_by(1000, y => (0, y))).size < 12_000
}

// A rule that needs a record tells its records apart by the fields that it asks for.
test "nor do they when one of them asks for a record, and yet each that could ask does" (
  seed: u64,
) {
  var rng = random.new(seed), found = List<List<RecordId>>()
  given = sample(["t: x,y,z"], "rule \"r\" for {others} then a.x = a.y")
  variable = rng.below(2)
  asked = List.filled_by(1 + rng.below(3), _ => Field { variable, column: rng.below(3) })
  var matcher = Matcher(given.rules[0], told_apart: asked)
  id_count = 1 + rng.below(1 << rng.below(9))
  rows = List.filled_by(rng.below(200), _ => [rng.below(2), rng.below(id_count), rng.below(9)])
  for record, row in rows { found.append(matcher.add_row(record, row.map(reading_of))) }

  expect found.size <= 10 * rows.size
  askers = Set.of(found.map(pair => pair[variable]))
  for record, row in rows {
    expect askers.has(record) == rows.any(other => other[0] == row[0] and other[1] != row[1])
  }
}

// Labels each record as a and as b, so that two have the same label if the pairs connect them.
fn components(pairs: [List<RecordId>], count: Size) -> List<Size> {
  var sets = graph.UnionFind.new()
  for pair in pairs { _ = sets.union(pair[0], count + pair[1]) }
  sets.labels(2 * count)
}

test "the pairs with a hub connect all that every pair would" (seed: u64) {
  var rng = random.new(seed), every_pair = List<List<RecordId>>()
  rows = List.filled_by(rng.below(60), _ => (rng.below(2), rng.below(40) - 20))
  for a, (x, y) in rows {
    for b, other in rows {
      if x == other.0 and min(y, other.1) >= 0 and y != other.1 { every_pair.push([a, b]) }
    }
  }

  expect components(matches(others, rows), rows.size) == components(every_pair, rows.size)
}

// A cell that's in a contradiction meets the same conditions, but puts its record in another group.
test "they do so whichever cells are contested, and however few values differ" (seed: u64) {
  given = sample(
    ["t: w,x,y,z"],
    `rule "r" for a in t, b in t where a.w = b.w and a.x = b.x and a.y = b.y and a.z != b.z `
      + "then a.x = a.y",
  )
  var rng = random.new(seed), matcher = Matcher(given.rules[0])
  var found = List<List<RecordId>>(), every_pair = List<List<RecordId>>()
  rarity = 1 + rng.below(10)
  ids = List.filled_by(rng.below(40), _ => if rng.below(rarity) == 0 { rng.below(4) } else { 0 })
  for a, id in ids {
    row = [0, 0, 0, id].map(number => if rng.below(2) == 0 {
      Reading.known(Value(number))
    } else {
      Reading.contested(Value(number))
    })

    found.append(matcher.add_row(a, row))
    for b, other in ids {
      if id != other { every_pair.push([a, b]) }
    }
  }

  expect components(found, ids.size) == components(every_pair, ids.size)
}
