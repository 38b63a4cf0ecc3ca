import graph
import random
import server/scenarios { CommandResult, read_file, run_command, write_file }
import ./main { with_tool }
import ./samples { lines, report_on, sample, summary }
import ./values { Value }

// Adds a row of the first table, whose cells follow those of the earlier records.
fn Matcher.add_row(edit self, record: RecordId, row: [Reading]) -> List<List<RecordId>> {
  held = Set<Cell>()
  @add(record, 0, View { first_cell: record * row.size, row, held })
  @all_matches()
}

fn Matcher.all_matches(edit self) -> List<List<RecordId>> {
  var found = List<List<RecordId>>()
  for _ in 0..@waiting_count() { found.append(@next_matches()) }
  found
}

// Each row has the columns x and y. A negative number is an unknown, and 0 is the value "zero".
fn matches(clauses: Str, rows: [(Int, Int)]) -> List<List<RecordId>> {
  given = sample(["t: x,y / zero,"], "rule \"r\" for {clauses} then a.x = a.y")
  var matcher = Matcher(given.rules[0]), found = List<List<RecordId>>()
  for record, (x, y) in rows {
    found.append(matcher.add_row(record, [reading_of(x), reading_of(y)]))
  }

  found.sorted()
}

fn reading_of(number: Int) -> Reading {
  if number < 0 { :unknown(-number) } else { :known(Value(number)) }
}

test "an unknown equals only itself, and differs from nothing" {
  rows = [(0, 0), (0, 1), (-1, -1), (-1, -2), (1, -1)]
  expect matches("a in t where a.x = a.y", rows) == [[0], [2]]
  expect matches("a in t where a.x != a.y", rows) == [[1]]
  expect matches(`a in t where a.x = "zero"`, rows) == [[0], [1]]
  expect matches(`a in t where a.x != "zero"`, rows) == [[4]]
  expect matches("a in t where a.y is known", rows) == [[0], [1]]
}

test "a join is found whichever of its records comes last" {
  path = "a in t, b in t, c in t where a.y = b.x and c.x = b.y"
  expect matches(path, [(1, 2), (2, 3), (3, 4)]) == [[0, 1, 2]]
  expect matches(path, [(3, 4), (1, 2), (2, 3)]) == [[1, 2, 0]]
  expect matches(path, [(2, 3), (3, 4), (1, 2)]) == [[2, 0, 1]]
}

test "every member of a bucket is matched, whether it came before its partner or after" {
  expect matches("a in t, b in t where a.y = b.x", [(1, 5), (2, 5), (5, 9), (3, 5)])
    == [[0, 2], [1, 2], [3, 2]]
}

test "a bucket that matches itself doesn't make every pair" {
  expect matches("a in t, b in t where a.x = b.x", List.filled_by(1000, y => (0, y))).size == 1999
}

const others = "a in t, b in t where a.x = b.x and a.y != b.y"

test "records that only have to differ don't make every pair" {
  expect matches(others, List.filled_by(1000, y => (0, y))).size < 12_000
}

// A rule that needs a record tells its records apart by the fields that it asks for.
test "a != rule that needs a record makes few pairs, yet each record that could ask does" (
  seed: u64,
) {
  var rng = random.new(seed), found = List<List<RecordId>>()
  given = sample(["t: x,y,z"], "rule \"r\" for {others} then a.x = a.y")
  variable = rng.below(2)
  asked = List.filled_by(1 + rng.below(3), _ => Field { variable, column: rng.below(3) })
  var matcher = Matcher(given.rules[0], told_apart: asked)
  id_count = 1 + rng.below(1 << rng.below(9))
  rows = List.filled_by(rng.below(200), _ => [rng.below(2), rng.below(id_count), rng.below(9)])
  for record, row in rows { found.append(matcher.add_row(record, row.map(reading_of))) }

  expect found.size <= 10 * rows.size
  askers = Set.of(found.map(pair => pair[variable]))
  for record, row in rows {
    expect askers.has(record) == rows.any(other => other[0] == row[0] and other[1] != row[1])
  }
}

// Labels each record as a and as b, so that two have the same label if the pairs connect them.
fn components(pairs: [List<RecordId>], count: Size) -> List<Size> {
  var sets = graph.UnionFind.new()
  for pair in pairs { _ = sets.union(pair[0], count + pair[1]) }
  sets.labels(2 * count)
}

test "the pairs with a hub connect all that every pair would" (seed: u64) {
  var rng = random.new(seed), every_pair = List<List<RecordId>>()
  rows = List.filled_by(rng.below(60), _ => (rng.below(2), rng.below(40) - 20))
  for a, (x, y) in rows {
    for b, other in rows {
      if x == other.0 and min(y, other.1) >= 0 and y != other.1 { every_pair.push([a, b]) }
    }
  }

  expect components(matches(others, rows), rows.size) == components(every_pair, rows.size)
}

// A cell that's in a contradiction meets the same conditions, but puts its record in another
// bucket.
test "hubs connect all that every pair would, with contested cells and few different values" (
  seed: u64,
) {
  given = sample(
    ["t: w,x,y,z"],
    `rule "r" for a in t, b in t where a.w = b.w and a.x = b.x and a.y = b.y and a.z != b.z `
      + "then a.x = a.y",
  )
  var rng = random.new(seed), matcher = Matcher(given.rules[0])
  var found = List<List<RecordId>>(), every_pair = List<List<RecordId>>()
  rarity = 1 + rng.below(10)
  ids = List.filled_by(rng.below(40), _ => if rng.below(rarity) == 0 { rng.below(4) } else { 0 })
  for a, id in ids {
    row = [0, 0, 0, id].map(number => if rng.below(2) == 0 {
      Reading.known(Value(number))
    } else {
      Reading.contested(Value(number))
    })

    found.append(matcher.add_row(a, row))
    for b, other in ids {
      if id != other { every_pair.push([a, b]) }
    }
  }

  expect components(found, ids.size) == components(every_pair, ids.size)
}

// Seven rows from the same source each have other cells in dispute by the time that they're
// matched.
test "a rule with one != reaches every record, whichever of its cells are in dispute" {
  rows = ["x,,", ",x,", ",,x", "x,x,", "x,,x", ",x,x", "x,x,x"].map(wrong => " / A,j,k,{wrong},,")
  report = report_on(["t: from,j,k,from2,j2,k2,gate,v{rows.join("")} / B,j,k,,,,,found"], `
    rule "check" for r in t then r.from = r.from2 and r.j = r.j2 and r.k = r.k2 and r.gate = "open"
    rule "pair" for a in t, b in t
      where a.j = b.j and a.k = b.k and a.from != b.from and a.gate is known and b.gate is known
      then a.v = b.v
    `)
  expect lines(report, "repaired/t.csv")[1..].all(line => line.ends_with(",found"))
}

test "a lookup across four files fills both the sales and the rate that's missing" with scenarios {
  with_tool(() => {
    write_file(
      "tax.rules",
      `
        rule "tax" for store in stores, product in products, tax in taxes, sale in sales
          where sale.store = store.code and sale.product = product.code
            and tax.region = store.region and tax.category = product.category
          then sale.rate = tax.rate
        `,
    )
    write_file("products.tsv", "code\tcategory\nP1\tfood\nP2\ttools\n")
    write_file("sales.csv", "id,store,product,rate\n1,S1,P1,\n2,S2,P2,\n3,S2,P1,7\n4,S9,P1,\n")
    write_file(
      "stores.csv",
      "\"code\",region,hours (open;break;back;close)\nS1,North,9;12;13;17\nS2,South,8;12;14;18\n",
    )
    write_file(
      "taxes.csv",
      "region|category|rate\nNorth|food|5\nNorth|tools|19\nSouth|food|\nSouth|tools|20\n",
    )
    expect run_command("tax.rules products.tsv sales.csv stores.csv taxes.csv --out out")
      == CommandResult {
        stdout: summary("3 cells", "0 placeholders", "1 blank left, standing for 1 unknown"),
      }

    expect read_file("out/repaired/sales.csv")
      == "id,store,product,rate\n1,S1,P1,5\n2,S2,P2,20\n3,S2,P1,7\n4,S9,P1,\n"
    expect read_file("out/repaired/taxes.csv")
      == "region|category|rate\nNorth|food|5\nNorth|tools|19\nSouth|food|7\nSouth|tools|20\n"
  })
}

const table_size = 160

// Each has a variable and its column, and then another. The last column is the record's id.
const lookup = [[0, 0, 1, 2], [0, 1, 2, 2], [3, 0, 1, 0], [3, 1, 2, 0]]

// Draws a lookup from the first of four records, or a rule that's partly one. The records are added
// in batches, and also one at a time. Returns whether a sweep found the last batch's matches.
fn check_search(seed: u64) -> Bool {
  var rng = random.new(seed)
  pairs = lookup.map(pair => if rng.below(8) > 0 {
    pair
  } else {
    [pair[0], rng.below(3), pair[2], rng.below(3)]
  })

  conditions = pairs.map(pair => "v{pair[0]}.c{pair[1]} = v{pair[2]}.c{pair[3]}").join(" and ")
  given = sample(
    ["t0: c0,c1,c2", "t1: c0,c1,c2", "t2: c0,c1,c2", "t3: c0,c1,c2"],
    "rule \"r\" for v0 in t0, v1 in t1, v2 in t2, v3 in t3 where {conditions} then v0.c0 = v0.c1",
  )
  rows = List.filled_by(4 * table_size, record => {
    span = if record < table_size { table_size } else { 10 }
    [rng.below(span), rng.below(span), record % table_size]
  })

  ids = List.filled_by(4, variable => Field { variable, column: 2 })
  var batched = Matcher(given.rules[0], told_apart: ids), singly = copy batched
  var found = List<List<RecordId>>(), one_by_one = List<List<RecordId>>()
  held = Set<Cell>()
  for record, numbers in rows {
    row = numbers.map(reading_of)
    view = View { first_cell: 3 * record, row, held }
    singly.add(record, record / table_size, view)
    one_by_one.append(singly.all_matches())
    batched.add(record, record / table_size, view)
    if record == rows.size - 1 or rng.below(400) == 0 { found.append(batched.all_matches()) }
  }

  var every_match: List<List<RecordId>> = [[]]
  for table in 0..4 {
    every_match = every_match
      .flat_map(start => List.filled_by(table_size, at => start + [table_size * table + at]))
      .filter(records => pairs.all(pair => {
        max(pair[0], pair[2]) > table
          or rows[records[pair[0]]][pair[1]] == rows[records[pair[2]]][pair[3]]
      }))
  }

  expect found == one_by_one and found.sorted() == every_match
  batched.race.swept is not none
}

test "every match is found once, and in the same order however it's searched for" (seed: u64) {
  _ = check_search(seed)
}

// Today a sweep finishes for 13 of these.
test "a sweep finishes for many of the drawn lookups, and finds the same matches" {
  expect List.filled_by(20, seed => u64(seed)).count(check_search) >= 10
}
