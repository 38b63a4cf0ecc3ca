// Marks the generated worlds, some of whose tables have the column already. Then it compares the
// output with that of the world as it was, and with a plain model of the marks.
import random
import ./model { for_each_small_world, is_value }

// "p" is a value of the other columns too.
const earlier_texts: List<Text> = ["", "", " ", "filled", "placeholder", "p"]

fn expected_mark(typed: [Text], repaired: [Text], earlier: Str) -> Str {
  is_filled = [0, 1, 2].any(column => is_value(repaired[column]) and typed[column] == "")
  if is_filled and earlier.is_blank() { "filled" } else { earlier }
}

test "marking changes nothing else, and each row gets the mark that it should" (seed: u64) {
  var rng = random.new(seed)
  for_each_small_world(seed, (world, plain) => {
    var marked = copy world, expected = copy plain, headers = List<Text>()
    for table, typed in world.grids {
      is_new = rng.below(3) == 0
      position = if is_new { 3 } else { rng.below(4) }
      var header: List<Text> = ["c0", "c1", "c2"]
      if not is_new { header.insert(position, "how") }
      headers.push(header.join(","))
      for at, edit row in expected.grids[table] {
        if at >= typed.size {
          row.insert(position, "placeholder")
          continue
        }

        earlier = if is_new { "" } else { earlier_texts[rng.below(earlier_texts.size)] }
        if not is_new { marked.grids[table][at].insert(position, earlier) }
        row.insert(position, "{expected_mark(typed[at], row, earlier)}")
      }
    }

    expect marked.repaired(headers, "how") == expected
  })
}
