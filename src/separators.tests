import random
import server/scenarios { CommandResult, read_file, run_command, write_file }
import ./main { command, refusal, with_tool }
import ./samples { summary }
import ./tables
import ./values { Values }

fn columns_of(text: Str, mark_name: Str? = none) -> List<Text> {
  var values = Values()
  tables.parse("t.csv", text, edit values, mark_name).columns
}

test "separators in the quoted name of the column for marks aren't taken for the file's" {
  expect columns_of("a,\";,\"", ";,") == ["a"]
  expect columns_of("a;b;\"x,y,z,w;\"\n", "x,y,z,w;") == ["a", "b"]
}

test "a file whose column for marks misleads the guess is refused for its real mistake" {
  text = "a;b;\"x,y,z,w;\"\n1\n"
  expect columns_of(text, "x,y,z,w;") fails csv.ParseError { line: 2, kind: :wrong_cell_count }
  expect columns_of(text) fails csv.ParseError { line: 1, .. }
}

// Returns the header and the rows, or none if the file is refused.
fn read_back(text: Str) -> List<List<Text>>? {
  var values = Values()
  read = tables.parse("t.csv", text, edit values) catch _ { return none }
  [read.columns] + read.rows.map(row => {
    row.cells.map(cell => if cell is some(value) { "{values.text(value)}" } else { "" })
  })
}

// Returns none if there's a mistake. It shares only the reading of cells with the program.
fn split_at(separator: csv.Separator, text: Str) -> List<List<Text>>? {
  rows = csv.rows(text, separator) catch _ { return none }
  names = rows[0].filter(name => not name.is_empty())
  if Set.of(names).size < names.size or rows.any(row => row.size != rows[0].size) { return none }
  rows.map(row => row.map(cell => if cell.is_blank() { "" } else { cell }))
}

// Returns a file whose cells are full of separators. It may have one column, or a mistake.
fn draw_file(edit rng: random.Rng) -> Text {
  (separator, width) = ([",", ";", "\t", "|"][rng.below(4)], 1 + rng.below(3))
  pieces = List.filled_by(3, _ => [",", ";", "\t", "|", "\n", "1", "x"][rng.below(7)])
  lines = List.filled_by(1 + rng.below(4), _ => {
    cells = List.filled_by(width + Int(rng.below(20) == 0), column => {
      cell = List.filled_by(1 + rng.below(4), at => "{column}{at}").join(pieces[rng.below(3)])
      is_bare = not cell.contains(separator) and not cell.contains("\n") and rng.below(4) > 0
      if is_bare { cell } else { "\"{cell}\"" }
    })

    cells.join(separator) + "\n"
  })

  lines.join("")
}

test "a file is read by the separator that fits it, and the guess only settles a doubt" (
  seed: u64,
) {
  var rng = random.new(seed)
  for _ in 0..100 {
    text = draw_file(edit rng)
    in_order: List<csv.Separator> = [',', ';', '\t', '|']
    fitting =
      in_order.filter_map(separator => split_at(separator, text)).filter(rows => rows[0].size > 1)

    // A guess that doesn't split the header is taken for a file of one column.
    guess = csv.guess_separator(text)
    var header = csv.reader(text, guess)
    is_split = (header.next() and header.row.size > 1) catch _ { true }
    guessed = split_at(if is_split { guess } else { ',' }, text)

    expect read_back(text) == if fitting is [only] { only } else { guessed else fitting.first() }
  }
}

test "quoting a column's name settles which of two separators is meant" {
  rows = "\nS1,9;17\nS2,8;18\n"
  expect columns_of("code,hours (open;close){rows}") == ["code,hours (open", "close)"]
  expect columns_of(each("\"code\",hours (open;close)", "code,\"hours (open;close)\"") + rows)
    == ["code", "hours (open;close)"]
}

const hours = "code;hours\nS1;\"Mon-Fri, 9-5\nSat, 9-1\nSun, closed\"\n"

test "a file is read by the one separator that fits it, or by the guess if several do"
    with scenarios {
  with_tool(() => {
    write_file(
      "shop.rules",
      `
        rule "tags" for sale in sales, s in stores where sale.store = s.code
          then sale.tags = s."tags (a|b|c)"
        rule "hours" for sale in sales, o in opening where sale.store = o.code
          then sale.hours = o.hours
        `,
    )
    write_file("stores.csv", "code,\"tags (a|b|c)\"\nS1,x|y\nS2,x|y|z\n")
    write_file("opening.csv", hours)
    write_file("sales.csv", "store;tags;hours;price, EUR\nS1;;;1,50\nS2;;;2,75\n")
    expect run_command("{command} opening.csv") == CommandResult {
      stdout: summary("3 cells", "0 placeholders", "1 blank left, standing for 1 unknown"),
    }

    expect read_file("out/repaired/sales.csv")
      == "store;tags;hours;price, EUR\nS1;x|y;\"Mon-Fri, 9-5\nSat, 9-1\nSun, closed\";1,50\n"
        + "S2;x|y|z;;2,75\n"
  })
}

test "a file that no separator fits is refused" with scenarios {
  with_tool(() => {
    write_file("opening.csv", hours + "S2;closed;Sun\n")
    expect run_command("{command} opening.csv")
      == refusal("opening.csv:2: an unquoted cell contains a quote")
  })
}
