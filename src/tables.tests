import random
import server/scenarios { CommandResult, read_file, run_command, write_file }
import ./main { command, refusal, with_tool }
import ./samples { summary }

// A column named `mark` is the one for marks.
fn table_of(text: Str) -> Table {
  var values = Values(["NA"])
  parse("stores.csv", text, edit values, if text.contains("mark") { "mark" } else { none })
}

// Offers an x for every cell, blank or not.
fn filled_with_x(text: Str, new_rows: [List<Text>] = []) -> Text {
  stores = table_of(text)
  fills = stores.rows.flat_map(row => edits(row, List<Text?>.filled(stores.columns.size, "x")))
  stores.with_changes(fills + new_rows.map(cells => csv.Change.append(cells)))
}

expect name_of("stores.csv") == "stores" and name_of("a.b.tsv") == "a.b"
expect name_of("stores") == "stores" and name_of(".csv") == ".csv"

test "only blanks are written to" { expect filled_with_x("a,b\n1,\nNA,2\n") == "a,b\n1,x\nx,2\n" }

test "a file keeps its separator, quotes, line endings, empty lines and byte-order mark" {
  expect filled_with_x("\u{feff}a;b\r\n\r\n\"1,5\";\r\n", [["p;q", ""]])
    == "\u{feff}a;b\r\n\r\n\"1,5\";x\r\n\"p;q\";\r\n"
  expect filled_with_x("a\tb\n\t2\n") == "a\tb\nx\t2\n"
}

test "a file with one column may have other separators in its values" {
  expect table_of("tags\na;b\nc;d\n").rows.size == 2
}

test "a new row gets the number that the table promised" {
  text = each(
    "a,b",
    "a,b\n",
    "\na,b\n",
    "a,b\n1,2",
    "a,b\n\n\"1\n1\",2\n",
    "a,b\n1,2\n\n\n",
    "a,b\r\n\r\n",
  )
  expect table_of(filled_with_x(text, [["p", "q"]])).rows.last()?.number
    == table_of(text).next_row_number
}

test "a new row that's one blank is still a row" {
  expect table_of(filled_with_x("a\n1\n", [[""]])).rows.size == 2
}

test "a ragged row or a repeated column is refused" {
  expect table_of("a,b\n1\n") fails csv.ParseError { line: 2, kind: :wrong_cell_count }
  expect table_of("a,a\n") fails csv.ParseError { line: 1, kind: :duplicate_column }
}

test "the column for marks isn't among a table's columns, wherever it stands" {
  stores = table_of(each("mark,a,b\nm,1,\n", "a,mark,b\n1,m,\n", "a,b,mark\n1,,m\n"))
  plain = table_of("a,b\n1,\n")
  expect stores.columns == plain.columns and stores.rows == plain.rows
}

test "fills and new rows step over the column for marks" {
  expect filled_with_x("mark,a,b\n,,\n", [["p", "q"]]) == "mark,a,b\n,x,x\n,p,q\n"
  expect filled_with_x("a,mark,b\n,NA,\n", [["p", "q"]]) == "a,mark,b\nx,NA,x\np,,q\n"
  expect filled_with_x("a,b,mark\n,,m\n", [["p", "q"]]) == "a,b,mark\nx,x,m\np,q,\n"
}

test "a row is occupied by a value or an earlier mark, whatever counts as a blank" {
  var values = Values(["NA", "placeholder"])
  stores = parse("t.csv", "a,m\n1,\n2, \n3,NA\n4,mine\n\n5,placeholder\n", edit values, "m")
  expect stores.mark_column?.occupied == Set.of([5, 7])
}

table Piece  | text: Str {
  letter     | "x"
  digit      | "1"
  comma      | ","
  semicolon  | ";"
  bar        | "|"
  quote      | "\""
  line_break | "\n"
  bom        | "\u{feff}"
}

type Name = List<Piece> where 1 <= it.size <= 6

test "a second run finds the column for marks, whatever its name" (pieces: Name) {
  name = pieces.map(piece => piece.text).join("")
  for text in [
    "", "a", "a1\n", "a\nb;c;d\n", "a,b\n", "a;b\n", "a;b,c\n1;2,3\n", "a\tb\n1|2\t3\n",
  ] {
    var values = Values()
    before = parse("t.csv", text, edit values, name)
    after = parse("t.csv", before.with_marks(text, []), edit values, name)
    expect after.columns == before.columns and after.rows == before.rows
    expect after.mark_column?.is_new == false
  }
}

fn with_column_named(name: Str, text: Str) -> Text {
  var values = Values()
  parse("t.csv", text, edit values, name).with_marks(text, [])
}

test "the name of the column for marks is quoted only if it has to be" {
  expect with_column_named(" x,y", "a;b\n1;2\n") == "a;b; x,y\n1;2;\n"
  expect with_column_named("x;y", "a;b\n1;2\n") == "a;b;\"x;y\"\n1;2;\n"
  expect with_column_named("x\"y\n", "a\n1\n") == "a,\"x\"\"y\n\"\n1,\n"

  // With no rows to go by, the next run would take these for the separator.
  expect with_column_named("x;y;z", "a\n") == "a,\"x;y;z\"\n"
  expect with_column_named("|", "") == "\"|\"\n"
}

test "separators in the quoted name of the column for marks aren't taken for the file's" {
  var values = Values()
  expect parse("t.csv", "a,\";,\"", edit values, ";,").columns == ["a"]
  expect parse("t.csv", "a;b;\"x,y,z,w;\"\n", edit values, "x,y,z,w;").columns == ["a", "b"]
}

// The tests below are about which separator a file is read by.

// Returns the header and the rows, or none if the file is refused.
fn read_back(text: Str) -> List<List<Text>>? {
  var values = Values()
  read = parse("t.csv", text, edit values) catch _ { return none }
  [read.columns] + read.rows.map(row => {
    row.cells.map(cell => if cell is some(value) { "{values.text(value)}" } else { "" })
  })
}

// Returns none if there's a mistake. It shares only the reading of cells with the program.
fn split_at(separator: csv.Separator, text: Str) -> List<List<Text>>? {
  rows = csv.rows(text, separator) catch _ { return none }
  names = rows[0].filter(name => not name.is_empty())
  if Set.of(names).size < names.size or rows.any(row => row.size != rows[0].size) { return none }
  rows.map(row => row.map(cell => if cell.is_blank() { "" } else { cell }))
}

// Returns a file whose cells are full of separators. It may have one column, or a mistake.
fn draw_file(edit rng: random.Rng) -> Text {
  (separator, width) = ([",", ";", "\t", "|"][rng.below(4)], 1 + rng.below(3))
  pieces = List.filled_by(3, _ => [",", ";", "\t", "|", "\n", "1", "x"][rng.below(7)])
  lines = List.filled_by(1 + rng.below(4), _ => {
    cells = List.filled_by(width + Int(rng.below(20) == 0), column => {
      cell = List.filled_by(1 + rng.below(4), at => "{column}{at}").join(pieces[rng.below(3)])
      is_bare = not cell.contains(separator) and not cell.contains("\n") and rng.below(4) > 0
      if is_bare { cell } else { "\"{cell}\"" }
    })

    cells.join(separator) + "\n"
  })

  lines.join("")
}

test "a file is read by the separator that fits it, and the guess only settles a doubt" (
  seed: u64,
) {
  var rng = random.new(seed)
  for _ in 0..100 {
    text = draw_file(edit rng)
    in_order: List<csv.Separator> = [',', ';', '\t', '|']
    fitting =
      in_order.filter_map(separator => split_at(separator, text)).filter(rows => rows[0].size > 1)

    // A guess that doesn't split the header is taken for a file of one column.
    guess = csv.guess_separator(text)
    var header = csv.reader(text, guess)
    is_split = (header.next() and header.row.size > 1) catch _ { true }
    guessed = split_at(if is_split { guess } else { ',' }, text)

    expect read_back(text) == if fitting is [only] { only } else { guessed else fitting.first() }
  }
}

test "quoting a column's name settles which of two separators is meant" {
  rows = "\nS1,9;17\nS2,8;18\n"
  expect table_of("code,hours (open;close){rows}").columns == ["code,hours (open", "close)"]
  expect table_of(each("\"code\",hours (open;close)", "code,\"hours (open;close)\"") + rows).columns
    == ["code", "hours (open;close)"]
}

const hours = "code;hours\nS1;\"Mon-Fri, 9-5\nSat, 9-1\nSun, closed\"\n"

test "a file is read by the one separator that fits it, or by the guess if several do"
    with scenarios {
  with_tool(() => {
    write_file(
      "shop.rules",
      `
        rule "tags" for sale in sales, s in stores where sale.store = s.code
          then sale.tags = s."tags (a|b|c)"
        rule "hours" for sale in sales, o in opening where sale.store = o.code
          then sale.hours = o.hours
        `,
    )
    write_file("stores.csv", "code,\"tags (a|b|c)\"\nS1,x|y\nS2,x|y|z\n")
    write_file("opening.csv", hours)
    write_file("sales.csv", "store;tags;hours;price, EUR\nS1;;;1,50\nS2;;;2,75\n")
    expect run_command("{command} opening.csv") == CommandResult {
      stdout: summary("3 cells", "0 placeholders", "1 blank left, standing for 1 unknown"),
    }

    expect read_file("out/repaired/sales.csv")
      == "store;tags;hours;price, EUR\nS1;x|y;\"Mon-Fri, 9-5\nSat, 9-1\nSun, closed\";1,50\n"
        + "S2;x|y|z;;2,75\n"
  })
}

test "a file that no separator fits is refused" with scenarios {
  with_tool(() => {
    write_file("opening.csv", hours + "S2;closed;Sun\n")
    expect run_command("{command} opening.csv")
      == refusal("opening.csv:2: an unquoted cell contains a quote")
  })
}
