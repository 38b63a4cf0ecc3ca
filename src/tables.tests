// A column named `mark` is the one for marks.
fn table_of(text: Str) -> Table {
  var values = Values(["NA"])
  parse("stores.csv", text, edit values, if text.contains("mark") { "mark" } else { none })
}

// Offers an x for every cell, blank or not.
fn filled_with_x(text: Str, new_rows: [List<Text>] = []) -> Text {
  stores = table_of(text)
  fills = stores.rows.flat_map(row => edits(row, List<Text?>.filled(stores.columns.size, "x")))
  stores.with_changes(fills + new_rows.map(cells => csv.Change.append(cells)))
}

expect name_of("stores.csv") == "stores" and name_of("a.b.tsv") == "a.b"
expect name_of("stores") == "stores" and name_of(".csv") == ".csv"

test "only blanks are written to" { expect filled_with_x("a,b\n1,\nNA,2\n") == "a,b\n1,x\nx,2\n" }

test "a file keeps its separator, quotes, line endings, empty lines and byte-order mark" {
  expect filled_with_x("\u{feff}a;b\r\n\r\n\"1,5\";\r\n", [["p;q", ""]])
    == "\u{feff}a;b\r\n\r\n\"1,5\";x\r\n\"p;q\";\r\n"
  expect filled_with_x("a\tb\n\t2\n") == "a\tb\nx\t2\n"
}

test "a file with one column may have other separators in its values" {
  expect table_of("tags\na;b\nc;d\n").rows.size == 2
}

test "a new row gets the number that the table promised" {
  text = each(
    "a,b",
    "a,b\n",
    "\na,b\n",
    "a,b\n1,2",
    "a,b\n\n\"1\n1\",2\n",
    "a,b\n1,2\n\n\n",
    "a,b\r\n\r\n",
  )
  expect table_of(filled_with_x(text, [["p", "q"]])).rows.last()?.number
    == table_of(text).next_row_number
}

test "a new row that's one blank is still a row" {
  expect table_of(filled_with_x("a\n1\n", [[""]])).rows.size == 2
}

test "a ragged row or a repeated column is refused" {
  expect table_of("a,b\n1\n") fails csv.ParseError { line: 2, kind: :wrong_cell_count }
  expect table_of("a,a\n") fails csv.ParseError { line: 1, kind: :duplicate_column }
}

test "the column for marks isn't among a table's columns, wherever it stands" {
  stores = table_of(each("mark,a,b\nm,1,\n", "a,mark,b\n1,m,\n", "a,b,mark\n1,,m\n"))
  plain = table_of("a,b\n1,\n")
  expect stores.columns == plain.columns and stores.rows == plain.rows
}

test "fills and new rows step over the column for marks" {
  expect filled_with_x("mark,a,b\n,,\n", [["p", "q"]]) == "mark,a,b\n,x,x\n,p,q\n"
  expect filled_with_x("a,mark,b\n,NA,\n", [["p", "q"]]) == "a,mark,b\nx,NA,x\np,,q\n"
  expect filled_with_x("a,b,mark\n,,m\n", [["p", "q"]]) == "a,b,mark\nx,x,m\np,q,\n"
}

test "a row is occupied by a value or an earlier mark, whatever counts as a blank" {
  var values = Values(["NA", "placeholder"])
  stores = parse("t.csv", "a,m\n1,\n2, \n3,NA\n4,mine\n\n5,placeholder\n", edit values, "m")
  expect stores.mark_column?.occupied == Set.of([5, 7])
}

table Piece  | text: Str {
  letter     | "x"
  digit      | "1"
  comma      | ","
  semicolon  | ";"
  bar        | "|"
  quote      | "\""
  line_break | "\n"
  bom        | "\u{feff}"
}

type Name = List<Piece> where 1 <= it.size <= 6

test "a second run finds the column for marks, whatever its name" (pieces: Name) {
  name = pieces.map(piece => piece.text).join("")
  for text in [
    "", "a", "a1\n", "a\nb;c;d\n", "a,b\n", "a;b\n", "a;b,c\n1;2,3\n", "a\tb\n1|2\t3\n",
  ] {
    var values = Values()
    before = parse("t.csv", text, edit values, name)
    after = parse("t.csv", before.with_marks(text, []), edit values, name)
    expect after.columns == before.columns and after.rows == before.rows
    expect after.mark_column?.is_new == false
  }
}

fn with_column_named(name: Str, text: Str) -> Text {
  var values = Values()
  parse("t.csv", text, edit values, name).with_marks(text, [])
}

test "the name of the column for marks is quoted only if it has to be" {
  expect with_column_named(" x,y", "a;b\n1;2\n") == "a;b; x,y\n1;2;\n"
  expect with_column_named("x;y", "a;b\n1;2\n") == "a;b;\"x;y\"\n1;2;\n"
  expect with_column_named("x\"y\n", "a\n1\n") == "a,\"x\"\"y\n\"\n1,\n"

  // With no rows to go by, the next run would take these for the separator.
  expect with_column_named("x;y;z", "a\n") == "a,\"x;y;z\"\n"
  expect with_column_named("|", "") == "\"|\"\n"
}
