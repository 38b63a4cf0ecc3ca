fn table_of(text: Str) -> Table {
  var values = Values(["NA"])
  parse("stores.csv", text, edit values)
}

// Offers an x for every cell, blank or not.
fn filled_with_x(text: Str, new_rows: [List<Text>] = []) -> Text {
  stores = table_of(text)
  fills = stores.rows.flat_map(row => edits(row, List<Text?>.filled(stores.columns.size, "x")))
  stores.with_changes(fills + new_rows.map(cells => csv.Change.append(cells)))
}

expect name_of("stores.csv") == "stores" and name_of("a.b.tsv") == "a.b"
expect name_of("stores") == "stores" and name_of(".csv") == ".csv"

test "only blanks are written to" { expect filled_with_x("a,b\n1,\nNA,2\n") == "a,b\n1,x\nx,2\n" }

test "a file keeps its separator, quotes, line endings, empty lines and byte-order mark" {
  expect filled_with_x("\u{feff}a;b\r\n\r\n\"1,5\";\r\n", [["p;q", ""]])
    == "\u{feff}a;b\r\n\r\n\"1,5\";x\r\n\"p;q\";\r\n"
  expect filled_with_x("a\tb\n\t2\n") == "a\tb\nx\t2\n"
}

test "a file with one column may have other separators in its values" {
  expect table_of("tags\na;b\nc;d\n").rows.size == 2
}

test "a new row gets the number that the table promised" {
  text = each(
    "a,b",
    "a,b\n",
    "\na,b\n",
    "a,b\n1,2",
    "a,b\n\n\"1\n1\",2\n",
    "a,b\n1,2\n\n\n",
    "a,b\r\n\r\n",
  )
  expect table_of(filled_with_x(text, [["p", "q"]])).rows.last()?.number
    == table_of(text).next_row_number
}

test "a new row that's one blank is still a row" {
  expect table_of(filled_with_x("a\n1\n", [[""]])).rows.size == 2
}

test "a ragged row or a repeated column is refused" {
  expect table_of("a,b\n1\n") fails csv.ParseError { line: 2, kind: :wrong_cell_count }
  expect table_of("a,a\n") fails csv.ParseError { line: 1, kind: :duplicate_column }
}
