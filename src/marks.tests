test "a new column leaves the line ends, empty lines and byte-order mark as they were" {
  expect with_last_column("a;b\r\n\r\n1;2\n\n3;", ';', "m") == "a;b;m\r\n\r\n1;2;\n\n3;;"
  expect with_last_column("\u{feff}\na\n1\n\n", ',', "m") == "\u{feff}\na,m\n1,\n\n"
}

test "a line break in quotes doesn't end a row" {
  expect with_last_column("\"a\nb\"\n\"1\"\"\r\n\r\n2\"\r\n", ',', "m")
    == "\"a\nb\",m\n\"1\"\"\r\n\r\n2\",\r\n"
}

test "a row that's one blank gets a cell" {
  expect with_last_column("a\n\"\"\n \n", ',', "m") == "a,m\n\"\",\n ,\n"
}

table Piece | text: Str {
  letter    | "é"
  comma     | ","
  quote     | "\""
  quoted    | "\"\n,\""
  lf        | "\n"
  cr        | "\r"
  crlf      | "\r\n"
  bom       | "\u{feff}"
}

test "any text that can be read keeps its rows, and each has one more cell" (pieces: List<Piece>) {
  for size in 0..=pieces.size {
    text = pieces[..size].map(piece => piece.text).join("")
    var expected = csv.rows(text, ',') catch _ { continue }
    for at, edit row in expected {
      row.push(if at == 0 { "m" } else { "" })
    }

    expect csv.rows(with_last_column(text, ',', "m"), ',') == expected
  }
}
