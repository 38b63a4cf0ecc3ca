// The column that says which rows a repair made or filled. It's the user's, and not the rules'.
import csv
import ./values { Values }

pub type Mark = placeholder | filled

// `position` is among the file's columns. A column that's new comes after them all.
pub data MarkColumn {
  name: Text,
  position: Size,
  is_new: Bool,
  // The numbers of the rows that already have something there.
  occupied: Set<Size> = Set(),
}

pub fn MarkColumn.new(name: Str, header: [Text]) -> MarkColumn {
  found = header.find(name)
  MarkColumn { name, position: found else header.size, is_new: found is none }
}

// An earlier run's mark is never a blank, even if `--blank` has the same text.
pub fn is_vacant(text: Str, values: Values) -> Bool {
  values.is_blank(text) and Mark.from_name(text) is none
}

// Turns a change to the other columns, numbered without this one, into a change to the file.
pub fn MarkColumn.step_over(self, take change: csv.Change) -> csv.Change {
  // A fill keeps its row and its text, and never lands in this column.
  claim if old change is :set(row, column, text) {
    result is :set(new_row, new_column, new_text)
      and new_row == row
      and new_text == text
      and new_column != @position
      and new_column - Int(new_column > @position) == column
  }

  claim if old change is :append(cells) {
    result is :append(wider)
      and wider.get(@position) == ""
      and wider[..@position] + wider[@position + 1..] == cells
  }

  match take change {
    :set(row, column, text) => :set(row, if column < @position { column } else { column + 1 }, text)
    :append(cells) => :append(cells[..@position] + [""] + cells[@position..])
    :insert(_, _) | :remove(_) => panic("a repair only sets cells and appends rows")
  }
}

// Returns CSV text with a further column at the end, which is empty below its header. `header` goes
// in as it is. Empty lines aren't rows, so they get no cell.
pub fn with_last_column(text: Str, separator: csv.Separator, header: Str) -> Text {
  body = text.trim_prefix("\u{feff}")
  var widened = "{text.trim_suffix(body)}", cell = header
  var is_in_quotes = false, line_break = ""[..]
  for line in body.split('\n') {
    if line.count("\"") % 2 == 1 { is_in_quotes = not is_in_quotes }
    content = line.trim_suffix("\r")
    widened.add(line_break)
    widened.add(content)
    if not is_in_quotes and not content.is_empty() {
      widened.push(separator)
      widened.add(cell)
      cell = ""
    }

    widened.add(line[content.size..])
    line_break = "\n"
  }

  widened
}
