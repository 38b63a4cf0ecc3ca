// The column that says which rows a repair made or filled. It's the user's, and not the rules'.
import csv

// Returns CSV text with a further column at the end, which is empty below its header. `header` goes
// in as it is. Empty lines aren't rows, so they get no cell.
pub fn with_last_column(text: Str, separator: csv.Separator, header: Str) -> Text {
  body = text.trim_prefix("\u{feff}")
  var widened = "{text.trim_suffix(body)}", cell = header
  var is_in_quotes = false, line_break = ""[..]
  for line in body.split('\n') {
    if line.count("\"") % 2 == 1 { is_in_quotes = not is_in_quotes }
    content = line.trim_suffix("\r")
    widened.add(line_break)
    widened.add(content)
    if not is_in_quotes and not content.is_empty() {
      widened.push(separator)
      widened.add(cell)
      cell = ""
    }

    widened.add(line[content.size..])
    line_break = "\n"
  }

  widened
}
