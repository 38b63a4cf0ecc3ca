// Decides which texts are one value, in the columns that a `compare` names.
import unicode
import ./rules { Column }
import ./values { Value }

pub type Difference = spaces | case | zeros

pub data Group {
  columns: List<Column>,
  ignored: List<Difference> = [],
  // The first text of each `same` list, by each of the list's texts once it's reduced.
  lists: Map<Text, Value> = Map(),
}

// Two texts are one value just when they have the same meaning. A list goes by its first text.
pub type Meaning = listed(Value) | unlisted(Text)

pub fn Group.meaning(self, text: Str) -> Meaning {
  reduced = @reduce(text)
  if @lists.get(reduced) is some(first) { :listed(first) } else { :unlisted(reduced) }
}

// Returns the text without the differences that the group ignores.
pub fn Group.reduce(self, text: Str) -> Text {
  var reduced = if @ignored.has(:spaces) { unicode.words(text).join(" ") } else { "{text}" }
  if @ignored.has(:case) { reduced = unicode.fold_simple(reduced) }
  if @ignored.has(:zeros) and shortest_number(reduced) is some(number) { return number }
  reduced
}

// Returns the shortest way to write a number, or none for any other text. The result is itself a
// number, so it can't be mistaken for a text such as "7." or ".5".
fn shortest_number(text: Str) -> Text? {
  (whole, after_point) = text.trim_prefix("-").cut('.')
  fraction = after_point else "0"
  if not is_digits(whole) or not is_digits(fraction) { return none }

  start = whole.bytes.find_where(digit => digit != '0') else (whole.size - 1)
  var number = "{whole[start..]}"
  if fraction.bytes.find_last_where(digit => digit != '0') is some(last) {
    number.add(".{fraction[..last + 1]}")
  }

  if text.starts_with("-") and number != "0" { "-{number}" } else { number }
}

fn is_digits(text: Str) -> Bool {
  not text.is_empty() and text.bytes.all(byte => byte.is_digit())
}
