// Chooses the separator that a file is read by.
import csv

const all: List<csv.Separator> = [',', ';', '\t', '|']

// A separator fits if it reads the whole file, without a mistake, as two or more columns. If just
// one fits, it's used. If none does, the file is one column or will be refused. If several do, the
// guess decides, unless the file can't be read that way.
pub fn choose(text: Str, mark_name: Str? = none) -> csv.Separator {
  guess = guess_at(text)
  fitting = those_that_fit(text, guess)
  match fitting {
    [only] => only
    [] => that_finds_marks(text, guess, mark_name) else guess
    [first, ..] => if fitting.has(guess) or is_readable(text, guess) { guess } else { first }
  }
}

// Goes by the first 20 rows. A guess that doesn't split the header came from the values of a file
// with one column.
fn guess_at(text: Str) -> csv.Separator {
  guess = csv.guess_separator(text)
  if header_width(text, guess) is some(0 | 1) { ',' } else { guess }
}

// If the guess is all that's left, it's taken on trust. It would be used even if it didn't fit, so
// that saves reading an ordinary file twice.
fn those_that_fit(text: Str, guess: csv.Separator) -> List<csv.Separator> {
  candidates = all.filter(each => {
    header_of(text, each).size > 1 and (each == guess or is_readable(text, each))
  })

  if candidates.size == 1 { return candidates }
  candidates.filter(each => each != guess or is_readable(text, each))
}

// This only decides which mistake a refused file is refused for. If the guess can't read the
// header, it may have come from inside the quoted name of the column for marks. The separator that
// finds that column leads to the real mistake, further down.
fn that_finds_marks(text: Str, guess: csv.Separator, mark_name: Str?) -> csv.Separator? {
  name = try mark_name
  if header_width(text, guess) is not none { return none }
  all.first_where(each => header_of(text, each).has(name))
}

fn is_readable(text: Str, separator: csv.Separator) -> Bool {
  var reader = csv.named_reader(text, separator) catch _ { return false }
  while reader.next() catch _ { return false } {}
  true
}

// Returns none if the header's cells can't be told apart. A repeated name isn't such a mistake.
fn header_width(text: Str, separator: csv.Separator) -> Size? {
  var reader = csv.reader(text, separator)
  has_header = reader.next() catch _ { return none }
  if has_header { reader.row.size } else { 0 }
}

// Returns no names if the header can't be read with this separator.
pub fn header_of(text: Str, separator: csv.Separator) -> List<Text> {
  reader = csv.named_reader(text, separator) catch _ { return [] }
  reader.names
}
