fn are_one(ignored: [Difference], a: Str, b: Str) -> Bool {
  group = Group { columns: [], ignored }
  group.meaning(a) == group.meaning(b)
}

test "only the differences that are named are ignored" {
  named = each(Difference.all)
  expect are_one([named], "a b", " a  b") == (named == :spaces)
  expect are_one([named], "east", "East") == (named == :case)
  expect are_one([named], "7", "7.0") == (named == :zeros)
}

test "white space is dropped at the ends, and a run of it inside is one space" {
  expect are_one([:spaces], "a b", each("a b ", "\ta\r\nb", "a\u{a0}b", "\u{3000}a \u{2003}b"))
  expect not are_one([:spaces], "a b", each("ab", "a\u{200b}b", "a b\u{200b}"))
}

test "case is folded a character at a time, and accents count" {
  for (a, b) in [("Côte", "CÔTE"), ("ΟΔΟΣ", "οδος"), ("\u{212a}", "k"), ("ẞ", "ß"), ("ſ", "S")] {
    expect are_one([:case], a, b)
  }

  for (a, b) in [("Côte", "Cote"), ("ô", "o\u{302}"), ("ß", "ss"), ("İ", "i"), ("ı", "I")] {
    expect not are_one([:case], a, b)
  }
}

test "a number goes by its exact value, however long" {
  long = "1234567890".repeat(5)
  expect are_one([:zeros], "7", each("007", "7.0", "07.000"))
  expect are_one([:zeros], "0", each("-0", "000", "-00.00"))
  expect are_one([:zeros], "{long}.{long}", "00{long}.{long}00")
  expect not are_one([:zeros], "{long}1", "{long}2")
  expect not are_one([:zeros], "0.{long}1", "0.{long}2")
}

test "a text that isn't a plain decimal number keeps its zeros" {
  expect not are_one([:zeros], "7", each("+7", "7.", "7.0.0", "7,0", "7e0", " 7", "٧"))
  for (a, b) in [("1e3", "1000"), ("S07", "S7"), (".5", "0.5"), ("--07", "--7"), ("-", "0")] {
    expect not are_one([:zeros], a, b)
  }
}

test "spaces go first, in whatever order the differences are named" {
  expect are_one([:zeros, :case, :spaces], " 07 ", "7.0")
  expect not are_one([:zeros, :spaces], "- 7", "-7")
}

test "every short number is one with just those that equal it" {
  var by_meaning = Map<Meaning, Int>(), by_amount = Map<Int, Meaning>()
  group = Group { columns: [], ignored: [:zeros] }
  digits: List<Str> = ["0", "1", "00", "01", "10", "11", "001", "010", "100", "101"]
  for sign in ["", "-"] {
    for whole in digits {
      for fraction in [""] + digits {
        meaning = group.meaning("{sign}{whole}{if fraction == "" { "" } else { "." }}{fraction}")
        thousandths = "{sign}{whole}{fraction.pad_end(3, '0')}".to_int() else panic("it's digits")
        expect by_meaning.get_or_insert(meaning, thousandths) == thousandths
        expect by_amount.get_or_insert(thousandths, meaning) == meaning
      }
    }
  }
}
