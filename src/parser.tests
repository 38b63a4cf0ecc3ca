import ./report { Inputs }
import ./samples { sample }

const every_form = `
  # A comment.
  rule "the ""same"" region"
    for sale in sales, store in "all stores"  # Another.
    where sale.store = store."Store Code" and sale.région != "North" and sale.store is known
    then sale.région = store.region and store.region = "North"
  rule "a store" for s in sales then some t in "all stores" with t."Store Code" = s.store and t.region = "North"
  `

fn parsed(text: Str) -> Inputs {
  sample(["sales: store,région", "all stores: Store Code,region"], text)
}

fn mistake(text: Str) -> Text {
  _ = parsed(text) catch e { return "{e.line}:{e.column}: {e.message}" }
  "none"
}

// Puts the text on the second line of a rule about a sale `s`.
fn mistake_in_body(text: Str) -> Text { mistake("rule \"r\" for s in sales\n{text}") }

fn at(variable: Size, column: Size) -> Field { Field { variable, column } }

test "every form is read" {
  var result = parsed(each("", "\u{feff}") + every_form.replace("\n", each("\n", "\r\n")))
  north: Term = :value(result.values.read("North") else panic("it isn't blank"))
  expect result.rules.size == 2
  expect result.rules[0] == Rule {
    name: `the "same" region`,
    line: 2,
    tables: [0, 1],
    conditions: [:equal(at(0, 0), :field(at(1, 0))), :different(at(0, 1), north), :known(at(0, 0))],
    conclusion: :equate([
      Equation { field: at(0, 1), term: :field(at(1, 1)) },
      Equation { field: at(1, 1), term: north },
    ]),
  }

  expect result.rules[1] == Rule {
    name: "a store",
    line: 6,
    tables: [0],
    conditions: [],
    conclusion: :exists(Need {
      table: 1,
      pins: [Pin { column: 0, term: :field(at(0, 0)) }, Pin { column: 1, term: north }],
    }),
  }
}

test "a mistake is reported with its place" {
  expect mistake("rules") == "1:1: expected 'rule'"
  expect mistake("rule r") == "1:6: expected the rule's name, in double quotes"
  expect mistake("rule \"r\n\"") == "1:6: this quote isn't closed on its line"
  expect mistake(every_form + "\nrule \"a store\"") == "7:6: another rule has this name"
  expect mistake(`rule "r" for in sales`)
    == "1:14: expected a name for a record, as in: sale in sales"
  expect mistake(`rule "r" for s in sale`)
    == "1:19: no table is named sale. The tables are: sales, all stores"
  expect mistake_in_body(", s in sales") == "2:3: this rule already has a record named s"
  expect mistake_in_body("") == "2:1: expected 'then'"
  expect mistake_in_body("where s.store is blank") == "2:18: expected 'known'"
  expect mistake_in_body("where s.store < s.store") == "2:15: expected '=', '!=' or 'is known'"
  expect mistake_in_body("then s.shop")
    == "2:8: sales has no column named shop. Its columns are: store, région"
  expect mistake_in_body("then s.store = S1")
    == "2:16: this rule has no record named S1. A value goes in double quotes"
  expect mistake_in_body(`then s.store = ""`) == "2:16: this text is a blank, not a value"
  expect mistake_in_body(`then s.store != "S1"`) == "2:14: expected '='"
}

test "a needed record's columns are each given once, from outside it" {
  need = "then some t in sales with"
  expect mistake_in_body("{need} {each("s.store = t.store", "t.store = t.région")}")
    == "2:27: t has to be on the left of '=', and only there"
  expect mistake_in_body("{need} t.store = s.store and t.store = s.région")
    == "2:49: this column was already given"
}

const two_groups = `
  compare sales.région, "all stores".region
    ignoring case and spaces  # A comment.
    same "East", "E", " e" same "West", "W"
  rule "r" for s in sales, t in "all stores" where s.store = t."Store Code" then s.région = t.region
  compare "all stores"."Store Code", sales.store
  `

test "groups are read, before or after the rules that use them" {
  var given = parsed("")
  file = parse(two_groups, given.tables, edit given.values)
  listed = ["East", "West"].map(text => given.values.read(text) else panic("it isn't blank"))
  expect file.rules.size == 1
  expect file.groups == [
    Group {
      columns: [Column { table: 0, column: 1 }, Column { table: 1, column: 1 }],
      ignored: [:case, :spaces],
      lists: Map.of_pairs([
        ("east", listed[0]),
        ("e", listed[0]),
        ("west", listed[1]),
        ("w", listed[1]),
      ]),
    },
    Group { columns: [Column { table: 1, column: 0 }, Column { table: 0, column: 0 }] },
  ]
}

test "a group's words can still be names" {
  word = each("compare", "ignoring", "same", "case", "spaces", "zeros")
  rule = "rule \"{word}\" for {word} in {word} then {word}.{word} = {word}.{word}\n"
  group = each("", "compare {word}.{word} ignoring case")
  expect sample(["{word}: {word}"], rule + group).rules.size == 1
}

test "a mistake in a group is reported with its place" {
  expect mistake("compare") == "1:8: expected the name of a table"
  expect mistake("compare sales") == "1:14: expected '.' and a column"
  expect mistake("compare shops.code")
    == "1:9: no table is named shops. The tables are: sales, all stores"
  expect mistake("compare sales.shop")
    == "1:15: sales has no column named shop. Its columns are: store, région"
  expect mistake("compare sales.store{each(",\n        ", "\ncompare ")}sales.store")
    == "2:9: sales.store is already in a group"

  group = "compare sales.store\n"
  expect mistake("{group}ignoring {each("", "accents", "cases")}")
    == "2:10: expected 'case', 'spaces' or 'zeros'"
  expect mistake(group + `same "a"`) == "2:9: expected ',' and another value"
  expect mistake(group + `same "a", b`) == "2:11: expected a value, in double quotes"
  expect mistake(group + `same "a", " "`) == "2:11: this text is a blank, not a value"
}

test "two lists of one group can't share a value, in any spelling" {
  lists = `same "North", "N"` + "\n" + `same "None", "n"`
  expect mistake("compare sales.store ignoring case {lists}")
    == `2:14: this value is already in the list of "North"`
  expect mistake("compare sales.store {lists}") == "none"
  expect mistake(`compare sales.store same "a", "b" compare sales.région same "a", "b"`) == "none"
}

test "a group's column can't be set against one outside that group" {
  groups =
    each("compare sales.store", "compare sales.région", "compare sales.store compare sales.région")
  for body in [
    `where s.store = s.région then s.store = "a"`,
    `where s.store != s.région then s.store = "a"`,
    `then s.store = s.région`,
    `then some t in sales with t.store = s.région`,
  ] {
    place = "2:{(body.find_bytes("s.région") else panic("each has it")) + 1}"
    expect mistake_in_body("{body} {groups}")
      == "{place}: sales.store and sales.région can only be compared or equated if one 'compare' "
        + "names them both"
    expect mistake_in_body("{body} compare sales.région, sales.store") == "none"
  }
}

test "damaged rules are read or refused" (position: u16, new_byte: u8?) {
  var bytes = copy each(every_form, two_groups).bytes
  index = Int(position) % bytes.size
  if new_byte is some(byte) { bytes[index] = byte } else { bytes.truncate(index) }
  _ = mistake(bytes.utf8_lossy())
}

test "no rule or group can name the column for marks, whether or not the file has it yet" {
  file = each("t: x,Mark,mark", "t: x,Mark")
  for (before, after) in [
    ("compare t.x, t.", ""),
    (`rule "r" for a in t where a.`, ` is known then a.x = "v"`),
    (`rule "r" for a in t then a.x = a.`, ""),
    (`rule "r" for a in t then some b in t with b.`, ` = "v"`),
  ] {
    _ = sample([file], "{before}Mark{after}", mark_name: "mark")
    _ = sample([file], "{before}mark{after}", mark_name: "mark") catch e {
      expect e.line == 1 and e.column == before.size + 1
      expect e.message == "mark is the column for --mark, so no rule or group can name it"
      continue
    }

    panic("it wasn't refused")
  }
}
