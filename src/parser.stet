// Parses a file of rules, and checks its names against the tables. README.md has the grammar.
import scan
import unicode
import ./groups { Difference, Group }
import ./rules { Column, Conclusion, Condition, Equation, Field, Need, Pin, Rule, Term }
import ./tables { Table }
import ./values { Value, Values }

const word_bytes = ascii_set_where(c => c is 'a'..='z' | 'A'..='Z' | '0'..='9' | '_' | '-')
const keywords: List<Text> = ["rule", "for", "in", "where", "and", "is", "then", "some", "with"]

data Variable { name: Text, table: Size }

pub data RuleFile { rules: List<Rule>, groups: List<Group> }

// A rule compares or equates two columns, at this offset in the text.
data Pairing { start: Size, left: Column, right: Column }

type Parser {
  input: scan.Scanner,
  tables: [Table],
  // Those of the rule that's being read.
  variables: List<Variable> = [],
  groups: List<Group> = [],
  // These are checked last, since a group may come after the rules that use its columns.
  pairings: List<Pairing> = [],
}

pub fn parse(text: Str, tables: [Table], edit values: Values) -> RuleFile {
  input = scan.new(text.trim_prefix("\u{feff}"), scan.Comments { line: "#" })
  var parser = Parser { input, tables }, all = List<Rule>()
  while parser.input.skip_to_token() is not none {
    if parser.eat_keyword("compare") {
      group = parser.group(edit values)
      parser.groups.push(group)
    } else {
      rule = parser.rule(all, edit values)
      all.push(rule)
    }
  }

  parser.check_pairings()
  RuleFile { rules: all, groups: parser.groups }
}

// Reads `stores.region, sales.region ignoring case and spaces same "East", "E"`.
fn Parser.group(edit self, edit values: Values) -> Group {
  var group = Group { columns: [] }
  loop {
    start = @token_start()
    table = @table()
    column = Column { table, column: @column_of(table) }
    if group.columns.has(column) or @group_of(column) is not none {
      fail @input.error_at(start, "{@column_name(column)} is already in a group")
    }

    group.columns.push(column)
    if not @input.eat_token(",") { break }
  }

  if @eat_keyword("ignoring") {
    group.ignored.push(@difference())
    while @eat_keyword("and") { group.ignored.push(@difference()) }
  }

  while @eat_keyword("same") { @same_list(edit group, edit values) }
  group
}

fn Parser.difference(edit self) -> Difference {
  start = @token_start()
  Difference.from_name(@word())
    else fail @input.error_at(start, "expected 'case', 'spaces' or 'zeros'")
}

// Reads `"East", "E", "Est"`, and adds it to the group's lists.
fn Parser.same_list(edit self, edit group: Group, edit values: Values) {
  var listed = List<Value>()
  loop {
    start = @token_start()
    value = @value(edit values) else fail @input.error("expected a value, in double quotes")
    if group.meaning(values.text(value)) is :listed(first) {
      fail @input.error_at(start, "this value is already in the list of \"{values.text(first)}\"")
    }

    listed.push(value)
    if not @input.eat_token(",") { break }
  }

  if listed.size < 2 { fail @input.error("expected ',' and another value") }
  for value in listed { group.lists[group.reduce(values.text(value))] = listed[0] }
}

fn Parser.check_pairings(self) {
  for pairing in @pairings {
    if @group_of(pairing.left) == @group_of(pairing.right) { continue }
    fail @input.error_at(
      pairing.start,
      "{@column_name(pairing.left)} and {@column_name(pairing.right)} can only be compared or "
        + "equated if one 'compare' names them both",
    )
  }
}

fn Parser.group_of(self, column: Column) -> Size? {
  @groups.find_where(group => group.columns.has(column))
}

fn Parser.column_name(self, column: Column) -> Text {
  "{@tables[column.table].name}.{@tables[column.table].columns[column.column]}"
}

fn Parser.rule(edit self, earlier: [Rule], edit values: Values) -> Rule {
  @expect_keyword("rule")
  start = @token_start()
  name = @quoted() else fail @input.error("expected the rule's name, in double quotes")
  if earlier.any(rule => rule.name == name) {
    fail @input.error_at(start, "another rule has this name")
  }

  @variables.clear()
  @expect_keyword("for")
  var tables: List<Size> = [@declare_variable()]
  while @input.eat_token(",") { tables.push(@declare_variable()) }

  var conditions = List<Condition>()
  if @eat_keyword("where") {
    conditions.push(@condition(edit values))
    while @eat_keyword("and") { conditions.push(@condition(edit values)) }
  }

  @expect_keyword("then")
  conclusion = @conclusion(edit values)
  Rule { name, line: scan.position(@input.text, start).line, tables, conditions, conclusion }
}

// Reads `sale in sales`, and returns the table.
fn Parser.declare_variable(edit self) -> Size {
  start = @token_start()
  name = @word()
  if name.is_empty() or keywords.has(name) {
    fail @input.error_at(start, "expected a name for a record, as in: sale in sales")
  }

  if @variables.any(variable => variable.name == name) {
    fail @input.error_at(start, "this rule already has a record named {name}")
  }

  @expect_keyword("in")
  table = @table()
  @variables.push(Variable { name, table })
  table
}

fn Parser.table(edit self) -> Size {
  start = @token_start()
  name = @name("a table")
  @tables.find_where(each => each.name == name) else {
    choices = @tables.map(each => each.name).join(", ")
    fail @input.error_at(start, "no table is named {name}. The tables are: {choices}")
  }
}

fn Parser.condition(edit self, edit values: Values) -> Condition {
  field = @field()
  if @input.eat_token("=") { return :equal(field, @term(field, edit values)) }
  if @input.eat_token("!=") { return :different(field, @term(field, edit values)) }
  if not @eat_keyword("is") { fail @input.error("expected '=', '!=' or 'is known'") }
  @expect_keyword("known")
  :known(field)
}

fn Parser.conclusion(edit self, edit values: Values) -> Conclusion {
  if @eat_keyword("some") { return :exists(@need(edit values)) }
  var equations: List<Equation> = [@equation(edit values)]
  while @eat_keyword("and") { equations.push(@equation(edit values)) }
  :equate(equations)
}

// Reads `store in stores with store.code = sale.store and …`.
fn Parser.need(edit self, edit values: Values) -> Need {
  needed = @variables.size
  table = @declare_variable()
  @expect_keyword("with")
  var pins = List<Pin>()
  loop {
    start = @token_start()
    Equation { field, term } = @equation(edit values)
    if field.variable != needed or (term is :field(source) and source.variable == needed) {
      fail @input.error_at(
        start,
        "{@variables[needed].name} has to be on the left of '=', and only there",
      )
    }

    if pins.any(pin => pin.column == field.column) {
      fail @input.error_at(start, "this column was already given")
    }

    pins.push(Pin { column: field.column, term })
    if not @eat_keyword("and") { return Need { table, pins } }
  }
}

fn Parser.equation(edit self, edit values: Values) -> Equation {
  field = @field()
  if not @input.eat_token("=") { fail @input.error("expected '='") }
  Equation { field, term: @term(field, edit values) }
}

// Reads what's set against `left`.
fn Parser.term(edit self, left: Field, edit values: Values) -> Term {
  start = @token_start()
  if @value(edit values) is some(value) { return :value(value) }
  right = @field(hint: ". A value goes in double quotes")
  @pairings.push(Pairing { start, left: @column_in(left), right: @column_in(right) })
  :field(right)
}

fn Parser.column_in(self, field: Field) -> Column {
  Column { table: @variables[field.variable].table, column: field.column }
}

// Reads a value in double quotes, if that's what comes next.
fn Parser.value(edit self, edit values: Values) -> Value? {
  start = @token_start()
  text = try @quoted()
  value = values.read(text) else fail @input.error_at(start, "this text is a blank, not a value")
  value
}

// Reads `sale.store`. `hint` ends the message if there's no such record.
fn Parser.field(edit self, hint: Str = "") -> Field {
  start = @token_start()
  name = @word()
  if name.is_empty() {
    fail @input.error("expected a record's column, as in: sale.store{hint}")
  }

  variable = @variables.find_where(each => each.name == name)
    else fail @input.error_at(start, "this rule has no record named {name}{hint}")

  Field { variable, column: @column_of(@variables[variable].table) }
}

// Reads `.store`.
fn Parser.column_of(edit self, table: Size) -> Size {
  if not @input.eat_token(".") { fail @input.error("expected '.' and a column") }
  start = @token_start()
  name = @name("a column")
  source = @tables[table]
  if source.mark_column?.name == name {
    fail @input.error_at(start, "{name} is the column for --mark, so no rule or group can name it")
  }

  source.columns.find(name) else {
    choices = source.columns.join(", ")
    fail @input.error_at(
      start,
      "{source.name} has no column named {name}. Its columns are: {choices}",
    )
  }
}

// Reads the name of a table or a column, which needs quotes unless it's one word.
fn Parser.name(edit self, what: Str) -> Text {
  start = @token_start()
  name = @quoted() else @word()
  if name.is_empty() { fail @input.error_at(start, "expected the name of {what}") }
  name
}

// Reads text in double quotes, if that's what comes next. As in CSV, a quote inside is doubled.
fn Parser.quoted(edit self) -> Text? {
  start = @token_start()
  if not @input.eat("\"") { return none }
  var text = ""
  loop {
    text.add(@input.eat_chars_while(c => c != '"' and c != '\n'))
    if not @input.eat("\"") {
      fail @input.error_at(start, "this quote isn't closed on its line")
    }

    if not @input.eat("\"") { return text }
    text.push('"')
  }
}

fn Parser.word(edit self) -> Text {
  _ = @input.skip_to_token()
  @input.eat_chars_while(c => unicode.is_letter(c) or c is '0'..='9' | '_' | '-')
}

fn Parser.eat_keyword(edit self, keyword: Str) -> Bool { @input.eat_keyword(keyword, word_bytes) }

fn Parser.expect_keyword(edit self, keyword: Str) {
  if not @eat_keyword(keyword) { fail @input.error("expected '{keyword}'") }
}

fn Parser.token_start(edit self) -> Size {
  _ = @input.skip_to_token()
  @input.offset()
}
