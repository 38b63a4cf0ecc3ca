// Parses a file of rules, and checks its names against the tables. README.md has the grammar.
import scan
import unicode
import ./rules { Conclusion, Condition, Equation, Field, Need, Pin, Rule, Term }
import ./tables { Table }
import ./values { Values }

const word_bytes = ascii_set_where(c => c is 'a'..='z' | 'A'..='Z' | '0'..='9' | '_' | '-')
const keywords: List<Text> = ["rule", "for", "in", "where", "and", "is", "then", "some", "with"]

data Variable { name: Text, table: Size }

// `variables` are those of the rule that's being read.
type Parser { input: scan.Scanner, tables: [Table], variables: List<Variable> = [] }

pub fn parse(text: Str, tables: [Table], edit values: Values) -> List<Rule> {
  input = scan.new(text.trim_prefix("\u{feff}"), scan.Comments { line: "#" })
  var parser = Parser { input, tables }, all = List<Rule>()
  while parser.input.skip_to_token() is not none {
    rule = parser.rule(all, edit values)
    all.push(rule)
  }

  all
}

fn Parser.rule(edit self, earlier: [Rule], edit values: Values) -> Rule {
  @expect_keyword("rule")
  start = @token_start()
  name = @quoted() else fail @input.error("expected the rule's name, in double quotes")
  if earlier.any(rule => rule.name == name) {
    fail @input.error_at(start, "another rule has this name")
  }

  @variables.clear()
  @expect_keyword("for")
  var tables: List<Size> = [@declare_variable()]
  while @input.eat_token(",") { tables.push(@declare_variable()) }

  var conditions = List<Condition>()
  if @eat_keyword("where") {
    conditions.push(@condition(edit values))
    while @eat_keyword("and") { conditions.push(@condition(edit values)) }
  }

  @expect_keyword("then")
  conclusion = @conclusion(edit values)
  Rule { name, line: scan.position(@input.text, start).line, tables, conditions, conclusion }
}

// Reads `sale in sales`, and returns the table.
fn Parser.declare_variable(edit self) -> Size {
  start = @token_start()
  name = @word()
  if name.is_empty() or keywords.has(name) {
    fail @input.error_at(start, "expected a name for a record, as in: sale in sales")
  }

  if @variables.any(variable => variable.name == name) {
    fail @input.error_at(start, "this rule already has a record named {name}")
  }

  @expect_keyword("in")
  table_start = @token_start()
  table_name = @name("a table")
  table = @tables.find_where(each => each.name == table_name) else {
    choices = @tables.map(each => each.name).join(", ")
    fail @input.error_at(table_start, "no table is named {table_name}. The tables are: {choices}")
  }

  @variables.push(Variable { name, table })
  table
}

fn Parser.condition(edit self, edit values: Values) -> Condition {
  field = @field()
  if @input.eat_token("=") { return :equal(field, @term(edit values)) }
  if @input.eat_token("!=") { return :different(field, @term(edit values)) }
  if not @eat_keyword("is") { fail @input.error("expected '=', '!=' or 'is known'") }
  @expect_keyword("known")
  :known(field)
}

fn Parser.conclusion(edit self, edit values: Values) -> Conclusion {
  if @eat_keyword("some") { return :exists(@need(edit values)) }
  var equations: List<Equation> = [@equation(edit values)]
  while @eat_keyword("and") { equations.push(@equation(edit values)) }
  :equate(equations)
}

// Reads `store in stores with store.code = sale.store and …`.
fn Parser.need(edit self, edit values: Values) -> Need {
  needed = @variables.size
  table = @declare_variable()
  @expect_keyword("with")
  var pins = List<Pin>()
  loop {
    start = @token_start()
    Equation { field, term } = @equation(edit values)
    if field.variable != needed or (term is :field(source) and source.variable == needed) {
      fail @input.error_at(
        start,
        "{@variables[needed].name} has to be on the left of '=', and only there",
      )
    }

    if pins.any(pin => pin.column == field.column) {
      fail @input.error_at(start, "this column was already given")
    }

    pins.push(Pin { column: field.column, term })
    if not @eat_keyword("and") { return Need { table, pins } }
  }
}

fn Parser.equation(edit self, edit values: Values) -> Equation {
  field = @field()
  if not @input.eat_token("=") { fail @input.error("expected '='") }
  Equation { field, term: @term(edit values) }
}

fn Parser.term(edit self, edit values: Values) -> Term {
  start = @token_start()
  text = @quoted() else return :field(@field(hint: ". A value goes in double quotes"))
  value = values.read(text) else fail @input.error_at(start, "this text is a blank, not a value")
  :value(value)
}

// Reads `sale.store`. `hint` ends the message if there's no such record.
fn Parser.field(edit self, hint: Str = "") -> Field {
  start = @token_start()
  name = @word()
  if name.is_empty() {
    fail @input.error("expected a record's column, as in: sale.store{hint}")
  }

  variable = @variables.find_where(each => each.name == name)
    else fail @input.error_at(start, "this rule has no record named {name}{hint}")

  if not @input.eat_token(".") { fail @input.error("expected '.' and a column") }
  column_start = @token_start()
  column_name = @name("a column")
  source = @tables[@variables[variable].table]
  column = source.columns.find(column_name) else {
    choices = source.columns.join(", ")
    fail @input.error_at(
      column_start,
      "{source.name} has no column named {column_name}. Its columns are: {choices}",
    )
  }

  Field { variable, column }
}

// Reads the name of a table or a column, which needs quotes unless it's one word.
fn Parser.name(edit self, what: Str) -> Text {
  start = @token_start()
  name = @quoted() else @word()
  if name.is_empty() { fail @input.error_at(start, "expected the name of {what}") }
  name
}

// Reads text in double quotes, if that's what comes next. As in CSV, a quote inside is doubled.
fn Parser.quoted(edit self) -> Text? {
  start = @token_start()
  if not @input.eat("\"") { return none }
  var text = ""
  loop {
    text.add(@input.eat_chars_while(c => c != '"' and c != '\n'))
    if not @input.eat("\"") {
      fail @input.error_at(start, "this quote isn't closed on its line")
    }

    if not @input.eat("\"") { return text }
    text.push('"')
  }
}

fn Parser.word(edit self) -> Text {
  _ = @input.skip_to_token()
  @input.eat_chars_while(c => unicode.is_letter(c) or c is '0'..='9' | '_' | '-')
}

fn Parser.eat_keyword(edit self, keyword: Str) -> Bool { @input.eat_keyword(keyword, word_bytes) }

fn Parser.expect_keyword(edit self, keyword: Str) {
  if not @eat_keyword(keyword) { fail @input.error("expected '{keyword}'") }
}

fn Parser.token_start(edit self) -> Size {
  _ = @input.skip_to_token()
  @input.offset()
}
