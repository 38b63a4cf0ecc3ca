// Builds the inputs of the other modules' tests from text.
import ./parser
import ./rules { Rule }
import ./tables { Table }
import ./values { Values }

pub data Sample { values: Values, tables: List<Table>, rules: List<Rule> }

// Each file is written on one line, as in "stores: code,region / S1,North".
pub fn sample(files: [Str], rules_text: Str) -> Sample {
  var values = Values(), inputs = List<Table>()
  for file in files {
    (name, some(rows)) = file.cut_text(": ") else panic("a file starts with its name")
    text = rows.replace(" / ", "\n") + "\n"
    inputs.push(tables.parse("{name}.csv", text, edit values) catch e { panic("{e}") })
  }

  parsed = parser.parse(rules_text, inputs, edit values)
  Sample { values, tables: inputs, rules: parsed }
}
