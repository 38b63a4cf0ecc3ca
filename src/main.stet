// The command: reads the arguments and the files, and saves what the other modules work out.
import cli
import csv
import io
import printf
import system
import ./output
import ./parser { RuleFile }
import ./report { Inputs, Report }
import ./rules { Rule }
import ./spellings
import ./tables { Table }
import ./termination
import ./values { Values }

// All that's ever written is one report's files, to the folder that was checked.
claim never uses files except [files.read, output.save]

claim before output.save(folder, saved, replace) {
  last Report.files returned files
    and files == saved
    and last check_destination(options) returned may_replace
    and replace == may_replace
    and identical(folder, options.out.path())
}

// The repair doesn't start until the output folder has been checked.
claim before Report.new(_) { check_destination returned _ }

// Rules are only run once they've been found not to be a runaway.
claim before Report.new(inputs) {
  any termination.find_runaway(all, column_counts) returned none {
    all == inputs.rules and column_counts == inputs.tables.map(input => input.columns.size)
  }
}

// Fills the gaps in CSV files, by applying rules until nothing changes.
data Options {
  rules: cli.File,
  files: Files,
  out: cli.File,        // the folder to create for the repaired files and the reports
  replace: Bool,        // replace that folder if an earlier run wrote it
  blank: List<Text>,    // treat cells with this text, such as NA, as blanks
  show_unknowns: Bool,  // write the blanks that are left as their names, such as ?1
  mark: MarkName?,      // say in this column which rows are placeholders, and which were filled
}

type MarkName = Text where not it.is_blank(), "can't be empty or all spaces"
type Files = List<cli.File> where it.size > 0

Options is cli.Cli {
  rules as "RULES", files as "CSV", out as "-o --out FOLDER", mark as "--mark NAME"
}

// The ways that a run can fail. Each one holds the message for the user.
type Failure = refused(Text) | write_failed(Text)

fn read_text(file: cli.File) -> Text {
  io.read_text(file.path()) catch e { fail Failure.refused("{e.unquoted()}") }
}

fn read_tables(files: [cli.File], mark_name: Str?, edit values: Values) -> List<Table> {
  var all = List<Table>()
  for file in files {
    file_name = file.text().cut_last('/').1 else file.text()
    text = read_text(file)
    parsed = tables.parse(file_name, text, edit values, mark_name) catch csv.ParseError(e) {
      fail Failure.refused("{file.text()}:{e.line}: {e.kind.message()}")
    }

    if all.any(earlier => earlier.name == parsed.name) {
      fail Failure.refused("{file.text()}: another file's table is also named {parsed.name}")
    }

    all.push(parsed)
  }

  all
}

fn read_rules(file: cli.File, inputs: [Table], edit values: Values) -> RuleFile {
  text = read_text(file)
  parser.parse(text, inputs, edit values) catch e {
    fail Failure.refused("{file.text()}:{e.line}:{e.column}: {e.message}")
  }
}

fn check_termination(file: cli.File, all: [Rule], inputs: [Table]) {
  runaway = termination.find_runaway(all, inputs.map(input => input.columns.size)) else return
  source = inputs[runaway.cause.table]
  column = "{source.name}.{source.columns[runaway.cause.column]}"
  fail Failure.refused(
    "{file.text()}:{all[runaway.rule].line}: this rule could create placeholders for ever, since "
      + "one for a blank in {column} can lead to a new blank there. Use 'is known' to leave "
      + "those blanks out"
  )
}

fn read_inputs(options: Options) -> Inputs {
  var values = Values(options.blank)
  var inputs = read_tables(options.files, options.mark, edit values)
  var parsed = read_rules(options.rules, inputs, edit values)
  spelled = spellings.unify(parsed.groups, edit inputs, edit parsed.rules, values)
  check_termination(options.rules, parsed.rules, inputs)
  Inputs { values, tables: inputs, rules: parsed.rules, spellings: spelled }
}

fn explain(obstacle: output.Obstacle, out: cli.File) -> Text {
  match obstacle {
    :no_name => "can't be the output folder, since it doesn't end in a name. Give the folder's own "
      + "name, or a new folder inside it"
    :link => "is a link, so it can't be the output folder. Give the folder that it leads to, or a "
      + "new folder inside it"
    :no_parent => "can't be created, since the folder {out.setting().parent_folder()} doesn't exist"
  }
}

// Fails unless the output folder can be put in place, and that would lose nothing but an earlier
// run's output. Returns whether there is such output to replace.
fn check_destination(options: Options) -> Bool {
  claim if succeeds {
    every input in options.files + [options.rules] {
      io.is_within(input.path(), options.out.path()) returned false
    }
  }

  claim if succeeds { output.find_obstacle(options.out.path()) returned none }
  claim if succeeds and result {
    options.replace and output.is_earlier_output(options.out.path()) returned true
  }

  out = options.out.path()
  for input in options.files + [options.rules] {
    if io.is_within(input.path(), out) {
      fail Failure.refused("{input.text()} is inside the output folder")
    }
  }

  if output.find_obstacle(out) is some(obstacle) {
    fail Failure.refused("{options.out.text()} {explain(obstacle, options.out)}")
  }

  if not io.exists(out) or io.list_names(out).is_empty() { return false }
  if not output.is_earlier_output(out) {
    fail Failure.refused("{options.out.text()} holds something other than an earlier run's output")
  }

  if not options.replace {
    fail Failure.refused(
      "{options.out.text()} holds an earlier run's output, which --replace replaces"
    )
  }

  true
}

fn run(options: Options) -> u8 {
  // The exit code is only 0 or 1 once the output is saved, and says whether it has contradictions.
  claim if succeeds { output.save returned _ }
  claim if succeeds {
    last Report.has_contradictions returned found and result == if found { 1 } else { 0 }
  }

  replace = check_destination(options) catch io.Error(e) { fail Failure.refused("{e.unquoted()}") }

  report = Report(read_inputs(options))
  files = report.files(options.show_unknowns)
  output.save(options.out.path(), files, replace) catch e {
    fail Failure.write_failed("can't save {options.out.text()}: {e}")
  }

  for line in report.summary() { Console.print(printf.replace_control_chars(line)) }
  if report.has_contradictions() { 1 } else { 0 }
}

// Prints the message on standard error, with any control characters escaped, and returns the code.
fn report_error(exit_code: u8, message: Str) -> u8 {
  io.report(exit_code, "gapfill: {system.unquoted_line(message)}")
}

fn main() -> u8 {
  claim every run(_) returned exit_code { result == exit_code }

  options = cli.read<Options>("gapfill") catch e { return cli.report(e) }
  run(options) catch failure {
    match failure {
      :refused(message) => report_error(2, message)
      :write_failed(message) => report_error(3, message)
    }
  }
}
