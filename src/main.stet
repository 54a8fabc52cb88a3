// The command line. This is the only module that reads files or prints.
import cli
import io
import system
import ./form { Form }
import ./printing
import ./sheet { Problem, Sheet }
import ./translate { translate }
import ./xlsform

// Turns an XLSForm's relevance conditions into go-to instructions for a paper form.
data Options { command: Command }

type Command =
  | print(Source)  // print the numbered questionnaire

data Source {
  survey: cli.File,    // the survey sheet, saved as CSV
  choices: cli.File?,  // the choices sheet, saved as CSV
}

Options is cli.Cli { command as "COMMAND" }
Source is cli.Cli { survey as "SURVEY", choices as "CHOICES" }

const bad_input: u8 = 2
const output_lost: u8 = 3

data Outcome { output: Text, exit_code: u8 = 0 }

fn report(exit_code: u8, message: Str) -> u8 {
  io.report(exit_code, "paperskips: {system.unquoted_line(message)}")
}

fn warn(message: Str) { _ = report(0, "warning: {message}") }

fn read_form(survey_file: cli.File, choices_file: cli.File?) -> Form {
  var lists = xlsform.Lists()
  if choices_file is some(file) {
    lists = xlsform.read_choices(sheet.open("choices", io.read_text(file.path())))
  }

  survey = xlsform.read_survey(sheet.open("survey", io.read_text(survey_file.path())), lists)
  for warning in survey.warnings { warn(warning.message()) }
  survey.form
}

fn print(source: Source) -> Outcome {
  digital = read_form(source.survey, source.choices)
  printed = translate(digital)
  numbers = printed.numbers()
  for position in printed.unreached() { warn("question {numbers[position]} is never asked") }
  Outcome { output: printing.questionnaire(digital, printed) }
}

fn run(command: Command) -> Outcome {
  match command {
    :print(source) => print(source)
  }
}

fn main() -> u8 {
  options = cli.read<Options>("paperskips") catch e { return cli.report(e) }
  outcome = run(options.command) catch e {
    return match e {
      Problem(problem) => report(bad_input, problem.message())
      io.Error(reason) => report(bad_input, "{reason}")
    }
  }

  io.with_stdout(add => add(outcome.output)) catch e {
    return report(output_lost, "the output is incomplete: {e}")
  }

  outcome.exit_code
}
