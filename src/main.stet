// The command line. This is the only module that reads files or prints.
import cli
import io
import system
import ./csv_file { Problem }
import ./form { Form, Question }
import ./interview_file
import ./inventor { Inventor }
import ./labels
import ./languages
import ./layout { Section }
import ./pages
import ./printing
import ./tally { Tally }
import ./xlsform { Survey }

// Turns an XLSForm's relevance conditions into go-to instructions for a paper form.
data Options { command: Command }

type Command =
  | print(Source)     // print the numbered questionnaire
  | compare(Compare)  // put sample interviews through both forms

data Source {
  survey: cli.File,    // the survey sheet, saved as CSV
  choices: cli.File?,  // the choices sheet, saved as CSV
  language: Text?,     // print the labels in this language, such as French for label::French (fr)
}

type Count = Int where it >= 1

data Compare {
  survey: cli.File,       // the survey sheet, saved as CSV
  choices: cli.File?,     // the choices sheet, saved as CSV
  interviews: cli.File?,  // a CSV with a row for each interview, and a column for each question
  samples: Count?,        // how many interviews to make up, without --interviews (default: 1000)
  seed: Int = 1,          // another seed makes up other interviews
  show: Bool,             // list the questions that each interview asks
} where interviews is none or samples is none, "give --interviews or --samples, but not both"

Options is cli.Cli { command as "COMMAND" }
Source is cli.Cli { survey as "SURVEY", choices as "CHOICES" }
Compare is cli.Cli { survey as "SURVEY", choices as "CHOICES" }

const default_samples = 1000

const forms_differ: u8 = 1
const bad_input: u8 = 2
const output_lost: u8 = 3

data Outcome { output: Text, exit_code: u8 = 0 }

fn report(exit_code: u8, message: Str) -> u8 {
  io.report(exit_code, "paperskips: {system.unquoted_line(message)}")
}

fn warn(message: Str) { _ = report(0, "warning: {message}") }

fn read_survey(survey_file: cli.File, choices_file: cli.File?, wanted: Text? = none) -> Survey {
  rows = csv_file.open("survey", io.read_text(survey_file.path()))
  language = languages.choose(rows, wanted)
  var lists = xlsform.Lists()
  if choices_file is some(file) {
    lists = xlsform.read_choices(csv_file.open("choices", io.read_text(file.path())), language)
  }

  survey = xlsform.read_survey(rows, lists, language)
  for warning in survey.warnings { warn(warning.message()) }
  survey
}

fn print(source: Source) -> Outcome {
  survey = read_survey(source.survey, source.choices, source.language)
  for warning in survey.page_warnings { warn(warning.message()) }
  digital = survey.form
  laid_out = pages.lay_out(digital)
  warn_of_page(digital.questions, laid_out.main.sections)
  for index, sheet in laid_out.sheets {
    warn_of_page(digital.repeats[index].questions, sheet.question_sections())
  }

  Outcome { output: printing.questionnaire(digital, laid_out) }
}

fn warn_of_page(questions: [Question], sections: [Section]) {
  for position, section in sections {
    if section.directions is none { warn("question {section.number} is never asked") }
    if labels.false_jump(questions[position]) is some(words) {
      warn("question {section.number} has words that read like a jump: {words}")
    }
  }
}

fn compare(options: Compare) -> Outcome {
  digital = read_survey(options.survey, options.choices).form
  laid_out = pages.lay_out(digital)
  var tally = Tally(digital, laid_out, options.show)
  if options.interviews is some(file) {
    add_interviews(edit tally, digital, io.read_text(file.path()))
  } else {
    var inventor = Inventor(digital, options.seed)
    for _ in 0..(options.samples else default_samples) { tally.add(inventor.next()) }
  }

  Outcome {
    output: tally.report(),
    exit_code: if tally.differences > 0 { forms_differ } else { 0 },
  }
}

fn add_interviews(edit tally: Tally, digital: Form, text: Str) {
  var rows = csv_file.open("interviews", text)
  columns = interview_file.columns(digital, rows)
  for name in columns.missing {
    warn("the interviews have no column for {name}, so it's taken to be blank")
  }

  if not rows.next() { fail rows.problem("there are no interviews to compare") }
  loop {
    tally.add(interview_file.read(digital, rows, columns))
    if not rows.next() { return }
  }
}

fn run(command: Command) -> Outcome {
  match command {
    :print(source) => print(source)
    :compare(options) => compare(options)
  }
}

fn main() -> u8 {
  options = cli.read<Options>("paperskips") catch e { return cli.report(e) }
  outcome = run(options.command) catch e {
    return match e {
      Problem(problem) => report(bad_input, problem.message())
      io.Error(reason) => report(bad_input, "{reason}")
    }
  }

  io.with_stdout(add => add(outcome.output)) catch e {
    return report(output_lost, "the output is incomplete: {e}")
  }

  outcome.exit_code
}
