// Runs the real main on a simulated machine, and tests the examples with it. The tests of each
// subject's rules are in commands/, and use the helpers here.
import server/scenarios { CommandResult, run_command, write_file }

pub const survey_rows: Str = embed "../examples/survey.csv"
pub const choice_rows: Str = embed "../examples/choices.csv"
const interview_rows: Str = embed "../examples/interviews.csv"
const questionnaire: Str = embed "../examples/questionnaire.txt"
const roster_rows: Str = embed "../examples/roster.csv"
const roster_interviews: Str = embed "../examples/roster_interviews.csv"
const roster_pages: Str = embed "../examples/roster.txt"
const readme: Str = embed "../README.md"
const small_survey: Str = embed "../examples/small/survey.csv"
const small_choices: Str = embed "../examples/small/choices.csv"

with scenarios

fn run_with_files(arguments: Str, files: [(Str, Str)]) -> CommandResult {
  var result = CommandResult {}
  scenarios.run(main, autostart: false, () => {
    for (name, text) in files { write_file(name, text) }
    result = run_command(arguments)
  })

  result
}

// Runs a command, such as "compare --show", on files with these contents.
pub fn run_on(
  command: Str,
  survey: Str,
  choices: Str? = none,
  interviews: Str? = none,
) -> CommandResult {
  var arguments = "{command} survey.csv", files: List<(Str, Str)> = [("survey.csv", survey)]
  if choices is some(text) {
    arguments.add(" choices.csv")
    files.push(("choices.csv", text))
  }

  if interviews is some(text) {
    arguments.add(" --interviews interviews.csv")
    files.push(("interviews.csv", text))
  }

  run_with_files(arguments, files)
}

pub const yes_or_no = "list_name,name,label\nyn,yes,Yes\nyn,no,No\n"

pub const need_choices =
  "{yes_or_no}need,food,Food\nneed,water,Water\nneed,shelter,Shelter\nneed,cash,Cash\n"

// `page` is all that's printed below the guidance.
pub fn expect_page(
  survey: Str,
  page: Str,
  choices: Str = yes_or_no,
  options: Str = "",
  warnings: [Str] = [],
) {
  guidance = questionnaire.cut_text("\n\n").0
  expect run_on("print {options}", survey, choices) == CommandResult {
    stdout: "{guidance}\n\n{page}\n",
    stderr: warnings.map(warning => "paperskips: warning: {warning}\n").join(""),
  }
}

// Says whether README.md has just this text as one of its indented blocks.
fn is_in_readme(text: Str) -> Bool {
  block = text.lines().map(line => if line.is_empty() { "\n" } else { "    {line}\n" }).join("")
  readme.cut_text(":\n\n{block}\n").1 is some(after) and not after.starts_with(" ")
}

test "README.md shows its first example's files, and all that's printed for them" {
  expect is_in_readme(small_survey) and is_in_readme(small_choices)
  result = run_on(each("print", "compare"), small_survey, small_choices)
  expect result.exit_code == 0 and result.stderr == "" and is_in_readme(result.stdout)
}

test "the example is printed" {
  expect run_on("print", survey_rows, choice_rows) == CommandResult { stdout: questionnaire }
}

test "the example's interviews are compared" {
  expect run_on("compare --show", survey_rows, choice_rows, interview_rows) == CommandResult {
    stdout: """
      Interview 1: same
        tablet: 1 2 3 4 5 6 8 9 10 14
        paper:  1 2 3 4 5 6 8 9 10 14
      Interview 2: same
        tablet: 1 2 4 9 12 14
        paper:  1 2 4 9 12 14
      Interview 3: same
        tablet: 1 13 14
        paper:  1 13 14
      Both forms asked the same questions in the same order in 3 of 3 interviews.
      Every question came up.

      """,
  }
}

test "the example roster is printed and compared" {
  expect run_on("print", roster_rows, choice_rows) == CommandResult { stdout: roster_pages }
  shown = run_on("compare --show", roster_rows, choice_rows, roster_interviews)
  expect shown.stderr == "" and shown.stdout.contains("  paper:  1 2 [7] [6 7 8] 4\n")
  expect run_on("compare", roster_rows, choice_rows).stdout.lines() == [
    "Both forms asked the same questions in the same order in 1,000 of 1,000 interviews.",
    "Every question came up.",
  ]
}

test "bad input prints no questionnaire" {
  expect run_on("print", survey_rows) == CommandResult {
    exit_code: 2,
    stderr: "paperskips: survey, row 3: there are no choices in a list called yes_no\n",
  }

  expect run_with_files("print nothing.csv", []) == CommandResult {
    exit_code: 2,
    stderr: "paperskips: \"nothing.csv\": no such file or folder\n",
  }

  expect run_with_files("", []).exit_code == 2
}
