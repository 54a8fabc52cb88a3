// How `compare` reads interviews, makes them up and lists what they ask.
import random
import server/scenarios
import ../main { choice_rows, need_choices, run_on, survey_rows, yes_or_no }
import ../pencil
import ../tally { paper_lines }
import ../written_forms

with scenarios

// Writes what a pencil asked as `--show` should.
fn as_shown(asked: [Text], booklet: pencil.Booklet) -> Text {
  var shown = ""
  for name in asked {
    if name.starts_with("[") {
      shown.add(" []")
      continue
    }

    number = booklet.number_of(name.cut('[').0)
    if name.has('[') {
      shown = "{shown.trim_suffix("]")} {number}]".replace("[ ", "[")
    } else if not booklet.pages.any(page => page.back == number) {
      shown.add(" {number}")
    }
  }

  shown.trim()
}

test "compare lists the numbers that a pencil visits" (seed: Int) {
  var rng = random.new(seed)
  written = written_forms.draw(edit rng, has_repeats: each(false, true))
  fields = written.columns()
  survey = written.survey.join("")
  booklet = pencil.read(run_on("print", survey, written.choices).stdout)
  var interviews = "id,{fields.map(field => field.name).join(",")}\n", expected = ""
  for id in 1..=20 {
    replies = written.draw_replies(edit rng)
    interviews.add("{id},{fields.map(field => field.stored(replies)).join(",")}\n")
    numbers = as_shown(booklet.ask(replies), booklet)
    expected.add("Interview {id}: same\n  tablet: {numbers}\n  paper:  {numbers}\n")
  }

  result = run_on("compare --show", survey, written.choices, interviews)
  expect result.exit_code == 0
  expect result.stdout.cut_text("Both forms").0 == expected
}

test "an interview names a choice, whichever of them has a curled apostrophe" {
  survey = "type,name\n{each("select_one", "select_multiple")} need,a\n"
  choices = "list_name,name\nneed,savon\nneed,{each("d’eau", "d'eau")}\n"
  interviews = "a\n{each("d'eau", "d’eau")}\n"
  result = run_on("compare", survey, choices, interviews)
  expect result.stderr == "" and result.exit_code == 0
}

test "an answer may have more digits than a condition's number" {
  survey = "type,name,relevant\ndecimal,a,\ntext,b,$\{a} > 0.123456\n"
  interviews = "a\n33.5138073\n0.1234561\n0.1234559\n2348012345678\n"
  report = run_on("compare --show", survey, interviews: interviews).stdout
  expect paper_lines(report) == ["1 2", "1 2", "1", "1 2"]
  expect run_on("print", survey).stdout.contains("If it's more than 0.123456  -> go to 2")
}

test "a comparison of nothing, or of impossible interviews, isn't a success" {
  result = run_on("compare", survey_rows, choice_rows, "consent\nno\nyes\n")
  expect result.exit_code == 2 and result.stdout == ""
  expect result.stderr.contains("no column for children, so it's taken to be blank")
  expect result.stderr.ends_with(
    "interviews, row 3: children is asked and required, but has no answer\n"
  )

  expect run_on("compare", survey_rows, choice_rows, "consent\n").stderr
    .ends_with("there are no interviews to compare\n")
  expect run_on("compare --samples 5", survey_rows, choice_rows, "consent\n").stderr
    .contains("but not both")
  expect run_on("compare --samples 0", survey_rows, choice_rows).exit_code == 2
}

test "interviews are made up if none are given, and a seed repeats them" {
  expect run_on("compare", survey_rows, choice_rows).stdout.lines() == [
    "Both forms asked the same questions in the same order in 1,000 of 1,000 interviews.",
    "Every question came up.",
  ]
  shown = [5, 5, 6].map(
    seed => run_on("compare --show --samples 20 --seed {seed}", survey_rows, choice_rows)
  )
  expect shown[0] == shown[1] and shown[0] != shown[2]
}

test "a seed makes up the interviews that it always did, if no condition counts ticks" {
  survey = """
    type,name,relevant
    select_multiple need,got,
    note,a,"selected($\{got}, 'food')"
    note,b,"selected($\{got}, 'cash')"
    """
  shown = run_on("compare --samples 10 --show", survey, need_choices).stdout
  expect paper_lines(shown) == ["1 2 4", "1 4", "1", "1", "1 2", "1", "1", "1", "1 4", "1 2 4"]
}

test "a seed makes up the copies that it always did" {
  survey = """
    type,name,required,relevant
    begin_repeat,r,,
    select_one yn,a,yes,
    note,b,,$\{a} = 'yes' and position(..) != 2
    end_repeat,,,
    """
  expect paper_lines(run_on("compare --samples 8 --show", survey, yes_or_no).stdout)
    == ["[3 5] [3]", "[3 5]", "", "[3]", "[3 5] [3] [3 5]", "[3 5] [3] [3]", "[3] [3] [3]", ""]
}
