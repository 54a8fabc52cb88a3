// These tests run the real main on a simulated machine.
import random
import server/scenarios { CommandResult, run_command, write_file }
import ./languages { tongues, written_anyhow }
import ./pencil
import ./tally { paper_lines }
import ./written_forms

const survey_rows: Str = embed "../examples/survey.csv"
const choice_rows: Str = embed "../examples/choices.csv"
const interview_rows: Str = embed "../examples/interviews.csv"
const questionnaire: Str = embed "../examples/questionnaire.txt"
const roster_rows: Str = embed "../examples/roster.csv"
const roster_interviews: Str = embed "../examples/roster_interviews.csv"
const roster_pages: Str = embed "../examples/roster.txt"

with scenarios

fn run_with_files(arguments: Str, files: [(Str, Str)]) -> CommandResult {
  var result = CommandResult {}
  scenarios.run(main, autostart: false, () => {
    for (name, text) in files { write_file(name, text) }
    result = run_command(arguments)
  })

  result
}

// Runs a command, such as "compare --show", on files with these contents.
pub fn run_on(
  command: Str,
  survey: Str,
  choices: Str? = none,
  interviews: Str? = none,
) -> CommandResult {
  var arguments = "{command} survey.csv", files: List<(Str, Str)> = [("survey.csv", survey)]
  if choices is some(text) {
    arguments.add(" choices.csv")
    files.push(("choices.csv", text))
  }

  if interviews is some(text) {
    arguments.add(" --interviews interviews.csv")
    files.push(("interviews.csv", text))
  }

  run_with_files(arguments, files)
}

pub const yes_or_no = "list_name,name,label\nyn,yes,Yes\nyn,no,No\n"

// `page` is all that's printed below the guidance.
pub fn expect_page(
  survey: Str,
  page: Str,
  choices: Str = yes_or_no,
  options: Str = "",
  warnings: [Str] = [],
) {
  guidance = questionnaire.cut_text("\n\n").0
  expect run_on("print {options}", survey, choices) == CommandResult {
    stdout: "{guidance}\n\n{page}\n",
    stderr: warnings.map(warning => "paperskips: warning: {warning}\n").join(""),
  }
}

test "the example is printed" {
  expect run_on("print", survey_rows, choice_rows) == CommandResult { stdout: questionnaire }
}

const readme: Str = embed "../README.md"
const small_survey: Str = embed "../examples/small/survey.csv"
const small_choices: Str = embed "../examples/small/choices.csv"

// Says whether README.md has just this text as one of its indented blocks.
fn is_in_readme(text: Str) -> Bool {
  block = text.lines().map(line => if line.is_empty() { "\n" } else { "    {line}\n" }).join("")
  readme.cut_text(":\n\n{block}\n").1 is some(after) and not after.starts_with(" ")
}

test "README.md shows its first example's files, and all that's printed for them" {
  expect is_in_readme(small_survey) and is_in_readme(small_choices)
  result = run_on("{each("print", "compare")}", small_survey, small_choices)
  expect result.exit_code == 0 and result.stderr == "" and is_in_readme(result.stdout)
}

test "the example roster is printed and compared" {
  expect run_on("print", roster_rows, choice_rows) == CommandResult { stdout: roster_pages }
  shown = run_on("compare --show", roster_rows, choice_rows, roster_interviews)
  expect shown.stderr == "" and shown.stdout.contains("  paper:  1 2 [7] [6 7 8] 4\n")
  expect run_on("compare", roster_rows, choice_rows).stdout.lines() == [
    "Both forms asked the same questions in the same order in 1,000 of 1,000 interviews.",
    "Every question came up.",
  ]
}

test "a question that's never asked is jumped over, with a warning" {
  survey = "type,name,relevant\ntext,a,false()\ninteger,b,\ntext,c,$\{b} = 0.5\n"
  result = run_on("print", survey)
  expect result.exit_code == 0
  expect result.stderr.lines() == [
    "paperskips: warning: survey, row 4: no answer to b matches '0.5'",
    "paperskips: warning: question 1 is never asked",
    "paperskips: warning: question 3 is never asked",
  ]
  expect result.stdout.contains(
    "Start: go to 2\n\n   1. a [a] (optional)\n      (No route leads here.)\n"
  )
  expect result.stdout.contains("____\n      Then go to END\n")
}

test "a label that reads like a jump gets a warning" {
  survey = "type,name\nselect_one yn,a\n"
  choices = "list_name,name,label\nyn,y,Yes\nyn,n,No -> go to 5\n"
  result = run_on("print", survey, choices)
  expect result.exit_code == 0 and result.stdout.contains("( ) No -> go to 5\n")
  expect result.stderr
    == "paperskips: warning: question 1 has words that read like a jump: No -> go to 5\n"
}

test "a jump that the program didn't derive is never printed without a warning" {
  (words, is_jump) = each(
    ("-> go to 12", true),
    ("If not then GO\u{a0}TO\nEND.", true),
    ("(skip to Q4)", true),
    ("Skip to question 4", true),
    ("Do they go to school?", false),
    ("From 5 to 12", false),
    ("Two years ago to 2 days ago", false),
  )
  var cells: List<Text> = ["Group", "Label", "Hint", "Choice"]
  cells[each(0..4)] = "\"{words}\""
  rows =
    "begin_group,g,{cells[0]},\n{each("select_one", "select_multiple")} l,a,{cells[1]},{cells[2]}"
  survey = "type,name,label,hint\ntext,first,,\n{rows}\nend_group,,,\n"
  choices = "list_name,name,label\nl,x,{cells[3]}\n"
  result = run_on("print", survey, choices)
  expect result.exit_code == 0 and result.stderr.lines().size == if is_jump { 1 } else { 0 }
  expect result.stderr.contains("question 2 has words that read like a jump") == is_jump
}

test "bad input prints no questionnaire" {
  expect run_on("print", survey_rows) == CommandResult {
    exit_code: 2,
    stderr: "paperskips: survey, row 3: there are no choices in a list called yes_no\n",
  }

  expect run_with_files("print nothing.csv", []) == CommandResult {
    exit_code: 2,
    stderr: "paperskips: \"nothing.csv\": no such file or folder\n",
  }

  expect run_with_files("", []).exit_code == 2
}

test "the example's interviews are compared" {
  expect run_on("compare --show", survey_rows, choice_rows, interview_rows) == CommandResult {
    stdout: """
      Interview 1: same
        tablet: 1 2 3 4 5 6 8 9 10 14
        paper:  1 2 3 4 5 6 8 9 10 14
      Interview 2: same
        tablet: 1 2 4 9 12 14
        paper:  1 2 4 9 12 14
      Interview 3: same
        tablet: 1 13 14
        paper:  1 13 14
      Both forms asked the same questions in the same order in 3 of 3 interviews.
      Every question came up.

      """,
  }
}

test "an interview names a choice, whichever of them has a curled apostrophe" {
  survey = "type,name\n{each("select_one", "select_multiple")} need,a\n"
  choices = "list_name,name\nneed,savon\nneed,{each("d’eau", "d'eau")}\n"
  interviews = "a\n{each("d'eau", "d’eau")}\n"
  result = run_on("compare", survey, choices, interviews)
  expect result.stderr == "" and result.exit_code == 0
}

test "an answer may have more digits than a condition's number" {
  survey = "type,name,relevant\ndecimal,a,\ntext,b,$\{a} > 0.123456\n"
  interviews = "a\n33.5138073\n0.1234561\n0.1234559\n2348012345678\n"
  report = run_on("compare --show", survey, interviews: interviews).stdout
  expect paper_lines(report) == ["1 2", "1 2", "1", "1 2"]
  expect run_on("print", survey).stdout.contains("If it's more than 0.123456  -> go to 2")
}

test "interviews are made up if none are given, and a seed repeats them" {
  expect run_on("compare", survey_rows, choice_rows).stdout.lines() == [
    "Both forms asked the same questions in the same order in 1,000 of 1,000 interviews.",
    "Every question came up.",
  ]
  shown = [5, 5, 6].map(
    seed => run_on("compare --show --samples 20 --seed {seed}", survey_rows, choice_rows)
  )
  expect shown[0] == shown[1] and shown[0] != shown[2]
}

test "a comparison of nothing, or of impossible interviews, isn't a success" {
  result = run_on("compare", survey_rows, choice_rows, "consent\nno\nyes\n")
  expect result.exit_code == 2 and result.stdout == ""
  expect result.stderr.contains("no column for children, so it's taken to be blank")
  expect result.stderr.ends_with(
    "interviews, row 3: children is asked and required, but has no answer\n"
  )

  expect run_on("compare", survey_rows, choice_rows, "consent\n").stderr
    .ends_with("there are no interviews to compare\n")
  expect run_on("compare --samples 5", survey_rows, choice_rows, "consent\n").stderr
    .contains("but not both")
  expect run_on("compare --samples 0", survey_rows, choice_rows).exit_code == 2
}

test "labels are printed in the language that's asked for, or else in the first" {
  survey = "type,name,label::English (en),label::Français (fr)\nselect_one yn,a,Well?,Alors ?\n"
  choices = "list_name,name,label::Français (fr),label::English (en)\nyn,y,Oui,Yes\nyn,n,,No\n"
  expect run_on("print", survey, choices).stdout.contains("Well? [a] (optional)\n      ( ) Yes\n")
  for language in ["FRANÇAIS", "fr"] {
    expect run_on("print --language {language}", survey, choices).stdout
      .contains("Alors ? [a] (optional)\n      ( ) Oui\n      ( ) No\n")
  }

  expect run_on("print --language Dari", survey, choices) == CommandResult {
    exit_code: 2,
    stderr: "paperskips: survey, row 1: there's no label::Dari column\n",
  }
}

test "a form is printed in one language, even if only some columns have its code" {
  survey =
    "type,name,label::English (en),hint::French,hint::English\nselect_one yn,a,Well?,Lisez,Read\n"
  choices = "list_name,name,label::French,label::English\nyn,y,Oui,Yes\n"
  expect run_on("print {each("", "--language en")}", survey, choices).stdout
    .contains("Well? [a] (optional)\n      Hint: Read\n      ( ) Yes\n")
}

test "a language's name isn't taken for what another has in parentheses" {
  survey = "type,name,label::Kurdish (Arabic),label::Arabic (ar)\ntext,a,Ku,Ar\n"
  expect run_on("print --language Arabic", survey).stdout.contains("1. Ar [a]")
}

test "a dialect is printed in full, by its name, its code or both" {
  survey = """
    type,name,label::Kurdish (Kurmanji) (kmr),label::Kurdish (Sorani) (ckb),hint::Kurdish (Kurmanji),hint::Kurdish (Sorani)
    select_one yn,a,Kurmanji question,Sorani question,Kurmanji hint,Sorani hint
    """
  choices = """
    list_name,name,label::Kurdish (Kurmanji),label::Kurdish (Sorani)
    yn,y,Kurmanji yes,Sorani yes
    yn,n,Kurmanji no,
    """
  page = """
       1. Sorani question [a] (optional)
          Hint: Sorani hint
          ( ) Sorani yes
          ( ) Kurmanji no

    END
    """
  wanted = each("Kurdish (Sorani)", "Kurdish (Sorani) (ckb)", "ckb")
  expect_page(survey, page, choices, "--language '{wanted}'")
}

test "a dialect that the form lacks, or a language that fits several, is refused" {
  (columns, wanted, reason) = each(
    (
      "label::Kurdish (Kurmanji),hint",
      "Kurdish (Sorani)",
      "there's no label::Kurdish (Sorani) column",
    ),
    (
      "label::Kurdish (kmr),label::Kurdish (ckb)",
      "Kurdish",
      "Kurdish could be label::Kurdish (kmr) or label::Kurdish (ckb)",
    ),
  )
  survey = "type,name,{columns}\ntext,a,One,Other\n"
  expect run_on("print --language '{wanted}'", survey)
    == CommandResult { exit_code: 2, stderr: "paperskips: survey, row 1: {reason}\n" }
}

// Returns a column for each language, in any order and any spelling, and a row's cells for them.
fn translations(edit rng: random.Rng, kind: Str, is_in_full: Bool = false) -> (Text, Text) {
  var columns = List<Text>(), cells = List<Text>()
  for tongue in rng.sample(tongues, tongues.size) {
    columns.push(
      "{kind}::{if is_in_full { tongue.in_full() } else { tongue.draw_spelling(edit rng) }}"
    )
    cells.push("in {tongue.in_full()}")
  }

  (columns.join(","), cells.join(","))
}

test "text that's there in the form's language is never printed in another" (seed: Int) {
  var rng = random.new(seed)
  labels = translations(edit rng, "label", is_in_full: true)
  hints = translations(edit rng, "hint")
  options = translations(edit rng, "label")
  survey = "type,name,{labels.0},{hints.0}\nselect_one l,a,{labels.1},{hints.1}\n"
  choices = "list_name,name,{options.0}\nl,x,{options.1}\n"
  expect run_on("print", survey, choices).stdout.count(labels.1.cut(',').0) == 3
  for tongue in tongues {
    for spelling in tongue.spellings() {
      wanted = written_anyhow(edit rng, spelling)
      page = run_on("print --language '{wanted}'", survey, choices).stdout
      expect page.count("in {tongue.in_full()}") == 3
    }
  }
}

test "from written sheets to printed text, a pencil asks what a tablet asks" (seed: Int) {
  var rng = random.new(seed)
  written = written_forms.draw(edit rng, has_repeats: each(false, true))
  survey = written.survey.join("")
  result = run_on("print", survey, written.choices)
  expect result.exit_code == 0
  booklet = pencil.read(result.stdout)
  for _ in 0..50 {
    replies = written.draw_replies(edit rng)
    expect booklet.ask(replies) == written.ask(replies)
  }
}

// Writes what a pencil asked as `--show` should.
fn as_shown(asked: [Text], booklet: pencil.Booklet) -> Text {
  var shown = ""
  for name in asked {
    if name.starts_with("[") {
      shown.add(" []")
      continue
    }

    number = booklet.number_of(name.cut('[').0)
    if name.has('[') {
      shown = "{shown.trim_suffix("]")} {number}]".replace("[ ", "[")
    } else if not booklet.pages.any(page => page.back == number) {
      shown.add(" {number}")
    }
  }

  shown.trim()
}

test "compare lists the numbers that a pencil visits" (seed: Int) {
  var rng = random.new(seed)
  written = written_forms.draw(edit rng, has_repeats: each(false, true))
  fields = written.columns()
  survey = written.survey.join("")
  booklet = pencil.read(run_on("print", survey, written.choices).stdout)
  var interviews = "id,{fields.map(field => field.name).join(",")}\n", expected = ""
  for id in 1..=20 {
    replies = written.draw_replies(edit rng)
    interviews.add("{id},{fields.map(field => field.stored(replies)).join(",")}\n")
    numbers = as_shown(booklet.ask(replies), booklet)
    expected.add("Interview {id}: same\n  tablet: {numbers}\n  paper:  {numbers}\n")
  }

  result = run_on("compare --show", survey, written.choices, interviews)
  expect result.exit_code == 0
  expect result.stdout.cut_text("Both forms").0 == expected
}

test "no route depends on an answer that a tablet lets nobody give" (seed: Int) {
  var rng = random.new(seed)
  written = written_forms.draw(edit rng)
  locked = (rng.choice(written.fields()) else return).name
  defaults = written.draw_replies(edit rng)
  survey = written.survey_locking(edit rng, locked)
  result = run_on("print", survey, written.choices)
  if written.first_to_mention(locked) is some(index) {
    expect result.exit_code == 2 and result.stdout == ""
    expect result.stderr.starts_with("paperskips: survey, row {index + 2}: ")
    return
  }

  booklet = pencil.read(result.stdout)
  for _ in 0..20 {
    on_paper = written.draw_replies(edit rng)
    var on_tablet = copy on_paper
    on_tablet[locked] = defaults[locked]
    expect booklet.ask(on_paper) == written.ask(on_tablet)
  }
}

// Each of these follows an integer that's called n.
const untranslatable: List<Text> = [
  "begin_repeat,r,,,,",
  "range,x,,,,",
  "select_one missing,x,,,,",
  "text,n,,,,",
  `text,x,,,,${n} + 1 > 2`,
  `text,x,,,,${n} = ${n}`,
  `text,x,,,,${n} > 0.0000001`,
  `text,x,,,,${n} > 1 or count(${n}) = 1`,
  `text,x,,,,false() and ${x} = ''`,
  `text,x,,,,selected(${n}, '1')`,
  `text,x,,,,count-selected(${n}) > 1`,
  `begin_group,x,,,,${later} = 1`,
]

test "one row that paper can't follow has the whole form refused, at that row" (seed: Int) {
  var rng = random.new(seed)
  var written = written_forms.draw(edit rng)
  at = rng.between(1, written.survey.size)
  written.survey.insert(at, "integer,n,,,,\n{untranslatable[rng.below(untranslatable.size)]}\n")
  survey = written.survey.join("") + "integer,later,,,,\n"
  for command in ["print", "compare"] {
    result = run_on(command, survey, written.choices)
    expect result.exit_code == 2 and result.stdout == ""
    expect result.stderr.starts_with("paperskips: survey, row {at + 2}: ")
  }
}

test "a jump into a group finds its title, and the page shows where the group ends" {
  survey = """
    type,name,label,required,relevant
    select_one yn,school,Does any child here go to school?,yes,
    begin_group,young,About your youngest child,,
    select_one yn,young_school,Does this child go to school?,yes,$\{school}='yes'
    integer,age,Age in years,yes,
    end_group,,,,
    select_one yn,ill,Any illness in the last two weeks?,yes,
    """
  page = """
       1. Does any child here go to school? [school]
          ( ) Yes
          ( ) No   -> go to 3

    === About your youngest child

       2. Does this child go to school? [young_school]
          ( ) Yes
          ( ) No

    === About your youngest child (continued)

       3. Age in years [age]
          Whole number: ____________

    === About your youngest child (finished)

       4. Any illness in the last two weeks? [ill]
          ( ) Yes
          ( ) No

    END
    """
  expect_page(survey, page)
  interviews = "school,young_school,age,ill\nyes,no,7,no\nno,,3,yes\n"
  expect run_on("compare --show", survey, yes_or_no, interviews) == CommandResult {
    stdout: """
      Interview 1: same
        tablet: 1 2 3 4
        paper:  1 2 3 4
      Interview 2: same
        tablet: 1 3 4
        paper:  1 3 4
      Both forms asked the same questions in the same order in 2 of 2 interviews.
      Every question came up.

      """,
  }
}

test "groups continue from the outside in, and finish from the inside out" {
  survey = """
    type,name,label,required,relevant
    select_one yn,kids,Do children live here?,yes,
    select_one yn,well,Do you use a well?,yes,
    select_one yn,sick,Was anyone sick?,yes,
    begin_group,health,Health,,
    begin_group,plain,,,
    text,illness,Which illness?,yes,$\{sick}='yes' and $\{kids}='yes'
    end_group,,,,
    begin_group,clinic,The nearest clinic,,
    text,who,Who went there?,yes,$\{sick}='yes'
    integer,minutes,Minutes to walk there,yes,
    end_group,,,,
    begin_group,none,Nothing here,,
    end_group,,,,
    end_group,,,,
    """
  page = """
       1. Do children live here? [kids]
          ( ) Yes
          ( ) No

       2. Do you use a well? [well]
          ( ) Yes
          ( ) No

       3. Was anyone sick? [sick]
          ( ) Yes
          ( ) No   -> go to 7

    === Health

       4. CHECKPOINT. Is this true?
          - At 1, "Yes" is ticked
          ( ) True
          ( ) False  -> go to 6

       5. Which illness? [illness]
          __________________________________________________

    === The nearest clinic

       6. Who went there? [who]
          __________________________________________________

    === Health (continued)

    === The nearest clinic (continued)

       7. Minutes to walk there [minutes]
          Whole number: ____________

    === The nearest clinic (finished)

    === Health (finished)

    END
    """
  expect_page(survey, page)
}

test "a group continues below its first checkpoint, if a jump passes over that" {
  survey = """
    type,name,label,required,relevant
    select_one yn,kids,Do children live here?,yes,
    select_one yn,sick,Was any adult sick?,yes,
    begin_group,care,Care at home,,$\{sick}='yes' or $\{kids}='yes'
    text,carer,Who gives the care?,yes,
    end_group,,,,
    begin_group,food,Food,,
    integer,meals,Meals yesterday,yes,
    end_group,,,,
    """
  page = """
       1. Do children live here? [kids]
          ( ) Yes
          ( ) No

       2. Was any adult sick? [sick]
          ( ) Yes  -> go to 4
          ( ) No

    === Care at home

       3. CHECKPOINT. Is this true?
          - At 1, "Yes" is ticked
          ( ) True
          ( ) False  -> go to 5

    === Care at home (continued)

       4. Who gives the care? [carer]
          __________________________________________________

    === Care at home (finished)

    === Food

       5. Meals yesterday [meals]
          Whole number: ____________

    === Food (finished)

    END
    """
  expect_page(survey, page)
}

test "a label's own number can't be taken for the page's" {
  survey = """
    type,name,label,required,relevant
    note,intro,Read the consent text.,,
    select_one yn,water,1. Do you fetch water?,yes,
    integer,minutes,2. How many minutes does it take?,yes,$\{water}='yes'
    select_one yn,latrine,3. Do you have a latrine?,yes,
    select_one yn,soap,4. Do you have soap?,yes,
    """
  page = """
       1. Read the consent text. [intro]

       2. Do you fetch water? [water] (1 on the tablet)
          ( ) Yes
          ( ) No   -> go to 4

       3. How many minutes does it take? [minutes] (2 on the tablet)
          Whole number: ____________

       4. Do you have a latrine? [latrine] (3 on the tablet)
          ( ) Yes
          ( ) No

       5. Do you have soap? [soap] (4 on the tablet)
          ( ) Yes
          ( ) No

    END
    """
  expect_page(survey, page)
}

test "only an opening number moves, and only from a label or a title" {
  survey = """
    type,name,label,hint,required
    begin_group,water,Q2. Water,,
    text,why,q07) Why?,1. Probe twice.,
    select_one coded,many,5 or more people?,,yes
    note,can,2.5 litres fill one can.,,
    note,part,1.2. Storage,,
    note,lone,12.,,
    end_group,,,,
    """
  page = """
    === Water (Q2 on the tablet)

       1. Why? [why] (optional) (q07 on the tablet)
          Hint: 1. Probe twice.
          __________________________________________________

       2. 5 or more people? [many]
          ( ) 1. Yes
          ( ) 2. No

       3. 2.5 litres fill one can. [can]

       4. 1.2. Storage [part]

       5. 12. [lone]

    === Water (Q2 on the tablet) (finished)

    END
    """
  expect_page(survey, page, "list_name,name,label\ncoded,1,1. Yes\ncoded,2,2. No\n")
}

test "markup isn't printed, and what only looks like it is" {
  survey = """
    type,name,label,hint,required
    begin_group,g,<B>Livestock</B>,,
    note,intro,"**Read aloud:** <span style=""color:red"">this is private</span>.<br/>Thanks",,
    integer,goats,# of goats with age <5 and weight >20,<p>Count them.</p><p>Don't <em>guess</em>.</p>,yes
    note,odd,**a*b** is <big>odd</big> **,,
    note,blank,<br>,,
    end_group,,,,
    """
  page = """
    === Livestock

       1. Read aloud: this is private. Thanks [intro]

       2. # of goats with age <5 and weight >20 [goats]
          Hint: Count them. Don't guess.
          Whole number: ____________

       3. a*b is <big>odd</big> ** [odd]

       4. blank [blank]

    === Livestock (finished)

    END
    """
  expect_page(survey, page)
}

test "numbers and look-alike choices are judged without their markup" {
  survey = """
    type,name,label,hint,required,relevant
    select_one src,src,**3.** Source?,,yes,
    select_one yn,far,Is it far?,,yes,
    text,why,Why?,,yes,$\{src}='open'
    """
  page = """
       1. Source? [src] (3 on the tablet)
          ( ) Well [safe]
          ( ) Well [open]
          ( ) Tap

       2. Is it far? [far]
          ( ) Yes
          ( ) No

       3. CHECKPOINT. Is this true?
          - At 1, "Well [open]" is ticked
          ( ) True
          ( ) False  -> go to END

       4. Why? [why]
          __________________________________________________

    END
    """
  expect_page(
    survey,
    page,
    "list_name,name,label\nyn,yes,Yes\nyn,no,No\nsrc,safe,<b>Well</b>\nsrc,open,Well\nsrc,tap,**Tap**\n",
  )
}

test "markup changes nothing that's printed, warned of or compared" (seed: Int) {
  var rng = random.new(seed)
  plain = written_forms.draw(edit rng, has_repeats: each(false, true))
  styled = plain.with_markup(edit rng)
  for command in ["print", "compare --show --samples 5"] {
    result = run_on(command, styled.survey.join(""), styled.choices)
    expect result.exit_code == 0 and result == run_on(command, plain.survey.join(""), plain.choices)
  }
}

const roster_choices = "list_name,name,label\nyn,yes,Yes\nyn,no,No\nsex,f,Female\nsex,m,Male\n"

const members = """
  type,name,label,required,relevant,repeat_count
  select_one yn,consent,Do you agree to take part?,yes,,
  integer,size,How many people live here?,yes,$\{consent}='yes',
  begin_repeat,member,Household member,,$\{consent}='yes',$\{size}
  text,m_name,First name,yes,,
  select_one sex,m_sex,Sex of $\{m_name},yes,,
  integer,m_age,Age in years,yes,,
  select_one yn,m_pregnant,Is she pregnant?,yes,$\{m_sex}='f' and $\{m_age} >= 15,
  end_repeat,,,,,
  note,thanks,Thank you.,,,
  """

test "a repeat is printed once, as a sheet to copy" {
  page = """
       1. Do you agree to take part? [consent]
          ( ) Yes
          ( ) No   -> go to 4

       2. How many people live here? [size]
          Whole number: ____________

       3. SHEET A: Household member [member]
          Copies to fill in: the answer to 2, or none if it's blank or below 1

       4. Thank you. [thanks]

    END
    \u{c}
    SHEET A: Household member
    Interview: ____________

       5. Which copy is this? Count from 1, and don't read this aloud.
          Whole number: ____________

       6. First name [m_name]
          __________________________________________________

       7. Sex of [answer to 6] [m_sex]
          ( ) Female
          ( ) Male

       8. Age in years [m_age]
          Whole number: ____________
          If it's at most 14   -> go to END A
          If it's at least 15  -> go to 9

       9. CHECKPOINT. Is this true?
          - At 7, "Female" is ticked
          ( ) True
          ( ) False  -> go to END A

      10. Is she pregnant? [m_pregnant]
          ( ) Yes
          ( ) No

    END A. Start the next copy. After the last, carry on from 3.
    """
  expect_page(members, page, roster_choices)
}

const member_columns =
  "consent,size,m_name[1],m_sex[1],m_age[1],m_pregnant[1],m_name[2],m_sex[2],m_age[2],m_pregnant[2]"

test "compare shows each copy in brackets" {
  rows = """
    yes,2,Ana,f,15,no,Ben,m,40,
    no,3,,,,,,,,
    yes,0,,,,,,,,
    yes,1,Eva,f,14,,Mia,f,20,yes
    """
  stdout = """
    Interview 1: same
      tablet: 1 2 [6 7 8 10] [6 7 8] 4
      paper:  1 2 [6 7 8 10] [6 7 8] 4
    Interview 2: same
      tablet: 1 4
      paper:  1 4
    Interview 3: same
      tablet: 1 2 4
      paper:  1 2 4
    Interview 4: same
      tablet: 1 2 [6 7 8] 4
      paper:  1 2 [6 7 8] 4
    Both forms asked the same questions in the same order in 4 of 4 interviews.
    Every question came up.

    """
  expect run_on("compare --show", members, roster_choices, "{member_columns}\n{rows}")
    == CommandResult { stdout }
}

test "an interview that lacks a copy's required answers is refused" {
  rows = "yes,1,Ana,f,15,no,,,,\nyes,3,Ana,f,15,no,Ben,m,40,\n"
  expect run_on("compare --show", members, roster_choices, "{member_columns}\n{rows}")
    == CommandResult {
      exit_code: 2,
      stderr: "paperskips: interviews, row 3: m_name[3] is asked and required, but has no answer\n",
    }
}

test "a copy that asks nothing has empty brackets" {
  survey = "type,name,relevant,repeat_count\ninteger,n,,\nbegin_repeat,r,,2\ntext,a,$\{n} > 1,\nend_repeat,,,"
  expect run_on("compare --show", survey, roster_choices, "n,a[1]\n1,\n").stdout
    .contains("  paper:  1 [] []\n")
}

test "a condition on a copy's answer, or a repeat in a repeat, prints nothing" {
  (survey, row) = each(
    (
      members.replace(
        "note,thanks,Thank you.,,,",
        `note,refer,Refer her to the clinic.,,${m_pregnant}='yes',`,
      ),
      10,
    ),
    (
      "type,name,label\nbegin_repeat,member,Member\ntext,m_name,First name\nbegin_repeat,illness,Illness\n"
        + "text,which,Which illness?\nend_repeat,,\nend_repeat,,\n",
      4,
    ),
  )
  result = run_on("print", survey, roster_choices)
  expect result.exit_code == 2 and result.stdout == ""
  expect result.stderr.starts_with("paperskips: survey, row {row}: ")
}

test "a sheet and its item get the same warnings as the main page" {
  survey = """
    type,name,label,relevant
    begin_repeat,never,Never,false()
    note,a,Unused,
    end_repeat,,,
    begin_repeat,r,If none then go to 9,
    note,b,Skip to the next or skip to END,
    end_repeat,,,
    """
  result = run_on("print", survey)
  expect result.stdout.contains("   1. SHEET A: Never [never]\n      (No route leads here.)\n\n")
  expect result.stderr.lines().map(line => line.trim_prefix("paperskips: warning: ")) == [
    "question 1 is never asked",
    "question 2 has words that read like a jump: If none then go to 9",
    "question 4 is never asked",
    "question 6 has words that read like a jump: Skip to the next or skip to END",
  ]
}

const children = """
  type,name,label,required,relevant,calculation
  select_one yn,moved,Has the household been displaced?,yes,,
  select_one yn,kids,Do any children live here?,yes,,
  begin_repeat,child,Child,,$\{kids}='yes',
  calculate,nth,,,,position(..)
  begin_group,school,Schooling,,,
  select_one yn,same,Same school as the first child?,yes,$\{nth} > 1,
  select_one yn,likes,Does child $\{nth} like school?,yes,$\{kids}='yes',
  end_group,,,,,
  select_one yn,born,Born before you moved?,yes,$\{moved}='yes',
  end_repeat,,,,,
  """

test "a sheet is routed by its copy's number, and by the main page's answers" {
  page = """
       1. Has the household been displaced? [moved]
          ( ) Yes
          ( ) No

       2. Do any children live here? [kids]
          ( ) Yes
          ( ) No   -> go to END

       3. SHEET A: Child [child]
          Copies to fill in: as many as are needed

    END
    \u{c}
    SHEET A: Child
    Interview: ____________

       4. Which copy is this? Count from 1, and don't read this aloud.
          Whole number: ____________
          If it's at most 1   -> go to 6
          If it's at least 2  -> go to 5

    === Schooling

       5. Same school as the first child? [same]
          ( ) Yes
          ( ) No

    === Schooling (continued)

       6. Does child [answer to 4] like school? [likes]
          ( ) Yes
          ( ) No

    === Schooling (finished)

       7. CHECKPOINT. Is this true?
          - At 1, "Yes" is ticked
          ( ) True
          ( ) False  -> go to END A

       8. Born before you moved? [born]
          ( ) Yes
          ( ) No

    END A. Start the next copy. After the last, carry on from 3.
    """
  expect_page(children, page)
}

test "a repeat with no count has a column for its number of copies" {
  interviews = """
    moved,kids,child,likes[1],born[1],same[2],likes[2]
    no,yes,2,yes,,no,no
    yes,yes,,,,,
    """
  stdout = """
    Interview 1: same
      tablet: 1 2 [6] [5 6]
      paper:  1 2 [6] [5 6]
    Interview 2: same
      tablet: 1 2
      paper:  1 2
    Both forms asked the same questions in the same order in 2 of 2 interviews.
    These questions never came up: 8

    """
  expect run_on("compare --show", children, roster_choices, interviews) == CommandResult { stdout }
}

test "sheets follow in order, and their items are routed and grouped as notes are" {
  survey = """
    type,name,label,required,relevant,repeat_count
    select_one yn,farm,Do you farm?,yes,,
    begin_group,work,Work,,,
    begin repeat,plot,,,$\{farm}='yes',3
    decimal,area,Area in hectares,,,
    end repeat,,,,,
    begin_repeat,job,2. **Job**,,$\{farm}='no',
    text,main_job,Why is this your main job?,yes,position(..) <= 1,
    text,employer,Employer,yes,,
    end_repeat,,,,,
    end_group,,,,,
    note,bye,We have noted $\{area}.,,,
    """
  page = """
       1. Do you farm? [farm]
          ( ) Yes
          ( ) No   -> go to 3

    === Work

       2. SHEET A: plot [plot]
          Copies to fill in: 3
          Then go to 4

    === Work (continued)

       3. SHEET B: Job [job] (2 on the tablet)
          Copies to fill in: as many as are needed

    === Work (finished)

       4. We have noted [area]. [bye]

    END
    \u{c}
    SHEET A: plot
    Interview: ____________

       5. Which copy is this? Count from 1, and don't read this aloud.
          Whole number: ____________

       6. Area in hectares [area] (optional)
          Number: ____________

    END A. Start the next copy. After the last, carry on from 2.
    \u{c}
    SHEET B: Job (2 on the tablet)
    Interview: ____________

       7. Which copy is this? Count from 1, and don't read this aloud.
          Whole number: ____________
          If it's at most 1   -> go to 8
          If it's at least 2  -> go to 9

       8. Why is this your main job? [main_job]
          __________________________________________________

       9. Employer [employer]
          __________________________________________________

    END B. Start the next copy. After the last, carry on from 3.
    """
  expect_page(survey, page)
}

test "a label only points to an answer on the main page or on its own sheet" {
  all = `${head} ${r} ${a} ${nth} ${b}`
  survey = """
    type,name,label,calculation
    text,head,{all},
    begin_repeat,r,{all},
    text,a,{all},
    calculate,nth,,position(..)
    note,later,{all},
    end_repeat,,,
    begin_repeat,s,,
    text,b,{all},
    end_repeat,,,
    """
  page = run_on("print", survey).stdout
  for line in [
    "   1. [answer to 1] [r] [a] [nth] [b] [head] (optional)",
    "   2. SHEET A: [answer to 1] [r] [a] [nth] [b] [r]",
    "SHEET A: [answer to 1] [r] [answer to 5] [nth] [b]",
    "   5. [answer to 1] [r] [answer to 5] [nth] [b] [a] (optional)",
    "   6. [answer to 1] [r] [answer to 5] [answer to 4] [b] [later]",
    "   8. [answer to 1] [r] [a] [nth] [answer to 8] [b] (optional)",
  ] {
    expect page.lines().has(line)
  }
}

const need_choices =
  "{yes_or_no}need,food,Food\nneed,water,Water\nneed,shelter,Shelter\nneed,cash,Cash\n"

test "a list gets a line for its number of ticks" {
  survey = """
    type,name,label,required,relevant
    select_multiple need,needs,What do you need?,yes,
    select_one need,top,Which do you need most?,yes,count-selected($\{needs}) > 1
    note,thanks,Thank you.,,
    """
  page = """
       1. What do you need? [needs]
          Tick all that apply.
          [ ] Food
          [ ] Water
          [ ] Shelter
          [ ] Cash
          Follow the first line that fits:
          If the number of ticks is at least 2  -> go to 2
          Otherwise                             -> go to 3

       2. Which do you need most? [top]
          ( ) Food
          ( ) Water
          ( ) Shelter
          ( ) Cash

       3. Thank you. [thanks]

    END
    """
  expect_page(survey, page, need_choices)
}

test "a checkpoint counts the ticks at an earlier list" {
  survey = """
    type,name,label,required,relevant
    select_multiple need,needs,What do you need?,yes,
    select_one yn,visit,May we come back?,yes,
    text,phone,Phone number,yes,$\{visit} = 'yes' and 3 <= count-selected($\{needs})
    """
  page = """
       1. What do you need? [needs]
          Tick all that apply.
          [ ] Food
          [ ] Water
          [ ] Shelter
          [ ] Cash

       2. May we come back? [visit]
          ( ) Yes
          ( ) No   -> go to END

       3. CHECKPOINT. Is this true?
          - At 1, the number of ticks is at least 3
          ( ) True
          ( ) False  -> go to END

       4. Phone number [phone]
          __________________________________________________

    END
    """
  expect_page(survey, page, need_choices)
}

test "a line about ticks has its condition's own test" {
  survey = """
    type,name,label,required,relevant
    select_multiple need,got,What did you receive?,yes,
    text,why,Why so little?,yes,count-selected($\{got}) < 3
    select_multiple need,sold,What did you sell?,yes,
    text,price,Which of the two sold for more?,yes,count-selected($\{sold}) = '2'
    """
  page = """
       1. What did you receive? [got]
          Tick all that apply.
          [ ] Food
          [ ] Water
          [ ] Shelter
          [ ] Cash
          Follow the first line that fits:
          If the number of ticks is at most 2  -> go to 2
          Otherwise                            -> go to 3

       2. Why so little? [why]
          __________________________________________________

       3. What did you sell? [sold]
          Tick all that apply.
          [ ] Food
          [ ] Water
          [ ] Shelter
          [ ] Cash
          Follow the first line that fits:
          If the number of ticks is 2  -> go to 4
          Otherwise                    -> go to END

       4. Which of the two sold for more? [price]
          __________________________________________________

    END
    """
  expect_page(survey, page, need_choices)
}

test "ticks are counted on a sheet, and for a group" {
  survey = """
    type,name,label,required,relevant
    begin_repeat,member,Member,,
    select_multiple need,needs,What does this person need?,yes,
    begin_group,refer,,,count-selected($\{needs}) >= 3
    text,phone,Phone number,yes,
    end_group,,,,
    end_repeat,,,,
    """
  page = """
       1. SHEET A: Member [member]
          Copies to fill in: as many as are needed

    END
    \u{c}
    SHEET A: Member
    Interview: ____________

       2. Which copy is this? Count from 1, and don't read this aloud.
          Whole number: ____________

       3. What does this person need? [needs]
          Tick all that apply.
          [ ] Food
          [ ] Water
          [ ] Shelter
          [ ] Cash
          Follow the first line that fits:
          If the number of ticks is at least 3  -> go to 4
          Otherwise                             -> go to END A

       4. Phone number [phone]
          __________________________________________________

    END A. Start the next copy. After the last, carry on from 1.
    """
  expect_page(survey, page, need_choices)
}

test "a question that needs more ticks than there are boxes is never asked" {
  survey = """
    type,name,label,required,relevant
    select_multiple need,needs,What do you need?,yes,
    text,more,What else?,yes,count-selected($\{needs}) > 4
    note,thanks,Thank you.,,
    """
  page = """
       1. What do you need? [needs]
          Tick all that apply.
          [ ] Food
          [ ] Water
          [ ] Shelter
          [ ] Cash
          Then go to 3

       2. What else? [more]
          (No route leads here.)

       3. Thank you. [thanks]

    END
    """
  expect_page(survey, page, need_choices, warnings: ["question 2 is never asked"])
}

test "compare counts ticks, and a name that's given twice as one" {
  survey = """
    type,name,label,required,relevant
    select_multiple need,needs,What do you need?,yes,
    select_one need,top,Which do you need most?,yes,count-selected($\{needs}) > 1
    note,thanks,Thank you.,,
    """
  stdout = """
    Interview 1: same
      tablet: 1 3
      paper:  1 3
    Interview 2: same
      tablet: 1 2 3
      paper:  1 2 3
    Interview 3: same
      tablet: 1 2 3
      paper:  1 2 3
    Interview 4: same
      tablet: 1 3
      paper:  1 3
    Both forms asked the same questions in the same order in 4 of 4 interviews.
    Every question came up.

    """
  interviews = "needs,top\nwater,\ncash food,cash\nfood water shelter cash,food\nfood food,\n"
  expect run_on("compare --show", survey, need_choices, interviews) == CommandResult { stdout }
}

test "a list that's blank or skipped has 0 ticks" {
  survey = """
    type,name,required,relevant
    select_one yn,aid,yes,
    select_multiple need,got,,$\{aid} = 'yes'
    note,sorry,,count-selected($\{got}) < 2
    """
  interviews = "aid,got\nyes,\nno,food cash\nyes,food cash\n"
  result = run_on("compare --show", survey, need_choices, interviews)
  expect result.exit_code == 0
  expect paper_lines(result.stdout) == ["1 2 3", "1 3", "1 2"]
}

test "counting a select_one's ticks, or comparing with an answer, prints nothing" {
  of_one = """
    type,name,label,required,relevant
    select_one need,top,Which do you need most?,yes,
    text,why,Why?,yes,count-selected($\{top}) > 0
    """
  with_answer = """
    type,name,label,required,relevant
    select_multiple need,needs,What do you need?,yes,
    integer,met,How many of those are met?,yes,
    text,why,Why not all?,yes,count-selected($\{needs}) > $\{met}
    """
  (survey, message) = each(
    (of_one, "row 3: count-selected() needs a select_multiple"),
    (with_answer, "row 4: a comparison has to be between a question and a value"),
  )
  expect run_on("print", survey, need_choices)
    == CommandResult { exit_code: 2, stderr: "paperskips: survey, {message}\n" }
}

test "a seed makes up the interviews that it always did, if no condition counts ticks" {
  survey = """
    type,name,relevant
    select_multiple need,got,
    note,a,"selected($\{got}, 'food')"
    note,b,"selected($\{got}, 'cash')"
    """
  shown = run_on("compare --samples 10 --show", survey, need_choices).stdout
  expect paper_lines(shown) == ["1 2 4", "1 4", "1", "1", "1 2", "1", "1", "1", "1 4", "1 2 4"]
}

test "Chinese text wraps, and a long choice leaves room for another's jump" {
  survey = """
    type,name,label,required,relevant
    select_one s,a,您家的食物够吃吗？,yes,
    text,b,过去三十天里您家为什么没有足够的食物请告诉我们最主要的原因以及你们采取了哪些办法来应对,yes,$\{a}='no'
    """
  choices = """
    list_name,name,label
    s,yes,够
    s,no,不够，过去三十天里我们不得不减少每天的用餐次数，或者向亲戚朋友借钱借粮食
    """
  page = """
       1. 您家的食物够吃吗？ [a]
          ( ) 够                    -> go to END
          ( ) 不够，过去三十天里我们不得不减少每天的用餐次数，或者
              向亲戚朋友借钱借粮食

       2. 过去三十天里您家为什么没有足够的食物请告诉我们最主要的原因以及你们采取了哪
          些办法来应对 [b]
          __________________________________________________

    END
    """
  expect_page(survey, page, choices)
}

test "Khmer text wraps at its zero-width spaces" {
  word = "គ្រួសារ\u{200b}"  // This takes five columns.
  page = """
       1. Family:
          {word.repeat(14)}
          {word.repeat(6)} [a]

    END
    """
  expect_page("type,name,label\nnote,a,Family: {word.repeat(20)}", page)
}

test "a hint with no label is the label" {
  survey = """
    type,name,label,hint,required
    note,nn,,Ask the next part in private.,
    integer,age,<b></b>,Q7. Age in years,yes
    text,job,Your work?,Paid or not,yes
    text,other,,,yes
    """
  page = """
       1. Ask the next part in private. [nn]

       2. Age in years [age] (Q7 on the tablet)
          Whole number: ____________

       3. Your work? [job]
          Hint: Paid or not
          __________________________________________________

       4. other [other]
          __________________________________________________

    END
    """
  expect_page(survey, page)
}

test "a list says how many ticks its constraint allows" {
  survey = """
    type,name,label,required,relevant,constraint
    select_multiple need,needs,What do you need?,yes,,count-selected(.) <= 3
    select_one yn,alike,Are they equally urgent?,yes,count-selected($\{needs}) > 1,
    select_multiple need,got,What did you receive?,yes,,"not(selected(., 'none') and count-selected(.) > 1) and count-selected(.)<3"
    """
  page = """
       1. What do you need? [needs]
          Tick at most 3.
          [ ] Food
          [ ] Water
          [ ] Cash
          [ ] Nothing
          Follow the first line that fits:
          If the number of ticks is at least 2  -> go to 2
          Otherwise                             -> go to 3

       2. Are they equally urgent? [alike]
          ( ) Yes
          ( ) No

       3. What did you receive? [got]
          Tick at most 2.
          [ ] Food
          [ ] Water
          [ ] Cash
          [ ] Nothing

    END
    """
  choices = "{yes_or_no}need,food,Food\nneed,water,Water\nneed,cash,Cash\nneed,none,Nothing\n"
  expect_page(survey, page, choices)
}

const tick_all = "Tick all that apply."

const unprinted_limit =
  "the page can't show this constraint's count-selected(), so it says to tick all that apply"

test "any other constraint that counts ticks gets a warning" {
  survey = """
    type,name,label,required,constraint
    integer,size,How many live here?,yes,. > 0
    select_multiple need,needs,What do you need?,yes,count-selected(.) <= 2 or $\{size} > 5
    """
  result = run_on("print", survey, need_choices)
  expect result.exit_code == 0 and result.stdout.contains("[needs]\n      Tick all that apply.\n")
  expect result.stderr == "paperskips: warning: survey, row 3: {unprinted_limit}\n"
}

// Parts of a constraint that set no limit, though some have one inside them or come close to one.
const other_parts: List<Text> = [
  `${floor} != 'a or b'`,
  `${or} > 1`,
  "../or = ../and-or",
  `. != "it's ("`,
  ". != ‘) and count-selected(.) < 2 and (’",
  "(selected(., 'a') or selected(., 'b'))",
  "/data/a[b and count-selected(.) < 2 and c or d]",
  "regex(., '^[a-z]+$')",
  "not(selected(., 'a') and count-selected(.) <= 1 and true())",
  "(count-selected(.) <= 1)",
  "1 >= count-selected(.)",
  "count-selected(.) >= 2",
  "count-selected(.) = 2",
  "count-selected(.) < 1",
  "count-selected(.) <= 0",
  "count-selected(.) <= -2",
  "count-selected(.) <= 1.5",
  "count-selected(.) <= 1 + 1",
  "count-selected(.) <= 1 2",
  "1 + count-selected(.) <= 2",
  "count-selected(..) <= 1",
  `count-selected(${q0}) <= 1`,
  `count-selected(.) <= ${q0}`,
]

// Draws a constraint, with the limit that the page should give for it.
fn draw_constraint(edit rng: random.Rng) -> (Text, Int?) {
  spaces: List<Text> = ["", "", " ", "  ", "\n", "\t", "\u{a0}"]
  var parts = List<Text>(), limits = List<Int>()
  for _ in 0..rng.below(4) {
    if rng.chance(0.5) {
      parts.push(other_parts[rng.below(other_parts.size)] + " ")
      continue
    }

    limit = rng.between(1, 12)
    bound: List<Text> = if rng.chance(0.5) { ["<=", "{limit}"] } else { ["<", "{limit + 1}"] }
    var part = ""
    for token in ["count-selected", "(", ".", ")", bound[0], bound[1]] {
      part.add(token + spaces[rng.below(spaces.size)])
    }

    parts.push(part)
    limits.push(limit)
  }

  joined = parts.join("and ")
  match rng.below(10) {
    0 => ("{joined}or true()", none)
    1 => ("false() or {joined}", none)
    else => (joined, limits.min())
  }
}

test "a constraint gives a list its limit or a warning, and changes nothing else" (seed: Int) {
  var rng = random.new(seed)
  written = written_forms.draw(edit rng, has_repeats: each(false, true))
  column = written_forms.write_column(edit rng, ["bind", "constraint"][rng.below(2)..])
  var survey = "{column},{written.survey[0]}", lines = Map<Text, Text>(), warnings = ""
  for index, row in written.rows {
    (constraint, limit) = draw_constraint(edit rng)
    survey.add("\"{constraint.replace("\"", "\"\"")}\",{written.survey[index + 1]}")
    if row is :question(field, _) and field.kind == "select_multiple" {
      lines[field.name] = if limit is some(most) { "Tick at most {most}." } else { tick_all }
      if limit is none and constraint.contains("count-selected") {
        warnings.add("paperskips: warning: survey, row {index + 2}: {unprinted_limit}\n")
      }
    }
  }

  unconstrained = written.survey.join("")
  plain = run_on("print", unconstrained, written.choices)
  result = run_on("print", survey, written.choices)
  expect result.exit_code == 0
  expect result.stderr.lines().sorted() == (plain.stderr + warnings).lines().sorted()

  var booklet = pencil.read(plain.stdout)
  for name, line in lines {
    edit rows = booklet.items[booklet.number_of(name) - 1].rows
    if rows[0].words == tick_all { rows[0].words = line }
  }

  expect pencil.read(result.stdout) == booklet
  expect run_on("compare --show --samples 5", survey, written.choices)
    == run_on("compare --show --samples 5", unconstrained, written.choices)
}

test "a group that applies if any need is unmet gets one checkpoint" {
  (kinds, size) = each((12, 20), (14, 200), (20, 200))
  var survey = "type,name,required,relevant\nselect_multiple aid,need,yes,\n"
  var choices = "list_name,name\nyn,y\nyn,n\n", unmet = List<Text>()
  var checkpoint = "CHECKPOINT. Is this true?\n      - AT LEAST ONE of these holds:\n"
  for kind in 0..kinds {
    choices.add("aid,{kind}\n")
    survey.add("text,why{kind},yes,\"selected($\{need},'{kind}')\"\n")
    unmet.push("(selected($\{need},'{kind}') and not(selected($\{got},'{kind}')))")
    checkpoint.add("        - ALL of these hold:\n          - At 1, \"{kind}\" is ticked\n")
    checkpoint.add("          - At {2 * kinds + 1}, \"{kind}\" is NOT ticked\n")
  }

  survey.add("select_multiple aid,got,yes,\nbegin_group,unmet,,\"{unmet.join(" or ")}\"\n")
  var ending = "{2 * kinds + 2}. {checkpoint}      ( ) True\n      ( ) False  -> go to END\n\n"
  for index in 0..size {
    survey.add("select_one yn,q{index},yes,\n")
    number = "{2 * kinds + 3 + index}".pad_start(4)
    ending.add("{number}. q{index} [q{index}]\n      ( ) y\n      ( ) n\n\n")
  }

  survey.add("end_group,,,\n")
  page = run_on("print", survey, choices).stdout
  expect page.count("CHECKPOINT") == kinds and page.ends_with("{ending}END\n")
}
