// Where answers and checkpoints lead, as a pencil finds it on the printed page.
import random
import server/scenarios
import ../main { expect_page, run_on }
import ../pencil
import ../written_forms

with scenarios

test "from written forms to printed text, a pencil asks what a tablet asks" (seed: Int) {
  var rng = random.new(seed)
  written = written_forms.draw(edit rng, has_repeats: each(false, true))
  survey = written.survey.join("")
  result = run_on("print", survey, written.choices)
  expect result.exit_code == 0
  booklet = pencil.read(result.stdout)
  for _ in 0..50 {
    replies = written.draw_replies(edit rng)
    expect booklet.ask(replies) == written.ask(replies)
  }
}

test "a question that's never asked is jumped over, with a warning" {
  survey = "type,name,relevant\ntext,a,false()\ninteger,b,\ntext,c,$\{b} = 0.5\n"
  result = run_on("print", survey)
  expect result.exit_code == 0
  expect result.stderr.lines() == [
    "paperskips: warning: survey, row 4: no answer to b matches '0.5'",
    "paperskips: warning: question 1 is never asked",
    "paperskips: warning: question 3 is never asked",
  ]
  expect result.stdout.contains(
    "Start: go to 2\n\n   1. a [a] (optional)\n      (No route leads here.)\n"
  )
  expect result.stdout.contains("____\n      Then go to END\n")
}

test "the first question that's asked may follow metadata, a disabled row and one that never is" {
  survey = """
    \u{feff}Type;Name;label;required;bind::relevant;disabled
    start;start;;;;
    text;old;Old question;yes;false();
    text;off;Switched off;yes;;yes
    acknowledge;read;The consent text was read.;yes;;
    date;day;Date of arrival;yes;;
    """
  page = """
    Start: go to 2

       1. Old question [old]
          (No route leads here.)

       2. The consent text was read. [read]
          ( ) OK

       3. Date of arrival [day]
          __________________________________________________

    END
    """
  expect_page(survey, page, warnings: ["question 1 is never asked"])
}

test "a decimal is routed by its ranges, and a checkpoint allows for its being blank" {
  survey = """
    type,name,label,required,relevant
    decimal,km,How far is the well?,,
    select_one yn,safe,Is the way safe?,yes,$\{km} > 0.5
    select_one yn,soap,Do you have soap?,yes,
    text,why,Why so close?,yes,not($\{km} >= 0.25)
    """
  page = """
       1. How far is the well? [km] (optional)
          Number: ____________
          If it's at most 0.5    -> go to 3
          If it's more than 0.5  -> go to 2
          If there's no answer   -> go to 3

       2. Is the way safe? [safe]
          ( ) Yes
          ( ) No

       3. Do you have soap? [soap]
          ( ) Yes
          ( ) No

       4. CHECKPOINT. Is this true?
          - At 1, the answer is blank, or is NOT at least 0.25
          ( ) True
          ( ) False  -> go to END

       5. Why so close? [why]
          __________________________________________________

    END
    """
  expect_page(survey, page)
}

test "a group that applies if any need is unmet gets one checkpoint" {
  (kinds, size) = each((12, 20), (14, 200), (20, 200))
  var survey = "type,name,required,relevant\nselect_multiple aid,need,yes,\n"
  var choices = "list_name,name\nyn,y\nyn,n\n", unmet = List<Text>()
  var checkpoint = "CHECKPOINT. Is this true?\n      - AT LEAST ONE of these holds:\n"
  for kind in 0..kinds {
    choices.add("aid,{kind}\n")
    survey.add("text,why{kind},yes,\"selected($\{need},'{kind}')\"\n")
    unmet.push("(selected($\{need},'{kind}') and not(selected($\{got},'{kind}')))")
    checkpoint.add("        - ALL of these hold:\n          - At 1, \"{kind}\" is ticked\n")
    checkpoint.add("          - At {2 * kinds + 1}, \"{kind}\" is NOT ticked\n")
  }

  survey.add("select_multiple aid,got,yes,\nbegin_group,unmet,,\"{unmet.join(" or ")}\"\n")
  var ending = "{2 * kinds + 2}. {checkpoint}      ( ) True\n      ( ) False  -> go to END\n\n"
  for index in 0..size {
    survey.add("select_one yn,q{index},yes,\n")
    number = "{2 * kinds + 3 + index}".pad_start(4)
    ending.add("{number}. q{index} [q{index}]\n      ( ) y\n      ( ) n\n\n")
  }

  survey.add("end_group,,,\n")
  page = run_on("print", survey, choices).stdout
  expect page.count("CHECKPOINT") == kinds and page.ends_with("{ending}END\n")
}
