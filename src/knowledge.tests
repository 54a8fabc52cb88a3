import ./diagram { usual_effort }
import ./small_forms { choices, every_sheet, random_form, ticked, yes_no }

// Returns whether the last question is asked, if that follows from the one before it being asked.
fn verdict_on_last(questions: [Question]) -> Bool? {
  var knowledge = Knowledge(questions, usual_effort)
  last = questions.size - 1
  knowledge.verdict(knowledge.asked[last - 1].yes, knowledge.asked[last])
}

test "an answer shows that its question's own condition held" {
  expect verdict_on_last([
    yes_no(),
    yes_no(ticked(0, 0)),
    yes_no(ticked(1, 1)),
    yes_no(ticked(0, 0)),
  ]) == true
}

test "not yes means no, unless the question may be left blank" {
  later = [yes_no(ticked(0, 0).negated()), yes_no(ticked(0, 1))]
  expect verdict_on_last([yes_no(), later[0], later[1]]) == true
  expect verdict_on_last([Question { ..yes_no(), is_required: false }, later[0], later[1]]) is none
}

test "a required list has at least one tick" {
  list = Question { ..yes_no(), kind: :select_multiple(choices(2)) }
  expect verdict_on_last([list, yes_no(ticked(0, 0).negated()), yes_no(ticked(0, 1))]) == true
  expect verdict_on_last([list, yes_no(ticked(0, 0)), yes_no(ticked(0, 1))]) is none
}

test "a verdict is given exactly when every interview agrees" (seed: Int) {
  digital = random_form(seed, 6)
  verdict = verdict_on_last(digital.questions)
  outcomes = every_sheet(digital)
    .filter(sheet => digital.questions[4].relevance.holds(sheet))
    .map(sheet => digital.questions[5].relevance.holds(sheet))
  expect verdict
    == if not outcomes.has(true) { false } else if not outcomes.has(false) { true } else { none }
}
