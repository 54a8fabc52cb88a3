import ./diagram { usual_effort }
import ./small_forms {
  boxes, choices, every_recording, random_counting_form, random_form, ticked, ticks, yes_no,
}

// Returns whether the last question is asked, if that follows from the one before it being asked.
fn verdict_on_last(questions: [Question]) -> Bool? {
  var knowledge = Knowledge(questions, usual_effort)
  last = questions.size - 1
  knowledge.verdict(knowledge.asked[last - 1].yes, knowledge.asked[last])
}

test "an answer shows that its question's own condition held" {
  expect verdict_on_last([
    yes_no(),
    yes_no(ticked(0, 0)),
    yes_no(ticked(1, 1)),
    yes_no(ticked(0, 0)),
  ]) == true
}

test "not yes means no, unless the question may be left blank" {
  later = [yes_no(ticked(0, 0).negated()), yes_no(ticked(0, 1))]
  expect verdict_on_last([yes_no(), later[0], later[1]]) == true
  expect verdict_on_last([Question { ..yes_no(), is_required: false }, later[0], later[1]]) is none
}

test "a required list has at least one tick" {
  list = Question { ..yes_no(), kind: :select_multiple(choices(2)) }
  expect verdict_on_last([list, yes_no(ticked(0, 0).negated()), yes_no(ticked(0, 1))]) == true
  expect verdict_on_last([list, yes_no(ticked(0, 0)), yes_no(ticked(0, 1))]) is none
}

test "a required list has from one tick to one in every box" {
  expect verdict_on_last([boxes(4), yes_no(ticks(0, 1, 4))]) == true
  expect verdict_on_last([boxes(4), yes_no(each(ticks(0, high: 0), ticks(0, low: 5)))]) == false
  expect verdict_on_last([boxes(4), yes_no(each(ticks(0, high: 1), ticks(0, low: 4)))]) is none
}

test "a list that was skipped has no ticks" {
  list = Question { ..boxes(4), relevance: ticked(0, 0) }
  expect verdict_on_last([yes_no(), list, yes_no(ticked(0, 1)), yes_no(ticks(1, 0, 0))]) == true
}

test "a verdict is given exactly when every interview agrees" (seed: Int) {
  digital = each(random_form(seed, 6), random_counting_form(seed, 6, names_boxes: false))
  verdict = verdict_on_last(digital.questions)
  outcomes = every_recording(digital)
    .filter(recorded => digital.questions[4].relevance.holds(recorded))
    .map(recorded => digital.questions[5].relevance.holds(recorded))
  expect verdict
    == if not outcomes.has(true) { false } else if not outcomes.has(false) { true } else { none }
}
