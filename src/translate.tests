import ./condition { Answer }
import ./small_forms { every_sheet, form_of, possible_answers, random_form, ticked, yes_no }

fn targets(step: Step) -> List<Target> {
  var all = step.exits.routes.map(route => route.to)
  if step.exits.otherwise is some(target) { all.push(target) }
  all
}

test "an answer jumps over the questions that it rules out, and all that depend on them" {
  printed = translate(form_of([yes_no(), yes_no(ticked(0, 0)), yes_no(ticked(1, 0)), yes_no()]))
  expect printed.steps.map(targets) == [
    [:question(1), :question(3)],
    [:question(2), :question(3)],
    [:question(3), :question(3)],
    [:end, :end],
  ]
  expect printed.steps.all(step => step.checkpoint is none)
}

test "the end of one branch jumps over the other" {
  printed = translate(form_of([yes_no(), yes_no(ticked(0, 0)), yes_no(ticked(0, 1))]))
  expect targets(printed.steps[0]) == [:question(1), :question(2)]
  expect targets(printed.steps[1]) == [:end, :end]
}

test "after routes have merged, one checkpoint looks back for a whole section" {
  printed =
    translate(form_of([yes_no(), yes_no(), yes_no(ticked(0, 0)), yes_no(ticked(0, 0)), yes_no()]))
  expect targets(printed.steps[1]) == [:checkpoint(2), :checkpoint(2)]
  expect printed.steps[2].checkpoint
    == Checkpoint { condition: ticked(0, 0), otherwise: :question(4) }
  expect printed.steps[3].checkpoint is none
}

test "a checkpoint remembers what the routes into it knew" {
  // Only those who said yes to the first question reach the checkpoint, so they all get the last.
  consent = ticked(0, 0)
  printed = translate(form_of([
    yes_no(),
    yes_no(consent),
    yes_no(consent),
    yes_no(ticked(1, 0)),
    yes_no(consent),
  ]))
  expect printed.steps[3].checkpoint?.otherwise == :question(4)
}

test "a form with no questions ends at once" {
  expect translate(Form()) == Paper { start: :end, steps: [] }
}

// Has the respondent ready with an answer for each question that the tablet skips, too.
fn with_unused_answers(digital: Form, sheet: [Answer]) -> List<Answer> {
  List.filled_by(sheet.size, position => {
    question = digital.questions[position]
    if question.relevance.holds(sheet) { sheet[position] } else { possible_answers(question)[0] }
  })
}

test "paper and tablet agree on every interview, however little effort is spent" (seed: Int) {
  digital = random_form(seed, 6)
  papers = [0, 2, usual_effort].map(effort => translate(digital, effort))
  for sheet in every_sheet(digital) {
    answers = with_unused_answers(digital, sheet)
    for printed in papers {
      expect printed.interview(answers) == digital.interview(answers)
    }
  }
}

test "an interviewer is lost at a backward jump, a missing checkpoint or a missing route" {
  otherwise: Target? = each(some(:question(0)), some(:checkpoint(1)), none)
  last = Step { checkpoint: none, exits: Exits { routes: [], otherwise: :end } }
  first = Step { checkpoint: none, exits: Exits { routes: [], otherwise } }
  expect Paper { start: :question(0), steps: [first, last] }.interview([:written, :written]) is none
}
