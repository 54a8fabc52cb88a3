import ./condition { Condition }
import ./form { Interview, Question }
import ./small_forms {
  boxes, choices, every_recording, form_of, possible_answers, random_counting_form, random_form,
  ticked, ticks, yes_no,
}

fn targets(step: Step) -> List<Target> { step.exits.targets() }

test "an answer jumps over the questions that it rules out, and all that depend on them" {
  printed = translate(form_of([yes_no(), yes_no(ticked(0, 0)), yes_no(ticked(1, 0)), yes_no()]))
  expect printed.steps.map(targets) == [
    [:question(1), :question(3)],
    [:question(2), :question(3)],
    [:question(3), :question(3)],
    [:end, :end],
  ]
  expect printed.steps.all(step => step.checkpoint is none)
}

test "the end of one branch jumps over the other" {
  printed = translate(form_of([yes_no(), yes_no(ticked(0, 0)), yes_no(ticked(0, 1))]))
  expect targets(printed.steps[0]) == [:question(1), :question(2)]
  expect targets(printed.steps[1]) == [:end, :end]
}

test "after routes have merged, one checkpoint looks back for a whole section" {
  printed =
    translate(form_of([yes_no(), yes_no(), yes_no(ticked(0, 0)), yes_no(ticked(0, 0)), yes_no()]))
  expect targets(printed.steps[1]) == [:checkpoint(2), :checkpoint(2)]
  expect printed.steps[2].checkpoint
    == Checkpoint { condition: ticked(0, 0), otherwise: :question(4) }
  expect printed.steps[3].checkpoint is none
}

test "a checkpoint remembers what the routes into it knew" {
  // Only those who said yes to the first question reach the checkpoint, so they all get the last.
  consent = ticked(0, 0)
  printed = translate(form_of([
    yes_no(),
    yes_no(consent),
    yes_no(consent),
    yes_no(ticked(1, 0)),
    yes_no(consent),
  ]))
  expect printed.steps[3].checkpoint?.otherwise == :question(4)
}

test "a form with no questions ends at once" {
  expect translate(Form()) == Paper { start: :end, steps: [] }
}

fn between(question: Size, low: Int, high: Int) -> Condition {
  :fact(question, Test { property: :between(low, high) })
}

test "a number is routed by ranges, and only divided where that changes its destination" {
  (least, most) = (Int.min_value(), Int.max_value())
  age = Question { ..yes_no(), kind: :integer, is_required: false }
  printed =
    translate(form_of([age, yes_no(between(0, 15, 49)), yes_no(), yes_no(between(0, 60, most))]))
  expect printed.steps[0].exits == Exits {
    routes: [
      Route { test: Test { property: :between(least, 14) }, to: :question(2) },
      Route { test: Test { property: :between(15, 49) }, to: :question(1) },
      Route { test: Test { property: :between(50, most) }, to: :question(2) },
    ],
    otherwise: :question(2),
  }
}

test "a list is routed by the first tick that has a follow-up" {
  list = Question { ..yes_no(), kind: :select_multiple(choices(3)) }
  printed = translate(form_of([list, yes_no(ticked(0, 2)), yes_no(ticked(0, 0)), yes_no()]))
  expect printed.steps[0].exits == Exits {
    routes: [
      Route { test: Test { property: :ticked(2) }, to: :question(1) },
      Route { test: Test { property: :ticked(0) }, to: :question(2) },
    ],
    otherwise: :question(3),
  }
}

// Lists the questions that a tablet may ask next after this answer. The end is one past the last.
fn next_questions(
  digital: Form,
  interviews: [Interview],
  position: Size,
  answer: Answer,
) -> List<Size> {
  var found = Set<Size>()
  for interview in interviews {
    if interview.asked.has(position) and interview.recorded[position] == answer {
      found.add(interview.asked.first_where(later => later > position) else digital.questions.size)
    }
  }

  found.keys()
}

// `is_excused` says which answers may go to a checkpoint even though their destination is certain.
fn expect_direct_jumps(digital: Form, is_excused: fn(Answer) -> Bool) {
  printed = translate(digital)
  interviews = every_recording(digital).map(recorded => digital.interview(recorded))
  for position, question in digital.questions {
    for answer in possible_answers(question) {
      next = next_questions(digital, interviews, position, answer)
      if next.is_empty() { continue }
      match printed.steps[position].exits.target(answer) else panic("every answer has a route") {
        :question(to) => expect next == [to]
        :end => expect next == [digital.questions.size]
        :checkpoint(_) => expect next.size > 1 or is_excused(answer)
      }
    }
  }
}

test "an answer jumps directly only when its destination is certain, and then it does" (seed: Int) {
  // A combination of ticks may be left to a checkpoint, if no single one of them decides.
  expect_direct_jumps(random_form(seed, 6), answer => answer is :choices(_))
}

test "so does a number of ticks" (seed: Int) {
  expect_direct_jumps(random_counting_form(seed, 5, names_boxes: false), _ => false)
}

test "a range of ticks gets a line, if no one comparison settles where to go" {
  few = yes_no(:both(ticks(1, low: 2), ticks(1, high: 3)))
  printed = translate(form_of([yes_no(), boxes(5), few, yes_no(ticked(0, 0))]))
  expect printed.steps[1].exits == Exits {
    routes: [Route { test: Test { property: :tick_count(2, 3) }, to: :question(2) }],
    otherwise: :checkpoint(3),
  }
}

test "and so do the ranges on each side of a number that settles nothing" {
  many = yes_no(:both(ticks(1, low: 2), :either(ticks(1, 3, 3).negated(), ticked(0, 1))))
  printed = translate(form_of([yes_no(), boxes(5), many, yes_no(ticked(0, 0))]))
  expect printed.steps[1].exits.routes.map(route => route.test.property)
    == [:tick_count(2, 2), :tick_count(4, Int.max_value())]
}

test "a checkpoint doesn't ask what its routes already know" {
  consent = ticked(0, 0)
  last =
    yes_no(each(:both(consent, ticked(1, 0)), :both(ticked(1, 0), :either(consent, ticked(2, 1)))))
  printed = translate(form_of([yes_no(), yes_no(consent), yes_no(consent), last]))
  expect printed.steps[3].checkpoint?.condition == ticked(1, 0)
}

test "a checkpoint doesn't ask what another part of it implies" {
  last = yes_no(:both(ticked(0, 0), ticked(1, 0)))
  printed = translate(form_of([yes_no(), yes_no(ticked(0, 0)), yes_no(), last]))
  expect printed.steps[3].checkpoint?.condition == ticked(1, 0)
}

test "a condition on 40 follow-ups is still worked out exactly" {
  var questions: List<Question> = [Question { ..yes_no(), kind: :select_multiple(choices(40)) }]
  for choice in 0..40 { questions.push(yes_no(ticked(0, choice))) }
  any_yes = condition.any_of(List.filled_by(40, choice => ticked(choice + 1, 0)))
  questions.extend([yes_no(any_yes), yes_no(any_yes)])
  printed = translate(form_of(questions))
  expect printed.steps[41].checkpoint?.otherwise == :end
  expect printed.steps[42].checkpoint is none
}

test "so is one on the follow-ups of a section's 40 questions" {
  var questions: List<Question> = [yes_no()]
  questions.grow_by(40, yes_no(ticked(0, 0)))
  for asked in 1..=40 {
    questions.push(yes_no(:both(ticked(0, 0), ticked(asked, 0))))
  }

  any_yes = condition.any_of(List.filled_by(40, index => ticked(41 + index, 0)))
  questions.extend([yes_no(any_yes), yes_no(any_yes)])
  expect translate(form_of(questions)).steps[82].checkpoint is none
}
