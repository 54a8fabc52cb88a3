import ./form { Question }
import ./small_forms {
  choices, every_recording, form_of, possible_answers, random_form, ticked, yes_no,
}

test "a checkpoint takes a number, and names questions by theirs" {
  laid_out =
    lay_out(form_of([yes_no(), yes_no(), yes_no(ticked(0, 0)), yes_no(), yes_no(ticked(2, 1))]))
  expect laid_out.numbers() == [1, 2, 4, 5, 7]
  expect laid_out.sections.filter_map(section => section.checkpoint) == [
    Checkpoint { number: 3, condition: ticked(1, 0), if_false: :number(5) },
    Checkpoint { number: 6, condition: ticked(4, 1), if_false: :end },
  ]
}

test "a jump to what's printed next is left out" {
  laid_out = lay_out(form_of([yes_no(), yes_no(ticked(0, 0)), yes_no(ticked(0, 1))]))
  expect laid_out.start is none
  expect laid_out.sections.filter_map(section => section.directions) == [
    Directions { beside_choices: [none, some(:number(3))] },
    Directions { otherwise: :end },
    Directions {},
  ]
}

test "a blank has a line of its own, except under a list of boxes" {
  one = Question { ..yes_no(), is_required: false }
  expect lay_out(form_of([one, yes_no(ticked(0, 0))])).sections[0].directions == Directions {
    beside_choices: [none, some(:end)],
    lines: [Line { test: Test { property: :answered, expected: false }, to: :end }],
  }

  several = Question { ..one, kind: :select_multiple(choices(2)) }
  expect lay_out(form_of([several, yes_no(ticked(0, 0))])).sections[0].directions == Directions {
    lines: [Line { test: Test { property: :ticked(0) }, to: :number(2) }],
    otherwise: :end,
  }
}

test "a question that's never asked keeps its number, and has no room for an answer" {
  laid_out = lay_out(form_of([yes_no(:constant(false)), yes_no()]))
  expect laid_out.start == :number(2)
  expect laid_out.sections[0] == Section { checkpoint: none, number: 1, directions: none }
}

test "a form with no questions starts with a jump to its end" {
  expect lay_out(Form()) == Layout { start: :end, sections: [] }
}

// Has the respondent ready with an answer for each question that the tablet skips, too.
fn with_unused_answers(digital: Form, recorded: [Answer]) -> List<Answer> {
  List.filled_by(recorded.size, position => {
    question = digital.questions[position]
    if question.relevance.holds(recorded) {
      recorded[position]
    } else {
      possible_answers(question)[0]
    }
  })
}

test "paper and tablet agree on every interview, however little effort is spent" (seed: Int) {
  digital = random_form(seed, 6)
  papers = [0, 2, usual_effort].map(effort => lay_out(digital, effort))
  for recorded in every_recording(digital) {
    answers = with_unused_answers(digital, recorded)
    for printed in papers {
      expect printed.interview(answers) == digital.interview(answers)
    }
  }
}

test "an interviewer is lost at a backward jump, a missing number or a question with no room" {
  directions: Directions? = each(
    some(Directions { otherwise: :number(1) }),
    some(Directions { otherwise: :number(3) }),
    none,
  )
  first = Section { checkpoint: none, number: 1, directions }
  last = Section { checkpoint: none, number: 2, directions: Directions {} }
  expect Layout { start: none, sections: [first, last] }.interview([:written, :written]) is none
}

test "a later page numbers on, and only looks back for what its first question leaves open" {
  consent = ticked(0, 0)
  digital = form_of([
    yes_no(),
    yes_no(),
    yes_no(consent),
    yes_no(consent),
    yes_no(:both(consent, ticked(1, 0))),
  ])
  laid_out = lay_out(digital, earlier: [1, 3], after: 7)
  expect laid_out.start is none and laid_out.numbers() == [8, 9, 11]
  expect laid_out.sections.filter_map(section => section.checkpoint)
    == [Checkpoint { number: 10, condition: ticked(3, 0), if_false: :end }]
}

test "a later page asks what the tablet does, in every interview that comes to it" (seed: Int) {
  digital = random_form(seed, 6)
  papers = [0, usual_effort].map(effort => lay_out(digital, effort, earlier: [1, 3], after: 4))
  for recorded in every_recording(digital) {
    on_tablet = digital.interview(recorded).asked
    if not on_tablet.has(2) { continue }
    earlier: List<Answer> = [:blank, recorded[0], :blank, recorded[1]]
    for printed in papers {
      on_paper =
        printed.interview(with_unused_answers(digital, recorded)[2..], earlier) else panic("lost")
      expect on_paper.asked.map(index => index + 2) == on_tablet.filter(position => position >= 2)
      expect on_paper.recorded == recorded[2..]
    }
  }
}
