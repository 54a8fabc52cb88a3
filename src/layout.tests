import ./form { Question }
import ./small_forms { choices, form_of, ticked, yes_no }

test "a checkpoint takes a number, and names questions by theirs" {
  laid_out =
    lay_out(form_of([yes_no(), yes_no(), yes_no(ticked(0, 0)), yes_no(), yes_no(ticked(2, 1))]))
  expect laid_out.numbers() == [1, 2, 4, 5, 7]
  expect laid_out.sections.filter_map(section => section.checkpoint) == [
    Checkpoint { number: 3, condition: ticked(1, 0), if_false: :number(5) },
    Checkpoint { number: 6, condition: ticked(4, 1), if_false: :end },
  ]
}

test "a jump to what's printed next is left out" {
  laid_out = lay_out(form_of([yes_no(), yes_no(ticked(0, 0)), yes_no(ticked(0, 1))]))
  expect laid_out.start is none
  expect laid_out.sections.filter_map(section => section.directions) == [
    Directions { beside_choices: [none, some(:number(3))] },
    Directions { otherwise: :end },
    Directions {},
  ]
}

test "a blank has a line of its own, except under a list of boxes" {
  one = Question { ..yes_no(), is_required: false }
  expect lay_out(form_of([one, yes_no(ticked(0, 0))])).sections[0].directions == Directions {
    beside_choices: [none, some(:end)],
    lines: [Line { test: Test { property: :answered, expected: false }, to: :end }],
  }

  several = Question { ..one, kind: :select_multiple(choices(2)) }
  expect lay_out(form_of([several, yes_no(ticked(0, 0))])).sections[0].directions == Directions {
    lines: [Line { test: Test { property: :ticked(0) }, to: :number(2) }],
    otherwise: :end,
  }
}

test "a question that's never asked keeps its number, and has no room for an answer" {
  laid_out = lay_out(form_of([yes_no(:constant(false)), yes_no()]))
  expect laid_out.start == :number(2)
  expect laid_out.sections[0] == Section { checkpoint: none, number: 1, directions: none }
}

test "a form with no questions starts with a jump to its end" {
  expect lay_out(Form()) == Layout { start: :end, sections: [] }
}
