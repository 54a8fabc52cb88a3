import ./small_forms { every_recording, form_of, random_form, ticked, yes_no }

test "a question is asked only when its condition holds" {
  digital = form_of([yes_no(), yes_no(ticked(0, 0)), yes_no()])
  expect digital.interview([:choice(0), :choice(0), :choice(0)]).asked == [0, 1, 2]
  expect digital.interview([:choice(1), :choice(0), :choice(0)]).asked == [0, 2]
}

test "a skipped question counts as blank, whatever would have been said" {
  digital =
    form_of([yes_no(), yes_no(ticked(0, 0)), yes_no(ticked(1, 0)), yes_no(ticked(1, 0).negated())])
  expect digital.interview([:choice(1), :choice(0), :choice(0), :choice(0)])
    == Interview { asked: [0, 3], recorded: [:choice(1), :blank, :blank, :choice(0)] }
}

test "a tablet refuses an answer that's missing, or isn't one of the choices" {
  expect yes_no().accepts(:choice(1))
  expect not yes_no().accepts(each(:blank, :choice(2), :choices([0]), :number(0), :written))
  expect Question { ..yes_no(), is_required: false }.accepts(:blank)
}

test "negating a condition gives its opposite" (seed: Int) {
  digital = random_form(seed, 4)
  relevance = digital.questions[3].relevance
  for recorded in every_recording(digital) {
    expect relevance.negated().holds(recorded) == not relevance.holds(recorded)
  }
}
