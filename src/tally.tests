import ./small_forms { form_of, ticked, yes_no }
import ./translate { translate }

test "a wrong jump and a dead end are both reported" {
  digital = form_of([yes_no(), yes_no(ticked(0, 0)), yes_no(ticked(1, 1))])
  var printed = translate(digital)
  printed.steps[0].exits.routes[1].to = :question(2)
  printed.steps[1].exits.routes[1].to = :question(0)
  var tally = Tally(digital, printed, shows_all: false)
  tally.add([:choice(0), :choice(0), :choice(0)])
  tally.add([:choice(1), :choice(0), :choice(0)])
  expect tally.report().ends_with("in 1 of 2 interviews.\nThese questions never came up: 3\n")

  tally.add([:choice(0), :choice(1), :choice(0)])
  expect tally.differences == 2
  expect tally.report().lines() == [
    "Interview 2: DIFFERENT",
    "  tablet: 1",
    "  paper:  1 3",
    "Interview 3: DIFFERENT",
    "  tablet: 1 2 3",
    "  paper:  doesn't reach the end",
    "Both forms asked the same questions in the same order in 1 of 3 interviews.",
    "Every question came up.",
  ]
}
