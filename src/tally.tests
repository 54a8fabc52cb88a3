import ./layout { Directions, lay_out }
import ./small_forms { form_of, ticked, yes_no }

test "a wrong jump and a dead end are both reported" {
  digital = form_of([yes_no(), yes_no(ticked(0, 0)), yes_no(ticked(1, 1))])
  var printed = lay_out(digital)
  printed.sections[0].directions = Directions { beside_choices: [none, some(:number(3))] }
  printed.sections[1].directions = Directions { beside_choices: [some(:end), some(:number(1))] }
  var tally = Tally(digital, printed, shows_all: false)
  tally.add([:choice(0), :choice(0), :choice(0)])
  tally.add([:choice(1), :choice(0), :choice(0)])
  expect tally.report().ends_with("in 1 of 2 interviews.\nThese questions never came up: 3\n")

  tally.add([:choice(0), :choice(1), :choice(0)])
  expect tally.differences == 2
  expect tally.report().lines() == [
    "Interview 2: DIFFERENT",
    "  tablet: 1",
    "  paper:  1 3",
    "Interview 3: DIFFERENT",
    "  tablet: 1 2 3",
    "  paper:  doesn't reach the end",
    "Both forms asked the same questions in the same order in 1 of 3 interviews.",
    "Every question came up.",
  ]
}

test "a slip in the page's numbers, its jumps or its room for answers is reported" {
  digital = form_of([yes_no(), yes_no(), yes_no(ticked(0, 0)), yes_no(ticked(0, 1))])
  var printed = lay_out(digital)
  edit checkpoint = printed.sections[2].checkpoint else panic("the routes have merged")
  match each(0..5) {
    0 => checkpoint.condition = ticked(2, 0)
    1 => checkpoint.if_false = :number(4)
    2 => printed.sections[3].number = 6
    3 => printed.sections[2].directions = Directions {}
    else => printed.sections[3].directions = none
  }

  var tally = Tally(digital, printed, shows_all: false)
  tally.add([:choice(0), :choice(0), :choice(0), :choice(0)])
  tally.add([:choice(1), :choice(0), :choice(0), :choice(0)])
  expect tally.differences == 1
}
