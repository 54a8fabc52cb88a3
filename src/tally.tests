import ./condition { Answer }
import ./layout { Directions }
import ./pages { lay_out }
import ./small_forms { form_of, item, ticked, yes_no }

// Lists what the paper form asked, in each interview that a report shows.
pub fn paper_lines(report: Str) -> List<Text> {
  report.lines().filter_map(line => copy line.strip_prefix("  paper:  "))
}

test "a wrong jump and a dead end are both reported" {
  digital = form_of([yes_no(), yes_no(ticked(0, 0)), yes_no(ticked(1, 1))])
  var printed = lay_out(digital)
  printed.main.sections[0].directions = Directions { beside_choices: [none, some(:number(3))] }
  printed.main.sections[1].directions = Directions {
    beside_choices: [some(:end), some(:number(1))],
  }

  var tally = Tally(digital, printed, shows_all: false)
  tally.add(Household { answers: [:choice(0), :choice(0), :choice(0)] })
  tally.add(Household { answers: [:choice(1), :choice(0), :choice(0)] })
  expect tally.report().ends_with("in 1 of 2 interviews.\nThese questions never came up: 3\n")

  tally.add(Household { answers: [:choice(0), :choice(1), :choice(0)] })
  expect tally.differences == 2
  expect tally.report().lines() == [
    "Interview 2: DIFFERENT",
    "  tablet: 1",
    "  paper:  1 3",
    "Interview 3: DIFFERENT",
    "  tablet: 1 2 3",
    "  paper:  doesn't reach the end",
    "Both forms asked the same questions in the same order in 1 of 3 interviews.",
    "Every question came up.",
  ]
}

test "a slip in the page's numbers, its jumps or its room for answers is reported" {
  digital = form_of([yes_no(), yes_no(), yes_no(ticked(0, 0)), yes_no(ticked(0, 1))])
  var printed = lay_out(digital)
  edit checkpoint = printed.main.sections[2].checkpoint else panic("the routes have merged")
  match each(0..5) {
    0 => checkpoint.condition = ticked(2, 0)
    1 => checkpoint.if_false = :number(4)
    2 => printed.main.sections[3].number = 6
    3 => printed.main.sections[2].directions = Directions {}
    else => printed.main.sections[3].directions = none
  }

  var tally = Tally(digital, printed, shows_all: false)
  tally.add(Household { answers: [:choice(0), :choice(0), :choice(0), :choice(0)] })
  tally.add(Household { answers: [:choice(1), :choice(0), :choice(0), :choice(0)] })
  expect tally.differences == 1
}

// Has two copies, if the first answer is yes. On each, the second question needs a no to the first.
fn with_repeat() -> Form {
  var digital = form_of([yes_no()])
  digital.add_repeat(item(ticked(0, 0)), :exactly(2), [yes_no(ticked(0, 0)), yes_no(ticked(3, 1))])
  digital.add(yes_no())
  digital
}

fn household(first: Size, on_copies: [Size]) -> Household {
  copies: List<List<Answer>> = on_copies.map(chosen => [:choice(chosen), :choice(0)])
  Household { answers: [:choice(first), :blank, :choice(0)], copies: [copies] }
}

test "a repeat's item and a copy's number are never listed" {
  digital = with_repeat()
  printed = lay_out(digital)
  var tally = Tally(digital, printed, shows_all: true)
  tally.add(household(1, []))
  expect tally.report().ends_with("These questions never came up: 5 6\n")

  tally.add(household(0, [1, 0]))
  expect paper_lines(tally.report()) == ["1 3", "1 [5 6] [5] 3"]
  expect tally.report().ends_with("Every question came up.\n")
}

test "a slip on a sheet, or in its count, is reported" {
  digital = with_repeat()
  var printed = lay_out(digital)
  edit sheet = printed.sheets[0]
  on_paper = match each(0..4) {
    0 => {
      sheet.page.sections[1].directions = Directions {}
      "1 [5 6] [5 6] 3"
    }
    1 => {
      sheet.count = :exactly(1)
      "1 [5 6] 3"
    }
    2 => {
      sheet.page.start = :number(5)
      "doesn't reach the end"
    }
    else => {
      sheet.count = :exactly(3)
      "doesn't reach the end"
    }
  }

  var tally = Tally(digital, printed, shows_all: false)
  tally.add(household(0, [1, 0]))
  expect tally.differences == 1
  expect tally.report().contains("  tablet: 1 [5 6] [5] 3\n  paper:  {on_paper}\n")
}
