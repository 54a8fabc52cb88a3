// Puts sample interviews through both forms, and reports how they compare.
import ./form { Form, Household, Interview, Visit }
import ./pages { Pages }

pub type Tally {
  digital: read Form,
  printed: read Pages,
  main: Coverage,
  sheets: List<Coverage>,
  repeat_at: Map<Size, Size>,  // Which repeat each item stands for, by its position.
  shows_all: Bool,             // An interview on which the forms differ is always shown.
  shown: Text = "",
  interviews: Int = 0,
  pub readonly differences: Int = 0,
}

// A page's questions: the number that each is printed with, and whether a tablet has asked it yet.
data Coverage { printed_numbers: List<Size>, is_reached: List<Bool> }

fn Coverage.new(take printed_numbers: List<Size>) -> Coverage {
  Coverage { is_reached: List.filled(printed_numbers.size, false), printed_numbers }
}

fn Coverage.add(edit self, done: Interview) {
  for position in done.asked { @is_reached[position] = true }
}

pub fn Tally.new(digital: Form, printed: Pages, shows_all: Bool) -> Tally {
  var repeat_at = Map<Size, Size>()
  for index, repeat in digital.repeats { repeat_at[repeat.item] = index }
  Tally {
    digital,
    printed,
    main: Coverage(printed.main.numbers()),
    sheets: printed.sheets.map(
      sheet => Coverage(sheet.question_sections().map(section => section.number))
    ),
    repeat_at,
    shows_all,
  }
}

pub fn Tally.add(edit self, household: Household) {
  on_tablet = @digital.visit(household)
  on_paper = @printed.visit(household)
  is_same = on_paper is some(followed) and asks_alike(followed, on_tablet)
  @interviews += 1
  @main.add(on_tablet.main)
  for index, copies in on_tablet.copies {
    for filled in copies { @sheets[index].add(filled) }
  }

  if not is_same { @differences += 1 }
  if is_same and not @shows_all { return }

  paper_line = if on_paper is some(visit) { @listed(visit) } else { "doesn't reach the end" }
  @shown.add("Interview {@interviews}: {if is_same { "same" } else { "DIFFERENT" }}\n")
  @shown.add("  tablet: {@listed(on_tablet)}\n  paper:  {paper_line}\n")
}

// The same questions get the same answers, and comparing those too would slow down a long form.
fn asks_alike(a: Visit, b: Visit) -> Bool { a.main.asked == b.main.asked and a.copies == b.copies }

// Lists the questions that were asked, with a repeat's copies in place of its item.
fn Tally.listed(self, visit: Visit) -> Text {
  var parts = List<Text>()
  for position in visit.main.asked {
    if @repeat_at.get(position) is some(index) {
      for filled in visit.copies[index] {
        numbers = filled.asked.map(asked => @sheets[index].printed_numbers[asked])
        parts.push("[{spaced(numbers)}]")
      }
    } else {
      parts.push("{@main.printed_numbers[position]}")
    }
  }

  parts.join(" ")
}

fn spaced(numbers: [Size]) -> Text { numbers.map(number => "{number}").join(" ") }

pub fn Tally.report(self) -> Text {
  var missed = List<Size>()
  for position, number in @main.printed_numbers {
    if not @main.is_reached[position] and not @repeat_at.has(position) { missed.push(number) }
  }

  for sheet in @sheets {
    for position, number in sheet.printed_numbers {
      if not sheet.is_reached[position] { missed.push(number) }
    }
  }

  agreed = (@interviews - @differences).with_commas()
  total = @interviews.with_noun("interview", "interviews")
  coverage = if missed.is_empty() {
    "Every question came up."
  } else {
    "These questions never came up: {spaced(missed)}"
  }

  "{@shown}Both forms asked the same questions in the same order in {agreed} of {total}.\n{coverage}\n"
}
