// Puts sample interviews through both forms, and reports how they compare.
import ./condition { Answer }
import ./form { Form }
import ./layout { Layout }

pub type Tally {
  digital: read Form,
  printed: read Layout,
  numbers: List<Size>,
  shows_all: Bool,  // An interview on which the forms differ is always shown.
  shown: Text = "",
  is_reached: List<Bool>,
  interviews: Int = 0,
  pub readonly differences: Int = 0,
}

pub fn Tally.new(digital: Form, printed: Layout, shows_all: Bool) -> Tally {
  is_reached = List.filled(digital.questions.size, false)
  Tally { digital, printed, numbers: printed.numbers(), shows_all, is_reached }
}

pub fn Tally.add(edit self, answers: [Answer]) {
  on_tablet = @digital.interview(answers).asked
  on_paper = @printed.interview(answers)?.asked
  is_same = on_paper == on_tablet
  @interviews += 1
  for position in on_tablet { @is_reached[position] = true }
  if not is_same { @differences += 1 }
  if is_same and not @shows_all { return }

  paper_line = if on_paper is some(asked) { @listed(asked) } else { "doesn't reach the end" }
  @shown.add("Interview {@interviews}: {if is_same { "same" } else { "DIFFERENT" }}\n")
  @shown.add("  tablet: {@listed(on_tablet)}\n  paper:  {paper_line}\n")
}

fn Tally.listed(self, positions: [Size]) -> Text {
  positions.map(position => "{@numbers[position]}").join(" ")
}

pub fn Tally.report(self) -> Text {
  var missed = List<Size>()
  for position in 0..@numbers.size {
    if not @is_reached[position] { missed.push(position) }
  }

  agreed = (@interviews - @differences).with_commas()
  total = @interviews.with_noun("interview", "interviews")
  coverage = if missed.is_empty() {
    "Every question came up."
  } else {
    "These questions never came up: {@listed(missed)}"
  }

  "{@shown}Both forms asked the same questions in the same order in {agreed} of {total}.\n{coverage}\n"
}
