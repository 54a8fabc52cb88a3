// Puts tests and conditions into words for an interviewer.
import ./condition { Condition, Test }
import ./form { Count, Kind }
import ./number { Step }

// Words a test of the answer that was just given.
pub fn route(test: Test, kind: Kind) -> Text {
  match test.property {
    :answered => if test.expected { "there's an answer" } else { "there's no answer" }
    :ticked(choice) => tick(kind, choice, test.expected)
    :between(low, high) => "it's {negation(test.expected)}{range(kind, low, high)}"
    :tick_count(low, high) => "the number of ticks is {tick_range(low, high, test.expected)}"
  }
}

// Words how many copies of a sheet to fill in. The count names a question by its printed number.
pub fn copies(count: Count) -> Text {
  match count {
    :answer_to(number) => "the answer to {number}, or none if it's blank or below 1"
    :exactly(number) => "{number}"
    :as_needed => "as many as are needed"
  }
}

// Words a condition as an outline, with a line for each fact. It names questions by their printed
// numbers, and `kinds` has the kind of each.
pub fn outline(whole: Condition, kinds: Map<Size, Kind>) -> List<(Int, Text)> {
  title = match whole {
    :constant(value) =>
      return [(0, if value { "This is always true" } else { "This is never true" })]
    :fact(number, test) => {
      kind = kinds.get(number) else panic("a checkpoint only looks back at questions")
      return [(0, "At {number}, {fact(test, kind)}")]
    }
    :both(_, _) => "ALL of these hold:"
    :either(_, _) => "AT LEAST ONE of these holds:"
  }

  var lines: List<(Int, Text)> = [(0, title)]
  for part in whole.parts(is_both: whole is :both(_, _)) {
    for (depth, line) in outline(part, kinds) { lines.push((depth + 1, line)) }
  }

  lines
}

fn fact(test: Test, kind: Kind) -> Text {
  :between(low, high) = test.property else return route(test, kind)

  // A blank is spelled out, since a reader might take "not 18 or more" to mean "under 18".
  words = range(kind, low, high)
  if test.expected { "the answer is {words}" } else { "the answer is blank, or is NOT {words}" }
}

fn negation(expected: Bool) -> Str {
  if expected { "" } else { "NOT " }
}

fn tick(kind: Kind, choice: Size, expected: Bool) -> Text {
  "\"{kind.choices()[choice].label}\" is {negation(expected)}ticked"
}

// Even a blank has a number of ticks, so the opposite of "at least 2" is simply "at most 1".
fn tick_range(low: Int, high: Int, expected: Bool) -> Text {
  match (expected, low > Int.min_value(), high < Int.max_value()) {
    (false, true, false) => range(:integer, Int.min_value(), low - 1)
    (false, false, true) => range(:integer, high + 1, Int.max_value())
    else => "{negation(expected)}{range(:integer, low, high)}"
  }
}

fn range(kind: Kind, low: Int, high: Int) -> Text {
  step = if kind is :decimal { Step.fine } else { Step.whole }
  if low == high and not step.is_gap(low) { return step.show(low) }
  var bounds = List<Text>()
  if low > Int.min_value() {
    bounds.push(
      if step.is_gap(low) { "more than {step.show(low - 1)}" } else { "at least {step.show(low)}" }
    )
  }

  if high < Int.max_value() {
    bounds.push(
      if step.is_gap(high) {
        "less than {step.show(high + 1)}"
      } else {
        "at most {step.show(high)}"
      }
    )
  }

  if bounds.is_empty() { "a number" } else { bounds.join(" and ") }
}
