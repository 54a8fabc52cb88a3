// What a tablet means by comparing an answer with a value. It follows XPath, in which a blank isn't
// equal to, less than or greater than any number.
import ./condition { Answer, Condition, Property, Test, answer_at }
import ./form { Choice, Kind }
import ./number { Step }

// A symbol comes before any that it begins with. There's no != here, since it's just = negated.
pub table Operator | symbol: Str | mirrored: Operator {
  equal            | "="         | :equal
  at_most          | "<="        | :at_least
  at_least         | ">="        | :at_most
  less             | "<"         | :greater
  greater          | ">"         | :less
}

pub data Value { text: Text, is_quoted: Bool }

pub data Unsupported { reason: Text }

pub fn compare(question: Size, kind: Kind, operator: Operator, value: Value) -> Condition {
  if operator is :equal and value.text.is_empty() { return has(question, :answered).negated() }
  match kind {
    :note | :write_in => fail Unsupported {
      reason: "a written answer can only be compared with ''",
    }
    :integer => compare_number(question, :whole, operator, read_number(value))
    :decimal => compare_number(question, :fine, operator, read_number(value))
    :select_one(choices) =>
      condition.any_of(matching(choices, operator, value).map(c => has(question, :ticked(c))))
    :select_multiple(choices) => {
      // Its answer is the names of the ticked choices, with spaces between them, in any order.
      if operator is not :equal or value.text.has(' ') {
        fail Unsupported { reason: "use selected() to test a select_multiple" }
      }

      condition.any_of(matching(choices, operator, value).map(c => only(question, c, choices.size)))
    }
  }
}

// XPath's `selected` looks for a whole word in the answer.
pub fn selected(question: Size, kind: Kind, value: Value) -> Condition {
  choices = kind.choices()
  if choices.is_empty() {
    fail Unsupported { reason: "selected() needs a question with choices" }
  }

  word = if value.is_quoted { copy value.text.trim() } else { number.show(read_number(value)) }

  if word.is_empty() or word.has(' ') {
    fail Unsupported { reason: "selected() needs the name of one choice" }
  }

  named = positions_where(choices, name => name.words().has(word))
  condition.any_of(named.map(choice => has(question, :ticked(choice))))
}

// XPath's `count-selected` counts the words in the answer, so unlike the answer it's never blank.
pub fn count_selected(question: Size, kind: Kind, operator: Operator, value: Value) -> Condition {
  if kind is not :select_multiple(_) {
    fail Unsupported { reason: "count-selected() needs a select_multiple" }
  }

  compare_ticks(question, operator, read_number(value))
}

fn has(question: Size, property: Property) -> Condition { :fact(question, Test { property }) }

fn only(question: Size, choice: Size, count: Size) -> Condition {
  condition.all_of(List.filled_by(count, other => {
    Condition.fact(question, Test { property: :ticked(other), expected: other == choice })
  }))
}

fn read_number(value: Value) -> number.Number {
  number.read(value.text)
    else fail Unsupported { reason: "'{value.text}' isn't {number.description}" }
}

spec fn Operator.relates(self, left: Int, right: Int) -> Bool {
  match self {
    :equal => left == right
    :at_most => left <= right
    :at_least => left >= right
    :less => left < right
    :greater => left > right
  }
}

fn compare_number(
  question: Size,
  step: Step,
  operator: Operator,
  limit: number.Number,
) -> Condition {
  // It's exact, even if the limit is below zero or between two steps, and a blank never passes.
  claim every recorded: [Answer] {
    result.is_true(recorded)
      == (answer_at(recorded, question) is :number(steps)
        and operator.relates(steps * step.halves, 2 * limit.units))
  }

  (low, high) = operator.range(step, limit)
  if low > high { :constant(false) } else { has(question, :between(low, high)) }
}

fn compare_ticks(question: Size, operator: Operator, limit: number.Number) -> Condition {
  // It's exact, even if the limit is below zero or has a fraction, and a blank has 0 ticks.
  claim every recorded: [Answer] {
    ticks = if answer_at(recorded, question) is :choices(chosen) { chosen.size } else { 0 }
    result.is_true(recorded) == operator.relates(ticks * 1_000_000, limit.units)
  }

  (low, high) = operator.range(:whole, limit)
  if low > high { :constant(false) } else { has(question, :tick_count(low, high)) }
}

// Returns the least and the most steps that pass the comparison.
fn Operator.range(self, step: Step, limit: number.Number) -> (Int, Int) {
  match self {
    :equal => (step.ceiling(limit), step.floor(limit))
    :at_most => (Int.min_value(), step.floor(limit))
    :less => (Int.min_value(), step.ceiling(limit) - 1)
    :at_least => (step.ceiling(limit), Int.max_value())
    :greater => (step.floor(limit) + 1, Int.max_value())
  }
}

// Lists the choices whose names pass. Names are compared as numbers, except by = with quoted text.
fn matching(choices: [Choice], operator: Operator, value: Value) -> List<Size> {
  if operator is :equal and value.is_quoted {
    return positions_where(choices, name => name == value.text)
  }

  limit = as_float(value.text) else fail Unsupported { reason: "'{value.text}' isn't a number" }
  positions_where(choices, name => {
    code = as_float(name) else return false
    match operator {
      :equal => code == limit
      :at_most => code <= limit
      :less => code < limit
      :at_least => code >= limit
      :greater => code > limit
    }
  })
}

fn as_float(text: Str) -> F64? {
  if number.is_numeral(text) { text.to_float() } else { none }
}

fn positions_where(choices: [Choice], accepts: fn(Str) -> Bool) -> List<Size> {
  var positions = List<Size>()
  for position, choice in choices {
    if accepts(choice.name) { positions.push(position) }
  }

  positions
}
