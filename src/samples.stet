// Sample interviews, read from a sheet or made up. Each has an answer for every question, which is
// only used if the question is asked.
import random { Rng }
import ./cases
import ./condition { Answer, Property }
import ./form { Form, Kind, Question }
import ./number { Step }
import ./sheet { Sheet }

// Returns the column of each question, which is headed by its name.
pub fn columns(digital: Form, rows: Sheet) -> List<Size?> {
  digital.questions.map(question => {
    if question.kind is :note { none } else { rows.column_where(name => name == question.name) }
  })
}

// Reads the sheet's current row, and refuses one that a tablet couldn't have recorded.
pub fn read(digital: Form, row: Sheet, columns: [Size?]) -> List<Answer> {
  var answers = List<Answer>()
  for position, question in digital.questions {
    cell = row.cell(columns[position])
    answers.push(
      parse_answer(question.kind, sheet.straightened(cell))
        else fail row.problem("{question.name} takes {expectation(question.kind)}, not \"{cell}\"")
    )
  }

  for position in digital.interview(answers).asked {
    question = digital.questions[position]
    if not question.accepts(answers[position]) {
      fail row.problem("{question.name} is asked and required, but has no answer")
    }
  }

  answers
}

fn parse_answer(kind: Kind, cell: Str) -> Answer? {
  if cell.is_empty() { return :blank }
  match kind {
    :note | :write_in => :written
    :integer => :number(try Step.whole.count(cell))
    :decimal => :number(try Step.fine.count(cell))
    :select_one(choices) => :choice(try choices.find_where(choice => choice.name == cell))
    :select_multiple(choices) => {
      var chosen = List<Size>()
      for name in cell.words() {
        chosen.push(try choices.find_where(choice => choice.name == name))
      }

      :choices(chosen)
    }
  }
}

fn expectation(kind: Kind) -> Str {
  match kind {
    :note | :write_in => "any text"
    :integer => "a whole number"
    :decimal => "a number"
    :select_one(_) => "the name of one of its choices"
    :select_multiple(_) => "names of its choices, with spaces between them"
  }
}

pub type Inventor { questions: [Question], numbers: List<List<Int>>, rng: Rng }

pub fn Inventor.new(digital: Form, seed: Int) -> Inventor {
  numbers = cases.mentions(digital.questions).map(telling_numbers)
  Inventor { questions: digital.questions, numbers, rng: random.new(seed) }
}

// A wrong jump would show at the edge of a range, so these are the numbers on each side of one.
fn telling_numbers(mentioned: Set<Property>) -> List<Int> {
  var numbers = Set.of([0])
  for property in mentioned {
    if property is :between(low, high) {
      if low > Int.min_value() { numbers.extend([low - 1, low]) }
      if high < Int.max_value() { numbers.extend([high, high + 1]) }
    }
  }

  numbers.keys()
}

pub fn Inventor.next(edit self) -> List<Answer> {
  var answers = List<Answer>()
  for position, question in @questions {
    answers.push(invent(edit @rng, question, @numbers[position]))
  }

  answers
}

fn invent(edit rng: Rng, question: Question, numbers: [Int]) -> Answer {
  if not question.is_required and rng.chance(0.2) { return :blank }
  match question.kind {
    :note => :blank
    :write_in => :written
    :integer | :decimal => :number(numbers[rng.below(numbers.size)])
    :select_one(choices) => :choice(rng.below(choices.size))
    :select_multiple(choices) => {
      // The share varies, so that some answers have one tick and some have nearly all.
      (first, share) = (rng.below(choices.size), rng.float())
      var chosen = List<Size>()
      for choice in 0..choices.size {
        if choice == first or rng.chance(share) { chosen.push(choice) }
      }

      :choices(chosen)
    }
  }
}
