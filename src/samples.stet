// Sample interviews, read from a sheet or made up. Each has an answer for every question, which is
// only used if the question is asked.
import random { Rng }
import ./cases
import ./condition { Answer, Property }
import ./form { Form, Household, Kind, Question, max_copies }
import ./number { Step }
import ./sheet { Sheet }

// Returns the column of each question, which is headed by its name.
pub fn columns(digital: Form, rows: Sheet) -> List<Size?> {
  digital.questions.map(question => {
    if question.kind is :note { none } else { rows.column_where(name => name == question.name) }
  })
}

// Reads the sheet's current row, and refuses one that a tablet couldn't have recorded.
pub fn read(digital: Form, row: Sheet, columns: [Size?]) -> List<Answer> {
  var answers = List<Answer>()
  for position, question in digital.questions {
    cell = row.cell(columns[position])
    answers.push(
      parse_answer(question.kind, sheet.straightened(cell))
        else fail row.problem("{question.name} takes {expectation(question.kind)}, not \"{cell}\"")
    )
  }

  for position in digital.interview(answers).asked {
    question = digital.questions[position]
    if not question.accepts(answers[position]) {
      fail row.problem("{question.name} is asked and required, but has no answer")
    }
  }

  answers
}

fn parse_answer(kind: Kind, cell: Str) -> Answer? {
  if cell.is_empty() { return :blank }
  match kind {
    :note | :write_in => :written
    :integer => :number(try Step.whole.count(cell))
    :decimal => :number(try Step.fine.count(cell))
    :select_one(choices) => :choice(try choices.find_where(choice => choice.name == cell))
    :select_multiple(choices) => {
      var chosen = List<Size>()
      for name in cell.words() {
        chosen.push(try choices.find_where(choice => choice.name == name))
      }

      :choices(chosen)
    }
  }
}

fn expectation(kind: Kind) -> Str {
  match kind {
    :note | :write_in => "any text"
    :integer => "a whole number"
    :decimal => "a number"
    :select_one(_) => "the name of one of its choices"
    :select_multiple(_) => "names of its choices, with spaces between them"
  }
}

// How many interviews may be passed over, to find those with no copies, one and several.
const max_passed_over = 1000

pub type Inventor {
  digital: read Form,
  numbers: List<List<Int>>,  // The numbers to try for each of the form's own questions.
  sheets: List<SheetNumbers>,
  rng: Rng,
  sizes_seen: Set<(Size, Int)> = Set(),  // Each repeat's index, with 0, 1 or 2 for several copies.
  passed_over: Int = 0,
}

// The numbers of copies to try, and the numbers to try for each question on them.
data SheetNumbers { counts: List<Int>, numbers: List<List<Int>> }

pub fn Inventor.new(digital: Form, seed: Int) -> Inventor {
  var numbers = cases.mentions(digital.questions).map(telling_numbers)
  var sheets = List<SheetNumbers>()
  for repeat in digital.repeats {
    first = repeat.item + 1
    on_sheet = cases.mentions(repeat.questions, first).map(telling_numbers)
    for position in 0..first {
      for number in on_sheet[position] { numbers[position].push_unique(number) }
    }

    // There have to be enough copies to reach the numbers that are telling for the copy's own.
    counts = Set.of([0, 1, 2, 3] + on_sheet[first].filter(count => 0 <= count <= max_copies)).keys()
    if repeat.count is :answer_to(position) {
      for count in counts { numbers[position].push_unique(count) }
    }

    sheets.push(SheetNumbers { counts, numbers: on_sheet[first..] })
  }

  Inventor { digital, numbers, sheets, rng: random.new(seed) }
}

// A wrong jump would show at the edge of a range, so these are the numbers on each side of one.
fn telling_numbers(mentioned: Set<Property>) -> List<Int> {
  var numbers = Set.of([0])
  for property in mentioned {
    if property is :between(low, high) {
      if low > Int.min_value() { numbers.extend([low - 1, low]) }
      if high < Int.max_value() { numbers.extend([high, high + 1]) }
    }
  }

  numbers.keys()
}

pub fn Inventor.next(edit self) -> Household {
  loop {
    var answers = invent_all(edit @rng, @digital.questions, @numbers)
    counts = @count_copies(edit answers)
    seen_before = @sizes_seen.size
    for index, count in counts { @sizes_seen.add((index, min(count, 2))) }
    is_seeking = @sizes_seen.size < 3 * counts.size and @passed_over < max_passed_over
    if is_seeking and @sizes_seen.size == seen_before {
      @passed_over += 1
      continue
    }

    var copies = List<List<List<Answer>>>()
    for index, count in counts { copies.push(@invent_copies(index, count)) }
    return Household { answers, copies }
  }
}

// Returns how many copies of each repeat these answers need, after replacing any that needs too
// many.
fn Inventor.count_copies(edit self, edit answers: List<Answer>) -> List<Int> {
  if @sheets.is_empty() { return [] }
  var recorded = @digital.interview(answers).sheet, counts = List<Int>()
  while @digital.repeats.get(counts.size) is some(repeat) {
    wanted = pick(edit @rng, @sheets[counts.size].counts)
    needed = @digital.copies_needed(repeat, recorded, wanted)
    if needed > max_copies and repeat.count is :answer_to(position) {
      answers[position] =
        :number(pick(edit @rng, @numbers[position].filter(count => count <= max_copies)))

      // That answer may also decide whether an earlier repeat is reached.
      recorded = @digital.interview(answers).sheet
      counts.clear()
    } else {
      counts.push(needed)
    }
  }

  counts
}

fn Inventor.invent_copies(edit self, index: Size, count: Int) -> List<List<Answer>> {
  var copies = List<List<Answer>>()
  for number in 1..=count {
    var answers = invent_all(edit @rng, @digital.repeats[index].questions, @sheets[index].numbers)
    answers[0] = :number(number)
    copies.push(answers)
  }

  copies
}

fn invent_all(edit rng: Rng, questions: [Question], numbers: [List<Int>]) -> List<Answer> {
  var answers = List<Answer>()
  for position, question in questions {
    answers.push(invent(edit rng, question, numbers[position]))
  }

  answers
}

fn pick(edit rng: Rng, numbers: [Int]) -> Int { numbers[rng.below(numbers.size)] }

fn invent(edit rng: Rng, question: Question, numbers: [Int]) -> Answer {
  if not question.is_required and rng.chance(0.2) { return :blank }
  match question.kind {
    :note => :blank
    :write_in => :written
    :integer | :decimal => :number(pick(edit rng, numbers))
    :select_one(choices) => :choice(rng.below(choices.size))
    :select_multiple(choices) => {
      // The share varies, so that some answers have one tick and some have nearly all.
      (first, share) = (rng.below(choices.size), rng.float())
      var chosen = List<Size>()
      for choice in 0..choices.size {
        if choice == first or rng.chance(share) { chosen.push(choice) }
      }

      :choices(chosen)
    }
  }
}
