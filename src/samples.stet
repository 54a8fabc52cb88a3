// Sample interviews, read from a file or made up. Each has an answer for every question, which is
// only used if the question is asked.
import random { Rng }
import ./cases
import ./condition { Answer, Property }
import ./form { Form, Household, Interview, Kind, Question, Repeat, max_copies }
import ./number { Step }
import ./csv_file { Problem, CsvFile }

// Where a file of interviews has each answer. `missing` names whatever has no column at all.
pub type Columns {
  main: List<Size?>,
  repeats: List<RepeatColumns>,
  pub readonly missing: List<Text>,
}

// There's only a `count` for a repeat that has none of its own.
data RepeatColumns { count: Size?, cells: List<CopyColumn> = [] }

// A column such as `age[2]`. `question` is a position among its repeat's questions.
data CopyColumn { question: Size, copy_number: Size, column: Size }

// A question's column is headed by its name, and on a sheet also by the copy's number.
pub fn columns(digital: Form, rows: CsvFile) -> Columns {
  var found = Columns { main: [], repeats: [], missing: [] }
  for question in digital.questions {
    found.main.push(if question.kind is :note { none } else { found.find(rows, question.name) })
  }

  numbered = numbered_columns(rows)
  for repeat in digital.repeats {
    name = digital.questions[repeat.item].name
    var own = RepeatColumns {
      count: if repeat.count is :as_needed { found.find(rows, name) } else { none },
    }

    for position in 1..repeat.questions.size {
      question = repeat.questions[position]
      if question.kind is :note { continue }
      copies = numbered.get(question.name) else {
        found.missing.push(question.name)
        continue
      }

      var seen = Set<Size>()
      for (copy_number, column) in copies {
        if seen.has(copy_number) {
          fail rows.duplicate(rows.columns[column], rows.columns[column])
        }

        seen.add(copy_number)
        own.cells.push(CopyColumn { question: position, copy_number, column })
      }
    }

    found.repeats.push(own)
  }

  found
}

fn Columns.find(edit self, rows: CsvFile, name: Str) -> Size? {
  column = rows.column_where(heading => heading == name)
  if column is none { @missing.push(name) }
  column
}

// Lists the columns such as `age[2]` by their names, each with its number and its position.
fn numbered_columns(rows: CsvFile) -> Map<Text, List<(Size, Size)>> {
  var numbered = Map<Text, List<(Size, Size)>>()
  for column, heading in rows.columns {
    (name, some(rest)) = heading.cut_last('[') else continue
    digits = rest.strip_suffix("]") else continue
    if not digits.starts_with("0")
        and digits.parse_digits(10) is some(number)
        and Size.of(number) is some(copy_number) {
      numbered.get_or_insert(name, []).push((copy_number, column))
    }
  }

  numbered
}

// Reads the file's current row, and refuses one that a tablet couldn't have recorded.
pub fn read(digital: Form, row: CsvFile, found: Columns) -> Household {
  var household = Household { answers: [] }
  for position, question in digital.questions {
    household.answers.push(read_answer(question.kind, row, found.main[position]))
  }

  main = digital.interview(household.answers)
  if unanswered(digital.questions, main) is some(name) { fail no_answer(row, name) }
  if digital.repeats.is_empty() { return household }

  for index, repeat in digital.repeats {
    needed =
      digital.copies_needed(repeat, main.recorded, read_count(row, found.repeats[index].count))
    if needed > max_copies {
      fail row.problem("{digital.questions[repeat.item].name} needs more than {max_copies} copies")
    }

    household.copies.push(read_copies(repeat, needed, row, found.repeats[index].cells))
  }

  for index, copies in digital.visit(household).copies {
    for made, filled in copies {
      if unanswered(digital.repeats[index].questions, filled) is some(name) {
        fail no_answer(row, "{name}[{made + 1}]")
      }
    }
  }

  household
}

// Returns the name of the first question that was asked, and wouldn't take its answer.
fn unanswered(questions: [Question], done: Interview) -> Text? {
  position = try done.asked.first_where(asked => not questions[asked].accepts(done.recorded[asked]))
  questions[position].name
}

fn no_answer(row: CsvFile, name: Str) -> Problem {
  row.problem("{name} is asked and required, but has no answer")
}

fn read_count(row: CsvFile, column: Size?) -> Int {
  at = column else return 0
  cell = row.cell(at)
  if cell.is_empty() { return 0 }
  if Step.whole.count(cell) is some(count) and count >= 0 { return count }
  fail row.problem("{row.columns[at]} takes a number of copies, not \"{cell}\"")
}

// The answers for copies that aren't needed are still checked.
fn read_copies(
  repeat: Repeat,
  needed: Int,
  row: CsvFile,
  cells: [CopyColumn],
) -> List<List<Answer>> {
  var copies = List.filled(needed, List.filled(repeat.questions.size, Answer.blank))
  for index, edit answers in copies { answers[0] = :number(index + 1) }
  for cell in cells {
    answer = read_answer(repeat.questions[cell.question].kind, row, cell.column)
    if cell.copy_number <= needed { copies[cell.copy_number - 1][cell.question] = answer }
  }

  copies
}

fn read_answer(kind: Kind, row: CsvFile, column: Size?) -> Answer {
  at = column else return :blank
  cell = row.cell(at)
  parse_answer(kind, csv_file.straightened(cell))
    else fail row.problem("{row.columns[at]} takes {expectation(kind)}, not \"{cell}\"")
}

fn parse_answer(kind: Kind, cell: Str) -> Answer? {
  if cell.is_empty() { return :blank }
  match kind {
    :note | :write_in => :written
    :integer => :number(try Step.whole.count(cell))
    :decimal => :number(try Step.fine.count(cell))
    :select_one(choices) => :choice(try choices.find_where(choice => choice.name == cell))
    :select_multiple(choices) => {
      var chosen = List<Size>()
      for name in cell.words() {
        chosen.push_unique(try choices.find_where(choice => choice.name == name))
      }

      :choices(chosen)
    }
  }
}

fn expectation(kind: Kind) -> Str {
  match kind {
    :note | :write_in => "any text"
    :integer => "a whole number"
    :decimal => "a number"
    :select_one(_) => "the name of one of its choices"
    :select_multiple(_) => "names of its choices, with spaces between them"
  }
}

// How many interviews may be passed over, to find those with no copies, one and several.
const max_passed_over = 1000

pub type Inventor {
  digital: read Form,
  numbers: List<List<Int>>,  // The numbers to try for each of the form's own questions.
  sheets: List<SheetNumbers>,
  rng: Rng,
  sizes_seen: Set<(Size, Int)> = Set(),  // Each repeat's index, with 0, 1 or 2 for several copies.
  passed_over: Int = 0,
}

// The numbers of copies to try, and the numbers to try for each question on them.
data SheetNumbers { counts: List<Int>, numbers: List<List<Int>> }

pub fn Inventor.new(digital: Form, seed: Int) -> Inventor {
  var numbers = cases.mentions(digital.questions).map(telling_numbers)
  var sheets = List<SheetNumbers>()
  for repeat in digital.repeats {
    first = repeat.item + 1
    on_sheet = cases.mentions(repeat.questions, first).map(telling_numbers)
    for position in 0..first {
      for number in on_sheet[position] { numbers[position].push_unique(number) }
    }

    // There have to be enough copies to reach the numbers that are telling for the copy's own.
    counts = Set.of([0, 1, 2, 3] + on_sheet[first].filter(count => 0 <= count <= max_copies)).keys()
    if repeat.count is :answer_to(position) {
      for count in counts { numbers[position].push_unique(count) }
    }

    sheets.push(SheetNumbers { counts, numbers: on_sheet[first..] })
  }

  Inventor { digital, numbers, sheets, rng: random.new(seed) }
}

// A wrong jump would show at the edge of a range, so these are the numbers on each side of one.
// For a select_multiple, they're numbers of ticks.
fn telling_numbers(mentioned: Set<Property>) -> List<Int> {
  var numbers = Set.of([0])
  for property in mentioned {
    if property is :between(low, high) | :tick_count(low, high) {
      if low > Int.min_value() { numbers.extend([low - 1, low]) }
      if high < Int.max_value() { numbers.extend([high, high + 1]) }
    }
  }

  numbers.keys()
}

pub fn Inventor.next(edit self) -> Household {
  loop {
    var answers = invent_all(edit @rng, @digital.questions, @numbers)
    counts = @count_copies(edit answers)
    seen_before = @sizes_seen.size
    for index, count in counts { @sizes_seen.add((index, min(count, 2))) }
    is_seeking = @sizes_seen.size < 3 * counts.size and @passed_over < max_passed_over
    if is_seeking and @sizes_seen.size == seen_before {
      @passed_over += 1
      continue
    }

    var copies = List<List<List<Answer>>>()
    for index, count in counts { copies.push(@invent_copies(index, count)) }
    return Household { answers, copies }
  }
}

// Returns how many copies of each repeat these answers need, after replacing any that needs too
// many.
fn Inventor.count_copies(edit self, edit answers: List<Answer>) -> List<Int> {
  if @sheets.is_empty() { return [] }
  var recorded = @digital.interview(answers).recorded, counts = List<Int>()
  while @digital.repeats.get(counts.size) is some(repeat) {
    wanted = pick(edit @rng, @sheets[counts.size].counts)
    needed = @digital.copies_needed(repeat, recorded, wanted)
    if needed > max_copies and repeat.count is :answer_to(position) {
      answers[position] =
        :number(pick(edit @rng, @numbers[position].filter(count => count <= max_copies)))

      // That answer may also decide whether an earlier repeat is reached.
      recorded = @digital.interview(answers).recorded
      counts.clear()
    } else {
      counts.push(needed)
    }
  }

  counts
}

fn Inventor.invent_copies(edit self, index: Size, count: Int) -> List<List<Answer>> {
  var copies = List<List<Answer>>()
  for number in 1..=count {
    var answers = invent_all(edit @rng, @digital.repeats[index].questions, @sheets[index].numbers)
    answers[0] = :number(number)
    copies.push(answers)
  }

  copies
}

fn invent_all(edit rng: Rng, questions: [Question], numbers: [List<Int>]) -> List<Answer> {
  var answers = List<Answer>()
  for position, question in questions {
    answers.push(invent(edit rng, question, numbers[position]))
  }

  answers
}

fn pick(edit rng: Rng, numbers: [Int]) -> Int { numbers[rng.below(numbers.size)] }

fn invent(edit rng: Rng, question: Question, numbers: [Int]) -> Answer {
  if not question.is_required and rng.chance(0.2) { return :blank }
  match question.kind {
    :note => :blank
    :write_in => :written
    :integer | :decimal => :number(pick(edit rng, numbers))
    :select_one(choices) => :choice(rng.below(choices.size))
    :select_multiple(choices) => {
      // A long list would seldom have just the number of ticks that a condition looks for. Nothing
      // is drawn here unless one does, so that a seed keeps its interviews for any other form.
      counts = numbers.filter(count => 1 <= count <= choices.size)
      if not counts.is_empty() and rng.chance(0.5) {
        count = pick(edit rng, counts)
        return :choices(rng.sample(List.filled_by(choices.size, choice => Size(choice)), count))
      }

      // The share varies, so that some answers have one tick and some have nearly all.
      (first, share) = (rng.below(choices.size), rng.float())
      var chosen = List<Size>()
      for choice in 0..choices.size {
        if choice == first or rng.chance(share) { chosen.push(choice) }
      }

      :choices(chosen)
    }
  }
}
