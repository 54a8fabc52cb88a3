// Reads sample interviews from a CSV file, which has a row for each.
import ./condition { Answer }
import ./csv_file { CsvFile, Problem }
import ./form { Form, Household, Interview, Kind, Question, Repeat, max_copies }
import ./number { Step }

// Where a file of interviews has each answer. `missing` names whatever has no column at all.
pub type Columns {
  main: List<Size?>,
  repeats: List<RepeatColumns>,
  pub readonly missing: List<Text>,
}

// There's only a `count` for a repeat that has none of its own.
data RepeatColumns { count: Size?, cells: List<CopyColumn> = [] }

// A column such as `age[2]`. `question` is a position among its repeat's questions.
data CopyColumn { question: Size, copy_number: Size, column: Size }

// A question's column is headed by its name, and on a sheet also by the copy's number.
pub fn columns(digital: Form, rows: CsvFile) -> Columns {
  var found = Columns { main: [], repeats: [], missing: [] }
  for question in digital.questions {
    found.main.push(if question.kind is :note { none } else { found.find(rows, question.name) })
  }

  numbered = numbered_columns(rows)
  for repeat in digital.repeats {
    name = digital.questions[repeat.item].name
    var own = RepeatColumns {
      count: if repeat.count is :as_needed { found.find(rows, name) } else { none },
    }

    for position, question in repeat.questions {
      if question.kind is :note { continue }
      copies = numbered.get(question.name) else {
        found.missing.push(question.name)
        continue
      }

      var seen = Set<Size>()
      for (copy_number, column) in copies {
        if seen.has(copy_number) {
          fail rows.duplicate(rows.columns[column], rows.columns[column])
        }

        seen.add(copy_number)
        own.cells.push(CopyColumn { question: position, copy_number, column })
      }
    }

    found.repeats.push(own)
  }

  found
}

fn Columns.find(edit self, rows: CsvFile, name: Str) -> Size? {
  column = rows.column_where(heading => heading == name)
  if column is none { @missing.push(name) }
  column
}

// Lists the columns such as `age[2]` by their names, each with its number and its position.
fn numbered_columns(rows: CsvFile) -> Map<Text, List<(Size, Size)>> {
  var numbered = Map<Text, List<(Size, Size)>>()
  for column, heading in rows.columns {
    (name, some(rest)) = heading.cut_last('[') else continue
    digits = rest.strip_suffix("]") else continue
    if not digits.starts_with("0")
        and digits.parse_digits(10) is some(number)
        and Size.of(number) is some(copy_number) {
      numbered.get_or_insert(name, []).push((copy_number, column))
    }
  }

  numbered
}

// Reads the file's current row, and refuses one that a tablet couldn't have recorded.
pub fn read(digital: Form, row: CsvFile, found: Columns) -> Household {
  var household = Household { answers: [] }
  for position, question in digital.questions {
    household.answers.push(read_answer(question.kind, row, found.main[position]))
  }

  main = digital.interview(household.answers)
  if unanswered(digital.questions, main) is some(name) { fail no_answer(row, name) }
  if digital.repeats.is_empty() { return household }

  for index, repeat in digital.repeats {
    needed =
      digital.copies_needed(repeat, main.recorded, read_count(row, found.repeats[index].count))
    if needed > max_copies {
      fail row.problem("{digital.questions[repeat.item].name} needs more than {max_copies} copies")
    }

    household.copies.push(read_copies(repeat, needed, row, found.repeats[index].cells))
  }

  for index, copies in digital.visit(household).copies {
    for made, filled in copies {
      if unanswered(digital.repeats[index].questions, filled) is some(name) {
        fail no_answer(row, "{name}[{made + 1}]")
      }
    }
  }

  household
}

// Returns the name of the first question that was asked, and wouldn't take its answer.
fn unanswered(questions: [Question], done: Interview) -> Text? {
  position = try done.asked.first_where(asked => not questions[asked].accepts(done.recorded[asked]))
  questions[position].name
}

fn no_answer(row: CsvFile, name: Str) -> Problem {
  row.problem("{name} is asked and required, but has no answer")
}

fn read_count(row: CsvFile, column: Size?) -> Int {
  at = column else return 0
  cell = row.cell(at)
  if cell.is_empty() { return 0 }
  if Step.whole.count(cell) is some(count) and count >= 0 { return count }
  fail row.problem("{row.columns[at]} takes a number of copies, not \"{cell}\"")
}

// The answers for copies that aren't needed are still checked.
fn read_copies(
  repeat: Repeat,
  needed: Int,
  row: CsvFile,
  cells: [CopyColumn],
) -> List<List<Answer>> {
  var copies = List.filled(needed, List.filled(repeat.questions.size, Answer.blank))
  for cell in cells {
    answer = read_answer(repeat.questions[cell.question].kind, row, cell.column)
    if cell.copy_number <= needed { copies[cell.copy_number - 1][cell.question] = answer }
  }

  copies
}

fn read_answer(kind: Kind, row: CsvFile, column: Size?) -> Answer {
  at = column else return :blank
  cell = row.cell(at)
  parse_answer(kind, csv_file.straightened(cell))
    else fail row.problem("{row.columns[at]} takes {expectation(kind)}, not \"{cell}\"")
}

fn parse_answer(kind: Kind, cell: Str) -> Answer? {
  if cell.is_empty() { return :blank }
  match kind {
    :note | :write_in => :written
    :integer => :number(try Step.whole.count(cell))
    :decimal => :number(try Step.fine.count(cell))
    :select_one(choices) => :choice(try choices.find_where(choice => choice.name == cell))
    :select_multiple(choices) => {
      var chosen = List<Size>()
      for name in cell.words() {
        chosen.push_unique(try choices.find_where(choice => choice.name == name))
      }

      :choices(chosen)
    }
  }
}

fn expectation(kind: Kind) -> Str {
  match kind {
    :note | :write_in => "any text"
    :integer => "a whole number"
    :decimal => "a number"
    :select_one(_) => "the name of one of its choices"
    :select_multiple(_) => "names of its choices, with spaces between them"
  }
}
