// An interviewer who has only the printed text, and shares no code with the program's own.
import ./condition { Answer }
import ./diagram { usual_effort }
import ./small_forms { choices, every_sheet, form_of, random_form, yes_no }
import ./translate { translate }

// What's on the page after a question has been asked.
data Marks { is_answered: Bool = false, number: F64? = none, ticks: List<Text> = [] }

fn marks_for(question: Question, answer: Answer) -> Marks {
  match answer {
    :blank => Marks {}
    :written => Marks { is_answered: true }
    :number(steps) => Marks {
      is_answered: true,
      number: if question.kind is :decimal { F64(steps) / 1_000_000.0 } else { F64(steps) },
    }
    :choice(chosen) => Marks { is_answered: true, ticks: ["Choice {chosen}"] }
    :choices(chosen) => Marks { is_answered: true, ticks: chosen.map(choice => "Choice {choice}") }
  }
}

// Returns the lines of each numbered item, without the number's margin.
fn items_of(text: Str) -> List<List<Text>> {
  var items = List<List<Text>>()
  for block in text.split_text("\n\n") {
    if block.trim().starts_with("{items.size + 1}. ") {
      items.push(block.lines().map(line => copy line[6..]))
    }
  }

  items
}

fn is_in_range(words: Str, number: F64) -> Bool {
  words.split_text(" and ").all(bound => {
    if bound == "a number" { return true }
    limit = bound.words().last()?.to_float() else panic("no number in {bound}")
    match bound.words().list() {
      ["at", "least", _] => number >= limit
      ["at", "most", _] => number <= limit
      ["more", "than", _] => number > limit
      ["less", "than", _] => number < limit
      [_] => number == limit
      else => panic("can't read {bound}")
    }
  })
}

fn is_true(words: Str, marks: Marks) -> Bool {
  if words == "there's an answer" { return marks.is_answered }
  if words == "there's no answer" { return not marks.is_answered }
  if words.strip_suffix(" is ticked") is some(label) {
    return marks.ticks.has(label.trim_chars("\""))
  }

  if words.strip_suffix(" is NOT ticked") is some(label) {
    return not marks.ticks.has(label.trim_chars("\""))
  }

  number = marks.number else return words.starts_with("the answer is blank, or")
  if words.strip_prefix("the answer is blank, or is NOT ") is some(range) {
    return not is_in_range(range, number)
  }

  is_in_range(words.trim_prefix("it's ").trim_prefix("the answer is "), number)
}

// Works out the point of an outline that begins at `at`, and moves past it.
fn outline_holds(lines: [Text], edit at: Size, page: [Marks]) -> Bool {
  (indent, some(words)) = lines[at].cut_text("- ") else panic("not a point: {lines[at]}")
  at += 1
  if words.starts_with("This is") { return words == "This is always true" }
  if words.strip_prefix("At ") is some(rest) and rest.cut_text(", ") is (number, some(fact)) {
    return is_true(fact, page[(number.to_int() else panic("not a number")) - 1])
  }

  var results = List<Bool>()
  while lines[at].starts_with("{indent}  - ") { results.push(outline_holds(lines, edit at, page)) }
  if words.starts_with("ALL") { not results.has(false) } else { results.has(true) }
}

// Returns the first jump on these lines that applies.
fn jump_in(lines: [Text], marks: Marks) -> Text? {
  for line in lines {
    if line.strip_prefix("Then go to ") is some(to) { return to }
    (row, some(to)) = line.cut_text("-> go to ") else continue
    words = row.trim()
    if words == "Otherwise" { return to }
    if words.strip_prefix("( ) ") is some(label) and marks.ticks.has(label) { return to }
    if words.strip_prefix("If ") is some(test) and is_true(test, marks) { return to }
  }

  none
}

// Returns the questions that get asked. Every jump has to go forward, to an item or to the end.
fn ask_by_pencil(text: Str, items: [List<Text>], digital: Form, answers: [Answer]) -> List<Size> {
  var page = List.filled(items.size, Marks {}), asked = List<Size>(), number = 0
  var jump: Text? = text.cut_text("Start: go to ").1.map(rest => copy rest.cut('\n').0)
  while jump != "END" {
    next = if jump is some(to) { to.to_int() else panic("not a number") } else { number + 1 }
    if jump is none and number == items.size { break }
    if not (number < next <= items.size) { panic("a jump from {number} to {next}") }
    number = next
    lines = items[number - 1]
    if lines[0].starts_with("CHECKPOINT") {
      var at: Size = 1
      holds = outline_holds(lines, edit at, page[..number - 1])
      jump = jump_in(lines, Marks { ticks: [if holds { "True" } else { "False" }] })
    } else {
      position = digital.questions.find_where(question => lines[0].starts_with(question.label))
        else panic("not a question: {lines[0]}")
      asked.push(position)
      page[number - 1] = marks_for(digital.questions[position], answers[position])
      jump = jump_in(lines, page[number - 1])
    }
  }

  asked
}

test "following the printed text asks what the tablet asks" (seed: Int, is_hasty: Bool) {
  digital = random_form(seed, 6)
  text = questionnaire(digital, translate(digital, if is_hasty { 1 } else { usual_effort }))
  items = items_of(text)
  for sheet in every_sheet(digital) {
    expect ask_by_pencil(text, items, digital, sheet) == digital.interview(sheet).asked
  }
}

test "long labels wrap, and can't control the terminal" {
  long = "word ".repeat(40)
  var options = choices(2)
  options[1].label = long
  first = Question { ..yes_no(), label: "\u{1b}[2J\n{long}$\{total}", kind: :select_one(options) }
  digital = form_of([first, yes_no(small_forms.ticked(0, 0))])
  text = questionnaire(digital, translate(digital))
  expect text.lines().all(line => line.char_count() <= 80)
  expect text.contains("   1. \u{fffd}[2J word") and text.contains("[total] [q]")
  expect text.count("word") == 80 and text.contains("word  -> go to END\n")
}
