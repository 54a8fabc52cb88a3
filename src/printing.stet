// Lays out the paper form as plain text.
import unicode
import unicode/wrapping
import ./form { Form, Question }
import ./labels
import ./paper { Checkpoint, Exits, Paper, Target }
import ./wording

const page_width = 80
const margin = "      "
const jump_width = 18  // The room that's kept at the end of a line for its jump.

const guidance = """
  Go down the page in order, unless an instruction sends you further on. Leave blank whatever you jump over. A checkpoint is for you to answer from earlier answers, so don't read it aloud.
  """

// A line under a question, such as a choice, with the jump that's printed beside it.
data Row { marker: Text = "", words: Text, jump: Target? }

type Page { questions: [Question], numbers: List<Int>, text: Text = "" }

pub fn questionnaire(digital: Form, printed: Paper) -> Text {
  numbers = printed.numbers()
  questions = labels.for_paper(digital.questions, numbers)
  var page = Page { questions, numbers }
  page.add_wrapped("", guidance)
  if printed.start != :question(0) { page.text.add("\nStart: {page.jump(printed.start)}\n") }

  unreached = printed.unreached()
  for position, step in printed.steps {
    for heading in questions[position].headings {
      page.text.add("\n")
      page.add_wrapped("=== ", heading)
    }

    if step.checkpoint is some(checkpoint) { page.add_checkpoint(position, checkpoint) }
    page.add_question(position)
    if unreached.has(position) {
      page.add_wrapped(margin, "(No route leads here.)")
    } else {
      page.add_answers(position, step.exits, following(printed, position))
    }
  }

  page.text + "\nEND\n"
}

// Returns what's printed next after a question, which needs no instruction to get to.
fn following(printed: Paper, position: Size) -> Target {
  step = printed.steps.get(position + 1) else return :end
  if step.checkpoint is none { :question(position + 1) } else { :checkpoint(position + 1) }
}

fn Page.add_checkpoint(edit self, position: Size, checkpoint: Checkpoint) {
  @add_item(@numbers[position] - 1, "CHECKPOINT. Is this true?")
  for (depth, line) in wording.outline(checkpoint.condition, @questions, @numbers) {
    @add_wrapped("{margin}{"  ".repeat(depth)}- ", line)
  }

  @add_rows([
    Row { marker: "( ) ", words: "True", jump: none },
    Row { marker: "( ) ", words: "False", jump: checkpoint.otherwise },
  ])
}

fn Page.add_question(edit self, position: Size) {
  question = @questions[position]
  tag = if question.name.is_empty() { "" } else { " [{question.name}]" }
  optional = if question.is_required or question.kind is :note { "" } else { " (optional)" }
  @add_item(@numbers[position], "{question.label}{tag}{optional}")
  if not question.hint.is_empty() { @add_wrapped(margin, "Hint: {question.hint}") }
}

fn Page.add_answers(edit self, position: Size, exits: Exits, next: Target) {
  kind = @questions[position].kind
  targets = exits.targets()
  is_uniform = targets.all(target => target == targets[0])
  var rows = List<Row>()
  match kind {
    :note => {}
    :write_in => @text.add("{margin}{"_".repeat(50)}\n")
    :integer => @text.add("{margin}Whole number: ____________\n")
    :decimal => @text.add("{margin}Number: ____________\n")
    :select_one(choices) => for choice in 0..choices.size {
      target = exits.target(:choice(choice))
      jump = if is_uniform or target == next { none } else { target }
      rows.push(Row { marker: "( ) ", words: choices[choice].label, jump })
    }
    :select_multiple(choices) => {
      @add_wrapped(margin, "Tick all that apply.")
      for choice in choices { @add_wrapped("{margin}[ ] ", choice.label) }
      if not is_uniform { @add_wrapped(margin, "Follow the first line that fits:") }
    }
  }

  if is_uniform {
    @add_rows(rows)
    if targets[0] != next { @text.add("{margin}Then {@jump(targets[0])}\n") }
    return
  }

  if kind is not :select_one(_) {
    for route in exits.routes {
      rows.push(Row { words: "If {wording.route(route.test, kind)}", jump: route.to })
    }
  }

  // The routes of any other kind of question cover every answer but a blank.
  if exits.otherwise is some(target) {
    words = if kind is :select_multiple(_) { "Otherwise" } else { "If there's no answer" }
    rows.push(Row { words, jump: target })
  }

  @add_rows(rows)
}

fn Page.jump(self, target: Target) -> Text {
  match target {
    :question(position) => "go to {@numbers[position]}"
    :checkpoint(position) => "go to {@numbers[position] - 1}"
    :end => "go to END"
  }
}

fn Page.add_item(edit self, number: Int, words: Str) {
  @text.add("\n")
  @add_wrapped("{number}. ".pad_start(margin.size), words)
}

// Lines up the rows' jumps. A row that takes several lines has its jump on the last.
fn Page.add_rows(edit self, rows: [Row]) {
  blocks = rows.map(row => wrap("{margin}{row.marker}", row.words, page_width - jump_width))
  widest = blocks.map(lines => unicode.display_width(lines[lines.size - 1])).max() else return
  for index, lines in blocks {
    for line in lines[..lines.size - 1] { @text.add("{line}\n") }
    last = lines[lines.size - 1]
    @text.add(match rows[index].jump {
      some(target) => "{unicode.pad_end(last, widest)}  -> {@jump(target)}\n"
      none => "{last}\n"
    })
  }
}

fn Page.add_wrapped(edit self, prefix: Str, words: Str) {
  for line in wrap(prefix, words, page_width) { @text.add("{line}\n") }
}

// Returns at least one line. The first has the prefix, and the others are indented to match.
fn wrap(prefix: Str, words: Str, width: Int) -> List<Text> {
  safe = labels.tidy(words)
  lines =
    wrapping.at_spaces(safe, F64(width - prefix.size), word => F64(unicode.display_width(word)))
  indent = " ".repeat(prefix.size)
  if lines.is_empty() { return [prefix] }
  List.filled_by(lines.size, index => "{if index == 0 { prefix } else { indent }}{lines[index]}")
}
