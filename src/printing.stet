// Writes out the page as plain text. Its numbers and jumps all come from the layout, where they're
// proved, so none should be worked out or left out here.
import unicode
import unicode/wrapping
import ./form { Form, Kind, Question }
import ./labels
import ./layout { Checkpoint, Directions, Jump, Layout }
import ./wording

const page_width = 80
const margin = "      "
const jump_width = 18  // The room that's kept at the end of a line for its jump.

const guidance = """
  Go down the page in order, unless an instruction sends you further on. Leave blank whatever you jump over. A checkpoint is for you to answer from earlier answers, so don't read it aloud.
  """

// A line under a question, such as a choice, with the jump that's printed beside it.
data Row { marker: Text = "", words: Text, jump: Jump? }

// `first` is the number of the group's first item.
data Group { title: Text, first: Size }

type Page {
  earliest_jumps: Map<Size, Size>,
  open_groups: List<Group> = [],   // The outermost is first. Those with no title are left out.
  kinds: Map<Size, Kind> = Map(),  // The questions that have been printed, by their numbers.
  text: Text = "",
}

pub fn questionnaire(digital: Form, laid_out: Layout) -> Text {
  var page = Page { earliest_jumps: laid_out.earliest_jumps() }
  page.add_wrapped("", guidance)
  if laid_out.start is some(jump) { page.text.add("\nStart: {go_to(jump)}\n") }

  for position, question in take labels.for_paper(digital.questions, laid_out.numbers()) {
    section = laid_out.sections[position]
    first = section.checkpoint?.number else section.number
    page.finish_groups(keeping: question.ongoing_groups)
    page.continue_groups(first)
    for title in question.headings { page.begin_group(labels.with_number_last(title), first) }
    if section.checkpoint is some(checkpoint) {
      page.add_checkpoint(checkpoint)
      page.continue_groups(section.number)
    }

    page.add_question(section.number, question)
    match section.directions {
      some(directions) => page.add_answers(question.kind, directions)
      none => page.add_wrapped(margin, "(No route leads here.)")
    }

    page.kinds[section.number] = question.kind
  }

  page.finish_groups(keeping: 0)
  page.text + "\nEND\n"
}

fn Page.begin_group(edit self, title: Str, first: Size) {
  @add_heading(title)
  @open_groups.push(Group { title, first })
}

// Repeats each title that a jump to this number passes over.
fn Page.continue_groups(edit self, number: Size) {
  from = @earliest_jumps.get(number) else return
  for group in @open_groups.filter(group => from < group.first) {
    @add_heading("{group.title} (continued)")
  }
}

fn Page.finish_groups(edit self, keeping: Size) {
  for group in reverse @open_groups.split_off(keeping) { @add_heading("{group.title} (finished)") }
}

fn Page.add_heading(edit self, words: Str) {
  @text.add("\n")
  @add_wrapped("=== ", words)
}

fn Page.add_checkpoint(edit self, checkpoint: Checkpoint) {
  @add_item(checkpoint.number, "CHECKPOINT. Is this true?")
  for (depth, line) in wording.outline(checkpoint.condition, @kinds) {
    @add_wrapped("{margin}{"  ".repeat(depth)}- ", line)
  }

  @add_rows([
    Row { marker: "( ) ", words: "True", jump: none },
    Row { marker: "( ) ", words: "False", jump: checkpoint.if_false },
  ])
}

fn Page.add_question(edit self, number: Size, question: Question) {
  tag = if question.name.is_empty() { "" } else { " [{question.name}]" }
  optional = if question.is_required or question.kind is :note { "" } else { " (optional)" }
  @add_item(number, labels.with_number_last(question.label, "{tag}{optional}"))
  if not question.hint.is_empty() { @add_wrapped(margin, "Hint: {question.hint}") }
}

fn Page.add_answers(edit self, kind: Kind, directions: Directions) {
  var rows = List<Row>()
  match kind {
    :note => {}
    :write_in => @text.add("{margin}{"_".repeat(50)}\n")
    :integer => @text.add("{margin}Whole number: ____________\n")
    :decimal => @text.add("{margin}Number: ____________\n")
    :select_one(choices) => for position, choice in choices {
      rows.push(Row { marker: "( ) ", words: choice.label, jump: directions.beside(position) })
    }
    :select_multiple(choices) => {
      @add_wrapped(margin, "Tick all that apply.")
      for choice in choices { @add_wrapped("{margin}[ ] ", choice.label) }
      if not directions.lines.is_empty() {
        @add_wrapped(margin, "Follow the first line that fits:")
      }
    }
  }

  for line in directions.lines {
    rows.push(Row { words: "If {wording.route(line.test, kind)}", jump: line.to })
  }

  jump = directions.otherwise else return @add_rows(rows)
  if rows.any(row => row.jump is not none) {
    @add_rows(rows + [Row { words: "Otherwise", jump }])
  } else {
    @add_rows(rows)
    @text.add("{margin}Then {go_to(jump)}\n")
  }
}

fn go_to(jump: Jump) -> Text {
  match jump {
    :number(number) => "go to {number}"
    :end => "go to END"
  }
}

fn Page.add_item(edit self, number: Int, words: Str) {
  @text.add("\n")
  @add_wrapped("{number}. ".pad_start(margin.size), words)
}

// Lines up the rows' jumps. A row that takes several lines has its jump on the last.
fn Page.add_rows(edit self, rows: [Row]) {
  blocks = rows.map(row => wrap("{margin}{row.marker}", row.words, page_width - jump_width))
  widest = blocks.map(lines => unicode.display_width(lines[lines.size - 1])).max() else return
  for index, lines in blocks {
    for line in lines[..lines.size - 1] { @text.add("{line}\n") }
    last = lines[lines.size - 1]
    @text.add(match rows[index].jump {
      some(jump) => "{unicode.pad_end(last, widest)}  -> {go_to(jump)}\n"
      none => "{last}\n"
    })
  }
}

fn Page.add_wrapped(edit self, prefix: Str, words: Str) {
  for line in wrap(prefix, words, page_width) { @text.add("{line}\n") }
}

// Returns at least one line. The first has the prefix, and the others are indented to match.
fn wrap(prefix: Str, words: Str, width: Int) -> List<Text> {
  safe = labels.tidy(words)
  lines =
    wrapping.at_spaces(safe, F64(width - prefix.size), word => F64(unicode.display_width(word)))
  indent = " ".repeat(prefix.size)
  if lines.is_empty() { return [prefix] }
  List.filled_by(lines.size, index => "{if index == 0 { prefix } else { indent }}{lines[index]}")
}
