// Writes out the pages as plain text. Their numbers and jumps all come from the layout, where
// they're proved, so none should be worked out or left out here.
import unicode
import ./form { Count, Form, Kind, Question, Repeat }
import ./labels
import ./layout { Checkpoint, Directions, Jump, Section }
import ./lines { choice_marker, margin }
import ./pages { Pages, Sheet, copy_number_question }
import ./wording

const arrow = "  -> "

const guidance = """
  Go down the page in order, unless an instruction sends you further on. Leave blank whatever you jump over. A checkpoint is for you to answer from earlier answers, so don't read it aloud.
  """

// A line under a question, such as a choice, with the jump that's printed beside it.
data Row { marker: Text = "", words: Text, jump: Jump? }

// `first` is the number of the group's first item.
data Group { title: Text, first: Size }

// What a repeat's item on the main page sends for.
data CopiesWanted { letter: Text, count: Count }

type Page {
  end: Text = "END",  // What a jump to the end of the page that's being written is called.
  earliest_jumps: Map<Size, Size>,
  open_groups: List<Group> = [],   // The outermost is first. Those with no title are left out.
  kinds: Map<Size, Kind> = Map(),  // The questions that have been printed, by their numbers.
  text: Text = "",
}

pub fn questionnaire(digital: Form, laid_out: Pages) -> Text {
  var sheet_at = Map<Size, Size>(), by_name = Map<Text, Size>()
  for index, sheet in laid_out.sheets { sheet_at[sheet.item] = index }
  for position, question in digital.questions {
    if not sheet_at.has(position) {
      by_name[question.name] = laid_out.main.sections[position].number
    }
  }

  var page = Page { earliest_jumps: laid_out.main.earliest_jumps() }
  page.add_wrapped("", guidance)
  if laid_out.main.start is some(jump) { page.text.add("\nStart: {page.go_to(jump)}\n") }

  for position, section in laid_out.main.sections {
    question = labels.for_paper(digital.questions[position], by_name)
    copies = sheet_at.get(position)
      .map(index => CopiesWanted { letter: letter(index), count: laid_out.sheets[index].count })
    page.add_section(section, question, copies)
  }

  page.finish_groups(keeping: 0)
  page.text.add("\nEND\n")
  for index, sheet in laid_out.sheets {
    page.add_sheet(digital, digital.repeats[index], sheet, letter(index), copy by_name)
    item = laid_out.main.sections[sheet.item].number
    page.text.add("\n{page.end}. Start the next copy. After the last, carry on from {item}.\n")
  }

  page.text
}

// Sheets are lettered as a spreadsheet's columns are.
fn letter(index: Size) -> Text {
  last = "{Char(u8(index % 26) + 'A')}"
  if index < 26 { last } else { letter(index / 26 - 1) + last }
}

// `by_name` has the numbers of the main page's questions.
fn Page.add_sheet(
  edit self,
  digital: Form,
  repeat: Repeat,
  sheet: Sheet,
  name: Str,
  take by_name: Map<Text, Size>,
) {
  (copy_number, sections) = (sheet.copy_number_section(), sheet.question_sections())
  by_name[copy_number_question.name] = copy_number.number
  for index, question in repeat.questions { by_name[question.name] = sections[index].number }

  @end = "END {name}"
  @earliest_jumps = sheet.page.earliest_jumps()

  title = labels.with_references(digital.questions[repeat.item].label, by_name)
  @text.add("\u{c}\n")
  @add_wrapped("SHEET {name}: ", labels.with_number_last(title))
  @text.add("Interview: ____________\n")
  @add_section(copy_number, copy_number_question, copies: none)
  for index, section in sections {
    for alias, above in repeat.aliases {
      if above == index { by_name[alias] = copy_number.number }
    }

    @add_section(section, labels.for_paper(repeat.questions[index], by_name), copies: none)
  }

  @finish_groups(keeping: 0)
}

// There are only `copies` if the question is a repeat's item.
fn Page.add_section(edit self, section: Section, question: Question, copies: CopiesWanted?) {
  first = section.checkpoint?.number else section.number
  @finish_groups(keeping: question.ongoing_groups)
  @continue_groups(first)
  for title in question.headings { @begin_group(labels.with_number_last(title), first) }
  if section.checkpoint is some(checkpoint) {
    @add_checkpoint(checkpoint)
    @continue_groups(section.number)
  }

  @add_question(
    section.number,
    question,
    if copies is some(wanted) { "SHEET {wanted.letter}: " } else { "" },
  )
  match section.directions {
    some(directions) => {
      if copies is some(wanted) {
        @add_wrapped(margin, "Copies to fill in: {wording.copies(wanted.count)}")
      }

      @add_answers(question, directions)
    }
    none => @add_wrapped(margin, "(No route leads here.)")
  }

  @kinds[section.number] = question.kind
}

fn Page.begin_group(edit self, title: Str, first: Size) {
  @add_heading(title)
  @open_groups.push(Group { title, first })
}

// Repeats each title that a jump to this number passes over.
fn Page.continue_groups(edit self, number: Size) {
  from = @earliest_jumps.get(number) else return
  for group in @open_groups.filter(group => from < group.first) {
    @add_heading("{group.title} (continued)")
  }
}

fn Page.finish_groups(edit self, keeping: Size) {
  for group in reverse @open_groups.split_off(keeping) { @add_heading("{group.title} (finished)") }
}

fn Page.add_heading(edit self, words: Str) {
  @text.add("\n")
  @add_wrapped("=== ", words)
}

fn Page.add_checkpoint(edit self, checkpoint: Checkpoint) {
  @add_item(checkpoint.number, "CHECKPOINT. Is this true?")
  for (depth, line) in wording.outline(checkpoint.condition, @kinds) {
    @add_wrapped("{margin}{"  ".repeat(depth)}- ", line)
  }

  @add_rows([
    Row { marker: choice_marker, words: "True", jump: none },
    Row { marker: choice_marker, words: "False", jump: checkpoint.if_false },
  ])
}

fn Page.add_question(edit self, number: Size, question: Question, opening: Str) {
  tag = if question.name.is_empty() { "" } else { " [{question.name}]" }
  optional = if question.is_required or question.kind is :note { "" } else { " (optional)" }
  @add_item(number, opening + labels.with_number_last(question.label, "{tag}{optional}"))
  if not question.hint.is_empty() { @add_wrapped(margin, "Hint: {question.hint}") }
}

fn Page.add_answers(edit self, question: Question, directions: Directions) {
  kind = question.kind
  var rows = List<Row>()
  match kind {
    :note => {}
    :write_in => @text.add("{margin}{"_".repeat(50)}\n")
    :integer => @text.add("{margin}Whole number: ____________\n")
    :decimal => @text.add("{margin}Number: ____________\n")
    :select_one(choices) => for position, choice in choices {
      rows.push(Row {
        marker: choice_marker,
        words: choice.label,
        jump: directions.beside(position),
      })
    }
    :select_multiple(choices) => {
      @add_wrapped(margin, match question.most_ticks {
        some(limit) => "Tick at most {limit.decimal()}."
        none => "Tick all that apply."
      })

      for choice in choices { @add_wrapped("{margin}[ ] ", choice.label) }
      if not directions.lines.is_empty() {
        @add_wrapped(margin, "Follow the first line that fits:")
      }
    }
  }

  for line in directions.lines {
    rows.push(Row { words: "If {wording.route(line.test, kind)}", jump: line.to })
  }

  jump = directions.otherwise else return @add_rows(rows)
  if rows.any(row => row.jump is not none) {
    @add_rows(rows + [Row { words: "Otherwise", jump }])
  } else {
    @add_rows(rows)
    @text.add("{margin}Then {@go_to(jump)}\n")
  }
}

fn Page.go_to(self, jump: Jump) -> Text {
  match jump {
    :number(number) => "go to {number}"
    :end => "go to {@end}"
  }
}

fn Page.add_item(edit self, number: Int, words: Str) {
  @text.add("\n")
  @add_wrapped("{number}. ".pad_start(margin.size), words)
}

// Lines up the rows' jumps. A row that takes several lines has its jump on the last.
fn Page.add_rows(edit self, rows: [Row]) {
  jump_width = "{arrow}{@go_to(:end)}".size
  blocks = rows.map(row => lines.wrap_beside_jump(row.marker, row.words, jump_width))
  widest = blocks.map(block => unicode.display_width(block[block.size - 1])).max() else return
  for index, block in blocks {
    for line in block[..block.size - 1] { @text.add("{line}\n") }
    last = block[block.size - 1]
    @text.add(match rows[index].jump {
      some(jump) => "{unicode.pad_end(last, widest)}{arrow}{@go_to(jump)}\n"
      none => "{last}\n"
    })
  }
}

fn Page.add_wrapped(edit self, prefix: Str, words: Str) {
  for line in lines.wrap(prefix, words) { @text.add("{line}\n") }
}
