// Reads an XLSForm's survey and choices.
import big { Nat }
import ./condition { Answer, Condition }
import ./constraint
import ./csv_file { CsvFile, Problem }
import ./form { Choice, Choices, Count, Form, Kind, Question, Repeat, max_copies }
import ./languages { Language, Translated }
import ./number { Step }
import ./relevance { Named, Scope }

pub type Lists = Map<Text, List<Choice>>

// `page_warnings` are about what's printed, and have no bearing on what's asked.
pub data Survey { form: Form, warnings: List<Problem>, page_warnings: List<Problem> }

type RowType = question(Kind) | begin_group | end_group | begin_repeat | end_repeat | unseen

data Columns {
  row_type: Size,
  name: Size,
  relevant: Size?,
  required: Size?,
  read_only: Size?,
  calculation: Size?,
  disabled: Size?,
  constraints: List<Size>,
  label: Translated,
  hint: Translated,
}

// `first` is the position of its first question, if it turns out to have any.
data Group { title: Text, first: Size, relevance: Condition, if_unclosed: Problem }

data OpenRepeat {
  outer_groups: Size,  // How many of the open groups are around it.
  item: Question,
  so_far: Repeat,
  names: List<Text> = [],
  if_unclosed: Problem,
}

type Builder {
  form: Form = Form(),
  names: Map<Text, Named> = Map(),
  open_groups: List<Group> = [],
  open_repeat: OpenRepeat? = none,
  warnings: List<Problem> = [],
  page_warnings: List<Problem> = [],
}

pub fn read_choices(take rows: CsvFile, language: Language? = none) -> Lists {
  list_column = rows.required_column(["list_name"])
  name_column = rows.required_column(["name", "value"])
  labels = languages.find(rows, "label", language)
  var lists = Lists(), seen = Set<(Text, Text)>()
  while rows.next() {
    (list, label) = (rows.cell(list_column), labels.words(rows))
    name = csv_file.straightened(rows.cell(name_column))
    if list.is_empty() and name.is_empty() { continue }
    if list.is_empty() or name.is_empty() { fail rows.problem("a choice needs a list and a name") }
    if seen.has((list, name)) {
      fail rows.problem("{list} already has a choice called {name}")
    }

    seen.add((list, name))
    lists.get_or_insert(list, [])
      .push(Choice { name, label: if label.is_empty() { name } else { label } })
  }

  lists
}

pub fn read_survey(take rows: CsvFile, lists: Lists, language: Language? = none) -> Survey {
  columns = Columns {
    row_type: rows.required_column(["type"]),
    name: rows.required_column(["name"]),
    relevant: rows.column(["relevant", "relevance", "bind::relevant"]),
    required: rows.column(["required", "bind::required"]),
    read_only: rows.column(["read_only", "readonly", "bind::readonly"]),
    calculation: rows.column(["calculation", "calculate", "bind::calculate"]),
    disabled: rows.column(["disabled"]),
    constraints: rows.columns_called(["constraint", "bind::constraint"]),
    label: languages.find(rows, "label", language),
    hint: languages.find(rows, "hint", language),
  }

  var builder = Builder {}
  while rows.next() { builder.add_row(rows, columns, lists) }
  if builder.open_repeat is some(repeat) { fail repeat.if_unclosed }
  if builder.open_groups.last() is some(group) { fail group.if_unclosed }
  Survey { form: builder.form, warnings: builder.warnings, page_warnings: builder.page_warnings }
}

fn Builder.add_row(edit self, row: CsvFile, columns: Columns, lists: Lists) {
  is_empty = row.cell(columns.row_type).is_empty() and row.cell(columns.name).is_empty()
  if is_empty or is_yes(row.cell(columns.disabled)) { return }
  match row_type(row, columns, lists) {
    :unseen => @add_unseen(row, columns)
    :begin_group => {
      relevance = @read_relevance(row, columns)
      @open_groups.push(Group {
        title: columns.label.words(row),
        first: @next_position(),
        relevance,
        if_unclosed: row.problem("this group never ends"),
      })
    }
    :end_group => @end_group(row)
    :begin_repeat => @begin_repeat(row, columns)
    :end_repeat => @end_repeat(row)
    :question(kind) => @add_question(row, columns, kind)
  }
}

fn Builder.add_unseen(edit self, row: CsvFile, columns: Columns) {
  name = row.cell(columns.name)
  is_alias = not name.is_empty()
    and relevance.is_position(row.cell(columns.calculation))
    and row.cell(columns.relevant).is_empty()
  if is_alias
      and @scope().position_of_copy_number() is some(position)
      and edit @open_repeat is some(repeat) {
    repeat.so_far.aliases[name] = repeat.so_far.questions.size
    @declare(row, name, :question(position))
  } else {
    @declare(row, name, :unseen)
  }
}

fn Builder.end_group(edit self, row: CsvFile) {
  if @open_groups.is_empty() { fail row.problem("there's no group to end") }
  if @open_repeat is some(repeat) and @own_groups().is_empty() { fail repeat.crossing(row) }
  _ = @open_groups.pop()
}

fn Builder.begin_repeat(edit self, row: CsvFile, columns: Columns) {
  name = row.cell(columns.name)
  if @open_repeat is not none { fail row.problem("a repeat can't be inside another") }
  if name.is_empty() { fail row.problem("a repeat needs a name") }
  item = @read_question(row, columns, :note, hint: "")
  count = @read_count(row)
  @declare(row, name, :unseen)
  @open_repeat = OpenRepeat {
    outer_groups: @open_groups.size,
    item,
    so_far: Repeat { item: @form.questions.size, count },
    if_unclosed: row.problem("this repeat never ends"),
  }
}

fn Builder.read_count(self, row: CsvFile) -> Count {
  cell = row.cell(row.column(["repeat_count", "count", "jr::count", "control::jr:count"]))
  if cell.is_empty() { return :as_needed }
  if Step.whole.count(cell) is some(count) and 1 <= count <= max_copies { return :exactly(count) }
  if cell.strip_prefix("$\{")?.cut('}') is some((name, some(""))) {
    position = @scope().position_of(name) catch e { fail row.problem(e.reason) }
    if @form.questions[position].kind is :integer { return :answer_to(position) }
  }

  fail row.problem(
    "repeat_count has to be an integer question, a whole number from 1 to {max_copies} or empty"
  )
}

fn Builder.end_repeat(edit self, row: CsvFile) {
  repeat = @open_repeat.take() else fail row.problem("there's no repeat to end")
  if @open_groups.size > repeat.outer_groups { fail repeat.crossing(row) }
  for name in repeat.names { @names[name] = :repeated }
  Repeat { count, questions, aliases, .. } = take repeat.so_far
  if not questions.is_empty() {
    // allow(slow-guard): it's one more walk of the conditions that were just parsed.
    @form.add_repeat(repeat.item, count, questions, aliases)
  }
}

fn OpenRepeat.crossing(self, row: CsvFile) -> Problem {
  Problem { ..@if_unclosed, reason: "this repeat crosses a group's edge at row {row.number()}" }
}

fn Builder.add_question(edit self, row: CsvFile, columns: Columns, kind: Kind) {
  name = row.cell(columns.name)
  if name.is_empty() and kind is not :note { fail row.problem("a question needs a name") }
  var question = @read_question(row, columns, kind, columns.hint.words(row))
  if kind is :select_multiple(_) { question.most_ticks = @read_most_ticks(row, columns) }
  is_editable = is_no(row.cell(columns.read_only))
  @declare(row, name, if is_editable { :question(@next_position()) } else { :read_only })
  if edit @open_repeat is some(repeat) {
    repeat.so_far.questions.push(question)
  } else {
    // allow(slow-guard): it's one more walk of a condition that was just parsed.
    @form.add(question)
  }
}

fn Builder.read_question(
  edit self,
  row: CsvFile,
  columns: Columns,
  kind: Kind,
  hint: Str,
) -> Question {
  name = row.cell(columns.name)

  // A tablet shows a hint alone if there's no label, so then it serves as one.
  shown = [columns.label.words(row), copy hint].filter(text => not text.is_empty())
  own = @read_relevance(row, columns)
  (position, groups) = (@next_position(), @own_groups())
  Question {
    name,
    kind,
    // Anything else, such as a condition, makes it optional, so that a blank has a route.
    is_required: is_yes(row.cell(columns.required)),
    relevance: inside(groups, own),
    label: shown.first() else name,
    hint: shown.get(1) else "",
    headings: groups
      .filter(group => group.is_titled() and group.first == position)
      .map(group => group.title),
    ongoing_groups: groups.count(group => group.is_titled() and group.first < position),
  }
}

fn Builder.read_most_ticks(edit self, row: CsvFile, columns: Columns) -> Nat? {
  cells = columns.constraints.map(column => row.cell(column))
  limit = constraint.most_ticks(cells)
  if limit is none and cells.any(cell => cell.contains("count-selected")) {
    @page_warnings.push(
      row.problem(
        "the page can't show this constraint's count-selected(), so it says to tick all that apply"
      )
    )
  }

  limit
}

fn Builder.next_position(self) -> Size {
  repeat = @open_repeat?.so_far else return @form.questions.size
  repeat.first_position() + repeat.questions.size
}

// Inside a repeat, this leaves out the groups around it, since those belong to its item.
fn Builder.own_groups(self) -> [Group] { @open_groups[(@open_repeat?.outer_groups else 0)..] }

fn Group.is_titled(self) -> Bool { not @title.is_empty() }

fn inside(groups: [Group], own: Condition) -> Condition {
  // A question applies just when its own condition holds, and so does that of each group around it.
  claim every recorded: [Answer] {
    result.is_true(recorded)
      == (own.is_true(recorded) and every group in groups { group.relevance.is_true(recorded) })
  }

  condition.all_of(groups.map(group => group.relevance) + [own])
}

fn Builder.declare(edit self, row: CsvFile, name: Str, named: Named) {
  if name.is_empty() { return }
  if @names.has(name) { fail row.problem("an earlier row is also called {name}") }
  @names[name] = named
  if edit @open_repeat is some(repeat) { repeat.names.push(name) }
}

fn Builder.read_relevance(edit self, row: CsvFile, columns: Columns) -> Condition {
  parsed = relevance.parse(row.cell(columns.relevant), @scope()) catch e {
    fail row.problem(e.reason)
  }

  for warning in parsed.warnings { @warnings.push(row.problem(warning)) }
  parsed.condition
}

fn Builder.scope(self) -> Scope {
  Scope {
    questions: @form.questions,
    names: @names,
    repeat: @open_repeat?.so_far,
    is_directly_in_repeat: @open_repeat is not none and @own_groups().is_empty(),
  }
}

fn is_yes(cell: Str) -> Bool { cell.lower_ascii() is "yes" | "true" | "true()" }
fn is_no(cell: Str) -> Bool { cell.lower_ascii() is "" | "no" | "false" | "false()" }

fn row_type(row: CsvFile, columns: Columns, lists: Lists) -> RowType {
  written = row.cell(columns.row_type)
  kind: Kind = match written.words().list() {
    ["begin_group"] | ["begin", "group"] => return :begin_group
    ["end_group"] | ["end", "group"] => return :end_group
    ["begin_repeat"] | ["begin", "repeat"] => return :begin_repeat
    ["end_repeat"] | ["end", "repeat"] => return :end_repeat
    ["select_one", list] | ["select", "one", list] => :select_one(choices_of(row, lists, list))
    ["select_multiple", list] => {
      choices = choices_of(row, lists, list)
      if choices.first_where(choice => choice.name.has(' ')) is some(choice) {
        fail row.problem("a select_multiple can't have a space in a choice's name: {choice.name}")
      }

      :select_multiple(choices)
    }
    else => match written {
      "note" => :note
      "integer" | "int" => :integer
      "decimal" => :decimal
      "acknowledge" => :select_one([Choice { name: "OK", label: "OK" }])
      "text" | "date" | "time" | "datetime" | "dateTime" | "barcode" => :write_in
      "geopoint" | "geotrace" | "geoshape" | "image" | "audio" | "video" | "file" => :write_in
      "calculate" | "hidden" | "start" | "end" | "today" | "audit" => return :unseen
      "deviceid" | "username" | "email" | "phonenumber" | "simserial" | "subscriberid" =>
        return :unseen
      "start-geopoint" | "background-audio" => return :unseen
      else => fail row.problem("the type \"{written}\" isn't supported")
    }
  }

  if row.cell(columns.calculation).is_empty() { return :question(kind) }

  // A tablet hides a calculated row that has nothing to show.
  if columns.label.is_blank(row) and columns.hint.is_blank(row) { return :unseen }
  fail row.problem("the tablet calculates this answer, which paper can't do")
}

fn choices_of(row: CsvFile, lists: Lists, list: Str) -> Choices {
  lists.get(list) else fail row.problem("there are no choices in a list called {list}")
}
