// Reads an XLSForm's survey and choices sheets.
import ./condition { Answer, Condition }
import ./form { Choice, Choices, Form, Kind, Question }
import ./languages { Translated }
import ./relevance { Named, Scope }
import ./sheet { Problem, Sheet }

pub type Lists = Map<Text, List<Choice>>
pub data Survey { form: Form, warnings: List<Problem> }

type RowType = question(Kind) | begin_group | end_group | unseen

data Columns {
  row_type: Size,
  name: Size,
  relevant: Size?,
  required: Size?,
  read_only: Size?,
  calculation: Size?,
  disabled: Size?,
  label: Translated,
  hint: Translated,
}

// `first` is the position of its first question, if it turns out to have any.
data Group { title: Text, first: Size, relevance: Condition, if_unclosed: Problem }

type Builder {
  form: Form = Form(),
  names: Map<Text, Named> = Map(),
  open_groups: List<Group> = [],
  warnings: List<Problem> = [],
}

pub fn read_choices(take rows: Sheet, language: Str? = none) -> Lists {
  list_column = rows.required_column(["list_name"])
  name_column = rows.required_column(["name", "value"])
  labels = languages.find(rows, "label", language)
  var lists = Lists(), seen = Set<(Text, Text)>()
  while rows.next() {
    (list, label) = (rows.cell(list_column), labels.words(rows))
    name = sheet.straightened(rows.cell(name_column))
    if list.is_empty() and name.is_empty() { continue }
    if list.is_empty() or name.is_empty() { fail rows.problem("a choice needs a list and a name") }
    if seen.has((list, name)) {
      fail rows.problem("{list} already has a choice called {name}")
    }

    seen.add((list, name))
    lists.get_or_insert(list, [])
      .push(Choice { name, label: if label.is_empty() { name } else { label } })
  }

  lists
}

pub fn read_survey(take rows: Sheet, lists: Lists, language: Str? = none) -> Survey {
  columns = Columns {
    row_type: rows.required_column(["type"]),
    name: rows.required_column(["name"]),
    relevant: rows.column(["relevant", "relevance", "bind::relevant"]),
    required: rows.column(["required", "bind::required"]),
    read_only: rows.column(["read_only", "readonly", "bind::readonly"]),
    calculation: rows.column(["calculation", "calculate", "bind::calculate"]),
    disabled: rows.column(["disabled"]),
    label: languages.find(rows, "label", language),
    hint: languages.find(rows, "hint", language),
  }

  var builder = Builder {}
  while rows.next() { builder.add_row(rows, columns, lists) }
  if builder.open_groups.last() is some(group) { fail group.if_unclosed }
  Survey { form: builder.form, warnings: builder.warnings }
}

fn Builder.add_row(edit self, row: Sheet, columns: Columns, lists: Lists) {
  is_empty = row.cell(columns.row_type).is_empty() and row.cell(columns.name).is_empty()
  if is_empty or is_yes(row.cell(columns.disabled)) { return }
  match row_type(row, columns, lists) {
    :unseen => @declare(row, row.cell(columns.name), :unseen)
    :begin_group => {
      relevance = @read_relevance(row, columns)
      @open_groups.push(Group {
        title: columns.label.words(row),
        first: @form.questions.size,
        relevance,
        if_unclosed: row.problem("this group never ends"),
      })
    }
    :end_group => if @open_groups.pop() is none { fail row.problem("there's no group to end") }
    :question(kind) => @add_question(row, columns, kind)
  }
}

fn Builder.add_question(edit self, row: Sheet, columns: Columns, kind: Kind) {
  (name, label) = (row.cell(columns.name), columns.label.words(row))
  if name.is_empty() and kind is not :note { fail row.problem("a question needs a name") }
  own = @read_relevance(row, columns)
  is_editable = is_no(row.cell(columns.read_only))
  position = @form.questions.size
  @declare(row, name, if is_editable { :question(position) } else { :read_only })

  // allow(slow-guard): it's one more walk of a condition that was just parsed.
  @form.add(Question {
    name,
    kind,
    // Anything else, such as a condition, makes it optional, so that a blank has a route.
    is_required: is_yes(row.cell(columns.required)),
    relevance: inside(@open_groups, own),
    label: if label.is_empty() { name } else { label },
    hint: columns.hint.words(row),
    headings: @open_groups
      .filter(group => group.is_titled() and group.first == position)
      .map(group => group.title),
    ongoing_groups: @open_groups.count(group => group.is_titled() and group.first < position),
  })
}

fn Group.is_titled(self) -> Bool { not @title.is_empty() }

fn inside(groups: [Group], own: Condition) -> Condition {
  // A question applies just when its own condition holds, and so does that of each group around it.
  claim every sheet: [Answer] {
    result.is_true(sheet)
      == (own.is_true(sheet) and every group in groups { group.relevance.is_true(sheet) })
  }

  condition.all_of(groups.map(group => group.relevance) + [own])
}

fn Builder.declare(edit self, row: Sheet, name: Str, named: Named) {
  if name.is_empty() { return }
  if @names.has(name) { fail row.problem("an earlier row is also called {name}") }
  @names[name] = named
}

fn Builder.read_relevance(edit self, row: Sheet, columns: Columns) -> Condition {
  scope = Scope { questions: @form.questions, names: @names }
  parsed = relevance.parse(row.cell(columns.relevant), scope) catch e { fail row.problem(e.reason) }
  for warning in parsed.warnings { @warnings.push(row.problem(warning)) }
  parsed.condition
}

fn is_yes(cell: Str) -> Bool { cell.lower_ascii() is "yes" | "true" | "true()" }
fn is_no(cell: Str) -> Bool { cell.lower_ascii() is "" | "no" | "false" | "false()" }

fn row_type(row: Sheet, columns: Columns, lists: Lists) -> RowType {
  written = row.cell(columns.row_type)
  kind: Kind = match written.words().list() {
    ["begin_group"] | ["begin", "group"] => return :begin_group
    ["end_group"] | ["end", "group"] => return :end_group
    ["begin_repeat"] | ["begin", "repeat"] =>
      fail row.problem("a repeat needs a jump backward, so give it a form of its own")
    ["select_one", list] | ["select", "one", list] => :select_one(choices_of(row, lists, list))
    ["select_multiple", list] => {
      choices = choices_of(row, lists, list)
      if choices.first_where(choice => choice.name.has(' ')) is some(choice) {
        fail row.problem("a select_multiple can't have a space in a choice's name: {choice.name}")
      }

      :select_multiple(choices)
    }
    else => match written {
      "note" => :note
      "integer" | "int" => :integer
      "decimal" => :decimal
      "acknowledge" => :select_one([Choice { name: "OK", label: "OK" }])
      "text" | "date" | "time" | "datetime" | "dateTime" | "barcode" => :write_in
      "geopoint" | "geotrace" | "geoshape" | "image" | "audio" | "video" | "file" => :write_in
      "calculate" | "hidden" | "start" | "end" | "today" | "audit" => return :unseen
      "deviceid" | "username" | "email" | "phonenumber" | "simserial" | "subscriberid" =>
        return :unseen
      "start-geopoint" | "background-audio" => return :unseen
      else => fail row.problem("the type \"{written}\" isn't supported")
    }
  }

  if row.cell(columns.calculation).is_empty() { return :question(kind) }

  // A tablet hides a calculated row that has nothing to show.
  if columns.label.is_blank(row) and columns.hint.is_blank(row) { return :unseen }
  fail row.problem("the tablet calculates this answer, which paper can't do")
}

fn choices_of(row: Sheet, lists: Lists, list: Str) -> Choices {
  lists.get(list) else fail row.problem("there are no choices in a list called {list}")
}
