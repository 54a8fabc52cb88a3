// Draws forms as their authors write them, with a tablet of their own. It reads each condition by
// XPath's rules, on answers that are text, and shares no code with the program.
import random { Rng }
import ./pencil { Reply }

// `name` is what a tablet stores. The files may curl its apostrophe.
pub data Option { name: Text, label: Text }

// A label or a title. If its author numbered it, `words` has what follows the number.
pub data Caption { typed: Text, words: Text, number: Text? = none }

// `limits` has the numbers that conditions compare the answer with, in millionths.
pub data Field {
  name: Text,
  kind: Text,
  label: Caption,
  hint: Caption,
  is_required: Bool,
  options: List<Option>,
  limits: List<Int>,
}

pub data Literal { text: Text, is_quoted: Bool }

pub type Rule =
  | constant(Bool)
  | comparison(name: Text, symbol: Text, Literal)
  | selected(name: Text, Literal)
  | count_selected(name: Text, symbol: Text, Literal)
  | opposite(Rule)
  | all_of(List<Rule>)
  | any_of(List<Rule>)

// `count` is a number or the name of a question, unless it's empty.
pub data Repeat { name: Text, label: Caption, count: Text }

pub type Row =
  | question(Field, Rule?)
  | begin_group(title: Caption, Rule?)
  | end_group
  | calculation
  | begin_repeat(Repeat, Rule?)
  | end_repeat
  | alias(name: Text)  // A calculation of `position(..)`.

// `survey` has the CSV of each row, after that of the columns' names.
pub data WrittenForm { rows: List<Row>, survey: List<Text>, choices: Text }

const kinds: List<Text> = [
  "select_one", "select_one", "select_one", "select_multiple", "select_multiple",
  "integer", "integer", "decimal", "decimal", "text", "geopoint", "note", "acknowledge",
]

const names: List<Text> = ["yes", "no", "other", "d'eau", "1", "01", "2", "10", "-99", "0.5"]

const labels: List<Text> = [
  "Yes",
  "No",
  "Other",
  "Other [other]",
  "Well (open)",
  "Well  (open)",
  "Well\u{a0}(open)",
  "Don't know, or \"won't say\"",
  "-5 to 0.5",
  "Puits protégé",
  "Puits prote\u{301}ge\u{301}\u{200b}",
  "ماء",
  "",
  "# of goats aged <5 or >20, as a*b",
  "<big>All</big> <input> < b> &amp; _both_, if a <b",
  "<I don't know>",
  "If not, go to 5",
  "The same as $\{q0}",
  "The same as [answer to 1]",
  "A borehole or a protected well - inside the compound, and shared with other households",
  "A borehole or a protected well - inside the compound, and shared with other households nearby",
]

const limits: List<Int> = [
  -99_000_000, -2_500_000, -1_000_000, -250_000, 0, 1, 100_000, 123_456, 500_000, 1_000_000,
  2_000_000, 2_999_999, 18_000_000, 123_456_789_000_000,
]

const symbols: List<Text> = ["=", "!=", "<", "<=", ">", ">="]
const yeses: List<Text> = ["yes", "Yes", "TRUE", "true()"]
const noes: List<Text> = ["", "", "no", "No", "FALSE", "false()"]

fn pick<T: Copy>(edit rng: Rng, items: [T]) -> T { items[rng.below(items.size)] }

const position = "position(..)"
const most_copies = 3

pub fn draw(edit rng: Rng, has_repeats: Bool = false) -> WrittenForm {
  rows = draw_rows(edit rng, [], 14, if has_repeats { :main_with_repeats } else { :main })
  write_form(edit rng, rows)
}

type Place = main | main_with_repeats | repeat(name: Text)

// `fields` has what the first row's condition may mention.
fn draw_rows(edit rng: Rng, take fields: List<Field>, count: Int, place: Place) -> List<Row> {
  var rows = List<Row>(), depth = 0
  prefix = if place is :repeat(name) { "{name}_" } else { "q" }
  for step in 0..count {
    is_directly_inside = place is :repeat(_) and depth == 0
    mentionable = if is_directly_inside { fields + [counter(position)] } else { fields }
    rule: Rule? = if rng.chance(0.3) { none } else { draw_rule(edit rng, mentionable, 3) }
    match rng.below(12) {
      0 | 1 => {
        title = if rng.chance(0.2) { unnumbered("") } else { draw_caption(edit rng) }
        rows.push(:begin_group(title, rule))
        depth += 1
      }
      2 | 3 if depth > 0 => {
        rows.push(:end_group)
        depth -= 1
      }
      4 if is_directly_inside => {
        rows.push(:alias("{prefix}nth{step}"))
        fields.push(counter("{prefix}nth{step}"))
      }
      4 => rows.push(:calculation)
      5 | 6 if place is :main_with_repeats and not fields.is_empty() => {
        name = "r{step}"
        label = if rng.chance(0.2) {
          Caption { typed: "", words: name }
        } else {
          draw_caption(edit rng)
        }

        var repeat = Repeat { name, label, count: pick(edit rng, ["", "", "1", "{most_copies}"]) }
        if rng.chance(0.5) {
          size = Field {
            ..counter("q{fields.size}"),
            is_required: rng.chance(0.5),
            limits: [0, 2_000_000],
          }

          rows.push(
            :question(size, if rng.chance(0.5) { none } else { draw_rule(edit rng, fields, 1) })
          )
          fields.push(size)
          repeat.count = size.name
        }

        rows.push(:begin_repeat(repeat, rule))
        rows.append(draw_rows(edit rng, copy fields, rng.below(8), :repeat(name)))
        rows.push(:end_repeat)
      }
      else => {
        field = draw_field(edit rng, "{prefix}{fields.size}")
        rows.push(:question(field, rule))
        fields.push(field)
      }
    }
  }

  rows.grow_by(depth, :end_group)
  rows
}

// An integer that's never more than `most_copies`.
fn counter(name: Str) -> Field {
  Field {
    name,
    kind: "integer",
    label: unnumbered(""),
    hint: unnumbered(""),
    is_required: true,
    options: [],
    limits: [1_000_000, 2_000_000],
  }
}

fn write_form(edit rng: Rng, rows: [Row]) -> WrittenForm {
  var choices =
    "{write_column(edit rng, ["list_name"])},name,{write_column(edit rng, ["label", "English"])}\n"
  for row in rows {
    :question(field, _) = row else continue
    for option in field.options {
      choices.add(csv_row([field.name, as_typed(edit rng, option.name), option.label]))
    }
  }

  WrittenForm { rows, survey: write_survey(edit rng, rows), choices }
}

fn unnumbered(typed: Str) -> Caption { Caption { typed, words: typed } }

// Draws a caption that opens with a number, with something nearly like one, or with neither.
fn draw_caption(edit rng: Rng) -> Caption {
  words = "{pick(edit rng, ["", "", "", "4. "])}{pick(edit rng, labels)}?"
  if rng.chance(0.3) { return unnumbered("{pick(edit rng, labels)}?") }
  digits = pick(edit rng, ["3", "07", "120", "99999999999999999999", "٣"])
  number = "{pick(edit rng, ["", "", "Q", "q"])}{digits}"
  (mark, ending) = (pick(edit rng, ["", "", "\u{200f}"]), pick(edit rng, [".", ")"]))
  gap = pick(edit rng, [" ", " ", "  ", "\n", "\u{a0}", "\u{200f} "])
  if rng.chance(0.6) {
    return Caption { typed: "{mark}{number}{ending}{gap}{words}", words, number }
  }

  unnumbered(pick(edit rng, [
    "{number}{ending}",
    "{number}{ending} \u{200f}",
    "{number}{ending}Why {words}",
    "{number}{pick(edit rng, ["", ":", ".)", "..", ".5", ".2.", "a."])}{gap}{words}",
    "{pick(edit rng, ["(", "-", "A", "Qq", "No. "])}{number}{ending}{gap}{words}",
    "{pick(edit rng, ["", "Q"])}{ending}{gap}{words}",
  ]))
}

fn draw_field(edit rng: Rng, name: Str) -> Field {
  kind = pick(edit rng, kinds)
  var options = List<Option>()
  if kind == "acknowledge" { options.push(Option { name: "OK", label: "OK" }) }
  if kind.starts_with("select") {
    for option in rng.sample(names, rng.between(1, 4)) {
      options.push(Option { name: option, label: pick(edit rng, labels) })
    }
  }

  label = if rng.chance(0.2) { unnumbered("") } else { draw_caption(edit rng) }
  hint = if rng.chance(0.3) { draw_caption(edit rng) } else { unnumbered("") }
  Field {
    name,
    kind,
    label,
    hint,
    is_required: rng.chance(0.6),
    options,
    limits: rng.sample(limits, 2),
  }
}

fn draw_rule(edit rng: Rng, fields: [Field], depth: Int) -> Rule {
  if fields.is_empty() or rng.chance(0.03) { return :constant(rng.chance(0.9)) }
  if depth == 0 or rng.chance(0.5) { return draw_test(edit rng, pick(edit rng, fields)) }
  if rng.chance(0.25) { return :opposite(draw_rule(edit rng, fields, depth - 1)) }
  var parts = List<Rule>()
  for _ in 0..rng.between(2, 3) { parts.push(draw_rule(edit rng, fields, depth - 1)) }
  if rng.chance(0.4) { :all_of(parts) } else { :any_of(parts) }
}

// Draws any test that README.md allows for this kind of question.
fn draw_test(edit rng: Rng, field: Field) -> Rule {
  (equality, any_symbol) = (pick(edit rng, symbols[..2]), pick(edit rng, symbols))
  is_number = field.kind is "integer" | "decimal"
  if rng.chance(0.1) or (field.options.is_empty() and not is_number) {
    return :comparison(field.name, equality, Literal { text: "", is_quoted: true })
  }

  if is_number {
    limit = Literal { text: numeral(pick(edit rng, field.limits)), is_quoted: rng.chance(0.2) }
    return :comparison(field.name, any_symbol, limit)
  }

  if field.kind == "select_multiple" and rng.chance(0.5) {
    count = "{rng.between(-1, field.options.size + 1)}{pick(edit rng, ["", "", "", ".0", ".5"])}"
    return :count_selected(field.name, any_symbol, Literal {
      text: count,
      is_quoted: rng.chance(0.2),
    })
  }

  text = if rng.chance(0.95) { pick(edit rng, field.options).name } else { pick(edit rng, names) }
  is_code = text.to_float() is not none
  literal = Literal { text, is_quoted: not is_code or rng.chance(0.5) }
  if rng.chance(0.4) { return :selected(field.name, literal) }
  is_ordered = is_code and field.kind == "select_one"
  :comparison(field.name, if is_ordered { any_symbol } else { equality }, literal)
}

fn numeral(millionths: Int) -> Text { "{F64(millionths) / 1_000_000.0}" }

fn as_typed(edit rng: Rng, name: Str) -> Text { name.replace("'", pick(edit rng, ["'", "’"])) }

fn csv_row(cells: [Str]) -> Text {
  cells.map(cell => "\"{cell.replace("\"", "\"\"")}\"").join(",") + "\n"
}

// Spells a column's name in one of the ways that mean the same.
pub fn write_column(edit rng: Rng, parts: [Str]) -> Text {
  spaces: List<Text> = ["", "", " ", "\u{a0}"]
  var padded = List<Text>()
  for part in parts {
    padded.push("{pick(edit rng, spaces)}{part}{pick(edit rng, spaces)}")
  }

  name = padded.join(pick(edit rng, [":", "::"])).replace("_", pick(edit rng, ["_", " "]))
  if rng.chance(0.2) { name.upper_ascii() } else { name }
}

fn write_survey(edit rng: Rng, rows: [Row]) -> List<Text> {
  var header = List<Text>()
  for name in ["type", "name", "label", "hint"] { header.push(write_column(edit rng, [name])) }
  for name in ["required", "relevant"] {
    is_bound = rng.chance(0.5)
    header.push(
      if is_bound { write_column(edit rng, ["bind", name]) } else { write_column(edit rng, [name]) }
    )
  }

  var survey: List<Text> = [header.join(",") + "\n"]
  for index, row in rows {
    survey.push(match row {
      :question(field, rule) => csv_row([
        if field.kind.starts_with("select") { "{field.kind} {field.name}" } else { field.kind },
        field.name,
        field.label.typed,
        field.hint.typed,
        if field.is_required { "yes" } else { "" },
        if rule is some(whole) { write(edit rng, whole) } else { "" },
      ])
      :begin_group(title, rule) => {
        relevant = if rule is some(whole) { write(edit rng, whole) } else { "" }
        csv_row(["begin_group", "g{index}", title.typed, "", "", relevant])
      }
      :end_group => "end_group,,,,,\n"
      :calculation => "calculate,c{index},,,,\n"
      :begin_repeat(repeat, rule) => {
        relevant = if rule is some(whole) { write(edit rng, whole) } else { "" }
        csv_row([
          pick(edit rng, ["begin_repeat", "begin repeat"]),
          repeat.name,
          repeat.label.typed,
          "",
          "",
          relevant,
        ])
      }
      :end_repeat => "{pick(edit rng, ["end_repeat", "end repeat"])},,,,,\n"
      :alias(name) => "calculate,{name},,,,\n"
    })
  }

  if not rows.has(:end_repeat) { return survey }
  survey[0] = "{write_column(edit rng, ["repeat_count"])},calculation,{survey[0]}"
  for index, row in rows {
    survey[index + 1].insert(0, match row {
      :begin_repeat(repeat, _) if repeat.count.starts_with("q") => "{mention(repeat.count)},,"
      :begin_repeat(repeat, _) => "{repeat.count},,"
      :alias(_) => ",{position},"
      else => ",,"
    })
  }

  survey
}

fn mention(name: Str) -> Text {
  if name == position { name } else { "$\{{name}}" }
}

// Spells a rule in one of the ways that mean the same. Only an "or" in an "and" needs parentheses.
fn write(edit rng: Rng, rule: Rule, is_in_and: Bool = false) -> Text {
  space = pick(edit rng, ["", " ", " ", "\n "])
  text = match rule {
    :constant(value) => "{value}()"
    :comparison(name, symbol, literal) =>
      write_comparison(edit rng, mention(name), symbol, literal).join(space)
    :count_selected(name, symbol, literal) => write_comparison(
      edit rng,
      "count-selected({space}{mention(name)})",
      symbol,
      literal,
    ).join(space)
    :selected(name, literal) => "selected($\{{name}},{space}{write_literal(edit rng, literal)})"
    :opposite(inner) => "not({write(edit rng, inner)})"
    :all_of(parts) => parts.map(part => write(edit rng, part, is_in_and: true)).join(" and ")
    :any_of(parts) => parts.map(part => write(edit rng, part)).join(" or ")
  }

  if (is_in_and and rule is :any_of(_)) or rng.chance(0.1) { "({space}{text})" } else { text }
}

// Returns the two sides of a comparison, in either order, with its symbol between them.
fn write_comparison(edit rng: Rng, subject: Str, symbol: Str, literal: Literal) -> List<Text> {
  if rng.chance(0.8) { return [subject, symbol, write_literal(edit rng, literal)] }
  turned = if symbol.has('<') { symbol.replace("<", ">") } else { symbol.replace(">", "<") }
  [write_literal(edit rng, literal), turned, subject]
}

fn write_literal(edit rng: Rng, literal: Literal) -> Text {
  if not literal.is_quoted { return literal.text }
  quotes = [("\"", "\""), ("“", "”"), ("'", "'"), ("‘", "’")]
  (open, close) = pick(edit rng, if literal.text.has('\'') { quotes[..2] } else { quotes[..] })
  "{open}{as_typed(edit rng, literal.text)}{close}"
}

pub fn WrittenForm.fields(self) -> List<Field> {
  @rows.filter_map(row => if row is :question(field, _) { field } else { none })
}

// Lists all that an interview has a reply to: the main page's questions, those of each copy, which
// are called such as `q[2]`, and how many copies each repeat would need.
pub fn WrittenForm.columns(self) -> List<Field> {
  var fields = List<Field>(), is_repeated = false
  for row in @rows {
    match row {
      :begin_repeat(repeat, _) => {
        fields.push(counter(repeat.name))
        is_repeated = true
      }
      :end_repeat => is_repeated = false
      :question(field, _) if is_repeated => for made in 1..=most_copies {
        fields.push(Field { ..field, name: "{field.name}[{made}]" })
      }
      :question(field, _) => fields.push(field)
      else => {}
    }
  }

  fields
}

// Returns the rows inside the repeat that begins at `index`.
fn inside_repeat(rows: [Row], index: Size) -> [Row] {
  rest = rows[index + 1..]
  rest[..rest.find(:end_repeat) else panic("every repeat ends")]
}

fn has_questions(rows: [Row]) -> Bool { rows.any(row => row is :question(_, _)) }

// Lists the repeats that have a question.
pub fn WrittenForm.repeats(self) -> List<Repeat> {
  var repeats = List<Repeat>()
  for index, row in @rows {
    if row is :begin_repeat(repeat, _) and has_questions(inside_repeat(@rows, index)) {
      repeats.push(repeat)
    }
  }

  repeats
}

// Returns the same form, with markup strewn through all its text, even where that's empty.
pub fn WrittenForm.with_markup(self, edit rng: Rng) -> WrittenForm {
  var rows = copy @rows
  for edit row in rows {
    if edit row is :begin_group(title, _) { title.typed = styled(edit rng, title.typed) }
    if edit row is :begin_repeat(repeat, _) {
      repeat.label.typed = styled(edit rng, repeat.label.typed)
    }

    if edit row is :question(field, _) {
      field.label.typed = styled(edit rng, field.label.typed)
      field.hint.typed = styled(edit rng, field.hint.typed)
      for edit option in field.options { option.label = styled(edit rng, option.label) }
    }
  }

  write_form(edit rng, rows)
}

fn styled(edit rng: Rng, text: Str) -> Text {
  var pieces = List<Text>()
  for character in " {text} ".char_list() {
    is_break = character == ' ' and rng.chance(0.2)
    pieces.push(if is_break { draw_tag(edit rng, ["br", "p"]) } else { "{character}" })
  }

  for _ in 0..2 * rng.below(3) { pieces.insert(rng.between(0, pieces.size), "**") }
  for _ in 0..rng.below(4) {
    tag = draw_tag(edit rng, ["span", "font", "b", "i", "u", "em", "strong"])
    pieces.insert(rng.between(0, pieces.size), tag)
  }

  pieces.join("")
}

const attributes: List<Text> = [
  "",
  "",
  "",
  " ",
  " hidden",
  ` style="color:red"`,
  " color=#ff0000 size = 2",
  "\n  style=“font-size: 12px”;",
  ` title="a > b, **c"`,
  " data-x='<5' lang='it\"s'",
]

fn draw_tag(edit rng: Rng, tag_names: [Str]) -> Text {
  name = pick(edit rng, tag_names)
  cased = if rng.chance(0.3) { name.upper_ascii() } else { copy name }
  (open, close) = pick(edit rng, [("<", ">"), ("</", ">"), ("<", "/>"), ("<", " />"), ("<", "/ >")])
  "{open}{cased}{pick(edit rng, attributes)}{close}"
}

// A group's title, and the names of its first and last questions, or of repeats in their place.
pub data Group { title: Caption, first: Text, last: Text }

// Lists the groups that have a title and a question, in the order that they begin.
pub fn WrittenForm.titled_groups(self) -> List<Group> {
  var groups = List<Group>()
  repeats = @repeats()
  for index, row in @rows {
    :begin_group(title, _) = row else continue
    var inside = List<Text>(), depth = 1, is_repeated = false
    for later in @rows[index + 1..] {
      if later is :begin_group(_, _) { depth += 1 }
      if later is :end_group { depth -= 1 }
      if depth == 0 { break }
      if later is :begin_repeat(repeat, _) and repeats.has(repeat) { inside.push(repeat.name) }
      if later is :begin_repeat(_, _) | :end_repeat { is_repeated = not is_repeated }
      if later is :question(field, _) and not is_repeated { inside.push(field.name) }
    }

    if not title.typed.is_empty() and inside.last() is some(last) {
      groups.push(Group { title, first: inside[0], last })
    }
  }

  groups
}

// Returns the survey's CSV, with one question made read-only.
pub fn WrittenForm.survey_locking(self, edit rng: Rng, name: Str) -> Text {
  var text = "{write_column(edit rng, ["read_only"])},{@survey[0]}"
  for index, row in @rows {
    is_locked = row is :question(field, _) and field.name == name
    cell = pick(edit rng, if is_locked { yeses } else { noes })
    text.add("{cell},{@survey[index + 1]}")
  }

  text
}

// Returns the first of `rows` whose own condition mentions this question.
pub fn WrittenForm.first_to_mention(self, name: Str) -> Size? {
  @rows.find_where(row => match row {
    :question(_, some(rule)) | :begin_group(_, some(rule)) => mentions(rule, name)
    else => false
  })
}

fn mentions(rule: Rule, wanted: Str) -> Bool {
  match rule {
    :constant(_) => false
    :comparison(name, _, _) | :selected(name, _) | :count_selected(name, _, _) => name == wanted
    :opposite(inner) => mentions(inner, wanted)
    :all_of(parts) | :any_of(parts) => parts.any(part => mentions(part, wanted))
  }
}

// Draws a reply to every question. A number is at or beside one that a condition may mention, and
// may have more places than a condition's can.
pub fn WrittenForm.draw_replies(self, edit rng: Rng) -> Map<Text, Reply> {
  var replies = Map<Text, Reply>()
  for field in @columns() {
    near = pick(edit rng, field.limits)
    boxes = List.filled_by(field.options.size, box => Size(box))
    replies[field.name] = match field.kind {
      "note" => :nothing
      _ if not field.is_required and rng.chance(0.2) => :nothing
      "integer" => :number("{near / 1_000_000 + rng.between(-1, 1)}")
      "decimal" => {
        nearby = F64(near + pick(edit rng, [-500_000, -1, 0, 0, 1, 500_000])) / 1_000_000.0
        :number(if rng.chance(0.3) { "{nearby.to_fixed(6)}{rng.below(10)}" } else { "{nearby}" })
      }
      "select_multiple" => :ticks(rng.sample(boxes, rng.between(1, boxes.size)))
      "select_one" | "acknowledge" => :ticks([pick(edit rng, boxes)])
      else => :words
    }
  }

  replies
}

// Lists what a tablet shows of a question, from the top.
pub fn Field.captions(self) -> List<Caption> {
  [@label, @hint].filter(caption => not caption.typed.is_empty())
}

// Returns the text that a tablet stores for this question's reply.
pub fn Field.stored(self, replies: Map<Text, Reply>) -> Text {
  match replies.get(@name) else panic("no reply to {@name}") {
    :nothing => ""
    :words => "some words"
    :number(number) => if number.has('.') { number.without_trailing_zeros() } else { number }
    :ticks(boxes) => boxes.map(box => @options[box].name).join(" ")
  }
}

// Returns the names of the questions that a tablet asks. As a pencil does, it also lists each
// repeat that's reached, and such as `[2]` where a copy begins.
pub fn WrittenForm.ask(self, replies: Map<Text, Reply>) -> List<Text> {
  ask_rows(@rows, replies, Map(), "")
}

fn ask_rows(
  rows: [Row],
  replies: Map<Text, Reply>,
  take stored: Map<Text, Text>,
  suffix: Str,
) -> List<Text> {
  var asked = List<Text>(), open_groups = List<Bool>(), next: Size = 0
  for index, row in rows {
    if index < next { continue }
    match row {
      :begin_group(_, rule) => open_groups.push(is_true(rule else :constant(true), stored))
      :end_group => _ = open_groups.pop()
      :calculation | :end_repeat => {}
      :alias(name) => stored[name] = copy stored[position]
      :question(field, rule) => if not open_groups.has(false)
          and is_true(rule else :constant(true), stored) {
        stored[field.name] = Field { ..field, name: field.name + suffix }.stored(replies)
        asked.push(field.name + suffix)
      }
      :begin_repeat(repeat, rule) => {
        inside = inside_repeat(rows, index)
        next = index + 1 + inside.size
        if open_groups.has(false)
            or not is_true(rule else :constant(true), stored)
            or not has_questions(inside) {
          continue
        }

        asked.push(repeat.name)
        count = if repeat.count.is_empty() {
          counter(repeat.name).stored(replies)
        } else {
          stored.get(repeat.count) else repeat.count
        }

        for made in 1..=(count.to_int() else 0) {
          stored[position] = "{made}"
          asked.push("[{made}]")
          asked.append(ask_rows(inside, replies, copy stored, "[{made}]"))
        }
      }
    }
  }

  asked
}

fn is_true(rule: Rule, stored: Map<Text, Text>) -> Bool {
  match rule {
    :constant(value) => value
    :opposite(inner) => not is_true(inner, stored)
    :all_of(parts) => parts.all(part => is_true(part, stored))
    :any_of(parts) => parts.any(part => is_true(part, stored))
    :selected(name, literal) => {
      word = if literal.is_quoted { literal.text } else { "{as_number(literal.text)}" }
      " {stored.get(name) else ""} ".contains(" {word} ")
    }
    :comparison(name, symbol, literal) => compares(stored.get(name) else "", symbol, literal)
    :count_selected(name, symbol, literal) => {
      // A count is a number, so XPath makes one of the other side too.
      count = (stored.get(name) else "").words().count()
      compares("{count}", symbol, Literal { ..literal, is_quoted: false })
    }
  }
}

fn as_number(text: Str) -> F64 { text.to_float() else F64.nan() }

fn compares(answer: Str, symbol: Str, literal: Literal) -> Bool {
  (left, right) = (as_number(answer), as_number(literal.text))
  match symbol {
    "=" => if literal.is_quoted { answer == literal.text } else { left == right }
    "!=" => if literal.is_quoted { answer != literal.text } else { left != right }
    "<" => left < right
    "<=" => left <= right
    ">" => left > right
    ">=" => left >= right
    else => panic("that's every symbol")
  }
}
