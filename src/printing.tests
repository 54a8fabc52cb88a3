import random
import ./condition { Answer, Condition, Test }
import ./csv_file { open }
import ./diagram { usual_effort }
import ./lines { draw_text }
import ./pages { lay_out }
import ./pencil { Booklet, Reply }
import ./small_forms {
  choices, every_recording, form_of, item, random_counting_form, random_form,
  random_form_with_repeats, random_household, ticked, yes_no,
}
import ./written_forms { Caption, WrittenForm }
import ./xlsform

fn reply_to(question: Question, answer: Answer) -> Reply {
  match answer {
    :blank => :nothing
    :written => :words
    :number(steps) if question.kind is :decimal => :number((F64(steps) / 2_000_000.0).to_fixed(7))
    :number(steps) => :number("{steps}")
    :choice(chosen) => :ticks([chosen])
    :choices(chosen) => :ticks(chosen)
  }
}

fn expect_pencil_agrees(digital: Form, text: Str, recordings: [List<Answer>]) {
  booklet = pencil.read(text)
  for recorded in recordings {
    var replies = Map<Text, Reply>()
    for position, question in digital.questions {
      replies[question.name] = reply_to(question, recorded[position])
    }

    expect booklet.ask(replies)
      == digital.interview(recorded).asked.map(position => digital.questions[position].name)
  }
}

test "following the printed text asks what the tablet asks" (seed: Int, is_hasty: Bool) {
  digital = each(random_form(seed, 6), random_counting_form(seed, 5, names_boxes: true))
  text = questionnaire(digital, lay_out(digital, if is_hasty { 1 } else { usual_effort }))
  expect_pencil_agrees(digital, text, every_recording(digital))
}

test "following the main page and its sheets asks what the tablet asks" (
  seed: Int,
  is_hasty: Bool,
) {
  var rng = random.new(seed)
  digital = random_form_with_repeats(seed, 6)
  booklet =
    pencil.read(questionnaire(digital, lay_out(digital, if is_hasty { 1 } else { usual_effort })))
  for _ in 0..20 {
    household = random_household(edit rng, digital)
    visit = digital.visit(household)
    var replies = Map<Text, Reply>(), asked = List<Text>()
    for position, question in digital.questions {
      replies[question.name] = reply_to(question, household.answers[position])
      if visit.main.asked.has(position) { asked.push(question.name) }
      index = digital.repeats.find_where(repeat => repeat.item == position) else continue
      replies[question.name] = :number("{household.copies[index].size}")
      for made, filled in visit.copies[index] {
        asked.push("[{made + 1}]")
        for at, inner in digital.repeats[index].questions {
          name = "{inner.name}[{made + 1}]"
          replies[name] = reply_to(inner, household.copies[index][made][at])
          if filled.asked.has(at) { asked.push(name) }
        }
      }
    }

    expect booklet.ask(replies) == asked
  }
}

expect [0, 1, 25, 26, 27, 51, 52, 701, 702].map(index => letter(index))
  == ["A", "B", "Z", "AA", "AB", "AZ", "BA", "ZZ", "AAA"]

test "a sheet's title wraps, with its own number last" {
  var digital = Form()
  label = "4. Each of the children who slept in this house on most nights last week"
  digital.add_repeat(Question { ..item(), label }, :exactly(2), [yes_no()])
  text = questionnaire(digital, lay_out(digital))
  expect text.contains("   1. SHEET A: {label[3..67]}\n      week [r] (4 on the tablet)\n")
  expect text.contains("END\n\u{c}\nSHEET A: {label[3..]}\n         (4 on the tablet)\nInterview: ")
}

// The first question has a follow-up at once, and another that takes a checkpoint.
fn with_follow_ups(first: Question, relevance: Condition) -> Form {
  form_of([
    first,
    Question { ..yes_no(relevance), name: "near" },
    Question { ..yes_no(), name: "always" },
    Question { ..yes_no(relevance), name: "far" },
  ])
}

test "a wrapped choice, route or checkpoint can be followed" {
  var options = choices(2)
  options[0].label = "A protected well with a pump, which the household shares - but isn't near"
  options[1].label = "{options[0].label} at all"
  first = Question { ..yes_no(), kind: each(:select_one(options), :select_multiple(options)) }
  digital = with_follow_ups(first, ticked(0, each(0, 1)))
  text = questionnaire(digital, lay_out(digital))
  expect text.contains("the household shares - but\n        isn't near")
  expect_pencil_agrees(digital, text, every_recording(digital))
}

test "a checkpoint names one box, even if two labels only differ in their spaces" {
  var options = choices(2)
  options[0].label = "Well (open)"
  options[1].label = each("Well (open)", "Well  (open)")
  digital = with_follow_ups(Question { ..yes_no(), kind: :select_one(options) }, ticked(0, 1))
  text = questionnaire(digital, lay_out(digital))
  expect text.contains(`At 1, "Well (open) [c1]" is ticked`)
  expect_pencil_agrees(digital, text, every_recording(digital))
}

test "a range that's below zero, or has a fraction, can be followed" {
  range = Test { property: :between(-5_000_000, 999_999), expected: each(true, false) }
  digital = with_follow_ups(Question { name: "change", kind: :decimal }, :fact(0, range))
  text = questionnaire(digital, lay_out(digital))
  expect text.contains("If it's at least -2.5 and less than 0.5")
  answers = [-5_000_001, -5_000_000, 0, 999_999, 1_000_000].map(steps => Answer.number(steps))
  recordings = (answers + [:blank]).map(answer => [answer] + List.filled(3, Answer.choice(0)))
  expect_pencil_agrees(digital, text, recordings)
}

test "long labels wrap, and can't control the terminal" {
  long = "word ".repeat(40)
  var options = choices(2)
  options[1].label = long
  first = Question { ..yes_no(), label: "\u{1b}[2J\n{long}$\{total}", kind: :select_one(options) }
  digital = form_of([first, yes_no(ticked(0, 0))])
  text = questionnaire(digital, lay_out(digital))
  expect text.lines().all(line => line.char_count() <= 80)
  expect text.contains("   1. \u{fffd}[2J word") and text.contains("[total] [q]")
  expect text.count("word") == 80 and text.contains("word  -> go to END\n")
}

test "a title wraps with its number, wherever it's printed" {
  title = "1) About the youngest child who slept in this house on most nights last week"
  digital = form_of([
    Question { ..yes_no(:constant(false)), headings: [title] },
    Question { ..yes_no(), ongoing_groups: 1 },
  ])
  text = questionnaire(digital, lay_out(digital))
  wrapped = "=== {title[3..]} (1\n    on the tablet)"
  expect text.contains("Start: go to 2\n\n{wrapped}\n\n   1. ")
  expect text.contains("\n\n{wrapped} (continued)\n\n   2. ")
  expect text.ends_with("\n\n{wrapped} (finished)\n\nEND\n")
}

fn booklet_of(written: WrittenForm) -> Booklet {
  lists = xlsform.read_choices(open("choices", written.choices))
  digital = xlsform.read_survey(open("survey", written.survey.join("")), lists).form
  pencil.read(questionnaire(digital, lay_out(digital)))
}

// Returns an author's words as a reader should find them.
fn as_read(words: Str, booklet: Booklet) -> Text {
  seen = pencil.as_seen(words).words().list().join(" ")
  seen.replace("$\{q0}", "[answer to {booklet.number_of("q0")}]")
}

fn caption_as_read(caption: Caption, booklet: Booklet, tags: Str = "") -> Text {
  last = if caption.number is some(number) { " ({number} on the tablet)" } else { "" }
  as_read("{caption.words}{tags}{last}", booklet)
}

test "a question has all its words, and its own number comes after them" (seed: Int) {
  var rng = random.new(seed)
  written = written_forms.draw(edit rng, has_repeats: each(false, true))
  booklet = booklet_of(written)
  for field in written.fields() {
    shown = booklet.items[booklet.number_of(field.name) - 1]
    title = as_read(shown.title, booklet)
    (label, hint) = title.cut_text(" Hint: ")
    optional = if field.is_required or field.kind == "note" { "" } else { " (optional)" }
    captions = field.captions()
    first = captions.first() else Caption { typed: "", words: field.name }
    expect label == caption_as_read(first, booklet, " [{field.name}]{optional}")
    expect hint == captions.get(1).map(second => as_read(second.typed, booklet))
    for index, box in shown.boxes {
      expect as_read(box.words, booklet).contains(as_read(field.options[index].label, booklet))
    }
  }
}

// A titled group, with the numbers of its first and last items.
data Span { title: Text, first: Int, last: Int }

fn spans_of(written: WrittenForm, booklet: Booklet) -> List<Span> {
  written.titled_groups().map(group => {
    number = booklet.number_of(group.first)
    has_checkpoint = number > 1 and not booklet.items[number - 2].points.is_empty()
    Span {
      title: caption_as_read(group.title, booklet),
      first: if has_checkpoint { number - 1 } else { number },
      last: booklet.number_of(group.last),
    }
  })
}

test "whoever comes into a group finds its title just above where they land" (seed: Int) {
  var rng = random.new(seed)
  written = written_forms.draw(edit rng, has_repeats: each(false, true))
  booklet = booklet_of(written)
  moves = booklet.jumps() + List.filled_by(booklet.items.size, from => (Int(from), from + 1))
  for span in spans_of(written, booklet) {
    for (from, to) in moves {
      if from < span.first <= to <= span.last {
        expect booklet.items[to - 1].headings.any(
          heading => heading.trim_suffix(" (continued)") == span.title
        )
      }
    }
  }
}

test "the lines between two items say just which groups finish, continue and begin" (seed: Int) {
  var rng = random.new(seed)
  written = written_forms.draw(edit rng, has_repeats: each(false, true))
  booklet = booklet_of(written)
  (spans, jumps) = (spans_of(written, booklet), booklet.jumps())
  for page in booklet.pages {
    for number in page.first..=page.last + 1 {
      var expected = List<Text>()
      for span in reverse spans {
        if page.first <= span.last and span.last == number - 1 {
          expected.push("{span.title} (finished)")
        }
      }

      for span in spans {
        if span.first == number { expected.push(span.title) }
        if jumps.any(((from, to)) => to == number and from < span.first < to <= span.last) {
          expected.push("{span.title} (continued)")
        }
      }

      expect (if number > page.last { page.headings } else { booklet.items[number - 1].headings })
        == expected
    }
  }
}

test "a repeat's label has all its words, on its item and on its sheet" (seed: Int) {
  var rng = random.new(seed)
  written = written_forms.draw(edit rng, has_repeats: true)
  booklet = booklet_of(written)
  expect booklet.pages.size == 1 + written.repeats().size
  for index, repeat in written.repeats() {
    page = booklet.pages[index + 1]
    expect page.letter == "ABCDEFGHIJKLMN"[index..index + 1]
      and page.back == booklet.number_of(repeat.name)
    expect page.title == caption_as_read(repeat.label, booklet)
    expect as_read(booklet.items[page.back - 1].title, booklet)
      == "SHEET {page.letter}: {caption_as_read(repeat.label, booklet, " [{repeat.name}]")}"
  }
}

fn with_any_text(edit rng: random.Rng, question: Question) -> Question {
  var worded = Question { ..question, label: draw_text(edit rng), hint: draw_text(edit rng) }
  if edit worded.kind is :select_one(options) | :select_multiple(options) {
    for edit option in options { option.label = draw_text(edit rng) }
  }

  worded.headings = [draw_text(edit rng)]
  worded
}

test "whatever its text, the page is 80 columns wide and has every character" (seed: Int) {
  var rng = random.new(seed)
  questions = random_form(seed, 6).questions.map(question => with_any_text(edit rng, question))
  var digital = form_of(questions)
  digital.add_repeat(with_any_text(edit rng, item()), :as_needed, questions[..1])
  text = questionnaire(digital, lay_out(digital))
  expect text.lines().all(line => unicode.display_width(line) <= 80)

  unwrapped = text.words().list().join("")
  for position, question in questions {
    is_reached = lay_out(digital).main.sections[position].directions is not none
    options = if is_reached { question.kind.choices().map(option => option.label) } else { [] }
    for words in question.headings + [question.label, question.hint] + options {
      expect unwrapped.contains(words.replace(" ", ""))
    }
  }
}

test "a word that's broken can't make two choices look alike" {
  (first, last) = ("够".repeat(26), "不够")  // The first just fills a choice's 52 columns.
  var options = choices(2)
  options[0].label = "{first} {last}"
  options[1].label = "{first}{each("", "\u{200b}")}{last}"
  digital = with_follow_ups(Question { ..yes_no(), kind: :select_one(options) }, ticked(0, 1))
  text = pencil.as_seen(questionnaire(digital, lay_out(digital)))
  for name in ["c0", "c1"] {
    expect text.contains("( ) {first}\n          {last} [{name}]")
  }
}

test "a jump to the end of any sheet is within 80 columns" {
  var page = Page { end: "END {letter(each(0, 18_277, 18_278))}", earliest_jumps: Map() }
  page.add_rows([Row { marker: "( ) ", words: "x".repeat(52), jump: :end }])
  expect page.text.lines().all(line => line.size <= 80)
}
