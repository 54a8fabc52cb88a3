// Lays out the whole questionnaire: its main page, and a sheet to copy for each repeat.
part proofs/pages

import ./condition { Answer, Condition, Test, answer_at, is_copied }
import ./diagram { usual_effort }
import ./form {
  Count, Form, Household, Interview, Question, Repeat, Visit, are_copies_of, asked_before, comes_to,
  is_asked, is_filled_from, is_in_order, is_like_previous, is_recordable,
}
import ./layout { Layout, Section }

// A repeat's sheet. `item` is the position of the section on the main page that sends for it, and
// `count` names a question by its printed number.
pub data Sheet { item: Size, count: Count, page: Layout }

// A tablet knows which copy it's on, but on paper that has to be written down. So a sheet opens
// with this question, before the repeat's own. It has no name, since it isn't one of the form's.
pub const copy_number_question = Question {
  name: "",
  kind: :integer,
  is_required: true,
  label: "Which copy is this? Count from 1, and don't read this aloud.",
}

pub fn Sheet.copy_number_section(self) -> read Section { @page.sections[0] }

// Returns a section for each of the repeat's questions.
pub fn Sheet.question_sections(self) -> [Section] { @page.sections[1..] }

pub data Pages { main: Layout, sheets: List<Sheet> }

// However many copies a household needs, following the main page and its sheets asks the same
// questions in the same order, and records the same answers, if a tablet would take them.
pub proof fn asks_the_same(digital: Form, effort: Size, household: Household) {
  require household.copies.size == digital.repeats.size
  claim if digital.visit(household) returns on_tablet {
    if lay_out(digital, effort) returns printed {
      if printed.visit(household) returns on_paper {
        if on_tablet.is_accepted(digital) { on_paper == on_tablet }
      }
    }
  }
}

// Take two households that give the same answers on the main page, whatever they say on the copies.
// They're asked the same there, and on any copy where their own answers are the same.
pub proof fn copies_are_apart(
  printed: Pages,
  one: Household,
  other: Household,
  index: Size,
  made: Size,
) {
  require one.copies.size == printed.sheets.size and other.copies.size == printed.sheets.size
  require one.answers == other.answers and index < printed.sheets.size
  require one.copies[index].size == other.copies[index].size
  claim if printed.visit(one) returns some(a) {
    if printed.visit(other) returns some(b) {
      // This leaves out no household, since `visit` has just made the same set. But its claim
      // mentions that set, and the prover only uses the claim if it knows that `Set.of` returns.
      if Set.of(a.main.asked) returns _ {
        a.main == b.main
          and a.copies[index].size == b.copies[index].size
          and if made < a.copies[index].size
              and one.copies[index][made] == other.copies[index][made] {
                a.copies[index][made] == b.copies[index][made]
              }
      }
    }
  }
}

// Says whether the page's numbers carry on from `after`, with none missed or repeated, and whether
// its jumps go forward and stay on the page.
spec fn keeps_to_itself(page: Layout, after: Int) -> Bool {
  page.after == after
    and (if page.start is some(jump) { jump.is_within(after, page.last_number()) })
    and every position, section in page.sections {
      section.counts_on_from(page.number_before(position))
        and section.only_jumps_ahead(page.last_number())
    }
}

// Says whether the sheet's checkpoints only name questions above them, or those on the main page as
// far as its item.
spec fn Sheet.looks_back(self, main: Layout) -> Bool {
  @item < main.sections.size and every position, section in @page.sections {
    every number: Size {
      if section.checkpoint is some(checkpoint) and checkpoint.condition.mentions(number) {
        (any above in 0..position { @page.sections[above].number == number })
          or any above in 0..@item + 1 { main.sections[above].number == number }
      }
    }
  }
}

pub fn lay_out(digital: Form, effort: Size = usual_effort) -> Pages {
  claim result.is_for(digital)
  claim keeps_to_itself(result.main, 0)
  claim every position, section in result.main.sections {
    if is_like_previous(digital.questions, position) { section.checkpoint is none }
  }

  claim every index, sheet in result.sheets {
    keeps_to_itself(sheet.page, last_before(result.main, result.sheets, index))
      and sheet.page.start is none
      and sheet.looks_back(result.main)
  }

  main = layout.lay_out(digital, effort)
  var sheets = List<Sheet>(), last = main.last_number()
  for index, repeat in digital.repeats {
    invariant last == last_before(main, sheets, index)

    sheet = lay_out_sheet(digital, repeat, effort, main, last)
    last = sheet.page.last_number()
    sheets.push(sheet)
  }

  Pages { main, sheets }
}

fn lay_out_sheet(digital: Form, repeat: Repeat, effort: Size, main: Layout, after: Size) -> Sheet {
  proved require main.counts_up() and main.last_number() <= after and repeat.is_in_order()
  claim result.is_for(digital, repeat, main) and result.page.counts_up()
  claim keeps_to_itself(result.page, after)
    and result.page.start is none
    and result.looks_back(main)

  numbers = main.numbers()
  page = layout.lay_out(one_copy(digital, repeat), effort, numbers[..repeat.item + 1], after)
  count: Count = if repeat.count is :answer_to(question) {
    :answer_to(numbers[question])
  } else {
    repeat.count
  }

  Sheet { item: repeat.item, count, page }
}

// Returns a form with no repeats, which has the questions as far as this one's item, then the
// copy's number, and then those of a single copy. Whatever is certain when there's a copy becomes
// part of their conditions.
fn one_copy(digital: Form, repeat: Repeat) -> Form {
  claim is_one_copy(result.questions, digital, repeat)

  has_copy = condition.both(digital.questions[repeat.item].relevance, at_least_one(repeat.count))
  var flat = Form()
  for question in digital.questions[..repeat.item + 1] {
    // allow(slow-guard): copying the question walks its condition anyway.
    flat.add(question)
  }

  // allow(slow-guard): it's one more walk of the item's condition.
  flat.add(Question { ..copy_number_question, relevance: has_copy })
  for index, question in repeat.questions {
    invariant every done in 0..index {
      stands_for(
        flat.questions[repeat.first_position() + done],
        repeat.questions[done],
        digital,
        repeat,
      )
    }

    // allow(slow-guard): copying the question walks its condition anyway.
    flat.add(Question { ..question, relevance: condition.both(has_copy, question.relevance) })
  }

  flat
}

fn at_least_one(count: Count) -> Condition {
  :answer_to(question) = count else return :constant(true)
  :fact(question, Test { property: :between(1, Int.max_value()) })
}

// Conducts a visit by the pages alone. Returns none if the interviewer gets lost, or is sent for a
// copy that the household has no answers for.
pub fn Pages.visit(self, household: Household) -> Visit? {
  require household.copies.size == @sheets.size
  claim every digital: Form {
    every on_tablet: Visit {
      if @replays(digital, household, on_tablet) { result == on_tablet }
    }
  }

  claim if result is some(done) {
    @main.interview(household.answers) == done.main
      and done.copies.size == @sheets.size
      and every index, sheet in @sheets {
        sheet.fill_in(household.copies[index], Set.of(done.main.asked), @marks(done.main))
          == done.copies[index]
      }
  }

  prove every digital: Form {
    every on_tablet: Visit {
      if @replays(digital, household, on_tablet) {
        @main.leads_to(on_tablet.main.asked, on_tablet.main.recorded, household.answers, [])
      }
    }
  } by {
    main_keeps_pace(@main, digital, household.answers, on_tablet.main)
  }

  main = try @main.interview(household.answers)
  if @sheets.is_empty() { return Visit { main, copies: [] } }

  (marks, reached) = (@marks(main), Set.of(main.asked))
  var copies = List<List<Interview>>()
  for index, sheet in @sheets {
    invariant copies.size == index

    invariant every digital: Form {
      every on_tablet: Visit {
        if @replays(digital, household, on_tablet) {
          every done in 0..index { copies[done] == on_tablet.copies[done] }
        }
      }
    }

    prove every digital: Form {
      every on_tablet: Visit {
        if @replays(digital, household, on_tablet) {
          sheet.leads_to(on_tablet.copies[index], household.copies[index], reached, marks)
        }
      }
    } by {
      sheet_keeps_pace(self, digital, household, on_tablet, index, reached, marks)
    }

    copies.push(try sheet.fill_in(household.copies[index], reached, marks))
  }

  Visit { main, copies }
}

// Returns what's written beside every number before the last sheet, when all the sheets are clean.
fn Pages.marks(self, main: Interview) -> List<Answer> {
  @main.marks(main.recorded, @sheets[@sheets.size - 1].page.after)
}

// Fills in a clean copy of the sheet each time. `reached` has the main page's items that were
// reached.
fn Sheet.fill_in(
  self,
  offered: [List<Answer>],
  reached: Set<Size>,
  marks: [Answer],
) -> List<Interview>? {
  claim every expected: List<Interview> {
    if @leads_to(expected, offered, reached, marks) { result == expected }
  }

  claim if result is some(copies) {
    copies.size == max(@copies_needed(offered.size, reached, marks), 0)
      and copies.size <= offered.size
      and every made, filled in copies { @fill_in_copy(made + 1, offered[made], marks) == filled }
  }

  needed = if reached.has(@item) { @count.copies(marks, offered.size) } else { 0 }
  var copies = List<Interview>()
  for made in 0..needed {
    invariant copies.size == made and made <= offered.size

    copies.push(try @fill_in_copy(made + 1, try offered.get(made), marks))
  }

  copies
}

// Writes the copy's number and goes on down the sheet. As on a tablet, the interview that's
// returned only has the repeat's own questions.
fn Sheet.fill_in_copy(self, number: Int, answers: [Answer], marks: [Answer]) -> Interview? {
  claim every filled: Interview {
    if @leads_to_copy(filled, number, answers, marks) { result == filled }
  }

  var done = try @page.interview(answers, marks[..@page.after + 1], opening: [:number(number)])
  if done.asked.first() != 0 { return none }
  _ = done.asked.remove(0)
  _ = done.recorded.remove(0)
  for edit position in done.asked { position -= 1 }
  done
}
