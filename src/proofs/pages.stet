// Why following a sheet, copy after copy, is the same as going through a repeat on a tablet.
part of pages

// Returns the last number that's printed before the sheet at this index.
spec fn last_before(main: Layout, sheets: [Sheet], index: Int) -> Int {
  if 0 < index <= sheets.size { sheets[index - 1].page.last_number() } else { main.last_number() }
}

// Says whether the main page's answers allow a copy of the repeat.
spec fn allows_copy(digital: Form, repeat: Repeat, recorded: [Answer]) -> Bool {
  is_asked(digital.questions, recorded, repeat.item)
    and if repeat.count is :answer_to(question) {
      answer_at(recorded, question) is :number(number) and number >= 1
    }
}

// Says whether `flat` is the same as a repeat's own question, whenever there's a copy.
spec fn stands_for(flat: Question, own: Question, digital: Form, repeat: Repeat) -> Bool {
  flat.kind == own.kind and flat.is_required == own.is_required and every earlier: [Answer] {
    every recorded: [Answer] {
      if allows_copy(digital, repeat, earlier + recorded) {
        flat.relevance.is_true(earlier + recorded) == own.relevance.is_true(earlier + recorded)
      }
    }
  }
}

spec fn is_one_copy(flat: [Question], digital: Form, repeat: Repeat) -> Bool {
  repeat.item < digital.questions.size
    and flat.size == repeat.first_position() + repeat.questions.size
    and (every position in 0..repeat.item + 1 { flat[position] == digital.questions[position] })
    and stands_for(flat[repeat.copy_number_position()], copy_number_question, digital, repeat)
    and every index, own in repeat.questions {
      stands_for(flat[repeat.first_position() + index], own, digital, repeat)
    }
}

spec fn Sheet.is_for(self, digital: Form, repeat: Repeat, main: Layout) -> Bool {
  @item == repeat.item
    and @item < main.sections.size
    and main.last_number() <= @page.after
    and (match repeat.count {
      :answer_to(question) =>
        question < @item and @count == :answer_to(main.sections[question].number)
      else => @count == repeat.count
    })
    and any flat: [Question] {
      is_one_copy(flat, digital, repeat)
        and @page.is_page_of(flat, main.sections.map(section => section.number)[..@item + 1])
    }
}

spec fn Pages.is_for(self, digital: Form) -> Bool {
  @main.is_page_of(digital.questions, [])
    and @main.counts_up()
    and @sheets.size == digital.repeats.size
    and every index, sheet in @sheets { sheet.is_for(digital, digital.repeats[index], @main) }
}

spec fn Pages.replays(self, digital: Form, household: Household, on_tablet: Visit) -> Bool {
  @is_for(digital) and on_tablet.is_of(digital, household) and on_tablet.is_accepted(digital)
}

spec fn Sheet.copies_needed(self, wanted: Int, reached: Set<Size>, marks: [Answer]) -> Int {
  if reached.has(@item) { @count.of(marks, wanted) } else { 0 }
}

// Says whether the sheet sends for just these copies, and leads to what's recorded on each.
spec fn Sheet.leads_to(
  self,
  copies: [Interview],
  offered: [List<Answer>],
  reached: Set<Size>,
  marks: [Answer],
) -> Bool {
  copies.size == @copies_needed(offered.size, reached, marks)
    and copies.size <= offered.size
    and every made, filled in copies { @leads_to_copy(filled, made + 1, offered[made], marks) }
}

// Says whether the sheet asks for the copy's number, and then leads to what's recorded on the copy.
spec fn Sheet.leads_to_copy(
  self,
  filled: Interview,
  number: Int,
  answers: [Answer],
  marks: [Answer],
) -> Bool {
  if @page.after < marks.size {
    @page.leads_to(
      after_copy_number(filled.asked),
      [:number(number)] + filled.recorded,
      [:number(number)] + answers,
      marks[..@page.after + 1],
    )
  }
}

// Turns positions among a repeat's questions into all that's asked on its sheet.
spec fn after_copy_number(asked: [Int]) -> [Int] { [0] + asked.map(position => position + 1) }

proof fn main_keeps_pace(page: Layout, digital: Form, answers: [Answer], done: Interview) {
  require page.is_page_of(digital.questions, [])
  require done.is_of(digital.questions, answers, []), done.is_accepted(digital.questions)
  claim is_recordable(digital.questions, done.recorded)
    and page.leads_to(done.asked, done.recorded, answers, [])

  prove is_recordable(digital.questions, done.recorded)
}

proof fn sheet_keeps_pace(
  printed: Pages,
  digital: Form,
  household: Household,
  on_tablet: Visit,
  index: Size,
  reached: Set<Size>,
  marks: [Answer],
) {
  require printed.replays(digital, household, on_tablet), index < printed.sheets.size
  require printed.main.is_written(on_tablet.main.recorded, marks)
  require every position: Size { reached.has(position) == on_tablet.main.asked.has(position) }
  claim printed.sheets[index].leads_to(
    on_tablet.copies[index],
    household.copies[index],
    reached,
    marks,
  )

  (sheet, repeat, recorded) =
    (printed.sheets[index], digital.repeats[index], on_tablet.main.recorded)
  (copies, offered) = (on_tablet.copies[index], household.copies[index])
  main_keeps_pace(printed.main, digital, household.answers, on_tablet.main)
  prove are_copies_of(copies, digital, repeat, offered, recorded)
  prove sheet.is_for(digital, repeat, printed.main)
  form.is_listed_if_asked(digital.questions, recorded, repeat.item)

  // The main page sends for as many copies as the tablet makes.
  prove reached.has(sheet.item) == is_asked(digital.questions, recorded, repeat.item)
  prove sheet.count.of(marks, offered.size) == repeat.count.of(recorded, offered.size)

  prove every made, filled in copies {
    sheet.leads_to_copy(filled, made + 1, offered[made], marks)
  } by {
    copy_keeps_pace(
      sheet,
      printed.main,
      digital,
      repeat,
      recorded,
      marks,
      made + 1,
      offered[made],
      filled,
    )
  }
}

// Whatever number is written on a copy, the sheet asks what a tablet would on the copy with that
// number.
proof fn copy_keeps_pace(
  sheet: Sheet,
  main: Layout,
  digital: Form,
  repeat: Repeat,
  recorded: List<Answer>,
  marks: [Answer],
  number: Int,
  answers: [Answer],
  filled: Interview,
) {
  require sheet.is_for(digital, repeat, main), repeat.is_in_order()
  require main.counts_up(), main.is_written(recorded, marks)
  require is_recordable(digital.questions, recorded), allows_copy(digital, repeat, recorded)
  require filled.is_of(repeat.questions, answers, recorded[..repeat.item + 1] + [:number(number)])
  require filled.is_accepted(repeat.questions)
  claim sheet.leads_to_copy(filled, number, answers, marks)

  numbers = main.sections.map(section => section.number)[..sheet.item + 1]
  earlier = recorded[..repeat.item + 1]
  full = earlier + [:number(number)] + filled.recorded

  // The copy is one interview of the flat form that the sheet was laid out from.
  prove every flat: [Question] {
    if sheet.page.after < marks.size
        and is_one_copy(flat, digital, repeat)
        and sheet.page.is_page_of(flat, numbers) {
      sheet.leads_to_copy(filled, number, answers, marks)
    }
  } by {
    copy_is_recordable(flat, digital, repeat, recorded, earlier, number, answers, filled, full)

    // What's written on the main page is what the copy's conditions see of it.
    prove every position, printed in numbers {
      answer_at(marks[..sheet.page.after + 1], printed) == answer_at(full, position)
    } by {
      prove answer_at(marks, printed) == answer_at(recorded, position)
    }

    sheet.page.leads_to_tablets(
      after_copy_number(filled.asked),
      [:number(number)] + filled.recorded,
      [:number(number)] + answers,
      marks[..sheet.page.after + 1],
      flat,
      numbers,
      full,
    )
  }
}

// The main page's answers as far as the item, with the number and the answers of any one copy, are
// an interview of the flat form.
proof fn copy_is_recordable(
  flat: [Question],
  digital: Form,
  repeat: Repeat,
  recorded: List<Answer>,
  earlier: [Answer],
  number: Int,
  answers: [Answer],
  filled: Interview,
  full: [Answer],
) {
  require is_one_copy(flat, digital, repeat), repeat.is_in_order()
  require is_recordable(digital.questions, recorded), allows_copy(digital, repeat, recorded)
  require earlier == recorded[..repeat.item + 1],
    full == earlier + [:number(number)] + filled.recorded
  require filled.is_of(repeat.questions, answers, earlier + [:number(number)])
  require filled.is_accepted(repeat.questions)
  claim comes_to(flat, full, earlier.size)
  claim is_filled_from(
    flat[earlier.size..],
    full,
    [:number(number)] + filled.recorded,
    [:number(number)] + answers,
  )
  claim after_copy_number(filled.asked)
    == asked_before(flat[earlier.size..], full, filled.recorded.size + 1)

  prove every position in 0..earlier.size {
    is_asked(digital.questions, full, position) == is_asked(digital.questions, recorded, position)
  } by {
    digital.questions[position].relevance.ignores_later(recorded[..position], recorded)
    digital.questions[position].relevance.ignores_later(recorded[..position], full)
  }

  prove allows_copy(digital, repeat, full)
  prove is_asked(flat[earlier.size..], full, 0)

  // After its number, the flat form asks what the tablet's copy does.
  prove every index in 0..repeat.questions.size {
    is_asked(flat[earlier.size..], full, index + 1) == is_asked(repeat.questions, full, index)
  }

  prove every position in repeat.first_position()..flat.size {
    if is_asked(flat, full, position) {
      flat[position].accepts(full[position])
    } else {
      full[position] == :blank
    }
  } by {
    index = position - repeat.first_position()
    form.is_listed_if_asked(repeat.questions, full, index)
  }

  asks_copy_number_first(flat[earlier.size..], repeat.questions, full, repeat.questions.size)
}

proof fn asks_copy_number_first(on_sheet: [Question], own: [Question], full: [Answer], end: Size) {
  require is_asked(on_sheet, full, 0)
  require every index in 0..end {
    is_asked(on_sheet, full, index + 1) == is_asked(own, full, index)
  }

  claim asked_before(on_sheet, full, end + 1) == after_copy_number(asked_before(own, full, end))

  if end > 0 { asks_copy_number_first(on_sheet, own, full, end - 1) }
}
