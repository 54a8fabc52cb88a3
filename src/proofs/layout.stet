// Why following the page is the same as following the derived instructions.
part of layout

// Returns the last number that's printed before the section at this position.
spec fn number_before(numbers: [Size], position: Int) -> Int { numbers.get(position - 1) else 0 }

spec fn is_numbering(numbers: [Size], steps: [Step]) -> Bool {
  numbers.size <= steps.size and every position, number in numbers {
    number
        == number_before(numbers, position)
          + (if steps[position].checkpoint is none { 1 } else { 2 })
      and every earlier in 0..position { numbers[earlier] <= number_before(numbers, position) }
  }
}

spec fn first_line(lines: [Line], answer: Answer) -> Jump? {
  lines.first_where(line => line.test.passes(answer))?.to
}

spec fn Directions.taken(self, answer: Answer) -> Jump? {
  if answer is :choice(chosen)
      and chosen < @beside_choices.size
      and @beside_choices[chosen] is some(jump) {
    return jump
  }

  first_line(@lines, answer) else @otherwise
}

spec fn Plan.last_number(self) -> Int { number_before(@numbers, @numbers.size) }

// Says whether the section has the right numbers, and only points the right way.
spec fn Plan.has_in_order(self, section: Section, position: Int) -> Bool {
  0 <= position < @numbers.size
    and section.number == @numbers[position]
    and section.counts_on_from(number_before(@numbers, position))
    and section.only_jumps_ahead(@last_number())
    and every number: Size {
      if section.checkpoint is some(checkpoint) and checkpoint.condition.mentions(number) {
        any earlier in 0..position { @numbers[earlier] == number }
      }
    }
}

spec fn Plan.names(self, jump: Jump, target: Target) -> Bool {
  match target {
    :question(position) => jump is :number(number) and @numbers.get(position) == number
    :checkpoint(position) => jump is :number(number) and @numbers.get(position) == number + 1
    :end => jump is :end
  }
}

// Says whether someone who's about to read the section at `from` is heading for the target.
spec fn Plan.heads_for(self, jump: Jump?, target: Target, from: Size) -> Bool {
  @derived.has_ahead(target, from) and match jump {
    some(printed) => @names(printed, target)
    none => target == @first_at(from)
  }
}

spec fn Plan.is_on_course(self, jump: Jump?, position: Size, sheet: [Answer]) -> Bool {
  course(@derived.start, @derived.steps, position, sheet) is some(next)
    and @heads_for(jump, next, position)
}

spec fn Plan.is_needed(self, position: Int) -> Bool {
  any sheet: [Answer] {
    is_recordable(@questions, sheet) and is_asked(@questions, sheet, position)
  }
}

// Says whether the directions send every answer where the derived instructions do.
spec fn Plan.routes_like(self, directions: Directions, position: Size) -> Bool {
  position < @questions.size and every answer: Answer {
    if @questions[position].accepts(answer)
        and @derived.steps[position].exits.taken(answer) is some(target) {
      @heads_for(directions.taken(answer), target, position + 1)
    }
  }
}

spec fn Plan.checks_like(self, checkpoint: Checkpoint?, position: Size) -> Bool {
  position < @questions.size and match @derived.steps[position].checkpoint {
    none => checkpoint is none
    some(made) => checkpoint is some(shown)
      and shown.number + 1 == @numbers[position]
      and @names(shown.if_false, made.otherwise)
      and every sheet: [Answer] {
        every marks: [Answer] {
          if is_copied(sheet, marks, @numbers[..position]) {
            shown.condition.is_true(marks) == made.condition.is_true(sheet)
          }
        }
      }
  }
}

spec fn Plan.is_shown_by(self, section: Section, position: Size) -> Bool {
  @checks_like(section.checkpoint, position)
    and section.number == @numbers[position]
    and match section.directions {
      some(directions) => @routes_like(directions, position)
      none => not @is_needed(position)
    }
}

spec fn Plan.is_laid_out_as(self, printed: Layout) -> Bool {
  printed.sections.size == @questions.size
    and @heads_for(printed.start, @derived.start, 0)
    and every position, section in printed.sections { @is_shown_by(section, position) }
}

spec fn Plan.replays(self, printed: Layout, full: [Answer], answers: [Answer]) -> Bool {
  @is_laid_out_as(printed)
    and is_recordable(@questions, full)
    and is_filled_from(@questions, full, answers)
}

spec fn Section.past_checkpoint(self, jump: Jump?, marks: [Answer]) -> Jump? {
  if @checkpoint is some(checkpoint) and stops_at(jump, checkpoint.number) {
    if checkpoint.condition.is_true(marks) { none } else { checkpoint.if_false }
  } else {
    jump
  }
}

// Says whether someone who reads this section asks its question just if the tablet does, and is
// still on course afterward.
spec fn Plan.keeps_pace_at(
  self,
  section: Section,
  position: Size,
  jump: Jump?,
  marks: [Answer],
  sheet: [Answer],
) -> Bool {
  past = section.past_checkpoint(jump, marks)
  position < @questions.size
    and if is_asked(@questions, sheet, position) {
      stops_at(past, section.number)
        and section.directions is some(directions)
        and @is_on_course(directions.taken(answer_at(sheet, position)), position + 1, sheet)
    } else {
      not stops_at(past, section.number) and @is_on_course(past, position + 1, sheet)
    }
}

proof fn Plan.follows_section(
  self,
  section: Section,
  position: Size,
  jump: Jump?,
  marks: [Answer],
  sheet: [Answer],
) {
  require @is_shown_by(section, position), is_recordable(@questions, sheet)
  require is_copied(sheet, marks, @numbers[..position]), @is_on_course(jump, position, sheet)
  claim @keeps_pace_at(section, position, jump, marks, sheet)

  // The derived instructions stay on course, and reach this question just when the tablet asks it.
  (step, past) = (@derived.steps[position], section.past_checkpoint(jump, marks))
  before = course(@derived.start, @derived.steps, position, sheet)
  after = course(@derived.start, @derived.steps, position + 1, sheet)
  next = step.past_checkpoint(position, before, sheet)
  prove after is not none
  prove (next == :question(position)) == is_asked(@questions, sheet, position)
}

proof fn Plan.reaches_what_is_needed(self, position: Size) {
  require position < @questions.size
  claim if @is_needed(position) { @derived.leads_to(:question(position)) }

  prove every sheet: [Answer] {
    if is_recordable(@questions, sheet) and is_asked(@questions, sheet, position) {
      @derived.leads_to(:question(position))
    }
  } by {
    paper.leads_to_what_is_asked(@derived, @questions, sheet, position)
  }
}

// Says whether `earliest` has a jump to the same number, from this item or one before it.
spec fn is_recorded(earliest: Map<Size, Size>, from: Int, jump: Jump) -> Bool {
  if jump is :number(to) { earliest.get(to) is some(first) and first <= from }
}
