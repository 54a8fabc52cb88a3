// Why following the page is the same as following the derived instructions.
part of layout

// Returns the last number that's printed before the section at this position.
spec fn number_before(numbers: [Size], first: Int, after: Int, position: Int) -> Int {
  if first < position and numbers.get(position - 1) is some(number) { number } else { after }
}

spec fn is_numbering(numbers: [Size], derived: Paper, after: Int) -> Bool {
  numbers.size <= derived.steps.size and every position, number in numbers {
    last = number_before(numbers, derived.first, after, position)
    if position < derived.first {
      number <= after
    } else {
      number == last + (if derived.steps[position].checkpoint is none { 1 } else { 2 })
        and after <= last
        and every earlier in 0..position { numbers[earlier] <= last }
    }
  }
}

spec fn first_line(lines: [Line], answer: Answer) -> Jump? {
  lines.first_where(line => line.test.passes(answer))?.to
}

spec fn Directions.taken(self, answer: Answer) -> Jump? {
  if answer is :choice(chosen)
      and chosen < @beside_choices.size
      and @beside_choices[chosen] is some(jump) {
    return jump
  }

  first_line(@lines, answer) else @otherwise
}

spec fn Plan.number_before(self, position: Int) -> Int {
  number_before(@numbers, @derived.first, @after, position)
}

spec fn Plan.last_number(self) -> Int { @number_before(@numbers.size) }

spec fn Plan.own_questions(self) -> [Question] { @questions[@derived.first..] }

// Says whether the section has the right numbers, and only points the right way.
spec fn Plan.has_in_order(self, section: Section, position: Int) -> Bool {
  0 <= position < @numbers.size
    and section.number == @numbers[position]
    and section.counts_on_from(@number_before(position))
    and section.only_jumps_ahead(@last_number())
    and every number: Size {
      if section.checkpoint is some(checkpoint) and checkpoint.condition.mentions(number) {
        any earlier in 0..position { @numbers[earlier] == number }
      }
    }
}

spec fn Plan.names(self, jump: Jump, target: Target) -> Bool {
  match target {
    :question(position) => jump is :number(number) and @numbers.get(position) == number
    :checkpoint(position) => jump is :number(number) and @numbers.get(position) == number + 1
    :end => jump is :end
  }
}

// Says whether someone who's about to read the section at `from` is heading for the target.
spec fn Plan.heads_for(self, jump: Jump?, target: Target, from: Size) -> Bool {
  @derived.has_ahead(target, from) and match jump {
    some(printed) => @names(printed, target)
    none => target == @first_at(from)
  }
}

spec fn Plan.is_on_course(self, jump: Jump?, position: Size, recorded: [Answer]) -> Bool {
  course(@derived.start, @derived.steps, @derived.first, position, recorded) is some(next)
    and @heads_for(jump, next, position)
}

spec fn Plan.is_needed(self, position: Int) -> Bool {
  any recorded: [Answer] {
    comes_to(@questions, recorded, @derived.first) and is_asked(@questions, recorded, position)
  }
}

// Says whether the directions send every answer where the derived instructions do.
spec fn Plan.routes_like(self, directions: Directions, position: Size) -> Bool {
  position < @questions.size and every answer: Answer {
    if @questions[position].accepts(answer)
        and @derived.steps[position].exits.taken(answer) is some(target) {
      @heads_for(directions.taken(answer), target, position + 1)
    }
  }
}

spec fn Plan.checks_like(self, checkpoint: Checkpoint?, position: Int) -> Bool {
  0 <= position < @questions.size and match @derived.steps[position].checkpoint {
    none => checkpoint is none
    some(made) => checkpoint is some(shown)
      and shown.number + 1 == @numbers[position]
      and @names(shown.if_false, made.otherwise)
      and every recorded: [Answer] {
        every earlier: [Answer] {
          every marks: [Answer] {
            if is_copied(recorded, earlier + marks, @numbers[..position]) {
              shown.condition.is_true(earlier + marks) == made.condition.is_true(recorded)
            }
          }
        }
      }
  }
}

spec fn Plan.is_shown_by(self, section: Section, position: Int) -> Bool {
  @checks_like(section.checkpoint, position)
    and section.number == @numbers[position]
    and match section.directions {
      some(directions) => @routes_like(directions, position)
      none => not @is_needed(position)
    }
}

spec fn Plan.is_laid_out_as(self, printed: Layout) -> Bool {
  @derived.first + printed.sections.size == @questions.size
    and printed.after == @after
    and @heads_for(printed.start, @derived.start, @derived.first)
    and every index, section in printed.sections { @is_shown_by(section, @derived.first + index) }
}

spec fn Plan.replays(
  self,
  printed: Layout,
  full: [Answer],
  answers: [Answer],
  earlier: [Answer],
) -> Bool {
  @is_laid_out_as(printed)
    and comes_to(@questions, full, @derived.first)
    and is_filled_from(@own_questions(), full, full[@derived.first..], answers)
    and earlier.size <= @after + 1
    and (every position in 0..@derived.first { @numbers[position] < earlier.size })
    and is_copied(full, earlier, @numbers[..@derived.first])
}

spec fn Section.past_checkpoint(self, jump: Jump?, marks: [Answer]) -> Jump? {
  if @checkpoint is some(checkpoint) and stops_at(jump, checkpoint.number) {
    if checkpoint.condition.is_true(marks) { none } else { checkpoint.if_false }
  } else {
    jump
  }
}

// Says whether someone who reads this section asks its question just if the tablet does, and is
// still on course afterward.
spec fn Plan.keeps_pace_at(
  self,
  section: Section,
  position: Size,
  jump: Jump?,
  marks: [Answer],
  recorded: [Answer],
) -> Bool {
  past = section.past_checkpoint(jump, marks)
  position < @questions.size
    and if is_asked(@questions, recorded, position) {
      stops_at(past, section.number)
        and section.directions is some(directions)
        and @is_on_course(directions.taken(answer_at(recorded, position)), position + 1, recorded)
    } else {
      not stops_at(past, section.number) and @is_on_course(past, position + 1, recorded)
    }
}

proof fn Plan.follows_section(
  self,
  section: Section,
  position: Size,
  jump: Jump?,
  earlier: List<Answer>,
  marks: List<Answer>,
  recorded: [Answer],
) {
  require @derived.first <= position, @is_shown_by(section, position)
  require comes_to(@questions, recorded, @derived.first)
  require is_copied(recorded, earlier + marks, @numbers[..position]),
    @is_on_course(jump, position, recorded)
  claim @keeps_pace_at(section, position, jump, earlier + marks, recorded)

  // The derived instructions stay on course, and reach this question just when the tablet asks it.
  (step, past) = (@derived.steps[position], section.past_checkpoint(jump, earlier + marks))
  before = course(@derived.start, @derived.steps, @derived.first, position, recorded)
  after = course(@derived.start, @derived.steps, @derived.first, position + 1, recorded)
  next = step.past_checkpoint(position, before, recorded)
  prove after is not none
  prove (next == :question(position)) == is_asked(@questions, recorded, position)
}

proof fn Plan.reaches_what_is_needed(self, position: Size) {
  require @derived.first <= position < @questions.size
  claim if @is_needed(position) { @derived.leads_to(:question(position)) }

  prove every recorded: [Answer] {
    if comes_to(@questions, recorded, @derived.first) and is_asked(@questions, recorded, position) {
      @derived.leads_to(:question(position))
    }
  } by {
    paper.leads_to_what_is_asked(@derived, @questions, recorded, position)
  }
}

// Says whether `earliest` has a jump to the same number, from this item or one before it.
spec fn is_recorded(earliest: Map<Size, Size>, from: Int, jump: Jump) -> Bool {
  if jump is :number(to) { earliest.get(to) is some(first) and first <= from }
}

// Says whether this is a page for the questions, of which any at the start are printed elsewhere,
// with the numbers in `earlier`.
pub spec fn Layout.is_page_of(self, questions: [Question], earlier: [Size]) -> Bool {
  any plan: Plan {
    plan.questions == questions
      and plan.derived.first == earlier.size
      and earlier.is_prefix_of(plan.numbers)
      and plan.is_laid_out_as(self)
  }
}

// Says whether this is what a tablet asks and records, for some form that this is a page of.
pub spec fn Layout.leads_to(
  self,
  asked: [Int],
  recorded: [Answer],
  answers: [Answer],
  earlier: [Answer],
) -> Bool {
  any plan: Plan {
    any full: [Answer] {
      plan.replays(self, full, answers, earlier)
        and recorded == full[plan.derived.first..]
        and asked == asked_before(plan.own_questions(), full, @sections.size)
    }
  }
}

// `full` has the tablet's answers to all the questions. `marks` has those from before the page,
// beside their numbers.
pub proof fn Layout.leads_to_tablets(
  self,
  asked: [Int],
  recorded: [Answer],
  answers: [Answer],
  marks: [Answer],
  questions: [Question],
  numbers: [Size],
  full: [Answer],
) {
  require @is_page_of(questions, numbers), comes_to(questions, full, numbers.size)
  require recorded == full[numbers.size..]
  require is_filled_from(questions[numbers.size..], full, recorded, answers)
  require asked == asked_before(questions[numbers.size..], full, recorded.size)
  require marks.size <= @after + 1, every number in numbers { number < marks.size }
  require is_copied(full, marks, numbers)
  claim @leads_to(asked, recorded, answers, marks)
}
