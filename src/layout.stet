// Decides all that's on a page, apart from its words: the numbers, which jumps are printed and
// where, and which questions have no room for an answer.
part proofs/layout

import ./condition { Answer, Condition, Test, answer_at, is_copied }
import ./diagram { usual_effort }
import ./form {
  Form, Interview, Question, asked_before, comes_to, is_asked, is_filled_from, is_like_previous,
  is_recordable,
}
import ./paper { Paper, Target, course, first_fit }
import ./translate { translate }

// A printed "go to". Where there's none, the interviewer reads on.
pub type Jump = number(Size) | end

// Its condition names each question by its printed number, and not by its position.
pub data Checkpoint { number: Size, condition: Condition, if_false: Jump }

// An "If" line under a question.
pub data Line { test: Test, to: Jump }

// The jumps under a question, in the order that they're printed and tried.
pub data Directions {
  beside_choices: List<Jump?> = [],
  lines: List<Line> = [],
  otherwise: Jump? = none,
}

// A question, with any checkpoint before it. With no directions, it has no room for an answer.
pub data Section { checkpoint: Checkpoint?, number: Size, directions: Directions? }

// `after` is the last number on the pages before this one.
pub data Layout { start: Jump?, sections: List<Section>, after: Size = 0 }

// What the page is made from: the derived instructions, and the number of each question. These
// include the questions before the page's first, which it may look back at.
type Plan { questions: [Question], derived: Paper, numbers: List<Size>, after: Size }
  claim @derived.first <= @questions.size
  claim @derived.steps.size == @questions.size and @numbers.size == @questions.size
  claim is_numbering(@numbers, @derived, @after)
  claim @derived.has_ahead(@derived.start, @derived.first)
  claim every position, step in @derived.steps {
    every target: Target {
      if step.jumps_to(target) { @derived.has_ahead(target, position + 1) }
    }
  }
  claim every position, step in @derived.steps {
    if position >= @derived.first { step.exits.has_cases_for(@questions[position]) }
  }
  claim every recorded: [Answer] {
    if comes_to(@questions, recorded, @derived.first) { @derived.matches(@questions, recorded) }
  }

// Says whether the section's numbers are the next after `last`.
pub spec fn Section.counts_on_from(self, last: Int) -> Bool {
  match @checkpoint {
    some(checkpoint) => checkpoint.number == last + 1 and @number == last + 2
    none => @number == last + 1
  }
}

pub spec fn Directions.prints(self, jump: Jump) -> Bool {
  @otherwise == jump
    or (any line in @lines { line.to == jump })
    or any beside in @beside_choices { beside == jump }
}

// Says whether the jump is to the end, or to a number that's after `from` and at most `last`.
pub spec fn Jump.is_within(self, from: Int, last: Int) -> Bool {
  if self is :number(number) { from < number <= last }
}

pub spec fn Section.only_jumps_ahead(self, last: Int) -> Bool {
  (if @checkpoint is some(checkpoint) { checkpoint.if_false.is_within(@number, last) })
    and every jump: Jump {
      if @directions is some(directions) and directions.prints(jump) {
        jump.is_within(@number, last)
      }
    }
}

pub spec fn Layout.number_before(self, position: Int) -> Int {
  if 0 < position <= @sections.size { @sections[position - 1].number } else { @after }
}

pub fn Layout.last_number(self) -> Size {
  claim result == @number_before(@sections.size)

  @sections.last()?.number else @after
}

// Says whether each question has a higher number than those above it, and than the pages before.
pub spec fn Layout.counts_up(self) -> Bool {
  every position, section in @sections {
    @after < section.number <= @last_number()
      and every above in 0..position { @sections[above].number < section.number }
  }
}

// Says whether `marks` has each of the page's answers beside its question's number.
pub spec fn Layout.is_written(self, recorded: [Answer], marks: [Answer]) -> Bool {
  every position, section in @sections {
    answer_at(marks, section.number) == answer_at(recorded, position)
  }
}

// Says whether the item that's numbered `from` has a printed jump to `to`. The start counts as 0.
pub spec fn Layout.has_jump(self, from: Int, to: Size) -> Bool {
  (from == 0 and @start == :number(to)) or any section in @sections { section.has_jump(from, to) }
}

pub spec fn Section.has_jump(self, from: Int, to: Size) -> Bool {
  (@checkpoint is some(checkpoint)
      and checkpoint.number == from
      and checkpoint.if_false == :number(to))
    or (@number == from and @directions is some(directions) and directions.prints(:number(to)))
}

pub fn Directions.beside(self, choice: Size) -> Jump? {
  if choice < @beside_choices.size { @beside_choices[choice] } else { none }
}

// Returns each question's printed number.
pub fn Layout.numbers(self) -> List<Size> { @sections.map(section => section.number) }

// Returns what's written beside each number up to `last`, when only this page has been filled in.
pub fn Layout.marks(self, recorded: [Answer], last: Size) -> List<Answer> {
  claim result.size == last + 1
  claim if @counts_up() { @is_written(recorded, result) }

  var marks = List.filled(last + 1, Answer.blank)
  for position, section in @sections { marks[section.number] = recorded[position] }

  marks
}

// For each number that's jumped to, returns the number of the first item that jumps there.
pub fn Layout.earliest_jumps(self) -> Map<Size, Size> {
  claim every to, from in result { @has_jump(from, to) }
  claim every from: Size {
    every to: Size {
      if @has_jump(from, to) { result.get(to) is some(earliest) and earliest <= from }
    }
  }

  var earliest = Map<Size, Size>()
  if @start is some(jump) { record_jumps(edit earliest, 0, [jump]) }
  for position, section in @sections {
    invariant if @start is some(jump) { is_recorded(earliest, 0, jump) }
    invariant every done in 0..position {
      every from: Size {
        every to: Size {
          if @sections[done].has_jump(from, to) { is_recorded(earliest, from, :number(to)) }
        }
      }
    }

    if section.checkpoint is some(checkpoint) {
      record_jumps(edit earliest, checkpoint.number, [checkpoint.if_false])
    }

    if section.directions is some(directions) {
      record_jumps(edit earliest, section.number, directions.jumps())
    }
  }

  earliest
}

fn record_jumps(edit earliest: Map<Size, Size>, from: Size, jumps: [Jump]) {
  claim every jump in jumps { is_recorded(earliest, from, jump) }
  claim every to, first in old earliest { is_recorded(earliest, first, :number(to)) }
  claim every to, first in earliest {
    (old earliest).get(to) == first or (first == from and jumps.has(:number(to)))
  }

  for jump in jumps {
    if jump is :number(to) { earliest[to] = min(from, earliest.get(to) else from) }
  }
}

fn Directions.jumps(self) -> List<Jump> {
  claim every jump: Jump { result.has(jump) == @prints(jump) }

  var jumps = @beside_choices.filter_map(beside => beside) + @lines.map(line => line.to)
  if @otherwise is some(jump) { jumps.push(jump) }
  jumps
}

fn Directions.jump(self, answer: Answer) -> Jump? {
  claim result == @taken(answer)

  if answer is :choice(chosen) and @beside(chosen) is some(jump) { return jump }
  for line in @lines {
    if line.test.passes(answer) { return line.to }
  }

  @otherwise
}

// Says whether someone who's reading down the page stops at this number.
fn stops_at(jump: Jump?, number: Size) -> Bool { jump is none or jump == :number(number) }

// Conducts an interview by the page alone, reading down it and passing over whatever was jumped.
// Returns none at a jump to nothing further down, or at a question with no room for an answer.
// `earlier` has what's been written beside each number on the pages before. `opening` has the
// answers to any questions at the top of the page that `answers` leaves out.
pub fn Layout.interview(
  self,
  answers: [Answer],
  earlier: [Answer] = [],
  opening: [Answer] = [],
) -> Interview? {
  require opening.size + answers.size == @sections.size
  claim every plan: Plan {
    every full: [Answer] {
      if plan.replays(self, full, opening + answers, earlier) {
        result is some(done)
          and done.recorded == full[plan.derived.first..]
          and done.asked == asked_before(plan.own_questions(), full, @sections.size)
      }
    }
  }

  claim every on_tablet: [Int] {
    every given: [Answer] {
      if @leads_to(on_tablet, given, opening + answers, earlier) {
        result is some(done) and done.asked == on_tablet and done.recorded == given
      }
    }
  }

  // What's been written beside each number, carrying on from `earlier`.
  var marks = List.filled(@last_number() + 1 - earlier.size, Answer.blank)
  var asked = List<Size>(), recorded = List<Answer>(), jump = @start
  asked.reserve(@sections.size)
  recorded.reserve(@sections.size)
  for position, section in @sections {
    invariant recorded.size == position
    invariant every plan: Plan {
      every full: [Answer] {
        if plan.replays(self, full, opening + answers, earlier) {
          recorded.is_prefix_of(full[plan.derived.first..])
            and asked == asked_before(plan.own_questions(), full, position)
            and is_copied(full, earlier + marks, plan.numbers[..plan.derived.first + position])
            and plan.is_on_course(jump, plan.derived.first + position, full)
        }
      }
    }

    prove every plan: Plan {
      every full: [Answer] {
        if plan.replays(self, full, opening + answers, earlier) {
          plan.keeps_pace_at(section, plan.derived.first + position, jump, earlier + marks, full)
        }
      }
    } by {
      prove plan.is_shown_by(section, plan.derived.first + position)
      prove is_copied(full, earlier + marks, plan.numbers[..plan.derived.first + position])
      prove plan.is_on_course(jump, plan.derived.first + position, full)
      plan.follows_section(section, plan.derived.first + position, jump, earlier, marks, full)
    }

    if section.checkpoint is some(checkpoint) and stops_at(jump, checkpoint.number) {
      jump = if checkpoint.condition.holds(marks, earlier) { none } else { checkpoint.if_false }
    }

    if stops_at(jump, section.number) {
      answer = if position < opening.size {
        opening[position]
      } else {
        answers[position - opening.size]
      }

      asked.push(position)
      recorded.push(answer)
      jump = (try section.directions).jump(answer)
    } else {
      recorded.push(:blank)
    }

    marks[section.number - earlier.size] = recorded[position]
  }

  if jump is none or jump == :end { Interview { asked, recorded } } else { none }
}

// For any answers that a tablet would take, following the main page asks the same questions in the
// same order, records the same answers and reaches the end. `pages.asks_the_same` only says that of
// a household whose copies are all there and all acceptable, and this holds whatever they have.
pub proof fn main_page_asks_the_same(digital: Form, effort: Size, answers: [Answer]) {
  require answers.size == digital.questions.size
  require every position in digital.interview(answers).asked {
    digital.questions[position].accepts(answers[position])
  }

  claim if lay_out(digital, effort) returns printed {
    if printed.interview(answers) returns on_paper { on_paper == digital.interview(answers) }
  }

  prove is_recordable(digital.questions, digital.interview(answers).recorded)
}

// Lays out the form's questions as a page. `earlier` has the numbers of any at its start that are
// printed elsewhere, and `after` is the last number that has been printed.
pub fn lay_out(
  digital: Form,
  effort: Size = usual_effort,
  earlier: [Size] = [],
  after: Size = 0,
) -> Layout {
  require earlier.is_empty() or earlier.size < digital.questions.size
  proved require every number in earlier { number <= after }
  claim earlier.size + result.sections.size == digital.questions.size and result.after == after
  claim result.is_page_of(digital.questions, earlier) and result.counts_up()
  claim if not earlier.is_empty() { result.start is none }

  // The numbers count up, with none missed or repeated.
  claim every position, section in result.sections {
    section.counts_on_from(result.number_before(position))
  }

  // Every printed jump goes forward, to one of those numbers or to the end.
  claim if result.start is some(jump) { jump.is_within(after, result.last_number()) }
  claim every section in result.sections { section.only_jumps_ahead(result.last_number()) }

  // A checkpoint only names questions that are printed above it.
  claim every position, section in result.sections {
    every number: Size {
      if section.checkpoint is some(checkpoint) and checkpoint.condition.mentions(number) {
        earlier.has(number) or any above in 0..position { result.sections[above].number == number }
      }
    }
  }

  // Neighbors with the same conditions need one checkpoint at most.
  claim every position, section in result.sections {
    if is_like_previous(digital.questions, earlier.size + position) { section.checkpoint is none }
  }

  // A question has room for an answer if any interview asks it.
  claim every recorded: [Answer] {
    every position, section in result.sections {
      if comes_to(digital.questions, recorded, earlier.size)
          and is_asked(digital.questions, recorded, earlier.size + position) {
        section.directions is not none
      }
    }
  }

  Plan(digital, effort, earlier, after).layout()
}

fn Plan.new(digital: Form, effort: Size, earlier: [Size], after: Size) -> Plan {
  proved require every number in earlier { number <= after }
  claim result.questions == digital.questions and result.after == after
  claim every position, step in result.derived.steps {
    if is_like_previous(digital.questions, position) { step.checkpoint is none }
  }

  claim result.derived.first == earlier.size and earlier.is_prefix_of(result.numbers)
  claim if not earlier.is_empty() {
    result.derived.start == :question(earlier.size)
      and result.derived.steps[earlier.size].checkpoint is none
  }

  derived = translate(digital, effort, first: earlier.size)
  numbers = number_questions(derived, earlier, after)
  Plan { questions: digital.questions, derived, numbers, after }
}

// A checkpoint has the number before its question's.
fn number_questions(derived: Paper, earlier: [Size], after: Size) -> List<Size> {
  require earlier.size == derived.first <= derived.steps.size
  proved require every number in earlier { number <= after }
  claim result.size == derived.steps.size and is_numbering(result, derived, after)
  claim earlier.is_prefix_of(result)

  var numbers = copy earlier, last = after
  for position in derived.first..derived.steps.size {
    // Each section counts on from the number of the question before it.
    invariant last == number_before(numbers, derived.first, after, position)

    last += if derived.steps[position].checkpoint is none { 1 } else { 2 }
    numbers.push(last)
  }

  numbers
}

fn Plan.layout(self) -> Layout {
  claim @is_laid_out_as(result)
  claim if @derived.start is :question(_) and @derived.start == @first_at(@derived.first) {
    result.start is none
  }

  claim every index, section in result.sections { @has_in_order(section, @derived.first + index) }
  claim if result.start is some(jump) { jump.is_within(@after, @last_number()) }

  (first, unreached) = (@derived.first, @derived.unreached())
  var sections = List<Section>()
  for position in first..@questions.size {
    invariant first + sections.size == position
    invariant every done, section in sections { @is_shown_by(section, first + done) }

    proof @reaches_what_is_needed(position)
    sections.push(@section(position, is_reached: not unreached.has(position)))
  }

  // A form with no questions says so, by its jump to the end.
  start = if @derived.start is :end { :end } else { @jump_unless_next(@derived.start, first) }
  Layout { start, sections, after: @after }
}

fn Plan.section(self, position: Size, is_reached: Bool) -> Section {
  require @derived.first <= position < @questions.size
  claim @has_in_order(result, position)
  claim if is_reached or not @is_needed(position) { @is_shown_by(result, position) }

  checkpoint = @derived.steps[position].checkpoint.map(made => Checkpoint {
    number: @numbers[position] - 1,
    condition: made.condition.renumbered(@numbers[..position]),
    if_false: @jump_to(made.otherwise),
  })

  directions: Directions? = if is_reached { @directions(position) } else { none }
  Section { checkpoint, number: @numbers[position], directions }
}

fn Plan.jump_to(self, target: Target) -> Jump {
  claim @names(result, target)
  claim every from in @derived.first..=@numbers.size {
    if @derived.has_ahead(target, from) { result.is_within(@number_before(from), @last_number()) }
  }

  match target {
    :question(position) => :number(@numbers[position])
    :checkpoint(position) => :number(@numbers[position] - 1)
    :end => :end
  }
}

// Returns what's printed first at a position.
fn Plan.first_at(self, position: Size) -> Target {
  step = @derived.steps.get(position) else return :end
  if step.checkpoint is none { :question(position) } else { :checkpoint(position) }
}

// What's printed next, at `from`, needs no instruction to get to.
fn Plan.jump_unless_next(self, target: Target, from: Size) -> Jump? {
  if target == @first_at(from) { none } else { @jump_to(target) }
}

fn Plan.directions(self, position: Size) -> Directions {
  require @derived.first <= position < @questions.size
  claim @routes_like(result, position)
  claim every jump: Jump {
    if result.prints(jump) { jump.is_within(@numbers[position], @last_number()) }
  }

  (kind, exits) = (@questions[position].kind, @derived.steps[position].exits)
  if exits.only_target() is some(target) {
    return Directions { otherwise: @jump_unless_next(target, position + 1) }
  }

  var directions = Directions {}
  if kind is :select_one(choices) {
    directions.beside_choices = @beside_choices(position, choices.size)
  } else {
    directions.lines = @lines(position)
  }

  if kind is :select_multiple(_) {
    directions.otherwise = exits.otherwise.map(target => @jump_to(target))
  } else if exits.target(:blank) is some(target) {
    is_blank = Test { property: :answered, expected: false }
    directions.lines.push(Line { test: is_blank, to: @jump_to(target) })
  }

  directions
}

fn Plan.beside_choices(self, position: Size, count: Size) -> List<Jump?> {
  require @derived.first <= position < @questions.size
  claim result.size == count
  claim every choice, beside in result {
    @derived.steps[position].exits.taken(:choice(choice)) is some(target)
      and @heads_for(beside, target, position + 1)
  }

  claim every beside in result {
    if beside is some(jump) { jump.is_within(@numbers[position], @last_number()) }
  }

  var jumps = List<Jump?>()
  for choice in 0..count {
    target =
      @derived.steps[position].exits.target(:choice(choice)) else panic("every choice has a route")
    jumps.push(@jump_unless_next(target, position + 1))
  }

  jumps
}

fn Plan.lines(self, position: Size) -> List<Line> {
  require @derived.first <= position < @questions.size
  claim every answer: Answer {
    match first_fit(@derived.steps[position].exits.routes, answer) {
      some(target) =>
        first_line(result, answer) is some(jump) and @heads_for(jump, target, position + 1)
      none => first_line(result, answer) is none
    }
  }

  claim every line in result { line.to.is_within(@numbers[position], @last_number()) }

  var lines = List<Line>()
  for route in @derived.steps[position].exits.routes {
    lines.push(Line { test: route.test, to: @jump_to(route.to) })
  }

  lines
}
