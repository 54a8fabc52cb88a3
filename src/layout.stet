// Decides all that's on the page, apart from its words: the numbers, which jumps are printed and
// where, and which questions have no room for an answer.
import ./condition { Answer, Condition, Test }
import ./diagram { usual_effort }
import ./form { Form, Interview, Question }
import ./paper { Paper, Step, Target }
import ./translate { translate }

// A printed "go to". Where there's none, the interviewer reads on.
pub type Jump = number(Size) | end

// Its condition names each question by its printed number, and not by its position.
pub data Checkpoint { number: Size, condition: Condition, if_false: Jump }

// An "If" line under a question.
pub data Line { test: Test, to: Jump }

// The jumps under a question, in the order that they're printed and tried.
pub data Directions {
  beside_choices: List<Jump?> = [],
  lines: List<Line> = [],
  otherwise: Jump? = none,
}

// A question, with any checkpoint before it. With no directions, it has no room for an answer.
pub data Section { checkpoint: Checkpoint?, number: Size, directions: Directions? }

pub data Layout { start: Jump?, sections: List<Section> }

// What the page is made from: the derived instructions, and the number of each question.
type Plan { questions: [Question], derived: Paper, numbers: List<Size> }
  claim @derived.steps.size == @questions.size and @numbers.size == @questions.size
  claim is_numbering(@numbers, @derived.steps)
  claim @derived.has_ahead(@derived.start, 0)
  claim every position, step in @derived.steps {
    every target: Target {
      if step.jumps_to(target) { @derived.has_ahead(target, position + 1) }
    }
  }

// Returns the last number that's printed before the section at this position.
spec fn number_before(numbers: [Size], position: Int) -> Int { numbers.get(position - 1) else 0 }

spec fn is_numbering(numbers: [Size], steps: [Step]) -> Bool {
  numbers.size <= steps.size and every position, number in numbers {
    number
        == number_before(numbers, position)
          + (if steps[position].checkpoint is none { 1 } else { 2 })
      and every earlier in 0..position { numbers[earlier] <= number_before(numbers, position) }
  }
}

// Says whether the section's numbers are the next after `last`.
pub spec fn Section.counts_on_from(self, last: Int) -> Bool {
  match @checkpoint {
    some(checkpoint) => checkpoint.number == last + 1 and @number == last + 2
    none => @number == last + 1
  }
}

pub spec fn Directions.prints(self, jump: Jump) -> Bool {
  @otherwise == jump
    or (any line in @lines { line.to == jump })
    or any beside in @beside_choices { beside == jump }
}

// Says whether the jump is to the end, or to a number that's after `from` and at most `last`.
pub spec fn Jump.is_within(self, from: Int, last: Int) -> Bool {
  if self is :number(number) { from < number <= last }
}

pub spec fn Section.only_jumps_ahead(self, last: Int) -> Bool {
  (if @checkpoint is some(checkpoint) { checkpoint.if_false.is_within(@number, last) })
    and every jump: Jump {
      if @directions is some(directions) and directions.prints(jump) {
        jump.is_within(@number, last)
      }
    }
}

pub spec fn Layout.number_before(self, position: Int) -> Int {
  if 0 < position <= @sections.size { @sections[position - 1].number } else { 0 }
}

pub spec fn Layout.last_number(self) -> Int { @number_before(@sections.size) }

pub fn Directions.beside(self, choice: Size) -> Jump? {
  if choice < @beside_choices.size { @beside_choices[choice] } else { none }
}

// Returns each question's printed number.
pub fn Layout.numbers(self) -> List<Size> { @sections.map(section => section.number) }

fn Directions.jump(self, answer: Answer) -> Jump? {
  if answer is :choice(chosen) and @beside(chosen) is some(jump) { return jump }
  for line in @lines {
    if line.test.passes(answer) { return line.to }
  }

  @otherwise
}

// Says whether someone who's reading down the page stops at this number.
fn stops_at(jump: Jump?, number: Size) -> Bool { jump is none or jump == :number(number) }

// Conducts an interview by the page alone, reading down it and passing over whatever was jumped.
// Returns none at a jump to nothing further down, or at a question with no room for an answer.
pub fn Layout.interview(self, answers: [Answer]) -> Interview? {
  require answers.size == @sections.size

  // What's been written beside each number.
  var marks = List.filled((@sections.last()?.number else 0) + 1, Answer.blank)
  var asked = List<Size>(), sheet = List<Answer>(), jump = @start
  for position, section in @sections {
    if section.checkpoint is some(checkpoint) and stops_at(jump, checkpoint.number) {
      jump = if checkpoint.condition.holds(marks) { none } else { checkpoint.if_false }
    }

    if stops_at(jump, section.number) {
      asked.push(position)
      sheet.push(answers[position])
      jump = (try section.directions).jump(answers[position])
    } else {
      sheet.push(:blank)
    }

    marks[section.number] = sheet[position]
  }

  if jump is none or jump == :end { Interview { asked, sheet } } else { none }
}

pub fn lay_out(digital: Form, effort: Size = usual_effort) -> Layout {
  claim result.sections.size == digital.questions.size

  // The numbers count up from 1, with none missed or repeated.
  claim every position, section in result.sections {
    section.counts_on_from(result.number_before(position))
  }

  // Every printed jump goes forward, to one of those numbers or to the end.
  claim if result.start is some(jump) { jump.is_within(0, result.last_number()) }
  claim every section in result.sections { section.only_jumps_ahead(result.last_number()) }

  // A checkpoint only names questions that are printed above it.
  claim every position, section in result.sections {
    every number: Size {
      if section.checkpoint is some(checkpoint) and checkpoint.condition.mentions(number) {
        any earlier in 0..position { result.sections[earlier].number == number }
      }
    }
  }

  Plan(digital, effort).layout()
}

fn Plan.new(digital: Form, effort: Size) -> Plan {
  claim result.questions == digital.questions

  derived = translate(digital, effort)
  numbers = number_questions(derived.steps)
  Plan { questions: digital.questions, derived, numbers }
}

// A checkpoint has the number before its question's.
fn number_questions(steps: [Step]) -> List<Size> {
  claim result.size == steps.size and is_numbering(result, steps)

  var numbers = List<Size>(), last: Size = 0
  for position, step in steps {
    invariant numbers.size == position and is_numbering(numbers, steps)
    invariant last == number_before(numbers, position)
    invariant every number in numbers { number <= last }

    last += if step.checkpoint is none { 1 } else { 2 }
    numbers.push(last)
  }

  numbers
}

spec fn Plan.last_number(self) -> Int { number_before(@numbers, @numbers.size) }

// Says whether the section has the right numbers, and only points the right way.
spec fn Plan.has_in_order(self, section: Section, position: Int) -> Bool {
  0 <= position < @numbers.size
    and section.number == @numbers[position]
    and section.counts_on_from(number_before(@numbers, position))
    and section.only_jumps_ahead(@last_number())
    and every number: Size {
      if section.checkpoint is some(checkpoint) and checkpoint.condition.mentions(number) {
        any earlier in 0..position { @numbers[earlier] == number }
      }
    }
}

fn Plan.layout(self) -> Layout {
  claim result.sections.size == @questions.size
  claim every position, section in result.sections { @has_in_order(section, position) }
  claim if result.start is some(jump) { jump.is_within(0, @last_number()) }

  unreached = @derived.unreached()
  var sections = List<Section>()
  for position in 0..@questions.size {
    invariant sections.size == position
    invariant every done, section in sections { @has_in_order(section, done) }

    sections.push(@section(position, is_reached: not unreached.has(position)))
  }

  // A form with no questions says so, by its jump to the end.
  start = if @derived.start is :end { :end } else { @jump_unless_next(@derived.start, 0) }
  Layout { start, sections }
}

fn Plan.section(self, position: Size, is_reached: Bool) -> Section {
  require position < @questions.size
  claim @has_in_order(result, position)

  checkpoint = @derived.steps[position].checkpoint.map(made => Checkpoint {
    number: @numbers[position] - 1,
    condition: made.condition.renumbered(@numbers[..position]),
    if_false: @jump_to(made.otherwise),
  })

  directions: Directions? = if is_reached { @directions(position) } else { none }
  Section { checkpoint, number: @numbers[position], directions }
}

fn Plan.jump_to(self, target: Target) -> Jump {
  claim every from in 0..=@numbers.size {
    if @derived.has_ahead(target, from) {
      result.is_within(number_before(@numbers, from), @last_number())
    }
  }

  match target {
    :question(position) => :number(@numbers[position])
    :checkpoint(position) => :number(@numbers[position] - 1)
    :end => :end
  }
}

// Returns what's printed first at a position.
fn Plan.first_at(self, position: Size) -> Target {
  step = @derived.steps.get(position) else return :end
  if step.checkpoint is none { :question(position) } else { :checkpoint(position) }
}

// What's printed next, at `from`, needs no instruction to get to.
fn Plan.jump_unless_next(self, target: Target, from: Size) -> Jump? {
  if target == @first_at(from) { none } else { @jump_to(target) }
}

fn Plan.directions(self, position: Size) -> Directions {
  require position < @questions.size
  claim every jump: Jump {
    if result.prints(jump) { jump.is_within(@numbers[position], @last_number()) }
  }

  (kind, exits) = (@questions[position].kind, @derived.steps[position].exits)
  if exits.only_target() is some(target) {
    return Directions { otherwise: @jump_unless_next(target, position + 1) }
  }

  var directions = Directions {}
  if kind is :select_one(choices) {
    directions.beside_choices = @beside_choices(position, choices.size)
  } else {
    directions.lines = @lines(position)
  }

  // The routes of any kind of question but a select_multiple cover every answer but a blank.
  to = @jump_to(exits.otherwise else return directions)
  if kind is :select_multiple(_) {
    directions.otherwise = to
  } else {
    directions.lines.push(Line { test: Test { property: :answered, expected: false }, to })
  }

  directions
}

fn Plan.beside_choices(self, position: Size, count: Size) -> List<Jump?> {
  require position < @questions.size
  claim every beside in result {
    if beside is some(jump) { jump.is_within(@numbers[position], @last_number()) }
  }

  var jumps = List<Jump?>()
  for choice in 0..count {
    target =
      @derived.steps[position].exits.target(:choice(choice)) else panic("every choice has a route")
    jumps.push(@jump_unless_next(target, position + 1))
  }

  jumps
}

fn Plan.lines(self, position: Size) -> List<Line> {
  require position < @questions.size
  claim every line in result { line.to.is_within(@numbers[position], @last_number()) }

  var lines = List<Line>()
  for route in @derived.steps[position].exits.routes {
    lines.push(Line { test: route.test, to: @jump_to(route.to) })
  }

  lines
}
