// Decides all that's on the page, apart from its words: the numbers, which jumps are printed and
// where, and which questions have no room for an answer.
import ./condition { Answer, Condition, Test }
import ./diagram { usual_effort }
import ./form { Form, Interview, Kind }
import ./paper { Exits, Paper, Target }
import ./translate { translate }

// A printed "go to". Where there's none, the interviewer reads on.
pub type Jump = number(Size) | end

// Its condition names each question by its printed number, and not by its position.
pub data Checkpoint { number: Size, condition: Condition, if_false: Jump }

// An "If" line under a question.
pub data Line { test: Test, to: Jump }

// The jumps under a question, in the order that they're printed and tried.
pub data Directions {
  beside_choices: List<Jump?> = [],
  lines: List<Line> = [],
  otherwise: Jump? = none,
}

// A question, with any checkpoint before it. With no directions, it has no room for an answer.
pub data Section { checkpoint: Checkpoint?, number: Size, directions: Directions? }

pub data Layout { start: Jump?, sections: List<Section> }

pub fn Directions.beside(self, choice: Size) -> Jump? {
  if choice < @beside_choices.size { @beside_choices[choice] } else { none }
}

// Returns each question's printed number.
pub fn Layout.numbers(self) -> List<Size> { @sections.map(section => section.number) }

fn Directions.jump(self, answer: Answer) -> Jump? {
  if answer is :choice(chosen) and @beside(chosen) is some(jump) { return jump }
  for line in @lines {
    if line.test.passes(answer) { return line.to }
  }

  @otherwise
}

// Says whether someone who's reading down the page stops at this number.
fn stops_at(jump: Jump?, number: Size) -> Bool { jump is none or jump == :number(number) }

// Conducts an interview by the page alone, reading down it and passing over whatever was jumped.
// Returns none at a jump to nothing further down, or at a question with no room for an answer.
pub fn Layout.interview(self, answers: [Answer]) -> Interview? {
  require answers.size == @sections.size

  // What's been written beside each number.
  var marks = List.filled((@sections.last()?.number else 0) + 1, Answer.blank)
  var asked = List<Size>(), sheet = List<Answer>(), jump = @start
  for position, section in @sections {
    if section.checkpoint is some(checkpoint) and stops_at(jump, checkpoint.number) {
      jump = if checkpoint.condition.holds(marks) { none } else { checkpoint.if_false }
    }

    if stops_at(jump, section.number) {
      asked.push(position)
      sheet.push(answers[position])
      jump = (try section.directions).jump(answers[position])
    } else {
      sheet.push(:blank)
    }

    marks[section.number] = sheet[position]
  }

  if jump is none or jump == :end { Interview { asked, sheet } } else { none }
}

pub fn lay_out(digital: Form, effort: Size = usual_effort) -> Layout {
  derived = translate(digital, effort)
  numbers = number_questions(derived)
  unreached = derived.unreached()
  var sections = List<Section>()
  for position, step in derived.steps {
    checkpoint = step.checkpoint.map(made => Checkpoint {
      number: numbers[position] - 1,
      condition: made.condition.renumbered(numbers),
      if_false: jump_to(made.otherwise, numbers),
    })

    next = first_at(derived, position + 1)
    directions: Directions? = if unreached.has(position) {
      none
    } else {
      direct(digital.questions[position].kind, step.exits, next, numbers)
    }

    sections.push(Section { checkpoint, number: numbers[position], directions })
  }

  // A form with no questions says so, by its jump to the end.
  start = jump_unless_next(derived.start, first_at(derived, 0), numbers)
  Layout { start: if derived.start is :end { :end } else { start }, sections }
}

// A checkpoint has the number before its question's.
fn number_questions(derived: Paper) -> List<Size> {
  var numbers = List<Size>(), last: Size = 0
  for step in derived.steps {
    last += if step.checkpoint is none { 1 } else { 2 }
    numbers.push(last)
  }

  numbers
}

// Returns what's printed first at a position.
fn first_at(derived: Paper, position: Size) -> Target {
  step = derived.steps.get(position) else return :end
  if step.checkpoint is none { :question(position) } else { :checkpoint(position) }
}

fn jump_to(target: Target, numbers: [Size]) -> Jump {
  match target {
    :question(position) => :number(numbers[position])
    :checkpoint(position) => :number(numbers[position] - 1)
    :end => :end
  }
}

// What's printed next needs no instruction to get to.
fn jump_unless_next(target: Target, next: Target, numbers: [Size]) -> Jump? {
  if target == next { none } else { jump_to(target, numbers) }
}

fn direct(kind: Kind, exits: Exits, next: Target, numbers: [Size]) -> Directions {
  if exits.only_target() is some(target) {
    return Directions { otherwise: jump_unless_next(target, next, numbers) }
  }

  var directions = Directions {}
  if kind is :select_one(choices) {
    for choice in 0..choices.size {
      target = exits.target(:choice(choice)) else panic("every choice has a route")
      directions.beside_choices.push(jump_unless_next(target, next, numbers))
    }
  } else {
    directions.lines =
      exits.routes.map(route => Line { test: route.test, to: jump_to(route.to, numbers) })
  }

  // The routes of any kind of question but a select_multiple cover every answer but a blank.
  to = jump_to(exits.otherwise else return directions, numbers)
  if kind is :select_multiple(_) {
    directions.otherwise = to
  } else {
    directions.lines.push(Line { test: Test { property: :answered, expected: false }, to })
  }

  directions
}
