// The paper form's instructions, and where they lead.
import ./condition { Answer, Condition, Test, answer_at }
import ./form { Question, is_asked }

// Where to go next. A checkpoint has the position of the question that it stands in front of.
pub type Target = question(Size) | checkpoint(Size) | end

// If the condition holds, the interviewer goes on to the question. If not, they jump.
pub data Checkpoint { condition: Condition, otherwise: Target }

// Where to go if the answer that was just given passes a test.
pub data Route { test: Test, to: Target }

// The first route that fits is taken. There's no `otherwise` if the routes cover every answer.
pub data Exits { routes: List<Route>, otherwise: Target? }

// All that's printed around one question.
pub data Step { checkpoint: Checkpoint?, exits: Exits }

// One page's instructions. The questions before `first` are on another page, so their steps are
// empty.
pub data Paper { start: Target, steps: List<Step>, first: Size = 0 }

// `count` is the number of questions, which is the position of the end.
pub spec fn Target.position(self, count: Int) -> Int {
  match self {
    :question(position) | :checkpoint(position) => position
    :end => count
  }
}

// Says whether the target is the end, or else is on the form at `from` or later.
pub spec fn Target.is_ahead(self, from: Int, count: Int) -> Bool {
  self is :end or from <= @position(count) < count
}

// Says whether going from `from` to the target passes over nothing that the tablet would ask, and,
// if the target is a question, whether the tablet would ask it.
pub spec fn Target.is_on_course(
  self,
  questions: [Question],
  recorded: [Answer],
  from: Int,
) -> Bool {
  (every position in from..@position(questions.size) {
    not is_asked(questions, recorded, position)
  }) and if self is :question(position) { is_asked(questions, recorded, position) }
}

// Says whether the target is further down than `from`, and is really printed there.
pub spec fn Paper.has_ahead(self, target: Target, from: Int) -> Bool {
  target.is_ahead(from, @steps.size)
    and if target is :checkpoint(position) { @steps[position].checkpoint is not none }
}

// Says whether the step at this position has a jump to the target.
pub spec fn Step.jumps_to(self, target: Target) -> Bool {
  @exits.jumps_to(target) or (@checkpoint is some(checkpoint) and checkpoint.otherwise == target)
}

pub spec fn Exits.jumps_to(self, target: Target) -> Bool {
  @otherwise == target or any route in @routes { route.to == target }
}

pub spec fn Step.looks_before(self, position: Int) -> Bool {
  if @checkpoint is some(checkpoint) { checkpoint.condition.is_before(position) }
}

pub spec fn first_fit(routes: [Route], answer: Answer) -> Target? {
  routes.first_where(route => route.test.passes(answer))?.to
}

pub spec fn Exits.taken(self, answer: Answer) -> Target? {
  first_fit(@routes, answer) else @otherwise
}

pub spec fn Exits.has_cases_for(self, question: Question) -> Bool {
  every answer: Answer {
    if question.needs_case(answer) { first_fit(@routes, answer) is not none }
  }
}

pub spec fn Checkpoint.taken(self, position: Size, recorded: [Answer]) -> Target {
  if @condition.is_true(recorded) { :question(position) } else { @otherwise }
}

// Where an interviewer who's heading for `next` is heading once past this step's checkpoint. Here
// and below, none means that they're lost.
pub spec fn Step.past_checkpoint(
  self,
  position: Size,
  next: Target?,
  recorded: [Answer],
) -> Target? {
  if next != :checkpoint(position) { return next }
  (try @checkpoint).taken(position, recorded)
}

// Where an interviewer is heading after reading the steps from `first` up to `count`.
pub spec fn course(
  start: Target,
  steps: [Step],
  first: Size,
  count: Size,
  recorded: [Answer],
) -> Target? {
  if count <= first or count > steps.size { return start }
  position: Size = count - 1
  next = steps[position].past_checkpoint(
    position,
    course(start, steps, first, position, recorded),
    recorded,
  )
  if next == :question(position) {
    steps[position].exits.taken(answer_at(recorded, position))
  } else {
    next
  }
}

// Says whether the steps from `first` up to `count` ask just the questions that the tablet asks.
pub spec fn keeps_pace(
  start: Target,
  steps: [Step],
  first: Size,
  count: Size,
  questions: [Question],
  recorded: [Answer],
) -> Bool {
  count <= steps.size and every position in first..count {
    next = steps[position].past_checkpoint(
      position,
      course(start, steps, first, position, recorded),
      recorded,
    )
    next is not none and (next == :question(position)) == is_asked(questions, recorded, position)
  }
}

// Says whether the paper asks just the questions that the tablet asks, and then reaches its end.
pub spec fn Paper.matches(self, questions: [Question], recorded: [Answer]) -> Bool {
  keeps_pace(@start, @steps, @first, @steps.size, questions, recorded)
    and course(@start, @steps, @first, @steps.size, recorded) == :end
    and every position, step in @steps { step.looks_before(position) }
}

pub fn Exits.target(self, answer: Answer) -> Target? {
  claim result == @taken(answer)

  for route in @routes {
    if route.test.passes(answer) { return route.to }
  }

  @otherwise
}

pub fn Exits.targets(self) -> List<Target> {
  claim every target: Target {
    if @jumps_to(target) { result.has(target) }
  }

  var targets = @routes.map(route => route.to)
  if @otherwise is some(target) { targets.push(target) }
  targets
}

// Returns where every answer goes, if that's one place.
pub fn Exits.only_target(self) -> Target? {
  claim if result is some(target) { @jumps_to(target) }
  claim every answer: Answer {
    if result is not none and @taken(answer) is some(target) { result == target }
  }

  first = try (@routes.first()?.to else @otherwise)
  is_shared = @routes.all(route => route.to == first) and (@otherwise else first) == first
  if is_shared { first } else { none }
}

// Says whether the start, a jump or a checkpoint that holds can bring an interviewer to the target.
pub spec fn Paper.leads_to(self, target: Target) -> Bool {
  @start == target or any position, step in @steps { step.leads_to(position, target) }
}

pub spec fn Step.leads_to(self, position: Int, target: Target) -> Bool {
  @jumps_to(target) or (@checkpoint is not none and target is :question(to) and to == position)
}

proof fn is_led(printed: Paper, count: Size, recorded: [Answer]) {
  require count <= printed.steps.size
  claim if course(printed.start, printed.steps, printed.first, count, recorded) is some(next) {
    printed.leads_to(next)
  }

  if count > 0 { is_led(printed, count - 1, recorded) }
}

pub proof fn leads_to_what_is_asked(
  printed: Paper,
  questions: [Question],
  recorded: [Answer],
  position: Size,
) {
  require printed.first <= position < printed.steps.size,
    printed.matches(questions, recorded),
    is_asked(questions, recorded, position)
  claim printed.leads_to(:question(position))

  is_led(printed, position, recorded)
}

// Lists the questions that no instruction leads to.
pub fn Paper.unreached(self) -> Set<Size> {
  claim every position in result { not @leads_to(:question(position)) }

  var targets = Set.of([@start])
  for position, step in @steps {
    invariant targets.has(@start)
    invariant every done in 0..position {
      every target: Target {
        if @steps[done].leads_to(done, target) { targets.has(target) }
      }
    }

    if step.checkpoint is some(checkpoint) {
      targets.extend([:question(position), checkpoint.otherwise])
    }

    targets.extend(step.exits.targets())
  }

  var unreached = Set<Size>()
  for position in @first..@steps.size {
    if not targets.has(:question(position)) { unreached.add(position) }
  }

  unreached
}
