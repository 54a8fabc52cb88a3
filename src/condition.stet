// Answers, and the conditions on them that say when a question applies.

// A choice is named by its position in its list, and at most once. A number is a count of its
// question's `number.Step`. Conditions never look inside a written answer, so its words aren't
// kept.
pub type Answer = blank | written | number(Int) | choice(Size) | choices(List<Size>)

// Something that can be seen in one answer. A blank answer has a tick count of 0, and none of the
// others.
pub type Property =
  | answered
  | between(low: Int, high: Int)
  | ticked(Size)
  | tick_count(low: Int, high: Int)

// A test of whether an answer has a property, or whether it lacks it.
pub data Test { property: Property, expected: Bool = true }

// A question is named by its position in the form. Only tests are negated, so that a condition can
// be printed as it is, with no "not" around a list.
pub type Condition =
  | constant(Bool)
  | fact(question: Size, Test)
  | both(Condition, Condition)
  | either(Condition, Condition)

pub fn Answer.has(self, property: Property) -> Bool {
  match property {
    :answered => self is not :blank
    :between(low, high) => self is :number(number) and low <= number <= high
    :ticked(choice) => match self {
      :choice(chosen) => chosen == choice
      :choices(chosen) => chosen.has(choice)
      else => false
    }
    :tick_count(low, high) => low <= @tick_count() <= high
  }
}

// Only a select_multiple's ticks are counted.
pub fn Answer.tick_count(self) -> Size {
  if self is :choices(chosen) { chosen.size } else { 0 }
}

pub fn Test.passes(self, answer: Answer) -> Bool { answer.has(@property) == @expected }

pub fn Test.negated(self) -> Test { Test { property: @property, expected: not @expected } }

pub spec fn answer_at(recorded: [Answer], question: Int) -> Answer {
  recorded.get(question) else :blank
}

// What a condition means. A question that the interview hasn't reached is blank.
pub spec fn Condition.is_true(self, recorded: [Answer]) -> Bool {
  match self {
    :constant(value) => value
    :fact(question, test) => test.passes(answer_at(recorded, question))
    :both(left, right) => left.is_true(recorded) and right.is_true(recorded)
    :either(left, right) => left.is_true(recorded) or right.is_true(recorded)
  }
}

pub spec fn Condition.is_before(self, position: Int) -> Bool {
  match self {
    :constant(_) => true
    :fact(question, _) => question < position
    :both(left, right) | :either(left, right) =>
      left.is_before(position) and right.is_before(position)
  }
}

pub spec fn Condition.mentions(self, wanted: Int) -> Bool {
  match self {
    :constant(_) => false
    :fact(question, _) => question == wanted
    :both(left, right) | :either(left, right) => left.mentions(wanted) or right.mentions(wanted)
  }
}

// Says whether `part` is one of the conditions that "and" joins to make this one.
pub spec fn Condition.requires(self, part: Condition) -> Bool {
  match self {
    :both(left, right) => left.requires(part) or right.requires(part)
    else => self == part
  }
}

// Says whether "and" joins the same conditions in both, in whatever order and grouping.
pub spec fn Condition.is_same_as(self, other: Condition) -> Bool {
  every part: Condition { @requires(part) == other.requires(part) }
}

proof fn Condition.is_true_by_parts(self, recorded: [Answer]) {
  claim @is_true(recorded) == every part: Condition {
    if @requires(part) { part.is_true(recorded) }
  }

  if self is :both(left, right) {
    left.is_true_by_parts(recorded)
    right.is_true_by_parts(recorded)
  }
}

pub proof fn Condition.agrees_with_same(self, other: Condition, recorded: [Answer]) {
  require @is_same_as(other)
  claim @is_true(recorded) == other.is_true(recorded)

  // Each is true just when all of the parts that they share are.
  @is_true_by_parts(recorded)
  other.is_true_by_parts(recorded)
}

// Later answers can't change whether a condition on earlier ones is true.
pub proof fn Condition.ignores_later(self, recorded: [Answer], longer: [Answer]) {
  about @is_true(recorded), @is_true(longer)

  require @is_before(recorded.size), recorded.is_prefix_of(longer)

  claim @is_true(recorded) == @is_true(longer)
}

// `recorded` has the answers so far, with a blank for each question that was skipped. It
// carries on from `earlier`, which has the answers from another page.
pub fn Condition.holds(self, recorded: [Answer], earlier: [Answer] = []) -> Bool {
  claim result == @is_true(earlier + recorded)

  match self {
    :constant(value) => value
    :fact(question, test) => test.passes(
      if question < earlier.size { earlier[question] } else { recorded[question - earlier.size] }
    )
    :both(left, right) => left.holds(recorded, earlier) and right.holds(recorded, earlier)
    :either(left, right) => left.holds(recorded, earlier) or right.holds(recorded, earlier)
  }
}

// Returns whether the condition mentions only questions that come before this position.
pub fn Condition.looks_before(self, position: Int) -> Bool {
  claim result == @is_before(position)

  match self {
    :constant(_) => true
    :fact(question, _) => question < position
    :both(left, right) | :either(left, right) =>
      left.looks_before(position) and right.looks_before(position)
  }
}

// Lists each question that the condition mentions, with what it looks for there.
pub fn Condition.facts(self) -> List<(Size, Property)> {
  match self {
    :constant(_) => []
    :fact(question, test) => [(question, test.property)]
    :both(left, right) | :either(left, right) => left.facts() + right.facts()
  }
}

// Flattens a run of "and", or a run of "or", into one list.
pub fn Condition.parts(self, is_both: Bool) -> List<Condition> {
  claim if is_both {
    every part: Condition { result.has(part) == @requires(part) }
  }

  match self {
    :both(left, right) if is_both => left.parts(is_both) + right.parts(is_both)
    :either(left, right) if not is_both => left.parts(is_both) + right.parts(is_both)
    else => [self]
  }
}

pub fn Condition.has_same_parts(self, other: Condition) -> Bool {
  claim result == @is_same_as(other)

  if self == other { return true }
  if self is not :both(_, _) and other is not :both(_, _) { return false }

  Set.of(@parts(is_both: true)) == Set.of(other.parts(is_both: true))
}

pub fn Condition.negated(self) -> Condition {
  claim every recorded: [Answer] { result.is_true(recorded) == not @is_true(recorded) }

  match self {
    :constant(value) => :constant(not value)
    :fact(question, test) => :fact(question, test.negated())
    :both(left, right) => :either(left.negated(), right.negated())
    :either(left, right) => :both(left.negated(), right.negated())
  }
}

// Says whether `marks` has each recorded answer under the question's entry in `numbers`.
pub spec fn is_copied(recorded: [Answer], marks: [Answer], numbers: [Size]) -> Bool {
  every question, number in numbers { answer_at(marks, number) == answer_at(recorded, question) }
}

// Returns the same condition, with each question named by its entry in `numbers`.
pub fn Condition.renumbered(self, numbers: [Size]) -> Condition {
  claim every number: Size {
    if result.mentions(number) { numbers.has(number) }
  }

  claim every recorded: [Answer] {
    every earlier: [Answer] {
      every marks: [Answer] {
        if is_copied(recorded, earlier + marks, numbers) {
          result.is_true(earlier + marks) == @is_true(recorded)
        }
      }
    }
  }

  match self {
    :constant(_) => self
    :fact(question, test) => :fact(numbers[question], test)
    :both(left, right) => :both(left.renumbered(numbers), right.renumbered(numbers))
    :either(left, right) => :either(left.renumbered(numbers), right.renumbered(numbers))
  }
}

// Joins two conditions with "and", and leaves out any constant that it can.
pub fn both(take left: Condition, take right: Condition) -> Condition {
  if left is :constant(value) {
    return if value { right } else { left }
  }

  if right is :constant(value) {
    return if value { left } else { right }
  }

  :both(left, right)
}

// Joins two conditions with "or", and leaves out any constant that it can.
pub fn either(take left: Condition, take right: Condition) -> Condition {
  if left is :constant(value) {
    return if value { left } else { right }
  }

  if right is :constant(value) {
    return if value { right } else { left }
  }

  :either(left, right)
}

// These join a list by halves, so that a long one doesn't make a deep condition.
pub fn all_of(parts: [Condition]) -> Condition {
  claim every recorded: [Answer] {
    result.is_true(recorded) == every part in parts { part.is_true(recorded) }
  }

  if parts.size <= 1 { return parts.first() else :constant(true) }
  both(all_of(parts[..parts.size / 2]), all_of(parts[parts.size / 2..]))
}

pub fn any_of(parts: [Condition]) -> Condition {
  claim every recorded: [Answer] {
    result.is_true(recorded) == any part in parts { part.is_true(recorded) }
  }

  if parts.size <= 1 { return parts.first() else :constant(false) }
  either(any_of(parts[..parts.size / 2]), any_of(parts[parts.size / 2..]))
}
