// Chooses the cases of an answer that get routes of their own. Any choice that leaves no answer
// out gives a correct paper form, since the routes are worked out afterward. A good one saves the
// interviewer a checkpoint.
import ./condition { Answer, Property, Test }
import ./diagram { Region, nowhere }
import ./form { Question }
import ./knowledge { Knowledge }
import ./paper { Target }

// Lists what the form's conditions look for in each question's answer, in the order that they do.
// If the questions begin at a later position than 0, the list has the earlier positions too.
pub fn mentions(questions: [Question], first: Size = 0) -> List<Set<Property>> {
  var found = List.filled(first + questions.size, Set<Property>())
  for question in questions {
    for (mentioned, property) in question.relevance.facts() { found[mentioned].add(property) }
  }

  found
}

pub fn of(
  edit knowledge: Knowledge,
  position: Size,
  question: Question,
  mentioned: Set<Property>,
) -> List<Test> {
  claim knowledge.follows(old knowledge)
  claim every answer: Answer {
    if question.needs_case(answer) {
      any test in result { test.passes(answer) }
    }
  }

  tests: List<Test> = match question.kind {
    :note => []
    :write_in => [Test { property: :answered }]
    :select_one(choices) =>
      List.filled_by(choices.size, choice => Test { property: :ticked(choice) })
    :integer | :decimal => ranges(edit knowledge, position, mentioned)
    :select_multiple(_) => decisive_ticks(edit knowledge, position, mentioned)
  }

  prove every answer: Answer {
    if question.accepts(answer) and answer is :choice(chosen) { tests[chosen].passes(answer) }
  }

  tests
}

spec fn has_case(tests: [Test], number: Int) -> Bool {
  any test in tests {
    test.expected and test.property is :between(low, high) and low <= number <= high
  }
}

// Divides the numbers wherever a later condition does, and joins neighbors that go to one place.
fn ranges(edit knowledge: Knowledge, position: Size, mentioned: Set<Property>) -> List<Test> {
  claim knowledge.follows(old knowledge)
  claim every answer: Answer {
    if answer is :number(number) { has_case(result, number) }
  }

  var ends = Set.of([Int.max_value()])
  for property in mentioned {
    if property is :between(low, high) {
      if low > Int.min_value() { ends.add(low - 1) }
      ends.add(high)
    }
  }

  var cases = List<Test>(), low = Int.min_value(), start = low, previous: Target? = none
  highs = ends.keys().sorted()
  prove highs.has(Int.max_value())
  for index, high in highs {
    invariant (previous is none) == (index == 0) and (if index == 0 { low == Int.min_value() })
    invariant if index > 0 {
      cases.last() == Test { property: :between(start, highs[index - 1]) }
        and (highs[index - 1] == Int.max_value() or low == highs[index - 1] + 1)
        and start <= highs[index - 1] + 1
    }

    invariant every number: Int {
      if index > 0 and number <= highs[index - 1] { has_case(cases, number) }
    }

    passes = knowledge.answer_passes(position, Test { property: :between(low, high) })
    known = knowledge.meet(knowledge.asked[position].yes, passes.yes)
    target = knowledge.destination(known, position + 1, has_asked: true)
    if previous == target { _ = cases.pop() } else { start = low }
    cases.push(Test { property: :between(start, high) })
    previous = target
    if high < Int.max_value() { low = high + 1 }
  }

  cases
}

// There are too many combinations of ticks to list. So this keeps picking a box or a range of tick
// counts that settles the destination, until the answers that are left agree, or nothing helps.
fn decisive_ticks(
  edit knowledge: Knowledge,
  position: Size,
  mentioned: Set<Property>,
) -> List<Test> {
  claim knowledge.follows(old knowledge)

  properties = mentioned.keys()
  var candidates = properties.map(property => Test { property })
    + properties.map(property => Test { property, expected: false })
    + [Test { property: :answered, expected: false }]
    + tick_ranges(properties)
  var cases = List<Test>(), rest = knowledge.asked[position].yes
  while knowledge.destination(rest, position + 1, has_asked: true) is :checkpoint(_) {
    found = find_decisive(edit knowledge, position, rest, candidates) else break
    test = candidates.remove(found)
    rest = knowledge.meet(rest, knowledge.answer_passes(position, test).no)
    cases.push(test)
  }

  cases
}

// Divides the tick counts from 1 up wherever a condition does, if any counts them. Such a range may
// settle the destination where no single comparison does, as with "more than 1 and fewer than 4".
fn tick_ranges(properties: [Property]) -> List<Test> {
  var ends = Set.of([0])
  for property in properties {
    if property is :tick_count(low, high) {
      if low > 0 { ends.add(low - 1) }
      if high > 0 { ends.add(high) }
      ends.add(Int.max_value())
    }
  }

  highs = ends.keys().sorted()
  List.filled_by(highs.size - 1, at => Test { property: :tick_count(highs[at] + 1, highs[at + 1]) })
}

fn find_decisive(edit knowledge: Knowledge, position: Size, rest: Region, tests: [Test]) -> Size? {
  claim knowledge.follows(old knowledge)

  for index, test in tests {
    known = knowledge.meet(rest, knowledge.answer_passes(position, test).yes)
    if known != nowhere
        and knowledge.destination(known, position + 1, has_asked: true) is not :checkpoint(_) {
      return index
    }
  }

  none
}
