// Helpers that make forms for tests, and list every way of answering a small one.
import random
import ./condition { Answer, Condition, Property, Test }
import ./form { Choice, Choices, Count, Form, Household, Kind, Question }

pub fn choices(count: Size) -> Choices {
  List.filled_by(count, index => Choice { name: "c{index}", label: "Choice {index}" })
}

pub fn ticked(question: Size, choice: Size) -> Condition {
  :fact(question, Test { property: :ticked(choice) })
}

pub fn ticks(question: Size, low: Int = Int.min_value(), high: Int = Int.max_value()) -> Condition {
  :fact(question, Test { property: :tick_count(low, high) })
}

pub fn at_least(question: Size, low: Int) -> Condition {
  :fact(question, Test { property: :between(low, Int.max_value()) })
}

pub const household_size = Question { name: "size", kind: :integer }

// A required question with two choices, of which the first stands for yes.
pub fn yes_no(relevance: Condition = :constant(true)) -> Question {
  Question { name: "q", kind: :select_one(choices(2)), is_required: true, relevance }
}

pub fn boxes(count: Size) -> Question {
  Question { ..yes_no(), kind: :select_multiple(choices(count)) }
}

pub fn form_of(questions: [Question]) -> Form {
  var made = Form()
  for question in questions { made.add(question) }
  made
}

// Its conditions only mention the numbers 1 to 3, so 0 to 4 stand for all numbers.
pub fn random_form(seed: Int, size: Size) -> Form {
  var rng = random.new(seed), made = Form()
  for position in 0..size {
    made.add(random_question(edit rng, "q{position}", made.questions))
  }

  made
}

fn random_question(edit rng: random.Rng, name: Str, earlier: [Question]) -> Question {
  Question {
    name,
    label: "Ask {name}?",
    kind: random_kind(edit rng),
    is_required: rng.chance(0.7),
    relevance: if earlier.is_empty() or rng.chance(0.2) {
      :constant(rng.chance(0.95))
    } else {
      random_condition(edit rng, earlier, 3)
    },
  }
}

// Makes a form of lists and yes-or-no questions, whose conditions count the lists' ticks. They only
// mention a list's particular boxes if `names_boxes`.
pub fn random_counting_form(seed: Int, size: Size, names_boxes: Bool) -> Form {
  var rng = random.new(seed), made = Form()
  for position in 0..size {
    var question = if position is 1 | 3 { boxes(rng.between(1, 4)) } else { yes_no() }
    question.name = "q{position}"
    question.is_required = rng.chance(0.7)
    if position > 0 and rng.chance(0.7) {
      question.relevance = random_counting(edit rng, made.questions, 2, names_boxes)
    }

    made.add(question)
  }

  made
}

fn random_counting(
  edit rng: random.Rng,
  earlier: [Question],
  depth: Int,
  names_boxes: Bool,
) -> Condition {
  if depth > 0 and rng.chance(0.5) {
    left = random_counting(edit rng, earlier, depth - 1, names_boxes)
    right = random_counting(edit rng, earlier, depth - 1, names_boxes)
    return if rng.chance(0.5) { :both(left, right) } else { :either(left, right) }
  }

  (question, count) = (rng.below(earlier.size), rng.between(-1, 5))
  kind = earlier[question].kind
  fact: Condition = if kind is :select_one(_) or (names_boxes and rng.chance(0.4)) {
    ticked(question, rng.below(kind.choices().size))
  } else {
    match rng.below(7) {
      0 | 1 => ticks(question, low: count)
      2 | 3 => ticks(question, high: count)
      4 | 5 => ticks(question, count, count)
      else => :fact(question, Test { property: :answered })
    }
  }

  if rng.chance(0.7) { fact } else { fact.negated() }
}

pub fn item(relevance: Condition = :constant(true)) -> Question {
  Question { name: "r", kind: :note, relevance }
}

// Like `random_form`, but some of its questions are the items of repeats.
pub fn random_form_with_repeats(seed: Int, size: Size) -> Form {
  var rng = random.new(seed), made = Form()
  for position in 0..size {
    question = random_question(edit rng, "q{position}", made.questions)
    if rng.chance(0.6) {
      made.add(question)
      continue
    }

    count: Count = match made.questions.find_last_where(earlier => earlier.kind is :integer) {
      some(counted) if rng.chance(0.8) => :answer_to(counted)
      else => if rng.chance(0.5) { :exactly(rng.between(1, 3)) } else { :as_needed }
    }

    note = Question { ..question, kind: :note }

    // These are what a condition in the repeat sees, by their positions.
    copy_number = Question { name: "position(..)", kind: :integer }
    var seen = made.questions + [note, copy_number]
    for index in 0..rng.between(1, 3) {
      seen.push(random_question(edit rng, "q{position}_{index}", seen))
    }

    made.add_repeat(note, count, seen.split_off(position + 2))
  }

  made
}

fn random_answers(edit rng: random.Rng, questions: [Question]) -> List<Answer> {
  questions.map(question => {
    possible = possible_answers(question)
    possible[rng.below(possible.size)]
  })
}

// It has answers for every question, and for as many copies as a count can ask for.
pub fn random_household(edit rng: random.Rng, digital: Form) -> Household {
  answers = random_answers(edit rng, digital.questions)
  copies = digital.repeats.map(repeat => {
    offered = if repeat.count is :as_needed { rng.below(4) } else { 4 }
    List.filled_by(offered, _ => random_answers(edit rng, repeat.questions))
  })

  Household { answers, copies }
}

fn random_kind(edit rng: random.Rng) -> Kind {
  match rng.below(12) {
    0 => :note
    1 => :write_in
    2 | 3 => :integer
    4 => :decimal
    5 | 6 => :select_multiple(choices(rng.between(1, 3)))
    else => :select_one(choices(rng.between(1, 3)))
  }
}

fn random_condition(edit rng: random.Rng, earlier: [Question], depth: Int) -> Condition {
  if depth > 0 and rng.chance(0.4) {
    left = random_condition(edit rng, earlier, depth - 1)
    right = random_condition(edit rng, earlier, depth - 1)
    return if rng.chance(0.5) { :both(left, right) } else { :either(left, right) }
  }

  question = rng.below(earlier.size)
  property = random_property(edit rng, earlier[question].kind)
  :fact(question, Test { property, expected: rng.chance(0.7) })
}

fn random_property(edit rng: random.Rng, kind: Kind) -> Property {
  if rng.chance(0.15) { return :answered }
  match kind {
    :note | :write_in => :answered
    :select_one(options) | :select_multiple(options) => :ticked(rng.below(options.size))
    :integer | :decimal => {
      number = rng.between(1, 3)
      match rng.below(3) {
        0 => :between(Int.min_value(), number)
        1 => :between(number, Int.max_value())
        else => :between(number, number)
      }
    }
  }
}

pub fn possible_answers(question: Question) -> List<Answer> {
  var answers = List<Answer>()
  match question.kind {
    :note => return [:blank]
    :write_in => answers.push(:written)
    :integer | :decimal => for number in 0..=4 { answers.push(:number(number)) }
    :select_one(options) => for choice in 0..options.size { answers.push(:choice(choice)) }
    :select_multiple(options) => for bits in 1..(1 << options.size) {
      var chosen = List<Size>()
      for choice in 0..options.size {
        if (bits >> choice) & 1 == 1 { chosen.push(choice) }
      }

      answers.push(:choices(chosen))
    }
  }

  if not question.is_required { answers.push(:blank) }
  answers
}

// Lists the answers of every interview that a tablet could record.
pub fn every_recording(digital: Form) -> List<List<Answer>> {
  var recordings: List<List<Answer>> = [[]]
  for question in digital.questions {
    recordings = recordings.flat_map(recorded => {
      answers: List<Answer> = if question.relevance.holds(recorded) {
        possible_answers(question)
      } else {
        [:blank]
      }

      answers.map(answer => recorded + [answer])
    })
  }

  recordings
}
