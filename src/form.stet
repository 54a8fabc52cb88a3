// The digital form, and how a tablet goes through it.
import big { Nat }
import ./condition { Answer, Condition, answer_at }

// `name` is what a tablet stores, so its quotes are straight.
pub data Choice { name: Text, label: Text }
pub type Choices = List<Choice> where it.size > 0

pub type Kind =
  | note      // It's read out, and has no answer.
  | write_in  // Text, a date or anything else that's written down as it's given.
  | integer
  | decimal
  | select_one(Choices)
  | select_multiple(Choices)

pub data Question {
  name: Text,
  kind: Kind,
  is_required: Bool = false,
  relevance: Condition = :constant(true),  // This includes the conditions of its groups.
  label: Text = "",
  hint: Text = "",
  most_ticks: Nat? = none,    // This is only printed. An answer with more still has a route.
  headings: List<Text> = [],  // The titles of the groups that begin here.
  ongoing_groups: Size = 0,   // How many titled groups hold both this question and the one before.
}

// The most copies that a fixed count or a sample interview can ask for. The pages have no limit.
pub const max_copies = 500

// How many copies of a repeat's questions are asked.
pub type Count = answer_to(question: Size) | exactly(Size) | as_needed

// `item` is the position of the note that stands for the repeat among the form's own questions.
pub data Repeat {
  item: Size,
  count: Count,
  questions: List<Question> = [],  // Their conditions leave out the item's.
  // The calculations that stand for the copy's number, each with how many questions are above it.
  aliases: Map<Text, Size> = Map(),
}

// A repeat's conditions name what they test by position, as any others do. The positions run
// through the form's own questions as far as the item, then the copy's number, and then the
// questions of the same copy.
pub fn Repeat.copy_number_position(self) -> Int { @item + 1 }
pub fn Repeat.first_position(self) -> Int { @copy_number_position() + 1 }

// `questions` has those that are outside every repeat.
pub type Form {
  pub readonly questions: List<Question> = [],
  pub readonly repeats: List<Repeat> = [],
}
  claim is_in_order(@questions, 0)
  claim every repeat in @repeats { repeat.item < @questions.size and repeat.is_in_order() }

// Says whether each question only depends on those before it, if the first is at this position.
pub spec fn is_in_order(questions: [Question], first: Int) -> Bool {
  every index, question in questions { question.relevance.is_before(first + index) }
}

pub spec fn Repeat.is_in_order(self) -> Bool {
  is_in_order(@questions, @first_position())
    and if @count is :answer_to(question) { question < @item }
}

// What an interview leaves behind: the questions that were asked, in order, and an answer for each
// of the form's questions, which is blank if it was skipped.
pub data Interview { asked: List<Size> = [], recorded: List<Answer> = [] }

// What a household would say to each of the form's own questions, and on each copy of each repeat.
// A repeat with no count of its own needs as many copies as it has here.
pub data Household { answers: List<Answer>, copies: List<List<List<Answer>>> = [] }

// What a visit to a household leaves behind. Each repeat's copies are asked in turn, at its item.
pub data Visit { main: Interview, copies: List<List<Interview>> }

pub fn Form.new() -> Form { Form {} }

pub fn Form.add(edit self, take question: Question) {
  require question.relevance.looks_before(@questions.size)

  @questions.push(question)
}

// Adds a repeat, with the note that stands for it.
pub fn Form.add_repeat(
  edit self,
  take item: Question,
  count: Count,
  take questions: List<Question>,
  take aliases: Map<Text, Size> = Map(),
) {
  require if count is :answer_to(question) { question < @questions.size }
  require every index, question in questions {
    question.relevance.looks_before(
      Repeat { item: @questions.size, count }.first_position() + index
    )
  }

  repeat = Repeat { item: @questions.size, count, questions, aliases }
  @add(item)  // allow(slow-guard): it's one more walk of the item's condition.
  @repeats.push(repeat)
}

// Returns the number of copies, in an interview that reaches the repeat. `wanted` is how many the
// household would have if nothing else said.
pub fn Count.copies(self, recorded: [Answer], wanted: Int) -> Int {
  claim result == @of(recorded, wanted)

  match self {
    :answer_to(question) => if recorded[question] is :number(number) and number >= 1 {
      number
    } else {
      0
    }
    :exactly(number) => number
    :as_needed => wanted
  }
}

// `recorded` has the answers to the form's own questions.
pub fn Form.copies_needed(self, repeat: Repeat, recorded: [Answer], wanted: Int) -> Int {
  if @questions[repeat.item].relevance.holds(recorded) {
    repeat.count.copies(recorded, wanted)
  } else {
    0
  }
}

pub fn Kind.choices(self) -> [Choice] {
  match self {
    :select_one(choices) | :select_multiple(choices) => choices
    :note | :write_in | :integer | :decimal => []
  }
}

pub fn Question.may_be_blank(self) -> Bool { not @is_required or @kind is :note }

// Returns whether a tablet would take this answer.
pub fn Question.accepts(self, answer: Answer) -> Bool {
  match answer {
    :blank => @may_be_blank()
    :written => @kind is :write_in
    :number(_) => @kind is :integer | :decimal
    :choice(chosen) => @kind is :select_one(choices) and chosen < choices.size
    :choices(chosen) => @kind is :select_multiple(choices)
      and 0 < chosen.size <= choices.size
      and chosen.all(c => c < choices.size)
  }
}

// Says whether this answer has to have a route of its own. The page only has a line for whatever
// is left over under a select_multiple. Under any other question, that line is for a blank.
pub spec fn Question.needs_case(self, answer: Answer) -> Bool {
  @accepts(answer) and answer is not :blank and @kind is not :select_multiple(_)
}

pub spec fn is_asked(questions: [Question], recorded: [Answer], position: Int) -> Bool {
  0 <= position < questions.size and questions[position].relevance.is_true(recorded)
}

// Says whether a question has the same conditions as the one before it.
pub spec fn is_like_previous(questions: [Question], position: Int) -> Bool {
  0 < position < questions.size
    and questions[position].relevance.is_same_as(questions[position - 1].relevance)
}

pub proof fn is_asked_like_previous(questions: [Question], position: Int) {
  require is_like_previous(questions, position)
  claim every recorded: [Answer] {
    is_asked(questions, recorded, position) == is_asked(questions, recorded, position - 1)
  } by {
    questions[position].relevance.agrees_with_same(questions[position - 1].relevance, recorded)
  }
}

// Says whether a tablet could record these answers.
pub spec fn is_recordable(questions: [Question], recorded: [Answer]) -> Bool {
  recorded.size == questions.size and every position in 0..questions.size {
    if is_asked(questions, recorded, position) {
      questions[position].accepts(recorded[position])
    } else {
      recorded[position] == :blank
    }
  }
}

// Says whether a tablet could record these answers, in an interview that comes to the page which
// begins at `first`. Every interview comes to the main page, and another only if it asks that
// question.
pub spec fn comes_to(questions: [Question], recorded: [Answer], first: Int) -> Bool {
  is_recordable(questions, recorded) and (first == 0 or is_asked(questions, recorded, first))
}

// Says whether `recorded` has the respondent's answer to each of a page's questions that applies,
// and no other. `full` is what the conditions see, and also has the answers from before that page.
pub spec fn is_filled_from(
  questions: [Question],
  full: [Answer],
  recorded: [Answer],
  answers: [Answer],
) -> Bool {
  recorded.size <= answers.size and every position in 0..recorded.size {
    recorded[position]
      == if is_asked(questions, full, position) { answers[position] } else { :blank }
  }
}

// Lists the questions before `end` that apply, in the form's order.
pub spec fn asked_before(questions: [Question], recorded: [Answer], end: Int) -> [Int] {
  range_list(0, end).filter(position => is_asked(questions, recorded, position))
}

pub proof fn is_listed_if_asked(questions: [Question], recorded: [Answer], position: Int) {
  claim asked_before(questions, recorded, questions.size).has(position)
    == is_asked(questions, recorded, position)

  prove if 0 <= position < questions.size { range_list(0, questions.size)[position] == position }
}

// Says whether this is what a tablet records of a page's questions, after the `earlier` answers.
pub spec fn Interview.is_of(
  self,
  questions: [Question],
  answers: [Answer],
  earlier: [Answer],
) -> Bool {
  @recorded.size == questions.size
    and is_filled_from(questions, earlier + @recorded, @recorded, answers)
    and @asked == asked_before(questions, earlier + @recorded, questions.size)
}

pub spec fn Interview.is_accepted(self, questions: [Question]) -> Bool {
  every position in @asked {
    position < questions.size
      and position < @recorded.size
      and questions[position].accepts(@recorded[position])
  }
}

// Says whether this is what a tablet records of the household.
pub spec fn Visit.is_of(self, digital: Form, household: Household) -> Bool {
  @main.is_of(digital.questions, household.answers, [])
    and @copies.size == digital.repeats.size
    and household.copies.size == digital.repeats.size
    and every index, repeat in digital.repeats {
      are_copies_of(@copies[index], digital, repeat, household.copies[index], @main.recorded)
    }
}

// Says whether these are the copies that a tablet fills in, if `recorded` has the form's own
// answers.
pub spec fn are_copies_of(
  copies: [Interview],
  digital: Form,
  repeat: Repeat,
  offered: [List<Answer>],
  recorded: [Answer],
) -> Bool {
  repeat.item < recorded.size
    and copies.size <= offered.size
    and copies.size
      == (if is_asked(digital.questions, recorded, repeat.item) {
        repeat.count.of(recorded, offered.size)
      } else {
        0
      })
    and every made, filled in copies {
      filled.is_of(
        repeat.questions,
        offered[made],
        recorded[..repeat.item + 1] + [:number(made + 1)],
      )
    }
}

pub spec fn Count.of(self, recorded: [Answer], wanted: Int) -> Int {
  match self {
    :answer_to(question) => if answer_at(recorded, question) is :number(number) {
      max(number, 0)
    } else {
      0
    }
    :exactly(number) => number
    :as_needed => wanted
  }
}

// Says whether a tablet would take every answer that was given, on every copy.
pub spec fn Visit.is_accepted(self, digital: Form) -> Bool {
  @main.is_accepted(digital.questions)
    and @copies.size == digital.repeats.size
    and every index, repeat in digital.repeats {
      every filled in @copies[index] { filled.is_accepted(repeat.questions) }
    }
}

// Goes through the form's own questions as a tablet does. `answers` has what the respondent would
// say to each. Later conditions see a skipped question as blank, whatever would have been said.
pub fn Form.interview(self, answers: [Answer]) -> Interview {
  require answers.size == @questions.size
  claim result.recorded.size == @questions.size
    and is_filled_from(@questions, result.recorded, result.recorded, answers)
  claim result.asked == asked_before(@questions, result.recorded, @questions.size)

  ask(@questions, answers, earlier: [])
}

// Conducts a whole visit as a tablet does. The household has to have answers for each copy that it
// needs.
pub fn Form.visit(self, household: Household) -> Visit {
  require household.copies.size == @repeats.size
  claim result.is_of(self, household)

  main = @interview(household.answers)
  var copies = List<List<Interview>>()
  for index, repeat in @repeats {
    copies.push(@ask_copies(repeat, household.copies[index], main.recorded))
  }

  Visit { main, copies }
}

fn Form.ask_copies(
  self,
  repeat: Repeat,
  offered: [List<Answer>],
  recorded: [Answer],
) -> List<Interview> {
  proved require repeat.is_in_order()
  claim are_copies_of(result, self, repeat, offered, recorded)

  earlier = recorded[..repeat.item + 1]
  var copies = List<Interview>()
  for made, answers in offered[..@copies_needed(repeat, recorded, offered.size)] {
    copies.push(ask(repeat.questions, answers, earlier, unasked: [:number(made + 1)]))
  }

  copies
}

// Goes through the form's own questions, or one copy's. The conditions of a copy's also see the
// `earlier` answers, and then its number, which a tablet knows `unasked`.
fn ask(
  questions: [Question],
  answers: [Answer],
  earlier: [Answer],
  unasked: [Answer] = [],
) -> Interview {
  require answers.size == questions.size
  proved require is_in_order(questions, earlier.size + unasked.size)
  claim result.is_of(questions, answers, earlier + unasked)

  // Joining `unasked` to `earlier` instead would copy the main page's answers for every repeat.
  var asked = List<Size>(), known = List<Answer>()
  known.reserve(unasked.size + questions.size)
  known.extend(unasked)
  spec before = earlier + unasked
  for position, question in questions {
    invariant known.size == unasked.size + position and unasked.is_prefix_of(known)
    invariant every longer: [Answer] {
      if known[unasked.size..].is_prefix_of(longer) {
        asked == asked_before(questions, before + longer, position) and every done in 0..position {
          known[unasked.size + done]
            == if is_asked(questions, before + longer, done) { answers[done] } else { :blank }
        }
      }
    }

    prove every longer: [Answer] {
      if known[unasked.size..].is_prefix_of(longer) {
        is_asked(questions, before + longer, position)
          == question.relevance.is_true(earlier + known)
      }
    }

    if question.relevance.holds(known, earlier) {
      asked.push(position)
      known.push(answers[position])
    } else {
      known.push(:blank)
    }
  }

  known.remove_range(0, unasked.size)
  Interview { asked, recorded: known }
}
