// The digital form, and how a tablet goes through it.
import ./condition { Answer, Condition }

// `name` is what a tablet stores, so its quotes are straight.
pub data Choice { name: Text, label: Text }
pub type Choices = List<Choice> where it.size > 0

pub type Kind =
  | note      // It's read out, and has no answer.
  | write_in  // Text, a date or anything else that's written down as it's given.
  | integer
  | decimal
  | select_one(Choices)
  | select_multiple(Choices)

pub data Question {
  name: Text,
  kind: Kind,
  is_required: Bool = false,
  relevance: Condition = :constant(true),  // This includes the conditions of its groups.
  label: Text = "",
  hint: Text = "",
  headings: List<Text> = [],  // The titles of the groups that begin here.
  ongoing_groups: Size = 0,   // How many titled groups hold both this question and the one before.
}

pub type Form { pub readonly questions: List<Question> = [] }
  claim every position, question in @questions { question.relevance.is_before(position) }

// What an interview leaves behind: the questions that were asked, in order, and an answer for each
// of the form's questions, which is blank if it was skipped.
pub data Interview { asked: List<Size> = [], sheet: List<Answer> = [] }

pub fn Form.new() -> Form { Form {} }

pub fn Form.add(edit self, take question: Question) {
  require question.relevance.looks_before(@questions.size)

  @questions.push(question)
}

pub fn Kind.choices(self) -> [Choice] {
  match self {
    :select_one(choices) | :select_multiple(choices) => choices
    :note | :write_in | :integer | :decimal => []
  }
}

pub fn Question.may_be_blank(self) -> Bool { not @is_required or @kind is :note }

// Returns whether a tablet would take this answer.
pub fn Question.accepts(self, answer: Answer) -> Bool {
  match answer {
    :blank => @may_be_blank()
    :written => @kind is :write_in
    :number(_) => @kind is :integer | :decimal
    :choice(chosen) => @kind is :select_one(choices) and chosen < choices.size
    :choices(chosen) =>
      @kind is :select_multiple(choices) and chosen.size > 0 and chosen.all(c => c < choices.size)
  }
}

// Says whether this answer has to have a route of its own. The page only has a line for whatever
// is left over under a select_multiple. Under any other question, that line is for a blank.
pub spec fn Question.needs_case(self, answer: Answer) -> Bool {
  @accepts(answer) and answer is not :blank and @kind is not :select_multiple(_)
}

pub spec fn is_asked(questions: [Question], sheet: [Answer], position: Int) -> Bool {
  0 <= position < questions.size and questions[position].relevance.is_true(sheet)
}

// Says whether a tablet could end up with this sheet.
pub spec fn is_recordable(questions: [Question], sheet: [Answer]) -> Bool {
  sheet.size == questions.size and every position in 0..questions.size {
    if is_asked(questions, sheet, position) {
      questions[position].accepts(sheet[position])
    } else {
      sheet[position] == :blank
    }
  }
}

// Says whether a tablet could end up with this sheet, in an interview that comes to the page which
// begins at `first`. Every interview comes to the main page, and another only if it asks that
// question.
pub spec fn comes_to(questions: [Question], sheet: [Answer], first: Int) -> Bool {
  is_recordable(questions, sheet) and (first == 0 or is_asked(questions, sheet, first))
}

// Says whether `sheet` has the respondent's answer to each of a page's questions that applies, and
// no other. `full` is what the conditions see, and also has the answers from before that page.
pub spec fn is_filled_from(
  questions: [Question],
  full: [Answer],
  sheet: [Answer],
  answers: [Answer],
) -> Bool {
  sheet.size <= answers.size and every position in 0..sheet.size {
    sheet[position] == if is_asked(questions, full, position) { answers[position] } else { :blank }
  }
}

// Lists the questions before `end` that apply, in the form's order.
pub spec fn asked_before(questions: [Question], sheet: [Answer], end: Int) -> [Int] {
  range_list(0, end).filter(position => is_asked(questions, sheet, position))
}

// Conducts an interview as a tablet does. `answers` has what the respondent would say to each
// question. Later conditions see a skipped question as blank, whatever would have been said.
pub fn Form.interview(self, answers: [Answer]) -> Interview {
  require answers.size == @questions.size
  claim result.sheet.size == @questions.size
    and is_filled_from(@questions, result.sheet, result.sheet, answers)
  claim result.asked == asked_before(@questions, result.sheet, @questions.size)

  var asked = List<Size>(), sheet = List<Answer>()
  for position, question in @questions {
    invariant sheet.size == position
    invariant every longer: [Answer] {
      if sheet.is_prefix_of(longer) {
        asked == asked_before(@questions, longer, position) and every done in 0..position {
          sheet[done] == if is_asked(@questions, longer, done) { answers[done] } else { :blank }
        }
      }
    }

    if question.relevance.holds(sheet) {
      asked.push(position)
      sheet.push(answers[position])
    } else {
      sheet.push(:blank)
    }
  }

  Interview { asked, sheet }
}
