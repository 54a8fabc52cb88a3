// Lays out the whole questionnaire: its main page, and a sheet to copy for each repeat.
import ./condition { Answer, Condition, Test }
import ./diagram { usual_effort }
import ./form { Count, Form, Household, Interview, Question, Repeat, Visit }
import ./layout { Layout }

// A repeat's sheet. `item` is the position of the section on the main page that sends for it, and
// `count` names a question by its printed number.
pub data Roster { item: Size, count: Count, page: Layout }

pub data Pages { main: Layout, rosters: List<Roster> }

pub fn lay_out(digital: Form, effort: Size = usual_effort) -> Pages {
  main = layout.lay_out(digital, effort)
  numbers = main.numbers()
  var rosters = List<Roster>(), last = main.last_number()
  for repeat in digital.repeats {
    page = layout.lay_out(one_copy(digital, repeat), effort, numbers[..repeat.item + 1], last)
    last = page.last_number()
    count: Count = if repeat.count is :answer_to(question) {
      :answer_to(numbers[question])
    } else {
      repeat.count
    }

    rosters.push(Roster { item: repeat.item, count, page })
  }

  Pages { main, rosters }
}

// Returns a form with no repeats, which has the questions as far as this one's item and then those
// of a single copy. Whatever is certain when there's a copy becomes part of their conditions.
fn one_copy(digital: Form, repeat: Repeat) -> Form {
  has_copy = condition.both(digital.questions[repeat.item].relevance, at_least_one(repeat.count))
  var flat = Form()
  for question in digital.questions[..repeat.item + 1] { flat.add(question) }
  for question in repeat.questions {
    flat.add(Question { ..question, relevance: condition.both(has_copy, question.relevance) })
  }

  flat
}

fn at_least_one(count: Count) -> Condition {
  :answer_to(question) = count else return :constant(true)
  :fact(question, Test { property: :between(1, Int.max_value()) })
}

// Conducts a visit by the pages alone, with a clean copy of a sheet each time. Returns none if the
// interviewer gets lost, or is sent for a copy that the household has no answers for.
pub fn Pages.visit(self, household: Household) -> Visit? {
  require household.copies.size == @rosters.size

  main = try @main.interview(household.answers)
  if @rosters.is_empty() { return Visit { main, copies: [] } }

  (marks, reached) =
    (@main.marks(main.sheet, @rosters[@rosters.size - 1].page.after), Set.of(main.asked))
  var copies = List<List<Interview>>()
  for index, roster in @rosters {
    offered = household.copies[index]
    needed = if reached.has(roster.item) { roster.count.copies(marks, offered.size) } else { 0 }
    var filled = List<Interview>()
    for made in 0..needed {
      filled.push(try roster.page.interview(try offered.get(made), marks[..roster.page.after + 1]))
    }

    copies.push(filled)
  }

  Visit { main, copies }
}
