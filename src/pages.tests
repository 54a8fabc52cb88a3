import random
import ./form { copy_number }
import ./small_forms { form_of, item, random_form_with_repeats, random_household, ticked, yes_no }

fn at_least(question: Size, low: Int) -> Condition {
  :fact(question, Test { property: :between(low, Int.max_value()) })
}

const size = Question { name: "size", kind: :integer }

// Asks two questions of each member, if the household agrees. The second needs a yes to the first.
fn members() -> Form {
  var digital = form_of([yes_no(), size])
  digital.add_repeat(item(ticked(0, 0)), :answer_to(1), [yes_no(), yes_no(ticked(4, 0))])
  digital.add(yes_no())
  digital
}

test "each copy is asked by its own answers, as many times as the count says" {
  (consent, count, needed) = each(
    (Answer.choice(0), Answer.number(3), 3),
    (Answer.choice(0), Answer.number(1), 1),
    (Answer.choice(0), Answer.number(0), 0),
    (Answer.choice(0), Answer.number(-2), 0),
    (Answer.choice(0), Answer.blank, 0),
    (Answer.choice(1), Answer.number(3), 0),
  )
  household = Household {
    answers: [consent, count, :blank, :choice(0)],
    copies: [
      [
        [:number(1), :choice(0), :choice(0)],
        [:number(2), :choice(1), :choice(0)],
        [:number(3), :choice(0), :choice(1)],
      ],
    ],
  }

  on_tablet = members().visit(household)
  asked: List<List<Size>> = [[0, 1, 2], [0, 1], [0, 1, 2]]
  expect on_tablet.copies[0].map(filled => filled.asked) == asked[..needed]
  expect lay_out(members()).visit(household) == on_tablet
}

test "sheets number on from the main page, and name their counts by number" {
  var digital = members()
  digital.add_repeat(item(), :as_needed, [yes_no()])
  printed = lay_out(digital)
  expect printed.main.numbers() == [1, 2, 4, 5, 6]
  expect printed.rosters.map(roster => roster.page.numbers()) == [[7, 8, 9], [10, 11]]
  expect printed.rosters.map(roster => roster.count) == [:answer_to(2), :as_needed]
}

test "what's certain on reaching a sheet needs no checkpoint there" {
  (relevance, is_certain) = each(
    (ticked(0, 0), true),
    (ticked(1, 0), true),
    (at_least(2, 1), true),
    (at_least(2, 2), false),
  )
  var digital = form_of([yes_no(), yes_no(ticked(0, 0)), size])
  digital.add_repeat(item(ticked(1, 0)), :answer_to(2), [yes_no(), yes_no(relevance)])
  expect lay_out(digital).rosters[0].page.sections.all(section => section.checkpoint is none)
    == is_certain
}

test "the main page is laid out as if each repeat were a note" (seed: Int) {
  digital = random_form_with_repeats(seed, 8)
  expect lay_out(digital).main == layout.lay_out(form_of(digital.questions))
}

test "pages and tablet agree on a household, however little effort is spent" (seed: Int) {
  var rng = random.new(seed)
  digital = random_form_with_repeats(seed, 8)
  papers = [0, 2, usual_effort].map(effort => lay_out(digital, effort))
  for _ in 0..30 {
    household = random_household(edit rng, digital)
    for printed in papers { expect printed.visit(household) == digital.visit(household) }
  }
}

test "other answers on one copy change nothing on the other pages" (seed: Int) {
  var rng = random.new(seed)
  digital = random_form_with_repeats(seed, 8)
  (printed, household) = (lay_out(digital), random_household(edit rng, digital))
  before = printed.visit(household) else panic("lost")
  for index, filled in before.copies {
    for changed in 0..filled.size {
      var other = copy household
      other.copies[index][changed] =
        random_household(edit rng, digital).copies[index].last() else continue
      var after = printed.visit(other) else panic("lost")
      after.copies[index][changed] = filled[changed]
      expect after == before
    }
  }
}
