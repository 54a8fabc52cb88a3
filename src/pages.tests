import random
import ./small_forms {
  at_least, boxes, form_of, household_size, item, random_form, random_form_with_repeats,
  random_household, ticked, yes_no,
}

// Asks two questions of each member, if the household agrees. The second needs a yes to the first.
fn members() -> Form {
  var digital = form_of([yes_no(), household_size])
  digital.add_repeat(item(ticked(0, 0)), :answer_to(1), [yes_no(), yes_no(ticked(4, 0))])
  digital.add(yes_no())
  digital
}

test "each copy is asked by its own answers, as many times as the count says" {
  (consent, count, needed) = each(
    (Answer.choice(0), Answer.number(3), 3),
    (Answer.choice(0), Answer.number(1), 1),
    (Answer.choice(0), Answer.number(0), 0),
    (Answer.choice(0), Answer.number(-2), 0),
    (Answer.choice(0), Answer.blank, 0),
    (Answer.choice(1), Answer.number(3), 0),
  )
  household = Household {
    answers: [consent, count, :blank, :choice(0)],
    copies: [[[:choice(0), :choice(0)], [:choice(1), :choice(0)], [:choice(0), :choice(1)]]],
  }

  on_tablet = members().visit(household)
  asked: List<List<Size>> = [[0, 1], [0], [0, 1]]
  expect on_tablet.copies[0].map(filled => filled.asked) == asked[..needed]
  expect lay_out(members()).visit(household) == on_tablet
}

test "on the tablet and on paper, the copies are numbered from 1" {
  var digital = Form()
  digital.add_repeat(item(), :exactly(3), [yes_no(at_least(1, 2)), yes_no(at_least(1, 3))])
  household = Household { answers: [:blank], copies: [List.filled(3, [:choice(0), :choice(0)])] }
  on_tablet = digital.visit(household)
  expect on_tablet.copies[0].map(filled => filled.asked) == [[], [0], [0, 1]]
  expect lay_out(digital).visit(household) == on_tablet
}

test "sheets number on from the main page, and name their counts by number" {
  var digital = members()
  digital.add_repeat(item(), :as_needed, [yes_no()])
  printed = lay_out(digital)
  expect printed.main.numbers() == [1, 2, 4, 5, 6]
  expect printed.sheets.map(sheet => sheet.page.numbers()) == [[7, 8, 9], [10, 11]]
  expect printed.sheets.map(sheet => sheet.count) == [:answer_to(2), :as_needed]
}

test "what's certain on reaching a sheet needs no checkpoint there" {
  (relevance, is_certain) = each(
    (ticked(0, 0), true),
    (ticked(1, 0), true),
    (at_least(2, 1), true),
    (at_least(2, 2), false),
  )
  var digital = form_of([yes_no(), yes_no(ticked(0, 0)), household_size])
  digital.add_repeat(item(ticked(1, 0)), :answer_to(2), [yes_no(), yes_no(relevance)])
  expect lay_out(digital).sheets[0].page.sections.all(section => section.checkpoint is none)
    == is_certain
}

test "the main page is laid out as if each repeat were a note" (seed: Int) {
  digital = random_form_with_repeats(seed, 8)
  expect lay_out(digital).main == layout.lay_out(form_of(digital.questions))
}

test "pages and tablet agree on a household, however little effort is spent" (seed: Int) {
  var rng = random.new(seed)
  digital = random_form_with_repeats(seed, 8)
  papers = [0, 2, usual_effort].map(effort => lay_out(digital, effort))
  for _ in 0..30 {
    household = random_household(edit rng, digital)
    for printed in papers { expect printed.visit(household) == digital.visit(household) }
  }
}

test "other answers on one copy change nothing on the other pages" (seed: Int) {
  var rng = random.new(seed)
  digital = random_form_with_repeats(seed, 8)
  (printed, household) = (lay_out(digital), random_household(edit rng, digital))
  before = printed.visit(household) else panic("lost")
  for index, filled in before.copies {
    for changed in 0..filled.size {
      var other = copy household
      other.copies[index][changed] =
        random_household(edit rng, digital).copies[index].last() else continue
      var after = printed.visit(other) else panic("lost")
      after.copies[index][changed] = filled[changed]
      expect after == before
    }
  }
}

type Effort = Int where 0 <= it <= 20

test "neighbors with the same conditions need one checkpoint at most, on any page" (
  seed: Int,
  effort: Effort,
) {
  var rng = random.new(seed)
  drawn = random_form(seed, 6).questions
  conditions = drawn[3..].map(question => question.relevance)
  neighbors = drawn.map(question => {
    Question { ..question, relevance: condition.all_of(rng.sample(conditions, conditions.size)) }
  })

  var digital = form_of(drawn + neighbors)
  digital.add_repeat(item(drawn[2].relevance), :as_needed, neighbors)
  printed = lay_out(digital, effort)
  for sections in [printed.main.sections[7..12], printed.sheets[0].page.sections[2..]] {
    expect sections.all(section => section.checkpoint is none)
  }
}

// Asks which kinds of aid are needed and which were received, and then has a group that applies if
// any need is unmet, or else if none is. The seed alone decides what's in and after that group.
fn unmet_needs(seed: Int, kinds: Size) -> (Form, Size) {
  var rng = random.new(seed), digital = Form(), lists = List<Size>()
  for _ in 0..rng.between(2, 3) {
    list = digital.questions.size
    digital.add(Question { ..boxes(kinds), is_required: rng.chance(0.5) })
    if lists.is_empty() or rng.chance(0.5) {
      for kind in 0..kinds { digital.add(yes_no(ticked(list, kind))) }
    }

    lists.push(list)
  }

  is_by_follow_up = rng.chance(0.3)
  unmet = condition.any_of(List.filled_by(kinds, kind => {
    need = if is_by_follow_up { ticked(1 + kind, 0) } else { ticked(0, kind) }
    condition.all_of([need] + lists[1..].map(list => ticked(list, kind).negated()))
  }))

  group = if rng.chance(0.7) { unmet } else { unmet.negated() }
  digital.add(yes_no())
  first = digital.questions.size
  digital.add(yes_no(group))
  for _ in 0..10 {
    next = digital.questions.size
    match rng.below(6) {
      0 => digital.add(yes_no(:both(group, ticked(next - 1, 0))))
      1 => digital.add(yes_no(:both(group, ticked(first, 1))))
      2 => digital.add(yes_no(:both(group, ticked(lists[rng.below(lists.size)], 1))))
      3 => digital.add_repeat(item(group), :as_needed, [yes_no(), yes_no(ticked(first, 0))])
      else => digital.add(yes_no(group))
    }
  }

  digital.add(yes_no(if rng.chance(0.5) { group.negated() } else { :constant(true) }))
  (digital, first)
}

// Lists how far each checkpoint jumps, from the group on. A jump to the end counts as 0.
fn group_checkpoints(seed: Int, kinds: Size) -> List<Int?> {
  (digital, first) = unmet_needs(seed, kinds)
  printed = lay_out(digital)
  sections = printed.main.sections[first..] + printed.sheets.flat_map(sheet => sheet.page.sections)
  sections.map(
    section => section.checkpoint.map(checkpoint => if checkpoint.if_false is :number(to) {
      to - checkpoint.number
    } else {
      0
    })
  )
}

type Kinds = Int where 5 <= it <= 24

test "a group gets the same checkpoints, however many kinds of need it depends on" (
  seed: Int,
  kinds: Kinds,
) {
  expect group_checkpoints(seed, kinds) == group_checkpoints(seed, 4)
}
