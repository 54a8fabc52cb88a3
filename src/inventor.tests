import ./condition { Test }
import ./form { Count }
import ./small_forms {
  at_least, boxes, form_of, household_size, item, random_counting_form, random_form,
  random_form_with_repeats, ticked, ticks, yes_no,
}

test "a tablet takes every answer that's made up" (seed: Int) {
  digital = each(random_form(seed, 12), random_counting_form(seed, 12, names_boxes: true))
  var inventor = Inventor(digital, seed)
  for position, answer in inventor.next().answers {
    expect digital.questions[position].accepts(answer)
    if answer is :choices(chosen) { expect Set.of(chosen).size == chosen.size }
  }
}

test "made-up numbers fall on both sides of each edge" {
  digital = form_of([
    Question { ..yes_no(), kind: :integer },
    yes_no(:fact(0, Test { property: :between(15, 49) })),
  ])
  var inventor = Inventor(digital, 1), seen = Set<Answer>()
  for _ in 0..100 { seen.add(inventor.next().answers[0]) }
  expect seen == Set.of([0, 14, 15, 49, 50].map(age => Answer.number(age)))
}

test "a made-up household has just the copies that it needs, and a tablet takes them" (seed: Int) {
  digital = random_form_with_repeats(seed, 8)
  var inventor = Inventor(digital, seed)
  household = inventor.next()
  visit = digital.visit(household)
  for index, copies in household.copies {
    expect copies.size == visit.copies[index].size
    for answers in copies {
      expect answers.size == digital.repeats[index].questions.size
      for position, answer in answers {
        expect digital.repeats[index].questions[position].accepts(answer)
      }
    }
  }
}

fn made_up(digital: Form, seed: Int, count: Size) -> List<Household> {
  var inventor = Inventor(digital, seed), households = List<Household>()
  for _ in 0..count { households.push(inventor.next()) }
  households
}

test "the first made-up households have no copies, one and several" (seed: Int) {
  var digital = form_of([household_size, yes_no(), yes_no(ticked(1, 0))])
  digital.add_repeat(item(ticked(2, 0)), each(Count.answer_to(0), Count.as_needed), [yes_no()])
  expect made_up(digital, seed, 3).map(made => min(made.copies[0].size, 2)).sorted() == [0, 1, 2]
}

test "a made-up count only passes 500 where its repeat is skipped" {
  var digital = form_of([household_size, yes_no(), household_size])
  digital.add_repeat(item(at_least(0, 1000).negated()), :answer_to(2), [yes_no()])
  digital.add_repeat(item(ticked(1, 0)), :answer_to(0), [yes_no(at_least(2, 501))])
  households = made_up(digital, 1, 300)
  for made in households {
    expect digital.visit(made).copies.all(copies => copies.size <= 500)
  }

  expect households.any(made => made.answers[0] == :number(1000))
}

test "made-up numbers fall on both sides of the edges that only a sheet has" {
  var digital = form_of([household_size, household_size])
  count = each(Count.answer_to(0), Count.as_needed)
  digital.add_repeat(item(), count, [yes_no(at_least(1, 65)), yes_no(at_least(3, 12))])
  households = made_up(digital, 1, 200)
  expect Set.of(households.map(made => made.answers[1]))
    == Set.of([:blank, :number(0), :number(64), :number(65)])
  expect Set.of(households.map(made => made.copies[0].size)) == Set.of([0, 1, 2, 3, 11, 12])
}

test "made-up ticks fall on both sides of each edge, even in a long list or for a sheet" {
  var digital = form_of([boxes(500), yes_no(ticks(0, high: 1))])
  digital.add_repeat(item(), :exactly(1), [
    yes_no(ticks(0, low: 500)),
    boxes(500),
    yes_no(ticks(5, 7, 7)),
  ])
  households = made_up(digital, 1, 100)
  expect Set.of(households.map(made => made.answers[0].tick_count())).has(each(1, 2, 499, 500))
  expect Set.of(households.map(made => made.copies[0][0][1].tick_count())).has(each(6, 7, 8))
}
