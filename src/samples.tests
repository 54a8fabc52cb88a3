import ./condition { Condition, Test }
import ./form { Count }
import ./small_forms {
  choices, form_of, item, random_form, random_form_with_repeats, ticked, yes_no,
}

fn read_row(cells: Str) -> List<Answer> {
  digital = form_of([
    Question { ..yes_no(), name: "one" },
    Question { name: "count", kind: :integer, is_required: true, relevance: ticked(0, 0) },
    Question { name: "size", kind: :decimal },
    Question { name: "many", kind: :select_multiple(choices(3)) },
    Question { name: "words", kind: :write_in },
  ])
  var rows = sheet.open("s", "one,count,size,many,words,_id\n{cells},7")
  found = columns(digital, rows)
  if not rows.next() { panic("there's a row") }
  read(digital, rows, found)
}

fn refusal(cells: Str) -> Text {
  _ = read_row(cells) catch e { return e.reason }
  "accepted"
}

test "a row has an answer of each kind" {
  expect read_row("c0,-3,0.5,c2 c0,hello")
    == [:choice(0), :number(-3), :number(1_000_000), :choices([2, 0]), :written]
  expect read_row("c1,,,,") == [:choice(1), :blank, :blank, :blank, :blank]
}

test "a row that a tablet couldn't have recorded is refused" {
  expect refusal("c0,,,,") == "count is asked and required, but has no answer"
  expect refusal("c2,,,,") == `one takes the name of one of its choices, not "c2"`
  expect refusal("c0,1.5,,,") == `count takes a whole number, not "1.5"`
  expect refusal("c1,,big,,").starts_with("size takes a number")
  expect refusal("c1,,,c0 c9,").starts_with("many takes names of its choices")
}

test "a tablet takes every answer that's made up" (seed: Int) {
  digital = random_form(seed, 12)
  var inventor = Inventor(digital, seed)
  for position, answer in inventor.next().answers {
    expect digital.questions[position].accepts(answer)
  }
}

test "made-up numbers fall on both sides of each edge" {
  digital = form_of([
    Question { ..yes_no(), kind: :integer },
    yes_no(:fact(0, Test { property: :between(15, 49) })),
  ])
  var inventor = Inventor(digital, 1), seen = Set<Answer>()
  for _ in 0..100 { seen.add(inventor.next().answers[0]) }
  expect seen == Set.of([0, 14, 15, 49, 50].map(age => Answer.number(age)))
}

test "a made-up household has just the copies that it needs, and a tablet takes them" (seed: Int) {
  digital = random_form_with_repeats(seed, 8)
  var inventor = Inventor(digital, seed)
  household = inventor.next()
  visit = digital.visit(household)
  for index, copies in household.copies {
    expect copies.size == visit.copies[index].size
    for made, answers in copies {
      expect answers[0] == :number(made + 1)
      for position, answer in answers {
        expect digital.repeats[index].questions[position].accepts(answer)
      }
    }
  }
}

fn at_least(question: Size, low: Int) -> Condition {
  :fact(question, Test { property: :between(low, Int.max_value()) })
}

const size = Question { name: "size", kind: :integer }

fn made_up(digital: Form, seed: Int, count: Size) -> List<Household> {
  var inventor = Inventor(digital, seed), households = List<Household>()
  for _ in 0..count { households.push(inventor.next()) }
  households
}

test "the first made-up households have no copies, one and several" (seed: Int) {
  var digital = form_of([size, yes_no(), yes_no(ticked(1, 0))])
  digital.add_repeat(item(ticked(2, 0)), each(Count.answer_to(0), Count.as_needed), [yes_no()])
  expect made_up(digital, seed, 3).map(made => min(made.copies[0].size, 2)).sorted() == [0, 1, 2]
}

test "a made-up count only passes 500 where its repeat is skipped" {
  var digital = form_of([size, yes_no(), size])
  digital.add_repeat(item(at_least(0, 1000).negated()), :answer_to(2), [yes_no()])
  digital.add_repeat(item(ticked(1, 0)), :answer_to(0), [yes_no(at_least(2, 501))])
  households = made_up(digital, 1, 300)
  for made in households {
    expect digital.visit(made).copies.all(copies => copies.size <= 500)
  }

  expect households.any(made => made.answers[0] == :number(1000))
}

test "made-up numbers fall on both sides of the edges that only a sheet has" {
  var digital = form_of([size, size])
  count = each(Count.answer_to(0), Count.as_needed)
  digital.add_repeat(item(), count, [yes_no(at_least(1, 65)), yes_no(at_least(3, 12))])
  households = made_up(digital, 1, 200)
  expect Set.of(households.map(made => made.answers[1]))
    == Set.of([:blank, :number(0), :number(64), :number(65)])
  expect Set.of(households.map(made => made.copies[0].size)) == Set.of([0, 1, 2, 3, 11, 12])
}
