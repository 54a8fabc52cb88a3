import ./condition { Test }
import ./small_forms { choices, form_of, random_form, ticked, yes_no }

fn read_row(cells: Str) -> List<Answer> {
  digital = form_of([
    Question { ..yes_no(), name: "one" },
    Question { name: "count", kind: :integer, is_required: true, relevance: ticked(0, 0) },
    Question { name: "size", kind: :decimal },
    Question { name: "many", kind: :select_multiple(choices(3)) },
    Question { name: "words", kind: :write_in },
  ])
  var rows = sheet.open("s", "one,count,size,many,words,_id\n{cells},7")
  found = columns(digital, rows)
  if not rows.next() { panic("there's a row") }
  read(digital, rows, found)
}

fn refusal(cells: Str) -> Text {
  _ = read_row(cells) catch e { return e.reason }
  "accepted"
}

test "a row has an answer of each kind" {
  expect read_row("c0,-3,0.5,c2 c0,hello")
    == [:choice(0), :number(-3), :number(1_000_000), :choices([2, 0]), :written]
  expect read_row("c1,,,,") == [:choice(1), :blank, :blank, :blank, :blank]
}

test "a row that a tablet couldn't have recorded is refused" {
  expect refusal("c0,,,,") == "count is asked and required, but has no answer"
  expect refusal("c2,,,,") == `one takes the name of one of its choices, not "c2"`
  expect refusal("c0,1.5,,,") == `count takes a whole number, not "1.5"`
  expect refusal("c1,,big,,").starts_with("size takes a number")
  expect refusal("c1,,,c0 c9,").starts_with("many takes names of its choices")
}

test "a tablet takes every answer that's made up" (seed: Int) {
  digital = random_form(seed, 12)
  var inventor = Inventor(digital, seed)
  for position, answer in inventor.next() { expect digital.questions[position].accepts(answer) }
}

test "made-up numbers fall on both sides of each edge" {
  digital = form_of([
    Question { ..yes_no(), kind: :integer },
    yes_no(:fact(0, Test { property: :between(15, 49) })),
  ])
  var inventor = Inventor(digital, 1), seen = Set<Answer>()
  for _ in 0..100 { seen.add(inventor.next()[0]) }
  expect seen == Set.of([0, 14, 15, 49, 50].map(age => Answer.number(age)))
}
