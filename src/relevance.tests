import ./condition { Test }
import ./small_forms { ticked, yes_no }

fn parsed(text: Str) -> Parsed {
  questions = [yes_no(), yes_no(), yes_no(), Question { name: "age", kind: :integer }]
  names: Map<Text, Named> = Map.of_pairs([
    ("a", :question(0)),
    ("b", :question(1)),
    ("c", :question(2)),
    ("age", :question(3)),
    ("total", :unseen),
  ])
  parse(text, Scope { questions, names })
}

fn meaning(text: Str) -> Condition { parsed(text).condition }

fn refusal(text: Str) -> Text {
  _ = parsed(text) catch e { return e.reason }
  "accepted"
}

test "and binds more tightly than or" {
  (a, b, c) = (ticked(0, 0), ticked(1, 0), ticked(2, 0))
  expect meaning(`${a} = 'c0' or ${b} = 'c0' and ${c} = 'c0'`) == :either(a, :both(b, c))
  expect meaning(`(${a}='c0' or${b}='c0')and ${c}='c0'`) == :both(:either(a, b), c)
  expect meaning(`not(${a} = 'c0' or ${b} != 'c0')`) == :both(a.negated(), b)
}

test "a value may be spelled in several ways, and stand on either side" {
  expect meaning(each(`${a} = "c1"`, `${a} = ‘c1’`, `'c1' = ${a}`, `selected( ${a} , 'c1' )`))
    == ticked(0, 1)
  expect meaning(each(`${age} > -3`, `-3 < ${age}`, `${age}>='-2'`, `-2.5<=${age}`))
    == :fact(3, Test { property: :between(-2, Int.max_value()) })
}

test "no condition is the same as true()" {
  expect meaning(each("", " ", "true()", "not(false())")) == :constant(true)
}

test "a value that matches no answer gets a warning" {
  expect parsed(`${a} != 'yse'`)
    == Parsed { condition: :constant(true), warnings: ["no answer to q matches 'yse'"] }
}

test "a refusal says what's wrong" {
  expect refusal(`${later} = 1`) == "there's no question called later before this row"
  expect refusal(`${total} = 1`) == "total isn't a question, so an interviewer can't look it up"
  expect refusal(`${a} = ${b}`) == "a comparison has to be between a question and a value"
  expect refusal(`count-selected(${a}) > 1`) == "the function count-selected() isn't supported"
  expect refusal(`selected('c0', ${a})`) == "selected() takes a question and then a value"
  expect refusal(`${age} + 1 > 2`) == `expected =, !=, <, <=, > or >= at "+ 1 > 2"`
  expect refusal(`${age} > 2 div 3`) == `expected "and" or "or" at "div 3"`
  expect refusal(`${age} > 5-3`) == "'5-3' isn't a number"
  expect refusal(`${a} = yes`) == `expected ${question}, a quoted value or a number at "yes"`
  expect refusal(`age > 1`) == `write ${age} to mention a question`
  expect refusal(`${a} = 'c0`) == "expected ' at the end"
  expect refusal(`(${a} = 'c0'`) == "expected ) at the end"
  expect refusal("(".repeat(1000)) == "the parentheses are nested too deeply"
}

const pieces: List<Text> = [
  `${a}`,
  `${age}`,
  `${`,
  "=",
  "!=",
  "<",
  "'c0'",
  "'",
  "1",
  "-",
  " and ",
  " or ",
  "not(",
  "(",
  ")",
  "selected(",
  ",",
  "é",
]

test "any text is parsed or refused" (picks: List<u8>) {
  _ = refusal(picks.map(pick => pieces[Int(pick) % pieces.size]).join(""))
}
