import ./condition { Test }
import ./small_forms { boxes, ticked, ticks, yes_no }

fn parsed(text: Str) -> Parsed {
  questions = [yes_no(), yes_no(), yes_no(), Question { name: "age", kind: :integer }, boxes(4)]
  names: Map<Text, Named> = Map.of_pairs([
    ("a", :question(0)),
    ("b", :question(1)),
    ("c", :question(2)),
    ("age", :question(3)),
    ("list", :question(4)),
    ("total", :unseen),
  ])
  parse(text, Scope { questions, names })
}

fn meaning(text: Str) -> Condition { parsed(text).condition }

fn refusal(text: Str) -> Text {
  _ = parsed(text) catch e { return e.reason }
  "accepted"
}

test "and binds more tightly than or" {
  (a, b, c) = (ticked(0, 0), ticked(1, 0), ticked(2, 0))
  expect meaning(`${a} = 'c0' or ${b} = 'c0' and ${c} = 'c0'`) == :either(a, :both(b, c))
  expect meaning(`(${a}='c0' or${b}='c0')and ${c}='c0'`) == :both(:either(a, b), c)
  expect meaning(`not(${a} = 'c0' or ${b} != 'c0')`) == :both(a.negated(), b)
}

test "a value may be spelled in several ways, and stand on either side" {
  expect meaning(each(`${a} = "c1"`, `${a} = ‘c1’`, `'c1' = ${a}`, `selected( ${a} , 'c1' )`))
    == ticked(0, 1)
  expect meaning(each(`${age} > -3`, `-3 < ${age}`, `${age}>='-2'`, `-2.5<=${age}`))
    == :fact(3, Test { property: :between(-2, Int.max_value()) })
}

test "no condition is the same as true()" {
  expect meaning(each("", " ", "true()", "not(false())")) == :constant(true)
}

test "a value that matches no answer gets a warning" {
  expect parsed(`${a} != 'yse'`)
    == Parsed { condition: :constant(true), warnings: ["no answer to q matches 'yse'"] }
}

test "a refusal says what's wrong" {
  expect refusal(`${later} = 1`) == "there's no question called later before this row"
  expect refusal(`${total} = 1`) == "total isn't a question, so an interviewer can't look it up"
  expect refusal(`${a} = ${b}`) == "a comparison has to be between a question and a value"
  expect refusal(`string-length(${a}) > 1`) == "the function string-length() isn't supported"
  expect refusal(`selected('c0', ${a})`) == "selected() takes a question and then a value"
  expect refusal(`${age} + 1 > 2`) == `expected =, !=, <, <=, > or >= at "+ 1 > 2"`
  expect refusal(`${age} > 2 div 3`) == `expected "and" or "or" at "div 3"`
  expect refusal(`${age} > 5-3`) == "'5-3' isn't a number"
  expect refusal(`${a} = yes`) == `expected ${question}, a quoted value or a number at "yes"`
  expect refusal(`age > 1`) == `write ${age} to mention a question`
  expect refusal(`${a} = 'c0`) == "expected ' at the end"
  expect refusal(`(${a} = 'c0'`) == "expected ) at the end"
  expect refusal("(".repeat(1000)) == "the parentheses are nested too deeply"
}

test "a number of ticks is compared as an integer's answer is" {
  count = each(`count-selected(${list})`, `count-selected ( ${list} )`)
  expect meaning(each("{count} > 1", "1<{count}", "{count}>='2'", "'1.5' <= {count}"))
    == ticks(4, low: 2)
  expect meaning(each("{count} < 3", "2 >= {count}")) == ticks(4, high: 2)
  expect meaning(each("{count} != 3", "not('3.0' = {count})")) == ticks(4, 3, 3).negated()
  expect parsed("{count} = 1.5")
    == Parsed { condition: :constant(false), warnings: ["no answer to q matches '1.5'"] }
}

test "only a select_multiple's ticks are counted" {
  expect refusal("count-selected({each(`${a}`, `${age}`)}) > 1")
    == "count-selected() needs a select_multiple"
  expect refusal(`count-selected(${total}) > 1`).starts_with("total isn't a question")
  expect refusal(`count-selected(${list}, 'c0') > 1`) == `expected ) at ", 'c0') > 1"`
  inner = each("", ".", "'c0 c1'", "2", "position(..)", "count-selected(".repeat(100_000))
  expect refusal("count-selected({inner}) > 1").starts_with(`expected ${question} at `)
}

test "a number of ticks has to be compared with a number" {
  (count, text) = (`count-selected(${list})`, each("", "c0"))
  expect refusal("{count} {each("=", "!=", ">")} '{text}'").starts_with("'{text}' isn't a number")
  expect refusal(each("{count} > $\{age}", "$\{age} = {count}", "{count} = {count}"))
    == "a comparison has to be between a question and a value"
  expect refusal(each("{count}", "not({count})", "{count} and true()", "{count} - 1 > 0"))
    .starts_with("expected =, !=, <, <=, > or >= at ")
  expect refusal("selected({count}, '1')") == "selected() takes a question and then a value"
}

const pieces: List<Text> = [
  `${a}`,
  `${age}`,
  `${`,
  "=",
  "!=",
  "<",
  "'c0'",
  "'",
  "1",
  "-",
  " and ",
  " or ",
  "not(",
  "(",
  ")",
  "selected(",
  "count-selected(",
  `${list}`,
  ",",
  "é",
]

test "any text is parsed or refused" (picks: List<u8>) {
  _ = refusal(picks.map(pick => pieces[Int(pick) % pieces.size]).join(""))
}
