import ./condition { Answer }
import ./form { Choices }

fn bare(text: Str) -> Value { Value { text, is_quoted: false } }
fn quoted(text: Str) -> Value { Value { text, is_quoted: true } }
fn named(names: [Str]) -> Choices { names.map(name => Choice { name, label: "" }) }

fn passing(tested: Condition, answers: [Answer]) -> List<Answer> {
  answers.filter(answer => tested.holds([answer]))
}

fn plainly(operator: Operator, left: Int, right: Int) -> Bool {
  match operator.symbol {
    "=" => left == right
    "<" => left < right
    "<=" => left <= right
    ">" => left > right
    ">=" => left >= right
    else => panic("that's every symbol")
  }
}

test "numbers compare as in arithmetic, and a blank passes no comparison" {
  operator = each(Operator.all)
  (text, tenths) = each(("-1.5", -15), ("-1", -10), ("0", 0), (".5", 5), ("2.0", 20))
  whole = compare(0, :integer, operator, bare(text))
  decimal = compare(0, :decimal, operator, bare(text))
  expect not whole.holds([:blank]) and not decimal.holds([:blank])
  for near in -3..=3 {
    expect whole.holds([:number(near)]) == plainly(operator, near * 10, tenths)
    expect decimal.holds([:number(tenths * 200_000 + near)]) == plainly(operator, near, 0)
    expect plainly(operator.mirrored, 0, near) == plainly(operator, near, 0)
  }
}

test "a choice's name is compared as text if it's quoted, and otherwise as a number" {
  kind = Kind.select_one(named(["01", "1", "2", "other"]))
  answers: List<Answer> = [:choice(0), :choice(1), :choice(2), :choice(3), :blank]
  expect passing(compare(0, kind, :equal, quoted("1")), answers) == [:choice(1)]
  expect passing(compare(0, kind, :equal, bare("1")), answers) == [:choice(0), :choice(1)]
  expect passing(compare(0, kind, :greater, quoted("1")), answers) == [:choice(2)]
  expect passing(compare(0, kind, :at_least, bare("2")), answers) == [:choice(2)]
  expect passing(compare(0, kind, :less, bare("2")), answers) == [:choice(0), :choice(1)]
  expect passing(compare(0, kind, :at_most, bare("1")), answers) == [:choice(0), :choice(1)]
  expect passing(compare(0, kind, :equal, quoted("")), answers) == [:blank]
  expect passing(selected(0, kind, bare("01")), answers) == [:choice(1)]
}

test "a list equals a choice only if nothing else is ticked" {
  kind = Kind.select_multiple(named(["a", "b"]))
  answers: List<Answer> = [:choices([0]), :choices([1]), :choices([0, 1]), :blank]
  expect passing(compare(0, kind, :equal, quoted("a")), answers) == [:choices([0])]
  expect passing(selected(0, kind, quoted("a")), answers) == [:choices([0]), :choices([0, 1])]
}

test "what paper can't reproduce is refused" {
  list = Kind.select_multiple(named(["a", "b"]))
  expect compare(0, :write_in, :equal, quoted("Ann")) fails Unsupported { .. }
  expect compare(0, :integer, :less, quoted(each("", "ten"))) fails Unsupported { .. }
  expect compare(0, list, :equal, quoted("a b")) fails Unsupported { .. }
  expect compare(0, list, :less, bare("1")) fails Unsupported { .. }
  expect compare(0, :select_one(named(["1"])), :less, quoted("a")) fails Unsupported { .. }
  expect selected(0, list, quoted(each("", "a b"))) fails Unsupported { .. }
  expect selected(0, :integer, quoted("1")) fails Unsupported { .. }
}
