import ./small_forms { boxes, ticked, yes_no }

test "a range is worded with the numbers that the form's author wrote" {
  (least, most) = (Int.min_value(), Int.max_value())
  expect range(:integer, least, 9) == "at most 9"
  expect range(:integer, 11, 49) == "at least 11 and at most 49"
  expect range(:integer, -1, -1) == "-1"
  expect range(:integer, least, most) == "a number"
  expect range(:decimal, 1_000_001, 3_999_999) == "more than 0.5 and less than 2"
  expect range(:decimal, -4_000_000, -1_000_001) == "at least -2 and less than -0.5"
  expect range(:decimal, 2_500_000, most) == "at least 1.25"
  expect range(:decimal, 2, most) == "at least 0.000001"
  expect range(:decimal, 1, 1) == "more than 0 and less than 0.000001"
}

test "a number of ticks is worded as a whole number is, and so is its opposite" {
  (low, high, words, opposite) = each(
    (2, Int.max_value(), "at least 2", "at most 1"),
    (Int.min_value(), 2, "at most 2", "at least 3"),
    (3, 3, "3", "NOT 3"),
  )
  (counted, kind) = (Test { property: :tick_count(low, high) }, boxes(4).kind)
  expect route(counted, kind) == "the number of ticks is {words}"
  expect fact(counted.negated(), kind) == "the number of ticks is {opposite}"
}

test "a condition becomes an outline that uses the printed numbers" {
  kinds: Map<Size, Kind> = Map.of_pairs([(1, yes_no().kind), (3, Kind.integer)])
  is_adult = Condition.fact(3, Test { property: :between(18, Int.max_value()) })
  has_age = Condition.fact(3, Test { property: :answered })
  whole = Condition.both(
    :both(ticked(1, 0), has_age),
    :either(is_adult.negated(), ticked(1, 1).negated()),
  )
  expect outline(whole, kinds) == [
    (0, "ALL of these hold:"),
    (1, `At 1, "Choice 0" is ticked`),
    (1, "At 3, there's an answer"),
    (1, "AT LEAST ONE of these holds:"),
    (2, "At 3, the answer is blank, or is NOT at least 18"),
    (2, `At 1, "Choice 1" is NOT ticked`),
  ]
}
