// Numbers as people write them. They're exact, so that 0.3 is never a little less than 0.3.

type Millionths = Decimal(6)
pub type Number = Millionths where -1_000_000_000_000 < it < 1_000_000_000_000

pub const description = "a number with at most 12 digits before the point and 6 after it"

// The smallest difference between two answers to a question.
pub table Step | millionths: Int {
  whole        | 1_000_000
  millionth    | 1
}

// Returns whether XPath takes this for a number. It has no exponents, and no plus sign.
pub fn is_numeral(text: Str) -> Bool {
  digits = text.trim_prefix("-")
  digits.bytes.any(byte => byte.is_digit())
    and digits.bytes.all(byte => byte.is_digit() or byte == '.')
    and digits.count(".") <= 1
}

pub fn read(text: Str) -> Number? {
  if not is_numeral(text) { return none }
  Number.of(try Millionths.read(text))
}

// These count the steps from zero to a number, rounding down and up.
pub fn Step.floor(self, number: Number) -> Int { number.units.floor_div(@millionths) }
pub fn Step.ceiling(self, number: Number) -> Int { number.units.ceil_div(@millionths) }

pub fn Step.show(self, steps: Int) -> Text {
  Millionths.units(steps * @millionths).text().without_trailing_zeros()
}

test "a number is read exactly or not at all" {
  expect read("-2.50")?.units == -2_500_000
  expect read(each("", "-", ".", "1e3", "+1", "1.2.3", "0.0000001", "1000000000000")) is none
}

test "steps are rounded toward the side that's asked for, even below zero" {
  number = read("-2.5") else panic("that's a number")
  expect Step.whole.floor(number) == -3 and Step.whole.ceiling(number) == -2
  expect Step.whole.show(100) == "100" and Step.millionth.show(-2_500_000) == "-2.5"
}
