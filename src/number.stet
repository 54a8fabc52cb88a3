// Numbers as people write them. They're exact, so that 0.3 is never a little less than 0.3.
import unicode

const places = 6
const too_large = 1_000_000_000_000

type Millionths = Decimal(6)

// A number in a condition.
pub type Number = Millionths where -1_000_000_000_000 < it < 1_000_000_000_000

pub const description = "a number with at most 12 digits before the point and 6 after it"

// What an answer is counted in, with its size in halves of a millionth. An odd count of fine steps
// stands for all the numbers between two millionths, since no condition can tell them apart.
pub table Step | halves: Int {
  whole        | 2_000_000
  fine         | 1
}

// Returns whether XPath takes this for a number. It has no exponents, and no plus sign.
pub fn is_numeral(text: Str) -> Bool {
  digits = text.trim_prefix("-")
  digits.bytes.any(byte => byte.is_digit())
    and digits.bytes.all(byte => byte.is_digit() or byte == '.')
    and digits.count(".") <= 1
}

pub fn read(text: Str) -> Number? {
  if not is_numeral(text) { return none }
  Number.of(try Millionths.read(text))
}

pub fn show(number: Number) -> Text { number.text().without_trailing_zeros() }

// These count the steps from zero to a number, rounding down and up.
pub fn Step.floor(self, number: Number) -> Int { (2 * number.units).floor_div(@halves) }
pub fn Step.ceiling(self, number: Number) -> Int { (2 * number.units).ceil_div(@halves) }

// Counts the steps to an answer, which may have any number of digits. One that's past every Number
// is counted as the first that is, since no condition can tell them apart.
pub fn Step.count(self, answer: Str) -> Int? {
  if not is_numeral(answer) { return none }
  (whole, after_point) = answer.trim_prefix("-").cut('.')
  fraction = unicode.split_suffix_where(after_point else "", digit => digit == '0').0
  if self is :whole and not fraction.is_empty() { return none }

  halves = match read("0{whole}.{fraction.first_bytes(places)}") {
    some(cut_short) => 2 * cut_short.units + if fraction.size > places { 1 } else { 0 }
    none => too_large * Step.whole.halves
  }

  (if answer.starts_with("-") { -halves } else { halves }) / @halves
}

// Says whether this many steps stand for the gap between two millionths, and not for one number.
pub fn Step.is_gap(self, steps: Int) -> Bool { self is :fine and steps % 2 != 0 }

pub fn Step.show(self, steps: Int) -> Text {
  require not @is_gap(steps)

  Millionths.units(steps * @halves / 2).text().without_trailing_zeros()
}

test "a number is read exactly or not at all" {
  expect read("-2.50")?.units == -2_500_000
  expect read(each("", "-", ".", "1e3", "+1", "1.2.3", "0.0000001", "1000000000000")) is none
}

test "steps are rounded toward the side that's asked for, even below zero" {
  number = read("-2.5") else panic("that's a number")
  expect Step.whole.floor(number) == -3 and Step.whole.ceiling(number) == -2
  expect Step.whole.show(100) == "100" and Step.fine.show(-5_000_000) == "-2.5"
}

type Digit = Int where 0 <= it <= 9
type Digits = List<Digit> where it.size <= 15

fn spelled(digits: Digits) -> Text { digits.map(digit => "{digit}").join("") }

test "an answer of any length is counted on the right side of a condition's number" (
  whole: Digits,
  fraction: Digits,
  is_negative: Bool,
) {
  sign = if is_negative { "-" } else { "" }
  answer = "{sign}0{spelled(whole)}.{spelled(fraction)}"
  var exact: i128 = 0  // This has 15 places.
  for digit in whole + fraction + List.filled(15 - fraction.size, 0) { exact = exact * 10 + digit }
  if is_negative { exact = -exact }

  expect (Step.whole.count(answer) is none) == fraction.any(digit => digit != 0)
  largest = 999_999_999_999_999_999
  nearest = Int((exact / 1_000_000_000).clamp(1 - largest, largest - 1))
  for step in Step.all {
    steps = step.count(answer) else continue
    for limit in [nearest - 1, nearest, nearest + 1] {
      expect (steps * step.halves < 2 * limit) == (exact < i128(limit) * 1_000_000_000)
      expect (steps * step.halves > 2 * limit) == (exact > i128(limit) * 1_000_000_000)
    }
  }
}
