// Finds how many ticks a select_multiple's constraint allows. The rest of a constraint stays off
// the page, so it may be any XPath, and is never refused.
import big { Nat }
import scan { Scanner }
import unicode
import ./csv_file

// Returns the lowest limit in any of a row's constraints.
pub fn most_ticks(constraints: [Str]) -> Nat? {
  var limits =
    constraints.flat_map(constraint => parts_of(constraint)).filter_map(part => limit_in(part))
  limits.sort_with((a, b) => a.compare(b) < 0)
  limits.first()
}

// Lists the tokens of each part that `and` joins at the top level.
fn parts_of(constraint: Str) -> List<List<Text>> {
  straight = csv_file.straightened(constraint)
  var input = scan.new(straight), parts: List<List<Text>> = [[]], depth = 0
  while next_token(edit input) is some(token) {
    if token is "(" | "[" { depth += 1 }
    if token is ")" | "]" { depth -= 1 }

    // `or` binds more loosely, so then no part has to hold.
    if depth == 0 and token == "or" { return [] }
    if depth == 0 and token == "and" { parts.push([]) } else { parts[parts.size - 1].push(token) }
  }

  parts
}

fn limit_in(part: [Text]) -> Nat? {
  ["count-selected", "(", ".", ")", symbol, numeral] = part else return none
  (whole, fraction) = numeral.cut('.')
  if not (fraction else "").bytes.all(digit => digit == '0') { return none }
  bound = try Nat.parse_decimal(whole, max_digits: whole.size)
  limit = match symbol {
    "<=" => bound
    "<" => try bound.checked_sub(Nat.from_u64(1))
    else => return none
  }

  if limit.is_zero() { none } else { limit }
}

// A quoted value, a `${name}` or a path is one token, so that no word in it passes for an operator.
fn next_token(edit input: Scanner) -> Text? {
  _ = input.eat_chars_while(c => c.is_space())
  start = input.offset()
  first = try input.next()
  match first {
    '\'' | '"' => skip_past(edit input, "{first}")
    '$' => if input.eat("\{") { skip_past(edit input, "}") }
    '<' => _ = input.eat("=")
    '0'..='9' => _ = input.eat_chars_while(c => c is '0'..='9' | '.')
    _ if begins_name(first) =>
      _ = input.eat_chars_while(c => begins_name(c) or c is '0'..='9' | '-' | '.' | ':')
    else => {}
  }

  input.text_since(start)
}

fn skip_past(edit input: Scanner, end: Str) {
  _ = input.eat_until_text(end)
  _ = input.eat(end)
}

fn begins_name(character: Char) -> Bool {
  unicode.is_letter(character) or character is '_' | '/' | '@'
}
