// Parses the XPath in a form's `relevant` column.
import scan { Scanner }
import ./comparison { Operator, Unsupported, Value }
import ./condition { Condition }
import ./csv_file
import ./form { Question, Repeat }
import ./number

// What a row's name stands for.
pub type Named =
  | question(position: Size)
  | read_only  // A question whose answer a tablet may not let anyone change.
  | unseen     // A calculation, metadata or a repeat.
  | repeated   // Anything in a repeat that has ended.

// What a condition can mention: the rows that come before it. Inside a repeat, `repeat` has those
// of its own.
pub data Scope {
  questions: [Question],
  names: read Map<Text, Named>,
  repeat: read Repeat? = none,
  is_directly_in_repeat: Bool = false,
}

// To a condition, the copy's number is like an integer's answer.
const copy_number = Question { name: "position(..)", kind: :integer }

pub data Parsed { condition: Condition, warnings: List<Text> }

type Parser { input: Scanner, scope: Scope, warnings: List<Text> = [] }
type Operand = answer(question: Size) | tick_count(question: Size) | value(Value)

const word_bytes = ascii_set_where(byte => byte.is_letter() or byte is '_' | '-')
const number_bytes = ascii_set("0123456789.-")

pub fn parse(text: Str, scope: Scope) -> Parsed {
  if text.is_blank() { return Parsed { condition: :constant(true), warnings: [] } }

  straight = csv_file.straightened(text)
  var parser = Parser { input: scan.new(straight), scope }
  whole = parser.expression() catch TooDeep(_) {
    fail Unsupported { reason: "the parentheses are nested too deeply" }
  }

  if parser.input.skip_to_token() is not none { fail parser.expected(`"and" or "or"`) }
  Parsed { condition: whole, warnings: parser.warnings }
}

// Returns whether the text is `position(..)` and nothing else.
pub fn is_position(text: Str) -> Bool {
  var rest = past_position(scan.new(text)) else return false
  rest.skip_to_token() is none
}

// Returns what follows `position(..)`, if that comes next.
fn past_position(take input: Scanner) -> Scanner? {
  is_next = input.eat_keyword("position", word_bytes)
    and input.eat_token("(")
    and input.eat_token("..")
    and input.eat_token(")")
  if is_next { input } else { none }
}

// Returns what follows `count-selected(`, if that comes next.
fn past_count_selected(take input: Scanner) -> Scanner? {
  is_next = input.eat_keyword("count-selected", word_bytes) and input.eat_token("(")
  if is_next { input } else { none }
}

fn Parser.expression(edit self) -> Condition {
  max_depth 200

  var alternatives = List<Condition>()
  loop {
    var terms: List<Condition> = [@term()]
    while @input.eat_keyword("and", word_bytes) { terms.push(@term()) }
    alternatives.push(condition.all_of(terms))
    if not @input.eat_keyword("or", word_bytes) { return condition.any_of(alternatives) }
  }
}

fn Parser.term(edit self) -> Condition {
  if @input.eat_token("(") {
    inner = @expression()
    @expect_token(")")
    return inner
  }

  is_word = @input.skip_to_token() is some(first) and first.is_letter()
  is_operand = not is_word
    or past_position(copy @input) is not none
    or past_count_selected(copy @input) is not none
  if is_operand { return @comparison() }
  function = @input.eat_word(word_bytes)
  if not @input.eat_token("(") {
    fail Unsupported { reason: "write $\{{function}} to mention a question" }
  }

  called: Condition = match function {
    "true" => :constant(true)
    "false" => :constant(false)
    "not" => @expression().negated()
    "selected" => @selected()
    else => fail Unsupported { reason: "the function {function}() isn't supported" }
  }

  @expect_token(")")
  called
}

fn Parser.selected(edit self) -> Condition {
  first = @operand()
  @expect_token(",")
  (:answer(question), :value(value)) = (first, @operand())
    else fail Unsupported { reason: "selected() takes a question and then a value" }
  @warn_if_impossible(
    question,
    value,
    comparison.selected(question, @scope.question(question).kind, value),
  )
}

fn Parser.comparison(edit self) -> Condition {
  left = @operand()
  is_negated = @input.eat_token("!=")
  written = if is_negated { Operator.equal } else { @operator() }
  right = @operand()
  (question, operator, value) = match (left, right) {
    (:answer(question) | :tick_count(question), :value(value)) => (question, written, value)
    (:value(value), :answer(question) | :tick_count(question)) =>
      (question, written.mirrored, value)
    else => fail Unsupported { reason: "a comparison has to be between a question and a value" }
  }

  kind = @scope.question(question).kind
  compared = if left is :tick_count(_) or right is :tick_count(_) {
    comparison.count_selected(question, kind, operator, value)
  } else {
    comparison.compare(question, kind, operator, value)
  }

  checked = @warn_if_impossible(question, value, compared)
  if is_negated { checked.negated() } else { checked }
}

// A tablet runs such a form without complaint, so this does too. But it's usually a typing mistake.
fn Parser.warn_if_impossible(
  edit self,
  question: Size,
  value: Value,
  take test: Condition,
) -> Condition {
  if test == :constant(false) {
    @warnings.push("no answer to {@scope.question(question).name} matches '{value.text}'")
  }

  test
}

fn Parser.operator(edit self) -> Operator {
  for operator in Operator.all {
    if @input.eat_token(operator.symbol) { return operator }
  }

  fail @expected("=, !=, <, <=, > or >=")
}

fn Parser.operand(edit self) -> Operand {
  if @mention() is some(question) { return :answer(question) }

  if past_count_selected(copy @input) is some(rest) {
    @input = rest
    question = @mention() else fail @expected("$\{question}")
    @expect_token(")")
    return :tick_count(question)
  }

  if past_position(copy @input) is some(rest) {
    @input = rest
    return :answer(@scope.position_of_copy_number() else fail Unsupported {
      reason: "position(..) is only for a row that's directly inside a repeat",
    })
  }

  for quote in ["'", "\""] {
    if @input.eat_token(quote) {
      text = @input.eat_until_text(quote)
      @expect_token(quote)
      return :value(Value { text, is_quoted: true })
    }
  }

  numeral = @input.eat_word(number_bytes)
  if numeral.is_empty() { fail @expected("$\{question}, a quoted value or a number") }
  if not number.is_numeral(numeral) { fail Unsupported { reason: "'{numeral}' isn't a number" } }
  :value(Value { text: numeral, is_quoted: false })
}

// Reads `${name}` if that comes next, and returns its question's position.
fn Parser.mention(edit self) -> Size? {
  if not @input.eat_token("$\{") { return none }
  name = @input.eat_until('}')
  @expect_token("}")
  @scope.position_of(name)
}

fn Scope.question(self, position: Size) -> read Question {
  if position < @questions.size { return @questions[position] }
  repeat = @repeat else panic("only a repeat has later positions")
  if position == repeat.copy_number_position() { return copy_number }
  repeat.questions[position - repeat.first_position()]
}

// In any row but one that's directly inside a repeat, the `..` of `position(..)` means a group.
pub fn Scope.position_of_copy_number(self) -> Size? {
  if @is_directly_in_repeat { (try @repeat).copy_number_position() } else { none }
}

pub fn Scope.position_of(self, name: Str) -> Size {
  reason = match @names.get(name) {
    some(:question(position)) => return position
    some(:read_only) => "{name} is read-only, so its answer comes from the tablet"
    some(:unseen) => "{name} isn't a question, so an interviewer can't look it up"
    some(:repeated) => "{name} is inside a repeat, so it has no one answer here"
    none => "there's no question called {name} before this row"
  }

  fail Unsupported { reason }
}

fn Parser.expect_token(edit self, token: Str) {
  if not @input.eat_token(token) { fail @expected(token) }
}

fn Parser.expected(self, what: Str) -> Unsupported {
  rest = @input.rest.trim()
  place = if rest.is_empty() { "the end" } else { "\"{rest.first_bytes(30)}\"" }
  Unsupported { reason: "expected {what} at {place}" }
}
