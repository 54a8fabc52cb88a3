// Takes out the markup that a tablet shows as style. Anything that it isn't sure of stays as typed,
// since a stray tag on the page does less harm than a missing word.
import scan { Scanner }
import unicode

// Returns the words that are left. It's for text as it was typed, since what's left may look like
// markup again.
pub fn strip(typed: Str) -> Text { unicode.trim(without_bold(without_tags(typed))) }

// Drops `**` in pairs from the left, so an odd last one stays.
fn without_bold(typed: Str) -> Text {
  var text = "", rest = typed
  while rest.cut_text("**") is (before, some(after))
      and after.cut_text("**") is (bold, some(tail)) {
    text.add(before)
    text.add(bold)
    rest = tail
  }

  text + rest
}

// What turns out not to be a tag isn't read again, so a long label takes one pass.
fn without_tags(typed: Str) -> Text {
  var text = "", scanner = scan.new(typed)
  loop {
    text.add(scanner.eat_until('<'))
    start = scanner.offset()
    if not scanner.eat("<") { return text }
    match read_tag(edit scanner) {
      some(printed) => text.add(printed)
      none => text.add(scanner.text_since(start))
    }
  }
}

fn stand_in(tag_name: Str) -> Text? {
  match tag_name {
    "span" | "font" | "b" | "i" | "u" | "em" | "strong" => ""
    "br" | "p" => " "
    else => none
  }
}

const name_characters = ascii_set_where(c => c.is_letter() or c.is_digit() or c is '-' | '_' | ':')
const marks = ascii_set("<>=")

// Reads on from a "<". If that opens one of the tags, returns what's printed in its place.
fn read_tag(edit scanner: Scanner) -> Text? {
  _ = scanner.eat("/")
  printed = try stand_in(scanner.eat_while(name_characters).lower_ascii())
  skip_spaces(edit scanner)

  // Up to its first "=", a tag has only names, which sets it apart from words like "<I don't
  // know>".
  while scanner.peek_byte() is some(first) and first.is_letter() {
    scanner.skip_while(name_characters)
    skip_spaces(edit scanner)
    while scanner.eat("=") { skip_value(edit scanner) }
  }

  if scanner.eat("/") { skip_spaces(edit scanner) }
  if scanner.eat(">") { printed } else { none }
}

// Skips a value, and whatever comes before the next one. Only in quotes can it have a "<" or ">".
fn skip_value(edit scanner: Scanner) {
  skip_spaces(edit scanner)
  if quoted_value(scanner.rest) is some(value) { _ = scanner.eat(value) }
  _ = scanner.eat_until_one_of(marks)
}

// A quote that was never closed mustn't be paired with one in the words that follow, so a closing
// quote only counts where an attribute can end.
fn quoted_value(text: Str) -> Text? {
  quote = try text.get(0)
  if quote is not '"' | '\'' { return none }
  (value, some(after)) = text[1..].cut(quote) else return none
  next = try after.get(0)
  if next.is_space() or next is '>' | '/' { text[..value.size + 2] } else { none }
}

fn skip_spaces(edit scanner: Scanner) { _ = scanner.eat_chars_while(c => c.is_space()) }
