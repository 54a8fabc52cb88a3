// Fits text into the page's lines. All the widths are here, since whether two choices look alike
// depends on where a line may break.
import unicode
import unicode/wrapping

const page_width = 80
pub const margin = "      "  // An item's number goes here.
pub const choice_marker = "( ) "
const usual_jump_width = 18  // The least room that's kept at the end of a row for its jump.
const choice_width = page_width - margin.size - choice_marker.size - usual_jump_width
const least_room = 6  // A checkpoint that leaves less, for a word like "ticked", is too deep.

// Returns at least one line. The first has the prefix, and the others are indented to match.
pub fn wrap(prefix: Str, words: Str, width: Int = page_width) -> List<Text> {
  room = width - prefix.size
  broken = with_breaks(tidy(words), room)
  lines = wrapping.at_spaces(broken, F64(room), word => F64(unicode.display_width(word)))
  indent = " ".repeat(prefix.size)
  if lines.is_empty() { return [prefix] }
  List.filled_by(lines.size, index => "{if index == 0 { prefix } else { indent }}{lines[index]}")
}

// Wraps a row under a question, and keeps room at the end of its lines for a jump.
pub fn wrap_beside_jump(marker: Str, words: Str, jump_width: Int) -> List<Text> {
  wrap("{margin}{marker}", words, page_width - max(usual_jump_width, jump_width))
}

// Says whether a choice has a word that's too wide for its row.
pub fn may_break_choice(label: Str) -> Bool {
  not is_short(label, choice_width)
    and tidy(label).words().any(word => unicode.display_width(word) > choice_width)
}

// No text has more columns than bytes, so this saves measuring most of it.
fn is_short(text: Str, room: Int) -> Bool { text.size <= room }

// Puts a line break before each piece of a word that's too wide for a line.
fn with_breaks(words: Str, room: Int) -> Text {
  if is_short(words, room) or room < least_room { return words }
  var text = ""
  for word in words.words() {
    is_too_wide = unicode.display_width(word) > room
    if not text.is_empty() {
      text.push(if is_too_wide { '\n' } else { ' ' })
    }

    if is_too_wide { text.add(pieces(word, room).join("\n")) } else { text.add(word) }
  }

  text
}

fn pieces(word: Str, room: Int) -> List<Text> {
  var letters = List<Text>()
  for letter in unicode.graphemes(word) {
    if unicode.display_width(letter) <= room {
      letters.push(letter)
    } else {
      // No language has so many marks on a letter, but they mustn't push a jump off the page.
      for character in letter.chars { letters.push("{character}") }
    }
  }

  var found = List<Text>(), rest = letters[..]
  while not rest.is_empty() {
    end = end_of_piece(rest, room)
    found.push(rest[..end].join(""))
    rest = rest[end..]
  }

  found
}

// A piece ends after the last zero-width space that fits, unless that would leave its line blank.
fn end_of_piece(letters: [Text], room: Int) -> Size {
  var used = 0, after_space: Size? = none
  for index, letter in letters {
    used += unicode.display_width(letter)
    if used > room { return after_space else index }
    if letter == "\u{200b}" and used > 0 { after_space = index + 1 }
  }

  letters.size
}

// Puts one space between words, and takes out whatever could control a terminal.
pub fn tidy(words: Str) -> Text {
  var safe = ""
  safe.reserve(words.size)
  for character in words.chars {
    if stand_in(character) is some(printed) { safe.push_char(printed) }
  }

  safe.words().list().join(" ")
}

const left_to_right_mark: Char = '\u{200e}'
const right_to_left_mark: Char = '\u{200f}'

// A direction mark is harmless, since it acts like an unseen letter. But a code that opens a run in
// one direction lasts until it's closed, and could turn a jump around, so it's reduced to a mark.
fn stand_in(character: Char) -> Char? {
  if not character.is_unsafe_to_print() { return character }
  match character {
    '\u{200e}' | '\u{200f}' | '\u{61c}' => character  // These are the marks.
    '\u{202a}' | '\u{202d}' | '\u{2066}' => left_to_right_mark
    '\u{202b}' | '\u{202e}' | '\u{2067}' => right_to_left_mark
    '\u{202c}' | '\u{2068}' | '\u{2069}' => none  // These have no direction of their own.
    else => if character.is_space() { ' ' } else { '\u{fffd}' }
  }
}
