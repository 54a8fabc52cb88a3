import random

// What a reader takes for one character, with the columns that it takes.
const glyphs: List<(Text, Int)> = [
  ("x", 1),
  ("e\u{301}\u{323}", 1),
  ("够", 2),
  ("का", 2),
  ("ក្រ", 2),
  ("👨\u{200d}👩\u{200d}👧", 2),
  ("\u{200b}", 0),
]

// Draws words of any length, as positions in `glyphs`. Each begins with something visible.
fn draw_words(edit rng: random.Rng) -> List<List<Size>> {
  List.filled_by(rng.between(1, 5), _ => {
    (kinds, longest) = (rng.between(1, glyphs.size), if rng.chance(0.5) { 8 } else { 150 })
    [Size(rng.below(glyphs.size - 1))]
      + List.filled_by(rng.below(longest), _ => Size(rng.below(kinds)))
  })
}

fn spelled(word: [Size]) -> Text { word.map(glyph => glyphs[glyph].0).join("") }
fn columns(word: [Size]) -> Int { word.sum(glyph => glyphs[glyph].1) }

// Wraps by README.md's rule, slowly.
fn plainly_wrapped(words: [List<Size>], room: Int) -> List<Text> {
  var lines = List<Text>(), used = room
  for word in words {
    if used + 1 + columns(word) <= room {
      lines[lines.size - 1] += " {spelled(word)}"
      used += 1 + columns(word)
      continue
    }

    var rest = word[..]
    while columns(rest) > room {
      var end = rest.size
      while columns(rest[..end]) > room { end -= 1 }
      if rest[..end].find_last_where(glyph => glyphs[glyph].1 == 0) is some(space) {
        end = space + 1
      }

      lines.push(spelled(rest[..end]))
      rest = rest[end..]
    }

    lines.push(spelled(rest))
    used = columns(rest)
  }

  lines
}

type Room = Int where least_room <= it <= 76

test "words of any width wrap as a plain model's do" (seed: Int, room: Room) {
  var rng = random.new(seed)
  words = draw_words(edit rng)
  expect wrap("", words.map(word => spelled(word)).join(" "), room) == plainly_wrapped(words, room)
}

test "a word that opens with a zero-width space leaves no blank line" {
  expect wrap("", "\u{200b}abcdefgh", 6) == ["\u{200b}abcdef", "gh"]
}

test "a checkpoint that's too deep for the page keeps its words whole" {
  expect wrap("- ", "At 123, ticked", each(-5, 2, 3, 7)) == ["- At", "  123,", "  ticked"]
}

// Draws text that may have anything in it, even a letter whose marks are wider than a line.
pub fn draw_text(edit rng: random.Rng) -> Text {
  odd: List<Text> = ["", "", "\u{200b}", "\u{301}", "\u{a0}", "\u{3000}", "क{"ा".repeat(90)}"]
  draw_words(edit rng).map(word => odd[rng.below(odd.size)] + spelled(word)).join(" ")
}

test "a choice may be broken just when its row breaks one of its words" {
  word = "x".repeat(each(1, 51, 52, 53, 200))
  is_whole = wrap_beside_jump(choice_marker, word, jump_width: 0).size == 1
  expect is_whole == (word.size <= 52) and may_break_choice(word) == not is_whole
}

test "an Arabic label's direction marks, and a pasted line break, aren't printed as damage" {
  expect tidy("نعم\u{200f}") == "نعم\u{200f}"
  expect tidy("اتصل \u{202a}+963 11 123\u{202c}") == "اتصل \u{200e}+963 11 123"
  expect tidy("One.{each("\u{b}", "\u{2028}", " \u{2029}")}Two.") == "One. Two."
}

// Says whether this could control a terminal, break a line, or turn the rest of the line around.
fn is_disruptive(character: Char) -> Bool {
  unicode.category(character) is :control | :line_separator | :paragraph_separator
    or character is '\u{202a}'..='\u{202e}' | '\u{2066}'..='\u{2069}'
}

test "any character that people write is printed as it looks, and none can disrupt the page" {
  // The planes above these are for private use.
  for code in 0..0xf0000 {
    character = Char.of(u32(code)) else continue
    if unicode.category(character) is :unassigned { continue }
    printed = tidy("a{character}b")
    expect not printed.char_list().any(is_disruptive)
    if not is_disruptive(character) {
      expect printed == "a{character}b"
    } else if character.is_space() {
      expect printed == "a b"
    } else if unicode.is_default_ignorable(character) {
      expect printed.char_list().filter(c => not unicode.is_default_ignorable(c)) == ['a', 'b']
    }
  }
}
