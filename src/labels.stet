// Turns the text that a form's author wrote into the text that's printed.
import unicode
import ./form { Choice, Choices, Question }
import ./lines { tidy }

// Returns the question with its text as it's printed. `by_name` has the number of each answer that
// can be looked up from its page.
pub fn for_paper(question: Question, by_name: Map<Text, Size>) -> Question {
  Question {
    ..question,
    kind: match question.kind {
      :select_one(choices) => :select_one(told_apart(choices, by_name))
      :select_multiple(choices) => :select_multiple(told_apart(choices, by_name))
      :note | :write_in | :integer | :decimal => question.kind
    },
    label: with_references(question.label, by_name),
    hint: with_references(question.hint, by_name),
    headings: question.headings.map(heading => with_references(heading, by_name)),
  }
}

// Returns a label or a title, followed by its tags. If it opens with a number of its own, that goes
// last, where it can't pass for the page's.
pub fn with_number_last(text: Str, tags: Str = "") -> Text {
  (number, words) = split_number(text) else return "{text}{tags}"
  "{words}{tags} ({number} on the tablet)"
}

// Divides text such as "Q3. Why?" into "Q3" and "Why?". It goes by what a reader would see, and
// leaves any direction marks at the front.
fn split_number(text: Str) -> (Text, Text)? {
  (before, from_word) = unicode.split_prefix_where(text, is_unseen)
  (word, rest) = unicode.split_prefix_where(from_word, c => not c.is_space())
  seen = visible(word)
  number = try (seen.strip_suffix(".") else seen.strip_suffix(")"))
  digits = number.strip_prefix("Q") else number.trim_prefix("q")
  if digits.is_empty() or not digits.char_list().all(unicode.is_digit) { return none }
  (gap, words) = unicode.split_prefix_where(rest, is_unseen)
  if words.is_empty() { return none }
  (number, only("{before}{word}{gap}", unicode.is_default_ignorable) + words)
}

fn is_unseen(character: Char) -> Bool {
  character.is_space() or unicode.is_default_ignorable(character)
}

fn visible(text: Str) -> Text { only(text, c => not unicode.is_default_ignorable(c)) }

fn only(text: Str, keeps: fn(Char) -> Bool) -> Text {
  var kept = ""
  for character in text.chars {
    if keeps(character) { kept.push_char(character) }
  }

  kept
}

// Returns the first of a question's texts that an interviewer could take for one of the page's
// jumps. Its number would be the author's own, and not the page's.
pub fn false_jump(question: Question) -> Text? {
  texts = question.headings
    + [question.label, question.hint]
    + question.kind.choices().map(choice => choice.label)
  tidy(try texts.first_where(text => reads_like_jump(text)))
}

fn reads_like_jump(text: Str) -> Bool {
  lower = text.lower_ascii()
  words = unicode
    .split_where(lower, c => not (unicode.is_letter(c) or c.is_digit()))
    .filter(word => not word.is_empty())
  for at in 2..words.size {
    if words[at - 2] is "go" | "skip" and words[at - 1] == "to" and is_destination(words[at]) {
      return true
    }
  }

  false
}

fn is_destination(word: Str) -> Bool {
  word is "end" | "question" or (word.trim_prefix("q").get(0) is some(first) and first.is_digit())
}

// A tablet fills in an earlier answer for `${name}`. On paper, the interviewer looks it up.
pub fn with_references(words: Str, numbers: Map<Text, Size>) -> Text {
  var text = "", rest = words
  while rest.cut_text("$\{") is (before, some(after)) and after.cut('}') is (name, some(tail)) {
    text.add(before)
    text.add(if numbers.get(name) is some(number) { "[answer to {number}]" } else { "[{name}]" })
    rest = tail
  }

  text + rest
}

// A checkpoint names a choice by its label, so no two in a list may look alike. Those that would
// are given their names, and if even that doesn't tell them apart, the whole list is numbered.
fn told_apart(choices: Choices, numbers: Map<Text, Size>) -> Choices {
  var printed =
    choices.map(choice => Choice { ..choice, label: with_references(choice.label, numbers) })
  alike = find_alike(printed)
  if alike.is_empty() { return printed }
  for position in alike { printed[position].label += " [{choices[position].name}]" }
  if find_alike(printed).is_empty() { return printed }
  for position, edit choice in printed { choice.label = "{position + 1}) {choice.label}" }
  printed
}

// Lists the choices whose labels look like another's. Of those with the same letters, only spaces
// can tell one from another. But a word that's broken at the end of a line looks as if it had a
// space there, so if any of them may be broken, they all look alike.
fn find_alike(choices: [Choice]) -> List<Size> {
  positions = List.filled_by(choices.size, position => Size(position))
  sharing(positions, at => look_of(choices[at].label).replace(" ", "")).flat_map(same_letters => {
    if same_letters.any(at => lines.may_break_choice(choices[at].label)) { return same_letters }
    sharing(same_letters, at => look_of(choices[at].label)).flat_map(same_words => same_words)
  })
}

// Returns each group of two or more positions that have the same text.
fn sharing(positions: [Size], text_at: fn(Size) -> Text) -> List<List<Size>> {
  positions.group_by(text_at).filter_map((_, group) => if group.size > 1 { group } else { none })
}

// Paper doesn't show the kind or number of spaces, invisible characters, or how an accent was
// typed.
fn look_of(label: Str) -> Text {
  if label.is_ascii() { return tidy(label) }
  unicode.nfc(unicode.words(visible(tidy(label))).join(" "))
}
