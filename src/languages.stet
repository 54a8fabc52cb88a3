// Chooses among a file's translations, which are in columns such as `label::French (fr)`.
import unicode
import ./csv_file { CsvFile }
import ./markup

// The columns that have one kind of text, with the best first.
pub type Translated { columns: List<Size> }

// Returns the language of a column for this kind of text. It's empty for the untranslated column.
fn language_of(column: Str, kind: Str) -> Str? {
  (name, language) = csv_file.name_parts(column)
  if name == kind { language } else { none }
}

// One way to write a language, in lower case. `Kurdish (Sorani) (ckb)` has three parts, of which
// the first two are its name and the last is its code.
type Spelling { parts: List<Text> where it.size > 0, name: List<Text>, code: Text? }

// A lone word could be a name or a code of any shape, so it counts as both.
fn Spelling.new(language: Str) -> Spelling {
  parts = language.split('(')
    .map(part => unicode.fold_simple(unicode.trim(unicode.trim(part).trim_suffix(")"))))
  last = parts.size - 1
  if last == 0 {
    return Spelling { name: copy parts, code: copy parts[0], parts }
  }

  if is_code(parts[last]) {
    return Spelling { name: parts[..last], code: copy parts[last], parts }
  }

  Spelling { name: copy parts, code: none, parts }
}

// A code is such as `ckb` or `pt-BR`. Any other words in parentheses are a dialect or a script.
fn is_code(part: Str) -> Bool {
  (letters, rest) = unicode.split_prefix_where(part, c => c is 'a'..='z')
  letters.size is 2 | 3 and rest.get(0) is none | some('-' | '_')
}

fn Spelling.ends_in_code_of(self, other: Spelling) -> Bool { other.code == @parts.last() }

// Says whether the names begin alike and then part ways, as `Chinese (Simplified)` and
// `Chinese (Traditional)` do.
fn are_rival_dialects(one: Spelling, other: Spelling) -> Bool {
  0 < one.name.common_prefix(other.name).size < min(one.name.size, other.name.size)
}

// The ways in which a column's language can be like the one that's wanted, from best to worst.
// Those that don't fit are only used for text that's missing.
table Likeness  | fits: Bool {
  same          | true
  same_name     | true   // `Kurdish (Sorani) (ckb)` for `Kurdish (Sorani)`, or the other way round.
  narrower      | true   // `Kurdish (Sorani)` for `Kurdish`.
  same_code     | true   // `ckb` for `Kurdish (ckb)`.
  broader       | true   // `Kurdish` for `Kurdish (ckb)`.
  its_dialect   | false  // `Sorani` for `Kurdish (Sorani) (ckb)`.
  other_dialect | false  // `Kurdish (kmr)` for `Kurdish (ckb)`.
  different     | false
}

// A language can be alike in several ways, and the best one counts.
fn likeness(language: Spelling, wanted: Spelling) -> Likeness {
  Likeness.all.first_where(way => way.applies(language, wanted)) else :different
}

fn Likeness.applies(self, language: Spelling, wanted: Spelling) -> Bool {
  match self {
    :same => language.parts == wanted.parts

    // The wanted code only stops mattering if the name has a dialect, since `Kurdish (kmr)` isn't
    // `Kurdish (ckb)`. A dialect can look like a code, as in `Chinese (Min)`.
    :same_name => language.name == wanted.parts
      or (wanted.name.size > 1 and (language.name == wanted.name or language.parts == wanted.name))
    :narrower => language.parts.starts_with(wanted.parts)

    // Two dialects may share a code, as those of Chinese do.
    :same_code => (language.ends_in_code_of(wanted) or wanted.ends_in_code_of(language))
      and not are_rival_dialects(language, wanted)
    :broader => wanted.parts.starts_with(language.parts)
    :its_dialect => language.parts.size == 1 and wanted.parts.has(language.parts[0])
    :other_dialect => language.parts[0] == wanted.parts[0]
    :different => true
  }
}

// The language to print in, as the survey's labels and the command line spell it, and the other
// languages that the survey has labels in.
pub type Language { spellings: List<Spelling>, others: List<Spelling> }

// Returns the language of the survey's first labels, unless another is wanted.
pub fn choose(survey: CsvFile, wanted: Str?) -> Language? {
  offered = survey.columns.filter_map(column => language_of(column, "label"))
  var others = offered.map(language => Spelling(language))
  if wanted is some(asked) {
    labeled = others.remove(best_fit(survey, offered, asked))
    return Language { spellings: fullest(labeled, Spelling(asked)), others }
  }

  if others.is_empty() { return none }
  first = others.remove(0)
  Language { spellings: [first], others }
}

// Keeps both spellings, unless one only leaves out the end of the other. That one would let in
// other dialects, as `Kurdish` does beside `Kurdish (Sorani)`.
fn fullest(one: Spelling, other: Spelling) -> List<Spelling> {
  if one.parts.starts_with(other.parts) { return [one] }
  if other.parts.starts_with(one.parts) { [other] } else { [one, other] }
}

// Returns the position of the one language that fits best.
fn best_fit(survey: CsvFile, offered: [Str], wanted: Str) -> Size {
  asked = Spelling(wanted)
  found = offered.map(language => likeness(Spelling(language), asked))
  best = found.find_min_by(way => Int(way))
  if best is some(position) and found[position].fits {
    var tied = List<Text>()
    for other, language in offered {
      if found[other] == found[position] { tied.push("label::{language}") }
    }

    if tied.size == 1 { return position }
    fail survey.problem("{wanted} could be {tied.join(" or ")}")
  }

  fail survey.problem("there's no label::{wanted} column")
}

// Says how like this language a column is, by whichever of its spellings does best. A column that
// belongs to another language doesn't fit, however alike they look.
fn Language.likeness_of(self, column: Spelling) -> Likeness {
  best = best_of(@spellings.map(own => likeness(column, own)))
  if best != :different and @belongs_to_another(column) { :other_dialect } else { best }
}

// Says whether asking for the column's language would pick other labels than this one's. So
// `hint::Arabic` goes with `label::Arabic (ar)`, and not with `label::Kurdish (Arabic)`.
fn Language.belongs_to_another(self, column: Spelling) -> Bool {
  own = best_of(@spellings.map(spelling => likeness(spelling, column)))
  @others.any(other => Int(likeness(other, column)) < Int(own))
}

fn best_of(ways: [Likeness]) -> Likeness { ways.min_by(way => Int(way)) else :different }

pub fn find(rows: CsvFile, kind: Str, wanted: Language?) -> Translated {
  var found = List<(Likeness, Size)>()
  for index, column in rows.columns {
    language = language_of(column, kind) else continue
    found.push((wanted?.likeness_of(Spelling(language)) else :same, index))
  }

  Translated { columns: found.sorted_by(pair => Int(pair.0)).map(pair => pair.1) }
}

// Returns the row's text without its markup. Text that hasn't been translated is better printed in
// another language than left out.
pub fn Translated.words(self, row: CsvFile) -> Text {
  for column in @columns {
    words = markup.strip(row.cell(column))
    if not words.is_empty() { return words }
  }

  ""
}

// Says whether nothing was typed in any language, not even markup.
pub fn Translated.is_blank(self, row: CsvFile) -> Bool {
  @columns.all(column => row.cell(column).is_empty())
}
