// Chooses among a file's translations, which are in columns such as `label::French (fr)`.
import unicode
import ./csv_file { CsvFile }
import ./markup

// The columns that have one kind of text, with the best first.
pub type Translated { columns: List<Size> }

// Returns the language of a column for this kind of text. It's empty for the untranslated column.
fn language_of(column: Str, kind: Str) -> Str? {
  (name, language) = csv_file.name_parts(column)
  if name == kind { language } else { none }
}

// One way to write a language, in lower case. `Kurdish (Sorani) (ckb)` has three parts.
type Spelling = List<Text> where it.size > 0

fn spelling_of(language: Str) -> Spelling {
  language.split('(')
    .map(part => unicode.fold_simple(unicode.trim(unicode.trim(part).trim_suffix(")"))))
}

// A code is such as `ckb` or `pt-BR`. Any other words in parentheses are a dialect or a script.
fn has_code(language: Spelling) -> Bool {
  (letters, rest) = unicode.split_prefix_where(language[language.size - 1], c => c is 'a'..='z')
  language.size > 1 and letters.size is 2 | 3 and rest.get(0) is none | some('-' | '_')
}

fn name_of(language: Spelling) -> [Text] {
  if has_code(language) { language[..language.size - 1] } else { language }
}

// How well a column's language matches the one that's wanted, from best to worst. Those that don't
// fit are only used for text that's missing.
table Likeness  | fits: Bool {
  same          | true
  same_name     | true   // `Kurdish (Sorani) (ckb)` for `Kurdish (Sorani)`, or the other way round.
  narrower      | true   // `Kurdish (Sorani)` for `Kurdish`.
  same_code     | true   // `ckb` for `Kurdish (ckb)`.
  broader       | true   // `Kurdish` for `Kurdish (ckb)`.
  its_dialect   | false  // `Sorani` for `Kurdish (Sorani) (ckb)`.
  other_dialect | false  // `Kurdish (kmr)` for `Kurdish (ckb)`.
  different     | false
}

fn likeness(language: Spelling, wanted: Spelling) -> Likeness {
  (name, wanted_name) = (name_of(language), name_of(wanted))
  is_related = language[0] == wanted[0]
  if language == wanted { return :same }
  if name == wanted or (name.size > 1 and name == wanted_name) { return :same_name }
  if language.starts_with(wanted) { return :narrower }
  if language.size > 1 and language == wanted_name { return :same_name }

  // Two dialects may share a code.
  if is_related and not (name.starts_with(wanted_name) or wanted_name.starts_with(name)) {
    return :other_dialect
  }

  // A lone word could be a code of any shape.
  is_code = has_code(wanted) or language.size == 1 or wanted.size == 1
  if is_code and language.last() == wanted.last() { return :same_code }
  if wanted.starts_with(language) { return :broader }
  if language.size == 1 and wanted.has(language[0]) { return :its_dialect }
  if is_related { :other_dialect } else { :different }
}

// The language to print in, as the survey's labels and the command line spell it, and the other
// languages that the survey has labels in.
pub type Language { spellings: List<Spelling>, others: List<Spelling> }

// Returns the language of the survey's first labels, unless another is wanted.
pub fn choose(survey: CsvFile, wanted: Str?) -> Language? {
  offered = survey.columns.filter_map(column => language_of(column, "label"))
  var others = offered.map(language => spelling_of(language))
  if wanted is none and offered.is_empty() { return none }
  chosen = others.remove(if wanted is some(name) { best_fit(survey, offered, name) } else { 0 })
  asked = if wanted is some(name) { spelling_of(name) } else { copy chosen }

  // A spelling that only leaves out the end of the other would let in other dialects.
  if chosen.starts_with(asked) { return Language { spellings: [chosen], others } }
  Language { spellings: if asked.starts_with(chosen) { [asked] } else { [chosen, asked] }, others }
}

// Returns the position of the one language that fits best.
fn best_fit(survey: CsvFile, offered: [Str], wanted: Str) -> Size {
  ranks = offered.map(language => likeness(spelling_of(language), spelling_of(wanted)))
  best = ranks.find_min_by(rank => Int(rank))
  if best is some(position) and ranks[position].fits {
    var tied = List<Text>()
    for other, language in offered {
      if ranks[other] == ranks[position] { tied.push("label::{language}") }
    }

    if tied.size == 1 { return position }
    fail survey.problem("{wanted} could be {tied.join(" or ")}")
  }

  fail survey.problem("there's no label::{wanted} column")
}

// Ranks a column of hints or choices. One that better fits another of the labels' languages is in
// that one, as `Arabic` is where the labels have both `Kurdish (Arabic)` and `Arabic (ar)`.
fn Language.rank(self, column: Spelling) -> Int {
  rank = @spellings.map(own => Int(likeness(column, own))).min() else panic("it has a spelling")
  is_taken = @others.any(
    other => @spellings.all(own => Int(likeness(other, column)) < Int(likeness(own, column)))
  )
  if is_taken { max(rank, Int(Likeness.other_dialect)) } else { rank }
}

pub fn find(rows: CsvFile, kind: Str, wanted: Language?) -> Translated {
  var found = List<(Int, Size)>()
  for index, column in rows.columns {
    language = language_of(column, kind) else continue
    found.push((wanted?.rank(spelling_of(language)) else 0, index))
  }

  Translated { columns: found.sorted().map(pair => pair.1) }
}

// Returns the row's text without its markup. Text that hasn't been translated is better printed in
// another language than left out.
pub fn Translated.words(self, row: CsvFile) -> Text {
  for column in @columns {
    words = markup.strip(row.cell(column))
    if not words.is_empty() { return words }
  }

  ""
}

// Says whether nothing was typed in any language, not even markup.
pub fn Translated.is_blank(self, row: CsvFile) -> Bool {
  @columns.all(column => row.cell(column).is_empty())
}
