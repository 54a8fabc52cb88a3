// Chooses among a sheet's translations, which are in columns such as `label::French (fr)`.
import unicode
import ./markup
import ./sheet { Sheet }

// The columns that have one kind of text, with the best first.
pub type Translated { columns: List<Size> }

// Returns the language of a column for this kind of text. It's empty for the untranslated column.
fn language_of(column: Str, kind: Str) -> Str? {
  (name, language) = sheet.name_parts(column)
  if name == kind { language } else { none }
}

// How well a column's language matches the one that's wanted, from best to worst.
type Likeness = same | has_it_as_name | same_code | same_name | different

// A language is written as its name, its code or both. A lone word could be either.
fn name_and_code(language: Str) -> (Str, Str) {
  (name, some(rest)) = language.cut('(') else return (language, language)
  (unicode.trim(name), unicode.trim(rest.trim_suffix(")")))
}

fn likeness(language: Str, wanted: Str) -> Likeness {
  if unicode.equals_no_case(language, wanted) { return :same }
  (name, code) = name_and_code(language)
  if unicode.equals_no_case(name, wanted) { return :has_it_as_name }
  (wanted_name, wanted_code) = name_and_code(wanted)
  if unicode.equals_no_case(code, wanted_code) { return :same_code }
  if unicode.equals_no_case(name, wanted_name) { :same_name } else { :different }
}

// Returns the language to print in, as the survey's labels spell it. It's their first, unless
// another is wanted.
pub fn choose(survey: Sheet, wanted: Str?) -> Text? {
  offered = survey.columns.filter_map(column => language_of(column, "label"))
  name = wanted else return offered.first()
  best = offered.min_by(language => Int(likeness(language, name)))
  if best is some(language) and likeness(language, name) is not :different { return language }
  fail survey.problem("there's no label::{name} column")
}

pub fn find(rows: Sheet, kind: Str, wanted: Str?) -> Translated {
  var found = List<(Likeness, Size)>()
  for index, column in rows.columns {
    language = language_of(column, kind) else continue
    found.push((if wanted is some(name) { likeness(language, name) } else { :different }, index))
  }

  Translated { columns: found.sorted_by(pair => Int(pair.0)).map(pair => pair.1) }
}

// Returns the row's text without its markup. Text that hasn't been translated is better printed in
// another language than left out.
pub fn Translated.words(self, row: Sheet) -> Text {
  for column in @columns {
    words = markup.strip(row.cell(column))
    if not words.is_empty() { return words }
  }

  ""
}

// Says whether nothing was typed in any language, not even markup.
pub fn Translated.is_blank(self, row: Sheet) -> Bool {
  @columns.all(column => row.cell(column).is_empty())
}
