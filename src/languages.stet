// Chooses among a sheet's translations, which are in columns such as `label::French (fr)`.
import unicode
import ./sheet { Sheet }

// The columns that have one kind of text, with the best first.
pub type Translated { columns: List<Size> }

// Returns the language of a column for this kind of text. It's empty for the untranslated column.
fn language_of(column: Str, kind: Str) -> Str? {
  (name, language) = sheet.name_parts(column)
  if name == kind { language } else { none }
}

// A language can be asked for by its name, by its code, or by both as the column has them.
fn is_called(language: Str, wanted: Str) -> Bool {
  (name, code) = language.cut('(')
  unicode.equals_no_case(language, wanted)
    or unicode.equals_no_case(name.trim(), wanted)
    or (code is some(rest) and unicode.equals_no_case(rest.trim_suffix(")"), wanted))
}

// Returns the language of the sheet's first labels.
pub fn first(rows: Sheet) -> Text? {
  for column in rows.columns {
    if language_of(column, "label") is some(language) { return language }
  }

  none
}

pub fn has_labels(rows: Sheet, wanted: Str) -> Bool {
  rows.columns.any(
    column => language_of(column, "label") is some(language) and is_called(language, wanted)
  )
}

pub fn find(rows: Sheet, kind: Str, wanted: Str?) -> Translated {
  var best = List<Size>(), others = List<Size>()
  for index, column in rows.columns {
    language = language_of(column, kind) else continue
    if wanted is some(name) and is_called(language, name) {
      best.push(index)
    } else {
      others.push(index)
    }
  }

  Translated { columns: best + others }
}

// Text that hasn't been translated is better printed in another language than left out.
pub fn Translated.cell(self, row: Sheet) -> Str {
  row.cell(@columns.first_where(column => not row.cell(column).is_empty()))
}
