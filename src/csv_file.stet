// Reads a spreadsheet that was saved as CSV, a row at a time. XLSForm's authors call that a sheet,
// and so do the messages to them. In the code, a sheet is only ever a repeat's printed page.
import csv
import unicode

// `row` is the number that a spreadsheet shows beside the row.
pub data Problem { file: Text, row: Int, reason: Text }

pub fn Problem.message(self) -> Text { "{@file}, row {@row}: {@reason}" }

pub type CsvFile { name: Text, reader: csv.Reader, pub readonly columns: List<Text> = [] }

// `name` is what messages call the file. Its first row has the names of its columns.
pub fn open(name: Str, text: Str) -> CsvFile {
  var file = CsvFile { name, reader: csv.reader(text, csv.guess_separator(text)) }
  if not file.read_row() { fail file.problem("the sheet is empty") }
  file.columns = file.reader.row.map(cell => copy unicode.trim(cell))
  file
}

pub fn CsvFile.next(edit self) -> Bool {
  if not @read_row() { return false }

  // This is often the only sign that a condition was cut in two at a comma.
  if @reader.row.size != @columns.size {
    fail @problem(
      "it has {@reader.row.size.with_noun("cell", "cells")}, and the first row has {@columns.size}"
    )
  }

  true
}

fn CsvFile.read_row(edit self) -> Bool {
  @reader.next() catch e {
    fail @problem("{e.kind.message()} (line {e.line} of the file)")
  }
}

// Returns the one column whose name is accepted, if there is one.
pub fn CsvFile.column_where(self, accepts: fn(Str) -> Bool) -> Size? {
  first = try @columns.find_where(name => accepts(name))
  if @columns[first + 1..].first_where(name => accepts(name)) is some(second) {
    fail @duplicate(@columns[first], second)
  }

  first
}

pub fn CsvFile.duplicate(self, first: Str, second: Str) -> Problem {
  @problem("the columns {first} and {second} are for the same thing")
}

// Divides a column's name, such as `label::French`, at its one or two colons. The first part is
// returned in lower case, with an underscore between its words.
pub fn name_parts(column: Str) -> (Text, Str) {
  (first, rest) = column.cut(':')
  (unicode.words(first).join("_").lower_ascii(), unicode.trim((rest else "").trim_prefix(":")))
}

// Finds a column by any of its names, which are written like `list_name` or `bind::relevant`.
pub fn CsvFile.column(self, names: [Str]) -> Size? {
  @column_where(column => is_called(column, names))
}

// Like `column`, but a file may have several of these.
pub fn CsvFile.columns_called(self, names: [Str]) -> List<Size> {
  var found = List<Size>()
  for index, column in @columns {
    if is_called(column, names) { found.push(index) }
  }

  found
}

fn is_called(column: Str, names: [Str]) -> Bool {
  (first, rest) = name_parts(column)
  usual = if rest.is_empty() { first } else { "{first}::{rest.lower_ascii()}" }
  names.any(name => name == usual)
}

pub fn CsvFile.required_column(self, names: [Str]) -> Size {
  @column(names) else fail @problem("there's no {names[0]} column")
}

// A column that the file doesn't have is empty in every row.
pub fn CsvFile.cell(self, column: Size?) -> Str { unicode.trim(@reader.row[column else return ""]) }

// Spreadsheets curl quotes as they're typed, and the tools that build a form straighten them, both
// in conditions and in choices' names.
pub fn straightened(text: Str) -> Text {
  if text.is_ascii() { return text }
  text.replace("‘", "'").replace("’", "'").replace("“", "\"").replace("”", "\"")
}

pub fn CsvFile.number(self) -> Int { @reader.row_number }

pub fn CsvFile.problem(self, reason: Str) -> Problem {
  Problem { file: @name, row: @number(), reason }
}
