fn column_b(text: Str) -> List<Text> {
  var file = open("s.csv", text), cells = List<Text>()
  column = file.required_column(["b", "bee"])
  while file.next() { cells.push(file.cell(column)) }
  cells
}

fn refusal(text: Str) -> Text {
  _ = column_b(text) catch e { return e.message() }
  "accepted"
}

test "a file is read however the spreadsheet saved it" {
  expect column_b(
    each("a,b\n1,x\n\n2, y \n", "\u{feff}a; B\r\n1;x\r\n2;\"y\"", "bee\ta\nx\t1\ny\t2")
  ) == ["x", "y"]
}

test "a column's name has the same parts however it's spaced" {
  column = each("label::French", "Label:French", "label :: French", "label\u{a0}:\u{a0}French")
  expect name_parts(column) == ("label", "French")
}

test "a damaged file is refused at its row" {
  expect refusal("") == "s.csv, row 1: the sheet is empty"
  expect refusal("a,c\n") == "s.csv, row 1: there's no b column"
  expect refusal("b,Bee\n") == "s.csv, row 1: the columns b and Bee are for the same thing"
  expect refusal("a,b\n1,2\n\n1,2,3\n") == "s.csv, row 4: it has 3 cells, and the first row has 2"
  expect refusal("a,b\n1,2\n1,\"2\n") == "s.csv, row 3: a quote isn't closed (line 3 of the file)"
}
