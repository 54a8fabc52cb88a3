import ./form { Count }
import ./small_forms { choices, form_of, household_size, item, ticked, yes_no }

fn read_row(cells: Str) -> List<Answer> {
  digital = form_of([
    Question { ..yes_no(), name: "one" },
    Question { name: "count", kind: :integer, is_required: true, relevance: ticked(0, 0) },
    Question { name: "size", kind: :decimal },
    Question { name: "many", kind: :select_multiple(choices(3)) },
    Question { name: "words", kind: :write_in },
  ])
  var rows = csv_file.open("s", "one,count,size,many,words,_id\n{cells},7")
  found = columns(digital, rows)
  if not rows.next() { panic("there's a row") }
  read(digital, rows, found).answers
}

fn refusal(cells: Str) -> Text {
  _ = read_row(cells) catch e { return e.reason }
  "accepted"
}

test "a row has an answer of each kind" {
  expect read_row("c0,-3,0.5,c2 c0,hello")
    == [:choice(0), :number(-3), :number(1_000_000), :choices([2, 0]), :written]
  expect read_row("c1,,,,") == [:choice(1), :blank, :blank, :blank, :blank]
}

test "a name that's given twice in a cell is one tick" {
  expect read_row("c1,,,c2 c0 c2 c2 c0,")[3] == :choices([2, 0])
}

test "a row that a tablet couldn't have recorded is refused" {
  expect refusal("c0,,,,") == "count is asked and required, but has no answer"
  expect refusal("c2,,,,") == `one takes the name of one of its choices, not "c2"`
  expect refusal("c0,1.5,,,") == `count takes a whole number, not "1.5"`
  expect refusal("c1,,big,,").starts_with("size takes a number")
  expect refusal("c1,,,c0 c9,").starts_with("many takes names of its choices")
}

// If `one` is c0, each copy asks for an age, and then has a note and an optional question.
fn roster(count: Count) -> Form {
  var digital = form_of([Question { ..yes_no(), name: "one" }, household_size])
  digital.add_repeat(item(ticked(0, 0)), count, [
    Question { name: "age", kind: :integer, is_required: true },
    Question { name: "thanks", kind: :note },
    Question { name: "job", kind: :write_in },
  ])
  digital
}

// Returns the ages that are read, or else why the row is refused.
fn ages(count: Count, header: Str, cells: Str) -> Text {
  var rows = csv_file.open("s", "{header}\n{cells}")
  found = columns(roster(count), rows) catch e { return e.message() }
  if not rows.next() { panic("there's a row") }
  household = read(roster(count), rows, found) catch e { return e.message() }
  household.copies[0]
    .map(answers => if answers[0] is :number(age) { "{age}" } else { "?" })
    .join(" ")
}

test "each copy has columns of its own, in any order" {
  header = "age[2],one,size,age[1],age[3],r,age,age[0],age[01],age[+1],age[x]"
  cells = "20,c0,2,10,30,3,a,b,c,d,e"
  expect ages(:answer_to(1), header, cells) == "10 20"
  expect ages(:exactly(1), header, cells) == "10"
  expect ages(:as_needed, header, cells) == "10 20 30"
  expect ages(each(Count.answer_to(1), Count.as_needed), "one,size,r", "c0,,") == ""
}

test "a copy's answers are checked, even if it isn't needed" {
  expect ages(:exactly(1), "one,age[1],age[600]", "{each("c0", "c1")},1,old")
    == `s, row 2: age[600] takes a whole number, not "old"`
  expect ages(:exactly(3), "one,age[1],age[3]", "c0,1,3")
    == "s, row 2: age[2] is asked and required, but has no answer"
  expect ages(:exactly(1), "one,age[1],age[1]", "c0,1,1")
    == "s, row 1: the columns age[1] and age[1] are for the same thing"
  count = each("-1", "1.5", "few")
  expect ages(:as_needed, "one,r", "c1,{count}")
    == "s, row 2: r takes a number of copies, not \"{count}\""
}

test "a row may need 500 copies, and no more" {
  (count, name) = each((Count.answer_to(1), "size"), (Count.as_needed, "r"))
  header = "one,{name},{List.filled_by(501, index => "age[{index + 1}]").join(",")}"
  cells = ",7".repeat(501)
  expect ages(count, header, "c0,500{cells}").count("7") == 500
  expect ages(count, header, "c0,{each("501", "99999999999999999999")}{cells}")
    == "s, row 2: r needs more than 500 copies"
  expect ages(count, header, "c1,501{cells}") == ""
}

test "a question on a sheet is only missing if none of its copies has a column" {
  rows = csv_file.open("s", "one,age[2],job")
  expect columns(roster(:answer_to(1)), rows).missing == ["size", "job"]
  expect columns(roster(:as_needed), rows).missing == ["size", "r", "job"]
}
