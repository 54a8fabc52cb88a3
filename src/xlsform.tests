import ./small_forms { ticked, ticks }

const choice_rows = "list_name,name,label\nyn,yes,Yes\n,,\nyn,no,\nodd,a b,A\n"

fn survey(rows: Str, header: Str = "type,name,relevant") -> Survey {
  read_survey(
    csv_file.open("survey", "{header}\n{rows}"),
    read_choices(csv_file.open("choices", choice_rows)),
  )
}

fn refusal(rows: Str, header: Str = "type,name,relevant") -> Text {
  _ = survey(rows, header) catch e { return e.message() }
  "accepted"
}

test "a row becomes a question" {
  expect survey(
    "select_one yn,a,Is it?,Ask twice,TRUE",
    "Type,name,label,hint,required",
  ).form.questions
    == [
      Question {
        name: "a",
        kind: :select_one([
          Choice { name: "yes", label: "Yes" },
          Choice { name: "no", label: "no" },
        ]),
        is_required: true,
        label: "Is it?",
        hint: "Ask twice",
      },
    ]
}

test "a question is optional unless it's always required" {
  required = each("", "no", "false()", `${a} = 1`)
  expect not survey("text,b,{required}", "type,name,required").form.questions[0].is_required
}

test "conditions are read even if their column's name has spaces in it" {
  column = each("bind :: relevant", "bind: relevant", "bind\u{a0}: relevant")
  questions = survey("select_one yn,a,\ntext,b,$\{a} = 'yes'", "type,name,{column}").form.questions
  expect questions[1].relevance == ticked(0, 0)
}

test "a group's condition applies to everything inside it" {
  rows = [
    "select_one yn,a,,",
    `begin_group,outer,Outer,${a} = 'yes'`,
    "select_one yn,b,,",
    "begin_group,empty,Empty,",
    "end_group,,,",
    `begin group,inner,Inner,${b} = 'no'`,
    "text,c,,",
    "end group,,,",
    `text,d,,${b} = 'yes'`,
    "end_group,,,",
    "note,,Thanks,",
  ]
  questions = survey(rows.join("\n"), "type,name,label,relevance").form.questions
  expect questions.map(question => question.relevance) == [
    :constant(true),
    ticked(0, 0),
    :both(ticked(0, 0), ticked(1, 1)),
    :both(ticked(0, 0), ticked(1, 0)),
    :constant(true),
  ]
  expect questions.map(question => question.headings.join("/")) == ["", "Outer", "Inner", "", ""]
  expect questions.map(question => question.ongoing_groups) == [0, 0, 1, 1, 0]
}

test "rows that a tablet doesn't show are left out" {
  rows = "start,start,,\ncalculate,sum,1,\ninteger,hidden,2,\n,,,\ntext,old,,yes\ndate,day,,"
  expect survey(rows, "type,name,calculation,disabled").form.questions.map(q => q.name) == ["day"]
}

test "dates, locations and media get a line to write on, and metadata gets nothing" {
  seen =
    "text date time datetime dateTime barcode geopoint geotrace geoshape image audio video file"
  for written in seen.words() {
    expect survey("{written},a,").form.questions.map(question => question.kind) == [:write_in]
  }

  unseen = "calculate hidden start end today audit start-geopoint background-audio "
    + "deviceid username email phonenumber simserial subscriberid"
  for written in unseen.words() { expect survey("{written},a,").form.questions.is_empty() }
}

test "a translation that's only markup is missing, so another is used" {
  header = "type,name,label::English,label::French"
  expect survey("text,a,<p></p>,**Nom**", header).form.questions[0].label == "Nom"
}

test "a label in any language comes before a hint in any" {
  header = "type,name,label::English,label::French,hint::English,hint::French"
  questions = survey("text,a,,Nom,Ask,\ntext,b,,,<br>,Lisez", header).form.questions
  expect questions.map(question => "{question.label}/{question.hint}") == ["Nom/Ask", "Lisez/"]
}

test "a name that stands in for a label has no markup to drop" {
  expect survey("text,**a**,<br>", "type,name,label").form.questions[0].label == "**a**"
}

test "a tablet shows a calculated row even if its label is only markup" {
  expect refusal("integer,a,<br>,1 + 2", "type,name,{each("label", "hint")},calculation")
    == "survey, row 2: the tablet calculates this answer, which paper can't do"
}

test "a second column of constraints doesn't get a form refused" {
  header = "type,name,constraint,constraint_message,bind::constraint"
  row = "select_multiple yn,a,count-selected(.) <= 3,count-selected(.) <= 1,count-selected(.) <= 2"
  expect survey(row, header).form.questions[0].most_ticks == Nat.from_u64(2)
}

test "a warning has its row" {
  expect survey("select_one yn,a,\ntext,b,$\{a} = 'Yes'").warnings.map(warning => warning.message())
    == ["survey, row 3: no answer to a matches 'Yes'"]
}

test "a choice's name matches a condition, whichever of them has a curled apostrophe" {
  (name, value) = (each("d'eau", "d’eau"), each("d'eau", "d’eau"))
  relevant = each("$\{a} = “{value}”", "\"selected($\{a}, “{value}”)\"")
  read = read_survey(
    csv_file.open("survey", "type,name,relevant\nselect_one need,a,\ntext,b,{relevant}"),
    read_choices(csv_file.open("choices", "list_name,name\nneed,savon\nneed,{name}")),
  )
  expect read.form.questions[1].relevance == ticked(0, 1)
}

test "a form that can't be translated faithfully is refused at its row" {
  expect refusal("text,a,$\{b} = ''\ntext,b,")
    == "survey, row 2: there's no question called b before this row"
  expect refusal("text,a,$\{a} = ''")
    == "survey, row 2: there's no question called a before this row"
  expect refusal("calculate,a,\ntext,b,$\{a} = 1")
    == "survey, row 3: a isn't a question, so an interviewer can't look it up"
  expect refusal("text,a,\ntext,a,") == "survey, row 3: an earlier row is also called a"
  expect refusal("text,,") == "survey, row 2: a question needs a name"
  expect refusal("begin_group,g,\ntext,a,") == "survey, row 2: this group never ends"
  expect refusal("end_group,,") == "survey, row 2: there's no group to end"
  expect refusal("begin_repeat,r,") == "survey, row 2: this repeat never ends"
  expect refusal("select_one yn or_other,a,")
    == `survey, row 2: the type "select_one yn or_other" isn't supported`
  expect refusal("select_one ny,a,") == "survey, row 2: there are no choices in a list called ny"
  expect refusal("select_multiple odd,a,")
    == "survey, row 2: a select_multiple can't have a space in a choice's name: a b"
  expect refusal("integer,a,Total,1 + 2", "type,name,label,calculation")
    == "survey, row 2: the tablet calculates this answer, which paper can't do"
}

test "a condition on a read-only question is refused, since only the tablet has its answer" {
  header =
    "type,name,{each("read_only", "read only", "readonly", "bind::readonly")},default,relevant"
  rows = "integer,round,{each("yes", "true()", "today() > 1")},2,\ntext,new,,,$\{round} = 2"
  expect refusal(rows, header)
    == "survey, row 3: round is read-only, so its answer comes from the tablet"
}

test "a list's choices need names of their own" {
  (rows, reason) = each(
    ("yn,yes\nyn,yes", "yn already has a choice called yes"),
    ("yn,d'eau\nyn,d’eau", "yn already has a choice called d'eau"),
    ("yn,yes\nyn,", "a choice needs a list and a name"),
  )
  _ = read_choices(csv_file.open("choices", "list_name,name\n{rows}")) catch e {
    expect e == Problem { file: "choices", row: 3, reason }
    return
  }

  expect false
}

const with_count = "type,name,relevant,repeat_count"

test "a repeat's item belongs to the groups around it, and its questions to those inside it" {
  rows = [
    "select_one yn,a,,,",
    `begin_group,outer,Outer,,${a} = 'yes'`,
    "begin_repeat,r,,A hint,",
    "select_one yn,b,,,",
    `begin_group,inner,Inner,,${b} = 'no'`,
    "text,c,,,",
    "text,d,,,",
    "end_group,,,,",
    "end_repeat,,,,",
    "text,e,,,",
    "end_group,,,,",
  ]
  digital = survey(rows.join("\n"), "type,name,label,hint,relevant").form
  expect digital.questions[1]
    == Question { name: "r", kind: :note, relevance: ticked(0, 0), label: "r", headings: ["Outer"] }
  expect digital.questions[2].ongoing_groups == 1
  expect digital.repeats[0].questions.map(q => (q.relevance, q.headings.size, q.ongoing_groups))
    == [(:constant(true), 0, 0), (ticked(3, 1), 1, 0), (ticked(3, 1), 0, 1)]
}

test "a repeat with no questions leaves nothing behind" {
  rows =
    "begin_group,g,Group\nbegin_repeat,r,Repeat\ncalculate,c,\nend_repeat,,\ntext,a,\nend_group,,"
  digital = survey(rows, "type,name,label").form
  expect digital.repeats.is_empty()
    and digital.questions.map(q => q.headings.join("/")) == ["Group"]
}

test "a count is an integer question, a number or empty" {
  (cell, count) = each(
    ("$\{n}", Count.answer_to(0)),
    ("1", Count.exactly(1)),
    ("500", Count.exactly(500)),
    ("", Count.as_needed),
  )
  header =
    "type,name,{each("repeat_count", "Repeat Count", "count", "jr:count", "control::jr:count")}"
  expect survey(
    "integer,n,\nbegin repeat,r,{cell}\ntext,a,\nend repeat,,",
    header,
  ).form.repeats[0].count == count
}

test "any other count is refused" {
  (cell, reason) = each(
    (
      each("0", "501", "-1", "2.5", "two", `${d}`, `${n} + 1`, `${n}${n}`, "position(..)"),
      "repeat_count has to be an integer question, a whole number from 1 to 500 or empty",
    ),
    (`${a}`, "there's no question called a before this row"),
    (`${c}`, "c isn't a question, so an interviewer can't look it up"),
    (`${locked}`, "locked is read-only, so its answer comes from the tablet"),
  )
  earlier = "integer,n,,\ndecimal,d,,\ncalculate,c,,\ninteger,locked,yes,"
  expect refusal(
    "{earlier}\nbegin_repeat,r,,{cell}\ninteger,a,,\nend_repeat,,,",
    "type,name,read_only,repeat_count",
  ) == "survey, row 6: {reason}"
}

test "a number of ticks can be a repeat's condition, but not its count" {
  (above, below) = ("select_multiple yn,m,,\nbegin_repeat,r", "text,a,,\nend_repeat,,,")
  count = `count-selected(${m})`
  expect survey("{above},{count} > 1,\n{below}", with_count).form.questions[1].relevance
    == ticks(0, low: 2)
  expect refusal("{above},,{count}\n{below}", with_count)
    .starts_with("survey, row 3: repeat_count has to be an integer question")
}

test "a repeat has to have a name, and to nest properly" {
  (rows, message) = each(
    ("begin_repeat,r;begin_group,g;begin_repeat,s", "row 4: a repeat can't be inside another"),
    (
      "begin_group,g;begin_repeat,r;end_group,;end_repeat,",
      "row 3: this repeat crosses a group's edge at row 4",
    ),
    (
      "begin_repeat,r;begin_group,g;end_repeat,;end_group,",
      "row 2: this repeat crosses a group's edge at row 4",
    ),
    ("begin_repeat,r;end_group,", "row 3: there's no group to end"),
    ("begin_group,g;end_repeat,", "row 3: there's no repeat to end"),
    ("begin_repeat,;end_repeat,", "row 2: a repeat needs a name"),
    ("begin_repeat,r;text,r", "row 3: an earlier row is also called r"),
    ("begin_repeat,r;text,a;end_repeat,;text,a", "row 5: an earlier row is also called a"),
  )
  expect refusal(rows.replace(";", "\n"), "type,name") == "survey, {message}"
}

test "nothing outside a repeat may mention what's in it" {
  repeat = "begin_repeat,r,,\ninteger,a,,\nend_repeat,,,"
  later = each(
    `text,b,${a} = 1,`,
    `begin_group,g,${a} = 1,`,
    `begin_repeat,s,${a} = 1,`,
    `begin_repeat,s,,${a}`,
  )
  reason = "a is inside a repeat, so it has no one answer here"
  expect refusal("{repeat}\n{later}", with_count) == "survey, row 5: {reason}"
  expect refusal("{repeat}\nbegin_repeat,s,,\ntext,b,$\{a} = 1,", with_count)
    == "survey, row 6: {reason}"
  expect refusal("{repeat}\ntext,b,$\{r} = '',", with_count)
    == "survey, row 5: r isn't a question, so an interviewer can't look it up"
  expect refusal("begin_repeat,r,$\{a} = 1,\ninteger,a,,", with_count)
    == "survey, row 2: there's no question called a before this row"
}

const with_calculation = "type,name,relevant,calculation"

test "position(..) is the copy's number, and so is a calculation of just that" {
  relevant = each(
    "position(..) > 1",
    "1 < position ( .. )",
    "not(position(..)<=1) and position(..) >= 2",
    `${nth} > '1'`,
  )
  calculation = "{each("calculate", "integer")},nth,,{each("position(..)", "position( .. )")}"
  row = each("text,a,{relevant},", "begin_group,g,{relevant},\ntext,a,,\nend_group,,,")
  digital = survey("begin_repeat,r,,\n{calculation}\n{row}\nend_repeat,,,", with_calculation).form
  for number in 1..=3 {
    expect digital.repeats[0].questions[0].relevance.holds([:blank, :number(number)])
      == (number > 1)
  }
}

test "position(..) is refused unless its row is directly inside a repeat" {
  (above, row) = each(
    ("text,a,\ntext,b,", "text"),
    ("text,a,\ntext,b,", "begin_repeat"),
    ("begin_repeat,r,\nend_repeat,,", "text"),
    ("begin_repeat,r,\nbegin_group,g,", each("text", "begin_group")),
  )
  expect refusal("{above}\n{row},c,position(..) = 1")
    == "survey, row 4: position(..) is only for a row that's directly inside a repeat"
  expect refusal("begin_repeat,r,\ntext,a,position({each("", ".", "../..")}) = 1")
    == "survey, row 3: the function position() isn't supported"
}

test "no other calculation stands for the copy's number" {
  rows = each(
    "note,n,,\nbegin_repeat,r,,\ncalculate,nth,,position(..) + 1",
    "note,n,,\nbegin_repeat,r,,\ncalculate,nth,true(),position(..)",
    "begin_repeat,r,,\nbegin_group,g,,\ncalculate,nth,,position(..)",
    "note,n,,\ncalculate,nth,,position(..)\nbegin_repeat,r,,",
  )
  expect refusal("{rows}\ntext,a,$\{nth} = 1,", with_calculation)
    == "survey, row 5: nth isn't a question, so an interviewer can't look it up"
  ended = "begin_repeat,r,,\ncalculate,nth,,position(..)\nend_repeat,,,"
  expect refusal("{ended}\ntext,a,$\{nth} = 1,", with_calculation)
    == "survey, row 5: nth is inside a repeat, so it has no one answer here"
}

test "a copy's number that can't be gets a warning" {
  expect survey("begin_repeat,r,\ntext,a,position(..) = 1.5\nend_repeat,,").warnings
      .map(warning => warning.message())
    == ["survey, row 3: no answer to position(..) matches '1.5'"]
}
