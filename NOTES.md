# Notes

## Rules that must always hold
1. For the same answers, the paper form asks exactly the questions that the tablet asks, in the
   same order. That goes for the main page with its sheets, however many copies a household needs.
2. Every jump goes forward, to something that's printed on the main page or to its end, or else
   within its own sheet. No jump enters or leaves a sheet.
3. An answer gets a direct jump to a question only when that question is certain to be next.
4. The interviewer is never stuck: every answer has a route, a checkpoint only looks back, and a
   choice that it names fits just one box. The one exception is in a checkpoint that's nested ten or
   more deep, where a word that's broken at a line's end can make a choice look like another that
   has a space there.
5. A form that can't be translated faithfully is refused, with the row that's at fault.
6. An interviewer who goes from before a titled group to any item in it finds that group's title
   just above the item.
7. A label's or title's opening number, as README.md defines it, is never printed where it could
   pass for the page's.
8. Every word of a label that isn't markup reaches the page.
9. An answer on one copy of a sheet never changes what's asked on another, or on the main page.
10. To follow a line about the number of ticks, an interviewer only has to count those at one question.
11. Text that the form has in the language that was asked for is printed in that language.
12. Every jump is printed within 80 columns, and wrapping loses no visible character.
13. Neighboring questions on a page that have the same conditions need one checkpoint at most, however
    tangled those are. Two questions have the same conditions if `and` joins the same ones, in any
    order, whether they're a group's or the question's own.

## Other rules that a user would notice

### Reading a form
- A column is found whatever its name's case, with one colon or two, with spaces around those, and
  with a space for an underscore. `repeat_count` may also be headed `count`, `jr:count` or
  `control::jr:count`.
- Metadata, calculations, disabled rows and rows with no type and no name aren't printed. A visible
  question whose answer the tablet calculates is refused.
- Two questions or repeats can't share a name, and nor can two choices in one list. A repeat needs a
  name, which no condition may mention.
- A question is required only if `required` is yes, true or true(). It then has no route for no
  answer, since a tablet wouldn't go on. An optional one has.
- A question is read-only unless its `read_only` is empty, no, false or false(). It's printed like
  any other.
- A curled quote counts as a straight one, in a condition, a choice's name and an interview.

### Conditions and routes
- A skipped question counts as blank. A blank equals `''`. With any other value it passes `!=`, and
  fails the other comparisons.
- A number question's answer is compared as a number even with a quoted value, so 2.5 equals '2.50'.
- A value that matches no answer, such as a misspelled choice, gets a warning and never matches.
  A number of ticks only gets that warning for being equal to a fraction, as an integer does.
- A question or a repeat that's never reached keeps its number, and has "(No route leads here.)" in
  place of its answer or its number of copies. Such a repeat's sheet is still printed, and `print`
  warns of its item and of each of its questions.
- Conditions that are too tangled to work out exactly may get a needless or a wordy checkpoint, which
  is acceptable, since it never changes what's asked. A group with such a condition may have it
  checked again at and after each follow-up, and a question that it rules out may be printed as
  usual, with no warning. A condition that pairs up two lists' boxes, such as "any need is unmet",
  isn't too tangled: its group gets one checkpoint, whose False jumps past it, with or without
  follow-ups and rosters.

### Ticks
- A `select_multiple` is routed by one box at a time, or by its number of ticks if a condition counts
  them. What only a combination of boxes, or of boxes and that number, decides is left to a
  checkpoint, even though the destination is certain. A question that only boxes and that number
  together rule out is printed as usual, with no warning.
- A line about the number of ticks has a condition's own comparison, less any `not()` and with `=`
  for `!=`, as a box's line does. If that settles nothing, it has the opposite, which for "at least
  2" is worded "at most 1", and for "2" is "NOT 2". Failing that, it has a range between two of the
  conditions' numbers, such as "at least 2 and at most 3".
- A limit on ticks may be written `3.0` or `03`, and is printed even if the list has fewer boxes. If
  the survey has several columns of constraints, the lowest limit in any of them is printed.

### Text
- Choices whose labels would look alike are printed with their names, and if they still do, their
  whole list is numbered. Labels look alike if they differ only in the kind or number of spaces
  between words, in invisible characters or in how an accent was typed. Letters of different
  alphabets count as different. So do "Ice cream" and "Icecream", unless one of the two has a word of
  over 52 columns, which a line's end may break.
- A zero-width space at the start of a word isn't a place to break it. A letter is only parted from
  its marks if together they're wider than a line. A checkpoint's words stay whole where it's nested
  so deep that fewer than six columns are left.
- Markup is dropped once, tags before `**`, and every other rule about text applies to what's left.
  Text that's only markup counts as empty, so a choice with no other label gets its name. But a
  calculation whose label or hint is only markup is still visible.
- A tag needs its `>`, can only have a `<` or `>` inside a quoted value, and has only attributes'
  names before its first `=`. So `a <b 5 or >20` and `<I don't know>` stay as typed. An attribute
  needs no value, so `<I refuse>` is a tag.
- An opening number is judged by how it looks. Its digits may be in any script, any kind of space
  ends it, and invisible characters don't count. Direction marks stay at the front of the label.
- A label is printed in its author's words, even if they read like a jump, as "No -> go to 5" does.
  `print` warns of "go to" or "skip to" before a number, such as 5 or Q5, "question" or "end".
- A label's line breaks become spaces, and its control codes become U+FFFD. Its direction marks are
  kept, and a code that sets the direction of a whole run of text becomes such a mark.
- `${name}` in a label is printed as "[answer to 3]". It's printed as "[name]" if it isn't a question,
  is on a sheet that the label isn't on, or stands for `position(..)` and is calculated below the
  label. A repeat's label is on its sheet only at the sheet's top.

### Languages
- A language's code is its last parentheses, if they have two or three letters and perhaps a suffix,
  as in `(ckb)` or `(pt-BR)`. Any others are part of its name, so two names that differ there are two
  languages, even with one code. So are `Kurdish (kmr)` and `Kurdish (ckb)`.
- Each text comes from the column that fits the language best. `--language` prefers a whole name to
  the start of one, so `French` picks `French (fr)` over `French (Canada)`, and it takes `Kurdish` for
  `Kurdish (ckb)` if the labels have nothing closer. A column of hints or choices fits if it has the
  language's code or its name, as the labels or `--language` spell them, so `hint::English` goes with
  `label::English (en)`. That's unless it fits another label column better. Text that's missing comes
  from a dialect of the language, if there's one.

### Groups
- A checkpoint is an item of the groups of the question that it precedes. A group with no title, or
  no questions, prints nothing.
- Between two items, the "(finished)" lines come first, innermost group first. The "(continued)"
  lines and new titles follow, outermost first. Each repeats the title as it was first printed, has
  an empty line above it, and wraps as a title does.

### Repeats
- A repeat with no questions takes no number and no letter, though its condition and its count are
  still checked. A note counts as a question there.
- A repeat that crosses a group's edge is refused at its first row, and the message also names the
  row where one of them ends too early.
- What's certain on reaching a sheet is the repeat's condition, those of the groups around it, that
  a question which gives its count has an answer of at least 1, and whatever follows from those.
- A copy's number is routed as any required integer is, so that a miswritten one still has a route.
  So `position(..) = 1` prints a line for "at most 0", and `position(..) > 3` in a repeat of 3 gets
  no warning.
- A sheet's title wraps under its first word. Sheets after Z are AA, AB and so on.

### Interviews
- In `--interviews`, a choice is given by its name, and several by names with spaces between them.
  Other columns are ignored, and a question with no column is blank, with a warning. An answer to a
  skipped question is checked but not used. A row that a tablet wouldn't take is refused, and so is
  a file with no interviews. An empty line isn't an interview, even in a file of one column, but a
  row of empty cells is.
- A copy's column has a plain number from 1 up, so `m_age`, `m_age[0]` and `m_age[01]` are other
  columns. A repeat's own column takes a whole number that isn't below 0, and gets a warning if it's
  missing. A repeat that's skipped needs no copies, whatever its count.
- Made-up interviews are drawn at random, but up to 1,000 are passed over to find those with no
  copies, one and several of each sheet. A sheet that's very rarely reached can still be missed, and
  its questions are then listed as never having come up.
