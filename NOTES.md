# Notes

## Open questions about the spec
- Should `(count-selected(.) <= 3)`, in parentheses, or `3 >= count-selected(.)` print a limit? They
  weren't among the forms that were asked for, so for now they get the warning.
- In a checkpoint that's nested ten or more deep, a word of 52 columns or fewer can be broken too. If
  another choice differs only by a space just there, the checkpoint seems to name either. Should all
  choices that differ only by a space, such as "Ice cream" and "Icecream", get their names?

## Rules that must always hold
1. For the same answers, the paper form asks exactly the questions that the tablet asks, in the
   same order. That goes for the main page with its sheets, however many copies a household needs.
2. Every jump goes forward, to something that's printed on the main page or to its end, or else
   within its own sheet. No jump enters or leaves a sheet.
3. An answer gets a direct jump to a question only when that question is certain to be next.
4. The interviewer is never stuck: every answer has a route, a checkpoint only looks back, and a
   choice that it names fits just one box.
5. A form that can't be translated faithfully is refused, with the row that's at fault.
6. An interviewer who goes from before a titled group to any item in it finds that group's title
   just above the item.
7. A label's or title's opening number, as README.md defines it, is never printed where it could
   pass for the page's.
8. Every word of a label that isn't markup reaches the page.
9. An answer on one copy of a sheet never changes what's asked on another, or on the main page.
10. To follow a line about the number of ticks, an interviewer only has to count those at one question.
11. Text that the form has in the language that was asked for is printed in that language.
12. Every jump is printed within 80 columns, and wrapping loses no visible character.
13. Neighboring questions on a page that have the same conditions need one checkpoint at most, however
    tangled those are.

## Other rules that a user would notice
- The form language is XLSForm, with its sheets saved as CSV.
- A checkpoint is a numbered question that the interviewer answers from the form, so a jump may land
  on one.
- A required question has no route for no answer, since a tablet wouldn't go on. An optional one has.
- A skipped question counts as blank. A blank equals `''`. With any other value it passes `!=`, and
  fails the other comparisons. But it has 0 ticks, as on a tablet, so it passes
  `count-selected(${q}) < 2`.
- Checkpoints and questions share one run of numbers, so a question's number isn't its row.
- A checkpoint is an item of the groups of the question that it precedes. A group with no title, or
  no questions, prints nothing.
- Between two items, the "(finished)" lines come first, innermost group first. The "(continued)"
  lines and new titles follow, outermost first. Each repeats the title as it was first printed, has
  an empty line above it, and wraps as a title does.
- A question is required only if `required` is yes, true or true(). If that cell has a condition,
  the question is optional, so that a blank has a route.
- Apart from a limit on ticks, constraints, choice filters and defaults stay off the page for now, and
  `appearance` is ignored. Every choice is printed, and every number has a route.
- A limit on ticks may be written `3.0` or `03`, and is printed even if the list has fewer boxes. If a
  sheet has several columns of constraints, the lowest limit in any of them is printed.
- Metadata, calculations and disabled rows aren't printed. A visible question whose answer the
  tablet calculates is refused.
- A question is read-only unless its `read_only` is empty, no, false or false(). It's printed like
  any other, without its default, but no condition may mention it.
- A `select_multiple` is routed by one box at a time, or by its number of ticks if a condition counts
  them. If only a combination of its boxes, or of boxes and that number, decides where to go, that's
  left to a checkpoint, even though the destination is certain. A question that only boxes and that
  number together rule out is printed as usual, with no warning, though it's never asked.
- A line about the number of ticks has a condition's own comparison, less any `not()` and with `=`
  for `!=`, as a box's line does. If that settles nothing, it has the opposite, or failing that a
  range between two of the conditions' numbers, such as "at least 2 and at most 3".
- For a number of ticks, the opposite of "at least 2" is worded "at most 1", and that of "2" is "NOT 2".
- Conditions that are too tangled to work out exactly may get a needless or a wordy checkpoint, which
  is acceptable, since it never changes what's asked. A group with such a condition may have it
  checked again at and after each follow-up. A question that they rule out may then be printed as
  usual, with no warning, though it's never asked.
- A condition that pairs up two lists' boxes, such as "any need is unmet", isn't too tangled. Its
  group gets one checkpoint, whose False jumps past it, with or without follow-ups and rosters.
- Two questions have the same conditions if `and` joins the same ones, in any order, whether they're
  a group's or the question's own.
- A curled quote counts as a straight one, in a condition, a choice's name and an interview.
- A number question's answer is compared as a number even with a quoted value, so 2.5 equals '2.50'.
- A value that matches no answer, such as a misspelled choice, gets a warning and never matches.
  A number of ticks only gets that warning for being equal to a fraction, as an integer does.
- A question that can never be asked gets a warning from `print`. It keeps its number, and is
  printed with no room for an answer.
- Two questions can't share a name, and nor can two choices in one list. Choices whose labels would
  look alike are printed with their names, and if they still do, their whole list is numbered. Labels
  look alike if they differ only in the kind or number of spaces between words, in invisible
  characters or in how an accent was typed. Letters of different alphabets count as different.
  If one has a word of over 52 columns, which a line's end may break, no spaces count at all.
- A zero-width space at the start of a word isn't a place to break it. A letter is only parted from
  its marks if together they're wider than a line. A checkpoint's words stay whole where it's nested
  so deep that fewer than six columns are left.
- Markup is dropped once, tags before `**`, and every other rule about text applies to what's left.
  Text that's only markup counts as empty: another language's is used, or else a question's hint, or
  else a question's or a choice's name. But a calculation whose label or hint is only markup is still
  visible.
- A tag needs its `>`, can only have a `<` or `>` inside a quoted value, and has only attributes'
  names before its first `=`. So `a <b 5 or >20` and `<I don't know>` stay as typed. An attribute
  needs no value, so `<b and c>` and `<I refuse>` are tags.
- An opening number is judged by how it looks. Its digits may be in any script, any kind of space
  ends it, and invisible characters don't count. Direction marks stay at the front of the label.
- A label is printed in its author's words, even if they read like a jump, as "No -> go to 5" does.
  `print` warns of "go to" or "skip to" before a number, such as 5 or Q5, "question" or "end".
- A label's line breaks become spaces, and its control codes become U+FFFD. Its direction marks are
  kept, and a code that sets the direction of a whole run of text becomes such a mark.
- `${name}` in a label is printed as "[answer to 3]", or as "[name]" if it isn't a question, or
  is on a sheet that the label isn't on. A repeat's label is on its sheet only at the sheet's top.
- Without `--language`, labels are in the language of the survey's first label column. Text that's
  missing in that language is printed in another, and in a dialect of it if there's one.
- A language's code is its last parentheses, if they have two or three letters and perhaps a suffix,
  as in `(ckb)` or `(pt-BR)`. Any others are part of its name, so two names that differ there are two
  languages, even with one code. So are `Kurdish (kmr)` and `Kurdish (ckb)`.
- `--language` prefers a language's whole name to the start of one, so `French` picks `French (fr)`
  over `French (Canada)`. It takes `Kurdish` for `Kurdish (ckb)`, if the labels have nothing closer.
- A column of hints or choices is in the chosen language if it has its code or its name, as the labels
  or `--language` spell them, so `hint::English` goes with `label::English (en)`. That's unless it
  fits another label column better.
- In `--interviews`, a choice is given by its name, and several by names with spaces between them.
  Other columns are ignored, and a question with no column is blank, with a warning. An answer to a
  skipped question is checked but not used. A row that a tablet wouldn't take is refused, and so is
  a file with no interviews. An empty line isn't an interview, even in a file of one column, but a
  row of empty cells is.
- A column is found whatever its name's case, with one colon or two, with spaces around those, and
  with a space for an underscore. A row with no type and no name is passed over.
- A repeat needs a name, which no question or other repeat may have, and no condition may mention.
  Its hint isn't printed. One with no questions takes no number and no letter, though its condition
  and its count are still checked. A note counts as a question there.
- `repeat_count` may also be headed `count`, `jr:count` or `control::jr:count`, as XLSForm allows.
- A repeat that crosses a group's edge is refused at its first row, and the message also names the
  row where one of them ends too early.
- What's certain on reaching a sheet is the repeat's condition, those of the groups around it, that
  a question which gives its count has an answer of at least 1, and whatever follows from those.
- A copy's number is routed as any required integer is, so that a miswritten one still has a route.
  So `position(..) = 1` prints a line for "at most 0", and `position(..) > 3` in a repeat of 3 gets
  no warning.
- A repeat that's never reached has "(No route leads here.)" in place of its number of copies. Its
  sheet is still printed, and its item and its questions each get a warning.
- A sheet's title wraps under its first word. Sheets after Z are AA, AB and so on.
- A label above the calculation that stands for `position(..)` prints its name, as "[name]".
- In `--interviews`, a copy's column has a plain number from 1 up, so `m_age`, `m_age[0]` and
  `m_age[01]` are other columns. A repeat's own column takes a whole number that isn't below 0, and
  gets a warning if it's missing. A repeat that's skipped needs no copies, whatever its count.
- Made-up interviews are drawn at random, but up to 1,000 are passed over to find those with no
  copies, one and several of each sheet. A sheet that's very rarely reached can still be missed, and
  its questions are then listed as never having come up.
