# paperskips

When tablets fail, a field team has to conduct its household survey on paper. A digital form says when
each question applies, but a paper form has to say where to go after each answer. paperskips works out
those jumps, and prints a numbered questionnaire that an interviewer can follow with a pencil. For the
same answers, it asks the same questions as the tablet does, in the same order.

## Printing a form
The program reads an XLSForm, which is the kind of spreadsheet that KoboToolbox and ODK use. Save its
`survey` and `choices` sheets as CSV files in UTF-8. This survey is in examples/small/survey.csv, and
its `relevant` column says that the third question is only for a household with a well and children:

    type,name,label,required,relevant
    select_one yes_no,children,Do any children live here?,yes,
    select_one yes_no,well,Do you drink from a well?,yes,
    select_one yes_no,boils,Do you boil the children's water?,yes,${well} = 'yes' and ${children} = 'yes'
    note,thanks,Thank you for your time.,,

Its choices are in examples/small/choices.csv:

    list_name,name,label
    yes_no,yes,Yes
    yes_no,no,No

Build the program and print the form, from the top of this project:

    stet build && cp tmp/main tmp/paperskips && PATH=$PWD/tmp:$PATH
    paperskips print examples/small/survey.csv examples/small/choices.csv

The second command prints this:

    Go down the page in order, unless an instruction sends you further on. Leave
    blank whatever you jump over. A checkpoint is for you to answer from earlier
    answers, so don't read it aloud.

       1. Do any children live here? [children]
          ( ) Yes
          ( ) No

       2. Do you drink from a well? [well]
          ( ) Yes
          ( ) No   -> go to 5

       3. CHECKPOINT. Is this true?
          - At 1, "Yes" is ticked
          ( ) True
          ( ) False  -> go to 5

       4. Do you boil the children's water? [boils]
          ( ) Yes
          ( ) No

       5. Thank you for your time. [thanks]

    END

An answer jumps straight to the next question if that's certain, as "No" does at 2. Otherwise it leads
to a *checkpoint*, which the interviewer answers by looking back at the form. A checkpoint asks only
what its routes don't already know, so 3 doesn't ask about the well. It takes a number as a question
does, and a jump may land on it, so a question's number isn't its row.

Read any warnings before you make copies. They name questions that are never asked, labels that read
like a jump, and limits on ticks that the page can't show. Some things get no warning, and
[Limits](#limits) lists them.

For a longer example, [examples/survey.csv](examples/survey.csv) and
[examples/choices.csv](examples/choices.csv) print as
[examples/questionnaire.txt](examples/questionnaire.txt).

## Comparing the two forms
`compare` puts sample interviews through both the digital form and the paper one. It reports any
interview in which they differ, and any question that never came up.

    paperskips compare examples/small/survey.csv examples/small/choices.csv

That prints:

    Both forms asked the same questions in the same order in 1,000 of 1,000 interviews.
    Every question came up.

It makes up 1,000 interviews, unless `--samples` gives another number, and another `--seed` makes up
other ones. To use your own, give `--interviews` a CSV file with a row for each interview and a column
for each question's name. `--show` lists the questions that each interview asks.

    paperskips compare examples/survey.csv examples/choices.csv --interviews examples/interviews.csv --show

Both commands exit with 0 for success, 2 for bad input and 3 if output was lost. `compare` exits with 1
if the forms differ.

## What's proved, and what's only tested
The program reads a form, works out its *layout*, and puts that into words. The layout is each item's
number, the jumps that are printed and where, what each checkpoint tests, and which questions have room
for an answer. The proofs are about that layout, and don't rule out a crash. Most of the reading, and
all of the wording, is only tested.

`compare` follows the layout, and uses one reading of the form for both the tablet and the paper. So
it can't catch a condition that was misread, or a mistake in the printed words.

Below, a *sheet* is the page that's photocopied for each member of a
[household roster](#household-rosters).

**These things are proved** for every form, once it has been read:
- For any answers that a tablet would take, following the layout asks the same questions in the same
  order, and reaches the end. That's for an interviewer who takes the first jump that fits, and
  reads on where none is printed.
- That holds for rosters, however many copies a household needs: the main page sends for as many as
  the tablet makes, at the same place, and each copy asks what the tablet's does.
- No answer on a copy changes what's asked on the main page or on another copy, or how many there are.
- The numbers count up from 1 through the main page and its sheets, with none missed or repeated.
- Every jump goes forward, to a number on its own page or to that page's end.
- A checkpoint only names questions above it. On a sheet, it may also name those on the main page, as
  far as the item that sends for the sheet.
- An answer jumps directly to a question, or to the end, only if the tablet would go there next on
  that page or copy, whatever the earlier answers were.
- Every answer that a tablet would take has a route. A question is marked "(No route leads here.)"
  only if no interview asks it.
- A question on the main page has no checkpoint if it has the same conditions as the one above it,
  however tangled they are. On a sheet, that's only tested.
- No jump is overlooked in deciding where to repeat a group's title. Printing the title in the right
  place is only tested.

Four steps in reading a condition are proved too, once its text has been taken apart:
- Comparing an `integer` or a `decimal` with a number, by `=`, `<`, `<=`, `>` or `>=`, passes exactly
  the right answers, and never a blank.
- Comparing `count-selected()` in those ways passes exactly the right numbers of ticks, with a blank
  as 0.
- `and`, `or` and `not()` keep their meaning when their parts are joined.
- A question applies just when its own condition holds, and so do those of the groups that were found
  around it.

**These things are only tested:**
- The program reads the CSV files, chooses the language, and refuses a form at the right row.
- It finds a constraint's limit on ticks, and uses a hint as a label.
- It finds each question's groups and repeat, and applies the groups around a repeat to its item.
- It takes conditions and counts apart correctly. That means reading their numbers, turning `3 < ${q}`
  around, matching choices by name, and comparing with `''`. It also means reading `!=` as the opposite
  of `=`, so that a blank passes `${age} != 5`.
- It reads `position(..)`, and a calculation that stands for it, as the copy's number.
- A condition means what it does to a tablet, such as whether an answer is in a range or has a tick,
  and a count that's blank or below 1 means no copies. The proofs use one definition for both forms.
  It follows XPath's rules, and hasn't been run against a real tablet.
- The text says what the layout does. That covers its digits, its words and its wrapping, and the
  sheets' letters and where they say to carry on. Only one of a number's ranges fits, no two choices in
  a list look alike, every jump is within 80 columns, and no character is lost.
- Groups' titles are printed in the right places, a label's own number is moved, and markup is dropped
  but no words are.
- No checkpoint is needless, on small forms and a few large ones, such as a group that applies if any
  of 100 needs is unmet. A condition that ties a dozen or more answers together in several ways can
  get needless ones, and so can a `select_multiple`, as NOTES.md explains.
- A number of ticks gets a line wherever it settles the route, and a question that needs more ticks
  than there are boxes gets its warning.
- `compare` reads and makes up interviews correctly, with no box ticked twice, and reports on them.

A test interviewer who sees only the text takes every possible interview of small random forms. They
also take sample interviews of random XLSForms, which have written conditions, nested groups, repeats,
labels that wrap or look alike, and numbers below zero or with fractions. Those are judged by a test
tablet with its own reading of XPath. Neither shares any code with the program. On the same forms,
every label and title is read back from the text, and adding markup must change nothing.

## What a form can have
A question can be a `select_one`, a `select_multiple`, an `integer`, a `decimal`, a `note` or an
`acknowledge`. Text, dates, locations and media get a line to write on. Groups can nest, and can have
conditions.

A condition can use `and`, `or`, `not()`, `true()`, `false()` and `selected(${q}, 'name')`. It can
compare an earlier answer with a value by `=`, `!=`, `<`, `<=`, `>` or `>=`, but a written answer can
only be compared with `''`. A condition's number has at most 12 digits before its point and 6 after it.

A form is refused, with the row that's at fault, if it has any of these:
- Another type or function, arithmetic, or a comparison of two answers.
- A condition on a read-only question, a later question or any calculation but a copy's number.
- A repeat that's inside another, never ends or crosses a group's edge.
- A condition or a count outside a repeat that mentions anything in it.
- A `repeat_count`, `position(..)` or `count-selected()` that isn't as described below.

## Limits
Check your form for these, since most of them get no warning.
- A misspelled heading, such as `relevent`, is ignored with no warning, so that form is printed with no
  jumps. Labels under `caption` are ignored too, and each question gets its name.
- A required note doesn't stop the interview, as it would on a tablet. A question that's required on a
  condition says "(optional)".
- `read_only` on a group is ignored.
- A missing translation gets no warning, and the text is printed in another language. Nor does a
  calculation in a label, which is printed as its name in brackets, or a jump that's worded in any
  language but English.
- `selected()` refuses a name with a space. For a `select_one`, write `${q} = 'hand pump'` instead.
- `appearance` is ignored, so a grid's heading and a `search()` list print as plain questions.
- Choice filters, defaults and all constraints but a limit on ticks are left off the page. Every choice
  is printed and every number has a route, so an interviewer can record what a tablet would refuse.
- In a checkpoint that's nested ten or more deep, a choice's word can be broken at the end of a line,
  though it's whole in its own list. If another choice differs from it only by a space just there, the
  checkpoint seems to name either.
- A checkpoint that's nested over 33 deep can run off the page.

Very large forms can be slow. One of 20,000 questions that depend on one answer prints in under a
second. A chain in which each depends on the one before is slower: 4,000 take a second or two, and
20,000 over 40 seconds. Each sheet goes over the questions before its repeat again, so 1,000 small
sheets print in a tenth of a second, and 5,000 in about three seconds.

## The finer rules
NOTES.md has the rules that must always hold, and some that are finer still.

### Household rosters
A repeat (`begin_repeat` to `end_repeat`) is printed once, as a sheet to photocopy, so no household is
too large.

    paperskips print examples/roster.csv examples/choices.csv
    paperskips compare examples/roster.csv examples/choices.csv --interviews examples/roster_interviews.csv --show

The first command prints [examples/roster.txt](examples/roster.txt). On its main page the repeat is one
item, which is routed and grouped as a note would be:

       3. SHEET A: Household member [member]
          Copies to fill in: the answer to 2, or none if it's blank or below 1

Its `repeat_count` is an earlier integer question, a whole number from 1 to 500, or empty for "as many
as are needed". A repeat with no label uses its name, and one with no questions prints nothing. The
sheets follow END, each after a form feed, and their numbers carry on:

    SHEET A: Household member
    Interview: ____________

       5. Which copy is this? Count from 1, and don't read this aloud.
          Whole number: ____________
          If it's at most 1   -> go to 7
          If it's at least 2  -> go to 6

       6. Is this person related to the first? [related]
          ( ) Yes
          ( ) No

       7. Age in years [age]
          Whole number: ____________
          If it's at most 17   -> go to 8
          If it's at least 18  -> go to END A

       8. Does this child go to school? [school]
          ( ) Yes
          ( ) No

    END A. Start the next copy. After the last, carry on from 3.

A condition on a sheet may mention earlier answers on the same copy, and the main page's answers from
before the repeat. What's certain on reaching the sheet needs no checkpoint. In a row that's directly
inside the repeat, `position(..)` is the copy's number. A calculation there of just `position(..)`,
with no condition, stands for it in the sheet's later conditions and labels, even inside a group. Only
the groups inside a repeat print their titles on its sheet.

`--show` puts each copy in brackets, as in `1 2 [7] [6 7 8] 4`, and leaves out the sheet's item and
the copy's number. In `--interviews`, `age[2]` is the column for the second copy. A missing column is
blank, with a warning if the question has none at all. If `repeat_count` is empty, the repeat's name
heads a column with the number of copies, where blank means 0. Answers for copies that aren't needed
are checked but not used, and a row that needs over 500 copies is refused. Made-up interviews stay
within that, and include no copies, one and several.

### Ticks
A condition can compare `count-selected(${q})` of an earlier `select_multiple` with a number, as it can
an integer's answer. A question that's blank or was skipped has 0 ticks, as on a tablet. A follow-up
whose condition is `count-selected(${needs}) > 1` is routed by counting the ticks at that one question:

          Follow the first line that fits:
          If the number of ticks is at least 2  -> go to 2
          Otherwise                             -> go to 3

A checkpoint for it would say "At 1, the number of ticks is at least 2".

A `select_multiple` says "Tick at most 3." if its constraint is `count-selected(.) <= 3` or
`count-selected(.) < 4`, however it's spaced, for any whole limit from 1 up. It also does if that's one
of the parts that `and` joins at the constraint's top level, and of several limits it gives the lowest.
The other parts are left off, with no warning.

With any other constraint it says "Tick all that apply.", and `print` warns of the constraint, with its
row, if it has `count-selected`. That includes a minimum, an exact number, and a limit that's beside an
`or` or taken from an answer. It also includes `(count-selected(.) <= 3)`, in parentheses, and
`3 >= count-selected(.)`. No constraint gets a form refused, or changes a route or `compare`, so more
ticks than the limit still have a route.

In `--interviews`, a name that's given twice in one cell is one tick. Made-up interviews tick few boxes
and many, and favor the numbers of ticks on each side of a condition's.

### Languages
Labels are printed in the language of the survey's first label column, unless you ask for another.
`--language French` or `--language fr` picks the labels in `label::French (fr)`, and the hints and
choices that go with them. A dialect is part of a name, so `"Kurdish (Sorani)"` or `ckb` picks
`label::Kurdish (Sorani) (ckb)`. A language is refused if the labels only have another dialect of it,
or if it fits several of their columns equally, as `Kurdish` would. Text that's missing in the chosen
language comes from another.

### Groups
A group begins with `=== TITLE`, and `=== TITLE (finished)` follows its last question. Where a jump
from before the group, even the one at "Start", lands on any of its items but the first,
`=== TITLE (continued)` is printed just above that item.

### Labels
A label's or a title's own number is printed last, so that it can't pass for the page's:

    === Water (Q2 on the tablet)

       4. Do you have a latrine? [latrine] (3 on the tablet)

That's only for a first word of digits, perhaps after Q or q, that ends in "." or ")" and has more
words after it. Only that one word moves. Other openings, such as "5 or more", "2.5 litres", "1.2.",
"3a." and "3.Why?", stay as typed, and so do the numbers in hints and choices.

If a question or a note has a hint and no label in any language, the hint is its label, by all the
rules for labels. With neither, it gets its name. A group's or a repeat's hint isn't printed.

Markup is taken out of labels, hints, titles and choices. The tags `span`, `font`, `b`, `i`, `u`, `em`
and `strong` are dropped, and `br` and `p` become a space. That goes for opening, closing and
self-closing tags, in either case, with or without attributes, so "a<b and c>d" has a tag too. `**` is
dropped in pairs from the left, and an odd last one stays. All else is printed as typed, such as
"Age <5", "# of goats", "a*b", `_this_`, `&nbsp;`, links and other tags.

Lines wrap at spaces, to keep within 80 columns. A word that's too wide for a whole line, as Chinese or
Khmer text often is, starts a line. It's broken after the last zero-width space that fits, or else
after the last character that does, with no hyphen. A letter keeps its marks, and a Chinese character
takes two columns.

## The code
`xlsform`, `languages`, `markup`, `constraint`, `relevance` and `comparison` read a `form`.
`translate` derives the `paper` from the `knowledge` along each route, which is kept in a decision
`diagram`. `layout` numbers one page, and `pages` lays out the main page and a sheet for each repeat.
`printing`, `wording` and `labels` write them out, and `lines` wraps the text. `interview_file` reads
sample interviews, `inventor` makes them up, and `tally` compares the two forms on them. The main
claims are in src/pages.stet, src/layout.stet and src/translate.stet.

A module's own tests are beside it. The tests that run whole commands are in src/commands/, with a file
for each subject, and their helpers are in src/main.tests.
