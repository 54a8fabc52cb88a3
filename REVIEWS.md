# Reviews
The three bugs below have since been fixed. So have two of the gaps: a limit on ticks is printed, and a
language that fits several columns is refused.

## 2027-01-07, of 2691ccb (after `count-selected()`)
One bug, in choosing the language. I found no wrong route.

### Bug: one dialect is asked for, and another is printed with no warning
With this survey.csv:

    type,name,label::Kurdish (Kurmanji) (kmr),label::Kurdish (Sorani) (ckb),hint::Kurdish (Kurmanji),hint::Kurdish (Sorani)
    select_one yn,a,Kurmanji question,Sorani question,Kurmanji hint,Sorani hint

and this choices.csv:

    list_name,name,label::Kurdish (Kurmanji),label::Kurdish (Sorani)
    yn,y,Kurmanji yes,Sorani yes

run `paperskips print survey.csv choices.csv --language L`.

| L | Right answer | What it did |
|-|-|-|
| `Kurdish (Sorani)` | All in Sorani | Printed "Kurmanji question". Exit 0, no warning |
| `Kurdish (Sorani) (ckb)` | All in Sorani | Printed "Sorani question", but "Kurmanji hint" and "Kurmanji yes". Exit 0, no warning |
| `ckb` | All in Sorani | Exit 2: "there's no label::ckb column" |

README.md says that `--language French` picks `label::French (fr)`, and NOTES.md that a column of hints
or choices is in a language if it has its code or its name. The Sorani text is all there, under the
name that was asked for. An office that reads neither would photocopy the wrong questionnaire.

Likewise, if the only column is `label::Kurdish (Kurmanji)`, then `--language "Kurdish (Sorani)"` prints
Kurmanji and exits 0. It should be refused, as any other language that the form lacks is.

### For the owner to decide
I saw each of these. None breaks a written rule, but each could hurt a user.
- A list whose constraint is `count-selected(.) <= 2` is printed with "Tick all that apply.", and no
  warning. Constraints are left off on purpose, but here the page says the opposite of the form. A
  follow-up for more than 2 ticks, which no tablet reaches, gets a line.
- A question that's required only on a condition is printed as "(optional)".
- A read-only question is printed as an empty line to fill in, without the default that a tablet shows.
- `--language Kurdish` takes the first of `Kurdish (kmr)` and `Kurdish (ckb)`, and a missing translation
  is printed in another language. Neither gets a warning.
- Words that read like a jump only get a warning in English. "Si non, passez à la question 9" gets none,
  though the page's numbers aren't the author's.
- A question that needs Food and Water ticked, and a count of 1, gets a line that leads to it and no
  "never asked" warning. `compare` does list it as never having come up.
- A tangled form of 1,500 questions had a checkpoint that reads "Is this true? This is never true". The
  route is still right.

### What I tried
- 3,000 random forms, with counts of ticks, boxes, numbers, groups and repeats. For 60 interviews each,
  an interviewer of my own followed the printed text, and a tablet of my own judged it. None differed.
- `count-selected()` at its edges: 0, below 0, fractions, more than the boxes, 12 digits, ranges, blank
  and skipped lists, a sheet's own condition, and a name given twice. Also 0, 500 and 501 copies.
- Files with a byte-order mark, semicolons, line breaks in cells, other encodings or a cut-off quote,
  and a full disk. Each was read correctly or refused. A file of interviews with one column, and an
  unquoted `food; water` in it, is refused as having two cells.
- Labels that resemble tags, numbers, jumps or each other, and several languages.
- Size: 30,000 choices, 200 boxes with 1,600 follow-ups, and conditions 150 deep each took under a
  second. A tangled form of 3,000 questions took 8 s, and a chain of 20,000 took 27 s.

## 2027-01-07, of d319275 (the same code, where the review above didn't look)
Two more bugs, one of speed and one of printing. I found no wrong route.

### Bug: a form of 216 questions takes 78 s to print
The form asks which of 14 kinds of aid are needed, with a follow-up for each, and then which were
received. A group of 200 plain questions applies if any need is unmet. Save this as gen.py, run
`python3 gen.py 14 200`, and then `paperskips print survey.csv choices.csv`.

    import sys
    n, m = int(sys.argv[1]), int(sys.argv[2])
    ks = range(n)
    unmet = " or ".join("(selected(${need},'%d') and not(selected(${got},'%d')))" % (k, k) for k in ks)
    rows = ["type,name,required,relevant", "select_multiple aid,need,yes,"]
    rows += ["text,why%d,yes,\"selected(${need},'%d')\"" % (k, k) for k in ks]
    rows += ["select_multiple aid,got,yes,", 'begin_group,unmet,,"%s"' % unmet]
    rows += ["select_one yn,q%d,yes," % k for k in range(m)] + ["end_group,,,"]
    print(*rows, sep="\n", file=open("survey.csv", "w"))
    print("list_name,name", "yn,y", "yn,n", *["aid,%d" % k for k in ks], sep="\n", file=open("choices.csv", "w"))

| Boxes | Questions in the group | Time | Checkpoints | Lines |
|-|-|-|-|-|
| 13 | 200 | 0.6 s | 17 | 1,132 |
| 14 | 20 | 10 s | 33 | 1,181 |
| 14 | 200 | 78 s | 213 | 10,361 |
| 20 | 200 | 5 s | 219 | 14,027 |

It should take seconds, as it does with 13 boxes or with 20. README.md warns of slowness only at
thousands of questions. With three runs at once, 15 or 16 boxes took nearly two minutes. So did 14
boxes with 60 questions and ten small rosters in the group.

### Bug: text with no spaces isn't wrapped, and pushes a jump off the page
With this survey.csv:

    type,name,label,required,relevant
    select_one s,a,您家的食物够吃吗？,yes,
    text,b,为什么不够？,yes,${a}='no'

and this choices.csv:

    list_name,name,label
    s,yes,够
    s,no,不够，过去三十天里我们不得不减少每天的用餐次数，或者向亲戚朋友借钱借粮食

`print` should wrap the long choice and keep the jump within 80 columns, as it does in English.
Instead it prints that choice on one line, and lines up the *short* choice's jump beyond it. So `( ) 够`
is followed by blanks as far as column 84, and only then by `-> go to END`. Exit 0, no warning.
On a page of 80 columns, that jump is cut off or folded onto another line. If it's cut off, a household
with enough food is asked why it hasn't enough. A question's label isn't wrapped either, in Chinese or
in Khmer with zero-width spaces between its words.

### For the owner to decide
I saw each of these. An owner could have meant them, but each could hurt a user.
- NOTES.md accepts "a needless or a wordy checkpoint" in a tangled form. In the first bug's form, from
  14 boxes up, the same checkpoint of 46 lines or more comes before every one of the group's 200
  questions, where one would do. The questionnaire is nine times as long, and there's no warning.
- A misspelled heading, such as `relevent`, drops every condition. The form prints with no jumps and no
  warning. Likewise, labels under `caption` are dropped, and each question gets its name.
- `selected(${a}, 'hand pump')` is refused with "selected() needs the name of one choice", though that
  is the name of one choice of the `select_one`. README.md doesn't list this refusal.
  `${a} = 'hand pump'` works.
- A required note, which forms use to stop an interview ("Too young"), is printed as a plain note, and
  the interviewer reads on. There's no warning.
- `read_only` on a group is ignored. A condition may mention a question inside it, though that's refused
  if the question's own row is read-only.
- A label that shows a calculation is printed as "So you spent [t] a month?", with no warning, and
  nothing on the page says what `t` is.
- A group's hint, such as "Ask in private", is dropped. NOTES.md says that only of a repeat's.
- A grid's heading row (`appearance` of `label`) is printed as a question to answer. A list that's
  filled by `search()` is printed with its column's name as the only choice.

### What I tried
- 1,500 random forms with groups and rosters, and 30 interviews each from a file with its columns
  shuffled. I checked what `compare --interviews --show` lists against a tablet of my own, and none
  differed. They had choices named `1`, `01`, `2.0` and `-99`, compared as text and as numbers, `=` on a
  `select_multiple`, reversed comparisons, curled quotes, and calculations of `position(..)`.
- Size: ranges of codes in a list of 30,000, `!=` on 1,000 boxes, and 300 items with five follow-ups
  each printed in under 3 s. Comparing 500 copies of 300 questions took 16 s.
- Interviews with missing, doubled and far-off columns, decimal commas and Arabic digits, and the
  largest and smallest seeds. Each was read correctly, warned of or refused.
- A form that's empty, tab-separated, behind a link or in a pipe; a folder, swapped sheets and the
  program's own output as input; row numbers after empty lines; and `${name}` in titles and choices on
  both sides of a sheet.
