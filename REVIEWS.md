# Reviews

## 2027-01-07, of 2691ccb (after `count-selected()`)
One bug, in choosing the language. I found no wrong route.

### Bug: one dialect is asked for, and another is printed with no warning
With this survey.csv:

    type,name,label::Kurdish (Kurmanji) (kmr),label::Kurdish (Sorani) (ckb),hint::Kurdish (Kurmanji),hint::Kurdish (Sorani)
    select_one yn,a,Kurmanji question,Sorani question,Kurmanji hint,Sorani hint

and this choices.csv:

    list_name,name,label::Kurdish (Kurmanji),label::Kurdish (Sorani)
    yn,y,Kurmanji yes,Sorani yes

run `paperskips print survey.csv choices.csv --language L`.

| L | Right answer | What it did |
|-|-|-|
| `Kurdish (Sorani)` | All in Sorani | Printed "Kurmanji question". Exit 0, no warning |
| `Kurdish (Sorani) (ckb)` | All in Sorani | Printed "Sorani question", but "Kurmanji hint" and "Kurmanji yes". Exit 0, no warning |
| `ckb` | All in Sorani | Exit 2: "there's no label::ckb column" |

README.md says that `--language French` picks `label::French (fr)`, and NOTES.md that a column of hints
or choices is in a language if it has its code or its name. The Sorani text is all there, under the
name that was asked for. An office that reads neither would photocopy the wrong questionnaire.

Likewise, if the only column is `label::Kurdish (Kurmanji)`, then `--language "Kurdish (Sorani)"` prints
Kurmanji and exits 0. It should be refused, as any other language that the form lacks is.

### For the owner to decide
I saw each of these. None breaks a written rule, but each could hurt a user.
- A list whose constraint is `count-selected(.) <= 2` is printed with "Tick all that apply.", and no
  warning. Constraints are left off on purpose, but here the page says the opposite of the form. A
  follow-up for more than 2 ticks, which no tablet reaches, gets a line.
- A question that's required only on a condition is printed as "(optional)".
- A read-only question is printed as an empty line to fill in, without the default that a tablet shows.
- `--language Kurdish` takes the first of `Kurdish (kmr)` and `Kurdish (ckb)`, and a missing translation
  is printed in another language. Neither gets a warning.
- Words that read like a jump only get a warning in English. "Si non, passez à la question 9" gets none,
  though the page's numbers aren't the author's.
- A question that needs Food and Water ticked, and a count of 1, gets a line that leads to it and no
  "never asked" warning. `compare` does list it as never having come up.
- A tangled form of 1,500 questions had a checkpoint that reads "Is this true? This is never true". The
  route is still right.

### What I tried
- 3,000 random forms, with counts of ticks, boxes, numbers, groups and repeats. For 60 interviews each,
  an interviewer of my own followed the printed text, and a tablet of my own judged it. None differed.
- `count-selected()` at its edges: 0, below 0, fractions, more than the boxes, 12 digits, ranges, blank
  and skipped lists, a sheet's own condition, and a name given twice. Also 0, 500 and 501 copies.
- Files with a byte-order mark, semicolons, line breaks in cells, other encodings or a cut-off quote,
  and a full disk. Each was read correctly or refused. A file of interviews with one column, and an
  unquoted `food; water` in it, is refused as having two cells.
- Labels that resemble tags, numbers, jumps or each other, and several languages.
- Size: 30,000 choices, 200 boxes with 1,600 follow-ups, and conditions 150 deep each took under a
  second. A tangled form of 3,000 questions took 8 s, and a chain of 20,000 took 27 s.
