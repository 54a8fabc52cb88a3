// How a repeat is printed as a sheet, and how its copies are compared.
import server/scenarios { CommandResult }
import ../main { expect_page, run_on, yes_or_no }

with scenarios

const roster_choices = "list_name,name,label\nyn,yes,Yes\nyn,no,No\nsex,f,Female\nsex,m,Male\n"

const members = """
  type,name,label,required,relevant,repeat_count
  select_one yn,consent,Do you agree to take part?,yes,,
  integer,size,How many people live here?,yes,$\{consent}='yes',
  begin_repeat,member,Household member,,$\{consent}='yes',$\{size}
  text,m_name,First name,yes,,
  select_one sex,m_sex,Sex of $\{m_name},yes,,
  integer,m_age,Age in years,yes,,
  select_one yn,m_pregnant,Is she pregnant?,yes,$\{m_sex}='f' and $\{m_age} >= 15,
  end_repeat,,,,,
  note,thanks,Thank you.,,,
  """

test "a repeat is printed once, as a sheet to copy" {
  page = """
       1. Do you agree to take part? [consent]
          ( ) Yes
          ( ) No   -> go to 4

       2. How many people live here? [size]
          Whole number: ____________

       3. SHEET A: Household member [member]
          Copies to fill in: the answer to 2, or none if it's blank or below 1

       4. Thank you. [thanks]

    END
    \u{c}
    SHEET A: Household member
    Interview: ____________

       5. Which copy is this? Count from 1, and don't read this aloud.
          Whole number: ____________

       6. First name [m_name]
          __________________________________________________

       7. Sex of [answer to 6] [m_sex]
          ( ) Female
          ( ) Male

       8. Age in years [m_age]
          Whole number: ____________
          If it's at most 14   -> go to END A
          If it's at least 15  -> go to 9

       9. CHECKPOINT. Is this true?
          - At 7, "Female" is ticked
          ( ) True
          ( ) False  -> go to END A

      10. Is she pregnant? [m_pregnant]
          ( ) Yes
          ( ) No

    END A. Start the next copy. After the last, carry on from 3.
    """
  expect_page(members, page, roster_choices)
}

const children = """
  type,name,label,required,relevant,calculation
  select_one yn,moved,Has the household been displaced?,yes,,
  select_one yn,kids,Do any children live here?,yes,,
  begin_repeat,child,Child,,$\{kids}='yes',
  calculate,nth,,,,position(..)
  begin_group,school,Schooling,,,
  select_one yn,same,Same school as the first child?,yes,$\{nth} > 1,
  select_one yn,likes,Does child $\{nth} like school?,yes,$\{kids}='yes',
  end_group,,,,,
  select_one yn,born,Born before you moved?,yes,$\{moved}='yes',
  end_repeat,,,,,
  """

test "a sheet is routed by its copy's number, and by the main page's answers" {
  page = """
       1. Has the household been displaced? [moved]
          ( ) Yes
          ( ) No

       2. Do any children live here? [kids]
          ( ) Yes
          ( ) No   -> go to END

       3. SHEET A: Child [child]
          Copies to fill in: as many as are needed

    END
    \u{c}
    SHEET A: Child
    Interview: ____________

       4. Which copy is this? Count from 1, and don't read this aloud.
          Whole number: ____________
          If it's at most 1   -> go to 6
          If it's at least 2  -> go to 5

    === Schooling

       5. Same school as the first child? [same]
          ( ) Yes
          ( ) No

    === Schooling (continued)

       6. Does child [answer to 4] like school? [likes]
          ( ) Yes
          ( ) No

    === Schooling (finished)

       7. CHECKPOINT. Is this true?
          - At 1, "Yes" is ticked
          ( ) True
          ( ) False  -> go to END A

       8. Born before you moved? [born]
          ( ) Yes
          ( ) No

    END A. Start the next copy. After the last, carry on from 3.
    """
  expect_page(children, page)
}

test "sheets follow in order, and their items are routed and grouped as notes are" {
  survey = """
    type,name,label,required,relevant,repeat_count
    select_one yn,farm,Do you farm?,yes,,
    begin_group,work,Work,,,
    begin repeat,plot,,,$\{farm}='yes',3
    decimal,area,Area in hectares,,,
    end repeat,,,,,
    begin_repeat,job,2. **Job**,,$\{farm}='no',
    text,main_job,Why is this your main job?,yes,position(..) <= 1,
    text,employer,Employer,yes,,
    end_repeat,,,,,
    end_group,,,,,
    note,bye,We have noted $\{area}.,,,
    """
  page = """
       1. Do you farm? [farm]
          ( ) Yes
          ( ) No   -> go to 3

    === Work

       2. SHEET A: plot [plot]
          Copies to fill in: 3
          Then go to 4

    === Work (continued)

       3. SHEET B: Job [job] (2 on the tablet)
          Copies to fill in: as many as are needed

    === Work (finished)

       4. We have noted [area]. [bye]

    END
    \u{c}
    SHEET A: plot
    Interview: ____________

       5. Which copy is this? Count from 1, and don't read this aloud.
          Whole number: ____________

       6. Area in hectares [area] (optional)
          Number: ____________

    END A. Start the next copy. After the last, carry on from 2.
    \u{c}
    SHEET B: Job (2 on the tablet)
    Interview: ____________

       7. Which copy is this? Count from 1, and don't read this aloud.
          Whole number: ____________
          If it's at most 1   -> go to 8
          If it's at least 2  -> go to 9

       8. Why is this your main job? [main_job]
          __________________________________________________

       9. Employer [employer]
          __________________________________________________

    END B. Start the next copy. After the last, carry on from 3.
    """
  expect_page(survey, page)
}

test "a label only points to an answer on the main page or on its own sheet" {
  all = `${head} ${r} ${a} ${nth} ${b}`
  survey = """
    type,name,label,calculation
    text,head,{all},
    begin_repeat,r,{all},
    text,a,{all},
    calculate,nth,,position(..)
    note,later,{all},
    end_repeat,,,
    begin_repeat,s,,
    text,b,{all},
    end_repeat,,,
    """
  page = run_on("print", survey).stdout
  for line in [
    "   1. [answer to 1] [r] [a] [nth] [b] [head] (optional)",
    "   2. SHEET A: [answer to 1] [r] [a] [nth] [b] [r]",
    "SHEET A: [answer to 1] [r] [answer to 5] [nth] [b]",
    "   5. [answer to 1] [r] [answer to 5] [nth] [b] [a] (optional)",
    "   6. [answer to 1] [r] [answer to 5] [answer to 4] [b] [later]",
    "   8. [answer to 1] [r] [a] [nth] [answer to 8] [b] (optional)",
  ] {
    expect page.lines().has(line)
  }
}

test "an empty reference on a sheet points to the copy's number" {
  survey = "type,name,label\nbegin_repeat,r,\nnote,a,Child $\{}\nend_repeat,,"
  expect run_on("print", survey).stdout.contains("   3. Child [answer to 2] [a]\n")
}

test "a sheet and its item get the same warnings as the main page" {
  survey = """
    type,name,label,relevant
    begin_repeat,never,Never,false()
    note,a,Unused,
    end_repeat,,,
    begin_repeat,r,If none then go to 9,
    note,b,Skip to the next or skip to END,
    end_repeat,,,
    """
  result = run_on("print", survey)
  expect result.stdout.contains("   1. SHEET A: Never [never]\n      (No route leads here.)\n\n")
  expect result.stderr.lines().map(line => line.trim_prefix("paperskips: warning: ")) == [
    "question 1 is never asked",
    "question 2 has words that read like a jump: If none then go to 9",
    "question 4 is never asked",
    "question 6 has words that read like a jump: Skip to the next or skip to END",
  ]
}

test "a condition on a copy's answer, or a repeat in a repeat, prints nothing" {
  (survey, row) = each(
    (
      members.replace(
        "note,thanks,Thank you.,,,",
        `note,refer,Refer her to the clinic.,,${m_pregnant}='yes',`,
      ),
      10,
    ),
    (
      "type,name,label\nbegin_repeat,member,Member\ntext,m_name,First name\nbegin_repeat,illness,Illness\n"
        + "text,which,Which illness?\nend_repeat,,\nend_repeat,,\n",
      4,
    ),
  )
  result = run_on("print", survey, roster_choices)
  expect result.exit_code == 2 and result.stdout == ""
  expect result.stderr.starts_with("paperskips: survey, row {row}: ")
}

const member_columns =
  "consent,size,m_name[1],m_sex[1],m_age[1],m_pregnant[1],m_name[2],m_sex[2],m_age[2],m_pregnant[2]"

test "compare shows each copy in brackets" {
  rows = """
    yes,2,Ana,f,15,no,Ben,m,40,
    no,3,,,,,,,,
    yes,0,,,,,,,,
    yes,1,Eva,f,14,,Mia,f,20,yes
    """
  stdout = """
    Interview 1: same
      tablet: 1 2 [6 7 8 10] [6 7 8] 4
      paper:  1 2 [6 7 8 10] [6 7 8] 4
    Interview 2: same
      tablet: 1 4
      paper:  1 4
    Interview 3: same
      tablet: 1 2 4
      paper:  1 2 4
    Interview 4: same
      tablet: 1 2 [6 7 8] 4
      paper:  1 2 [6 7 8] 4
    Both forms asked the same questions in the same order in 4 of 4 interviews.
    Every question came up.

    """
  expect run_on("compare --show", members, roster_choices, "{member_columns}\n{rows}")
    == CommandResult { stdout }
}

test "compare numbers the copies, and a number that can't be gets a warning" {
  survey = """
    type,name,label,required,relevant,repeat_count
    integer,n,How many?,yes,,
    begin_repeat,r,Member,,,$\{n}
    select_one yn,kin,Related?,yes,position(..) > 1,
    text,half,Never,yes,position(..) = 1.5,
    end_repeat,,,,,
    note,bye,Thank you.,,,
    """
  stdout = """
    Interview 1: same
      tablet: 1 [] [5] 3
      paper:  1 [] [5] 3
    Interview 2: same
      tablet: 1 3
      paper:  1 3
    Both forms asked the same questions in the same order in 2 of 2 interviews.
    These questions never came up: 6

    """
  stderr = "paperskips: warning: survey, row 5: no answer to position(..) matches '1.5'\n"
  expect run_on("compare --show", survey, yes_or_no, "n,kin[2],half[1]\n2,no,\n-1,,\n")
    == CommandResult { stdout, stderr }
  expect run_on("compare --show", survey, yes_or_no, "n,kin[2],half[1]\n1,,\n501,no,\n")
    == CommandResult {
      exit_code: 2,
      stderr: "{stderr}paperskips: interviews, row 3: r needs more than 500 copies\n",
    }
}

test "made-up interviews reach a question that's only on the 40th copy" {
  survey = """
    type,name,required,relevant
    begin_repeat,r,,
    select_one yn,a,yes,
    text,b,yes,position(..) = 40
    end_repeat,,,
    """
  expect run_on("compare", survey, yes_or_no).stdout.lines() == [
    "Both forms asked the same questions in the same order in 1,000 of 1,000 interviews.",
    "Every question came up.",
  ]
}

test "a copy that asks nothing has empty brackets" {
  survey = "type,name,relevant,repeat_count\ninteger,n,,\nbegin_repeat,r,,2\ntext,a,$\{n} > 1,\nend_repeat,,,"
  expect run_on("compare --show", survey, roster_choices, "n,a[1]\n1,\n").stdout
    .contains("  paper:  1 [] []\n")
}

test "a repeat with no count has a column for its number of copies" {
  interviews = """
    moved,kids,child,likes[1],born[1],same[2],likes[2]
    no,yes,2,yes,,no,no
    yes,yes,,,,,
    """
  stdout = """
    Interview 1: same
      tablet: 1 2 [6] [5 6]
      paper:  1 2 [6] [5 6]
    Interview 2: same
      tablet: 1 2
      paper:  1 2
    Both forms asked the same questions in the same order in 2 of 2 interviews.
    These questions never came up: 8

    """
  expect run_on("compare --show", children, roster_choices, interviews) == CommandResult { stdout }
}

test "an interview that lacks a copy's required answers is refused" {
  rows = "yes,1,Ana,f,15,no,,,,\nyes,3,Ana,f,15,no,Ben,m,40,\n"
  expect run_on("compare --show", members, roster_choices, "{member_columns}\n{rows}")
    == CommandResult {
      exit_code: 2,
      stderr: "paperskips: interviews, row 3: m_name[3] is asked and required, but has no answer\n",
    }
}
