// How labels are printed: hints that stand in for them, their own numbers and jumps, and wrapping.
import server/scenarios
import ../main { expect_page, run_on }

with scenarios

test "a hint with no label is the label" {
  survey = """
    type,name,label,hint,required
    note,nn,,Ask the next part in private.,
    integer,age,<b></b>,Q7. Age in years,yes
    text,job,Your work?,Paid or not,yes
    text,other,,,yes
    """
  page = """
       1. Ask the next part in private. [nn]

       2. Age in years [age] (Q7 on the tablet)
          Whole number: ____________

       3. Your work? [job]
          Hint: Paid or not
          __________________________________________________

       4. other [other]
          __________________________________________________

    END
    """
  expect_page(survey, page)
}

test "a label's own number can't be taken for the page's" {
  survey = """
    type,name,label,required,relevant
    note,intro,Read the consent text.,,
    select_one yn,water,1. Do you fetch water?,yes,
    integer,minutes,2. How many minutes does it take?,yes,$\{water}='yes'
    select_one yn,latrine,3. Do you have a latrine?,yes,
    select_one yn,soap,4. Do you have soap?,yes,
    """
  page = """
       1. Read the consent text. [intro]

       2. Do you fetch water? [water] (1 on the tablet)
          ( ) Yes
          ( ) No   -> go to 4

       3. How many minutes does it take? [minutes] (2 on the tablet)
          Whole number: ____________

       4. Do you have a latrine? [latrine] (3 on the tablet)
          ( ) Yes
          ( ) No

       5. Do you have soap? [soap] (4 on the tablet)
          ( ) Yes
          ( ) No

    END
    """
  expect_page(survey, page)
}

test "only an opening number moves, and only from a label or a title" {
  survey = """
    type,name,label,hint,required
    begin_group,water,Q2. Water,,
    text,why,q07) Why?,1. Probe twice.,
    select_one coded,many,5 or more people?,,yes
    note,can,2.5 litres fill one can.,,
    note,part,1.2. Storage,,
    note,lone,12.,,
    end_group,,,,
    """
  page = """
    === Water (Q2 on the tablet)

       1. Why? [why] (optional) (q07 on the tablet)
          Hint: 1. Probe twice.
          __________________________________________________

       2. 5 or more people? [many]
          ( ) 1. Yes
          ( ) 2. No

       3. 2.5 litres fill one can. [can]

       4. 1.2. Storage [part]

       5. 12. [lone]

    === Water (Q2 on the tablet) (finished)

    END
    """
  expect_page(survey, page, "list_name,name,label\ncoded,1,1. Yes\ncoded,2,2. No\n")
}

test "a label that reads like a jump gets a warning" {
  survey = "type,name\nselect_one yn,a\n"
  choices = "list_name,name,label\nyn,y,Yes\nyn,n,No -> go to 5\n"
  result = run_on("print", survey, choices)
  expect result.exit_code == 0 and result.stdout.contains("( ) No -> go to 5\n")
  expect result.stderr
    == "paperskips: warning: question 1 has words that read like a jump: No -> go to 5\n"
}

test "a jump that the program didn't derive is never printed without a warning" {
  (words, is_jump) = each(
    ("-> go to 12", true),
    ("If not then GO\u{a0}TO\nEND.", true),
    ("(skip to Q4)", true),
    ("Skip to question 4", true),
    ("Do they go to school?", false),
    ("From 5 to 12", false),
    ("Two years ago to 2 days ago", false),
  )
  var cells: List<Text> = ["Group", "Label", "Hint", "Choice"]
  cells[each(0..4)] = "\"{words}\""
  rows =
    "begin_group,g,{cells[0]},\n{each("select_one", "select_multiple")} l,a,{cells[1]},{cells[2]}"
  survey = "type,name,label,hint\ntext,first,,\n{rows}\nend_group,,,\n"
  choices = "list_name,name,label\nl,x,{cells[3]}\n"
  result = run_on("print", survey, choices)
  expect result.exit_code == 0 and result.stderr.lines().size == if is_jump { 1 } else { 0 }
  expect result.stderr.contains("question 2 has words that read like a jump") == is_jump
}

test "Chinese text wraps, and a long choice leaves room for another's jump" {
  survey = """
    type,name,label,required,relevant
    select_one s,a,您家的食物够吃吗？,yes,
    text,b,过去三十天里您家为什么没有足够的食物请告诉我们最主要的原因以及你们采取了哪些办法来应对,yes,$\{a}='no'
    """
  choices = """
    list_name,name,label
    s,yes,够
    s,no,不够，过去三十天里我们不得不减少每天的用餐次数，或者向亲戚朋友借钱借粮食
    """
  page = """
       1. 您家的食物够吃吗？ [a]
          ( ) 够                    -> go to END
          ( ) 不够，过去三十天里我们不得不减少每天的用餐次数，或者
              向亲戚朋友借钱借粮食

       2. 过去三十天里您家为什么没有足够的食物请告诉我们最主要的原因以及你们采取了哪
          些办法来应对 [b]
          __________________________________________________

    END
    """
  expect_page(survey, page, choices)
}

test "Khmer text wraps at its zero-width spaces" {
  word = "គ្រួសារ\u{200b}"  // This takes five columns.
  page = """
       1. Family:
          {word.repeat(14)}
          {word.repeat(6)} [a]

    END
    """
  expect_page("type,name,label\nnote,a,Family: {word.repeat(20)}", page)
}

test "choices get their names if a broken word would make them look alike" {
  (piece, long) = ("abcdefghij\u{200b}", "x".repeat(52))
  survey = "type,name,label,required\nselect_one l,a,Say: {piece.repeat(9)}end,yes\n"
  choices = "list_name,name,label\nl,one,{long}y\nl,two,{long} y\nl,three,{long}\n"
  page = """
       1. Say:
          {piece.repeat(7)}
          {piece.repeat(2)}end [a]
          ( ) {long}
              y [one]
          ( ) {long}
              y [two]
          ( ) {long}

    END
    """
  expect_page(survey, page, choices)
}
