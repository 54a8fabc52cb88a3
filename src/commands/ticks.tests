// Conditions that count a list's ticks.
import server/scenarios { CommandResult }
import ../main { expect_page, need_choices, run_on }
import ../tally { paper_lines }

with scenarios

test "a list gets a line for its number of ticks" {
  survey = """
    type,name,label,required,relevant
    select_multiple need,needs,What do you need?,yes,
    select_one need,top,Which do you need most?,yes,count-selected($\{needs}) > 1
    note,thanks,Thank you.,,
    """
  page = """
       1. What do you need? [needs]
          Tick all that apply.
          [ ] Food
          [ ] Water
          [ ] Shelter
          [ ] Cash
          Follow the first line that fits:
          If the number of ticks is at least 2  -> go to 2
          Otherwise                             -> go to 3

       2. Which do you need most? [top]
          ( ) Food
          ( ) Water
          ( ) Shelter
          ( ) Cash

       3. Thank you. [thanks]

    END
    """
  expect_page(survey, page, need_choices)
}

test "a line about ticks has its condition's own test" {
  survey = """
    type,name,label,required,relevant
    select_multiple need,got,What did you receive?,yes,
    text,why,Why so little?,yes,count-selected($\{got}) < 3
    select_multiple need,sold,What did you sell?,yes,
    text,price,Which of the two sold for more?,yes,count-selected($\{sold}) = '2'
    """
  page = """
       1. What did you receive? [got]
          Tick all that apply.
          [ ] Food
          [ ] Water
          [ ] Shelter
          [ ] Cash
          Follow the first line that fits:
          If the number of ticks is at most 2  -> go to 2
          Otherwise                            -> go to 3

       2. Why so little? [why]
          __________________________________________________

       3. What did you sell? [sold]
          Tick all that apply.
          [ ] Food
          [ ] Water
          [ ] Shelter
          [ ] Cash
          Follow the first line that fits:
          If the number of ticks is 2  -> go to 4
          Otherwise                    -> go to END

       4. Which of the two sold for more? [price]
          __________________________________________________

    END
    """
  expect_page(survey, page, need_choices)
}

test "a checkpoint counts the ticks at an earlier list" {
  survey = """
    type,name,label,required,relevant
    select_multiple need,needs,What do you need?,yes,
    select_one yn,visit,May we come back?,yes,
    text,phone,Phone number,yes,$\{visit} = 'yes' and 3 <= count-selected($\{needs})
    """
  page = """
       1. What do you need? [needs]
          Tick all that apply.
          [ ] Food
          [ ] Water
          [ ] Shelter
          [ ] Cash

       2. May we come back? [visit]
          ( ) Yes
          ( ) No   -> go to END

       3. CHECKPOINT. Is this true?
          - At 1, the number of ticks is at least 3
          ( ) True
          ( ) False  -> go to END

       4. Phone number [phone]
          __________________________________________________

    END
    """
  expect_page(survey, page, need_choices)
}

test "ticks are counted on a sheet, and for a group" {
  survey = """
    type,name,label,required,relevant
    begin_repeat,member,Member,,
    select_multiple need,needs,What does this person need?,yes,
    begin_group,refer,,,count-selected($\{needs}) >= 3
    text,phone,Phone number,yes,
    end_group,,,,
    end_repeat,,,,
    """
  page = """
       1. SHEET A: Member [member]
          Copies to fill in: as many as are needed

    END
    \u{c}
    SHEET A: Member
    Interview: ____________

       2. Which copy is this? Count from 1, and don't read this aloud.
          Whole number: ____________

       3. What does this person need? [needs]
          Tick all that apply.
          [ ] Food
          [ ] Water
          [ ] Shelter
          [ ] Cash
          Follow the first line that fits:
          If the number of ticks is at least 3  -> go to 4
          Otherwise                             -> go to END A

       4. Phone number [phone]
          __________________________________________________

    END A. Start the next copy. After the last, carry on from 1.
    """
  expect_page(survey, page, need_choices)
}

test "a question that needs more ticks than there are boxes is never asked" {
  survey = """
    type,name,label,required,relevant
    select_multiple need,needs,What do you need?,yes,
    text,more,What else?,yes,count-selected($\{needs}) > 4
    note,thanks,Thank you.,,
    """
  page = """
       1. What do you need? [needs]
          Tick all that apply.
          [ ] Food
          [ ] Water
          [ ] Shelter
          [ ] Cash
          Then go to 3

       2. What else? [more]
          (No route leads here.)

       3. Thank you. [thanks]

    END
    """
  expect_page(survey, page, need_choices, warnings: ["question 2 is never asked"])
}

test "counting a select_one's ticks, or comparing with an answer, prints nothing" {
  of_one = """
    type,name,label,required,relevant
    select_one need,top,Which do you need most?,yes,
    text,why,Why?,yes,count-selected($\{top}) > 0
    """
  with_answer = """
    type,name,label,required,relevant
    select_multiple need,needs,What do you need?,yes,
    integer,met,How many of those are met?,yes,
    text,why,Why not all?,yes,count-selected($\{needs}) > $\{met}
    """
  (survey, message) = each(
    (of_one, "row 3: count-selected() needs a select_multiple"),
    (with_answer, "row 4: a comparison has to be between a question and a value"),
  )
  expect run_on("print", survey, need_choices)
    == CommandResult { exit_code: 2, stderr: "paperskips: survey, {message}\n" }
}

test "compare counts ticks, and a name that's given twice as one" {
  survey = """
    type,name,label,required,relevant
    select_multiple need,needs,What do you need?,yes,
    select_one need,top,Which do you need most?,yes,count-selected($\{needs}) > 1
    note,thanks,Thank you.,,
    """
  stdout = """
    Interview 1: same
      tablet: 1 3
      paper:  1 3
    Interview 2: same
      tablet: 1 2 3
      paper:  1 2 3
    Interview 3: same
      tablet: 1 2 3
      paper:  1 2 3
    Interview 4: same
      tablet: 1 3
      paper:  1 3
    Both forms asked the same questions in the same order in 4 of 4 interviews.
    Every question came up.

    """
  interviews = "needs,top\nwater,\ncash food,cash\nfood water shelter cash,food\nfood food,\n"
  expect run_on("compare --show", survey, need_choices, interviews) == CommandResult { stdout }
}

test "a list that's blank or skipped has 0 ticks" {
  survey = """
    type,name,required,relevant
    select_one yn,aid,yes,
    select_multiple need,got,,$\{aid} = 'yes'
    note,sorry,,count-selected($\{got}) < 2
    """
  interviews = "aid,got\nyes,\nno,food cash\nyes,food cash\n"
  result = run_on("compare --show", survey, need_choices, interviews)
  expect result.exit_code == 0
  expect paper_lines(result.stdout) == ["1 2 3", "1 3", "1 2"]
}
