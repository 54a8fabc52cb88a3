// Where a group's title is printed.
import server/scenarios { CommandResult }
import ../main { expect_page, run_on, yes_or_no }

with scenarios

test "a jump into a group finds its title, and the page shows where the group ends" {
  survey = """
    type,name,label,required,relevant
    select_one yn,school,Does any child here go to school?,yes,
    begin_group,young,About your youngest child,,
    select_one yn,young_school,Does this child go to school?,yes,$\{school}='yes'
    integer,age,Age in years,yes,
    end_group,,,,
    select_one yn,ill,Any illness in the last two weeks?,yes,
    """
  page = """
       1. Does any child here go to school? [school]
          ( ) Yes
          ( ) No   -> go to 3

    === About your youngest child

       2. Does this child go to school? [young_school]
          ( ) Yes
          ( ) No

    === About your youngest child (continued)

       3. Age in years [age]
          Whole number: ____________

    === About your youngest child (finished)

       4. Any illness in the last two weeks? [ill]
          ( ) Yes
          ( ) No

    END
    """
  expect_page(survey, page)
  interviews = "school,young_school,age,ill\nyes,no,7,no\nno,,3,yes\n"
  expect run_on("compare --show", survey, yes_or_no, interviews) == CommandResult {
    stdout: """
      Interview 1: same
        tablet: 1 2 3 4
        paper:  1 2 3 4
      Interview 2: same
        tablet: 1 3 4
        paper:  1 3 4
      Both forms asked the same questions in the same order in 2 of 2 interviews.
      Every question came up.

      """,
  }
}

test "groups continue from the outside in, and finish from the inside out" {
  survey = """
    type,name,label,required,relevant
    select_one yn,kids,Do children live here?,yes,
    select_one yn,well,Do you use a well?,yes,
    select_one yn,sick,Was anyone sick?,yes,
    begin_group,health,Health,,
    begin_group,plain,,,
    text,illness,Which illness?,yes,$\{sick}='yes' and $\{kids}='yes'
    end_group,,,,
    begin_group,clinic,The nearest clinic,,
    text,who,Who went there?,yes,$\{sick}='yes'
    integer,minutes,Minutes to walk there,yes,
    end_group,,,,
    begin_group,none,Nothing here,,
    end_group,,,,
    end_group,,,,
    """
  page = """
       1. Do children live here? [kids]
          ( ) Yes
          ( ) No

       2. Do you use a well? [well]
          ( ) Yes
          ( ) No

       3. Was anyone sick? [sick]
          ( ) Yes
          ( ) No   -> go to 7

    === Health

       4. CHECKPOINT. Is this true?
          - At 1, "Yes" is ticked
          ( ) True
          ( ) False  -> go to 6

       5. Which illness? [illness]
          __________________________________________________

    === The nearest clinic

       6. Who went there? [who]
          __________________________________________________

    === Health (continued)

    === The nearest clinic (continued)

       7. Minutes to walk there [minutes]
          Whole number: ____________

    === The nearest clinic (finished)

    === Health (finished)

    END
    """
  expect_page(survey, page)
}

test "a group continues below its first checkpoint, if a jump passes over that" {
  survey = """
    type,name,label,required,relevant
    select_one yn,kids,Do children live here?,yes,
    select_one yn,sick,Was any adult sick?,yes,
    begin_group,care,Care at home,,$\{sick}='yes' or $\{kids}='yes'
    text,carer,Who gives the care?,yes,
    end_group,,,,
    begin_group,food,Food,,
    integer,meals,Meals yesterday,yes,
    end_group,,,,
    """
  page = """
       1. Do children live here? [kids]
          ( ) Yes
          ( ) No

       2. Was any adult sick? [sick]
          ( ) Yes  -> go to 4
          ( ) No

    === Care at home

       3. CHECKPOINT. Is this true?
          - At 1, "Yes" is ticked
          ( ) True
          ( ) False  -> go to 5

    === Care at home (continued)

       4. Who gives the care? [carer]
          __________________________________________________

    === Care at home (finished)

    === Food

       5. Meals yesterday [meals]
          Whole number: ____________

    === Food (finished)

    END
    """
  expect_page(survey, page)
}
