// What's taken out of a label as markup.
import random
import server/scenarios
import ../main { expect_page, run_on }
import ../written_forms

with scenarios

test "markup isn't printed, and what only looks like it is" {
  survey = """
    type,name,label,hint,required
    begin_group,g,<B>Livestock</B>,,
    note,intro,"**Read aloud:** <span style=""color:red"">this is private</span>.<br/>Thanks",,
    integer,goats,# of goats with age <5 and weight >20,<p>Count them.</p><p>Don't <em>guess</em>.</p>,yes
    note,odd,**a*b** is <big>odd</big> **,,
    note,blank,<br>,,
    end_group,,,,
    """
  page = """
    === Livestock

       1. Read aloud: this is private. Thanks [intro]

       2. # of goats with age <5 and weight >20 [goats]
          Hint: Count them. Don't guess.
          Whole number: ____________

       3. a*b is <big>odd</big> ** [odd]

       4. blank [blank]

    === Livestock (finished)

    END
    """
  expect_page(survey, page)
}

test "numbers and look-alike choices are judged without their markup" {
  survey = """
    type,name,label,hint,required,relevant
    select_one src,src,**3.** Source?,,yes,
    select_one yn,far,Is it far?,,yes,
    text,why,Why?,,yes,$\{src}='open'
    """
  page = """
       1. Source? [src] (3 on the tablet)
          ( ) Well [safe]
          ( ) Well [open]
          ( ) Tap

       2. Is it far? [far]
          ( ) Yes
          ( ) No

       3. CHECKPOINT. Is this true?
          - At 1, "Well [open]" is ticked
          ( ) True
          ( ) False  -> go to END

       4. Why? [why]
          __________________________________________________

    END
    """
  expect_page(
    survey,
    page,
    "list_name,name,label\nyn,yes,Yes\nyn,no,No\nsrc,safe,<b>Well</b>\nsrc,open,Well\nsrc,tap,**Tap**\n",
  )
}

test "markup changes nothing that's printed, warned of or compared" (seed: Int) {
  var rng = random.new(seed)
  plain = written_forms.draw(edit rng, has_repeats: each(false, true))
  styled = plain.with_markup(edit rng)
  for command in ["print", "compare --show --samples 5"] {
    result = run_on(command, styled.survey.join(""), styled.choices)
    expect result.exit_code == 0 and result == run_on(command, plain.survey.join(""), plain.choices)
  }
}
