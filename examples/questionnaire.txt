Go down the page in order, unless an instruction sends you further on. Leave
blank whatever you jump over. A checkpoint is for you to answer from earlier
answers, so don't read it aloud.

   1. May we ask you some questions about your household? [consent]
      ( ) Yes
      ( ) No   -> go to 13

=== Household

   2. How many children under five live here? [children]
      Hint: Count those who slept here last night.
      Whole number: ____________
      If it's at most 0   -> go to 4
      If it's at least 1  -> go to 3

   3. Has any of the [answer to 2] had diarrhea in the last two weeks?
      [diarrhea]
      ( ) Yes
      ( ) No

=== Household (finished)

=== Water

   4. Where do you get most of your drinking water? [source]
      ( ) A tap at home      -> go to 9
      ( ) A well
      ( ) A river or a pond

   5. How far away is it, in kilometers? [distance] (optional)
      Number: ____________
      If it's at most 0.5    -> go to 7
      If it's more than 0.5  -> go to 6
      If there's no answer   -> go to 7

   6. Do you feel safe on the way there? [safe]
      ( ) Yes
      ( ) No

   7. CHECKPOINT. Is this true?
      - At 3, "Yes" is ticked
      ( ) True
      ( ) False  -> go to 9

   8. Do you treat the water before your children drink it? [treats]
      ( ) Yes
      ( ) No

   9. What does your household need most? [needs] (optional)
      Tick all that apply.
      [ ] Soap
      [ ] Water cans
      [ ] Something else
      Follow the first line that fits:
      If "Water cans" is ticked      -> go to 10
      If "Something else" is ticked  -> go to 12
      Otherwise                      -> go to 14

  10. How many water cans do you have? [cans]
      Whole number: ____________

  11. CHECKPOINT. Is this true?
      - At 9, "Something else" is ticked
      ( ) True
      ( ) False  -> go to 14

  12. What else do you need? [other_need]
      __________________________________________________
      Then go to 14

=== Water (finished)

  13. Why did the household decline? [refusal] (optional)
      __________________________________________________

  14. Thank you for your time. [thanks]

END
