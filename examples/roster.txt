Go down the page in order, unless an instruction sends you further on. Leave
blank whatever you jump over. A checkpoint is for you to answer from earlier
answers, so don't read it aloud.

   1. May we ask who lives here? [consent]
      ( ) Yes
      ( ) No   -> go to 4

   2. How many people live here? [size]
      Whole number: ____________

   3. SHEET A: Household member [member]
      Copies to fill in: the answer to 2, or none if it's blank or below 1

   4. Thank you for your time. [thanks]

END

SHEET A: Household member
Interview: ____________

   5. Which copy is this? Count from 1, and don't read this aloud.
      Whole number: ____________
      If it's at most 1   -> go to 7
      If it's at least 2  -> go to 6

   6. Is this person related to the first? [related]
      ( ) Yes
      ( ) No

   7. Age in years [age]
      Whole number: ____________
      If it's at most 17   -> go to 8
      If it's at least 18  -> go to END A

   8. Does this child go to school? [school]
      ( ) Yes
      ( ) No

END A. Start the next copy. After the last, carry on from 3.
