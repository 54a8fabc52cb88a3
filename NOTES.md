# Notes

## Open questions about the spec
- **Which form language?** The spec names none. This reads XLSForm, which KoboToolbox and ODK use,
  with its sheets saved as CSV. Whatever it can't put on paper is refused, and never guessed at.
- **May a jump land on a checkpoint?** The spec says that a jump goes to "an existing question or
  the end". Here a checkpoint is a numbered question that the interviewer answers from the form, as
  in the DHS questionnaires, so a jump may land on one. Otherwise each question would need its own
  copy of every checkpoint that follows it.
- **What if a required question gets no answer?** A tablet won't go on, so there's no digital
  interview to match, and the paper gives no route. Only an optional question has one for no answer.

## Rules that must always hold
1. For the same answers, the paper form asks exactly the questions that the tablet asks, in the
   same order.
2. Every jump goes forward, to something that's printed on the form or to the end.
3. An answer gets a direct jump to a question only when that question is certain to be next.
4. The interviewer is never stuck: every answer has a route, and a checkpoint only looks back.
5. A form that can't be translated faithfully is refused, with the row that's at fault.
