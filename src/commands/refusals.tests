// What's refused. The refusals for rosters, ticks and languages are with their other tests.
import random
import server/scenarios
import ../main { run_on }
import ../pencil
import ../written_forms

with scenarios

// Each of these follows an integer that's called n.
const untranslatable: List<Text> = [
  "begin_repeat,r,,,,",
  "range,x,,,,",
  "select_one missing,x,,,,",
  "text,n,,,,",
  `text,x,,,,${n} + 1 > 2`,
  `text,x,,,,${n} = ${n}`,
  `text,x,,,,${n} > 0.0000001`,
  `text,x,,,,${n} > 1 or count(${n}) = 1`,
  `text,x,,,,false() and ${x} = ''`,
  `text,x,,,,selected(${n}, '1')`,
  `text,x,,,,count-selected(${n}) > 1`,
  `begin_group,x,,,,${later} = 1`,
]

test "one row that paper can't follow has the whole form refused, at that row" (seed: Int) {
  var rng = random.new(seed)
  var written = written_forms.draw(edit rng)
  at = rng.between(1, written.survey.size)
  written.survey.insert(at, "integer,n,,,,\n{untranslatable[rng.below(untranslatable.size)]}\n")
  survey = written.survey.join("") + "integer,later,,,,\n"
  for command in ["print", "compare"] {
    result = run_on(command, survey, written.choices)
    expect result.exit_code == 2 and result.stdout == ""
    expect result.stderr.starts_with("paperskips: survey, row {at + 2}: ")
  }
}

test "no route depends on an answer that a tablet lets nobody give" (seed: Int) {
  var rng = random.new(seed)
  written = written_forms.draw(edit rng)
  locked = (rng.choice(written.fields()) else return).name
  defaults = written.draw_replies(edit rng)
  survey = written.survey_locking(edit rng, locked)
  result = run_on("print", survey, written.choices)
  if written.first_to_mention(locked) is some(index) {
    expect result.exit_code == 2 and result.stdout == ""
    expect result.stderr.starts_with("paperskips: survey, row {index + 2}: ")
    return
  }

  booklet = pencil.read(result.stdout)
  for _ in 0..20 {
    on_paper = written.draw_replies(edit rng)
    var on_tablet = copy on_paper
    on_tablet[locked] = defaults[locked]
    expect booklet.ask(on_paper) == written.ask(on_tablet)
  }
}
