// Constraints that limit a list's ticks.
import random
import server/scenarios
import ../main { expect_page, need_choices, run_on, yes_or_no }
import ../pencil
import ../written_forms

with scenarios

test "a list says how many ticks its constraint allows" {
  survey = """
    type,name,label,required,relevant,constraint
    select_multiple need,needs,What do you need?,yes,,count-selected(.) <= 3
    select_one yn,alike,Are they equally urgent?,yes,count-selected($\{needs}) > 1,
    select_multiple need,got,What did you receive?,yes,,"not(selected(., 'none') and count-selected(.) > 1) and count-selected(.)<3"
    """
  page = """
       1. What do you need? [needs]
          Tick at most 3.
          [ ] Food
          [ ] Water
          [ ] Cash
          [ ] Nothing
          Follow the first line that fits:
          If the number of ticks is at least 2  -> go to 2
          Otherwise                             -> go to 3

       2. Are they equally urgent? [alike]
          ( ) Yes
          ( ) No

       3. What did you receive? [got]
          Tick at most 2.
          [ ] Food
          [ ] Water
          [ ] Cash
          [ ] Nothing

    END
    """
  choices = "{yes_or_no}need,food,Food\nneed,water,Water\nneed,cash,Cash\nneed,none,Nothing\n"
  expect_page(survey, page, choices)
}

const tick_all = "Tick all that apply."

const unprinted_limit =
  "the page can't show this constraint's count-selected(), so it says to tick all that apply"

test "any other constraint that counts ticks gets a warning" {
  survey = """
    type,name,label,required,constraint
    integer,size,How many live here?,yes,. > 0
    select_multiple need,needs,What do you need?,yes,count-selected(.) <= 2 or $\{size} > 5
    """
  result = run_on("print", survey, need_choices)
  expect result.exit_code == 0 and result.stdout.contains("[needs]\n      Tick all that apply.\n")
  expect result.stderr == "paperskips: warning: survey, row 3: {unprinted_limit}\n"
}

test "so does a limit that's in parentheses or turned around" {
  survey = """
    type,name,label,required,constraint
    select_multiple need,a,Needed?,yes,(count-selected(.) <= 1)
    select_multiple need,b,Received?,yes,1 >= count-selected(.)
    """
  page = """
       1. Needed? [a]
          Tick all that apply.
          [ ] Food
          [ ] Cash

       2. Received? [b]
          Tick all that apply.
          [ ] Food
          [ ] Cash

    END
    """
  expect_page(survey, page, "list_name,name,label\nneed,food,Food\nneed,cash,Cash\n", warnings: [
    "survey, row 2: {unprinted_limit}",
    "survey, row 3: {unprinted_limit}",
  ])
}

// Parts of a constraint that set no limit, though some have one inside them or come close to one.
const other_parts: List<Text> = [
  `${floor} != 'a or b'`,
  `${or} > 1`,
  "../or = ../and-or",
  `. != "it's ("`,
  ". != ‘) and count-selected(.) < 2 and (’",
  "(selected(., 'a') or selected(., 'b'))",
  "/data/a[b and count-selected(.) < 2 and c or d]",
  "regex(., '^[a-z]+$')",
  "not(selected(., 'a') and count-selected(.) <= 1 and true())",
  "(count-selected(.) <= 1)",
  "1 >= count-selected(.)",
  "count-selected(.) >= 2",
  "count-selected(.) = 2",
  "count-selected(.) < 1",
  "count-selected(.) <= 0",
  "count-selected(.) <= -2",
  "count-selected(.) <= 1.5",
  "count-selected(.) <= 1 + 1",
  "count-selected(.) <= 1 2",
  "1 + count-selected(.) <= 2",
  "count-selected(..) <= 1",
  `count-selected(${q0}) <= 1`,
  `count-selected(.) <= ${q0}`,
]

// Draws a constraint, with the limit that the page should give for it.
fn draw_constraint(edit rng: random.Rng) -> (Text, Int?) {
  spaces: List<Text> = ["", "", " ", "  ", "\n", "\t", "\u{a0}"]
  var parts = List<Text>(), limits = List<Int>()
  for _ in 0..rng.below(4) {
    if rng.chance(0.5) {
      parts.push(other_parts[rng.below(other_parts.size)] + " ")
      continue
    }

    limit = rng.between(1, 12)
    bound: List<Text> = if rng.chance(0.5) { ["<=", "{limit}"] } else { ["<", "{limit + 1}"] }
    var part = ""
    for token in ["count-selected", "(", ".", ")", bound[0], bound[1]] {
      part.add(token + spaces[rng.below(spaces.size)])
    }

    parts.push(part)
    limits.push(limit)
  }

  joined = parts.join("and ")
  match rng.below(10) {
    0 => ("{joined}or true()", none)
    1 => ("false() or {joined}", none)
    else => (joined, limits.min())
  }
}

test "a constraint gives a list its limit or a warning, and changes nothing else" (seed: Int) {
  var rng = random.new(seed)
  written = written_forms.draw(edit rng, has_repeats: each(false, true))
  column = written_forms.write_column(edit rng, ["bind", "constraint"][rng.below(2)..])
  var survey = "{column},{written.survey[0]}", lines = Map<Text, Text>(), warnings = ""
  for index, row in written.rows {
    (constraint, limit) = draw_constraint(edit rng)
    survey.add("\"{constraint.replace("\"", "\"\"")}\",{written.survey[index + 1]}")
    if row is :question(field, _) and field.kind == "select_multiple" {
      lines[field.name] = if limit is some(most) { "Tick at most {most}." } else { tick_all }
      if limit is none and constraint.contains("count-selected") {
        warnings.add("paperskips: warning: survey, row {index + 2}: {unprinted_limit}\n")
      }
    }
  }

  unconstrained = written.survey.join("")
  plain = run_on("print", unconstrained, written.choices)
  result = run_on("print", survey, written.choices)
  expect result.exit_code == 0
  expect result.stderr.lines().sorted() == (plain.stderr + warnings).lines().sorted()

  var booklet = pencil.read(plain.stdout)
  for name, line in lines {
    edit rows = booklet.items[booklet.number_of(name) - 1].rows
    if rows[0].words == tick_all { rows[0].words = line }
  }

  expect pencil.read(result.stdout) == booklet
  expect run_on("compare --show --samples 5", survey, written.choices)
    == run_on("compare --show --samples 5", unconstrained, written.choices)
}
