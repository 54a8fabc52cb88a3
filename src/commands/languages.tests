// Which language each text is printed in.
import random
import server/scenarios { CommandResult }
import ../languages { tongues, written_anyhow }
import ../main { expect_page, run_on }

with scenarios

test "labels are printed in the language that's asked for, or else in the first" {
  survey = "type,name,label::English (en),label::Français (fr)\nselect_one yn,a,Well?,Alors ?\n"
  choices = "list_name,name,label::Français (fr),label::English (en)\nyn,y,Oui,Yes\nyn,n,,No\n"
  expect run_on("print", survey, choices).stdout.contains("Well? [a] (optional)\n      ( ) Yes\n")
  for language in ["FRANÇAIS", "fr"] {
    expect run_on("print --language {language}", survey, choices).stdout
      .contains("Alors ? [a] (optional)\n      ( ) Oui\n      ( ) No\n")
  }

  expect run_on("print --language Dari", survey, choices) == CommandResult {
    exit_code: 2,
    stderr: "paperskips: survey, row 1: there's no label::Dari column\n",
  }
}

test "a form is printed in one language, even if only some columns have its code" {
  survey =
    "type,name,label::English (en),hint::French,hint::English\nselect_one yn,a,Well?,Lisez,Read\n"
  choices = "list_name,name,label::French,label::English\nyn,y,Oui,Yes\n"
  expect run_on("print {each("", "--language en")}", survey, choices).stdout
    .contains("Well? [a] (optional)\n      Hint: Read\n      ( ) Yes\n")
}

test "a language's name isn't taken for what another has in parentheses" {
  survey = "type,name,label::Kurdish (Arabic),label::Arabic (ar)\ntext,a,Ku,Ar\n"
  expect run_on("print --language Arabic", survey).stdout.contains("1. Ar [a]")
}

test "a dialect is printed in full, by its name, its code or both" {
  survey = """
    type,name,label::Kurdish (Kurmanji) (kmr),label::Kurdish (Sorani) (ckb),hint::Kurdish (Kurmanji),hint::Kurdish (Sorani)
    select_one yn,a,Kurmanji question,Sorani question,Kurmanji hint,Sorani hint
    """
  choices = """
    list_name,name,label::Kurdish (Kurmanji),label::Kurdish (Sorani)
    yn,y,Kurmanji yes,Sorani yes
    yn,n,Kurmanji no,
    """
  page = """
       1. Sorani question [a] (optional)
          Hint: Sorani hint
          ( ) Sorani yes
          ( ) Kurmanji no

    END
    """
  wanted = each("Kurdish (Sorani)", "Kurdish (Sorani) (ckb)", "ckb")
  expect_page(survey, page, choices, "--language '{wanted}'")
}

test "a whole name is preferred to a dialect, which then supplies text that's missing" {
  survey = """
    type,name,label::English (en),label::French (Canada),label::French (fr),required
    select_one yn,a,A car?,Un char ?,Une voiture ?,yes
    text,b,Which?,Lequel ?,,yes
    text,c,Colour?,,,yes
    """
  choices = "list_name,name,label::English,label::French\nyn,yes,Yes,Oui\nyn,no,No,\n"
  page = """
       1. Une voiture ? [a]
          ( ) Oui
          ( ) No

       2. Lequel ? [b]
          __________________________________________________

       3. Colour? [c]
          __________________________________________________

    END
    """
  expect_page(survey, page, choices, "--language French")
}

test "a dialect that the form lacks, or a language that fits several, is refused" {
  (columns, wanted, reason) = each(
    (
      "label::Kurdish (Kurmanji),hint",
      "Kurdish (Sorani)",
      "there's no label::Kurdish (Sorani) column",
    ),
    (
      "label::Kurdish (kmr),label::Kurdish (ckb)",
      "Kurdish",
      "Kurdish could be label::Kurdish (kmr) or label::Kurdish (ckb)",
    ),
  )
  survey = "type,name,{columns}\ntext,a,One,Other\n"
  expect run_on("print --language '{wanted}'", survey)
    == CommandResult { exit_code: 2, stderr: "paperskips: survey, row 1: {reason}\n" }
}

// Returns a column for each language, in any order and any spelling, and a row's cells for them.
fn translations(edit rng: random.Rng, kind: Str, is_in_full: Bool = false) -> (Text, Text) {
  var columns = List<Text>(), cells = List<Text>()
  for tongue in rng.sample(tongues, tongues.size) {
    columns.push(
      "{kind}::{if is_in_full { tongue.in_full() } else { tongue.draw_spelling(edit rng) }}"
    )
    cells.push("in {tongue.in_full()}")
  }

  (columns.join(","), cells.join(","))
}

test "text that's there in the form's language is never printed in another" (seed: Int) {
  var rng = random.new(seed)
  labels = translations(edit rng, "label", is_in_full: true)
  hints = translations(edit rng, "hint")
  options = translations(edit rng, "label")
  survey = "type,name,{labels.0},{hints.0}\nselect_one l,a,{labels.1},{hints.1}\n"
  choices = "list_name,name,{options.0}\nl,x,{options.1}\n"
  expect run_on("print", survey, choices).stdout.count(labels.1.cut(',').0) == 3
  for tongue in tongues {
    for spelling in tongue.spellings() {
      wanted = written_anyhow(edit rng, spelling)
      page = run_on("print --language '{wanted}'", survey, choices).stdout
      expect page.count("in {tongue.in_full()}") == 3
    }
  }
}
