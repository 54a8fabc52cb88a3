import random { Rng }

// A name may have a dialect or a script in it. Some languages share a name or a code, and some have
// another's name in their parentheses.
pub data Tongue { name: Text, code: Text }

pub const tongues: List<Tongue> = [
  Tongue { name: "English", code: "en" },
  Tongue { name: "Français", code: "fr" },
  Tongue { name: "Kurdish (Kurmanji)", code: "kmr" },
  Tongue { name: "Kurdish (Sorani)", code: "ckb" },
  Tongue { name: "Kurdish (Arabic)", code: "ku-Arab" },
  Tongue { name: "Arabic", code: "ar" },
  Tongue { name: "Portuguese", code: "pt" },
  Tongue { name: "Portuguese (Brazil)", code: "pt-BR" },
  Tongue { name: "Serbian (Latin)", code: "sr" },
  Tongue { name: "Uzbek (Latin)", code: "uz" },
  Tongue { name: "Chinese (Simplified)", code: "zh" },
  Tongue { name: "Chinese (Traditional)", code: "zh" },
  Tongue { name: "Fula", code: "fuv" },
  Tongue { name: "Fula", code: "fuf" },
]

pub fn Tongue.in_full(self) -> Text { "{@name} ({@code})" }

// Lists the ways to write it that fit no other.
pub fn Tongue.spellings(self) -> List<Text> {
  var all: List<Text> = [@in_full()]
  if tongues.count(other => other.name == @name) == 1 { all.push(@name) }
  if tongues.count(other => other.code == @code) == 1 { all.push(@code) }
  all
}

pub fn Tongue.draw_spelling(self, edit rng: Rng) -> Text {
  all = @spellings()
  written_anyhow(edit rng, all[rng.below(all.size)])
}

// Varies a spelling's case and spaces.
pub fn written_anyhow(edit rng: Rng, spelling: Str) -> Text {
  match rng.below(4) {
    0 => spelling.upper_ascii()
    1 => spelling.lower_ascii().replace(" (", "(")
    else => spelling
  }
}

// Returns a file of one row, in which each language's text is its name in full.
fn file_in(offered: [Tongue], spelling: fn(Tongue) -> Text) -> Text {
  header = offered.map(tongue => "label::{spelling(tongue)}").join(",")
  "{header}\n{offered.map(tongue => tongue.in_full()).join(",")}"
}

// Returns the text that's printed from one file, once the language has been chosen from `labels`.
fn printed(text: Str, labels: Str, wanted: Str?) -> Text {
  language = choose(csv_file.open("survey", labels), wanted)
  var rows = csv_file.open("choices", text)
  translated = find(rows, "label", language)
  _ = rows.next()
  translated.words(rows)
}

fn draw_tongues(edit rng: Rng) -> List<Tongue> { rng.sample(tongues, rng.between(1, tongues.size)) }

test "text that's there in the language that's asked for is printed in it" (seed: Int) {
  var rng = random.new(seed)
  offered = draw_tongues(edit rng)
  labels = file_in(offered, tongue => tongue.in_full())
  choices = file_in(rng.sample(offered, offered.size), tongue => tongue.draw_spelling(edit rng))
  for tongue in offered {
    wanted = tongue.draw_spelling(edit rng)
    expect printed(labels, labels, wanted) == tongue.in_full()
    expect printed(choices, labels, wanted) == tongue.in_full()
  }

  expect printed(choices, labels, none) == offered[0].in_full()
}

test "so it is if only the command line has both its name and its code" (seed: Int) {
  var rng = random.new(seed)
  offered = draw_tongues(edit rng)
  labels = file_in(offered, tongue => tongue.draw_spelling(edit rng))
  choices = file_in(rng.sample(offered, offered.size), tongue => tongue.draw_spelling(edit rng))
  for tongue in offered {
    wanted = tongue.in_full()
    expect printed(labels, labels, wanted) == tongue.in_full()
    expect printed(choices, labels, wanted) == tongue.in_full()
  }
}

test "no other language is printed in place of one that the form lacks" (seed: Int) {
  var rng = random.new(seed)
  offered = draw_tongues(edit rng)
  labels = file_in(offered, tongue => tongue.in_full())
  for tongue in tongues.filter(tongue => not offered.has(tongue)) {
    // A name with no dialect in it does fit that language's only dialect.
    for wanted in tongue.spellings().filter(spelling => spelling != "Portuguese") {
      expect printed(labels, labels, wanted) fails csv_file.Problem { .. }
    }
  }
}

test "a language that fits several columns is refused, and one that fits just one isn't" (
  seed: Int,
) {
  var rng = random.new(seed)
  offered = draw_tongues(edit rng)
  labels = file_in(offered, tongue => tongue.in_full())
  wanted = each("Kurdish", "Chinese", "zh", "Fula")
  fitting = offered.filter(tongue => tongue.name.starts_with(wanted) or tongue.code == wanted)
  words = printed(labels, labels, wanted) catch e {
    expect fitting.size != 1
    expect offered.filter(tongue => e.reason.contains(tongue.in_full())) == fitting
    return
  }

  expect [words] == fitting.map(tongue => tongue.in_full())
}

test "the best way in which a language is like the wanted one counts" {
  (language, wanted, expected) = each(
    ("KURDISH(ckb)", "Kurdish (ckb)", Likeness.same),
    ("Kurdish (ckb)", "Kurdish", :same_name),
    ("Kurdish (Sorani) (ckb)", "Kurdish (Sorani)", :same_name),
    ("Kurdish (Sorani)", "Kurdish (Sorani) (ckb)", :same_name),
    ("Kurdish (Sorani) (ku)", "Kurdish (Sorani) (ckb)", :same_name),
    ("Chinese (Min)", "Chinese (Min) (nan)", :same_name),
    ("Chinese (Min) (nan)", "Chinese (Min)", :same_name),
    ("Kurdish (Sorani)", "Kurdish", :narrower),
    ("ckb", "Kurdish (ckb)", :same_code),
    ("Kurdish (ckb)", "ckb", :same_code),
    ("Sorani (ckb)", "Kurdish (ckb)", :same_code),
    ("Kurdish (Sorani) (ckb)", "Kurdish (ckb)", :same_code),
    ("Sorani", "Kurdish (Sorani)", :same_code),
    ("Kurdish", "Kurdish (ckb)", :broader),
    ("Sorani", "Kurdish (Sorani) (ckb)", :its_dialect),
    ("Kurdish (kmr)", "Kurdish (ckb)", :other_dialect),
    ("Chinese (Simplified) (zh)", "Chinese (Traditional) (zh)", :other_dialect),
    ("Serbian (Latin)", "Uzbek (Latin)", :different),
  )
  expect likeness(Spelling(language), Spelling(wanted)) == expected
}
