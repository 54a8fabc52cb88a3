fn printed(written: [(Str, Str)]) -> List<Text> {
  choices = written.map(((name, label)) => Choice { name, label })
  told_apart(choices, Map.of_pairs([("age", 3)])).map(choice => tidy(choice.label))
}

test "two choices with one label can be told apart" {
  expect printed([("n", "Other"), ("y", "Yes"), ("s", "Other")])
    == ["Other [n]", "Yes", "Other [s]"]
}

test "so can two whose labels only differ in what paper doesn't show" {
  (first, second) = each(
    ("Well (open)", "Well  (open)"),
    ("Well (open)", "Well\n\t(open)"),
    ("Well (open)", "Well \u{a0}(open)"),
    ("Well (open)", "Well \u{200b} (op\u{ad}en)"),
    ("نعم", "\u{202b}نعم\u{202c}\u{200f}"),
    ("Café", "Cafe\u{301}"),
    ("Well\u{1}", "Well\u{2}"),
    ("Since $\{age}", "Since [answer to 3]"),
  )
  [a, b] = printed([("a", first), ("b", second)]) else panic("there are two")
  expect a.ends_with(" [a]") and b.ends_with(" [b]")
}

test "labels that look different are left as they are" {
  expect printed([("a", "Cafe"), ("b", "Café"), ("c", "cafe")]) == ["Cafe", "Café", "cafe"]
}

test "a space tells two choices apart, unless one with their letters may be broken" {
  expect printed([("a", "Ice cream"), ("b", "Icecream")]) == ["Ice cream", "Icecream"]

  long = "x".repeat(52)
  spaced: List<(Str, Str)> = [("a", "{long} y"), ("b", "x {long[1..]}y"), ("c", long)]
  expect printed(spaced) == ["{long} y", "x {long[1..]}y", long]
  expect printed(spaced + [("d", "{long}y")])
    == ["{long} y [a]", "x {long[1..]}y [b]", long, "{long}y [d]"]
}

test "a list is numbered if its names don't tell its choices apart" {
  expect printed([("a b", "Well"), ("a  b", "Well")]) == ["1) Well [a b]", "2) Well [a b]"]
  expect printed([("n", "Other"), ("s", "Other"), ("t", "Other [s]")])
    == ["1) Other [n]", "2) Other [s]", "3) Other [s]"]
}

test "a label keeps its direction marks when its number moves" {
  expect with_number_last("\u{200f}3.\u{61c} \u{200e}ماء")
    == "\u{200f}\u{61c}\u{200e}ماء (3 on the tablet)"
}

const pieces: List<Text> = ["a", " ", "\n", "[a]", "1) ", "2) ", "$\{a}", "\u{1}", "\u{2}"]

type Picks = List<u8> where it.size <= 3

fn spelled(picks: Picks) -> Text { picks.map(pick => pieces[Int(pick) % pieces.size]).join("") }

test "no two choices in a list are printed alike" (first: (Picks, Picks), rest: [(Picks, Picks)]) {
  written = ([first] + rest).map(((name, label)) => (spelled(name), spelled(label)))
  labels = printed(written.map(pair => (pair.0[..], pair.1[..])))
  expect Set.of(labels).size == written.size
}
