test "** is dropped in pairs from the left" {
  expect strip("**a** **b** **c") == "a b **c"
  expect strip("***a***") == "*a*"
  expect strip("*****") == "*"
  expect strip(`**a<span title="**">**`) == "a"
}

test "what only looks like a tag stays as typed" {
  typed = each(
    "a <b",
    "a <b 5 or >20",
    "a<b, c>d",
    "a<b=c>d",
    "a <b or c <d, or >5",
    "< b> </ b> <> </> <//b>",
    "<b2> <b-x> <bé> <b/x> <pre> <ul> <embed> <br1>",
    `<a href="x">link</a>`,
    "<I don't know>",
    `<span style="color:red"`,
  )
  expect strip(typed) == typed
}

test "a mistyped tag doesn't take the words after it" {
  expect strip("a <b or <i>c</i>") == "a <b or c"
  expect strip(`<span style="color:red"Never</span> guess`) == `<span style="color:red"Never guess`
  expect strip(`<span style="color:red>Never</span> <span style="x">guess</span>`) == "Never guess"
  expect strip(`<font color='red>Don't</font> guess`) == "Don't guess"
}

test "what's left isn't read for tags again" { expect strip("<<b>b> <**i**>") == "<b> <i>" }

const pieces: List<Text> = ["<b", "<p ", "</", ">", "a", "=", "\"", "'", " ", "*", "é"]

test "broken markup never loses the words on either side of it" (picks: [u8]) {
  broken = picks.map(pick => pieces[Int(pick) % pieces.size]).join("")
  words = strip("<b>Ask</b> twice: {broken} and <i>wait</i>")
  expect words.starts_with("Ask twice: ") and words.ends_with(" and wait")
}
