// An interviewer who has only the printed text, and shares no code with the program's own. They
// panic at anything that would leave a person stuck, or in doubt about where to go.

// What the respondent says. A box is given by its position under the question.
pub type Reply = nothing | words | number(Text) | ticks(List<Size>)

// A line under a question, with any lines that it was wrapped onto, and the jump beside it.
pub data Row { words: Text, jump: Text? = none }

// A line of a checkpoint's outline.
pub data Point { indent: Int, words: Text }

pub data Item {
  headings: List<Text> = [],  // The lines between this item and the one before, without "===".
  title: Text,
  points: List<Point> = [],
  boxes: List<Row> = [],
  rows: List<Row> = [],  // Whatever else is printed under the title.
}

// The main page, which has no letter or title, or else a sheet. `first` and `last` are the numbers
// of its items, and `headings` has those that are below the last. `back` is where to carry on from.
pub data Page {
  letter: Text = "",
  title: Text = "",
  first: Int,
  last: Int,
  headings: List<Text> = [],
  back: Int = 0,
}

// `items` has those of every page.
pub data Booklet { start: Text?, items: List<Item>, pages: List<Page> = [] }

const margin = 6

const row_openings: List<Text> = [
  "( ) ",
  "Tick all",
  "Tick at most ",
  "____",
  "Whole number: _",
  "Number: _",
  "Then go to ",
  "(No route",
  "Copies to fill in: ",
]

// Takes out the differences that the tests' labels have, but that paper doesn't show.
pub fn as_seen(text: Str) -> Text {
  text
    .replace("\u{a0}", " ")
    .replace("\u{200b}", "")
    .replace("\u{200f}", "")
    .replace("e\u{301}", "é")
}

pub fn read(text: Str) -> Booklet {
  var booklet = Booklet { start: none, items: [] }
  seen = as_seen(text)
  for page in seen.split_text("\u{c}\n") { booklet.read_page(page.split_text("\n\n").list()) }
  booklet
}

fn Booklet.read_page(edit self, blocks: [Str]) {
  var page = Page { first: @items.size + 1, last: @items.size }
  ending = blocks[blocks.size - 1]
  if @pages.is_empty() {
    if ending != "END\n" { panic("the last line isn't END") }
  } else {
    top = blocks[0].strip_prefix("SHEET ")?.strip_suffix("\nInterview: ____________")
      else panic("not a sheet: {blocks[0]}")
    (letter, title) = top.cut(':')
    page.letter = letter
    page.title = (title else "").words().list().join(" ")
    back = ending.strip_prefix("END {letter}. Start the next copy. After the last, carry on from ")
    page.back = back?.strip_suffix(".\n")?.to_int() else panic("not a sheet's end: {ending}")
  }

  for block in blocks[1..blocks.size - 1] {
    if block.strip_prefix("Start: go to ") is some(to) and @pages.is_empty() {
      @start = to
    } else if block.trim().starts_with("{@items.size + 1}. ") {
      item = read_item(block.lines().map(line => copy line[margin..]))
      @items.push(Item { ..item, headings: replace(edit page.headings, []) })
    } else if block.strip_prefix("=== ") is some(heading) {
      page.headings.push(heading.words().list().join(" "))
    } else {
      panic("expected a heading or number {@items.size + 1}: {block}")
    }
  }

  @pages.push(Page { ..page, last: @items.size })
}

fn read_item(lines: [Text]) -> Item {
  end = lines.find_where(line => row_openings.any(opening => line.starts_with(opening)))
    else lines.size
  var item = if lines[0] == "CHECKPOINT. Is this true?" {
    Item { title: lines[0], points: read_points(lines[1..end]) }
  } else {
    Item { title: lines[..end].join(" ") }
  }

  for row in read_rows(lines[end..]) {
    match row.words.strip_prefix("( ) ") else row.words.strip_prefix("[ ] ") {
      some(label) => item.boxes.push(Row { words: label, jump: row.jump })
      none => item.rows.push(row)
    }
  }

  item
}

// Only a point that ends in a colon has others under it, so any other deeper line was wrapped.
fn read_points(lines: [Text]) -> List<Point> {
  var points = List<Point>()
  for line in lines {
    indent = line.size - line.trim_start().size
    if points.last() is some(last) and indent > last.indent and not is_list(last.words) {
      points[points.size - 1].words += " {line.trim()}"
    } else {
      words = line.trim().strip_prefix("- ") else panic("not a point: {line}")
      points.push(Point { indent, words })
    }
  }

  points
}

fn is_list(words: Str) -> Bool {
  words is "ALL of these hold:" | "AT LEAST ONE of these holds:"
}

// A wrapped choice is indented, and a line that begins with "If" goes on until its jump.
fn read_rows(lines: [Text]) -> List<Row> {
  var rows = List<Row>()
  for line in lines {
    (words, jump) = line.cut_text("  -> go to ")
    var row = Row { words: words.trim(), jump }
    if rows.last() is some(last) and last.jump is none {
      if line.starts_with(" ") or last.words.starts_with("If ") {
        row.words = "{last.words} {row.words}"
        _ = rows.pop()
      }
    }

    rows.push(row)
  }

  rows
}

// Returns the name in the last square brackets before any hint.
fn Item.name(self) -> Text {
  if @title == "Which copy is this? Count from 1, and don't read this aloud." { return "" }
  tag = @title.cut_text(" Hint: ").0.cut_last('[').1 else panic("no name in {@title}")
  tag.cut(']').0
}

pub fn Booklet.number_of(self, name: Str) -> Int {
  index = @items.find_where(item => item.points.is_empty() and item.name() == name)
  1 + (index else panic("{name} isn't printed"))
}

// Lists every printed jump to an item, by the numbers that it goes from and to. The start is 0.
pub fn Booklet.jumps(self) -> List<(Int, Int)> {
  var jumps = List<(Int, Int)>()
  if @start?.to_int() is some(to) { jumps.push((0, to)) }
  for index, item in @items {
    printed = (item.boxes + item.rows).filter_map(row => row.jump)
      + item.rows.filter_map(row => copy row.words.strip_prefix("Then go to "))
    for to in printed.filter_map(number => number.to_int()) { jumps.push((index + 1, to)) }
  }

  jumps
}

fn Item.has_row(self, opening: Str) -> Bool { @rows.any(row => row.words.starts_with(opening)) }

fn Item.has_room_for(self, reply: Reply) -> Bool {
  match reply {
    :nothing => @title.contains("] (optional)")
      or (@boxes.is_empty()
        and @rows.all(
          row => row.words.starts_with("Then go to ") or row.words.starts_with("Copies ")
        ))
    :words => @has_row("____")
    :number(number) =>
      @has_row("Number: _") or (@has_row("Whole number: _") and not number.has('.'))
    :ticks(ticks) =>
      ticks.all(box => box < @boxes.size) and (ticks.size == 1 or @has_row("Tick all that apply."))
  }
}

fn billionths(number: Str) -> Int {
  (whole, fraction) = number.cut('.')
  "{whole}{(fraction else "").pad_end(9, '0')}".to_int() else panic("not a number: {number}")
}

fn is_in_range(words: Str, reply: Reply) -> Bool {
  :number(given) = reply else return false
  number = billionths(given)
  words.split_text(" and ").all(bound => match bound.words().list() {
    ["a", "number"] => true
    ["at", "least", limit] => number >= billionths(limit)
    ["at", "most", limit] => number <= billionths(limit)
    ["more", "than", limit] => number > billionths(limit)
    ["less", "than", limit] => number < billionths(limit)
    [limit] => number == billionths(limit)
    else => panic("can't read {bound}")
  })
}

fn Item.is_ticked(self, quoted: Str, reply: Reply) -> Bool {
  named = @boxes.map(box => "\"{box.words}\"" == quoted)
  if named.count(is_named => is_named) != 1 { panic("which box is {quoted}?") }
  reply is :ticks(ticks) and ticks.any(box => named[box])
}

// Returns whether these words are true of what was written down under this item.
fn Item.shows(self, words: Str, reply: Reply) -> Bool {
  if words == "there's an answer" { return reply is not :nothing }
  if words == "there's no answer" { return reply is :nothing }
  if words.strip_suffix(" is ticked") is some(label) { return @is_ticked(label, reply) }
  if words.strip_suffix(" is NOT ticked") is some(label) { return not @is_ticked(label, reply) }
  if words.strip_prefix("the answer is blank, or is NOT ") is some(range) {
    return not is_in_range(range, reply)
  }

  if words.strip_prefix("the number of ticks is ") is some(range) {
    count = Reply.number(if reply is :ticks(ticks) { "{ticks.size}" } else { "0" })
    return is_in_range(range.trim_prefix("NOT "), count) != range.starts_with("NOT ")
  }

  range = words.strip_prefix("it's ")
    else words.strip_prefix("the answer is ")
    else panic("can't read {words}")
  is_in_range(range, reply)
}

// Works out the point that's at `at`, and moves past it. `marks` has a reply for each number
// that's been passed, on the main page or on this copy.
fn Booklet.holds(self, points: [Point], edit at: Size, marks: Map<Int, Reply>) -> Bool {
  point = points[at]
  at += 1
  if point.words is "This is always true" | "This is never true" {
    return point.words == "This is always true"
  }

  if point.words.strip_prefix("At ") is some(rest) and rest.cut_text(", ") is (digits, some(fact)) {
    number = digits.to_int() else panic("not a number: {digits}")
    if not @items[number - 1].points.is_empty() { panic("{number} is a checkpoint") }
    return @items[number - 1].shows(fact, marks[number])
  }

  if not is_list(point.words) { panic("can't read {point.words}") }
  var results = List<Bool>()
  while points.get(at)?.indent == point.indent + 2 { results.push(@holds(points, edit at, marks)) }
  if point.words.starts_with("ALL") { not results.has(false) } else { results.has(true) }
}

// Only one jump may apply, unless the page says to take the first.
fn Item.jump(self, reply: Reply) -> Text? {
  var jumps = if reply is :ticks(ticks) { ticks.filter_map(box => @boxes[box].jump) } else { [] }
  for row in @rows {
    if row.words.strip_prefix("Then go to ") is some(to) { jumps.push(to) }
    to = row.jump else continue
    if row.words == "Otherwise" or @shows(row.words.trim_prefix("If "), reply) { jumps.push(to) }
  }

  if jumps.size > 1 and not @has_row("Follow the first line that fits:") {
    panic("several jumps apply at {@title}")
  }

  jumps.first()
}

// Returns the names of the items that get asked, given a reply for each name. On a second copy, q
// is called `q[2]`, and the copy's number `[2]`. The reply to a sheet's item is how many are
// needed.
pub fn Booklet.ask(self, replies: Map<Text, Reply>) -> List<Text> {
  @fill_in(@pages[0], replies, Map(), copy_number: 0)
}

fn Booklet.fill_in(
  self,
  page: Page,
  replies: Map<Text, Reply>,
  take marks: Map<Int, Reply>,
  copy_number: Int,
) -> List<Text> {
  (end, suffix) = if copy_number == 0 {
    ("END", "")
  } else {
    ("END {page.letter}", "[{copy_number}]")
  }

  var asked = List<Text>()
  var number = page.first - 1
  var jump: Text? = if copy_number == 0 { @start } else { none }
  while jump != end and not (jump is none and number == page.last) {
    next = if jump is some(to) { to.to_int() else panic("not a number: {to}") } else { number + 1 }
    if not (number < next <= page.last) { panic("a jump from {number} to {next}") }
    for passed in number + 1..next { marks[passed] = :nothing }
    number = next
    item = @items[number - 1]
    if not item.points.is_empty() {
      jump = @check(item, marks)
      continue
    }

    name = item.name() + suffix
    reply: Reply = if number == page.first and copy_number > 0 {
      :number("{copy_number}")
    } else {
      replies.get(name) else panic("not a question: {item.title}")
    }

    count = item.rows.first()?.words.strip_prefix("Copies to fill in: ")
    marks[number] = if count is none { reply } else { :nothing }
    if item.has_row("(No route") or not item.has_room_for(marks[number]) {
      panic("no room for {reply} at {item.title}")
    }

    asked.push(name)
    if count is some(words) {
      sheet = @pages.first_where(other => item.title.starts_with("SHEET {other.letter}: "))
        else panic("no sheet for {item.title}")
      if sheet.back != number { panic("sheet {sheet.letter} leads back to {sheet.back}") }
      for made in 1..=copies(words, reply, marks) {
        asked.append(@fill_in(sheet, replies, marks, made))
      }
    }

    jump = item.jump(reply)
  }

  asked
}

fn Booklet.check(self, checkpoint: Item, marks: Map<Int, Reply>) -> Text? {
  var at: Size = 0
  verdict = if @holds(checkpoint.points, edit at, marks) { "True" } else { "False" }
  if at != checkpoint.points.size { panic("a checkpoint has points left over") }
  (checkpoint.boxes.first_where(box => box.words == verdict) else panic("no {verdict}")).jump
}

fn copies(words: Str, needed: Reply, marks: Map<Int, Reply>) -> Int {
  source = words.strip_prefix("the answer to ")?.strip_suffix(", or none if it's blank or below 1")
  given: Reply = if source?.to_int() is some(number) {
    marks[number]
  } else if words == "as many as are needed" {
    needed
  } else {
    :number(words)
  }

  :number(digits) = given else return 0
  digits.to_int() else panic("can't read {words}")
}
