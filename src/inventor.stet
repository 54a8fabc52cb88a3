// Makes up sample interviews. Each has an answer for every question, which is only used if the
// question is asked.
import random { Rng }
import ./cases
import ./condition { Answer, Property }
import ./form { Form, Household, Question, max_copies }

// How many interviews may be passed over, to find those with no copies, one and several.
const max_passed_over = 1000

pub type Inventor {
  digital: read Form,
  numbers: List<List<Int>>,  // The numbers to try for each of the form's own questions.
  repeats: List<RepeatTrials>,
  rng: Rng,
  sizes_seen: Set<(Size, Int)> = Set(),  // Each repeat's index, with 0, 1 or 2 for several copies.
  passed_over: Int = 0,
}

// The numbers to try for a repeat.
data RepeatTrials {
  counts: List<Int>,
  copy_numbers: List<Int>,   // Those that are telling for `position(..)`.
  numbers: List<List<Int>>,  // Those for each of its questions.
}

pub fn Inventor.new(digital: Form, seed: Int) -> Inventor {
  var numbers = cases.mentions(digital.questions).map(telling_numbers)
  var repeats = List<RepeatTrials>()
  for repeat in digital.repeats {
    telling = cases.mentions(repeat.questions, repeat.first_position()).map(telling_numbers)
    for position in 0..repeat.item {
      for number in telling[position] { numbers[position].push_unique(number) }
    }

    // There have to be enough copies to reach the numbers that are telling for the copy's own.
    copy_numbers = telling[repeat.copy_number_position()]
    counts = Set.of([0, 1, 2, 3] + copy_numbers.filter(count => 0 <= count <= max_copies)).keys()
    if repeat.count is :answer_to(position) {
      for count in counts { numbers[position].push_unique(count) }
    }

    repeats.push(RepeatTrials { counts, copy_numbers, numbers: telling[repeat.first_position()..] })
  }

  Inventor { digital, numbers, repeats, rng: random.new(seed) }
}

// A wrong jump would show at the edge of a range, so these are the numbers on each side of one.
// For a select_multiple, they're numbers of ticks.
fn telling_numbers(mentioned: Set<Property>) -> List<Int> {
  var numbers = Set.of([0])
  for property in mentioned {
    if property is :between(low, high) | :tick_count(low, high) {
      if low > Int.min_value() { numbers.extend([low - 1, low]) }
      if high < Int.max_value() { numbers.extend([high, high + 1]) }
    }
  }

  numbers.keys()
}

pub fn Inventor.next(edit self) -> Household {
  loop {
    var answers = invent_all(edit @rng, @digital.questions, @numbers)
    counts = @count_copies(edit answers)
    seen_before = @sizes_seen.size
    for index, count in counts { @sizes_seen.add((index, min(count, 2))) }
    is_seeking = @sizes_seen.size < 3 * counts.size and @passed_over < max_passed_over
    if is_seeking and @sizes_seen.size == seen_before {
      @passed_over += 1
      continue
    }

    var copies = List<List<List<Answer>>>()
    for index, count in counts { copies.push(@invent_copies(index, count)) }
    return Household { answers, copies }
  }
}

// Returns how many copies of each repeat these answers need, after replacing any that needs too
// many.
fn Inventor.count_copies(edit self, edit answers: List<Answer>) -> List<Int> {
  if @repeats.is_empty() { return [] }
  var recorded = @digital.interview(answers).recorded, counts = List<Int>()
  while @digital.repeats.get(counts.size) is some(repeat) {
    wanted = pick(edit @rng, @repeats[counts.size].counts)
    needed = @digital.copies_needed(repeat, recorded, wanted)
    if needed > max_copies and repeat.count is :answer_to(position) {
      answers[position] =
        :number(pick(edit @rng, @numbers[position].filter(count => count <= max_copies)))

      // That answer may also decide whether an earlier repeat is reached.
      recorded = @digital.interview(answers).recorded
      counts.clear()
    } else {
      counts.push(needed)
    }
  }

  counts
}

fn Inventor.invent_copies(edit self, index: Size, count: Int) -> List<List<Answer>> {
  var copies = List<List<Answer>>()
  for _ in 0..count {
    // This number isn't used, but without the draw every seed would make up other interviews.
    _ = pick(edit @rng, @repeats[index].copy_numbers)
    copies.push(invent_all(edit @rng, @digital.repeats[index].questions, @repeats[index].numbers))
  }

  copies
}

fn invent_all(edit rng: Rng, questions: [Question], numbers: [List<Int>]) -> List<Answer> {
  var answers = List<Answer>()
  for position, question in questions {
    answers.push(invent(edit rng, question, numbers[position]))
  }

  answers
}

fn pick(edit rng: Rng, numbers: [Int]) -> Int { numbers[rng.below(numbers.size)] }

fn invent(edit rng: Rng, question: Question, numbers: [Int]) -> Answer {
  if not question.is_required and rng.chance(0.2) { return :blank }
  match question.kind {
    :note => :blank
    :write_in => :written
    :integer | :decimal => :number(pick(edit rng, numbers))
    :select_one(choices) => :choice(rng.below(choices.size))
    :select_multiple(choices) => {
      // A long list would seldom have just the number of ticks that a condition looks for. Nothing
      // is drawn here unless one does, so that a seed keeps its interviews for any other form.
      counts = numbers.filter(count => 1 <= count <= choices.size)
      if not counts.is_empty() and rng.chance(0.5) {
        count = pick(edit rng, counts)
        return :choices(rng.sample(List.filled_by(choices.size, choice => Size(choice)), count))
      }

      // The share varies, so that some answers have one tick and some have nearly all.
      (first, share) = (rng.below(choices.size), rng.float())
      var chosen = List<Size>()
      for choice in 0..choices.size {
        if choice == first or rng.chance(share) { chosen.push(choice) }
      }

      :choices(chosen)
    }
  }
}
