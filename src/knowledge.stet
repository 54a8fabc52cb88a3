// Works out what's known at a point in an interview. A route's knowledge is the region of
// interviews that may have taken it.
import ./condition { Answer, Condition, Property, Test, answer_at }
import ./diagram { Cut, Diagram, Reading, Region, World, everywhere, nowhere }
import ./form { Question, is_asked, is_asked_like_previous, is_like_previous, is_recordable }
import ./ordering
import ./paper { Target }

// The interviews in which something may be true, and those in which it may be false. They only
// overlap if a diagram grew too large to work out exactly.
pub data Split { yes: Region, no: Region }

pub type Knowledge {
  pub readonly questions: [Question],
  diagram: Diagram,
  ranks: Map<Reading, Int>,
  // Whether each question has the same conditions as the one before. That's known without the
  // diagram, so it holds however tangled they are.
  like_previous: List<Bool>,
  pub readonly asked: List<Split> = [],  // Whether each question is asked.
}
  claim @asked.size <= @questions.size and @like_previous.size == @questions.size
  claim every position, is_like in @like_previous {
    is_like == is_like_previous(@questions, position)
  }
  claim every world: World {
    if @diagram.admits(world) and is_recordable(@questions, world.recorded) {
      every position, split in @asked {
        split.covers(world, is_asked(@questions, world.recorded, position))
      }
    }
  }

// Says whether the world is on the side of the split where it belongs.
pub spec fn Split.covers(self, world: World, is_true: Bool) -> Bool {
  world.has(if is_true { @yes } else { @no })
}

pub spec fn Knowledge.admits(self, world: World) -> Bool {
  @diagram.admits(world) and is_recordable(@questions, world.recorded)
}

pub spec fn Knowledge.follows(self, earlier: Knowledge) -> Bool {
  @questions == earlier.questions and @asked == earlier.asked and @diagram.follows(earlier.diagram)
}

pub spec fn Knowledge.world_of(self, recorded: [Answer]) -> World {
  claim result.recorded == recorded and if is_recordable(@questions, recorded) { @admits(result) }

  @diagram.world_of(recorded)
}

fn certainly(value: Bool) -> Split {
  if value {
    Split { yes: everywhere, no: nowhere }
  } else {
    Split { yes: nowhere, no: everywhere }
  }
}

fn Split.negated(self) -> Split { Split { yes: @no, no: @yes } }

pub fn Knowledge.new(questions: [Question], effort: Size) -> Knowledge {
  claim result.questions == questions and result.asked.size == questions.size

  var knowledge = Knowledge {
    questions,
    diagram: Diagram(effort),
    ranks: ordering.ranks(questions),
    like_previous: List.filled_by(
      questions.size,
      at => at > 0 and questions[at].relevance.has_same_parts(questions[at - 1].relevance),
    ),
  }

  for position, question in questions {
    asked = if knowledge.like_previous[position] {
      proof is_asked_like_previous(questions, position)
      knowledge.asked[position - 1]
    } else {
      knowledge.split(question.relevance)
    }

    knowledge.asked.push(asked)
  }

  knowledge
}

pub fn Knowledge.meet(edit self, a: Region, b: Region) -> Region {
  claim @follows(old self)
  claim every world: World {
    if @admits(world) and world.has(a) and world.has(b) { world.has(result) }
  }

  @diagram.meet(a, b)
}

pub fn Knowledge.join(edit self, a: Region, b: Region) -> Region {
  claim @follows(old self)
  claim every world: World {
    if @admits(world) and (world.has(a) or world.has(b)) { world.has(result) }
  }

  @diagram.join(a, b)
}

// Returns whether something is true, if what's known settles that.
pub fn Knowledge.verdict(edit self, known: Region, split: Split) -> Bool? {
  claim @follows(old self)
  claim every world: World {
    if @admits(world) and world.has(known) and result is some(value) {
      not split.covers(world, not value)
    }
  }

  if @meet(known, split.yes) == nowhere { return false }
  if @meet(known, split.no) == nowhere { return true }
  none
}

// Passes over the questions that none of these interviews ask, starting at `from`. If they all ask
// the next one, it's their destination. If only some do, it takes a checkpoint to tell them apart.
// `has_asked` says whether they asked the question before `from`, or passed over it.
pub fn Knowledge.destination(edit self, known: Region, from: Size, has_asked: Bool) -> Target {
  require @asked.size == @questions.size
  claim @follows(old self)
  claim result.is_ahead(from, @questions.size)
  claim if result is :checkpoint(position) { not is_like_previous(@questions, position) }
  claim every world: World {
    if @admits(world)
        and world.has(known)
        and is_asked(@questions, world.recorded, from - 1) == has_asked {
      result.is_on_course(@questions, world.recorded, from)
    }
  }

  for position in from..@asked.size {
    invariant every world: World {
      if @admits(world)
          and world.has(known)
          and is_asked(@questions, world.recorded, from - 1) == has_asked {
        every passed in from..position { not is_asked(@questions, world.recorded, passed) }
      }
    }

    if @like_previous[position] {
      proof is_asked_like_previous(@questions, position)
      if position == from and has_asked and known != nowhere { return :question(position) }
      continue
    }

    all_ask = @verdict(known, @asked[position]) else return :checkpoint(position)
    if all_ask { return :question(position) }
  }

  :end
}

// Returns a condition that says the same for these interviews, without the parts that are settled.
pub fn Knowledge.simplify(edit self, known: Region, whole: Condition) -> Condition {
  claim @follows(old self)
  claim every position: Int {
    if whole.is_before(position) { result.is_before(position) }
  }

  claim every world: World {
    if @admits(world) and world.has(known) {
      result.is_true(world.recorded) == whole.is_true(world.recorded)
    }
  }

  if @verdict(known, @split(whole)) is some(value) { return :constant(value) }
  match whole {
    :constant(_) | :fact(_, _) => whole
    // Each side only matters where the other leaves the outcome open.
    :both(left, right) => {
      new_left = @simplify(@meet(known, @split(right).yes), left)
      new_right = @simplify(@meet(known, @split(new_left).yes), right)
      condition.both(new_left, new_right)
    }
    :either(left, right) => {
      new_left = @simplify(@meet(known, @split(right).no), left)
      new_right = @simplify(@meet(known, @split(new_left).no), right)
      condition.either(new_left, new_right)
    }
  }
}

fn Knowledge.split(edit self, whole: Condition) -> Split {
  claim @follows(old self)
  claim every world: World {
    if @admits(world) { result.covers(world, whole.is_true(world.recorded)) }
  }

  match whole {
    :constant(value) => certainly(value)
    :fact(question, test) => {
      // Only a question that was asked can have an answer, so its own condition is known too.
      has = @or_blank(@asked[question], @answer_has(question, test.property), test.property)
      if test.expected { has } else { has.negated() }
    }
    :both(left, right) => @both(@split(left), @split(right))
    :either(left, right) => @either(@split(left), @split(right))
  }
}

// Splits the interviews in which a question is asked, by whether its answer passes a test.
pub fn Knowledge.answer_passes(edit self, question: Size, test: Test) -> Split {
  claim @follows(old self)
  claim every world: World {
    if @admits(world) and is_asked(@questions, world.recorded, question) {
      result.covers(world, test.passes(world.recorded[question]))
    }
  }

  has = @answer_has(question, test.property)
  if test.expected { has } else { has.negated() }
}

fn Knowledge.both(edit self, a: Split, b: Split) -> Split {
  claim @follows(old self)
  claim every world: World {
    if @admits(world) {
      (if world.has(a.yes) and world.has(b.yes) { world.has(result.yes) })
        and (if world.has(a.no) or world.has(b.no) { world.has(result.no) })
    }
  }

  Split { yes: @meet(a.yes, b.yes), no: @join(a.no, b.no) }
}

fn Knowledge.either(edit self, a: Split, b: Split) -> Split {
  claim @follows(old self)
  claim every world: World {
    if @admits(world) {
      (if world.has(a.yes) or world.has(b.yes) { world.has(result.yes) })
        and (if world.has(a.no) and world.has(b.no) { world.has(result.no) })
    }
  }

  @both(a.negated(), b.negated()).negated()
}

fn Knowledge.answer_has(edit self, question: Size, property: Property) -> Split {
  claim @follows(old self)
  claim every world: World {
    if @admits(world) and is_asked(@questions, world.recorded, question) {
      result.covers(world, world.recorded[question].has(property))
    }
  }

  asked = @questions[question]
  if asked.kind is :note { return certainly(Answer.blank.has(property)) }
  is_answered = if asked.is_required { certainly(true) } else { @above(:is_answered(question), 0) }
  if_answered = match property {
    :answered => certainly(true)
    :between(low, high) => match asked.kind {
      :integer | :decimal => @is_between(question, low, high)
      else => certainly(false)
    }
    :ticked(choice) => match asked.kind {
      :select_one(all) if choice < all.size => @is_chosen(question, choice, all.size)
      :select_multiple(all) if choice < all.size => @is_ticked(question, choice, all.size)
      else => certainly(false)
    }
    :tick_count(low, high) => match asked.kind {
      :select_multiple(all) => @has_tick_count(question, low, high, all.size)
      else => certainly(low <= 0 <= high)
    }
  }

  @or_blank(is_answered, if_answered, property)
}

// Splits by whether an answer has a property. That's `has` where it's given, and elsewhere the
// answer is blank.
fn Knowledge.or_blank(edit self, is_given: Split, has: Split, property: Property) -> Split {
  if Answer.blank.has(property) { @either(is_given.negated(), has) } else { @both(is_given, has) }
}

fn Knowledge.is_between(edit self, question: Size, low: Int, high: Int) -> Split {
  claim @follows(old self)
  claim every world: World {
    if @admits(world) {
      result.covers(world, low <= Reading.value(question).of(world.recorded) <= high)
    }
  }

  from = if low == Int.min_value() { certainly(true) } else { @above(:value(question), low - 1) }
  past = if high == Int.max_value() { certainly(false) } else { @above(:value(question), high) }
  @both(from, past.negated())
}

// The first and last choices are open-ended, so that no value is left over for "none of them".
fn Knowledge.is_chosen(edit self, question: Size, choice: Size, count: Size) -> Split {
  claim @follows(old self)
  claim every world: World {
    if @admits(world)
        and answer_at(world.recorded, question) is :choice(chosen)
        and chosen < count {
      result.covers(world, chosen == choice)
    }
  }

  low = if choice == 0 { Int.min_value() } else { choice }
  high = if choice == count - 1 { Int.max_value() } else { choice }
  @is_between(question, low, high)
}

// An answer that isn't blank has a tick somewhere, so it has the last if it has no other.
fn Knowledge.is_ticked(edit self, question: Size, choice: Size, count: Size) -> Split {
  require choice < count
  claim @follows(old self)
  claim every world: World {
    if @admits(world)
        and answer_at(world.recorded, question) is :choices(chosen)
        and chosen.size > 0
        and chosen[0] < count {
      result.covers(world, chosen.has(choice))
    }
  }

  is_ticked = @above(:is_ticked(question, choice), 0)
  if choice < count - 1 { return is_ticked }

  var has_other = certainly(false)
  for other in 0..choice {
    invariant @follows(old self)
    invariant every world: World {
      if @admits(world) and answer_at(world.recorded, question) is :choices(chosen) {
        is_ticked.covers(world, chosen.has(choice))
          and has_other.covers(world, chosen.any(ticked => ticked < other))
      }
    }

    has_other = @either(has_other, @above(:is_ticked(question, other), 0))
  }

  @either(is_ticked, has_other.negated())
}

// An answer that isn't blank has from one tick to one in every box. Those counts are open-ended, so
// that no value is left over for any other. Nothing ties the count to particular boxes.
fn Knowledge.has_tick_count(edit self, question: Size, low: Int, high: Int, boxes: Size) -> Split {
  claim @follows(old self)
  claim every world: World {
    if @admits(world)
        and answer_at(world.recorded, question) is :choices(chosen)
        and 1 <= chosen.size <= boxes {
      result.covers(world, low <= chosen.size <= high)
    }
  }

  if high < 1 or low > boxes { return certainly(false) }
  least = if low <= 1 { Int.min_value() } else { low }
  most = if high >= boxes { Int.max_value() } else { high }
  @is_between(question, least, most)
}

fn Knowledge.above(edit self, reading: Reading, bound: Int) -> Split {
  claim @follows(old self)
  claim every world: World {
    if @admits(world) { result.covers(world, reading.of(world.recorded) > bound) }
  }

  // A reading that no condition mentions is tested first, where it adds least to a region.
  rank = @ranks.get_or_insert(reading, -@ranks.size)
  (no, yes) = @diagram.divide(Cut { reading, rank, bound })
  Split { yes, no }
}
