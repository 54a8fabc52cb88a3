// Chooses the order in which diagrams make their tests. Any order gives correct jumps, but a poor
// one makes diagrams explode. "Any of these 40 follow-ups is yes" takes 80 nodes if each follow-up
// is next to the tick that leads to it, and 2^40 if the ticks all come first.
//
// So a follow-up's answer is placed where it's given, and anything else where it's first used.
// Then the answers that a long condition pairs up are brought together, since "any of these 20
// needs is ticked here and not there" would otherwise take 2^20 nodes too.
import graph { UnionFind }
import ./condition { Condition, Property }
import ./diagram { Reading }
import ./form { Question }

// A fact that more conditions mention than this opens a section, and doesn't lead to follow-ups.
const max_follow_ups = 10

// A condition with no more facts than this makes a small diagram in any order.
const few_facts = 4

// So does a run of "and" or of "or" with no more parts than this, if each of them is small.
const few_parts = 4

// A reading that more of a run's parts use than this would make one cluster of them all.
const max_uses = 4

// A part with more facts than this has too many to keep side by side.
const max_part_facts = 8

// Ranks the readings that the form's conditions depend on, from 0 downward. A later one is tested
// first, so that a region can share those of the earlier questions.
pub fn ranks(questions: [Question]) -> Map<Reading, Int> {
  facts = questions.map(question => question.relevance.facts())
  var mentions = Map<(Size, Property), Int>(), order = Set<Reading>()
  for mentioned in facts {
    for fact in mentioned { mentions.increment(fact) }
  }

  for position in 0..questions.size {
    for (earlier, property) in facts[position] {
      order.extend(readings(earlier, questions[earlier], property))
    }

    if facts[position].any(fact => mentions[fact] <= max_follow_ups) {
      order.extend([:is_answered(position), :value(position)])
    }
  }

  var clusters = Clusters { questions, facts, places: Map() }
  for reading in order { clusters.places[reading] = clusters.places.size }
  for position, question in questions {
    // A group's questions often have the same condition, and gathering it once is enough.
    if facts[position].size <= few_facts
        or (position > 0 and question.relevance == questions[position - 1].relevance) {
      continue
    }

    clusters.gather(question.relevance)
  }

  firsts = clusters.together.labels(order.size)
  var ranked = Map<Reading, Int>()
  for reading in order.keys().sorted_by(reading => firsts[clusters.places[reading]]) {
    ranked[reading] = -ranked.size
  }

  ranked
}

// The readings that belong together, by their places in the usual order. A cluster goes where its
// first reading was, and keeps that order within it.
type Clusters {
  questions: [Question],
  facts: [List<(Size, Property)>],  // Those of each question's condition.
  places: Map<Reading, Size>,
  together: UnionFind = UnionFind(),
}

// Adds each long run of "and" or of "or" in `whole`, with the inner ones first.
fn Clusters.gather(edit self, whole: Condition) {
  if whole is not (:both(_, _) | :either(_, _)) { return }
  is_both = whole is :both(_, _)
  if @gather_in_parts(whole, is_both) > few_parts { @add_run(whole.parts(is_both)) }
}

// Gathers the runs inside each of this one's parts, and returns how many parts it has. Listing them
// would copy a deeply nested condition at every level.
fn Clusters.gather_in_parts(edit self, run: Condition, is_both: Bool) -> Int {
  if run is :both(left, right) | :either(left, right) and (run is :both(_, _)) == is_both {
    return @gather_in_parts(left, is_both) + @gather_in_parts(right, is_both)
  }

  @gather(run)
  1
}

// Makes a cluster of each of the run's small parts.
fn Clusters.add_run(edit self, parts: [Condition]) {
  used = parts.map(part => @places_in(part))
  var uses = Map<Size, Int>()
  for places in used {
    for place in places { uses.increment(place) }
  }

  for places in used {
    own = places.filter(place => uses[place] <= max_uses)
    for place in own { _ = @together.union(own[0], place) }
  }
}

// Lists what a small part depends on, which for a follow-up includes what leads to it.
fn Clusters.places_in(self, part: Condition) -> List<Size> {
  var found = Set<Size>()
  own = part.facts()
  if own.size > max_part_facts { return [] }
  leading =
    own.filter(fact => @facts[fact.0].size <= max_part_facts).flat_map(fact => @facts[fact.0])
  for (position, property) in own + leading {
    for reading in readings(position, @questions[position], property) {
      found.add(@places[reading])
    }
  }

  found.keys()
}

fn readings(position: Size, question: Question, property: Property) -> List<Reading> {
  match (question.kind, property) {
    (_, :answered) => [:is_answered(position)]
    (:select_multiple(_), :ticked(choice)) => [:is_answered(position), :is_ticked(position, choice)]
    else => [:is_answered(position), :value(position)]
  }
}
