// Chooses the order in which diagrams make their tests. Any order gives correct jumps, but a poor
// one makes diagrams explode. "Any of these 40 follow-ups is yes" takes 80 nodes if each follow-up
// is next to the tick that leads to it, and 2^40 if the ticks all come first.
//
// So a follow-up's answer is placed where it's given, and anything else where it's first used.
// Then the answers that a long condition pairs up are brought together, since "any of these 20
// needs is ticked here and not there" would otherwise take 2^20 nodes too.
import graph { UnionFind }
import ./condition { Condition, Property }
import ./diagram { Reading }
import ./form { Question }

// A fact that more conditions mention than this opens a section, and doesn't lead to follow-ups.
const max_follow_ups = 10

// This many parts of a condition make a small diagram in any order.
const few_parts = 4

// A part with more facts than this has too many to keep side by side.
const max_part_facts = 8

// Ranks the readings that the form's conditions depend on, from 0 downward. A later one is tested
// first, so that a region can share those of the earlier questions.
pub fn ranks(questions: [Question]) -> Map<Reading, Int> {
  facts = questions.map(question => question.relevance.facts())
  var mentions = Map<(Size, Property), Int>(), order = Set<Reading>()
  for mentioned in facts {
    for fact in mentioned { mentions.increment(fact) }
  }

  for position in 0..questions.size {
    for (earlier, property) in facts[position] {
      order.extend(readings(earlier, questions[earlier], property))
    }

    if facts[position].any(fact => mentions[fact] <= max_follow_ups) {
      order.extend([:is_answered(position), :value(position)])
    }
  }

  var clusters = Clusters { questions, facts, places: Map() }
  for reading in order { clusters.places[reading] = clusters.places.size }
  for position, question in questions {
    if facts[position].size > few_parts
        and question.relevance != questions[position - 1].relevance {
      _ = clusters.gather(question.relevance, is_in_both: question.relevance is :either(_, _))
    }
  }

  firsts = clusters.together.labels(order.size)
  var ranked = Map<Reading, Int>()
  for reading in order.keys().sorted_by(reading => firsts[clusters.places[reading]]) {
    ranked[reading] = -ranked.size
  }

  ranked
}

// The readings that belong together, by their places in the usual order. A cluster goes where its
// first reading was, and keeps that order within it.
type Clusters {
  questions: [Question],
  facts: [List<(Size, Property)>],  // Those of each question's condition.
  places: Map<Reading, Size>,
  together: UnionFind = UnionFind(),
}

// Finds each long run of "and" or of "or" in `whole`. Returns how many parts `whole` adds to the
// run that it's in, which is of "and" if `is_in_both`.
fn Clusters.gather(edit self, whole: Condition, is_in_both: Bool) -> Int {
  :both(left, right) | :either(left, right) = whole else return 1
  is_both = whole is :both(_, _)
  count = @gather(left, is_both) + @gather(right, is_both)
  if is_both == is_in_both { return count }
  if count > few_parts { @add_run(whole.parts(is_both)) }
  1
}

// Makes a cluster of each of the run's small parts.
fn Clusters.add_run(edit self, parts: [Condition]) {
  used = parts.map(part => @places_in(part))
  var uses = Map<Size, Int>()
  for places in used {
    for place in places { uses.increment(place) }
  }

  for places in used {
    // A reading that many parts share would make one cluster of them all.
    own = places.filter(place => uses[place] <= few_parts)
    for place in own { _ = @together.union(own[0], place) }
  }
}

// Lists what a small part depends on, which for a follow-up includes what leads to it.
fn Clusters.places_in(self, part: Condition) -> List<Size> {
  var found = Set<Size>()
  own = part.facts()
  if own.size > max_part_facts { return [] }
  leading =
    own.filter(fact => @facts[fact.0].size <= max_part_facts).flat_map(fact => @facts[fact.0])
  for (position, property) in own + leading {
    for reading in readings(position, @questions[position], property) {
      found.add(@places[reading])
    }
  }

  found.keys()
}

fn readings(position: Size, question: Question, property: Property) -> List<Reading> {
  match (question.kind, property) {
    (_, :answered) => [:is_answered(position)]
    (:select_multiple(_), :ticked(choice)) => [:is_answered(position), :is_ticked(position, choice)]
    else => [:is_answered(position), :value(position)]
  }
}
