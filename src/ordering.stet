// Chooses the order in which diagrams make their tests. Any order gives correct jumps, but a poor
// one makes diagrams explode. "Any of these 40 follow-ups is yes" takes 80 nodes if each follow-up
// is next to the tick that leads to it, and 2^40 if the ticks all come first.
//
// So a follow-up's answer is placed where it's given, and anything else where it's first used.
import ./condition { Property }
import ./diagram { Reading }
import ./form { Question }

// A fact that more conditions mention than this opens a section, and doesn't lead to follow-ups.
const max_follow_ups = 10

// Ranks the readings that the form's conditions depend on, from 0 downward. A later one is tested
// first, so that a region can share those of the earlier questions.
pub fn ranks(questions: [Question]) -> Map<Reading, Int> {
  facts = questions.map(question => question.relevance.facts())
  var mentions = Map<(Size, Property), Int>(), order = Set<Reading>()
  for mentioned in facts {
    for fact in mentioned { mentions.increment(fact) }
  }

  for position in 0..questions.size {
    for (earlier, property) in facts[position] {
      order.extend(readings(earlier, questions[earlier], property))
    }

    if facts[position].any(fact => mentions[fact] <= max_follow_ups) {
      order.extend([:is_answered(position), :value(position)])
    }
  }

  var ranked = Map<Reading, Int>()
  for reading in order { ranked[reading] = -ranked.size }
  ranked
}

fn readings(position: Size, question: Question, property: Property) -> List<Reading> {
  match (question.kind, property) {
    (_, :answered) => [:is_answered(position)]
    (:select_multiple(_), :ticked(choice)) => [:is_answered(position), :is_ticked(position, choice)]
    else => [:is_answered(position), :value(position)]
  }
}
