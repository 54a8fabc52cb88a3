// Derives the paper form's jumps. It makes one pass, since every route into a checkpoint comes from
// further up the page.
import ./cases
import ./condition { Test }
import ./diagram { Region, everywhere, nowhere, usual_effort }
import ./form { Form, Question }
import ./knowledge { Knowledge }
import ./paper { Checkpoint, Exits, Paper, Route, Step, Target }

type Translator {
  knowledge: Knowledge,
  // The interviews that are sent to the checkpoint before each question, or none if no route is.
  arrivals: List<Region?>,
}

pub fn translate(digital: Form, effort: Size = usual_effort) -> Paper {
  questions = digital.questions[..]
  var translator = Translator {
    knowledge: Knowledge(questions, effort),
    arrivals: List.filled(questions.size, none),
  }

  mentions = cases.mentions(questions)
  start = translator.send(everywhere, 0)
  var steps = List<Step>()
  for position, question in questions {
    checkpoint = translator.checkpoint(position, question)
    tests = cases.of(edit translator.knowledge, position, question, mentions[position])
    exits = translator.exits(position, tests)
    steps.push(Step { checkpoint, exits })
  }

  Paper { start, steps }
}

// Returns where these interviews go next, and tells a checkpoint that they're coming.
fn Translator.send(edit self, known: Region, from: Size) -> Target {
  target = @knowledge.destination(known, from)
  if target is :checkpoint(position) {
    @arrivals[position] = @knowledge.join(@arrivals[position] else nowhere, known)
  }

  target
}

fn Translator.checkpoint(edit self, position: Size, question: Question) -> Checkpoint? {
  known = try @arrivals[position]
  turned_away = @knowledge.meet(known, @knowledge.asked[position].no)
  Checkpoint {
    condition: @knowledge.simplify(known, question.relevance),
    otherwise: @send(turned_away, position + 1),
  }
}

// Gives each test a route, and one more to any answers that are left over.
fn Translator.exits(edit self, position: Size, tests: [Test]) -> Exits {
  var routes = List<Route>(), rest = @knowledge.asked[position].yes
  for test in tests {
    passes = @knowledge.answer_passes(position, test)
    known = @knowledge.meet(rest, passes.yes)
    routes.push(Route { test, to: @send(known, position + 1) })
    rest = @knowledge.meet(rest, passes.no)
  }

  Exits { routes, otherwise: if rest == nowhere { none } else { @send(rest, position + 1) } }
}
