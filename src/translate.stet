// Derives the paper form's jumps. It makes one pass, since every route into a checkpoint comes from
// further up the page.
import ./cases
import ./condition { Answer, Test }
import ./diagram { Region, World, everywhere, nowhere, usual_effort }
import ./form { Form, comes_to, is_asked, is_like_previous, is_recordable }
import ./knowledge { Knowledge }
import ./paper { Checkpoint, Exits, Paper, Route, Step, Target, course, first_fit, keeps_pace }

type Translator {
  knowledge: Knowledge,
  // The interviews that are sent to the checkpoint before each question, or none if no route is.
  arrivals: List<Region?>,
}
  claim @arrivals.size == @knowledge.questions.size and @arrivals.size == @knowledge.asked.size
  claim every position, arriving in @arrivals {
    if is_like_previous(@knowledge.questions, position) { arriving is none }
  }

// Says whether a checkpoint has been told that this interview is coming.
spec fn Translator.expects(self, position: Int, world: World) -> Bool {
  0 <= position < @arrivals.size and @arrivals[position] is some(known) and world.has(known)
}

// Says whether the target is the right place to send this interview, once it has got to `from`.
spec fn Translator.guides(self, target: Target, world: World, from: Int) -> Bool {
  target.is_on_course(@knowledge.questions, world.recorded, from)
    and if target is :checkpoint(position) { @expects(position, world) }
}

// Says whether the target is at `from` or later, and is going to be printed.
spec fn Translator.will_print(self, target: Target, from: Int) -> Bool {
  target.is_ahead(from, @arrivals.size)
    and if target is :checkpoint(position) { @arrivals[position] is not none }
}

// Says whether all that has changed is that checkpoints at `from` or later expect more interviews.
spec fn Translator.follows(self, earlier: Translator, from: Int) -> Bool {
  @knowledge.follows(earlier.knowledge)
    and @arrivals.size == earlier.arrivals.size
    and (every position in 0..@arrivals.size {
      (if position < from { @arrivals[position] == earlier.arrivals[position] })
        and if earlier.arrivals[position] is not none { @arrivals[position] is not none }
    })
    and every world: World {
      every position in 0..@arrivals.size {
        if @knowledge.admits(world) and earlier.expects(position, world) {
          @expects(position, world)
        }
      }
    }
}

// Derives the page that begins at `first`. Unless that's the main page, an interviewer is only sent
// there when its first question applies, so all that this question's condition says is known.
pub fn translate(digital: Form, effort: Size = usual_effort, first: Size = 0) -> Paper {
  require first == 0 or first < digital.questions.size
  claim result.steps.size == digital.questions.size and result.first == first
  claim if first > 0 {
    result.start == :question(first) and result.steps[first].checkpoint is none
  }

  // Every jump goes forward, to something that's printed or to the end.
  claim result.has_ahead(result.start, first)
  claim every position, step in result.steps {
    every target: Target {
      if step.jumps_to(target) { result.has_ahead(target, position + 1) }
    }
  }

  // A checkpoint only looks back.
  claim every position, step in result.steps { step.looks_before(position) }

  // Neighbors with the same conditions need one checkpoint at most, however little effort is spent.
  claim every position, step in result.steps {
    if is_like_previous(digital.questions, position) { step.checkpoint is none }
  }

  claim every position, step in result.steps {
    if position >= first { step.exits.has_cases_for(digital.questions[position]) }
  }

  claim every recorded: [Answer] {
    if comes_to(digital.questions, recorded, first) { result.matches(digital.questions, recorded) }
  }

  // Every answer has a route. It passes over nothing that the tablet would ask, and it only goes
  // directly to a question if the tablet would ask that next, whatever the earlier answers were.
  claim every recorded: [Answer] {
    every position, step in result.steps {
      if position >= first
          and is_recordable(digital.questions, recorded)
          and is_asked(digital.questions, recorded, position) {
        step.exits.taken(recorded[position]) is some(target)
          and target.is_on_course(digital.questions, recorded, position + 1)
      }
    }
  }

  questions = digital.questions[..]
  var translator = Translator {
    knowledge: Knowledge(questions, effort),
    arrivals: List.filled(questions.size, none),
  }

  mentions = cases.mentions(questions)
  start: Target = if first == 0 {
    translator.send(everywhere, 0, has_asked: false)
  } else {
    :question(first)
  }

  var steps =
    List.filled(first, Step { checkpoint: none, exits: Exits { routes: [], otherwise: none } })
  for position in first..questions.size {
    invariant steps.size == position and translator.knowledge.questions == questions
    invariant translator.will_print(start, first)
    invariant if first > 0 { translator.arrivals[first] is none }
    invariant every done, step in steps {
      if done >= first { step.exits.has_cases_for(questions[done]) }
    }

    invariant every world: World {
      if translator.knowledge.admits(world) and comes_to(questions, world.recorded, first) {
        keeps_pace(start, steps, first, position, questions, world.recorded)
          and course(start, steps, first, position, world.recorded) is some(next)
          and translator.will_print(next, position)
          and translator.guides(next, world, position)
      }
    }

    invariant every done, step in steps {
      step.looks_before(done)
        and (step.checkpoint is none) == (translator.arrivals[done] is none)
        and every target: Target {
          if step.jumps_to(target) { translator.will_print(target, done + 1) }
        }
    }

    invariant every world: World {
      every done, step in steps {
        if done >= first
            and translator.knowledge.admits(world)
            and is_asked(questions, world.recorded, done) {
          step.exits.taken(world.recorded[done]) is some(target)
            and target.is_on_course(questions, world.recorded, done + 1)
        }
      }
    }

    checkpoint = translator.checkpoint(position)
    tests = cases.of(edit translator.knowledge, position, questions[position], mentions[position])
    exits = translator.exits(position, tests)
    steps.push(Step { checkpoint, exits })
  }

  prove every recorded: [Answer] {
    if is_recordable(questions, recorded) {
      translator.knowledge.admits(translator.knowledge.world_of(recorded))
    }
  }

  Paper { start, steps, first }
}

// Returns where these interviews go next, and tells a checkpoint that they're coming.
fn Translator.send(edit self, known: Region, from: Size, has_asked: Bool) -> Target {
  claim @follows(old self, from) and @will_print(result, from)
  claim every world: World {
    if @knowledge.admits(world)
        and world.has(known)
        and is_asked(@knowledge.questions, world.recorded, from - 1) == has_asked {
      @guides(result, world, from)
    }
  }

  target = @knowledge.destination(known, from, has_asked)
  if target is :checkpoint(position) {
    @arrivals[position] = @knowledge.join(@arrivals[position] else nowhere, known)
  }

  target
}

fn Translator.checkpoint(edit self, position: Size) -> Checkpoint? {
  require position < @arrivals.size
  claim @follows(old self, position + 1)
  claim (result is none) == (@arrivals[position] is none)
  claim if result is some(made) { @will_print(made.otherwise, position + 1) }
  claim if result is some(made) and @knowledge.questions[position].relevance.is_before(position) {
    made.condition.is_before(position)
  }

  claim every world: World {
    if @knowledge.admits(world) and @expects(position, world) and result is some(made) {
      made.condition.is_true(world.recorded)
          == is_asked(@knowledge.questions, world.recorded, position)
        and (made.condition.is_true(world.recorded) or @guides(made.otherwise, world, position + 1))
    }
  }

  known = try @arrivals[position]
  turned_away = @knowledge.meet(known, @knowledge.asked[position].no)
  Checkpoint {
    condition: @knowledge.simplify(known, @knowledge.questions[position].relevance),
    otherwise: @send(turned_away, position + 1, has_asked: false),
  }
}

// Gives each test a route, and one more to any answers that are left over.
fn Translator.exits(edit self, position: Size, tests: [Test]) -> Exits {
  claim @follows(old self, position + 1)
  claim result.routes.size == tests.size
  claim every index, route in result.routes { route.test == tests[index] }
  claim every target: Target {
    if result.jumps_to(target) { @will_print(target, position + 1) }
  }

  claim every world: World {
    if @knowledge.admits(world) and is_asked(@knowledge.questions, world.recorded, position) {
      result.taken(world.recorded[position]) is some(target)
        and @guides(target, world, position + 1)
    }
  }

  var routes = List<Route>(), rest = @knowledge.asked[position].yes
  for test in tests {
    invariant every world: World {
      if @knowledge.admits(world) and is_asked(@knowledge.questions, world.recorded, position) {
        match first_fit(routes, world.recorded[position]) {
          some(target) => @guides(target, world, position + 1)
          none => world.has(rest)
        }
      }
    }

    passes = @knowledge.answer_passes(position, test)
    known = @knowledge.meet(rest, passes.yes)
    routes.push(Route { test, to: @send(known, position + 1, has_asked: true) })
    rest = @knowledge.meet(rest, passes.no)
  }

  Exits {
    routes,
    otherwise: if rest == nowhere { none } else { @send(rest, position + 1, has_asked: true) },
  }
}
