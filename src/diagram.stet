// Sets of interviews, as decision diagrams. A form has far too many interviews to list, but the
// sets that matter share their structure, and a diagram stores each shared part once.
import ./condition { Answer, answer_at }

// A number that can be read off an interview's answers. For yes or no, it's 1 or 0.
pub type Reading =
  | is_answered(question: Size)
  // The number that was given, the one choice's position or the tick count.
  | value(question: Size)
  | is_ticked(question: Size, choice: Size)

// The test of whether a reading is at most `bound`. Each reading has a rank of its own, and a
// diagram makes its tests in order of rank and then of bound. So no path through it contradicts
// itself, and the only region with no interviews in it is `nowhere`.
pub data Cut { reading: Reading, rank: Int, bound: Int }

// A set of interviews. It's one of the two below, or else the number of a node.
pub type Region = Size

pub const nowhere: Region = 0
pub const everywhere: Region = 1
const first_node = 2

// Some conditions make any diagram explode. An operation that takes more steps than this settles
// for a larger region, which can cost the paper a needless checkpoint, but never a wrong jump.
pub const usual_effort: Size = 10_000

// Nodes are never freed, so once there are this many, an operation gets a small part of its effort.
const crowded_size = 1_000_000
const crowded_share = 50

const max_remembered = 1_000_000

data Node { cut: Cut, at_most: Region, above: Region }
type Operation = intersection | union
data Problem { operation: Operation, left: Region, right: Region }

pub type Diagram {
  effort: Size,
  nodes: List<Node> = [],
  regions: Map<Node, Region> = Map(),
  solved: Map<Problem, Region> = Map(),
}
  claim is_layered(@nodes)
  claim every node, region in @regions {
    first_node <= region < first_node + @nodes.size and @nodes[region - first_node] == node
  }
  claim every world: World {
    if fits(@nodes, world) {
      every problem, region in @solved { world.has(region) == problem.has(world) }
    }
  }

// One interview, and whether each node's region has it. Claims are about any world that a diagram
// admits. A diagram only admits fewer as it grows, so what was proved of a region stays true.
pub spec data World { recorded: List<Answer>, is_inside: List<Bool> }

pub spec fn World.has(self, region: Int) -> Bool {
  region == everywhere
    or (0 <= region - first_node < @is_inside.size and @is_inside[region - first_node])
}

pub spec fn Reading.of(self, recorded: [Answer]) -> Int {
  match self {
    :is_answered(question) => if answer_at(recorded, question) is :blank { 0 } else { 1 }
    :value(question) => match answer_at(recorded, question) {
      :number(number) => number
      :choice(chosen) => chosen
      :choices(chosen) => chosen.size
      else => 0
    }
    :is_ticked(question, choice) => if answer_at(recorded, question).has(:ticked(choice)) {
      1
    } else {
      0
    }
  }
}

pub spec fn Cut.passes(self, world: World) -> Bool { @reading.of(world.recorded) <= @bound }

spec fn Node.has(self, world: World) -> Bool {
  if @cut.passes(world) { world.has(@at_most) } else { world.has(@above) }
}

spec fn Problem.has(self, world: World) -> Bool {
  match @operation {
    :intersection => world.has(@left) and world.has(@right)
    :union => world.has(@left) or world.has(@right)
  }
}

spec fn is_layered(nodes: [Node]) -> Bool {
  every i in 0..nodes.size {
    nodes[i].at_most < first_node + i and nodes[i].above < first_node + i
  }
}

spec fn fits(nodes: [Node], world: World) -> Bool {
  every i in 0..nodes.size { world.has(first_node + i) == nodes[i].has(world) }
}

pub spec fn Diagram.admits(self, world: World) -> Bool { fits(@nodes, world) }

pub spec fn Diagram.follows(self, earlier: Diagram) -> Bool {
  every world: World {
    if @admits(world) { earlier.admits(world) }
  }
}

// Every interview has a world, so no claim about worlds holds just for want of one.
pub spec fn Diagram.world_of(self, recorded: [Answer]) -> World {
  claim result.recorded == recorded and @admits(result)

  World { recorded, is_inside: regions_with(@nodes, recorded) }
}

spec fn regions_with(nodes: [Node], recorded: [Answer]) -> [Bool] {
  claim result.size == nodes.size
  claim if is_layered(nodes) { fits(nodes, World { recorded, is_inside: result }) }

  last = nodes.last() else return []
  before = regions_with(nodes[..nodes.size - 1], recorded)
  before + [last.has(World { recorded, is_inside: before })]
}

pub fn Diagram.new(effort: Size) -> Diagram { Diagram { effort } }

// Returns the interviews in which the reading is at most the bound, and those in which it's above.
pub fn Diagram.divide(edit self, cut: Cut) -> (Region, Region) {
  claim @follows(old self)
  claim every world: World {
    if @admits(world) {
      world.has(result.0) == cut.passes(world) and world.has(result.1) != cut.passes(world)
    }
  }

  at_most = @region_of(Node { cut, at_most: everywhere, above: nowhere })
  above = @region_of(Node { cut, at_most: nowhere, above: everywhere })
  (at_most, above)
}

// Returns a region that has every interview that's in both.
pub fn Diagram.meet(edit self, left: Region, right: Region) -> Region {
  claim @follows(old self)
  claim every world: World {
    if @admits(world) and world.has(left) and world.has(right) { world.has(result) }
  }

  @attempt(Problem { operation: :intersection, left, right }) else left
}

// Returns a region that has every interview that's in either.
pub fn Diagram.join(edit self, left: Region, right: Region) -> Region {
  claim @follows(old self)
  claim every world: World {
    if @admits(world) and (world.has(left) or world.has(right)) { world.has(result) }
  }

  @attempt(Problem { operation: :union, left, right }) else everywhere
}

fn Diagram.attempt(edit self, problem: Problem) -> Region? {
  claim @follows(old self)
  claim every world: World {
    if @admits(world) and result is some(region) { world.has(region) == problem.has(world) }
  }

  if @solved.size > max_remembered { @solved.clear() }
  var steps_left: Size = if @nodes.size < crowded_size { @effort } else { @effort / crowded_share }
  @solve(problem, edit steps_left)
}

fn Diagram.solve(edit self, problem: Problem, edit steps_left: Size) -> Region? {
  claim @follows(old self)
  claim every world: World {
    if @admits(world) and result is some(region) { world.has(region) == problem.has(world) }
  }

  if problem.obvious_answer() is some(region) { return region }
  if @solved.get(problem) is some(region) { return region }
  if steps_left == 0 { return none }
  steps_left -= 1

  cut = earlier(@nodes[problem.left - first_node].cut, @nodes[problem.right - first_node].cut)
  (left_at_most, left_above) = @sides(problem.left, cut)
  (right_at_most, right_above) = @sides(problem.right, cut)
  at_most =
    try @solve(Problem { ..problem, left: left_at_most, right: right_at_most }, edit steps_left)
  above = try @solve(Problem { ..problem, left: left_above, right: right_above }, edit steps_left)
  region = @region_of(Node { cut, at_most, above })
  @solved[problem] = region
  region
}

fn Problem.obvious_answer(self) -> Region? {
  (decisive, neutral) = match @operation {
    :intersection => (nowhere, everywhere)
    :union => (everywhere, nowhere)
  }

  if @left == decisive or @right == decisive { return decisive }
  if @left == neutral or @left == @right { return @right }
  if @right == neutral { return @left }
  none
}

fn earlier(a: Cut, b: Cut) -> Cut {
  if (a.rank, a.bound) <= (b.rank, b.bound) { a } else { b }
}

// Returns what's left to test of a node's region on each side of a cut.
fn Diagram.sides(self, region: Region, cut: Cut) -> (Region, Region) {
  claim every world: World {
    if @admits(world) {
      world.has(region) == world.has(if cut.passes(world) { result.0 } else { result.1 })
    }
  }

  node = @nodes[region - first_node]
  if node.cut.reading != cut.reading or node.cut.bound < cut.bound { return (region, region) }
  (node.at_most, if node.cut.bound == cut.bound { node.above } else { region })
}

// Adds the node, unless it's there already or its test makes no difference.
fn Diagram.region_of(edit self, node: Node) -> Region {
  require node.at_most < first_node + @nodes.size and node.above < first_node + @nodes.size
  claim @follows(old self)
  claim every world: World {
    if @admits(world) { world.has(result) == node.has(world) }
  }

  if node.at_most == node.above { return node.above }
  if node.above >= first_node and @sides(node.above, node.cut).0 == node.at_most {
    return node.above
  }

  if @regions.get(node) is some(region) { return region }
  region = first_node + @nodes.size
  @nodes.push(node)
  @regions[node] = region
  region
}
