// The model of a region is a mask, with a bit for each of the 16 ways to answer two questions with
// a number from 0 to 3.
type Question = Int where 0 <= it <= 1
type Bound = Int where 0 <= it <= 2
type Step = divide(Question, Bound) | meet(u8, u8) | join(u8, u8)
type Effort = Int where 0 <= it <= 3

fn value_in(world: Int, question: Int) -> Int {
  if question == 0 { world % 4 } else { world / 4 }
}

fn mask_where(is_in: fn(Int) -> Bool) -> Int {
  var mask = 0
  for world in 0..16 {
    if is_in(world) { mask |= 1 << world }
  }

  mask
}

fn Diagram.has_world(self, region: Region, world: Int) -> Bool {
  if region < first_node { return region == everywhere }
  node = @nodes[region - first_node]
  is_at_most = value_in(world, node.cut.rank) <= node.cut.bound
  @has_world(if is_at_most { node.at_most } else { node.above }, world)
}

// Returns each region that the steps make, beside its model.
fn Diagram.run(edit self, steps: [Step]) -> List<(Region, Int)> {
  var made: List<(Region, Int)> = [(nowhere, 0), (everywhere, 0xffff)]
  for step in [:divide(0, 1), :divide(1, 1)] + copy steps {
    match step {
      :divide(question, bound) => {
        (at_most, above) = @divide(Cut { reading: :value(question), rank: question, bound })
        made.push((at_most, mask_where(world => value_in(world, question) <= bound)))
        made.push((above, mask_where(world => value_in(world, question) > bound)))
      }
      :meet(a, b) => {
        (left, right) = (made[Int(a) % made.size], made[Int(b) % made.size])
        made.push((@meet(left.0, right.0), left.1 & right.1))
      }
      :join(a, b) => {
        (left, right) = (made[Int(a) % made.size], made[Int(b) % made.size])
        made.push((@join(left.0, right.0), left.1 | right.1))
      }
    }
  }

  made
}

test "regions are exact, and equal sets are the same region" (steps: List<Step>) {
  var diagram = Diagram(usual_effort)
  made = diagram.run(steps)
  for (region, mask) in made {
    expect mask_where(world => diagram.has_world(region, world)) == mask
    expect made.all(other => (other.0 == region) == (other.1 == mask))
  }
}

test "with too little effort, a region loses no interview" (steps: List<Step>, effort: Effort) {
  var diagram = Diagram(effort)
  for (region, mask) in diagram.run(steps) {
    expect mask_where(world => diagram.has_world(region, world)) & mask == mask
  }
}

test "a number can't be both small and large" {
  var diagram = Diagram(usual_effort)
  (small, _) = diagram.divide(Cut { reading: :value(0), rank: 0, bound: 4 })
  (_, large) = diagram.divide(Cut { reading: :value(0), rank: 0, bound: 17 })
  expect diagram.meet(small, large) == nowhere
}
