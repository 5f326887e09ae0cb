// Joins steps between vertices into closed loops.

// The vertex that a step leaves, and the one that it reaches.
pub type Step = (Int, Int)

// For each vertex, where the steps that leave it lead.
type Exits = Map<Int, List<Int>>

// Returns each loop's vertices without repeating the first.
pub fn trace(steps: [Step]) -> List<List<Int>> {
  proved require is_closed(steps)

  claim never panics
  claim terminates
  claim is_permutation(result.flat_map(vertices => steps_around(vertices)), steps)
  claim every vertices in result { vertices.size > 0 }

  var unused = exits_of(steps), loops = List<List<Int>>()
  spec var left: [Step] = steps
  for at, (first, _) in steps {
    invariant lists(unused, left) and is_closed(left)
    invariant every vertex: Int { leaving(left, vertex) <= leaving(steps[at..], vertex) }
    invariant is_permutation(loops.flat_map(vertices => steps_around(vertices)) + left, steps)
    invariant every vertices in loops { vertices.size > 0 }

    spec earlier = left
    proof has_exit(unused, left, first)
    var next = follow(edit unused, first) else continue
    spec left = without_step(left, (first, next))
    var vertices: List<Int> = [first]
    while next != first {
      invariant lists(unused, left) and vertices.size > 0 and vertices[0] == first
      invariant every vertex: Int {
        surplus(left, vertex) == Int(vertex == next) - Int(vertex == first)
      }

      invariant every vertex: Int { leaving(left, vertex) <= leaving(steps[at + 1..], vertex) }
      invariant is_permutation(steps_along(vertices, next) + left, earlier)
      decreases left.size

      proof has_exit(unused, left, next)
      spec from = next
      vertices.push(next)
      next = follow(edit unused, next) else panic("a border leaves each vertex that it reaches")
      spec left = without_step(left, (from, next))
    }

    loops.push(vertices)
  }

  prove left.size == 0 by {
    if left.size > 0 { prove leaving(left, left[0].0) > 0 }
  }

  loops
}

fn exits_of(steps: [Step]) -> Exits {
  claim lists(result, steps)

  var exits = Map<Int, List<Int>>()
  for at, (from, to) in steps {
    invariant lists(exits, steps[..at])

    exits.get_or_insert(from, []).push(to)
  }

  exits
}

// Uses up a step that leaves a vertex, and returns where it leads.
fn follow(edit unused: Exits, from: Int) -> Int? {
  claim (result is none) == (ends_from(old unused, from).size == 0)
  claim every step: Step {
    times_listed(unused, step)
      == times_listed(old unused, step) - Int(step.0 == from and result == step.1)
  }

  claim if result is some(to) { times_listed(old unused, (from, to)) > 0 }

  edit ends = try unused.get(from)
  ends.pop()
}

// The steps from each of a loop's vertices to the next, and from the last back to the first.
pub spec fn steps_around(vertices: [Int]) -> [Step] {
  if vertices.size == 0 { [] } else { steps_along(vertices, vertices[0]) }
}

spec fn steps_along(vertices: [Int], end: Int) -> [Step] {
  last = vertices.last() else return []
  steps_along(vertices[..vertices.size - 1], last) + [(last, end)]
}

// Whether each vertex is left as often as it's reached.
pub spec fn is_closed(steps: [Step]) -> Bool {
  every vertex: Int { surplus(steps, vertex) == 0 }
}

pub spec fn surplus(steps: [Step], vertex: Int) -> Int {
  leaving(steps, vertex) - steps.count(step => step.1 == vertex)
}

spec fn leaving(steps: [Step], vertex: Int) -> Int { steps.count(step => step.0 == vertex) }

spec fn ends_from(exits: Exits, from: Int) -> [Int] {
  if exits.get(from) is some(ends) { ends } else { [] }
}

spec fn times_listed(exits: Exits, step: Step) -> Int { ends_from(exits, step.0).count_of(step.1) }

spec fn lists(exits: Exits, steps: [Step]) -> Bool {
  every step: Step { times_listed(exits, step) == steps.count_of(step) }
}

spec fn without_step(steps: [Step], step: Step) -> [Step] {
  if steps.find(step) is some(at) { steps.without(at) } else { steps }
}

proof fn has_exit(exits: Exits, steps: [Step], from: Int) {
  require lists(exits, steps)

  claim if leaving(steps, from) > 0 { ends_from(exits, from).size > 0 }
}
