// Traces the line where the halves of the mold meet.

import ./mesh { Mesh }
import ./verdicts { Verdict }

// An edge between two vertices. Seen from outside, it has its forward face on the left.
pub data PartingEdge { from: Int, to: Int, forward_face: Size, backward_face: Size }

pub fn find_edges(solid: Mesh, faces: [Verdict]) -> List<PartingEdge> {
  require faces.size == solid.faces.size

  claim separate_halves(result, faces)
  claim cover_border(result, solid, faces)

  var found = List<PartingEdge>()
  for face, verdict in faces {
    for corner in 0..3 {
      edge = edge_of(solid, face, corner)
      if verdict.half is :forward and faces[edge.backward_face].half is :backward {
        found.push(edge)
      }
    }
  }

  found
}

fn edge_of(solid: Mesh, face: Size, corner: Size) -> PartingEdge {
  PartingEdge {
    from: solid.faces[face][corner],
    to: solid.faces[face][(corner + 1) % 3],
    forward_face: face,
    backward_face: solid.neighbors[face][corner],
  }
}

// Joins edges end to end, and returns each loop's vertices without repeating the first.
pub fn trace_loops(edges: [PartingEdge]) -> List<List<Int>> {
  var unused = Map<Int, List<Int>>()
  for edge in edges { unused.get_or_insert(edge.from, []).push(edge.to) }

  var loops = List<List<Int>>()
  for edge in edges {
    var next = follow(edit unused, edge.from) else continue
    var vertices: List<Int> = [edge.from]
    while next != edge.from {
      vertices.push(next)
      next = follow(edit unused, next) else panic("a border leaves each vertex that it reaches")
    }

    loops.push(vertices)
  }

  loops
}

// Uses up an edge that leaves a vertex, and returns where it leads.
fn follow(edit unused: Map<Int, List<Int>>, from: Int) -> Int? {
  edit ends = try unused.get(from)
  ends.pop()
}

// Whether each edge has a face of each half beside it.
pub spec fn separate_halves(edges: [PartingEdge], faces: [Verdict]) -> Bool {
  every edge in edges {
    faces.get(edge.forward_face)?.half == :forward
      and faces.get(edge.backward_face)?.half == :backward
  }
}

// Whether the edges include all that lead from the forward half to the backward one.
pub spec fn cover_border(edges: [PartingEdge], solid: Mesh, faces: [Verdict]) -> Bool {
  faces.size == solid.faces.size and every face in 0..faces.size {
    every corner in 0..3 {
      if faces[face].half is :forward
          and faces.get(solid.neighbors[face][corner])?.half == :backward {
        edges.has(edge_of(solid, face, corner))
      }
    }
  }
}
