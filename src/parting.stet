// Traces the line where the halves of the mold meet.

part parting_proofs

import ./edges as sides { Face }
import ./halves { Half }
import ./loops { Step, is_closed, surplus }
import ./mesh { Mesh }

// An edge between two vertices. Seen from outside, it has its forward face on the left.
pub data PartingEdge { from: Int, to: Int, forward_face: Size, backward_face: Size }

pub fn find_edges(solid: Mesh, halves: [Half]) -> List<PartingEdge> {
  require halves.size == solid.faces.size

  claim separate_halves(result, halves)
  claim cover_border(result, solid, halves)
  claim lie_between_their_faces(result, solid)
  claim have_no_repeats(result)
  claim is_closed(steps_of(result))

  var found = List<PartingEdge>()
  for face, half in halves {
    for corner in 0..3 {
      invariant every earlier in found {
        earlier.forward_face <= face
          and is_edge_of(solid, earlier, if earlier.forward_face == face { corner } else { 3 })
      }

      invariant found.all_distinct(earlier => (earlier.forward_face, earlier.from, earlier.to))
      invariant every vertex: Int {
        surplus(steps_of(found), vertex)
          == range_list(0, face).sum(done => border_flow(solid, halves, done, 3, vertex))
            + border_flow(solid, halves, face, corner, vertex)
      }

      edge = edge_of(solid, face, corner)
      prove sides.is_paired(solid.neighbors, solid.faces, face, corner)
      if half is :forward and halves[edge.backward_face] is :backward { found.push(edge) }
    }
  }

  prove every vertex: Int { surplus(steps_of(found), vertex) == 0 } by {
    border_closes(solid, halves, vertex)
  }

  found
}

fn edge_of(solid: Mesh, face: Size, corner: Size) -> PartingEdge {
  PartingEdge {
    from: solid.faces[face][corner],
    to: solid.faces[face][(corner + 1) % 3],
    forward_face: face,
    backward_face: solid.neighbors[face][corner],
  }
}

// Whether each edge has a face of each half beside it.
pub spec fn separate_halves(edges: [PartingEdge], halves: [Half]) -> Bool {
  every edge in edges {
    halves.get(edge.forward_face) == :forward and halves.get(edge.backward_face) == :backward
  }
}

// Whether the edges include all that lead from the forward half to the backward one.
pub spec fn cover_border(edges: [PartingEdge], solid: Mesh, halves: [Half]) -> Bool {
  halves.size == solid.faces.size and every face in 0..halves.size {
    every corner in 0..3 {
      if halves[face] is :forward and halves.get(solid.neighbors[face][corner]) == :backward {
        edges.has(edge_of(solid, face, corner))
      }
    }
  }
}

// Whether each edge is one that its forward face runs along, and its backward face runs back along.
pub spec fn lie_between_their_faces(edges: [PartingEdge], solid: Mesh) -> Bool {
  every edge in edges { lies_between_its_faces(edge, solid) }
}

spec fn lies_between_its_faces(edge: PartingEdge, solid: Mesh) -> Bool {
  edge.from != edge.to
    and runs_along(solid, edge.forward_face, edge.from, edge.to)
    and runs_along(solid, edge.backward_face, edge.to, edge.from)
}

pub spec fn runs_along(solid: Mesh, face: Int, from: Int, to: Int) -> Bool {
  0 <= face < solid.faces.size and any corner in 0..3 {
    sides.start_of(solid.faces[face], corner) == from
      and sides.end_of(solid.faces[face], corner) == to
  }
}

// Whether no face's side is listed twice. Two vertices can be, where four faces share their edge.
pub spec fn have_no_repeats(edges: [PartingEdge]) -> Bool {
  edges.all_distinct(edge => (edge.forward_face, edge.from, edge.to))
    and edges.all_distinct(edge => (edge.backward_face, edge.from, edge.to))
}

// Each edge as the vertex that it leaves and the one that it reaches.
pub spec fn steps_of(edges: [PartingEdge]) -> [Step] { edges.map(edge => (edge.from, edge.to)) }
