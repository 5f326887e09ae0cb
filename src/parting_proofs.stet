// Why the parting edges are the mesh's own, and why they close.

part of parting

// Whether an edge starts at one of its forward face's first few corners.
spec fn is_edge_of(solid: Mesh, edge: PartingEdge, corners: Int) -> Bool {
  edge.forward_face < solid.faces.size
    and edge.from != edge.to
    and any corner in 0..min(corners, 3) {
      edge.from == sides.start_of(solid.faces[edge.forward_face], corner)
        and edge.to == sides.end_of(solid.faces[edge.forward_face], corner)
        and edge.backward_face == solid.neighbors[edge.forward_face][corner]
    }
}

// A side's flow is 1 if it leaves the vertex, and -1 if it reaches it. A face's sides cancel, and
// so do those that two forward faces share. The sides on the border are the rest, so they cancel
// too.
proof fn border_closes(solid: Mesh, halves: [Half], vertex: Int) {
  require halves.size == solid.faces.size

  spec all = range_list(0, halves.size)
  claim all.sum(face => border_flow(solid, halves, face, 3, vertex)) == 0

  prove every face in all {
    -border_flow(solid, halves, face, 3, vertex)
      == all.sum(other => shared_flow(solid, halves, face, other, vertex))
  } by {
    face_balances(solid, halves, face, vertex)
  }

  prove every other in all {
    border_flow(solid, halves, other, 3, vertex)
      == all.sum(face => shared_flow(solid, halves, face, other, vertex))
  } by {
    prove every face in all {
      shared_flow(solid, halves, face, other, vertex)
        == -1 * shared_flow(solid, halves, other, face, vertex)
    } by {
      shared_sides_cancel(solid, halves, face, other, vertex)
    }

    sum_scaled(
      all,
      -1,
      face => shared_flow(solid, halves, other, face, vertex),
      face => shared_flow(solid, halves, face, other, vertex),
    )
  }

  sum_by_rows_or_columns(
    all,
    all,
    (face, other) => shared_flow(solid, halves, face, other, vertex),
    face => -border_flow(solid, halves, face, 3, vertex),
    face => border_flow(solid, halves, face, 3, vertex),
  )
}

spec fn flow(face: Face, corner: Int, vertex: Int) -> Int {
  Int(sides.start_of(face, corner) == vertex) - Int(sides.end_of(face, corner) == vertex)
}

spec fn is_in(half: Half, halves: [Half], face: Int) -> Bool {
  0 <= face < halves.size and halves[face] == half
}

// The flow along those of a forward face's first few sides that have a backward face across them.
spec fn border_flow(solid: Mesh, halves: [Half], face: Int, corners: Int, vertex: Int) -> Int {
  if halves.size != solid.faces.size or not is_in(:forward, halves, face) { return 0 }

  (own, [a, b, c]) = (solid.faces[face], solid.neighbors[face])
  (if corners > 0 and is_in(:backward, halves, a) { flow(own, 0, vertex) } else { 0 })
    + (if corners > 1 and is_in(:backward, halves, b) { flow(own, 1, vertex) } else { 0 })
    + (if corners > 2 and is_in(:backward, halves, c) { flow(own, 2, vertex) } else { 0 })
}

// The flow along those of a face's sides that have the other across them, if both are forward.
spec fn shared_flow(solid: Mesh, halves: [Half], face: Int, other: Int, vertex: Int) -> Int {
  if halves.size != solid.faces.size
      or not is_in(:forward, halves, face)
      or not is_in(:forward, halves, other) {
    return 0
  }

  (own, [a, b, c]) = (solid.faces[face], solid.neighbors[face])
  (if a == other { flow(own, 0, vertex) } else { 0 })
    + (if b == other { flow(own, 1, vertex) } else { 0 })
    + (if c == other { flow(own, 2, vertex) } else { 0 })
}

proof fn shared_sides_cancel(solid: Mesh, halves: [Half], face: Int, other: Int, vertex: Int) {
  require halves.size == solid.faces.size, 0 <= face < halves.size, 0 <= other < halves.size

  claim shared_flow(solid, halves, face, other, vertex)
    == -shared_flow(solid, halves, other, face, vertex)

  prove sides.is_paired(solid.neighbors, solid.faces, face, 0)
  prove sides.is_paired(solid.neighbors, solid.faces, face, 1)
  prove sides.is_paired(solid.neighbors, solid.faces, face, 2)
  prove sides.is_paired(solid.neighbors, solid.faces, other, 0)
  prove sides.is_paired(solid.neighbors, solid.faces, other, 1)
  prove sides.is_paired(solid.neighbors, solid.faces, other, 2)
}

proof fn face_balances(solid: Mesh, halves: [Half], face: Int, vertex: Int) {
  require halves.size == solid.faces.size, 0 <= face < halves.size

  claim range_list(0, halves.size).sum(other => shared_flow(solid, halves, face, other, vertex))
    == -border_flow(solid, halves, face, 3, vertex)

  only_neighbors_share(solid, halves, face, halves.size, vertex)
}

proof fn only_neighbors_share(solid: Mesh, halves: [Half], face: Int, count: Int, vertex: Int) {
  require halves.size == solid.faces.size, 0 <= face < halves.size, 0 <= count

  spec own = solid.faces[face]
  spec across = solid.neighbors[face]
  claim range_list(0, count).sum(other => shared_flow(solid, halves, face, other, vertex))
    == if not is_in(:forward, halves, face) {
      0
    } else {
      (if across[0] < count and is_in(:forward, halves, across[0]) {
        flow(own, 0, vertex)
      } else {
        0
      })
        + (if across[1] < count and is_in(:forward, halves, across[1]) {
          flow(own, 1, vertex)
        } else {
          0
        })
        + (if across[2] < count and is_in(:forward, halves, across[2]) {
          flow(own, 2, vertex)
        } else {
          0
        })
    }

  if count > 0 { only_neighbors_share(solid, halves, face, count - 1, vertex) }
}
