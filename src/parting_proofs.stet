// Why the parting edges are the mesh's own.

part of parting

// Whether an edge starts at one of its forward face's first few corners.
spec fn is_edge_of(solid: Mesh, edge: PartingEdge, corners: Int) -> Bool {
  edge.forward_face < solid.faces.size
    and edge.from != edge.to
    and any corner in 0..min(corners, 3) {
      edge.from == sides.start_of(solid.faces[edge.forward_face], corner)
        and edge.to == sides.end_of(solid.faces[edge.forward_face], corner)
        and edge.backward_face == solid.neighbors[edge.forward_face][corner]
    }
}

proof fn is_shared(solid: Mesh, edge: PartingEdge) {
  require is_edge_of(solid, edge, 3)

  claim lies_between_its_faces(edge, solid)
  claim every back in 0..3 {
    if sides.start_of(solid.faces[edge.backward_face], back) == edge.to
        and sides.end_of(solid.faces[edge.backward_face], back) == edge.from {
      solid.neighbors[edge.backward_face][back] == edge.forward_face
    }
  }

  prove every corner in 0..3 {
    sides.is_paired(solid.neighbors, solid.faces, edge.forward_face, corner)
  }
}
