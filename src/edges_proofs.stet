// Why pairing the sorted sides gives each face its true neighbors.

part of edges

spec fn is_side(side: Side, faces: [Face], vertex_count: Int, is_rising: Bool) -> Bool {
  if side.face >= faces.size { return false }

  (from, to) = (start_of(faces[side.face], side.corner), end_of(faces[side.face], side.corner))
  from != to
    and (from < to) == is_rising
    and side.key == key_of(min(from, to), max(from, to), vertex_count)
}

spec fn key_of(low: Int, high: Int, vertex_count: Int) -> Int { low * vertex_count + high }

// Whether the list has a face's side, if it runs the right way.
spec fn lists(sides: [Side], faces: [Face], face: Int, corner: Int, is_rising: Bool) -> Bool {
  if not (0 <= face < faces.size) { return false }

  (from, to) = (start_of(faces[face], corner), end_of(faces[face], corner))
  if from != to and (from < to) == is_rising {
    any side in sides { side.face == face and side.corner == corner }
  }
}

spec fn are_all_sides(sides: [Side], faces: [Face], vertex_count: Int, is_rising: Bool) -> Bool {
  (every side in sides { is_side(side, faces, vertex_count, is_rising) })
    and sides.all_distinct(side => (side.face, side.corner))
    and every face in 0..faces.size {
      every corner in 0..3 { lists(sides, faces, face, corner, is_rising) }
    }
}

proof fn partners_pair_up(
  across: [[Size; 3]],
  faces: [Face],
  vertex_count: Int,
  rising: [Side],
  falling: [Side],
) {
  require name_vertices(faces, vertex_count), across.size == faces.size, rising.size == falling.size
  require are_all_sides(rising, faces, vertex_count, true)
  require are_all_sides(falling, faces, vertex_count, false)
  require every at, one in rising {
    one.key == falling[at].key
      and across[one.face][one.corner] == falling[at].face
      and across[falling[at].face][falling[at].corner] == one.face
  }

  require every face in 0..faces.size {
    every corner in 0..3 {
      if start_of(faces[face], corner) == end_of(faces[face], corner) {
        across[face][corner] == face
      }
    }
  }

  claim pair_up(across, faces)

  prove every at in 0..rising.size {
    is_paired(across, faces, rising[at].face, rising[at].corner)
      and is_paired(across, faces, falling[at].face, falling[at].corner)
  }
}
