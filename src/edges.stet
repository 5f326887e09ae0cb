// Finds which faces meet along each edge, and so whether a surface is closed.

part edges_proofs

import ./triangle { Corner }

// The positions of a face's three corners in the list of vertices.
pub type Face = [Int; 3]

// An edge that more faces run along one way than the other.
pub data Unpaired { from: Int, to: Int, face_count: Int }

// One face's side of an edge. The key is the same for each face along that edge.
data Side { key: Int, face: Size, corner: Corner }

// Each list has an entry for the edge that starts at each corner of each face.
pub data Joints {
  // Where four or more faces share an edge, they're paired in the order that they were given.
  neighbors: List<[Size; 3]>,
  // Whether it's such an edge.
  is_crowded: List<[Bool; 3]>,
}

pub fn join(faces: [Face], vertex_count: Size) -> Joints fails Unpaired {
  proved require name_vertices(faces, vertex_count)

  claim if succeeds { pair_up(result.neighbors, faces) }

  rising = sorted_sides(faces, vertex_count, is_rising: true)
  falling = sorted_sides(faces, vertex_count, is_rising: false)
  if first_unpaired(rising, falling) is some(key) {
    face_count = (rising + falling).count(side => side.key == key)
    fail Unpaired { from: key / vertex_count, to: key % vertex_count, face_count }
  }

  // An edge from a vertex to itself has nothing across it, so its face stays its own neighbor.
  var across: List<[Size; 3]> = List.filled_by(faces.size, face => [Size(face); 3])
  for at, one in rising {
    // No side is listed twice, so a later pair never overwrites an earlier one.
    invariant every done in 0..at {
      across[rising[done].face][rising[done].corner] == falling[done].face
        and across[falling[done].face][falling[done].corner] == rising[done].face
    }

    other = falling[at]
    across[one.face][one.corner] = other.face
    across[other.face][other.corner] = one.face
  }

  proof partners_pair_up(across, faces, vertex_count, rising, falling)
  Joints { neighbors: across, is_crowded: find_crowded(rising, falling, faces.size) }
}

// The two lists have the same keys, in order.
fn find_crowded(rising: [Side], falling: [Side], face_count: Size) -> List<[Bool; 3]> {
  var is_crowded = List.filled(face_count, [false; 3])
  for at in 1..rising.size {
    if rising[at].key != rising[at - 1].key { continue }
    for side in [rising[at - 1], rising[at], falling[at - 1], falling[at]] {
      is_crowded[side.face][side.corner] = true
    }
  }

  is_crowded
}

// Returns the sides that run toward a higher vertex, or those that run toward a lower one.
fn sorted_sides(faces: [Face], vertex_count: Size, is_rising: Bool) -> List<Side> {
  claim are_all_sides(result, faces, vertex_count, is_rising)

  var sides = List<Side>()
  for face, corners in faces {
    invariant every done in 0..face {
      every corner in 0..3 { lists(sides, faces, done, corner, is_rising) }
    }

    for corner in 0..3 {
      invariant every side in sides {
        is_side(side, faces, vertex_count, is_rising)
          and (side.face < face or (side.face == face and side.corner < corner))
      }

      invariant sides.all_distinct(side => (side.face, side.corner))

      (from, to) = (corners[corner], corners[(corner + 1) % 3])
      if from != to and (from < to) == is_rising {
        sides.push(Side { key: min(from, to) * vertex_count + max(from, to), face, corner })
      }
    }
  }

  sides.sort_by_int(side => side.key)
  sides
}

// Returns the lowest key that one of two sorted lists has more often than the other.
fn first_unpaired(rising: [Side], falling: [Side]) -> Int? {
  claim if result is none {
    rising.size == falling.size and every at, one in rising { one.key == falling[at].key }
  }

  for at, one in rising {
    other = falling.get(at) else return one.key
    if one.key != other.key { return min(one.key, other.key) }
  }

  falling.get(rising.size)?.key
}

// Whether the face across each edge runs back along that edge, and names the first face in turn.
pub spec fn pair_up(across: [[Size; 3]], faces: [Face]) -> Bool {
  across.size == faces.size and every face in 0..faces.size {
    every corner in 0..3 { is_paired(across, faces, face, corner) }
  }
}

pub spec fn is_paired(across: [[Size; 3]], faces: [Face], face: Int, corner: Int) -> Bool {
  require across.size == faces.size, 0 <= face < faces.size, 0 <= corner < 3

  other = across[face][corner]
  (from, to) = (start_of(faces[face], corner), end_of(faces[face], corner))
  if from == to { return other == face }
  other < faces.size and any back in 0..3 {
    start_of(faces[other], back) == to
      and end_of(faces[other], back) == from
      and across[other][back] == face
  }
}

pub spec fn start_of(face: Face, corner: Int) -> Int {
  if corner == 0 { face[0] } else if corner == 1 { face[1] } else { face[2] }
}

pub spec fn end_of(face: Face, corner: Int) -> Int {
  if corner == 0 { face[1] } else if corner == 1 { face[2] } else { face[0] }
}

pub spec fn name_vertices(faces: [Face], vertex_count: Int) -> Bool {
  every face in faces {
    every vertex in face { 0 <= vertex < vertex_count }
  }
}
