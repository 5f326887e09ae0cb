// Finds which faces meet along each edge, and so whether a surface is closed.

import ./triangle { Corner }

// The positions of a face's three corners in the list of vertices.
pub type Face = [Int; 3]

// An edge that more faces run along one way than the other.
pub data Unpaired { from: Int, to: Int, face_count: Int }

// One face's side of an edge. The key is the same for each face along that edge.
data Side { key: Int, face: Size, corner: Corner }

// Returns, for each face, the face across the edge that starts at each of its corners. Where four
// or more faces share an edge, they're paired in the order that they were given.
pub fn neighbors(faces: [Face], vertex_count: Size) -> List<[Size; 3]> fails Unpaired {
  claim if succeeds { result.size == faces.size }

  var rising = List<Side>(), falling = List<Side>()
  for face, corners in faces {
    for corner in 0..3 {
      (from, to) = (corners[corner], corners[(corner + 1) % 3])
      side = Side { key: min(from, to) * vertex_count + max(from, to), face, corner }
      if from < to { rising.push(side) } else if from > to { falling.push(side) }
    }
  }

  rising.sort_by_int(side => side.key)
  falling.sort_by_int(side => side.key)
  if first_unpaired(rising, falling) is some(key) {
    face_count = (rising + falling).count(side => side.key == key)
    fail Unpaired { from: key / vertex_count, to: key % vertex_count, face_count }
  }

  // An edge from a vertex to itself has nothing across it, so its face stays its own neighbor.
  var across: List<[Size; 3]> = List.filled_by(faces.size, face => [Size(face); 3])
  for at, one in rising {
    other = falling[at]
    across[one.face][one.corner] = other.face
    across[other.face][other.corner] = one.face
  }

  across
}

// Returns the lowest key that one of two sorted lists has more often than the other.
fn first_unpaired(rising: [Side], falling: [Side]) -> Int? {
  for at, one in rising {
    other = falling.get(at) else return one.key
    if one.key != other.key { return min(one.key, other.key) }
  }

  falling.get(rising.size)?.key
}
