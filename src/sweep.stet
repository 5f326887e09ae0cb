// Decides whether one face blocks another.
//
// The mold that touches a face passes through a prism as it's pulled away, and whatever reaches
// into that prism is in its way. The prism is made smaller by the tolerance, so that a neighbor
// that only touches it doesn't count. It never shrinks to nothing, however small the face is.

import ./region { Plane, Region }
import ./shadow { Shadow }
import ./triangle { Triangle, Vector }
import ./kinds

// A wall's prism stands off from the wall, so in a sharp inside corner it would cut into the next
// wall. Stopping this many tolerances short of each end clears a corner as sharp as 1.2 degrees.
const wall_end_clearance = 100.0

// What's nearer to an end than that is only a ledge. This clears a corner as sharp as 45 degrees.
const ledge_end_clearance = 2.0

// How far a column reaches from its middle, in tolerances.
const column_reach = 0.03

pub type Sweep {
  pub readonly region: Region,
  // The region without a wall's ends, where a blocker has to be told apart from a sharp corner.
  core: Region,
  pub readonly pull: Vector,
  tolerance: F64,
  // The way that the swept face looks, if it's a wall.
  wall_normal: Vector?,
}

// The pull has a length of 1, and the face either looks toward it or is a wall.
pub fn Sweep.new(face: Triangle, pull: Vector, tolerance: F64) -> Sweep {
  outline = Shadow(face, pull, tolerance)
  if kinds.is_wall_with(face, outline) {
    Sweep {
      region: beside_wall(face, outline, pull, tolerance, ledge_end_clearance),
      core: beside_wall(face, outline, pull, tolerance, wall_end_clearance),
      pull,
      tolerance,
      wall_normal: face.normal,
    }
  } else {
    region = above_slope(face, outline, pull, tolerance)
    Sweep { region, core: region, pull, tolerance, wall_normal: none }
  }
}

pub fn Sweep.is_blocked_by(self, other: Triangle) -> Bool {
  @is_faced_by(other) and @core.touches(other)
}

// Returns the corners and the middle of where the mold beside a wall would run into another face,
// ends included.
pub fn Sweep.contacts_with(self, other: Triangle) -> List<Vector> {
  if @wall_normal is none or not @is_faced_by(other) { return [] }

  piece = @region.piece_of(other)
  if piece.is_empty() { [] } else { piece + [middle_of(piece)] }
}

// Returns the middle of the part of a face that's in the prism, if any is.
pub fn Sweep.contact_with(self, other: Triangle) -> Vector? {
  piece = @region.piece_of(other)
  if piece.is_empty() { none } else { middle_of(piece) }
}

// Returns a thin column along the pull, which passes through a point and starts where the swept
// face's prism does. `across` has a length of 1, and is square to the pull.
pub fn Sweep.column_at(self, face: Triangle, point: Vector, across: Vector) -> Region {
  [surface, _, _, _, one_edge, other_edge] = @region.planes
  lowest = Plane { normal: @pull, offset: face.extent(@pull).0 + @tolerance }
  (along, reach) = (@pull.cross(across), column_reach * @tolerance)
  Region {
    planes: [
      Plane.past(point, across, -reach),
      Plane.past(point, -across, -reach),
      Plane.past(point, along, -reach),
      Plane.past(point, -along, -reach),
      if @wall_normal is none { surface } else { one_edge },
      if @wall_normal is none { lowest } else { other_edge },
    ],
  }
}

// The mold can only run into the solid through a face that looks back at it.
pub fn Sweep.is_faced_by(self, other: Triangle) -> Bool { other.normal.dot(@pull) < 0.0 }

// Whether another face is steep, and turned toward the swept wall as in a corner under 60 degrees.
pub fn Sweep.is_folded_toward(self, other: Triangle) -> Bool {
  normal = @wall_normal else return false
  normal.dot(other.normal) < -0.5 and other.normal.dot(@pull).abs() < 0.5
}

// Whether the swept face and another are both walls, and look opposite ways.
pub fn Sweep.is_opposite_wall(self, other: Triangle) -> Bool {
  normal = @wall_normal else return false
  normal.dot(other.normal) <= 0.0 and kinds.is_wall(other, @pull, @tolerance)
}

// Returns the space that's level with a wall, and just in front of it. It's thicker than the wall's
// prism, so an opposite wall that's upright can't be in the prism and miss this.
pub fn Sweep.gap_beside(self, wall: Triangle) -> Region {
  [near, far, one_end, other_end, _, _] = @core.planes
  (low, high) = wall.extent(@pull)
  Region {
    planes: [
      Plane { ..near, offset: near.offset - @tolerance / 2.0 },
      Plane { ..far, offset: far.offset - @tolerance },
      one_end,
      other_end,
      Plane { normal: @pull, offset: low },
      Plane { normal: -@pull, offset: -high },
    ],
  }
}

// Returns the part of that space that leads to a point in the prism, down to the wall's surface.
pub fn Sweep.gap_up_to(self, wall: Triangle, point: Vector) -> Region {
  [near, far, one_end, other_end, bottom, top] = @gap_beside(wall).planes
  Region {
    planes: [
      Plane { ..near, offset: near.offset - @tolerance },
      far,
      Plane.past(point, one_end.normal, -@tolerance),
      Plane.past(point, other_end.normal, -@tolerance),
      bottom,
      Plane { ..top, offset: min(top.offset, top.normal.dot(point)) },
    ],
  }
}

fn above_slope(face: Triangle, outline: Shadow, pull: Vector, tolerance: F64) -> Region {
  margin = inset(outline.area, outline.inward, tolerance)

  // The ends exclude nothing that the sides don't, but rule out sooner what lies past a sharp tip.
  (low, high) = face.extent(outline.along)
  Region {
    planes: [
      Plane.past(face.corners[0], face.normal, tolerance * face.normal.dot(pull)),
      Plane.past(face.corners[0], outline.inward[0], margin),
      Plane.past(face.corners[1], outline.inward[1], margin),
      Plane.past(face.corners[2], outline.inward[2], margin),
      Plane { normal: outline.along, offset: low },
      Plane { normal: -outline.along, offset: -high },
    ],
  }
}

// A wall's own prism has no thickness, so this is the prism of a thin layer of mold beside it.
// It stops some number of tolerances short of each end.
pub fn beside_wall(
  face: Triangle,
  outline: Shadow,
  pull: Vector,
  tolerance: F64,
  end_clearance: F64,
) -> Region {
  (_, surface) = face.extent(outline.across)
  (low, high) = face.extent(outline.along)
  clearance = min(end_clearance * tolerance, (high - low) / 4.0)
  margin = inset(face.area, face.edges(), tolerance)

  // The prism starts at the one or two edges that trail as the face moves along the pull.
  var trailing = [Plane.excluding_nothing(); 2]
  for corner, edge in face.edges() {
    inward = outline.across.cross(edge)
    if inward.dot(pull) > 0.0 {
      trailing = [Plane.past(face.corners[corner], inward, margin), trailing[0]]
    }
  }

  // `column_at`, `gap_beside` and `Lane` rely on the order of the planes.
  Region {
    planes: [
      Plane { normal: outline.across, offset: surface + tolerance },
      Plane { normal: -outline.across, offset: -(surface + 2.0 * tolerance) },
      Plane { normal: outline.along, offset: low + clearance },
      Plane { normal: -outline.along, offset: -(high - clearance) },
      trailing[0],
      trailing[1],
    ],
  }
}

fn middle_of(points: [Vector]) -> Vector {
  var total = Vector.zero()
  for point in points { total += point }
  total / F64(points.size)
}

// Returns how far to move a triangle's edges in, which leaves it at least half of its width.
fn inset(area: F64, edges: [Vector; 3], tolerance: F64) -> F64 {
  min(tolerance, area / (edges[0].length() + edges[1].length() + edges[2].length()))
}
