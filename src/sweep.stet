// Decides whether one face blocks another.
//
// The mold that touches a face passes through a prism as it's pulled away, and whatever reaches
// into that prism is in its way. The prism is made smaller by the tolerance, so that a neighbor
// that only touches it doesn't count. It never shrinks to nothing, however small the face is.

import ./region { Plane, Region }
import ./shadow { Shadow }
import ./slab { Slab }
import ./triangle { Triangle, Vector }
import ./kinds

// A wall's prism stands off from the wall, so in a sharp inside corner it would cut into the next
// wall. Stopping this many tolerances short of each end clears a corner as sharp as 1.2 degrees.
const wall_end_clearance = 100.0

// What's nearer to an end than that is only a ledge. This clears a corner as sharp as 45 degrees.
const ledge_end_clearance = 2.0

// How far a column reaches from its middle, in tolerances.
const column_reach = 0.03

pub type Sweep {
  pub readonly region: Region,
  pub readonly pull: Vector,
  tolerance: F64,
  base: Base,
}

// What the prism stands on. A slope's plane is the one at which its prism starts.
type Base = slope(Plane) | wall(Wall)

// The core is the prism without its ends, where a blocker has to be told apart from a sharp corner.
data Wall { normal: Vector, core: Slab }

// The pull has a length of 1, and the face either looks toward it or is a wall.
pub fn Sweep.new(face: Triangle, pull: Vector, tolerance: F64) -> Sweep {
  outline = Shadow(face, pull, tolerance)
  if not kinds.is_wall_with(face, outline) {
    surface = Plane.past(face.corners[0], face.normal, tolerance * face.normal.dot(pull))
    region = above_slope(face, surface, outline, tolerance)
    return Sweep { region, pull, tolerance, base: :slope(surface) }
  }

  // A wall's own prism has no thickness, so it gets that of a thin layer of mold beside it.
  whole = Slab.beside(face, outline, pull, tolerance, ledge_end_clearance)
  core = Slab.beside(face, outline, pull, tolerance, wall_end_clearance)
  Sweep { region: whole.region(), pull, tolerance, base: :wall(Wall { normal: face.normal, core }) }
}

pub fn Sweep.is_blocked_by(self, other: Triangle) -> Bool {
  @is_faced_by(other) and match @base {
    :slope(_) => @region.touches(other)
    :wall(wall) => wall.core.region().touches(other)
  }
}

// Returns the corners and the middle of where the mold beside a wall would run into another face,
// ends included. A slope has no ledges.
pub fn Sweep.ledge_contacts(self, other: Triangle) -> List<Vector> {
  if @base is :slope(_) or not @is_faced_by(other) { return [] }

  piece = @region.piece_of(other)
  if piece.is_empty() { [] } else { piece + [middle_of(piece)] }
}

// Returns the middle of the part of a face that's in the prism, if any is.
pub fn Sweep.middle_of_overlap(self, other: Triangle) -> Vector? {
  piece = @region.piece_of(other)
  if piece.is_empty() { none } else { middle_of(piece) }
}

// Returns a thin column along the pull, which passes through a point and starts where the swept
// face's prism does. `across` has a length of 1, and is square to the pull.
pub fn Sweep.column_at(self, face: Triangle, point: Vector, across: Vector) -> Region {
  [one_cap, other_cap] = match @base {
    :slope(surface) => [surface, Plane { normal: @pull, offset: face.extent(@pull).0 + @tolerance }]
    :wall(wall) => wall.core.caps
  }

  (along, reach) = (@pull.cross(across), column_reach * @tolerance)
  Region {
    planes: [
      Plane.past(point, across, -reach),
      Plane.past(point, -across, -reach),
      Plane.past(point, along, -reach),
      Plane.past(point, -along, -reach),
      one_cap,
      other_cap,
    ],
  }
}

// The mold can only run into the solid through a face that looks back at it.
pub fn Sweep.is_faced_by(self, other: Triangle) -> Bool { other.normal.dot(@pull) < 0.0 }

// Whether another face is steep, and turned toward the swept wall as in a corner under 60 degrees.
pub fn Sweep.is_folded_toward(self, other: Triangle) -> Bool {
  :wall(wall) = @base else return false
  wall.normal.dot(other.normal) < -0.5 and other.normal.dot(@pull).abs() < 0.5
}

// Whether the swept face and another are both walls, and look opposite ways.
pub fn Sweep.is_opposite_wall(self, other: Triangle) -> Bool {
  :wall(wall) = @base else return false
  wall.normal.dot(other.normal) <= 0.0 and kinds.is_wall(other, @pull, @tolerance)
}

// Returns the space that's level with the swept wall, and just in front of it.
pub fn Sweep.gap_beside(self, face: Triangle) -> Region {
  (low, high) = face.extent(@pull)
  @gap_between(low, high).region()
}

// Returns the part of that space that leads to a point in the prism, down to the wall's surface.
pub fn Sweep.gap_up_to(self, face: Triangle, point: Vector) -> Region {
  (low, high) = face.extent(@pull)
  gap = @gap_between(low, max(high, point.dot(@pull)))
  Slab {
    ..gap,
    back: gap.back.widened(@tolerance),
    one_end: Plane.past(point, gap.one_end.normal, -@tolerance),
    other_end: Plane.past(point, gap.other_end.normal, -@tolerance),
  }.region()
}

// The gap runs between two positions along the pull. It's thicker than the wall's prism, so an
// opposite wall that's upright can't be in the prism and miss it.
fn Sweep.gap_between(self, low: F64, high: F64) -> Slab {
  :wall(wall) = @base else panic("only a wall has a gap in front of it")
  Slab {
    ..wall.core,
    back: wall.core.back.widened(@tolerance / 2.0),
    front: wall.core.front.widened(@tolerance),
    caps: [Plane { normal: @pull, offset: low }, Plane { normal: -@pull, offset: -high }],
  }
}

fn above_slope(face: Triangle, surface: Plane, outline: Shadow, tolerance: F64) -> Region {
  margin = triangle.inset(outline.area, outline.inward, tolerance)

  // The ends exclude nothing that the sides don't, but rule out sooner what lies past a sharp tip.
  (low, high) = face.extent(outline.along)
  Region {
    planes: [
      surface,
      Plane.past(face.corners[0], outline.inward[0], margin),
      Plane.past(face.corners[1], outline.inward[1], margin),
      Plane.past(face.corners[2], outline.inward[2], margin),
      Plane { normal: outline.along, offset: low },
      Plane { normal: -outline.along, offset: -high },
    ],
  }
}

fn middle_of(points: [Vector]) -> Vector {
  var total = Vector.zero()
  for point in points { total += point }
  total / F64(points.size)
}
