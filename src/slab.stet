// A thin layer of space in front of a steep face, which runs on along the pull.

import ./region { Plane, Region }
import ./shadow { Shadow }
import ./triangle { Triangle, Vector }

pub data Slab {
  // These two are parallel to the face, and `back` is the nearer to the solid.
  back: Plane,
  front: Plane,
  // Where it stops on each side, as it's seen from in front.
  one_end: Plane,
  other_end: Plane,
  // What bounds it along the pull. Either may exclude nothing.
  caps: [Plane; 2],
}

// Returns the slab that's from one to two tolerances in front of a face, and starts at its trailing
// edges. It stops some number of tolerances short of each end.
pub fn Slab.beside(
  face: Triangle,
  outline: Shadow,
  pull: Vector,
  tolerance: F64,
  end_clearance: F64,
) -> Slab {
  (_, surface) = face.extent(outline.across)
  (low, high) = face.extent(outline.along)
  clearance = min(end_clearance * tolerance, (high - low) / 4.0)
  margin = triangle.inset(face.area, face.edges(), tolerance)

  // One or two edges trail as the face moves along the pull.
  var trailing = [Plane.excluding_nothing(); 2]
  for corner, edge in face.edges() {
    inward = outline.across.cross(edge)
    if inward.dot(pull) > 0.0 {
      trailing = [Plane.past(face.corners[corner], inward, margin), trailing[0]]
    }
  }

  Slab {
    back: Plane { normal: outline.across, offset: surface + tolerance },
    front: Plane { normal: -outline.across, offset: -(surface + 2.0 * tolerance) },
    one_end: Plane { normal: outline.along, offset: low + clearance },
    other_end: Plane { normal: -outline.along, offset: -(high - clearance) },
    caps: trailing,
  }
}

pub fn Slab.region(self) -> Region {
  [one_cap, other_cap] = @caps
  Region { planes: [@back, @front, @one_end, @other_end, one_cap, other_cap] }
}
