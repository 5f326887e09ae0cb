// The kinds of face, and the tests that tell them apart.
//
// Along any pull, a face is just one of these:
// - A *sliver* is too thin to judge, whatever the pull. slivers.stet finds them as a mesh is made,
//   and callers ask `Mesh.hosts` before they use the tests here.
// - A *wall* is steep, and its shadow is no wider than the tolerance. It can go in either half.
// - A *slope* is any other face. It goes in the half that it looks toward.
//
// Two more words say how near a wall or a slope is to being parallel to the pull:
// - A *steep* face is within about 5 degrees of it. The halves can lock on these.
// - A *sheer* face is a wall, or a slope that only leans by a hair. A side action has to take those
//   that it slides over.
//
// *Upright* means exactly parallel. It describes how a part was drawn, and no code tests for it,
// since rounding tips every face a little.

import ./mesh { Mesh }
import ./shadow { Shadow }
import ./triangle { Triangle, Vector }

// The cosine of about 5 degrees. Rounding can't turn a face further than that unless it's a sliver,
// so a face that leans more is a small slope, however narrow its shadow is.
const steep_cosine = 0.996

// It's rounded up to four places, so that every wall is steep, however the two tests round.
const steep_sine = ((1.0 - steep_cosine * steep_cosine).sqrt() * 1e4).ceil() / 1e4

// The sine of 0.01 degrees, which is far less than any draft that's drawn on purpose.
const hair_sine = 1.745e-4

// In each of these, the pull has a length of 1.
pub fn is_wall(shape: Triangle, pull: Vector, tolerance: F64) -> Bool {
  is_wall_with(shape, Shadow(shape, pull, tolerance))
}

// The same, for a caller that already has the face's shadow.
pub fn is_wall_with(shape: Triangle, outline: Shadow) -> Bool {
  outline.is_line and outline.across.dot(shape.normal) >= steep_cosine
}

pub fn is_steep(shape: Triangle, pull: Vector) -> Bool {
  shape.normal.dot(pull).abs() <= steep_sine
}

// A hair is a tiny angle, or a lean that gives the face a shadow of up to two tolerances.
pub fn is_sheer(shape: Triangle, pull: Vector, tolerance: F64) -> Bool {
  shape.normal.dot(pull).abs() <= hair_sine or is_wall(shape, pull, 2.0 * tolerance)
}

// Claims name a face by its number, and use these two.
pub spec fn is_wall_face(solid: Mesh, face: Int, axis: Vector) -> Bool {
  opaque

  0 <= face < solid.faces.size and is_wall(solid.triangles[face], axis, solid.tolerance)
}

pub spec fn is_sheer_face(solid: Mesh, face: Int, axis: Vector) -> Bool {
  opaque

  0 <= face < solid.faces.size and is_sheer(solid.triangles[face], axis, solid.tolerance)
}
