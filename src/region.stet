// A convex region of space, which is what lies on the inner side of six planes.

import vectors { vec3 }
import ./triangle { Triangle, Vector }

// The normal points inward, and has a length of 1, or of 0 in a plane that excludes nothing.
pub data Plane { normal: Vector, offset: F64 }

pub data Region { planes: [Plane; 6] }

// The same planes with a row for each of their numbers, so that a loop over them can use vector
// instructions.
pub type PlaneRows { x: [F64; 6], y: [F64; 6], z: [F64; 6], offset: [F64; 6] }

pub fn Plane.excluding_nothing() -> Plane { Plane { normal: Vector.zero(), offset: 0.0 } }

// Returns the plane that's some distance inward of a point.
pub fn Plane.past(point: Vector, inward: Vector, distance: F64) -> Plane {
  normal = inward.normalize_or_zero()
  Plane { normal, offset: normal.dot(point) + distance }
}

// Returns the plane moved outward, so that more is inside it.
pub fn Plane.widened(self, distance: F64) -> Plane {
  Plane { normal: @normal, offset: @offset - distance }
}

// Returns how far a point is inside the plane, which is negative if it's outside.
pub fn Plane.depth(self, point: Vector) -> F64 { @normal.dot(point) - @offset }

// Returns the cube that reaches some distance from a point, along each axis.
pub fn Region.cube(center: Vector, reach: F64) -> Region {
  [x, y, z] = [vec3(1.0, 0.0, 0.0), vec3(0.0, 1.0, 0.0), vec3(0.0, 0.0, 1.0)]
  Region {
    planes: [
      Plane.past(center, x, -reach),
      Plane.past(center, -x, -reach),
      Plane.past(center, y, -reach),
      Plane.past(center, -y, -reach),
      Plane.past(center, z, -reach),
      Plane.past(center, -z, -reach),
    ],
  }
}

pub inline fn Region.rows(self) -> PlaneRows {
  claim every at in 0..6 { identical(result.plane(at), @planes[at]) }

  [a, b, c, d, e, f] = @planes
  [p, q, r, s, t, u] = [a.normal, b.normal, c.normal, d.normal, e.normal, f.normal]
  PlaneRows {
    x: [p.x, q.x, r.x, s.x, t.x, u.x],
    y: [p.y, q.y, r.y, s.y, t.y, u.y],
    z: [p.z, q.z, r.z, s.z, t.z, u.z],
    offset: [a.offset, b.offset, c.offset, d.offset, e.offset, f.offset],
  }
}

pub inline fn PlaneRows.plane(self, at: Size) -> Plane {
  require at < 6

  Plane { normal: vec3(@x[at], @y[at], @z[at]), offset: @offset[at] }
}

// Whether any of the triangle is in the region.
pub fn Region.touches(self, shape: Triangle) -> Bool { not @piece_of(shape).is_empty() }

// Whether one plane excludes the triangle, which settles most without the cost of clipping them.
pub fn Region.plainly_misses(self, shape: Triangle) -> Bool {
  @planes.any(plane => shape.corners.all(corner => plane.depth(corner) < 0.0))
}

// Returns the corners of the part of a triangle that's in the region.
pub fn Region.piece_of(self, shape: Triangle) -> List<Vector> {
  if @plainly_misses(shape) { return [] }

  var polygon: List<Vector> = copy shape.corners[..]
  for plane in @planes { polygon = plane.clip(polygon) }
  polygon
}

// Returns the two ends of the line along which the plane cuts a triangle, or nothing if it doesn't.
pub fn Plane.cut_across(self, shape: Triangle) -> List<Vector> {
  var found = List<Vector>()
  for at, from in shape.corners {
    if @point_between(from, shape.corners[(at + 1) % 3]) is some(point) { found.push(point) }
  }

  found
}

// Returns the part of a convex polygon that's inside the plane.
pub fn Plane.clip(self, polygon: [Vector]) -> List<Vector> {
  var kept = List<Vector>()
  for at, from in polygon {
    if @depth(from) >= 0.0 { kept.push(from) }
    if @point_between(from, polygon[(at + 1) % polygon.size]) is some(point) { kept.push(point) }
  }

  kept
}

// Returns where an edge passes through the plane, if its ends are on different sides.
fn Plane.point_between(self, from: Vector, to: Vector) -> Vector? {
  (start, end) = (@depth(from), @depth(to))
  if (start >= 0.0) == (end >= 0.0) { none } else { from.mix(to, start / (start - end)) }
}
