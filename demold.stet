// Tests whether a solid can be pulled from a two-part mold along a direction.

pub module

import ./src/edges
import ./src/mesh as meshes
import ./src/triangle

// A point or a direction. Make one with `vectors.vec3(x, y, z)`.
pub type Vector = triangle.Vector
pub type Face = edges.Face
pub type Mesh = meshes.Mesh
pub type MeshError = meshes.MeshError
