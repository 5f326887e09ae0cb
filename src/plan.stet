// How a part comes out of a mold that may have side actions.

import ./mesh { Mesh }
import ./report { Report }
import ./undercuts

// A whole patch of faces that are trapped along the main direction, and joined edge to edge.
pub data Undercut { faces: List<Size>, area: F64 }

pub type Plan {
  // What happens along the main direction with no side actions.
  pub readonly report: Report,
  // The largest comes first, and a tie goes to the one with the lowest face.
  pub readonly undercuts: List<Undercut>,
}

pub fn make(solid: Mesh, take report: Report) -> Plan {
  require report.faces.size == solid.faces.size

  patches = undercuts.find(solid, report.faces)
  Plan { report, undercuts: patches.map(faces => Undercut { faces, area: solid.area_of(faces) }) }
}
