// How a part comes out of a mold that may have side actions.

import ./mesh { Mesh }
import ./reach { Pull }
import ./report { Report }
import ./triangle { Vector }
import ./undercuts
import ./ways

// A whole patch of faces that are trapped along the main direction, and joined edge to edge. It's
// freed by one pull, or by a side direction and its reverse. It's stuck if it has no pulls.
pub data Undercut { faces: List<Size>, area: F64, pulls: List<Vector> }

// A piece of the mold that's drawn out before the halves open. Its pull is a side direction as that
// was given, or the reverse.
pub data SideAction { pull: Vector, faces: List<Size>, area: F64 }

pub type Plan {
  // What happens along the main direction with no side actions.
  pub readonly report: Report,
  // The largest comes first, and a tie goes to the one with the lowest face.
  pub readonly undercuts: List<Undercut>,
  // They're in the order of the side directions, with each just ahead of its reverse.
  pub readonly side_actions: List<SideAction>,
}

// Each side direction's pull is followed by its reverse.
pub fn make(solid: Mesh, take report: Report, pulls: [Pull], min_draft: F64) -> Plan {
  require report.faces.size == solid.faces.size

  patches = undercuts.find(solid, report.faces)
  settled = ways.settle(solid, patches, pulls, min_draft)
  listed = List.filled_by(patches.size, at => Undercut {
    faces: patches[at],
    area: solid.area_of(patches[at]),
    pulls: settled.ways[at].map(number => pulls[number].direction),
  })

  var side_actions = List<SideAction>()
  for number, pull in pulls {
    faces = solid.faces_where(face => settled.owners[solid.host(face)] == number)
    if faces.is_empty() { continue }
    side_actions.push(SideAction { pull: pull.direction, area: solid.area_of(faces), faces })
  }

  Plan { report, undercuts: listed, side_actions }
}
