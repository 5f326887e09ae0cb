// How a part comes out of a mold that may have side actions.

import ./drafts
import ./halves { Half }
import ./loops
import ./mesh { Mesh }
import ./parting
import ./reach { Pull }
import ./report { Report }
import ./triangle { Vector }
import ./undercuts
import ./verdicts { Class, Verdict }
import ./ways

// A whole patch of faces that are trapped along the main direction, and joined edge to edge. It's
// freed by one pull, or by a side direction and its reverse. It's stuck if it has no pulls.
pub data Undercut { faces: List<Size>, area: F64, pulls: List<Vector> }

// A piece of the mold that's drawn out before the halves open. Its pull is a side direction as that
// was given, or the reverse.
pub data SideAction {
  pull: Vector,
  faces: List<Size>,
  area: F64,
  // Closed loops of vertices, which have the faces on their left as seen from outside. A loop
  // doesn't repeat its first vertex.
  outline: List<List<Int>>,
}

// A side action is named by its position in the plan's list.
pub type Piece = half(Half) | side_action(Size)

// The piece of the mold that a face ends in, and its class and draft there.
pub data Placement { piece: Piece, class: Class, draft: F64 }

pub type Plan {
  // What happens along the main direction with no side actions.
  pub readonly report: Report,
  // The largest comes first, and a tie goes to the one with the lowest face.
  pub readonly undercuts: List<Undercut>,
  // They're in the order of the side directions, with each just ahead of its reverse.
  pub readonly side_actions: List<SideAction>,
  // One for each face of the mesh, in the same order.
  pub readonly faces: List<Placement>,
  // These are what's left after the side actions.
  pub readonly trapped_area: F64,
  pub readonly short_of_draft_area: F64,
}

// Each side direction's pull is followed by its reverse.
pub fn make(solid: Mesh, take report: Report, pulls: [Pull], min_draft: F64) -> Plan {
  require report.faces.size == solid.faces.size

  patches = undercuts.find(solid, report.faces)
  settled = ways.settle(solid, patches, pulls, min_draft)
  listed = List.filled_by(patches.size, at => Undercut {
    faces: patches[at],
    area: solid.area_of(patches[at]),
    pulls: settled.ways[at].map(number => pulls[number].direction),
  })

  var side_actions = List<SideAction>(), faces = report.faces.map(verdict => in_half(verdict))
  for number, pull in pulls {
    own = solid.faces_where(face => settled.owners[solid.host(face)] == number)
    if own.is_empty() { continue }

    for face in own {
      faces[face] = in_side_action(side_actions.size, solid, face, pull, min_draft)
    }

    side_actions.push(side_action(solid, pull, own))
  }

  trapped_area = solid.area_of(solid.faces_where(face => faces[face].class is :trapped(_)))
  short_of_draft_area =
    solid.area_of(solid.faces_where(face => faces[face].class is :short_of_draft))
  Plan { report, undercuts: listed, side_actions, faces, trapped_area, short_of_draft_area }
}

pub fn Plan.passes(self) -> Bool { not @faces.any(placement => placement.class.is_problem()) }

fn side_action(solid: Mesh, pull: Pull, faces: [Size]) -> SideAction {
  SideAction {
    pull: pull.direction,
    faces,
    area: solid.area_of(faces),
    outline: outline_of(solid, faces),
  }
}

// This is the parting line of a mold whose forward half is just those faces.
fn outline_of(solid: Mesh, faces: [Size]) -> List<List<Int>> {
  var sides = List.filled(solid.faces.size, Half.backward)
  for face in faces { sides[face] = :forward }
  loops.trace(parting.find_edges(solid, sides).map(edge => (edge.from, edge.to)))
}

fn in_half(verdict: Verdict) -> Placement {
  Placement { piece: :half(verdict.half), class: verdict.class, draft: verdict.draft }
}

fn in_side_action(
  position: Size,
  solid: Mesh,
  face: Size,
  pull: Pull,
  min_draft: F64,
) -> Placement {
  draft = drafts.of(solid.triangles[solid.host(face)].normal, pull.vector())
  class: Class = if solid.hosts[face] is not none {
    :sliver
  } else if drafts.is_enough(draft, min_draft) {
    :releases
  } else {
    :short_of_draft
  }

  Placement { piece: :side_action(position), class, draft }
}
