// How a part comes out of a mold that may have side actions.

part plan_rules

import ./drafts
import ./halves { Half }
import ./loops
import ./mesh { Mesh, is_area_of }
import ./parting
import ./reach { Pull }
import ./report { Report }
import ./triangle { Vector }
import ./undercuts
import ./verdicts { Class, Verdict }
import ./ways

// A whole patch of faces that are trapped along the main direction, and joined edge to edge. It's
// freed by one pull, or by a side direction and its reverse. It's stuck if it has no pulls.
pub data Undercut { faces: List<Size>, area: F64, pulls: List<Vector> }

// A piece of the mold that's drawn out before the halves open. Its pull is a side direction as that
// was given, or the reverse.
pub data SideAction {
  pull: Vector,
  faces: List<Size>,
  area: F64,
  // Closed loops of vertices, which have the faces on their left as seen from outside. A loop
  // doesn't repeat its first vertex.
  outline: List<List<Int>>,
}

// A side action is named by its position in the plan's list.
pub type Piece = half(Half) | side_action(Size)

// The piece of the mold that a face ends in, and its class and draft there.
pub data Placement { piece: Piece, class: Class, draft: F64 }

pub type Plan {
  // What happens along the main direction with no side actions.
  pub readonly report: Report,
  // The largest comes first, and a tie goes to the one with the lowest face.
  pub readonly undercuts: List<Undercut>,
  // They're in the order of the side directions, with each just ahead of its reverse.
  pub readonly side_actions: List<SideAction>,
  // One for each face of the mesh, in the same order.
  pub readonly faces: List<Placement>,
  // These are what's left after the side actions.
  pub readonly trapped_area: F64,
  pub readonly short_of_draft_area: F64,
}

// The side actions, each one's pull, and for each face the position of the one that takes it.
data Sides {
  undercuts: List<Undercut>,
  actions: List<SideAction>,
  pulls: List<Pull>,
  positions: List<Size?>,
}

// Each side direction's pull is followed by its reverse.
pub fn make(solid: Mesh, take report: Report, pulls: [Pull], min_draft: F64) -> Plan {
  require report.faces.size == solid.faces.size

  claim identical(result.report, old report) and result.faces.size == solid.faces.size
  claim groups_trapped_faces(result) and lists_each_face_once(result)
  claim every face in 0..solid.faces.size { is_justified(result, solid, face, min_draft) }
  claim frees_what_it_says(result) and adds_up(result, solid)

  sides = free_undercuts(
    solid,
    trapped_faces(solid, report.faces.map(verdict => verdict.class is :trapped(_))),
    pulls,
    min_draft,
  )
  prove every at, action in sides.actions { identical(Pull.of(action.pull), sides.pulls.get(at)) }
  prove every face, position in sides.positions {
    if position is some(at) and solid.hosts[face] is none {
      at < sides.pulls.size
        and reach.suits(solid, face, sides.pulls[at])
        and every other, ahead in sides.positions {
          ahead == position
            or not reach.slides_over(solid, face, other, sides.pulls[at].half, sides.pulls[at])
        }
    }
  }

  faces = List.filled_by(solid.faces.size, face => {
    at = sides.positions[face] else return in_half(report.faces[face])
    in_side_action(at, solid, face, sides.pulls[at], min_draft)
  })

  trapped_area = solid.area_of(solid.faces_where(face => faces[face].class is :trapped(_)))
  short_of_draft_area =
    solid.area_of(solid.faces_where(face => faces[face].class is :short_of_draft))
  spec all = range_list(0, solid.faces.size)
  prove every undercut in sides.undercuts { is_area_of(undercut.area, undercut.faces, solid) }
  prove every action in sides.actions { is_area_of(action.area, action.faces, solid) }
  prove is_area_of(trapped_area, all.filter(face => faces[face].class is :trapped(_)), solid)
  prove is_area_of(
    short_of_draft_area,
    all.filter(face => faces[face].class is :short_of_draft),
    solid,
  )
  Plan {
    report,
    undercuts: sides.undercuts,
    side_actions: sides.actions,
    faces,
    trapped_area,
    short_of_draft_area,
  }
}

pub fn Plan.passes(self) -> Bool {
  claim result == every placement in @faces {
    placement.class is not :trapped(_) and placement.class is not :short_of_draft
  }

  not @faces.any(placement => placement.class.is_problem())
}

fn trapped_faces(solid: Mesh, is_trapped: [Bool]) -> List<Size> {
  solid.faces_where(face => is_trapped[face])
}

// This isn't told the halves, so neither reversing the main direction nor moving the seam can
// change its answer.
fn free_undercuts(solid: Mesh, trapped: [Size], pulls: [Pull], min_draft: F64) -> Sides {
  patches = undercuts.find(solid, trapped)
  settled = ways.settle(solid, patches, pulls, min_draft)
  listed = List.filled_by(patches.size, at => Undercut {
    faces: patches[at],
    area: solid.area_of(patches[at]),
    pulls: settled.ways[at].map(number => pulls[number].direction),
  })

  // Each pull that takes a face becomes a side action.
  used =
    List.filled_by(pulls.size, number => Size(number)).filter(number => settled.owners.has(number))
  positions =
    List.filled_by(solid.faces.size, face => position_of(settled.owners[solid.host(face)], used))
  side_actions = List.filled_by(used.size, at => {
    side_action(solid, pulls[used[at]], solid.faces_where(face => positions[face] == at))
  })

  Sides {
    undercuts: listed,
    actions: side_actions,
    pulls: used.map(number => pulls[number]),
    positions,
  }
}

fn position_of(owner: Size?, used: [Size]) -> Size? {
  number = try owner
  used.find(number) else panic("a pull that has a face is used")
}

fn side_action(solid: Mesh, pull: Pull, faces: [Size]) -> SideAction {
  claim identical(result.pull, pull.direction) and result.faces == faces
  claim is_area_of(result.area, faces, solid)

  SideAction {
    pull: pull.direction,
    faces,
    area: solid.area_of(faces),
    outline: outline_of(solid, faces),
  }
}

// This is the parting line of a mold whose forward half is just those faces.
fn outline_of(solid: Mesh, faces: [Size]) -> List<List<Int>> {
  var sides = List.filled(solid.faces.size, Half.backward)
  for face in faces { sides[face] = :forward }
  loops.trace(parting.find_edges(solid, sides).map(edge => (edge.from, edge.to)))
}

fn in_half(verdict: Verdict) -> Placement {
  Placement { piece: :half(verdict.half), class: verdict.class, draft: verdict.draft }
}

fn in_side_action(
  position: Size,
  solid: Mesh,
  face: Size,
  pull: Pull,
  min_draft: F64,
) -> Placement {
  draft = drafts.of(solid.triangles[solid.host(face)].normal, pull.vector())
  class: Class = if solid.hosts[face] is not none {
    :sliver
  } else if drafts.is_enough(draft, min_draft) {
    :releases
  } else {
    :short_of_draft
  }

  Placement { piece: :side_action(position), class, draft }
}
