// Settles the undercuts in order, giving each to the best way that's still open.

import parallel
import ./drafts
import ./mesh { Mesh }
import ./reach { Pull, Reach }

// The numbers of the one or two pulls that free an undercut. It's empty if the undercut is stuck.
pub type Way = List<Size>

pub data Settlement {
  // One for each undercut.
  ways: List<Way>,
  // For each face but a sliver, the number of the pull that takes it.
  owners: List<Size?>,
}

// How well a pull would do with a face and all that it brings, from best to worst.
type Fit = has_draft | short_of_draft | closed

// A pull, and for each face whether it gives the minimum draft to that and to all that it brings.
data Candidate { reach: Reach, has_draft: List<Bool> }

// The pulls are in the order of preference, and each side direction is followed by its reverse.
pub fn settle(solid: Mesh, undercuts: [List<Size>], pulls: [Pull], min_draft: F64) -> Settlement {
  trapped = undercuts.flat_map(faces => copy faces)
  var candidates = parallel.map(pulls, pull => Candidate(solid, pull, trapped, min_draft))
  var ways = List<Way>()
  for faces in undercuts { ways.push(free(faces, edit candidates, solid)) }

  owners = List.filled_by(solid.faces.size, face => owner_of(face, candidates))
  Settlement { ways, owners }
}

fn Candidate.new(solid: Mesh, pull: Pull, trapped: [Size], min_draft: F64) -> Candidate {
  reach = Reach(solid, pull, trapped)
  short = solid.faces_where(face => {
    reach.standings[face] is :open
      and not drafts.is_enough(drafts.of(solid.triangles[face].normal, pull.vector()), min_draft)
  })

  var strict = copy reach
  strict.close(solid, short)
  Candidate { reach, has_draft: strict.standings.map(standing => standing is :open) }
}

fn Candidate.fit(self, face: Size) -> Fit {
  if @reach.standings[face] is :closed { return :closed }
  if @has_draft[face] { :has_draft } else { :short_of_draft }
}

// Gives an undercut's faces to the best way, and returns that.
fn free(faces: [Size], edit candidates: [Candidate], solid: Mesh) -> Way {
  way = best_way(faces, candidates) else return []
  shares = faces.group_by(face => best_pull(way, face, candidates))
  for number, share in shares { give(share, number, edit candidates, solid) }
  way
}

// A way is as good as its worst face. Ties go to a single pull, and then to the order given.
fn best_way(faces: [Size], candidates: [Candidate]) -> Way? {
  var ways = List<Way>()
  for number in 0..candidates.size { ways.push([number]) }
  for side in 0..candidates.size / 2 { ways.push([2 * side, 2 * side + 1]) }

  for limit in [Fit.has_draft, Fit.short_of_draft] {
    for way in ways {
      if faces.all(face => way.any(number => Int(candidates[number].fit(face)) <= Int(limit))) {
        return way
      }
    }
  }

  none
}

// The two pulls of a pair can't need the same face. Further along a wall, the one that's moving
// that way can only fit better, and its reverse only worse. So each gets all that's ahead of its
// own.
fn best_pull(way: Way, face: Size, candidates: [Candidate]) -> Size {
  way.min_by(number => Int(candidates[number].fit(face))) else panic("an open way has a pull")
}

// Has a pull take some faces and all that they bring, which closes those to the other pulls.
fn give(faces: [Size], taker: Size, edit candidates: [Candidate], solid: Mesh) {
  gained = candidates[taker].reach.take_all(solid, faces)
  for number in 0..candidates.size {
    if number != taker { candidates[number].reach.close(solid, gained) }
  }
}

fn owner_of(face: Size, candidates: [Candidate]) -> Size? {
  for number, candidate in candidates {
    if candidate.reach.standings[face] is :taken { return number }
  }

  none
}
