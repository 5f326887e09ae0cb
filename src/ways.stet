// Settles the undercuts in order, giving each to the best way that's still open.

import ./drafts
import ./mesh { Mesh }
import ./reach { Pull, Reach }

// The numbers of the one or two pulls that free an undercut. It's empty if the undercut is stuck.
pub type Way = List<Size>

pub data Settlement {
  // One for each undercut.
  ways: List<Way>,
  // For each face but a sliver, the number of the pull that takes it.
  owners: List<Size?>,
}

// How well a pull would do with a face and all that it brings, from best to worst.
type Fit = has_draft | short_of_draft | closed

// A pull, and for each face whether it gives the minimum draft to that and to all that it brings.
data Candidate { reach: Reach, has_draft: List<Bool> }

// The pulls are in the order of preference, and each side direction is followed by its reverse.
pub fn settle(solid: Mesh, undercuts: [List<Size>], pulls: [Pull], min_draft: F64) -> Settlement {
  claim result.owners.size == solid.faces.size and result.ways.size == undercuts.size
  claim every face, owner in result.owners {
    if owner is some(number) {
      number < pulls.size
        and reach.suits(solid, face, pulls[number])
        and every other in 0..solid.faces.size {
          if reach.slides_over(solid, face, other, pulls[number].half, pulls[number]) {
            result.owners[other] == number
          }
        }
    }
  }

  claim every at, way in result.ways {
    way.is_empty() or every face in undercuts[at] {
      any number in way { result.owners.get(face) == some(some(number)) }
    }
  }

  trapped = undercuts.flat_map(faces => copy faces)
  var candidates = List<Candidate>(), ways = List<Way>()
  for pull in pulls {
    invariant every number, candidate in candidates {
      number < pulls.size and is_fresh(candidate, pulls[number], solid)
    }

    candidates.push(Candidate(solid, pull, trapped, min_draft))
  }

  for done, faces in undercuts {
    invariant agree(candidates, solid) and ways.size == done and candidates.size == pulls.size
    invariant every number, pull in pulls { identical(candidates[number].reach.pull, pull) }

    // A later undercut never takes a face away from an earlier one.
    invariant every at in 0..done { is_freed(undercuts[at], ways[at], candidates) }

    ways.push(free(faces, edit candidates, solid))
  }

  owners = List.filled_by(solid.faces.size, face => owner_of(face, candidates))
  Settlement { ways, owners }
}

fn Candidate.new(solid: Mesh, pull: Pull, trapped: [Size], min_draft: F64) -> Candidate {
  claim is_fresh(result, pull, solid)

  reach = Reach(solid, pull, trapped)
  short = solid.faces_where(face => {
    reach.standings[face] is :open
      and not drafts.is_enough(drafts.of(solid.triangles[face].normal, pull.vector()), min_draft)
  })

  Candidate { has_draft: reach.open_without(solid, short), reach }
}

fn Candidate.fit(self, face: Size) -> Fit {
  if @reach.standings[face] is :closed { return :closed }
  if @has_draft[face] { :has_draft } else { :short_of_draft }
}

// Gives an undercut's faces to the best way, and returns that.
fn free(faces: [Size], edit candidates: [Candidate], solid: Mesh) -> Way {
  proved require agree(candidates, solid)

  claim agree(candidates, solid) and keep_their_faces(old candidates, candidates)
  claim is_freed(faces, result, candidates)

  way = best_way(faces, candidates) else return []
  choices = faces.map(face => best_pull(way, face, candidates))
  for done, number in way {
    invariant every at, face in faces {
      if way[..done].has(choices[at]) { has_taken(candidates, choices[at], face) }
    }

    var share = List<Size>()
    for at, face in faces {
      invariant every earlier in 0..at { choices[earlier] != number or share.has(faces[earlier]) }

      if choices[at] == number { share.push(face) }
    }

    give(share, number, edit candidates, solid)
  }

  way
}

// A way is as good as its worst face. Ties go to a single pull, and then to the order given.
fn best_way(faces: [Size], candidates: [Candidate]) -> Way? {
  var ways = List<Way>()
  for number in 0..candidates.size { ways.push([number]) }
  for side in 0..candidates.size / 2 { ways.push([2 * side, 2 * side + 1]) }

  for limit in [Fit.has_draft, Fit.short_of_draft] {
    for way in ways {
      if faces.all(face => way.any(number => Int(candidates[number].fit(face)) <= Int(limit))) {
        return way
      }
    }
  }

  none
}

// The two pulls of a pair can't need the same face. Further along a side, the one that's moving
// that way can only fit better, and its reverse only worse. So each gets all that's ahead of its
// own.
fn best_pull(way: Way, face: Size, candidates: [Candidate]) -> Size {
  claim way.has(result)

  way.min_by(number => Int(candidates[number].fit(face))) else panic("an open way has a pull")
}

// Has a pull take some faces and all that they bring, which closes those to the other pulls.
fn give(faces: [Size], taker: Size, edit candidates: [Candidate], solid: Mesh) {
  proved require agree(candidates, solid)

  claim agree(candidates, solid) and keep_their_faces(old candidates, candidates)
  claim every face in faces { has_taken(candidates, taker, face) }

  // allow(slow-guard): a face is only checked once, and only a bug in `best_pull` could fail it.
  gained = candidates[taker].reach.take_all(solid, faces)
  spec before = candidates
  for number in 0..candidates.size {
    invariant every at, candidate in candidates {
      candidate.reach.is_sound(solid) and identical(candidate.reach.pull, before[at].reach.pull)
    }

    invariant every at, candidate in candidates {
      every face, standing in candidate.reach.standings {
        was = before[at].reach.standings[face]
        if at == taker or was is not :open { standing == was } else { standing is not :taken }
      }
    }

    invariant every at in 0..number {
      at == taker or every face in gained { candidates[at].reach.standings[face] is not :open }
    }

    if number != taker { candidates[number].reach.close(solid, gained) }
  }
}

fn owner_of(face: Size, candidates: [Candidate]) -> Size? {
  claim if result is some(number) { has_taken(candidates, number, face) }
  claim if result is none {
    every number in 0..candidates.size { not has_taken(candidates, number, face) }
  }

  for number, candidate in candidates {
    if candidate.reach.standings[face] is :taken { return number }
  }

  none
}

spec fn is_fresh(candidate: Candidate, pull: Pull, solid: Mesh) -> Bool {
  candidate.reach.is_sound(solid)
    and identical(candidate.reach.pull, pull)
    and every standing in candidate.reach.standings { standing is not :taken }
}

spec fn has_taken(candidates: [Candidate], number: Int, face: Int) -> Bool {
  0 <= number < candidates.size and candidates[number].reach.standings.get(face) == :taken
}

// Whether each pull's reach is sound, and a face that one has taken is closed to the others.
spec fn agree(candidates: [Candidate], solid: Mesh) -> Bool {
  (every candidate in candidates { candidate.reach.is_sound(solid) })
    and every number, one in candidates {
      every other_number, other in candidates {
        every face in 0..solid.faces.size {
          number == other_number
            or one.reach.standings[face] is not :taken
            or other.reach.standings[face] is :closed
        }
      }
    }
}

spec fn keep_their_faces(before: [Candidate], after: [Candidate]) -> Bool {
  before.size == after.size and every number, candidate in before {
    identical(after[number].reach.pull, candidate.reach.pull)
      and every face, standing in candidate.reach.standings {
        standing is not :taken or has_taken(after, number, face)
      }
  }
}

spec fn is_freed(faces: [Size], way: Way, candidates: [Candidate]) -> Bool {
  way.is_empty() or every face in faces {
    any number in way { has_taken(candidates, number, face) }
  }
}
