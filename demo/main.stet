// Tries three directions on two parts, and says how the best one's mold would part.

import demold { Mesh, Report, Vector }
import vectors { vec3 }
import ./shapes

const min_draft_degrees = 1.0
const candidates: List<Vector> = [vec3(0.0, 0.0, 1.0), vec3(1.0, 0.0, 0.0), vec3(1.0, 0.0, 1.0)]

fn main() {
  study("A cup with 2 degrees of draft", shapes.cup(2.0, 32))
  study("A spool with flat flanges", shapes.spool(32))
}

fn study(title: Str, mesh: Mesh) {
  Console.print("{title}:")
  ranked = demold.rank(mesh, candidates, min_draft_degrees)
  for report in ranked { Console.print("  {summary(report)}") }

  best = ranked[0]
  loops = best.parting_loops().size.with_noun("loop", "loops")
  Console.print("  The first one's parting line has {best.parting_edges.size} edges in {loops}.")
}

fn summary(report: Report) -> Text {
  direction = "({report.direction.x}, {report.direction.y}, {report.direction.z})"
  if report.passes() { return "{direction} passes." }

  trapped = report.trapped_area.to_fixed(0)
  short = report.short_of_draft_area.to_fixed(0)
  face = report.problem_faces()[0]
  "{direction} fails, with {trapped} mm² trapped and {short} mm² short of draft. "
    + "Face {face} {describe(report.faces[face])}."
}

fn describe(verdict: demold.Verdict) -> Text {
  match verdict.class {
    :releases => "releases"
    :short_of_draft => "has {verdict.draft.to_fixed(1)}°"
    :trapped(blocker) => "is blocked by {blocker}"
    :sliver => "is too thin to judge"
  }
}
