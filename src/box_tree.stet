// A tree of boxes around a mesh's triangles, for finding one that's in a region.
//
// extra/space/bvh can only search by a box that's square to the axes, and can't stop at the first
// find. Machined parts are full of long, thin, slanting triangles, whose square boxes nearly all
// overlap. So the boxes here turn to fit, and are tested against the region's own planes.

import sorted
import vectors { vec3 }
import ./region { Region }
import ./triangle { Triangle, Vector }

const leaf_size = 8

// Each arm reaches from the center to the middle of a side.
data TurnedBox { center: Vector, arms: [Vector; 3] }

// A node covers `order[start..end]`. Its descendants follow it, up to the node at `next`.
data Node { box: TurnedBox, start: Size, end: Size, next: Size }

pub type BoxTree { nodes: List<Node>, order: List<Size> }

// A triangle, and where it lies along the axis that its node is being split on.
data Item { face: Size, position: F64 = 0.0 }

// Each box is padded, so that rounding can't leave a corner outside it.
pub fn BoxTree.new(triangles: [Triangle], padding: F64) -> BoxTree {
  var items = List.filled_by(triangles.size, face => Item { face }), nodes = List<Node>()
  add_nodes(edit nodes, edit items, 0, triangles, padding)
  BoxTree { nodes, order: items.map(item => item.face) }
}

// Returns a triangle that passes the test. Only those that may touch the region are tried.
pub fn BoxTree.find(self, space: Region, matches: fn(Size) -> Bool) -> Size? {
  claim if result is some(face) { matches(face) }

  var at = 0
  while at < @nodes.size {
    node = @nodes[at]
    if node.box.is_outside(space) {
      at = node.next
      continue
    }

    if node.end - node.start <= leaf_size {
      for face in @order[node.start..node.end] {
        if matches(face) { return face }
      }
    }

    at += 1
  }

  none
}

fn add_nodes(
  edit nodes: List<Node>,
  edit items: [Item],
  start: Size,
  triangles: [Triangle],
  padding: F64,
) {
  decreases items.size

  largest = items.find_max_by(item => triangles[item.face].area) else return
  axes = axes_of(triangles[items[largest].face])
  box = box_around(items, triangles, axes, padding)
  at = nodes.size
  nodes.push(Node { box, start, end: start + items.size, next: at + 1 })
  if items.size <= leaf_size { return }

  axis = widest_axis(items, triangles, axes)
  for edit item in items { item.position = triangles[item.face].center().dot(axis) }
  middle = items.size / 2
  sorted.select_nth(edit items, middle, (a, b) => a.position < b.position)
  add_nodes(edit nodes, edit items[..middle], start, triangles, padding)
  add_nodes(edit nodes, edit items[middle..], start + middle, triangles, padding)
  nodes[at].next = nodes.size
}

// Returns three unit vectors at right angles, which follow a triangle's length and its plane.
fn axes_of(shape: Triangle) -> [Vector; 3] {
  along = triangle.longest(shape.edges()).normalize_or_zero()
  sideways = along.cross(shape.normal)
  if sideways.length() < 0.5 {
    // The triangle has no plane, and any axes will do.
    return [vec3(1.0, 0.0, 0.0), vec3(0.0, 1.0, 0.0), vec3(0.0, 0.0, 1.0)]
  }

  across = sideways / sideways.length()
  [along, across, across.cross(along)]
}

fn box_around(items: [Item], triangles: [Triangle], axes: [Vector; 3], padding: F64) -> TurnedBox {
  spans = spans_along(axes, items, (face, axis) => triangles[face].extent(axis))
  var box = TurnedBox { center: Vector.zero(), arms: axes }
  for at, (low, high) in spans {
    box.center += axes[at] * ((low + high) / 2.0)
    box.arms[at] = axes[at] * ((high - low) / 2.0 + padding)
  }

  box
}

// Returns the axis along which the triangles' centers are spread the most.
fn widest_axis(items: [Item], triangles: [Triangle], axes: [Vector; 3]) -> Vector {
  spans = spans_along(axes, items, (face, axis) => {
    position = triangles[face].center().dot(axis)
    (position, position)
  })

  axes[spans.find_max_by(((low, high)) => high - low) else panic("there are three axes")]
}

// Returns, for each axis, the smallest range that covers the range of every item.
fn spans_along(
  axes: [Vector; 3],
  items: [Item],
  span_of: fn(Size, Vector) -> (F64, F64),
) -> [(F64, F64); 3] {
  var spans = [(F64.infinity(), -F64.infinity()); 3]
  for item in items {
    for at, axis in axes {
      (low, high) = span_of(item.face, axis)
      spans[at] = (min(spans[at].0, low), max(spans[at].1, high))
    }
  }

  spans
}

fn TurnedBox.is_outside(self, space: Region) -> Bool {
  [a, b, c] = @arms
  space.planes.any(plane => {
    reach = plane.normal.dot(a).abs() + plane.normal.dot(b).abs() + plane.normal.dot(c).abs()
    plane.depth(@center) + reach < 0.0
  })
}
