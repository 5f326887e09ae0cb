// A tree of boxes around a mesh's triangles, for finding one that's in a region.
//
// extra/space/bvh can only search by a box that's square to the axes, and can't stop at the first
// find. Machined parts are full of long, thin, slanting triangles, whose square boxes nearly all
// overlap. So the boxes here turn to fit, and are tested against the region's own planes.
//
// Even those would all overlap at the hub of a fan. So a fan's box only holds its rim, and the
// triangles lie between that and the hub.

part box_tree_pools, box_tree_rules

import sorted
import vectors { vec3 }
import ./region { Plane, PlaneRows, Region }
import ./triangle { Corner, Triangle, Vector }

const leaf_size = 8

// How many of a node's triangles are looked at, to choose its axes and how to split it.
const sample_size = 32

// Triangles whose normals differ by less than this count as flat, and are split by their spread.
const least_bend = 1e-5

// Each arm reaches from the center to the middle of a side. A box with a hub also stands for all
// that lies between the two.
data TurnedBox { center: Vector, arms: [Vector; 3], hub: Hub? }

data Hub { point: Vector, padding: F64 }

// The lowest and the highest position along each of three axes.
type Spans = [(F64, F64); 3]

// A node covers `order[start..end]`. Its descendants follow it, up to the node at `next`.
data Node { box: TurnedBox, start: Size, end: Size, next: Size }

pub type BoxTree { nodes: List<Node>, order: List<Size> }
  claim is_subtree(@nodes, 0, 0, @order.size)
  claim @order.all_distinct(face => face)

// A triangle, and where it lies along the axis that its node is being split on. That's kept as a
// float's `ordered_bits`, since `select_nth` isn't known to keep every item if they hold floats.
data Item { face: Size, position: u64 = 0 }

// Each box is padded, so that rounding can't leave a corner outside it.
pub fn BoxTree.new(triangles: [Triangle], padding: F64) -> BoxTree {
  claim if padding >= 0.0 { result.holds(triangles) }

  var items = List.filled_by(triangles.size, face => Item { face }), nodes = List<Node>()
  add_nodes(edit nodes, edit items, 0, triangles, padding)
  BoxTree { nodes, order: items.map(item => item.face) }
}

// Returns a triangle that passes the test. Only those that may touch the region are tried.
pub simd fn BoxTree.find(self, space: Region, matches: fn(Size) -> Bool) -> Size? {
  claim if result is some(face) { matches(face) and @order.has(face) }
  claim if result is none {
    every slot, face in @order { not matches(face) or @skips_slot(slot, space) }
  }

  planes = space.rows()
  var at = 0
  while at < @nodes.size {
    invariant 0 <= at <= @nodes.size
    invariant every slot in 0..start_of(@nodes, at, @order.size) {
      not matches(@order[slot]) or @skips_slot(slot, space)
    }

    node = @nodes[at]
    if node.box.is_outside(planes) {
      at = node.next
      continue
    }

    if node.end - node.start <= leaf_size {
      for face in @order[node.start..node.end] {
        if matches(face) { return face }
      }
    }

    at += 1
  }

  none
}

fn add_nodes(
  edit nodes: List<Node>,
  edit items: [Item],
  start: Size,
  triangles: [Triangle],
  padding: F64,
) {
  decreases items.size

  claim nodes.size >= (old nodes).size
  claim every at in 0..(old nodes).size { identical(nodes[at], (old nodes)[at]) }
  claim is_permutation(faces_of(items), faces_of(old items))
  claim is_subtree(nodes, (old nodes).size, start, start + items.size)
  claim if padding >= 0.0 {
    every at in (old nodes).size..nodes.size {
      encloses_its_faces(nodes[at], faces_of(items), start, triangles)
    }
  }

  largest = items.find_max_by(item => triangles[item.face].area) else return
  sample = sample_of(items)
  model = triangles[items[largest].face]
  axes = axes_of(model, tightest_edge(model, sample, triangles))
  box = box_around(items, triangles, axes, shared_corner(model, sample, triangles), padding)
  spec faces = faces_of(items)
  prove if padding >= 0.0 {
    every face in faces { encloses(box, triangles, face) }
  }

  at = nodes.size
  nodes.push(Node { box, start, end: start + items.size, next: at + 1 })
  if items.size <= leaf_size { return }

  middle = items.size / 2
  split_at(middle, edit items, triangles, split_axis(sample, triangles, axes))
  spec split_faces = faces_of(items)
  add_nodes(edit nodes, edit items[..middle], start, triangles, padding)
  spec left_faces = faces_of(items[..middle])
  prove faces_of(items[middle..]) == split_faces[middle..]
  add_nodes(edit nodes, edit items[middle..], start + middle, triangles, padding)
  spec right_faces = faces_of(items[middle..])
  nodes[at].next = nodes.size

  prove faces_of(items) == left_faces + right_faces
  proof halves_keep_faces(left_faces, right_faces, split_faces, faces)
}

// Reorders the items so that those before the middle lie to one side of the rest.
fn split_at(middle: Size, edit items: [Item], triangles: [Triangle], axis: Vector) {
  require middle < items.size

  claim is_permutation(faces_of(items), faces_of(old items))

  for edit item in items {
    item.position = triangles[item.face].center().dot(axis).ordered_bits()
  }

  sorted.select_nth(edit items, middle, (a, b) => a.position < b.position)
}

// Returns three unit vectors at right angles, which follow a triangle's edge and its plane.
fn axes_of(shape: Triangle, edge: Corner) -> [Vector; 3] {
  // Dividing first keeps a tiny edge's length from losing its digits.
  side = shape.edges()[edge]
  along = (side / side.max_abs_component()).normalize_or_zero()
  sideways = along.cross(shape.normal)
  if sideways.length() < 0.5 {
    // The triangle has no plane, and any axes will do.
    return [vec3(1.0, 0.0, 0.0), vec3(0.0, 1.0, 0.0), vec3(0.0, 0.0, 1.0)]
  }

  across = sideways / sideways.length()
  [along, across, across.cross(along)]
}

fn box_around(
  items: [Item],
  triangles: [Triangle],
  axes: [Vector; 3],
  hub: Vector?,
  padding: F64,
) -> TurnedBox {
  proved require every item in items { item.face < triangles.size }

  claim if padding >= 0.0 and follow_a_triangle(axes, triangles) {
    every item in items { encloses(result, triangles, item.face) }
  }

  // Most nodes have no hub, and asking again for each face would slow the build by a tenth.
  spans = if hub is none {
    spans_along(axes, items, (face, axis) => triangles[face].extent(axis))
  } else {
    spans_along(axes, items, (face, axis) => rim_extent(triangles[face], hub, axis))
  }

  box = box_of(axes, spans, hub, padding)
  prove if padding >= 0.0 and follow_a_triangle(axes, triangles) {
    every item in items {
      Frame { axes, spans, hub, padding }.shows_enclosed(box, triangles, item.face)
    }
  }

  box
}

// Returns a corner of a triangle that all of the items have, if they're a fan.
fn shared_corner(model: Triangle, items: [Item], triangles: [Triangle]) -> Vector? {
  for corner in model.corners {
    if items.all(item => triangles[item.face].corners.has(corner)) { return corner }
  }

  none
}

// Returns a triangle's extent along an axis, leaving out a corner that's at the hub.
fn rim_extent(shape: Triangle, hub: Vector?, axis: Vector) -> (F64, F64) {
  point = hub else return shape.extent(axis)
  at = shape.corners.find(point) else return shape.extent(axis)
  (one, other) = (shape.corners[(at + 1) % 3].dot(axis), shape.corners[(at + 2) % 3].dot(axis))
  (min(one, other), max(one, other))
}

fn box_of(axes: [Vector; 3], spans: Spans, hub: Vector?, padding: F64) -> TurnedBox {
  var box = TurnedBox {
    center: Vector.zero(),
    arms: axes,
    hub: hub.map(point => Hub { point, padding }),
  }

  for at, (low, high) in spans {
    box.center += axes[at] * ((low + high) / 2.0)
    box.arms[at] = axes[at] * ((high - low) / 2.0 + padding)
  }

  box
}

// Returns a few items from all through the list.
fn sample_of(items: [Item]) -> List<Item> {
  count = min(items.size, sample_size)
  List.filled_by(count, at => items[at * items.size / count])
}

// Returns the edge of a triangle that gives the items the smallest box, as seen from in front.
fn tightest_edge(model: Triangle, items: [Item], triangles: [Triangle]) -> Corner {
  edges: [Corner; 3] = [0, 1, 2]
  tightest = edges.min_by(edge => {
    axes = axes_of(model, edge)
    [along, across, _] = spans_along(axes, items, (face, axis) => triangles[face].extent(axis))
    (along.1 - along.0) * (across.1 - across.0)
  })

  tightest else panic("there are three edges")
}

// Returns the axis along which the triangles bulge the most. That cuts a round wall into flat
// strips, whose boxes keep out of the mold that slides along them.
fn split_axis(items: [Item], triangles: [Triangle], axes: [Vector; 3]) -> Vector {
  best = axes.max_by(axis => {
    spread(items, face => triangles[face].center().dot(axis))
      * (least_bend + spread(items, face => triangles[face].normal.dot(axis)))
  })

  best else panic("there are three axes")
}

fn spread(items: [Item], value_of: fn(Size) -> F64) -> F64 {
  var low = F64.infinity(), high = -F64.infinity()
  for item in items {
    value = value_of(item.face)
    (low, high) = (min(low, value), max(high, value))
  }

  high - low
}

// Returns, for each axis, the smallest range that covers the range of every item.
fn spans_along(axes: [Vector; 3], items: [Item], span_of: fn(Size, Vector) -> (F64, F64)) -> Spans {
  claim every item in items {
    every at in 0..3 { is_within(span_of(item.face, axes[at]), result[at]) }
  }

  var spans = [(F64.infinity(), -F64.infinity()); 3]
  for done, item in items {
    invariant every earlier in 0..done {
      every at in 0..3 { is_within(span_of(items[earlier].face, axes[at]), spans[at]) }
    }

    for at, axis in axes {
      invariant every earlier in 0..done {
        every any_at in 0..3 {
          is_within(span_of(items[earlier].face, axes[any_at]), spans[any_at])
        }
      }

      invariant every earlier_at in 0..at {
        is_within(span_of(item.face, axes[earlier_at]), spans[earlier_at])
      }

      (low, high) = span_of(item.face, axis)
      spans[at] = (min(spans[at].0, low), max(spans[at].1, high))
    }
  }

  spans
}

// Searches spend most of their time here. A vector holds four numbers, so this tries the first four
// planes together, and then the last four.
inline fn TurnedBox.is_outside(self, planes: PlaneRows) -> Bool {
  claim if result {
    any at in 0..6 { planes.plane(at).depth(@center) < 0.0 }
  }

  @is_outside_four(planes, 0) or @is_outside_four(planes, 2)
}

// Stopping at the first plane that rules it out would keep a `simd fn` from using vectors.
inline fn TurnedBox.is_outside_four(self, planes: PlaneRows, first: Size) -> Bool {
  require first <= 2

  var count = 0
  if @hub is some(hub) {
    for at in 0..4 {
      count += Int(@is_beyond(planes.plane(first + at)) and hub.is_beyond(planes.plane(first + at)))
    }
  } else {
    for at in 0..4 { count += Int(@is_beyond(planes.plane(first + at))) }
  }

  count > 0
}

inline fn TurnedBox.is_beyond(self, plane: Plane) -> Bool {
  claim if result { plane.depth(@center) < 0.0 }

  depth = plane.depth(@center)
  if depth >= 0.0 { return false }

  [a, b, c] = @arms
  reach = plane.normal.dot(a).abs() + plane.normal.dot(b).abs() + plane.normal.dot(c).abs()
  depth + reach < 0.0
}

inline fn Hub.is_beyond(self, plane: Plane) -> Bool { plane.depth(@point) + @padding < 0.0 }
