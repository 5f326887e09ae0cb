// The terms in which a tree's claims are stated.

part of box_tree

// Whether each of the triangles is in the tree, and is enclosed by the box of each node above it.
pub spec fn BoxTree.holds(self, triangles: [Triangle]) -> Bool {
  (every face in 0..triangles.size {
    any listed in @order { listed == face }
  })
    and (every face in @order { face < triangles.size })
    and every node in @nodes { encloses_its_faces(node, @order, 0, triangles) }
}

// Whether one of the tree's boxes encloses a face, and tests as being outside the region. That such
// a face can't touch the region depends on rounding, and is only tested.
pub spec fn BoxTree.rules_out(self, triangles: [Triangle], face: Int, space: Region) -> Bool {
  any node in @nodes {
    encloses(node.box, triangles, face) and node.box.is_outside(space.rows())
  }
}

// Whether a position in the order is under a node whose box is outside the region.
spec fn BoxTree.skips_slot(self, slot: Int, space: Region) -> Bool {
  any node in @nodes {
    node.start <= slot < node.end and node.box.is_outside(space.rows())
  }
}

pub proof fn BoxTree.rules_out_what_it_skips(self, triangles: [Triangle], space: Region) {
  require @holds(triangles)

  claim every slot, face in @order {
    if @skips_slot(slot, space) { @rules_out(triangles, face, space) }
  }
}

// Whether the nodes from `first` on cover `start..end` with no gaps, for a walk that either enters
// a node or jumps over it.
spec fn is_subtree(nodes: [Node], first: Int, start: Int, end: Int) -> Bool {
  0 <= first <= nodes.size
    and start_of(nodes, first, end) == start
    and every at in first..nodes.size {
      node = nodes[at]
      start <= node.start <= node.end <= end
        and at < node.next <= nodes.size
        and start_of(nodes, node.next, end) == node.end
        and start_of(nodes, at + 1, end)
          == if node.end - node.start <= leaf_size { node.end } else { node.start }
    }
}

proof fn halves_keep_faces(left: [Size], right: [Size], split: [Size], faces: [Size]) {
  require left.size <= split.size, is_permutation(split, faces)
  require is_permutation(left, split[..left.size]), is_permutation(right, split[left.size..])

  claim is_permutation(left + right, faces)
  claim every face in left + right { faces.has(face) }
}

spec fn start_of(nodes: [Node], at: Int, end: Int) -> Int {
  if 0 <= at < nodes.size { nodes[at].start } else { end }
}

spec fn faces_of(items: [Item]) -> [Size] { items.map(item => item.face) }

// The faces are the part of the tree's order that begins at `start`.
spec fn encloses_its_faces(node: Node, faces: [Size], start: Int, triangles: [Triangle]) -> Bool {
  start <= node.start
    and node.end <= start + faces.size
    and every slot in node.start..node.end { encloses(node.box, triangles, faces[slot - start]) }
}

// Whether a box was made from ranges that cover a face, along the axes of one of the triangles.
spec fn encloses(box: TurnedBox, triangles: [Triangle], face: Int) -> Bool {
  opaque

  any frame: Frame { frame.shows_enclosed(box, triangles, face) }
}

data Frame { axes: [Vector; 3], spans: Spans, hub: Vector?, padding: F64 }

spec fn Frame.shows_enclosed(self, box: TurnedBox, triangles: [Triangle], face: Int) -> Bool {
  0 <= face < triangles.size
    and @padding >= 0.0
    and identical(box, box_of(@axes, @spans, @hub, @padding))
    and follow_a_triangle(@axes, triangles)
    and every at in 0..3 {
      is_within(rim_extent(triangles[face], @hub, @axes[at]), @spans[at])
    }
}

spec fn is_within(inner: (F64, F64), outer: (F64, F64)) -> Bool {
  not (inner.0 < outer.0) and not (inner.1 > outer.1)
}

spec fn follow_a_triangle(axes: [Vector; 3], triangles: [Triangle]) -> Bool {
  any model in triangles {
    any edge in 0..3 { identical(axes, axes_of(model, edge)) }
  }
}
