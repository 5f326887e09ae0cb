// A search that takes out what it finds, so that no later search finds it again.

part of box_tree

// Some of a tree's triangles, by their positions in its order. A position that's in the pool names
// itself. Any other names a later one, with nothing of the pool in between.
pub type Pool { next: List<Size> }

pub fn BoxTree.pool_of(self, is_member: fn(Size) -> Bool) -> Pool {
  next = List.filled_by(@order.size + 1, slot => {
    Size(if slot == @order.size or is_member(@order[slot]) { slot } else { slot + 1 })
  })

  Pool { next }
}

// Removes the triangles that pass the test from a pool of this tree's, and returns them. Only those
// that may touch the region are tried.
pub fn BoxTree.take_from(
  self,
  edit pool: Pool,
  space: Region,
  matches: fn(Size) -> Bool,
) -> List<Size> {
  var taken = List<Size>(), at = 0
  while at < @nodes.size {
    node = @nodes[at]
    if pool.first_from(node.start) >= node.end or node.box.is_outside(space) {
      at = node.next
      continue
    }

    if node.end - node.start <= leaf_size {
      for slot in node.start..node.end {
        if pool.next[slot] == slot and matches(@order[slot]) {
          pool.next[slot] = slot + 1
          taken.push(@order[slot])
        }
      }
    }

    at += 1
  }

  taken
}

// Returns the pool's first position that isn't before a slot, and shortens the way there.
fn Pool.first_from(edit self, slot: Size) -> Size {
  var at = slot
  while @next[at] != at {
    @next[at] = @next[@next[at]]
    at = @next[at]
  }

  at
}
