// Searches among only some of the triangles. One kind takes out what it finds, so that no later
// search finds it again.

part of box_tree

// Some of a tree's triangles, by their positions in its order. A position that's in the pool names
// itself. Any other names a later one, with nothing of the pool in between.
pub type Pool { next: List<Size> }
  claim every slot, target in @next {
    slot <= target < @next.size and every skipped in slot..target { @next[skipped] != skipped }
  }

pub fn BoxTree.pool_of(self, is_member: fn(Size) -> Bool) -> Pool {
  claim @is_pool_of(result, is_member)
  claim every face in @order {
    if is_member(face) { @has_in(result, face) }
  }

  var next = List.filled_by(@order.size + 1, slot => Size(slot))
  for slot in reverse 0..@order.size {
    if not is_member(@order[slot]) { next[slot] = next[slot + 1] }
  }

  Pool { next }
}

// Returns a triangle of a pool of this tree's that passes the test. Only those that may touch the
// region are tried.
pub simd fn BoxTree.find_in(self, pool: Pool, space: Region, matches: fn(Size) -> Bool) -> Size? {
  require pool.next.size == @order.size + 1

  claim if result is some(face) { matches(face) and @has_in(pool, face) }
  claim if result is none {
    every slot, face in @order {
      if pool.has(slot) { not matches(face) or @skips_slot(slot, space) }
    }
  }

  planes = space.rows()
  var at = 0
  while at < @nodes.size {
    invariant 0 <= at <= @nodes.size
    invariant every slot in 0..start_of(@nodes, at, @order.size) {
      if pool.has(slot) { not matches(@order[slot]) or @skips_slot(slot, space) }
    }

    node = @nodes[at]
    if pool.next[node.start] >= node.end or node.box.is_outside(planes) {
      at = node.next
      continue
    }

    if node.end - node.start <= leaf_size {
      for slot in node.start..node.end {
        if pool.has(slot) and matches(@order[slot]) { return @order[slot] }
      }
    }

    at += 1
  }

  none
}

// Returns all of a pool's triangles that pass the test, among those that may touch the region.
pub fn BoxTree.filter_in(self, pool: Pool, space: Region, matches: fn(Size) -> Bool) -> List<Size> {
  var found = List<Size>()
  _ = @find_in(pool, space, face => {
    if matches(face) { found.push(face) }
    false
  })

  found
}

// Removes the triangles that pass the test from a pool of this tree's, and returns them. Only those
// that may touch the region are tried.
pub simd fn BoxTree.take_from(
  self,
  edit pool: Pool,
  space: Region,
  matches: fn(Size) -> Bool,
) -> List<Size> {
  require pool.next.size == @order.size + 1

  claim pool.next.size == (old pool).next.size
  claim @were_taken(result, old pool, pool)
  claim every face in result { matches(face) }
  claim every slot, face in @order {
    if pool.has(slot) { not matches(face) or @skips_slot(slot, space) }
  }

  planes = space.rows()
  var taken = List<Size>(), at = 0
  while at < @nodes.size {
    invariant 0 <= at <= @nodes.size and pool.next.size == @order.size + 1
    invariant @were_taken(taken, old pool, pool)
    invariant every face in taken { matches(face) }
    invariant every slot in 0..start_of(@nodes, at, @order.size) {
      if pool.has(slot) { not matches(@order[slot]) or @skips_slot(slot, space) }
    }

    node = @nodes[at]
    if pool.first_from(node.start) >= node.end or node.box.is_outside(planes) {
      at = node.next
      continue
    }

    if node.end - node.start <= leaf_size {
      for slot in node.start..node.end {
        invariant pool.next.size == @order.size + 1
        invariant @were_taken(taken, old pool, pool)
        invariant every face in taken { matches(face) }
        invariant every done in 0..slot {
          if pool.has(done) { not matches(@order[done]) or @skips_slot(done, space) }
        }

        if pool.has(slot) and matches(@order[slot]) {
          pool.next[slot] = slot + 1
          taken.push(@order[slot])
        }
      }
    }

    at += 1
  }

  taken
}

// It may say no once a search has taken from the pool.
pub fn Pool.is_empty(self) -> Bool { @next.first() == @next.size - 1 }

fn Pool.has(self, slot: Size) -> Bool { @next[slot] == slot }

// Returns the pool's first position that isn't before a slot, and shortens the way there.
fn Pool.first_from(edit self, slot: Size) -> Size {
  require slot < @next.size

  claim @next.size == (old @next).size and result < @next.size
  claim every any_slot in 0..@next.size { @has(any_slot) == (old self).has(any_slot) }
  claim every skipped in slot..result { not @has(skipped) }

  var at = slot
  while not @has(at) {
    @next[at] = @next[@next[at]]
    at = @next[at]
  }

  at
}

pub spec fn BoxTree.is_pool_of(self, pool: Pool, is_member: fn(Size) -> Bool) -> Bool {
  pool.next.size == @order.size + 1
    and every slot, face in @order { pool.has(slot) == is_member(face) }
}

pub spec fn BoxTree.has_in(self, pool: Pool, face: Int) -> Bool {
  pool.next.size > @order.size and any slot, listed in @order { listed == face and pool.has(slot) }
}

// Whether the triangles are those that have left a pool, each listed once, and none has joined it.
pub spec fn BoxTree.were_taken(self, taken: [Size], before: Pool, after: Pool) -> Bool {
  before.next.size > @order.size
    and after.next.size > @order.size
    and taken.all_distinct(face => face)
    and (every face in taken { @order.has(face) })
    and every slot, face in @order {
      if taken.has(face) {
        before.has(slot) and not after.has(slot)
      } else {
        before.has(slot) == after.has(slot)
      }
    }
}
