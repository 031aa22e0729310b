// Trees of numbered nodes, in which no chain of parents can loop.

pub type Forest {
  pub readonly parents: List<Size?>,
  positions: List<Int>,  // each node's place in a walk that visits a node, and then its subtrees
  sizes: List<Int>,      // the number of nodes in each node's subtree
}
  claim is_ordered(@parents)

// Every parent comes before its children.
pub fn is_ordered(parents: [Size?]) -> Bool {
  every node, link in parents {
    if link is some(parent) { parent < node }
  }
}

pub fn Forest.of(take parents: List<Size?>) -> Forest {
  require is_ordered(parents)
  claim result.parents == old parents

  var sizes = List.filled(parents.size, 1)
  for node, link in reverse parents {
    if link is some(parent) { sizes[parent] += sizes[node] }
  }

  var positions = List<Int>(), next_below = List<Int>(), next_root = 0
  for node, link in parents {
    edit next = if link is some(parent) { next_below[parent] } else { next_root }
    position = next
    next += sizes[node]
    positions.push(position)
    next_below.push(position + 1)
  }

  Forest { parents, positions, sizes }
}

pub fn Forest.is_above(self, ancestor: Size, node: Size) -> Bool {
  @positions[ancestor] < @positions[node] < @positions[ancestor] + @sizes[ancestor]
}

// Lists the nodes group by group. Within a group, each node is followed by its subtrees.
pub fn Forest.outline(self, groups: [Size]) -> List<Size> {
  // Every node appears once, and nothing else does.
  claim result.size == @parents.size
  claim every node in 0..@parents.size { result.count_of(node) == 1 }

  sorted_indexes(List.filled_by(@parents.size, node => (groups[node], @positions[node])))
}

// Returns the indexes of `keys`, from that of the least key to that of the greatest.
pub fn sorted_indexes<K: Ordered + Copy>(keys: [K]) -> List<Size> {
  claim result.size == keys.size
  claim every index in 0..keys.size { result.count_of(index) == 1 }

  var indexes = List<Size>()
  for index in 0..keys.size {
    invariant indexes.size == index

    indexes.push(index)
  }

  indexes.sort_by(index => keys[index])
  indexes
}

// Returns the node that's `steps` parents up from `node`, or none if that's past the root.
spec fn climb(parents: [Size?], node: Int, steps: Int) -> Int? {
  decreases steps

  if steps <= 0 { return node }
  if not 0 <= node < parents.size { return none }
  climb(parents, try parents[node], steps - 1)
}

// However far you follow the parents, you never come back to where you began.
pub proof fn never_loops(forest: Forest, node: Size, steps: Int) {
  require steps > 0
  decreases steps
  claim if climb(forest.parents, node, steps) is some(reached) { reached < node }

  if steps > 1 and node < forest.parents.size and forest.parents[node] is some(parent) {
    never_loops(forest, parent, steps - 1)
  }
}

test "an outline goes by group, and puts each subtree after its root" {
  forest = Forest.of([none, none, 0, 0, 2, 1, 3])
  expect forest.outline([0, 1, 0, 3, 0, 1, 3]) == [0, 2, 4, 1, 5, 3, 6]
}

test "is_above agrees with following the parents" (choices: List<u8?>) {
  var parents = List<Size?>()
  for node, choice in choices {
    parents.push(if node > 0 and choice is some(n) { Int(n) % node } else { none })
  }

  forest = Forest.of(parents)
  for node in 0..parents.size {
    var above = Set<Size>(), link = parents[node]
    while link is some(parent) {
      above.add(parent)
      link = parents[parent]
    }

    for other in 0..parents.size { expect forest.is_above(other, node) == above.has(other) }
  }
}
