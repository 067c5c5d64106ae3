// The shape of the trees, as the proofs see it. Nothing here is compiled. A forest has a node for
// each of its places, and claims that its links and points agree with them.
import ./cuts { Cut }
import ./rules { Range, is_inside, is_well_formed }

// A place that only fills out a row is in no tree.
pub spec data Node {
  tree: Int = -1,
  parent: Int = 0,
  depth: Int = 0,
  cell: List<Range> = [],
  // A leaf has no cut.
  cut: Cut? = none,
  first_child: Int = 0,
}

pub spec fn Node.is_leaf_of(self, tree: Int) -> Bool { @tree == tree and @cut is none }

pub spec fn is_everywhere(cell: [Range]) -> Bool {
  every range in cell {
    range.low == Int.min_value() and range.high == Int.max_value()
  }
}

// Whether a node is a root, or else a part of the cut at an earlier place.
pub spec fn is_attached(nodes: [Node], tree_count: Int, place: Int) -> Bool {
  require 0 <= place < nodes.size

  node = nodes[place]
  if place < tree_count {
    return node.tree == place and node.depth == 0 and is_everywhere(node.cell)
  }

  0 <= node.parent < place
    and nodes[node.parent].cut is some(cut)
    and 0 <= place - nodes[node.parent].first_child <= cut.points.size
}

pub spec fn is_child(child: Node, place: Int, parent: Node, cut: Cut, part: Int) -> Bool {
  child.parent == place
    and child.tree == parent.tree
    and child.depth == parent.depth + 1
    and child.cell == cut.part_cell(parent.cell, part)
}

pub spec fn has_children(nodes: [Node], tree_count: Int, place: Int, cut: Cut) -> Bool {
  require 0 <= place < nodes.size

  node = nodes[place]
  cut.divides(node.cell)
    and max(place + 1, tree_count) <= node.first_child < nodes.size - cut.points.size
    and every child in node.first_child..node.first_child + cut.points.size + 1 {
      is_child(nodes[child], place, node, cut, child - node.first_child)
    }
}

pub spec fn is_in_shape(nodes: [Node], tree_count: Int, field_count: Int, place: Int) -> Bool {
  opaque
  if not 0 <= place < nodes.size { return false }
  node = nodes[place]
  if node.tree < 0 { return place >= tree_count and node.cut is none }
  node.tree < tree_count
    and 0 <= node.depth <= place
    and is_well_formed(node.cell, field_count)
    and is_attached(nodes, tree_count, place)
    and if node.cut is some(cut) { has_children(nodes, tree_count, place, cut) } else { true }
}

// Whether the nodes make trees, whose roots have every input and whose cuts tile their cells.
pub spec fn are_trees(nodes: [Node], tree_count: Int, field_count: Int) -> Bool {
  opaque
  0 <= tree_count <= nodes.size
    and every place in 0..nodes.size { is_in_shape(nodes, tree_count, field_count, place) }
}

pub spec fn are_parents(parents: [Size], nodes: [Node], tree_count: Int) -> Bool {
  parents.size == nodes.size and every place, node in nodes {
    place < tree_count or node.tree < 0 or parents[place] == node.parent
  }
}

// Whether a cell is just what two others have in common.
pub spec fn is_overlap(cell: [Range], a: [Range], b: [Range]) -> Bool {
  a.size == cell.size and b.size == cell.size and every field, range in cell {
    range.low == max(a[field].low, b[field].low) and range.high == min(a[field].high, b[field].high)
  }
}

// Whether `after` is `before` with one leaf cut. Its children follow all the other nodes.
pub spec fn is_split(after: [Node], before: [Node], place: Int, cut: Cut) -> Bool {
  0 <= place < before.size
    and before.size + cut.points.size < after.size
    and after[place] == Node { ..before[place], cut: some(cut), first_child: before.size }
    and (every other in 0..before.size { other == place or after[other] == before[other] })
    and every child in before.size..after.size {
      after[child].cut is none
        and if child - before.size <= cut.points.size {
          is_child(after[child], place, before[place], cut, child - before.size)
        } else {
          after[child].tree < 0
        }
    }
}

pub spec fn split(nodes: [Node], place: Int, cut: Cut, room: Int) -> [Node] {
  opaque

  require 0 <= place < nodes.size and cut.points.size < room
  claim is_split(result, nodes, place, cut) and result.size == nodes.size + room

  parent = nodes[place]
  children = range_list(0, room).map(part => if part <= cut.points.size {
    Node {
      tree: parent.tree,
      parent: place,
      depth: parent.depth + 1,
      cell: cut.part_cell(parent.cell, part),
    }
  } else {
    Node {}
  })

  nodes.with_item_at(place, Node { ..parent, cut: some(cut), first_child: nodes.size }) + children
}

pub spec fn bare_roots(tree_count: Int, field_count: Int, room: Int) -> [Node] {
  opaque

  require 0 <= tree_count <= room and field_count >= 1
  claim result.size == room and are_trees(result, tree_count, field_count)
  claim every place, node in result { node.cut is none and (place < tree_count or node.tree < 0) }

  cell = range_list(0, field_count).map(_ => Range { low: Int.min_value(), high: Int.max_value() })
  range_list(0, room).map(tree => if tree < tree_count { Node { tree, cell } } else { Node {} })
}

// The place of the child that an input goes to. From a leaf, it goes nowhere.
pub spec fn next_place(nodes: [Node], place: Int, input: [Int]) -> Int {
  if not 0 <= place < nodes.size { return place }
  cut = nodes[place].cut else return place
  if cut.field >= input.size { return place }
  nodes[place].first_child + cut.part_holding(input[cut.field])
}

// The place of the leaf that an input comes to, from one whose cell it's in.
pub spec fn leaf_for(nodes: [Node], place: Int, input: [Int]) -> Int {
  opaque

  decreases max(nodes.size - place, 0)

  next = next_place(nodes, place, input)
  if next > place { leaf_for(nodes, next, input) } else { place }
}

pub proof fn root_is_everywhere(nodes: [Node], tree_count: Int, field_count: Int, tree: Int) {
  require are_trees(nodes, tree_count, field_count), 0 <= tree < tree_count
  claim tree < nodes.size and nodes[tree].tree == tree and nodes[tree].depth == 0
  claim nodes[tree].cell.size == field_count and is_everywhere(nodes[tree].cell)
}

pub proof fn node_is_in_shape(nodes: [Node], tree_count: Int, field_count: Int, place: Int) {
  spec node = nodes[place]

  require are_trees(nodes, tree_count, field_count), 0 <= place < nodes.size

  claim node.tree < tree_count and (node.tree >= 0 or node.cut is none)
  claim if node.tree >= 0 {
    0 <= node.depth <= place and is_well_formed(node.cell, field_count)
  }

  claim if node.cut is some(cut) { has_children(nodes, tree_count, place, cut) }
}

pub proof fn node_has_parent(nodes: [Node], tree_count: Int, field_count: Int, place: Int) {
  spec node = nodes[place]
  spec parent = nodes[node.parent]

  require are_trees(nodes, tree_count, field_count), 0 <= place < nodes.size, node.tree >= 0

  claim is_attached(nodes, tree_count, place)
  claim if place >= tree_count {
    parent.cut is some(cut)
      and cut.divides(parent.cell)
      and is_child(node, node.parent, parent, cut, place - parent.first_child)
  }
}

pub proof fn split_keeps_trees(
  after: [Node],
  before: [Node],
  tree_count: Int,
  field_count: Int,
  place: Int,
  cut: Cut,
) {
  require are_trees(before, tree_count, field_count), is_split(after, before, place, cut)
  require before[place].tree >= 0, before[place].cut is none, cut.divides(before[place].cell)
  claim are_trees(after, tree_count, field_count)
}

// Going down from a place whose cell has an input ends at a leaf whose cell has it.
pub proof fn input_comes_to_leaf(
  nodes: [Node],
  tree_count: Int,
  field_count: Int,
  place: Int,
  input: [Int],
) {
  spec leaf = leaf_for(nodes, place, input)

  require are_trees(nodes, tree_count, field_count), 0 <= place < nodes.size
  require is_inside(input, nodes[place].cell)
  decreases nodes.size - place

  claim place <= leaf < nodes.size and nodes[leaf].is_leaf_of(nodes[place].tree)
  claim is_inside(input, nodes[leaf].cell) and nodes[leaf].depth >= nodes[place].depth

  if nodes[place].cut is some(cut) {
    part = cut.part_holding(input[cut.field])
    input_comes_to_leaf(nodes, tree_count, field_count, nodes[place].first_child + part, input)
  }
}
