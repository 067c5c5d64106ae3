// What a forest's leaves have to hold, for a search of them to give the right answer. Nothing here
// is compiled.
import ./forest { Forest }
import ./rules { Rank, Rule, is_listing }
import ./shapes
import ./sketches { are_sketches }

// Whether a leaf's rules are in order and overlap its cell, and their sketches are right.
pub spec fn is_searchable(forest: Forest, rules: [Rule], place: Int) -> Bool {
  require 0 <= place < forest.nodes.size

  leaf = forest.leaves[place]
  cell = forest.nodes[place].cell
  is_listing(rules, cell, leaf.ranks)
    and (not forest.has_sketches
      or are_sketches(leaf.sketches, forest.scale, rules, cell, leaf.ranks))
}

pub spec fn are_searchable(forest: Forest, rules: [Rule]) -> Bool {
  opaque
  every place, node in forest.nodes {
    if node.tree >= 0 and node.cut is none { is_searchable(forest, rules, place) }
  }
}

// The rules in the leaf of one tree that an input comes to.
pub spec fn ranks_for(forest: Forest, tree: Int, input: [Int]) -> [Rank] {
  place = shapes.leaf_for(forest.nodes, tree, input)
  if 0 <= place < forest.leaves.size { forest.leaves[place].ranks } else { [] }
}
