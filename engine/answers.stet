// What a forest's leaves have to hold, for a search of them to give the right answer. Nothing here
// is compiled. `homes` is as in Groups, and has the tree of each rule by rank.
import ./cuts { Cut }
import ./digests { Scale }
import ./forest { Forest, Leaf }
import ./hiding { is_answered, is_cuttable, stand_in_for }
import ./rules { Range, Rank, Rule, is_inside, is_listing }
import ./shapes { Node }
import ./sketches { are_sketches }

// Whether a leaf's rules are in order and overlap its cell, and their sketches are right.
pub spec fn is_searchable_leaf(forest: Forest, rules: [Rule], place: Int) -> Bool {
  require 0 <= place < forest.nodes.size

  leaf = forest.leaves[place]
  cell = forest.nodes[place].cell
  is_listing(rules, cell, leaf.ranks)
    and (not forest.has_sketches
      or are_sketches(leaf.sketches, forest.scale, rules, cell, leaf.ranks))
}

pub spec fn are_searchable(forest: Forest, rules: [Rule]) -> Bool {
  opaque
  every place, node in forest.nodes {
    if node.tree >= 0 and node.cut is none { is_searchable_leaf(forest, rules, place) }
  }
}

// The rules in the leaf of one tree that an input comes to.
pub spec fn ranks_for(forest: Forest, tree: Int, input: [Int]) -> [Rank] {
  place = shapes.leaf_for(forest.nodes, tree, input)
  if 0 <= place < forest.leaves.size { forest.leaves[place].ranks } else { [] }
}

// Whether these are rules of one tree, and for each input of the cell, include the first of that
// tree's rules that matches it.
pub spec fn is_choice(
  rules: [Rule],
  homes: [u32],
  tree: Int,
  cell: [Range],
  ranks: [Rank],
) -> Bool {
  opaque
  homes.size == rules.size
    and is_listing(rules, cell, ranks)
    and (every rank in ranks { homes[rank] == tree })
    and every input: [Int] {
      if is_inside(input, cell) {
        every rank, home in homes { home != tree or is_answered(rules, ranks, rank, input) }
      }
    }
}

pub spec fn is_right_leaf(
  node: Node,
  leaf: Leaf,
  scale: Scale,
  has_sketches: Bool,
  rules: [Rule],
  homes: [u32],
) -> Bool {
  opaque
  node.tree < 0
    or node.cut is not none
    or (is_choice(rules, homes, node.tree, node.cell, leaf.ranks)
      and (not has_sketches or are_sketches(leaf.sketches, scale, rules, node.cell, leaf.ranks)))
}

pub spec fn is_right(forest: Forest, rules: [Rule], homes: [u32], place: Int) -> Bool {
  0 <= place < forest.nodes.size
    and is_right_leaf(
      forest.nodes[place],
      forest.leaves[place],
      forest.scale,
      forest.has_sketches,
      rules,
      homes,
    )
}

pub spec fn are_right(forest: Forest, rules: [Rule], homes: [u32]) -> Bool {
  opaque
  every place in 0..forest.nodes.size { is_right(forest, rules, homes, place) }
}

// Whether `kept` is what's left of some rules in a cell, without those that miss it or are hidden.
pub spec fn is_narrowed(rules: [Rule], cell: [Range], kept: [Rank], ranks: [Rank]) -> Bool {
  opaque
  is_listing(rules, cell, kept)
    and stand_in_for(rules, cell, kept, ranks)
    and is_cuttable(rules, cell, kept)
}

pub proof fn choice_is_listed(
  rules: [Rule],
  homes: [u32],
  tree: Int,
  cell: [Range],
  ranks: [Rank],
) {
  require is_choice(rules, homes, tree, cell, ranks)
  claim is_listing(rules, cell, ranks) and ranks.size <= rules.size

  prove every at, rank in ranks { at <= rank }
}

pub proof fn part_is_narrowed(
  cut: Cut,
  rules: [Rule],
  cell: [Range],
  ranks: [Rank],
  part: Int,
  kept: [Rank],
) {
  spec smaller = cut.part_cell(cell, part)

  require cut.divides(cell), 0 <= part <= cut.points.size, is_listing(rules, cell, ranks)
  require is_listing(rules, smaller, kept), is_cuttable(rules, smaller, kept)
  require stand_in_for(rules, smaller, kept, cut.reaching(rules, cell, ranks, part))

  claim is_narrowed(rules, smaller, kept, ranks)
}

pub proof fn part_is_within(cut: Cut, cell: [Range], part: Int) {
  require cut.divides(cell), 0 <= part <= cut.points.size
  claim every input: [Int] {
    if is_inside(input, cut.part_cell(cell, part)) { is_inside(input, cell) }
  }
}

pub proof fn narrowed_is_choice(
  rules: [Rule],
  homes: [u32],
  tree: Int,
  cell: [Range],
  ranks: [Rank],
  smaller: [Range],
  kept: [Rank],
) {
  require is_choice(rules, homes, tree, cell, ranks), is_narrowed(rules, smaller, kept, ranks)
  require every input: [Int] {
    if is_inside(input, smaller) { is_inside(input, cell) }
  }

  claim is_choice(rules, homes, tree, smaller, kept) and is_cuttable(rules, smaller, kept)
}

pub proof fn right_is_searchable(forest: Forest, rules: [Rule], homes: [u32]) {
  require are_right(forest, rules, homes)
  claim are_searchable(forest, rules)
}
