// Why the leaves stay right as the ranks change, and why a search of them finds the first match.
part of compiled

// Whether the rules that are in trees are the same, with a step added to the ranks from `first` on.
spec fn is_shift(
  rules: [Rule],
  homes: [u32],
  new_rules: [Rule],
  new_homes: [u32],
  first: Rank,
  step: Int,
) -> Bool {
  homes.size == rules.size
    and new_homes.size == new_rules.size
    and max(rules.size, new_rules.size) <= max_rules
    and (step == 1 or (step == -1 and first >= 1 and homes.get(first - 1) == some(buried)))
    and (every rank, home in homes {
      moved = rank + if rank >= first { step } else { 0 }
      home == buried or (new_homes.get(moved) == some(home) and new_rules[moved] == rules[rank])
    })
    and every rank, home in new_homes {
      was = rank - if rank >= first + step { step } else { 0 }
      home == buried or (homes.get(was) == some(home) and (was >= first) == (rank >= first + step))
    }
}

proof fn choice_outlasts_shift(
  rules: [Rule],
  homes: [u32],
  new_rules: [Rule],
  new_homes: [u32],
  first: Rank,
  step: Int,
  node: Node,
  leaf: Leaf,
  new_leaf: Leaf,
) {
  require is_shift(rules, homes, new_rules, new_homes, first, step),
    is_renumbered(new_leaf, leaf, first, step)
  require node.tree < buried, is_choice(rules, homes, node.tree, node.cell, leaf.ranks)
  claim is_choice(new_rules, new_homes, node.tree, node.cell, new_leaf.ranks)
  claim every at, rank in new_leaf.ranks {
    rank < new_rules.size and rules.get(leaf.ranks[at]) == some(new_rules[rank])
  }
}

proof fn right_outlasts_shift(
  before: Forest,
  after: Forest,
  rules: [Rule],
  homes: [u32],
  new_rules: [Rule],
  new_homes: [u32],
  first: Rank,
  step: Int,
) {
  require is_shift(rules, homes, new_rules, new_homes, first, step), are_right(before, rules, homes)
  require after.nodes == before.nodes,
    identical(after.scale, before.scale),
    after.has_sketches == before.has_sketches
  require before.tree_count <= buried
  require every place, leaf in after.leaves {
    is_renumbered(leaf, before.leaves[place], first, step)
  }

  claim are_right(after, new_rules, new_homes)

  prove every place in 0..after.nodes.size { is_right(after, new_rules, new_homes, place) } by {
    (node, leaf, new_leaf) = (before.nodes[place], before.leaves[place], after.leaves[place])
    if node.tree >= 0 and node.cut is none {
      choice_outlasts_shift(rules, homes, new_rules, new_homes, first, step, node, leaf, new_leaf)
      if before.has_sketches {
        sketches.sketches_outlast_ranks(
          leaf.sketches, before.scale, node.cell, rules, leaf.ranks, new_rules, new_leaf.ranks,
        )
      }
    }
  }
}

proof fn first_match_is_in_leaf(compiled: Compiled, rank: Int, input: [Int]) {
  spec rules = compiled.table.rules
  spec forest = compiled.trees.forest
  spec tree = compiled.groups.homes[rank]

  require compiled.is_settled(), input.size == compiled.table.field_count
  require every value in input { Int.min_value() <= value <= Int.max_value() }
  require accepts(rules, rank, input),
    every earlier in 0..rank { not accepts(rules, earlier, input) }

  claim tree < forest.tree_count and any found in ranks_for(forest, tree, input) { found == rank }

  grouping.first_match_is_in_a_tree(compiled.groups, rules, rank, input)
  shapes.root_is_everywhere(forest.nodes, forest.tree_count, input.size, tree)
  shapes.input_comes_to_leaf(forest.nodes, forest.tree_count, input.size, tree, input)
  place = shapes.leaf_for(forest.nodes, tree, input)
  prove is_right(forest, rules, compiled.groups.homes, place)
  prove is_answered(rules, forest.leaves[place].ranks, rank, input)
}
