// Why each leaf that's grown holds the right rules, and none is left out or filled twice.
part of growing

spec fn OpenBud.is_listed(self, table: RuleTable) -> Bool {
  @cell.size == table.field_count
    and is_listing(table.rules, @cell, @ranks)
    and @ranks.size <= max_rules
}

spec fn Split.is_of(self, bud: OpenBud, rules: [Rule]) -> Bool {
  @cut.divides(bud.cell)
    and @parts.size == @cut.points.size + 1 <= 256
    and (every ranks in @parts { ranks.size <= max_rules })
    and every part, ranks in @parts {
      is_narrowed(rules, @cut.part_cell(bud.cell, part), ranks, bud.ranks)
    }
}

spec fn Split.suits(self, scale: Scale, is_root: Bool) -> Bool {
  if @pick is some(pick) {
    is_root and scale.is_grid(pick, @cut)
  } else {
    @cut.points.size < max_parts
  }
}

// Whether each part has what the leaf at its place should hold.
spec fn Split.is_put(self, nodes: [shapes.Node], rules: [Rule], homes: [u32], first: Int) -> Bool {
  opaque
  0 <= first <= nodes.size - @parts.size and every part, ranks in @parts {
    is_choice(rules, homes, nodes[first + part].tree, nodes[first + part].cell, ranks)
      and is_cuttable(rules, nodes[first + part].cell, ranks)
  }
}

spec fn is_same_scale(after: Forest, before: Forest) -> Bool {
  identical(after.scale, before.scale) and after.has_sketches == before.has_sketches
}

proof fn roots_start_growing(forest: Forest, rules: [Rule], homes: [u32], buds: [Bud]) {
  require buds.size == forest.tree_count
  require every tree, bud in buds { bud.place == tree and bud.is_for(forest, rules, homes) }
  require every place, node in forest.nodes { place < forest.tree_count or node.tree < 0 }
  claim is_growing(forest, rules, homes, buds, 0, 0)
}

proof fn order_is_ignored(
  forest: Forest,
  rules: [Rule],
  homes: [u32],
  buds: [Bud],
  others: [Bud],
  first: Int,
  end: Int,
) {
  require is_growing(forest, rules, homes, buds, first, end), is_permutation(others, buds)
  claim is_growing(forest, rules, homes, others, first, end)
}

proof fn nothing_is_due(forest: Forest, rules: [Rule], homes: [u32], buds: [Bud], end: Int) {
  require is_growing(forest, rules, homes, buds, end, end)
  claim is_growing(forest, rules, homes, buds, 0, 0)
}

proof fn bud_is_taken(
  forest: Forest,
  rules: [Rule],
  homes: [u32],
  buds: [Bud],
  rest: [Bud],
  bud: Bud,
) {
  spec cell = forest.nodes[bud.place].cell

  require is_growing(forest, rules, homes, buds, 0, 0), is_permutation(rest + [bud], buds)

  claim bud.is_for(forest, rules, homes)
    and is_growing(forest, rules, homes, rest, bud.place, bud.place + 1)
  claim cell.size == forest.scale.field_count
    and is_listing(rules, cell, bud.ranks)
    and bud.ranks.size <= rules.size
  claim bud.place >= forest.tree_count or shapes.is_everywhere(cell)

  answers.choice_is_listed(rules, homes, forest.nodes[bud.place].tree, cell, bud.ranks)
}

proof fn bud_is_added(
  forest: Forest,
  rules: [Rule],
  homes: [u32],
  buds: [Bud],
  more: [Bud],
  bud: Bud,
  end: Int,
) {
  require is_growing(forest, rules, homes, buds, bud.place, end), bud.place < end
  require bud.is_for(forest, rules, homes), is_permutation(more, buds + [bud])
  claim is_growing(forest, rules, homes, more, bud.place + 1, end)
}

proof fn part_is_due(
  forest: Forest,
  rules: [Rule],
  homes: [u32],
  buds: [Bud],
  place: Int,
  end: Int,
  split: Split,
  first: Int,
) {
  spec node = forest.nodes[place]
  spec ranks = split.parts[place - first]

  require is_growing(forest, rules, homes, buds, place, end),
    split.is_put(forest.nodes, rules, homes, first)
  require first <= place < end, end == first + split.parts.size

  claim forest.is_vacant(place) and is_choice(rules, homes, node.tree, node.cell, ranks)
  claim is_cuttable(rules, node.cell, ranks)
    and is_listing(rules, node.cell, ranks)
    and ranks.size <= rules.size

  answers.choice_is_listed(rules, homes, node.tree, node.cell, ranks)
}

proof fn leaf_is_put(
  before: Forest,
  after: Forest,
  rules: [Rule],
  homes: [u32],
  buds: [Bud],
  place: Int,
  end: Int,
) {
  spec node = before.nodes[place]
  spec leaf = after.leaves[place]

  require is_growing(before, rules, homes, buds, place, end),
    0 <= place < min(end, before.nodes.size)
  require is_same_scale(after, before), after.nodes == before.nodes
  require after.leaves == before.leaves.with_item_at(place, leaf)
  require is_choice(rules, homes, node.tree, node.cell, leaf.ranks)
  require not after.has_sketches
    or are_sketches(leaf.sketches, after.scale, rules, node.cell, leaf.ranks)

  claim is_growing(after, rules, homes, buds, place + 1, end)
}

proof fn branch_is_put(
  before: Forest,
  after: Forest,
  rules: [Rule],
  homes: [u32],
  buds: [Bud],
  bud: OpenBud,
  split: Split,
) {
  spec first = before.nodes.size

  require is_growing(before, rules, homes, buds, bud.place, bud.place + 1),
    bud.closed().is_for(before, rules, homes),
    bud.cell == before.nodes[bud.place].cell
  require split.is_of(bud, rules), is_same_scale(after, before)
  require shapes.is_split(after.nodes, before.nodes, bud.place, split.cut)
  require every other, leaf in after.leaves {
    if other < first { leaf == before.leaves[other] } else { leaf.is_empty() }
  }

  claim is_growing(after, rules, homes, buds, first, first + split.parts.size)
  claim split.is_put(after.nodes, rules, homes, first)

  tree = before.nodes[bud.place].tree
  prove every part, ranks in split.parts {
    is_choice(rules, homes, after.nodes[first + part].tree, after.nodes[first + part].cell, ranks)
      and is_cuttable(rules, after.nodes[first + part].cell, ranks)
  } by {
    answers.narrowed_is_choice(
      rules,
      homes,
      tree,
      bud.cell,
      bud.ranks,
      split.cut.part_cell(bud.cell, part),
      ranks,
    )
  }

  prove every other in buds { other.place < first and other.place != bud.place }
}
