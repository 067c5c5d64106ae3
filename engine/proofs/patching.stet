// Why an edit visits each leaf that it alters just once, and leaves the others right.
part of patching

// Whether one rule joins the tree or leaves it, and the region is that rule's. If it leaves, the
// rules that it could have hidden arrive.
spec fn Patch.is_valid(self, rules: [Rule]) -> Bool {
  @before.size == rules.size
    and @after.size == rules.size
    and @tree < buried
    and is_rising(@arriving)
    and (every rank in @arriving { rank < rules.size and @after[rank] == @tree })
    and if @leaving is some(gone) {
      gone < rules.size
        and rules[gone].box() == @region
        and @before[gone] == @tree
        and @after == @before.with_item_at(gone, buried)
        and every rank in Int(gone) + 1..rules.size {
          if @after[rank] == @tree and share_an_input(rules[rank], rules[gone]) {
            any other in @arriving { other == rank }
          }
        }
    } else {
      @arriving.size == 1
        and rules[@arriving[0]].box() == @region
        and @before == @after.with_item_at(@arriving[0], buried)
    }
}

spec fn Patch.is_for(self, forest: Forest, table: RuleTable) -> Bool {
  @is_valid(table.rules)
    and @tree < forest.tree_count <= buried
    and @region.size == table.field_count
    and forest.scale.field_count == table.field_count
}

// How many entries there will be once the buds have replaced their leaves.
spec fn entries_with(forest: Forest, buds: [Bud]) -> Int {
  forest.entry_count
    + entries_in(buds)
    - buds.map(bud => bud.place).sum(place => size_at(forest.leaves, place))
}

// The leaves.

proof fn leaf_was_right(forest: Forest, rules: [Rule], homes: [u32], place: Int) {
  spec node = forest.nodes[place]

  require are_right(forest, rules, homes),
    0 <= place < forest.nodes.size,
    node.tree >= 0,
    node.cut is none

  claim is_choice(rules, homes, node.tree, node.cell, forest.leaves[place].ranks)
}

proof fn leaf_is_still_right(
  forest: Forest,
  rules: [Rule],
  before: [u32],
  after: [u32],
  place: Int,
) {
  spec node = forest.nodes[place]

  require are_right(forest, rules, before), 0 <= place < forest.nodes.size
  require is_choice(rules, after, node.tree, node.cell, forest.leaves[place].ranks)

  claim is_right(forest, rules, after, place)
}

// If the rule that answered an input is the one that left, then the input is in its region, so each
// later rule that matches has arrived. Any other answer is still in the leaf.
proof fn merged_is_choice(
  rules: [Rule],
  patch: Patch,
  cell: [Range],
  leaf: [Rank],
  arrived: [Rank],
  merged: [Rank],
) {
  require patch.is_valid(rules), is_choice(rules, patch.before, patch.tree, cell, leaf)
  require is_listing(rules, cell, arrived),
    stand_in_for(rules, cell, arrived, patch.arriving),
    is_rising(merged)
  require every rank in merged {
    arrived.has(rank) or (leaf.has(rank) and patch.leaving != some(rank))
  }

  require every rank in leaf { merged.has(rank) or patch.leaving == some(rank) }
  require every rank in arrived { merged.has(rank) }
  claim is_choice(rules, patch.after, patch.tree, cell, merged) and is_listing(rules, cell, merged)
}

// A patch makes no difference to a leaf of another tree, or to one outside its region.
proof fn far_leaf_stays_right(forest: Forest, rules: [Rule], patch: Patch, place: Int) {
  spec node = forest.nodes[place]

  require patch.is_valid(rules),
    are_right(forest, rules, patch.before),
    0 <= place < forest.nodes.size
  require node.tree < buried, node.tree != patch.tree or not meets(patch.region, node.cell)

  claim is_right(forest, rules, patch.after, place)
}

// The walk.

spec fn is_visit(nodes: [Node], rules: [Rule], patch: Patch, visit: Bud) -> Bool {
  visit.place < nodes.size
    and nodes[visit.place].tree == patch.tree
    and meets(patch.region, nodes[visit.place].cell)
    and is_listing(rules, nodes[visit.place].cell, visit.ranks)
    and stand_in_for(rules, nodes[visit.place].cell, visit.ranks, patch.arriving)
}

spec fn is_reached(forest: Forest, patch: Patch, place: Int) -> Bool {
  0 <= place < forest.nodes.size
    and forest.nodes[place].tree == patch.tree
    and meets(patch.region, forest.nodes[place].cell)
}

spec fn is_reached_from(forest: Forest, patch: Patch, parent: Int, place: Int) -> Bool {
  opaque
  is_reached(forest, patch, place)
    and place >= forest.tree_count
    and forest.nodes[place].parent == parent
}

// Whether a place is the root, or one that the patch reaches from a cut that's been visited.
spec fn is_due(forest: Forest, patch: Patch, visited: [Bool], place: Int) -> Bool {
  is_reached(forest, patch, place)
    and (place < forest.tree_count or visited.get(forest.nodes[place].parent) == some(true))
}

// Whether each place that's due has either been visited, or has one visit waiting.
spec fn is_walking(
  forest: Forest,
  rules: [Rule],
  patch: Patch,
  visited: [Bool],
  visits: [Bud],
) -> Bool {
  opaque
  visited.size == forest.nodes.size
    and (every visit in visits { is_visit(forest.nodes, rules, patch, visit) })
    and every place, is_visited in visited {
      buds_at(visits, place) + Int(is_visited) == Int(is_due(forest, patch, visited, place))
    }
}

spec fn are_parts_added(
  forest: Forest,
  rules: [Rule],
  patch: Patch,
  parent: Int,
  before: [Bud],
  after: [Bud],
) -> Bool {
  (every visit in after {
    before.has(visit) or is_visit(forest.nodes, rules, patch, visit)
  })
    and every place in 0..forest.nodes.size {
      buds_at(after, place)
        == buds_at(before, place) + Int(is_reached_from(forest, patch, parent, place))
    }
}

// Whether each place that's been visited is right as it is, or else has one bud.
spec fn are_collected(
  forest: Forest,
  rules: [Rule],
  homes: [u32],
  visited: [Bool],
  buds: [Bud],
) -> Bool {
  opaque
  (every bud in buds {
    bud.suits(forest.nodes, rules, homes) and visited.get(bud.place) == some(true)
  })
    and are_distinct(buds.map(bud => bud.place))
    and every place, is_visited in visited {
      not is_visited
        or is_right(forest, rules, homes, place)
        or any bud in buds { bud.place == place }
    }
}

spec fn are_reopened(forest: Forest, rules: [Rule], homes: [u32], buds: [Bud]) -> Bool {
  (every bud in buds { bud.suits(forest.nodes, rules, homes) })
    and are_distinct(buds.map(bud => bud.place))
    and every place in 0..forest.nodes.size {
      is_right(forest, rules, homes, place) or any bud in buds { bud.place == place }
    }
}

proof fn walk_starts(forest: Forest, table: RuleTable, patch: Patch, visit: Bud, visited: [Bool]) {
  require patch.is_for(forest, table), visit.place == patch.tree, visit.ranks == patch.arriving
  require visited.size == forest.nodes.size, every is_visited in visited { not is_visited }
  claim is_walking(forest, table.rules, patch, visited, [visit])
  claim are_collected(forest, table.rules, patch.after, visited, [])

  shapes.root_is_everywhere(forest.nodes, forest.tree_count, table.field_count, patch.tree)
}

proof fn visit_is_taken(
  forest: Forest,
  rules: [Rule],
  patch: Patch,
  visited: [Bool],
  rest: [Bud],
  visit: Bud,
) {
  require is_walking(forest, rules, patch, visited, rest + [visit])
  claim is_visit(forest.nodes, rules, patch, visit)
    and visited.size == forest.nodes.size
    and not visited[visit.place]
  claim forest.links[visit.place].is_branch() == (forest.nodes[visit.place].cut is not none)
}

proof fn walk_goes_on(
  forest: Forest,
  rules: [Rule],
  patch: Patch,
  visited: [Bool],
  rest: [Bud],
  visit: Bud,
  visits: [Bud],
) {
  require is_walking(forest, rules, patch, visited, rest + [visit]),
    visit.place < forest.nodes.size,
    visited.size == forest.nodes.size
  require if forest.nodes[visit.place].cut is none {
    visits == rest
  } else {
    are_parts_added(forest, rules, patch, visit.place, rest, visits)
  }

  claim is_walking(forest, rules, patch, visited.with_item_at(visit.place, true), visits)
}

proof fn part_is_visit(
  forest: Forest,
  rules: [Rule],
  patch: Patch,
  visit: Bud,
  cut: Cut,
  part: Int,
  child: Bud,
) {
  spec node = forest.nodes[visit.place]
  spec cell = cut.part_cell(node.cell, part)

  require is_visit(forest.nodes, rules, patch, visit),
    node.cut == some(cut),
    cut.reaches(patch.region, part)
  require child.place == node.first_child + part
  require is_listing(rules, cell, child.ranks), is_cuttable(rules, cell, child.ranks)
  require stand_in_for(rules, cell, child.ranks, cut.reaching(rules, node.cell, visit.ranks, part))

  claim is_visit(forest.nodes, rules, patch, child)

  shapes.node_is_in_shape(forest.nodes, forest.tree_count, forest.scale.field_count, visit.place)
  cuts.box_meets_parts(cut, node.cell, part, patch.region)
  answers.part_is_narrowed(cut, rules, node.cell, visit.ranks, part, child.ranks)
  answers.part_is_within(cut, node.cell, part)
}

proof fn part_is_reached(forest: Forest, patch: Patch, parent: Int, cut: Cut, place: Int) {
  spec node = forest.nodes[parent]

  require is_reached(forest, patch, parent), node.cut == some(cut), 0 <= place < forest.nodes.size

  claim is_reached_from(forest, patch, parent, place)
    == cut.reaches(patch.region, place - node.first_child)

  shapes.node_is_in_shape(forest.nodes, forest.tree_count, forest.scale.field_count, parent)
}

proof fn collected_as_it_is(
  forest: Forest,
  rules: [Rule],
  homes: [u32],
  visited: [Bool],
  buds: [Bud],
  place: Int,
) {
  require are_collected(forest, rules, homes, visited, buds),
    0 <= place < visited.size,
    visited.size == forest.nodes.size
  require forest.nodes[place].cut is not none or is_right(forest, rules, homes, place)
  claim are_collected(forest, rules, homes, visited.with_item_at(place, true), buds)
}

proof fn collected_with_bud(
  forest: Forest,
  rules: [Rule],
  homes: [u32],
  visited: [Bool],
  buds: [Bud],
  bud: Bud,
) {
  require are_collected(forest, rules, homes, visited, buds), bud.suits(forest.nodes, rules, homes)
  require visited.size == forest.nodes.size, not visited[bud.place]
  claim are_collected(forest, rules, homes, visited.with_item_at(bud.place, true), buds + [bud])
}

proof fn reached_is_visited(
  forest: Forest,
  rules: [Rule],
  patch: Patch,
  visited: [Bool],
  place: Int,
) {
  spec node = forest.nodes[place]

  require is_walking(forest, rules, patch, visited, []), is_reached(forest, patch, place)
  decreases place

  claim visited.size == forest.nodes.size and visited[place]

  shapes.node_has_parent(forest.nodes, forest.tree_count, forest.scale.field_count, place)
  if place >= forest.tree_count and forest.nodes[node.parent].cut is some(cut) {
    reached_is_visited(forest, rules, patch, visited, node.parent)
  }
}

proof fn walk_ends(forest: Forest, table: RuleTable, patch: Patch, visited: [Bool], buds: [Bud]) {
  require patch.is_for(forest, table), are_right(forest, table.rules, patch.before)
  require is_walking(forest, table.rules, patch, visited, []),
    are_collected(forest, table.rules, patch.after, visited, buds)
  claim are_reopened(forest, table.rules, patch.after, buds)

  prove every place in 0..forest.nodes.size {
    is_right(forest, table.rules, patch.after, place) or any bud in buds { bud.place == place }
  } by {
    if is_reached(forest, patch, place) {
      reached_is_visited(forest, table.rules, patch, visited, place)
    } else {
      far_leaf_stays_right(forest, table.rules, patch, place)
    }
  }
}

proof fn distinct_buds_count_once(buds: [Bud], place: Int) {
  require every later in 0..buds.size {
    every earlier in 0..later { buds[earlier].place != buds[later].place }
  }

  claim buds_at(buds, place) == Int(any bud in buds { bud.place == place })

  if buds.size > 0 { distinct_buds_count_once(buds[..buds.size - 1], place) }
}

proof fn cleared_is_growing(
  before: Forest,
  after: Forest,
  rules: [Rule],
  homes: [u32],
  buds: [Bud],
  places: [forest.Place],
) {
  require are_reopened(before, rules, homes, buds), places == buds.map(bud => bud.place)
  require after.nodes == before.nodes,
    identical(after.scale, before.scale),
    after.has_sketches == before.has_sketches
  require every place, leaf in after.leaves {
    if places.has(place) { leaf.is_empty() } else { leaf == before.leaves[place] }
  }

  claim is_growing(after, rules, homes, buds, 0, 0)

  prove every place in 0..after.nodes.size {
    buds_at(buds, place) == 1
      or (buds_at(buds, place) == 0 and is_right(after, rules, homes, place))
  } by {
    distinct_buds_count_once(buds, place)
  }
}
