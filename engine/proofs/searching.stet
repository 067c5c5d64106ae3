// Why a search misses no match in the leaves that it comes to, and stays within the worst case.
part of searching

spec fn is_unbeaten(
  best: Rank,
  route: Route,
  forest: Forest,
  table: RuleTable,
  input: [Int],
) -> Bool {
  is_first_among(best, ranks_for(forest, route.tree, input), table, input)
}

spec fn is_improved(best: Rank, before: Rank, table: RuleTable, input: [Int]) -> Bool {
  best == before or (best < before and accepts(table.rules, best, input))
}

spec fn are_ranks(lowest: Lowest, table: RuleTable) -> Bool {
  every rank in lowest { rank == no_match or rank < table.rules.size }
}

spec fn least_of(lowest: Lowest) -> Rank {
  opaque

  claim lowest.has(result) and every rank in lowest { result <= rank }

  lowest.min() else no_match
}

spec fn passes_entry(leaf: Leaf, digest: Digest, entry: Int) -> Bool {
  passes_sketch(digest, leaf.sketches, 4 * leaf.ranks.size, entry)
}

spec fn is_sifted(best: Rank, leaf: Leaf, digest: Digest, first: Int, end: Int) -> Bool {
  every entry, rank in leaf.ranks {
    if first <= entry < end and passes_entry(leaf, digest, entry) { best <= rank }
  }
}

spec fn lets_matches_through(leaf: Leaf, table: RuleTable, digest: Digest, input: [Int]) -> Bool {
  every entry, rank in leaf.ranks {
    if accepts(table.rules, rank, input) { passes_entry(leaf, digest, entry) }
  }
}

// Whether a stop is past any grid, on the input's path down the route's tree.
spec fn is_on_way(stop: Stop, route: Route, forest: Forest, input: [Int]) -> Bool {
  0 <= stop.place < forest.nodes.size
    and stop.link == forest.links[stop.place]
    and forest.nodes[stop.place].tree == route.tree
    and (stop.place >= forest.tree_count or not route.is_grid)
    and is_inside(input, forest.nodes[stop.place].cell)
    and leaf_for(forest.nodes, stop.place, input) == leaf_for(forest.nodes, route.tree, input)
}

// The steps to the leaf that an input comes to.
spec fn depth_for(route: Route, forest: Forest, input: [Int]) -> Int {
  place = leaf_for(forest.nodes, route.tree, input)
  if 0 <= place < forest.nodes.size { steps_to(forest, place) } else { 0 }
}

spec fn first_pass(route: Route, forest: Forest, input: [Int]) -> Int {
  opaque

  claim result >= 0

  size = ranks_for(forest, route.tree, input).size
  if forest.has_sketches { route.first_pass(depth_for(route, forest, input), size) } else { 0 }
}

spec fn last_pass(route: Route, forest: Forest, price: Price, input: [Int]) -> Int {
  opaque

  claim result >= 0

  (depth, size) = (depth_for(route, forest, input), ranks_for(forest, route.tree, input).size)
  if forest.has_sketches {
    route.second_pass(depth, size, price)
  } else {
    route.walking(depth) + trying(size, price)
  }
}

spec fn first_passes(routes: [Route], forest: Forest, input: [Int]) -> Int {
  routes.sum(route => first_pass(route, forest, input))
}

spec fn last_passes(routes: [Route], forest: Forest, price: Price, input: [Int]) -> Int {
  routes.sum(route => last_pass(route, forest, price, input))
}

spec fn is_input(input: [Int], forest: Forest) -> Bool {
  input.size == forest.scale.field_count
    and every value in input { Int.min_value() <= value <= Int.max_value() }
}

proof fn plan_has_routes(plan: Plan, forest: Forest, table: RuleTable) {
  spec fields = forest.scale.field_count
  spec ends = if forest.has_sketches {
    2 * digesting(fields) + 15 + table.price()
  } else {
    digesting(fields)
  }

  require plan.is_for(forest, table.price())

  claim every route in plan.routes { route.is_for(forest, table.price()) }
  claim plan.worst_case
    == plan.routes.sum(route => route.worst_case) + if plan.routes.is_empty() { 0 } else { ends }
}

proof fn input_has_leaf(forest: Forest, tree: Int, input: [Int]) {
  spec place = leaf_for(forest.nodes, tree, input)

  require is_input(input, forest), 0 <= tree < forest.tree_count

  claim is_inside(input, forest.nodes[tree].cell) and 0 <= place < forest.nodes.size
  claim forest.nodes[place].is_leaf_of(tree) and is_inside(input, forest.nodes[place].cell)

  // Every input is in the root's cell, and so has a way down.
  shapes.root_is_everywhere(forest.nodes, forest.tree_count, forest.scale.field_count, tree)
  shapes.input_comes_to_leaf(forest.nodes, forest.tree_count, forest.scale.field_count, tree, input)
}

proof fn routes_cover_trees(
  plan: Plan,
  forest: Forest,
  table: RuleTable,
  input: [Int],
  best: Rank,
) {
  require plan.is_for(forest, table.price()), is_input(input, forest)
  require every route in plan.routes { is_unbeaten(best, route, forest, table, input) }
  claim every tree in 0..forest.tree_count {
    is_first_among(best, ranks_for(forest, tree, input), table, input)
  } by {
    input_has_leaf(forest, tree, input)
  }
}

proof fn route_is_within(route: Route, forest: Forest, table: RuleTable, input: [Int]) {
  require route.is_for(forest, table.price()), is_input(input, forest)
  claim first_pass(route, forest, input) + last_pass(route, forest, table.price(), input)
    <= route.worst_case

  input_has_leaf(forest, route.tree, input)
}

proof fn passes_are_within(
  routes: [Route],
  count: Int,
  forest: Forest,
  table: RuleTable,
  input: [Int],
) {
  require 0 <= count <= routes.size,
    is_input(input, forest),
    every route in routes { route.is_for(forest, table.price()) }
  claim first_passes(routes[..count], forest, input) >= 0
    and last_passes(routes[..count], forest, table.price(), input) >= 0
  claim first_passes(routes[..count], forest, input)
      + last_passes(routes[..count], forest, table.price(), input)
    <= routes.sum(route => route.worst_case)

  prove every route in routes {
    first_pass(route, forest, input) + last_pass(route, forest, table.price(), input)
      <= route.worst_case
  } by {
    route_is_within(route, forest, table, input)
  }
}

proof fn leaf_is_searchable(
  route: Route,
  forest: Forest,
  table: RuleTable,
  digest: Digest,
  input: [Int],
) {
  spec place = leaf_for(forest.nodes, route.tree, input)
  spec leaf = forest.leaves[place]

  require route.is_for(forest, table.price()),
    is_ready(forest, table, input),
    is_input(input, forest)
  require forest.scale.is_digest(digest, input)

  claim route.leads_into(forest) and 0 <= place < forest.nodes.size
  claim is_rising(leaf.ranks) and table.has_ranks(leaf.ranks)
  claim if forest.has_sketches { lets_matches_through(leaf, table, digest, input) }

  input_has_leaf(forest, route.tree, input)
  cell = forest.nodes[place].cell
  prove every entry, rank in leaf.ranks {
    if forest.has_sketches and accepts(table.rules, rank, input) {
      passes_entry(leaf, digest, entry)
    }
  } by {
    sketches.sketch_lets_through(
      leaf.sketches, forest.scale, table.rules, cell, leaf.ranks, entry, digest, input,
    )
  }
}

proof fn top_is_on_way(route: Route, forest: Forest, digest: Digest, input: [Int]) {
  spec place = if route.is_grid {
    route.root.at() + route.parts[digest[route.pick & 63]]
  } else {
    route.tree
  }

  require route.leads_into(forest), forest.scale.is_digest(digest, input), is_input(input, forest)

  claim 0 <= place < forest.nodes.size and steps_to(forest, place) == 0
  claim forest.nodes[place].tree == route.tree and (place >= forest.tree_count or not route.is_grid)
  claim is_inside(input, forest.nodes[place].cell)
  claim leaf_for(forest.nodes, place, input) == leaf_for(forest.nodes, route.tree, input)

  shapes.root_is_everywhere(forest.nodes, forest.tree_count, forest.scale.field_count, route.tree)
  link_agrees(forest, route.tree)
  if route.is_grid and forest.nodes[route.tree].cut is some(cut) {
    input_goes_to_child(forest, route.tree, input)
  }
}

proof fn input_goes_to_child(forest: Forest, place: Int, input: [Int]) {
  spec node = forest.nodes[place]
  spec next = next_place(forest.nodes, place, input)

  require 0 <= place < forest.nodes.size, node.cut is not none, is_inside(input, node.cell)

  claim max(place + 1, forest.tree_count) <= next < forest.nodes.size
    and is_inside(input, forest.nodes[next].cell)
  claim forest.nodes[next].tree == node.tree and forest.nodes[next].depth == node.depth + 1
  claim leaf_for(forest.nodes, next, input) == leaf_for(forest.nodes, place, input)
  claim node.cut is some(cut) and cut.field < input.size

  shapes.node_is_in_shape(forest.nodes, forest.tree_count, forest.scale.field_count, place)
}

proof fn next_is_on_way(stop: Stop, route: Route, forest: Forest, input: [Int]) {
  spec node = forest.nodes[stop.place]
  spec next = next_place(forest.nodes, stop.place, input)

  require route.leads_into(forest), is_on_way(stop, route, forest, input)

  claim stop.link.is_branch() == (node.cut is not none) and input.size >= 1
  claim 0 <= steps_to(forest, stop.place) <= stop.place
  claim if node.cut is some(cut) {
    cut.points.size < 32
      and stop.link.field() == cut.field
      and cut.field < input.size
      and stop.place < next < forest.nodes.size
      and next >= forest.tree_count
      and forest.nodes[next].tree == route.tree
      and is_inside(input, forest.nodes[next].cell)
      and leaf_for(forest.nodes, next, input) == leaf_for(forest.nodes, route.tree, input)
      and steps_to(forest, next) == steps_to(forest, stop.place) + 1
  } else {
    forest.is_leaf_at(stop.link, stop.place)
      and stop.place == leaf_for(forest.nodes, route.tree, input)
  }

  link_agrees(forest, stop.place)
  shapes.node_is_in_shape(forest.nodes, forest.tree_count, forest.scale.field_count, stop.place)
  shapes.node_has_parent(forest.nodes, forest.tree_count, forest.scale.field_count, stop.place)
  if stop.place >= forest.tree_count {
    shapes.node_is_in_shape(forest.nodes, forest.tree_count, forest.scale.field_count, node.parent)
  }
}

proof fn plain_top_is_leaf(route: Route, forest: Forest, input: [Int], top: Stop) {
  require route.leads_into(forest),
    is_on_way(top, route, forest, input),
    top.link.word < route.plain_below
  claim forest.is_leaf_at(top.link, top.place) and top.link.size() <= block_size
  claim top.place == leaf_for(forest.nodes, route.tree, input)
    and route.steps == 0
    and route.blocks == 1
}
