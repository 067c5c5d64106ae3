// What a search needs to know about a forest, and the most comparisons that it can take.
part proofs/planning

import ./cuts { max_parts }
import ./digests { Grid, comparisons_per_digest }
import ./forest { Forest, Link, leaves_add_up, link_agrees, most_usual_blocks }
import ./rules { Price, RuleTable }
import ./shapes
import ./sketches { block_size, probes_per_sketch }

pub const comparisons_per_step = max_parts

// Each entry takes one for each probe, and one for its rank.
pub const comparisons_per_block = block_size * (probes_per_sketch + 1)

// Finding the lowest of a vector's ranks.
pub const comparisons_per_least = 15

// The way into a tree that has rules. Every search of it takes at least so many steps, and then
// tests at least so many blocks, even where it needs fewer. That's faster than stopping, which the
// processor can't predict.
pub data Route {
  tree: ProofOnly<Int>,
  root: Link,
  // If the root is a grid, this gives its part for each value of one byte of the digest.
  is_grid: Bool = false,
  pick: u8 = 0,
  parts: [u8; 256] = [0; 256],
  steps: u32 = 0,
  blocks: u16 = 1,
  // A link whose word is below this is a leaf, and needs nothing more than its first block.
  plain_below: u64 = 0,
  // What the costliest path takes.
  worst_case: Int = 0,
}

// There are at most 2^24 trees, and 2^32 entries that take 2^30 each, so no search takes this many.
pub type Comparisons = Int where 0 <= it < 3 << 61

// It's worked out again after each edit.
pub type Plan { pub readonly routes: List<Route> = [], pub readonly worst_case: Comparisons = 0 }

pub fn Plan.empty() -> Plan { Plan {} }

// The worst case is to take the costliest path of every tree, and try the whole leaf there.
pub fn Plan.new(forest: Forest, table: RuleTable) -> Plan {
  proved require table.field_count == forest.scale.field_count
  claim result.is_for(forest, table.price()) and result.routes.size <= forest.tree_count

  (field_count, price) = (table.field_count, table.price())
  var routes = List<Route>(), worst_case = 0
  all = Census.of_each_tree(forest)
  routes.reserve_exact(all.count(census => census.entry_count > 0))
  for tree, census in all {
    invariant 0 <= worst_case <= (entries_in(all[..tree]) << 30) + (tree << 36)
    invariant routes.size <= tree and every route in routes { route.is_for(forest, price) }
    invariant worst_case == routes.sum(route => route.worst_case)
    invariant every done in 0..tree {
      is_bare(forest, done) or any route in routes { route.tree == done }
    }

    prove entries_in(all[..tree]) + census.entry_count <= entries_in(all)
    if census.entry_count == 0 { continue }
    route = Route.new(forest, tree, census, price)
    worst_case += route.worst_case
    routes.push(route)
  }

  if routes.is_empty() { return Plan {} }
  worst_case += comparisons_per_digest(field_count)
  if forest.has_sketches {
    // The first pass ends by trying one rule, and the second makes the digest again.
    worst_case += comparisons_per_least + price + comparisons_per_digest(field_count)
  }

  Plan { routes, worst_case }
}

fn Route.new(forest: Forest, tree: Size, census: Census, price: Price) -> Route {
  proved require tree < forest.tree_count
  proved require census.is_of(forest, tree, forest.nodes.size) and census.entry_count > 0
  claim result.is_for(forest, price) and result.tree == tree
  claim 0 <= result.worst_case <= (census.entry_count << 30) + (1 << 36)

  var route = Route {
    tree: proof_only(tree),
    root: forest.links[tree],
    steps: u32(usual(census.by_depth, census.entry_count)),
    blocks: u16(usual(census.by_blocks, census.entry_count) + 1),
  }

  if forest.picks[tree] is some(pick) {
    parts = forest.scale.parts_by_byte(Grid { pick, cut: forest.cut(tree) })
    route = Route { ..route, is_grid: true, pick, parts }
  }

  if route.steps == 0 and route.blocks == 1 {
    route.plain_below = Link.leaf(0, block_size + 1).word
  }

  var most = 0
  for depth, longest in census.longest {
    // This is what keeps the sum over all the trees within an Int.
    invariant 0 <= most <= (census.entry_count << 30) + (1 << 36)
    invariant every done in 0..depth {
      route.cost(forest, price, done, census.longest[done]) <= most
    }

    cost = if forest.has_sketches {
      route.path_cost(depth, longest, price)
    } else {
      route.bare_cost(depth, longest, price)
    }

    most = max(most, cost)
  }

  route.worst_case = most
  prove every place, node in forest.nodes {
    if node.is_leaf_of(tree) {
      route.cost(forest, price, steps_to(forest, place), forest.leaves[place].ranks.size) <= most
    }
  } by {
    depth = steps_to(forest, place)
    longer_costs_more(
      route,
      forest,
      price,
      depth,
      forest.leaves[place].ranks.size,
      census.longest[depth],
    )
  }

  route
}

fn Route.bare_cost(self, depth: Int, leaf_size: Int, price: Price) -> Int {
  proved require 0 <= depth <= most_places and 0 <= leaf_size < 1 << 32 and @steps <= most_places
  claim result <= (leaf_size << 30) + (1 << 36)
  claim result == @walking(depth) + trying(leaf_size, price)

  max(depth, @steps) * comparisons_per_step + leaf_size * (1 + price)
}

// Both passes of a search go down the path and through its leaf's blocks. The second one also tries
// each rule.
fn Route.path_cost(self, depth: Int, leaf_size: Int, price: Price) -> Int {
  proved require 0 <= depth <= most_places and 0 <= leaf_size < 1 << 32 and @steps <= most_places
  claim result <= (leaf_size << 30) + (1 << 36)
  claim result == @first_pass(depth, leaf_size) + @second_pass(depth, leaf_size, price)

  blocks = leaf_size.ceil_div(block_size)
  sifting = Int(@blocks) * comparisons_per_block
    + max(blocks - @blocks, 0) * (comparisons_per_least + 1 + comparisons_per_block)
  tries = blocks * (1 + comparisons_per_block) + leaf_size * (1 + price)
  2 * max(depth, @steps) * comparisons_per_step + sifting + tries
}

// How many of a tree's entries are at each depth, and in leaves of one block, two and so on, and
// how long the longest leaf at each depth is.
type Census {
  entry_count: Int = 0,
  by_depth: List<Int> = [],
  by_blocks: [Int; most_usual_blocks] = [0; most_usual_blocks],
  longest: List<Int> = [],
}
  claim @entry_count < 1 << 32 and @by_depth.size == @longest.size <= most_places
  claim are_shares(@by_depth, @entry_count) and are_shares(@by_blocks, @entry_count)
  claim every longest in @longest { 0 <= longest <= @entry_count }

// No forest has this many places, so no tree is this deep.
const most_places = 1 << 29

// Returns the size of each tree's longest leaf.
pub fn longest_leaves(forest: Forest) -> List<u32> {
  claim result.size == forest.tree_count

  Census.of_each_tree(forest).map(census => u32(census.longest.max() else 0))
}

// A place's tree, and how many steps it takes to get there. A place that only fills out a row
// passes for an empty leaf at the top of the first tree.
data Spot { tree: Size = 0, depth: Size = 0 }

// A cut comes before its children, so one pass over the places finds the spot of each.
fn Census.of_each_tree(forest: Forest) -> List<Census> {
  claim result.size == forest.tree_count and entries_in(result) == forest.entry_count
  claim every tree, census in result { census.is_of(forest, tree, forest.nodes.size) }

  var all = List.filled(forest.tree_count, Census {})
  var spots = List.filled(forest.links.size, Spot {})
  for tree in 0..forest.tree_count { spots[tree].tree = tree }
  prove are_spotted(spots, forest, 0) by { roots_are_spotted(spots, forest) }
  proof leaves_add_up(forest)
  for place, link in forest.links {
    invariant entries_in(all) == forest.leaves[..place].sum(leaf => leaf.ranks.size)
    invariant are_spotted(spots, forest, place)

    proof place_is_spotted(spots, forest, place)
    proof link_agrees(forest, place)
    spot = spots[place]
    if link.is_branch() {
      is_grid = place < forest.tree_count and forest.picks[place] is not none
      spec before = spots
      below = Spot { ..spot, depth: spot.depth + Int(not is_grid) }
      spots[link.at()..link.at() + forest.part_count(place)].fill(below)
      proof children_are_spotted(before, spots, forest, place, below)
    } else {
      prove all[spot.tree].entry_count <= entries_in(all)
      all[spot.tree].add_leaf(spot.depth, link.size())
    }
  }

  all
}

fn Census.add_leaf(edit self, depth: Size, size: Size) {
  proved require @entry_count + size < 1 << 32 and depth < most_places
  claim @entry_count == old @entry_count + size
  claim @longest.size == max(old @longest.size, depth + 1)
  claim every at, longest in @longest {
    longest == max(
      (old @longest).get(at) else 0,
      if at == depth { size } else { (old @longest).get(at) else 0 },
    )
  }

  @entry_count += size
  @by_depth.grow_to(depth + 1, 0)
  @by_depth[depth] += size
  @by_blocks[min(max(size - 1, 0) / block_size, most_usual_blocks - 1)] += size
  @longest.grow_to(depth + 1, 0)
  @longest[depth] = max(@longest[depth], size)
}

// Returns the first position that has no more than an eighth of the total after it.
fn usual(counts: [Int], total: Int) -> Size {
  proved require are_shares(counts, total) and total > 0
  claim result < counts.size

  var after = total
  for position, count in counts {
    invariant after == counts[position..].sum() and total / 8 < after <= total

    after -= count
    if after <= total / 8 { return position }
  }

  never
}

// The claims above, and those on the search, are written in terms of these definitions, which are
// never compiled.

// Whether there's a route for each tree that has rules, and the worst case allows for them all.
pub spec fn Plan.is_for(self, forest: Forest, price: Int) -> Bool {
  opaque
  fields = forest.scale.field_count
  ends = if forest.has_sketches { 2 * digesting(fields) + 15 + price } else { digesting(fields) }

  (every route in @routes { route.is_for(forest, price) })
    and (every tree in 0..forest.tree_count {
      is_bare(forest, tree) or any route in @routes { route.tree == tree }
    })
    and @worst_case
      == @routes.sum(route => route.worst_case) + if @routes.is_empty() { 0 } else { ends }
}

// A route is a table of 256 bytes, and four words.
pub spec fn Plan.held_bytes(self) -> Int { 288 * @routes.size }

pub spec fn is_bare(forest: Forest, tree: Int) -> Bool {
  every place, node in forest.nodes {
    not node.is_leaf_of(tree) or forest.leaves[place].ranks.size == 0
  }
}

pub spec fn Route.is_for(self, forest: Forest, price: Int) -> Bool {
  opaque
  @leads_into(forest) and @worst_case >= 0 and every place, node in forest.nodes {
    if node.is_leaf_of(@tree) {
      @cost(forest, price, steps_to(forest, place), forest.leaves[place].ranks.size) <= @worst_case
    }
  }
}

pub spec fn Route.leads_into(self, forest: Forest) -> Bool {
  0 <= @tree < forest.tree_count
    and @root == forest.links[@tree]
    and forest.picks[@tree] == (if @is_grid { some(@pick) } else { none })
    and (not @is_grid
      or (forest.nodes[@tree].cut is some(cut) and forest.scale.is_table_of(@parts, @pick, cut)))
    and 1 <= @blocks <= most_usual_blocks
    and (@plain_below == 0 or (@plain_below == 33 << 32 and @steps == 0 and @blocks == 1))
}

// Passing a grid takes no step.
pub spec fn steps_to(forest: Forest, place: Int) -> Int {
  require 0 <= place < forest.nodes.size

  node = forest.nodes[place]
  is_below_grid = place >= forest.tree_count
    and 0 <= node.tree < forest.tree_count
    and forest.picks[node.tree] is not none
  node.depth - Int(is_below_grid)
}

pub spec fn digesting(field_count: Int) -> Int {
  if field_count <= 4 { 8 } else if field_count <= 8 { 16 } else { 32 }
}

pub spec fn holding(field_count: Int) -> Int { 16 * ((field_count + 3) / 4) }

pub spec fn trying(rule_count: Int, price: Int) -> Int { rule_count * (1 + price) }

pub spec fn Route.walking(self, depth: Int) -> Int { 32 * max(depth, @steps) }

pub spec fn Route.first_pass(self, depth: Int, leaf_size: Int) -> Int {
  @walking(depth) + 160 * @blocks + 176 * max(leaf_size.ceil_div(32) - @blocks, 0)
}

pub spec fn Route.second_pass(self, depth: Int, leaf_size: Int, price: Int) -> Int {
  @walking(depth) + 161 * leaf_size.ceil_div(32) + trying(leaf_size, price)
}

pub spec fn Route.cost(self, forest: Forest, price: Int, depth: Int, leaf_size: Int) -> Int {
  if forest.has_sketches {
    @first_pass(depth, leaf_size) + @second_pass(depth, leaf_size, price)
  } else {
    @walking(depth) + trying(leaf_size, price)
  }
}
