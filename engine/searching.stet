// The search that walks the trees.
part proofs/searching

import masks
import ./answers { are_searchable, ranks_for }
import ./cuts
import ./digests { Digest, Scale, comparisons_per_digest }
import ./forest { Forest, Leaf, Link, link_agrees }
import ./lists { PackedLists, is_less }
import ./planning {
  Plan, Route, comparisons_per_block, comparisons_per_least, comparisons_per_step, digesting,
  holding, steps_to, trying,
}
import ./rules { Price, Rank, RuleTable, accepts, is_inside, is_rising }
import ./shapes { leaf_for, next_place }
import ./sketches { Block, Lowest, block_size, passes_sketch }
import ./packing

// Comes after the rank of every rule.
const no_match: Rank = 0xffff_ffff

pub data Search { rank: Rank?, comparisons: Int }

// Finds the lowest rank that matches, in any tree. The first pass takes the sketches' word for it,
// and then tries just the one rule, so that it has no jump for the processor to mispredict. If that
// rule doesn't match, a second pass tries each.
//
// It's inline so that counting costs nothing where is_counted is false.
pub inline fn search(
  plan: Plan,
  forest: Forest,
  table: RuleTable,
  input: [Int],
  is_counted: Bool,
) -> Search {
  require input.size == table.field_count
  proved require plan.is_for(forest, table.price()) and is_ready(forest, table, input)
  claim is_best_in_leaves(result.rank else no_match, forest, table, input)
    and result.rank != some(no_match)
  claim if succeeds { compared(input.size) <= plan.worst_case }
  claim if is_counted { result.comparisons == compared(input.size) }

  // It doesn't get at the rules, the cuts or the sketches by a way that isn't counted.
  claim never uses packing.PackedRanges.get
  claim never uses packing.PackedRanges.hold except [RuleTable.matches]
  claim never uses PackedLists.get
  claim never uses PackedLists.hold except [RuleTable.matches]
  claim never uses Forest.cut
  claim never uses Block.misses except [Block.sift, Block.passed]

  proof plan_has_routes(plan, forest, table)
  if plan.routes.is_empty() {
    proof routes_cover_trees(plan, forest, table, input, no_match)
    return Search { rank: none, comparisons: 0 }
  }

  if not forest.has_sketches { return try_trees(plan, forest, table, input) }

  digest = forest.scale.digest(input)
  var lowest: Lowest = [no_match; 16], comparisons = 0
  for number, route in plan.routes {
    invariant compared(input.size)
      <= digesting(input.size) + first_passes(plan.routes[..number], forest, input)
    invariant if is_counted { digesting(input.size) + comparisons == compared(input.size) }
    invariant are_ranks(lowest, table)
      and 0 <= comparisons <= first_passes(plan.routes[..number], forest, input)
    invariant every done in plan.routes[..number] {
      is_unbeaten(least_of(lowest), done, forest, table, input)
    }

    proof passes_are_within(plan.routes, number + 1, forest, table, input)
    taken = sift_tree(route, forest, table, digest, input, edit lowest, is_counted)
    if is_counted { comparisons += taken }
  }

  proof passes_are_within(plan.routes, plan.routes.size, forest, table, input)
  best = least(lowest)
  proof routes_cover_trees(plan, forest, table, input, best)
  if is_counted {
    comparisons += comparisons_per_digest(input.size) + comparisons_per_least
  }

  if best == no_match { return Search { rank: none, comparisons } }
  (is_match, testing) = table.matches(best, input)
  if is_counted { comparisons += testing }
  if is_match { return Search { rank: best, comparisons } }

  again = try_trees(plan, forest, table, input)
  Search { rank: again.rank, comparisons: comparisons + again.comparisons }
}

// The first pass of one tree. It returns the comparisons that it took, if they're counted.
inline fn sift_tree(
  route: Route,
  forest: Forest,
  table: RuleTable,
  digest: Digest,
  input: [Int],
  edit lowest: Lowest,
  is_counted: Bool,
) -> Int {
  proved require route.is_for(forest, table.price())
    and is_ready(forest, table, input)
    and forest.has_sketches
  proved require forest.scale.is_digest(digest, input) and are_ranks(lowest, table)
  claim are_ranks(lowest, table) and least_of(lowest) <= least_of(old lowest)
  claim is_unbeaten(least_of(lowest), route, forest, table, input)
  claim 0 <= result <= first_pass(route, forest, input)
  claim if is_counted { result == compared(input.size) }
  claim if succeeds { compared(input.size) <= first_pass(route, forest, input) }

  proof leaf_is_searchable(route, forest, table, digest, input)
  top = start(route, forest, digest, input)
  if top.link.word < route.plain_below {
    proof plain_top_is_leaf(route, forest, input, top)
    sift(forest, table, top, 0, digest, edit lowest)
    return comparisons_per_block
  }

  (leaf, steps) = descend(route, forest, top, input)
  var comparisons = 0
  if is_counted {
    comparisons = steps * comparisons_per_step + Int(route.blocks) * comparisons_per_block
  }

  sift(forest, table, leaf, 0, digest, edit lowest)
  var first: u32 = block_size
  while first < Int(route.blocks) * block_size {
    invariant compared(input.size) == 32 * steps + 160 * (first / 32)
    invariant first % block_size == 0 and block_size <= first <= Int(route.blocks) * block_size
    invariant are_ranks(lowest, table) and least_of(lowest) <= least_of(old lowest)
    invariant is_sifted(least_of(lowest), forest.leaves[leaf.place], digest, 0, first)

    sift(forest, table, leaf, first, digest, edit lowest)
    first += block_size
  }

  while first < leaf.link.size() {
    invariant if is_counted { comparisons == compared(input.size) }
    invariant compared(input.size)
      <= 32 * steps + 160 * route.blocks + 176 * (first / 32 - route.blocks)
    invariant first % block_size == 0 and Int(route.blocks) * block_size <= first
    invariant first <= max(leaf.link.size() + block_size - 1, Int(route.blocks) * block_size)
    invariant are_ranks(lowest, table) and least_of(lowest) <= least_of(old lowest)
    invariant is_sifted(least_of(lowest), forest.leaves[leaf.place], digest, 0, first)
    invariant 0
      <= comparisons
      <= 32 * steps + 160 * route.blocks + 176 * (first / 32 - route.blocks)

    if is_counted { comparisons += comparisons_per_least + 1 }
    if precedes(least(lowest), forest.block(leaf.link, leaf.place, first).rank(0)) { break }
    if is_counted { comparisons += comparisons_per_block }
    sift(forest, table, leaf, first, digest, edit lowest)
    first += block_size
  }

  comparisons
}

inline fn sift(
  forest: Forest,
  table: RuleTable,
  leaf: Stop,
  first: u32,
  digest: Digest,
  edit lowest: Lowest,
) {
  proved require forest.has_sketches and forest.is_leaf_at(leaf.link, leaf.place)
  proved require first < max(leaf.link.size(), 97) and are_ranks(lowest, table)
  proved require table.has_ranks(forest.leaves[leaf.place].ranks)
  claim are_ranks(lowest, table) and least_of(lowest) <= least_of(old lowest)
  claim is_sifted(least_of(lowest), forest.leaves[leaf.place], digest, first, first + block_size)

  block = forest.block(leaf.link, leaf.place, first)
  block.sift(digest, edit lowest)
}

inline fn least(lowest: Lowest) -> Rank {
  claim result == least_of(lowest)

  var best = no_match
  for k in 0..16 { best = min(best, lowest[k]) }
  best
}

// Ranks are only compared here and in vectors, so that the claims on the counts can see it.
inline fn precedes(rank: Rank, other: Rank) -> Bool { rank < other }

// The second pass, or the only one if the forest has no sketches.
simd fn try_trees(plan: Plan, forest: Forest, table: RuleTable, input: [Int]) -> Search {
  require input.size == table.field_count
  proved require plan.is_for(forest, table.price())
    and is_ready(forest, table, input)
    and not plan.routes.is_empty()
  claim is_best_in_leaves(result.rank else no_match, forest, table, input)
    and result.rank != some(no_match)
  claim 0
    <= result.comparisons
    <= digesting(input.size) + last_passes(plan.routes, forest, table.price(), input)
  claim result.comparisons == compared(input.size)

  digest = forest.scale.digest(input)
  var best = no_match, comparisons = comparisons_per_digest(input.size)
  for number, route in plan.routes {
    invariant comparisons == compared(input.size)
    invariant every done in plan.routes[..number] { is_unbeaten(best, done, forest, table, input) }
    invariant 0
      <= comparisons
      <= digesting(input.size) + last_passes(plan.routes[..number], forest, table.price(), input)

    proof passes_are_within(plan.routes, number + 1, forest, table, input)
    comparisons += try_tree(route, forest, table, digest, input, edit best)
  }

  proof routes_cover_trees(plan, forest, table, input, best)
  Search { rank: if best == no_match { none } else { best }, comparisons }
}

// This and the three that follow lower `best` to the first rule that matches, and return the
// comparisons that they took.
inline fn try_tree(
  route: Route,
  forest: Forest,
  table: RuleTable,
  digest: Digest,
  input: [Int],
  edit best: Rank,
) -> Int {
  proved require route.is_for(forest, table.price()) and is_ready(forest, table, input)
  proved require forest.scale.is_digest(digest, input)
  claim is_improved(best, old best, table, input) and is_unbeaten(best, route, forest, table, input)
  claim 0 <= result <= last_pass(route, forest, table.price(), input)
    and result == compared(input.size)

  proof leaf_is_searchable(route, forest, table, digest, input)
  (leaf, steps) = descend(route, forest, start(route, forest, digest, input), input)
  tries = if forest.has_sketches {
    try_blocks(forest, table, leaf, digest, input, edit best)
  } else {
    try_entries(forest, table, leaf, input, edit best)
  }

  steps * comparisons_per_step + tries
}

inline fn try_entries(
  forest: Forest,
  table: RuleTable,
  leaf: Stop,
  input: [Int],
  edit best: Rank,
) -> Int {
  spec ranks = forest.leaves[leaf.place].ranks
  proved require input.size == table.field_count and forest.is_leaf_at(leaf.link, leaf.place)
  proved require is_rising(ranks) and table.has_ranks(ranks)
  claim is_improved(best, old best, table, input) and is_first_among(best, ranks, table, input)
  claim 0 <= result <= trying(ranks.size, table.price()) and result == compared(input.size)

  var comparisons = 0
  for entry in 0..leaf.link.size() {
    invariant comparisons == compared(input.size)
    invariant best == old best and 0 <= comparisons <= trying(entry, table.price())

    rank = forest.rank(leaf.link, leaf.place, entry)
    comparisons += 1
    if not precedes(rank, best) { break }
    (is_match, testing) = table.matches(rank, input)
    comparisons += testing
    if is_match {
      best = rank
      break
    }
  }

  comparisons
}

inline fn try_blocks(
  forest: Forest,
  table: RuleTable,
  leaf: Stop,
  digest: Digest,
  input: [Int],
  edit best: Rank,
) -> Int {
  spec ranks = forest.leaves[leaf.place].ranks
  proved require input.size == table.field_count and forest.is_leaf_at(leaf.link, leaf.place)
  proved require forest.has_sketches and is_rising(ranks) and table.has_ranks(ranks)
  proved require lets_matches_through(forest.leaves[leaf.place], table, digest, input)
  claim is_improved(best, old best, table, input) and is_first_among(best, ranks, table, input)
  claim 0 <= result <= 161 * ranks.size.ceil_div(32) + trying(ranks.size, table.price())
  claim result == compared(input.size)

  var comparisons = 0, first: u32 = 0
  while first < leaf.link.size() {
    invariant comparisons == compared(input.size)
    invariant first % block_size == 0 and first < ranks.size + block_size
    invariant is_improved(best, old best, table, input)
    invariant every done in 0..min(first, ranks.size) {
      best <= ranks[done] or not accepts(table.rules, ranks[done], input)
    }

    invariant 0 <= comparisons <= 161 * (first / 32) + trying(min(first, ranks.size), table.price())

    block = forest.block(leaf.link, leaf.place, first)
    comparisons += 1
    if not precedes(block.rank(0), best) { break }
    comparisons += try_block(block, table, digest, input, edit best)
    prove every entry in first..min(first + block_size, ranks.size) {
      best <= ranks[entry] or not accepts(table.rules, ranks[entry], input)
    } by {
      prove block.rank_at(entry - first) == ranks[entry]
    }

    first += block_size
  }

  comparisons
}

inline fn try_block(
  block: Block,
  table: RuleTable,
  digest: Digest,
  input: [Int],
  edit best: Rank,
) -> Int {
  spec size = min(block.size, block_size)
  proved require input.size == table.field_count and block.is_whole() and size >= 0
  proved require every later in 0..size {
    block.rank_at(later) < table.rules.size
      and every earlier in 0..later { block.rank_at(earlier) < block.rank_at(later) }
  }

  claim is_improved(best, old best, table, input)
    and 0 <= result <= 160 + trying(size, table.price())
  claim result == compared(input.size)
  claim every entry in 0..size {
    if block.passes(digest, entry) and accepts(table.rules, block.rank_at(entry), input) {
      best <= block.rank_at(entry)
    }
  }

  var comparisons = comparisons_per_block, candidates = u64(block.passed(digest))
  spec var from = 0
  while candidates != 0 {
    invariant comparisons == compared(input.size)
    invariant best == old best
      and 0 <= from <= size
      and 0 <= comparisons <= 160 + trying(from, table.price())
    invariant every k in 0..64 {
      has_bit(candidates, k) == (from <= k < size and block.passes(digest, k))
    }

    invariant every done in 0..from {
      not (block.passes(digest, done) and accepts(table.rules, block.rank_at(done), input))
    }

    decreases size - from

    entry = masks.first_set_bit(candidates)
    prove from <= entry < size
    prove trying(from + 1, table.price())
      <= trying(entry + 1, table.price())
      <= trying(size, table.price())
    rank = block.rank(entry)
    comparisons += 1
    if not precedes(rank, best) { break }
    (is_match, testing) = table.matches(rank, input)
    comparisons += testing
    if is_match {
      best = rank
      break
    }

    candidates = masks.clear_first_set_bit(candidates)
    spec from = entry + 1
  }

  comparisons
}

// A link on the way down a tree. Only the proofs need its place.
data Stop { link: Link, place: ProofOnly<Int> }

inline fn start(route: Route, forest: Forest, digest: Digest, input: [Int]) -> Stop {
  proved require route.leads_into(forest) and forest.scale.is_digest(digest, input)
  claim is_on_way(result, route, forest, input) and steps_to(forest, result.place) == 0

  proof top_is_on_way(route, forest, digest, input)
  if not route.is_grid { return Stop { link: route.root, place: route.tree } }
  place = route.root.at() + route.parts[digest[route.pick & 63]]
  Stop { link: forest.links[place], place: proof_only(place) }
}

// Returns the input's leaf, and how many steps it took to get there.
inline fn descend(route: Route, forest: Forest, top: Stop, input: [Int]) -> (Stop, Int) {
  proved require route.leads_into(forest)
    and is_on_way(top, route, forest, input)
    and steps_to(forest, top.place) == 0
  claim result.0.place == leaf_for(forest.nodes, route.tree, input)
    and forest.is_leaf_at(result.0.link, result.0.place)
  claim result.1 == max(steps_to(forest, result.0.place), route.steps)
  claim 32 * result.1 == compared(input.size)

  var stop = top, steps = Int(route.steps)
  for done in 0..route.steps {
    invariant 32 * done == compared(input.size)
    invariant steps_to(forest, stop.place) == done or not stop.link.is_branch()

    proof next_is_on_way(stop, route, forest, input)

    // At a leaf, this takes a step from the forest's first row, and throws it away.
    at_branch = u64.wrap(Int.wrap(stop.link.word) >> 63)
    branch = Link { word: stop.link.word & at_branch }
    child = forest.child_for(branch, stop.place, input[branch.field()])
    link = Link { word: (child.word & at_branch) | (stop.link.word & ~at_branch) }
    prove link == if stop.link.is_branch() { child } else { stop.link }
    stop = Stop { link, place: proof_only(next_place(forest.nodes, stop.place, input)) }
  }

  while stop.link.is_branch() {
    spec left = forest.nodes.size - stop.place

    invariant steps_to(forest, stop.place) == steps or not stop.link.is_branch()
    decreases left

    proof next_is_on_way(stop, route, forest, input)
    link = forest.child_for(stop.link, stop.place, input[stop.link.field()])
    stop = Stop { link, place: proof_only(next_place(forest.nodes, stop.place, input)) }
    steps += 1
  }

  proof next_is_on_way(stop, route, forest, input)
  (stop, steps)
}

// The claims on `search` are written in terms of these definitions, which are never compiled.

// The comparisons that have really been made, going by the calls of the functions that make them.
pub spec fn compared(field_count: Int) -> Int {
  digesting(field_count) * Scale.digest.calls.size
    + 32 * Forest.child_for.calls.size
    + 160 * (Block.sift.calls.size + Block.passed.calls.size)
    + 15 * least.calls.size
    + precedes.calls.size
    + holding(field_count) * RuleTable.matches.calls.size
    + is_less.calls.size
}

pub spec fn is_ready(forest: Forest, table: RuleTable, input: [Int]) -> Bool {
  input.size == table.field_count
    and forest.scale.field_count == table.field_count
    and are_searchable(forest, table.rules)
}

// Whether a rank is that of a match, or of no rule, and no earlier match is in the input's leaves.
pub spec fn is_best_in_leaves(best: Rank, forest: Forest, table: RuleTable, input: [Int]) -> Bool {
  (best == no_match or accepts(table.rules, best, input)) and every tree in 0..forest.tree_count {
    is_first_among(best, ranks_for(forest, tree, input), table, input)
  }
}

pub spec fn is_first_among(best: Rank, ranks: [Rank], table: RuleTable, input: [Int]) -> Bool {
  every rank in ranks { best <= rank or not accepts(table.rules, rank, input) }
}
