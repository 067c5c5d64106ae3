// The search that walks the trees.
import ./digests { Digest, comparisons_per_digest }
import ./forest { Forest, Link }
import ./packing { comparisons_to_hold }
import ./planning {
  Plan, Route, comparisons_per_block, comparisons_per_least, comparisons_per_step,
}
import ./rules { Rank, RuleTable, accepts }
import ./shapes { next_place }
import ./sketches { Lowest, block_size }

// Comes after the rank of every rule.
const no_match: Rank = 0xffff_ffff

pub data Search { rank: Rank?, comparisons: Int }

// Finds the lowest rank that matches, in any tree. The first pass takes the sketches' word for it,
// and then tries just the one rule, so that it has no jump for the processor to mispredict. If that
// rule doesn't match, a second pass tries each.
//
// It's inline so that counting costs nothing where is_counted is false.
pub inline fn search(
  plan: Plan,
  forest: Forest,
  table: RuleTable,
  input: [Int],
  is_counted: Bool,
) -> Search {
  require input.size == table.field_count
  claim if result.rank is some(rank) { accepts(table.rules, rank, input) }

  if plan.routes.is_empty() { return Search { rank: none, comparisons: 0 } }
  if not forest.has_sketches { return try_all(plan, forest, table, input) }

  digest = forest.scale.digest(input)
  var lowest: Lowest = [no_match; 16], comparisons = 0
  if is_counted {
    comparisons += comparisons_per_digest(input.size) + comparisons_per_least
  }

  for route in plan.routes {
    top = start(route, forest, digest)
    if is_counted { comparisons += Int(route.blocks) * comparisons_per_block }
    if top.link.word < route.plain_below {
      forest.block(top.link, top.place, 0).sift(digest, edit lowest)
      continue
    }

    (leaf, steps) = descend(route, forest, top, input)
    if is_counted { comparisons += steps * comparisons_per_step }
    forest.block(leaf.link, leaf.place, 0).sift(digest, edit lowest)
    var first: u32 = block_size
    while first < Int(route.blocks) * block_size {
      forest.block(leaf.link, leaf.place, first).sift(digest, edit lowest)
      first += block_size
    }

    while first < leaf.link.size() {
      block = forest.block(leaf.link, leaf.place, first)
      if is_counted { comparisons += comparisons_per_least + 1 }
      if block.rank(0) > least(lowest) { break }
      if is_counted { comparisons += comparisons_per_block }
      block.sift(digest, edit lowest)
      first += block_size
    }
  }

  best = least(lowest)
  if best == no_match { return Search { rank: none, comparisons } }
  if is_counted { comparisons += comparisons_to_hold(input.size) }
  if table.matches(best, input) { return Search { rank: best, comparisons } }

  again = try_each(plan, forest, table, input)
  Search { rank: again.rank, comparisons: comparisons + again.comparisons }
}

inline fn least(lowest: Lowest) -> Rank {
  var best = no_match
  for k in 0..16 { best = min(best, lowest[k]) }
  best
}

simd fn try_each(plan: Plan, forest: Forest, table: RuleTable, input: [Int]) -> Search {
  require input.size == table.field_count
  claim if result.rank is some(rank) { accepts(table.rules, rank, input) }

  digest = forest.scale.digest(input)
  var best = no_match, comparisons = comparisons_per_digest(input.size)
  for route in plan.routes {
    (leaf, steps) = descend(route, forest, start(route, forest, digest), input)
    comparisons += steps * comparisons_per_step
    for first in 0..leaf.link.size() by block_size {
      block = forest.block(leaf.link, leaf.place, u32(first))
      comparisons += 1
      if block.rank(0) >= best { break }
      comparisons += comparisons_per_block
      var candidates = block.passed(digest)
      while candidates != 0 {
        rank = block.rank(candidates.trailing_zeros())
        comparisons += 1
        if rank >= best { break }
        comparisons += comparisons_to_hold(input.size)
        if table.matches(rank, input) {
          best = rank
          break
        }

        candidates &= candidates - 1
      }
    }
  }

  Search { rank: if best == no_match { none } else { best }, comparisons }
}

// The search of a forest that has no sketches.
simd fn try_all(plan: Plan, forest: Forest, table: RuleTable, input: [Int]) -> Search {
  require input.size == table.field_count
  claim if result.rank is some(rank) { accepts(table.rules, rank, input) }

  digest = forest.scale.digest(input)
  var best = no_match, comparisons = comparisons_per_digest(input.size)
  for route in plan.routes {
    (leaf, steps) = descend(route, forest, start(route, forest, digest), input)
    comparisons += steps * comparisons_per_step
    for entry in 0..leaf.link.size() {
      rank = forest.rank(leaf.link, leaf.place, entry)
      comparisons += 1
      if rank >= best { break }
      comparisons += comparisons_to_hold(input.size)
      if table.matches(rank, input) {
        best = rank
        break
      }
    }
  }

  Search { rank: if best == no_match { none } else { best }, comparisons }
}

// A link on the way down a tree. Only the proofs need its place.
data Stop { link: Link, place: ProofOnly<Int> }

inline fn start(route: Route, forest: Forest, digest: Digest) -> Stop {
  if not route.is_grid { return Stop { link: route.root, place: route.tree } }
  place = route.root.at() + route.parts[digest[route.pick & 63]]
  Stop { link: forest.links[place], place: proof_only(place) }
}

// Returns the input's leaf, and how many steps it took to get there.
inline fn descend(route: Route, forest: Forest, top: Stop, input: [Int]) -> (Stop, Int) {
  var link = top.link, place = top.place, steps = Int(route.steps)
  for _ in 0..route.steps {
    // At a leaf, this takes a step from the forest's first row, and throws it away.
    at_branch = u64.wrap(Int.wrap(link.word) >> 63)
    branch = Link { word: link.word & at_branch }
    child = forest.child_for(branch, place, input[branch.field()])
    link.word = (child.word & at_branch) | (link.word & ~at_branch)
    place = proof_only(next_place(forest.nodes, place, input))
  }

  while link.is_branch() {
    link = forest.child_for(link, place, input[link.field()])
    place = proof_only(next_place(forest.nodes, place, input))
    steps += 1
  }

  (Stop { link, place }, steps)
}
