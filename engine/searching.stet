// The search that walks the trees, and the most comparisons that it can take.
import ./cuts { max_parts }
import ./digests { Digest, Grid, comparisons_per_digest }
import ./forest { Forest, Link, Place, most_usual_blocks }
import ./packing { comparisons_to_hold }
import ./rules { FieldCount, Rank, RuleTable, accepts }
import ./shapes { next_place }
import ./sketches { Lowest, block_size, probes_per_sketch }

const comparisons_per_step = max_parts

// Each entry takes one for each probe, and one for its rank.
const comparisons_per_block = block_size * (probes_per_sketch + 1)

// The way into a tree that has rules. Every search of it takes at least so many steps, and then
// tests at least so many blocks, even where it needs fewer. That's faster than stopping, which the
// processor can't predict.
data Route {
  tree: ProofOnly<Int>,
  root: Link,
  // If the root is a grid, this gives its part for each value of one byte of the digest.
  is_grid: Bool = false,
  pick: u8 = 0,
  parts: [u8; 256] = [0; 256],
  steps: u32 = 0,
  blocks: u16 = 1,
  // A link whose word is below this is a leaf, and needs nothing more than its first block.
  plain_below: u64 = 0,
}

// What a search needs to know about a forest. It's worked out again after each edit.
pub type Plan { routes: List<Route> = [], pub readonly worst_case: Int = 0 }

pub fn Plan.empty() -> Plan { Plan {} }

// The worst case is to take the costliest path of every tree, and try the whole leaf there.
pub fn Plan.new(forest: Forest, field_count: FieldCount) -> Plan {
  var plan = Plan {}
  for tree, root in forest.links[..forest.tree_count] {
    var route = Route { tree: proof_only(tree), root }
    if forest.picks[tree] is some(pick) {
      parts = forest.scale.parts_by_byte(Grid { pick, cut: forest.cut(tree) })
      route = Route { ..route, is_grid: true, pick, parts }
    }

    census = Census.new(forest, if route.is_grid { children_of(forest, tree) } else { [tree] })
    if census.by_depth.sum() == 0 { continue }
    route.steps = u32(usual(census.by_depth))
    route.blocks = u16(usual(census.by_blocks))
    if route.steps == 0 and route.blocks == 1 {
      route.plain_below = Link.leaf(0, block_size + 1).word
    }

    var most = 0
    for depth, longest in census.longest {
      cost = if forest.has_sketches {
        route.path_cost(depth, longest, field_count)
      } else {
        route.bare_cost(depth, longest, field_count)
      }

      most = max(most, cost)
    }

    plan.routes.push(route)
    plan.worst_case += most
  }

  if plan.routes.is_empty() { return plan }
  plan.worst_case += comparisons_per_digest(field_count)
  if forest.has_sketches {
    // The first pass ends by trying one rule, and the second makes the digest again.
    plan.worst_case += comparisons_per_least
      + comparisons_to_hold(field_count)
      + comparisons_per_digest(field_count)
  }

  plan
}

fn Route.bare_cost(self, depth: Int, leaf_size: Int, field_count: FieldCount) -> Int {
  max(depth, @steps) * comparisons_per_step + leaf_size * (1 + comparisons_to_hold(field_count))
}

// Both passes of a search go down the path and through its leaf's blocks. The second one also tries
// each rule.
fn Route.path_cost(self, depth: Int, leaf_size: Int, field_count: FieldCount) -> Int {
  blocks = leaf_size.ceil_div(block_size)
  sifting = Int(@blocks) * comparisons_per_block
    + max(blocks - @blocks, 0) * (comparisons_per_least + 1 + comparisons_per_block)
  trying = blocks * (1 + comparisons_per_block) + leaf_size * (1 + comparisons_to_hold(field_count))
  2 * max(depth, @steps) * comparisons_per_step + sifting + trying
}

// How many of a tree's entries are at each depth, and in leaves of each number of blocks, and how
// long the longest leaf at each depth is.
data Census {
  by_depth: List<Int> = [],
  by_blocks: [Int; most_usual_blocks + 1] = [0; most_usual_blocks + 1],
  longest: List<Int> = [],
}

fn Census.new(forest: Forest, top: [Place]) -> Census {
  var census = Census {}, places = top.list()
  while not places.is_empty() {
    var entry_count = 0, longest = 0, below = List<Place>()
    for place in places {
      link = forest.links[place]
      if link.is_branch() {
        below.extend(children_of(forest, place))
      } else {
        entry_count += link.size()
        longest = max(longest, link.size())
        census.by_blocks[min(link.size().ceil_div(block_size), most_usual_blocks)] += link.size()
      }
    }

    census.by_depth.push(entry_count)
    census.longest.push(longest)
    places = below
  }

  census
}

fn children_of(forest: Forest, place: Place) -> List<Place> {
  List.filled_by(forest.part_count(place), part => forest.links[place].at() + part)
}

// Returns the first position that has no more than an eighth of the total after it.
fn usual(counts: [Int]) -> Size {
  total = counts.sum()
  var after = total
  for position, count in counts {
    after -= count
    if after <= total / 8 { return position }
  }

  panic("nothing is after the last position")
}

// Comes after the rank of every rule.
const no_match: Rank = 0xffff_ffff

pub data Search { rank: Rank?, comparisons: Int }

// Finds the lowest rank that matches, in any tree. The first pass takes the sketches' word for it,
// and then tries just the one rule, so that it has no jump for the processor to mispredict. If that
// rule doesn't match, a second pass tries each.
//
// It's inline so that counting costs nothing where is_counted is false.
pub inline fn Plan.search(
  self,
  forest: Forest,
  table: RuleTable,
  input: [Int],
  is_counted: Bool,
) -> Search {
  require input.size == table.field_count
  claim if result.rank is some(rank) { accepts(table.rules, rank, input) }

  if @routes.is_empty() { return Search { rank: none, comparisons: 0 } }
  if not forest.has_sketches { return @try_all(forest, table, input) }

  digest = forest.scale.digest(input)
  var lowest: Lowest = [no_match; 16], comparisons = 0
  if is_counted {
    comparisons += comparisons_per_digest(input.size) + comparisons_per_least
  }

  for route in @routes {
    start = route.start(forest, digest)
    if is_counted { comparisons += Int(route.blocks) * comparisons_per_block }
    if start.link.word < route.plain_below {
      forest.block(start.link, start.place, 0).sift(digest, edit lowest)
      continue
    }

    (leaf, steps) = route.descend(forest, start, input)
    if is_counted { comparisons += steps * comparisons_per_step }
    forest.block(leaf.link, leaf.place, 0).sift(digest, edit lowest)
    var first: u32 = block_size
    while first < Int(route.blocks) * block_size {
      forest.block(leaf.link, leaf.place, first).sift(digest, edit lowest)
      first += block_size
    }

    while first < leaf.link.size() {
      block = forest.block(leaf.link, leaf.place, first)
      if is_counted { comparisons += comparisons_per_least + 1 }
      if block.rank(0) > least(lowest) { break }
      if is_counted { comparisons += comparisons_per_block }
      block.sift(digest, edit lowest)
      first += block_size
    }
  }

  best = least(lowest)
  if best == no_match { return Search { rank: none, comparisons } }
  if is_counted { comparisons += comparisons_to_hold(input.size) }
  if table.matches(best, input) { return Search { rank: best, comparisons } }

  again = @try_each(forest, table, input)
  Search { rank: again.rank, comparisons: comparisons + again.comparisons }
}

const comparisons_per_least = 15

inline fn least(lowest: Lowest) -> Rank {
  var best = no_match
  for k in 0..16 { best = min(best, lowest[k]) }
  best
}

simd fn Plan.try_each(self, forest: Forest, table: RuleTable, input: [Int]) -> Search {
  require input.size == table.field_count
  claim if result.rank is some(rank) { accepts(table.rules, rank, input) }

  digest = forest.scale.digest(input)
  var best = no_match, comparisons = comparisons_per_digest(input.size)
  for route in @routes {
    (leaf, steps) = route.descend(forest, route.start(forest, digest), input)
    comparisons += steps * comparisons_per_step
    for first in 0..leaf.link.size() by block_size {
      block = forest.block(leaf.link, leaf.place, u32(first))
      comparisons += 1
      if block.rank(0) >= best { break }
      comparisons += comparisons_per_block
      var candidates = block.passed(digest)
      while candidates != 0 {
        rank = block.rank(candidates.trailing_zeros())
        comparisons += 1
        if rank >= best { break }
        comparisons += comparisons_to_hold(input.size)
        if table.matches(rank, input) {
          best = rank
          break
        }

        candidates &= candidates - 1
      }
    }
  }

  Search { rank: if best == no_match { none } else { best }, comparisons }
}

// The search of a forest that has no sketches.
simd fn Plan.try_all(self, forest: Forest, table: RuleTable, input: [Int]) -> Search {
  require input.size == table.field_count
  claim if result.rank is some(rank) { accepts(table.rules, rank, input) }

  digest = forest.scale.digest(input)
  var best = no_match, comparisons = comparisons_per_digest(input.size)
  for route in @routes {
    (leaf, steps) = route.descend(forest, route.start(forest, digest), input)
    comparisons += steps * comparisons_per_step
    for entry in 0..leaf.link.size() {
      rank = forest.rank(leaf.link, leaf.place, entry)
      comparisons += 1
      if rank >= best { break }
      comparisons += comparisons_to_hold(input.size)
      if table.matches(rank, input) {
        best = rank
        break
      }
    }
  }

  Search { rank: if best == no_match { none } else { best }, comparisons }
}

// A link on the way down a tree. Only the proofs need its place.
data Stop { link: Link, place: ProofOnly<Int> }

inline fn Route.start(self, forest: Forest, digest: Digest) -> Stop {
  if not @is_grid { return Stop { link: @root, place: @tree } }
  place = @root.at() + @parts[digest[@pick & 63]]
  Stop { link: forest.links[place], place: proof_only(place) }
}

// Returns the input's leaf, and how many steps it took to get there.
inline fn Route.descend(self, forest: Forest, start: Stop, input: [Int]) -> (Stop, Int) {
  var link = start.link, place = start.place, steps = Int(@steps)
  for _ in 0..@steps {
    // At a leaf, this takes a step from the forest's first row, and throws it away.
    at_branch = u64.wrap(Int.wrap(link.word) >> 63)
    branch = Link { word: link.word & at_branch }
    child = forest.child_for(branch, place, input[branch.field()])
    link.word = (child.word & at_branch) | (link.word & ~at_branch)
    place = proof_only(next_place(forest.nodes, place, input))
  }

  while link.is_branch() {
    link = forest.child_for(link, place, input[link.field()])
    place = proof_only(next_place(forest.nodes, place, input))
    steps += 1
  }

  (Stop { link, place }, steps)
}
