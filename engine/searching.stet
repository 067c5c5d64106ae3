// The search that walks the trees, and the most comparisons that it can take.
import ./cuts { max_parts }
import ./forest { Forest, Link, no_match }
import ./rules { FieldCount, Rank, RuleTable }
import ./sketches { Digest, block_size, comparisons_per_digest, probes_per_sketch }

const comparisons_per_step = max_parts
const comparisons_per_block = block_size * probes_per_sketch

// The way into a tree that has rules. Every search of it takes at least `steps` steps, and marks
// time if it reaches a leaf sooner. That's faster than stopping, which the processor can't predict.
data Route { root: Link, steps: Size }

// What a search needs to know about a forest. It's worked out again after each edit.
pub type Plan { routes: List<Route> = [], pub readonly worst_case: Int = 0 }

pub fn Plan.empty() -> Plan { Plan {} }

// The worst case is to take the costliest path of every tree, and test the whole leaf there.
pub fn Plan.new(forest: Forest, field_count: FieldCount) -> Plan {
  var plan = Plan {}
  for root in forest.roots {
    levels = levels_below(forest, root)
    if levels.all(level => level.entry_count == 0) { continue }
    steps = usual_depth(levels)
    var most = 0
    for depth, level in levels {
      most = max(most, path_cost(max(depth, steps), level.longest, field_count))
    }

    plan.routes.push(Route { root, steps })
    plan.worst_case += most
  }

  if not plan.routes.is_empty() {
    plan.worst_case += 2 * comparisons_per_digest(field_count) + 2 * field_count
  }

  plan
}

// Both passes of a search go down the path and through its leaf's blocks. The second one also tries
// each rule.
fn path_cost(steps: Int, leaf_size: Int, field_count: FieldCount) -> Int {
  blocks = max(leaf_size.ceil_div(block_size), 1)
  pass = steps * comparisons_per_step + blocks * (comparisons_per_block + 1)
  2 * pass + leaf_size * (1 + 2 * field_count)
}

// The leaves at one depth of a tree.
data Level { entry_count: Int = 0, longest: Int = 0 }

fn levels_below(forest: Forest, root: Link) -> List<Level> {
  var levels = List<Level>(), links: List<Link> = [root]
  while not links.is_empty() {
    var level = Level {}, below = List<Link>()
    for link in links {
      if link.is_branch() {
        below.extend(forest.children_of(link))
      } else {
        level.entry_count += link.size()
        level.longest = max(level.longest, link.size())
      }
    }

    levels.push(level)
    links = below
  }

  levels
}

// The least depth that has no more than an eighth of the tree's entries below it.
fn usual_depth(levels: [Level]) -> Size {
  total = levels.sum(level => level.entry_count)
  var below = total
  for depth, level in levels {
    below -= level.entry_count
    if below <= total / 8 { return depth }
  }

  panic("nothing is below the last level")
}

pub data Search { rank: Rank?, comparisons: Int }

// Finds the lowest rank that matches, in any tree. The first pass takes the sketches' word for it,
// and then tries just the one rule, so that it has no jump for the processor to mispredict. If that
// rule doesn't match, a second pass tries each.
//
// It's inline so that counting costs nothing where is_counted is false.
pub inline fn Plan.search(
  self,
  forest: Forest,
  table: RuleTable,
  input: [Int],
  is_counted: Bool,
) -> Search {
  require input.size == table.field_count
  claim if result.rank is some(rank) { table.accepts(rank, input) }

  if @routes.is_empty() { return Search { rank: none, comparisons: 0 } }

  digest = forest.scale.digest(input)
  var best = no_match, comparisons = comparisons_per_digest(input.size)
  for route in @routes {
    (leaf, steps) = descend(forest, route, input)
    if is_counted {
      comparisons += steps * comparisons_per_step + comparisons_per_block + 1
    }

    var first = forest.candidates(digest, leaf, 0).trailing_zeros()
    if leaf.size() > block_size {
      var block = 0
      while first == block + block_size and first < leaf.size() {
        if is_counted { comparisons += comparisons_per_block + 1 }
        if forest.entries[leaf.at() + first] >= best { break }
        block = first
        first += forest.candidates(digest, leaf, block).trailing_zeros()
      }
    }

    best = min(best, forest.rank_in(leaf, first))
  }

  if best == no_match { return Search { rank: none, comparisons } }
  if is_counted { comparisons += 2 * input.size }
  if table.matches(best, input) { return Search { rank: best, comparisons } }

  again = @try_each(forest, table, input)
  Search { rank: again.rank, comparisons: comparisons + again.comparisons }
}

simd fn Plan.try_each(self, forest: Forest, table: RuleTable, input: [Int]) -> Search {
  require input.size == table.field_count
  claim if result.rank is some(rank) { table.accepts(rank, input) }

  digest = forest.scale.digest(input)
  var best = no_match, comparisons = comparisons_per_digest(input.size)
  for route in @routes {
    (leaf, steps) = descend(forest, route, input)
    comparisons += steps * comparisons_per_step
    ranks = forest.leaf(leaf)
    for block in 0..ranks.size by block_size {
      comparisons += 1
      if ranks[block] >= best { break }
      comparisons += comparisons_per_block
      var candidates = forest.candidates(digest, leaf, block)
      while candidates != 0 and ranks.get(block + candidates.trailing_zeros()) is some(rank) {
        comparisons += 1
        if rank >= best { break }
        comparisons += 2 * input.size
        if table.matches(rank, input) {
          best = rank
          break
        }

        candidates &= candidates - 1
      }
    }
  }

  Search { rank: if best == no_match { none } else { best }, comparisons }
}

// Returns the input's leaf, and how many steps it took to get there.
inline fn descend(forest: Forest, route: Route, input: [Int]) -> (Link, Int) {
  var link = route.root, steps = route.steps
  for _ in 0..route.steps {
    // At a leaf, this takes a step from the forest's first cut, and throws it away.
    at_leaf = link.word >> 63
    branch = Link { word: link.word & ~at_leaf }
    child = forest.child_for(branch, input[branch.field()])
    link.word = (link.word & at_leaf) | (child.word & ~at_leaf)
  }

  while link.is_branch() {
    link = forest.child_for(link, input[link.field()])
    steps += 1
  }

  (link, steps)
}
