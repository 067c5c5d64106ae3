// The search that walks the trees, and the most comparisons that it can take.
import ./cuts { max_parts }
import ./forest { Forest, Link, empty_leaf }
import ./rules { FieldCount, Rank, RuleTable }

const comparisons_per_step = max_parts

// The way into a tree that has rules. Every search of it takes at least `steps` steps, and marks
// time if it reaches a leaf sooner. That's faster than stopping, which the processor can't predict.
data Route { root: Link, steps: Size }

// What a search needs to know about a forest. It's worked out again after each edit.
pub type Plan { routes: List<Route> = [], pub readonly worst_case: Int = 0 }

pub fn Plan.empty() -> Plan { Plan {} }

// The worst case is to take the costliest path of every tree, and test the whole leaf there.
pub fn Plan.new(forest: Forest, field_count: FieldCount) -> Plan {
  var plan = Plan {}
  for root in forest.roots {
    if root == empty_leaf { continue }
    levels = levels_below(forest, root)
    steps = usual_depth(levels)
    var most = 0
    for depth, level in levels {
      cost = max(depth, steps) * comparisons_per_step + level.longest * (1 + 2 * field_count)
      most = max(most, cost)
    }

    plan.routes.push(Route { root, steps })
    plan.worst_case += most
  }

  plan
}

// The leaves at one depth of a tree.
data Level { entry_count: Int = 0, longest: Int = 0 }

fn levels_below(forest: Forest, root: Link) -> List<Level> {
  var levels = List<Level>(), links: List<Link> = [root]
  while not links.is_empty() {
    var level = Level {}, below = List<Link>()
    for link in links {
      if link.is_branch() {
        below.extend(forest.children_of(link))
      } else {
        level.entry_count += link.size()
        level.longest = max(level.longest, link.size())
      }
    }

    levels.push(level)
    links = below
  }

  levels
}

// The least depth that has no more than an eighth of the tree's entries below it.
fn usual_depth(levels: [Level]) -> Size {
  total = levels.sum(level => level.entry_count)
  var below = total
  for depth, level in levels {
    below -= level.entry_count
    if below <= total / 8 { return depth }
  }

  panic("nothing is below the last level")
}

// Comes after the rank of every rule.
const no_match: Rank = 0xffff_ffff

pub data Search { rank: Rank?, comparisons: Int }

// Finds the lowest rank that matches, in any tree. It's inline so that counting costs nothing
// where is_counted is false.
pub inline fn Plan.search(
  self,
  forest: Forest,
  table: RuleTable,
  input: [Int],
  is_counted: Bool,
) -> Search {
  require input.size == table.field_count
  claim if result.rank is some(rank) { table.accepts(rank, input) }

  var best = no_match, comparisons = 0
  for route in @routes {
    (leaf, steps) = descend(forest, route, input)
    if is_counted { comparisons += steps * comparisons_per_step }
    for rank in forest.leaf(leaf) {
      if is_counted { comparisons += 1 }
      if rank >= best { break }
      if is_counted { comparisons += 2 * input.size }
      if table.matches(rank, input) {
        best = rank
        break
      }
    }
  }

  Search { rank: if best == no_match { none } else { best }, comparisons }
}

// Returns the input's leaf, and how many steps it took to get there.
inline fn descend(forest: Forest, route: Route, input: [Int]) -> (Link, Int) {
  var link = route.root, steps = route.steps
  for _ in 0..route.steps {
    // At a leaf, this takes a step from the forest's first cut, and throws it away.
    at_leaf = link.word >> 63
    branch = Link { word: link.word & ~at_leaf }
    child = forest.child_for(branch, input[branch.field()])
    link.word = (link.word & at_leaf) | (child.word & ~at_leaf)
  }

  while link.is_branch() {
    link = forest.child_for(link, input[link.field()])
    steps += 1
  }

  (link, steps)
}
