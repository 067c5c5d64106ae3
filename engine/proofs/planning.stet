// Why a census misses no leaf.
part of planning

spec fn are_shares(counts: [Int], total: Int) -> Bool {
  total >= 0 and counts.sum() == total and every count in counts { 0 <= count <= total }
}

spec fn entries_in(censuses: [Census]) -> Int { censuses.sum(census => census.entry_count) }

// Whether a census allows for each of a tree's leaves that's before some place.
spec fn Census.is_of(self, forest: Forest, tree: Int, end: Int) -> Bool {
  every place, node in forest.nodes {
    if place < end and node.is_leaf_of(tree) {
      0 <= steps_to(forest, place) < @longest.size
        and forest.leaves[place].ranks.size <= @longest[steps_to(forest, place)]
    }
  }
}

// Whether the spots are right for the roots, and for the children of the cuts before some place.
spec fn are_spotted(spots: [Spot], forest: Forest, end: Int) -> Bool {
  opaque
  spots.size == forest.nodes.size and every place, node in forest.nodes {
    if node.tree >= 0 and (place < forest.tree_count or node.parent < end) {
      spots[place].tree == node.tree and spots[place].depth == steps_to(forest, place)
    } else {
      spots[place] == Spot {}
    }
  }
}

proof fn roots_are_spotted(spots: [Spot], forest: Forest) {
  require spots.size == forest.nodes.size
  require every place, spot in spots {
    spot.depth == 0 and spot.tree == if place < forest.tree_count { place } else { 0 }
  }

  claim are_spotted(spots, forest, 0)
}

proof fn place_is_spotted(spots: [Spot], forest: Forest, place: Int) {
  spec node = forest.nodes[place]
  spec link = forest.links[place]

  require are_spotted(spots, forest, place), 0 <= place < forest.nodes.size

  claim spots.size == forest.nodes.size
    and spots[place].tree < forest.tree_count
    and spots[place].depth <= place
  claim if node.tree >= 0 {
    spots[place].tree == node.tree and spots[place].depth == steps_to(forest, place)
  }

  claim if node.cut is some(cut) {
    link.is_branch() and link.at() + cut.points.size < spots.size
  } else {
    not link.is_branch()
      and link.size() == forest.leaves[place].ranks.size
      and are_spotted(spots, forest, place + 1)
  }
}

proof fn children_are_spotted(
  before: [Spot],
  after: [Spot],
  forest: Forest,
  place: Int,
  below: Spot,
) {
  spec node = forest.nodes[place]
  spec is_grid = place < forest.tree_count and forest.picks[place] is not none

  require are_spotted(before, forest, place),
    0 <= place < forest.nodes.size,
    after.size == before.size
  require below.tree == node.tree, below.depth == steps_to(forest, place) + Int(not is_grid)
  require node.cut is some(cut) and every other, spot in after {
    spot
      == if 0 <= other - forest.links[place].at() <= cut.points.size {
        below
      } else {
        before[other]
      }
  }

  claim are_spotted(after, forest, place + 1)

  link_agrees(forest, place)
  shapes.node_has_parent(forest.nodes, forest.tree_count, forest.scale.field_count, place)
}

proof fn longer_costs_more(
  route: Route,
  forest: Forest,
  price: Price,
  depth: Int,
  shorter: Int,
  longer: Int,
) {
  require 0 <= shorter <= longer
  claim route.cost(forest, price, depth, shorter) <= route.cost(forest, price, depth, longer)
}
