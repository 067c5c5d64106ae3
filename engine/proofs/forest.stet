// How a forest's flat lists hold its nodes and its leaves, and why each change keeps that so.
part of forest

// The links and the points.

spec fn has_points(points: [Int], first: Int, cut: Cut) -> Bool {
  0 <= first < points.size - spare_points - cut.points.size
    and first + max_parts <= points.size
    and points[first + cut.points.size] == Int.max_value()
    and every part, point in cut.points { points[first + part] == point }
}

spec fn is_linked(link: Link, points: [Int], node: Node) -> Bool {
  cut = node.cut else return not link.is_branch()
  link.is_branch()
    and link.at() == node.first_child
    and link.field() == cut.field
    and node.first_child > 0
    and has_points(points, node.first_child, cut)
}

spec fn are_linked(links: [Link], points: [Int], nodes: [Node]) -> Bool {
  opaque
  links.size == nodes.size
    and points.size == links.size + spare_points
    and links.size % parts_per_row == 0
    and points[0] == Int.max_value()
    and (every at in links.size..points.size { points[at] == Int.max_value() })
    and every place, link in links { is_linked(link, points, nodes[place]) }
}

// Only a grid has more parts than a step can tell apart.
pub spec fn is_picked(pick: u8?, scale: Scale, node: Node) -> Bool {
  cut = node.cut else return pick is none
  if pick is some(byte) { scale.is_grid(byte, cut) } else { cut.points.size < max_parts }
}

spec fn are_picked(picks: [u8?], scale: Scale, nodes: [Node]) -> Bool {
  opaque
  every place, node in nodes {
    is_picked(if place < picks.size { picks[place] } else { none }, scale, node)
  }
}

spec fn grid_count(picks: [u8?]) -> Int { picks.count(pick => pick is not none) }

pub proof fn link_agrees(forest: Forest, place: Int) {
  spec link = forest.links[place]
  spec node = forest.nodes[place]

  require 0 <= place < forest.nodes.size

  claim if node.cut is some(cut) {
    link.is_branch() and link.at() == node.first_child and link.field() == cut.field
  } else {
    not link.is_branch() and link.size() == forest.leaves[place].ranks.size
  }

  claim if forest.leaves[place].ranks.size == 0 and node.cut is none { link == empty_leaf }
  claim if node.cut is not none { forest.leaves[place].is_empty() }
  claim forest.leaves[place].ranks.size <= forest.entry_count
  claim is_picked(
    if place < forest.tree_count { forest.picks[place] } else { none },
    forest.scale,
    node,
  )
}

proof fn points_agree(forest: Forest, place: Int) {
  spec node = forest.nodes[place]

  require 0 <= place < forest.nodes.size

  claim is_linked(forest.links[place], forest.points, node)
  claim forest.points.size >= max_parts and forest.points[0] == Int.max_value()
  claim if node.cut is some(cut) {
    every point in cut.points { point < Int.max_value() }
  }
}

proof fn linked_alike(before: [Link], after: [Link], points: [Int], nodes: [Node]) {
  require are_linked(before, points, nodes), after.size == before.size
  require every place, link in after {
    link == before[place] or not (link.is_branch() or before[place].is_branch())
  }

  claim are_linked(after, points, nodes)
}

proof fn linked_with_branch(
  links: [Link],
  new_links: [Link],
  points: [Int],
  new_points: [Int],
  nodes: [Node],
  new_nodes: [Node],
  place: Int,
  cut: Cut,
) {
  require are_linked(links, points, nodes), is_split(new_nodes, nodes, place, cut)
  require new_links.size == new_nodes.size, new_links.size % parts_per_row == 0
  require links.size == nodes.size, points.size == links.size + spare_points
  require new_points.size == new_links.size + spare_points
  require new_links[place].is_branch(),
    new_links[place].at() == links.size,
    new_links[place].field() == cut.field
  require every other, link in new_links {
    other == place or link == if other < links.size { links[other] } else { empty_leaf }
  }

  require every at, point in new_points {
    point
      == if links.size <= at < links.size + cut.points.size {
        cut.points[at - links.size]
      } else if at < points.size {
        points[at]
      } else {
        Int.max_value()
      }
  }

  claim are_linked(new_links, new_points, new_nodes)
}

proof fn picked_with_branch(
  picks: [u8?],
  new_picks: [u8?],
  scale: Scale,
  nodes: [Node],
  new_nodes: [Node],
  place: Int,
  cut: Cut,
  pick: u8?,
) {
  require are_picked(picks, scale, nodes),
    is_split(new_nodes, nodes, place, cut),
    picks.size <= nodes.size
  require nodes[place].cut is none, is_picked(pick, scale, new_nodes[place])
  require if pick is none {
    new_picks == picks
  } else {
    place < picks.size and new_picks == picks.with_item_at(place, pick)
  }

  claim are_picked(new_picks, scale, new_nodes)
  claim grid_count(new_picks) == grid_count(picks) + Int(pick is not none)
}

// The entries.

spec fn offset(has_sketches: Bool, entry: Int) -> Int {
  if has_sketches { 16 * entry } else { 4 * entry }
}

spec fn Link.length(self) -> Int {
  if @is_branch() { 0 } else { @size() }
}

spec fn Link.end(self) -> Int { @at() + @length() }

spec fn Link.is_within(self, entry_count: Int) -> Bool {
  @is_branch() or self == empty_leaf or (@size() > 0 and @end() <= entry_count)
}

spec fn Link.is_apart_from(self, other: Link) -> Bool {
  @length() == 0 or other.length() == 0 or @end() <= other.at() or other.end() <= @at()
}

spec fn are_apart(links: [Link]) -> Bool {
  opaque
  every a in 0..links.size {
    every b in 0..links.size { a == b or links[a].is_apart_from(links[b]) }
  }
}

spec fn total_length(links: [Link]) -> Int { links.sum(link => link.length()) }

spec fn length_at(links: [Link], place: Int) -> Int {
  if 0 <= place < links.size { links[place].length() } else { 0 }
}

pub spec fn size_at(leaves: [Leaf], place: Int) -> Int {
  if 0 <= place < leaves.size { leaves[place].ranks.size } else { 0 }
}

pub spec fn are_distinct(places: [Place]) -> Bool {
  every later in 0..places.size {
    every earlier in 0..later { places[earlier] != places[later] }
  }
}

spec fn has_ranks(entries: [u8], start: Int, ranks: [Rank]) -> Bool {
  0 <= start <= entries.size - 4 * ranks.size
    and every entry, rank in ranks { entries.load_le32(start + 4 * entry) == rank }
}

spec fn has_leaf(entries: [u8], start: Int, leaf: Leaf) -> Bool {
  opaque
  start >= 0
    and has_ranks(entries, start + leaf.sketches.size, leaf.ranks)
    and every at, byte in leaf.sketches { entries[start + at] == byte }
}

spec fn is_stored(
  link: Link,
  entries: [u8],
  has_sketches: Bool,
  entry_count: Int,
  leaf: Leaf,
) -> Bool {
  size = leaf.ranks.size
  link.is_within(entry_count)
    and link.length() == size
    and leaf.sketches.size == offset(has_sketches, size) - 4 * size
    and (size == 0 or has_leaf(entries, offset(has_sketches, link.at()), leaf))
}

spec fn are_stored(
  links: [Link],
  entries: [u8],
  has_sketches: Bool,
  entry_count: Int,
  leaves: [Leaf],
) -> Bool {
  opaque
  links.size == leaves.size and every place, link in links {
    is_stored(link, entries, has_sketches, entry_count, leaves[place])
  }
}

proof fn leaf_moves(before: [u8], from: Int, after: [u8], to: Int, leaf: Leaf) {
  spec size = leaf.sketches.size + 4 * leaf.ranks.size

  require has_leaf(before, from, leaf),
    0 <= from <= before.size - size,
    0 <= to <= after.size - size
  require every at in to..to + size { after[at] == before[at - to + from] }

  claim has_leaf(after, to, leaf)
}

proof fn leaf_is_stored(forest: Forest, place: Int) {
  spec link = forest.links[place]
  spec leaf = forest.leaves[place]
  spec start = offset(forest.has_sketches, link.at())

  require 0 <= place < forest.nodes.size, forest.nodes[place].cut is none

  claim not link.is_branch() and link.size() == leaf.ranks.size and link.size() < 1 << 31
  claim link.at() + link.size() <= forest.entry_count and has_leaf(forest.entries, start, leaf)
  claim leaf.sketches.size == offset(forest.has_sketches, link.size()) - 4 * link.size()
}

proof fn stored_with_leaf(
  links: [Link],
  before: [u8],
  after: [u8],
  has_sketches: Bool,
  count: Int,
  leaves: [Leaf],
  place: Int,
  link: Link,
  leaf: Leaf,
) {
  spec start = offset(has_sketches, count)
  spec new_links = links.with_item_at(place, link)
  spec new_leaves = leaves.with_item_at(place, leaf)
  spec size = leaf.ranks.size

  require are_stored(links, before, has_sketches, count, leaves), are_apart(links)
  require 0 <= place < links.size, leaves.size == links.size, size > 0, link.at() == count
  require is_stored(link, after, has_sketches, count + size, leaf)
  require start <= before.size <= after.size, every at in 0..start { after[at] == before[at] }

  claim are_stored(new_links, after, has_sketches, count + size, new_leaves)
    and are_apart(new_links)
}

proof fn stored_with_ranks(
  links: [Link],
  before: [u8],
  after: [u8],
  has_sketches: Bool,
  count: Int,
  leaves: [Leaf],
  place: Int,
  leaf: Leaf,
  start: Int,
) {
  spec size = leaf.ranks.size
  spec new_leaves = leaves.with_item_at(place, leaf)

  require are_stored(links, before, has_sketches, count, leaves), are_apart(links)
  require 0 <= place < links.size, leaves.size == links.size
  require size == leaves[place].ranks.size, leaf.sketches == leaves[place].sketches
  require start == offset(has_sketches, links[place].at()) + leaf.sketches.size
  require after.size == before.size,
    before.size >= offset(has_sketches, count),
    has_ranks(after, start, leaf.ranks)
  require every at in 0..after.size { start <= at < start + 4 * size or after[at] == before[at] }

  claim are_stored(links, after, has_sketches, count, new_leaves)
}

// Closing gaps. A run is the stretch of entries between one gap and the next.

spec fn are_gaps(gaps: [Link], entry_count: Int) -> Bool {
  (every gap in gaps { gap.length() > 0 and gap.end() <= entry_count })
    and every later in 0..gaps.size {
      every earlier in 0..later { gaps[earlier].end() <= gaps[later].at() }
    }
}

spec fn are_clear_of(links: [Link], gaps: [Link]) -> Bool {
  opaque
  every link in links {
    every gap in gaps { link.is_apart_from(gap) }
  }
}

spec fn are_distances(distances: [Int], gaps: [Link]) -> Bool {
  distances.size == gaps.size + 1
    and distances[0] == 0
    and every number, gap in gaps { distances[number + 1] == distances[number] + gap.length() }
}

spec fn run_start(gaps: [Link], run: Int) -> Int {
  if 0 < run <= gaps.size { gaps[run - 1].end() } else { 0 }
}

spec fn run_end(gaps: [Link], entry_count: Int, run: Int) -> Int {
  if 0 <= run < gaps.size { gaps[run].at() } else { entry_count }
}

spec fn run_of(link: Link, gaps: [Link]) -> Int {
  opaque

  claim 0 <= result <= gaps.size
  claim every before in 0..result { gaps[before].at() < link.at() }
  claim result == gaps.size or link.at() <= gaps[result].at()

  gaps.find_where(gap => link.at() <= gap.at()) else gaps.size
}

spec fn is_copied(before: [u8], after: [u8], start: Int, end: Int, distance: Int) -> Bool {
  0 <= distance <= start
    and end <= min(before.size, after.size)
    and every at in start - distance..end - distance { after[at] == before[at + distance] }
}

spec fn is_run_moved(
  before: [u8],
  after: [u8],
  has_sketches: Bool,
  entry_count: Int,
  gaps: [Link],
  distances: [Int],
  run: Int,
) -> Bool {
  0 <= run < distances.size
    and is_copied(
      before,
      after,
      offset(has_sketches, run_start(gaps, run)),
      offset(has_sketches, run_end(gaps, entry_count, run)),
      offset(has_sketches, distances[run]),
    )
}

spec fn is_moved(after: Link, before: Link, gaps: [Link], distances: [Int]) -> Bool {
  if before.length() == 0 { return after == before }
  run = run_of(before, gaps)
  run < distances.size
    and after.length() == before.length()
    and after.at() == before.at() - distances[run]
}

proof fn runs_stay_in_order(gaps: [Link], distances: [Int], count: Int, earlier: Int, later: Int) {
  require are_gaps(gaps, count),
    are_distances(distances, gaps),
    0 <= earlier <= later <= gaps.size,
    count >= 0
  decreases later
  claim 0 <= distances[later] <= run_start(gaps, later) <= run_end(gaps, count, later)
  claim earlier == later
    or run_end(gaps, count, earlier) - distances[earlier]
      <= run_start(gaps, later) - distances[later]

  if later > 0 {
    runs_stay_in_order(gaps, distances, count, min(earlier, later - 1), later - 1)
  }
}

proof fn leaf_is_in_run(link: Link, gaps: [Link], distances: [Int], count: Int) {
  spec run = run_of(link, gaps)

  require are_gaps(gaps, count),
    are_distances(distances, gaps),
    link.length() > 0,
    link.end() <= count
  require every gap in gaps { link.is_apart_from(gap) }

  claim 0 <= distances[run] <= run_start(gaps, run) <= link.at()
    and link.end() <= run_end(gaps, count, run)
  claim link.end() - distances[run] <= count - distances[gaps.size]

  runs_stay_in_order(gaps, distances, count, run, run)
  runs_stay_in_order(gaps, distances, count, run, gaps.size)
}

proof fn stored_after_moves(
  links: [Link],
  moved: [Link],
  before: [u8],
  closed: [u8],
  after: [u8],
  has_sketches: Bool,
  count: Int,
  leaves: [Leaf],
  gaps: [Link],
  distances: [Int],
) {
  spec left = count - distances[gaps.size]

  require are_stored(links, before, has_sketches, count, leaves),
    are_apart(links),
    are_clear_of(links, gaps)
  require are_gaps(gaps, count),
    are_distances(distances, gaps),
    moved.size == links.size,
    leaves.size == links.size
  require every place, link in moved { is_moved(link, links[place], gaps, distances) }
  require every run in 0..distances.size {
    is_run_moved(before, closed, has_sketches, count, gaps, distances, run)
  }

  require offset(has_sketches, left) <= after.size <= closed.size, after == closed[..after.size]

  claim are_stored(moved, after, has_sketches, left, leaves) and are_apart(moved)
  claim total_length(moved) == total_length(links)

  prove every place in 0..links.size {
    is_stored(moved[place], after, has_sketches, left, leaves[place])
  } by {
    link = links[place]
    prove is_stored(link, before, has_sketches, count, leaves[place])
    if link.length() > 0 {
      leaf_is_in_run(link, gaps, distances, count)
      leaf_moves(
        before,
        offset(has_sketches, link.at()),
        after,
        offset(has_sketches, moved[place].at()),
        leaves[place],
      )
    }
  }

  prove every a in 0..links.size {
    every b in 0..links.size { a == b or moved[a].is_apart_from(moved[b]) }
  } by {
    if a != b and links[a].length() > 0 and links[b].length() > 0 {
      prove links[a].is_apart_from(links[b])
      prove is_stored(links[a], before, has_sketches, count, leaves[a])
      prove is_stored(links[b], before, has_sketches, count, leaves[b])
      leaf_is_in_run(links[a], gaps, distances, count)
      leaf_is_in_run(links[b], gaps, distances, count)
      (one, other) = (run_of(links[a], gaps), run_of(links[b], gaps))
      runs_stay_in_order(gaps, distances, count, min(one, other), max(one, other))
    }
  }
}

// Every entry is in a leaf.
pub proof fn leaves_add_up(forest: Forest) {
  claim forest.entry_count == forest.leaves.sum(leaf => leaf.ranks.size)
    and forest.nodes.size < 1 << 29
}
