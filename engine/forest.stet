// Trees of cuts, laid out in flat lists.
part proofs/forest

import masks
import ./cuts { Cut, count_below, max_parts }
import ./digests { Digest, Scale }
import ./rules { FieldCount, Range, Rank, RuleTable, is_listing, max_fields, max_rules }
import ./shapes { Node, are_parents, are_trees, is_overlap, is_split }
import ./sketches {
  Block, are_sketches, passes_sketch, block_size, column_bytes, entry_bytes, sketch_bytes,
  write_sketches,
}

// Refers to a leaf by its size and its first entry, or to a cut by its field and its first child.
// It's one word, whose top bit is set for a cut, so that a search can choose between two without a
// jump, and tell a short leaf from anything else by one test.
pub data Link { word: u64 }

pub const empty_leaf = Link.leaf(0, 0)

const branch_bit: u64 = 1 << 63

fn Link.branch(first_child: Place, field: Size) -> Link {
  proved require first_child < 1 << 32 and field < 1 << 31
  claim result.is_branch() and result.at() == first_child and result.field() == field

  Link { word: branch_bit | u64(field << 32) | u32(first_child) }
}

pub fn Link.leaf(entry: Size, size: Size) -> Link {
  proved require entry < 1 << 32 and size < 1 << 31
  claim not result.is_branch() and result.at() == entry and result.size() == size

  Link { word: u64(size << 32) | u32(entry) }
}

pub fn Link.is_branch(self) -> Bool { Int.wrap(@word) < 0 }

pub fn Link.at(self) -> Int { u32.wrap(@word) }

pub fn Link.field(self) -> Int { Int((@word & ~branch_bit) >> 32) }

pub fn Link.size(self) -> Int { Int(@word >> 32) }

// A cut takes a row for every eight of its parts. A row has a point and a link for each.
const parts_per_row = 8
pub const row_bytes = 128

// A step reads as many points as the widest cut has, so these follow the last cut's.
const spare_points = max_parts - parts_per_row

// A search may read this many blocks from the start of any leaf, so these follow the last leaf.
pub const most_usual_blocks = 4
const spare_bytes = most_usual_blocks * block_size * column_bytes

pub fn rows_for(cut: Cut) -> Size { cut.part_count().ceil_div(parts_per_row) }

// A grid's table of 256 bytes is paid for as this many rows.
pub const rows_per_grid = 2

// Links have 32 bits, which is enough for trees of this many bytes.
pub const max_bytes = 4 << 30
pub const max_rows = max_bytes / row_bytes

// Where a link is kept. The first places have the trees' roots, in rows of their own, and a cut's
// parts have places that are side by side.
pub type Place = Size

// A leaf has an entry for each of its rules, in rising order of rank.
pub type Forest {
  pub readonly scale: Scale,
  // If the budget has no room for sketches, an entry is just a rank.
  pub readonly has_sketches: Bool,
  pub readonly tree_count: Size,
  // For each root that's a grid, the byte of the digest that says which part an input is in.
  pub readonly picks: List<u8?>,
  pub readonly row_count: Size = 0,
  // For each place, the last value of its part. That's the largest Int for a cut's last part.
  points: List<Int>,
  pub readonly links: List<Link>,
  pub readonly entry_count: Size = 0,
  entries: List<u8>,
  // What the lists stand for, by place.
  pub readonly nodes: ProofOnly<List<Node>>,
  pub readonly leaves: ProofOnly<List<Leaf>>,
}
  claim @nodes.size == @links.size and @leaves.size == @links.size
  claim (@tree_count > 0 or @links.is_empty())
    and @picks.size == @tree_count
    and @tree_count <= @links.size
  claim @tree_count <= max_fields + 1 and @row_count <= max_rows and @entry_count < 1 << 32
  claim are_trees(@nodes, @tree_count, @scale.field_count)
  claim are_linked(@links, @points, @nodes) and are_picked(@picks, @scale, @nodes)
  claim are_stored(@links, @entries, @has_sketches, @entry_count, @leaves) and are_apart(@links)
  // The counts are of all that the lists hold, and every entry is in some leaf.
  claim @points.size == @links.size + spare_points
  claim @links.size + parts_per_row * rows_per_grid * grid_count(@picks)
    == parts_per_row * ((@tree_count + parts_per_row - 1) / parts_per_row + @row_count)
  claim @entries.size == offset(@has_sketches, @entry_count) + spare_bytes
  claim @entry_count == total_length(@links)

// A leaf's rules, and their sketches if the forest has any. A cut's place has an empty one.
pub spec data Leaf { ranks: List<Rank> = [], sketches: List<u8> = [] }

pub spec fn Leaf.is_empty(self) -> Bool { @ranks.size == 0 and @sketches.size == 0 }

// Whether a place is a leaf of some tree, with no rules so far.
pub spec fn Forest.is_vacant(self, place: Int) -> Bool {
  0 <= place < @nodes.size
    and @nodes[place].tree >= 0
    and @nodes[place].cut is none
    and @leaves[place].is_empty()
}

pub spec fn renumbered(rank: Rank, first: Rank, step: Int) -> Rank {
  if rank >= first { rank +% u32.wrap(step) } else { rank }
}

pub spec fn is_renumbered(after: Leaf, before: Leaf, first: Rank, step: Int) -> Bool {
  after.sketches == before.sketches
    and after.ranks.size == before.ranks.size
    and every at, rank in after.ranks { rank == renumbered(before.ranks[at], first, step) }
}

pub fn Forest.new(tree_count: Size, take scale: Scale, has_sketches: Bool) -> Forest {
  proved require tree_count <= max_fields + 1
  claim result.tree_count == tree_count and result.has_sketches == has_sketches
  claim identical(result.scale, scale) and result.row_count == 0 and result.entry_count == 0
  claim every place, node in result.nodes {
    node.cut is none and result.leaves[place].is_empty() and (place < tree_count or node.tree < 0)
  }

  root_places = tree_count.round_up(parts_per_row)
  spec nodes = shapes.bare_roots(tree_count, scale.field_count, root_places)
  Forest {
    nodes: proof_only(nodes),
    leaves: proof_only(nodes.map(_ => Leaf {})),
    scale,
    has_sketches,
    tree_count,
    picks: List<u8?>.filled(tree_count, none),
    points: List.filled(root_places + spare_points, Int.max_value()),
    links: List.filled(root_places, empty_leaf),
    entries: List.filled(spare_bytes, u8(0)),
  }
}

// The budget covers what the trees add to a plain list of the rules. That list needs a rank for
// each rule too, which is what lets any rules fit any budget. A rule's first sketch is free only as
// far as packing its ranges has made room for it.
pub fn bytes_for(table: RuleTable, has_sketches: Bool, row_count: Size, entry_count: Size) -> Int {
  proved require row_count <= 2 * max_rows
  claim result == exact_bytes(table, has_sketches, row_count, entry_count)

  added = if has_sketches {
    entry_count * entry_bytes - table.size() * min(column_bytes + table.bytes_saved(), entry_bytes)
  } else {
    (entry_count - table.size()) * column_bytes
  }

  row_count * row_bytes + max(added, 0)
}

pub fn Forest.bytes(self, table: RuleTable) -> Int {
  bytes_for(table, @has_sketches, @row_count, @entry_count)
}

// What the forest's lists really hold.
pub spec fn Forest.held_bytes(self) -> Int {
  claim result
    <= 128 * @row_count
      + (if @has_sketches { 16 } else { 4 }) * @entry_count
      + 18 * @tree_count
      + 944

  8 * @scale.lanes.size + 2 * @picks.size + 8 * @points.size + 8 * @links.size + @entries.size
}

fn Forest.entry_size(self) -> Int {
  if @has_sketches { entry_bytes } else { column_bytes }
}

// Where a leaf's ranks are among the entries' bytes. They're its last column.
fn Forest.ranks_start(self, leaf: Link) -> Int {
  (leaf.at() + leaf.size()) * @entry_size() - leaf.size() * column_bytes
}

pub fn Forest.rank(self, leaf: Link, place: ProofOnly<Int>, entry: Size) -> Rank {
  proved require @is_leaf_at(leaf, place) and entry < leaf.size()
  claim result == @leaves[place].ranks[entry]

  @entries.load_le32(@ranks_start(leaf) + entry * column_bytes)
}

pub fn Forest.ranks(self, place: Place) -> List<Rank> {
  proved require place < @nodes.size and @nodes[place].cut is none
  claim result == @leaves[place].ranks

  proof link_agrees(self, place)
  leaf = @links[place]
  at: ProofOnly<Int> = proof_only(place)
  List.filled_by(leaf.size(), entry => @rank(leaf, at, entry))
}

pub spec fn Forest.is_leaf_at(self, leaf: Link, place: Int) -> Bool {
  0 <= place < @nodes.size
    and @nodes[place].cut is none
    and leaf == @links[place]
    and leaf.size() == @leaves[place].ranks.size
}

// Whether a block has a leaf's entries, from the first that's given.
pub spec fn is_block_of(block: Block, leaf: Leaf, first: Int) -> Bool {
  stride = 4 * leaf.ranks.size
  block.is_whole()
    and first >= 0
    and block.size == leaf.ranks.size - first
    and (every k in 0..min(block.size, block_size) { block.rank_at(k) == leaf.ranks[first + k] })
    and every digest: Digest {
      every k in 0..min(block.size, block_size) {
        if passes_sketch(digest, leaf.sketches, stride, first + k) { block.passes(digest, k) }
      }
    }
}

// Returns the block that starts at one of a leaf's entries, or past its end.
pub inline fn Forest.block(self, leaf: Link, place: ProofOnly<Int>, first: u32) -> Block {
  proved require @has_sketches and @is_leaf_at(leaf, place)
  proved require first < max(leaf.size(), (most_usual_blocks - 1) * block_size + 1)
  claim is_block_of(result, @leaves[place], first)

  proof leaf_is_stored(self, place)
  start = leaf.at() * entry_bytes + Int(first) * column_bytes
  stride = leaf.size() * column_bytes
  bytes = @entries[start..start + 3 * stride + block_size * column_bytes]
  block = Block { bytes, stride, size: i32.wrap(leaf.size() - first) }
  block
}

pub fn Forest.part_count(self, place: Place) -> Size {
  proved require place < @nodes.size and @nodes[place].cut is not none
  claim @nodes[place].cut is some(cut) and result == cut.points.size + 1

  proof points_agree(self, place)
  spec size = (@nodes[place].cut else never).points.size
  first = @links[place].at()
  var last = first
  while @points[last] < Int.max_value() {
    invariant first <= last <= first + size
    decreases first + size - last

    last += 1
  }

  last - first + 1
}

pub fn Forest.cut(self, place: Place) -> Cut {
  proved require place < @nodes.size and @nodes[place].cut is not none
  claim @nodes[place].cut == some(result)

  branch = @links[place]
  Cut { field: branch.field(), points: @points[branch.at()..][..@part_count(place) - 1] }
}

// Returns, for each place, the place of the cut that it's a part of.
pub fn Forest.parents(self) -> List<Place> {
  claim are_parents(result, @nodes, @tree_count)

  var parents = List.filled(@links.size, Size(0))
  for place, link in @links {
    invariant parents.size == @nodes.size and every child, node in @nodes {
      child < @tree_count or node.tree < 0 or node.parent >= place or parents[child] == node.parent
    }

    proof link_agrees(self, place)
    if link.is_branch() {
      parents[link.at()..link.at() + @part_count(place)].fill(place)
    }
  }

  parents
}

// Works out a place's cell from the cuts above it.
pub fn Forest.cell(self, place: Place, parents: [Place], field_count: FieldCount) -> List<Range> {
  proved require place < @nodes.size and @nodes[place].tree >= 0
  proved require are_parents(parents, @nodes, @tree_count) and field_count == @scale.field_count
  claim result == @nodes[place].cell

  proof shapes.node_is_in_shape(@nodes, @tree_count, field_count, place)
  var cell = List.filled(field_count, Range.any()), at = place
  while at >= @tree_count {
    invariant is_overlap(@nodes[place].cell, cell, @nodes[at].cell)
    decreases at

    proof shapes.node_has_parent(@nodes, @tree_count, field_count, at)
    proof points_agree(self, parents[at])
    branch = @links[parents[at]]
    edit range = cell[branch.field()]
    if at > branch.at() { range.low = max(range.low, @points[at - 1] + 1) }
    range.high = min(range.high, @points[at])
    at = parents[at]
  }

  cell
}

// Compares the value with all of a cut's points at once, and returns the link to its part. Given
// the link whose word is 0, it takes a step that goes nowhere, by the roots' row.
pub inline fn Forest.child_for(self, branch: Link, place: ProofOnly<Int>, value: Int) -> Link {
  proved require 0 <= place < @nodes.size and @nodes[place].tree >= 0
  proved require if @nodes[place].cut is some(cut) {
    branch == @links[place] and cut.points.size < max_parts
  } else {
    branch.word == 0
  }

  claim if @nodes[place].cut is some(cut) {
    @links.get(@nodes[place].first_child + cut.part_holding(value)) == some(result)
  }

  proof points_agree(self, place)
  @links[branch.at() + points_below(@points[branch.at()..branch.at() + max_parts], value)]
}

// Counts up to the first point that the value isn't above.
inline fn points_below(points: [Int], value: Int) -> Size {
  require points.size == max_parts
  claim result <= max_parts and every k in 0..result { points[k] < value }
  claim result == max_parts or value <= points[result]

  lower = masks.bitmask_x16(k => value > points[k])
  upper = masks.bitmask_x16(k => value > points[16 + k])
  passed = u32(lower) | (u32(upper) << 16)
  (~passed).trailing_zeros()
}

pub fn Forest.put_leaf(edit self, table: RuleTable, place: Place, cell: [Range], ranks: [Rank]) {
  proved require @is_vacant(place) and cell == @nodes[place].cell
  proved require @scale.field_count == table.field_count and is_listing(table.rules, cell, ranks)
  proved require ranks.size <= max_rules and @entry_count + ranks.size < 1 << 32
  claim @entry_count == old @entry_count + ranks.size and @leaves[place].ranks == ranks
  claim if @has_sketches {
    are_sketches(@leaves[place].sketches, @scale, table.rules, cell, ranks)
  }

  claim @leaves == (old @leaves).with_item_at(place, @leaves[place])

  if ranks.is_empty() { return }

  proof link_agrees(self, place)
  spec (links, entries) = (@links, @entries)
  start = @entry_count * @entry_size()
  ranks_start = start + if @has_sketches { ranks.size * sketch_bytes } else { 0 }
  @entries.grow_by(ranks.size * @entry_size(), 0)
  if @has_sketches {
    write_sketches(@scale, table, cell, ranks, edit @entries[start..ranks_start])
  }

  spec leaf = Leaf { ranks, sketches: @entries[start..ranks_start] }
  write_ranks(ranks, edit @entries, ranks_start)
  @links[place] = Link.leaf(@entry_count, ranks.size)
  proof stored_with_leaf(
    links,
    entries,
    @entries,
    @has_sketches,
    @entry_count,
    @leaves,
    place,
    @links[place],
    leaf,
  )
  @entry_count += ranks.size
  @leaves = proof_only(@leaves.with_item_at(place, leaf))
}

fn write_ranks(ranks: [Rank], edit entries: [u8], start: Int) {
  proved require 0 <= start <= entries.size - 4 * ranks.size
  claim has_ranks(entries, start, ranks)
    and every at in 0..start { entries[at] == (old entries)[at] }

  for entry, rank in ranks { entries.store_le32(start + entry * column_bytes, rank) }
}

// Adds a branch whose children are all empty, and returns the place of the first. A root that's a
// grid has a pick.
pub fn Forest.put_branch(edit self, place: Place, cut: Cut, pick: u8?) -> Place {
  proved require @is_vacant(place) and cut.divides(@nodes[place].cell)
  proved require if pick is some(byte) {
    place < @tree_count and @scale.is_grid(byte, cut)
  } else {
    cut.points.size < max_parts
  }

  proved require @row_count + rows_for(cut) + (if pick is none { 0 } else { rows_per_grid })
    <= max_rows
  claim result == old @nodes.size and is_split(@nodes, old @nodes, place, cut)
  claim every other, leaf in @leaves {
    if other < result { leaf == (old @leaves)[other] } else { leaf.is_empty() }
  }

  claim @row_count == old @row_count + rows_for(cut) + if pick is none { 0 } else { rows_per_grid }

  proof link_agrees(self, place)
  spec (links, points, picks) = (@links, @points, @picks)
  first = @links.size
  rows = rows_for(cut)
  spec nodes = shapes.split(@nodes, place, cut, rows * parts_per_row)
  spec leaves = @leaves + range_list(0, rows * parts_per_row).map(_ => Leaf {})
  @links[place] = Link.branch(first, cut.field)
  @links.grow_by(rows * parts_per_row, empty_leaf)
  @points.grow_by(rows * parts_per_row, Int.max_value())
  @points[first..first + cut.points.size].copy_from(cut.points)
  @row_count += rows
  if pick is not none {
    @picks[place] = pick
    @row_count += rows_per_grid
  }

  proof shapes.split_keeps_trees(nodes, @nodes, @tree_count, @scale.field_count, place, cut)
  proof linked_with_branch(links, @links, points, @points, @nodes, nodes, place, cut)
  proof picked_with_branch(picks, @picks, @scale, @nodes, nodes, place, cut, pick)
  @nodes = proof_only(nodes)
  @leaves = proof_only(leaves)
  first
}

// Adds a step to each rank from the first that's given. That has to keep them in order.
pub simd fn Forest.renumber(edit self, first: Rank, step: Int) {
  claim every place, leaf in @leaves { is_renumbered(leaf, (old @leaves)[place], first, step) }

  spec var leaves = @leaves
  size = @entry_size()
  for place, link in @links {
    invariant @entries.size == old @entries.size and leaves.size == @leaves.size
    invariant are_stored(@links, @entries, @has_sketches, @entry_count, leaves)
    invariant every done in 0..place { is_renumbered(leaves[done], @leaves[done], first, step) }
    invariant every later in place..leaves.size { leaves[later] == @leaves[later] }

    prove is_stored(link, @entries, @has_sketches, @entry_count, leaves[place])
    if link.is_branch() { continue }
    spec before = @entries
    spec leaf = Leaf {
      ..leaves[place],
      ranks: leaves[place].ranks.map(rank => renumbered(rank, first, step)),
    }

    start = (link.at() + link.size()) * size - link.size() * column_bytes
    renumber_leaf(edit @entries, start, link.size(), first, step)
    proof stored_with_ranks(
      @links, before, @entries, @has_sketches, @entry_count, leaves, place, leaf, start,
    )
    spec leaves = leaves.with_item_at(place, leaf)
  }

  @leaves = proof_only(leaves)
}

// Goes a block at a time, and leaves alone what's past the end of the leaf.
inline fn renumber_leaf(edit entries: [u8], start: Int, size: Size, first: Rank, step: Int) {
  proved require 0 <= start <= entries.size - 4 * (size + block_size) and size < 1 << 31
  claim every at in 0..entries.size {
    start <= at < start + 4 * size or entries[at] == (old entries)[at]
  }

  claim every k in 0..size {
    entries.load_le32(start + 4 * k)
      == renumbered((old entries).load_le32(start + 4 * k), first, step)
  }

  var done = 0
  while done < size {
    from = start + done * column_bytes
    renumber_block(
      edit entries[from..from + block_size * column_bytes],
      i32.wrap(size - done),
      first,
      step,
    )

    done += block_size
  }
}

inline fn renumber_block(edit bytes: [u8], size: i32, first: Rank, step: Int) {
  require bytes.size == block_size * column_bytes
  claim every at in 0..bytes.size { at < 4 * size or bytes[at] == (old bytes)[at] }
  claim every k in 0..min(size, block_size) {
    bytes.load_le32(4 * k) == renumbered((old bytes).load_le32(4 * k), first, step)
  }

  var ranks = [u32(0); block_size]
  for k in 0..block_size { ranks[k] = bytes.load_le32(4 * k) }
  for k in 0..block_size {
    ranks[k] +%= if (ranks[k] >= first) & (i32(k) < size) { u32.wrap(step) } else { 0 }
  }

  for k in 0..block_size {
    invariant every done in 0..k { bytes.load_le32(4 * done) == ranks[done] }

    bytes.store_le32(4 * k, ranks[k])
  }
}

// Empties some leaves, and closes the gaps that their entries leave.
pub fn Forest.clear_leaves(edit self, places: [Place]) {
  proved require every place in places { place < @nodes.size and @nodes[place].cut is none }
  claim every place, leaf in @leaves {
    if places.has(place) { leaf.is_empty() } else { leaf == (old @leaves)[place] }
  }

  claim if are_distinct(places) {
    @entry_count == old @entry_count - places.sum(place => size_at(old @leaves, place))
  }

  prove places.sum(place => length_at(@links, place))
    == places.sum(place => size_at(@leaves, place))

  spec (links, entries) = (@links, @entries)
  spec leaves = range_list(0, @links.size)
    .map(place => if places.has(place) { Leaf {} } else { @leaves[place] })
  size = @entry_size()
  gaps = unlink(edit @links, places, proof_only(@entry_count))
  distances = close_gaps(edit @entries, gaps, size, @entry_count)
  spec kept = @links
  move_leaves(edit @links, gaps, distances, proof_only(@entry_count))
  spec closed = @entries
  spec count = @entry_count
  @entry_count -= distances[gaps.size]
  @entries.truncate(@entry_count * size + spare_bytes)
  proof stored_after_moves(
    kept, @links, entries, closed, @entries, @has_sketches, count, leaves, gaps, distances,
  )
  proof linked_alike(links, @links, @points, @nodes)
  @leaves = proof_only(leaves)
}

// Empties the links at some places, and returns those that had entries, in the order of these.
fn unlink(edit links: [Link], places: [Place], entry_count: ProofOnly<Int>) -> List<Link> {
  proved require are_apart(links)
    and every place in places { place < links.size and not links[place].is_branch() }
  proved require every link in links { link.is_within(entry_count) }
  claim every place, link in links {
    link == if places.has(place) { empty_leaf } else { (old links)[place] }
  }

  claim are_gaps(result, entry_count) and are_apart(links) and are_clear_of(links, result)
  claim total_length(links) + total_length(result) == total_length(old links)
  claim if are_distinct(places) {
    total_length(result) == places.sum(place => length_at(old links, place))
  }

  var gaps = List<Link>()
  for done, place in places {
    invariant every other, link in links {
      link == if places[..done].has(other) { empty_leaf } else { (old links)[other] }
    }

    invariant every gap in gaps { gap.length() > 0 and gap.is_within(entry_count) }
    invariant are_apart(links) and are_apart(gaps) and are_clear_of(links, gaps)
    invariant total_length(links) + total_length(gaps) == total_length(old links)
    invariant if are_distinct(places) {
      total_length(gaps) == places[..done].sum(each => length_at(old links, each))
    }

    if links[place] != empty_leaf { gaps.push(links[place]) }
    links[place] = empty_leaf
  }

  gaps.sort_by_int(gap => gap.at())
  gaps
}

// Moves the entries that follow each gap. Returns how far an entry has moved, by the number of gaps
// before it.
fn close_gaps(edit entries: [u8], gaps: [Link], entry_size: Int, entry_count: Size) -> List<Int> {
  spec has_sketches = entry_size == entry_bytes
  proved require entry_size == column_bytes or has_sketches
  proved require are_gaps(gaps, entry_count) and entries.size >= offset(has_sketches, entry_count)
  claim are_distances(result, gaps) and result[gaps.size] == total_length(gaps)
  claim every run in 0..result.size {
    is_run_moved(old entries, entries, has_sketches, entry_count, gaps, result, run)
  }

  var distances: List<Int> = [0]
  for number, gap in gaps {
    spec done = offset(has_sketches, run_end(gaps, entry_count, number))

    invariant are_distances(distances, gaps[..number])
      and distances[number] == total_length(gaps[..number])
    invariant every run in 0..number + 1 {
      run_end(gaps, entry_count, run) - distances[run]
        <= run_end(gaps, entry_count, number) - distances[number]
    }

    invariant every at in done..entries.size { entries[at] == (old entries)[at] }

    start = gap.at() + gap.size()
    end = if number + 1 < gaps.size { gaps[number + 1].at() } else { entry_count }
    distance = distances[number] + gap.size()
    entries.copy_items(
      start * entry_size,
      (start - distance) * entry_size,
      (end - start) * entry_size,
    )
    distances.push(distance)
  }

  distances
}

fn move_leaves(edit links: [Link], gaps: [Link], distances: [Int], entry_count: ProofOnly<Int>) {
  proved require are_gaps(gaps, entry_count)
    and are_distances(distances, gaps)
    and are_clear_of(links, gaps)
  proved require every link in links { link.is_within(entry_count) }
  claim every place, link in links { is_moved(link, (old links)[place], gaps, distances) }

  starts = gaps.map(gap => gap.at())
  for place, edit link in links {
    invariant every done in 0..place { is_moved(links[done], (old links)[done], gaps, distances) }

    if link.is_branch() or link == empty_leaf { continue }
    run = count_below(starts, link.at())
    proof leaf_is_in_run(link, gaps, distances, entry_count)
    prove run == run_of(link, gaps)
    link = Link.leaf(link.at() - distances[run], link.size())
  }
}

// Gives back the room that the lists reserved as they grew, which the budget doesn't allow for.
pub fn Forest.trim(edit self) {
  @points.shrink_to_fit()
  @links.shrink_to_fit()
  @entries.shrink_to_fit()
}

pub fn Forest.has_cuts(self) -> Bool { @row_count > 0 }

pub fn Forest.longest_leaf(self) -> Int {
  var longest = 0
  for link in @links {
    if not link.is_branch() { longest = max(longest, link.size()) }
  }

  longest
}

// The claims on the budget are written in terms of this definition, which is never compiled.
pub spec fn exact_bytes(
  table: RuleTable,
  has_sketches: Bool,
  row_count: Int,
  entry_count: Int,
) -> Int {
  free = 4 * table.size()
    + if has_sketches { table.size() * min(table.bytes_saved(), 12) } else { 0 }
  128 * row_count + max((if has_sketches { 16 * entry_count } else { 4 * entry_count }) - free, 0)
}
