// Trees of cuts, laid out in flat lists.
import masks
import ./cuts { Cut, count_below, max_parts }
import ./digests { Scale }
import ./rules { Range, Rank, RuleTable }
import ./sketches { Block, block_size, column_bytes, entry_bytes, sketch_bytes, write_sketches }

// Refers to a leaf by its size and its first entry, or to a cut by its field and its first child.
// It's one word, whose top bit is set for a cut, so that a search can choose between two without a
// jump, and tell a short leaf from anything else by one test.
pub data Link { word: u64 }

pub const empty_leaf = Link.leaf(0, 0)

const branch_bit: u64 = 1 << 63

fn Link.branch(first_child: Place, field: Size) -> Link {
  Link { word: branch_bit | u64(field << 32) | u32(first_child) }
}

pub fn Link.leaf(entry: Size, size: Size) -> Link { Link { word: u64(size << 32) | u32(entry) } }

pub fn Link.is_branch(self) -> Bool { Int.wrap(@word) < 0 }

pub fn Link.at(self) -> Int { u32.wrap(@word) }

pub fn Link.field(self) -> Int { Int((@word & ~branch_bit) >> 32) }

pub fn Link.size(self) -> Int { Int(@word >> 32) }

// A cut takes a row for every eight of its parts. A row has a point and a link for each.
const parts_per_row = 8
pub const row_bytes = 128

// A step reads as many points as the widest cut has, so these follow the last cut's.
const spare_points = max_parts - parts_per_row

// A search may read this many blocks from the start of any leaf, so these follow the last leaf.
pub const most_usual_blocks = 4
const spare_bytes = most_usual_blocks * block_size * column_bytes

pub fn rows_for(cut: Cut) -> Size { cut.part_count().ceil_div(parts_per_row) }

// A grid's table of 256 bytes is paid for as this many rows.
pub const rows_per_grid = 2

// Where a link is kept. The first places have the trees' roots, in rows of their own, and a cut's
// parts have places that are side by side.
pub type Place = Size

// A leaf has an entry for each of its rules, in rising order of rank.
pub type Forest {
  pub readonly scale: Scale,
  // If the budget has no room for sketches, an entry is just a rank.
  pub readonly has_sketches: Bool,
  pub readonly tree_count: Size,
  // For each root that's a grid, the byte of the digest that says which part an input is in.
  pub readonly picks: List<u8?>,
  pub readonly row_count: Size = 0,
  // For each place, the last value of its part. That's the largest Int for a cut's last part.
  points: List<Int>,
  pub readonly links: List<Link>,
  pub readonly entry_count: Size = 0,
  entries: List<u8>,
}

pub fn Forest.new(tree_count: Size, take scale: Scale, has_sketches: Bool) -> Forest {
  root_places = tree_count.round_up(parts_per_row)
  Forest {
    scale,
    has_sketches,
    tree_count,
    picks: List<u8?>.filled(tree_count, none),
    points: List.filled(root_places + spare_points, Int.max_value()),
    links: List.filled(root_places, empty_leaf),
    entries: List.filled(spare_bytes, u8(0)),
  }
}

// The budget covers what the trees add to a plain list of the rules. That list needs a rank for
// each rule too, which is what lets any rules fit any budget. A rule's first sketch is free only as
// far as packing its ranges has made room for it.
pub fn bytes_for(table: RuleTable, has_sketches: Bool, row_count: Size, entry_count: Size) -> Int {
  claim result == exact_bytes(table, has_sketches, row_count, entry_count)

  added = if has_sketches {
    entry_count * entry_bytes - table.size() * min(column_bytes + table.bytes_saved(), entry_bytes)
  } else {
    (entry_count - table.size()) * column_bytes
  }

  row_count * row_bytes + max(added, 0)
}

pub fn Forest.bytes(self, table: RuleTable) -> Int {
  bytes_for(table, @has_sketches, @row_count, @entry_count)
}

fn Forest.entry_size(self) -> Int {
  if @has_sketches { entry_bytes } else { column_bytes }
}

// Where a leaf's ranks are among the entries' bytes. They're its last column.
fn Forest.ranks_start(self, leaf: Link) -> Int {
  (leaf.at() + leaf.size()) * @entry_size() - leaf.size() * column_bytes
}

pub fn Forest.rank(self, leaf: Link, entry: Size) -> Rank {
  @entries.load_le32(@ranks_start(leaf) + entry * column_bytes)
}

pub fn Forest.ranks(self, leaf: Link) -> List<Rank> {
  List.filled_by(leaf.size(), entry => @rank(leaf, entry))
}

// Returns the block that starts at one of a leaf's entries, or past its end. The forest has to have
// sketches.
pub inline fn Forest.block(self, leaf: Link, first: u32) -> Block {
  start = leaf.at() * entry_bytes + Int(first) * column_bytes
  stride = leaf.size() * column_bytes
  bytes = @entries[start..start + 3 * stride + block_size * column_bytes]
  Block { bytes, stride, size: i32.wrap(leaf.size() - first) }
}

pub fn Forest.part_count(self, branch: Link) -> Size {
  var count = 1
  while @points[branch.at() + count - 1] < Int.max_value() { count += 1 }
  count
}

pub fn Forest.cut(self, branch: Link) -> Cut {
  Cut { field: branch.field(), points: @points[branch.at()..][..@part_count(branch) - 1] }
}

// Compares the value with all of a cut's points at once, and returns the link to its part.
pub inline fn Forest.child_for(self, branch: Link, value: Int) -> Link {
  points = @points[branch.at()..branch.at() + max_parts]
  lower = masks.bitmask_x16(k => value > points[k])
  upper = masks.bitmask_x16(k => value > points[16 + k])
  passed = u32(lower) | (u32(upper) << 16)
  @links[branch.at() + (~passed).trailing_zeros()]
}

pub fn Forest.put_leaf(edit self, table: RuleTable, place: Place, cell: [Range], ranks: [Rank]) {
  if ranks.is_empty() { return }

  @links[place] = Link.leaf(@entry_count, ranks.size)
  @entries.grow_by(ranks.size * @entry_size(), 0)
  start = @entry_count * @entry_size()
  if @has_sketches {
    write_sketches(
      @scale,
      table,
      cell,
      ranks,
      edit @entries[start..start + ranks.size * sketch_bytes],
    )
  }

  ranks_start = start + ranks.size * (@entry_size() - column_bytes)
  for entry, rank in ranks {
    @entries.store_le32(ranks_start + entry * column_bytes, rank)
  }

  @entry_count += ranks.size
}

// Adds a branch whose children are all empty, and returns the place of the first. A root that's a
// grid has a pick.
pub fn Forest.put_branch(edit self, place: Place, cut: Cut, pick: u8?) -> Place {
  first = @links.size
  rows = rows_for(cut)
  @links[place] = Link.branch(first, cut.field)
  @links.grow_by(rows * parts_per_row, empty_leaf)
  @points.grow_by(rows * parts_per_row, Int.max_value())
  @points[first..first + cut.points.size].copy_from(cut.points)
  @row_count += rows
  if pick is not none {
    @picks[place] = pick
    @row_count += rows_per_grid
  }

  first
}

// Adds a step to each rank from the first that's given. That has to keep them in order.
pub simd fn Forest.renumber(edit self, first: Rank, step: Int) {
  for link in @links {
    if link.is_branch() { continue }
    start = @ranks_start(link)
    renumber_leaf(edit @entries[start..], link.size(), first, step)
  }
}

// Goes a block at a time, and leaves alone what's past the end of the leaf.
inline fn renumber_leaf(edit entries: [u8], size: Size, first: Rank, step: Int) {
  for done in 0..size by block_size {
    edit bytes = entries[done * column_bytes..][..block_size * column_bytes]
    left = i32.wrap(size - done)
    var ranks = [u32(0); block_size]
    for k in 0..block_size { ranks[k] = bytes.load_le32(4 * k) }
    for k in 0..block_size {
      ranks[k] +%= if (ranks[k] >= first) & (i32(k) < left) { u32.wrap(step) } else { 0 }
    }

    for k in 0..block_size { bytes.store_le32(4 * k, ranks[k]) }
  }
}

// Empties some leaves, and closes the gaps that their entries leave.
pub fn Forest.clear_leaves(edit self, places: [Place]) {
  var gaps = List<Link>()
  for place in places {
    if @links[place] != empty_leaf { gaps.push(@links[place]) }
    @links[place] = empty_leaf
  }

  gaps.sort_by_int(gap => gap.at())
  starts = gaps.map(gap => gap.at())

  // How far an entry moves, by the number of gaps before it.
  var distances: List<Int> = [0]
  for number, gap in gaps {
    start = gap.at() + gap.size()
    end = starts.get(number + 1) else @entry_count
    distance = distances[number] + gap.size()
    @entries.copy_items(
      start * @entry_size(),
      (start - distance) * @entry_size(),
      (end - start) * @entry_size(),
    )
    distances.push(distance)
  }

  move_leaves(edit @links, starts, distances)
  @entry_count -= distances[gaps.size]
  @entries.truncate(@entry_count * @entry_size() + spare_bytes)
}

fn move_leaves(edit links: [Link], starts: [Int], distances: [Int]) {
  for edit link in links {
    if link.is_branch() or link == empty_leaf { continue }
    link = Link.leaf(link.at() - distances[count_below(starts, link.at())], link.size())
  }
}

// Gives back the room that the lists reserved as they grew, which the budget doesn't allow for.
pub fn Forest.trim(edit self) {
  @points.shrink_to_fit()
  @links.shrink_to_fit()
  @entries.shrink_to_fit()
}

pub fn Forest.longest_leaf(self) -> Int {
  var longest = 0
  for link in @links {
    if not link.is_branch() { longest = max(longest, link.size()) }
  }

  longest
}

// The claims on the budget are written in terms of this definition, which is never compiled.
pub spec fn exact_bytes(
  table: RuleTable,
  has_sketches: Bool,
  row_count: Int,
  entry_count: Int,
) -> Int {
  free = 4 * table.size()
    + if has_sketches { table.size() * min(table.bytes_saved(), 12) } else { 0 }
  128 * row_count + max((if has_sketches { 16 * entry_count } else { 4 * entry_count }) - free, 0)
}
