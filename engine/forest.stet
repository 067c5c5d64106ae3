// Trees of cuts, laid out in flat lists.
import masks
import ./cuts { Cut, count_below, max_parts }
import ./digests { Scale }
import ./rules { Range, Rank, RuleTable }
import ./sketches { Block, block_size, column_bytes, entry_bytes, sketch_bytes, write_sketches }

// Refers to a leaf by its size and its first entry, or to a cut by its field and its first row.
// It's one word, whose top bit is set for a cut, so that a search can choose between two without a
// jump, and tell a short leaf from anything else by one test.
pub data Link { word: u64 }

pub const empty_leaf = Link.leaf(0, 0)

const branch_bit: u64 = 1 << 63

fn Link.branch(row: Size, field: Size) -> Link {
  Link { word: branch_bit | u64(field << 32) | u32(row) }
}

pub fn Link.leaf(entry: Size, size: Size) -> Link { Link { word: u64(size << 32) | u32(entry) } }

pub fn Link.is_branch(self) -> Bool { Int.wrap(@word) < 0 }

pub fn Link.at(self) -> Int { u32.wrap(@word) }

pub fn Link.field(self) -> Int { Int((@word & ~branch_bit) >> 32) }

pub fn Link.size(self) -> Int { Int(@word >> 32) }

// A cut takes a row for every eight of its parts. A row has a point and a link for each.
const parts_per_row = 8
const most_rows = max_parts / parts_per_row

type Row = [Int; parts_per_row]

pub const row_bytes = 128

// A step reads as many rows as the widest cut has, so these follow the last cut's.
const spare_rows = [[Int.max_value(); parts_per_row]; most_rows - 1]

// A search may read this many blocks from the start of any leaf, so these follow the last leaf.
pub const most_usual_blocks = 4
const spare_bytes = most_usual_blocks * block_size * column_bytes

pub fn rows_for(cut: Cut) -> Size { cut.part_count().ceil_div(parts_per_row) }

// A grid's table of 256 bytes is paid for as this many rows.
pub const rows_per_grid = 2

// Where a link is kept.
pub type Place = root(Size) | child(Size)

// A leaf has an entry for each of its rules, in rising order of rank.
pub type Forest {
  pub readonly scale: Scale,
  // If the budget has no room for sketches, an entry is just a rank.
  pub readonly has_sketches: Bool,
  pub readonly roots: List<Link>,
  // For each root that's a grid, the byte of the digest that says which part an input is in.
  pub readonly picks: List<u8?>,
  pub readonly row_count: Size = 0,
  points: List<Row>,
  pub readonly children: List<Link> = [],
  pub readonly entry_count: Size = 0,
  entries: List<u8>,
}

pub fn Forest.new(tree_count: Size, take scale: Scale, has_sketches: Bool) -> Forest {
  Forest {
    scale,
    has_sketches,
    roots: List.filled(tree_count, empty_leaf),
    picks: List<u8?>.filled(tree_count, none),
    points: spare_rows,
    entries: List.filled(spare_bytes, u8(0)),
  }
}

// The budget covers what the trees add to a plain list of the rules. That list needs a rank for
// each rule too, which is what lets any rules fit any budget. A rule's first sketch is free only as
// far as packing its ranges has made room for it.
pub fn bytes_for(table: RuleTable, has_sketches: Bool, row_count: Size, entry_count: Size) -> Int {
  claim result == exact_bytes(table, has_sketches, row_count, entry_count)

  added = if has_sketches {
    entry_count * entry_bytes - table.size() * min(column_bytes + table.bytes_saved(), entry_bytes)
  } else {
    (entry_count - table.size()) * column_bytes
  }

  row_count * row_bytes + max(added, 0)
}

pub fn Forest.bytes(self, table: RuleTable) -> Int {
  bytes_for(table, @has_sketches, @row_count, @entry_count)
}

fn Forest.entry_size(self) -> Int {
  if @has_sketches { entry_bytes } else { column_bytes }
}

// Where a leaf's ranks are among the entries' bytes. They're its last column.
fn Forest.ranks_start(self, leaf: Link) -> Int {
  (leaf.at() + leaf.size()) * @entry_size() - leaf.size() * column_bytes
}

pub fn Forest.rank(self, leaf: Link, entry: Size) -> Rank {
  @entries.load_le32(@ranks_start(leaf) + entry * column_bytes)
}

pub fn Forest.ranks(self, leaf: Link) -> List<Rank> {
  List.filled_by(leaf.size(), entry => @rank(leaf, entry))
}

// Returns the block that starts at one of a leaf's entries, or past its end. The forest has to have
// sketches.
pub inline fn Forest.block(self, leaf: Link, first: u32) -> Block {
  start = leaf.at() * entry_bytes + Int(first) * column_bytes
  stride = leaf.size() * column_bytes
  bytes = @entries[start..start + 3 * stride + block_size * column_bytes]
  Block { bytes, stride, size: i32.wrap(leaf.size() - first) }
}

pub fn Forest.cut(self, branch: Link) -> Cut {
  var cut = Cut { field: branch.field() }
  for row in @points[branch.at()..] {
    for point in row {
      if point == Int.max_value() { return cut }
      cut.points.push(point)
    }
  }

  panic("a cut's last part has the largest Int as its point")
}

pub fn Link.first_child(self) -> Size { @at() * parts_per_row }

pub fn Link.place_of(self, part: Size) -> Place { :child(@first_child() + part) }

// Compares the value with all of a cut's points at once, and returns the link to its part.
pub inline fn Forest.child_for(self, branch: Link, value: Int) -> Link {
  rows = @points[branch.at()..branch.at() + most_rows]
  lower = masks.bitmask_x16(k => value > rows[k / 8][k % 8])
  upper = masks.bitmask_x16(k => value > rows[2 + k / 8][k % 8])
  passed = u32(lower) | (u32(upper) << 16)
  @children[branch.first_child() + (~passed).trailing_zeros()]
}

pub fn Forest.children_of(self, branch: Link) -> [Link] {
  var rows = 1
  while @points[branch.at() + rows - 1][parts_per_row - 1] < Int.max_value() { rows += 1 }
  @children[branch.first_child()..][..rows * parts_per_row]
}

pub fn Forest.link_at(self, place: Place) -> Link {
  match place {
    :root(tree) => @roots[tree]
    :child(at) => @children[at]
  }
}

fn Forest.set_link(edit self, place: Place, link: Link) {
  match place {
    :root(tree) => @roots[tree] = link
    :child(at) => @children[at] = link
  }
}

pub fn Forest.put_leaf(edit self, table: RuleTable, place: Place, cell: [Range], ranks: [Rank]) {
  @set_link(place, if ranks.is_empty() { empty_leaf } else { Link.leaf(@entry_count, ranks.size) })
  @entries.grow_by(ranks.size * @entry_size(), 0)
  start = @entry_count * @entry_size()
  if @has_sketches {
    write_sketches(
      @scale,
      table,
      cell,
      ranks,
      edit @entries[start..start + ranks.size * sketch_bytes],
    )
  }

  ranks_start = start + ranks.size * (@entry_size() - column_bytes)
  for entry, rank in ranks {
    @entries.store_le32(ranks_start + entry * column_bytes, rank)
  }

  @entry_count += ranks.size
}

// Adds a branch whose children are all empty.
pub fn Forest.put_branch(edit self, place: Place, cut: Cut) -> Link {
  first_row = @points.size - spare_rows.size
  branch = Link.branch(first_row, cut.field)
  @set_link(place, branch)
  rows = rows_for(cut)
  @points.grow_by(rows, spare_rows[0])
  for part, point in cut.points {
    @points[first_row + part / parts_per_row][part % parts_per_row] = point
  }

  @children.grow_by(rows * parts_per_row, empty_leaf)
  @row_count += rows
  branch
}

// Records that a tree's root is a grid.
pub fn Forest.mark_grid(edit self, tree: Size, pick: u8) {
  @picks[tree] = pick
  @row_count += rows_per_grid
}

// Adds a step to each rank from the first that's given. That has to keep them in order.
pub simd fn Forest.renumber(edit self, first: Rank, step: Int) {
  for at in 0..@roots.size + @children.size {
    link = if at < @roots.size { @roots[at] } else { @children[at - @roots.size] }
    if link.is_branch() { continue }
    start = @ranks_start(link)
    renumber_leaf(edit @entries[start..], link.size(), first, step)
  }
}

// Goes a block at a time, and leaves alone what's past the end of the leaf.
inline fn renumber_leaf(edit entries: [u8], size: Size, first: Rank, step: Int) {
  for done in 0..size by block_size {
    edit bytes = entries[done * column_bytes..][..block_size * column_bytes]
    left = i32.wrap(size - done)
    var ranks = [u32(0); block_size]
    for k in 0..block_size { ranks[k] = bytes.load_le32(4 * k) }
    for k in 0..block_size {
      ranks[k] +%= if (ranks[k] >= first) & (i32(k) < left) { u32.wrap(step) } else { 0 }
    }

    for k in 0..block_size { bytes.store_le32(4 * k, ranks[k]) }
  }
}

// Empties some leaves, and closes the gaps that their entries leave.
pub fn Forest.clear_leaves(edit self, places: [Place]) {
  var gaps = List<Link>()
  for place in places {
    if @link_at(place) != empty_leaf { gaps.push(@link_at(place)) }
    @set_link(place, empty_leaf)
  }

  gaps.sort_by_int(gap => gap.at())
  starts = gaps.map(gap => gap.at())

  // How far an entry moves, by the number of gaps before it.
  var distances: List<Int> = [0]
  for number, gap in gaps {
    start = gap.at() + gap.size()
    end = starts.get(number + 1) else @entry_count
    distance = distances[number] + gap.size()
    @entries.copy_items(
      start * @entry_size(),
      (start - distance) * @entry_size(),
      (end - start) * @entry_size(),
    )
    distances.push(distance)
  }

  move_leaves(edit @roots, starts, distances)
  move_leaves(edit @children, starts, distances)
  @entry_count -= distances[gaps.size]
  @entries.truncate(@entry_count * @entry_size() + spare_bytes)
}

fn move_leaves(edit links: [Link], starts: [Int], distances: [Int]) {
  for edit link in links {
    if link.is_branch() or link == empty_leaf { continue }
    link = Link.leaf(link.at() - distances[count_below(starts, link.at())], link.size())
  }
}

// Gives back the room that the lists reserved as they grew, which the budget doesn't allow for.
pub fn Forest.trim(edit self) {
  @points.shrink_to_fit()
  @children.shrink_to_fit()
  @entries.shrink_to_fit()
}

pub fn Forest.longest_leaf(self) -> Int { max(longest_among(@roots), longest_among(@children)) }

fn longest_among(links: [Link]) -> Int {
  var longest = 0
  for link in links {
    if not link.is_branch() { longest = max(longest, link.size()) }
  }

  longest
}

// The claims on the budget are written in terms of this definition, which is never compiled.
pub spec fn exact_bytes(
  table: RuleTable,
  has_sketches: Bool,
  row_count: Int,
  entry_count: Int,
) -> Int {
  free = 4 * table.size()
    + if has_sketches { table.size() * min(table.bytes_saved(), 12) } else { 0 }
  128 * row_count + max((if has_sketches { 16 * entry_count } else { 4 * entry_count }) - free, 0)
}
