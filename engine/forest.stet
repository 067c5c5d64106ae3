// Trees of cuts, laid out in flat lists.
import masks
import ./cuts { Cut, max_parts }
import ./rules { Range, Rank, RuleTable }
import ./sketches { Block, Digest, Grid, Scale, block_size, probes_per_sketch, sketch_bytes }

// Refers to a cut by its field and its first row, or to a leaf by its size and its first entry.
// It's one word, which is negative for a leaf, so that a search can choose between two without a
// jump.
pub data Link { word: Int }

pub const empty_leaf = Link.leaf(0, 0)

fn Link.branch(row: Size, field: Size) -> Link { Link { word: (field << 32) | u32(row) } }

fn Link.leaf(entry: Size, size: Size) -> Link {
  Link { word: Int.min_value() | (size << 32) | u32(entry) }
}

pub fn Link.is_branch(self) -> Bool { @word >= 0 }

pub fn Link.at(self) -> Int { @word & 0xffff_ffff }

pub fn Link.field(self) -> Int { @word >> 32 }

pub fn Link.size(self) -> Int { (@word >> 32) & 0x7fff_ffff }

// A cut takes a row for every eight of its parts. A row has a point and a link for each.
const parts_per_row = 8
const most_rows = max_parts / parts_per_row

type Row = [Int; parts_per_row]

pub const row_bytes = 128
pub const entry_bytes = 4 + sketch_bytes

// A step reads as many rows as the widest cut has, so these follow the last cut's.
const spare_rows = [[Int.max_value(); parts_per_row]; most_rows - 1]

// A search may read this many blocks from the start of any leaf, so these follow the last leaf.
pub const most_usual_blocks = 4
const spare_entries = most_usual_blocks * block_size
const spare_bytes = spare_entries * probes_per_sketch

pub fn rows_for(cut: Cut) -> Size { cut.part_count().ceil_div(parts_per_row) }

// The first step into a tree whose root is a grid. Its table is paid for as two rows.
pub data Shortcut { tree: u32, pick: u8, table: u32, first_child: u32 }

pub const rows_per_shortcut = 2

// Where a link is kept.
pub type Place = root(Size) | child(Size)

// A leaf lists the ranks of its rules in rising order, and has a sketch of each.
pub type Forest {
  pub readonly roots: List<Link>,
  pub readonly row_count: Size = 0,
  points: List<Row>,
  children: List<Link> = [],
  pub readonly entry_count: Size = 0,
  entries: List<Rank>,
  sketches: List<u8>,
  pub readonly scale: Scale,
  pub readonly shortcuts: List<Shortcut> = [],
  parts_by_byte: List<[u8; 256]> = [],
}

pub fn Forest.new(tree_count: Size, take scale: Scale) -> Forest {
  Forest {
    roots: List.filled(tree_count, empty_leaf),
    points: spare_rows,
    entries: List.filled(spare_entries, u32(0)),
    sketches: List.filled(spare_bytes, u8(0)),
    scale,
  }
}

// Each rule's first entry is free, since a plain list needs one too. That's what lets any rules fit
// any budget.
pub fn bytes_for(row_count: Size, entry_count: Size, rule_count: Size) -> Int {
  claim result == exact_bytes(row_count, entry_count, rule_count)

  row_count * row_bytes + max(entry_count - rule_count, 0) * entry_bytes
}

pub fn Forest.bytes(self, rule_count: Size) -> Int {
  bytes_for(@row_count, @entry_count, rule_count)
}

pub fn Forest.leaf(self, link: Link) -> [Rank] { @entries[link.at()..][..link.size()] }

// Returns the block that starts at one of a leaf's entries, or past its end.
pub inline fn Forest.block(self, leaf: Link, first: u32) -> Block {
  entry = leaf.at() + first
  start = leaf.at() * sketch_bytes + Int(first) * probes_per_sketch
  stride = leaf.size() * probes_per_sketch
  Block {
    ranks: @entries[entry..entry + block_size],
    sketches: @sketches[start..start + 2 * stride + block_size * probes_per_sketch],
    stride,
    size: i32.wrap(leaf.size() - first),
  }
}

pub fn Forest.cut(self, branch: Link) -> Cut {
  var cut = Cut { field: branch.field() }
  for row in @points[branch.at()..] {
    for point in row {
      if point == Int.max_value() { return cut }
      cut.points.push(point)
    }
  }

  panic("a cut's last part has the largest Int as its point")
}

pub fn Link.place_of(self, part: Int) -> Place { :child(@at() * parts_per_row + part) }

// Compares the value with all of a cut's points at once, and returns the link to its part.
pub inline fn Forest.child_for(self, branch: Link, value: Int) -> Link {
  rows = @points[branch.at()..branch.at() + most_rows]
  lower = masks.bitmask_x16(k => value > rows[k / 8][k % 8])
  upper = masks.bitmask_x16(k => value > rows[2 + k / 8][k % 8])
  passed = u32(lower) | (u32(upper) << 16)
  @children[branch.at() * parts_per_row + (~passed).trailing_zeros()]
}

pub inline fn Forest.child_by(self, shortcut: Shortcut, digest: Digest) -> Link {
  @children[Int(shortcut.first_child) + @parts_by_byte[shortcut.table][digest[shortcut.pick & 63]]]
}

pub fn Forest.children_of(self, branch: Link) -> [Link] {
  var rows = 1
  while @points[branch.at() + rows - 1][parts_per_row - 1] < Int.max_value() { rows += 1 }
  @children[branch.at() * parts_per_row..][..rows * parts_per_row]
}

pub fn Forest.link_at(self, place: Place) -> Link {
  match place {
    :root(tree) => @roots[tree]
    :child(at) => @children[at]
  }
}

fn Forest.set_link(edit self, place: Place, link: Link) {
  match place {
    :root(tree) => @roots[tree] = link
    :child(at) => @children[at] = link
  }
}

pub fn Forest.put_leaf(edit self, table: RuleTable, place: Place, cell: [Range], ranks: [Rank]) {
  @set_link(place, if ranks.is_empty() { empty_leaf } else { Link.leaf(@entry_count, ranks.size) })
  start = @entry_count * sketch_bytes
  @entries.grow_by(ranks.size, 0)
  @entries[@entry_count..][..ranks.size].copy_from(ranks)
  @entry_count += ranks.size
  @sketches.grow_by(ranks.size * sketch_bytes, 0)
  @scale.write(table, cell, ranks, edit @sketches[start..][..ranks.size * sketch_bytes])
}

// Adds a branch whose children are all empty.
pub fn Forest.put_branch(edit self, place: Place, cut: Cut) -> Link {
  first_row = @points.size - spare_rows.size
  branch = Link.branch(first_row, cut.field)
  @set_link(place, branch)
  rows = rows_for(cut)
  @points.grow_by(rows, spare_rows[0])
  for part, point in cut.points {
    @points[first_row + part / parts_per_row][part % parts_per_row] = point
  }

  @children.grow_by(rows * parts_per_row, empty_leaf)
  @row_count += rows
  branch
}

// Records that a tree's root is a grid.
pub fn Forest.put_shortcut(edit self, tree: Size, grid: Grid) {
  first_child = u32(@roots[tree].at() * parts_per_row)
  @shortcuts.push(Shortcut {
    tree: u32(tree),
    pick: grid.pick,
    table: u32(@shortcuts.size),
    first_child,
  })

  @parts_by_byte.push(@scale.parts_by_byte(grid))
  @row_count += rows_per_shortcut
}

// The new numbers have to be in the same order as the old.
pub fn Forest.renumber(edit self, new_rank: fn(Rank) -> Rank) {
  for edit rank in @entries[..@entry_count] { rank = new_rank(rank) }
}

// Drops the entries of leaves that have been replaced.
pub fn Forest.pack(edit self) {
  var entries = List<Rank>(), sketches = List<u8>()
  entries.reserve(@entry_count)
  sketches.reserve(@sketches.size)
  for at in 0..@roots.size + @children.size {
    edit link = if at < @roots.size { @roots[at] } else { @children[at - @roots.size] }
    if link.is_branch() or link == empty_leaf { continue }
    (start, size) = (link.at(), link.size())
    link = Link.leaf(entries.size, size)
    entries.extend(@entries[start..][..size])
    sketches.extend(@sketches[start * sketch_bytes..][..size * sketch_bytes])
  }

  @entry_count = entries.size
  entries.grow_by(spare_entries, u32(0))
  sketches.grow_by(spare_bytes, 0)
  @entries = entries
  @sketches = sketches
}

// Gives back the room that the lists reserved as they grew, which the budget doesn't allow for.
pub fn Forest.trim(edit self) {
  @points.shrink_to_fit()
  @parts_by_byte.shrink_to_fit()
  @children.shrink_to_fit()
  @entries.shrink_to_fit()
  @sketches.shrink_to_fit()
}

pub fn Forest.longest_leaf(self) -> Int { max(longest_among(@roots), longest_among(@children)) }

fn longest_among(links: [Link]) -> Int {
  var longest = 0
  for link in links {
    if not link.is_branch() { longest = max(longest, link.size()) }
  }

  longest
}

// The claims on the budget are written in terms of this definition, which is never compiled.
pub spec fn exact_bytes(row_count: Int, entry_count: Int, rule_count: Int) -> Int {
  128 * row_count + 16 * max(entry_count - rule_count, 0)
}
