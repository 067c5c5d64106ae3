// Grows trees by cutting their longest leaves, for as long as the memory budget lasts.
part proofs/growing

import ./answers { are_right, is_choice, is_narrowed, is_right }
import ./cuts { Cut, PartCount, best_cut, max_parts }
import ./digests { Grid, Scale }
import ./fields { overlapping }
import ./forest {
  Forest, Place, bytes_for, exact_bytes, max_bytes, max_rows, rows_for, rows_per_grid,
}
import ./grouping { Groups }
import ./hiding { is_cuttable, visible }
import ./rules { Range, Rank, Rule, RuleTable, is_listing, max_rules }
import ./shapes { are_parents }
import ./sketches { are_sketches, block_size }

pub type Bytes = Int where it >= 0
pub type LeafSize = Int where it >= 1

// Cutting stops at leaves of leaf_size rules. A leaf is left longer in four cases:
// - The trees would take more than memory_budget bytes.
// - They would take more than their allowance, and that memory wouldn't pay, so it's held back.
// - The cuts of its tree bought next to nothing, so they were dropped.
// - More cuts would multiply the rules' lists out.
pub data Options { memory_budget: Bytes = 16 << 20, leaf_size: LeafSize = 64 }

// A budget over 4 GiB is of no more use.
pub fn Options.usable_bytes(self) -> Bytes { min(@memory_budget, max_bytes) }

// A leaf that isn't in the forest yet, and may still be cut. Its rules are in priority order, and
// all overlap its cell. Hidden ones have been left out. A cell has a range for every field, and
// hundreds of thousands of buds may be waiting, so a bud doesn't hold its own.
pub data Bud { place: Place, ranks: List<Rank> }

// The one bud that's being worked on, with its cell.
pub data OpenBud { place: Place, cell: List<Range>, ranks: List<Rank> }

pub fn Bud.opened(take self, forest: Forest, parents: [Place], table: RuleTable) -> OpenBud {
  proved require @place < forest.nodes.size and forest.nodes[@place].tree >= 0
  proved require are_parents(parents, forest.nodes, forest.tree_count)
    and forest.scale.field_count == table.field_count
  claim result.closed() == old self and result.cell == forest.nodes[result.place].cell

  OpenBud {
    place: @place,
    cell: forest.cell(@place, parents, table.field_count),
    ranks: take @ranks,
  }
}

pub spec fn OpenBud.closed(self) -> Bud { Bud { place: @place, ranks: @ranks } }

// A way to cut a bud, with the rules that each part would keep. A grid has a pick.
data Split { cut: Cut, parts: List<List<Rank>>, pick: u8? = none }

// When a full cut would take more than there's room for, a coarser one may still fit.
const part_counts: [PartCount; 3] = [max_parts, 8, 2]

// With no sketches, every rule of a leaf has to be tried, so leaves are cut to this size at most.
const bare_leaf_size = 8

// Says which buds are cut, for one build or one edit.
pub type Grower {
  pub readonly budget: Bytes,
  leaf_size: LeafSize,
  // These trees stay as one leaf each, however long it is, since their cuts bought next to nothing.
  uncut_trees: List<Size>,
  is_edit: Bool = false,
  // Whether some leaf has been left too long for want of room.
  has_run_out: Bool = false,
}
  claim @budget <= max_bytes

fn Grower.new(forest: Forest, options: Options, uncut_trees: [Size]) -> Grower {
  claim result.budget == options.usable_bytes()

  most = options.leaf_size
  leaf_size = if forest.has_sketches { most } else { min(most, bare_leaf_size) }
  Grower { budget: options.usable_bytes(), leaf_size, uncut_trees }
}

// An edit grows the leaves at some places again. If one of them is too long already, then the
// budget ran out before.
pub fn Grower.for_edit(
  forest: Forest,
  options: Options,
  uncut_trees: [Size],
  places: [Place],
) -> Grower {
  proved require every place in places { place < forest.links.size }

  grower = Grower.new(forest, options, uncut_trees)
  has_run_out = places.any(place => forest.links[place].size() > grower.leaf_size)
  Grower { ..grower, is_edit: true, has_run_out }
}

// Whether a bud has to be cut if there's room. A root's place is the number of its tree.
fn Grower.is_too_long(self, forest: Forest, bud: OpenBud) -> Bool {
  claim if result { bud.ranks.size > @leaf_size }

  if bud.place < forest.tree_count and @uncut_trees.has(bud.place) { return false }
  bud.ranks.size > @leaf_size
}

pub fn build(
  table: RuleTable,
  groups: Groups,
  options: Options,
  uncut_trees: [Size] = [],
) -> Forest {
  proved require groups.is_for(table)

  // The claims on spending call this function, so they need to know that it returns.
  claim never panics
  claim terminates

  claim result.tree_count == groups.tree_count() and result.scale.field_count == table.field_count
  claim are_right(result, table.rules, groups.homes)
  claim exact_bytes(table, result.has_sketches, result.row_count, result.entry_count)
    <= options.memory_budget

  // Sketches are left out if they would take over half of the budget, which the cuts need more.
  has_sketches = bytes_for(table, true, 0, table.size()) <= options.usable_bytes() / 2
  var forest = Forest.new(groups.tree_count(), Scale.new(table), has_sketches)
  cell = List.filled(table.field_count, Range.any())
  var buds = List<Bud>()
  for tree in 0..groups.tree_count() {
    invariant entries_in(buds) <= groups.count_before(tree)
    invariant buds.size == tree
    invariant every done, bud in buds {
      bud.place == done and bud.is_for(forest, table.rules, groups.homes)
    }

    proof shapes.root_is_everywhere(forest.nodes, forest.tree_count, table.field_count, tree)
    prove forest.nodes[tree].cell == cell
    buds.push(Bud { place: tree, ranks: visible(table, cell, groups.members(tree)) })
  }

  proof roots_start_growing(forest, table.rules, groups.homes, buds)
  grower = Grower.new(forest, options, uncut_trees)
  grow(edit forest, table, proof_only(groups.homes), buds, grower)
  forest
}

// Puts each bud in the forest, as a leaf or as a subtree. The longest is always cut first, since
// it's the one that sets the worst case.
pub fn grow(
  edit forest: Forest,
  table: RuleTable,
  homes: ProofOnly<List<u32>>,
  take buds: List<Bud>,
  take grower: Grower,
) {
  proved require forest.scale.field_count == table.field_count
  proved require is_growing(forest, table.rules, homes, buds, 0, 0)
  proved require exact_bytes(
    table,
    forest.has_sketches,
    forest.row_count,
    forest.entry_count + entries_in(buds),
  ) <= max_bytes
  claim are_right(forest, table.rules, homes)

  // A proof can't see a list's spare room, but it can see that it's given back at the end.
  claim Forest.trim called
  claim before Forest.put_leaf(_) { Forest.trim never called }
  claim before Forest.put_branch(_) { Forest.trim never called }

  // It only goes over the budget if the buds already did.
  spec limit = max(
    old grower.budget,
    exact_bytes(
      table,
      old forest.has_sketches,
      old forest.row_count,
      old forest.entry_count + entries_in(old buds),
    ),
  )
  claim exact_bytes(table, forest.has_sketches, forest.row_count, forest.entry_count) <= limit

  var entry_count = forest.entry_count + buds.sum(bud => bud.ranks.size)
  var waiting = Heap.of(buds, is_longer)
  var parents = forest.parents()
  proof order_is_ignored(forest, table.rules, homes, old buds, waiting.items(), 0, 0)
  spec var planned = waiting.items()
  while waiting.pop(is_longer) is some(next) {
    // A pass either spends some of the budget on a cut, or leaves one bud fewer.
    decreases (max_rows - forest.row_count, waiting.size)
    invariant planned == waiting.items() and is_growing(forest, table.rules, homes, planned, 0, 0)
    invariant entry_count == forest.entry_count + entries_in(waiting.items())
    invariant exact_bytes(table, forest.has_sketches, forest.row_count, entry_count) <= limit
    invariant are_parents(parents, forest.nodes, forest.tree_count)

    proof bud_is_taken(forest, table.rules, homes, planned, waiting.items(), next)
    bud = next.opened(forest, parents, table)
    spec planned = waiting.items()
    spec before = forest
    others = entry_count - bud.ranks.size
    split = grower.choose_split(forest, table, bud, others) else {
      if grower.is_too_long(forest, bud) { grower.has_run_out = true }
      forest.put_leaf(table, bud.place, bud.cell, bud.ranks)
      proof leaf_is_put(before, forest, table.rules, homes, planned, bud.place, bud.place + 1)
      continue
    }

    entry_count = others + split.entry_count()
    first = forest.put_branch(bud.place, split.cut, split.pick)
    parents.grow_to(forest.links.size, bud.place)
    proof branch_is_put(before, forest, table.rules, homes, planned, bud, split)
    spec end = first + split.parts.size
    for part, ranks in split.parts {
      invariant planned == waiting.items()
        and is_growing(forest, table.rules, homes, planned, first + part, end)
      invariant split.is_put(forest.nodes, table.rules, homes, first)
      invariant forest.entry_count + entries_in(waiting.items())
        == others + split.parts[..part].sum(each => each.size)

      place = first + part
      spec earlier = forest
      proof part_is_due(forest, table.rules, homes, planned, place, end, split, first)
      if ranks.size <= grower.leaf_size {
        forest.put_leaf(table, place, split.cut.part_of(bud.cell, part), ranks)
        proof leaf_is_put(earlier, forest, table.rules, homes, planned, place, end)
      } else {
        spec child = Bud { place, ranks }
        waiting.push(Bud { place, ranks }, is_longer)
        proof bud_is_added(forest, table.rules, homes, planned, waiting.items(), child, end)
        spec planned = waiting.items()
      }
    }

    proof nothing_is_due(forest, table.rules, homes, planned, end)
  }

  prove every place in 0..forest.nodes.size { is_right(forest, table.rules, homes, place) }
  forest.trim()
}

pub spec fn entries_in(buds: [Bud]) -> Int { buds.sum(bud => bud.ranks.size) }

fn is_longer(a: Bud, b: Bud) -> Bool { a.ranks.size > b.ranks.size }

// Returns none if the bud should be a leaf. `others` is how many entries the forest will have
// besides the bud's.
fn Grower.choose_split(
  self,
  forest: Forest,
  table: RuleTable,
  bud: OpenBud,
  others: Size,
) -> Split? {
  proved require bud.is_listed(table) and is_cuttable(table.rules, bud.cell, bud.ranks)
  proved require forest.scale.field_count == table.field_count and others < 1 << 32
  proved require bud.place >= forest.tree_count or shapes.is_everywhere(bud.cell)
  claim if result is some(split) {
    split.is_of(bud, table.rules)
      and split.suits(forest.scale, bud.place < forest.tree_count)
      and exact_bytes(
        table,
        forest.has_sketches,
        forest.row_count + split.row_count(),
        others + split.entry_count(),
      ) <= @budget
  }

  is_root = bud.place < forest.tree_count
  room = Room {
    has_sketches: forest.has_sketches,
    row_count: forest.row_count,
    entry_count: others,
    budget: @budget,
    has_run_out: @has_run_out,
  }

  if @is_too_long(forest, bud) {
    return split_that_fits(table, forest.scale, bud, is_root, @leaf_size, room)
  }

  if not @is_edit or is_root { return none }
  split = try cheap_split(table, bud)
  if room.fits(table, split.row_count(), split.entry_count()) { split } else { none }
}

// What the forest takes without one bud, and the most that it may.
type Room {
  has_sketches: Bool,
  row_count: Size,
  entry_count: Size,
  budget: Bytes,
  has_run_out: Bool,
}
  claim @row_count <= max_rows and @entry_count < 1 << 32

// Whether there's room for a cut of so many rows, with so many entries below it.
fn Room.fits(self, table: RuleTable, rows: Size, entries: Size) -> Bool {
  proved require rows <= max_rows and entries <= 256 * max_rules

  bytes_for(table, @has_sketches, @row_count + rows, @entry_count + entries) <= @budget
}

fn split_that_fits(
  table: RuleTable,
  scale: Scale,
  bud: OpenBud,
  is_root: Bool,
  leaf_size: LeafSize,
  room: Room,
) -> Split? {
  proved require bud.is_listed(table) and is_cuttable(table.rules, bud.cell, bud.ranks)
  proved require bud.ranks.size > leaf_size and scale.field_count == table.field_count
  proved require not is_root or shapes.is_everywhere(bud.cell)
  claim if result is some(split) {
    split.is_of(bud, table.rules)
      and split.suits(scale, is_root)
      and exact_bytes(
        table,
        room.has_sketches,
        room.row_count + split.row_count(),
        room.entry_count + split.entry_count(),
      ) <= room.budget
  }

  if not room.fits(table, 1, if room.has_run_out { bud.ranks.size } else { 0 }) { return none }
  if 2 * bud.ranks.count(rank => is_multiplied(table, rank, bud.cell)) > bud.ranks.size {
    return none
  }

  // Making a cut is a slow way to learn that it doesn't fit, and there may be thousands of buds to
  // go when the budget runs out, and any number of edits after that. So from then on, a cut in two
  // is just counted first.
  if room.has_run_out {
    halves = try best_cut(table, bud.cell, bud.ranks, 2)
    if not room.fits(table, 1, bud.ranks.size + halves.crossing(table, bud.cell, bud.ranks)) {
      return none
    }
  }

  for part_count in part_counts {
    finest = best_cut(table, bud.cell, bud.ranks, part_count) else {
      panic("a rule that fills its cell hides the rest, so a bud's first rule can be cut")
    }

    if is_root
        and part_count == max_parts
        and grid_for(table, scale, bud, leaf_size, rival: finest) is some(grid) {
      var split = Split.new(table, bud, grid.cut)
      split.pick = grid.pick
      if room.fits(table, split.row_count(), split.entry_count()) { return split }
    }

    // Where so many rules cross that a block would be mostly copies, parts grow to the leaf size.
    full = full_leaf(leaf_size)
    cut = finest.joined(table, bud.cell, bud.ranks, crossing => if crossing > full * 2 / 3 {
      leaf_size
    } else {
      full
    })

    split = Split.new(table, bud, cut)
    if room.fits(table, split.row_count(), split.entry_count()) { return split }
  }

  none
}

// Rules that share many listed values can be cut in one field after another without being parted,
// until there's a leaf for each way to pick a range from every list. So the cutting stops once it
// has made this many pieces of a rule for each range in its lists.
const pieces_per_range = 4.0

// Whether cells like this one cut a rule into too many pieces, and more cuts would make more.
inline fn is_multiplied(table: RuleTable, rank: Rank, cell: [Range]) -> Bool {
  proved require rank < table.size() and cell.size == table.field_count

  if not table.has_lists(rank) { return false }
  var pieces = 1.0, ranges = 0.0, has_gap = false
  for field, extent in cell {
    list = table.list(rank, field)
    inside = overlapping(list, extent).size
    if inside > 0 { pieces *= F64(list.size) / F64(inside) }
    if inside > 1 { has_gap = true }
    ranges += F64(list.size)
  }

  has_gap and pieces > pieces_per_range * ranges
}

// A leaf that an edit has pushed into a second block is cut if that copies few rules. Otherwise
// searches would stumble on it, and a few more edits would raise the worst case enough to wear out
// all the trees.
fn cheap_split(table: RuleTable, bud: OpenBud) -> Split? {
  proved require bud.is_listed(table)
  claim if result is some(split) {
    split.is_of(bud, table.rules) and split.pick is none and split.cut.points.size < max_parts
  }

  size = bud.ranks.size
  if size != block_size + 1 { return none }

  cut = try best_cut(table, bud.cell, bud.ranks, 4)
  split = Split.new(table, bud, cut.joined(table, bud.cell, bud.ranks, _ => block_size * 3 / 4))
  if split.entry_count() <= size + size / 4 { split } else { none }
}

// Parts are joined up to this size, which fits one block and leaves room for a few more rules.
fn full_leaf(leaf_size: LeafSize) -> Int {
  claim 0 <= result <= block_size

  min(leaf_size - leaf_size / 4, block_size - 4)
}

// A grid is quicker to pass than other cuts, so it's preferred unless it leaves parts that are much
// more crowded than its rival's.
fn grid_for(
  table: RuleTable,
  scale: Scale,
  bud: OpenBud,
  leaf_size: LeafSize,
  rival: Cut,
) -> Grid? {
  proved require bud.is_listed(table)
    and scale.field_count == table.field_count
    and rival.can_weigh(table, bud.cell, bud.ranks)
  claim if result is some(grid) { scale.is_grid(grid.pick, grid.cut) }

  grids = scale.grids()
  finest = try grids.min_by(grid => grid.cut.crowding(table, bud.cell, bud.ranks))
  if finest.cut.crowding(table, bud.cell, bud.ranks)
      > 1.5 * rival.crowding(table, bud.cell, bud.ranks) {
    return none
  }

  // If searches will take a second step anyway, each cut there may as well have many parts.
  sizes = finest.cut.sizes(table, bud.cell, bud.ranks)
  prove every size in sizes { -(1 << 38) <= size <= 1 << 38 }
  is_last = sizes.sum(size => if size > leaf_size { size } else { 0 }) <= sizes.sum() / 8
  full = full_leaf(leaf_size) * if is_last { 1 } else { 10 }

  // A part that's mostly copies of the one before it isn't worth its memory.
  cut = finest.cut.joined(
    table,
    bud.cell,
    bud.ranks,
    crossing => max(full, crossing + crossing / 3),
  )
  proof digests.coarser_is_grid(scale, finest.pick, cut, finest.cut)
  if cut.points.is_empty() { none } else { Grid { pick: finest.pick, cut } }
}

fn Split.new(table: RuleTable, bud: OpenBud, take cut: Cut) -> Split {
  proved require bud.is_listed(table) and cut.divides(bud.cell) and cut.points.size < 256
  claim result.is_of(bud, table.rules) and result.cut == old cut and result.pick is none

  var parts = cut.distribute(table, bud.cell, bud.ranks)
  for part, edit ranks in parts {
    proof cuts.part_is_listed(cut, table.rules, bud.cell, bud.ranks, part)
    ranks = visible(table, cut.part_of(bud.cell, part), ranks)
    proof answers.part_is_narrowed(cut, table.rules, bud.cell, bud.ranks, part, ranks)
  }

  Split { cut, parts }
}

fn Split.row_count(self) -> Size {
  rows_for(@cut) + if @pick is none { 0 } else { rows_per_grid }
}

fn Split.entry_count(self) -> Size {
  proved require @parts.size <= 256 and every part in @parts { part.size <= max_rules }
  claim result == @parts.sum(part => part.size) and result <= 256 * max_rules

  @parts.sum(part => part.size)
}

// The claims above are written in terms of these definitions, which are never compiled.

pub spec fn buds_at(buds: [Bud], place: Int) -> Int { buds.count(bud => bud.place == place) }

// Whether a bud has what a leaf at its place should hold.
pub spec fn Bud.suits(self, nodes: [shapes.Node], rules: [Rule], homes: [u32]) -> Bool {
  @place < nodes.size
    and nodes[@place].tree >= 0
    and nodes[@place].cut is none
    and is_choice(rules, homes, nodes[@place].tree, nodes[@place].cell, @ranks)
    and is_cuttable(rules, nodes[@place].cell, @ranks)
}

pub spec fn Bud.is_for(self, forest: Forest, rules: [Rule], homes: [u32]) -> Bool {
  @suits(forest.nodes, rules, homes) and forest.leaves[@place].is_empty()
}

// Whether each leaf is right, or has just one bud, or is among the places that are due to be filled
// next, which go from `first` up to `end`.
pub spec fn is_growing(
  forest: Forest,
  rules: [Rule],
  homes: [u32],
  buds: [Bud],
  first: Int,
  end: Int,
) -> Bool {
  opaque
  (every bud in buds { bud.is_for(forest, rules, homes) }) and every place in 0..forest.nodes.size {
    if first <= place < end {
      buds_at(buds, place) == 0 and forest.is_vacant(place)
    } else {
      buds_at(buds, place) == 1
        or (buds_at(buds, place) == 0 and is_right(forest, rules, homes, place))
    }
  }
}
