// Grows trees by cutting their longest leaves, for as long as the memory budget lasts.
import ./cuts { Cut, PartCount, best_cut, max_parts }
import ./digests { Grid, Scale }
import ./forest { Forest, Place, bytes_for, exact_bytes, rows_for, rows_per_grid }
import ./grouping { Groups }
import ./hiding { visible }
import ./rules { Range, Rank, RuleTable }
import ./sketches { block_size }

pub type Bytes = Int where it >= 0
pub type LeafSize = Int where it >= 1

// Cutting stops at leaves of leaf_size rules, or sooner if the trees would take more than
// memory_budget bytes.
pub data Options { memory_budget: Bytes = 16 << 20, leaf_size: LeafSize = 64 }

// Links have 32 bits, so a budget over 4 GiB is of no more use.
pub fn Options.usable_bytes(self) -> Bytes { min(@memory_budget, 4 << 30) }

// A leaf that isn't in the forest yet, and may still be cut. Its rules are in priority order, and
// all overlap its cell. Hidden ones have been left out.
pub data Bud { place: Place, cell: List<Range>, ranks: List<Rank> }

// A way to cut a bud, with the rules that each part would keep. A grid has a pick.
data Split { cut: Cut, parts: List<List<Rank>>, pick: u8? = none }

// When a full cut would take more than there's room for, a coarser one may still fit.
const part_counts: [PartCount; 3] = [max_parts, 8, 2]

// With no sketches, every rule of a leaf has to be tried, so leaves are cut to this size at most.
const bare_leaf_size = 8

pub fn build(table: RuleTable, groups: Groups, options: Options) -> Forest {
  require groups.rule_count() == table.size()
  claim exact_bytes(table, result.has_sketches, result.row_count, result.entry_count)
    <= options.memory_budget

  // Sketches are left out if they would take over half of the budget, which the cuts need more.
  has_sketches = bytes_for(table, true, 0, table.size()) <= options.usable_bytes() / 2
  var forest = Forest.new(groups.tree_count(), Scale.new(table), has_sketches)
  cell = List.filled(table.field_count, Range.any())
  var buds = List<Bud>()
  for tree in 0..groups.tree_count() {
    invariant entries_in(buds) <= groups.count_before(tree)

    buds.push(Bud { place: tree, cell, ranks: visible(table, cell, groups.members(tree)) })
  }

  grow(edit forest, table, buds, options)
  forest
}

// Puts each bud in the forest, as a leaf or as a subtree. The longest is always cut first, since
// it's the one that sets the worst case.
pub fn grow(
  edit forest: Forest,
  table: RuleTable,
  take buds: List<Bud>,
  options: Options,
  is_edit: Bool = false,
) {
  // It only goes over the budget if the buds already did.
  spec limit = max(
    options.memory_budget,
    exact_bytes(
      table,
      old forest.has_sketches,
      old forest.row_count,
      old forest.entry_count + entries_in(old buds),
    ),
  )
  claim exact_bytes(table, forest.has_sketches, forest.row_count, forest.entry_count) <= limit

  budget = options.usable_bytes()
  leaf_size = if forest.has_sketches {
    options.leaf_size
  } else {
    min(options.leaf_size, bare_leaf_size)
  }

  var entry_count = forest.entry_count + buds.sum(bud => bud.ranks.size)
  var waiting = Heap.of(buds, is_longer)
  while waiting.pop(is_longer) is some(bud) {
    invariant entry_count == forest.entry_count + entries_in(waiting.items())
    invariant exact_bytes(table, forest.has_sketches, forest.row_count, entry_count) <= limit

    others = entry_count - bud.ranks.size
    is_root = bud.place < forest.tree_count
    found = if bud.ranks.size > leaf_size {
      split_that_fits(table, forest.scale, bud, is_root, leaf_size, (rows, entries) => {
        bytes_for(table, forest.has_sketches, forest.row_count + rows, others + entries) <= budget
      })
    } else if is_edit
        and not is_root
        and cheap_split(table, bud) is some(split)
        and bytes_for(
          table,
          forest.has_sketches,
          forest.row_count + rows_for(split.cut),
          others + split.entry_count(),
        ) <= budget {
      split
    } else {
      none
    }

    split = found else {
      forest.put_leaf(table, bud.place, bud.cell, bud.ranks)
      continue
    }

    entry_count = others + split.entry_count()
    first = forest.put_branch(bud.place, split.cut, split.pick)
    for part, ranks in split.parts {
      invariant forest.entry_count + entries_in(waiting.items())
        == others + split.parts[..part].sum(each => each.size)

      place = first + part
      cell = split.cut.part_of(bud.cell, part)
      if ranks.size <= leaf_size {
        forest.put_leaf(table, place, cell, ranks)
      } else {
        waiting.push(Bud { place, cell, ranks }, is_longer)
      }
    }
  }

  forest.trim()
}

spec fn entries_in(buds: [Bud]) -> Int { buds.sum(bud => bud.ranks.size) }

fn is_longer(a: Bud, b: Bud) -> Bool { a.ranks.size > b.ranks.size }

// `fits` says whether there's room for a cut of so many rows, with so many entries below it.
fn split_that_fits(
  table: RuleTable,
  scale: Scale,
  bud: Bud,
  is_root: Bool,
  leaf_size: LeafSize,
  fits: fn(Size, Size) -> Bool,
) -> Split? {
  if not fits(1, 0) { return none }

  for part_count in part_counts {
    finest = best_cut(table, bud.cell, bud.ranks, part_count) else {
      panic("a rule that fills its cell hides the rest, so a bud's first rule can be cut")
    }

    if is_root
        and part_count == max_parts
        and grid_for(table, scale, bud, leaf_size, rival: finest) is some(grid) {
      var split = Split.new(table, bud, grid.cut)
      split.pick = grid.pick
      if fits(rows_for(split.cut) + rows_per_grid, split.entry_count()) { return split }
    }

    // Where so many rules cross that a block would be mostly copies, parts grow to the leaf size.
    full = full_leaf(leaf_size)
    cut = finest.joined(table, bud.ranks, crossing => if crossing > full * 2 / 3 {
      leaf_size
    } else {
      full
    })

    split = Split.new(table, bud, cut)
    if fits(rows_for(split.cut), split.entry_count()) { return split }
  }

  none
}

// A leaf that an edit has pushed into a second block is cut if that copies few rules. Otherwise
// searches would stumble on it, and a few more edits would raise the worst case enough to wear out
// all the trees.
fn cheap_split(table: RuleTable, bud: Bud) -> Split? {
  size = bud.ranks.size
  if size != block_size + 1 { return none }

  cut = try best_cut(table, bud.cell, bud.ranks, 4)
  split = Split.new(table, bud, cut.joined(table, bud.ranks, _ => block_size * 3 / 4))
  if split.entry_count() <= size + size / 4 { split } else { none }
}

// Parts are joined up to this size, which fits one block and leaves room for a few more rules.
fn full_leaf(leaf_size: LeafSize) -> Int { min(leaf_size - leaf_size / 4, block_size - 4) }

// A grid is quicker to pass than other cuts, so it's preferred unless it leaves parts that are much
// more crowded than its rival's.
fn grid_for(table: RuleTable, scale: Scale, bud: Bud, leaf_size: LeafSize, rival: Cut) -> Grid? {
  grids = scale.grids()
  finest = try grids.min_by(grid => grid.cut.crowding(table, bud.ranks))
  if finest.cut.crowding(table, bud.ranks) > 1.5 * rival.crowding(table, bud.ranks) { return none }

  // If searches will take a second step anyway, each cut there may as well have many parts.
  sizes = finest.cut.sizes(table, bud.ranks)
  is_last = sizes.filter(size => size > leaf_size).sum() <= sizes.sum() / 8
  full = full_leaf(leaf_size) * if is_last { 1 } else { 10 }

  // A part that's mostly copies of the one before it isn't worth its memory.
  cut = finest.cut.joined(table, bud.ranks, crossing => max(full, crossing + crossing / 3))
  if cut.points.is_empty() { none } else { Grid { pick: finest.pick, cut } }
}

fn Split.new(table: RuleTable, bud: Bud, take cut: Cut) -> Split {
  var parts = cut.distribute(table, bud.ranks)
  for part, edit ranks in parts { ranks = visible(table, cut.part_of(bud.cell, part), ranks) }
  Split { cut, parts }
}

fn Split.entry_count(self) -> Size { @parts.sum(part => part.size) }
