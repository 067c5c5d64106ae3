// A cut divides a cell along one field. This module says which part a value falls in, and chooses
// the most helpful cut for a cell's rules.
import sorted/numbers { sort_ints }
import ./rules { Range, Rank, RuleTable }

// A search compares a value with this many points at once. Only a root's cut may have more parts.
pub const max_parts = 32

pub type PartCount = Int where 2 <= it <= max_parts

// Each point is the last value of a part, and they're in order. The last part has none.
pub data Cut { field: Size, points: List<Int> = [] }

pub fn Cut.part_for(self, value: Int) -> Size {
  claim if @points.is_sorted() {
    every at, point in @points { (at < result) == (point < value) }
  }

  count_below(@points, value)
}

// This is a binary search with no jumps for the processor to mispredict.
pub inline fn count_below(sorted: [Int], value: Int) -> Size {
  claim if sorted.is_sorted() {
    every at, item in sorted { (at < result) == (item < value) }
  }

  if sorted.is_empty() { return 0 }
  var start = 0, size = sorted.size
  while size > 1 {
    invariant start >= 0 and size >= 1 and start + size <= sorted.size
    invariant if sorted.is_sorted() {
      (start == 0 or sorted[start - 1] < value)
        and (start + size == sorted.size or sorted[start + size - 1] >= value)
    }

    half = size / 2
    start += half * Int(sorted[start + half - 1] < value)
    size -= half
  }

  start + Int(sorted[start] < value)
}

pub fn Cut.part_count(self) -> Size { @points.size + 1 }

// Returns one part of a cell, which is a range on each field.
pub fn Cut.part_of(self, cell: [Range], part: Size) -> List<Range> {
  var smaller = copy cell
  if part > 0 { smaller[@field].low = @points[part - 1] + 1 }
  if part < @points.size { smaller[@field].high = @points[part] }
  smaller
}

// Returns the rules that reach each part, in the order that they were given. They all have to
// overlap the cell that's cut.
pub fn Cut.distribute(self, table: RuleTable, ranks: [Rank]) -> List<List<Rank>> {
  var parts = List.filled(@part_count(), List<Rank>())
  for rank in ranks {
    range = table.range(rank, @field)
    for part in @part_for(range.low)..=@part_for(range.high) { parts[part].push(rank) }
  }

  parts
}

// How many rules start in one part of a cut, and how many end there.
data Tally { starts: Int = 0, ends: Int = 0 }

fn Cut.tallies(self, table: RuleTable, ranks: [Rank]) -> List<Tally> {
  var tallies = List.filled(@part_count(), Tally {})
  for rank in ranks {
    range = table.range(rank, @field)
    tallies[@part_for(range.low)].starts += 1
    tallies[@part_for(range.high)].ends += 1
  }

  tallies
}

// How many rules each part would have.
pub fn Cut.sizes(self, table: RuleTable, ranks: [Rank]) -> List<Int> {
  var sizes = List<Int>(), crossing = 0
  for tally in @tallies(table, ranks) {
    sizes.push(crossing + tally.starts)
    crossing += tally.starts - tally.ends
  }

  sizes
}

// Joins neighboring parts for as long as they stay within a limit, since keeping those apart would
// only cost memory. The limit may depend on how many rules cross into the first of them.
pub fn Cut.joined(self, table: RuleTable, ranks: [Rank], limit: fn(Int) -> Int) -> Cut {
  var joined = Cut { field: @field }, size = 0, crossing = 0, most = limit(0)
  for part, tally in @tallies(table, ranks) {
    if part > 0 and size + tally.starts > most {
      joined.points.push(@points[part - 1])
      (size, most) = (crossing, limit(crossing))
    }

    size += tally.starts
    crossing += tally.starts - tally.ends
  }

  joined
}

// A cut is chosen from about this many of a cell's rules. More take longer and gain little.
const sample_size = 512

// Returns the cut that leaves the least crowded parts, or none if the sampled rules all fill the
// cell, so that no cut could tell them apart.
pub fn best_cut(table: RuleTable, cell: [Range], ranks: [Rank], parts: PartCount) -> Cut? {
  sample = sample_of(ranks, sample_size)
  var cuts = List<Cut>()
  for field, extent in cell {
    cuts.push(even_cut(field, edges_inside(table, sample, field, extent), parts) else continue)
  }

  cuts.swap_remove(try cuts.find_min_by(cut => cut.crowding(table, ranks)))
}

// Returns the first rule, and one from each stretch after it. The place within a stretch varies, or
// else the sample would miss whatever repeats in step with it, as a table's columns do.
pub fn sample_of(ranks: [Rank], most: Int) -> List<Rank> {
  if ranks.size <= most { return ranks }

  List.filled_by(most, stretch => {
    start = stretch * ranks.size / most
    length = (stretch + 1) * ranks.size / most - start
    ranks[start + ((stretch * stretch * 40_503) >> 4) % length]
  })
}

// Returns, in order, each value after which one of the rules starts or stops within the extent.
pub fn edges_inside(table: RuleTable, ranks: [Rank], field: Size, extent: Range) -> List<Int> {
  var edges = List<Int>()
  edges.reserve(2 * ranks.size)
  for rank in ranks {
    range = table.range(rank, field)
    if range.low > extent.low { edges.push(range.low - 1) }
    if range.high < extent.high { edges.push(range.high) }
  }

  sort_ints(edit edges)
  edges
}

// Gives each part about as many edges, so that the cut is fine only where the rules are dense.
fn even_cut(field: Size, edges: [Int], parts: PartCount) -> Cut? {
  if edges.is_empty() { return none }

  var cut = Cut { field }, used = 0
  for part in 0..parts - 1 {
    if used == edges.size { break }
    point = edges[used + (edges.size - used) / (parts - part)]
    cut.points.push(point)
    used = count_below(edges, point + 1)
  }

  cut
}

// The size of the part that a copy of a rule lands in, on average. The plain mean of the parts'
// sizes would favor a cut that trims off empty space and separates nothing.
pub fn Cut.crowding(self, table: RuleTable, ranks: [Rank]) -> F64 {
  sample = sample_of(ranks, sample_size)
  sizes = @sizes(table, sample)
  F64(sizes.sum(size => size * size)) / F64(sizes.sum()) * F64(ranks.size) / F64(sample.size)
}
