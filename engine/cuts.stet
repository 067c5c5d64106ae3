// A cut divides a cell along one field. This module says which part a value falls in, and chooses
// the most helpful cut for a cell's rules.
import sorted/numbers { sort_ints }
import ./rules { Range, Rank, RuleTable }

pub const max_parts = 32

pub type Part = Int where 0 <= it < max_parts
pub type PartCount = Int where 2 <= it <= max_parts

// Each point is the last value of a part, and they're in order. The last part's is the largest Int,
// and so are the points after it.
pub data Cut { field: Size, points: [Int; max_parts] = [Int.max_value(); max_parts] }

// This is a binary search with no jumps for the processor to mispredict.
pub fn Cut.part_for(self, value: Int) -> Part {
  claim if @points.is_sorted() and value <= @points[max_parts - 1] {
    every at, point in @points { (at < result) == (point < value) }
  }

  half = 16 * Int(value > @points[15])
  quarter = half + 8 * Int(value > @points[half + 7])
  eighth = quarter + 4 * Int(value > @points[quarter + 3])
  pair = eighth + 2 * Int(value > @points[eighth + 1])
  pair + Int(value > @points[pair])
}

pub fn Cut.part_count(self) -> Int { @part_for(Int.max_value()) + 1 }

// Returns one part of a cell, which is a range on each field.
pub fn Cut.part_of(self, cell: [Range], part: Part) -> List<Range> {
  var smaller = copy cell
  if part > 0 { smaller[@field].low = @points[part - 1] + 1 }
  if @points[part] < Int.max_value() { smaller[@field].high = @points[part] }
  smaller
}

// Returns the rules that reach each part, in the order that they were given. They all have to
// overlap the cell that's cut.
pub fn Cut.distribute(self, table: RuleTable, ranks: [Rank]) -> List<List<Rank>> {
  var parts = List.filled(@part_count(), List<Rank>())
  for rank in ranks {
    range = table.ranges_of(rank)[@field]
    for part in @part_for(range.low)..=@part_for(range.high) { parts[part].push(rank) }
  }

  parts
}

// How many ranges start in each part of a cut, and how many end there.
data Tally { starts: [Int; max_parts] = [0; max_parts], ends: [Int; max_parts] = [0; max_parts] }

fn Cut.tally(self, table: RuleTable, ranks: [Rank]) -> Tally {
  var tally = Tally {}
  for rank in ranks {
    range = table.ranges_of(rank)[@field]
    tally.starts[@part_for(range.low)] += 1
    tally.ends[@part_for(range.high)] += 1
  }

  tally
}

// Joins neighboring parts that have at most `limit` rules between them, since keeping those apart
// would only cost memory.
pub fn Cut.joined(self, table: RuleTable, ranks: [Rank], limit: Int) -> Cut {
  tally = @tally(table, ranks)
  var joined = Cut { field: @field }, used = 0
  var size = tally.starts[0], crossing = tally.starts[0] - tally.ends[0]
  for part in 1..@part_count() {
    if size + tally.starts[part] > limit {
      joined.points[used] = @points[part - 1]
      used += 1
      size = crossing
    }

    size += tally.starts[part]
    crossing += tally.starts[part] - tally.ends[part]
  }

  joined
}

// A cut is chosen from about this many of a cell's rules. More take longer and gain little.
const sample_size = 512

// Returns the cut that leaves the least crowded parts, or none if the sampled rules all fill the
// cell, so that no cut could tell them apart.
pub fn best_cut(table: RuleTable, cell: [Range], ranks: [Rank], parts: PartCount) -> Cut? {
  var best: Cut? = none, least_crowding = F64.infinity()
  sample = sample_of(ranks, sample_size)
  for field, extent in cell {
    cut = even_cut(field, edges_inside(table, sample, field, extent), parts) else continue
    score = cut.tally(table, sample).crowding()
    if score < least_crowding {
      best = cut
      least_crowding = score
    }
  }

  best
}

// Returns the first rule, and one from each stretch after it. The place within a stretch varies, or
// else the sample would miss whatever repeats in step with it, as a table's columns do.
pub fn sample_of(ranks: [Rank], most: Int) -> List<Rank> {
  if ranks.size <= most { return ranks }

  List.filled_by(most, stretch => {
    start = stretch * ranks.size / most
    length = (stretch + 1) * ranks.size / most - start
    ranks[start + ((stretch * stretch * 40_503) >> 4) % length]
  })
}

// Returns, in order, each value after which one of the rules starts or stops within the extent.
pub fn edges_inside(table: RuleTable, ranks: [Rank], field: Size, extent: Range) -> List<Int> {
  var edges = List<Int>()
  edges.reserve(2 * ranks.size)
  for rank in ranks {
    range = table.ranges_of(rank)[field]
    if range.low > extent.low { edges.push(range.low - 1) }
    if range.high < extent.high { edges.push(range.high) }
  }

  sort_ints(edit edges)
  edges
}

// Gives each part about as many edges, so that the cut is fine only where the rules are dense.
fn even_cut(field: Size, edges: [Int], parts: PartCount) -> Cut? {
  if edges.is_empty() { return none }

  var cut = Cut { field }, used = 0
  for part in 0..parts - 1 {
    if used == edges.size { break }
    point = edges[used + (edges.size - used) / (parts - part)]
    cut.points[part] = point
    used = edges.partition_point(edge => edge <= point)
  }

  cut
}

// The size of the part that a copy of a rule lands in, on average. The plain mean of the parts'
// sizes would favor a cut that trims off empty space and separates nothing.
fn Tally.crowding(self) -> F64 {
  var size = 0, copies = 0, squares = 0
  for part in 0..max_parts {
    size += @starts[part]
    copies += size
    squares += size * size
    size -= @ends[part]
  }

  F64(squares) / F64(copies)
}
