// A cut divides a cell along one field. This module says which part a value falls in, and chooses
// the most helpful cut for a cell's rules.
import ./rules { Range, Rank, RuleTable }

pub const max_parts = 8

pub type Part = Int where 0 <= it < max_parts
pub type PartCount = Int where 2 <= it <= max_parts

// Each point is the last value of a part, and they're in order. A cut with fewer parts is padded
// with the largest Int, which no value is above.
pub data Cut { field: Size, points: [Int; max_parts - 1] }

pub const comparisons_per_cut = 3

// This is a binary search with no jumps for the processor to mispredict.
pub fn Cut.part_for(self, value: Int) -> Part {
  claim if @points.is_sorted() {
    every at, point in @points { (at < result) == (point < value) }
  }

  half = 4 * Int(value > @points[3])
  quarter = half + 2 * Int(value > @points[half + 1])
  quarter + Int(value > @points[quarter])
}

pub fn Cut.part_count(self) -> Int { @part_for(Int.max_value()) + 1 }

// Returns one part of a cell, which is a range on each field.
pub fn Cut.part_of(self, cell: [Range], part: Part) -> List<Range> {
  var smaller = copy cell
  if part > 0 { smaller[@field].low = @points[part - 1] + 1 }
  if part < @part_count() - 1 { smaller[@field].high = @points[part] }
  smaller
}

// Returns the rules that reach each part, in the order that they were given. They all have to
// overlap the cell that's cut.
pub fn Cut.distribute(self, table: RuleTable, ranks: [Rank]) -> List<List<Rank>> {
  var parts = List.filled(@part_count(), List<Rank>())
  for rank in ranks {
    range = table.ranges_of(rank)[@field]
    for part in @part_for(range.low)..=@part_for(range.high) { parts[part].push(rank) }
  }

  parts
}

// A cut is chosen from about this many of a cell's rules. More take longer and gain little.
const sample_size = 256

// Returns the cut that leaves the least crowded parts, or none if the sampled rules all fill the
// cell, so that no cut could tell them apart.
pub fn best_cut(table: RuleTable, cell: [Range], ranks: [Rank], parts: PartCount) -> Cut? {
  var best: Cut? = none, least_crowding = F64.infinity()
  stride = ranks.size / sample_size + 1
  var sample = List<Range>()
  for field, extent in cell {
    sample.clear()
    for at in 0..ranks.size by stride { sample.push(table.ranges_of(ranks[at])[field]) }
    cut = even_cut(field, edges_inside(extent, sample), parts) else continue
    score = crowding(cut, sample)
    if score < least_crowding {
      best = cut
      least_crowding = score
    }
  }

  best
}

// Returns, in order, each value after which one of the ranges starts or stops within the extent.
fn edges_inside(extent: Range, ranges: [Range]) -> List<Int> {
  var edges = List<Int>()
  edges.reserve(2 * ranges.size)
  for range in ranges {
    if range.low > extent.low { edges.push(range.low - 1) }
    if range.high < extent.high { edges.push(range.high) }
  }

  edges.sort()
  edges
}

// Gives each part about as many edges, so that the cut is fine only where the rules are dense.
fn even_cut(field: Size, edges: [Int], parts: PartCount) -> Cut? {
  if edges.is_empty() { return none }

  var points = [Int.max_value(); max_parts - 1], used = 0
  for part in 0..parts - 1 {
    if used == edges.size { break }
    point = edges[used + (edges.size - used) / (parts - part)]
    points[part] = point
    used = edges.partition_point(edge => edge <= point)
  }

  Cut { field, points }
}

// The size of the part that a copy of a rule lands in, on average. The plain mean of the parts'
// sizes would favor a cut that trims off empty space and separates nothing.
fn crowding(cut: Cut, ranges: [Range]) -> F64 {
  var sizes = [0; max_parts]
  for range in ranges {
    for part in cut.part_for(range.low)..=cut.part_for(range.high) { sizes[part] += 1 }
  }

  F64(sizes.sum(size => size * size)) / F64(sizes.sum())
}
