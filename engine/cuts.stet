// A cut divides a cell along one field. This module says which part a value falls in, and chooses
// the most helpful cut for a cell's rules.
part proofs/cuts

import sorted/numbers { sort_ints }
import ./boxes { is_edged }
import ./fields { are_spaced, has_value, overlap, overlapping }
import ./rules { Range, Rank, Rule, RuleTable, accepts, is_inside, is_listing, max_rules, meets }
import ./hiding { has_edge_in, is_edged_in }
import ./sampling { sample_of }

// A search compares a value with this many points at once. Only a root's cut may have more parts.
pub const max_parts = 32

pub type PartCount = Int where 2 <= it <= max_parts

// Each point is the last value of a part, and they're in order. The last part has none.
pub data Cut { field: Size, points: List<Int> = [] }

pub fn Cut.part_for(self, value: Int) -> Size {
  claim result <= @points.size
  claim if @is_in_order() { result == @part_holding(value) }

  count_below(@points, value)
}

// This is a binary search with no jumps for the processor to mispredict.
pub inline fn count_below(sorted: [Int], value: Int) -> Size {
  claim result <= sorted.size
  claim if sorted.is_sorted() {
    every at, item in sorted { (at < result) == (item < value) }
  }

  if sorted.is_empty() { return 0 }
  var start = 0, size = sorted.size
  while size > 1 {
    // What's left to search is never empty, and stays inside the list.
    invariant start >= 0 and size >= 1 and start + size <= sorted.size
    invariant if sorted.is_sorted() {
      (start == 0 or sorted[start - 1] < value)
        and (start + size == sorted.size or sorted[start + size - 1] >= value)
    }

    half = size / 2
    start += half * Int(sorted[start + half - 1] < value)
    size -= half
  }

  start + Int(sorted[start] < value)
}

pub fn Cut.part_count(self) -> Size { @points.size + 1 }

// Returns one part of a cell, which is a range on each field.
pub fn Cut.part_of(self, cell: [Range], part: Size) -> List<Range> {
  proved require @divides(cell) and part < @part_count()
  claim result == @part_cell(cell, part)

  var smaller = copy cell
  if part > 0 { smaller[@field].low = @points[part - 1] + 1 }
  if part < @points.size { smaller[@field].high = @points[part] }
  smaller
}

// Returns the runs of parts that a list reaches, where each point is the last value of a part. It
// skips the ranges that add no part, so a long list takes hardly longer than a short one.
pub fn runs_reached(points: [Int], list: [Range]) -> List<Range> {
  proved require points.is_sorted() and are_spaced(list)
  claim are_spaced(result) and every run in result { 0 <= run.low and run.high <= points.size }
  claim every part in 0..points.size + 1 {
    has_value(result, part) == any range in list { is_in_part(range, points, part) }
  }

  var runs = List<Range>(), at = 0
  spec var done = 0
  while at < list.size {
    // The runs are right for the parts before `done`, and the ranges before `at` reach no others.
    invariant 0 <= at <= list.size and 0 <= done <= points.size and are_spaced(runs)
    invariant every run in runs { 0 <= run.low and run.high < done }
    invariant done == if runs.is_empty() { 0 } else { runs[runs.size - 1].high + 1 }
    invariant every k, range in list { (k < at) == (done > 0 and range.high <= points[done - 1]) }
    invariant every part in 0..done {
      has_value(runs, part) == any range in list { is_in_part(range, points, part) }
    }

    decreases points.size - done

    (first, last) = (count_below(points, list[at].low), count_below(points, list[at].high))
    if edit runs.last() is some(run) and first <= run.high + 1 {
      run.high = last
    } else {
      runs.push(Range(first, last))
    }

    prove every part in done..last + 1 {
      (first <= part) == any range in list { is_in_part(range, points, part) }
    } by {
      prove (first <= part) == is_in_part(list[at], points, part)
    }

    if last == points.size { break }
    spec done = last + 1
    at = list.partition_point(range => range.high <= points[last])
  }

  runs
}

// Returns the rules that reach each part, in the order that they were given. They all have to
// overlap the cell that's cut. A list doesn't reach the parts that fall between its ranges.
pub fn Cut.distribute(self, table: RuleTable, cell: [Range], ranks: [Rank]) -> List<List<Rank>> {
  proved require cell.size == table.field_count and @divides(cell) and table.has_ranks(ranks)
  claim result.size == @part_count()
  claim every part, found in result { found == @reaching(table.rules, cell, ranks, part) }

  var parts = List.filled(@part_count(), List<Rank>())
  for done, rank in ranks {
    invariant every part, found in parts {
      found == @reaching(table.rules, cell, ranks[..done], part)
    }

    list = table.list(rank, @field)
    if list.is_empty() {
      add_to_run(edit parts, @run_of(table.range(rank, @field)), rank)
    } else {
      spec before = parts
      runs = runs_reached(@points, overlapping(list, cell[@field]))
      for number, run in runs {
        invariant every part, found in parts {
          found
            == if has_value(runs[..number], part) { before[part] + [rank] } else { before[part] }
        }

        add_to_run(edit parts, run, rank)
      }

      prove every part in 0..parts.size {
        has_value(runs, part) == @gives(table.rules[rank], cell, part)
      }
    }

    prove every part in 0..parts.size {
      parts[part] == @reaching(table.rules, cell, ranks[..done + 1], part)
    } by {
      reaching_grows(self, table.rules, cell, ranks, done, part)
    }
  }

  parts
}

inline fn Cut.run_of(self, range: Range) -> Range {
  Range(@part_for(range.low), @part_for(range.high))
}

inline fn add_to_run(edit parts: [List<Rank>], run: Range, rank: Rank) {
  proved require 0 <= run.low <= run.high < parts.size
  claim every part, found in parts {
    found
      == if run.low <= part <= run.high { (old parts)[part] + [rank] } else { (old parts)[part] }
  }

  for part in run.low..run.high + 1 { parts[part].push(rank) }
}

// How many rules start in one part of a cut, and how many end there. One that has a list starts
// again after each part that it skips.
data Tally { starts: Int = 0, ends: Int = 0 }

fn Cut.tallies(self, table: RuleTable, cell: [Range], ranks: [Rank]) -> List<Tally> {
  proved require @can_weigh(table, cell, ranks)
  claim result.size == @part_count() and are_within(result, ranks.size)

  var tallies = List.filled(@part_count(), Tally {})
  for done, rank in ranks {
    invariant are_within(tallies, done)

    list = table.list(rank, @field)
    if list.is_empty() {
      count_run(edit tallies, @run_of(table.range(rank, @field)))
    } else {
      runs = runs_reached(@points, overlapping(list, cell[@field]))
      for number, run in runs {
        // No two runs start or end in the same part.
        invariant every part, tally in tallies {
          most = done + Int(number > 0 and part <= runs[number - 1].high)
          0 <= tally.starts <= most and 0 <= tally.ends <= most
        }

        count_run(edit tallies, run)
      }
    }
  }

  tallies
}

inline fn count_run(edit tallies: [Tally], run: Range) {
  proved require 0 <= run.low < tallies.size and 0 <= run.high < tallies.size
  proved require are_within(tallies, max_rules)

  tallies[run.low].starts += 1
  tallies[run.high].ends += 1
}

// How many rules each part would have.
pub fn Cut.sizes(self, table: RuleTable, cell: [Range], ranks: [Rank]) -> List<Int> {
  proved require @can_weigh(table, cell, ranks)
  claim result.size <= 256
  claim every size in result { -256 * ranks.size <= size <= 256 * ranks.size }

  var sizes = List<Int>(), crossing = 0
  for part, tally in @tallies(table, cell, ranks) {
    invariant -part * ranks.size <= crossing <= part * ranks.size

    sizes.push(crossing + tally.starts)
    crossing += tally.starts - tally.ends
  }

  sizes
}

// How many of the rules reach more than one part.
pub fn Cut.crossing(self, table: RuleTable, cell: [Range], ranks: [Rank]) -> Size {
  proved require @can_weigh(table, cell, ranks)
  claim result <= ranks.size

  ranks.count(rank => {
    range = table.range_in(rank, @field, cell[@field])
    @part_for(range.low) != @part_for(range.high)
  })
}

// Joins neighboring parts for as long as they stay within a limit, since keeping those apart would
// only cost memory. The limit may depend on how many rules cross into the first of them.
pub inline fn Cut.joined(
  self,
  table: RuleTable,
  cell: [Range],
  ranks: [Rank],
  limit: fn(Int) -> Int,
) -> Cut {
  proved require @can_weigh(table, cell, ranks)
  claim result.is_coarser_than(self)

  var joined = Cut { field: @field }, size = 0, crossing = 0, most = limit(0)
  for part, tally in @tallies(table, cell, ranks) {
    invariant -part * max_rules <= crossing <= part * max_rules
    invariant -part * max_rules <= size <= part * max_rules
    invariant joined.is_coarser_than(self) and joined.points.size <= max(part - 1, 0)
    invariant every point in joined.points { point <= @points[part - 2] }

    if part > 0 and size + tally.starts > most {
      joined.points.push(@points[part - 1])
      (size, most) = (crossing, limit(crossing))
    }

    size += tally.starts
    crossing += tally.starts - tally.ends
  }

  joined
}

// Returns the cut that leaves the least crowded parts, or none if the sampled rules all fill the
// cell, so that no cut could tell them apart.
pub fn best_cut(table: RuleTable, cell: [Range], ranks: [Rank], parts: PartCount) -> Cut? {
  proved require cell.size == table.field_count and is_listing(table.rules, cell, ranks)
  proved require ranks.size <= max_rules
  claim if result is some(cut) { cut.divides(cell) and cut.part_count() <= parts }
  claim if ranks.size > 0 and has_edge_in(table.rules[ranks[0]], cell) { result is not none }

  sample = sample_of(ranks)
  var cuts = List<Cut>()
  for field, extent in cell {
    invariant every cut in cuts { cut.divides(cell) and cut.part_count() <= parts }
    invariant if ranks.size > 0 and cuts.is_empty() {
      every done in 0..field { not is_edged_in(table.rules[ranks[0]], done, cell[done]) }
    }

    cuts.push(even_cut(field, edges_inside(table, sample, field, extent), parts) else continue)
  }

  cuts.swap_remove(try cuts.find_min_by(cut => cut.crowding(table, cell, ranks)))
}

// Only this many of a list's ranges are looked at for edges. Otherwise each cell would take as long
// as the lists in the fields that haven't been cut.
const most_ranges = 16

// Returns, in order, each value after which one of the rules starts or stops within the extent.
pub fn edges_inside(table: RuleTable, ranks: [Rank], field: Size, extent: Range) -> List<Int> {
  proved require field < table.field_count and table.has_ranks(ranks)
  spec is_met = every rank in ranks { overlap(table.rules[rank].box()[field], extent) }
  claim result.is_sorted() and result.size <= 2 * most_ranges * ranks.size
  claim every edge in result { edge < Int.max_value() }
  claim if is_met {
    every edge in result { extent.low <= edge < extent.high }
  }

  claim if ranks.size > 0 and is_edged_in(table.rules[ranks[0]], field, extent) { result.size > 0 }

  var edges = List<Int>()
  edges.reserve(2 * ranks.size)
  for rank in ranks {
    list = table.list(rank, field)
    if list.is_empty() {
      add_edges(edit edges, table.range(rank, field), extent)
    } else {
      edges.extend(list_edges(list, extent))
    }
  }

  sort_ints(edit edges)
  edges
}

fn list_edges(list: [Range], extent: Range) -> List<Int> {
  proved require are_spaced(list)
  claim result.size <= 2 * most_ranges
  claim every edge in result { extent.low <= edge < extent.high }
  claim result.size > 0
    or every range in list { not (overlap(range, extent) and is_edged(range, extent)) }

  inside = overlapping(list, extent)
  count = min(inside.size, most_ranges)
  var edges = List<Int>()
  for step in 0..count {
    invariant step == 0 or edges.size > 0 or not is_edged(inside[0], extent)

    add_edges(edit edges, inside[step * inside.size / count], extent)
  }

  edges
}

inline fn add_edges(edit edges: List<Int>, range: Range, extent: Range) {
  if range.low > extent.low { edges.push(range.low - 1) }
  if range.high < extent.high { edges.push(range.high) }
}

// Gives each part about as many edges, so that the cut is fine only where the rules are dense.
fn even_cut(field: Size, edges: [Int], parts: PartCount) -> Cut? {
  proved require edges.is_sorted() and every edge in edges { edge < Int.max_value() }
  claim (result is none) == edges.is_empty()
  claim if result is some(cut) {
    cut.field == field
      and cut.is_in_order()
      and cut.part_count() <= parts
      and every point in cut.points { edges.has(point) }
  }

  if edges.is_empty() { return none }

  var cut = Cut { field }, used = 0
  for part in 0..parts - 1 {
    if used == edges.size { break }
    point = edges[used + (edges.size - used) / (parts - part)]
    cut.points.push(point)
    used = count_below(edges, point + 1)
  }

  cut
}

// The size of the part that a copy of a rule lands in, on average. The plain mean of the parts'
// sizes would favor a cut that trims off empty space and separates nothing.
pub fn Cut.crowding(self, table: RuleTable, cell: [Range], ranks: [Rank]) -> F64 {
  proved require @can_weigh(table, cell, ranks)
  claim never panics

  sample = sample_of(ranks)
  sizes = @sizes(table, cell, sample)
  prove every size in sizes {
    -(1 << 17) <= size <= 1 << 17 and 0 <= size * size <= 1 << 34
  }

  F64(sizes.sum(size => size * size)) / F64(sizes.sum()) * F64(ranks.size) / F64(sample.size)
}

// The claims above are written in terms of these definitions, which are never compiled.

pub spec fn Cut.is_in_order(self) -> Bool {
  every later in 0..@points.size {
    every earlier in 0..later { @points[earlier] < @points[later] }
  }
}

// Whether each part of the cut has some of the cell.
pub spec fn Cut.divides(self, cell: [Range]) -> Bool {
  @field < cell.size
    and @is_in_order()
    and every point in @points { cell[@field].low <= point < cell[@field].high }
}

// Whether the rules in each part can be counted. No cut has more parts than a grid's table.
pub spec fn Cut.can_weigh(self, table: RuleTable, cell: [Range], ranks: [Rank]) -> Bool {
  cell.size == table.field_count
    and @field < cell.size
    and @is_in_order()
    and @points.size < 256
    and table.has_ranks(ranks)
    and ranks.size <= max_rules
}

pub spec fn Cut.is_coarser_than(self, finer: Cut) -> Bool {
  @field == finer.field
    and @is_in_order()
    and @points.size <= finer.points.size
    and every point in @points { finer.points.has(point) }
}

pub spec fn Cut.part_holding(self, value: Int) -> Int {
  opaque

  claim 0 <= result <= @points.size
  claim every at in 0..result { @points[at] < value }
  claim result == @points.size or value <= @points[result]

  @points.find_where(point => value <= point) else @points.size
}

pub spec fn Cut.part_cell(self, cell: [Range], part: Int) -> [Range] {
  claim result.size == cell.size

  if @field >= cell.size or not 0 <= part <= @points.size { return cell }
  low = if part > 0 { min(@points[part - 1] + 1, Int.max_value()) } else { cell[@field].low }
  high = if part < @points.size { @points[part] } else { cell[@field].high }
  cell.with_item_at(@field, Range { low, high })
}

pub spec fn Cut.reaches(self, box: [Range], part: Int) -> Bool {
  @field < box.size and @part_holding(box[@field].low) <= part <= @part_holding(box[@field].high)
}

// Whether a range has some of the values after the point before a part, and up to its own.
pub spec fn is_in_part(range: Range, points: [Int], part: Int) -> Bool {
  0 <= part <= points.size
    and (part == 0 or points[part - 1] < range.high)
    and (part == points.size or range.low <= points[part])
}

// Whether a rule's box reaches a part, and so does any list that it has in the cut's field.
pub spec fn Cut.gives(self, rule: Rule, cell: [Range], part: Int) -> Bool {
  @reaches(rule.box(), part)
    and @field < cell.size
    and (rule.lists()[@field].size == 0 or any range in rule.lists()[@field] {
      overlap(range, cell[@field]) and is_in_part(range, @points, part)
    })
}

pub spec fn Cut.reaching(self, rules: [Rule], cell: [Range], ranks: [Rank], part: Int) -> [Rank] {
  opaque
  ranks.filter(rank => rank < rules.size and @gives(rules[rank], cell, part))
}
