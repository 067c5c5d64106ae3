// Measures how broad a rule is in one field, by what cuts of that field would do to it.
import ./cuts { count_below, edges_inside, is_in_part, runs_reached }
import ./fields { are_spaced }
import ./rules { Range, Rank, RuleCount, RuleTable, max_rules }

// A share of the edges in one field, which are the places where its rules start and stop. A range's
// length would say little, since a field has no stated limits, and its rules may crowd into a
// corner.
pub type Share = u16

pub const whole: Share = 1024

// What cuts of one field would do to a rule. It's copied by those at the edges that it crosses, and
// they can't part it from the rules whose edges it holds, which include its own.
pub data Breadth { crossed: Share = whole, held: Share = whole }

// It's best to cross the least, unless that leaves a rule among far more that it can't be parted
// from, as a field with just a few values would.
pub fn Breadth.is_less(self, other: Breadth) -> Bool {
  if @holds_far_more(other) { return false }
  @crossed < other.crossed or other.holds_far_more(self)
}

fn Breadth.holds_far_more(self, other: Breadth) -> Bool { @held > 2 * Int(other.held) + 2 }

// A field's edges, thinned evenly. `places` counts each just once, or else a range would seem
// narrow when many rules share its ends, as they do a wildcard's.
pub type Ruler { edges: List<Int>, places: List<Int> }
  claim @edges.is_sorted() and @edges.size <= max_marks
  claim @places.is_sorted() and @places.size <= max_marks

const max_marks = 1024

pub fn Ruler.new(take edges: List<Int>) -> Ruler {
  proved require edges.is_sorted() and edges.size <= 32 * max_rules

  all = thinned(edges)
  edges.dedup()
  Ruler { edges: all, places: thinned(edges) }
}

fn thinned(edges: [Int]) -> List<Int> {
  proved require edges.is_sorted() and edges.size <= 32 * max_rules
  claim result.is_sorted() and result.size <= max_marks

  if edges.size <= max_marks { return edges }
  List.filled_by(max_marks, mark => edges[mark * edges.size / max_marks])
}

pub inline fn Ruler.measure(self, table: RuleTable, rank: Rank, field: Size) -> Breadth {
  proved require rank < table.size() and field < table.field_count

  list = table.list(rank, field)
  if list.is_empty() { @measure_range(table.range(rank, field)) } else { @measure_list(list) }
}

// A list is copied once for each part that it reaches after its first, however far apart they are.
fn Ruler.measure_list(self, list: [Range]) -> Breadth {
  proved require are_spaced(list) and list.size > 0

  if @places.is_empty() { return Breadth {} }
  var reached = 0, held = 0
  runs = runs_reached(@places, list)
  prove is_in_part(list[0], @places, count_below(@places, list[0].low)) and runs.size > 0
  for done, run in runs {
    invariant done <= reached <= if done == 0 { 0 } else { runs[done - 1].high + 1 }

    reached += run.high - run.low + 1
  }

  for done, range in list {
    // No two ranges hold the same edge.
    invariant 0 <= held <= @edges.size
    invariant held == 0 or (done > 0 and @edges[held - 1] <= list[done - 1].high)

    held += count_below(@edges, range.high.saturating_add(1))
      - count_below(@edges, range.low.saturating_sub(1))
  }

  Breadth { crossed: share_of(@places, reached - 1), held: share_of(@edges, held) }
}

fn Ruler.measure_range(self, range: Range) -> Breadth {
  proved require range.low <= range.high

  if @places.is_empty() or (range.low <= @places[0] and range.high > @places[@places.size - 1]) {
    return Breadth {}
  }

  // A range's own edges are the value before its start, and its end.
  Breadth {
    crossed: share_between(@places, range.low, range.high),
    held: share_between(@edges, range.low.saturating_sub(1), range.high.saturating_add(1)),
  }
}

// The share of the marks that are at least `start`, and below `end`.
fn share_between(marks: [Int], start: Int, end: Int) -> Share {
  proved require marks.is_sorted() and marks.size <= max_marks and start <= end

  share_of(marks, count_below(marks, end) - count_below(marks, start))
}

fn share_of(marks: [Int], count: Int) -> Share {
  proved require 0 <= count <= marks.size <= max_marks

  if marks.is_empty() { whole } else { u16(count * whole / marks.size) }
}

// The breadth of each rule in one field.
pub type Column {
  pub readonly field: Size,
  pub readonly crossed: List<Share>,
  pub readonly held: List<Share>,
}
  claim @held.size == @crossed.size <= max_rules

pub fn Column.new(table: RuleTable, pool: [Rank], field: Size) -> Column {
  proved require field < table.field_count and table.has_ranks(pool) and pool.size <= max_rules
  claim result.field == field and result.crossed.size == pool.size

  // A sample of the rules could miss all those that limit this field.
  ruler = Ruler.new(inner_edges(table, pool, field))
  var column = Column {
    field,
    crossed: List.filled(pool.size, whole),
    held: List.filled(pool.size, whole),
  }

  for rule, rank in pool {
    breadth = ruler.measure(table, rank, field)
    column.crossed[rule] = breadth.crossed
    column.held[rule] = breadth.held
  }

  column
}

// Stands for a field that parts no rule from any other.
pub fn Column.unparted(rule_count: RuleCount) -> Column {
  claim result.crossed.size == rule_count

  shares = List.filled(rule_count, whole)
  Column { field: 0, crossed: shares, held: shares }
}

// Gives each rule the lesser of its breadths here and in another column, unless it's broad there.
pub fn Column.narrow_to(edit self, other: Column, widest: Share) {
  proved require other.crossed.size == @crossed.size
  claim @crossed.size == old @crossed.size

  for rule, crossed in other.crossed {
    if crossed > widest { continue }
    @held[rule] = min(@held[rule], other.held[rule])
    @crossed[rule] = min(@crossed[rule], crossed)
  }
}

pub fn Column.breadth(self, rule: Size) -> Breadth {
  proved require rule < @crossed.size

  Breadth { crossed: @crossed[rule], held: @held[rule] }
}

// Returns the edges of some rules, without the outermost, which are the wildcards'.
fn inner_edges(table: RuleTable, ranks: [Rank], field: Size) -> List<Int> {
  proved require field < table.field_count and table.has_ranks(ranks)
  claim result.is_sorted() and result.size <= 32 * ranks.size

  lows = ranks.map(rank => table.range(rank, field).low)
  highs = ranks.map(rank => table.range(rank, field).high)
  edges_inside(table, ranks, field, Range(lows.min() else 0, highs.max() else 0))
}
