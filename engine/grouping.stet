// Decides which tree each rule goes in. A rule that's broad in a field is copied by nearly every
// cut of that field, so each tree but the last has a field of its own, and takes the rules that are
// narrowest in it. The last takes the rules that are broad in all of those, and may be empty.
part proofs/grouping

import ./boxes { box_encloses }
import ./burying { Covers }
import ./cuts { count_below, edges_inside, is_in_part, runs_reached }
import ./fields { are_spaced }
import ./rules {
  Range, Rank, Rule, RuleCount, RuleTable, accepts, encloses, is_rising, max_fields, max_rules,
}
import ./sampling { sample_of, sample_of_all }

pub type Groups {
  // The field that each tree's rules are narrow in. The last tree has none.
  pub readonly fields: List<Size> = [],
  // A rule's home is the tree that it's in. These go by rank.
  pub readonly homes: List<u32> = [],
  pub readonly covers: Covers = Covers.empty(),
  widest: Share = 0,
}
  claim @fields.size <= max_fields
    and every home in @homes { home == buried or home <= @fields.size }

// Stands for the home of a rule that's in no tree.
pub const buried: u32 = 0xffff_ffff

pub fn Groups.empty() -> Groups { Groups {} }

// Every lookup has to visit each tree, so there are only as many as save a lot of copying.
pub fn Groups.new(table: RuleTable, leaf_size: Int) -> Groups {
  claim result.is_for(table) and result.loses_none(table.rules, [])

  (covers, pool) = Covers.new(table)
  field_count = if pool.size > leaf_size { table.field_count } else { 0 }
  all_columns = List.filled_by(field_count, field => Column.new(table, pool, field))
  widest = widest_narrow(all_columns, pool.size)
  columns = choose_columns(all_columns, pool.size, widest, leaf_size)
  var homes = List.filled(table.size(), buried)
  for at, rank in pool {
    invariant every home in homes { home == buried or home <= columns.size }
    invariant every done in pool[..at] { homes[done] != buried }

    homes[rank] = u32(narrowest(columns.size, widest, tree => columns[tree].breadth(at)))
  }

  Groups { fields: columns.map(column => column.field), homes, covers, widest }
}

fn choose_columns(
  take columns: List<Column>,
  rule_count: RuleCount,
  widest: Share,
  leaf_size: Int,
) -> List<Column> {
  spec given = old columns
  proved require every column in columns { column.crossed.size == rule_count }
  claim every column in result { column.crossed.size == rule_count }
  claim result.size <= given.size and every column in result {
    any other in given { other.field == column.field }
  }

  var chosen = List<Column>()
  unparted = List.filled(rule_count, whole)
  var best = Column { field: 0, held: unparted, crossed: unparted }
  broad = broad_count(columns, rule_count, widest)
  while columns.find_max_by(column => column.offer_over(best, widest).merit(leaf_size))
      is some(at) {
    invariant best.crossed.size == rule_count
      and every column in chosen + columns { column.crossed.size == rule_count }
    invariant every column in chosen + columns {
      any other in given { other.field == column.field }
    }

    column = columns.remove(at)
    offer = column.offer_over(best, widest)
    if not offer.is_worth_a_tree(leaf_size, broad, is_first: chosen.is_empty()) { break }
    for rule, crossed in column.crossed {
      if crossed > widest { continue }
      best.held[rule] = min(best.held[rule], column.held[rule])
      best.crossed[rule] = min(best.crossed[rule], crossed)
    }

    chosen.push(column)
  }

  // A tie goes to the earlier tree, so that one which could take every rule does.
  chosen.sorted_by(column => column.crossed.sum(share => Int(share)))
}

// How many rules are broad in every field.
fn broad_count(columns: [Column], rule_count: RuleCount, widest: Share) -> RuleCount {
  proved require every column in columns { column.crossed.size == rule_count }

  var count = 0
  for rule in 0..rule_count {
    if columns.all(column => column.crossed[rule] > widest) { count += 1 }
  }

  count
}

// A share of the edges in one field, which are the places where its rules start and stop. A range's
// length would say little, since a field has no stated limits, and its rules may crowd into a
// corner.
type Share = u16

const whole: Share = 1024

// A new rule is measured against a sample of all the rules, or of just one tree's if it would have
// fewer than this many of those.
const least_sample = 16

// A rule is broad in a field if it crosses more than this share. Where rules are piled deep, the
// broad ones hide most of what's under them, so more of the others gain by joining them.
fn widest_narrow(columns: [Column], rule_count: Size) -> Share {
  proved require every column in columns { column.crossed.size == rule_count }

  var volumes = List.filled(rule_count, 1.0)
  for column in columns {
    for rule, edit volume in volumes { volume *= F64(column.crossed[rule]) / F64(whole) }
  }

  if volumes.sum() > deep_pile { whole / 16 } else { whole / 4 }
}

// How many rules match a typical input, where they count as piled deep.
const deep_pile = 24.0

// Returns the tree in whose field a rule is narrowest, or the last tree if it's broad in all.
inline fn narrowest(field_count: Size, widest: Share, breadth_in: fn(Size) -> Breadth) -> Size {
  var best = field_count, least = Breadth {}
  for tree in 0..field_count {
    breadth = breadth_in(tree)
    if breadth.crossed <= widest and breadth.is_less(least) { (best, least) = (tree, breadth) }
  }

  best
}

// What cuts of one field would do to a rule. It's copied by those at the edges that it crosses, and
// they can't part it from the rules whose edges it holds, which include its own.
data Breadth { crossed: Share = whole, held: Share = whole }

// It's best to cross the least, unless that leaves a rule among far more that it can't be parted
// from, as a field with just a few values would.
fn Breadth.is_less(self, other: Breadth) -> Bool {
  if @holds_far_more(other) { return false }
  @crossed < other.crossed or other.holds_far_more(self)
}

fn Breadth.holds_far_more(self, other: Breadth) -> Bool { @held > 2 * Int(other.held) + 2 }

// A field's edges, thinned evenly. `places` counts each just once, or else a range would seem
// narrow when many rules share its ends, as they do a wildcard's.
type Ruler { edges: List<Int>, places: List<Int> }
  claim @edges.is_sorted() and @edges.size <= max_marks
  claim @places.is_sorted() and @places.size <= max_marks

const max_marks = 1024

fn Ruler.new(take edges: List<Int>) -> Ruler {
  proved require edges.is_sorted() and edges.size <= 32 * max_rules

  all = thinned(edges)
  edges.dedup()
  Ruler { edges: all, places: thinned(edges) }
}

fn thinned(edges: [Int]) -> List<Int> {
  proved require edges.is_sorted() and edges.size <= 32 * max_rules
  claim result.is_sorted() and result.size <= max_marks

  if edges.size <= max_marks { return edges }
  List.filled_by(max_marks, mark => edges[mark * edges.size / max_marks])
}

inline fn Ruler.measure(self, table: RuleTable, rank: Rank, field: Size) -> Breadth {
  proved require rank < table.size() and field < table.field_count

  list = table.list(rank, field)
  if list.is_empty() { @measure_range(table.range(rank, field)) } else { @measure_list(list) }
}

// A list is copied once for each part that it reaches after its first, however far apart they are.
fn Ruler.measure_list(self, list: [Range]) -> Breadth {
  proved require are_spaced(list) and list.size > 0

  if @places.is_empty() { return Breadth {} }
  var reached = 0, held = 0
  runs = runs_reached(@places, list)
  prove is_in_part(list[0], @places, count_below(@places, list[0].low)) and runs.size > 0
  for done, run in runs {
    invariant done <= reached <= if done == 0 { 0 } else { runs[done - 1].high + 1 }

    reached += run.high - run.low + 1
  }

  for done, range in list {
    // No two ranges hold the same edge.
    invariant 0 <= held <= @edges.size
    invariant held == 0 or (done > 0 and @edges[held - 1] <= list[done - 1].high)

    held += count_below(@edges, range.high.saturating_add(1))
      - count_below(@edges, range.low.saturating_sub(1))
  }

  Breadth { crossed: share_of(@places, reached - 1), held: share_of(@edges, held) }
}

fn Ruler.measure_range(self, range: Range) -> Breadth {
  proved require range.low <= range.high

  if @places.is_empty() or (range.low <= @places[0] and range.high > @places[@places.size - 1]) {
    return Breadth {}
  }

  // A range's own edges are the value before its start, and its end.
  Breadth {
    crossed: share_between(@places, range.low, range.high),
    held: share_between(@edges, range.low.saturating_sub(1), range.high.saturating_add(1)),
  }
}

// The share of the marks that are at least `start`, and below `end`.
fn share_between(marks: [Int], start: Int, end: Int) -> Share {
  proved require marks.is_sorted() and marks.size <= max_marks and start <= end

  share_of(marks, count_below(marks, end) - count_below(marks, start))
}

fn share_of(marks: [Int], count: Int) -> Share {
  proved require 0 <= count <= marks.size <= max_marks

  if marks.is_empty() { whole } else { u16(count * whole / marks.size) }
}

// The breadth of each rule in one field.
type Column { field: Size, crossed: List<Share>, held: List<Share> }
  claim @held.size == @crossed.size <= max_rules

fn Column.new(table: RuleTable, pool: [Rank], field: Size) -> Column {
  proved require field < table.field_count and table.has_ranks(pool) and pool.size <= max_rules
  claim result.field == field and result.crossed.size == pool.size

  // A sample of the rules could miss all those that limit this field.
  ruler = Ruler.new(inner_edges(table, pool, field))
  var column = Column {
    field,
    crossed: List.filled(pool.size, whole),
    held: List.filled(pool.size, whole),
  }

  for rule, rank in pool {
    breadth = ruler.measure(table, rank, field)
    column.crossed[rule] = breadth.crossed
    column.held[rule] = breadth.held
  }

  column
}

fn Column.breadth(self, rule: Size) -> Breadth {
  proved require rule < @crossed.size

  Breadth { crossed: @crossed[rule], held: @held[rule] }
}

// Returns the edges of some rules, without the outermost, which are the wildcards'.
fn inner_edges(table: RuleTable, ranks: [Rank], field: Size) -> List<Int> {
  proved require field < table.field_count and table.has_ranks(ranks)
  claim result.is_sorted() and result.size <= 32 * ranks.size

  lows = ranks.map(rank => table.range(rank, field).low)
  highs = ranks.map(rank => table.range(rank, field).high)
  edges_inside(table, ranks, field, Range(lows.min() else 0, highs.max() else 0))
}

// What a tree for one more field would do.
data Offer {
  // How much further it would part the rules than the best of the chosen fields does.
  gain: Int,
  // How many rules it would spare each of the other trees' cuts from copying.
  spared: Int,
  // How many of the last tree's rules it would take, and how many it would leave there.
  taken: RuleCount,
  left: RuleCount,
}

fn Column.offer_over(self, best: Column, widest: Share) -> Offer {
  proved require best.crossed.size == @crossed.size

  var gain = 0, spared = 0, taken = 0, left = 0
  for rule, crossed in @crossed {
    if crossed <= widest { gain += max(Int(best.held[rule]) - @held[rule], 0) }
    if best.crossed[rule] <= widest {
      spared += max(Int(best.crossed[rule]) - crossed, 0)
    } else if crossed > widest {
      left += 1
    } else {
      taken += 1
    }
  }

  Offer { gain, spared: spared / whole, taken, left }
}

// A leaf can carry this many copies without being cut much further.
fn few_copies(leaf_size: Int) -> Int { min(leaf_size / 2, 16) }

// The choosing stops at the first field that isn't worth a tree, so those that would do nothing
// come last.
fn Offer.merit(self, leaf_size: Int) -> (Bool, Int) {
  (@taken > 0 or @spared > few_copies(leaf_size), @gain)
}

// The last tree can be cut along this field too, so the field needs a tree of its own only to spare
// the other trees a lot of copies, or to leave out many rules that are broad in it.
fn Offer.is_worth_a_tree(self, leaf_size: Int, broad: RuleCount, is_first: Bool) -> Bool {
  if is_first { return @taken > 0 }
  few = few_copies(leaf_size)

  // Many fields may each have just a few of the last tree's rules. Every one of them would need a
  // cut that copies all the rest, and those copies multiply, so then even a few are worth taking.
  last = Int(@taken) + @left
  is_crowded = last > leaf_size and last - broad > few
  @spared > few or (@left > few and @taken > if is_crowded { 0 } else { few })
}

// How many rules are in earlier trees than this one.
pub spec fn Groups.count_before(self, tree: Int) -> Int { @homes.count(home => home < tree) }

pub fn Groups.tree_count(self) -> Size { @fields.size + 1 }

// Takes note of a rule that's just been put in the table. It's in no tree until it's placed.
pub fn Groups.insert(edit self, rank: Rank) {
  proved require rank <= @homes.size and every cover in @covers.ranks { cover < max_rules }
  claim @homes == (old @homes)[..rank] + [buried] + (old @homes)[rank..]
  claim is_pushed_down(@covers.ranks, old @covers.ranks, rank)

  @homes.insert(rank, buried)
  @covers.insert(rank)
}

// Chooses a tree for a rule that's in none, by its breadth among each tree's rules, or returns none
// if it's buried.
pub fn Groups.place(edit self, table: RuleTable, rank: Rank) -> Size? {
  proved require @is_for(table) and rank < table.size()
  claim if result is some(tree) {
    tree < @tree_count() and @homes == (old @homes).with_item_at(rank, u32(tree))
  } else {
    @homes == old @homes and @covers.has_cover(table.rules, rank)
  }

  if @covers.buries(table, rank) { return none }

  sample = sample_of_all(table)
  tree = narrowest(@fields.size, @widest, each => {
    var members = sample.filter(other => @homes[other] == each)
    if members.size < least_sample { members = sample_of(@members(each)) }
    edges = edges_inside(table, members, @fields[each], Range.any())
    Ruler.new(edges).measure(table, rank, @fields[each])
  })

  @homes[rank] = u32(tree)
  tree
}

pub fn Groups.home_of(self, rank: Rank) -> Size? {
  proved require rank < @homes.size

  if @homes[rank] == buried { none } else { @homes[rank] }
}

// Forgets a rule that's been taken out of the table, and returns the rules that only it buried.
// Those have to be placed.
pub fn Groups.remove(
  edit self,
  table: RuleTable,
  rank: Rank,
  ranges: [Range],
  before: ProofOnly<List<Rule>>,
) -> List<Rank> {
  proved require rank < before.size
    and table.rules == before.without(rank)
    and ranges == before[rank].box()
  proved require ranges.size == table.field_count
    and @homes.size == before.size
    and @loses_none(before, [])
  proved require (every cover in @covers.ranks { cover < before.size })
    and every field in @fields { field < table.field_count }
  claim @homes == (old @homes).without(rank) and @is_for(table) and @loses_none(table.rules, result)
  claim is_rising(result)
    and every other in result { other < @homes.size and @homes[other] == buried }

  @homes.remove(rank)
  var uncovered = List<Rank>()
  was_cover = @covers.remove(rank)
  prove every other, home in @homes {
    if home == buried and not @covers.has_cover(table.rules, other) {
      was_cover and other >= rank and encloses(ranges, table.rules[other].box())
    }
  }

  if not was_cover { return uncovered }

  for number in Int(rank)..@homes.size {
    // Each buried rule so far either has another cover, or is on its way back.
    invariant every done in 0..number {
      @homes[done] != buried or @covers.has_cover(table.rules, done) or uncovered.has(u32(done))
    }

    other = u32(number)
    if @homes[other] == buried
        and box_encloses(ranges, table.ranges_of(other))
        and not @covers.buries(table, other) {
      uncovered.push(other)
    }
  }

  uncovered
}

// Returns a tree's rules in priority order.
pub fn Groups.members(self, tree: Size) -> List<Rank> {
  proved require @homes.size <= max_rules
  claim result.size == @count_before(tree + 1) - @count_before(tree)
  claim is_rising(result) and every rank in result { rank < @homes.size and @homes[rank] == tree }
  claim every rank, home in @homes { home != tree or result.has(u32(rank)) }

  var ranks = List<Rank>()
  for rank, home in @homes {
    if home == tree { ranks.push(u32(rank)) }
  }

  ranks
}

// The claims above are written in terms of these definitions, which are never compiled.

pub spec fn Groups.held_bytes(self) -> Int {
  8 * @fields.size + 4 * @homes.size + 4 * @covers.ranks.size
}

pub spec fn Groups.is_for(self, table: RuleTable) -> Bool {
  @homes.size == table.rules.size
    and table.has_ranks(@covers.ranks)
    and every field in @fields { field < table.field_count }
}

// Whether each rule is in a tree, or is inside an earlier rule, or is still waiting to be placed.
pub spec fn Groups.loses_none(self, rules: [Rule], waiting: [Rank]) -> Bool {
  opaque
  every rank, home in @homes {
    home != buried or @covers.has_cover(rules, rank) or any other in waiting { other == rank }
  }
}

pub spec fn is_pushed_down(after: [Rank], before: [Rank], first: Rank) -> Bool {
  after.size == before.size and every at, rank in before { after[at] == rank + Int(rank >= first) }
}
