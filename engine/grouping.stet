// Decides which tree each rule goes in. A rule that's broad in a field is copied by nearly every
// cut of that field, so each tree but the last has a field of its own, and takes the rules that are
// narrowest in it. The last takes the rules that are broad in all of those, and may be empty.
part proofs/grouping

import ./boxes { box_encloses }
import ./burying { Covers }
import ./cuts { edges_inside }
import ./measuring { Breadth, Column, Ruler, Share, whole }
import ./rules {
  Range, Rank, Rule, RuleCount, RuleTable, accepts, encloses, is_rising, max_fields, max_rules,
}
import ./sampling { sample_of, sample_of_all }

pub type Groups {
  // The field that each tree's rules are narrow in. The last tree has none.
  pub readonly fields: List<Size> = [],
  // A rule's home is the tree that it's in. These go by rank.
  pub readonly homes: List<u32> = [],
  pub readonly covers: Covers = Covers.empty(),
  widest: Share = 0,
}
  claim @fields.size <= max_fields
    and every home in @homes { home == buried or home <= @fields.size }

// Stands for the home of a rule that's in no tree.
pub const buried: u32 = 0xffff_ffff

pub fn Groups.empty() -> Groups { Groups {} }

// Every lookup has to visit each tree, so there are only as many as save a lot of copying.
pub fn Groups.new(table: RuleTable, leaf_size: Int) -> Groups {
  claim result.is_for(table) and result.loses_none(table.rules, [])

  (covers, pool) = Covers.new(table)
  field_count = if pool.size > leaf_size { table.field_count } else { 0 }
  all_columns = List.filled_by(field_count, field => Column.new(table, pool, field))
  widest = widest_narrow(all_columns, pool.size)
  columns = choose_columns(all_columns, pool.size, widest, leaf_size)
  var homes = List.filled(table.size(), buried)
  for at, rank in pool {
    invariant every home in homes { home == buried or home <= columns.size }
    invariant every done in pool[..at] { homes[done] != buried }

    homes[rank] = u32(narrowest(columns.size, widest, tree => columns[tree].breadth(at)))
  }

  Groups { fields: columns.map(column => column.field), homes, covers, widest }
}

fn choose_columns(
  take columns: List<Column>,
  rule_count: RuleCount,
  widest: Share,
  leaf_size: Int,
) -> List<Column> {
  spec given = old columns
  proved require every column in columns { column.crossed.size == rule_count }
  claim every column in result { column.crossed.size == rule_count }
  claim result.size <= given.size and every column in result {
    any other in given { other.field == column.field }
  }

  var chosen = List<Column>(), best = Column.unparted(rule_count)
  broad = broad_count(columns, rule_count, widest)
  while columns.find_max_by(column => Offer.new(column, best, widest).merit(leaf_size))
      is some(at) {
    invariant best.crossed.size == rule_count
      and every column in chosen + columns { column.crossed.size == rule_count }
    invariant every column in chosen + columns {
      any other in given { other.field == column.field }
    }

    column = columns.remove(at)
    offer = Offer.new(column, best, widest)
    if not offer.is_worth_a_tree(leaf_size, broad, is_first: chosen.is_empty()) { break }
    best.narrow_to(column, widest)
    chosen.push(column)
  }

  // A tie goes to the earlier tree, so that one which could take every rule does.
  chosen.sorted_by(column => column.crossed.sum(share => Int(share)))
}

// How many rules are broad in every field.
fn broad_count(columns: [Column], rule_count: RuleCount, widest: Share) -> RuleCount {
  proved require every column in columns { column.crossed.size == rule_count }

  var count = 0
  for rule in 0..rule_count {
    if columns.all(column => column.crossed[rule] > widest) { count += 1 }
  }

  count
}

// A rule is broad in a field if it crosses more than this share. Where rules are piled deep, the
// broad ones hide most of what's under them, so more of the others gain by joining them.
fn widest_narrow(columns: [Column], rule_count: Size) -> Share {
  proved require every column in columns { column.crossed.size == rule_count }

  var volumes = List.filled(rule_count, 1.0)
  for column in columns {
    for rule, edit volume in volumes { volume *= F64(column.crossed[rule]) / F64(whole) }
  }

  if volumes.sum() > deep_pile { whole / 16 } else { whole / 4 }
}

// How many rules match a typical input, where they count as piled deep.
const deep_pile = 24.0

// Returns the tree in whose field a rule is narrowest, or the last tree if it's broad in all.
inline fn narrowest(field_count: Size, widest: Share, breadth_in: fn(Size) -> Breadth) -> Size {
  var best = field_count, least = Breadth {}
  for tree in 0..field_count {
    breadth = breadth_in(tree)
    if breadth.crossed <= widest and breadth.is_less(least) { (best, least) = (tree, breadth) }
  }

  best
}

// What a tree for one more field would do.
data Offer {
  // How much further it would part the rules than the best of the chosen fields does.
  gain: Int,
  // How many rules it would spare each of the other trees' cuts from copying.
  spared: Int,
  // How many of the last tree's rules it would take, and how many it would leave there.
  taken: RuleCount,
  left: RuleCount,
}

fn Offer.new(column: Column, best: Column, widest: Share) -> Offer {
  proved require best.crossed.size == column.crossed.size

  var gain = 0, spared = 0, taken = 0, left = 0
  for rule, crossed in column.crossed {
    if crossed <= widest { gain += max(Int(best.held[rule]) - column.held[rule], 0) }
    if best.crossed[rule] <= widest {
      spared += max(Int(best.crossed[rule]) - crossed, 0)
    } else if crossed > widest {
      left += 1
    } else {
      taken += 1
    }
  }

  Offer { gain, spared: spared / whole, taken, left }
}

// A leaf can carry this many copies without being cut much further.
fn few_copies(leaf_size: Int) -> Int { min(leaf_size / 2, 16) }

// The choosing stops at the first field that isn't worth a tree, so those that would do nothing
// come last.
fn Offer.merit(self, leaf_size: Int) -> (Bool, Int) {
  (@taken > 0 or @spared > few_copies(leaf_size), @gain)
}

// The last tree can be cut along this field too, so the field needs a tree of its own only to spare
// the other trees a lot of copies, or to leave out many rules that are broad in it.
fn Offer.is_worth_a_tree(self, leaf_size: Int, broad: RuleCount, is_first: Bool) -> Bool {
  if is_first { return @taken > 0 }
  few = few_copies(leaf_size)

  // Many fields may each have just a few of the last tree's rules. Every one of them would need a
  // cut that copies all the rest, and those copies multiply, so then even a few are worth taking.
  last = Int(@taken) + @left
  is_crowded = last > leaf_size and last - broad > few
  @spared > few or (@left > few and @taken > if is_crowded { 0 } else { few })
}

// How many rules are in earlier trees than this one.
pub spec fn Groups.count_before(self, tree: Int) -> Int { @homes.count(home => home < tree) }

pub fn Groups.tree_count(self) -> Size { @fields.size + 1 }

// Takes note of a rule that's just been put in the table. It's in no tree until it's placed.
pub fn Groups.insert(edit self, rank: Rank) {
  proved require rank <= @homes.size and every cover in @covers.ranks { cover < max_rules }
  claim @homes == (old @homes)[..rank] + [buried] + (old @homes)[rank..]
  claim is_pushed_down(@covers.ranks, old @covers.ranks, rank)

  @homes.insert(rank, buried)
  @covers.insert(rank)
}

// A new rule is measured against a sample of all the rules, or of just one tree's if it would have
// fewer than this many of those.
const least_sample = 16

// Chooses a tree for a rule that's in none, by its breadth among each tree's rules, or returns none
// if it's buried.
pub fn Groups.place(edit self, table: RuleTable, rank: Rank) -> Size? {
  proved require @is_for(table) and rank < table.size()
  claim if result is some(tree) {
    tree < @tree_count() and @homes == (old @homes).with_item_at(rank, u32(tree))
  } else {
    @homes == old @homes and @covers.has_cover(table.rules, rank)
  }

  if @covers.buries(table, rank) { return none }

  sample = sample_of_all(table)
  tree = narrowest(@fields.size, @widest, each => {
    var members = sample.filter(other => @homes[other] == each)
    if members.size < least_sample { members = sample_of(@members(each)) }
    edges = edges_inside(table, members, @fields[each], Range.any())
    Ruler.new(edges).measure(table, rank, @fields[each])
  })

  @homes[rank] = u32(tree)
  tree
}

pub fn Groups.home_of(self, rank: Rank) -> Size? {
  proved require rank < @homes.size

  if @homes[rank] == buried { none } else { @homes[rank] }
}

// Forgets a rule that's been taken out of the table, and returns the rules that only it buried.
// Those have to be placed.
pub fn Groups.remove(
  edit self,
  table: RuleTable,
  rank: Rank,
  ranges: [Range],
  before: ProofOnly<List<Rule>>,
) -> List<Rank> {
  proved require rank < before.size
    and table.rules == before.without(rank)
    and ranges == before[rank].box()
  proved require ranges.size == table.field_count
    and @homes.size == before.size
    and @loses_none(before, [])
  proved require (every cover in @covers.ranks { cover < before.size })
    and every field in @fields { field < table.field_count }
  claim @homes == (old @homes).without(rank) and @is_for(table) and @loses_none(table.rules, result)
  claim is_rising(result)
    and every other in result { other < @homes.size and @homes[other] == buried }

  @homes.remove(rank)
  var uncovered = List<Rank>()
  was_cover = @covers.remove(rank)
  prove every other, home in @homes {
    if home == buried and not @covers.has_cover(table.rules, other) {
      was_cover and other >= rank and encloses(ranges, table.rules[other].box())
    }
  }

  if not was_cover { return uncovered }

  for number in Int(rank)..@homes.size {
    // Each buried rule so far either has another cover, or is on its way back.
    invariant every done in 0..number {
      @homes[done] != buried or @covers.has_cover(table.rules, done) or uncovered.has(u32(done))
    }

    other = u32(number)
    if @homes[other] == buried
        and box_encloses(ranges, table.ranges_of(other))
        and not @covers.buries(table, other) {
      uncovered.push(other)
    }
  }

  uncovered
}

// Returns a tree's rules in priority order.
pub fn Groups.members(self, tree: Size) -> List<Rank> {
  proved require @homes.size <= max_rules
  claim result.size == @count_before(tree + 1) - @count_before(tree)
  claim is_rising(result) and every rank in result { rank < @homes.size and @homes[rank] == tree }
  claim every rank, home in @homes { home != tree or result.has(u32(rank)) }

  var ranks = List<Rank>()
  for rank, home in @homes {
    if home == tree { ranks.push(u32(rank)) }
  }

  ranks
}

// The claims above are written in terms of these definitions, which are never compiled.

pub spec fn Groups.held_bytes(self) -> Int {
  8 * @fields.size + 4 * @homes.size + 4 * @covers.ranks.size
}

pub spec fn Groups.is_for(self, table: RuleTable) -> Bool {
  @homes.size == table.rules.size
    and table.has_ranks(@covers.ranks)
    and every field in @fields { field < table.field_count }
}

// Whether each rule is in a tree, or is inside an earlier rule, or is still waiting to be placed.
pub spec fn Groups.loses_none(self, rules: [Rule], waiting: [Rank]) -> Bool {
  opaque
  every rank, home in @homes {
    home != buried or @covers.has_cover(rules, rank) or any other in waiting { other == rank }
  }
}

pub spec fn is_pushed_down(after: [Rank], before: [Rank], first: Rank) -> Bool {
  after.size == before.size and every at, rank in before { after[at] == rank + Int(rank >= first) }
}
