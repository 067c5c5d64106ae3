// The rules themselves, stored once each and in priority order.
import ./packing { PackedRanges, width_for }

// The values from low to high, including both.
pub data Range { low: Int, high: Int }

// The range that accepts every value.
pub fn Range.any() -> Range { Range { low: Int.min_value(), high: Int.max_value() } }

pub fn Range.only(value: Int) -> Range { Range { low: value, high: value } }

pub fn Range.new(low: Int, high: Int) -> Range { Range { low, high } }

// Always makes both comparisons, so that there's no jump to mispredict.
pub fn Range.has(self, value: Int) -> Bool { (@low <= value) & (value <= @high) }

// A rule matches an input if each of its ranges holds the value in the same place. The higher
// priority wins, and on a tie, the rule that came first. The id is the caller's name for the rule.
pub data Rule { id: Int, priority: Int = 0, ranges: List<Range> }

pub type FieldCount = Int where it >= 1

// A rule's position in priority order, so of two ranks the lower one wins.
pub type Rank = u32

// Ranks and places in leaves have 32 bits, which leaves room for copies of this many rules.
pub const max_rules = 1_000_000_000

// All the ranges are in one list, a rule after a rule, so that testing one reads a single stretch
// of memory.
pub type RuleTable {
  pub readonly field_count: FieldCount,
  pub readonly ids: List<Int>,
  pub readonly priorities: List<Int>,
  ranges: PackedRanges,
}
  claim @priorities.size == @ids.size and @ranges.size == @ids.size * @field_count
  claim every later in 0..@priorities.size {
    every earlier in 0..later { @priorities[earlier] >= @priorities[later] }
  }

pub fn RuleTable.new(field_count: FieldCount, rules: [Rule]) -> RuleTable {
  require rules.all(rule => rule.ranges.size == field_count)
  claim result.field_count == field_count and result.size() == rules.size
  claim every rule in rules { result.ids.has(rule.id) }

  order = rules.sorted_indexes((a, b) => a.priority > b.priority)
  var width: packing.Width = 1
  for rule in rules { width = max(width, width_for(rule.ranges)) }
  var ranges = PackedRanges.new(width, rules.size * field_count)
  for at in order { ranges.insert(ranges.size, rules[at].ranges) }

  ids = order.map(at => rules[at].id)
  RuleTable { field_count, ids, priorities: order.map(at => rules[at].priority), ranges }
}

pub fn RuleTable.size(self) -> Size { @ids.size }

pub inline fn RuleTable.range(self, rank: Rank, field: Int) -> Range {
  @ranges.get(Int(rank) * @field_count + field)
}

pub fn RuleTable.ranges_of(self, rank: Rank) -> List<Range> {
  List.filled_by(@field_count, field => @range(rank, field))
}

// Does the same without allocating.
pub inline fn RuleTable.read(self, rank: Rank, edit ranges: [Range]) {
  require ranges.size == @field_count

  for field, edit range in ranges { range = @range(rank, field) }
}

// Returns every rule's range in one field.
pub fn RuleTable.column(self, field: Size) -> List<Range> {
  List.filled_by(@size(), rank => @range(u32(rank), field))
}

// How many bytes less each rule takes here than with its ranges in a plain list.
pub fn RuleTable.bytes_saved(self) -> Int { 2 * (8 - @ranges.width) * @field_count }

pub fn RuleTable.rule(self, rank: Rank) -> Rule {
  Rule { id: @ids[rank], priority: @priorities[rank], ranges: @ranges_of(rank) }
}

pub fn RuleTable.rank_of(self, id: Int) -> Rank? { u32(try @ids.find(id)) }

pub fn RuleTable.place_for(self, priority: Int) -> Size {
  @priorities.partition_point(other => other >= priority)
}

// Puts a rule after all those with its priority or a higher one, and returns its rank. The rules
// after it move down by one.
pub fn RuleTable.insert(edit self, rule: Rule) -> Rank {
  require rule.ranges.size == @field_count
  claim result == (old self).place_for(rule.priority) and @is_with(old self, rule, result)

  at = @place_for(rule.priority)
  @ids.insert(at, rule.id)
  @priorities.insert(at, rule.priority)
  @ranges.insert(at * @field_count, rule.ranges)
  u32(at)
}

// The rules after it move up by one.
pub fn RuleTable.remove(edit self, rank: Rank) {
  claim @is_without(old self, rank)

  @ids.remove(rank)
  @priorities.remove(rank)
  start = Int(rank) * @field_count
  @ranges.remove(start, start + @field_count)
}

pub inline fn RuleTable.matches(self, rank: Rank, input: [Int]) -> Bool {
  require input.size == @field_count

  @ranges.hold(Int(rank) * input.size, input)
}

// The claims above are written in terms of these definitions, which are never compiled.

// Whether each of a rule's ranges holds the input's value for that field.
pub spec fn RuleTable.accepts(self, rank: Rank, input: [Int]) -> Bool {
  every field, value in input { @range(rank, field).low <= value <= @range(rank, field).high }
}

// Whether this is the table `before`, with a rule added after all that have at least its priority.
pub spec fn RuleTable.is_with(self, before: RuleTable, rule: Rule, rank: Int) -> Bool {
  @field_count == before.field_count
    and 0 <= rank <= before.ids.size
    and (every at, priority in before.priorities { (at < rank) == (priority >= rule.priority) })
    and @ids == before.ids[..rank] + [rule.id] + before.ids[rank..]
    and @priorities == before.priorities[..rank] + [rule.priority] + before.priorities[rank..]
}

// Whether this is the table `before`, with just the rule of one rank taken out.
pub spec fn RuleTable.is_without(self, before: RuleTable, rank: Int) -> Bool {
  @field_count == before.field_count
    and 0 <= rank < before.ids.size
    and @ids == before.ids.without(rank)
    and @priorities == before.priorities.without(rank)
}
