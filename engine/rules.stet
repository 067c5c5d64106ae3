// The rules themselves, stored once each and in priority order.

// The values from low to high, including both.
pub data Range { low: Int, high: Int }

// The range that accepts every value.
pub fn Range.any() -> Range { Range { low: Int.min_value(), high: Int.max_value() } }

pub fn Range.only(value: Int) -> Range { Range { low: value, high: value } }

pub fn Range.new(low: Int, high: Int) -> Range { Range { low, high } }

// Always makes both comparisons, so that there's no jump to mispredict.
pub fn Range.has(self, value: Int) -> Bool { (@low <= value) & (value <= @high) }

// A rule matches an input if each of its ranges holds the value in the same place. The higher
// priority wins, and on a tie, the rule that came first. The id is the caller's name for the rule.
pub data Rule { id: Int, priority: Int = 0, ranges: List<Range> }

pub type FieldCount = Int where it >= 1

// A rule's position in priority order, so of two ranks the lower one wins.
pub type Rank = u32

// Ranks and places in leaves have 32 bits, which leaves room for copies of this many rules.
pub const max_rules = 1_000_000_000

// All the ranges are in one list, a rule after a rule, so that testing one reads a single stretch
// of memory.
pub type RuleTable {
  pub readonly field_count: FieldCount,
  pub readonly ids: List<Int>,
  pub readonly priorities: List<Int>,
  pub readonly ranges: List<Range>,
}
  claim @priorities.size == @ids.size and @ranges.size == @ids.size * @field_count
  claim every later in 0..@priorities.size {
    every earlier in 0..later { @priorities[earlier] >= @priorities[later] }
  }

pub fn RuleTable.new(field_count: FieldCount, rules: [Rule]) -> RuleTable {
  require rules.all(rule => rule.ranges.size == field_count)
  claim result.field_count == field_count and result.size() == rules.size
  claim every rule in rules { result.ids.has(rule.id) }

  order = rules.sorted_indexes((a, b) => a.priority > b.priority)
  var ranges = List<Range>()
  for at in order { ranges.extend(rules[at].ranges) }

  ids = order.map(at => rules[at].id)
  RuleTable { field_count, ids, priorities: order.map(at => rules[at].priority), ranges }
}

pub fn RuleTable.size(self) -> Size { @ids.size }

pub fn RuleTable.ranges_of(self, rank: Rank) -> [Range] {
  start = Int(rank) * @field_count
  @ranges[start..start + @field_count]
}

pub fn RuleTable.rule(self, rank: Rank) -> Rule {
  Rule { id: @ids[rank], priority: @priorities[rank], ranges: @ranges_of(rank) }
}

pub fn RuleTable.rank_of(self, id: Int) -> Rank? { u32(try @ids.find(id)) }

pub fn RuleTable.place_for(self, priority: Int) -> Size {
  @priorities.partition_point(other => other >= priority)
}

// Puts a rule after all those with its priority or a higher one, and returns its rank. The rules
// after it move down by one.
pub fn RuleTable.insert(edit self, rule: Rule) -> Rank {
  require rule.ranges.size == @field_count
  claim result == (old self).place_for(rule.priority) and @is_with(old self, rule, result)

  at = @place_for(rule.priority)
  @ids.insert(at, rule.id)
  @priorities.insert(at, rule.priority)
  @ranges.replace_range(at * @field_count, at * @field_count, rule.ranges)
  u32(at)
}

// The rules after it move up by one.
pub fn RuleTable.remove(edit self, rank: Rank) {
  claim @is_without(old self, rank)

  @ids.remove(rank)
  @priorities.remove(rank)
  start = Int(rank) * @field_count
  @ranges.remove_range(start, start + @field_count)
}

// Makes two comparisons for each field. Stopping at the first miss would make fewer, but the
// processor can't predict where that will be.
pub inline fn RuleTable.matches(self, rank: Rank, input: [Int]) -> Bool {
  require input.size == @field_count
  claim result == @accepts(rank, input)

  ranges = @ranges[Int(rank) * input.size..][..input.size]
  if input.size < 4 {
    var is_inside = true
    for field, value in input { is_inside = is_inside & ranges[field].has(value) }
    return is_inside
  }

  var misses = misses_of_four(ranges, input, input.size - 4)
  for first in 0..input.size - 4 by 4 { misses |= misses_of_four(ranges, input, first) }
  misses == 0
}

// Returns a bit for each end of four ranges that the input is beyond.
inline fn misses_of_four(ranges: [Range], input: [Int], first: Size) -> u8 {
  require first + 4 <= input.size, ranges.size == input.size

  var lows = [0; 4], highs = [0; 4], values = [0; 4]
  for k in 0..4 {
    (lows[k], highs[k], values[k]) =
      (ranges[first + k].low, ranges[first + k].high, input[first + k])
  }

  var misses: u8 = 0
  for k in 0..4 {
    misses |= if (lows[k] > values[k]) | (values[k] > highs[k]) { u8(1) << k } else { 0 }
  }

  misses
}

// The claims above are written in terms of these definitions, which are never compiled.

// Whether each of a rule's ranges holds the input's value for that field.
pub spec fn RuleTable.accepts(self, rank: Int, input: [Int]) -> Bool {
  every field, value in input {
    @ranges.get(rank * @field_count + field) is some(range) and range.low <= value <= range.high
  }
}

// Whether this is the table `before`, with a rule added after all that have at least its priority.
pub spec fn RuleTable.is_with(self, before: RuleTable, rule: Rule, rank: Int) -> Bool {
  start = rank * @field_count
  @field_count == before.field_count
    and 0 <= rank <= before.ids.size
    and 0 <= start <= before.ranges.size
    and (every at, priority in before.priorities { (at < rank) == (priority >= rule.priority) })
    and @ids == before.ids[..rank] + [rule.id] + before.ids[rank..]
    and @priorities == before.priorities[..rank] + [rule.priority] + before.priorities[rank..]
    and @ranges == before.ranges[..start] + rule.ranges + before.ranges[start..]
}

// Whether this is the table `before`, with just the rule of one rank taken out.
pub spec fn RuleTable.is_without(self, before: RuleTable, rank: Int) -> Bool {
  start = rank * @field_count
  end = start + @field_count
  @field_count == before.field_count
    and 0 <= rank < before.ids.size
    and 0 <= start
    and end <= before.ranges.size
    and @ids == before.ids.without(rank)
    and @priorities == before.priorities.without(rank)
    and @ranges == before.ranges[..start] + before.ranges[end..]
}
