// The rules themselves, stored once each and in priority order.
part proofs/rules

import ./packing { PackedRanges, width_for }

// The values from low to high, including both.
pub data Range { low: Int, high: Int }

// The range that accepts every value.
pub fn Range.any() -> Range { Range { low: Int.min_value(), high: Int.max_value() } }

pub fn Range.only(value: Int) -> Range { Range { low: value, high: value } }

pub fn Range.new(low: Int, high: Int) -> Range { Range { low, high } }

// Always makes both comparisons, so that there's no jump to mispredict.
pub fn Range.has(self, value: Int) -> Bool { (@low <= value) & (value <= @high) }

// A rule matches an input if each of its ranges holds the value in the same place. The higher
// priority wins, and on a tie, the rule that came first. The id is the caller's name for the rule.
pub data Rule { id: Int, priority: Int = 0, ranges: List<Range> }

// A link has 31 bits for its field, and the worst case has to fit an Int however many rules there
// are. A single rule with this many fields takes 256 MiB.
pub const max_fields = 1 << 24

pub type FieldCount = Int where 1 <= it <= max_fields

// A rule's position in priority order, so of two ranks the lower one wins.
pub type Rank = u32

// Ranks and places in leaves have 32 bits, which leaves room for copies of this many rules.
pub const max_rules = 1_000_000_000

pub type RuleCount = Int where 0 <= it <= max_rules

// All the ranges are in one list, a rule after a rule, so that testing one reads a single stretch
// of memory.
pub type RuleTable {
  pub readonly field_count: FieldCount,
  pub readonly ids: List<Int>,
  pub readonly priorities: List<Int>,
  ranges: PackedRanges,
  // The rules as they were given, by rank.
  pub readonly rules: ProofOnly<List<Rule>>,
}
  claim @ids.size == @rules.size and @priorities.size == @rules.size and @rules.size <= max_rules
  claim every rule in @rules { rule.ranges.size == @field_count }
  claim are_valid(@rules, @field_count) and is_falling(@priorities)
  claim are_labeled(@rules, @ids, @priorities) and are_laid_out(@rules, @field_count, @ranges.plain)

pub fn RuleTable.new(field_count: FieldCount, rules: [Rule]) -> RuleTable {
  proved require rules.size <= max_rules
  proved require every rule in rules { is_well_formed(rule.ranges, field_count) }
  claim result.field_count == field_count and is_sorting_of(result.rules, rules)

  order = rules.sorted_indexes((a, b) => a.priority > b.priority)
  var width: packing.Width = 1
  for rule in rules { width = max(width, width_for(rule.ranges)) }
  var ranges = PackedRanges.new(width, rules.size * field_count)
  spec sorted = order.map(at => rules[at])
  for rank, at in order {
    invariant are_laid_out(sorted[..rank], field_count, ranges.plain)

    ranges.insert(ranges.size, rules[at].ranges)
  }

  ids = order.map(at => rules[at].id)
  priorities = order.map(at => rules[at].priority)
  RuleTable { field_count, ids, priorities, ranges, rules: proof_only(sorted) }
}

pub fn RuleTable.size(self) -> Size { @ids.size }

pub inline fn RuleTable.range(self, rank: Rank, field: Int) -> Range {
  proved require rank < @size() and 0 <= field < @field_count
  claim result == @rules[rank].ranges[field] and result.low <= result.high

  @ranges.get(Int(rank) * @field_count + field)
}

pub fn RuleTable.ranges_of(self, rank: Rank) -> List<Range> {
  proved require rank < @size()
  claim result == @rules[rank].ranges

  List.filled_by(@field_count, field => @range(rank, field))
}

// Does the same without allocating.
pub inline fn RuleTable.read(self, rank: Rank, edit ranges: [Range]) {
  require ranges.size == @field_count
  proved require rank < @size()
  claim ranges == @rules[rank].ranges

  for field, edit range in ranges { range = @range(rank, field) }
}

// Returns every rule's range in one field.
pub fn RuleTable.column(self, field: Size) -> List<Range> {
  proved require field < @field_count
  claim result.size == @rules.size

  List.filled_by(@size(), rank => @range(u32(rank), field))
}

// How many bytes less each rule takes here than with its ranges in a plain list.
pub fn RuleTable.bytes_saved(self) -> Int { 2 * (8 - @ranges.width) * @field_count }

pub spec fn RuleTable.held_bytes(self) -> Int {
  claim result == @size() * (16 + 16 * @field_count - @bytes_saved()) + 64

  8 * @ids.size + 8 * @priorities.size + @ranges.held_bytes()
}

pub fn RuleTable.rule(self, rank: Rank) -> Rule {
  proved require rank < @size()
  claim result == @rules[rank]

  Rule { id: @ids[rank], priority: @priorities[rank], ranges: @ranges_of(rank) }
}

pub fn RuleTable.rank_of(self, id: Int) -> Rank? {
  claim if result is some(rank) {
    @rules.find_where(rule => rule.id == id) == some(Int(rank))
  } else {
    every rule in @rules { rule.id != id }
  }

  u32(try @ids.find(id))
}

pub fn RuleTable.place_for(self, priority: Int) -> Size {
  claim result <= @rules.size
  claim every at, rule in @rules { (at < result) == (rule.priority >= priority) }

  @priorities.partition_point(other => other >= priority)
}

// Puts a rule after all those with its priority or a higher one, and returns its rank. The rules
// after it move down by one.
pub fn RuleTable.insert(edit self, rule: Rule) -> Rank {
  proved require is_well_formed(rule.ranges, @field_count) and @rules.size < max_rules
  claim is_with(@rules, old @rules, rule, result)

  at = @place_for(rule.priority)
  @ids.insert(at, rule.id)
  @priorities.insert(at, rule.priority)
  @ranges.insert(at * @field_count, rule.ranges)
  @rules = proof_only(@rules[..at] + [rule] + @rules[at..])
  u32(at)
}

// The rules after it move up by one.
pub fn RuleTable.remove(edit self, rank: Rank) {
  proved require rank < @size()
  claim @rules == (old @rules).without(rank)

  proof laid_out_after_removal(@rules, @field_count, @ranges.plain, rank)
  @ids.remove(rank)
  @priorities.remove(rank)
  start = Int(rank) * @field_count
  @ranges.remove(start, start + @field_count)
  @rules = proof_only(@rules.without(rank))
}

// Gives back the room that was only needed for rules which have since been removed.
pub fn RuleTable.trim(edit self) {
  claim @rules == old @rules and @field_count == old @field_count

  @ids.shrink_to_fit()
  @priorities.shrink_to_fit()
  @ranges.trim()
}

// This is for claims, which can't call a function that edits.
pub fn RuleTable.trimmed(self) -> RuleTable {
  var table = copy self
  table.trim()
  table
}

pub inline fn RuleTable.matches(self, rank: Rank, input: [Int]) -> Bool {
  require input.size == @field_count
  proved require rank < @size()
  claim result == accepts(@rules, rank, input)

  @ranges.hold(Int(rank) * input.size, input)
}

// The claims above are written in terms of these definitions, which are never compiled.

// Whether each range of a box holds the input's value for that field.
pub spec fn is_inside(input: [Int], box: [Range]) -> Bool {
  input.size == box.size
    and every field, value in input { box[field].low <= value <= box[field].high }
}

pub spec fn is_well_formed(box: [Range], field_count: Int) -> Bool {
  box.size == field_count and every range in box { range.low <= range.high }
}

// Whether two boxes overlap in every field.
pub spec fn meets(a: [Range], b: [Range]) -> Bool {
  a.size == b.size
    and every field, range in a { range.low <= b[field].high and b[field].low <= range.high }
}

pub spec fn encloses(outer: [Range], inner: [Range]) -> Bool {
  outer.size == inner.size and every field, range in inner {
    outer[field].low <= range.low and range.high <= outer[field].high
  }
}

pub spec fn accepts(rules: [Rule], rank: Int, input: [Int]) -> Bool {
  0 <= rank < rules.size and is_inside(input, rules[rank].ranges)
}

pub spec fn RuleTable.has_ranks(self, ranks: [Rank]) -> Bool {
  every rank in ranks { rank < @rules.size }
}

pub spec fn is_rising(ranks: [Rank]) -> Bool {
  every later in 0..ranks.size {
    every earlier in 0..later { ranks[earlier] < ranks[later] }
  }
}

// Whether these are rules that overlap a cell, in priority order.
pub spec fn is_listing(rules: [Rule], cell: [Range], ranks: [Rank]) -> Bool {
  is_rising(ranks) and every rank in ranks { rank < rules.size and meets(rules[rank].ranges, cell) }
}

// Whether `order` lists each position of the rules once, with the higher priorities first, and
// with those that tie in the order that they were given.
pub spec fn is_priority_order(order: [Int], rules: [Rule]) -> Bool {
  order.size == rules.size
    and (every at in order { 0 <= at < rules.size })
    and (every at in 0..rules.size { order.has(at) })
    and every later in 0..order.size {
      every earlier in 0..later { beats(rules, order[earlier], order[later]) }
    }
}

pub spec fn beats(rules: [Rule], at: Int, other: Int) -> Bool {
  0 <= at < rules.size
    and 0 <= other < rules.size
    and (rules[at].priority > rules[other].priority
      or (rules[at].priority == rules[other].priority and at < other))
}

// Whether `sorted` is just the given rules, in priority order.
pub spec fn is_sorting_of(sorted: [Rule], given: [Rule]) -> Bool {
  any order: List<Int> { is_sorting_by(order, sorted, given) }
}

pub spec fn is_sorting_by(order: [Int], sorted: [Rule], given: [Rule]) -> Bool {
  is_priority_order(order, given)
    and sorted.size == given.size
    and every rank, rule in sorted { rule == given[order[rank]] }
}

// Whether `after` is `before`, with a rule added after all that have at least its priority.
pub spec fn is_with(after: [Rule], before: [Rule], rule: Rule, rank: Int) -> Bool {
  0 <= rank <= before.size
    and (every at, other in before { (at < rank) == (other.priority >= rule.priority) })
    and after == before[..rank] + [rule] + before[rank..]
}
