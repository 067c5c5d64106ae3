// The rules themselves, stored once each and in priority order.
part proofs/rules

import ./fields { Field, overlap, overlapping }
import ./lists { PackedLists, bytes_for_list, cost_of_list, is_in_lists, is_less, no_lists }
import ./packing { PackedRanges, comparisons_to_hold, width_for }

// The values from low to high, including both.
pub data Range { low: Int, high: Int }

// The range that accepts every value.
pub fn Range.any() -> Range { Range { low: Int.min_value(), high: Int.max_value() } }

pub fn Range.only(value: Int) -> Range { Range { low: value, high: value } }

pub fn Range.new(low: Int, high: Int) -> Range { Range { low, high } }

// Always makes both comparisons, so that there's no jump to mispredict.
pub fn Range.has(self, value: Int) -> Bool { (@low <= value) & (value <= @high) }

// A rule matches an input if each of its ranges holds the value in the same place. The higher
// priority wins, and on a tie, the rule that came first. The id is the caller's name for the rule.
// One that needs a list gives all its fields in `fields`, and leaves `ranges` empty.
pub data Rule { id: Int, priority: Int = 0, ranges: List<Range> = [], fields: List<Field> = [] }

// Returns the rule as it's read back: with each field tidy, and as `ranges` if it needs no list.
pub fn tidied(rule: Rule) -> Rule {
  proved require rule.is_valid(rule.width())
  claim is_kept_as(result, rule) and result.is_tidy(rule.width())

  if rule.fields.is_empty() { return rule }
  tidy = rule.fields.map(field => field.tidied())
  if tidy.any(field => field is :one_of(_)) { return Rule { ..rule, fields: tidy } }
  Rule { ..rule, ranges: tidy.map(field => field.hull()), fields: [] }
}

// Returns the rule with other values in one field, as it's read back.
pub fn with_field(rule: Rule, at: Int, values: Field) -> Rule {
  proved require rule.is_tidy(rule.width()) and 0 <= at < rule.width() and values.is_valid()
  claim is_changed(result, rule, at, values)

  var fields = if rule.fields.is_empty() {
    rule.ranges.map(range => Field.range(range))
  } else {
    rule.fields
  }

  fields[at] = values
  tidied(Rule { id: rule.id, priority: rule.priority, fields })
}

// A link has 31 bits for its field, and the worst case has to fit an Int however many rules there
// are. A single rule with this many fields takes 256 MiB.
pub const max_fields = 1 << 24

pub type FieldCount = Int where 1 <= it <= max_fields

// A rule's position in priority order, so of two ranks the lower one wins.
pub type Rank = u32

// Ranks and places in leaves have 32 bits, which leaves room for copies of this many rules.
pub const max_rules = 1_000_000_000

pub type RuleCount = Int where 0 <= it <= max_rules

// The most that testing one rule can take. A field takes 4, and up to 59 more for its list.
pub type Price = Int where 0 <= it <= 63 * max_fields + 58

// All the ranges are in one list, a rule after a rule, so that testing one reads a single stretch
// of memory. A field that has a list has its hull there, so that each rule has a box around it.
pub type RuleTable {
  pub readonly field_count: FieldCount,
  pub readonly ids: List<Int>,
  pub readonly priorities: List<Int>,
  ranges: PackedRanges,
  lists: PackedLists,
  // No rule's lists take more comparisons than this. It may be a removed rule's, until a trim.
  costliest: Int,
  // The rules as they're read back, by rank.
  pub readonly rules: ProofOnly<List<Rule>>,
}
  claim @ids.size == @rules.size and @priorities.size == @rules.size and @rules.size <= max_rules
  claim every rule in @rules { rule.box().size == @field_count }
  claim are_tidy(@rules, @field_count) and is_falling(@priorities)
  claim are_labeled(@rules, @ids, @priorities) and are_laid_out(@rules, @field_count, @ranges.plain)
  claim are_in_slots(@rules, @field_count, @lists.plain) and are_priced(@rules, @costliest)
  claim 0 <= @costliest <= 59 * max_fields

pub fn RuleTable.new(field_count: FieldCount, rules: [Rule]) -> RuleTable {
  proved require rules.size <= max_rules
  proved require every rule in rules { rule.is_valid(field_count) }
  claim result.field_count == field_count and is_sorting_of(result.rules, rules)

  // These are tidy already, so they needn't be copied.
  if rules.all(rule => rule.fields.is_empty()) { return RuleTable.of_tidy(field_count, rules) }
  RuleTable.of_tidy(field_count, rules.map(rule => tidied(rule)))
}

fn RuleTable.of_tidy(field_count: FieldCount, rules: [Rule]) -> RuleTable {
  proved require rules.size <= max_rules and every rule in rules { rule.is_tidy(field_count) }
  claim result.field_count == field_count and is_sorting_of(result.rules, rules)

  order = rules.sorted_indexes((a, b) => a.priority > b.priority)
  var width: packing.Width = 1
  for rule in rules { width = max(width, width_for(rule.ranges)) }
  var ranges = PackedRanges.new(width, rules.size * field_count), lists = PackedLists.empty()
  spec sorted = order.map(at => rules[at])
  for rank, at in order {
    invariant are_laid_out(sorted[..rank], field_count, ranges.plain)
    invariant are_in_slots(sorted[..rank], field_count, lists.plain)

    insert_box(edit ranges, ranges.size, rules[at])
    push_lists(edit lists, rules[at])
  }

  ids = order.map(at => rules[at].id)
  priorities = order.map(at => rules[at].priority)
  costliest = costliest_of(lists, field_count, proof_only(sorted))
  RuleTable { field_count, ids, priorities, ranges, lists, costliest, rules: proof_only(sorted) }
}

fn insert_box(edit ranges: PackedRanges, at: Size, rule: Rule) {
  proved require at <= ranges.size and rule.is_tidy(rule.width())
  claim ranges.plain == (old ranges.plain)[..at] + rule.box() + (old ranges.plain)[at..]

  if rule.fields.is_empty() {
    ranges.insert(at, rule.ranges)
  } else {
    ranges.insert(at, rule.fields.map(field => field.hull()))
  }
}

fn push_lists(edit lists: PackedLists, rule: Rule) {
  proved require rule.is_tidy(rule.width()) and lists.size + rule.width() <= 1 << 56
  claim lists.plain == old lists.plain + rule.lists()

  lists.skip(rule.ranges.size)
  for field in rule.fields {
    if field is :one_of(list) { lists.push(list) } else { lists.skip(1) }
  }
}

// The most comparisons that any one rule's lists take.
fn costliest_of(lists: PackedLists, field_count: FieldCount, rules: ProofOnly<List<Rule>>) -> Int {
  proved require are_in_slots(rules, field_count, lists.plain)
  claim are_priced(rules, result) and 0 <= result <= 59 * max_fields

  if lists.is_empty() { return 0 }
  var most = 0
  for rank in 0..lists.size / field_count {
    invariant are_priced(rules[..rank], most) and 0 <= most <= 59 * max_fields

    most = max(most, lists.comparisons_for(rank * field_count, field_count))
  }

  most
}

pub fn RuleTable.size(self) -> Size { @ids.size }

pub inline fn RuleTable.range(self, rank: Rank, field: Int) -> Range {
  proved require rank < @size() and 0 <= field < @field_count
  claim result == @rules[rank].box()[field] and result.low <= result.high

  @ranges.get(Int(rank) * @field_count + field)
}

pub fn RuleTable.ranges_of(self, rank: Rank) -> List<Range> {
  proved require rank < @size()
  claim result == @rules[rank].box()

  List.filled_by(@field_count, field => @range(rank, field))
}

// Does the same without allocating.
pub inline fn RuleTable.read(self, rank: Rank, edit ranges: [Range]) {
  require ranges.size == @field_count
  proved require rank < @size()
  claim ranges == @rules[rank].box()

  for field, edit range in ranges { range = @range(rank, field) }
}

// Returns an empty list for an ordinary field.
pub inline fn RuleTable.list(self, rank: Rank, field: Int) -> [Range] {
  proved require rank < @size() and 0 <= field < @field_count
  claim result == @rules[rank].lists()[field] and is_list_in(result, @rules[rank].box()[field])

  @lists.get(Int(rank) * @field_count + field)
}

// Returns a field's range, or the hull of those in its list that overlap an extent, if any do.
pub inline fn RuleTable.range_in(self, rank: Rank, field: Int, extent: Range) -> Range {
  proved require rank < @size() and 0 <= field < @field_count
  claim result == @rules[rank].range_in(field, extent) and result.low <= result.high

  list = @list(rank, field)
  if list.is_empty() { return @range(rank, field) }
  inside = overlapping(list, extent)
  if inside.is_empty() {
    @range(rank, field)
  } else {
    Range(inside[0].low, inside[inside.size - 1].high)
  }
}

pub inline fn RuleTable.has_lists(self, rank: Rank) -> Bool {
  proved require rank < @size()
  claim result == any list in @rules[rank].lists() { list.size > 0 }

  start = Int(rank) * @field_count
  @lists.has_any(start, start + @field_count)
}

// Returns every rule's range in one field, or the first and the last of its list.
pub fn RuleTable.column(self, field: Size) -> List<Range> {
  proved require field < @field_count
  claim @rules.size <= result.size <= 2 * @rules.size
  claim every range in result { range.low <= range.high }

  var column = List.filled_by(@size(), rank => @range(u32(rank), field))
  if @lists.is_empty() { return column }
  for rank in 0..@size() {
    if @list(u32(rank), field) is [first, .., last] {
      column[rank] = first
      column.push(last)
    }
  }

  column
}

// How many bytes less each rule takes here than with its ranges in a plain list.
pub fn RuleTable.bytes_saved(self) -> Int { 2 * (8 - @ranges.width) * @field_count }

// What a plain list of the rules would take.
pub fn RuleTable.plain_bytes(self) -> Int {
  claim result == exact_plain_bytes(@rules) and 0 <= result < 3 << 60

  proof plain_bytes_add_up(@rules, @field_count, @lists.plain)
  @size() * (24 + 16 * @field_count) + @lists.bytes()
}

pub spec fn RuleTable.held_bytes(self) -> Int {
  claim result == exact_plain_bytes(@rules) - @size() * (8 + @bytes_saved()) + 72

  prove @plain_bytes() == @size() * (24 + 16 * @field_count) + @lists.bytes()

  8 * @ids.size + 8 * @priorities.size + @ranges.held_bytes() + @lists.held_bytes()
}

pub fn RuleTable.rule(self, rank: Rank) -> Rule {
  proved require rank < @size()
  claim result == @rules[rank]

  (id, priority) = (@ids[rank], @priorities[rank])
  if not @has_lists(rank) { return Rule { id, priority, ranges: @ranges_of(rank) } }
  Rule { id, priority, fields: List.filled_by(@field_count, field => @field(rank, field)) }
}

fn RuleTable.field(self, rank: Rank, field: Int) -> Field {
  proved require rank < @size() and 0 <= field < @field_count
  claim result == @rules[rank].field(field)

  list = @list(rank, field)
  if list.is_empty() { :range(@range(rank, field)) } else { :one_of(list) }
}

pub fn RuleTable.rank_of(self, id: Int) -> Rank? {
  claim if result is some(rank) {
    @rules.find_where(rule => rule.id == id) == some(Int(rank))
  } else {
    every rule in @rules { rule.id != id }
  }

  u32(try @ids.find(id))
}

// The rank after all the rules that have this priority or a higher one.
pub fn RuleTable.place_for(self, priority: Int) -> Size {
  claim result <= @rules.size
  claim every at, rule in @rules { (at < result) == (rule.priority >= priority) }

  @priorities.partition_point(other => other >= priority)
}

// The rules after it move down by one.
pub fn RuleTable.insert(edit self, rank: Rank, rule: Rule) {
  proved require rule.is_tidy(@field_count) and @rules.size < max_rules
  proved require is_place_for(@rules, rank, rule.priority)
  claim @rules == (old @rules)[..rank] + [rule] + (old @rules)[rank..]

  @ids.insert(rank, rule.id)
  @priorities.insert(rank, rule.priority)
  start = Int(rank) * @field_count
  insert_box(edit @ranges, start, rule)
  var added = PackedLists.empty()
  push_lists(edit added, rule)
  @lists.replace(start, start, added)
  @costliest = max(@costliest, added.comparisons_for(0, @field_count))
  @rules = proof_only(@rules[..rank] + [rule] + @rules[rank..])
}

// The rules after it move up by one.
pub fn RuleTable.remove(edit self, rank: Rank) {
  proved require rank < @size()
  claim @rules == (old @rules).without(rank)

  proof laid_out_after_removal(@rules, @field_count, @ranges.plain, rank)
  @ids.remove(rank)
  @priorities.remove(rank)
  start = Int(rank) * @field_count
  @ranges.remove(start, start + @field_count)
  @lists.replace(start, start + @field_count, PackedLists.empty())
  @rules = proof_only(@rules.without(rank))
}

// Gives back the room that was only needed for rules which have since been removed.
pub fn RuleTable.trim(edit self) {
  claim @rules == old @rules and @field_count == old @field_count

  @ids.shrink_to_fit()
  @priorities.shrink_to_fit()
  @ranges.trim()
  @lists.trim()
  @costliest = costliest_of(@lists, @field_count, @rules)
}

// This is for claims, which can't call a function that edits.
pub fn RuleTable.trimmed(self) -> RuleTable {
  var table = copy self
  table.trim()
  table
}

// Also returns the comparisons that it took.
pub inline fn RuleTable.matches(self, rank: Rank, input: [Int]) -> (Bool, Price) {
  require input.size == @field_count
  proved require rank < @size()
  claim result.0 == accepts(@rules, rank, input)
  claim result.1 == comparisons_to_hold(@field_count) + is_less.calls.size and result.1 <= @price()

  start = Int(rank) * input.size
  in_box = comparisons_to_hold(input.size)
  if not @ranges.hold(start, input) { return (false, in_box) }
  if @lists.is_empty() { return (true, in_box) }
  proof lists_are_in_slots(@rules, @field_count, @lists.plain, rank)
  prove @rules[rank].lists().sum(list => cost_of_list(list)) <= @costliest
  (is_match, in_lists) = @lists.hold(start, input)
  (is_match, in_box + in_lists)
}

// The most comparisons that `matches` can take.
pub fn RuleTable.price(self) -> Price {
  in_lists = if @lists.is_empty() { 0 } else { @lists.comparisons_to_find() + @costliest }
  comparisons_to_hold(@field_count) + in_lists
}

// The claims above are written in terms of these definitions, which are never compiled.

pub spec fn Rule.width(self) -> Int { max(@ranges.size, @fields.size) }

// What a rule accepts in one field, whichever way it was written.
pub spec fn Rule.field(self, at: Int) -> Field {
  require 0 <= at < @width()

  if at < @fields.size { @fields[at] } else { :range(@ranges[at]) }
}

pub spec fn Rule.holds(self, input: [Int]) -> Bool {
  opaque
  input.size == @width() and every at, value in input { @field(at).accepts(value) }
}

pub spec fn Rule.is_valid(self, field_count: Int) -> Bool {
  if @fields.size == 0 { return is_well_formed(@ranges, field_count) }
  @ranges.size == 0 and @fields.size == field_count and every field in @fields { field.is_valid() }
}

pub spec fn Rule.is_tidy(self, field_count: Int) -> Bool {
  if @fields.size == 0 { return is_well_formed(@ranges, field_count) }
  @ranges.size == 0
    and @fields.size == field_count
    and (every field in @fields { field.is_tidy() })
    and any field in @fields { field is :one_of(_) }
}

// Whether `kept` is the tidy way to write a rule. One that was given as ranges is kept as it is.
pub spec fn is_kept_as(kept: Rule, given: Rule) -> Bool {
  claim if result {
    every input: [Int] { kept.holds(input) == given.holds(input) }
  }

  kept.id == given.id
    and kept.priority == given.priority
    and (given.fields.size > 0 or kept == given)
    and kept.is_tidy(given.width())
    and every at in 0..given.width() {
      every value: Int {
        kept.field(at).accepts(value) == given.field(at).accepts(value)
      }
    }
}

// Whether `after` is a tidy rule that accepts just some values in one field, and is otherwise the
// same as `before`.
pub spec fn is_changed(after: Rule, before: Rule, field: Int, values: Field) -> Bool {
  after.id == before.id
    and after.priority == before.priority
    and after.is_tidy(before.width())
    and every at in 0..before.width() {
      every value: Int {
        after.field(at).accepts(value)
          == if at == field { values.accepts(value) } else { before.field(at).accepts(value) }
      }
    }
}

// The least box around a tidy rule.
pub spec fn Rule.box(self) -> [Range] {
  opaque
  if @fields.size == 0 { @ranges } else { @fields.map(field => field.exact_hull()) }
}

// A tidy rule's list for each field, which is empty for an ordinary one.
pub spec fn Rule.lists(self) -> [List<Range>] {
  opaque

  claim result.size == @box().size

  if @fields.size == 0 { no_lists(@ranges.size) } else { @fields.map(field => field.list()) }
}

pub spec fn Rule.range_in(self, field: Int, extent: Range) -> Range {
  opaque

  require 0 <= field < @box().size

  list = @lists()[field]
  first = list.first_where(range => overlap(range, extent)) else return @box()[field]
  last = list.last_where(range => overlap(range, extent)) else return @box()[field]
  Range { low: first.low, high: last.high }
}

// Whether a list is empty, or else is tidy and has this hull.
pub spec fn is_list_in(list: [Range], hull: Range) -> Bool {
  fields.are_spaced(list)
    and (list.size == 0 or (list[0].low == hull.low and list[list.size - 1].high == hull.high))
}

// A plain list takes 24 bytes a rule, 16 for each range, and 32 for each field that has several.
pub spec fn exact_plain_bytes(rules: [Rule]) -> Int {
  rules.sum(rule => 24 + rule.lists().sum(list => plain_bytes_of(list)))
}

spec fn plain_bytes_of(list: [Range]) -> Int {
  if list.size == 0 { 16 } else { 16 * list.size + 32 }
}

// Whether each range of a box holds the input's value for that field.
pub spec fn is_inside(input: [Int], box: [Range]) -> Bool {
  input.size == box.size
    and every field, value in input { box[field].low <= value <= box[field].high }
}

pub spec fn is_well_formed(box: [Range], field_count: Int) -> Bool {
  box.size == field_count and every range in box { range.low <= range.high }
}

// Whether two boxes overlap in every field.
pub spec fn meets(a: [Range], b: [Range]) -> Bool {
  a.size == b.size
    and every field, range in a { range.low <= b[field].high and b[field].low <= range.high }
}

pub spec fn encloses(outer: [Range], inner: [Range]) -> Bool {
  outer.size == inner.size and every field, range in inner {
    outer[field].low <= range.low and range.high <= outer[field].high
  }
}

pub spec fn accepts(rules: [Rule], rank: Int, input: [Int]) -> Bool {
  0 <= rank < rules.size and rules[rank].takes(input)
}

// For a tidy rule, this is the same as `holds`. It's in the terms that the engine works in.
pub spec fn Rule.takes(self, input: [Int]) -> Bool {
  is_inside(input, @box()) and is_in_lists(input, @lists())
}

pub spec fn share_an_input(a: Rule, b: Rule) -> Bool {
  any input: [Int] { a.takes(input) and b.takes(input) }
}

pub spec fn RuleTable.has_ranks(self, ranks: [Rank]) -> Bool {
  every rank in ranks { rank < @rules.size }
}

pub spec fn is_rising(ranks: [Rank]) -> Bool {
  every later in 0..ranks.size {
    every earlier in 0..later { ranks[earlier] < ranks[later] }
  }
}

// Whether these are rules that overlap a cell, in priority order.
pub spec fn is_listing(rules: [Rule], cell: [Range], ranks: [Rank]) -> Bool {
  is_rising(ranks) and every rank in ranks { rank < rules.size and meets(rules[rank].box(), cell) }
}

// Whether `order` lists each position of the rules once, with the higher priorities first, and
// with those that tie in the order that they were given.
pub spec fn is_priority_order(order: [Int], rules: [Rule]) -> Bool {
  order.size == rules.size
    and (every at in order { 0 <= at < rules.size })
    and (every at in 0..rules.size { order.has(at) })
    and every later in 0..order.size {
      every earlier in 0..later { beats(rules, order[earlier], order[later]) }
    }
}

pub spec fn beats(rules: [Rule], at: Int, other: Int) -> Bool {
  0 <= at < rules.size
    and 0 <= other < rules.size
    and (rules[at].priority > rules[other].priority
      or (rules[at].priority == rules[other].priority and at < other))
}

// Whether `sorted` is just the given rules, in priority order.
pub spec fn is_sorting_of(sorted: [Rule], given: [Rule]) -> Bool {
  any order: List<Int> { is_sorting_by(order, sorted, given) }
}

pub spec fn is_sorting_by(order: [Int], sorted: [Rule], given: [Rule]) -> Bool {
  is_priority_order(order, given)
    and sorted.size == given.size
    and every rank, rule in sorted { is_kept_as(rule, given[order[rank]]) }
}

// Whether a rule of this priority could go in at a rank, which may be anywhere among its ties.
pub spec fn is_place_for(rules: [Rule], rank: Int, priority: Int) -> Bool {
  0 <= rank <= rules.size and every at, other in rules {
    if at < rank { other.priority >= priority } else { other.priority <= priority }
  }
}

// Whether `after` is `before`, with a rule added after all that have at least its priority.
pub spec fn is_with(after: [Rule], before: [Rule], rule: Rule, rank: Int) -> Bool {
  0 <= rank <= before.size
    and (every at, other in before { (at < rank) == (other.priority >= rule.priority) })
    and after == before[..rank] + [rule] + before[rank..]
}
