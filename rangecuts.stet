// Finds the rule of highest priority that matches an input, where each rule has a range or a list
// of ranges on each of several integer fields. The rules are compiled into a few shallow trees of
// cuts.

pub module

must not panic

import ./engine/compiled { Compiled }
import ./engine/fields
import ./engine/growing
import ./engine/rules as rule_table {
  RuleTable, exact_plain_bytes, is_changed, is_kept_as, is_sorting_of, is_with, max_rules,
}
import ./engine/searching
import ./engine/spending { exact_allowance }

pub type Range = rule_table.Range
pub type Field = fields.Field
pub type Rule = rule_table.Rule
pub type FieldCount = rule_table.FieldCount
pub type Options = growing.Options
pub type Bytes = growing.Bytes
pub type LeafSize = growing.LeafSize

// Why a rule was refused. A field that accepts no value is an empty_range too, since a new case
// would break the callers that match on them all.
pub type Problem =
  | wrong_field_count(id: Int)
  | empty_range(id: Int, field: Int)
  | duplicate_id(id: Int)
  | too_many_rules

Problem is Shown {
  fn text(self) -> Text {
    match self {
      :wrong_field_count(id) => "rule {id} doesn't have exactly one range for each field"
      :empty_range(id, field) => "rule {id} has a range that ends before it starts, in field {field}, or accepts no value there"
      :duplicate_id(id) => "there's already a rule {id}"
      :too_many_rules => "a classifier holds at most {max_rules} rules"
    }
  }
}

// A change named a field that the classifier doesn't have. For the same reason, it isn't a Problem.
pub data NoSuchField { id: Int, field: Int }

NoSuchField is Shown {
  fn text(self) -> Text { "rule {@id} has no field {@field}" }
}

pub data CountedLookup { id: Int?, comparisons: Int }

pub type Classifier { compiled: Compiled }
  claim @compiled.is_settled() and have_distinct_ids(@compiled.table.rules)

// The rules in priority order, each as it's read back. The claims are written in terms of this.
pub spec fn Classifier.listed(self) -> [Rule] {
  // Each field is one range, or a list whose ranges rise and neither overlap nor touch.
  claim every rule in result { rule.is_tidy(@field_count()) }

  @compiled.table.rules
}

// The id of the first of some rules whose fields accept an input.
pub spec fn scan(rules: [Rule], input: [Int]) -> Int? {
  rules.find_where(rule => rule.holds(input)).map(rank => rules[rank].id)
}

pub spec fn has_id(rules: [Rule], id: Int) -> Bool {
  any rule in rules { rule.id == id }
}

pub spec fn are_acceptable(rules: [Rule], field_count: Int) -> Bool {
  rules.size <= max_rules
    and have_distinct_ids(rules)
    and every rule in rules { rule.is_valid(field_count) }
}

pub spec fn have_distinct_ids(rules: [Rule]) -> Bool {
  every later in 0..rules.size {
    every earlier in 0..later { rules[earlier].id != rules[later].id }
  }
}

// Compiles rules that each have field_count fields. They can be in any order of priority.
pub fn Classifier.new(
  field_count: FieldCount,
  rules: [Rule],
  options: Options = Options {},
) -> Classifier fails Problem {
  claim terminates
  claim succeeds == are_acceptable(rules, field_count)
  claim if succeeds {
    result.options() == options and result.field_count() == field_count
  }

  claim if succeeds { is_sorting_of(result.listed(), rules) }

  // Its memory is within the allowance, or pays.
  claim if succeeds {
    result.compiled.is_fresh_from(RuleTable.new(field_count, rules))
  }

  if rules.size > max_rules { fail :too_many_rules }

  var ids = Set<Int>()
  for done, rule in rules {
    invariant are_acceptable(rules[..done], field_count)
    invariant every id: Int { ids.has(id) == has_id(rules[..done], id) }

    check_fields(rule, field_count)
    if not ids.add(rule.id) { fail :duplicate_id(rule.id) }
  }

  Classifier { compiled: Compiled.new(RuleTable.new(field_count, rules), options) }
}

fn check_fields(rule: Rule, field_count: FieldCount) fails Problem {
  claim succeeds == rule.is_valid(field_count)

  sizes = (rule.ranges.size, rule.fields.size)
  if sizes != (field_count, 0) and sizes != (0, field_count) { fail :wrong_field_count(rule.id) }
  if rule.fields.find_where(field => not field.is_acceptable()) is some(field) {
    fail :empty_range(rule.id, field)
  }

  if rule.ranges.find_where(range => range.low > range.high) is some(field) {
    fail :empty_range(rule.id, field)
  }
}

// Returns the id of the first rule in priority order that matches, or none if no rule does.
pub simd fn Classifier.lookup(self, input: [Int]) -> Int? {
  require input.size == @field_count()
  claim terminates
  claim result == scan(@listed(), input)
  claim if succeeds { searching.compared(input.size) <= @worst_case() }
  claim never uses RuleTable.range  // A scan that read the rules this way wouldn't be counted.
  claim never uses RuleTable.list

  @compiled.table.ids[try @compiled.search(input, is_counted: false).rank]
}

// Makes the same search as lookup, and also says how many comparisons it took.
pub simd fn Classifier.lookup_counted(self, input: [Int]) -> CountedLookup {
  require input.size == @field_count()
  claim terminates
  claim result.id == scan(@listed(), input)
  claim result.comparisons == searching.compared(input.size) and result.comparisons <= @worst_case()
  claim never uses RuleTable.range
  claim never uses RuleTable.list

  search = @compiled.search(input, is_counted: true)
  id = search.rank.map(rank => @compiled.table.ids[rank])
  CountedLookup { id, comparisons: search.comparisons }
}

// Adds a rule. It loses to the rules of equal priority that are already here.
pub fn Classifier.insert(edit self, rule: Rule) fails Problem {
  spec before = (old self).listed()
  claim terminates
  claim succeeds
    == (rule.is_valid(@field_count()) and not has_id(before, rule.id) and before.size < max_rules)
  claim if succeeds {
    any rank, kept in @listed() {
      is_kept_as(kept, rule) and is_with(@listed(), before, kept, rank)
    }
  } else {
    identical(self, old self)
  }

  claim @options() == (old self).options() and @field_count() == (old self).field_count()
  claim @compiled.is_thrifty_since(old @compiled.upkeep.spending)

  check_fields(rule, @field_count())
  if @compiled.table.rank_of(rule.id) is not none { fail :duplicate_id(rule.id) }
  if @rule_count() >= max_rules { fail :too_many_rules }

  @compiled.insert(rule_table.tidied(rule))
}

// Removes a rule and returns it, or returns none if no rule has that id.
pub fn Classifier.remove(edit self, id: Int) -> Rule? {
  spec before = (old self).listed()
  claim terminates
  claim if before.find_where(rule => rule.id == id) is some(rank) {
    result == some(before[rank]) and @listed() == before.without(rank)
  } else {
    result is none and identical(self, old self)
  }

  claim @options() == (old self).options() and @field_count() == (old self).field_count()
  claim @compiled.is_thrifty_since(old @compiled.upkeep.spending)

  rank = try @compiled.table.rank_of(id)
  rule = @compiled.table.rule(rank)
  @compiled.remove(rank)
  rule
}

// Makes one field of a rule accept just these values, and returns the rule as it was, or returns
// none if no rule has that id. Fields count from 0. The rule keeps its place among its ties.
pub fn Classifier.change_field(edit self, id: Int, field: Int, values: Field) -> Rule?
    fails Problem | NoSuchField {
  spec before = (old self).listed()
  claim terminates
  claim succeeds == (not has_id(before, id) or (0 <= field < @field_count() and values.is_valid()))
  claim if succeeds { result == before.first_where(rule => rule.id == id) }
  claim if succeeds and before.find_where(rule => rule.id == id) is some(rank) {
    @listed().size == before.size
      and is_changed(@listed()[rank], before[rank], field, values)
      and every other, rule in before { other == rank or @listed()[other] == rule }
  } else {
    identical(self, old self)
  }

  claim @options() == (old self).options() and @field_count() == (old self).field_count()
  claim @compiled.is_thrifty_since(old @compiled.upkeep.spending)

  rank = try @compiled.table.rank_of(id)
  if field < 0 or field >= @field_count() { fail NoSuchField { id, field } }
  if not values.is_acceptable() { fail Problem.empty_range(id, field) }

  rule = @compiled.table.rule(rank)
  @compiled.replace(rank, rule_table.with_field(rule, field, values))
  rule
}

// Cuts the same rules afresh, as for a new budget.
pub fn Classifier.rebuild(edit self, options: Options) {
  claim terminates
  claim @options() == options and @field_count() == (old self).field_count()
  claim @listed() == (old self).listed()
  claim @compiled.is_fresh_from(old @compiled.table)  // Its memory is allowed, or pays.

  @compiled.rebuild(options)
}

pub fn Classifier.get(self, id: Int) -> Rule? {
  claim terminates
  claim result == @listed().first_where(rule => rule.id == id)

  @compiled.table.rule(try @compiled.table.rank_of(id))
}

// Returns a copy of all the rules, in priority order.
pub fn Classifier.rules(self) -> List<Rule> {
  claim terminates
  claim result == @listed()

  List.filled_by(@rule_count(), rank => @compiled.table.rule(u32(rank)))
}

pub fn Classifier.rule_count(self) -> Size { @compiled.table.size() }

pub fn Classifier.field_count(self) -> FieldCount { @compiled.table.field_count }

pub fn Classifier.options(self) -> Options { @compiled.options }

// No lookup makes more comparisons than this, until the next edit. Each lane of a vector counts as
// one, and README.md lists them.
pub fn Classifier.worst_case(self) -> Int { @compiled.trees.plan.worst_case }

// The bytes that the trees add to a plain list of the rules. It's never more than the budget, nor
// than twice the allowance unless the memory paid when the trees were last cut afresh.
pub fn Classifier.memory_used(self) -> Int {
  claim terminates
  claim 0 <= result <= @options().memory_budget
  claim @compiled.upkeep.spending is :paid or result <= 2 * exact_allowance(@compiled.table)

  // It leaves nothing out: all the lists together are within this, a plain list of the rules, and
  // a little for the classifier and for each tree.
  claim @compiled.held_bytes() <= result + exact_plain_bytes(@listed()) + 2048 + 320 * @tree_count()

  @compiled.bytes()
}

// The most rules in any leaf. It's above the leaf size only if the budget ran out, if memory was
// held back because it wouldn't pay, if cuts were dropped because they bought next to nothing, or
// if more cuts would have multiplied lists out.
pub fn Classifier.longest_leaf(self) -> Int {
  claim terminates

  @compiled.trees.forest.longest_leaf()
}

// How many trees there are. Broad rules are kept in separate ones, and a lookup skips an empty one.
pub fn Classifier.tree_count(self) -> Size { @compiled.trees.forest.tree_count }
