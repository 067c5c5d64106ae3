// Finds the rule of highest priority that matches an input, where each rule is a range on each of
// several integer fields.

pub module

import ./engine/forest { Forest }
import ./engine/grouping { Groups }
import ./engine/growing
import ./engine/patching { with_headroom }
import ./engine/rules as rule_table { RuleTable, max_rules }

pub type LeafSize = growing.LeafSize

pub type Bytes = growing.Bytes

pub type Range = rule_table.Range
pub type Rule = rule_table.Rule
pub type FieldCount = rule_table.FieldCount
pub type Options = growing.Options

// Why a rule was refused.
pub type Problem =
  | wrong_field_count(id: Int)
  | empty_range(id: Int, field: Int)
  | duplicate_id(id: Int)
  | too_many_rules

Problem is Shown {
  fn text(self) -> Text {
    match self {
      :wrong_field_count(id) => "rule {id} doesn't have exactly one range for each field"
      :empty_range(id, field) =>
        "rule {id} has a range that ends before it starts, in field {field}"
      :duplicate_id(id) => "there's already a rule {id}"
      :too_many_rules => "a classifier holds at most {max_rules} rules"
    }
  }
}

pub type Classifier {
  table: RuleTable,
  groups: Groups,
  forest: Forest,
  pub readonly options: Options,
  // No lookup makes more comparisons than this. Passing a cut takes three. Trying a rule takes one
  // for its priority and two for each field.
  pub readonly worst_case: Int,
  worst_case_when_built: Int,
  edits_since_built: Size,
}

pub data CountedLookup { id: Int?, comparisons: Int }

// Compiles rules that each have field_count ranges. They can be in any order.
pub fn Classifier.new(
  field_count: FieldCount,
  rules: [Rule],
  options: Options = Options {},
) -> Classifier fails Problem {
  if rules.size > max_rules { fail :too_many_rules }

  var ids = Set<Int>()
  for rule in rules {
    check_ranges(rule, field_count)
    if not ids.add(rule.id) { fail :duplicate_id(rule.id) }
  }

  table = RuleTable.new(field_count, rules)
  groups = Groups.new(table, options.leaf_size)
  forest = growing.build(table, groups, options)
  worst_case = forest.worst_case(field_count)
  Classifier {
    table,
    groups,
    forest,
    options,
    worst_case,
    worst_case_when_built: worst_case,
    edits_since_built: 0,
  }
}

fn check_ranges(rule: Rule, field_count: FieldCount) fails Problem {
  if rule.ranges.size != field_count { fail :wrong_field_count(rule.id) }
  if rule.ranges.find_where(range => range.low > range.high) is some(field) {
    fail :empty_range(rule.id, field)
  }
}

// Returns the id of the first rule in priority order that matches, or none if no rule does.
pub fn Classifier.lookup(self, input: [Int]) -> Int? {
  require input.size == @field_count()

  @table.ids[try @forest.search(@table, input, is_counted: false).rank]
}

// Makes the same search as lookup, and also says how many comparisons it took.
pub fn Classifier.lookup_counted(self, input: [Int]) -> CountedLookup {
  require input.size == @field_count()

  search = @forest.search(@table, input, is_counted: true)
  CountedLookup { id: search.rank.map(rank => @table.ids[rank]), comparisons: search.comparisons }
}

// How many trees a lookup visits. Broad rules are kept in separate ones.
pub fn Classifier.tree_count(self) -> Size { @forest.roots.size }

// The most rules in any leaf. It's above the leaf size only if the budget ran out.
pub fn Classifier.longest_leaf(self) -> Int { @forest.longest_leaf() }

// The bytes that the trees add to a plain list of the rules. It's never more than the budget.
pub fn Classifier.memory_used(self) -> Int { @forest.bytes(@table.size()) }

// Adds a rule. It loses to the rules of equal priority that are already here.
pub fn Classifier.insert(edit self, rule: Rule) fails Problem {
  check_ranges(rule, @field_count())
  if @table.rank_of(rule.id) is not none { fail :duplicate_id(rule.id) }
  if @table.size() >= max_rules { fail :too_many_rules }

  rank = @table.insert(rule)
  tree = @groups.insert(@table, rank)
  patching.add(edit @forest, @table, tree, rank, @options) catch _ {
    return @cut_afresh(with_headroom(@options))
  }

  @finish_edit()
}

// Removes a rule and returns it, or returns none if no rule has that id.
pub fn Classifier.remove(edit self, id: Int) -> Rule? {
  rank = try @table.rank_of(id)
  rule = @table.rule(rank)
  tree = @groups.tree_of(rank)
  var has_room = true
  patching.drop(edit @forest, @table, tree, @groups.members(tree), rank, @options) catch _ {
    has_room = false
  }

  @table.remove(rank)
  @groups.remove(rank)
  if has_room { @finish_edit() } else { @cut_afresh(with_headroom(@options)) }
  rule
}

// Cuts that were chosen for other rules get worse as edits pile up, and quickly if the new rules
// come in order. So they're chosen again once lookups may take half as long again, or half the
// rules may have changed.
fn Classifier.finish_edit(edit self) {
  @edits_since_built += 1
  @worst_case = @forest.worst_case(@field_count())
  is_worn = 2 * @worst_case > 3 * @worst_case_when_built or 2 * @edits_since_built > @rule_count()
  if is_worn or @memory_used() > @options.usable_bytes() { @cut_afresh(with_headroom(@options)) }
}

// Cuts the same rules afresh, as after a change of budget.
pub fn Classifier.rebuild(edit self, options: Options) {
  @options = options
  @cut_afresh(options)
}

fn Classifier.cut_afresh(edit self, options: Options) {
  @groups = Groups.new(@table, options.leaf_size)
  @forest = growing.build(@table, @groups, options)
  @worst_case = @forest.worst_case(@field_count())
  @worst_case_when_built = @worst_case
  @edits_since_built = 0
}

pub fn Classifier.get(self, id: Int) -> Rule? { @table.rule(try @table.rank_of(id)) }

pub fn Classifier.field_count(self) -> FieldCount { @table.field_count }

pub fn Classifier.rule_count(self) -> Size { @table.size() }

// Returns a copy of all the rules, in priority order.
pub fn Classifier.rules(self) -> List<Rule> {
  List.filled_by(@table.size(), rank => @table.rule(u32(rank)))
}
