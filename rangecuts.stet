// Finds the rule of highest priority that matches an input, where each rule is a range on each of
// several integer fields.

pub module

import ./engine/rules as table { RuleTable, max_rules }

pub type Range = table.Range
pub type Rule = table.Rule
pub type FieldCount = table.FieldCount

// Why a rule was refused.
pub type Problem =
  | wrong_field_count(id: Int)
  | empty_range(id: Int, field: Int)
  | duplicate_id(id: Int)
  | too_many_rules

Problem is Shown {
  fn text(self) -> Text {
    match self {
      :wrong_field_count(id) => "rule {id} doesn't have exactly one range for each field"
      :empty_range(id, field) =>
        "rule {id} has a range that ends before it starts, in field {field}"
      :duplicate_id(id) => "there's already a rule {id}"
      :too_many_rules => "a classifier holds at most {max_rules} rules"
    }
  }
}

pub type Classifier { table: RuleTable }

// Compiles rules that each have field_count ranges. They can be in any order.
pub fn Classifier.new(field_count: FieldCount, rules: [Rule]) -> Classifier fails Problem {
  if rules.size > max_rules { fail :too_many_rules }

  var ids = Set<Int>()
  for rule in rules {
    check_ranges(rule, field_count)
    if not ids.add(rule.id) { fail :duplicate_id(rule.id) }
  }

  Classifier { table: RuleTable.new(field_count, rules) }
}

fn check_ranges(rule: Rule, field_count: FieldCount) fails Problem {
  if rule.ranges.size != field_count { fail :wrong_field_count(rule.id) }
  if rule.ranges.find_where(range => range.low > range.high) is some(field) {
    fail :empty_range(rule.id, field)
  }
}

// Returns the id of the first rule in priority order that matches, or none if no rule does.
pub fn Classifier.lookup(self, input: [Int]) -> Int? {
  require input.size == @field_count()

  for rank, id in @table.ids {
    if table.holds(@table.ranges_of(u32(rank)), input) { return id }
  }

  none
}

pub fn Classifier.field_count(self) -> FieldCount { @table.field_count }

pub fn Classifier.rule_count(self) -> Size { @table.size() }

// Returns a copy of all the rules, in priority order.
pub fn Classifier.rules(self) -> List<Rule> {
  List.filled_by(@table.size(), rank => @table.rule(u32(rank)))
}
