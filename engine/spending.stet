// Decides how much of a budget is worth spending. Rules that are broad in every field can be copied
// for as long as there's memory, while the worst case hardly falls.
import ./grouping { Groups }
import ./growing { Bytes, LeafSize, Options }
import ./patching { Limits, with_headroom }
import ./planning { Comparisons, Plan }
import ./rules { RuleTable, exact_plain_bytes }
import ./trees { Trees }

// What the trees may take without having to pay: a mebibyte, or as much as a plain list of rules.
pub fn allowance(table: RuleTable) -> Bytes { max(1 << 20, table.plain_bytes()) }

pub fn held_to_allowance(options: Options, table: RuleTable) -> Options {
  Options { ..options, memory_budget: min(options.memory_budget, allowance(table)) }
}

// The verdict on trees that were cut as far as the budget goes. Those over the allowance have to
// pay, by taking a quarter off the worst case, or else smaller ones are cut in their place.
pub type Spending = within_allowance | paid | held_back

pub fn Spending.of(
  bytes: Int,
  worst_case: Comparisons,
  table: RuleTable,
  baseline: Comparisons,
) -> Spending {
  if bytes <= allowance(table) { return :within_allowance }
  if pays(worst_case, baseline) { :paid } else { :held_back }
}

pub fn pays(worst_case: Comparisons, baseline: Comparisons) -> Bool {
  4 * i128(worst_case) <= 3 * i128(baseline)
}

// Returns the worst case on a budget of 0, which trees are judged against. This is slow, since it
// builds a whole forest to find out.
pub fn build_baseline(table: RuleTable, groups: Groups, leaf_size: LeafSize) -> Comparisons {
  proved require groups.is_for(table)
  claim if identical(groups, Groups.new(table, leaf_size)) {
    result == uncut_worst_case(table, leaf_size)
  }

  Trees.build(table, groups, Options { memory_budget: 0, leaf_size }).plan.worst_case
}

// Trees that were held back are cut as if the allowance were their budget. That leaves the rest of
// their room for the copies that edits make, since running out of it means trying the whole budget
// again.
pub fn Spending.limits(self, table: RuleTable, options: Options) -> Limits {
  cutting = if self is :held_back { held_to_allowance(options, table) } else { options }
  budget = options.usable_bytes()
  Limits {
    cutting: with_headroom(cutting),
    most_bytes: if self is :paid { budget } else { min(budget, 2 * allowance(table)) },
  }
}

// The claims on spending are written in terms of these definitions, which are never compiled.

pub spec fn exact_allowance(table: RuleTable) -> Int {
  max(1_048_576, exact_plain_bytes(table.rules))
}

// The worst case that the rules would have on a budget of 0.
pub spec fn uncut_worst_case(table: RuleTable, leaf_size: LeafSize) -> Int {
  opaque
  options = Options { memory_budget: 0, leaf_size }
  forest = growing.build(table, Groups.new(table, leaf_size), options)
  Plan.new(forest, table).worst_case
}
