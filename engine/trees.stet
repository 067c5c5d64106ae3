// A forest, together with the plan for searching it.
import ./answers { are_right, are_searchable }
import ./digests { Scale }
import ./forest { Forest, exact_bytes }
import ./grouping { Groups }
import ./growing { Options }
import ./patching { is_forest_of }
import ./planning { Plan }
import ./rules { RuleTable }

// An edit patches the forest, and then works the plan out again.
pub data Trees { forest: Forest, plan: Plan }

pub fn Trees.empty() -> Trees {
  Trees { forest: Forest.new(0, Scale.empty(), has_sketches: false), plan: Plan.empty() }
}

pub fn Trees.build(
  table: RuleTable,
  groups: Groups,
  options: Options,
  uncut_trees: [Size] = [],
) -> Trees {
  proved require groups.is_for(table)
  claim result.are_for(table, groups) and result.fit(table, options.memory_budget)
  claim result.plan.worst_case
    == Plan.new(growing.build(table, groups, options, uncut_trees), table).worst_case

  forest = growing.build(table, groups, options, uncut_trees)
  plan = Plan.new(forest, table)
  Trees { forest, plan }
}

// The claims on trees are written in terms of these definitions, which are never compiled.

// Whether the leaves have the right rules, and the plan is for this forest.
pub spec fn Trees.are_for(self, table: RuleTable, groups: Groups) -> Bool {
  is_forest_of(@forest, table, groups)
    and are_right(@forest, table.rules, groups.homes)
    and @plan.is_for(@forest, table.price())
    and @plan.routes.size <= @forest.tree_count
}

pub spec fn Trees.fit(self, table: RuleTable, bytes: Int) -> Bool {
  exact_bytes(table, @forest.has_sketches, @forest.row_count, @forest.entry_count) <= bytes
}

pub spec fn Trees.are_ready_for_lookups(self, table: RuleTable) -> Bool {
  @plan.is_for(@forest, table.price())
    and @forest.scale.field_count == table.field_count
    and are_searchable(@forest, table.rules)
}
