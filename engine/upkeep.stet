// Says when an edit has to cut all the trees afresh, and can't just patch them. That's when:
// - its copies of rules don't fit `limits_in`
// - it's a removal that uncovers more than `max_uncovered` rules
// - `accepts_edit` finds the patched trees too large, worn out, or cut for next to nothing
// - it's a change, and `accepts_change` finds that their memory paid only while its rule was out
import ./building { Cuts, Fresh }
import ./forest { Forest }
import ./futility { futile_trees }
import ./grouping { Groups }
import ./growing { LeafSize, Options }
import ./patching { Limits, is_forest_of }
import ./planning { Comparisons }
import ./rules { RuleCount, RuleTable }
import ./spending { Spending, build_baseline, exact_allowance, pays, uncut_worst_case }
import ./trees { Trees }

// What was found when the trees were last cut afresh, and what has happened since.
pub type Upkeep {
  pub readonly spending: Spending = :within_allowance,
  cuts: Cuts = :enough,
  worst_case_when_cut: Comparisons = 0,
  entries_when_cut: u32 = 0,
  edits_since_cut: RuleCount = 0,
  // The worst case of trees that a change threw away, since they paid only while its rule was out.
  // It's kept for as long as such trees still wouldn't pay.
  pub readonly unpaid_worst_case: Comparisons? = none,
}

pub fn Upkeep.empty() -> Upkeep { Upkeep {} }

pub fn Upkeep.new(fresh: Fresh) -> Upkeep {
  claim result.spending == fresh.spending

  Upkeep {
    spending: fresh.spending,
    cuts: fresh.cuts,
    worst_case_when_cut: fresh.trees.plan.worst_case,
    entries_when_cut: u32(fresh.trees.forest.entry_count),
  }
}

// The room that dropped cuts have left mustn't go on more of the same. So edits then cut only the
// trees that kept theirs.
pub fn Upkeep.limits_in(
  self,
  tree: Size,
  forest: Forest,
  table: RuleTable,
  options: Options,
) -> Limits {
  proved require tree < forest.tree_count

  limits = @spending.limits(table, options)
  if @cuts is not :dropped or forest.links[tree].is_branch() { return limits }
  Limits { ..limits, uncut_trees: [tree] }
}

// If a removal uncovers more rules than this, it's quicker to cut afresh than to place each.
pub const max_uncovered = 64

// Counts an edit that has patched the trees, or returns false if they have to be cut afresh.
pub fn Upkeep.accepts_edit(
  edit self,
  trees: Trees,
  table: RuleTable,
  groups: Groups,
  options: Options,
) -> Bool {
  proved require is_forest_of(trees.forest, table, groups)
  claim @spending == old @spending
  claim if result {
    trees.fit(table, options.memory_budget)
      and (@spending is :paid or trees.fit(table, 2 * exact_allowance(table)))
  }

  if trees.forest.bytes(table) > @spending.limits(table, options).most_bytes { return false }
  if @is_worn(trees, table) { return false }

  // Reaching the leaf size may have been all that the cuts were good for.
  if @cuts is :enough and trees.forest.longest_leaf() > options.leaf_size {
    if has_futile_cuts(trees, table, groups, options.leaf_size) { return false }
    @cuts = :too_few
  }

  @edits_since_cut += 1
  true
}

// Cuts that were chosen for other rules get worse as edits pile up, and quickly if the new rules
// come in order, or are narrow only in fields that have no tree. So they're chosen again once the
// worst case has grown by half, the leaves hold twice as much, or half the rules may have changed,
// counting the edit in hand. Where cuts bought next to nothing, trying again is slow and seldom
// helps, so the worst case may double first.
fn Upkeep.is_worn(self, trees: Trees, table: RuleTable) -> Bool {
  halves = if @cuts is :dropped { 4 } else { 3 }
  2 * i128(trees.plan.worst_case) > halves * i128(@worst_case_when_cut)
    or trees.forest.entry_count > 2 * max(Int(@entries_when_cut), table.size())
    or 2 * (@edits_since_cut + 1) > table.size()
}

fn has_futile_cuts(trees: Trees, table: RuleTable, groups: Groups, leaf_size: LeafSize) -> Bool {
  proved require is_forest_of(trees.forest, table, groups)

  if not trees.forest.has_cuts() { return false }
  baseline = build_baseline(table, groups, leaf_size)
  not futile_trees(trees, groups, leaf_size, baseline).is_empty()
}

// The caller never has the classifier with a changed rule out. So if memory has come to pay since
// before the change, it has to pay with the rule in.
pub fn Upkeep.accepts_change(
  self,
  before: Spending,
  worst_case: Comparisons,
  table: RuleTable,
  leaf_size: LeafSize,
) -> Bool {
  claim if result and before is not :paid and @spending is :paid {
    4 * worst_case <= 3 * uncut_worst_case(table, leaf_size)
  }

  if before is :paid or @spending is not :paid { return true }
  pays(worst_case, build_baseline(table, Groups.new(table, leaf_size), leaf_size))
}

// Once the trees have been cut with a changed rule in, it buries others again. So its next change
// will call for new trees too, and those that didn't pay mustn't be cut just to be thrown away.
pub fn Upkeep.remember_unpaid(
  edit self,
  worst_case: Comparisons,
  table: RuleTable,
  groups: Groups,
  leaf_size: LeafSize,
) {
  proved require groups.is_for(table)
  claim @spending == old @spending

  if @spending is :paid or pays(worst_case, build_baseline(table, groups, leaf_size)) { return }
  @unpaid_worst_case = worst_case
}
