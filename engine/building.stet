// Cuts all the trees afresh. They're grown as far as the budget goes, and then judged: memory that
// doesn't pay is held back, and cuts that buy next to nothing are dropped. Only the finished trees
// can be judged, since the last cuts may gain the most.
import ./answers
import ./futility { futile_trees, speeds_lookups }
import ./grouping { Groups }
import ./growing { LeafSize, Options }
import ./planning { Comparisons }
import ./rules { RuleTable }
import ./spending {
  Spending, allowance, build_baseline, exact_allowance, held_to_allowance, uncut_worst_case,
}
import ./trees { Trees }

// Whether the cuts reached the leaf size, or were kept though they didn't, or whether some were
// left out because they bought next to nothing.
pub type Cuts = enough | too_few | dropped

// Trees that have just been cut, with the verdicts on their memory and their cuts.
pub data Fresh { groups: Groups, trees: Trees, spending: Spending, cuts: Cuts }

pub fn cut_afresh(table: RuleTable, options: Options) -> Fresh {
  spec uncut = uncut_worst_case(table, options.leaf_size)
  claim result.groups.loses_none(table.rules, [])
  claim result.trees.are_for(table, result.groups)
    and result.trees.fit(table, options.memory_budget)
  claim result.is_thrifty(table, uncut)
  claim options.memory_budget > 0 or result.trees.plan.worst_case == uncut

  leaf_size = options.leaf_size
  groups = Groups.new(table, leaf_size)
  var trees = Trees.build(table, groups, options)
  bytes = trees.forest.bytes(table)

  // Most trees need no judging, which would take another build.
  has_long_leaf = trees.forest.longest_leaf() > leaf_size
  if bytes <= allowance(table) and not (has_long_leaf and trees.forest.has_cuts()) {
    return Fresh.with_all_cuts(groups, trees, :within_allowance, leaf_size)
  }

  baseline = build_baseline(table, groups, leaf_size)
  spending = Spending.of(bytes, trees.plan.worst_case, table, baseline)
  cutting = if spending is :paid { options } else { held_to_allowance(options, table) }
  if spending is :held_back {
    trees = Trees.empty()  // This frees the large trees before the small ones grow.
    trees = Trees.build(table, groups, cutting)
  }

  var fresh = Fresh.with_all_cuts(groups, trees, spending, leaf_size)
  if fresh.cuts is :too_few { fresh.drop_futile_cuts(table, cutting, baseline) }
  fresh
}

fn Fresh.with_all_cuts(
  take groups: Groups,
  take trees: Trees,
  spending: Spending,
  leaf_size: LeafSize,
) -> Fresh {
  claim identical(result.groups, old groups) and identical(result.trees, old trees)
  claim result.spending == spending

  cuts: Cuts = if trees.forest.longest_leaf() <= leaf_size { :enough } else { :too_few }
  Fresh { groups, trees, spending, cuts }
}

// Builds the trees again without the cuts that buy next to nothing, if there are any.
fn Fresh.drop_futile_cuts(edit self, table: RuleTable, options: Options, baseline: Comparisons) {
  proved require @trees.are_for(table, @groups) and @is_thrifty(table, baseline)
  proved require @trees.fit(table, options.memory_budget)
  proved require @spending is :paid or options.memory_budget <= exact_allowance(table)
  claim @trees.are_for(table, @groups) and @is_thrifty(table, baseline)
  claim @trees.fit(table, options.memory_budget)
  claim options.memory_budget > 0 or @trees.plan.worst_case == old @trees.plan.worst_case

  futile = futile_trees(@trees, @groups, options.leaf_size, baseline)
  if futile.is_empty() { return }
  uncut = Trees.build(table, @groups, options, futile)
  spending = Spending.of(uncut.forest.bytes(table), uncut.plan.worst_case, table, baseline)

  // Lookups are tried on both forests.
  proof answers.right_is_searchable(@trees.forest, table.rules, @groups.homes)
  proof answers.right_is_searchable(uncut.forest, table.rules, @groups.homes)
  if spending is :held_back or speeds_lookups(@trees, uncut, table) { return }

  (@trees, @cuts) = (uncut, :dropped)
  if @spending is :paid { @spending = spending }
}

// Whether the memory counts as paid just when it's over the allowance, and then does pay.
pub spec fn Fresh.is_thrifty(self, table: RuleTable, baseline: Int) -> Bool {
  (@spending is :paid) == (@trees.forest.bytes(table) > exact_allowance(table))
    and (@spending is not :paid or 4 * @trees.plan.worst_case <= 3 * baseline)
}
