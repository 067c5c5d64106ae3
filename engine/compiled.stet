// Keeps the rules, their trees and the stated worst case in step, and decides when an edit calls
// for new trees.
import ./digests { Scale }
import ./forest { Forest, exact_bytes }
import ./grouping { Groups }
import ./growing { Options }
import ./patching { with_headroom }
import ./rules { Rank, Rule, RuleTable, is_well_formed, is_with, max_rules }
import ./planning { Plan }

pub type Compiled {
  pub readonly table: RuleTable,
  pub readonly options: Options,
  pub readonly forest: Forest,
  pub readonly plan: Plan = Plan.empty(),
  groups: Groups,
  worst_case_when_built: Int = 0,
  edits_since_built: Size = 0,
}

pub fn Compiled.new(take table: RuleTable, options: Options) -> Compiled {
  claim result.is_settled() and identical(result.table, old table)

  var compiled = Compiled {
    table,
    options,
    forest: Forest.new(0, Scale.empty(), has_sketches: false),
    groups: Groups.empty(),
  }

  compiled.cut_afresh(options)
  compiled
}

pub fn Compiled.bytes(self) -> Int { @forest.bytes(@table) }

pub fn Compiled.insert(edit self, rule: Rule) {
  proved require is_well_formed(rule.ranges, @table.field_count) and @table.size() < max_rules
  claim @is_settled() and @table.field_count == old @table.field_count
  claim is_with(@table.rules, old @table.rules, rule, (old @table).place_for(rule.priority))

  rank = @table.insert(rule)
  @groups.insert(rank)
  @forest.renumber(rank, 1)
  @finish_edit(is_patched: @place(rank))
}

// Puts a rule in its tree, unless it's buried. Returns false if there's no room.
fn Compiled.place(edit self, rank: Rank) -> Bool {
  if @groups.place(@table, rank) is none { return true }
  patching.add(edit @forest, @table, @groups, rank, @options) catch _ { return false }

  true
}

// If a removal uncovers more rules than this, it's quicker to cut afresh than to place each.
const max_uncovered = 64

pub fn Compiled.remove(edit self, rank: Rank) {
  require rank < @table.size()
  claim @is_settled() and @table.field_count == old @table.field_count
  claim @table.rules == (old @table.rules).without(rank)

  var is_patched = true
  if @groups.tree_of(rank) is not none {
    patching.drop(edit @forest, @table, @groups, rank, @options) catch _ { is_patched = false }
  }

  ranges = @table.ranges_of(rank)
  before = @table.rules
  @table.remove(rank)
  @forest.renumber(rank + 1, -1)
  uncovered = @groups.remove(@table, rank, ranges, before)
  is_patched = is_patched and uncovered.size <= max_uncovered
  for other in uncovered { is_patched = is_patched and @place(other) }
  @finish_edit(is_patched)
}

fn Compiled.finish_edit(edit self, is_patched: Bool) {
  claim @is_settled()

  if is_patched and @bytes() <= @options.usable_bytes() {
    @edits_since_built += 1
    @plan = Plan.new(@forest, @table.field_count)
    if not @is_worn() { return }
  }

  @cut_afresh(with_headroom(@options))
}

// Cuts that were chosen for other rules get worse as edits pile up, and quickly if the new rules
// come in order. So they're chosen again once the worst case has grown by half, or half the rules
// may have changed.
fn Compiled.is_worn(self) -> Bool {
  2 * @plan.worst_case > 3 * @worst_case_when_built or 2 * @edits_since_built > @table.size()
}

pub fn Compiled.rebuild(edit self, options: Options) {
  claim @is_settled()

  @options = options
  @cut_afresh(options)
}

fn Compiled.cut_afresh(edit self, options: Options) {
  proved require options.memory_budget <= @options.memory_budget
  claim @is_settled()

  // This frees the old trees before the new ones grow.
  @forest = Forest.new(0, Scale.empty(), has_sketches: false)
  @groups = Groups.new(@table, options.leaf_size)
  @forest = growing.build(@table, @groups, options)
  @plan = Plan.new(@forest, @table.field_count)
  @worst_case_when_built = @plan.worst_case
  @edits_since_built = 0
}

// Holds between edits: the trees are within the budget.
pub spec fn Compiled.is_settled(self) -> Bool {
  exact_bytes(@table, @forest.has_sketches, @forest.row_count, @forest.entry_count)
    <= @options.memory_budget
}
