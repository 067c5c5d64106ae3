// Keeps the rules, their trees and the stated worst case in step through edits. An edit patches the
// trees, unless upkeep.stet says that they have to be cut afresh.
part proofs/compiled

import ./answers { are_right, is_choice, is_right, ranks_for }
import ./building
import ./forest { Forest, Leaf, is_renumbered }
import ./grouping { Groups, buried }
import ./growing { Options }
import ./hiding { is_answered }
import ./patching { Limits, is_forest_of, with_headroom }
import ./rules {
  Rank, Rule, RuleTable, accepts, is_inside, is_place_for, is_rising, is_with, max_rules,
}
import ./planning { Comparisons, Plan }
import ./searching { Search, compared }
import ./shapes { Node }
import ./sketches
import ./spending { Spending, exact_allowance, uncut_worst_case }
import ./trees { Trees }
import ./upkeep { Upkeep, max_uncovered }

pub type Compiled {
  pub readonly table: RuleTable,
  pub readonly options: Options,
  pub readonly trees: Trees = Trees.empty(),
  pub readonly upkeep: Upkeep = Upkeep.empty(),
  groups: Groups = Groups.empty(),
}

pub fn Compiled.new(take table: RuleTable, options: Options) -> Compiled {
  claim result.is_settled() and result.table.field_count == old table.field_count
  claim result.table.rules == old table.rules and result.is_fresh_from(old table)

  var compiled = Compiled { table, options }
  compiled.cut_afresh(options)
  compiled
}

pub fn Compiled.bytes(self) -> Int { @trees.forest.bytes(@table) }

// Finds the first rule in priority order that matches.
pub inline fn Compiled.search(self, input: [Int], is_counted: Bool) -> Search {
  require input.size == @table.field_count
  proved require @is_settled()
  spec first = @table.rules.find_where(rule => rule.holds(input))
  claim if result.rank is some(rank) { first == some(Int(rank)) } else { first is none }
  claim if succeeds { compared(input.size) <= @trees.plan.worst_case }
  claim if is_counted { result.comparisons == compared(input.size) }

  proof answers.right_is_searchable(@trees.forest, @table.rules, @groups.homes)
  proof rules.held_is_taken(@table, input)
  proof if first is some(rank) { first_match_is_in_leaf(self, rank, input) }
  searching.search(@trees.plan, @trees.forest, @table, input, is_counted)
}

pub fn Compiled.insert(edit self, rule: Rule) {
  proved require @is_settled()
  proved require rule.is_tidy(@table.field_count) and @table.size() < max_rules
  claim @is_settled() and @table.field_count == old @table.field_count
  claim @is_thrifty_since(old @upkeep.spending)
  claim is_with(@table.rules, old @table.rules, rule, (old @table).place_for(rule.priority))

  @insert_at(u32(@table.place_for(rule.priority)), rule)
}

fn Compiled.insert_at(edit self, rank: Rank, rule: Rule) {
  proved require @is_settled() and is_place_for(@table.rules, rank, rule.priority)
  proved require rule.is_tidy(@table.field_count) and @table.size() < max_rules
  claim @is_settled() and @table.field_count == old @table.field_count
  claim @is_thrifty_since(old @upkeep.spending)
  claim @table.rules == (old @table.rules)[..rank] + [rule] + (old @table.rules)[rank..]

  @table.insert(rank, rule)
  @groups.insert(rank)
  @trees.forest.renumber(rank, 1)
  proof grouping.insert_loses_none(old @groups, @groups, old @table.rules, rule, rank)
  proof right_outlasts_shift(
    old @trees.forest,
    @trees.forest,
    old @table.rules,
    old @groups.homes,
    @table.rules,
    @groups.homes,
    rank,
    1,
  )
  if not (@place([rank]) and @settle()) { @cut_for_edit() }
}

// Puts each rule in its tree, unless it's buried. Returns false if there's no room.
fn Compiled.place(edit self, ranks: [Rank]) -> Bool {
  proved require @is_patched(ranks) and is_rising(ranks)
  proved require every rank in ranks { rank < @table.size() and @groups.homes[rank] == buried }
  claim if result { @is_patched([]) }

  for done, rank in ranks {
    invariant @is_patched(ranks[done..])
    invariant every later in done..ranks.size { @groups.homes[ranks[later]] == buried }

    spec before = @groups
    placed = @groups.place(@table, rank)
    proof grouping.placed_is_not_lost(before, @groups, @table.rules, ranks, done)
    tree = placed else continue
    patching.add(edit @trees.forest, @table, @groups, rank, @limits_in(tree)) catch _ {
      return false
    }
  }

  true
}

pub fn Compiled.remove(edit self, rank: Rank) {
  proved require @is_settled() and rank < @table.size()
  claim @is_settled() and @table.field_count == old @table.field_count
  claim @is_thrifty_since(old @upkeep.spending)
  claim @table.rules == (old @table.rules).without(rank)

  if not @take_out(rank) { @cut_for_edit() }
}

// Removes a rule. Returns false if the trees then have to be cut afresh.
fn Compiled.take_out(edit self, rank: Rank) -> Bool {
  proved require @is_settled() and rank < @table.size()
  claim (not result or @is_settled()) and @table.field_count == old @table.field_count
  claim @table.rules == (old @table.rules).without(rank)

  spec homes = @groups.homes.with_item_at(rank, buried)
  var is_patched = true
  if @groups.home_of(rank) is some(tree) {
    patching.remove(edit @trees.forest, @table, @groups, rank, @limits_in(tree)) catch _ {
      is_patched = false
    }
  } else {
    prove homes == @groups.homes
  }

  ranges = @table.ranges_of(rank)
  rules = @table.rules
  spec before = @trees.forest
  @table.remove(rank)
  @trees.forest.renumber(rank + 1, -1)
  uncovered = @groups.remove(@table, rank, ranges, rules)
  proof if is_patched {
    right_outlasts_shift(
      before,
      @trees.forest,
      rules,
      homes,
      @table.rules,
      @groups.homes,
      rank + 1,
      -1,
    )
  }

  is_patched and uncovered.size <= max_uncovered and @place(uncovered) and @settle()
}

// Puts a rule in the place of one that has the same priority.
pub fn Compiled.replace(edit self, rank: Rank, rule: Rule) {
  proved require @is_settled() and rank < @table.size()
  proved require rule.is_tidy(@table.field_count) and rule.priority == @table.rules[rank].priority
  claim @is_settled() and @table.field_count == old @table.field_count
  claim @is_thrifty_since(old @upkeep.spending)
  claim @table.rules == (old @table.rules).with_item_at(rank, rule)

  unpaid = @exchange(rank, rule) else return
  @cut_for_edit()
  @upkeep.remember_unpaid(unpaid, @table, @groups, @options.leaf_size)
}

// Makes a change as a removal and an insert. If that calls for trees which pay only with the rule
// out, it returns their worst case, and others have to be cut afresh with the rule in.
fn Compiled.exchange(edit self, rank: Rank, rule: Rule) -> Comparisons? {
  proved require @is_settled() and rank < @table.size()
  proved require rule.is_tidy(@table.field_count) and rule.priority == @table.rules[rank].priority
  claim if result is none { @is_settled() and @is_thrifty_since(old @upkeep.spending) }
  claim @table.rules == (old @table.rules).with_item_at(rank, rule)
  claim @table.field_count == old @table.field_count

  before = @upkeep.spending
  if not @take_out(rank) {
    if @upkeep.unpaid_worst_case is some(unpaid) {
      @table.insert(rank, rule)
      return unpaid
    }

    // Cutting afresh with the rule out leaves it burying nothing, so that its next change is quick.
    @cut_for_edit()
  }

  @insert_at(rank, rule)
  worst_case = @trees.plan.worst_case
  if @upkeep.accepts_change(before, worst_case, @table, @options.leaf_size) { return none }
  worst_case
}

fn Compiled.limits_in(self, tree: Size) -> Limits {
  proved require tree < @trees.forest.tree_count

  @upkeep.limits_in(tree, @trees.forest, @table, @options)
}

// Ends an edit whose trees are right. Returns false if they still have to be cut afresh.
fn Compiled.settle(edit self) -> Bool {
  proved require @is_patched([])
  claim not result or @is_settled()

  @trees.plan = Plan.new(@trees.forest, @table)
  @upkeep.accepts_edit(@trees, @table, @groups, @options)
}

pub fn Compiled.rebuild(edit self, options: Options) {
  claim @is_settled() and @is_fresh_from(old @table)
  claim @table.rules == old @table.rules and @table.field_count == old @table.field_count

  @options = options
  @cut_afresh(options)
}

// Cuts afresh in the course of an edit, which leaves room for the copies that later ones make.
fn Compiled.cut_for_edit(edit self) {
  claim @is_settled() and @is_thrifty()
  claim @table.rules == old @table.rules and @table.field_count == old @table.field_count

  @cut_afresh(with_headroom(@options))
}

fn Compiled.cut_afresh(edit self, options: Options) {
  proved require options.memory_budget <= @options.memory_budget
  proved require options.leaf_size == @options.leaf_size
  claim @is_settled() and @is_fresh_from(old @table)
  claim @table.rules == old @table.rules and @table.field_count == old @table.field_count

  // This frees the old trees before the new ones grow.
  (@groups, @trees) = (Groups.empty(), Trees.empty())
  @table.trim()
  fresh = building.cut_afresh(@table, options)
  @upkeep = Upkeep.new(fresh)
  (@groups, @trees) = (take fresh.groups, take fresh.trees)
}

// Holds between edits: the leaves have the right rules, the plan is for these trees, and they're
// within the budget, and within twice the allowance unless their memory paid.
pub spec fn Compiled.is_settled(self) -> Bool {
  @is_patched([])
    and @trees.are_for(@table, @groups)
    and @trees.fit(@table, @options.memory_budget)
    and (@upkeep.spending is :paid or @bytes() <= 2 * exact_allowance(@table))
}

// Holds once a table's trees have been cut afresh: their memory is within the allowance, or pays.
// The rest says that what it's measured against is what a budget of 0 would give.
pub spec fn Compiled.is_fresh_from(self, table: RuleTable) -> Bool {
  uncut = uncut_worst_case(table.trimmed(), @options.leaf_size)
  @is_thrifty()
    and uncut_worst_case(@table, @options.leaf_size) == uncut
    and (@options.memory_budget > 0 or @trees.plan.worst_case == uncut)
}

spec fn Compiled.is_thrifty(self) -> Bool {
  (@upkeep.spending is :paid) == (@bytes() > exact_allowance(@table))
    and (@upkeep.spending is not :paid or @pays())
}

// Holds after an edit: memory that hadn't paid before only counts as paid if it pays now.
pub spec fn Compiled.is_thrifty_since(self, before: Spending) -> Bool {
  before is :paid or @upkeep.spending is not :paid or @pays()
}

spec fn Compiled.pays(self) -> Bool {
  4 * @trees.plan.worst_case <= 3 * uncut_worst_case(@table, @options.leaf_size)
}

pub spec fn Compiled.held_bytes(self) -> Int {
  @table.held_bytes() + @trees.forest.held_bytes() + @groups.held_bytes() + @trees.plan.held_bytes()
}

// Whether the trees are right, apart from some rules that are waiting to be placed.
spec fn Compiled.is_patched(self, waiting: [Rank]) -> Bool {
  is_forest_of(@trees.forest, @table, @groups)
    and @groups.loses_none(@table.rules, waiting)
    and are_right(@trees.forest, @table.rules, @groups.homes)
}
