// Finds cuts that buy next to nothing. They'd only slow the edits, which go through every copy of a
// rule. One cut can't be judged alone, since the next may be the one that parts the rules, so this
// goes by the finished trees.
import random { Rng }
import ./grouping { Groups }
import ./growing { LeafSize }
import ./planning { Comparisons, longest_leaves }
import ./rules { Range, Rank, RuleTable, max_rules }
import ./searching
import ./spending { pays }
import ./trees { Trees }

// Returns the trees whose cuts reach neither the leaf size nor a much lower worst case, as long as
// one of them has a cut. If the cuts don't pay as a whole, that's each tree with a long leaf.
// Otherwise it's those whose longest leaf has over seven eighths of their rules.
pub fn futile_trees(
  trees: Trees,
  groups: Groups,
  leaf_size: LeafSize,
  baseline: Comparisons,
) -> List<Size> {
  proved require groups.homes.size <= max_rules and trees.forest.tree_count == groups.tree_count()
  claim result.is_empty() or trees.forest.has_cuts()

  if not trees.forest.has_cuts() { return [] }

  do_cuts_pay = pays(trees.plan.worst_case, baseline)
  var futile = List<Size>(), has_cut = false
  for tree, longest in longest_leaves(trees.forest) {
    if longest <= leaf_size { continue }
    if do_cuts_pay and 8 * Int(longest) <= 7 * groups.members(tree).size { continue }
    futile.push(tree)
    if trees.forest.links[tree].is_branch() { has_cut = true }
  }

  if has_cut { futile } else { [] }
}

// Cuts that multiply the entries by more than this make edits many times slower.
const many_copies_factor = 8

// Whether a forest's extra cuts still speed up the usual lookup, as they do for nested boxes. They
// have to take an eighth off its comparisons, or half if they make many copies.
pub fn speeds_lookups(cut: Trees, uncut: Trees, table: RuleTable) -> Bool {
  proved require cut.are_ready_for_lookups(table) and uncut.are_ready_for_lookups(table)

  has_many_copies = cut.forest.entry_count > many_copies_factor * uncut.forest.entry_count
  eighths = if has_many_copies { 4 } else { 7 }
  8 * usual_cost(cut, table) < eighths * usual_cost(uncut, table)
}

const sampled_inputs = 128

// The comparisons that it takes to look up an input in each of a sample of the rules. The inputs
// are the same for any forest of these rules.
simd fn usual_cost(trees: Trees, table: RuleTable) -> i128 {
  proved require trees.are_ready_for_lookups(table)
  claim 0 <= result <= sampled_inputs << 63

  if table.size() == 0 { return 0 }
  var rng = random.new(0), cost: i128 = 0
  for number in 0..sampled_inputs {
    invariant 0 <= cost <= number << 63

    input = input_in(edit rng, table, u32(number * table.size() / sampled_inputs))
    cost += searching.search(trees.plan, trees.forest, table, input, is_counted: true).comparisons
  }

  cost
}

// Returns an input that a rule matches. A field has no stated limits, so each value is as near as
// it can be to where some other rule starts or stops.
fn input_in(edit rng: Rng, table: RuleTable, rank: Rank) -> List<Int> {
  proved require rank < table.size()
  claim result.size == table.field_count

  var input = List.filled(table.field_count, 0)
  for field, edit value in input {
    other = some_range(edit rng, table, u32(rng.below(table.size())), field)
    is_low = other.low > Int.min_value() and (other.high == Int.max_value() or rng.below(2) == 0)
    own = some_range(edit rng, table, rank, field)
    value = (if is_low { other.low } else { other.high }).clamp(own.low, own.high)
  }

  input
}

fn some_range(edit rng: Rng, table: RuleTable, rank: Rank, field: Size) -> Range {
  proved require rank < table.size() and field < table.field_count
  claim result.low <= result.high

  list = table.list(rank, field)
  if list.is_empty() { table.range(rank, field) } else { list[rng.below(list.size)] }
}
