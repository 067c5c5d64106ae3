// Carries an edit into a tree, by growing again only the leaves that the edited rule reaches.
part proofs/patching

import ./answers { are_right, is_choice, is_right }
import ./cuts { Cut }
import ./forest {
  Forest, are_distinct, bytes_for, exact_bytes, leaves_add_up, link_agrees, max_bytes, size_at,
}
import ./grouping { Groups, buried }
import ./growing { Bud, Bytes, Grower, OpenBud, Options, buds_at, entries_in, grow, is_growing }
import ./hiding { is_cuttable, stand_in_for, visible }
import ./overlaps { beneath }
import ./rules { Range, Rank, Rule, RuleTable, is_listing, is_rising, meets, share_an_input }
import ./shapes { Node }

// An edit makes its cuts by these options, in any tree but the uncut ones, and its copies may take
// the trees up to most_bytes.
pub data Limits { cutting: Options, uncut_trees: List<Size> = [], most_bytes: Bytes }
  where most_bytes <= max_bytes

// The edit's copies of rules don't fit its limits. The forest has to be built again.
pub data OutOfRoom {}

// Once there have been edits, cuts leave an eighth of the budget for the copies that later ones
// make. Otherwise every edit of a full classifier would have to build it again.
pub fn with_headroom(options: Options) -> Options {
  Options { ..options, memory_budget: options.usable_bytes() - options.usable_bytes() / 8 }
}

// Puts a rule in a tree. The table has it, and the forest's ranks agree with the table's.
pub fn add(edit forest: Forest, table: RuleTable, groups: Groups, rank: Rank, limits: Limits)
    fails OutOfRoom {
  proved require is_forest_of(forest, table, groups)
    and rank < table.size()
    and groups.homes[rank] != buried
  proved require are_right(forest, table.rules, groups.homes.with_item_at(rank, buried))
  claim if succeeds { are_right(forest, table.rules, groups.homes) }

  patch = Patch {
    tree: groups.homes[rank],
    region: table.ranges_of(rank),
    leaving: none,
    arriving: [rank],
    before: proof_only(groups.homes.with_item_at(rank, buried)),
    after: proof_only(groups.homes),
  }

  carry_out(edit forest, table, patch, limits)
}

// Takes a rule out of its tree, and brings back any that it hid. The table still has the rule.
pub fn remove(edit forest: Forest, table: RuleTable, groups: Groups, rank: Rank, limits: Limits)
    fails OutOfRoom {
  proved require is_forest_of(forest, table, groups)
    and rank < table.size()
    and groups.homes[rank] != buried
  proved require are_right(forest, table.rules, groups.homes)
  claim if succeeds {
    are_right(forest, table.rules, groups.homes.with_item_at(rank, buried))
  }

  patch = Patch {
    tree: groups.homes[rank],
    region: table.ranges_of(rank),
    leaving: rank,
    arriving: beneath(table, groups, rank),
    before: proof_only(groups.homes),
    after: proof_only(groups.homes.with_item_at(rank, buried)),
  }

  carry_out(edit forest, table, patch, limits)
}

pub spec fn is_forest_of(forest: Forest, table: RuleTable, groups: Groups) -> Bool {
  groups.is_for(table)
    and forest.tree_count == groups.tree_count()
    and forest.scale.field_count == table.field_count
}

// What one rule's coming or going does to a tree. Only the answers inside the region can differ.
// The arriving rules are in priority order.
data Patch {
  tree: Size,
  region: List<Range>,
  leaving: Rank?,
  arriving: List<Rank>,
  // The home of each rule.
  before: ProofOnly<List<u32>>,
  after: ProofOnly<List<u32>>,
}

fn carry_out(edit forest: Forest, table: RuleTable, patch: Patch, limits: Limits) fails OutOfRoom {
  proved require patch.is_for(forest, table) and are_right(forest, table.rules, patch.before)
  claim if succeeds { are_right(forest, table.rules, patch.after) }

  buds = reopen(forest, table, patch, limits)
  if buds.is_empty() { return }

  places = buds.map(bud => bud.place)
  grower = Grower.for_edit(forest, limits.cutting, limits.uncut_trees, places)
  spec before = forest
  forest.clear_leaves(places)
  proof cleared_is_growing(before, forest, table.rules, patch.after, buds, places)
  grow(edit forest, table, patch.after, buds, grower)
}

// Returns a bud for each leaf that the patch alters, with what it should hold.
fn reopen(forest: Forest, table: RuleTable, patch: Patch, limits: Limits) -> List<Bud>
    fails OutOfRoom {
  proved require patch.is_for(forest, table) and are_right(forest, table.rules, patch.before)
  claim if succeeds { are_reopened(forest, table.rules, patch.after, result) }
  claim if succeeds and not result.is_empty() {
    exact_bytes(table, forest.has_sketches, forest.row_count, entries_with(forest, result))
      <= max_bytes
  }

  var buds = List<Bud>(), entry_count = forest.entry_count
  parents = forest.parents()

  // Each visit carries just the arriving rules that can be seen in its cell.
  var visits: List<Bud> = [Bud { place: patch.tree, ranks: patch.arriving }]
  spec var visited = forest.nodes.map(_ => false)
  spec var unopened = forest.leaves.map(leaf => leaf.ranks.size)
  proof leaves_add_up(forest)
  proof walk_starts(forest, table, patch, visits[0], visited)
  while visits.pop() is some(next) {
    spec left = visited.count(is_visited => not is_visited)

    decreases left
    invariant entry_count == entries_with(forest, buds) and unopened.sum() <= entry_count < 1 << 32
    invariant buds.is_empty()
      or exact_bytes(table, forest.has_sketches, forest.row_count, entry_count) <= max_bytes
    invariant unopened.size == visited.size and every place, size in unopened {
      size >= 0 and (visited[place] or size == size_at(forest.leaves, place))
    }

    invariant is_walking(forest, table.rules, patch, visited, visits)
    invariant are_collected(forest, table.rules, patch.after, visited, buds)

    spec waiting = visits
    spec earlier = visited
    spec visited = visited.with_item_at(next.place, true)
    proof visit_is_taken(forest, table.rules, patch, earlier, waiting, next)
    visit = next.opened(forest, parents, table)
    link = forest.links[visit.place]
    if link.is_branch() {
      visit_parts(forest, table, patch, visit, edit visits)
      proof walk_goes_on(forest, table.rules, patch, earlier, waiting, visit.closed(), visits)
      proof collected_as_it_is(forest, table.rules, patch.after, earlier, buds, visit.place)
      continue
    }

    proof walk_goes_on(forest, table.rules, patch, earlier, waiting, visit.closed(), visits)
    proof leaf_was_right(forest, table.rules, patch.before, visit.place)
    ranks = patched_leaf(table, forest.ranks(visit.place), visit, patch) else {
      proof leaf_is_still_right(forest, table.rules, patch.before, patch.after, visit.place)
      proof collected_as_it_is(forest, table.rules, patch.after, earlier, buds, visit.place)
      continue
    }

    proof link_agrees(forest, visit.place)
    proof answers.choice_is_listed(table.rules, patch.after, patch.tree, visit.cell, ranks)
    spec unopened = unopened.with_item_at(visit.place, 0)
    prove unopened.sum() >= 0
    entry_count += ranks.size - link.size()

    // Giving up at once keeps the buds from growing far past the limit.
    if bytes_for(table, forest.has_sketches, forest.row_count, entry_count) > limits.most_bytes {
      fail OutOfRoom {}
    }

    bud = Bud { place: visit.place, ranks }
    proof collected_with_bud(forest, table.rules, patch.after, earlier, buds, bud)
    buds.push(bud)
  }

  proof walk_ends(forest, table, patch, visited, buds)
  buds
}

// Adds a visit for each part of a cut that the patch reaches.
fn visit_parts(
  forest: Forest,
  table: RuleTable,
  patch: Patch,
  visit: OpenBud,
  edit visits: List<Bud>,
) {
  proved require patch.is_for(forest, table)
    and is_visit(forest.nodes, table.rules, patch, visit.closed())
  proved require visit.cell == forest.nodes[visit.place].cell
  proved require forest.nodes[visit.place].cut is not none
  claim are_parts_added(forest, table.rules, patch, visit.place, old visits, visits)

  proof shapes.node_is_in_shape(forest.nodes, forest.tree_count, table.field_count, visit.place)
  cut = forest.cut(visit.place)
  reach = patch.region[cut.field]
  parts = cut.distribute(table, visit.cell, visit.ranks)
  first_child = forest.links[visit.place].at()
  (first, last) = (cut.part_for(reach.low), cut.part_for(reach.high))
  for part in first..last + 1 {
    invariant every place in 0..forest.nodes.size {
      buds_at(visits, place)
        == buds_at(old visits, place) + Int(first <= place - first_child < part)
    }

    proof cuts.part_is_listed(cut, table.rules, visit.cell, visit.ranks, part)
    cell = cut.part_of(visit.cell, part)
    child = Bud { place: first_child + part, ranks: visible(table, cell, parts[part]) }
    proof part_is_visit(forest, table.rules, patch, visit.closed(), cut, part, child)
    visits.push(child)
  }

  prove every place in 0..forest.nodes.size {
    is_reached_from(forest, patch, visit.place, place) == (first <= place - first_child <= last)
  } by {
    part_is_reached(forest, patch, visit.place, cut, place)
  }
}

// Returns none if the leaf can stay as it is.
fn patched_leaf(table: RuleTable, leaf: [Rank], visit: OpenBud, patch: Patch) -> List<Rank>? {
  spec cell = visit.cell
  proved require patch.is_valid(table.rules) and cell.size == table.field_count
  proved require is_choice(table.rules, patch.before, patch.tree, cell, leaf)
  proved require is_listing(table.rules, cell, visit.ranks)
    and stand_in_for(table.rules, cell, visit.ranks, patch.arriving)
  claim if result is some(ranks) {
    is_choice(table.rules, patch.after, patch.tree, cell, ranks)
      and is_cuttable(table.rules, cell, ranks)
  } else {
    is_choice(table.rules, patch.after, patch.tree, cell, leaf)
  }

  // Most of the leaves in the box around a new rule may be between its ranges.
  if patch.leaving is none and visit.ranks.is_empty() { return none }

  var ranks = leaf.list()
  if patch.leaving is some(rank) {
    // If the rule was hidden here, then it won nothing, and no other rule has to take its place.
    ranks.remove(try leaf.find(rank))
  }

  merged = union_of(ranks, visit.ranks)
  proof merged_is_choice(table.rules, patch, cell, leaf, visit.ranks, merged)
  kept = visible(table, visit.cell, merged)
  proof answers.narrowed_is_choice(table.rules, patch.after, patch.tree, cell, merged, cell, kept)
  if kept == leaf { none } else { kept }
}

fn union_of(take ranks: List<Rank>, others: [Rank]) -> List<Rank> {
  claim is_rising(result) and every rank in result { (old ranks).has(rank) or others.has(rank) }
  claim (every rank in old ranks { result.has(rank) }) and every rank in others { result.has(rank) }

  ranks.extend(others)
  ranks.sort()
  ranks.dedup()
  ranks
}
