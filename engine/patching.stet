// Carries an edit into a tree, by growing again only the leaves that the edited rule reaches.
import ./forest { Forest, bytes_for }
import ./grouping { Groups, buried }
import ./growing { Bud, Options, grow }
import ./hiding { visible }
import ./rules { Range, Rank, RuleTable }

// The edit's copies of rules don't fit the budget. The forest has to be built again.
pub data OutOfRoom {}

// Once there have been edits, cuts leave an eighth of the budget for the copies that later ones
// make. Otherwise every edit of a full classifier would have to build it again.
pub fn with_headroom(options: Options) -> Options {
  Options { ..options, memory_budget: options.usable_bytes() - options.usable_bytes() / 8 }
}

// Puts a rule in a tree. The table has it, and the forest's ranks agree with the table's.
pub fn add(
  edit forest: Forest,
  table: RuleTable,
  tree: Size,
  homes: ProofOnly<List<u32>>,
  rank: Rank,
  options: Options,
) fails OutOfRoom {
  region = table.ranges_of(rank)
  change = Change { tree, region, leaving: none, arriving: [rank] }
  buds = reopen(forest, table, change, options)
  regrow(edit forest, table, homes, buds, options)
}

// Takes a rule out of its tree, and brings back any that it hid. The
// table still has the rule.
pub fn drop(
  edit forest: Forest,
  table: RuleTable,
  tree: Size,
  groups: Groups,
  rank: Rank,
  options: Options,
) fails OutOfRoom {
  region = table.ranges_of(rank)
  homes: ProofOnly<List<u32>> = proof_only(groups.trees.with_item_at(rank, buried))
  beneath = groups.beneath(table, rank)
  buds = reopen(forest, table, Change { tree, region, leaving: rank, arriving: beneath }, options)
  regrow(edit forest, table, homes, buds, options)
}

// Only the answers inside the region change. The arriving rules are in priority order.
data Change { tree: Size, region: [Range], leaving: Rank?, arriving: List<Rank> }

// Returns a bud for each leaf that the change alters, with what it should hold.
fn reopen(forest: Forest, table: RuleTable, change: Change, options: Options) -> List<Bud>
    fails OutOfRoom {
  var buds = List<Bud>(), entry_count = forest.entry_count
  everywhere = List.filled(table.field_count, Range.any())

  // Each visit carries just the arriving rules that can be seen in its cell.
  var visits: List<Bud> = [Bud { place: change.tree, cell: everywhere, ranks: change.arriving }]
  while visits.pop() is some(visit) {
    link = forest.links[visit.place]
    if link.is_branch() {
      cut = forest.cut(visit.place)
      reach = change.region[cut.field]
      parts = cut.distribute(table, visit.ranks)
      for part in cut.part_for(reach.low)..=cut.part_for(reach.high) {
        cell = cut.part_of(visit.cell, part)
        visits.push(Bud { place: link.at() + part, ranks: visible(table, cell, parts[part]), cell })
      }

      continue
    }

    ranks = changed_leaf(table, forest.ranks(visit.place), visit, change.leaving) else continue
    entry_count += ranks.size - link.size()

    // Giving up at once keeps the buds from growing far past the budget.
    if bytes_for(table, forest.has_sketches, forest.row_count, entry_count)
        > options.usable_bytes() {
      fail OutOfRoom {}
    }

    buds.push(Bud { ..visit, ranks })
  }

  buds
}

// Returns none if the leaf can stay as it is.
fn changed_leaf(table: RuleTable, leaf: [Rank], visit: Bud, leaving: Rank?) -> List<Rank>? {
  var ranks = leaf.list()
  if leaving is some(rank) {
    // If the rule was hidden here, then it won nothing, and no other rule has to take its place.
    ranks.remove(try leaf.find(rank))
  }

  ranks.extend(visit.ranks)
  ranks.sort()
  ranks.dedup()
  kept = visible(table, visit.cell, ranks)
  if kept == leaf { none } else { kept }
}

fn regrow(
  edit forest: Forest,
  table: RuleTable,
  homes: ProofOnly<List<u32>>,
  take buds: List<Bud>,
  options: Options,
) {
  if buds.is_empty() { return }
  forest.clear_leaves(buds.map(bud => bud.place))
  grow(edit forest, table, homes, buds, with_headroom(options), is_edit: true)
}
