// Decides which tree each rule goes in. A rule that's broad in a field is copied by nearly every
// cut of that field, so each tree but the last takes only rules that are narrow in one field of its
// own. The last takes whatever is left, and may be empty.
import ./rules { Range, Rank, RuleTable }

pub type Groups {
  // The field that each tree's rules are narrow in. The last tree has none.
  fields: List<Size> = [],
  // The tree of each rule, by rank.
  trees: List<u32> = [],
}

pub fn Groups.empty() -> Groups { Groups {} }

// Each tree takes the field in which the most of the remaining rules are narrow. So there's at most
// one more tree than there are fields, and every lookup has to visit each.
pub fn Groups.new(table: RuleTable, leaf_size: Int) -> Groups {
  claim result.rule_count() == table.size()

  var groups = Groups { trees: List.filled(table.size(), u32(0)) }
  loop {
    last = groups.fields.size
    pool = groups.members(last)
    var best_field = 0, least_broad = copy pool
    for field in 0..table.field_count {
      if groups.fields.has(Size(field)) { continue }
      broad = broad_rules(table, pool, field)
      if broad.size < least_broad.size { (best_field, least_broad) = (field, broad) }
    }

    // A tree isn't worth its visit for rules that one leaf could hold.
    if pool.size - least_broad.size <= leaf_size { return groups }
    groups.fields.push(best_field)
    for rank in least_broad { groups.trees[rank] = u32(last + 1) }
  }
}

pub fn Groups.rule_count(self) -> Size { @trees.size }

// How many rules are in earlier trees than this one.
pub spec fn Groups.count_before(self, tree: Int) -> Int { @trees.count(home => home < tree) }

pub fn Groups.tree_count(self) -> Size { @fields.size + 1 }

// Finds the tree for a rule that's just been put in the table, by the same test as in `new`.
pub fn Groups.insert(edit self, table: RuleTable, rank: Rank) -> Size {
  @trees.insert(rank, u32(@fields.size))
  var tree = 0
  while tree < @fields.size and @is_broad_for(table, rank, tree) { tree += 1 }
  @trees[rank] = u32(tree)
  tree
}

fn Groups.is_broad_for(self, table: RuleTable, rank: Rank, tree: Size) -> Bool {
  field = @fields[tree]
  range = table.ranges_of(rank)[field]
  var held = 0, end_count = 0
  for other, home in @trees {
    if home < tree { continue }
    ends = table.ranges_of(u32(other))[field]
    held += Int(range.has(ends.low)) + Int(range.has(ends.high))
    end_count += 2
  }

  is_broad(held, end_count)
}

pub fn Groups.tree_of(self, rank: Rank) -> Size { @trees[rank] }

pub fn Groups.remove(edit self, rank: Rank) { @trees.remove(rank) }

// Returns a tree's rules in priority order.
pub fn Groups.members(self, tree: Size) -> List<Rank> {
  claim result.size == @count_before(tree + 1) - @count_before(tree)

  var ranks = List<Rank>()
  for rank, home in @trees {
    if home == tree { ranks.push(u32(rank)) }
  }

  ranks
}

fn broad_rules(table: RuleTable, pool: [Rank], field: Size) -> List<Rank> {
  var ends = List<Int>()
  for rank in pool {
    range = table.ranges_of(rank)[field]
    ends.push(range.low)
    ends.push(range.high)
  }

  ends.sort_by_int(end => end)
  pool.filter(rank => {
    range = table.ranges_of(rank)[field]
    held =
      ends.partition_point(end => end <= range.high) - ends.partition_point(end => end < range.low)
    is_broad(held, ends.size)
  })
}

// A range is broad if it holds a large share of the ends of the ranges around it. Its length would
// say little, since a field has no stated limits, and its rules may crowd into a corner of them.
fn is_broad(ends_held: Int, end_count: Size) -> Bool { ends_held > max(end_count / 8, 8) }
