// Trees of cuts, laid out in flat lists, and the search that walks them.
import ./cuts { Cut, Part, comparisons_per_cut, max_parts }
import ./rules { FieldCount, Rank, RuleTable }

// Refers to a branch by its position, or to a leaf by its stretch of entries. A variant would say
// so more plainly, but would make each branch a quarter larger.
pub data Link { at: u32, size: u32 }

const branch_mark: u32 = 0xffff_ffff

pub const empty_leaf = Link { at: 0, size: 0 }

pub fn Link.is_branch(self) -> Bool { @size == branch_mark }

pub data Branch { cut: Cut, children: [Link; max_parts] }

pub const branch_bytes = 128
pub const entry_bytes = 4

// Where a link is kept.
pub type Place = root(Size) | child(u32, Part)

// A leaf lists the ranks of its rules in rising order.
pub type Forest {
  pub readonly roots: List<Link>,
  pub readonly branches: List<Branch>,
  pub readonly entries: List<Rank>,
}
  // A branch is always added after its parent, so no path can loop.
  claim every at, branch in @branches {
    every child in branch.children { not child.is_branch() or child.at > at }
  }

pub fn Forest.new(tree_count: Size) -> Forest {
  Forest { roots: List.filled(tree_count, empty_leaf), branches: [], entries: [] }
}

// Each rule's first entry is free, since a plain list needs one too. That's what lets any rules fit
// any budget.
pub fn bytes_for(branch_count: Size, entry_count: Size, rule_count: Size) -> Int {
  claim result == exact_bytes(branch_count, entry_count, rule_count)

  branch_count * branch_bytes + max(entry_count - rule_count, 0) * entry_bytes
}

pub fn Forest.bytes(self, rule_count: Size) -> Int {
  bytes_for(@branches.size, @entries.size, rule_count)
}

pub fn Forest.leaf(self, link: Link) -> [Rank] { @entries[link.at..Int(link.at) + link.size] }

pub fn Forest.link_at(self, place: Place) -> Link {
  match place {
    :root(tree) => @roots[tree]
    :child(branch, part) => @branches[branch].children[part]
  }
}

fn Forest.set_link(edit self, place: Place, link: Link) {
  proved require not link.is_branch() or link.at >= @branches.size

  match place {
    :root(tree) => @roots[tree] = link
    :child(branch, part) => @branches[branch].children[part] = link
  }
}

pub fn Forest.put_leaf(edit self, place: Place, ranks: [Rank]) {
  require ranks.size < branch_mark

  @set_link(place, Link { at: u32(@entries.size), size: u32(ranks.size) })
  @entries.extend(ranks)
}

// Adds a branch whose children are all empty, and returns its position.
pub fn Forest.put_branch(edit self, place: Place, cut: Cut) -> u32 {
  at = u32(@branches.size)
  @set_link(place, Link { at, size: branch_mark })
  @branches.push(Branch { cut, children: [empty_leaf; max_parts] })
  at
}

// The new numbers have to be in the same order as the old.
pub fn Forest.renumber(edit self, new_rank: fn(Rank) -> Rank) {
  for edit rank in @entries { rank = new_rank(rank) }
}

// Drops the entries of leaves that have been replaced.
pub fn Forest.pack(edit self) {
  var packed = List<Rank>()
  packed.reserve(@entries.size)
  move_leaves(edit @roots, @entries, edit packed)
  for edit branch in @branches { move_leaves(edit branch.children, @entries, edit packed) }
  @entries = packed
}

fn move_leaves(edit links: [Link], from: [Rank], edit to: List<Rank>) {
  claim every at, link in links { not link.is_branch() or link == (old links)[at] }

  for edit link in links {
    if link.is_branch() { continue }
    start = Int(link.at)
    link.at = u32(to.size)
    to.extend(from[start..start + link.size])
  }
}

// Gives back the room that the lists reserved as they grew, which the budget doesn't allow for.
pub fn Forest.trim(edit self) {
  @branches.shrink_to_fit()
  @entries.shrink_to_fit()
}

// Comes after the rank of every rule.
const no_match: Rank = 0xffff_ffff

pub data Search { rank: Rank?, comparisons: Int }

// Finds the lowest rank that matches, in any tree. It's inline so that counting costs nothing
// where is_counted is false.
pub inline fn Forest.search(self, table: RuleTable, input: [Int], is_counted: Bool) -> Search {
  require input.size == table.field_count
  claim result.comparisons <= @most_comparisons(table.field_count)
  claim if result.rank is some(rank) { table.accepts(rank, input) }

  var best = no_match, comparisons = 0
  for tree, root in @roots {
    invariant comparisons <= @roots[..tree].sum(each => cost_from(@branches, each, input.size))

    spec allowed = comparisons + cost_from(@branches, root, input.size)
    var link = root
    while link.is_branch() {
      invariant comparisons + cost_from(@branches, link, input.size) <= allowed

      branch = @branches[link.at]
      link = branch.children[branch.cut.part_for(input[branch.cut.field])]
      if is_counted { comparisons += comparisons_per_cut }
    }

    for tried, rank in @leaf(link) {
      invariant comparisons + (link.size - tried) * (1 + 2 * input.size) <= allowed

      if is_counted { comparisons += 1 }
      if rank >= best { break }
      if is_counted { comparisons += 2 * input.size }
      if table.matches(rank, input) {
        best = rank
        break
      }
    }
  }

  Search { rank: if best == no_match { none } else { best }, comparisons }
}

// The most comparisons that a search can make, which is when it takes the costliest path of every
// tree and tests the whole leaf there.
pub fn Forest.worst_case(self, field_count: FieldCount) -> Int {
  claim result == @most_comparisons(field_count)

  // Going backward meets a branch's children before the branch.
  var below = List.filled(@branches.size, 0)
  for at, branch in reverse @branches {
    invariant every done in at..below.size {
      below[done] == branch_cost(@branches, done, max_parts, field_count)
    }

    var most = 0
    for part, child in branch.children {
      invariant comparisons_per_cut + most == branch_cost(@branches, at, part, field_count)

      most = max(most, worst_from(child, below, field_count))
    }

    below[at] = comparisons_per_cut + most
  }

  var total = 0
  for tree, root in @roots {
    invariant total == @roots[..tree].sum(each => cost_from(@branches, each, field_count))

    total += worst_from(root, below, field_count)
  }

  total
}

fn worst_from(link: Link, below: [Int], field_count: FieldCount) -> Int {
  if link.is_branch() { below[link.at] } else { Int(link.size) * (1 + 2 * field_count) }
}

pub fn Forest.longest_leaf(self) -> Int {
  var longest = longest_among(@roots)
  for branch in @branches { longest = max(longest, longest_among(branch.children)) }
  longest
}

fn longest_among(links: [Link]) -> Int {
  var longest = 0
  for link in links {
    if not link.is_branch() { longest = max(longest, Int(link.size)) }
  }

  longest
}

// The claims above are written in terms of these definitions, which are never compiled.

pub spec fn exact_bytes(branch_count: Int, entry_count: Int, rule_count: Int) -> Int {
  128 * branch_count + 4 * max(entry_count - rule_count, 0)
}

pub spec fn Forest.most_comparisons(self, field_count: Int) -> Int {
  @roots.sum(root => cost_from(@branches, root, field_count))
}

spec fn cost_from(branches: [Branch], link: Link, field_count: Int) -> Int {
  if link.is_branch() {
    branch_cost(branches, link.at, max_parts, field_count)
  } else {
    link.size * (1 + 2 * field_count)
  }
}

// The cost of a branch and the costliest of its first few children.
spec fn branch_cost(branches: [Branch], at: Int, parts: Int, field_count: Int) -> Int {
  decreases (max(branches.size - at, 0), max(parts, 0))

  if not (0 <= at < branches.size and 0 < parts <= max_parts) { return comparisons_per_cut }
  child = branches[at].children[parts - 1]
  last = if not child.is_branch() {
    child.size * (1 + 2 * field_count)
  } else if child.at > at {
    branch_cost(branches, child.at, max_parts, field_count)
  } else {
    0
  }

  max(branch_cost(branches, at, parts - 1, field_count), comparisons_per_cut + last)
}
