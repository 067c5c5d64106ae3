// Why a buried rule keeps its cover through edits, and so can't be the first to match.
part of grouping

pub proof fn insert_loses_none(before: Groups, after: Groups, rules: [Rule], rule: Rule, at: Rank) {
  spec all = rules[..at] + [rule] + rules[at..]

  require before.loses_none(rules, []), before.trees.size == rules.size, at <= rules.size
  require after.trees == before.trees[..at] + [buried] + before.trees[at..]
  require is_pushed_down(after.covers.ranks, before.covers.ranks, at)

  claim after.loses_none(all, [at])
}

pub proof fn first_match_is_in_a_tree(groups: Groups, rules: [Rule], rank: Int, input: [Int]) {
  require groups.loses_none(rules, []), groups.trees.size == rules.size, accepts(rules, rank, input)
  require every earlier in 0..rank { not accepts(rules, earlier, input) }
  claim groups.trees[rank] != buried
}

pub proof fn placed_is_not_lost(
  before: Groups,
  after: Groups,
  rules: [Rule],
  waiting: [Rank],
  at: Int,
) {
  spec rank = waiting[at]

  require 0 <= at < waiting.size,
    before.loses_none(rules, waiting[at..]),
    identical(after.covers, before.covers)
  require after.trees.size == before.trees.size, rank < after.trees.size
  require every other, home in after.trees { other == rank or home == before.trees[other] }
  require after.trees[rank] != buried or after.covers.has_cover(rules, rank)

  claim after.loses_none(rules, waiting[at + 1..])
}
