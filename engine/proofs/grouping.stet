// Why a buried rule keeps its cover through edits, and so can't be the first to match.
part of grouping

pub proof fn insert_loses_none(before: Groups, after: Groups, rules: [Rule], rule: Rule, at: Rank) {
  spec all = rules[..at] + [rule] + rules[at..]

  require before.loses_none(rules, []), before.homes.size == rules.size, at <= rules.size
  require after.homes == before.homes[..at] + [buried] + before.homes[at..]
  require is_pushed_down(after.covers.ranks, before.covers.ranks, at)

  claim after.loses_none(all, [at])
}

pub proof fn first_match_is_in_a_tree(groups: Groups, rules: [Rule], rank: Int, input: [Int]) {
  require groups.loses_none(rules, []), groups.homes.size == rules.size, accepts(rules, rank, input)
  require every earlier in 0..rank { not accepts(rules, earlier, input) }
  claim groups.homes[rank] != buried
}

pub proof fn placed_is_not_lost(
  before: Groups,
  after: Groups,
  rules: [Rule],
  waiting: [Rank],
  at: Int,
) {
  spec rank = waiting[at]

  require 0 <= at < waiting.size,
    before.loses_none(rules, waiting[at..]),
    identical(after.covers, before.covers)
  require after.homes.size == before.homes.size, rank < after.homes.size
  require every other, home in after.homes { other == rank or home == before.homes[other] }
  require after.homes[rank] != buried or after.covers.has_cover(rules, rank)

  claim after.loses_none(rules, waiting[at + 1..])
}
