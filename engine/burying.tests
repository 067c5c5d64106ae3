// Each cover is broader than the last, so each gets its turn among the broadest.
test "the list of covers doesn't grow with the rules" {
  rules = List.filled_by(2000, id => {
    low = 10_000 * (id / 2)
    Rule { id, ranges: [if id % 2 == 0 { Range(low, low + id + 1) } else { Range.only(low) }] }
  })

  (covers, kept) = Covers.new(RuleTable.new(1, rules))
  expect covers.ranks.size == 256 and kept.size == 2000 - 256
}
