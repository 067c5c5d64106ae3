import ./rules { Range, Rule }

// These ends leave no room for sketches, so an uncut tree's worst case is 8, and 17 for each rule.
fn verdict(rule_count: Size, bytes: Int, worst_case: Comparisons) -> Spending {
  rules = List.filled_by(rule_count, id => Rule { id, ranges: [Range.only((1 << 62) + id)] })
  table = RuleTable.new(1, rules)
  Spending.of(bytes, worst_case, table, build_baseline(table, Groups.new(table, 64), 64))
}

test "exactly three quarters pays" {
  expect verdict(4, bytes: 1_048_577, worst_case: 57) == :paid
  expect verdict(4, bytes: 1_048_577, worst_case: 58) == :held_back
}

test "exactly the allowance needn't pay" {
  (rule_count, bytes) = each((4, 1_048_576), (30_000, 1_200_000))
  expect verdict(rule_count, bytes, worst_case: 1 << 40) == :within_allowance
  expect verdict(rule_count, bytes + 1, worst_case: 1 << 40) == :held_back
}
