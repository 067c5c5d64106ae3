import ./rules { Rule }

fn visible_in(cell: Range, ranges: [Range]) -> List<Rank> {
  table = RuleTable.new(1, List.filled_by(ranges.size, id => Rule { id, ranges: [ranges[id]] }))
  visible(table, [cell], List.filled_by(ranges.size, rank => u32(rank)))
}

test "a rule is hidden only where an earlier one covers it" {
  ranges = [Range(0, 10), Range(5, 20)]
  expect visible_in(Range(-5, 10), ranges) == [0]
  expect visible_in(Range(-5, 11), ranges) == [0, 1]
}

test "a later rule hides nothing" {
  expect visible_in(Range.any(), [Range(4, 5), Range(0, 10)]) == [0, 1]
}

test "a rule that fills the cell hides all that follow, however far down it is" {
  points = List.filled_by(100, n => Range.only(n))
  expect visible_in(Range(0, 500), points + [Range(0, 500), Range.only(300)]).size == 101
}
