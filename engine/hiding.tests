import ./fields { Field }
import ./rules { Rule }

fn visible_in(cell: Range, ranges: [Range]) -> List<Rank> {
  table = RuleTable.new(1, List.filled_by(ranges.size, id => Rule { id, ranges: [ranges[id]] }))
  visible(table, [cell], List.filled_by(ranges.size, rank => u32(rank)))
}

test "a rule is hidden only where an earlier one covers it" {
  ranges = [Range(0, 10), Range(5, 20)]
  expect visible_in(Range(-5, 10), ranges) == [0]
  expect visible_in(Range(-5, 11), ranges) == [0, 1]
}

test "a later rule hides nothing" {
  expect visible_in(Range.any(), [Range(4, 5), Range(0, 10)]) == [0, 1]
}

test "a rule that fills the cell hides all that follow, however far down it is" {
  points = List.filled_by(100, n => Range.only(n))
  expect visible_in(Range(0, 500), points + [Range(0, 500), Range.only(300)]).size == 101
}

fn visible_lists(cell: Range, lists: [List<Range>]) -> List<Rank> {
  rules = List.filled_by(lists.size, id => Rule { id, fields: [Field.one_of(lists[id])] })
  visible(RuleTable.new(1, rules), [cell], List.filled_by(lists.size, rank => u32(rank)))
}

test "a list hides what's in its ranges, and not what's between them" {
  lists: List<List<Range>> = [
    [Range(0, 10), Range(20, 30)],
    [Range(5, 25)],
    [Range(1, 2), Range(21, 22)],
    [Range(11, 12), Range(18, 19)],
  ]

  expect visible_lists(Range.any(), lists) == [0, 1]
  expect visible_lists(Range(5, 10), lists[..3]) == [0]
  expect visible_lists(Range(13, 17), lists) == [1]
}
