import ./rules { Rule }

const everywhere = [Range.any(), Range.any()]

fn table_of(boxes: [List<Range>]) -> RuleTable {
  RuleTable.new(2, List.filled_by(boxes.size, id => Rule { id, ranges: boxes[id] }))
}

fn first_ranks(count: Size) -> List<Rank> { List.filled_by(count, rank => u32(rank)) }

test "the field that separates the rules is cut, and into even parts" {
  table = table_of(List.filled_by(80, n => [Range(0, 5), Range.only(n * n * n)]))
  cut = best_cut(table, everywhere, first_ranks(80), 8) else panic("the rules differ")
  expect cut.field == 1
  expect cut.distribute(table, first_ranks(80)).all(part => 9 <= part.size <= 11)
}

test "rules that fill the cell can't be cut apart" {
  table = table_of([[Range(0, 9), Range.any()], [Range(-5, 20), Range.any()]])
  expect best_cut(table, [Range(0, 9), Range.any()], [0, 1], 8) is none
}

test "a cut's parts tile the cell, and each gets the rules that reach it" (
  ends: List<(Int, Int)>,
  parts: PartCount,
) {
  ranges = ends.map(((a, b)) => Range(min(a, b), max(a, b)))
  table = table_of(ranges.map(range => [range, Range.any()]))
  ranks = first_ranks(ranges.size)
  cut = best_cut(table, everywhere, ranks, parts) else return
  expect 2 <= cut.part_count() <= parts

  var next = i128(Int.min_value())
  for part, reached in cut.distribute(table, ranks) {
    extent = cut.part_of(everywhere, part)[0]
    expect extent.low == next and extent.low <= extent.high
    expect cut.part_for(extent.low) == part and cut.part_for(extent.high) == part
    expect reached == ranks.filter(rank => {
      ranges[rank].low <= extent.high and extent.low <= ranges[rank].high
    })

    next = i128(extent.high) + 1
  }

  expect next > Int.max_value()
}
