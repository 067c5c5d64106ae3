import random
import ./rules { Rule }

const everywhere = [Range.any(), Range.any()]

fn table_of(boxes: [List<Range>]) -> RuleTable {
  RuleTable.new(2, List.filled_by(boxes.size, id => Rule { id, ranges: boxes[id] }))
}

fn first_ranks(count: Size) -> List<Rank> { List.filled_by(count, rank => u32(rank)) }

test "the field that separates the rules is cut, and into even parts" {
  table = table_of(List.filled_by(80, n => [Range(0, 5), Range.only(n * n * n)]))
  cut = best_cut(table, everywhere, first_ranks(80), 8) else panic("the rules differ")
  expect cut.field == 1
  expect cut.distribute(table, everywhere, first_ranks(80)).all(part => 9 <= part.size <= 11)
}

test "rules that fill the cell can't be cut apart" {
  table = table_of([[Range(0, 9), Range.any()], [Range(-5, 20), Range.any()]])
  expect best_cut(table, [Range(0, 9), Range.any()], [0, 1], 8) is none
}

test "a cut's parts tile the cell, and each gets the rules that reach it" (
  ends: List<(Int, Int)>,
  parts: PartCount,
) {
  ranges = ends.map(((a, b)) => Range(min(a, b), max(a, b)))
  table = table_of(ranges.map(range => [range, Range.any()]))
  ranks = first_ranks(ranges.size)
  cut = best_cut(table, everywhere, ranks, parts) else return
  expect 2 <= cut.part_count() <= parts

  var next = i128(Int.min_value())
  for part, reached in cut.distribute(table, everywhere, ranks) {
    extent = cut.part_of(everywhere, part)[0]
    expect extent.low == next and extent.low <= extent.high
    expect cut.part_for(extent.low) == part and cut.part_for(extent.high) == part
    expect reached == ranks.filter(rank => {
      ranges[rank].low <= extent.high and extent.low <= ranges[rank].high
    })

    next = i128(extent.high) + 1
  }

  expect next > Int.max_value()
}

test "a list reaches just the parts that its ranges in the cell do" (seed: Int) {
  var rng = random.new(seed)
  list = List.filled_by(rng.between(2, 12), at => Range(5 * at + rng.below(3), 5 * at + 3))
  table = RuleTable.new(1, [Rule { id: 0, fields: [:one_of(list)] }])
  cell = [Range(rng.below(8), rng.between(40, 60))]
  cut = Cut { field: 0, points: List.filled_by(32, at => 8 + at).filter(_ => rng.below(3) == 0) }
  sizes = cut.sizes(table, cell, [0])
  for part, reached in cut.distribute(table, cell, [0]) {
    extent = cut.part_of(cell, part)[0]
    is_met = list.any(range => range.low <= extent.high and extent.low <= range.high)
    expect reached.size == Int(is_met) and sizes[part] == reached.size
  }
}
