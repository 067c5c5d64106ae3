import random
import ./rules { Rule }

// Returns a bit for each rule whose sketch an input passes, as if they were one leaf.
fn passed_by(rules: [Rule], input: [Int]) -> u32 {
  passed_in(List.filled(input.size, Range.any()), rules, input)
}

fn passed_in(cell: [Range], rules: [Rule], input: [Int]) -> u32 {
  table = RuleTable.new(input.size, rules)
  scale = Scale.new(table)
  var bytes = List.filled((rules.size + block_size) * entry_bytes, u8(0))
  ranks = List.filled_by(rules.size, rank => u32(rank))
  write_sketches(scale, table, cell, ranks, edit bytes[..rules.size * sketch_bytes])
  stride = rules.size * column_bytes
  Block { bytes, stride, size: i32(rules.size) }.passed(scale.digest(input))
}

test "an input that matches a rule passes its sketch" (ends: [(Int, Int); 6], value: Int) {
  ranges = ends.map(((a, b)) => Range(min(a, b), max(a, b)))
  rules = List.filled_by(6, id => Rule { id, ranges: [ranges[id]] })
  for id, range in ranges {
    for inside in [range.low, value.clamp(range.low, range.high), range.high] {
      expect (passed_by(rules, [inside]) >> id) & 1 == 1
    }
  }
}

test "sketches rule out the other rules, whichever field tells them apart" {
  fields = each(1, 2, 3, 4, 5, 8, 9, 13, 16, 17, 40)
  var rng = random.new(fields)
  field = each(0, fields - 1, rng.below(fields))
  rules = List.filled_by(20, id => {
    var ranges = List.filled(fields, Range.any())
    ranges[field] = Range(1000 * id, 1000 * id + 500)
    Rule { id, ranges }
  })

  var input = List.filled(fields, 0)
  input[field] = 7250
  expect passed_by(rules, input) == 1 << 7
}

// The box around each rule is the same, and only its middle range is in the cell.
test "a list's sketch is of the ranges that are in the cell" {
  rules = List.filled_by(20, id => {
    middle = Range(1000 * id, 1000 * id + 500)
    Rule { id, fields: [:one_of([Range.only(-5000), middle, Range.only(25_000)])] }
  })

  expect passed_in([Range(0, 20_000)], rules, [7250]) == 1 << 7
}
