import random

// Most of these are at the very edge of some width.
fn any_end(edit rng: random.Rng, widest: Int) -> Int {
  if rng.below(8) == 0 { return [Int.min_value(), Int.max_value()][rng.below(2)] }
  edge = Int.max_value() >> (64 - 8 * rng.between(1, widest))
  (if rng.chance(0.5) { edge } else { -edge }) +% rng.between(-2, 2)
}

fn any_range(edit rng: random.Rng, widest: Int) -> Range {
  ends = [any_end(edit rng, widest), any_end(edit rng, widest)]
  Range(min(ends[0], ends[1]), max(ends[0], ends[1]))
}

test "packed ranges are edited, read and tested as a plain list is" (seed: Int) {
  var rng = random.new(seed), packed = PackedRanges.new(1, 0), plain = List<Range>()
  for step in 0..32 {
    at = rng.between(0, plain.size)
    if rng.below(4) == 0 {
      end = min(at + 3, plain.size)
      packed.remove(at, end)
      plain.remove_range(at, end)
    } else {
      ranges = List.filled_by(rng.between(1, 3), _ => any_range(edit rng, step / 4 + 1))
      kept = ranges.filter(range => width_for([range]) <= step / 4 + 1)
      packed.insert(at, kept)
      plain.replace_range(at, at, kept)
    }

    expect List.filled_by(packed.size, each => packed.get(each)) == plain
    for first in 0..plain.size {
      ranges = plain[first..].first_items(rng.between(1, 10))
      var values = ranges.map(range => if rng.chance(0.5) { range.low } else { range.high })
      expect packed.hold(first, values)
      changed = rng.below(values.size)
      values[changed] = any_end(edit rng, 8)
      expect packed.hold(first, values) == ranges[changed].has(values[changed])
    }
  }
}

test "an open end needs no room, and any other needs one number to spare" {
  expect width_for([Range.any(), Range(-127, 126)]) == 1
  expect width_for([Range(-128, 0)]) == 2 and width_for([Range(0, 127)]) == 2
  expect width_for([Range(0, 0xffff_ffff)]) == 5
  expect width_for([Range.only(Int.max_value())]) == 8
}
